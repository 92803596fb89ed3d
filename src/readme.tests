// Runs README.md's examples on the real main, with the tokens that it gives.
import server/scenarios
import ./main { with_tokens }

with scenarios

const readme: Str = embed "../README.md"

data Exchange { connection: Text, request: Text, reply: Text = "" }

// A request follows its connection's name and a ">", and the lines of its reply are right below it.
fn examples() -> List<Exchange> {
  var exchanges = List<Exchange>()
  for line in readme.lines() {
    if line.starts_with(" ".repeat(11)) {
      exchanges[exchanges.size - 1].reply.add("{line.trim()}\n")
    } else if line.starts_with("    ")
        and line.trim().cut_text("> ") is (connection, some(request)) {
      exchanges.push(Exchange { connection, request })
    }
  }

  exchanges
}

fn tokens() -> Text {
  readme.lines()
    .filter_map(
      line => line.strip_prefix("    export TOKENS=") else line.strip_prefix("    TOKENS+=")
    )
    .join("")
}

test "every example in README.md runs as shown" {
  exchanges = examples()
  for command in ["ORDER", "READY", "LOAD", "RECEIVE", "ROUTE", "DIET"] {
    expect exchanges.any(exchange => exchange.request.starts_with("{command} "))
  }

  with_tokens(tokens(), () => {
    for Exchange { connection, request, reply } in exchanges {
      expect scenarios.write_bytes(connection, "{request}\n", 1s).bytes().utf8_lossy() == reply
    }
  })
}
