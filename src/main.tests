// Runs the real main on a simulated network, disk and clock, for connections.tests, races.tests,
// crashes.tests and readme.tests.
import server/scenarios
import /test/support { lunch, token_of }
import ./helpers

with scenarios

const owners: List<Text> = [
  "shelter/north", "shelter/south", "shelter/east", "kitchen/depot", "driver/ann", "driver/bo",
  "driver/north",
]

pub fn with_server(scenario: fn()) {
  with_tokens(owners.map(owner => "{owner}:{token_of(owner)}").join(","), scenario)
}

pub fn with_tokens(tokens: Str, scenario: fn()) {
  scenarios.run(main, settings: ["--listen", "127.0.0.1:8090", "TOKENS={tokens}"], scenario)
}

// Signs in on a new connection, and sends one request. Returns its reply, which is empty if there
// wasn't one.
pub fn send(owner: Str, request: Str, connection: Str = "client") -> Text {
  text = "HELLO {token_of(owner)}\n{request}\n"
  reply = scenarios.write_bytes_until(
    connection,
    text,
    10s,
    so_far => so_far.bytes().count(c => c == '\n') >= 2,
  )
  scenarios.close(connection)
  reply.bytes().utf8_lossy().trim_prefix("OK {owner}\n").trim_end()
}

// North wants 100 portions, and the depot has 60.
pub fn order_and_cook() {
  expect send("shelter/north", "ORDER a {lunch} regular 100") == "OK order=1"
  expect send("kitchen/depot", "READY a {lunch} regular 60") == "OK batch=1"
}

pub fn has_counts(counts: Str) -> Bool { send("shelter/north", "ORDERS {lunch}").ends_with(counts) }

// It's the store that discards a refused request's draft, so this can't be tested on a Queue.
test "a route that's refused doesn't shrink a promise or use up its ref" {
  with_server(() => {
    order_and_cook()
    expect send("shelter/south", "ORDER a {lunch} regular 50") == "OK order=2"

    // 20 each are left.
    expect send("driver/ann", "LOAD a depot {lunch} 20").ends_with("portions=20")
    expect send("shelter/east", "ORDER a {lunch} regular 50") == "OK order=3"
    expect send("kitchen/depot", "DISCARD 1 37").starts_with("OK")
    expect send("driver/ann", "ROUTE b depot {lunch} 40 1 east") == "ERR nothing"

    // If the 3 had been split, East would now get some.
    expect send("shelter/north", "CANCEL 1 80").starts_with("OK")
    expect helpers.summary(send("driver/ann", "ROUTE b depot {lunch} 40 3")) == "south regular 3"
  })
}
