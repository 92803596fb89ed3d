// These tests run the real main on a simulated network, disk and clock.
import server/scenarios { checkpoint, power_loss, send_sigterm, start, write_bytes }
import ./helpers { lunch }

with scenarios

const owners: List<Text> = [
  "shelter/north", "shelter/south", "kitchen/depot", "driver/ann", "driver/bo",
]

fn token_of(owner: Str) -> Text { "secret-token-of-{owner.replace("/", "-")}" }

fn with_server(scenario: fn()) {
  tokens = owners.map(owner => "{owner}:{token_of(owner)}").join(",")
  scenarios.run(main, settings: ["--listen", "127.0.0.1:8090", "TOKENS={tokens}"], scenario)
}

// Signs in on a new connection, and sends one request. Returns its reply, which is empty if there
// wasn't one.
fn send(owner: Str, request: Str, connection: Str = "client") -> Text {
  text = "HELLO {token_of(owner)}\n{request}\n"
  reply = scenarios.write_bytes_until(
    connection,
    text,
    10s,
    so_far => so_far.bytes().count(c => c == '\n') >= 2,
  )
  scenarios.close(connection)
  reply.bytes().utf8_lossy().trim_prefix("OK {owner}\n").trim_end()
}

test "a confirmed order survives a power failure" {
  with_server(() => {
    expect send("shelter/north", "ORDER a {lunch} vegan 300") == "OK order=1"
    power_loss()
    start([])
    expect send("shelter/north", "ORDERS {lunch}").contains("diet=vegan requested=300 waiting=300")
  })
}

test "nothing runs without a valid token" {
  with_server(() => {
    first_line = each("HELLO wrong", "HELLO", "HELLO shelter/north", "ORDERS {lunch}")
    reply = write_bytes("stranger", "{first_line}\nORDER a {lunch} vegan 1\n", 1s)
    expect reply.bytes() == "ERR token\n" and reply.is_closed()
    expect send("shelter/north", "ORDERS {lunch}") == "OK 0"
  })
}

test "a mistake keeps the connection, but a line that isn't a command closes it" {
  with_server(() => {
    (line, reason) = each(("EAT", "unknown"), ("x".repeat(2_000), "long"))
    hello = "HELLO {token_of("shelter/north")}"
    reply = write_bytes("a", "{hello}\r\nORDERS\r\n{line}\nORDER a {lunch} vegan 1\n", 1s)
    expect reply.bytes() == "OK shelter/north\nERR args\nERR {reason}\n" and reply.is_closed()
    expect send("shelter/north", "ORDERS {lunch}") == "OK 0"
  })
}

test "a shutdown doesn't wait for an idle client" {
  with_server(() => {
    _ = write_bytes("idle", "HELLO {token_of("driver/ann")}\n", 1s)
    since = checkpoint()
    send_sigterm()
    expect since.exit_codes() == [0]
    expect checkpoint().at - since.at < 1000
  })
}
