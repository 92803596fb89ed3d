// Signing in, bad lines, timeouts and the limit on connections, on the real main.
import server/scenarios { checkpoint, send_sigterm, write_bytes }
import /test/support { lunch, token_of }
import ./main { send, with_server }

with scenarios

test "nothing runs without a valid token" {
  with_server(() => {
    first_line = each("HELLO wrong", "HELLO", "HELLO shelter/north", "ORDERS {lunch}")
    reply = write_bytes("stranger", "{first_line}\nORDER a {lunch} vegan 1\n", 1s)
    expect reply.bytes() == "ERR token\n" and reply.is_closed()
    expect send("shelter/north", "ORDERS {lunch}") == "OK 0"
  })
}

test "a connection acts only for the party that signed in, and can't sign in again" {
  with_server(() => {
    expect send("shelter/north", "ORDER a {lunch} vegan 9") == "OK order=1"
    hello_south = "HELLO {token_of("shelter/south")}"
    hello_north = "HELLO {token_of("shelter/north")}"
    reply = write_bytes("a", "{hello_south}\nCANCEL 1 9\n{hello_north}\nCANCEL 1 9\n", 1s)
    expect reply.bytes() == "OK shelter/south\nERR missing\nERR unknown\n" and reply.is_closed()
    expect send("shelter/north", "ORDERS {lunch}").ends_with("canceled=0")
  })
}

test "a mistake keeps the connection, but a line that isn't a command closes it" {
  with_server(() => {
    (line, reason) = each(("EAT", "unknown"), ("x".repeat(2_000), "long"))
    hello = "HELLO {token_of("shelter/north")}"
    reply = write_bytes("a", "{hello}\r\nORDERS\r\n{line}\nORDER a {lunch} vegan 1\n", 1s)
    expect reply.bytes() == "OK shelter/north\nERR args\nERR {reason}\n" and reply.is_closed()
    expect send("shelter/north", "ORDERS {lunch}") == "OK 0"
  })
}

// Listens on an open connection for a moment.
fn is_closed(connection: Str) -> Bool { write_bytes(connection, "", 1s).is_closed() }

test "a connection is closed after ten minutes of silence, counted from its last request" {
  with_server(() => {
    _ = write_bytes("quiet", "HELLO {token_of("driver/ann")}\n", 1s)
    scenarios.wait(9m + 55s)
    expect write_bytes("quiet", "DROPS\n", 1s).bytes() == "OK 0\n"
    scenarios.wait(9m + 55s)
    expect not is_closed("quiet")
    scenarios.wait(5s)
    expect is_closed("quiet")
  })
}

test "a line that's left unfinished closes the connection after a minute, and doesn't run" {
  with_server(() => {
    // The rest of this one would have made it an order for 300.
    _ = write_bytes("slow", "HELLO {token_of("shelter/north")}\nORDER a {lunch} vegan 3", 1s)
    scenarios.wait(55s)
    expect not is_closed("slow")
    scenarios.wait(5s)
    expect is_closed("slow")
    expect send("shelter/north", "ORDERS {lunch}") == "OK 0"
  })
}

test "a line that's cut off by a lost connection doesn't run" {
  with_server(() => {
    _ = write_bytes("lost", "HELLO {token_of("shelter/north")}\nORDER a {lunch} vegan 3", 1s)
    scenarios.close("lost")
    scenarios.wait(1s)
    expect send("shelter/north", "ORDERS {lunch}") == "OK 0"
  })
}

test "a shutdown doesn't wait for an idle client" {
  with_server(() => {
    _ = write_bytes("idle", "HELLO {token_of("driver/ann")}\n", 1s)
    since = checkpoint()
    send_sigterm()
    expect since.exit_codes() == [0]
    expect checkpoint().at - since.at < 1000
  })
}

fn sign_in(owner: Str, connection: Str) -> Text {
  write_bytes(connection, "HELLO {token_of(owner)}\n", 1s).bytes().utf8_lossy()
}

test "a party may have 100 connections, so that it can't take everyone else's" {
  with_server(() => {
    for i in 0..100 {
      expect sign_in("shelter/north", "open-{i}") == "OK shelter/north\n"
    }

    hello = "HELLO {token_of("shelter/north")}"
    reply = write_bytes("extra", "{hello}\nORDER a {lunch} vegan 1\n", 1s)
    expect reply.bytes() == "ERR busy\n" and reply.is_closed()
    expect write_bytes("open-0", "ORDERS {lunch}\n", 1s).bytes() == "OK 0\n"
    expect send("shelter/south", "ORDERS {lunch}") == "OK 0"
    expect send("driver/north", "DROPS") == "OK 0"

    // However a connection ends, its place is free again.
    match each("closed", "unknown", "long", "silent") {
      "closed" => scenarios.close("open-0")
      "unknown" => _ = write_bytes("open-0", "EAT\n", 1s)
      "long" => _ = write_bytes("open-0", "x".repeat(2_000), 1s)
      else => scenarios.wait(10m)
    }

    scenarios.wait(1s)
    expect sign_in("shelter/north", "next") == "OK shelter/north\n"
  })
}
