// These tests run the real main on a simulated network, disk and clock.
import tasks
import server/scenarios { checkpoint, power_loss, send_sigterm, set_disk_fault, start, write_bytes }
import ./helpers { lunch }

with scenarios

const owners: List<Text> = [
  "shelter/north", "shelter/south", "shelter/east", "kitchen/depot", "driver/ann", "driver/bo",
  "driver/north",
]

fn token_of(owner: Str) -> Text { "secret-token-of-{owner.replace("/", "-")}" }

fn with_server(scenario: fn()) {
  tokens = owners.map(owner => "{owner}:{token_of(owner)}").join(",")
  scenarios.run(main, settings: ["--listen", "127.0.0.1:8090", "TOKENS={tokens}"], scenario)
}

// Signs in on a new connection, and sends one request. Returns its reply, which is empty if there
// wasn't one.
fn send(owner: Str, request: Str, connection: Str = "client") -> Text {
  text = "HELLO {token_of(owner)}\n{request}\n"
  reply = scenarios.write_bytes_until(
    connection,
    text,
    10s,
    so_far => so_far.bytes().count(c => c == '\n') >= 2,
  )
  scenarios.close(connection)
  reply.bytes().utf8_lossy().trim_prefix("OK {owner}\n").trim_end()
}

test "a confirmed order survives a power failure" {
  with_server(() => {
    expect send("shelter/north", "ORDER a {lunch} vegan 300") == "OK order=1"
    power_loss()
    start([])
    expect send("shelter/north", "ORDERS {lunch}").contains("diet=vegan requested=300 waiting=300")
  })
}

test "nothing runs without a valid token" {
  with_server(() => {
    first_line = each("HELLO wrong", "HELLO", "HELLO shelter/north", "ORDERS {lunch}")
    reply = write_bytes("stranger", "{first_line}\nORDER a {lunch} vegan 1\n", 1s)
    expect reply.bytes() == "ERR token\n" and reply.is_closed()
    expect send("shelter/north", "ORDERS {lunch}") == "OK 0"
  })
}

test "a connection acts only for the party that signed in, and can't sign in again" {
  with_server(() => {
    expect send("shelter/north", "ORDER a {lunch} vegan 9") == "OK order=1"
    hello_south = "HELLO {token_of("shelter/south")}"
    hello_north = "HELLO {token_of("shelter/north")}"
    reply = write_bytes("a", "{hello_south}\nCANCEL 1 9\n{hello_north}\nCANCEL 1 9\n", 1s)
    expect reply.bytes() == "OK shelter/south\nERR missing\nERR unknown\n" and reply.is_closed()
    expect send("shelter/north", "ORDERS {lunch}").ends_with("canceled=0")
  })
}

test "a mistake keeps the connection, but a line that isn't a command closes it" {
  with_server(() => {
    (line, reason) = each(("EAT", "unknown"), ("x".repeat(2_000), "long"))
    hello = "HELLO {token_of("shelter/north")}"
    reply = write_bytes("a", "{hello}\r\nORDERS\r\n{line}\nORDER a {lunch} vegan 1\n", 1s)
    expect reply.bytes() == "OK shelter/north\nERR args\nERR {reason}\n" and reply.is_closed()
    expect send("shelter/north", "ORDERS {lunch}") == "OK 0"
  })
}

// Listens on an open connection for a moment.
fn is_closed(connection: Str) -> Bool { write_bytes(connection, "", 1s).is_closed() }

test "a connection is closed after ten minutes of silence, counted from its last request" {
  with_server(() => {
    _ = write_bytes("quiet", "HELLO {token_of("driver/ann")}\n", 1s)
    scenarios.wait(9m + 55s)
    expect write_bytes("quiet", "DROPS\n", 1s).bytes() == "OK 0\n"
    scenarios.wait(9m + 55s)
    expect not is_closed("quiet")
    scenarios.wait(5s)
    expect is_closed("quiet")
  })
}

test "a line that's left unfinished closes the connection after a minute, and doesn't run" {
  with_server(() => {
    // The rest of this one would have made it an order for 300.
    _ = write_bytes("slow", "HELLO {token_of("shelter/north")}\nORDER a {lunch} vegan 3", 1s)
    scenarios.wait(55s)
    expect not is_closed("slow")
    scenarios.wait(5s)
    expect is_closed("slow")
    expect send("shelter/north", "ORDERS {lunch}") == "OK 0"
  })
}

test "a line that's cut off by a lost connection doesn't run" {
  with_server(() => {
    _ = write_bytes("lost", "HELLO {token_of("shelter/north")}\nORDER a {lunch} vegan 3", 1s)
    scenarios.close("lost")
    scenarios.wait(1s)
    expect send("shelter/north", "ORDERS {lunch}") == "OK 0"
  })
}

test "a shutdown doesn't wait for an idle client" {
  with_server(() => {
    _ = write_bytes("idle", "HELLO {token_of("driver/ann")}\n", 1s)
    since = checkpoint()
    send_sigterm()
    expect since.exit_codes() == [0]
    expect checkpoint().at - since.at < 1000
  })
}

// North wants 100 portions, and the depot has 60.
fn order_and_cook() {
  expect send("shelter/north", "ORDER a {lunch} regular 100") == "OK order=1"
  expect send("kitchen/depot", "READY a {lunch} regular 60") == "OK batch=1"
}

fn has_counts(counts: Str) -> Bool { send("shelter/north", "ORDERS {lunch}").ends_with(counts) }

// Sends each request on its own connection, all at the same time.
fn send_together(requests: [(Str, Str)]) -> List<Text> {
  simulate(only: [], () => {
    tasks.map_index(requests.size, i => send(requests[i].0, requests[i].1, "client-{i}"))
  })
}

test "two drivers who arrive together don't get the same food" {
  with_server(() => {
    order_and_cook()
    request = "LOAD a depot {lunch} 40"
    replies = send_together([("driver/ann", request), ("driver/bo", request)])
    expect replies.map(reply => helpers.field(reply, "portions")).sorted() == ["20", "40"]
    expect has_counts("waiting=40 traveling=60 delivered=0 canceled=0")
  })
}

test "routes and a load that arrive together don't get the same food, or each other's ref" {
  with_server(() => {
    order_and_cook()
    replies = send_together([
      ("driver/ann", "ROUTE a depot {lunch} 40 1"),
      ("driver/ann", "LOAD a depot {lunch} 40"),
      ("driver/bo", "ROUTE a depot {lunch} 40 1 north"),
    ])
    expect replies.map(reply => helpers.summary(reply)).sorted()
      == ["ERR conflict", "north regular 20", "north regular 40"]
    expect has_counts("waiting=40 traveling=60 delivered=0 canceled=0")
  })
}

test "of receipts that race for one drop, only one is counted" {
  with_server(() => {
    order_and_cook()
    expect send("driver/ann", "LOAD a depot {lunch} 60").starts_with("OK 1")
    north = "shelter/north"
    replies =
      send_together([(north, "RECEIVE 1 20"), (north, "RECEIVE 1 20"), (north, "RECEIVE 1 5")])
    expect replies[0] == replies[1]
    if replies[0] == "ERR conflict" {
      expect replies[2] == "OK drop=1 arrived=5 returned=55"
      expect has_counts("waiting=95 traveling=0 delivered=5 canceled=0")
    } else {
      expect replies[0] == "OK drop=1 arrived=20 returned=40" and replies[2] == "ERR conflict"
      expect has_counts("waiting=80 traveling=0 delivered=20 canceled=0")
    }
  })
}

test "when a cancellation races a load, the portions go to just one of them" {
  with_server(() => {
    order_and_cook()
    replies =
      send_together([("shelter/north", "CANCEL 1 100"), ("driver/ann", "LOAD a depot {lunch} 60")])
    if replies[0] == "ERR over" {
      expect has_counts("waiting=40 traveling=60 delivered=0 canceled=0")
    } else {
      expect replies[1] == "ERR nothing"
      expect has_counts("waiting=0 traveling=0 delivered=0 canceled=100")
    }
  })
}

test "of corrections that race for one order, only one is accepted" {
  with_server(() => {
    order_and_cook()
    replies =
      send_together([("shelter/north", "DIET 1 halal"), ("shelter/north", "DIET 1 vegan")]).sorted()
    expect replies[0] == "ERR conflict"
    expect send("shelter/north", "ORDERS {lunch}") == replies[1].replace("OK ", "OK 1\n")
  })
}

test "when a correction races a load, no regular meal goes to a halal order" {
  with_server(() => {
    order_and_cook()
    request = each("LOAD a depot {lunch} 60", "ROUTE a depot {lunch} 60 1")
    replies = send_together([("shelter/north", "DIET 1 halal"), ("driver/ann", request)])
    if replies[0] == "ERR conflict" {
      expect has_counts("diet=regular requested=100 waiting=40 traveling=60 delivered=0 canceled=0")
    } else {
      expect replies[1] == "ERR nothing"
      expect has_counts("diet=halal requested=100 waiting=100 traveling=0 delivered=0 canceled=0")
    }
  })
}

test "a write that can't be saved isn't confirmed, or seen by a read" {
  with_server(() => {
    order_and_cook()
    set_disk_fault(:full)
    expect send("driver/ann", "LOAD a depot {lunch} 40") == "ERR down"
    expect has_counts("waiting=100 traveling=0 delivered=0 canceled=0")

    set_disk_fault(:ok)
    expect send("driver/ann", "LOAD a depot {lunch} 40").ends_with("portions=40")
  })
}

// These three run many times, each with a different fault inside `simulate`: a crash, a power loss,
// a full disk or a failed sync, at each write and sync in turn.
test "whatever fails, a confirmed load is kept, and a retry loads the vehicle once" {
  with_server(() => {
    order_and_cook()
    request = each("LOAD a depot {lunch} 40", "ROUTE a depot {lunch} 40 1 north")
    reply = simulate(() => send("driver/ann", request))
    if reply.starts_with("OK 1") { expect send("driver/ann", "DROPS") == reply }

    expect send("driver/ann", request).starts_with("OK 1\ndrop=1 ")
    power_loss()
    start([])
    expect has_counts("waiting=60 traveling=40 delivered=0 canceled=0")
    expect send("kitchen/depot", "BATCHES {lunch}").contains("ready=20 loaded=40")
  })
}

test "whatever fails, a confirmed receipt is kept, and a retry counts it once" {
  with_server(() => {
    order_and_cook()
    expect send("driver/ann", "LOAD a depot {lunch} 60").starts_with("OK 1")
    confirmation = "OK drop=1 arrived=45 returned=15"
    counts = "waiting=55 traveling=0 delivered=45 canceled=0"
    reply = simulate(() => send("shelter/north", "RECEIVE 1 45"))
    if reply == confirmation { expect has_counts(counts) }

    expect send("shelter/north", "RECEIVE 1 45") == confirmation
    power_loss()
    start([])
    expect has_counts(counts)
  })
}

test "whatever fails, a confirmed correction is kept, and its promise is given up with it" {
  with_server(() => {
    expect send("shelter/north", "ORDER a {lunch} vegetarian 100") == "OK order=1"
    expect send("shelter/south", "ORDER a {lunch} vegetarian 50") == "OK order=2"
    expect send("kitchen/depot", "READY a {lunch} vegan 60") == "OK batch=1"
    expect helpers.summary(send("driver/ann", "LOAD a depot {lunch} 40")) == "north vegan 40"
    line = "order=2 ref=a diet=vegan requested=50 waiting=50 traveling=0 delivered=0 canceled=0"
    reply = simulate(() => send("shelter/south", "DIET 2 vegan"))
    if reply == "OK {line}" {
      expect send("shelter/south", "ORDERS {lunch}") == "OK 1\n{line}"
    }

    expect send("shelter/south", "DIET 2 vegan") == "OK {line}"
    power_loss()
    start([])
    expect helpers.summary(send("driver/ann", "ROUTE b depot {lunch} 40 1 north"))
      == "north vegan 20"
  })
}

test "the shares that a vehicle left behind survive a restart" {
  with_server(() => {
    order_and_cook()
    expect send("shelter/south", "ORDER a {lunch} regular 50") == "OK order=2"
    expect send("driver/ann", "LOAD a depot {lunch} 40").starts_with("OK 1\ndrop=1 order=1")
    power_loss()
    start([])
    expect send("driver/ann", "LOAD b depot {lunch} 40").starts_with("OK 1\ndrop=2 order=2")
  })
}

test "a route's details survive a restart, so that a repeat can be told from a conflict" {
  with_server(() => {
    expect send("shelter/north", "ORDER a {lunch} regular 300") == "OK order=1"
    expect send("shelter/south", "ORDER a {lunch} regular 100") == "OK order=2"
    expect send("shelter/east", "ORDER a {lunch} regular 200") == "OK order=3"
    expect send("kitchen/depot", "READY a {lunch} regular 600") == "OK batch=1"
    trip = "depot {lunch} 500"
    first = send("driver/ann", "ROUTE a {trip} 3 south+east+nowhere")
    expect helpers.summary(first) == "south regular 100, east regular 200"
    expect send("driver/ann", "SHELTERS {lunch}") == "OK 1\nshelter=north sent=0 waiting=300"

    power_loss()
    start([])
    for (request, reply) in [
      ("ROUTE a {trip} 3 nowhere+east+south+east", first),
      ("ROUTE a {trip} 2 south+east+nowhere", "ERR conflict"),
      ("ROUTE a {trip} 3 south+east", "ERR conflict"),
      ("ROUTE a {trip} 3", "ERR conflict"),
      ("LOAD a {trip}", "ERR conflict"),
      ("ROUTE b {trip} 3 south", "ERR nothing"),
      ("ROUTE b {trip} 0", "ERR number"),
      ("ROUTE b {trip} 101", "ERR number"),
      ("ROUTE b {trip} 3 north+", "ERR name"),
    ] {
      expect send("driver/ann", request) == reply
    }

    expect send("shelter/north", "ROUTE b {trip} 3") == "ERR forbidden"
  })
}

test "what rounding has cost an order survives a restart" {
  with_server(() => {
    expect send("shelter/north", "ORDER a {lunch} regular 600") == "OK order=1"
    expect send("shelter/south", "ORDER a {lunch} regular 400") == "OK order=2"
    expect send("kitchen/depot", "READY a {lunch} regular 1") == "OK batch=1"
    expect send("driver/ann", "LOAD a depot {lunch} 40").starts_with("OK 1\ndrop=1 order=1")
    power_loss()
    start([])
    expect send("kitchen/depot", "READY b {lunch} regular 1") == "OK batch=2"
    expect send("driver/ann", "LOAD b depot {lunch} 40").starts_with("OK 1\ndrop=2 order=2")
  })
}

test "a correction is final after a restart, and the order's ref goes by its first details" {
  with_server(() => {
    line = "order=1 ref=first diet=halal+soft "
      + "requested=100 waiting=100 traveling=0 delivered=0 canceled=0"
    expect send("shelter/north", "ORDER first {lunch} regular 100") == "OK order=1"
    expect send("shelter/north", "DIET 1 halal+soft") == "OK {line}"

    power_loss()
    start([])
    for (request, reply) in [
      ("DIET 1 soft+halal", "OK {line}"),
      ("DIET 1 vegan", "ERR conflict"),
      ("DIET 1 regular", "ERR conflict"),
      ("ORDER first {lunch} regular 100", "OK order=1"),
      ("ORDER first {lunch} halal+soft 100", "ERR conflict"),
      ("ORDERS {lunch}", "OK 1\n{line}"),
    ] {
      expect send("shelter/north", request) == reply
    }
  })
}

fn sign_in(owner: Str, connection: Str) -> Text {
  write_bytes(connection, "HELLO {token_of(owner)}\n", 1s).bytes().utf8_lossy()
}

test "a party may have 100 connections, so that it can't take everyone else's" {
  with_server(() => {
    for i in 0..100 {
      expect sign_in("shelter/north", "open-{i}") == "OK shelter/north\n"
    }

    hello = "HELLO {token_of("shelter/north")}"
    reply = write_bytes("extra", "{hello}\nORDER a {lunch} vegan 1\n", 1s)
    expect reply.bytes() == "ERR busy\n" and reply.is_closed()
    expect write_bytes("open-0", "ORDERS {lunch}\n", 1s).bytes() == "OK 0\n"
    expect send("shelter/south", "ORDERS {lunch}") == "OK 0"
    expect send("driver/north", "DROPS") == "OK 0"

    // However a connection ends, its place is free again.
    match each("closed", "unknown", "long", "silent") {
      "closed" => scenarios.close("open-0")
      "unknown" => _ = write_bytes("open-0", "EAT\n", 1s)
      "long" => _ = write_bytes("open-0", "x".repeat(2_000), 1s)
      else => scenarios.wait(10m)
    }

    scenarios.wait(1s)
    expect sign_in("shelter/north", "next") == "OK shelter/north\n"
  })
}

test "a route that's refused doesn't shrink a promise or use up its ref" {
  with_server(() => {
    order_and_cook()
    expect send("shelter/south", "ORDER a {lunch} regular 50") == "OK order=2"

    // 20 each are left.
    expect send("driver/ann", "LOAD a depot {lunch} 20").ends_with("portions=20")
    expect send("shelter/east", "ORDER a {lunch} regular 50") == "OK order=3"
    expect send("kitchen/depot", "DISCARD 1 37").starts_with("OK")
    expect send("driver/ann", "ROUTE b depot {lunch} 40 1 east") == "ERR nothing"

    // If the 3 had been split, East would now get some.
    expect send("shelter/north", "CANCEL 1 80").starts_with("OK")
    expect helpers.summary(send("driver/ann", "ROUTE b depot {lunch} 40 3")) == "south regular 3"
  })
}
