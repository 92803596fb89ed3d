// What the real main still has after a crash, a power failure or a disk fault. test/upgrade.sh does
// the same for data that an earlier server saved.
import server/scenarios { power_loss, set_disk_fault, start }
import /test/support { lunch }
import ./helpers
import ./main { has_counts, order_and_cook, send, with_server }

with scenarios

test "a confirmed order survives a power failure" {
  with_server(() => {
    expect send("shelter/north", "ORDER a {lunch} vegan 300") == "OK order=1"
    power_loss()
    start([])
    expect send("shelter/north", "ORDERS {lunch}").contains("diet=vegan requested=300 waiting=300")
  })
}

test "the shares that a vehicle left behind survive a restart" {
  with_server(() => {
    order_and_cook()
    expect send("shelter/south", "ORDER a {lunch} regular 50") == "OK order=2"
    expect send("driver/ann", "LOAD a depot {lunch} 40").starts_with("OK 1\ndrop=1 order=1")
    power_loss()
    start([])
    expect send("driver/ann", "LOAD b depot {lunch} 40").starts_with("OK 1\ndrop=2 order=2")
  })
}

test "a route's details survive a restart, so that a repeat can be told from a conflict" {
  with_server(() => {
    expect send("shelter/north", "ORDER a {lunch} regular 300") == "OK order=1"
    expect send("shelter/south", "ORDER a {lunch} regular 100") == "OK order=2"
    expect send("shelter/east", "ORDER a {lunch} regular 200") == "OK order=3"
    expect send("kitchen/depot", "READY a {lunch} regular 600") == "OK batch=1"
    trip = "depot {lunch} 500"
    first = send("driver/ann", "ROUTE a {trip} 3 south+east+nowhere")
    expect helpers.summary(first) == "south regular 100, east regular 200"
    expect send("driver/ann", "SHELTERS {lunch}") == "OK 1\nshelter=north sent=0 waiting=300"

    power_loss()
    start([])
    for (request, reply) in [
      ("ROUTE a {trip} 3 nowhere+east+south+east", first),
      ("ROUTE a {trip} 2 south+east+nowhere", "ERR conflict"),
      ("ROUTE a {trip} 3 south+east", "ERR conflict"),
      ("ROUTE a {trip} 3", "ERR conflict"),
      ("LOAD a {trip}", "ERR conflict"),
      ("ROUTE b {trip} 3 south", "ERR nothing"),
      ("ROUTE b {trip} 0", "ERR number"),
      ("ROUTE b {trip} 101", "ERR number"),
      ("ROUTE b {trip} 3 north+", "ERR name"),
    ] {
      expect send("driver/ann", request) == reply
    }

    expect send("shelter/north", "ROUTE b {trip} 3") == "ERR forbidden"
  })
}

test "what rounding has cost an order survives a restart" {
  with_server(() => {
    expect send("shelter/north", "ORDER a {lunch} regular 600") == "OK order=1"
    expect send("shelter/south", "ORDER a {lunch} regular 400") == "OK order=2"
    expect send("kitchen/depot", "READY a {lunch} regular 1") == "OK batch=1"
    expect send("driver/ann", "LOAD a depot {lunch} 40").starts_with("OK 1\ndrop=1 order=1")
    power_loss()
    start([])
    expect send("kitchen/depot", "READY b {lunch} regular 1") == "OK batch=2"
    expect send("driver/ann", "LOAD b depot {lunch} 40").starts_with("OK 1\ndrop=2 order=2")
  })
}

test "a correction is final after a restart, and the order's ref goes by its first details" {
  with_server(() => {
    line = "order=1 ref=first diet=halal+soft "
      + "requested=100 waiting=100 traveling=0 delivered=0 canceled=0"
    expect send("shelter/north", "ORDER first {lunch} regular 100") == "OK order=1"
    expect send("shelter/north", "DIET 1 halal+soft") == "OK {line}"

    power_loss()
    start([])
    for (request, reply) in [
      ("DIET 1 soft+halal", "OK {line}"),
      ("DIET 1 vegan", "ERR conflict"),
      ("DIET 1 regular", "ERR conflict"),
      ("ORDER first {lunch} regular 100", "OK order=1"),
      ("ORDER first {lunch} halal+soft 100", "ERR conflict"),
      ("ORDERS {lunch}", "OK 1\n{line}"),
    ] {
      expect send("shelter/north", request) == reply
    }
  })
}

test "a write that can't be saved isn't confirmed, or seen by a read" {
  with_server(() => {
    order_and_cook()
    set_disk_fault(:full)
    expect send("driver/ann", "LOAD a depot {lunch} 40") == "ERR down"
    expect has_counts("waiting=100 traveling=0 delivered=0 canceled=0")

    set_disk_fault(:ok)
    expect send("driver/ann", "LOAD a depot {lunch} 40").ends_with("portions=40")
  })
}

// These three run many times, each with a different fault inside `simulate`: a crash, a power loss,
// a full disk or a failed sync, at each write and sync in turn.
test "whatever fails, a confirmed load is kept, and a retry loads the vehicle once" {
  with_server(() => {
    order_and_cook()
    request = each("LOAD a depot {lunch} 40", "ROUTE a depot {lunch} 40 1 north")
    reply = simulate(() => send("driver/ann", request))
    if reply.starts_with("OK 1") { expect send("driver/ann", "DROPS") == reply }

    expect send("driver/ann", request).starts_with("OK 1\ndrop=1 ")
    power_loss()
    start([])
    expect has_counts("waiting=60 traveling=40 delivered=0 canceled=0")
    expect send("kitchen/depot", "BATCHES {lunch}").contains("ready=20 loaded=40")
  })
}

test "whatever fails, a confirmed receipt is kept, and a retry counts it once" {
  with_server(() => {
    order_and_cook()
    expect send("driver/ann", "LOAD a depot {lunch} 60").starts_with("OK 1")
    confirmation = "OK drop=1 arrived=45 returned=15"
    counts = "waiting=55 traveling=0 delivered=45 canceled=0"
    reply = simulate(() => send("shelter/north", "RECEIVE 1 45"))
    if reply == confirmation { expect has_counts(counts) }

    expect send("shelter/north", "RECEIVE 1 45") == confirmation
    power_loss()
    start([])
    expect has_counts(counts)
  })
}

test "whatever fails, a confirmed correction is kept, and its promise is given up with it" {
  with_server(() => {
    expect send("shelter/north", "ORDER a {lunch} vegetarian 100") == "OK order=1"
    expect send("shelter/south", "ORDER a {lunch} vegetarian 50") == "OK order=2"
    expect send("kitchen/depot", "READY a {lunch} vegan 60") == "OK batch=1"
    expect helpers.summary(send("driver/ann", "LOAD a depot {lunch} 40")) == "north vegan 40"
    line = "order=2 ref=a diet=vegan requested=50 waiting=50 traveling=0 delivered=0 canceled=0"
    reply = simulate(() => send("shelter/south", "DIET 2 vegan"))
    if reply == "OK {line}" {
      expect send("shelter/south", "ORDERS {lunch}") == "OK 1\n{line}"
    }

    expect send("shelter/south", "DIET 2 vegan") == "OK {line}"
    power_loss()
    start([])
    expect helpers.summary(send("driver/ann", "ROUTE b depot {lunch} 40 1 north"))
      == "north vegan 20"
  })
}
