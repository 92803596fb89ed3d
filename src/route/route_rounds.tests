// The rules of a ROUTE, by example.
import /test/support { dinner, field, lunch }
import ../helpers { Queue, ann, depot, queue_with, queue_with_largest_orders, summary }

// ---- Sharing among the stops ----

test "a route is split in proportion among the least served shelters" {
  var queue =
    queue_with(["north regular 300", "south regular 100", "east regular 200"], ["regular 600"])
  expect queue.route(100, stops: 2) == "north regular 75, south regular 25"
  expect queue.route(100, stops: 2) == "east regular 47, north regular 53"
  queue.accept("shelter/north", "RECEIVE 1 5")
  expect queue.send(ann, "SHELTERS {lunch}").lines() == [
    "OK 3",
    "shelter=north sent=58 waiting=242",
    "shelter=east sent=47 waiting=153",
    "shelter=south sent=25 waiting=75",
  ]
}

test "a route counts what another kitchen has promised, and takes its own stops' promises" {
  var queue = queue_with(["north regular 200", "south regular 200"], ["regular 200"])
  queue.accept("kitchen/mill", "READY a {lunch} regular 100")
  expect queue.load(100) == "north regular 100"
  expect queue.route(60, stops: 2, kitchen: "mill") == "south regular 30, north regular 30"
  expect queue.route(200, stops: 2) == "south regular 100"
}

// ---- Promises ----

// Three shelters each order 200. North is sent its 100, and the others are each promised 100.
fn queue_with_promises() -> Queue {
  var queue =
    queue_with(["north regular 200", "south regular 200", "east regular 200"], ["regular 300"])
  expect queue.load(100) == "north regular 100"
  queue
}

test "a route leaves what's promised to other shelters, and what it sends comes off a promise" {
  var queue = queue_with_promises()
  expect queue.route(200, stops: 1, to: "north") == "ERR nothing"
  expect queue.route(200, stops: 1) == "south regular 100"
  expect queue.route(30, stops: 1) == "east regular 30"
  expect queue.load(200) == "east regular 70"
}

test "after a discard, a route shrinks every shelter's promise" {
  var queue = queue_with_promises()
  queue.accept(depot, "DISCARD 1 100")
  expect queue.route(200, stops: 1, to: "east") == "east regular 50"
  expect queue.load(200) == "south regular 50"
}

test "when promises shrink alike, the odd portion goes to the oldest order" {
  var queue = queue_with(["north regular 100", "south regular 100"], ["regular 20"])
  expect queue.load(3) == "north regular 3"
  expect queue.load(3) == "south regular 3"  // That leaves 7 for each, with South's saved first.
  queue.accept(depot, "DISCARD 1 1")
  expect queue.route(100, stops: 1, to: "north") == "north regular 7"
}

test "a promise that's no longer needed is free for a route" {
  var queue = queue_with_promises()
  queue.accept("shelter/south", "CANCEL 2 200")
  expect queue.route(200, stops: 1, to: "north") == "north regular 100"
}

// ---- Special meals for regular orders, and what is kept back ----

test "a regular order gets the special meals that dietary ones beyond the stops don't need" {
  var queue = queue_with(
    ["north regular 100", "south halal 10", "south regular 100", "east halal 10"],
    ["halal 50", "regular 60"],
  )
  expect queue.route(200, stops: 1) == "south halal 10, south regular 60, south halal 30"
  expect queue.route(200, stops: 2) == "east halal 10"
}

test "regular food that's promised to another shelter doesn't hold special meals back" {
  var queue = queue_with(["north regular 100", "south regular 100"], ["regular 100"])
  expect queue.load(50) == "north regular 50"
  queue.accept(depot, "READY b {lunch} vegan 40")
  expect queue.route(100, stops: 1, to: "north") == "north vegan 40"
  expect queue.route(100, stops: 2) == "south regular 50"
}

test "one promised portion doesn't strand a whole batch" {
  var queue = queue_with(["north regular 500", "south regular 5"], ["regular 100"])
  expect queue.load(99) == "north regular 99"
  queue.accept(depot, "READY b {lunch} vegan 400")
  expect queue.route(500, stops: 1, to: "north") == "north vegan 400"
  expect queue.route(500, stops: 1, to: "south") == "south regular 1"
}

test "a batch keeps back just what a dietary order out of reach is waiting for" {
  var queue = queue_with(["north regular 500", "south halal 1"], ["halal 500"])
  expect queue.route(500, stops: 1, to: "north") == "north halal 499"
  expect queue.route(500, stops: 1, to: "north") == "ERR nothing"
  expect queue.route(500, stops: 1, to: "south") == "south halal 1"
}

test "it keeps nothing back for an order that it doesn't suit" {
  var queue = queue_with(["north regular 100", "south halal 1"], ["halal 50", "vegan 10"])
  expect queue.route(100, stops: 9, to: "north") == "north halal 49, north vegan 10"
}

test "each batch keeps food back by itself, even for the same orders" {
  var queue = queue_with(
    ["north regular 300", "south halal 30", "east vegetarian 20"],
    ["halal 100", "halal 25", "halal+vegan 100"],
  )
  expect queue.route(300, stops: 1, to: "north") == "north halal 70, north vegan+halal 50"
  batches = queue.send(depot, "BATCHES {lunch}").lines()[1..]
  expect batches.map(line => field(line, "ready")) == ["30", "25", "50"]
}

test "what's kept back follows a correction, a lost drop and a cancellation" {
  var queue = queue_with(["north regular 200", "south regular 30"], ["halal 100"])
  queue.accept("shelter/south", "DIET 2 halal")
  expect queue.route(200, stops: 1, to: "north") == "north halal 70"
  expect queue.route(5, stops: 1, to: "south") == "south halal 5"
  queue.accept("shelter/south", "RECEIVE 2 0")
  queue.accept("shelter/south", "CANCEL 2 8")
  expect queue.route(200, stops: 1, to: "north") == "north halal 3"
}

// North is sent 20 of Depot's 100 halal meals and promised 30 more, and East is promised 50.
fn queue_with_spare_promises() -> Queue {
  var queue = queue_with(["north regular 100", "east regular 100"], ["halal 100"])
  expect queue.load(20) == "north halal 20"
  queue
}

test "promises to regular orders shrink to what isn't kept back" {
  var queue = queue_with_spare_promises()
  queue.accept("shelter/south", "ORDER a {lunch} halal 40")
  expect queue.route(100, stops: 1, to: "north") == "north halal 15"
  expect queue.route(100, stops: 1, to: "east") == "east halal 25"
  expect queue.load(100) == "south halal 40"
}

test "a batch that's all kept back is passed over, and its promises are left alone" {
  var queue = queue_with_spare_promises()
  needed = each(80, 81)
  queue.accept("shelter/south", "ORDER a {lunch} halal {needed}")
  queue.accept(depot, "READY b {lunch} vegan 5")
  expect queue.route(100, stops: 1, to: "north") == "north vegan 5"
  queue.accept("shelter/south", "CANCEL 3 {needed}")
  expect queue.route(100, stops: 1, to: "north") == "north halal 30"
}

test "the third round shrinks promises even if no stop is waiting for regular food" {
  var queue = queue_with_spare_promises()
  queue.accept("shelter/south", "ORDER a {lunch} halal 40")
  queue.accept("shelter/west", "ORDER a {lunch} vegan 5")
  queue.accept(depot, "READY b {lunch} vegan 5")
  queue.accept(depot, "READY c {lunch} regular 10")
  expect queue.route(100, stops: 1, to: "west") == "west vegan 5"
  queue.accept("shelter/south", "CANCEL 3 40")
  expect queue.route(100, stops: 1, to: "north") == "north regular 10, north halal 55"
}

// ---- Choosing stops ----

test "a stop stays for the whole route, even if it was sent nothing" {
  var queue = queue_with(
    ["north gluten-free 10", "east regular 100", "south gluten-free 10", "south regular 50"],
    ["gluten-free 1", "regular 100"],
  )
  expect queue.route(100, stops: 2) == "north gluten-free 1, south regular 50"
}

test "a shelter that the batch has nothing for doesn't use up a stop" {
  var queue = queue_with_promises()
  queue.accept("shelter/west", "ORDER a {lunch} regular 10")
  expect queue.route(30, stops: 1, to: "south") == "south regular 30"
  expect queue.route(200, stops: 1, to: "west+south") == "south regular 70"
}

test "a small extra order doesn't keep drawing routes to its shelter" {
  var queue =
    queue_with(["south regular 500", "north regular 500", "north regular 1"], ["regular 300"])
  for shelter in ["south", "north", "north", "south", "north", "south"] {
    expect queue.route(50, stops: 1) == "{shelter} regular 50"
  }
}

test "a shelter's part counts its finished orders, but only those of the round" {
  var queue = queue_with(["north regular 100"], ["regular 100"])
  expect queue.load(100) == "north regular 100"
  queue.accept("shelter/south", "ORDER a {lunch} regular 100")
  queue.accept(depot, "READY b {lunch} regular 30")
  expect queue.load(100) == "south regular 30"
  queue.accept("shelter/north", "ORDER b {lunch} regular 20")
  queue.accept("shelter/north", "ORDER c {lunch} halal 10")
  queue.accept("shelter/south", "ORDER b {lunch} halal 10")
  queue.accept(depot, "READY c {lunch} regular 40")
  expect queue.route(40, stops: 1) == "south regular 40"
  queue.accept(depot, "READY d {lunch} halal 10")
  expect queue.route(10, stops: 1) == "north halal 10"
}

test "it leaves out the orders that the batch doesn't suit" {
  var queue = queue_with(["north vegan 90", "north halal 10", "south halal 10"], ["vegan 90"])
  expect queue.load(90) == "north vegan 90"
  queue.accept(depot, "READY b {lunch} halal 10")
  expect queue.route(10, stops: 1) == "north halal 10"
}

test "another mealtime's orders count neither toward a shelter's part nor toward what's kept back" {
  var queue = queue_with(["north regular 100", "south regular 100"], [])
  queue.accept("shelter/north", "ORDER a {dinner} regular 100")
  queue.accept("shelter/south", "ORDER a {dinner} halal 50")
  queue.accept(depot, "READY a {dinner} regular 100")
  expect summary(queue.send(ann, "LOAD a depot {dinner} 100")) == "north regular 100"
  queue.accept(depot, "READY b {lunch} halal 60")
  expect queue.route(100, stops: 1) == "north halal 60"
}

test "on a tie, the stop is the shelter with the oldest order that's waiting" {
  var queue =
    queue_with(["north regular 10", "south regular 10", "north regular 10"], ["regular 10"])
  queue.accept("shelter/north", "CANCEL 1 10")
  expect queue.route(10, stops: 1) == "south regular 10"
}

test "a route and a LOAD break a tie by age, though SHELTERS breaks it by name" {
  var queue = queue_with(["west regular 100", "east regular 100"], ["regular 200"])
  expect queue.listed_shelters() == ["east", "west"]
  expect queue.route(10, stops: 1) == "west regular 10"
  expect queue.load(10) == "east regular 10"
  expect queue.listed_shelters() == ["east", "west"]
  expect queue.load(10) == "west regular 10"
}

fn Queue.listed_shelters(edit self) -> List<Text> {
  @send(ann, "SHELTERS {lunch}").lines()[1..].map(line => field(line, "shelter"))
}

test "shelters' parts are compared exactly" {
  // Each is sent one portion, of nearly the most that a shelter can order.
  var queue = queue_with_largest_orders()
  queue.accept(depot, "READY a {lunch} regular 3")
  for shelter in ["north", "south"] {
    expect queue.route(1, stops: 1, to: shelter) == "{shelter} regular 1"
  }

  queue.accept("shelter/north", "CANCEL 100 1")
  expect queue.route(1, stops: 1) == "south regular 1"
}
