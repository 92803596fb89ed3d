// The rules of a LOAD, by example. src/fairness.tests tries them over many batches.
import /test/support { dinner, lunch }
import ../helpers { Queue, ann, depot, queue_with }
import ../terms { BatchId, OrderId }

// ---- Sharing a batch ----

test "a load lists its drops, and moves their portions from waiting to traveling" {
  var queue = queue_with(["north regular 300", "south regular 100"], ["halal 100"])
  details = "kitchen=depot driver=ann mealtime={lunch}"
  expect queue.send(ann, "LOAD a depot {lunch} 500").lines() == [
    "OK 2",
    "drop=1 order=1 batch=1 shelter=north {details} diet=halal portions=75",
    "drop=2 order=2 batch=1 shelter=south {details} diet=halal portions=25",
  ]
  expect queue.send("shelter/north", "ORDERS {lunch}").contains("waiting=225 traveling=75")
  expect queue.send(depot, "BATCHES {lunch}").contains("ready=0 loaded=100")
}

test "food of the wrong diet, mealtime or kitchen isn't loaded" {
  var queue = queue_with(["north halal+nut-free 10"], ["regular 50", "halal 50", "nut-free 50"])
  queue.accept(depot, "READY late {dinner} halal+nut-free 50")
  queue.accept("kitchen/school", "READY a {lunch} halal+nut-free+soft 50")
  expect queue.load(100) == "ERR nothing"
  expect queue.send(ann, "LOAD a depot {dinner} 100") == "ERR nothing"
  expect queue.load(100, "school") == "north halal+nut-free+soft 10"
}

test "many small batches are shared like one large one" {
  var queue = queue_with(["north regular 900", "south regular 100"], [])
  for i in 0..50 { queue.accept(depot, "READY r{i} {lunch} regular 2") }

  _ = queue.load(100)
  expect queue.send("shelter/north", "ORDERS {lunch}").contains(" traveling=90 ")
  expect queue.send("shelter/south", "ORDERS {lunch}").contains(" traveling=10 ")
}

// ---- Whose share goes first ----

test "when vehicles run short, the shelters take turns" {
  var queue = queue_with(["north regular 1000", "south regular 1000"], ["regular 1000"])
  for shelter in ["north", "south", "north", "south"] {
    expect queue.load(100) == "{shelter} regular 100"
  }
}

test "the part that an order has been sent leaves out what was lost or canceled" {
  var queue = queue_with(["north regular 100", "south regular 100"], ["regular 200"])
  expect queue.load(40) == "north regular 40"
  expect queue.load(30) == "south regular 30"
  queue.accept("shelter/north", "RECEIVE 1 10")
  expect queue.load(5) == "north regular 5"
  queue.accept("shelter/north", "CANCEL 1 75")
  expect queue.load(5) == "south regular 5"
}

test "parts are compared exactly, and a tie goes to the oldest order" {
  // One portion is a smaller part of South's need only if South needs more.
  (south, next) = each((100_000, "south"), (99_999, "north"), (99_998, "north"))
  var queue = queue_with(["north regular 99999", "south regular {south}"], ["regular 100"])
  expect queue.load(1) == "north regular 1"
  expect queue.load(1) == "south regular 1"
  expect queue.load(1) == "{next} regular 1"
}

// ---- The three rounds ----

test "special meals go first, and to those who can eat nothing else" {
  var queue = queue_with(
    ["east regular 500", "north vegetarian 50", "south vegan 20"],
    ["regular 500", "vegan 20", "vegetarian 50"],
  )
  expect queue.load(100) == "north vegetarian 50, south vegan 20, east regular 30"
}

test "a batch is shared in proportion among dietary orders, and what's left among regular ones" {
  var queue = queue_with(["east regular 500", "north halal 30", "south halal 10"], ["halal 20"])
  expect queue.load(100) == "north halal 15, south halal 5"

  queue = queue_with(["east regular 400", "north halal 40", "south regular 100"], ["halal 50"])
  expect queue.load(100) == "north halal 40, east halal 8, south halal 2"
}

test "special meals stay behind while there's regular food for a regular order" {
  var queue = queue_with(["north regular 100"], ["gluten-free 20", "regular 100"])
  expect queue.load(200) == "north regular 100"
  queue.accept("shelter/south", "ORDER a {lunch} gluten-free 20")
  expect queue.load(200) == "south gluten-free 20"
}

test "special meals go to dietary orders first, and to regular ones last" {
  var queue = queue_with(["north regular 100", "south halal 10"], ["halal 50", "regular 70"])
  expect queue.load(200) == "south halal 10, north regular 70, north halal 30"
  expect queue.send(ann, "PICKUPS {lunch}") == "OK 1\nkitchen=depot ready=10"
}

// ---- A batch's own promises ----

test "small vehicles deliver the same shares as a large one" {
  var queue = queue_with(["north regular 300", "south regular 100"], ["regular 100"])
  expect queue.load(40) == "north regular 40"
  expect queue.load(40) == "south regular 25, north regular 15"
  expect queue.load(40) == "north regular 20"
  expect queue.load(40) == "ERR nothing"
}

test "a share that's canceled goes to someone else" {
  var queue = queue_with(["north regular 300", "south regular 100"], ["regular 100"])
  expect queue.load(75) == "north regular 75"
  expect queue.send("shelter/north", "CANCEL 1 226") == "ERR over"
  queue.accept("shelter/south", "CANCEL 2 90")
  expect queue.load(75) == "south regular 10, north regular 15"
}

test "a discard shrinks the shares that are left, in proportion" {
  var queue = queue_with(["north regular 300", "south regular 100"], ["regular 100"])
  expect queue.load(50) == "north regular 50"
  expect queue.send(depot, "DISCARD 1 51") == "ERR over"
  queue.accept(depot, "DISCARD 1 30")
  expect queue.load(50) == "south regular 10, north regular 10"
}

test "a special meal that's promised to a regular order goes to a newer dietary need" {
  var queue = queue_with(["north regular 500"], ["gluten-free 100"])
  expect queue.load(50) == "north gluten-free 50"
  queue.accept("shelter/south", "ORDER a {lunch} gluten-free 40")
  expect queue.load(45) == "south gluten-free 40, north gluten-free 5"
  expect queue.load(100) == "north gluten-free 5"
}

test "that promise is kept until the third round, and only shrinks there" {
  var queue = queue_with(["north regular 300", "south regular 100"], ["halal 100"])
  expect queue.load(55) == "north halal 55"  // That leaves 20 for North, and 25 for South.
  queue.accept("shelter/east", "ORDER a {lunch} halal 40")
  expect queue.load(9) == "east halal 9"
  queue.accept("shelter/east", "CANCEL 3 31")
  expect queue.load(100) == "south halal 20, north halal 16"
}

test "promises that were saved for both kinds of order are met in their own rounds" {
  var queue =
    queue_with(["north regular 500", "east halal 30", "south halal 40"], ["halal 80", "regular 10"])
  queue.state.promises.put(BatchId(1), Map.of_pairs([(OrderId(1), 50), (OrderId(2), 30)]))
  expect queue.load(100) == "east halal 30, south halal 40, north regular 10, north halal 10"
}

test "a promise that wasn't needed when a vehicle passed doesn't come back" {
  var queue = queue_with(["north halal 100", "south regular 10"], ["halal 100", "regular 10"])
  expect queue.load(10) == "north halal 10"
  queue.accept("kitchen/mill", "READY a {lunch} halal 90")
  expect queue.load(90, "mill") == "north halal 90"
  expect queue.load(10) == "south regular 10"
  queue.accept("shelter/north", "RECEIVE 2 0")
  queue.accept("shelter/east", "ORDER a {lunch} halal 90")
  expect queue.load(90) == "east halal 45, north halal 45"
}

// ---- Other batches' promises ----

// North and South each order 200. Depot sends North 100, and promises South its other 100.
fn queue_with_mill(portions: Int) -> Queue {
  var queue = queue_with(["north regular 200", "south regular 200"], ["regular 200"])
  queue.accept("kitchen/mill", "READY a {lunch} regular {portions}")
  expect queue.load(100) == "north regular 100"
  queue
}

test "what one kitchen has promised isn't counted as need by another" {
  var queue = queue_with_mill(100)
  expect queue.load(100, "mill") == "south regular 50, north regular 50"
  expect queue.load(100) == "south regular 100"
}

test "a promise counts for less when its batch has too little left" {
  var queue = queue_with_mill(100)
  queue.accept(depot, "DISCARD 1 50")
  expect queue.load(100, "mill") == "south regular 60, north regular 40"
}

test "a promise that counts for less is rounded down" {
  var queue = queue_with(["north regular 20", "south regular 10"], ["regular 30"])
  expect queue.load(10) == "north regular 10"  // That leaves 10 for each.
  queue.accept(depot, "DISCARD 1 1")           // Now each counts for 9, and not for 9.5 or 10.
  queue.accept("shelter/east", "ORDER a {lunch} regular 1")
  queue.accept("kitchen/mill", "READY a {lunch} regular 2")
  expect queue.load(2, "mill") == "south regular 1, north regular 1"
}

test "food beyond the unpromised needs goes to those who would still wait" {
  var queue = queue_with_mill(260)
  expect queue.send("shelter/south", "ORDERS {lunch}").contains(" waiting=200 ")
  expect queue.load(300, "mill") == "south regular 160, north regular 100"
  expect queue.load(100) == "south regular 40"
}

test "a share at a kitchen that nobody can reach doesn't stop another from filling the order" {
  var queue = queue_with(["north regular 100"], ["regular 100"])
  expect queue.load(10) == "north regular 10"
  queue.accept("kitchen/school", "READY a {lunch} regular 100")
  expect queue.load(100, "school") == "north regular 90"
  expect queue.load(100) == "ERR nothing"
}

test "a promise of special meals counts when the same kitchen shares regular food" {
  var queue = queue_with(["north regular 300", "south regular 100"], ["vegetarian 100"])
  expect queue.load(75) == "north vegetarian 75"
  queue.accept(depot, "READY b {lunch} regular 20")
  expect queue.load(20) == "south regular 5, north regular 15"
  expect queue.load(100) == "south vegetarian 25"
}
