import /test/support { dinner, lunch, number }
import ./helpers { Queue, north, queue_with, south }

test "a shelter sees its own orders for a mealtime" {
  var queue = Queue()
  expect queue.send(north, "ORDER a {lunch} nut-free+halal 300") == "OK order=1"
  expect queue.send(north, "ORDER b {dinner} regular 5") == "OK order=2"
  expect queue.send(south, "ORDER a {lunch} regular 7") == "OK order=3"
  expect queue.send(north, "ORDERS {lunch}")
    == "OK 1\norder=1 ref=a diet=halal+nut-free "
      + "requested=300 waiting=300 traveling=0 delivered=0 canceled=0"
}

test "a repeated order is placed once, and its reference can't be used for another" {
  var queue = Queue()
  expect queue.send(north, "ORDER a {lunch} halal+soft 300") == "OK order=1"
  expect queue.send(north, "ORDER a {lunch} soft+halal 300") == "OK order=1"
  other = each("{lunch} halal+soft 301", "{lunch} halal 300", "{dinner} halal+soft 300")
  expect queue.send(north, "ORDER a {other}") == "ERR conflict"
  expect queue.state.orders.size() == 1
}

test "a shelter's quota for a mealtime holds up nobody else" {
  var queue = Queue()
  for i in 0..100 { queue.accept(north, "ORDER r{i} {lunch} regular 1") }

  expect queue.send(north, "ORDER more {lunch} regular 1") == "ERR quota"
  expect queue.send(north, "ORDER r0 {lunch} regular 1") == "OK order=1"
  queue.accept(north, "ORDER more {dinner} regular 1")
  queue.accept(south, "ORDER more {lunch} regular 1")
}

test "a cancellation gives a total, so a repeat cancels no more" {
  var queue = Queue()
  queue.accept(north, "ORDER a {lunch} regular 100")
  for _ in 0..2 {
    expect queue.send(north, "CANCEL 1 30")
      .ends_with("waiting=70 traveling=0 delivered=0 canceled=30")
  }

  expect queue.send(north, "CANCEL 1 29") == "ERR conflict"
  expect queue.send(north, "CANCEL 1 101") == "ERR over"
  expect queue.send(north, "CANCEL 1 100")
    .ends_with("waiting=0 traveling=0 delivered=0 canceled=100")
}

test "only its shelter can cancel an order" {
  var queue = Queue()
  queue.accept(north, "ORDER a {lunch} regular 100")
  expect queue.send(south, "CANCEL 1 30") == "ERR missing"
  expect queue.send(north, "CANCEL 2 30") == "ERR missing"
}

// North has ordered 100 portions, and drop 1 is bringing it 60.
fn queue_with_drop() -> Queue {
  var queue = Queue()
  queue.accept(north, "ORDER a {lunch} regular 100")
  queue.accept("kitchen/depot", "READY a {lunch} regular 500")
  queue.accept("driver/ann", "LOAD a depot {lunch} 60")
  queue
}

fn Queue.has_counts(edit self, counts: Str) -> Bool {
  @send(north, "ORDERS {lunch}").contains(counts)
}

test "only the shortfall returns to the queue, and the next load carries it" {
  var queue = queue_with_drop()
  expect queue.send(north, "RECEIVE 1 45") == "OK drop=1 arrived=45 returned=15"
  expect queue.has_counts("waiting=55 traveling=0 delivered=45 canceled=0")
  expect queue.send("driver/ann", "LOAD b depot {lunch} 60").ends_with("portions=55")
  expect queue.send(north, "RECEIVE 2 55") == "OK drop=2 arrived=55 returned=0"
  expect queue.has_counts("waiting=0 traveling=0 delivered=100 canceled=0")
}

test "a lost load returns a fully dispatched order to the queue, but not its food to the kitchen" {
  var queue = queue_with_drop()
  queue.accept(north, "CANCEL 1 40")
  expect queue.send("driver/ann", "LOAD b depot {lunch} 99") == "ERR nothing"
  expect queue.send(north, "RECEIVE 1 0") == "OK drop=1 arrived=0 returned=60"
  expect queue.send("driver/ann", "LOAD b depot {lunch} 99").ends_with("portions=60")
  expect queue.send("kitchen/depot", "BATCHES {lunch}").contains("ready=380 loaded=120")
}

test "a repeated receipt counts nothing twice, even while more portions are traveling" {
  var queue = queue_with_drop()
  first = queue.send(north, "RECEIVE 1 30")
  queue.accept("driver/ann", "LOAD b depot {lunch} 60")
  expect queue.send(north, "RECEIVE 1 30") == first
  expect queue.send(north, "RECEIVE 1 31") == "ERR conflict"
  expect queue.has_counts("waiting=10 traveling=60 delivered=30 canceled=0")
}

test "a receipt has to be for the shelter's own drop, and for no more than was sent" {
  var queue = queue_with_drop()
  expect queue.send(south, "RECEIVE 1 60") == "ERR missing"
  expect queue.send(north, "RECEIVE 2 60") == "ERR missing"
  expect queue.send(north, "RECEIVE 1 61") == "ERR over"
  expect queue.has_counts("waiting=40 traveling=60 delivered=0 canceled=0")
}

test "once an order is corrected, lists and loads go by its new diet" {
  var queue = queue_with(["north regular 100"], [])
  expect queue.send(north, "DIET 1 halal")
    == "OK order=1 ref=r0 diet=halal requested=100 waiting=100 traveling=0 delivered=0 canceled=0"
  expect queue.send(north, "NEEDS {lunch}") == "OK 1\ndiet=halal waiting=100"
  queue.accept("kitchen/depot", "READY a {lunch} regular 50")
  expect queue.load(100) == "ERR nothing"
  queue.accept("kitchen/depot", "READY b {lunch} halal 30")
  expect queue.load(100) == "north halal 30"
}

test "adding vegetarian to vegan uses up the correction, and the same food still suits" {
  var queue = queue_with(["north vegan 10"], [])
  queue.accept(north, "DIET 1 vegan+vegetarian")
  expect queue.send(north, "NEEDS {lunch}") == "OK 1\ndiet=vegetarian+vegan waiting=10"
  expect queue.send(north, "DIET 1 vegan+nut-free") == "ERR conflict"
  queue.accept("kitchen/depot", "READY a {lunch} vegetarian 10")
  queue.accept("kitchen/depot", "READY b {lunch} vegan 4")
  expect queue.load(100) == "north vegan 4"
}

test "a corrected order keeps its age" {
  var queue = queue_with(["north regular 100", "south halal 100"], [])
  queue.accept(north, "DIET 1 halal")
  queue.accept("kitchen/depot", "READY a {lunch} halal 100")
  expect queue.load(60) == "north halal 50, south halal 10"
}

test "a corrected order keeps what rounding has cost it" {
  var queue = queue_with(["north vegetarian 600", "south vegetarian 400"], ["vegan 1", "vegan 1"])
  expect queue.load(1) == "north vegan 1"
  queue.accept(south, "DIET 2 vegan")
  expect queue.load(1) == "south vegan 1"
}

test "an order that's corrected to regular only gets special meals as a last resort" {
  var queue = queue_with(["north halal 50", "south halal 50"], [])
  queue.accept(north, "DIET 1 regular")
  queue.accept("kitchen/depot", "READY a {lunch} halal 60")
  queue.accept("kitchen/depot", "READY b {lunch} regular 20")
  expect queue.load(100) == "south halal 50, north regular 20, north halal 10"
}

test "a corrected order keeps its counts, and its drops can still be confirmed" {
  var queue = queue_with(["north halal 100"], ["halal+nut-free 40"])
  expect queue.load(25) == "north halal+nut-free 25"
  queue.accept(north, "RECEIVE 1 20")
  expect queue.load(15) == "north halal+nut-free 15"
  queue.accept(north, "CANCEL 1 10")
  expect queue.send(north, "DIET 1 nut-free+halal")
    == "OK order=1 ref=r0 diet=halal+nut-free "
      + "requested=100 waiting=55 traveling=15 delivered=20 canceled=10"
  expect queue.send(north, "RECEIVE 2 12") == "OK drop=2 arrived=12 returned=3"
}

test "only its shelter can correct an order, and a refusal doesn't use up the correction" {
  var queue = queue_with(["north regular 100"], [])
  for (sender, request, reason) in [
    (south, "DIET 1 halal", "missing"),
    (south, "DIET 1 regular", "missing"),
    ("kitchen/north", "DIET 1 halal", "forbidden"),
    ("driver/north", "DIET 1 halal", "forbidden"),
    (north, "DIET 9 halal", "missing"),
    (north, "DIET x halal", "number"),
    (north, "DIET 1 spicy", "diet"),
    (north, "DIET 1", "args"),
  ] {
    expect queue.send(sender, request) == "ERR {reason}"
  }

  expect queue.send(north, "DIET 1 regular").starts_with("OK order=1 ref=r0 diet=regular ")
  expect queue.send(north, "DIET 1 halal").starts_with("OK order=1 ref=r0 diet=halal ")
}

test "a correction is refused while any portion that doesn't suit it is traveling or delivered" {
  var queue = queue_with(["north halal 100"], ["halal+nut-free 10"])
  expect queue.load(100) == "north halal+nut-free 10"
  queue.accept("kitchen/depot", "READY b {lunch} halal 30")
  expect queue.load(100) == "north halal 30"
  expect queue.send(north, "DIET 1 halal+nut-free") == "ERR conflict"
  queue.accept(north, "RECEIVE 2 1")
  expect queue.send(north, "DIET 1 halal+nut-free") == "ERR conflict"
  expect queue.has_counts("diet=halal requested=100 waiting=89 traveling=10 delivered=1")
  queue.accept(north, "DIET 1 regular")
}

test "food that never arrived, or that's for another order, doesn't prevent a correction" {
  var queue = queue_with(["north regular 100", "north regular 100"], ["regular 60"])
  expect queue.load(60) == "north regular 30, north regular 30"
  queue.accept(north, "RECEIVE 1 0")
  queue.accept(north, "DIET 1 halal")
  expect queue.send(north, "DIET 2 halal") == "ERR conflict"
}

// These three follow README.md's steps for replacing North's first order, so keep them in line.
fn Queue.replace_order(edit self) {
  @cancel_waiting()
  @accept(north, "ORDER again {lunch} nut-free 100")
}

fn Queue.cancel_waiting(edit self) {
  order = @send(north, "ORDERS {lunch}").lines()[1]
  total = number(order, "waiting") + number(order, "canceled")
  @accept(north, "CANCEL 1 {total}")
}

fn Queue.confirm_old_drop(edit self, drop: Int, arrived: Int) {
  receipt = @send(north, "RECEIVE {drop} {arrived}")
  if number(receipt, "returned") > 0 { @cancel_waiting() }
}

test "a shelter that replaces its order, and turns away the old diet, is sent no more of it" {
  var queue = queue_with(["north regular 100"], ["regular 100"])
  expect queue.load(20) == "north regular 20"
  expect queue.send(north, "DIET 1 nut-free") == "ERR conflict"
  queue.replace_order()
  queue.confirm_old_drop(1, arrived: 0)
  expect queue.load(100) == "ERR nothing"
}

type Few = Int where 0 <= it <= 9

// Each drop has a size, less one, and at most how many of its portions arrive.
test "however its drops end, a replaced order has nothing left to load" (drops: [(Few, Few); 4]) {
  var queue = queue_with(["north regular 100"], ["regular 1000"])
  for (size, _) in drops { expect queue.load(size + 1) == "north regular {size + 1}" }

  expect queue.send(north, "DIET 1 nut-free") == "ERR conflict"
  queue.replace_order()
  for i, (size, arrived) in drops {
    queue.confirm_old_drop(i + 1, min(arrived, size + 1))
    expect queue.load(100) == "ERR nothing"
  }

  expect queue.has_counts("diet=regular requested=100 waiting=0 traveling=0")
}

test "after a refused correction, the old diet is loaded until it's all canceled" {
  var queue = queue_with(["north regular 100"], ["regular 100"])
  expect queue.load(10) == "north regular 10"
  expect queue.send(north, "DIET 1 nut-free") == "ERR conflict"
  expect queue.load(10) == "north regular 10"
  for request in [
    "CANCEL 1 80",
    "ORDER again {lunch} nut-free 100",
    "RECEIVE 1 0",
    "CANCEL 1 90",
    "RECEIVE 2 0",
    "CANCEL 1 100",
  ] {
    queue.accept(north, request)
  }

  expect queue.load(100) == "ERR nothing"
}

test "a correction gives up the order's promise, but naming the same diet doesn't" {
  var queue = queue_with(["north regular 100", "south regular 100"], ["regular 100"])
  expect queue.load(50) == "north regular 50"
  expect queue.send(south, "DIET 2 regular")
    == "OK order=2 ref=r1 diet=regular requested=100 waiting=100 traveling=0 delivered=0 canceled=0"
  expect queue.route(100, stops: 1, to: "north") == "ERR nothing"
  queue.accept(south, "DIET 2 vegan")
  expect queue.route(100, stops: 1, to: "north") == "north regular 50"
}

test "a promise is shared out again even if its batch suits the new diet" {
  var queue = queue_with(["north vegetarian 120", "south vegetarian 120"], ["vegan 120"])
  expect queue.load(60) == "north vegan 60"
  queue.accept(south, "DIET 2 vegan")
  expect queue.load(100) == "south vegan 40, north vegan 20"
}

test "a correction gives up promises at every kitchen, and leaves those of other orders" {
  var queue =
    queue_with(["north regular 100", "south regular 100", "east regular 100"], ["regular 30"])
  queue.accept("kitchen/mill", "READY a {lunch} regular 60")
  expect queue.load(10) == "north regular 10"
  expect queue.load(20, kitchen: "mill") == "south regular 20"
  queue.accept("shelter/east", "DIET 3 halal")
  expect queue.route(100, stops: 1, to: "north") == "north regular 10"
  expect queue.route(100, stops: 1, to: "south", kitchen: "mill") == "south regular 20"
}
