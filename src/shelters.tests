import ./helpers { Queue, dinner, lunch }

const north = "shelter/north"
const south = "shelter/south"

test "a shelter sees its own orders for a mealtime" {
  var queue = Queue()
  expect queue.send(north, "ORDER a {lunch} nut-free+halal 300") == "OK order=1"
  expect queue.send(north, "ORDER b {dinner} regular 5") == "OK order=2"
  expect queue.send(south, "ORDER a {lunch} regular 7") == "OK order=3"
  expect queue.send(north, "ORDERS {lunch}")
    == "OK 1\norder=1 ref=a diet=halal+nut-free "
      + "requested=300 waiting=300 traveling=0 delivered=0 canceled=0"
}

test "a repeated order is placed once, and its reference can't be used for another" {
  var queue = Queue()
  expect queue.send(north, "ORDER a {lunch} halal+soft 300") == "OK order=1"
  expect queue.send(north, "ORDER a {lunch} soft+halal 300") == "OK order=1"
  other = each("{lunch} halal+soft 301", "{lunch} halal 300", "{dinner} halal+soft 300")
  expect queue.send(north, "ORDER a {other}") == "ERR conflict"
  expect queue.state.orders.size() == 1
}

test "a shelter's quota for a mealtime holds up nobody else" {
  var queue = Queue()
  for i in 0..100 { queue.accept(north, "ORDER r{i} {lunch} regular 1") }

  expect queue.send(north, "ORDER more {lunch} regular 1") == "ERR quota"
  expect queue.send(north, "ORDER r0 {lunch} regular 1") == "OK order=1"
  queue.accept(north, "ORDER more {dinner} regular 1")
  queue.accept(south, "ORDER more {lunch} regular 1")
}

test "a cancellation gives a total, so a repeat cancels no more" {
  var queue = Queue()
  queue.accept(north, "ORDER a {lunch} regular 100")
  for _ in 0..2 {
    expect queue.send(north, "CANCEL 1 30")
      .ends_with("waiting=70 traveling=0 delivered=0 canceled=30")
  }

  expect queue.send(north, "CANCEL 1 29") == "ERR conflict"
  expect queue.send(north, "CANCEL 1 101") == "ERR over"
  expect queue.send(north, "CANCEL 1 100")
    .ends_with("waiting=0 traveling=0 delivered=0 canceled=100")
}

test "only its shelter can cancel an order" {
  var queue = Queue()
  queue.accept(north, "ORDER a {lunch} regular 100")
  expect queue.send(south, "CANCEL 1 30") == "ERR missing"
  expect queue.send(north, "CANCEL 2 30") == "ERR missing"
}

// North has ordered 100 portions, and drop 1 is bringing it 60.
fn queue_with_drop() -> Queue {
  var queue = Queue()
  queue.accept(north, "ORDER a {lunch} regular 100")
  queue.accept("kitchen/depot", "READY a {lunch} regular 500")
  queue.accept("driver/ann", "LOAD a depot {lunch} 60")
  queue
}

fn Queue.has_counts(edit self, counts: Str) -> Bool {
  @send(north, "ORDERS {lunch}").contains(counts)
}

test "only the shortfall returns to the queue, and the next load carries it" {
  var queue = queue_with_drop()
  expect queue.send(north, "RECEIVE 1 45") == "OK drop=1 arrived=45 returned=15"
  expect queue.has_counts("waiting=55 traveling=0 delivered=45 canceled=0")
  expect queue.send("driver/ann", "LOAD b depot {lunch} 60").ends_with("portions=55")
  expect queue.send(north, "RECEIVE 2 55") == "OK drop=2 arrived=55 returned=0"
  expect queue.has_counts("waiting=0 traveling=0 delivered=100 canceled=0")
}

test "a lost load returns a fully dispatched order to the queue, but not its food to the kitchen" {
  var queue = queue_with_drop()
  queue.accept(north, "CANCEL 1 40")
  expect queue.send("driver/ann", "LOAD b depot {lunch} 99") == "ERR nothing"
  expect queue.send(north, "RECEIVE 1 0") == "OK drop=1 arrived=0 returned=60"
  expect queue.send("driver/ann", "LOAD b depot {lunch} 99").ends_with("portions=60")
  expect queue.send("kitchen/depot", "BATCHES {lunch}").contains("ready=380 loaded=120")
}

test "a repeated receipt counts nothing twice, even while more portions are traveling" {
  var queue = queue_with_drop()
  first = queue.send(north, "RECEIVE 1 30")
  queue.accept("driver/ann", "LOAD b depot {lunch} 60")
  expect queue.send(north, "RECEIVE 1 30") == first
  expect queue.send(north, "RECEIVE 1 31") == "ERR conflict"
  expect queue.has_counts("waiting=10 traveling=60 delivered=30 canceled=0")
}

test "a receipt has to be for the shelter's own drop, and for no more than was sent" {
  var queue = queue_with_drop()
  expect queue.send(south, "RECEIVE 1 60") == "ERR missing"
  expect queue.send(north, "RECEIVE 2 60") == "ERR missing"
  expect queue.send(north, "RECEIVE 1 61") == "ERR over"
  expect queue.has_counts("waiting=40 traveling=60 delivered=0 canceled=0")
}
