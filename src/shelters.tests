import ./helpers { Queue, dinner, lunch }

const north = "shelter/north"
const south = "shelter/south"

test "a shelter sees its own orders for a mealtime" {
  var queue = Queue()
  expect queue.send(north, "ORDER a {lunch} nut-free+halal 300") == "OK order=1"
  expect queue.send(north, "ORDER b {dinner} regular 5") == "OK order=2"
  expect queue.send(south, "ORDER a {lunch} regular 7") == "OK order=3"
  expect queue.send(north, "ORDERS {lunch}")
    == "OK 1\norder=1 ref=a diet=halal+nut-free "
      + "requested=300 waiting=300 traveling=0 delivered=0 canceled=0"
}

test "a repeated order is placed once, and its reference can't be used for another" {
  var queue = Queue()
  expect queue.send(north, "ORDER a {lunch} halal+soft 300") == "OK order=1"
  expect queue.send(north, "ORDER a {lunch} soft+halal 300") == "OK order=1"
  other = each("{lunch} halal+soft 301", "{lunch} halal 300", "{dinner} halal+soft 300")
  expect queue.send(north, "ORDER a {other}") == "ERR conflict"
  expect queue.state.orders.size() == 1
}

test "a shelter's quota for a mealtime holds up nobody else" {
  var queue = Queue()
  for i in 0..100 { queue.accept(north, "ORDER r{i} {lunch} regular 1") }

  expect queue.send(north, "ORDER more {lunch} regular 1") == "ERR quota"
  expect queue.send(north, "ORDER r0 {lunch} regular 1") == "OK order=1"
  queue.accept(north, "ORDER more {dinner} regular 1")
  queue.accept(south, "ORDER more {lunch} regular 1")
}

test "a cancellation gives a total, so a repeat cancels no more" {
  var queue = Queue()
  queue.accept(north, "ORDER a {lunch} regular 100")
  for _ in 0..2 {
    expect queue.send(north, "CANCEL 1 30")
      .ends_with("waiting=70 traveling=0 delivered=0 canceled=30")
  }

  expect queue.send(north, "CANCEL 1 29") == "ERR conflict"
  expect queue.send(north, "CANCEL 1 101") == "ERR over"
  expect queue.send(north, "CANCEL 1 100")
    .ends_with("waiting=0 traveling=0 delivered=0 canceled=100")
}

test "only its shelter can cancel an order" {
  var queue = Queue()
  queue.accept(north, "ORDER a {lunch} regular 100")
  expect queue.send(south, "CANCEL 1 30") == "ERR missing"
  expect queue.send(north, "CANCEL 2 30") == "ERR missing"
}
