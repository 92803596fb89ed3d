// The quota of 100,000 in all. Rows are put straight into the tables until there's room for just
// one more, which is much quicker than sending that many requests.
import time
import /test/support { dinner, lunch }
import ./batches { Batch, Offer }
import ./diets { Diet }
import ./helpers { Queue }
import ./loads { Load, Trip }
import ./orders { Need, Order }
import ./terms { BatchId, LoadId, Mealtime, OrderId }

const one_short = 99_999

// A breakfast on each day from 1970 on, so that no mealtime's quota is reached.
fn breakfast(day: Int) -> Mealtime {
  Mealtime { date: time.Date.from_day_number(day), meal: :breakfast }
}

test "a shelter may have 100,000 orders in all, and can still repeat and cancel them" {
  var queue = Queue()
  for i in 1..=one_short {
    need = Need { mealtime: breakfast(i), diet: Diet { labels: [] }, portions: 1 }
    queue.state.orders.insert(OrderId(i), Order("north", "r{i}", need))
  }

  expect queue.send("shelter/north", "ORDER last {lunch} regular 1") == "OK order=100000"
  expect queue.send("shelter/north", "ORDER more {dinner} regular 1") == "ERR quota"
  expect queue.send("shelter/north", "ORDER last {lunch} regular 1") == "OK order=100000"
  queue.accept("shelter/north", "CANCEL 100000 1")
  expect queue.send("shelter/south", "ORDER more {dinner} regular 1") == "OK order=100001"
}

test "a kitchen may have 100,000 batches in all, and can still repeat and discard them" {
  var queue = Queue()
  for i in 1..=one_short {
    offer = Offer { mealtime: breakfast(i), diet: Diet { labels: [] }, portions: 1 }
    queue.state.batches.insert(BatchId(i), Batch("depot", "r{i}", offer))
  }

  expect queue.send("kitchen/depot", "READY last {lunch} regular 1") == "OK batch=100000"
  expect queue.send("kitchen/depot", "READY more {dinner} regular 1") == "ERR quota"
  expect queue.send("kitchen/depot", "READY last {lunch} regular 1") == "OK batch=100000"
  queue.accept("kitchen/depot", "DISCARD 100000 1")
  expect queue.send("kitchen/school", "READY more {dinner} regular 1") == "OK batch=100001"
}

test "a driver may have 100,000 loads in all, and can still repeat them" {
  var queue = Queue()
  queue.accept("shelter/north", "ORDER a {lunch} regular 30")
  queue.accept("kitchen/depot", "READY a {lunch} regular 30")
  for i in 1..=one_short {
    trip = Trip { kitchen: "depot", mealtime: breakfast(i), capacity: 1 }
    queue.state.loads.insert(LoadId(i), Load("ann", "r{i}", trip))
  }

  last = queue.send("driver/ann", "LOAD last depot {lunch} 10")
  expect last.starts_with("OK 1\ndrop=1 ")
  expect queue.send("driver/ann", "LOAD more depot {lunch} 10") == "ERR quota"
  expect queue.send("driver/ann", "ROUTE more depot {lunch} 10 1") == "ERR quota"
  expect queue.send("driver/ann", "LOAD last depot {lunch} 10") == last
  expect queue.send("driver/bo", "LOAD more depot {lunch} 10").starts_with("OK 1\ndrop=2 ")
}
