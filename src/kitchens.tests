import /test/support { dinner, lunch }
import ./helpers { Queue, depot, school }

test "a kitchen sees its own batches for a mealtime" {
  var queue = Queue()
  expect queue.send(depot, "READY a {lunch} vegan 80") == "OK batch=1"
  expect queue.send(depot, "READY b {dinner} regular 5") == "OK batch=2"
  expect queue.send(school, "READY a {lunch} regular 7") == "OK batch=3"
  expect queue.send(depot, "BATCHES {lunch}")
    == "OK 1\nbatch=1 ref=a diet=vegan cooked=80 ready=80 loaded=0 discarded=0"
}

test "a repeated call makes no more food, and its reference can't be used for another" {
  var queue = Queue()
  for _ in 0..2 {
    expect queue.send(depot, "READY a {lunch} vegan 80") == "OK batch=1"
  }

  other = each("{lunch} vegan 81", "{lunch} regular 80", "{dinner} vegan 80")
  expect queue.send(depot, "READY a {other}") == "ERR conflict"
  expect queue.state.batches.size() == 1
}

test "only its kitchen can discard from a batch, and a repeat discards no more" {
  var queue = Queue()
  queue.accept(depot, "READY a {lunch} vegan 80")
  expect queue.send(school, "DISCARD 1 30") == "ERR missing"
  expect queue.send(depot, "DISCARD 2 30") == "ERR missing"
  for _ in 0..2 {
    expect queue.send(depot, "DISCARD 1 30").ends_with("ready=50 loaded=0 discarded=30")
  }

  expect queue.send(depot, "DISCARD 1 29") == "ERR conflict"
  expect queue.send(depot, "DISCARD 1 81") == "ERR over"
}

test "a kitchen's quota for a mealtime holds up nobody else" {
  var queue = Queue()
  for i in 0..100 { queue.accept(depot, "READY r{i} {lunch} regular 1") }

  expect queue.send(depot, "READY more {lunch} regular 1") == "ERR quota"
  queue.accept(depot, "READY more {dinner} regular 1")
  queue.accept(school, "READY more {lunch} regular 1")
}
