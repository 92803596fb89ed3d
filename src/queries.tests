import ./helpers { Queue, dinner, field, lunch }

fn busy_queue() -> Queue {
  var queue = Queue()
  queue.accept("shelter/north", "ORDER a {lunch} regular 100")
  queue.accept("shelter/south", "ORDER a {lunch} regular 50")
  queue.accept("shelter/south", "ORDER b {lunch} vegan 20")
  queue.accept("shelter/south", "ORDER c {dinner} halal 9")
  queue.accept("kitchen/depot", "READY a {lunch} regular 30")
  queue.accept("kitchen/school", "READY a {lunch} soft 5")
  queue.accept("kitchen/school", "READY b {lunch} halal 6")
  queue
}

fn Queue.drop_ids(edit self, sender: Str, request: Str = "DROPS") -> List<Text> {
  @send(sender, request).lines()[1..].map(line => field(line, "drop"))
}

test "anyone can see what's waiting and what's ready, which leaves out what has been loaded" {
  var queue = busy_queue()
  anyone = each("shelter/north", "kitchen/depot", "driver/ann")
  expect queue.send(anyone, "PICKUPS {lunch}")
    == "OK 2\nkitchen=depot ready=30\nkitchen=school ready=11"
  queue.accept("driver/ann", "LOAD a depot {lunch} 30")
  expect queue.send(anyone, "NEEDS {lunch}")
    == "OK 2\ndiet=regular waiting=120\ndiet=vegan waiting=20"
  expect queue.send(anyone, "PICKUPS {lunch}") == "OK 1\nkitchen=school ready=11"
  expect queue.send(anyone, "PICKUPS {dinner}") == "OK 0"
}

test "a drop is shown to its three parties until it has a receipt" {
  var queue = busy_queue()
  queue.accept("driver/ann", "LOAD a depot {lunch} 30")
  expect queue.drop_ids("shelter/south") == ["2"]
  expect queue.drop_ids("kitchen/depot") == ["1", "2"]
  expect queue.drop_ids(each("driver/bo", "kitchen/school", "driver/north")) == []

  queue.accept("shelter/north", "RECEIVE 1 0")
  expect queue.drop_ids("shelter/north") == []
  expect queue.drop_ids("driver/ann") == ["2"]
}

test "a long list of drops comes in pages" {
  var queue = Queue()
  for i in 0..1_001 {
    queue.accept("shelter/s{i / 100}", "ORDER r{i} {lunch} regular 1")
  }

  queue.accept("kitchen/depot", "READY a {lunch} regular 2000")
  queue.accept("driver/ann", "LOAD a depot {lunch} 2000")
  expect queue.drop_ids("driver/ann") == List.filled_by(1_000, i => "{i + 1}")
  expect queue.drop_ids("driver/ann", "DROPS 1000") == ["1001"]
}
