import /test/support { dinner, field, lunch }
import ./helpers { Queue, queue_with, queue_with_largest_orders }

fn busy_queue() -> Queue {
  var queue = Queue()
  queue.accept("shelter/north", "ORDER a {lunch} regular 100")
  queue.accept("shelter/south", "ORDER a {lunch} regular 50")
  queue.accept("shelter/south", "ORDER b {lunch} vegan 20")
  queue.accept("shelter/south", "ORDER c {dinner} halal 9")
  queue.accept("kitchen/depot", "READY a {lunch} regular 30")
  queue.accept("kitchen/school", "READY a {lunch} soft 5")
  queue.accept("kitchen/school", "READY b {lunch} halal 6")
  queue
}

fn Queue.drop_ids(edit self, sender: Str, request: Str = "DROPS") -> List<Text> {
  @send(sender, request).lines()[1..].map(line => field(line, "drop"))
}

test "anyone can see what's waiting and what's ready, which leaves out what has been loaded" {
  var queue = busy_queue()
  anyone = each("shelter/north", "kitchen/depot", "driver/ann")
  expect queue.send(anyone, "PICKUPS {lunch}")
    == "OK 2\nkitchen=depot ready=30\nkitchen=school ready=11"
  queue.accept("driver/ann", "LOAD a depot {lunch} 30")
  expect queue.send(anyone, "NEEDS {lunch}")
    == "OK 2\ndiet=regular waiting=120\ndiet=vegan waiting=20"
  expect queue.send(anyone, "PICKUPS {lunch}") == "OK 1\nkitchen=school ready=11"
  expect queue.send(anyone, "PICKUPS {dinner}") == "OK 0"
}

test "anyone can see which shelters are waiting, with the least served first and ties by name" {
  var queue = busy_queue()
  anyone = each("shelter/north", "kitchen/depot", "driver/ann")
  queue.accept("driver/ann", "LOAD a depot {lunch} 30")
  queue.accept("shelter/west", "ORDER a {lunch} kosher 1")
  queue.accept("shelter/east", "ORDER a {lunch} kosher 2")
  expect queue.send(anyone, "SHELTERS {lunch}").lines() == [
    "OK 4",
    "shelter=east sent=0 waiting=2",
    "shelter=west sent=0 waiting=1",
    "shelter=south sent=10 waiting=60",
    "shelter=north sent=20 waiting=80",
  ]
  expect queue.send(anyone, "SHELTERS {dinner}") == "OK 1\nshelter=south sent=0 waiting=9"
}

test "what a shelter was sent includes finished orders, but nothing that was lost or canceled" {
  var queue = busy_queue()
  queue.accept("driver/ann", "LOAD a depot {lunch} 30")
  queue.accept("shelter/south", "RECEIVE 2 7")
  queue.accept("shelter/south", "CANCEL 2 43")
  queue.accept("shelter/north", "CANCEL 1 80")
  expect queue.send("driver/ann", "SHELTERS {lunch}") == "OK 1\nshelter=south sent=7 waiting=20"
}

test "the parts that shelters were sent are compared exactly" {
  // Each is sent one portion, of nearly the most that a shelter can order.
  var queue = queue_with_largest_orders()
  queue.accept("kitchen/depot", "READY a {lunch} regular 200")
  queue.accept("driver/ann", "LOAD a depot {lunch} 101")
  for drop in 2..=100 { queue.accept("shelter/north", "RECEIVE {drop} 0") }

  queue.accept("shelter/north", "CANCEL 1 1")
  expect queue.send("driver/ann", "SHELTERS {lunch}")
    == "OK 2\nshelter=south sent=1 waiting=9999999\nshelter=north sent=1 waiting=9999998"
}

test "anyone can see which mealtimes have portions waiting or ready, even with a mistyped date" {
  var queue = Queue()
  anyone = each("shelter/north", "kitchen/depot", "driver/ann")
  expect queue.send(anyone, "MEALTIMES") == "OK 0"
  queue.accept("shelter/north", "ORDER a {dinner} regular 30")
  queue.accept("shelter/south", "ORDER a {lunch} regular 20")
  queue.accept("shelter/north", "ORDER b {lunch} halal 5")
  queue.accept("shelter/east", "ORDER a 2026-01-07/lunch regular 100")
  queue.accept("kitchen/depot", "READY a {lunch} regular 40")
  queue.accept("kitchen/depot", "READY b 2027-01-07/breakfast regular 7")
  expect queue.send(anyone, "MEALTIMES").lines() == [
    "OK 4",
    "mealtime=2026-01-07/lunch waiting=100 ready=0",
    "mealtime=2027-01-07/breakfast waiting=0 ready=7",
    "mealtime=2027-01-07/lunch waiting=25 ready=40",
    "mealtime=2027-01-07/dinner waiting=30 ready=0",
  ]

  expect queue.load(100) == "south regular 20"
  queue.accept("shelter/east", "CANCEL 4 100")
  expect queue.send(anyone, "MEALTIMES").lines() == [
    "OK 3",
    "mealtime=2027-01-07/breakfast waiting=0 ready=7",
    "mealtime=2027-01-07/lunch waiting=5 ready=20",
    "mealtime=2027-01-07/dinner waiting=30 ready=0",
  ]
}

test "a mealtime whose portions are all traveling isn't listed, until some return" {
  var queue = queue_with(["north regular 10"], ["regular 25"])
  expect queue.load(100) == "north regular 10"
  queue.accept("kitchen/depot", "DISCARD 1 15")
  expect queue.send("driver/ann", "MEALTIMES") == "OK 0"
  queue.accept("shelter/north", "RECEIVE 1 6")
  expect queue.send("driver/ann", "MEALTIMES") == "OK 1\nmealtime={lunch} waiting=4 ready=0"
}

test "a drop is shown to its three parties until it has a receipt" {
  var queue = busy_queue()
  queue.accept("driver/ann", "LOAD a depot {lunch} 30")
  expect queue.drop_ids("shelter/south") == ["2"]
  expect queue.drop_ids("kitchen/depot") == ["1", "2"]
  expect queue.drop_ids(each("driver/bo", "kitchen/school", "driver/north")) == []

  queue.accept("shelter/north", "RECEIVE 1 0")
  expect queue.drop_ids("shelter/north") == []
  expect queue.drop_ids("driver/ann") == ["2"]
}

test "a long list of drops comes in pages" {
  var queue = Queue()
  for i in 0..1_001 {
    queue.accept("shelter/s{i / 100}", "ORDER r{i} {lunch} regular 1")
  }

  queue.accept("kitchen/depot", "READY a {lunch} regular 2000")
  queue.accept("driver/ann", "LOAD a depot {lunch} 2000")
  expect queue.drop_ids("driver/ann") == List.filled_by(1_000, i => "{i + 1}")
  expect queue.drop_ids("driver/ann", "DROPS 1000") == ["1001"]
}
