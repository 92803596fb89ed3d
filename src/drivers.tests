// The refs that LOAD and ROUTE share. Their rules of loading are tested in load/ and route/.
import /test/support { dinner, lunch }
import ./helpers { ann, depot, queue_with }

test "a repeated request gets the same load, and its reference can't be used for another" {
  var queue = queue_with(["north regular 300"], ["regular 100"])
  first = queue.send(ann, "LOAD a depot {lunch} 40")
  expect queue.send(ann, "LOAD a depot {lunch} 40") == first
  other = each("depot {lunch} 41", "school {lunch} 40", "depot {dinner} 40")
  expect queue.send(ann, "LOAD a {other}") == "ERR conflict"
  expect queue.send("driver/bo", "LOAD a depot {lunch} 40").contains("drop=2")
  expect queue.send(depot, "BATCHES {lunch}").contains("ready=20 loaded=80")
}

test "a route shares its refs with loads, and a repeat has to match in command and stops" {
  var queue = queue_with(["north regular 300"], ["regular 100"])
  first = queue.send(ann, "ROUTE a depot {lunch} 40 2")
  expect queue.send(ann, "ROUTE a depot {lunch} 40 2") == first
  expect queue.send(ann, "ROUTE a depot {lunch} 40 3") == "ERR conflict"
  expect queue.send(ann, "LOAD a depot {lunch} 40") == "ERR conflict"
  queue.accept(ann, "LOAD b depot {lunch} 40")
  expect queue.send(ann, "ROUTE b depot {lunch} 40 100") == "ERR conflict"
  expect queue.send(depot, "BATCHES {lunch}").contains("ready=20 loaded=80")
}
