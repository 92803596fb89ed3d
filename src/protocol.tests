import /test/support { lunch }
import ./helpers { Queue }

test "a malformed request is told why" {
  for (line, reason) in [
    ("", "unknown"),
    ("order a {lunch} regular 1", "unknown"),
    ("ORDER a {lunch} regular", "args"),
    ("ORDER A {lunch} regular 1", "name"),
    ("ORDER {"a".repeat(41)} {lunch} regular 1", "name"),
    ("ORDER a lunch regular 1", "mealtime"),
    ("ORDER a {lunch} peanut-free 1", "diet"),
    ("LOAD a Depot {lunch} 1", "name"),
    ("SHELTERS", "args"),
    ("SHELTERS lunch", "mealtime"),
    ("MEALTIMES x", "args"),
    ("CANCEL 1 100001", "number"),
    ("DIET 1", "args"),
    ("DIET 1 halal soft", "args"),
    ("LOAD a depot {lunch} 0", "number"),
    ("LOAD a depot {lunch} 10001", "number"),
    ("ROUTE a depot {lunch} 1", "args"),
    ("ROUTE a depot {lunch} 10001 1", "number"),
    ("ROUTE a depot {lunch} 1 0", "number"),
    ("ROUTE a depot {lunch} 1 101", "number"),
    ("ROUTE a depot {lunch} 1 1 north+", "name"),
    ("ROUTE a depot {lunch} 1 1 north++south", "name"),
    ("ROUTE a depot {lunch} 1 1 north+South", "name"),
    ("ROUTE a depot {lunch} 1 1 north south", "args"),
    ("ORDER a {lunch} regular 0", "number"),
    ("ORDER a {lunch} regular -1", "number"),
    ("ORDER a {lunch} regular 100001", "number"),
    ("ORDER a {lunch} regular 99999999999999999999", "number"),
  ] {
    var queue = Queue()
    expect queue.send("shelter/north", line) == "ERR {reason}"
  }
}

test "each request is refused to the other roles" {
  var queue = Queue()
  role = each("shelter", "kitchen", "driver")
  for (line, allowed) in [
    ("ORDER a {lunch} regular 1", "shelter"),
    ("CANCEL 1 1", "shelter"),
    ("DIET 1 halal", "shelter"),
    ("RECEIVE 1 1", "shelter"),
    ("ORDERS {lunch}", "shelter"),
    ("READY a {lunch} regular 1", "kitchen"),
    ("DISCARD 1 1", "kitchen"),
    ("BATCHES {lunch}", "kitchen"),
    ("LOAD a depot {lunch} 1", "driver"),
    ("ROUTE a depot {lunch} 1 100", "driver"),
  ] {
    expect (queue.send("{role}/same-name", line) == "ERR forbidden") == (role != allowed)
  }
}

test "any line is parsed or rejected" (line: List<u8>) {
  _ = parse_hello(line)
  _ = parse(line) catch _ { return }
}
