// Requests that reach the real main at the same time.
import tasks
import server/scenarios
import /test/support { field, lunch }
import ./helpers { north }
import ./main { has_counts, order_and_cook, send, with_server }

with scenarios

// Sends each request on its own connection, all at the same time.
fn send_together(requests: [(Str, Str)]) -> List<Text> {
  simulate(only: [], () => {
    tasks.map_index(requests.size, i => send(requests[i].0, requests[i].1, "client-{i}"))
  })
}

test "two drivers who arrive together don't get the same food" {
  with_server(() => {
    order_and_cook()
    request = "LOAD a depot {lunch} 40"
    replies = send_together([("driver/ann", request), ("driver/bo", request)])
    expect replies.map(reply => field(reply, "portions")).sorted() == ["20", "40"]
    expect has_counts("waiting=40 traveling=60 delivered=0 canceled=0")
  })
}

test "routes and a load that arrive together don't get the same food, or each other's ref" {
  with_server(() => {
    order_and_cook()
    replies = send_together([
      ("driver/ann", "ROUTE a depot {lunch} 40 1"),
      ("driver/ann", "LOAD a depot {lunch} 40"),
      ("driver/bo", "ROUTE a depot {lunch} 40 1 north"),
    ])
    expect replies.map(reply => helpers.summary(reply)).sorted()
      == ["ERR conflict", "north regular 20", "north regular 40"]
    expect has_counts("waiting=40 traveling=60 delivered=0 canceled=0")
  })
}

test "of receipts that race for one drop, only one is counted" {
  with_server(() => {
    order_and_cook()
    expect send("driver/ann", "LOAD a depot {lunch} 60").starts_with("OK 1")
    replies =
      send_together([(north, "RECEIVE 1 20"), (north, "RECEIVE 1 20"), (north, "RECEIVE 1 5")])
    expect replies[0] == replies[1]
    if replies[0] == "ERR conflict" {
      expect replies[2] == "OK drop=1 arrived=5 returned=55"
      expect has_counts("waiting=95 traveling=0 delivered=5 canceled=0")
    } else {
      expect replies[0] == "OK drop=1 arrived=20 returned=40" and replies[2] == "ERR conflict"
      expect has_counts("waiting=80 traveling=0 delivered=20 canceled=0")
    }
  })
}

test "when a cancellation races a load, the portions go to just one of them" {
  with_server(() => {
    order_and_cook()
    replies =
      send_together([("shelter/north", "CANCEL 1 100"), ("driver/ann", "LOAD a depot {lunch} 60")])
    if replies[0] == "ERR over" {
      expect has_counts("waiting=40 traveling=60 delivered=0 canceled=0")
    } else {
      expect replies[1] == "ERR nothing"
      expect has_counts("waiting=0 traveling=0 delivered=0 canceled=100")
    }
  })
}

test "of corrections that race for one order, only one is accepted" {
  with_server(() => {
    order_and_cook()
    replies =
      send_together([("shelter/north", "DIET 1 halal"), ("shelter/north", "DIET 1 vegan")]).sorted()
    expect replies[0] == "ERR conflict"
    expect send("shelter/north", "ORDERS {lunch}") == replies[1].replace("OK ", "OK 1\n")
  })
}

test "when a correction races a load, no regular meal goes to a halal order" {
  with_server(() => {
    order_and_cook()
    request = each("LOAD a depot {lunch} 60", "ROUTE a depot {lunch} 60 1")
    replies = send_together([("shelter/north", "DIET 1 halal"), ("driver/ann", request)])
    if replies[0] == "ERR conflict" {
      expect has_counts("diet=regular requested=100 waiting=40 traveling=60 delivered=0 canceled=0")
    } else {
      expect replies[1] == "ERR nothing"
      expect has_counts("diet=halal requested=100 waiting=100 traveling=0 delivered=0 canceled=0")
    }
  })
}
