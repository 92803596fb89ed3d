fn regular(waiting: Count, promised: Count = 0) -> Demand {
  Demand { waiting, promised, has_dietary_need: false }
}

fn dietary(waiting: Count) -> Demand { Demand { waiting, promised: 0, has_dietary_need: true } }

test "scarce portions are shared in proportion" {
  expect share_batch(100, [regular(300), regular(100)]).shares == [75, 25]
  expect share_batch(99_999, [regular(100_000), regular(50_000)]).shares == [66_666, 33_333]
}

test "an odd portion goes to the share that's nearest to it, and then to the oldest order" {
  expect share_batch(1, [regular(1), regular(1_000), regular(1)]).shares == [0, 1, 0]
  expect share_batch(10, [regular(90), regular(8), regular(2)]).shares == [9, 1, 0]
  expect share_batch(2, [regular(5), regular(5), regular(5)]).shares == [1, 1, 0]
}

test "what rounding cost an order before counts toward the next odd portion" {
  first = share_batch(1, [regular(300), regular(100)])
  expect first == Allotment { shares: [1, 0], credits: [-250_000, 250_000] }

  owed_a_half = [
    Demand { ..regular(300), credit: -500_000 },
    Demand { ..regular(100), credit: 500_000 },
  ]
  expect share_batch(1, owed_a_half) == Allotment { shares: [0, 1], credits: [250_000, -250_000] }
}

test "credit never rounds up a share that's already whole" {
  demands = [Demand { ..regular(50), credit: 9_000_000 }, regular(25), regular(25)]
  expect share_batch(2, demands).shares == [1, 1, 0]
}

test "nobody gets more than they wait for" {
  expect share_batch(100, [regular(30), regular(0), dietary(20)]).shares == [30, 0, 20]
  expect share_batch(100, []).shares == []
  expect share_batch(0, [regular(0)]).shares == [0]
}

test "dietary needs come before regular orders" {
  expect share_batch(20, [regular(500), dietary(30), dietary(10)]).shares == [0, 15, 5]
  expect share_batch(50, [regular(400), dietary(40), regular(100)]).shares == [8, 40, 2]
}

test "a promise is kept, unless it's no longer needed or the food is gone" {
  expect share_batch(25, [regular(225), regular(100, promised: 25)]).shares == [0, 25]
  expect share_batch(25, [regular(225), regular(10, promised: 25)]).shares == [15, 10]
  expect share_batch(20, [regular(99, promised: 30), regular(99, promised: 10)]).shares == [15, 5]
}
