fn order(waiting: Count, promised: Count = 0) -> Demand { Demand { waiting, promised } }

test "scarce portions are shared in proportion" {
  expect share_batch(100, [order(300), order(100)]).shares == [75, 25]
  expect share_batch(99_999, [order(100_000), order(50_000)]).shares == [66_666, 33_333]
}

test "an odd portion goes to the share that's nearest to it, and then to the oldest order" {
  expect share_batch(1, [order(1), order(1_000), order(1)]).shares == [0, 1, 0]
  expect share_batch(10, [order(90), order(8), order(2)]).shares == [9, 1, 0]
  expect share_batch(2, [order(5), order(5), order(5)]).shares == [1, 1, 0]
}

test "what rounding cost an order before counts toward the next odd portion" {
  first = share_batch(1, [order(300), order(100)])
  expect first == Allotment { shares: [1, 0], credits: [-250_000, 250_000] }

  owed_a_half = [
    Demand { ..order(300), credit: -500_000 },
    Demand { ..order(100), credit: 500_000 },
  ]
  expect share_batch(1, owed_a_half) == Allotment { shares: [0, 1], credits: [250_000, -250_000] }
}

test "credit never rounds up a share that's already whole" {
  demands = [Demand { ..order(50), credit: 9_000_000 }, order(25), order(25)]
  expect share_batch(2, demands).shares == [1, 1, 0]
}

test "nobody gets more than they wait for" {
  expect share_batch(100, [order(30), order(0), order(20)]).shares == [30, 0, 20]
  expect share_batch(100, []).shares == []
  expect share_batch(0, [order(0)]).shares == [0]
}

test "a promise is kept, unless it's no longer needed or the food is gone" {
  expect share_batch(25, [order(225), order(100, promised: 25)]).shares == [0, 25]
  expect share_batch(25, [order(225), order(10, promised: 25)]).shares == [15, 10]
  expect share_batch(20, [order(99, promised: 30), order(99, promised: 10)]).shares == [15, 5]
}
