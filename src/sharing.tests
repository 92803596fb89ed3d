fn regular(waiting: Count, promised: Count = 0) -> Demand {
  Demand { waiting, promised, has_dietary_need: false }
}

fn dietary(waiting: Count) -> Demand { Demand { waiting, promised: 0, has_dietary_need: true } }

test "scarce portions are shared in proportion" {
  expect share_batch(100, [regular(300), regular(100)]) == [75, 25]
  expect share_batch(99_999, [regular(100_000), regular(50_000)]) == [66_666, 33_333]
}

test "an odd portion goes to the share that's nearest to it, and then to the oldest order" {
  expect share_batch(1, [regular(1), regular(1_000), regular(1)]) == [0, 1, 0]
  expect share_batch(10, [regular(90), regular(8), regular(2)]) == [9, 1, 0]
  expect share_batch(2, [regular(5), regular(5), regular(5)]) == [1, 1, 0]
}

test "nobody gets more than they wait for" {
  expect share_batch(100, [regular(30), regular(0), dietary(20)]) == [30, 0, 20]
  expect share_batch(100, []) == []
  expect share_batch(0, [regular(0)]) == [0]
}

test "dietary needs come before regular orders" {
  expect share_batch(20, [regular(500), dietary(30), dietary(10)]) == [0, 15, 5]
  expect share_batch(50, [regular(400), dietary(40), regular(100)]) == [8, 40, 2]
}

test "a promise is kept, unless it's no longer needed or the food is gone" {
  expect share_batch(25, [regular(225), regular(100, promised: 25)]) == [0, 25]
  expect share_batch(25, [regular(225), regular(10, promised: 25)]) == [15, 10]
  expect share_batch(20, [regular(99, promised: 30), regular(99, promised: 10)]) == [15, 5]
}
