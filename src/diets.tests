expect Diet.parse("regular") == Diet { labels: [] }
expect Diet.parse("nut-free+halal+halal") == Diet { labels: [:halal, :nut_free] }

test "a diet with any part that isn't a label is refused" {
  expect Diet.parse(each("", "nutfree", "Halal", "halal+", "halal+raw", "regular+halal")) is none
}

test "a diet reads back with the same labels" (labels: List<Label>) {
  parsed = Diet.parse(Diet { labels }.word()) else panic("the diet was refused")
  expect Set.of(parsed.labels) == Set.of(labels)
}
