expect Diet.parse("regular") == Diet { labels: [] }
expect Diet.parse("nut-free+halal+halal") == Diet { labels: [:halal, :nut_free] }

test "a diet with any part that isn't a label is refused" {
  expect Diet.parse(each("", "nutfree", "Halal", "halal+", "halal+raw", "regular+halal")) is none
}

test "a diet reads back with the same labels" (labels: List<Label>) {
  parsed = Diet.parse(Diet { labels }.word()) else panic("the diet was refused")
  expect Set.of(parsed.labels) == Set.of(labels)
}

test "food suits a diet only if it meets every label" {
  for (cooked, needed, is_suitable) in [
    ("regular", "regular", true),
    ("halal+nut-free", "regular", true),
    ("halal+nut-free", "halal", true),
    ("vegan", "vegetarian", true),
    ("regular", "halal", false),
    ("halal", "halal+nut-free", false),
    ("vegetarian", "vegan", false),
    ("vegan", "dairy-free", false),
    ("vegan", "kosher", false),
    ("kosher", "halal", false),
  ] {
    expect diet(cooked).suits(diet(needed)) == is_suitable
  }
}

fn diet(word: Str) -> Diet { Diet.parse(word) else panic("no such diet") }
