expect Diet.parse("regular") == Diet { labels: [] }
expect Diet.parse("nut-free+halal+halal") == Diet { labels: [:halal, :nut_free] }

test "a diet with any part that isn't a label is refused" {
  expect Diet.parse(each("", "nutfree", "Halal", "halal+", "halal+raw", "regular+halal")) is none
}

test "a diet reads back with the same labels" (labels: List<Label>) {
  parsed = Diet.parse(Diet { labels }.word()) else panic("the diet was refused")
  expect Set.of(parsed.labels) == Set.of(labels)
}

test "food suits a diet only if it meets every label" {
  for (cooked, needed, is_suitable) in [
    ("regular", "regular", true),
    ("halal+nut-free", "regular", true),
    ("halal+nut-free", "halal", true),
    ("vegan", "vegetarian", true),
    ("regular", "halal", false),
    ("halal", "halal+nut-free", false),
    ("vegetarian", "vegan", false),
    ("vegan", "dairy-free", false),
    ("vegan", "kosher", false),
    ("kosher", "halal", false),
  ] {
    expect diet(cooked).suits(diet(needed)) == is_suitable
  }
}

fn diet(word: Str) -> Diet { Diet.parse(word) else panic("no such diet") }

// The words as README.md gives them, in the order that replies list them.
const spellings: List<(Text, Label)> = [
  ("vegetarian", :vegetarian),
  ("vegan", :vegan),
  ("halal", :halal),
  ("kosher", :kosher),
  ("gluten-free", :gluten_free),
  ("dairy-free", :dairy_free),
  ("egg-free", :egg_free),
  ("nut-free", :nut_free),
  ("soy-free", :soy_free),
  ("fish-free", :fish_free),
  ("low-salt", :low_salt),
  ("diabetic", :diabetic),
  ("soft", :soft),
]

test "each label is read from its own word, and written as it" {
  expect spellings.map(((_, label)) => label) == Label.all
  for (word, label) in spellings {
    expect Diet.parse(word) == Diet { labels: [label] }
    expect Diet { labels: [label] }.word() == word
  }
}

test "a diet keeps every label that it names, in whatever order" {
  for chosen in 1..(1 << spellings.size) {
    kept = List.filled_by(spellings.size, i => i).filter(i => ((chosen >> i) & 1) == 1)
    words = kept.map(i => spellings[i].0)
    parsed = diet(words.reversed().join("+"))
    expect parsed.labels == kept.map(i => spellings[i].1)
    expect parsed.word() == words.join("+")
  }
}

test "no word stands in for another, except vegan for vegetarian" {
  for (cooked, _) in spellings {
    for (needed, _) in spellings {
      is_suitable = cooked == needed or (cooked == "vegan" and needed == "vegetarian")
      expect diet(cooked).suits(diet(needed)) == is_suitable
    }
  }
}
