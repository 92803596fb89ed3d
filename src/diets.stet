// Diets, which describe both what an order needs and what a kitchen has cooked.

pub table Label | word: Str {
  vegetarian    | "vegetarian"
  vegan         | "vegan"
  halal         | "halal"
  kosher        | "kosher"
  gluten_free   | "gluten-free"
  dairy_free    | "dairy-free"
  egg_free      | "egg-free"
  nut_free      | "nut-free"
  soy_free      | "soy-free"
  fish_free     | "fish-free"
  low_salt      | "low-salt"
  diabetic      | "diabetic"
  soft          | "soft"
}

// A regular diet has no labels.
pub data Diet { labels: List<Label> }

// Reads "regular", or labels joined by "+". An unknown label is refused, since ignoring it would
// drop somebody's need. The labels are put in one order, so that equal diets compare as equal.
pub fn Diet.parse(word: Str) -> Diet? {
  if word == "regular" { return Diet { labels: [] } }
  parts = word.split('+').list()
  if not parts.all(part => Label.all.any(label => label.word == part)) { return none }
  Diet { labels: Label.all.filter(label => parts.has(label.word)) }
}

pub fn Diet.is_regular(self) -> Bool { @labels.is_empty() }

pub fn Diet.word(self) -> Text {
  if @is_regular() { "regular" } else { @labels.map(label => label.word).join("+") }
}
