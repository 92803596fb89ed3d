// Diets, which describe both what an order needs and what a kitchen has cooked.

pub table Label | word: Str {
  vegetarian    | "vegetarian"
  vegan         | "vegan"
  halal         | "halal"
  kosher        | "kosher"
  gluten_free   | "gluten-free"
  dairy_free    | "dairy-free"
  egg_free      | "egg-free"
  nut_free      | "nut-free"
  soy_free      | "soy-free"
  fish_free     | "fish-free"
  low_salt      | "low-salt"
  diabetic      | "diabetic"
  soft          | "soft"
}

// A regular diet has no labels.
pub data Diet { labels: List<Label> }

// Reads "regular", or labels joined by "+". An unknown label is refused, since ignoring it would
// drop somebody's need. The labels are put in one order, so that equal diets compare as equal.
pub fn Diet.parse(word: Str) -> Diet? {
  // The diet has just the labels that were written, and no part of the word is ignored.
  claim if word == "regular" { result is some(diet) and diet.labels.is_empty() }
  claim if word != "regular" and result is some(diet) {
    every label: Label { diet.labels.has(label) == word.parts('+').has(label.word) }
  }

  claim if word != "regular" and result is some(diet) {
    every part in word.parts('+') { diet.labels.any(label => label.word == part) }
  }

  // Any word that's made of labels is accepted.
  claim if word.parts('+').all(part => Label.all.any(label => label.word == part)) {
    result is not none
  }

  if word == "regular" { return Diet { labels: [] } }
  parts = word.split('+').list()
  if not parts.all(part => Label.all.any(label => label.word == part)) { return none }
  Diet { labels: Label.all.filter(label => parts.has(label.word)) }
}

pub fn Diet.is_regular(self) -> Bool { @labels.is_empty() }

pub fn Diet.word(self) -> Text {
  if @is_regular() { "regular" } else { @labels.map(label => label.word).join("+") }
}

// Whether someone who needs the diet `needed` may eat this food. A label counts only if the kitchen
// gave it, except that vegan food is vegetarian. Vegan doesn't count as dairy-free or egg-free,
// since those are promises about traces too.
pub fn Diet.suits(self, needed: Diet) -> Bool {
  claim result == every label in needed.labels {
    @labels.has(label) or (label is :vegetarian and @labels.has(:vegan))
  }

  // Nobody with an allergy gets food that isn't declared safe, and no vegan gets cheese.
  claim if result {
    every label in needed.labels {
      if label is :gluten_free | :dairy_free | :egg_free | :nut_free | :soy_free | :fish_free
          | :vegan {
        @labels.has(label)
      }
    }
  }

  needed.labels.all(label => @meets(label))
}

// The more labels that food meets, the more diets it suits.
pub fn Diet.labels_met(self) -> Size { Label.all.count(label => @meets(label)) }

fn Diet.meets(self, label: Label) -> Bool {
  @labels.has(label) or (label is :vegetarian and @labels.has(:vegan))
}
