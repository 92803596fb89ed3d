// What the tests in src/ and the script largest.stet both use.

pub const lunch = "2027-01-07/lunch"
pub const dinner = "2027-01-07/dinner"

pub fn token_of(owner: Str) -> Text { "secret-token-of-{owner.replace("/", "-")}" }

// Returns the value of `key=value` in a line of a reply.
pub fn field(line: Str, key: Str) -> Text {
  for word in line.words() {
    if word.strip_prefix("{key}=") is some(value) { return value }
  }

  panic("the line has no such field")
}

pub fn number(line: Str, key: Str) -> Int { field(line, key).to_int() else panic("not a number") }
