// Who is on the other end of a connection.
import ./terms { Name }

pub type Role = shelter | kitchen | driver
pub data Party { role: Role, name: Name }

// Reads a token's owner, such as shelter/north.
pub fn Party.parse(word: Str) -> Party? {
  (role, name) = word.cut('/')
  Party { role: try Role.from_name(role), name: try Name.of(try name) }
}

pub fn Party.word(self) -> Text { "{@role.name}/{@name}" }
