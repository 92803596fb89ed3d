// Names, amounts and mealtimes. Each one's range is part of its type, so it's checked once, where
// it's read from a request or from the disk.
import time

pub const max_portions = 100_000

// The size of an order or a batch.
pub type Portions = Int where 1 <= it <= max_portions

// A part of one, which may be nothing.
pub type Count = Int where 0 <= it <= max_portions

// How many portions a vehicle holds. The limit also bounds the rows that one load writes.
pub type Capacity = Int where 1 <= it <= 10_000

// How many shelters a route may stop at.
pub type StopCount = Int where 1 <= it <= 100

// The server numbers each kind from 1.
pub type OrderId = distinct Int
pub type BatchId = distinct Int
pub type LoadId = distinct Int
pub type DropId = distinct Int

// The name of a shelter, a kitchen or a driver.
pub type Name = Text where is_word(it)

// A word that a client chooses for a request, so that the server can recognize a repeat.
pub type Reference = Text where is_word(it)

fn is_word(text: Str) -> Bool {
  1 <= text.size <= 40 and text.bytes.all(c => c is 'a'..='z' | '0'..='9' | '-')
}

// In the order of the day.
pub type Meal = breakfast | lunch | dinner
pub data Mealtime { date: time.Date, meal: Meal }

// Reads a word such as 2027-01-07/lunch.
pub fn Mealtime.parse(word: Str) -> Mealtime? {
  (date, meal) = word.cut('/')
  Mealtime { date: try time.Date.parse(date), meal: try Meal.from_name(try meal) }
}

pub fn Mealtime.word(self) -> Text { "{@date}/{@meal.name}" }

// An index can't hold a Meal, so it goes by this number, which sorts by time and isn't saved. A
// word would do too, but a proof doesn't know that no two mealtimes have the same word. A tuple is
// slower, since the store reads the key again for each row.
pub type MealtimeKey = Int

pub fn Mealtime.key(self) -> MealtimeKey {
  ((Int(@date.year) * 100 + @date.month) * 100 + @date.day) * 10 + Int(@meal)
}

expect Mealtime.parse("2027-01-07/lunch")?.key() == 2027_01_07_1
expect Mealtime.parse("2027-01-07/lunch")?.word() == "2027-01-07/lunch"
expect Mealtime.parse("2027-02-30/lunch") is none
expect Mealtime.parse("2027-01-07/tea") is none
expect Mealtime.parse("2027-01-07") is none
