// Parses a line into a request. README.md lists the commands.
import ./batches { Offer }
import ./diets { Diet }
import ./loads { StopLimits, Trip }
import ./orders { Need }
import ./rejection { Rejection }
import ./shelters { cancel, receive }
import ./terms {
  BatchId, Capacity, Count, DropId, Mealtime, Name, OrderId, Portions, Reference, StopCount,
}

pub type Request = command(Command) | query(Query)

pub type Command =
  | order(reference: Reference, need: Need)
  | cancel(order: OrderId, total: Count)
  | diet(order: OrderId, diet: Diet)
  | receive(drop: DropId, arrived: Count)
  | ready(reference: Reference, offer: Offer)
  | discard(batch: BatchId, total: Count)
  | load(reference: Reference, trip: Trip)  // A LOAD or a ROUTE.

pub type Query =
  | orders(Mealtime)
  | batches(Mealtime)
  | needs(Mealtime)
  | pickups(Mealtime)
  | shelters(Mealtime)
  | mealtimes
  | drops(after: DropId?)

// Returns the token in a connection's first line.
pub fn parse_hello(line: [u8]) -> Text? {
  ["HELLO", token] = (try line.utf8()).words().list() else return none
  token
}

pub fn parse(line: [u8]) -> Request {
  text = line.utf8() else fail Rejection.unknown
  match text.words().list() {
    ["ORDER", reference, mealtime, diet, portions] => :command(
      :order(parse_reference(reference), Need {
        mealtime: parse_mealtime(mealtime),
        diet: parse_diet(diet),
        portions: parse_portions(portions),
      })
    )
    ["CANCEL", order, total] => :command(:cancel(OrderId(parse_number(order)), parse_count(total)))
    ["DIET", order, diet] => :command(:diet(OrderId(parse_number(order)), parse_diet(diet)))
    ["RECEIVE", drop, arrived] =>
      :command(:receive(DropId(parse_number(drop)), parse_count(arrived)))
    ["READY", reference, mealtime, diet, portions] => :command(
      :ready(parse_reference(reference), Offer {
        mealtime: parse_mealtime(mealtime),
        diet: parse_diet(diet),
        portions: parse_portions(portions),
      })
    )
    ["DISCARD", batch, total] =>
      :command(:discard(BatchId(parse_number(batch)), parse_count(total)))
    ["LOAD", reference, kitchen, mealtime, capacity] =>
      :command(:load(parse_reference(reference), parse_trip(kitchen, mealtime, capacity)))
    ["ROUTE", reference, kitchen, mealtime, capacity, stops] =>
      parse_route(reference, kitchen, mealtime, capacity, stops, none)
    ["ROUTE", reference, kitchen, mealtime, capacity, stops, shelters] =>
      parse_route(reference, kitchen, mealtime, capacity, stops, shelters)
    ["ORDERS", mealtime] => :query(:orders(parse_mealtime(mealtime)))
    ["BATCHES", mealtime] => :query(:batches(parse_mealtime(mealtime)))
    ["NEEDS", mealtime] => :query(:needs(parse_mealtime(mealtime)))
    ["PICKUPS", mealtime] => :query(:pickups(parse_mealtime(mealtime)))
    ["SHELTERS", mealtime] => :query(:shelters(parse_mealtime(mealtime)))
    ["MEALTIMES"] => :query(:mealtimes)
    ["DROPS"] => :query(:drops(none))
    ["DROPS", after] => :query(:drops(DropId(parse_number(after))))
    [word, ..] if is_command(word) => fail Rejection.args
    else => fail Rejection.unknown
  }
}

fn is_command(word: Str) -> Bool {
  word is "ORDER" | "CANCEL" | "DIET" | "RECEIVE" | "READY" | "DISCARD" | "LOAD" | "ROUTE"
    | "ORDERS" | "BATCHES" | "NEEDS" | "PICKUPS" | "SHELTERS" | "MEALTIMES" | "DROPS"
}

fn parse_route(
  reference: Str,
  kitchen: Str,
  mealtime: Str,
  capacity: Str,
  stops: Str,
  shelters: Str?,
) -> Request {
  :command(:load(parse_reference(reference), Trip {
    ..parse_trip(kitchen, mealtime, capacity),
    stop_limits: StopLimits {
      most: parse_stop_count(stops),
      reachable: shelters.map(word => parse_names(word)),
    },
  }))
}

// Reads a word such as north+south.
fn parse_names(word: Str) -> List<Name> {
  var names = word.split('+').map(name => parse_name(name))
  names.sort()
  names.dedup()
  names
}

fn parse_trip(kitchen: Str, mealtime: Str, capacity: Str) -> Trip {
  Trip {
    kitchen: parse_name(kitchen),
    mealtime: parse_mealtime(mealtime),
    capacity: parse_capacity(capacity),
  }
}

fn parse_name(word: Str) -> Name { Name.of(word) else fail Rejection.name }
fn parse_reference(word: Str) -> Reference { Reference.of(word) else fail Rejection.name }
fn parse_mealtime(word: Str) -> Mealtime { Mealtime.parse(word) else fail Rejection.mealtime }
fn parse_diet(word: Str) -> Diet { Diet.parse(word) else fail Rejection.diet }

fn parse_number(word: Str) -> Int { word.parse_digits(10) else fail Rejection.number }

fn parse_portions(word: Str) -> Portions {
  Portions.of(parse_number(word)) else fail Rejection.number
}

fn parse_count(word: Str) -> Count { Count.of(parse_number(word)) else fail Rejection.number }

fn parse_capacity(word: Str) -> Capacity {
  Capacity.of(parse_number(word)) else fail Rejection.number
}

fn parse_stop_count(word: Str) -> StopCount {
  StopCount.of(parse_number(word)) else fail Rejection.number
}
