// Runs requests on a State as talk.stet does, but with no network and no disk.
import server/saved_state
import /test/support { field, lunch }
import ./commands
import ./parties { Party }
import ./protocol
import ./queries
import ./state { State }

pub const north = "shelter/north"
pub const south = "shelter/south"
pub const depot = "kitchen/depot"
pub const school = "kitchen/school"
pub const ann = "driver/ann"

pub type Queue { pub state: State = State {} }

pub fn Queue.new() -> Queue { Queue {} }

// Returns the reply to a line from a party such as "shelter/north".
pub fn Queue.send(edit self, sender: Str, line: Str) -> Text {
  party = Party.parse(sender) else panic("no such party")
  var draft = copy @state
  reply = respond(edit draft, party, line) catch e { return "ERR {e.name}" }
  expect are_rules_kept(@state, draft)
  @state = draft
  reply
}

// Sends a line that has to be accepted.
pub fn Queue.accept(edit self, sender: Str, line: Str) {
  expect @send(sender, line).starts_with("OK")
}

// Each order is a shelter, a diet and a number, and each of the depot's batches is a diet and a
// number.
pub fn queue_with(orders: [Str], batches: [Str]) -> Queue {
  var queue = Queue()
  for i, order in orders {
    (shelter, meals) = order.cut(' ')
    queue.accept("shelter/{shelter}", "ORDER r{i} {lunch} {meals else ""}")
  }

  for i, batch in batches { queue.accept(depot, "READY r{i} {lunch} {batch}") }

  queue
}

// North and South each order the most that a shelter can for one mealtime, as orders 1 to 200.
pub fn queue_with_largest_orders() -> Queue {
  var queue = Queue()
  for shelter in [north, south] {
    for i in 0..100 { queue.accept(shelter, "ORDER r{i} {lunch} regular 100000") }
  }

  queue
}

// These ask for a new load, and return each drop's shelter, diet and portions, or the rejection.
pub fn Queue.load(edit self, capacity: Int, kitchen: Str = "depot") -> Text {
  summary(@send(ann, "LOAD r{@state.loads.size()} {kitchen} {lunch} {capacity}"))
}

pub fn Queue.route(
  edit self,
  capacity: Int,
  stops: Int,
  to: Str = "",
  kitchen: Str = "depot",
) -> Text {
  details = "{kitchen} {lunch} {capacity} {stops} {to}"
  summary(@send(ann, "ROUTE r{@state.loads.size()} {details}"))
}

pub fn summary(reply: Str) -> Text {
  if reply.starts_with("ERR") { return reply }
  reply.lines()[1..]
    .map(line => ["shelter", "diet", "portions"].map(key => field(line, key)).join(" "))
    .join(", ")
}

fn respond(edit state: State, party: Party, line: Str) -> Text {
  match protocol.parse(line) {
    :query(query) => queries.run(state, party, query)
    :command(command) => commands.run(edit state, party, command)
  }
}

pub fn are_rules_kept(before: State, after: State) -> Bool {
  var tx = saved_state.fake_tx("", Moment.epoch())
  saved_state.run_rules(before, after, edit tx)
  tx.broken_rule is none
}
