// The requests that write, and which role may send each. A command edits a draft of the State,
// which is discarded if it's rejected.
import ./drivers
import ./kitchens
import ./parties { Party }
import ./protocol { Command }
import ./rejection { Rejection }
import ./replies
import ./shelters
import ./state { State }

// Returns the reply.
pub fn run(edit state: State, party: Party, command: Command) -> Text {
  match (party.role, command) {
    (:shelter, :order(reference, need)) =>
      "OK order={shelters.place_order(edit state, party.name, reference, need)}"
    (:shelter, :cancel(id, total)) =>
      "OK {replies.order_line(id, shelters.cancel(edit state, party.name, id, total))}"
    (:shelter, :receive(id, arrived)) => {
      drop = shelters.receive(edit state, party.name, id, arrived)
      "OK drop={id} arrived={arrived} returned={drop.portions - arrived}"
    }
    (:kitchen, :ready(reference, offer)) =>
      "OK batch={kitchens.call_in(edit state, party.name, reference, offer)}"
    (:kitchen, :discard(id, total)) =>
      "OK {replies.batch_line(id, kitchens.discard(edit state, party.name, id, total))}"
    (:driver, :load(reference, trip)) => {
      id = drivers.issue_load(edit state, party.name, reference, trip)
      replies.manifest(state, id)
    }
    else => fail Rejection.forbidden
  }
}
