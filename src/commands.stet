// The requests that write, and which role may send each. A command edits a draft of the State,
// which is discarded if it's rejected.
import ./drivers
import ./facts { has_same_rows, suits }
import ./kitchens
import ./parties { Party }
import ./protocol { Command }
import ./rejection { Rejection }
import ./replies
import ./shelters
import ./state { State }
import ./terms { BatchId, DropId, LoadId, OrderId }

// Returns the reply.
pub fn run(edit state: State, party: Party, command: Command) -> Text {
  // An accepted request is on record as it was sent, and no later one takes it off. Sending one
  // that's on record changes nothing. So a repeat changes nothing, however late it comes.
  claim if succeeds { is_on_record(state, party, command) }
  claim every sender: Party {
    every earlier: Command {
      if succeeds and is_on_record(old state, sender, earlier) {
        is_on_record(state, sender, earlier)
      }
    }
  }

  claim if is_on_record(old state, party, command) { has_same_rows(old state, state) }

  // Whatever the command, only a shelter places or cancels its orders, and confirms its drops.
  claim if succeeds {
    every id: OrderId {
      if state.orders.row(id) is some(now)
          and (old state).orders.row(id)?.canceled != now.canceled {
        party.role is :shelter and party.name == now.shelter
      }
    }
  }

  claim if succeeds {
    every id: DropId {
      if state.drops.row(id) is some(now) and (old state).drops.row(id)?.arrived != now.arrived {
        party.role is :shelter and state.orders.row(now.order)?.shelter == party.name
      }
    }
  }

  // Only a DIET from an order's own shelter changes its diet, or uses up its correction.
  claim if succeeds {
    every id: OrderId {
      if (old state).orders.row(id) is some(was)
          and state.orders.row(id) is some(now)
          and (now.need != was.need or now.corrected_from != was.corrected_from) {
        party.role is :shelter and party.name == was.shelter and command == :diet(id, now.need.diet)
      }
    }
  }

  // No command leaves a need filled with a meal that doesn't suit it.
  claim if succeeds and are_all_meals_suitable(old state) { are_all_meals_suitable(state) }

  // Only a kitchen calls in or discards its batches, and only a driver takes on its loads.
  claim if succeeds {
    every id: BatchId {
      if state.batches.row(id) is some(now)
          and (old state).batches.row(id)?.discarded != now.discarded {
        party.role is :kitchen and party.name == now.kitchen
      }
    }
  }

  claim if succeeds {
    every id: LoadId {
      if state.loads.row(id) is some(now) and (old state).loads.row(id) is none {
        party.role is :driver and party.name == now.driver
      }
    }
  }

  // Promises and credits last from one load to the next, but for the promises that a DIET gives up.
  claim command is :load(_, _) | :diet(_, _) or identical(state.promises, old state.promises)
  claim command is :load(_, _) or identical(state.credits, old state.credits)

  match (party.role, command) {
    (:shelter, :order(reference, need)) =>
      "OK order={shelters.place_order(edit state, party.name, reference, need)}"
    (:shelter, :cancel(id, total)) =>
      "OK {replies.order_line(id, shelters.cancel(edit state, party.name, id, total))}"
    (:shelter, :diet(id, diet)) =>
      "OK {replies.order_line(id, shelters.correct_diet(edit state, party.name, id, diet))}"
    (:shelter, :receive(id, arrived)) => {
      drop = shelters.receive(edit state, party.name, id, arrived)
      "OK drop={id} arrived={arrived} returned={drop.portions - arrived}"
    }
    (:kitchen, :ready(reference, offer)) =>
      "OK batch={kitchens.call_in(edit state, party.name, reference, offer)}"
    (:kitchen, :discard(id, total)) =>
      "OK {replies.batch_line(id, kitchens.discard(edit state, party.name, id, total))}"
    (:driver, :load(reference, trip)) => {
      id = drivers.issue_load(edit state, party.name, reference, trip)
      replies.manifest(state, id)
    }
    else => fail Rejection.forbidden
  }
}

// Whether every traveling or delivered portion suits the diet that its order has now.
spec fn are_all_meals_suitable(state: State) -> Bool {
  every id: DropId {
    if state.drops.row(id) is some(drop) and (drop.arrived else drop.portions) > 0 {
      suits(state, drop.batch, drop.order)
    }
  }
}

spec fn is_on_record(state: State, party: Party, command: Command) -> Bool {
  match command {
    :order(reference, need) => party.role is :shelter and any id: OrderId {
      state.orders.row(id) is some(order)
        and (order.shelter, order.reference, order.first_need()) == (party.name, reference, need)
    }
    :ready(reference, offer) => party.role is :kitchen and any id: BatchId {
      state.batches.row(id) is some(batch)
        and (batch.kitchen, batch.reference, batch.offer) == (party.name, reference, offer)
    }
    :load(reference, trip) => party.role is :driver and any id: LoadId {
      state.loads.row(id) is some(load)
        and (load.driver, load.reference, load.trip) == (party.name, reference, trip)
    }
    :cancel(id, total) => state.orders.row(id) is some(order) and order.canceled >= total
    :diet(id, diet) => state.orders.row(id) is some(order)
      and (order.need.diet == diet or order.corrected_from == some(diet))
    :discard(id, total) => state.batches.row(id) is some(batch) and batch.discarded >= total
    :receive(id, arrived) => state.drops.row(id) is some(drop) and drop.arrived == some(arrived)
  }
}
