// The words that only a route's claims use. None of this runs.
import ../facts {
  are_counts_kept, is_in_round, is_served_in, promised_in, ready_in, sent_since, spared_batch,
  suits, waiting_in, wants_in,
}
import ../loads { StopLimits, Trip }
import ../rounds { Round }
import ../state { Promises, State }
import ../terms { BatchId, DropId, Name, OrderId }
import ./stops { Stops }

// ---- Stops ----

pub spec fn is_at_stop(state: State, stops: Stops, id: OrderId) -> Bool {
  state.orders.row(id) is some(order) and stops.shelters.has(order.shelter)
}

// Whether an order's shelter is a stop, or could still become one.
pub spec fn is_admitted(state: State, stops: Stops, id: OrderId) -> Bool {
  state.orders.row(id) is some(order) and stops.admits(order.shelter)
}

// Whether each order that's been sent any is at a stop, and was waiting for the batch in this
// round.
pub spec fn only_sends_to_stops(
  before: State,
  after: State,
  round: Round,
  batch_id: BatchId,
  stops: Stops,
) -> Bool {
  every id: OrderId {
    sent_since(before, after, id) == 0
      or (wants_in(before, round, batch_id, id) and is_at_stop(before, stops, id))
  }
}

// Whether each new drop is for one of these shelters.
pub spec fn only_drops_at(before: State, after: State, shelters: Set<Name>) -> Bool {
  every id: DropId {
    if before.drops.row(id) is none and after.drops.row(id) is some(drop) {
      shelters.has(drop.parties.shelter)
    }
  }
}

// Whether the new drops are for no more shelters than the limit, and only for reachable ones.
pub spec fn keeps_to(before: State, after: State, limits: StopLimits) -> Bool {
  any shelters: Set<Name> {
    shelters.size <= limits.most
      and (limits.reachable is not some(names) or every shelter in shelters { names.has(shelter) })
      and only_drops_at(before, after, shelters)
  }
}

// ---- Which shelter is less served ----

// Whether one shelter has been sent a smaller part of its need than another, over their orders of a
// round that a batch suits. The fractions are cross-multiplied, so that they're compared exactly.
pub spec fn is_less_served(
  state: State,
  round: Round,
  batch_id: BatchId,
  shelter: Name,
  other: Name,
) -> Bool {
  shelter_sent(state, round, batch_id, shelter) * shelter_need(state, round, batch_id, other)
    < shelter_sent(state, round, batch_id, other) * shelter_need(state, round, batch_id, shelter)
}

pub spec fn shelter_sent(state: State, round: Round, batch_id: BatchId, shelter: Name) -> Int {
  opaque
  order_ids(state).sum(id => counts_for(state, round, batch_id, shelter, id).0)
}

pub spec fn shelter_need(state: State, round: Round, batch_id: BatchId, shelter: Name) -> Int {
  opaque
  order_ids(state).sum(id => counts_for(state, round, batch_id, shelter, id).1)
}

// What one order adds to each of those totals.
pub spec fn counts_for(
  state: State,
  round: Round,
  batch_id: BatchId,
  shelter: Name,
  id: OrderId,
) -> (Int, Int) {
  order = state.orders.row(id) else return (0, 0)
  if order.shelter == shelter and is_served_in(state, round, id) and suits(state, batch_id, id) {
    (order.traveling + order.delivered, order.need.portions - order.canceled)
  } else {
    (0, 0)
  }
}

// Each order's id, once.
pub spec fn order_ids(state: State) -> [OrderId] { state.orders.contents().keys() }

// ---- What a batch keeps back ----

// What the dietary orders that a batch suits are waiting for, at every shelter.
pub spec fn dietary_need(state: State, batch_id: BatchId) -> Int {
  opaque
  order_ids(state).sum(id => needed_of(state, batch_id, id))
}

pub spec fn needed_of(state: State, batch_id: BatchId, id: OrderId) -> Int {
  if wants_in(state, :dietary, batch_id, id) { waiting_in(state, id) } else { 0 }
}

pub spec fn kept_back_in(state: State, round: Round, batch_id: BatchId) -> Int {
  if round is :spare { dietary_need(state, batch_id) } else { 0 }
}

pub spec fn keeps_back_the_same(before: State, after: State, round: Round) -> Bool {
  every id: BatchId {
    kept_back_in(after, round, id) == kept_back_in(before, round, id)
  }
}

// What a route may use of a batch in a round. It's negative if the batch has too little to keep
// back.
pub spec fn usable_in(state: State, round: Round, batch_id: BatchId) -> Int {
  ready_in(state, batch_id) - kept_back_in(state, round, batch_id)
}

// Whether a route may take from a batch in this round.
pub spec fn is_usable_in_round(state: State, trip: Trip, round: Round, id: BatchId) -> Bool {
  is_in_round(state, trip, round, id) and usable_in(state, round, id) > 0
}

// ---- Promises ----

pub spec fn total_of(promises: Promises) -> Int { promises.values().sum(portions => Int(portions)) }

// The part of a batch's promise that an order of this round still needs.
pub spec fn owed_in(state: State, round: Round, batch_id: BatchId, id: OrderId) -> Int {
  if not wants_in(state, round, batch_id, id) { return 0 }
  min(promised_in(state, batch_id, id), waiting_in(state, id))
}

pub spec fn makes_no_promise(before: State, after: State) -> Bool {
  every batch_id: BatchId {
    every id: OrderId {
      promised_in(after, batch_id, id) <= promised_in(before, batch_id, id)
    }
  }
}

// Whether a batch has enough ready for all that it has promised in a round, and for what it keeps
// back.
pub spec fn can_keep_promises(state: State, round: Round, batch_id: BatchId) -> Bool {
  any promises: Promises {
    total_of(promises) <= usable_in(state, round, batch_id)
      and are_promises_of_round(state, round, batch_id, promises)
  }
}

// Whether these are the batch's saved promises, for each order of this round.
pub spec fn are_promises_of_round(
  state: State,
  round: Round,
  batch_id: BatchId,
  promises: Promises,
) -> Bool {
  every id: OrderId {
    if is_served_in(state, round, id) {
      promised_in(state, batch_id, id) == (promises.get(id) else 0)
    }
  }
}

pub spec fn is_all_owed_to_others(
  state: State,
  round: Round,
  batch_id: BatchId,
  stops: Stops,
  promises: Promises,
) -> Bool {
  total_of(promises) == usable_in(state, round, batch_id) and every id: OrderId {
    (promises.get(id) else 0) == owed_in(state, round, batch_id, id)
      and (not is_admitted(state, stops, id) or owed_in(state, round, batch_id, id) == 0)
  }
}

// ---- When there is nothing more for the stops ----

// Whether a batch has nothing more, in this round, for a shelter that is or could become a stop.
// Either none of them waits for it, or all that isn't kept back is owed to other shelters.
pub spec fn is_spent_for_stops(
  state: State,
  round: Round,
  batch_id: BatchId,
  stops: Stops,
) -> Bool {
  opaque
  usable_in(state, round, batch_id) <= 0
    or (every id: OrderId {
      not (wants_in(state, round, batch_id, id) and is_admitted(state, stops, id))
    })
    or any promises: Promises {
      is_all_owed_to_others(state, round, batch_id, stops, promises)
    }
}

// The same, for every batch of a round.
pub spec fn is_round_spent_for_stops(state: State, trip: Trip, round: Round, stops: Stops) -> Bool {
  every id: BatchId {
    if is_usable_in_round(state, trip, round, id) { is_spent_for_stops(state, round, id, stops) }
  }
}

// The same, for all three rounds.
pub spec fn is_kitchen_spent_for_stops(state: State, trip: Trip, stops: Stops) -> Bool {
  every round: Round { is_round_spent_for_stops(state, trip, round, stops) }
}

// Whether the kitchen has nothing more for a route's stops, or for any shelter in reach if the
// route has stops to spare.
pub spec fn may_route_leave_with_room(
  before: State,
  after: State,
  trip: Trip,
  limits: StopLimits,
) -> Bool {
  any stops: Stops {
    stops.limits == limits
      and only_drops_at(before, after, stops.shelters)
      and is_kitchen_spent_for_stops(after, trip, stops)
  }
}

// Whether the kitchen has nothing for any shelter in reach, once its promises are up to date.
// That's what `draft` has done, and it has sent nothing.
pub spec fn may_route_be_refused(
  before: State,
  draft: State,
  trip: Trip,
  limits: StopLimits,
) -> Bool {
  are_counts_kept(before, draft)
    and makes_no_promise(before, draft)
    and is_kitchen_spent_for_stops(draft, trip, Stops(limits))
}

// ---- Special meals for regular orders ----

// Whether any regular food that the kitchen has is owed to shelters that aren't stops.
pub spec fn is_regular_food_taken(state: State, trip: Trip, stops: Stops) -> Bool {
  every id: BatchId {
    if is_in_round(state, trip, :regular, id) {
      any promises: Promises { is_all_owed_to_others(state, :regular, id, stops, promises) }
    }
  }
}

// Whether each batch that gave special meals to a regular order still has enough for the dietary
// ones, and the regular food was promised to other shelters.
pub spec fn are_leftovers(before: State, after: State, trip: Trip, stops: Stops) -> Bool {
  every id: DropId {
    if spared_batch(before, after, id) is some(batch_id) {
      ready_in(after, batch_id) >= dietary_need(after, batch_id)
        and is_regular_food_taken(after, trip, stops)
    }
  }
}

// The same, where the other shelters are any that the route has no drop for.
pub spec fn only_spares_leftovers(before: State, after: State, trip: Trip) -> Bool {
  any stops: Stops {
    only_drops_at(before, after, stops.shelters) and are_leftovers(before, after, trip, stops)
  }
}
