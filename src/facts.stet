// The words that claims use to describe the stored data. None of this runs.
import ./books { are_drops_booked }
import ./diets { Diet }
import ./loads { StopLimits, Trip }
import ./rounds { Round }
import ./route/stops { Stops }
import ./state { Promises, State }
import ./terms { BatchId, Count, DropId, LoadId, Mealtime, Name, OrderId, Reference }

pub spec fn waiting_in(state: State, id: OrderId) -> Count { state.orders.row(id)?.waiting else 0 }
pub spec fn ready_in(state: State, id: BatchId) -> Count { state.batches.row(id)?.ready else 0 }

pub spec fn promised_in(state: State, batch_id: BatchId, order_id: OrderId) -> Count {
  state.promises.row(batch_id)?.get(order_id) else 0
}

pub spec fn room_in(state: State, id: LoadId) -> Int {
  load = state.loads.row(id) else return 0
  load.trip.capacity - load.portions
}

pub spec fn sent_since(before: State, after: State, id: OrderId) -> Int {
  (after.orders.row(id)?.traveling else 0) - (before.orders.row(id)?.traveling else 0)
}

// Whether one order has been sent a smaller part of its need than another, or else the same part
// and is older. The fractions are cross-multiplied, so that they're compared exactly.
pub spec fn is_further_behind(state: State, id: OrderId, other_id: OrderId) -> Bool {
  order = state.orders.row(id) else return false
  other = state.orders.row(other_id) else return false
  part = (order.traveling + order.delivered) * (other.need.portions - other.canceled)
  other_part = (other.traveling + other.delivered) * (order.need.portions - order.canceled)
  part < other_part or (part == other_part and id < other_id)
}

// This doesn't call `Offer.can_fill`, so that a slip there can't hide an order from the claims too.
pub spec fn suits(state: State, batch_id: BatchId, order_id: OrderId) -> Bool {
  state.orders.row(order_id) is some(order)
    and state.batches.row(batch_id) is some(batch)
    and batch.offer.mealtime == order.need.mealtime
    and batch.offer.diet.suits(order.need.diet)
}

// Whether none of an order's traveling or delivered portions is unsuitable for a diet.
pub spec fn is_only_sent_food_for(state: State, order_id: OrderId, diet: Diet) -> Bool {
  every id: DropId {
    if state.drops.row(id) is some(drop)
        and drop.order == order_id
        and (drop.arrived else drop.portions) > 0 {
      state.batches.row(drop.batch) is some(batch) and batch.offer.diet.suits(diet)
    }
  }
}

pub spec fn wants(state: State, batch_id: BatchId, order_id: OrderId) -> Bool {
  suits(state, batch_id, order_id) and waiting_in(state, order_id) > 0
}

pub spec fn is_dietary(state: State, id: OrderId) -> Bool {
  state.orders.row(id) is some(order) and order.need.diet.labels.size > 0
}

pub spec fn is_special(state: State, id: BatchId) -> Bool {
  state.batches.row(id) is some(batch) and batch.offer.diet.labels.size > 0
}

pub spec fn is_served_in(state: State, round: Round, id: OrderId) -> Bool {
  is_dietary(state, id) == (round is :dietary)
}

pub spec fn wants_in(state: State, round: Round, batch_id: BatchId, order_id: OrderId) -> Bool {
  wants(state, batch_id, order_id) and is_served_in(state, round, order_id)
}

pub spec fn is_cooked_for(state: State, id: BatchId, mealtime: Mealtime) -> Bool {
  state.batches.row(id) is some(batch) and batch.offer.mealtime == mealtime
}

pub spec fn is_for_trip(state: State, batch_id: BatchId, trip: Trip) -> Bool {
  state.batches.row(batch_id) is some(batch)
    and batch.kitchen == trip.kitchen
    and batch.offer.mealtime == trip.mealtime
}

// Whether a batch has nothing left that a waiting order could use.
pub spec fn is_spent(state: State, batch_id: BatchId) -> Bool {
  ready_in(state, batch_id) == 0 or every id: OrderId { not wants(state, batch_id, id) }
}

// The same, for the orders of one round.
pub spec fn is_spent_in(state: State, round: Round, batch_id: BatchId) -> Bool {
  ready_in(state, batch_id) == 0 or every id: OrderId { not wants_in(state, round, batch_id, id) }
}

// Whether all that a trip's kitchen has for its mealtime is spent.
pub spec fn has_nothing_for(state: State, trip: Trip) -> Bool {
  every id: BatchId {
    if is_for_trip(state, id, trip) { is_spent(state, id) }
  }
}

// Whether a LOAD may give a batch's special meals to regular orders: no dietary order is waiting
// for them, and the kitchen has no regular food.
pub spec fn is_last_resort(state: State, batch_id: BatchId, trip: Trip) -> Bool {
  (every id: OrderId { not (is_dietary(state, id) and wants(state, batch_id, id)) })
    and every id: BatchId {
      if is_for_trip(state, id, trip) and not is_special(state, id) { ready_in(state, id) == 0 }
    }
}

// Whether each new drop of special meals for a regular order was a last resort.
pub spec fn saves_special_meals(before: State, after: State, trip: Trip) -> Bool {
  every id: DropId {
    if before.drops.row(id) is none
        and after.drops.row(id) is some(drop)
        and is_special(after, drop.batch)
        and not is_dietary(after, drop.order) {
      is_last_resort(after, drop.batch, trip)
    }
  }
}

// Whether a batch has food for a trip, and is one of this round's.
pub spec fn is_in_round(state: State, trip: Trip, round: Round, id: BatchId) -> Bool {
  is_for_trip(state, id, trip)
    and ready_in(state, id) > 0
    and is_special(state, id) == (round is not :regular)
}

pub spec fn may_carry(state: State, load_id: LoadId, batch_id: BatchId) -> Bool {
  state.loads.row(load_id) is some(load) and is_for_trip(state, batch_id, load.trip)
}

// Whether a load has just been recorded with these details, and isn't empty.
pub spec fn is_new_load(
  before: State,
  after: State,
  id: LoadId,
  driver: Name,
  reference: Reference,
  trip: Trip,
) -> Bool {
  before.loads.row(id) is none
    and after.loads.row(id) is some(load)
    and (load.driver, load.reference, load.trip) == (driver, reference, trip)
    and load.portions > 0
}

pub spec fn are_counts_kept(before: State, after: State) -> Bool {
  identical(after.orders, before.orders) and identical(after.batches, before.batches)
}

pub spec fn has_same_rows(before: State, after: State) -> Bool {
  (every id: OrderId { after.orders.row(id) == before.orders.row(id) })
    and (every id: BatchId { after.batches.row(id) == before.batches.row(id) })
    and identical(after.promises, before.promises)
    and identical(after.credits, before.credits)
    and identical(after.loads, before.loads)
    and identical(after.drops, before.drops)
}

// Whether the only change to the drops is that this load has new ones from this batch, for orders
// of this round that were waiting.
pub spec fn adds_drops_of(
  before: State,
  after: State,
  load_id: LoadId,
  round: Round,
  batch_id: BatchId,
) -> Bool {
  every id: DropId {
    after.drops.row(id) == before.drops.row(id)
      or (before.drops.row(id) is none
        and after.drops.row(id) is some(drop)
        and drop.load == load_id
        and drop.batch == batch_id
        and ready_in(before, batch_id) > 0
        and wants_in(before, round, batch_id, drop.order))
  }
}

// Whether all that has changed is that this load has taken food from this batch, for waiting orders
// of this round, and that the batch may have other promises.
pub spec fn loads_from_batch(
  before: State,
  after: State,
  load_id: LoadId,
  round: Round,
  batch_id: BatchId,
) -> Bool {
  adds_drops_of(before, after, load_id, round, batch_id)
    and only_sends_food(before, after, load_id)
    and are_drops_booked(before, after)
    and after.promises.differs_only_at(before.promises, batch_id)
    and after.batches.differs_only_at(before.batches, batch_id)
}

// Whether the rows are as they were, but for this load and the portions that it has taken from the
// queue and the kitchen. Its new drops have no receipts.
pub spec fn only_sends_food(before: State, after: State, load_id: LoadId) -> Bool {
  orders_are_kept = every id: OrderId {
    match (before.orders.row(id), after.orders.row(id)) {
      (some(was), some(now)) => (now.shelter, now.reference, now.need)
          == (was.shelter, was.reference, was.need)
        and (now.delivered, now.canceled) == (was.delivered, was.canceled)
        and now.corrected_from == was.corrected_from
        and now.waiting <= was.waiting
      (was, now) => was is none and now is none
    }
  }

  batches_are_kept = every id: BatchId {
    match (before.batches.row(id), after.batches.row(id)) {
      (some(was), some(now)) => (now.kitchen, now.reference, now.offer)
          == (was.kitchen, was.reference, was.offer)
        and now.discarded == was.discarded
        and now.ready <= was.ready
      (was, now) => was is none and now is none
    }
  }

  drops_are_kept = every id: DropId {
    match before.drops.row(id) {
      some(was) => after.drops.row(id) == some(was)
      none => after.drops.row(id)?.arrived is none
    }
  }

  load_is_kept = before.loads.row(load_id) is not some(was)
    or (after.loads.row(load_id) is some(now)
      and (now.driver, now.reference, now.trip) == (was.driver, was.reference, was.trip)
      and now.portions >= was.portions)

  orders_are_kept
    and batches_are_kept
    and drops_are_kept
    and load_is_kept
    and after.loads.differs_only_at(before.loads, load_id)
}

pub spec fn is_at_stop(state: State, stops: Stops, id: OrderId) -> Bool {
  state.orders.row(id) is some(order) and stops.shelters.has(order.shelter)
}

// Whether an order's shelter is a stop, or could still become one.
pub spec fn is_admitted(state: State, stops: Stops, id: OrderId) -> Bool {
  state.orders.row(id) is some(order) and stops.admits(order.shelter)
}

// Whether one shelter has been sent a smaller part of its need than another, over their orders of a
// round that a batch suits. The fractions are cross-multiplied, so that they're compared exactly.
pub spec fn is_less_served(
  state: State,
  round: Round,
  batch_id: BatchId,
  shelter: Name,
  other: Name,
) -> Bool {
  shelter_sent(state, round, batch_id, shelter) * shelter_need(state, round, batch_id, other)
    < shelter_sent(state, round, batch_id, other) * shelter_need(state, round, batch_id, shelter)
}

pub spec fn shelter_sent(state: State, round: Round, batch_id: BatchId, shelter: Name) -> Int {
  opaque
  order_ids(state).sum(id => counts_for(state, round, batch_id, shelter, id).0)
}

pub spec fn shelter_need(state: State, round: Round, batch_id: BatchId, shelter: Name) -> Int {
  opaque
  order_ids(state).sum(id => counts_for(state, round, batch_id, shelter, id).1)
}

// What one order adds to each of those totals.
pub spec fn counts_for(
  state: State,
  round: Round,
  batch_id: BatchId,
  shelter: Name,
  id: OrderId,
) -> (Int, Int) {
  order = state.orders.row(id) else return (0, 0)
  if order.shelter == shelter and is_served_in(state, round, id) and suits(state, batch_id, id) {
    (order.traveling + order.delivered, order.need.portions - order.canceled)
  } else {
    (0, 0)
  }
}

// Whether each new drop is for one of these shelters.
pub spec fn only_drops_at(before: State, after: State, shelters: Set<Name>) -> Bool {
  every id: DropId {
    if before.drops.row(id) is none and after.drops.row(id) is some(drop) {
      shelters.has(drop.parties.shelter)
    }
  }
}

// Whether the new drops are for no more shelters than the limit, and only for reachable ones.
pub spec fn keeps_to(before: State, after: State, limits: StopLimits) -> Bool {
  any shelters: Set<Name> {
    shelters.size <= limits.most
      and (limits.reachable is not some(names) or every shelter in shelters { names.has(shelter) })
      and only_drops_at(before, after, shelters)
  }
}

pub spec fn total_of(promises: Promises) -> Int { promises.values().sum(portions => Int(portions)) }

// The part of a batch's promise that an order of this round still needs.
pub spec fn owed_in(state: State, round: Round, batch_id: BatchId, id: OrderId) -> Int {
  if not wants_in(state, round, batch_id, id) { return 0 }
  min(promised_in(state, batch_id, id), waiting_in(state, id))
}

// Each order's id, once.
pub spec fn order_ids(state: State) -> [OrderId] { state.orders.contents().keys() }

// What the dietary orders that a batch suits are waiting for, at every shelter.
pub spec fn dietary_need(state: State, batch_id: BatchId) -> Int {
  opaque
  order_ids(state).sum(id => needed_of(state, batch_id, id))
}

pub spec fn needed_of(state: State, batch_id: BatchId, id: OrderId) -> Int {
  if wants_in(state, :dietary, batch_id, id) { waiting_in(state, id) } else { 0 }
}

pub spec fn kept_back_in(state: State, round: Round, batch_id: BatchId) -> Int {
  if round is :spare { dietary_need(state, batch_id) } else { 0 }
}

// What a route treats as ready in a round. It's negative if the batch has too little to keep back.
pub spec fn usable_in(state: State, round: Round, batch_id: BatchId) -> Int {
  ready_in(state, batch_id) - kept_back_in(state, round, batch_id)
}

// Whether a batch has enough ready for all that it has promised in a round, and for what it keeps
// back.
pub spec fn can_keep_promises(state: State, round: Round, batch_id: BatchId) -> Bool {
  any promises: Promises {
    total_of(promises) <= usable_in(state, round, batch_id)
      and are_promises_of_round(state, round, batch_id, promises)
  }
}

// Whether these are the batch's saved promises, for each order of this round.
pub spec fn are_promises_of_round(
  state: State,
  round: Round,
  batch_id: BatchId,
  promises: Promises,
) -> Bool {
  every id: OrderId {
    if is_served_in(state, round, id) {
      promised_in(state, batch_id, id) == (promises.get(id) else 0)
    }
  }
}

// Whether a batch has nothing more, in this round, for a shelter that is or could become a stop.
// Either none of them waits for it, or all that isn't kept back is owed to other shelters.
pub spec fn is_spent_for_stops(
  state: State,
  round: Round,
  batch_id: BatchId,
  stops: Stops,
) -> Bool {
  opaque
  usable_in(state, round, batch_id) <= 0
    or (every id: OrderId {
      not (wants_in(state, round, batch_id, id) and is_admitted(state, stops, id))
    })
    or any promises: Promises {
      is_all_owed_to_others(state, round, batch_id, stops, promises)
    }
}

pub spec fn is_all_owed_to_others(
  state: State,
  round: Round,
  batch_id: BatchId,
  stops: Stops,
  promises: Promises,
) -> Bool {
  total_of(promises) == usable_in(state, round, batch_id) and every id: OrderId {
    (promises.get(id) else 0) == owed_in(state, round, batch_id, id)
      and (not is_admitted(state, stops, id) or owed_in(state, round, batch_id, id) == 0)
  }
}

// Whether a route may take from a batch in this round.
pub spec fn is_usable_in_round(state: State, trip: Trip, round: Round, id: BatchId) -> Bool {
  is_in_round(state, trip, round, id) and usable_in(state, round, id) > 0
}

pub spec fn is_round_spent(state: State, trip: Trip, round: Round, stops: Stops) -> Bool {
  every id: BatchId {
    if is_usable_in_round(state, trip, round, id) { is_spent_for_stops(state, round, id, stops) }
  }
}

pub spec fn has_nothing_for_stops(state: State, trip: Trip, stops: Stops) -> Bool {
  every round: Round { is_round_spent(state, trip, round, stops) }
}

// Whether the kitchen has nothing more for a route's stops, or for any shelter in reach if the
// route has stops to spare.
pub spec fn leaves_nothing_for_stops(
  before: State,
  after: State,
  trip: Trip,
  limits: StopLimits,
) -> Bool {
  any stops: Stops {
    stops.limits == limits
      and only_drops_at(before, after, stops.shelters)
      and has_nothing_for_stops(after, trip, stops)
  }
}

// Returns the batch of a new drop that gives special meals to a regular order.
pub spec fn spared_batch(before: State, after: State, id: DropId) -> BatchId? {
  drop = try after.drops.row(id)
  is_spare = is_special(after, drop.batch) and not is_dietary(after, drop.order)
  if before.drops.row(id) is none and is_spare { drop.batch } else { none }
}

// Whether any regular food that the kitchen has is owed to shelters that aren't stops.
pub spec fn is_regular_food_taken(state: State, trip: Trip, stops: Stops) -> Bool {
  every id: BatchId {
    if is_in_round(state, trip, :regular, id) {
      any promises: Promises { is_all_owed_to_others(state, :regular, id, stops, promises) }
    }
  }
}

// Whether each batch that gave special meals to a regular order still has enough for the dietary
// ones, and the regular food was promised to other shelters.
pub spec fn are_leftovers(before: State, after: State, trip: Trip, stops: Stops) -> Bool {
  every id: DropId {
    if spared_batch(before, after, id) is some(batch_id) {
      ready_in(after, batch_id) >= dietary_need(after, batch_id)
        and is_regular_food_taken(after, trip, stops)
    }
  }
}

// The same, where the other shelters are any that the route has no drop for.
pub spec fn only_spares_leftovers(before: State, after: State, trip: Trip) -> Bool {
  any stops: Stops {
    only_drops_at(before, after, stops.shelters) and are_leftovers(before, after, trip, stops)
  }
}

// Whether the kitchen has nothing for any shelter in reach, once its promises are up to date.
// That's what `draft` has done, and it has sent nothing.
pub spec fn has_nothing_in_reach(
  before: State,
  draft: State,
  trip: Trip,
  limits: StopLimits,
) -> Bool {
  are_counts_kept(before, draft)
    and makes_no_promise(before, draft)
    and has_nothing_for_stops(draft, trip, Stops(limits))
}

pub spec fn makes_no_promise(before: State, after: State) -> Bool {
  every batch_id: BatchId {
    every id: OrderId {
      promised_in(after, batch_id, id) <= promised_in(before, batch_id, id)
    }
  }
}

pub spec fn are_distinct(ids: [OrderId]) -> Bool {
  every j in 0..ids.size {
    every i in 0..j { ids[i] != ids[j] }
  }
}
