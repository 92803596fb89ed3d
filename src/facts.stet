// The words that claims use to describe the stored data. Those for just one command are in
// load/load_facts.stet and route/route_facts.stet. None of this runs.
import ./books { are_drops_booked }
import ./diets { Diet }
import ./loads { Trip }
import ./rounds { Round }
import ./sharing { Share }
import ./state { State }
import ./terms { BatchId, Count, DropId, LoadId, Mealtime, Name, OrderId, Reference }

// ---- Counts ----

pub spec fn waiting_in(state: State, id: OrderId) -> Count { state.orders.row(id)?.waiting else 0 }

pub spec fn ready_in(state: State, id: BatchId) -> Count { state.batches.row(id)?.ready else 0 }

pub spec fn promised_in(state: State, batch_id: BatchId, order_id: OrderId) -> Count {
  state.promises.row(batch_id)?.get(order_id) else 0
}

pub spec fn room_in(state: State, id: LoadId) -> Int {
  load = state.loads.row(id) else return 0
  load.trip.capacity - load.portions
}

pub spec fn sent_since(before: State, after: State, id: OrderId) -> Int {
  (after.orders.row(id)?.traveling else 0) - (before.orders.row(id)?.traveling else 0)
}

// Whether one order has been sent a smaller part of its need than another, or else the same part
// and is older. The fractions are cross-multiplied, so that they're compared exactly.
pub spec fn is_further_behind(state: State, id: OrderId, other_id: OrderId) -> Bool {
  order = state.orders.row(id) else return false
  other = state.orders.row(other_id) else return false
  part = (order.traveling + order.delivered) * (other.need.portions - other.canceled)
  other_part = (other.traveling + other.delivered) * (order.need.portions - order.canceled)
  part < other_part or (part == other_part and id < other_id)
}

// ---- Which food suits which order ----

// This doesn't call `Offer.can_fill`, so that a slip there can't hide an order from the claims too.
pub spec fn suits(state: State, batch_id: BatchId, order_id: OrderId) -> Bool {
  state.orders.row(order_id) is some(order)
    and state.batches.row(batch_id) is some(batch)
    and batch.offer.mealtime == order.need.mealtime
    and batch.offer.diet.suits(order.need.diet)
}

pub spec fn wants(state: State, batch_id: BatchId, order_id: OrderId) -> Bool {
  suits(state, batch_id, order_id) and waiting_in(state, order_id) > 0
}

pub spec fn is_dietary(state: State, id: OrderId) -> Bool {
  state.orders.row(id) is some(order) and order.need.diet.labels.size > 0
}

pub spec fn is_special(state: State, id: BatchId) -> Bool {
  state.batches.row(id) is some(batch) and batch.offer.diet.labels.size > 0
}

// Whether none of an order's traveling or delivered portions is unsuitable for a diet.
pub spec fn is_only_sent_food_for(state: State, order_id: OrderId, diet: Diet) -> Bool {
  every id: DropId {
    if state.drops.row(id) is some(drop)
        and drop.order == order_id
        and (drop.arrived else drop.portions) > 0 {
      state.batches.row(drop.batch) is some(batch) and batch.offer.diet.suits(diet)
    }
  }
}

// ---- Trips and rounds ----

pub spec fn is_cooked_for(state: State, id: BatchId, mealtime: Mealtime) -> Bool {
  state.batches.row(id) is some(batch) and batch.offer.mealtime == mealtime
}

pub spec fn is_for_trip(state: State, batch_id: BatchId, trip: Trip) -> Bool {
  state.batches.row(batch_id) is some(batch)
    and batch.kitchen == trip.kitchen
    and batch.offer.mealtime == trip.mealtime
}

pub spec fn may_carry(state: State, load_id: LoadId, batch_id: BatchId) -> Bool {
  state.loads.row(load_id) is some(load) and is_for_trip(state, batch_id, load.trip)
}

// Whether a batch has food for a trip, and is one of this round's.
pub spec fn is_in_round(state: State, trip: Trip, round: Round, id: BatchId) -> Bool {
  is_for_trip(state, id, trip)
    and ready_in(state, id) > 0
    and is_special(state, id) == (round is not :regular)
}

pub spec fn is_served_in(state: State, round: Round, id: OrderId) -> Bool {
  is_dietary(state, id) == (round is :dietary)
}

pub spec fn wants_in(state: State, round: Round, batch_id: BatchId, order_id: OrderId) -> Bool {
  wants(state, batch_id, order_id) and is_served_in(state, round, order_id)
}

// ---- What has changed between two states ----

pub spec fn has_same_rows(before: State, after: State) -> Bool {
  (every id: OrderId { after.orders.row(id) == before.orders.row(id) })
    and (every id: BatchId { after.batches.row(id) == before.batches.row(id) })
    and identical(after.promises, before.promises)
    and identical(after.credits, before.credits)
    and identical(after.loads, before.loads)
    and identical(after.drops, before.drops)
}

pub spec fn are_counts_kept(before: State, after: State) -> Bool {
  identical(after.orders, before.orders) and identical(after.batches, before.batches)
}

// Whether a load has just been recorded with these details, and isn't empty.
pub spec fn is_new_load(
  before: State,
  after: State,
  id: LoadId,
  driver: Name,
  reference: Reference,
  trip: Trip,
) -> Bool {
  before.loads.row(id) is none
    and after.loads.row(id) is some(load)
    and (load.driver, load.reference, load.trip) == (driver, reference, trip)
    and load.portions > 0
}

// Whether the rows are as they were, but for this load and the portions that it has taken from the
// queue and the kitchen. Its new drops have no receipts.
pub spec fn only_sends_food(before: State, after: State, load_id: LoadId) -> Bool {
  orders_are_kept = every id: OrderId {
    match (before.orders.row(id), after.orders.row(id)) {
      (some(was), some(now)) => (now.shelter, now.reference, now.need)
          == (was.shelter, was.reference, was.need)
        and (now.delivered, now.canceled) == (was.delivered, was.canceled)
        and now.corrected_from == was.corrected_from
        and now.waiting <= was.waiting
      (was, now) => was is none and now is none
    }
  }

  batches_are_kept = every id: BatchId {
    match (before.batches.row(id), after.batches.row(id)) {
      (some(was), some(now)) => (now.kitchen, now.reference, now.offer)
          == (was.kitchen, was.reference, was.offer)
        and now.discarded == was.discarded
        and now.ready <= was.ready
      (was, now) => was is none and now is none
    }
  }

  drops_are_kept = every id: DropId {
    match before.drops.row(id) {
      some(was) => after.drops.row(id) == some(was)
      none => after.drops.row(id)?.arrived is none
    }
  }

  load_is_kept = before.loads.row(load_id) is not some(was)
    or (after.loads.row(load_id) is some(now)
      and (now.driver, now.reference, now.trip) == (was.driver, was.reference, was.trip)
      and now.portions >= was.portions)

  orders_are_kept
    and batches_are_kept
    and drops_are_kept
    and load_is_kept
    and after.loads.differs_only_at(before.loads, load_id)
}

// Whether the only change to the drops is that this load has new ones from this batch, for orders
// of this round that were waiting.
pub spec fn adds_drops_of(
  before: State,
  after: State,
  load_id: LoadId,
  round: Round,
  batch_id: BatchId,
) -> Bool {
  every id: DropId {
    after.drops.row(id) == before.drops.row(id)
      or (before.drops.row(id) is none
        and after.drops.row(id) is some(drop)
        and drop.load == load_id
        and drop.batch == batch_id
        and ready_in(before, batch_id) > 0
        and wants_in(before, round, batch_id, drop.order))
  }
}

// Whether all that has changed is that this load has taken food from this batch, for waiting orders
// of this round, and that the batch may have other promises.
pub spec fn loads_from_batch(
  before: State,
  after: State,
  load_id: LoadId,
  round: Round,
  batch_id: BatchId,
) -> Bool {
  adds_drops_of(before, after, load_id, round, batch_id)
    and only_sends_food(before, after, load_id)
    and are_drops_booked(before, after)
    and after.promises.differs_only_at(before.promises, batch_id)
    and after.batches.differs_only_at(before.batches, batch_id)
}

// Returns the batch of a new drop that gives special meals to a regular order.
pub spec fn spared_batch(before: State, after: State, id: DropId) -> BatchId? {
  drop = try after.drops.row(id)
  is_spare = is_special(after, drop.batch) and not is_dietary(after, drop.order)
  if before.drops.row(id) is none and is_spare { drop.batch } else { none }
}

// ---- Lists ----

// Whether no id comes twice.
pub spec fn are_distinct<Id: Exact>(ids: [Id]) -> Bool { ids.all_distinct(id => id) }

pub spec fn has_each_order_once(shares: [Share]) -> Bool {
  shares.all_distinct(share => share.order)
}
