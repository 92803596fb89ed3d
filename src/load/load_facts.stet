// The words that only a LOAD's claims use. None of this runs.
import ../facts { is_dietary, is_for_trip, is_special, ready_in, spared_batch, wants, wants_in }
import ../loads { Trip }
import ../rounds { Round }
import ../state { State }
import ../terms { BatchId, DropId, OrderId }

// ---- When there is nothing more to load ----

// Whether a batch has nothing left that a waiting order could use.
pub spec fn is_spent(state: State, batch_id: BatchId) -> Bool {
  ready_in(state, batch_id) == 0 or every id: OrderId { not wants(state, batch_id, id) }
}

// The same, for the orders of one round.
pub spec fn is_spent_in(state: State, round: Round, batch_id: BatchId) -> Bool {
  ready_in(state, batch_id) == 0 or every id: OrderId { not wants_in(state, round, batch_id, id) }
}

// Whether all that a trip's kitchen has for its mealtime is spent.
pub spec fn is_kitchen_spent(state: State, trip: Trip) -> Bool {
  every id: BatchId {
    if is_for_trip(state, id, trip) { is_spent(state, id) }
  }
}

// ---- Special meals for regular orders ----

// Whether a LOAD may give a batch's special meals to regular orders: no dietary order is waiting
// for them, and the kitchen has no regular food.
pub spec fn is_last_resort(state: State, batch_id: BatchId, trip: Trip) -> Bool {
  (every id: OrderId { not (is_dietary(state, id) and wants(state, batch_id, id)) })
    and every id: BatchId {
      if is_for_trip(state, id, trip) and not is_special(state, id) { ready_in(state, id) == 0 }
    }
}

// Whether each new drop of special meals for a regular order was a last resort.
pub spec fn saves_special_meals(before: State, after: State, trip: Trip) -> Bool {
  every id: DropId {
    if spared_batch(before, after, id) is some(batch_id) { is_last_resort(after, batch_id, trip) }
  }
}
