// The orders that a route might serve. It reads these once, since a route with few stops may go
// through 100 batches, and reading the whole queue again for each would hold everyone up.
import ../facts { waiting_in }
import ../orders { Need }
import ../state { State }
import ../terms { Mealtime, Name, OrderId }
import ./route_facts { is_admitted }
import ./stops { Stops }

// The parts of an order that a load doesn't change.
pub data Queued { id: OrderId, shelter: Name, need: Need }

// Returns a mealtime's waiting orders at the shelters that could be stops, oldest first.
pub fn orders_in_reach(state: State, mealtime: Mealtime, stops: Stops) -> List<Queued> {
  claim is_queue_for(state, mealtime, stops, result)

  var queue = List<Queued>()
  for row in state.orders.all_with_key(it => it.waiting_for, mealtime.key()) {
    invariant every order in queue {
      is_true_of(state, order) and not _rest.rows_left().has(order.id)
    }

    invariant every id: OrderId {
      if is_in_reach(state, mealtime, stops, id) {
        queue.any(order => order.id == id) or _rest.rows_left().has(id)
      }
    }

    order = row.value()
    if stops.admits(order.shelter) {
      queue.push(Queued { id: row.key(), shelter: order.shelter, need: order.need })
    }
  }

  queue
}

// Whether `queue` has every order that the route might still serve, and none twice.
pub spec fn is_queue_for(state: State, mealtime: Mealtime, stops: Stops, queue: [Queued]) -> Bool {
  (every order in queue { is_true_of(state, order) })
    and queue.all_distinct(order => order.id)
    and every id: OrderId {
      if is_in_reach(state, mealtime, stops, id) { queue.any(order => order.id == id) }
    }
}

spec fn is_true_of(state: State, queued: Queued) -> Bool {
  state.orders.row(queued.id) is some(order)
    and order.shelter == queued.shelter
    and order.need == queued.need
}

spec fn is_in_reach(state: State, mealtime: Mealtime, stops: Stops, id: OrderId) -> Bool {
  waiting_in(state, id) > 0
    and is_admitted(state, stops, id)
    and state.orders.row(id)?.need.mealtime == mealtime
}
