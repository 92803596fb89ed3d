// The orders that a route might serve. It reads these once, since a route with few stops may go
// through 100 batches, and reading the whole queue again for each would hold everyone up.
import ./orders { Need }
import ./state { State }
import ./stops { Stops }
import ./terms { Mealtime, Name, OrderId }

// The parts of an order that never change.
pub data Queued { id: OrderId, shelter: Name, need: Need }

// Returns a mealtime's waiting orders at the shelters that could be stops, oldest first.
pub fn orders_in_reach(state: State, mealtime: Mealtime, stops: Stops) -> List<Queued> {
  var queue = List<Queued>()
  for row in state.orders.all_with_key(it => it.waiting_for, mealtime.word()) {
    order = row.value()
    if stops.admits(order.shelter) {
      queue.push(Queued { id: row.key(), shelter: order.shelter, need: order.need })
    }
  }

  queue
}
