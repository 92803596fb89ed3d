// What a shelter can do.
import ./orders { Need, Order }
import ./quotas
import ./rejection { Rejection }
import ./state { State }
import ./terms { Count, Name, OrderId, Reference }

// Adds an order to the queue. A repeat gets the id of the first.
pub fn place_order(edit state: State, shelter: Name, reference: Reference, need: Need) -> OrderId {
  if state.orders.find(it => it.reference, (shelter, reference)) is some((id, earlier)) {
    if earlier.need != need { fail Rejection.conflict }
    return id
  }

  quotas.check_total(state.orders.count_by(it => it.shelter, shelter))
  quotas.check_mealtime(
    state.orders.count_by(it => it.shelter_and_mealtime, (shelter, need.mealtime.word()))
  )

  id = OrderId(state.orders.size() + 1)
  state.orders.insert(id, Order(shelter, reference, need))
  id
}

// Returns the order as it now stands.
pub fn cancel(edit state: State, shelter: Name, id: OrderId, total: Count) -> Order {
  claim if succeeds {
    (old state).orders.row(id) is some(was) and was.shelter == shelter
  }

  claim state.orders.differs_only_at(old state.orders, id)

  var order = state.orders.get(id) else fail Rejection.missing
  if order.shelter != shelter { fail Rejection.missing }
  order.cancel_up_to(total)
  state.orders.put(id, order)
  order
}
