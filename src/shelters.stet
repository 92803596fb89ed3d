// What a shelter can do.
import ./diets { Diet }
import ./facts { is_cooked_for, is_only_sent_food_for, promised_in, ready_in }
import ./loads { Drop }
import ./orders { Need, Order }
import ./promise_totals
import ./quotas
import ./rejection { Rejection }
import ./state { State }
import ./terms { BatchId, Count, DropId, Mealtime, Name, OrderId, Reference }

// Adds an order to the queue. A repeat gets the id of the first.
pub fn place_order(edit state: State, shelter: Name, reference: Reference, need: Need) -> OrderId {
  claim if succeeds {
    state.orders.row(result) is some(order)
      and (order.shelter, order.reference, order.first_need()) == (shelter, reference, need)
  }

  claim if succeeds { state.orders.differs_only_at(old state.orders, result) }

  // A ref that the shelter has used changes nothing, and is accepted just if the details match.
  claim every id: OrderId {
    if (old state).orders.row(id) is some(was)
        and was.shelter == shelter
        and was.reference == reference {
      identical(state, old state)
        and if was.first_need() == need {
          succeeds and result == id
        } else {
          fails Rejection.conflict
        }
    }
  }

  // A new ref is accepted within the quotas, and all of its portions wait.
  spec placed = old state.orders
  claim if placed.rows_with(it => it.reference, (shelter, reference)).is_empty() {
    succeeds
        == (placed.rows_with(it => it.shelter, shelter).size() < 100_000
          and placed.rows_with(it => it.shelter_and_mealtime, (shelter, need.mealtime.key())).size()
            < 100)
      and if succeeds {
        state.orders.row(result) is some(order)
          and order.waiting == need.portions
          and order.need == need
          and order.corrected_from is none
      }
  }

  if state.orders.find(it => it.reference, (shelter, reference)) is some((id, earlier)) {
    if earlier.first_need() != need { fail Rejection.conflict }
    return id
  }

  quotas.check_total(state.orders.count_by(it => it.shelter, shelter))
  quotas.check_mealtime(
    state.orders.count_by(it => it.shelter_and_mealtime, (shelter, need.mealtime.key()))
  )

  id = OrderId(state.orders.size() + 1)
  state.orders.insert(id, Order(shelter, reference, need))
  id
}

// Returns the order as it now stands.
pub fn cancel(edit state: State, shelter: Name, id: OrderId, total: Count) -> Order {
  claim if succeeds {
    (old state).orders.row(id) is some(was) and was.shelter == shelter
  }

  claim state.orders.differs_only_at(old state.orders, id)

  // Its shelter can cancel any of what's waiting, and exactly that much is canceled.
  claim if (old state).orders.row(id) is some(was) and was.shelter == shelter {
    succeeds == (was.canceled <= total <= was.canceled + was.waiting)
  }

  claim if succeeds {
    state.orders.row(id) == some(result) and result.canceled == total
  }

  var order = state.orders.get(id) else fail Rejection.missing
  if order.shelter != shelter { fail Rejection.missing }
  order.cancel_up_to(total)
  state.orders.put(id, order)
  order
}

// Gives an order another diet, and returns it as it now stands.
pub fn correct_diet(edit state: State, shelter: Name, id: OrderId, diet: Diet) -> Order {
  // The order takes the diet, and keeps its counts and all of its other details.
  claim if succeeds {
    (old state).orders.row(id) is some(was)
      and state.orders.row(id) == some(result)
      and result.need == Need { ..was.need, diet }
      and (result.shelter, result.reference, result.first_need())
        == (was.shelter, was.reference, was.first_need())
      and (result.waiting, result.traveling, result.delivered, result.canceled)
        == (was.waiting, was.traveling, was.delivered, was.canceled)
  }

  // Nothing else changes but its promises.
  claim state.orders.differs_only_at(old state.orders, id)
  claim identical(state, State { ..old state, orders: state.orders, promises: state.promises })
  claim if succeeds and (old state).orders.row(id)?.need.diet != diet {
    gives_up_promises(old state, state, id, result.need.mealtime)
  } else {
    identical(state, old state)
  }

  // Its shelter can always name the diet that it has, and can correct it once, to any diet that
  // its food suits.
  claim if (old state).orders.row(id) is some(was) and was.shelter == shelter {
    is_allowed = was.need.diet == diet
      or (was.corrected_from is none and is_only_sent_food_for(old state, id, diet))
    if is_allowed { succeeds } else { fails Rejection.conflict }
  } else {
    fails Rejection.missing
  }

  var order = state.orders.get(id) else fail Rejection.missing
  if order.shelter != shelter { fail Rejection.missing }
  if order.need.diet == diet { return order }

  // The order keeps its counts, so what it has been sent will go toward the new diet.
  if not state.does_sent_food_suit(id, diet) { fail Rejection.conflict }
  order.correct(diet)
  state.orders.put(id, order)
  give_up_promises(edit state, id, order.need.mealtime)
  order
}

// Batches that have no food left are passed over, since their promises never count again.
fn give_up_promises(edit state: State, id: OrderId, mealtime: Mealtime) {
  claim gives_up_promises(old state, state, id, mealtime)
  claim identical(state, State { ..old state, promises: state.promises })

  batch_ids = promise_totals.batches_with_food(state, mealtime)
  for at, batch_id in batch_ids {
    invariant every other: BatchId {
      every holder: OrderId {
        is_given_up = holder == id and batch_ids[..at].has(other)
        promised_in(state, other, holder)
          == if is_given_up { 0 } else { promised_in(old state, other, holder) }
      }
    }

    if state.promises.read(batch_id, promises => promises.has(id)) != some(true) { continue }
    _ = state.promises.update(batch_id, promises => { promises.swap_remove(id) })
  }
}

// Whether an order has lost its promises from the batches that have food, and all others are kept.
spec fn gives_up_promises(before: State, after: State, id: OrderId, mealtime: Mealtime) -> Bool {
  every batch_id: BatchId {
    has_food = is_cooked_for(before, batch_id, mealtime) and ready_in(before, batch_id) > 0
    every holder: OrderId {
      promised_in(after, batch_id, holder)
        == if holder == id and has_food { 0 } else { promised_in(before, batch_id, holder) }
    }
  }
}

// Records how many of a drop's portions arrived, and returns the drop with its receipt.
pub fn receive(edit state: State, shelter: Name, id: DropId, arrived: Count) -> Drop {
  claim if succeeds {
    state.drops.row(id) == some(result) and result.arrived == some(arrived)
  }

  claim if succeeds {
    state.orders.row(result.order) is some(order) and order.shelter == shelter
  }

  // A second receipt for a drop changes nothing, whatever it says.
  claim if (old state).drops.row(id) is some(drop) and drop.arrived is not none {
    identical(state, old state)
  }

  // The first one is accepted from the right shelter, and returns exactly the shortfall.
  claim if (old state).drops.row(id) is some(drop) and drop.arrived is none {
    if (old state).orders.row(drop.order) is some(was) {
      succeeds == (was.shelter == shelter and arrived <= drop.portions)
        and state.orders.differs_only_at(old state.orders, drop.order)
        and if succeeds {
          state.orders.row(drop.order) is some(now)
            and now.delivered == was.delivered + arrived
            and now.waiting == was.waiting + drop.portions - arrived
            and now.traveling == was.traveling - drop.portions
        }
    }
  }

  drop = state.drops.get(id) else fail Rejection.missing
  var order = state.order(drop.order)
  if order.shelter != shelter { fail Rejection.missing }
  if drop.arrived is some(earlier) {
    if earlier != arrived { fail Rejection.conflict }
    return drop
  }

  if arrived > drop.portions { fail Rejection.over }
  order.settle(drop.portions, arrived)
  confirmed = Drop { ..drop, arrived }
  state.orders.put(drop.order, order)
  state.drops.put(id, confirmed)
  confirmed
}
