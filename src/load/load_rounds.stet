// Filling a vehicle for a LOAD, which may have drops for any number of shelters.
part proofs/load_rounds

import ../books { are_drops_booked }
import ../diets { Diet }
import ../facts { are_counts_kept, is_for_trip, is_in_round, is_new_load, only_sends_food, room_in }
import ../loading
import ../loads { Trip }
import ../plan { Visit, has_every_visit, is_third_round_last, is_wanted }
import ../rejection { Rejection }
import ../rounds { Round }
import ../state { Promises, State }
import ../terms { BatchId, LoadId, Mealtime, Name, OrderId, Reference }
import ../vehicles
import ./load_batch
import ./load_facts { is_kitchen_spent, is_last_resort, is_spent_in, saves_special_meals }

// Fills a vehicle for a new ref. `drivers.issue_load` says what these claims mean to a driver.
pub fn fill_load(edit state: State, driver: Name, reference: Reference, trip: Trip) -> LoadId {
  claim if succeeds {
    is_new_load(old state, state, result, driver, reference, trip)
  }

  claim if succeeds { only_sends_food(old state, state, result) }
  claim if succeeds { are_drops_booked(old state, state) }
  claim if succeeds { room_in(state, result) == 0 or is_kitchen_spent(state, trip) }
  claim if succeeds { saves_special_meals(old state, state, trip) }
  claim succeeds or (fails Rejection.nothing and is_kitchen_spent(old state, trip))
  claim before load_batch.load_from_batch(_, _, round, shared) {
    not is_spent_in(old state, round, shared)
  }

  visits = plan.all_visits(state, trip)
  diets = diets_waiting(state, trip.mealtime)
  proof shows_wanted_is_not_spent(state, trip, diets)
  proof shows_kitchen_is_spent(state, trip, visits)
  plan.refuse_if_unwanted(state, visits, diets)

  var vehicle = vehicles.open(edit state, driver, reference, trip)
  id = vehicle.load_id
  for at, Visit { round, batch_id } in visits {
    invariant state.loads.row(id) is some(load)
      and (load.driver, load.reference, load.trip) == (driver, reference, trip)
    invariant only_sends_food(old state, state, id) and are_drops_booked(old state, state)
    invariant vehicle.load_id == id and vehicle.is_on(state, trip)
    invariant saves_special_meals(old state, state, trip)
    invariant room_in(state, id) == 0
      or every done in visits[..at] { is_spent_in(state, done.round, done.batch_id) }
    invariant room_in(state, id) < trip.capacity or are_counts_kept(old state, state)

    if vehicle.room(state) == 0 { break }
    prove is_in_round(old state, trip, round, batch_id)

    spec before = state
    vehicle.promise_totals.leave_out(state, batch_id)
    if is_wanted(state, round, batch_id, diets) {
      // So it wasn't spent when the driver came.
      prove is_wanted(old state, round, batch_id, diets)
      proof if round is :spare { shows_last_resort(old state, state, id, trip, visits, at) }
      load_batch.load_from_batch(edit state, edit vehicle, round, batch_id)
    } else {
      loading.replace_promises(edit state, round, batch_id, Promises())  // None can be met now.
    }

    proof vehicle.promise_totals.stays_current(before, state, batch_id)
    vehicle.promise_totals.put_back(state, batch_id)
  }

  // A vehicle with room has made every visit, and one that's empty would have been refused.
  prove has_every_visit(state, trip, visits)
  proof shows_kitchen_is_spent(state, trip, visits)
  prove if room_in(state, id) > 0 { is_kitchen_spent(state, trip) }
  prove not is_kitchen_spent(old state, trip)
  vehicle.close(edit state)
  id
}

fn diets_waiting(state: State, mealtime: Mealtime) -> Set<Diet> {
  claim every id: OrderId {
    if awaited_diet(state, id, mealtime) is some(diet) { result.has(diet) }
  }

  claim every diet in result {
    any id: OrderId { awaited_diet(state, id, mealtime) == some(diet) }
  }

  var diets = Set<Diet>()
  for row in state.orders.all_with_key(it => it.waiting_for, mealtime.key()) {
    invariant every id: OrderId {
      if awaited_diet(state, id, mealtime) is some(diet) {
        diets.has(diet) or _rest.rows_left().has(id)
      }
    }

    diets.add(row.value().need.diet)
  }

  diets
}

spec fn awaited_diet(state: State, id: OrderId, mealtime: Mealtime) -> Diet? {
  order = try state.orders.row(id)
  if order.waiting > 0 and order.need.mealtime == mealtime { order.need.diet } else { none }
}
