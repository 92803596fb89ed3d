// Filling a vehicle for a LOAD, which may have drops for any number of shelters.
import ../books { are_drops_booked }
import ../diets { Diet }
import ../facts {
  are_counts_kept, has_nothing_for, is_for_trip, is_last_resort, is_new_load, is_special,
  is_spent_in, is_step, only_sends_food, room_in, saves_special_meals, wants_in,
}
import ../loading
import ../loads { Trip }
import ../plan { is_wanted }
import ../rejection { Rejection }
import ../rounds { Round }
import ../state { Promises, State }
import ../terms { BatchId, LoadId, Mealtime, Name, OrderId, Reference }
import ../vehicles
import ./load_batch

// Fills a vehicle for a new ref. `drivers.issue_load` says what these claims mean to a driver.
pub fn fill_load(edit state: State, driver: Name, reference: Reference, trip: Trip) -> LoadId {
  claim if succeeds {
    is_new_load(old state, state, result, driver, reference, trip)
  }

  claim if succeeds { only_sends_food(old state, state, result) }
  claim if succeeds { are_drops_booked(old state, state) }
  claim if succeeds { room_in(state, result) == 0 or has_nothing_for(state, trip) }
  claim if succeeds { saves_special_meals(old state, state, trip) }
  claim succeeds or (fails Rejection.nothing and has_nothing_for(old state, trip))
  claim before load_batch.load_from_batch(_, _, round, shared) {
    not is_spent_in(old state, round, shared)
  }

  steps = plan.all_rounds(state, trip)
  diets = diets_waiting(state, trip.mealtime)
  prove every step in steps {
    is_wanted(state, step.0, step.1, diets) == not is_spent_in(state, step.0, step.1)
  } by {
    waiting_diets_decide(state, trip, step.0, step.1, diets)
  }

  proof steps_cover_everything(state, trip, steps)
  plan.refuse_if_unwanted(state, steps, diets)

  var vehicle = vehicles.open(edit state, driver, reference, trip)
  id = vehicle.load_id
  for at, (round, batch_id) in steps {
    invariant state.loads.row(id) is some(load)
      and (load.driver, load.reference, load.trip) == (driver, reference, trip)
    invariant only_sends_food(old state, state, id) and are_drops_booked(old state, state)
    invariant vehicle.load_id == id and vehicle.is_on(state, trip)
    invariant saves_special_meals(old state, state, trip)
    invariant room_in(state, id) == 0
      or every step in steps[..at] { is_spent_in(state, step.0, step.1) }
    invariant room_in(state, id) < trip.capacity or are_counts_kept(old state, state)

    if vehicle.room(state) == 0 { break }
    prove is_step(old state, trip, round, batch_id)
    vehicle.promised.subtract(state, batch_id)  // That leaves what the other batches have promised.
    spec earlier = state
    if is_wanted(state, round, batch_id, diets) {
      prove is_wanted(old state, round, batch_id, diets)
      prove not is_spent_in(old state, round, batch_id)

      // A vehicle that still has room in the third round has used up the first two. Any regular
      // food that was left would suit a regular order, so if one is waiting, there's none.
      prove if round is :spare { is_spent_in(state, :dietary, batch_id) }
      prove if round is :spare {
        every other: BatchId {
          if is_for_trip(state, other, trip) and not is_special(state, other) {
            is_spent_in(state, :regular, other)
          }
        }
      }

      prove every order_id: OrderId {
        if round is :spare and wants_in(state, round, batch_id, order_id) {
          is_last_resort(state, batch_id, trip)
        }
      }

      load_batch.load_from_batch(edit state, edit vehicle, round, batch_id)
    } else {
      loading.replace_promises(edit state, round, batch_id, Promises())  // None can be met now.
    }

    proof vehicle.promised.stays_current(earlier, state, batch_id)
    vehicle.promised.add(state, batch_id)
  }

  prove every round: Round {
    every batch_id: BatchId {
      if is_step(state, trip, round, batch_id) { is_step(old state, trip, round, batch_id) }
    }
  }

  proof steps_cover_everything(state, trip, steps)
  prove if room_in(state, id) > 0 { has_nothing_for(state, trip) }
  prove not has_nothing_for(old state, trip)
  vehicle.close(edit state)
  id
}

fn diets_waiting(state: State, mealtime: Mealtime) -> Set<Diet> {
  claim every id: OrderId {
    if awaited_diet(state, id, mealtime) is some(diet) { result.has(diet) }
  }

  claim every diet in result {
    any id: OrderId { awaited_diet(state, id, mealtime) == some(diet) }
  }

  var diets = Set<Diet>()
  for row in state.orders.all_with_key(it => it.waiting_for, mealtime.word()) {
    invariant every id: OrderId {
      if awaited_diet(state, id, mealtime) is some(diet) {
        diets.has(diet) or _rest.rows_left().has(id)
      }
    }

    // The index goes by a mealtime's word, and a proof doesn't know that no two have the same one.
    need = row.value().need
    if need.mealtime == mealtime { diets.add(need.diet) }
  }

  diets
}

spec fn awaited_diet(state: State, id: OrderId, mealtime: Mealtime) -> Diet? {
  order = try state.orders.row(id)
  if order.waiting > 0 and order.need.mealtime == mealtime { order.need.diet } else { none }
}

// The diets that are waiting tell whether a batch is spent, with no further pass over the queue.
proof fn waiting_diets_decide(
  state: State,
  trip: Trip,
  round: Round,
  batch_id: BatchId,
  diets: Set<Diet>,
) {
  require is_for_trip(state, batch_id, trip)
  require every id: OrderId {
    if awaited_diet(state, id, trip.mealtime) is some(diet) { diets.has(diet) }
  }

  require every diet in diets {
    any id: OrderId { awaited_diet(state, id, trip.mealtime) == some(diet) }
  }

  claim is_wanted(state, round, batch_id, diets) == not is_spent_in(state, round, batch_id)
}

// Every order that a batch suits is in one of that batch's rounds.
proof fn steps_cover_everything(state: State, trip: Trip, steps: [(Round, BatchId)]) {
  require every round: Round {
    every id: BatchId {
      if is_step(state, trip, round, id) { steps.has((round, id)) }
    }
  }

  claim if every step in steps { is_spent_in(state, step.0, step.1) } {
    has_nothing_for(state, trip)
  }
}
