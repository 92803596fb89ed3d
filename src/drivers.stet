// What a driver can do, which is to have a vehicle loaded.
import ./diets { Diet }
import ./facts {
  are_counts_kept, has_nothing_for, is_dietary, is_for_trip, is_special, is_spent, only_sends_food,
  ready_in, room_in, wants,
}
import ./loading
import ./loads { Load, Trip }
import ./quotas
import ./rejection { Rejection }
import ./state { Credits, State }
import ./terms { BatchId, DropId, LoadId, Mealtime, Name, OrderId, Reference }

// Fills a vehicle from a kitchen's batches. A repeat gets the id of the first load.
pub fn issue_load(edit state: State, driver: Name, reference: Reference, trip: Trip) -> LoadId {
  // The load has the kitchen, the mealtime and the capacity that the driver gave.
  claim if succeeds {
    state.loads.row(result) is some(load)
      and (load.driver, load.reference, load.trip) == (driver, reference, trip)
  }

  // It cancels, discards and confirms nothing, and leaves other loads alone.
  claim if succeeds {
    identical(state, old state)
      or ((old state).loads.row(result) is none and only_sends_food(old state, state, result))
  }

  // A ref that the driver has used changes nothing, and is accepted just if the details match.
  claim every id: LoadId {
    if (old state).loads.row(id) is some(was)
        and was.driver == driver
        and was.reference == reference {
      identical(state, old state)
        and if was.trip == trip { succeeds and result == id } else { fails Rejection.conflict }
    }
  }

  // A vehicle leaves with room, or is turned away, only if the kitchen has nothing more that anyone
  // can use.
  claim if succeeds and (old state).loads.row(result) is none {
    room_in(state, result) == 0 or has_nothing_for(state, trip)
  }

  claim if fails Rejection.nothing { has_nothing_for(old state, trip) }

  // No special meal goes to a regular order if somebody needs it, or if regular food would do.
  claim if succeeds {
    every id: DropId {
      if (old state).drops.row(id) is none
          and state.drops.row(id) is some(drop)
          and is_special(state, drop.batch)
          and not is_dietary(state, drop.order) {
        (every order_id: OrderId {
          not (is_dietary(state, order_id) and wants(state, drop.batch, order_id))
        })
          and every other: BatchId {
            if is_for_trip(state, other, trip) and not is_special(state, other) {
              ready_in(state, other) == 0
            }
          }
      }
    }
  }

  // Sharing out a batch takes a pass over the queue, while everyone else waits. So that's only done
  // for food that somebody could use when the driver came, and never for a load that's refused.
  claim before loading.load_from_batch(_, _, shared, _) { not is_spent(old state, shared) }

  // A new ref gets a load if it's within the quota, and the kitchen has food that someone can use.
  spec issued = old state.loads
  claim if issued.rows_with(it => it.reference, (driver, reference)).is_empty() {
    if issued.rows_with(it => it.driver, driver).size() >= 100_000 {
      fails Rejection.quota
    } else {
      succeeds or fails Rejection.nothing
    }
  }

  if state.loads.find(it => it.reference, (driver, reference)) is some((id, earlier)) {
    if earlier.trip != trip { fail Rejection.conflict }
    return id
  }

  quotas.check_total(state.loads.count_by(it => it.driver, driver))

  id = LoadId(state.loads.size() + 1)
  state.loads.insert(id, Load(driver, reference, trip))
  batch_ids = batches_in_loading_order(state, trip)
  diets = diets_waiting(state, trip.mealtime)
  var credits = state.credits.get(trip.mealtime.word()) else Credits()
  for at, batch_id in batch_ids {
    invariant state.loads.row(id) is some(load)
      and (load.driver, load.reference, load.trip) == (driver, reference, trip)
    invariant only_sends_food(old state, state, id)
    invariant every other in batch_ids { is_for_trip(state, other, trip) }
    invariant every other: BatchId {
      if is_for_trip(state, other, trip) and ready_in(state, other) > 0 { batch_ids.has(other) }
    }

    invariant room_in(state, id) == 0 or every i in 0..at { is_spent(state, batch_ids[i]) }
    invariant room_in(state, id) < trip.capacity or are_counts_kept(old state, state)

    if state.load(id).room() == 0 { break }
    food = state.batch(batch_id).offer.diet
    if diets.any(needed => food.suits(needed)) {
      loading.load_from_batch(edit state, id, batch_id, edit credits)
    } else {
      state.promises.remove(batch_id)  // None of them is needed any more.
    }
  }

  if state.load(id).portions == 0 { fail Rejection.nothing }
  state.credits.put(trip.mealtime.word(), credits)
  id
}

fn diets_waiting(state: State, mealtime: Mealtime) -> Set<Diet> {
  claim every id: OrderId {
    if awaited_diet(state, id, mealtime) is some(diet) { result.has(diet) }
  }

  claim every diet in result {
    any id: OrderId { awaited_diet(state, id, mealtime) == some(diet) }
  }

  var diets = Set<Diet>()
  for row in state.orders.all_with_key(it => it.waiting_for, mealtime.word()) {
    invariant every id: OrderId {
      if awaited_diet(state, id, mealtime) is some(diet) {
        diets.has(diet) or _rest.rows_left().has(id)
      }
    }

    // The index goes by a mealtime's word, and a proof doesn't know that no two have the same one.
    need = row.value().need
    if need.mealtime == mealtime { diets.add(need.diet) }
  }

  diets
}

spec fn awaited_diet(state: State, id: OrderId, mealtime: Mealtime) -> Diet? {
  order = try state.orders.row(id)
  if order.waiting > 0 and order.need.mealtime == mealtime { order.need.diet } else { none }
}

// Dietary batches go first, so that they aren't stuck behind the regular ones when vehicles are
// few. Among them the plainest go first, which saves the others for those who can eat nothing else.
fn batches_in_loading_order(state: State, trip: Trip) -> List<BatchId> {
  claim every id in result { is_for_trip(state, id, trip) and ready_in(state, id) > 0 }
  claim every id: BatchId {
    if is_for_trip(state, id, trip) and ready_in(state, id) > 0 { result.has(id) }
  }

  key = (trip.kitchen, trip.mealtime.word())
  var batches = state.batches.all_with_key(it => it.kitchen_and_mealtime, key).to_list()

  prove every id: BatchId {
    if is_for_trip(state, id, trip) { batches.any(row => row.0 == id) }
  }

  // The index goes by a mealtime's word, and a proof doesn't know that no two have the same one.
  batches.retain(((_, batch)) => batch.ready > 0 and batch.offer.mealtime == trip.mealtime)
  prove every id: BatchId {
    if is_for_trip(state, id, trip) and ready_in(state, id) > 0 { batches.any(row => row.0 == id) }
  }

  batches.sort_by(((_, batch)) => (batch.offer.diet.is_regular(), batch.offer.diet.labels_met()))
  batches.map(((id, _)) => id)
}
