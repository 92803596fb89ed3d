// What a driver can do, which is to have a vehicle loaded.
import ./books { are_drops_booked, do_totals_add_up }
import ./diets { Diet }
import ./facts {
  are_counts_kept, has_nothing_for, has_nothing_in_reach, is_for_trip, is_last_resort, is_special,
  is_spent_in, is_step, keeps_to, leaves_nothing_for_stops, makes_no_promise, only_sends_food,
  only_spares_leftovers, room_in, saves_special_meals, wants_in,
}
import ./loading
import ./loads { Load, Trip }
import ./plan { is_wanted }
import ./promised { Promised }
import ./quotas
import ./rejection { Rejection }
import ./rounds { Round }
import ./route/route_rounds
import ./state { Credits, Promises, State }
import ./terms { BatchId, LoadId, Mealtime, Name, OrderId, Reference }

// Fills a vehicle from a kitchen's batches. A repeat gets the id of the first load.
pub fn issue_load(edit state: State, driver: Name, reference: Reference, trip: Trip) -> LoadId {
  // The load has the kitchen, the mealtime and the capacity that the driver gave.
  claim if succeeds {
    state.loads.row(result) is some(load)
      and (load.driver, load.reference, load.trip) == (driver, reference, trip)
  }

  // It cancels, discards and confirms nothing, and leaves other loads alone.
  claim if succeeds {
    identical(state, old state)
      or ((old state).loads.row(result) is none and only_sends_food(old state, state, result))
  }

  // The proofs of the store's rules rest on these.
  claim if succeeds { are_drops_booked(old state, state) }
  claim if succeeds { do_totals_add_up(old state, state) } by {
    books.booked_drops_add_up(old state, state)
  }

  // A ref that the driver has used changes nothing, and is accepted just if the details match.
  claim every id: LoadId {
    if (old state).loads.row(id) is some(was)
        and was.driver == driver
        and was.reference == reference {
      identical(state, old state)
        and if was.trip == trip { succeeds and result == id } else { fails Rejection.conflict }
    }
  }

  // A LOAD leaves with room, or is turned away, only if the kitchen has nothing more that anyone
  // can use. No vehicle leaves empty.
  claim if trip.stop_limits is none and succeeds and (old state).loads.row(result) is none {
    room_in(state, result) == 0 or has_nothing_for(state, trip)
  }

  claim if succeeds and (old state).loads.row(result) is none {
    room_in(state, result) < trip.capacity
  }

  claim if trip.stop_limits is none and fails Rejection.nothing { has_nothing_for(old state, trip) }

  // A route has drops for no more shelters than its limit, and none for one that it can't reach.
  claim if succeeds and (old state).loads.row(result) is none and trip.stop_limits is some(limits) {
    keeps_to(old state, state, limits)
  }

  // It leaves with room only if the kitchen has nothing more for its stops, and is turned away only
  // if there's nothing for any shelter that it can reach. It makes no promise.
  claim if succeeds and (old state).loads.row(result) is none and trip.stop_limits is some(limits) {
    room_in(state, result) == 0 or leaves_nothing_for_stops(old state, state, trip, limits)
  }

  claim if fails Rejection.nothing and trip.stop_limits is some(limits) {
    has_nothing_in_reach(old state, state, trip, limits)
  }

  claim trip.stop_limits is none or makes_no_promise(old state, state)

  // No special meal goes to a regular order if somebody needs it, or if regular food would do. A
  // route can't reach everyone, so it only has to leave enough, and may leave what's promised.
  claim if succeeds and trip.stop_limits is none { saves_special_meals(old state, state, trip) }
  claim if succeeds and (old state).loads.row(result) is none and trip.stop_limits is not none {
    only_spares_leftovers(old state, state, trip)
  }

  // Sharing out a batch takes a pass over the queue, while everyone else waits. So that's only done
  // for food that somebody could use when the driver came, and never for a load that's refused.
  claim before loading.load_from_batch(_, _, round, shared, _, _) {
    not is_spent_in(old state, round, shared)
  }

  // A new ref gets a load if it's within the quota, and the kitchen has food that someone can use.
  spec issued = old state.loads
  claim if issued.rows_with(it => it.reference, (driver, reference)).is_empty() {
    if issued.rows_with(it => it.driver, driver).size() >= 100_000 {
      fails Rejection.quota
    } else {
      succeeds or fails Rejection.nothing
    }
  }

  if state.loads.find(it => it.reference, (driver, reference)) is some((id, earlier)) {
    if earlier.trip != trip { fail Rejection.conflict }
    return id
  }

  quotas.check_total(state.loads.count_by(it => it.driver, driver))
  if trip.stop_limits is some(limits) {
    return route_rounds.issue_route(edit state, driver, reference, trip, limits)
  }

  steps = plan.all_rounds(state, trip)
  diets = diets_waiting(state, trip.mealtime)
  prove every step in steps {
    is_wanted(state, step.0, step.1, diets) == not is_spent_in(state, step.0, step.1)
  } by {
    waiting_diets_decide(state, trip, step.0, step.1, diets)
  }

  proof steps_cover_everything(state, trip, steps)
  plan.refuse_if_unwanted(state, steps, diets)

  id = LoadId(state.loads.size() + 1)
  state.loads.insert(id, Load(driver, reference, trip))
  var credits = state.credits.get(trip.mealtime.word()) else Credits()
  var promised = Promised(state, trip.mealtime)
  for at, (round, batch_id) in steps {
    invariant state.loads.row(id) is some(load)
      and (load.driver, load.reference, load.trip) == (driver, reference, trip)
    invariant only_sends_food(old state, state, id) and are_drops_booked(old state, state)
    invariant promised.mealtime == trip.mealtime and promised.is_current(state, left_out: none)
    invariant saves_special_meals(old state, state, trip)
    invariant room_in(state, id) == 0
      or every step in steps[..at] { is_spent_in(state, step.0, step.1) }
    invariant room_in(state, id) < trip.capacity or are_counts_kept(old state, state)

    if state.load(id).room() == 0 { break }
    prove is_step(old state, trip, round, batch_id)
    promised.subtract(state, batch_id)  // That leaves what the other batches have promised.
    spec earlier = state
    if is_wanted(state, round, batch_id, diets) {
      prove is_wanted(old state, round, batch_id, diets)
      prove not is_spent_in(old state, round, batch_id)

      // A vehicle that still has room in the third round has used up the first two. Any regular
      // food that was left would suit a regular order, so if one is waiting, there's none.
      prove if round is :spare { is_spent_in(state, :dietary, batch_id) }
      prove if round is :spare {
        every other: BatchId {
          if is_for_trip(state, other, trip) and not is_special(state, other) {
            is_spent_in(state, :regular, other)
          }
        }
      }

      prove every order_id: OrderId {
        if round is :spare and wants_in(state, round, batch_id, order_id) {
          is_last_resort(state, batch_id, trip)
        }
      }

      loading.load_from_batch(edit state, id, round, batch_id, promised, edit credits)
    } else {
      loading.replace_promises(edit state, round, batch_id, Promises())  // None can be met now.
    }

    proof promised.stays_current(earlier, state, batch_id)
    promised.add(state, batch_id)
  }

  prove every round: Round {
    every batch_id: BatchId {
      if is_step(state, trip, round, batch_id) { is_step(old state, trip, round, batch_id) }
    }
  }

  proof steps_cover_everything(state, trip, steps)
  prove if room_in(state, id) > 0 { has_nothing_for(state, trip) }
  prove not has_nothing_for(old state, trip)
  state.credits.put(trip.mealtime.word(), credits)
  id
}

// The diets that are waiting tell whether a batch is spent, with no further pass over the queue.
proof fn waiting_diets_decide(
  state: State,
  trip: Trip,
  round: Round,
  batch_id: BatchId,
  diets: Set<Diet>,
) {
  require is_for_trip(state, batch_id, trip)
  require every id: OrderId {
    if awaited_diet(state, id, trip.mealtime) is some(diet) { diets.has(diet) }
  }

  require every diet in diets {
    any id: OrderId { awaited_diet(state, id, trip.mealtime) == some(diet) }
  }

  claim is_wanted(state, round, batch_id, diets) == not is_spent_in(state, round, batch_id)
}

fn diets_waiting(state: State, mealtime: Mealtime) -> Set<Diet> {
  claim every id: OrderId {
    if awaited_diet(state, id, mealtime) is some(diet) { result.has(diet) }
  }

  claim every diet in result {
    any id: OrderId { awaited_diet(state, id, mealtime) == some(diet) }
  }

  var diets = Set<Diet>()
  for row in state.orders.all_with_key(it => it.waiting_for, mealtime.word()) {
    invariant every id: OrderId {
      if awaited_diet(state, id, mealtime) is some(diet) {
        diets.has(diet) or _rest.rows_left().has(id)
      }
    }

    // The index goes by a mealtime's word, and a proof doesn't know that no two have the same one.
    need = row.value().need
    if need.mealtime == mealtime { diets.add(need.diet) }
  }

  diets
}

spec fn awaited_diet(state: State, id: OrderId, mealtime: Mealtime) -> Diet? {
  order = try state.orders.row(id)
  if order.waiting > 0 and order.need.mealtime == mealtime { order.need.diet } else { none }
}

// Every order that a batch suits is in one of that batch's rounds.
proof fn steps_cover_everything(state: State, trip: Trip, steps: [(Round, BatchId)]) {
  require every round: Round {
    every id: BatchId {
      if is_step(state, trip, round, id) { steps.has((round, id)) }
    }
  }

  claim if every step in steps { is_spent_in(state, step.0, step.1) } {
    has_nothing_for(state, trip)
  }
}
