// Loading a route, which is a vehicle that only stops at a few shelters.
import ./books { are_drops_booked }
import ./drivers { diets_waiting, is_wanted }
import ./facts {
  are_counts_kept, has_nothing_for_stops, has_nothing_in_reach, is_admitted, is_all_owed_to_others,
  is_dietary, is_last_resort, is_round_spent, is_route_step, is_special, is_spent_for_stops,
  is_spent_in, is_step, keeps_to, leaves_nothing_for_stops, makes_no_promise, only_drops_at,
  only_sends_food, owed_in, promised_in, room_in, saves_special_meals, sent_since, wants_in,
}
import ./loads { Load, StopLimits, Trip }
import ./promised { Promised }
import ./reach { Queued, is_queue_for }
import ./rejection { Rejection }
import ./rounds { Round }
import ./route_loading
import ./state { Credits, Promises, State }
import ./stops { Stops }
import ./terms { BatchId, LoadId, Name, OrderId, Reference }

// Fills a vehicle for a new ref. If it would be empty, the caller has to discard the draft.
pub fn issue_route(
  edit state: State,
  driver: Name,
  reference: Reference,
  trip: Trip,
  limits: StopLimits,
) -> LoadId {
  claim if succeeds {
    state.loads.row(result) is some(load)
      and (load.driver, load.reference, load.trip) == (driver, reference, trip)
      and load.portions > 0
  }

  claim if succeeds {
    (old state).loads.row(result) is none and only_sends_food(old state, state, result)
  }

  claim if succeeds { are_drops_booked(old state, state) }
  claim succeeds or fails Rejection.nothing
  claim if succeeds { keeps_to(old state, state, limits) }
  claim if succeeds { saves_special_meals(old state, state, trip) }
  claim makes_no_promise(old state, state)
  claim if succeeds and room_in(state, result) > 0 {
    leaves_nothing_for_stops(old state, state, trip, limits)
  }

  claim if fails { has_nothing_in_reach(old state, state, trip, limits) }

  var stops = Stops(limits)
  queue = reach.orders_in_reach(state, trip.mealtime, stops)

  // A driver may ask again and again for food that nobody in reach can eat, so that's refused
  // quickly.
  diets = Set.of(queue.map(order => order.need.diet))
  steps = drivers.loading_steps(state, trip)
  if not steps.any(((round, batch_id)) => is_wanted(state, round, batch_id, diets)) {
    prove every round: Round {
      every batch_id: BatchId {
        every order_id: OrderId {
          if is_step(state, trip, round, batch_id)
              and wants_in(state, round, batch_id, order_id)
              and is_admitted(state, stops, order_id) {
            queue.any(order => order.id == order_id) and is_wanted(state, round, batch_id, diets)
          }
        }
      }
    }

    fail Rejection.nothing
  }

  id = LoadId(state.loads.size() + 1)
  state.loads.insert(id, Load(driver, reference, trip))
  var credits = state.credits.get(trip.mealtime.word()) else Credits()
  var promised = Promised(state, trip.mealtime)
  for at, round in Round.all {
    invariant state.loads.row(id) is some(load)
      and (load.driver, load.reference, load.trip) == (driver, reference, trip)
    invariant only_sends_food(old state, state, id) and are_drops_booked(old state, state)
    invariant stops.limits == limits and only_drops_at(old state, state, stops.shelters)
    invariant promised.mealtime == trip.mealtime and promised.is_current(state, left_out: none)
    invariant is_queue_for(state, trip.mealtime, stops, queue)
    invariant saves_special_meals(old state, state, trip) and makes_no_promise(old state, state)
    invariant room_in(state, id) == 0 or every done: Round {
      if Int(done) < at { is_round_spent(state, trip, done, stops) }
    }

    invariant room_in(state, id) < trip.capacity
      or (are_counts_kept(old state, state) and identical(stops, Stops(limits)))

    if state.load(id).room() == 0 { break }
    load_round(edit state, id, trip, round, queue, edit stops, edit promised, edit credits)
  }

  if state.load(id).portions == 0 { fail Rejection.nothing }
  state.credits.put(trip.mealtime.word(), credits)
  prove if room_in(state, id) > 0 { has_nothing_for_stops(state, trip, stops) }
  prove only_drops_at(old state, state, stops.shelters)
  id
}

// Loads from each of a round's batches, until the vehicle is full.
fn load_round(
  edit state: State,
  id: LoadId,
  trip: Trip,
  round: Round,
  queue: [Queued],
  edit stops: Stops,
  edit promised: Promised,
  edit credits: Credits,
) {
  proved require state.loads.row(id)?.trip == trip
  proved require promised.mealtime == trip.mealtime and promised.is_current(state, left_out: none)
  proved require is_queue_for(state, trip.mealtime, stops, queue)
  proved require are_earlier_rounds_spent(state, trip, round, stops)
  claim room_in(state, id) == 0
    or (is_round_spent(state, trip, round, stops)
      and are_earlier_rounds_spent(state, trip, round, stops))
  claim room_in(state, id) < room_in(old state, id)
    or (are_counts_kept(old state, state) and identical(stops, old stops))
  claim promised.mealtime == trip.mealtime and promised.is_current(state, left_out: none)
  claim is_queue_for(state, trip.mealtime, stops, queue)
  claim only_sends_food(old state, state, id) and are_drops_booked(old state, state)
  claim stops.follows(old stops) and only_drops_at(old state, state, stops.shelters)
  claim saves_special_meals(old state, state, trip) and makes_no_promise(old state, state)

  batch_ids = batches_of_round(state, trip, round)
  for at, batch_id in batch_ids {
    invariant every other: BatchId {
      if is_route_step(state, trip, round, other) { batch_ids.has(other) }
    }

    invariant if round is :spare {
      every other in batch_ids { is_last_resort(state, other, trip) }
    }

    invariant are_earlier_rounds_spent(state, trip, round, stops)
    invariant room_in(state, id) == 0
      or every done in batch_ids[..at] { is_spent_for_stops(state, round, done, stops) }
    invariant room_in(state, id) < room_in(old state, id)
      or (are_counts_kept(old state, state) and identical(stops, old stops))
    invariant promised.mealtime == trip.mealtime and promised.is_current(state, left_out: none)
    invariant is_queue_for(state, trip.mealtime, stops, queue)
    invariant only_sends_food(old state, state, id) and are_drops_booked(old state, state)
    invariant stops.follows(old stops) and only_drops_at(old state, state, stops.shelters)
    invariant saves_special_meals(old state, state, trip) and makes_no_promise(old state, state)

    if state.load(id).room() == 0 { break }
    promised.subtract(state, batch_id)  // That leaves what the other batches have promised.
    prove is_route_step(old state, trip, round, batch_id)
    spec earlier = state
    spec earlier_stops = stops
    route_loading.load_from_batch(
      edit state,
      id,
      round,
      batch_id,
      promised,
      queue,
      edit stops,
      edit credits,
    )
    prove if round is :spare {
      every other: BatchId {
        is_last_resort(state, other, trip) == is_last_resort(earlier, other, trip)
      }
    } by {
      last_resorts_stay(earlier, state, id, trip, batch_id)
    }

    prove every r: Round {
      every other: BatchId {
        if is_step(state, trip, r, other) { is_step(earlier, trip, r, other) }
      }
    }

    prove if round is :spare { is_last_resort(state, batch_id, trip) }
    prove if round is :spare { is_spent_for_stops(state, :dietary, batch_id, stops) }
    prove every r: Round {
      every other: BatchId {
        if other != batch_id and is_spent_for_stops(earlier, r, other, earlier_stops) {
          is_spent_for_stops(state, r, other, stops)
        }
      }
    } by {
      stays_spent(earlier, state, id, earlier_stops, stops, r, other)
    }

    proof promised.stays_current(earlier, state, batch_id)
    promised.add(state, batch_id)
  }
}

spec fn are_earlier_rounds_spent(state: State, trip: Trip, round: Round, stops: Stops) -> Bool {
  every earlier: Round {
    if Int(earlier) < Int(round) { is_round_spent(state, trip, earlier, stops) }
  }
}

// The third round changes nothing that decides which batches are in it.
proof fn last_resorts_stay(before: State, after: State, id: LoadId, trip: Trip, batch_id: BatchId) {
  require only_sends_food(before, after, id) and is_special(before, batch_id)
  require after.batches.differs_only_at(before.batches, batch_id)
  require every order: OrderId {
    not is_dietary(before, order) or sent_since(before, after, order) == 0
  }

  claim every other: BatchId {
    is_last_resort(after, other, trip) == is_last_resort(before, other, trip)
  }
}

// Loading from one batch doesn't give the stops anything in another.
proof fn stays_spent(
  before: State,
  after: State,
  id: LoadId,
  earlier_stops: Stops,
  stops: Stops,
  round: Round,
  batch_id: BatchId,
) {
  require only_sends_food(before, after, id) and stops.follows(earlier_stops)
  require every order: OrderId {
    is_admitted(before, earlier_stops, order) or sent_since(before, after, order) == 0
  }

  require after.batches.row(batch_id) == before.batches.row(batch_id)
  require every order: OrderId {
    promised_in(after, batch_id, order) == promised_in(before, batch_id, order)
  }

  require is_spent_for_stops(before, round, batch_id, earlier_stops)
  claim is_spent_for_stops(after, round, batch_id, stops)

  prove every promises: Promises {
    if is_all_owed_to_others(before, round, batch_id, earlier_stops, promises) {
      is_all_owed_to_others(after, round, batch_id, stops, promises)
    }
  }
}

// Returns a round's batches, in the order that a vehicle takes them. Unlike a LOAD, a route may get
// to the third round without using up the first two, so that only has those that are a last resort.
fn batches_of_round(state: State, trip: Trip, round: Round) -> List<BatchId> {
  claim every id: BatchId { result.has(id) == is_route_step(state, trip, round, id) }

  steps = drivers.loading_steps(state, trip)
  batch_ids = steps.filter(step => step.0 == round).map(step => step.1)
  prove every id: BatchId { batch_ids.has(id) == is_step(state, trip, round, id) }
  if round is not :spare { return batch_ids }
  if steps.any(step => step.0 is :regular) { return [] }
  diets = diets_waiting(state, trip.mealtime)
  prove every id in batch_ids {
    is_wanted(state, :dietary, id, diets) == not is_spent_in(state, :dietary, id)
  } by {
    drivers.waiting_diets_decide(state, trip, :dietary, id, diets)
  }

  prove every id in batch_ids {
    is_last_resort(state, id, trip) == is_spent_in(state, :dietary, id)
  }

  batch_ids.filter(batch_id => not is_wanted(state, :dietary, batch_id, diets))
}
