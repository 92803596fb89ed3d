// Loading a route, which is a vehicle that only stops at a few shelters.
import ./drivers { diets_waiting, is_wanted }
import ./books { are_drops_booked }
import ./facts {
  is_for_trip, is_last_resort, is_spent_in, is_step, keeps_to, makes_no_promise, only_drops_at,
  only_sends_food, room_in, saves_special_meals,
}
import ./loads { Load, StopLimits, Trip }
import ./promised { Promised }
import ./reach { Queued, is_queue_for }
import ./rejection { Rejection }
import ./rounds { Round }
import ./route_loading
import ./state { Credits, State }
import ./stops { Stops }
import ./terms { BatchId, LoadId, Name, Reference }

// Fills a vehicle for a new ref. If it would be empty, the caller has to discard the draft.
pub fn issue_route(
  edit state: State,
  driver: Name,
  reference: Reference,
  trip: Trip,
  limits: StopLimits,
) -> LoadId {
  claim if succeeds {
    state.loads.row(result) is some(load)
      and (load.driver, load.reference, load.trip) == (driver, reference, trip)
      and load.portions > 0
  }

  claim if succeeds {
    (old state).loads.row(result) is none and only_sends_food(old state, state, result)
  }

  claim if succeeds { are_drops_booked(old state, state) }
  claim succeeds or fails Rejection.nothing
  claim if succeeds { keeps_to(old state, state, limits) }
  claim if succeeds { saves_special_meals(old state, state, trip) }
  claim makes_no_promise(old state, state)

  var stops = Stops(limits)
  queue = reach.orders_in_reach(state, trip.mealtime, stops)

  // A driver may ask again and again for food that nobody in reach can eat, so that's refused
  // quickly.
  diets = Set.of(queue.map(order => order.need.diet))
  steps = drivers.loading_steps(state, trip)
  if not steps.any(((round, batch_id)) => is_wanted(state, round, batch_id, diets)) {
    fail Rejection.nothing
  }

  id = LoadId(state.loads.size() + 1)
  state.loads.insert(id, Load(driver, reference, trip))
  var credits = state.credits.get(trip.mealtime.word()) else Credits()
  var promised = Promised(state, trip.mealtime)
  for round in Round.all {
    invariant state.loads.row(id) is some(load)
      and (load.driver, load.reference, load.trip) == (driver, reference, trip)
    invariant only_sends_food(old state, state, id) and are_drops_booked(old state, state)
    invariant stops.limits == limits and only_drops_at(old state, state, stops.shelters)
    invariant promised.mealtime == trip.mealtime and promised.is_current(state, left_out: none)
    invariant is_queue_for(state, trip.mealtime, stops, queue)
    invariant saves_special_meals(old state, state, trip) and makes_no_promise(old state, state)

    if state.load(id).room() == 0 { break }
    load_round(edit state, id, trip, round, queue, edit stops, edit promised, edit credits)
  }

  if state.load(id).portions == 0 { fail Rejection.nothing }
  state.credits.put(trip.mealtime.word(), credits)
  id
}

// Loads from each of a round's batches, until the vehicle is full.
fn load_round(
  edit state: State,
  id: LoadId,
  trip: Trip,
  round: Round,
  queue: [Queued],
  edit stops: Stops,
  edit promised: Promised,
  edit credits: Credits,
) {
  proved require state.loads.row(id)?.trip == trip
  proved require promised.mealtime == trip.mealtime and promised.is_current(state, left_out: none)
  proved require is_queue_for(state, trip.mealtime, stops, queue)
  claim promised.mealtime == trip.mealtime and promised.is_current(state, left_out: none)
  claim is_queue_for(state, trip.mealtime, stops, queue)
  claim only_sends_food(old state, state, id) and are_drops_booked(old state, state)
  claim stops.follows(old stops) and only_drops_at(old state, state, stops.shelters)
  claim saves_special_meals(old state, state, trip) and makes_no_promise(old state, state)

  batch_ids = batches_of_round(state, trip, round)
  for batch_id in batch_ids {
    invariant promised.mealtime == trip.mealtime and promised.is_current(state, left_out: none)
    invariant is_queue_for(state, trip.mealtime, stops, queue)
    invariant only_sends_food(old state, state, id) and are_drops_booked(old state, state)
    invariant stops.follows(old stops) and only_drops_at(old state, state, stops.shelters)
    invariant saves_special_meals(old state, state, trip) and makes_no_promise(old state, state)

    if state.load(id).room() == 0 { break }
    promised.subtract(state, batch_id)  // That leaves what the other batches have promised.
    spec earlier = state
    route_loading.load_from_batch(
      edit state,
      id,
      round,
      batch_id,
      promised,
      queue,
      edit stops,
      edit credits,
    )
    proof promised.stays_current(earlier, state, batch_id)
    promised.add(state, batch_id)
  }
}

// Returns a round's batches, in the order that a vehicle takes them. Unlike a LOAD, a route may get
// to the third round without using up the first two, so that only has those that are a last resort.
fn batches_of_round(state: State, trip: Trip, round: Round) -> List<BatchId> {
  claim every id: BatchId {
    result.has(id)
      == (is_step(state, trip, round, id)
        and (round is not :spare or is_last_resort(state, id, trip)))
  }

  steps = drivers.loading_steps(state, trip)
  batch_ids = steps.filter(step => step.0 == round).map(step => step.1)
  prove every id: BatchId { batch_ids.has(id) == is_step(state, trip, round, id) }
  if round is not :spare { return batch_ids }
  if steps.any(step => step.0 is :regular) { return [] }
  diets = diets_waiting(state, trip.mealtime)
  prove every id in batch_ids {
    is_wanted(state, :dietary, id, diets) == not is_spent_in(state, :dietary, id)
  } by {
    drivers.waiting_diets_decide(state, trip, :dietary, id, diets)
  }

  prove every id: BatchId { not is_step(state, trip, :regular, id) }
  prove every id in batch_ids {
    is_last_resort(state, id, trip) == is_spent_in(state, :dietary, id)
  }

  batch_ids.filter(batch_id => not is_wanted(state, :dietary, batch_id, diets))
}
