// Loading a route, which is a vehicle that only stops at a few shelters.
import ./drivers { diets_waiting, is_wanted }
import ./loads { Load, StopLimits, Trip }
import ./promised { Promised }
import ./reach { Queued }
import ./rejection { Rejection }
import ./rounds { Round }
import ./route_loading
import ./state { Credits, State }
import ./stops { Stops }
import ./terms { BatchId, LoadId, Name, Reference }

// Fills a vehicle for a new ref. If it would be empty, the caller has to discard the draft.
pub fn issue_route(
  edit state: State,
  driver: Name,
  reference: Reference,
  trip: Trip,
  limits: StopLimits,
) -> LoadId {
  var stops = Stops(limits)
  queue = reach.orders_in_reach(state, trip.mealtime, stops)

  // A driver may ask again and again for food that nobody in reach can eat, so that's refused
  // quickly.
  diets = Set.of(queue.map(order => order.need.diet))
  steps = drivers.loading_steps(state, trip)
  if not steps.any(((round, batch_id)) => is_wanted(state, round, batch_id, diets)) {
    fail Rejection.nothing
  }

  id = LoadId(state.loads.size() + 1)
  state.loads.insert(id, Load(driver, reference, trip))
  var credits = state.credits.get(trip.mealtime.word()) else Credits()
  var promised = Promised(state, trip.mealtime)
  for round in Round.all {
    if state.load(id).room() == 0 { break }
    load_round(edit state, id, round, queue, edit stops, edit promised, edit credits)
  }

  if state.load(id).portions == 0 { fail Rejection.nothing }
  state.credits.put(trip.mealtime.word(), credits)
  id
}

// Loads from each of a round's batches, until the vehicle is full.
fn load_round(
  edit state: State,
  id: LoadId,
  round: Round,
  queue: [Queued],
  edit stops: Stops,
  edit promised: Promised,
  edit credits: Credits,
) {
  for batch_id in batches_of_round(state, state.load(id).trip, round) {
    if state.load(id).room() == 0 { break }
    promised.subtract(state, batch_id)  // That leaves what the other batches have promised.
    route_loading.load_from_batch(
      edit state,
      id,
      round,
      batch_id,
      promised,
      queue,
      edit stops,
      edit credits,
    )
    promised.add(state, batch_id)
  }
}

// Returns a round's batches, in the order that a vehicle takes them. Unlike a LOAD, a route may get
// to the third round without using up the first two, so that only has those that are a last resort.
fn batches_of_round(state: State, trip: Trip, round: Round) -> List<BatchId> {
  steps = drivers.loading_steps(state, trip)
  batch_ids = steps.filter(step => step.0 == round).map(step => step.1)
  if round is not :spare { return batch_ids }
  if steps.any(step => step.0 is :regular) { return [] }
  diets = diets_waiting(state, trip.mealtime)
  batch_ids.filter(batch_id => not is_wanted(state, :dietary, batch_id, diets))
}
