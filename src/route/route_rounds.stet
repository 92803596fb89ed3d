// Filling a vehicle for a ROUTE, which only stops at a few shelters.
part proofs/route_rounds

import ../books { are_drops_booked }
import ../diets { Diet }
import ../facts {
  are_counts_kept, is_in_round, is_new_load, is_special, loads_from_batch, only_sends_food,
  promised_in, ready_in, room_in, sent_since, spared_batch, wants_in,
}
import ../loads { StopLimits, Trip }
import ../plan { is_wanted }
import ../rejection { Rejection }
import ../rounds { Round }
import ../state { Promises, State }
import ../terms { BatchId, DropId, LoadId, Name, OrderId, Reference }
import ../vehicles { Vehicle }
import ./reach { Queued, is_queue_for }
import ./reserves
import ./route_batch { Source }
import ./route_facts {
  are_leftovers, can_keep_promises, dietary_need, is_admitted, is_all_owed_to_others,
  is_kitchen_spent_for_stops, is_regular_food_taken, is_round_spent_for_stops, is_spent_for_stops,
  is_usable_in_round, keeps_back_the_same, keeps_to, kept_back_in, makes_no_promise,
  may_route_be_refused, may_route_leave_with_room, only_drops_at, only_sends_to_stops,
  only_spares_leftovers, total_of, usable_in,
}
import ./stops { Stops }

// Fills a vehicle for a new ref. If it would be empty, the caller has to discard the draft.
// `drivers.issue_load` says what these claims mean to a driver.
pub fn fill_route(
  edit state: State,
  driver: Name,
  reference: Reference,
  trip: Trip,
  limits: StopLimits,
) -> LoadId {
  claim if succeeds {
    is_new_load(old state, state, result, driver, reference, trip)
  }

  claim if succeeds { only_sends_food(old state, state, result) }
  claim if succeeds { are_drops_booked(old state, state) }
  claim succeeds or fails Rejection.nothing
  claim if succeeds { keeps_to(old state, state, limits) }
  claim if succeeds { only_spares_leftovers(old state, state, trip) }
  claim makes_no_promise(old state, state)
  claim if succeeds and room_in(state, result) > 0 {
    may_route_leave_with_room(old state, state, trip, limits)
  }

  claim if fails { may_route_be_refused(old state, state, trip, limits) }

  var stops = Stops(limits)
  queue = reach.orders_in_reach(state, trip.mealtime, stops)
  diets = Set.of(queue.map(order => order.need.diet))
  proof shows_refusal_is_right(state, trip, stops, queue, diets)
  plan.refuse_if_unwanted(state, plan.all_visits(state, trip), diets)

  var vehicle = vehicles.open(edit state, driver, reference, trip)
  id = vehicle.load_id
  for at, round in Round.all {
    invariant state.loads.row(id) is some(load)
      and (load.driver, load.reference, load.trip) == (driver, reference, trip)
    invariant vehicle.is_on(state, trip) and is_queue_for(state, trip.mealtime, stops, queue)
    invariant vehicle.load_id == id
    invariant follows_route_rules(old state, state, id, trip, Stops(limits), stops)
    invariant at == Round.all.size or spares_nothing(old state, state)
    invariant room_in(state, id) == 0 or every done: Round {
      if Int(done) < at { is_round_spent_for_stops(state, trip, done, stops) }
    }

    invariant room_in(state, id) < trip.capacity
      or (are_counts_kept(old state, state) and identical(stops, Stops(limits)))

    if vehicle.room(state) == 0 { break }
    load_round(edit state, edit vehicle, trip, round, queue, edit stops)
  }

  if vehicle.room(state) == trip.capacity { fail Rejection.nothing }
  vehicle.close(edit state)

  // The claims that speak of some set of stops are true of these.
  prove if room_in(state, id) > 0 { is_kitchen_spent_for_stops(state, trip, stops) }
  prove only_drops_at(old state, state, stops.shelters)
  prove are_leftovers(old state, state, trip, stops)
  id
}

// Loads from each of a round's batches, until the vehicle is full.
fn load_round(
  edit state: State,
  edit vehicle: Vehicle,
  trip: Trip,
  round: Round,
  queue: [Queued],
  edit stops: Stops,
) {
  spec id = old vehicle.load_id
  proved require vehicle.is_on(state, trip) and is_queue_for(state, trip.mealtime, stops, queue)
  proved require are_earlier_rounds_spent(state, trip, round, stops)
  claim vehicle.is_on(state, trip) and is_queue_for(state, trip.mealtime, stops, queue)
  claim vehicle.load_id == id and follows_route_rules(old state, state, id, trip, old stops, stops)
  claim round is :spare or spares_nothing(old state, state)

  // While there's room, nothing is left that a stop could have. If nothing is sent, no stop is
  // made.
  claim room_in(state, id) == 0
    or (is_round_spent_for_stops(state, trip, round, stops)
      and are_earlier_rounds_spent(state, trip, round, stops))
  claim room_in(state, id) < room_in(old state, id)
    or (are_counts_kept(old state, state) and identical(stops, old stops))

  sources = sources_of_round(state, trip, round)
  for at, source in sources {
    invariant is_queue_for(state, trip.mealtime, stops, queue)
    invariant follows_route_rules(old state, state, id, trip, old stops, stops)
    invariant round is :spare or spares_nothing(old state, state)
    invariant keeps_back_the_same(old state, state, round)
    invariant are_earlier_rounds_spent(state, trip, round, stops)
    invariant room_in(state, id) == 0
      or every done in sources[..at] { is_spent_for_stops(state, round, done.batch_id, stops) }
    invariant room_in(state, id) < room_in(old state, id)
      or (are_counts_kept(old state, state) and identical(stops, old stops))

    if vehicle.room(state) == 0 { break }
    if source.usable(state) <= 0 { continue }

    spec before = state
    spec earlier_stops = stops
    vehicle.promise_totals.leave_out(state, source.batch_id)
    route_batch.load_for_stops(edit state, edit vehicle, source, queue, edit stops)
    proof {
      shows_batches_stay_spent(before, state, id, trip, source, earlier_stops, stops)
      shows_are_leftovers(old state, before, state, id, trip, source, earlier_stops, stops)
      vehicle.promise_totals.stays_current(before, state, source.batch_id)
    }

    vehicle.promise_totals.put_back(state, source.batch_id)
  }
}

// Returns a round's batches in the order that a vehicle takes them. Unlike a LOAD, a route may get
// to the third round while dietary orders are waiting, so each batch then keeps some back.
fn sources_of_round(state: State, trip: Trip, round: Round) -> List<Source> {
  claim every source in result {
    source.round == round
      and is_in_round(state, trip, round, source.batch_id)
      and 0 <= source.kept_back == kept_back_in(state, round, source.batch_id)
  }

  claim every id: BatchId {
    if is_in_round(state, trip, round, id) { result.any(source => source.batch_id == id) }
  }

  batch_ids = plan.batches_of_round(state, trip, round)
  if round is not :spare or batch_ids.is_empty() {
    return batch_ids.map(batch_id => Source { round, batch_id, kept_back: 0 })
  }

  kept_back = reserves.kept_back(state, trip.mealtime, batch_ids)
  List.filled_by(batch_ids.size, i => Source {
    round,
    batch_id: batch_ids[i],
    kept_back: kept_back[i],
  })
}

// What's true of any part of a route's loading. It only sends food, and only to its stops, it makes
// no promise, and regular orders only get the special meals that are left over.
spec fn follows_route_rules(
  before: State,
  after: State,
  id: LoadId,
  trip: Trip,
  earlier_stops: Stops,
  stops: Stops,
) -> Bool {
  only_sends_food(before, after, id)
    and are_drops_booked(before, after)
    and stops.follows(earlier_stops)
    and only_drops_at(before, after, stops.shelters)
    and makes_no_promise(before, after)
    and are_leftovers(before, after, trip, stops)
}

spec fn are_earlier_rounds_spent(state: State, trip: Trip, round: Round, stops: Stops) -> Bool {
  every earlier: Round {
    if Int(earlier) < Int(round) { is_round_spent_for_stops(state, trip, earlier, stops) }
  }
}

spec fn spares_nothing(before: State, after: State) -> Bool {
  every id: DropId { spared_batch(before, after, id) is none }
}
