// Filling a vehicle for a ROUTE, which only stops at a few shelters.
import ../books { are_drops_booked }
import ../facts {
  are_counts_kept, are_leftovers, dietary_need, has_nothing_for_stops, has_nothing_in_reach,
  is_admitted, is_all_owed_to_others, is_new_load, is_regular_food_taken, is_round_spent,
  is_route_step, is_special, is_spent_for_stops, is_step, keeps_to, kept_back_in,
  leaves_nothing_for_stops, makes_no_promise, only_drops_at, only_sends_food, only_spares_leftovers,
  promised_in, ready_in, room_in, sent_since, spared_batch, total_of, usable_in, wants_in,
}
import ../loads { StopLimits, Trip }
import ../plan { is_wanted }
import ../rejection { Rejection }
import ../rounds { Round }
import ../state { Promises, State }
import ../terms { BatchId, DropId, LoadId, Name, OrderId, Reference }
import ../vehicles { Vehicle }
import ./reach { Queued, is_queue_for }
import ./reserves
import ./route_batch { Source }
import ./stops { Stops }

// Fills a vehicle for a new ref. If it would be empty, the caller has to discard the draft.
// `drivers.issue_load` says what these claims mean to a driver.
pub fn fill_route(
  edit state: State,
  driver: Name,
  reference: Reference,
  trip: Trip,
  limits: StopLimits,
) -> LoadId {
  claim if succeeds {
    is_new_load(old state, state, result, driver, reference, trip)
  }

  claim if succeeds { only_sends_food(old state, state, result) }
  claim if succeeds { are_drops_booked(old state, state) }
  claim succeeds or fails Rejection.nothing
  claim if succeeds { keeps_to(old state, state, limits) }
  claim if succeeds { only_spares_leftovers(old state, state, trip) }
  claim makes_no_promise(old state, state)
  claim if succeeds and room_in(state, result) > 0 {
    leaves_nothing_for_stops(old state, state, trip, limits)
  }

  claim if fails { has_nothing_in_reach(old state, state, trip, limits) }

  var stops = Stops(limits)
  queue = reach.orders_in_reach(state, trip.mealtime, stops)
  diets = Set.of(queue.map(order => order.need.diet))
  prove every round: Round {
    every batch_id: BatchId {
      every order_id: OrderId {
        if is_step(state, trip, round, batch_id)
            and wants_in(state, round, batch_id, order_id)
            and is_admitted(state, stops, order_id) {
          queue.any(order => order.id == order_id) and is_wanted(state, round, batch_id, diets)
        }
      }
    }
  }

  plan.refuse_if_unwanted(state, plan.all_rounds(state, trip), diets)

  var vehicle = vehicles.open(edit state, driver, reference, trip)
  id = vehicle.load_id
  for at, round in Round.all {
    invariant state.loads.row(id) is some(load)
      and (load.driver, load.reference, load.trip) == (driver, reference, trip)
    invariant only_sends_food(old state, state, id) and are_drops_booked(old state, state)
    invariant stops.limits == limits and only_drops_at(old state, state, stops.shelters)
    invariant vehicle.load_id == id and vehicle.is_on(state, trip)
    invariant is_queue_for(state, trip.mealtime, stops, queue)
    invariant makes_no_promise(old state, state)
    invariant are_leftovers(old state, state, trip, stops)
    invariant at == Round.all.size or spares_nothing(old state, state)
    invariant room_in(state, id) == 0 or every done: Round {
      if Int(done) < at { is_round_spent(state, trip, done, stops) }
    }

    invariant room_in(state, id) < trip.capacity
      or (are_counts_kept(old state, state) and identical(stops, Stops(limits)))

    if vehicle.room(state) == 0 { break }
    load_round(edit state, edit vehicle, trip, round, queue, edit stops)
  }

  if vehicle.room(state) == trip.capacity { fail Rejection.nothing }
  vehicle.close(edit state)
  prove if room_in(state, id) > 0 { has_nothing_for_stops(state, trip, stops) }
  prove only_drops_at(old state, state, stops.shelters)
  prove are_leftovers(old state, state, trip, stops)
  id
}

// Loads from each of a round's batches, until the vehicle is full.
fn load_round(
  edit state: State,
  edit vehicle: Vehicle,
  trip: Trip,
  round: Round,
  queue: [Queued],
  edit stops: Stops,
) {
  spec id = old vehicle.load_id
  proved require vehicle.is_on(state, trip)
  proved require is_queue_for(state, trip.mealtime, stops, queue)
  proved require are_earlier_rounds_spent(state, trip, round, stops)
  claim room_in(state, id) == 0
    or (is_round_spent(state, trip, round, stops)
      and are_earlier_rounds_spent(state, trip, round, stops))
  claim room_in(state, id) < room_in(old state, id)
    or (are_counts_kept(old state, state) and identical(stops, old stops))
  claim vehicle.load_id == id and vehicle.is_on(state, trip)
  claim is_queue_for(state, trip.mealtime, stops, queue)
  claim only_sends_food(old state, state, id) and are_drops_booked(old state, state)
  claim stops.follows(old stops) and only_drops_at(old state, state, stops.shelters)
  claim makes_no_promise(old state, state)
  claim are_leftovers(old state, state, trip, stops)
  claim round is :spare or spares_nothing(old state, state)

  batches = batches_with_reserves(state, trip, round)
  for at, (batch_id, kept_back) in batches {
    invariant every other: BatchId {
      kept_back_in(state, round, other) == kept_back_in(old state, round, other)
    }

    invariant are_earlier_rounds_spent(state, trip, round, stops)
    invariant room_in(state, id) == 0
      or every done in batches[..at] { is_spent_for_stops(state, round, done.0, stops) }
    invariant room_in(state, id) < room_in(old state, id)
      or (are_counts_kept(old state, state) and identical(stops, old stops))
    invariant is_queue_for(state, trip.mealtime, stops, queue)
    invariant only_sends_food(old state, state, id) and are_drops_booked(old state, state)
    invariant stops.follows(old stops) and only_drops_at(old state, state, stops.shelters)
    invariant are_leftovers(old state, state, trip, stops)
    invariant round is :spare or spares_nothing(old state, state)

    if vehicle.room(state) == 0 { break }
    if state.batch(batch_id).ready <= kept_back { continue }
    vehicle.promised.subtract(state, batch_id)  // That leaves what the other batches have promised.
    prove is_step(old state, trip, round, batch_id)
    prove is_route_step(state, trip, round, batch_id)
    prove if round is :spare { is_unwanted_by_stops(state, batch_id, stops) } by {
      leftovers_are_unwanted(state, batch_id, stops)
    }

    prove every order: OrderId {
      if round is :spare
          and wants_in(state, round, batch_id, order)
          and is_admitted(state, stops, order) {
        is_regular_food_taken(state, trip, stops)
      }
    } by {
      regular_food_comes_first(state, trip, batch_id, stops, order)
    }

    spec earlier = state
    spec earlier_stops = stops
    source = Source { round, batch_id, kept_back }
    route_batch.load_for_stops(edit state, edit vehicle, source, queue, edit stops)
    prove every r: Round {
      every other: BatchId {
        if is_step(state, trip, r, other) { is_step(earlier, trip, r, other) }
      }
    }

    prove if round is :spare { is_spent_for_stops(state, :dietary, batch_id, stops) }
    prove every r: Round {
      every other: BatchId {
        if other != batch_id
            and (r == round or r is not :spare)
            and is_spent_for_stops(earlier, r, other, earlier_stops) {
          is_spent_for_stops(state, r, other, stops)
        }
      }
    } by {
      stays_spent(earlier, state, id, earlier_stops, stops, r, other)
    }

    prove if round is :spare and is_regular_food_taken(earlier, trip, earlier_stops) {
      is_regular_food_taken(state, trip, stops)
    } by {
      stays_taken(earlier, state, id, earlier_stops, stops, trip, batch_id)
    }

    prove usable_in(state, round, batch_id) >= 0
    proof vehicle.promised.stays_current(earlier, state, batch_id)
    vehicle.promised.add(state, batch_id)
  }
}

spec fn are_earlier_rounds_spent(state: State, trip: Trip, round: Round, stops: Stops) -> Bool {
  every earlier: Round {
    if Int(earlier) < Int(round) { is_round_spent(state, trip, earlier, stops) }
  }
}

spec fn spares_nothing(before: State, after: State) -> Bool {
  every id: DropId { spared_batch(before, after, id) is none }
}

spec fn is_unwanted_by_stops(state: State, batch_id: BatchId, stops: Stops) -> Bool {
  every id: OrderId {
    not (wants_in(state, :dietary, batch_id, id) and is_admitted(state, stops, id))
  }
}

// A batch that has more than it keeps back has filled the stops' dietary orders.
proof fn leftovers_are_unwanted(state: State, batch_id: BatchId, stops: Stops) {
  require 0 <= dietary_need(state, batch_id) < ready_in(state, batch_id)
  require is_spent_for_stops(state, :dietary, batch_id, stops)
  claim is_unwanted_by_stops(state, batch_id, stops)

  prove every promises: Promises {
    if is_all_owed_to_others(state, :dietary, batch_id, stops, promises) {
      total_of(promises) <= dietary_need(state, batch_id)
    }
  } by {
    reserves.covers_promises(state, batch_id, promises)
  }
}

// A regular order that's still waiting after the second round could have had any free regular food.
proof fn regular_food_comes_first(
  state: State,
  trip: Trip,
  batch_id: BatchId,
  stops: Stops,
  order: OrderId,
) {
  require is_round_spent(state, trip, :regular, stops) and is_step(state, trip, :spare, batch_id)
  require wants_in(state, :spare, batch_id, order) and is_admitted(state, stops, order)
  claim is_regular_food_taken(state, trip, stops)
}

// Loading special meals for the stops leaves the regular food as it was.
proof fn stays_taken(
  before: State,
  after: State,
  id: LoadId,
  earlier_stops: Stops,
  stops: Stops,
  trip: Trip,
  batch_id: BatchId,
) {
  require only_sends_food(before, after, id) and stops.follows(earlier_stops)
  require every order: OrderId {
    is_admitted(before, earlier_stops, order) or sent_since(before, after, order) == 0
  }

  require is_special(before, batch_id) and after.batches.differs_only_at(before.batches, batch_id)
  require after.promises.differs_only_at(before.promises, batch_id)
  require is_regular_food_taken(before, trip, earlier_stops)
  claim is_regular_food_taken(after, trip, stops)

  prove every other: BatchId {
    every promises: Promises {
      if other != batch_id
          and is_all_owed_to_others(before, :regular, other, earlier_stops, promises) {
        is_all_owed_to_others(after, :regular, other, stops, promises)
      }
    }
  }
}

// Loading from one batch doesn't give the stops anything in another.
proof fn stays_spent(
  before: State,
  after: State,
  id: LoadId,
  earlier_stops: Stops,
  stops: Stops,
  round: Round,
  batch_id: BatchId,
) {
  require only_sends_food(before, after, id) and stops.follows(earlier_stops)
  require every order: OrderId {
    is_admitted(before, earlier_stops, order) or sent_since(before, after, order) == 0
  }

  require after.batches.row(batch_id) == before.batches.row(batch_id)
  require every order: OrderId {
    promised_in(after, batch_id, order) == promised_in(before, batch_id, order)
  }

  require kept_back_in(after, round, batch_id) == kept_back_in(before, round, batch_id)
  require is_spent_for_stops(before, round, batch_id, earlier_stops)
  claim is_spent_for_stops(after, round, batch_id, stops)

  prove every promises: Promises {
    if is_all_owed_to_others(before, round, batch_id, earlier_stops, promises) {
      is_all_owed_to_others(after, round, batch_id, stops, promises)
    }
  }
}

// Returns a round's batches in the order that a vehicle takes them, each with what it keeps back.
// Unlike a LOAD, a route may get to the third round while dietary orders are waiting.
fn batches_with_reserves(state: State, trip: Trip, round: Round) -> List<(BatchId, Int)> {
  claim every (id, kept_back) in result {
    is_step(state, trip, round, id) and 0 <= kept_back == kept_back_in(state, round, id)
  }

  claim every id: BatchId {
    if is_step(state, trip, round, id) { result.any(batch => batch.0 == id) }
  }

  batch_ids = plan.batches_of_round(state, trip, round)
  if round is not :spare or batch_ids.is_empty() { return batch_ids.map(id => (id, 0)) }
  kept_back = reserves.kept_back(state, trip.mealtime, batch_ids)
  List.filled_by(batch_ids.size, i => (batch_ids[i], kept_back[i]))
}
