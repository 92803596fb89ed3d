// The lemmas for the claims of `fill_route` and `load_round`. None of this runs.
part of route_rounds

// If no diet in the queue wants a batch, the kitchen has nothing for any shelter in reach.
proof fn shows_refusal_is_right(
  state: State,
  trip: Trip,
  stops: Stops,
  queue: [Queued],
  diets: Set<Diet>,
) {
  require is_queue_for(state, trip.mealtime, stops, queue)
  require every order in queue { diets.has(order.need.diet) }
  claim every round: Round {
    every batch_id: BatchId {
      if is_in_round(state, trip, round, batch_id)
          and not is_wanted(state, round, batch_id, diets) {
        is_spent_for_stops(state, round, batch_id, stops)
      }
    }
  }
}

// What the next two lemmas need to know of one call of `load_for_stops`.
spec fn is_visit(
  before: State,
  after: State,
  id: LoadId,
  trip: Trip,
  source: Source,
  earlier_stops: Stops,
  stops: Stops,
) -> Bool {
  Source { round, batch_id, .. } = source
  is_usable_in_round(before, trip, round, batch_id)
    and kept_back_in(before, round, batch_id) >= 0
    and are_earlier_rounds_spent(before, trip, round, earlier_stops)
    and loads_from_batch(before, after, id, round, batch_id)
    and stops.follows(earlier_stops)
    and only_drops_at(before, after, stops.shelters)
    and only_sends_to_stops(before, after, round, batch_id, stops)
    and keeps_back_the_same(before, after, round)
    and can_keep_promises(after, round, batch_id)
}

// A batch that had nothing more for the stops still has nothing, once another has been loaded from.
proof fn shows_batches_stay_spent(
  before: State,
  after: State,
  id: LoadId,
  trip: Trip,
  source: Source,
  earlier_stops: Stops,
  stops: Stops,
) {
  spec round = source.round
  spec batch_id = source.batch_id

  require is_visit(before, after, id, trip, source, earlier_stops, stops)

  claim are_earlier_rounds_spent(after, trip, round, stops)
  claim every other: BatchId {
    if other != batch_id and is_spent_for_stops(before, round, other, earlier_stops) {
      is_spent_for_stops(after, round, other, stops)
    }
  }

  prove every any_round: Round {
    every other: BatchId {
      if is_in_round(after, trip, any_round, other) { is_in_round(before, trip, any_round, other) }
    }
  }

  // The third round comes back to a batch of the first.
  if round is :spare {
    leftovers_are_unwanted(before, batch_id, earlier_stops)
    prove is_spent_for_stops(after, :dietary, batch_id, stops)
  }

  prove every any_round: Round {
    every other: BatchId {
      if other != batch_id
          and (any_round == round or any_round is not :spare)
          and is_spent_for_stops(before, any_round, other, earlier_stops) {
        is_spent_for_stops(after, any_round, other, stops)
      }
    }
  } by {
    stays_spent(before, after, id, earlier_stops, stops, any_round, other)
  }
}

// Special meals only go to a regular order in the third round, and then only what's left over.
proof fn shows_are_leftovers(
  start: State,
  before: State,
  after: State,
  id: LoadId,
  trip: Trip,
  source: Source,
  earlier_stops: Stops,
  stops: Stops,
) {
  spec round = source.round
  spec batch_id = source.batch_id

  require is_visit(before, after, id, trip, source, earlier_stops, stops)
  require are_leftovers(start, before, trip, earlier_stops)
  require round is :spare or spares_nothing(start, before)

  claim are_leftovers(start, after, trip, stops)
  claim round is :spare or spares_nothing(start, after)

  if round is not :spare { return }

  // A regular order that's still waiting after the second round could have had any free regular
  // food.
  prove every order: OrderId {
    if wants_in(before, round, batch_id, order) and is_admitted(before, earlier_stops, order) {
      is_regular_food_taken(before, trip, earlier_stops)
    }
  }

  if is_regular_food_taken(before, trip, earlier_stops) {
    stays_taken(before, after, id, earlier_stops, stops, trip, batch_id)
  }

  prove usable_in(after, round, batch_id) >= 0
}

spec fn is_unwanted_by_stops(state: State, batch_id: BatchId, stops: Stops) -> Bool {
  every id: OrderId {
    not (wants_in(state, :dietary, batch_id, id) and is_admitted(state, stops, id))
  }
}

// A batch that has more than it keeps back has filled the stops' dietary orders.
proof fn leftovers_are_unwanted(state: State, batch_id: BatchId, stops: Stops) {
  require 0 <= dietary_need(state, batch_id) < ready_in(state, batch_id)
  require is_spent_for_stops(state, :dietary, batch_id, stops)
  claim is_unwanted_by_stops(state, batch_id, stops)

  prove every promises: Promises {
    if is_all_owed_to_others(state, :dietary, batch_id, stops, promises) {
      total_of(promises) <= dietary_need(state, batch_id)
    }
  } by {
    reserves.covers_promises(state, batch_id, promises)
  }
}

// Loading special meals for the stops leaves the regular food as it was.
proof fn stays_taken(
  before: State,
  after: State,
  id: LoadId,
  earlier_stops: Stops,
  stops: Stops,
  trip: Trip,
  batch_id: BatchId,
) {
  require only_sends_food(before, after, id) and stops.follows(earlier_stops)
  require every order: OrderId {
    is_admitted(before, earlier_stops, order) or sent_since(before, after, order) == 0
  }

  require is_special(before, batch_id) and after.batches.differs_only_at(before.batches, batch_id)
  require after.promises.differs_only_at(before.promises, batch_id)
  require is_regular_food_taken(before, trip, earlier_stops)
  claim is_regular_food_taken(after, trip, stops)

  prove every other: BatchId {
    every promises: Promises {
      if other != batch_id
          and is_all_owed_to_others(before, :regular, other, earlier_stops, promises) {
        is_all_owed_to_others(after, :regular, other, stops, promises)
      }
    }
  }
}

// Loading from one batch doesn't give the stops anything in another.
proof fn stays_spent(
  before: State,
  after: State,
  id: LoadId,
  earlier_stops: Stops,
  stops: Stops,
  round: Round,
  batch_id: BatchId,
) {
  require only_sends_food(before, after, id) and stops.follows(earlier_stops)
  require every order: OrderId {
    is_admitted(before, earlier_stops, order) or sent_since(before, after, order) == 0
  }

  require after.batches.row(batch_id) == before.batches.row(batch_id)
  require every order: OrderId {
    promised_in(after, batch_id, order) == promised_in(before, batch_id, order)
  }

  require kept_back_in(after, round, batch_id) == kept_back_in(before, round, batch_id)
  require is_spent_for_stops(before, round, batch_id, earlier_stops)
  claim is_spent_for_stops(after, round, batch_id, stops)

  prove every promises: Promises {
    if is_all_owed_to_others(before, round, batch_id, earlier_stops, promises) {
      is_all_owed_to_others(after, round, batch_id, stops, promises)
    }
  }
}
