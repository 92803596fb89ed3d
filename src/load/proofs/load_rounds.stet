// The lemmas for the claims of `fill_load`. None of this runs.
part of load_rounds

// The diets that are waiting tell whether a batch is spent, with no further pass over the queue.
proof fn shows_wanted_is_not_spent(state: State, trip: Trip, diets: Set<Diet>) {
  require every id: OrderId {
    if awaited_diet(state, id, trip.mealtime) is some(diet) { diets.has(diet) }
  }

  require every diet in diets {
    any id: OrderId { awaited_diet(state, id, trip.mealtime) == some(diet) }
  }

  claim every round: Round {
    every batch_id: BatchId {
      if is_for_trip(state, batch_id, trip) {
        is_wanted(state, round, batch_id, diets) == not is_spent_in(state, round, batch_id)
      }
    }
  }
}

// Every order that a batch suits is in one of that batch's rounds.
proof fn shows_kitchen_is_spent(state: State, trip: Trip, visits: [Visit]) {
  require has_every_visit(state, trip, visits)
  claim if every visit in visits { is_spent_in(state, visit.round, visit.batch_id) } {
    is_kitchen_spent(state, trip)
  }
}

// A vehicle that still has room in the third round has used up the first two. Any regular food that
// was left would suit a regular order, so if one is waiting, there's none.
proof fn shows_last_resort(
  start: State,
  state: State,
  id: LoadId,
  trip: Trip,
  visits: [Visit],
  at: Int,
) {
  require only_sends_food(start, state, id)
  require has_every_visit(start, trip, visits) and is_third_round_last(visits)
  require 0 <= at < visits.size and visits[at].round is :spare
  require is_in_round(start, trip, :spare, visits[at].batch_id)
  require every done in visits[..at] { is_spent_in(state, done.round, done.batch_id) }
  claim is_spent_in(state, :spare, visits[at].batch_id)
    or is_last_resort(state, visits[at].batch_id, trip)
}
