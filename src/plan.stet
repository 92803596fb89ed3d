// Which batches a vehicle goes through, and in what order. It's the same for a LOAD and a route.
import ./diets { Diet }
import ./facts { is_step }
import ./loads { Trip }
import ./rejection { Rejection }
import ./rounds { Round }
import ./state { State }
import ./terms { BatchId }

// Returns a round's batches that have food. The plainest go first, which saves the others for those
// who can eat nothing else, and then the oldest.
pub fn batches_of_round(state: State, trip: Trip, round: Round) -> List<BatchId> {
  claim every id: BatchId { result.has(id) == is_step(state, trip, round, id) }

  var ranked = List<(Size, BatchId)>()
  key = (trip.kitchen, trip.mealtime.word())
  for row in state.batches.all_with_key(it => it.kitchen_and_mealtime, key) {
    invariant every id: BatchId {
      ranked.any(((_, done)) => done == id)
        == (is_step(state, trip, round, id) and not _rest.rows_left().has(id))
    }

    // The index goes by a mealtime's word, and a proof doesn't know that no two have the same one.
    batch = row.value()
    if batch.offer.mealtime != trip.mealtime { continue }
    if batch.ready > 0 and round.takes(batch.offer.diet) {
      ranked.push((batch.offer.diet.labels_met(), row.key()))
    }
  }

  ranked.sort()
  ranked.map(((_, id)) => id)
}

// Returns the batches of all three rounds, each with its round.
pub fn all_rounds(state: State, trip: Trip) -> List<(Round, BatchId)> {
  claim every (round, id) in result { is_step(state, trip, round, id) }
  claim every round: Round {
    every id: BatchId {
      if is_step(state, trip, round, id) { result.has((round, id)) }
    }
  }

  // The third round comes last.
  claim every j in 0..result.size {
    every i in 0..j { result[i].0 is not :spare or result[j].0 is :spare }
  }

  special = batches_of_round(state, trip, :dietary)
  regular = batches_of_round(state, trip, :regular)
  special.map(id => (Round.dietary, id))
    + regular.map(id => (Round.regular, id))
    + special.map(id => (Round.spare, id))
}

// A driver may ask again and again for food that nobody can eat, while everyone else waits. So
// that's refused by the diets alone, before any batch is shared.
pub fn refuse_if_unwanted(state: State, batches: [(Round, BatchId)], diets: Set<Diet>) {
  if not batches.any(((round, id)) => is_wanted(state, round, id, diets)) { fail Rejection.nothing }
}

// Whether a batch has food that suits one of these diets, in this round.
pub fn is_wanted(state: State, round: Round, batch_id: BatchId, diets: Set<Diet>) -> Bool {
  batch = state.batch(batch_id)
  batch.ready > 0 and diets.any(needed => round.serves(needed) and batch.offer.diet.suits(needed))
}
