// Which batches a vehicle goes through, and in what order. It's the same for a LOAD and a route.
import ./diets { Diet }
import ./facts { is_in_round }
import ./loads { Trip }
import ./rejection { Rejection }
import ./rounds { Round }
import ./state { State }
import ./terms { BatchId }

// Returns a round's batches that have food. The plainest go first, which saves the others for those
// who can eat nothing else, and then the oldest.
pub fn batches_of_round(state: State, trip: Trip, round: Round) -> List<BatchId> {
  claim every id: BatchId { result.has(id) == is_in_round(state, trip, round, id) }

  var ranked = List<(Size, BatchId)>()
  key = (trip.kitchen, trip.mealtime.key())
  for row in state.batches.all_with_key(it => it.kitchen_and_mealtime, key) {
    invariant every id: BatchId {
      ranked.any(((_, done)) => done == id)
        == (is_in_round(state, trip, round, id) and not _rest.rows_left().has(id))
    }

    batch = row.value()
    if batch.ready > 0 and round.takes(batch.offer.diet) {
      ranked.push((batch.offer.diet.labels_met(), row.key()))
    }
  }

  ranked.sort()
  ranked.map(((_, id)) => id)
}

// A batch in one of its rounds. A special batch has two.
pub data Visit { round: Round, batch_id: BatchId }

pub fn all_visits(state: State, trip: Trip) -> List<Visit> {
  claim every visit in result { is_in_round(state, trip, visit.round, visit.batch_id) }
  claim has_every_visit(state, trip, result) and is_third_round_last(result)

  special = batches_of_round(state, trip, :dietary)
  regular = batches_of_round(state, trip, :regular)
  special.map(batch_id => Visit { round: :dietary, batch_id })
    + regular.map(batch_id => Visit { round: :regular, batch_id })
    + special.map(batch_id => Visit { round: :spare, batch_id })
}

pub spec fn has_every_visit(state: State, trip: Trip, visits: [Visit]) -> Bool {
  every round: Round {
    every batch_id: BatchId {
      if is_in_round(state, trip, round, batch_id) { visits.has(Visit { round, batch_id }) }
    }
  }
}

pub spec fn is_third_round_last(visits: [Visit]) -> Bool {
  every j in 0..visits.size {
    every i in 0..j { visits[i].round is not :spare or visits[j].round is :spare }
  }
}

// A driver may ask again and again for food that nobody can eat, while everyone else waits. So
// that's refused by the diets alone, before any batch is shared.
pub fn refuse_if_unwanted(state: State, visits: [Visit], diets: Set<Diet>) {
  if not visits.any(visit => is_wanted(state, visit.round, visit.batch_id, diets)) {
    fail Rejection.nothing
  }
}

// Whether a batch has food that suits one of these diets, in this round.
pub fn is_wanted(state: State, round: Round, batch_id: BatchId, diets: Set<Diet>) -> Bool {
  batch = state.batch(batch_id)
  batch.ready > 0 and diets.any(needed => round.serves(needed) and batch.offer.diet.suits(needed))
}
