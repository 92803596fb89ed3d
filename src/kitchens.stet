// What a kitchen can do.
import ./batches { Batch, Offer }
import ./quotas
import ./rejection { Rejection }
import ./state { State }
import ./terms { BatchId, Count, Name, Reference }

// Records a batch that's ready to be picked up. A repeat gets the id of the first.
pub fn call_in(edit state: State, kitchen: Name, reference: Reference, offer: Offer) -> BatchId {
  claim if succeeds {
    state.batches.row(result) is some(batch)
      and (batch.kitchen, batch.reference, batch.offer) == (kitchen, reference, offer)
  }

  claim if succeeds { state.batches.differs_only_at(old state.batches, result) }

  // A ref that the kitchen has used changes nothing, and is accepted just if the details match.
  claim every id: BatchId {
    if (old state).batches.row(id) is some(was)
        and was.kitchen == kitchen
        and was.reference == reference {
      identical(state, old state)
        and if was.offer == offer { succeeds and result == id } else { fails Rejection.conflict }
    }
  }

  // A new ref is accepted within the quotas, and all of its portions are ready.
  spec called_in = old state.batches
  claim if called_in.rows_with(it => it.reference, (kitchen, reference)).is_empty() {
    succeeds
        == (called_in.rows_with(it => it.kitchen, kitchen).size() < 100_000
          and called_in
              .rows_with(it => it.kitchen_and_mealtime, (kitchen, offer.mealtime.key()))
              .size()
            < 100)
      and if succeeds { state.batches.row(result)?.ready == offer.portions }
  }

  if state.batches.find(it => it.reference, (kitchen, reference)) is some((id, earlier)) {
    if earlier.offer != offer { fail Rejection.conflict }
    return id
  }

  quotas.check_total(state.batches.count_by(it => it.kitchen, kitchen))
  quotas.check_mealtime(
    state.batches.count_by(it => it.kitchen_and_mealtime, (kitchen, offer.mealtime.key()))
  )

  id = BatchId(state.batches.size() + 1)
  state.batches.insert(id, Batch(kitchen, reference, offer))
  id
}

// Returns the batch as it now stands.
pub fn discard(edit state: State, kitchen: Name, id: BatchId, total: Count) -> Batch {
  claim if succeeds {
    (old state).batches.row(id) is some(was) and was.kitchen == kitchen
  }

  claim state.batches.differs_only_at(old state.batches, id)

  // Its kitchen can discard any of what's ready, and exactly that much is discarded.
  claim if (old state).batches.row(id) is some(was) and was.kitchen == kitchen {
    succeeds == (was.discarded <= total <= was.discarded + was.ready)
  }

  claim if succeeds {
    state.batches.row(id) == some(result) and result.discarded == total
  }

  var batch = state.batches.get(id) else fail Rejection.missing
  if batch.kitchen != kitchen { fail Rejection.missing }
  batch.discard_up_to(total)
  state.batches.put(id, batch)
  batch
}
