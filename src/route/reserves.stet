// What a route keeps back from each batch in its third round, for the dietary orders that it suits.
import ../diets { Diet }
import ../facts { are_distinct, is_cooked_for, is_dietary, only_sends_food, sent_since, wants_in }
import ../state { Promises, State }
import ../sums
import ../terms { BatchId, LoadId, Mealtime, OrderId }
import ./route_facts { dietary_need, needed_of, order_ids, owed_in, total_of }

// Returns how many portions each of these batches keeps back. The queue is added up by diet first,
// since a pass over it for each of 100 batches would hold everyone up.
pub fn kept_back(state: State, mealtime: Mealtime, batch_ids: [BatchId]) -> List<Int> {
  proved require every id in batch_ids { is_cooked_for(state, id, mealtime) }
  claim result.size == batch_ids.size
  claim every i, id in batch_ids { result[i] == dietary_need(state, id) }

  ids = state.orders.all_with_key(it => it.waiting_by_kind, (mealtime.key(), true)).keys()
  totals = waiting_by_diet(state, mealtime, ids).entry_list()
  prove every batch_id in batch_ids {
    ids.sum(id => needed_of(state, batch_id, id)) == dietary_need(state, batch_id)
  } by {
    queue_has_the_need(state, batch_id, ids)
  }

  batch_ids.map(id => {
    offered = state.batch(id).offer.diet
    totals.sum(total => if offered.suits(total.key) { total.value } else { 0 })
  })
}

fn waiting_by_diet(state: State, mealtime: Mealtime, ids: [OrderId]) -> Map<Diet, Int> {
  proved require every id in ids {
    is_dietary(state, id) and state.orders.row(id)?.need.mealtime == mealtime
  }

  claim every batch_id: BatchId {
    if state.batches.row(batch_id) is some(batch) and batch.offer.mealtime == mealtime {
      total_suited(result.entry_list(), batch.offer.diet)
        == ids.sum(id => needed_of(state, batch_id, id))
    }
  }

  var totals = Map<Diet, Int>()
  for at, id in ids {
    invariant every batch_id: BatchId {
      if state.batches.row(batch_id) is some(batch) and batch.offer.mealtime == mealtime {
        total_suited(totals.entry_list(), batch.offer.diet)
          == ids[..at].sum(done => needed_of(state, batch_id, done))
      }
    }

    order = state.order(id)
    totals.get_or_insert(order.need.diet, 0) += order.waiting
  }

  totals
}

spec fn total_suited(totals: [MapEntry<Diet, Int>], offered: Diet) -> Int {
  totals.sum(total => if offered.suits(total.key) { total.value } else { 0 })
}

proof fn queue_has_the_need(state: State, batch_id: BatchId, ids: [OrderId]) {
  require are_distinct(ids)
  require every id: OrderId {
    if wants_in(state, :dietary, batch_id, id) { ids.has(id) }
  }

  claim ids.sum(id => needed_of(state, batch_id, id)) == dietary_need(state, batch_id)

  sums.same_terms(ids, order_ids(state), id => needed_of(state, batch_id, id))
}

// Food for regular orders doesn't change what any batch keeps back.
pub proof fn need_stays(before: State, after: State, load_id: LoadId, batch_id: BatchId) {
  require only_sends_food(before, after, load_id)
  require every id: OrderId {
    not is_dietary(before, id) or sent_since(before, after, id) == 0
  }

  claim dietary_need(after, batch_id) == dietary_need(before, batch_id)

  prove every id: OrderId {
    needed_of(after, batch_id, id) == needed_of(before, batch_id, id)
  }

  queue_has_the_need(before, batch_id, order_ids(after))
}

// What a batch keeps back covers all that it owes to dietary orders.
pub proof fn covers_promises(state: State, batch_id: BatchId, promises: Promises) {
  require every id: OrderId {
    (promises.get(id) else 0) == owed_in(state, :dietary, batch_id, id)
  }

  claim total_of(promises) <= dietary_need(state, batch_id)

  sum_le(promises.keys(), id => promises.get(id) else 0, id => needed_of(state, batch_id, id))
  sums.fewer_terms(promises.keys(), order_ids(state), id => needed_of(state, batch_id, id))
}
