// What each order has been promised, over all of a mealtime's batches. A load adds this up once and
// then keeps it current, since doing that again for each of 100 batches could take too long.
import ./facts { are_distinct, is_cooked_for, promised_in, ready_in }
import ./state { State }
import ./terms { BatchId, Mealtime, OrderId }

pub type PromiseTotals {
  pub readonly mealtime: Mealtime,
  batch_ids: List<BatchId>,
  portions: Map<OrderId, Int> = Map(),
}

// What a batch's promise counts for when another is shared. If it has less ready than it has
// promised, that's in proportion, rounded down.
spec fn counted(state: State, batch_id: BatchId, id: OrderId) -> Int {
  opaque
  promises = state.promises.row(batch_id) else return 0
  total = promises.values().sum(portions => Int(portions))
  ready = ready_in(state, batch_id)
  promise = promised_in(state, batch_id, id)
  if ready < total { promise * ready / total } else { promise }
}

// Whether each of the mealtime's batches that has food is counted just once, apart from `left_out`.
pub spec fn PromiseTotals.is_current(self, state: State, left_out: BatchId?) -> Bool {
  opaque
  @has_each_batch(state) and every id: OrderId {
    (@portions.get(id) else 0)
      == sum_over(state, @batch_ids, id)
        - (if left_out is some(out) { counted(state, out, id) } else { 0 })
  }
}

spec fn sum_over(state: State, batch_ids: [BatchId], id: OrderId) -> Int {
  batch_ids.sum(batch_id => counted(state, batch_id, id))
}

spec fn PromiseTotals.has_each_batch(self, state: State) -> Bool {
  (every id in @batch_ids { is_cooked_for(state, id, @mealtime) })
    and (every id: BatchId {
      if is_cooked_for(state, id, @mealtime) and ready_in(state, id) > 0 { @batch_ids.has(id) }
    })
    and are_distinct(@batch_ids)
}

pub fn PromiseTotals.new(state: State, mealtime: Mealtime) -> PromiseTotals {
  claim result.mealtime == mealtime and result.is_current(state, none)

  batch_ids = batches_with_food(state, mealtime)
  var portions = Map<OrderId, Int>()
  for at, batch_id in batch_ids {
    invariant every id: OrderId {
      (portions.get(id) else 0) == sum_over(state, batch_ids[..at], id)
    }

    count(edit portions, state, batch_id, 1)
  }

  PromiseTotals { mealtime, batch_ids, portions }
}

pub fn batches_with_food(state: State, mealtime: Mealtime) -> List<BatchId> {
  claim every id: BatchId {
    result.has(id) == (is_cooked_for(state, id, mealtime) and ready_in(state, id) > 0)
  }

  claim are_distinct(result)

  var ids = List<BatchId>()
  for row in state.batches.all_with_key(it => it.ready_for, mealtime.key()) {
    invariant every id: BatchId {
      ids.has(id)
        == (is_cooked_for(state, id, mealtime)
          and ready_in(state, id) > 0
          and not _rest.rows_left().has(id))
    }

    ids.push(row.key())
  }

  ids
}

pub fn PromiseTotals.to(self, id: OrderId) -> Size {
  claim result == (@portions.get(id) else 0)

  Size(@portions.get(id) else 0)
}

// Takes out a batch's promises, before it's shared.
pub fn PromiseTotals.leave_out(edit self, state: State, batch_id: BatchId) {
  proved require @is_current(state, none)
  claim @mealtime == old @mealtime and @is_current(state, batch_id)

  count(edit @portions, state, batch_id, -1)
}

// Adds them again, as they now stand.
pub fn PromiseTotals.put_back(edit self, state: State, batch_id: BatchId) {
  proved require @is_current(state, batch_id)
  claim @mealtime == old @mealtime and @is_current(state, none)

  count(edit @portions, state, batch_id, 1)
}

fn count(edit sums: Map<OrderId, Int>, state: State, batch_id: BatchId, sign: Int) {
  proved require sign == 1 or sign == -1
  claim every id: OrderId {
    (sums.get(id) else 0) == ((old sums).get(id) else 0) + sign * counted(state, batch_id, id)
  }

  promises = state.promises.get(batch_id) else return
  ready = state.batch(batch_id).ready
  total = promises.values().sum(portions => Int(portions))
  for id, portions in promises {
    invariant every other: OrderId {
      (sums.get(other) else 0)
        == ((old sums).get(other) else 0)
          + if _rest.has(other) { 0 } else { sign * counted(state, batch_id, other) }
    }

    part = if ready < total { portions * ready / total } else { portions }
    sums[id] = (sums.get(id) else 0) + sign * part
  }
}

// Loading from the batch that's left out doesn't change what the others have promised.
pub proof fn PromiseTotals.stays_current(self, before: State, after: State, batch_id: BatchId) {
  require @is_current(before, batch_id)
  require after.promises.differs_only_at(before.promises, batch_id)
  require after.batches.differs_only_at(before.batches, batch_id)
  require is_cooked_for(before, batch_id, @mealtime) and is_cooked_for(after, batch_id, @mealtime)
  require ready_in(after, batch_id) <= ready_in(before, batch_id)
  claim @is_current(after, batch_id)

  prove @has_each_batch(after)

  prove every id: OrderId {
    sum_over(after, @batch_ids, id) - counted(after, batch_id, id)
      == sum_over(before, @batch_ids, id) - counted(before, batch_id, id)
  } by {
    one_term_changes(before, after, @batch_ids, batch_id, id)
  }
}

proof fn one_term_changes(
  before: State,
  after: State,
  batch_ids: [BatchId],
  changed: BatchId,
  id: OrderId,
) {
  require are_distinct(batch_ids)

  require every other in batch_ids {
    other == changed or counted(after, other, id) == counted(before, other, id)
  }

  claim sum_over(after, batch_ids, id) - sum_over(before, batch_ids, id)
    == if batch_ids.has(changed) {
      counted(after, changed, id) - counted(before, changed, id)
    } else {
      0
    }

  if batch_ids.size > 0 {
    one_term_changes(before, after, batch_ids[..batch_ids.size - 1], changed, id)
  }
}
