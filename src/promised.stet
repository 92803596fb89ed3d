// What each order has been promised, over all of a mealtime's batches. A load adds this up once and
// then keeps it current, since doing that again for each of 100 batches could take too long.
import ./state { State }
import ./terms { BatchId, Mealtime, OrderId }

pub type Promised { portions: Map<OrderId, Int> = Map() }

pub fn Promised.new(state: State, mealtime: Mealtime) -> Promised {
  var promised = Promised {}
  for batch_id in state.batches.all_with_key(it => it.ready_for, mealtime.word()).keys() {
    promised.add(state, batch_id)
  }

  promised
}

pub fn Promised.to(self, id: OrderId) -> Size { Size(@portions.get(id) else 0) }

pub fn Promised.add(edit self, state: State, batch_id: BatchId) { @count(state, batch_id, 1) }
pub fn Promised.subtract(edit self, state: State, batch_id: BatchId) { @count(state, batch_id, -1) }

// If a batch has less ready than it has promised, each promise counts in proportion, rounded down.
fn Promised.count(edit self, state: State, batch_id: BatchId, sign: Int) {
  promises = state.promises.get(batch_id) else return
  ready = state.batch(batch_id).ready
  total = promises.values().sum(portions => Int(portions))
  for id, portions in promises {
    counted = if ready < total { portions * ready / total } else { portions }
    @portions.get_or_insert(id, 0) += sign * counted
  }
}
