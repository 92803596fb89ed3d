// The order in which a vehicle takes a batch's shares.
import ./facts { is_further_behind, waiting_in }
import ./state { State }
import ./terms { Count, OrderId, Portions }

// An order's share, and how much of its need it has been sent so far.
data Turn { order: OrderId, share: Count, sent: Count, needed: Portions }

// Puts first the order that has been sent the smallest part of its need, and on a tie the oldest.
// Empty shares are left out, since a small batch may have one for most of a long queue.
pub fn in_loading_order(state: State, shares: [(OrderId, Count)]) -> List<(OrderId, Count)> {
  proved require every share in shares { waiting_in(state, share.0) > 0 }
  proved require every j in 0..shares.size {
    every i in 0..j { shares[i].0 != shares[j].0 }
  }

  claim every j in 0..result.size {
    every i in 0..j {
      result[i].0 != result[j].0 and not is_further_behind(state, result[j].0, result[i].0)
    }
  }

  // No share is lost or changed.
  claim every share in result { shares.has(share) and share.1 > 0 }
  claim every share in shares { share.1 == 0 or result.has(share) }
  claim result.sum(share => share.1) == shares.sum(share => share.1)

  var turns = List<Turn>()
  for at, (id, share) in shares {
    invariant every turn in turns {
      is_true_of(state, turn) and turn.share > 0 and shares[..at].has((turn.order, turn.share))
    }

    invariant every j in 0..turns.size {
      every i in 0..j { turns[i].order != turns[j].order }
    }

    invariant every done in shares[..at] {
      done.1 == 0 or turns.any(turn => (turn.order, turn.share) == done)
    }

    invariant turns.sum(turn => turn.share) == shares[..at].sum(done => done.1)

    if share == 0 { continue }
    order = state.order(id)
    sent = order.traveling + order.delivered
    turns.push(Turn { order: id, share, sent, needed: order.need.portions - order.canceled })
  }

  turns.sort_with((a, b) => a.is_before(b))
  prove every turn in turns { is_true_of(state, turn) }
  prove every j in 0..turns.size {
    every i in 0..j { not turns[j].is_before(turns[i]) }
  }

  prove every j in 0..turns.size {
    every i in 0..j { not is_further_behind(state, turns[j].order, turns[i].order) }
  }

  turns.map(turn => (turn.order, turn.share))
}

spec fn is_true_of(state: State, turn: Turn) -> Bool {
  state.orders.row(turn.order) is some(order)
    and turn.sent == order.traveling + order.delivered
    and turn.needed == order.need.portions - order.canceled
}

// The fractions are cross-multiplied, so that they're compared exactly.
fn Turn.is_before(self, other: Turn) -> Bool {
  (@sent * other.needed, @order) < (other.sent * @needed, other.order)
}
