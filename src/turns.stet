// The order in which a vehicle takes a batch's shares.
import ./facts { has_each_order_once, is_further_behind, waiting_in }
import ./progress { Progress }
import ./sharing { Share }
import ./state { State }

// An order's share, and how much of its need it has been sent so far.
data Turn { share: Share, progress: Progress }

// Puts first the order that has been sent the smallest part of its need, and on a tie the oldest.
// Empty shares are left out, since a small batch may have one for most of a long queue.
pub fn in_loading_order(state: State, shares: [Share]) -> List<Share> {
  proved require every share in shares { waiting_in(state, share.order) > 0 }
  proved require has_each_order_once(shares)

  claim has_each_order_once(result)
  claim every j in 0..result.size {
    every i in 0..j {
      not is_further_behind(state, result[j].order, result[i].order)
    }
  }

  // No share is lost or changed.
  claim every share in result { shares.has(share) and share.portions > 0 }
  claim every share in shares { share.portions == 0 or result.has(share) }
  claim result.sum(share => share.portions) == shares.sum(share => share.portions)

  var turns = List<Turn>()
  for at, share in shares {
    invariant every turn in turns {
      is_true_of(state, turn) and turn.share.portions > 0 and shares[..at].has(turn.share)
    }

    invariant turns.all_distinct(turn => turn.share.order)

    invariant every done in shares[..at] {
      done.portions == 0 or turns.any(turn => turn.share == done)
    }

    invariant turns.sum(turn => turn.share.portions) == shares[..at].sum(done => done.portions)

    if share.portions == 0 { continue }
    order = state.order(share.order)
    progress = Progress { sent: order.sent(), needed: order.needed() }
    turns.push(Turn { share, progress })
  }

  turns.sort_with((a, b) => a.is_before(b))
  prove every turn in turns { is_true_of(state, turn) }
  prove every j in 0..turns.size {
    every i in 0..j { not turns[j].is_before(turns[i]) }
  }

  prove every j in 0..turns.size {
    every i in 0..j {
      not is_further_behind(state, turns[j].share.order, turns[i].share.order)
    }
  }

  turns.map(turn => turn.share)
}

spec fn is_true_of(state: State, turn: Turn) -> Bool {
  state.orders.row(turn.share.order) is some(order)
    and turn.progress.sent == order.traveling + order.delivered
    and turn.progress.needed == order.need.portions - order.canceled
}

fn Turn.is_before(self, other: Turn) -> Bool {
  @progress.is_behind(other.progress)
    or (@progress.is_level_with(other.progress) and @share.order < other.share.order)
}
