// Putting a batch's shares on a vehicle, and saving its promises. It's the same for a LOAD and a
// route.
import ./books { are_drops_booked }
import ./facts {
  adds_drops_of, are_counts_kept, has_each_order_once, is_served_in, may_carry, only_sends_food,
  promised_in, ready_in, room_in, sent_since, suits, waiting_in, wants_in,
}
import ./loads { Drop, DropParties }
import ./rounds { Round }
import ./sharing { Share }
import ./state { Promises, State }
import ./terms { BatchId, Count, DropId, LoadId, OrderId, Portions }

// Replaces a batch's promises to the orders of one round, and keeps the others.
pub fn replace_promises(
  edit state: State,
  round: Round,
  batch_id: BatchId,
  take promises: Promises,
) {
  claim every id: OrderId {
    promised_in(state, batch_id, id)
      == (promises.get(id) else promised_outside(old state, round, batch_id, id))
  }

  claim identical(state, State { ..old state, promises: state.promises })
  claim state.promises.differs_only_at(old state.promises, batch_id)

  earlier = state.promises.get(batch_id) else Promises()
  for id, portions in earlier {
    if not promises.has(id) and not round.serves(state.order(id).need.diet) {
      promises[id] = portions
    }
  }

  if promises.is_empty() {
    state.promises.remove(batch_id)
  } else {
    state.promises.put(batch_id, promises)
  }
}

// A batch's promise to an order that's served in another round.
pub spec fn promised_outside(state: State, round: Round, batch_id: BatchId, id: OrderId) -> Count {
  if is_served_in(state, round, id) { 0 } else { promised_in(state, batch_id, id) }
}

// Loads the shares in the order given, and returns what there was no room for.
pub fn load_shares(
  edit state: State,
  load_id: LoadId,
  round: Round,
  batch_id: BatchId,
  shares: [Share],
) -> Promises {
  proved require may_carry(state, load_id, batch_id)
  proved require every share in shares { wants_in(state, round, batch_id, share.order) }
  proved require has_each_order_once(shares)

  claim every share in shares {
    sent_since(old state, state, share.order) + (result.get(share.order) else 0) == share.portions
  }

  claim every id: OrderId {
    shares.any(share => share.order == id)
      or (sent_since(old state, state, id) == 0 and not result.has(id))
  }

  // Once some of a share is left, none of the later ones is sent.
  claim every j in 0..shares.size {
    every i in 0..j {
      not result.has(shares[i].order) or sent_since(old state, state, shares[j].order) == 0
    }
  }

  claim adds_drops_of(old state, state, load_id, round, batch_id)
  claim are_drops_for(old state, state, shares)
  claim only_sends_food(old state, state, load_id) and are_drops_booked(old state, state)
  claim state.batches.differs_only_at(old state.batches, batch_id)
  claim room_in(state, load_id) < room_in(old state, load_id) or are_counts_kept(old state, state)
  claim if room_in(state, load_id) > 0 {
    result.is_empty()
      and ready_in(state, batch_id)
        == ready_in(old state, batch_id) - shares.sum(share => share.portions)
      and every share in shares {
        waiting_in(state, share.order) == waiting_in(old state, share.order) - share.portions
      }
  }

  // If they all fit, they all go.
  claim room_in(state, load_id)
    == max(room_in(old state, load_id) - shares.sum(share => share.portions), 0)
  claim if shares.sum(share => share.portions) <= room_in(old state, load_id) {
    result.is_empty()
      and ready_in(state, batch_id)
        == ready_in(old state, batch_id) - shares.sum(share => share.portions)
  }

  var room = state.load(load_id).room(), promises = Promises()
  for at, share in shares {
    invariant every other in shares { suits(state, batch_id, other.order) }
    invariant may_carry(state, load_id, batch_id) and room == room_in(state, load_id)
    invariant every i in 0..at {
      sent_since(old state, state, shares[i].order) + (promises.get(shares[i].order) else 0)
        == shares[i].portions
    }

    invariant every id: OrderId {
      shares[..at].any(done => done.order == id)
        or (sent_since(old state, state, id) == 0 and not promises.has(id))
    }

    invariant every j in 0..at {
      every i in 0..j {
        not promises.has(shares[i].order) or sent_since(old state, state, shares[j].order) == 0
      }
    }

    invariant adds_drops_of(old state, state, load_id, round, batch_id)
    invariant are_drops_for(old state, state, shares)
    invariant only_sends_food(old state, state, load_id) and are_drops_booked(old state, state)
    invariant state.batches.differs_only_at(old state.batches, batch_id)
    invariant room < room_in(old state, load_id) or are_counts_kept(old state, state)
    invariant room == max(room_in(old state, load_id) - shares[..at].sum(done => done.portions), 0)
    invariant if shares[..at].sum(done => done.portions) <= room_in(old state, load_id) {
      promises.is_empty()
        and ready_in(state, batch_id)
          == ready_in(old state, batch_id) - shares[..at].sum(done => done.portions)
    }

    portions = min(share.portions, room)
    if portions > 0 {
      dispatch(edit state, load_id, batch_id, share.order, portions)
    }

    if portions < share.portions { promises[share.order] = share.portions - portions }
    room -= portions
  }

  promises
}

// Whether each new drop goes to the shelter of an order that has a share.
pub spec fn are_drops_for(before: State, after: State, shares: [Share]) -> Bool {
  every id: DropId {
    if before.drops.row(id) is none and after.drops.row(id) is some(drop) {
      shares.any(share => share.order == drop.order)
        and before.orders.row(drop.order)?.shelter == drop.parties.shelter
    }
  }
}

// Moves portions from a batch onto a vehicle, as a new drop.
fn dispatch(
  edit state: State,
  load_id: LoadId,
  batch_id: BatchId,
  order_id: OrderId,
  portions: Portions,
) {
  proved require suits(state, batch_id, order_id)
  proved require portions <= room_in(state, load_id) and may_carry(state, load_id, batch_id)

  var order = state.order(order_id), batch = state.batch(batch_id), load = state.load(load_id)
  order.dispatch(portions)
  batch.hand_over(portions)
  load.add(portions)

  parties = DropParties { kitchen: batch.kitchen, driver: load.driver, shelter: order.shelter }
  drop = Drop { load: load_id, batch: batch_id, order: order_id, parties, portions }
  state.drops.insert(DropId(state.drops.size() + 1), drop)
  state.orders.put(order_id, order)
  state.batches.put(batch_id, batch)
  state.loads.put(load_id, load)
}
