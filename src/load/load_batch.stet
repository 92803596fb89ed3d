// What a LOAD does at one batch.
import ../books { are_drops_booked }
import ../facts {
  adds_drops_of, are_counts_kept, is_further_behind, is_served_in, is_spent_in, only_sends_food,
  promised_in, ready_in, room_in, sent_since, waiting_in, wants_in,
}
import ../loading { promised_outside }
import ../rounds { Round }
import ../sharing { Demand }
import ../state { State }
import ../terms { BatchId, Count, OrderId }
import ../turns
import ../vehicles { Vehicle }

// Shares out a batch among the orders of a round, and loads the shares until the vehicle is full.
// The rest are kept as promises for the next vehicle.
pub fn load_from_batch(edit state: State, edit vehicle: Vehicle, round: Round, batch_id: BatchId) {
  proved require vehicle.is_at(state, batch_id)
  spec load_id = old vehicle.load_id

  // All of each share is sent or promised. An order that has no share is sent nothing, and is only
  // left with a promise if that's for another round.
  claim every (id, share) in shares_of(old state, old vehicle, round, batch_id).0 {
    sent_since(old state, state, id) + promised_in(state, batch_id, id) == share
  }

  claim every id: OrderId {
    wants_in(old state, round, batch_id, id)
      or (sent_since(old state, state, id) == 0
        and promised_in(state, batch_id, id) == promised_outside(old state, round, batch_id, id))
  }

  // No order is sent any while the share of one that was further behind is left.
  claim every served: OrderId {
    every left: OrderId {
      if sent_since(old state, state, served) > 0
          and is_served_in(old state, round, left)
          and promised_in(state, batch_id, left) > 0 {
        not is_further_behind(old state, left, served)
      }
    }
  }

  // What's sent is from this batch and on this vehicle, and other batches keep their promises.
  claim adds_drops_of(old state, state, load_id, round, batch_id)
  claim only_sends_food(old state, state, load_id) and are_drops_booked(old state, state)
  claim state.promises.differs_only_at(old state.promises, batch_id)
  claim state.batches.differs_only_at(old state.batches, batch_id)

  // While there's room, the round leaves no promise, and nothing that its orders could use.
  claim room_in(state, load_id) == 0 or every id: OrderId {
    promised_in(state, batch_id, id) == promised_outside(old state, round, batch_id, id)
  }

  claim room_in(state, load_id) == 0 or is_spent_in(state, round, batch_id)
  claim room_in(state, load_id) < room_in(old state, load_id) or are_counts_kept(old state, state)

  (shares, new_credits) = shares_of(state, vehicle, round, batch_id)
  for i, (order_id, _) in shares { vehicle.credits[order_id] = new_credits[i] }

  in_order = turns.in_loading_order(state, shares)
  promises = loading.load_shares(edit state, vehicle.load_id, round, batch_id, in_order)
  prove every (id, share) in shares {
    sent_since(old state, state, id) + (promises.get(id) else 0) == share
  }

  prove every served: OrderId {
    every left: OrderId {
      if sent_since(old state, state, served) > 0 and promises.has(left) {
        not is_further_behind(old state, left, served)
      }
    }
  }

  prove room_in(state, load_id) == 0 or is_spent_in(state, round, batch_id)
  prove every id: OrderId {
    is_served_in(state, round, id) == is_served_in(old state, round, id)
  }

  loading.replace_promises(edit state, round, batch_id, promises)
  prove every (id, share) in shares {
    sent_since(old state, state, id) + promised_in(state, batch_id, id) == share
  }
}

// Returns a round's waiting orders that a batch suits, oldest first, each with its share, and then
// a list of their new credits.
fn shares_of(
  state: State,
  vehicle: Vehicle,
  round: Round,
  batch_id: BatchId,
) -> (List<(OrderId, Count)>, List<Int>) {
  // Every one of them is listed once, and no other order is.
  claim every share in result.0 { wants_in(state, round, batch_id, share.0) }
  claim every id: OrderId {
    if wants_in(state, round, batch_id, id) { result.0.any(share => share.0 == id) }
  }

  claim every j in 0..result.0.size {
    every i in 0..j { result.0[i].0 != result.0[j].0 }
  }

  // The shares are the fair ones for what's stored of the batch and of those orders.
  claim result.0.map(share => Int(share.1))
    == sharing.share_batch(
      ready_in(state, batch_id),
      result.0.map(share => demand_of(state, vehicle, batch_id, share.0)),
    ).shares

  // So they use up the batch, or else fill every order.
  claim result.0.sum(share => share.1) == ready_in(state, batch_id)
    or every (id, share) in result.0 { share == waiting_in(state, id) }

  (ids, demands) = demands_on(state, vehicle, round, batch_id)
  allotment = sharing.share_batch(state.batch(batch_id).ready, demands)
  (List.filled_by(ids.size, i => (ids[i], Count(allotment.shares[i]))), allotment.credits)
}

fn demands_on(
  state: State,
  vehicle: Vehicle,
  round: Round,
  batch_id: BatchId,
) -> (List<OrderId>, List<Demand>) {
  claim every id: OrderId { result.0.has(id) == wants_in(state, round, batch_id, id) }
  claim every j in 0..result.0.size {
    every i in 0..j { result.0[i] != result.0[j] }
  }

  claim result.1 == result.0.map(id => demand_of(state, vehicle, batch_id, id))

  batch = state.batch(batch_id)
  promises = state.promises.get(batch_id) else Map()
  var ids = List<OrderId>(), demands = List<Demand>()
  queue = (batch.offer.mealtime.word(), round is :dietary)
  for row in state.orders.all_with_key(it => it.waiting_by_kind, queue) {
    invariant every id: OrderId {
      ids.has(id) == (wants_in(state, round, batch_id, id) and not _rest.rows_left().has(id))
    }

    invariant every j in 0..ids.size {
      every i in 0..j { ids[i] != ids[j] }
    }

    order = row.value()
    if not batch.offer.can_fill(order.need) { continue }
    ids.push(row.key())
    demands.push(Demand {
      waiting: order.waiting,
      promised: promises.get(row.key()) else 0,
      elsewhere: vehicle.promised.to(row.key()),
      credit: vehicle.credits.get(row.key()) else 0,
    })
  }

  (ids, demands)
}

spec fn demand_of(state: State, vehicle: Vehicle, batch_id: BatchId, order_id: OrderId) -> Demand {
  Demand {
    waiting: waiting_in(state, order_id),
    promised: promised_in(state, batch_id, order_id),
    elsewhere: vehicle.promised.to(order_id),
    credit: vehicle.credits.get(order_id) else 0,
  }
}
