// What a LOAD does at one batch.
import ../facts {
  are_counts_kept, are_distinct, has_each_order_once, is_further_behind, is_served_in,
  loads_from_batch, promised_in, ready_in, room_in, sent_since, waiting_in, wants_in,
}
import ../loading { promised_outside }
import ../rounds { Round }
import ../sharing { Demand, Share }
import ../state { State }
import ../terms { BatchId, OrderId }
import ../turns
import ../vehicles { Vehicle }
import ./load_facts { is_spent_in }

// Shares out a batch among the orders of a round, and loads the shares until the vehicle is full.
// The rest are kept as promises for the next vehicle.
pub fn load_from_batch(edit state: State, edit vehicle: Vehicle, round: Round, batch_id: BatchId) {
  proved require vehicle.is_at(state, batch_id)
  spec load_id = old vehicle.load_id

  // All of each share is sent or promised. An order that has no share is sent nothing, and is only
  // left with a promise if that's for another round.
  claim every share in shares_of(old state, old vehicle, round, batch_id).shares {
    sent_since(old state, state, share.order) + promised_in(state, batch_id, share.order)
      == share.portions
  }

  claim every id: OrderId {
    wants_in(old state, round, batch_id, id)
      or (sent_since(old state, state, id) == 0
        and promised_in(state, batch_id, id) == promised_outside(old state, round, batch_id, id))
  }

  // No order is sent any while the share of one that was further behind is left.
  claim every served: OrderId {
    every left: OrderId {
      if sent_since(old state, state, served) > 0
          and is_served_in(old state, round, left)
          and promised_in(state, batch_id, left) > 0 {
        not is_further_behind(old state, left, served)
      }
    }
  }

  // What's sent is from this batch and on this vehicle, and other batches keep their promises.
  claim loads_from_batch(old state, state, load_id, round, batch_id)

  // While there's room, the round leaves no promise, and nothing that its orders could use.
  claim room_in(state, load_id) == 0 or every id: OrderId {
    promised_in(state, batch_id, id) == promised_outside(old state, round, batch_id, id)
  }

  claim room_in(state, load_id) == 0 or is_spent_in(state, round, batch_id)
  claim room_in(state, load_id) < room_in(old state, load_id) or are_counts_kept(old state, state)

  Division { shares, credits } = shares_of(state, vehicle, round, batch_id)
  for i, share in shares { vehicle.credits[share.order] = credits[i] }

  in_order = turns.in_loading_order(state, shares)
  promises = loading.load_shares(edit state, vehicle.load_id, round, batch_id, in_order)
  prove every share in shares {
    sent_since(old state, state, share.order) + (promises.get(share.order) else 0) == share.portions
  }

  prove every served: OrderId {
    every left: OrderId {
      if sent_since(old state, state, served) > 0 and promises.has(left) {
        not is_further_behind(old state, left, served)
      }
    }
  }

  prove room_in(state, load_id) == 0 or is_spent_in(state, round, batch_id)
  prove every id: OrderId {
    is_served_in(state, round, id) == is_served_in(old state, round, id)
  }

  loading.replace_promises(edit state, round, batch_id, promises)
  prove every share in shares {
    sent_since(old state, state, share.order) + promised_in(state, batch_id, share.order)
      == share.portions
  }
}

// A share for each waiting order of the round that the batch suits, oldest first, and their new
// credits in the same order.
data Division { shares: List<Share>, credits: List<Int> }

fn shares_of(state: State, vehicle: Vehicle, round: Round, batch_id: BatchId) -> Division {
  // Every one of them is listed once, and no other order is.
  claim every share in result.shares { wants_in(state, round, batch_id, share.order) }
  claim every id: OrderId {
    if wants_in(state, round, batch_id, id) { result.shares.any(share => share.order == id) }
  }

  claim has_each_order_once(result.shares)

  // The shares are the fair ones for what's stored of the batch and of those orders.
  claim result.shares.map(share => Int(share.portions))
    == sharing.share_batch(
      ready_in(state, batch_id),
      result.shares.map(share => demand_of(state, vehicle, batch_id, share.order)),
    ).shares

  // So they use up the batch, or else fill every order.
  claim result.shares.sum(share => share.portions) == ready_in(state, batch_id)
    or every share in result.shares { share.portions == waiting_in(state, share.order) }

  Demands { ids, demands } = demands_on(state, vehicle, round, batch_id)
  allotment = sharing.share_batch(state.batch(batch_id).ready, demands)
  shares = List.filled_by(ids.size, i => Share { order: ids[i], portions: allotment.shares[i] })
  Division { shares, credits: allotment.credits }
}

// Those orders, and what each one asks of the batch.
data Demands { ids: List<OrderId>, demands: List<Demand> }

fn demands_on(state: State, vehicle: Vehicle, round: Round, batch_id: BatchId) -> Demands {
  claim every id: OrderId { result.ids.has(id) == wants_in(state, round, batch_id, id) }
  claim are_distinct(result.ids)

  claim result.demands == result.ids.map(id => demand_of(state, vehicle, batch_id, id))

  batch = state.batch(batch_id)
  promises = state.promises.get(batch_id) else Map()
  var ids = List<OrderId>(), demands = List<Demand>()
  queue = (batch.offer.mealtime.key(), round is :dietary)
  for row in state.orders.all_with_key(it => it.waiting_by_kind, queue) {
    invariant every id: OrderId {
      ids.has(id) == (wants_in(state, round, batch_id, id) and not _rest.rows_left().has(id))
    }

    order = row.value()
    if not batch.offer.can_fill(order.need) { continue }
    ids.push(row.key())
    demands.push(Demand {
      waiting: order.waiting,
      promised: promises.get(row.key()) else 0,
      elsewhere: vehicle.promise_totals.to(row.key()),
      credit: vehicle.credits.get(row.key()) else 0,
    })
  }

  Demands { ids, demands }
}

spec fn demand_of(state: State, vehicle: Vehicle, batch_id: BatchId, order_id: OrderId) -> Demand {
  Demand {
    waiting: waiting_in(state, order_id),
    promised: promised_in(state, batch_id, order_id),
    elsewhere: vehicle.promise_totals.to(order_id),
    credit: vehicle.credits.get(order_id) else 0,
  }
}
