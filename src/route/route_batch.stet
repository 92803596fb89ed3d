// Choosing a route's stops at one batch, and loading their shares of it.
import ../batches { Batch }
import ../books { are_drops_booked }
import ../facts {
  adds_drops_of, are_counts_kept, are_distinct, can_keep_promises, is_admitted,
  is_all_owed_to_others, is_at_stop, is_less_served, is_served_in, is_spent_for_stops, kept_back_in,
  only_drops_at, only_sends_food, owed_in, promised_in, ready_in, room_in, sent_since, total_of,
  waiting_in, wants_in,
}
import ../loading
import ../orders { Need }
import ../promised { Promised }
import ../rounds { Round }
import ../sharing { Demand }
import ../state { Credits, Promises, State }
import ../terms { BatchId, Count, Name, OrderId }
import ../turns
import ../vehicles { Vehicle }
import ./reach { Queued, is_queue_for }
import ./reserves
import ./standings
import ./stops { Stops }

// `queue` has every order that the route might serve.
pub fn load_for_stops(
  edit state: State,
  edit vehicle: Vehicle,
  round: Round,
  batch_id: BatchId,
  kept_back: Int,
  queue: [Queued],
  edit stops: Stops,
) {
  spec load_id = old vehicle.load_id
  proved require vehicle.is_at(state, batch_id) and room_in(state, load_id) > 0
  proved require kept_back == kept_back_in(state, round, batch_id)
  proved require 0 <= kept_back <= ready_in(state, batch_id)
  proved require is_queue_for(state, vehicle.promised.mealtime, stops, queue)

  // Only orders at stops are sent any. What they're sent comes off their promises, once those are
  // up to date, and nothing else does. The batch still has the food for all that are left, as
  // well as what it keeps back.
  spec usable = ready_in(old state, batch_id) - kept_back
  spec renewed = renewed_promises(old state, round, batch_id, usable, old vehicle.credits).0
  claim every id: OrderId {
    sent_since(old state, state, id) == 0
      or (wants_in(old state, round, batch_id, id) and is_at_stop(old state, stops, id))
  }

  claim every id: OrderId {
    promised_in(state, batch_id, id)
      == if is_served_in(old state, round, id) {
        max((renewed.get(id) else 0) - sent_since(old state, state, id), 0)
      } else {
        promised_in(old state, batch_id, id)
      }
  }

  claim every id: OrderId {
    promised_in(state, batch_id, id) <= promised_in(old state, batch_id, id)
  }

  claim can_keep_promises(state, round, batch_id)
  claim every other: BatchId {
    kept_back_in(state, round, other) == kept_back_in(old state, round, other)
  }

  // No shelter becomes a stop while a less served one that could have been is passed over.
  claim every id: OrderId {
    if is_candidate(
      old state,
      round,
      batch_id,
      usable - total_of(renewed),
      renewed,
      old stops,
      id,
    ) {
      is_not_passed_over(old state, round, batch_id, old stops, stops, id)
    }
  }

  // While there's room, nothing is left that a stop could have. If nothing is sent, no stop is
  // made.
  claim room_in(state, load_id) == 0 or is_spent_for_stops(state, round, batch_id, stops)
  claim room_in(state, load_id) < room_in(old state, load_id)
    or (are_counts_kept(old state, state) and identical(stops, old stops))

  // What's sent is from this batch, on this vehicle and for a stop, and other batches keep their
  // promises.
  claim stops.follows(old stops) and only_drops_at(old state, state, stops.shelters)
  claim adds_drops_of(old state, state, load_id, round, batch_id)
  claim only_sends_food(old state, state, load_id) and are_drops_booked(old state, state)
  claim state.promises.differs_only_at(old state.promises, batch_id)
  claim state.batches.differs_only_at(old state.batches, batch_id)

  ready = state.batch(batch_id).ready - kept_back
  (promises, new_credits) = renewed_promises(state, round, batch_id, ready, vehicle.credits)
  for id, credit in new_credits { vehicle.credits[id] = credit }

  free = ready - promises.values().sum(portions => Int(portions))
  candidates = candidates_for(state, round, batch_id, free, promises, queue, stops)
  served = choose_stops(state, round, batch_id, candidates, edit stops)
  room = vehicle.room(state)
  shares = share_out(state, served, free, room, promises, vehicle.promised, edit vehicle.credits)

  in_order = turns.in_loading_order(state, shares)
  _ = loading.load_shares(edit state, vehicle.load_id, round, batch_id, in_order)  // They all fit.
  prove every (id, share) in shares { sent_since(old state, state, id) == share }
  prove every id: OrderId { served.has(id) or sent_since(old state, state, id) == 0 }
  prove every id: OrderId {
    is_served_in(state, round, id) == is_served_in(old state, round, id)
  }

  left = promises_left(promises, shares)
  prove every id: OrderId {
    (left.get(id) else 0) == max((promises.get(id) else 0) - sent_since(old state, state, id), 0)
  }

  prove total_of(left)
    == ready_in(state, batch_id) - kept_back - (free - unpromised_part(shares, promises))
  spec kept = left
  loading.replace_promises(edit state, round, batch_id, left)
  prove every other: BatchId {
    if round is :spare {
      kept_back_in(state, round, other) == kept_back_in(old state, round, other)
    }
  } by {
    reserves.need_stays(old state, state, load_id, other)
  }

  prove kept_back_in(state, round, batch_id) == kept_back
  prove every id: OrderId {
    if is_served_in(state, round, id) { promised_in(state, batch_id, id) == (kept.get(id) else 0) }
  }

  prove every id: OrderId {
    if wants_in(state, round, batch_id, id) and is_admitted(state, stops, id) {
      served.has(id) or (free == 0 and not promises.has(id))
    }
  }

  spec is_drained = room_in(state, load_id) > 0 and unpromised_part(shares, promises) == free
  prove if is_drained {
    every id: OrderId {
      (kept.get(id) else 0) == if served.has(id) { 0 } else { promises.get(id) else 0 }
    }
  }

  prove if is_drained {
    every id: OrderId { (kept.get(id) else 0) == owed_in(state, round, batch_id, id) }
  }

  prove if is_drained { is_all_owed_to_others(state, round, batch_id, stops, kept) }
  prove if room_in(state, load_id) > 0 and not is_drained {
    every id: OrderId {
      not (wants_in(state, round, batch_id, id) and is_admitted(state, stops, id))
    }
  }

  prove if served.size > 0 {
    served.has(served[0]) and (free > 0 or (promises.get(served[0]) else 0) > 0)
  }

  prove if served.size > 0 { room_in(state, load_id) < room_in(old state, load_id) }
}

// Returns a batch's promises for one round, once they're up to date, and then the new credits of
// their orders. Those that aren't needed go, and the rest shrink if `ready` is too little.
fn renewed_promises(
  state: State,
  round: Round,
  batch_id: BatchId,
  ready: Count,
  credits: Credits,
) -> (Promises, Credits) {
  // None is for more than is still owed, and none is for less unless they take all that's ready.
  claim total_of(result.0) <= ready
  claim every id, portions in result.0 { 0 < portions <= owed_in(state, round, batch_id, id) }
  claim total_of(result.0) == ready or every id: OrderId {
    (result.0.get(id) else 0) == owed_in(state, round, batch_id, id)
  }

  batch = state.batch(batch_id)
  earlier = state.promises.get(batch_id) else Promises()
  var ids = List<OrderId>(), demands = List<Demand>()
  holders = earlier.keys().sorted()
  prove are_distinct(holders) and every id: OrderId { holders.has(id) == earlier.has(id) }
  for at, id in holders {
    invariant are_distinct(ids) and ids.size == demands.size
    invariant every other: OrderId {
      ids.has(other) == (holders[..at].has(other) and wants_in(state, round, batch_id, other))
    }

    invariant every i, other in ids {
      demands[i].waiting == waiting_in(state, other)
        and demands[i].promised == promised_in(state, batch_id, other)
    }

    order = state.order(id)
    if order.waiting == 0 or not is_offered_to(batch, round, order.need) { continue }
    ids.push(id)
    demands.push(Demand {
      waiting: order.waiting,
      promised: earlier.get(id) else 0,
      credit: credits.get(id) else 0,
    })
  }

  kept = sharing.keep_promises(ready, demands)
  var promises = Promises(), new_credits = Credits()
  for i, id in ids {
    invariant total_of(promises) == kept.shares[..i].sum()
    invariant every j in 0..i { (promises.get(ids[j]) else 0) == kept.shares[j] }
    invariant every other, portions in promises { portions > 0 and ids[..i].has(other) }

    if kept.shares[i] > 0 { promises[id] = Count(kept.shares[i]) }
    new_credits[id] = kept.credits[i]
  }

  (promises, new_credits)
}

fn is_offered_to(batch: Batch, round: Round, need: Need) -> Bool {
  round.serves(need.diet) and batch.offer.can_fill(need)
}

// Returns the round's waiting orders that the batch suits and has free food or a promise for,
// oldest first, at shelters that are stops or could become them.
fn candidates_for(
  state: State,
  round: Round,
  batch_id: BatchId,
  free: Int,
  promises: Promises,
  queue: [Queued],
  stops: Stops,
) -> List<OrderId> {
  proved require state.batches.row(batch_id) is some(row)
    and is_queue_for(state, row.offer.mealtime, stops, queue)
  claim are_distinct(result)
  claim every id: OrderId {
    result.has(id) == is_candidate(state, round, batch_id, free, promises, stops, id)
  }

  batch = state.batch(batch_id)
  var ids = List<OrderId>()
  for at, order in queue {
    invariant every id: OrderId {
      ids.has(id)
        == (is_candidate(state, round, batch_id, free, promises, stops, id)
          and queue[..at].any(done => done.id == id))
    }

    if free == 0 and not promises.has(order.id) { continue }
    if not is_offered_to(batch, round, order.need) or not stops.admits(order.shelter) { continue }
    if state.order(order.id).waiting > 0 { ids.push(order.id) }
  }

  ids
}

spec fn is_candidate(
  state: State,
  round: Round,
  batch_id: BatchId,
  free: Int,
  promises: Promises,
  stops: Stops,
  id: OrderId,
) -> Bool {
  wants_in(state, round, batch_id, id)
    and is_admitted(state, stops, id)
    and (free != 0 or promises.has(id))
}

// Whether an order's shelter is a stop, or else is no less served than any that has just become
// one.
spec fn is_not_passed_over(
  state: State,
  round: Round,
  batch_id: BatchId,
  earlier: Stops,
  stops: Stops,
  id: OrderId,
) -> Bool {
  order = state.orders.row(id) else return true
  stops.shelters.has(order.shelter) or every chosen in stops.shelters {
    earlier.shelters.has(chosen)
      or not is_less_served(state, round, batch_id, order.shelter, chosen)
  }
}

// Makes stops of the candidates' least served shelters, and returns the orders that are at a stop.
fn choose_stops(
  state: State,
  round: Round,
  batch_id: BatchId,
  candidates: [OrderId],
  edit stops: Stops,
) -> List<OrderId> {
  proved require are_distinct(candidates)
  proved require every id in candidates { is_admitted(state, stops, id) }
  claim stops.follows(old stops) and are_distinct(result)
  claim every id: OrderId {
    result.has(id) == (candidates.has(id) and is_at_stop(state, stops, id))
  }

  claim result.size > 0 or identical(stops, old stops)

  // A candidate is only left out if the limit has been reached.
  claim every id in candidates {
    is_at_stop(state, stops, id) == is_admitted(state, stops, id)
  }

  // It never passes over a less served shelter.
  claim every id in candidates {
    is_not_passed_over(state, round, batch_id, old stops, stops, id)
  }

  // The candidates are oldest first, so that decides a tie. Each shelter's orders are only added up
  // once in a route, since it then becomes a stop or else never can.
  var newcomers = Set<Name>()
  for at, id in candidates {
    invariant every done in candidates[..at] {
      state.orders.row(done) is some(order)
        and (stops.shelters.has(order.shelter) or newcomers.has(order.shelter))
    }

    invariant every shelter in newcomers {
      any done in candidates { state.orders.row(done)?.shelter == shelter }
    }

    shelter = state.order(id).shelter
    if not stops.shelters.has(shelter) { newcomers.add(shelter) }
  }

  in_order = standings.least_served_first(state, round, batch_id, newcomers.keys())
  for at, shelter in in_order {
    invariant identical(stops, old stops) or any done in in_order[..at] { stops.shelters.has(done) }
    invariant every done in in_order[..at] { stops.shelters.has(done) == stops.admits(done) }
    invariant every j in 0..in_order.size {
      if (old stops).admits(in_order[j]) and not stops.shelters.has(in_order[j]) {
        every chosen in stops.shelters {
          (old stops).shelters.has(chosen)
            or not is_less_served(state, round, batch_id, in_order[j], chosen)
        }
      }
    }

    stops.add_if_admitted(shelter)
  }

  var served = List<OrderId>()
  for at, id in candidates {
    invariant every other: OrderId {
      served.has(other) == (candidates[..at].has(other) and is_at_stop(state, stops, other))
    }

    if stops.shelters.has(state.order(id).shelter) { served.push(id) }
  }

  served
}

// Shares the free food and these orders' promises among them, or as much of that as fits.
fn share_out(
  state: State,
  served: [OrderId],
  free: Int,
  room: Count,
  promises: Promises,
  elsewhere: Promised,
  edit credits: Credits,
) -> List<(OrderId, Count)> {
  proved require free >= 0
    and every id in served { (promises.get(id) else 0) <= waiting_in(state, id) }
  claim result.size == served.size and every i, id in served { result[i].0 == id }

  // The shares all fit, and what they take beyond their own promises is free food.
  claim result.sum(share => share.1) <= room
  claim 0 <= unpromised_part(result, promises) <= free

  // If there's room to spare, every promise is met, and either the free food or the need is gone.
  claim if result.sum(share => share.1) < room {
    (every (id, share) in result { share >= (promises.get(id) else 0) })
      and (unpromised_part(result, promises) == free
        or every (id, share) in result { share == waiting_in(state, id) })
  }

  claim every id in served {
    if room > 0 and waiting_in(state, id) > 0 and free + (promises.get(id) else 0) > 0 {
      result.sum(share => share.1) > 0
    }
  }

  demands = served.map(id => Demand {
    waiting: state.order(id).waiting,
    promised: promises.get(id) else 0,
    elsewhere: elsewhere.to(id),
    credit: credits.get(id) else 0,
  })

  amount = min(free + demands.sum(demand => Int(demand.promised)), room)
  allotment = sharing.share_batch(Count(amount), demands)
  for i, id in served { credits[id] = allotment.credits[i] }

  shares = List.filled_by(served.size, i => (served[i], Count(allotment.shares[i])))
  spec promised = demands.sum(demand => Int(demand.promised))
  prove demands.sum(demand => min(demand.promised, demand.waiting)) == promised
  prove shares.sum(share => share.1) == allotment.shares.sum()
  prove shares.sum(share => promises.get(share.0) else 0) == promised
  prove if promised > amount {
    every (id, share) in shares { share <= (promises.get(id) else 0) }
  }

  prove if promised > amount { unpromised_part(shares, promises) == 0 }
  prove if promised <= amount {
    every (id, share) in shares { share >= (promises.get(id) else 0) }
  }

  prove if promised <= amount {
    unpromised_part(shares, promises) == allotment.shares.sum() - promised
  }

  shares
}

// What these shares take beyond their orders' promises.
spec fn unpromised_part(shares: [(OrderId, Count)], promises: Promises) -> Int {
  shares.sum(share => max(share.1 - (promises.get(share.0) else 0), 0))
}

// What an order is sent comes off its promise.
fn promises_left(promises: Promises, shares: [(OrderId, Count)]) -> Promises {
  proved require every j in 0..shares.size {
    every i in 0..j { shares[i].0 != shares[j].0 }
  }

  claim every (id, share) in shares {
    (result.get(id) else 0) == max((promises.get(id) else 0) - share, 0)
  }

  claim every id: OrderId {
    shares.any(share => share.0 == id) or result.get(id) == promises.get(id)
  }

  claim every id, _ in result { promises.has(id) }
  claim total_of(result)
    == total_of(promises) - shares.sum(share => share.1) + unpromised_part(shares, promises)

  var left = copy promises
  for at, (id, share) in shares {
    invariant every other: OrderId {
      shares[..at].any(done => done.0 == other) or left.get(other) == promises.get(other)
    }

    invariant total_of(left)
      == total_of(promises)
        - shares[..at].sum(done => done.1)
        + unpromised_part(shares[..at], promises)

    promise = left.get(id) else 0
    if promise > share { left[id] = promise - share } else { left.swap_remove(id) }
  }

  left
}
