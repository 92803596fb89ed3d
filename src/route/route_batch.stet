// What a route does at one batch, in the four steps that NOTES.md gives.
part proofs/route_batch

import ../facts {
  are_counts_kept, are_distinct, has_each_order_once, is_served_in, loads_from_batch, may_carry,
  only_sends_food, promised_in, ready_in, room_in, sent_since, waiting_in, wants_in,
}
import ../loading { are_drops_for, promised_outside }
import ../rounds { Round }
import ../sharing { Demand, Share }
import ../state { Credits, Promises, State }
import ../terms { BatchId, Count, LoadId, Name, OrderId }
import ../turns
import ../vehicles { Vehicle }
import ./reach { Queued, is_queue_for }
import ./reserves
import ./route_facts {
  are_promises_of_round, can_keep_promises, dietary_need, is_admitted, is_all_owed_to_others,
  is_at_stop, is_less_served, is_spent_for_stops, keeps_back_the_same, kept_back_in, only_drops_at,
  only_sends_to_stops, owed_in, total_of, usable_in,
}
import ./standings
import ./stops { Stops }

// A batch in one of a route's rounds, and how much of it the route has to leave for dietary orders.
pub data Source { round: Round, batch_id: BatchId, kept_back: Int }

pub fn Source.usable(self, state: State) -> Int { state.batch(@batch_id).ready - @kept_back }

// `queue` has every order that the route might serve.
pub fn load_for_stops(
  edit state: State,
  edit vehicle: Vehicle,
  source: Source,
  queue: [Queued],
  edit stops: Stops,
) {
  spec load_id = old vehicle.load_id
  spec round = source.round
  spec batch_id = source.batch_id
  proved require vehicle.is_at(state, batch_id) and room_in(state, load_id) > 0
  proved require source.kept_back == kept_back_in(state, round, batch_id)
  proved require 0 <= source.kept_back <= ready_in(state, batch_id)
  proved require is_queue_for(state, vehicle.promise_totals.mealtime, stops, queue)

  // Only orders at stops are sent any. What they're sent comes off their promises, once those are
  // up to date, and nothing else does.
  spec renewed = renew_promises(old state, source, old vehicle.credits)
  claim only_sends_to_stops(old state, state, round, batch_id, stops)
  claim takes_off_promises(old state, state, round, batch_id, renewed.promises)
  claim every id: OrderId {
    promised_in(state, batch_id, id) <= promised_in(old state, batch_id, id)
  }

  // The batch still has the food for the promises that are left, as well as what it keeps back.
  claim can_keep_promises(state, round, batch_id) and keeps_back_the_same(old state, state, round)

  // No shelter becomes a stop while a less served one that could have been is passed over.
  claim every id: OrderId {
    if is_candidate(old state, source, renewed, old stops, id) {
      is_not_passed_over(old state, source, old stops, stops, id)
    }
  }

  // While there's room, nothing is left that a stop could have. If nothing is sent, no stop is
  // made.
  claim room_in(state, load_id) == 0 or is_spent_for_stops(state, round, batch_id, stops)
  claim room_in(state, load_id) < room_in(old state, load_id)
    or (are_counts_kept(old state, state) and identical(stops, old stops))

  // What's sent is from this batch, on this vehicle and for a stop.
  claim loads_from_batch(old state, state, load_id, round, batch_id)
  claim stops.follows(old stops) and only_drops_at(old state, state, stops.shelters)

  // 1. Bring the batch's promises up to date.
  renewal = renew_promises(state, source, vehicle.credits)
  for id, credit in renewal.credits { vehicle.credits[id] = credit }

  // 2. Choose stops.
  candidates = candidates_for(state, source, renewal, queue, stops)
  served = choose_stops(state, source, candidates, edit stops)

  // 3. Share the food among the stops' orders, and load every share.
  shares = share_out(state, edit vehicle, renewal, served)
  load_all(edit state, vehicle.load_id, source, shares)

  // 4. Take what each order was sent off its promise.
  left = promises_left(renewal.promises, shares)
  spec saved = left
  loading.replace_promises(edit state, source.round, source.batch_id, left)

  // Each of these lemmas proves the claim that it's named for.
  proof {
    shows_keeps_back_the_same(old state, state, load_id, source, stops)
    shows_takes_off_promises(old state, state, load_id, source, renewal.promises, shares, saved)
    shows_can_keep_promises(state, source, saved)
    if room_in(state, load_id) > 0 {
      shows_is_spent_for_stops(old state, state, load_id, source, renewal, shares, saved, stops)
    }
  }
}

// Whether the batch's promises for this round are the renewed ones, less what each order was sent,
// and those for other rounds are as they were.
spec fn takes_off_promises(
  before: State,
  after: State,
  round: Round,
  batch_id: BatchId,
  renewed: Promises,
) -> Bool {
  every id: OrderId {
    promised_in(after, batch_id, id)
      == if is_served_in(before, round, id) {
        max((renewed.get(id) else 0) - sent_since(before, after, id), 0)
      } else {
        promised_in(before, batch_id, id)
      }
  }
}

// ---- Step 1: bring the batch's promises up to date ----

data Renewal {
  promises: Promises,  // The round's promises that still stand.
  free: Int,           // What the route may use beyond them.
  credits: Credits,    // The new credits of the orders that had promises.
}

// Promises that aren't needed go, and the rest shrink if the batch has too little for them.
fn renew_promises(state: State, source: Source, credits: Credits) -> Renewal {
  claim result.is_right_for(state, source)

  Source { round, batch_id, .. } = source
  batch = state.batch(batch_id)
  usable = source.usable(state)
  earlier = state.promises.get(batch_id) else Promises()
  var ids = List<OrderId>(), demands = List<Demand>()
  holders = earlier.keys().sorted()
  prove are_distinct(holders) and every id: OrderId { holders.has(id) == earlier.has(id) }
  for at, id in holders {
    invariant are_distinct(ids) and ids.size == demands.size
    invariant every other: OrderId {
      ids.has(other) == (holders[..at].has(other) and wants_in(state, round, batch_id, other))
    }

    invariant every i, other in ids {
      demands[i].waiting == waiting_in(state, other)
        and demands[i].promised == promised_in(state, batch_id, other)
    }

    order = state.order(id)
    if order.waiting == 0 or not round.offers(batch.offer, order.need) { continue }
    ids.push(id)
    demands.push(Demand {
      waiting: order.waiting,
      promised: earlier.get(id) else 0,
      credit: credits.get(id) else 0,
    })
  }

  kept = sharing.keep_promises(usable, demands)
  var promises = Promises(), new_credits = Credits()
  for i, id in ids {
    invariant total_of(promises) == kept.shares[..i].sum()
    invariant every j in 0..i { (promises.get(ids[j]) else 0) == kept.shares[j] }
    invariant every other, portions in promises { portions > 0 and ids[..i].has(other) }

    if kept.shares[i] > 0 { promises[id] = Count(kept.shares[i]) }
    new_credits[id] = kept.credits[i]
  }

  free = usable - promises.values().sum(portions => Int(portions))
  Renewal { promises, free, credits: new_credits }
}

// Whether no promise is for more than is still owed, and none is for less unless they take all that
// the route may use.
spec fn Renewal.is_right_for(self, state: State, source: Source) -> Bool {
  Source { round, batch_id, kept_back } = source
  0 <= @free == ready_in(state, batch_id) - kept_back - total_of(@promises)
    and (every id, portions in @promises { 0 < portions <= owed_in(state, round, batch_id, id) })
    and (@free == 0 or every id: OrderId {
      (@promises.get(id) else 0) == owed_in(state, round, batch_id, id)
    })
}

// ---- Step 2: choose stops ----

// Returns the round's waiting orders that the batch suits and has free food or a promise for,
// oldest first, at shelters that are stops or could become them.
fn candidates_for(
  state: State,
  source: Source,
  renewal: Renewal,
  queue: [Queued],
  stops: Stops,
) -> List<OrderId> {
  proved require state.batches.row(source.batch_id) is some(row)
    and is_queue_for(state, row.offer.mealtime, stops, queue)
  claim are_distinct(result)
  claim every id: OrderId {
    result.has(id) == is_candidate(state, source, renewal, stops, id)
  }

  batch = state.batch(source.batch_id)
  var ids = List<OrderId>()
  for at, order in queue {
    invariant every id: OrderId {
      ids.has(id)
        == (is_candidate(state, source, renewal, stops, id)
          and queue[..at].any(done => done.id == id))
    }

    if renewal.free == 0 and not renewal.promises.has(order.id) { continue }
    if not source.round.offers(batch.offer, order.need) or not stops.admits(order.shelter) {
      continue
    }

    if state.order(order.id).waiting > 0 { ids.push(order.id) }
  }

  ids
}

spec fn is_candidate(
  state: State,
  source: Source,
  renewal: Renewal,
  stops: Stops,
  id: OrderId,
) -> Bool {
  wants_in(state, source.round, source.batch_id, id)
    and is_admitted(state, stops, id)
    and (renewal.free != 0 or renewal.promises.has(id))
}

// Whether an order's shelter is a stop, or else is no less served than any that has just become
// one.
spec fn is_not_passed_over(
  state: State,
  source: Source,
  earlier: Stops,
  stops: Stops,
  id: OrderId,
) -> Bool {
  order = state.orders.row(id) else return true
  stops.shelters.has(order.shelter) or every chosen in stops.shelters {
    earlier.shelters.has(chosen)
      or not is_less_served(state, source.round, source.batch_id, order.shelter, chosen)
  }
}

// Makes stops of the candidates' least served shelters, and returns the orders that are at a stop.
fn choose_stops(
  state: State,
  source: Source,
  candidates: [OrderId],
  edit stops: Stops,
) -> List<OrderId> {
  proved require are_distinct(candidates)
  proved require every id in candidates { is_admitted(state, stops, id) }
  claim stops.follows(old stops) and are_distinct(result)
  claim every id: OrderId {
    result.has(id) == (candidates.has(id) and is_at_stop(state, stops, id))
  }

  claim result.size > 0 or identical(stops, old stops)

  // A candidate is only left out if the limit has been reached.
  claim every id in candidates {
    is_at_stop(state, stops, id) == is_admitted(state, stops, id)
  }

  // It never passes over a less served shelter.
  claim every id in candidates { is_not_passed_over(state, source, old stops, stops, id) }

  // The candidates are oldest first, so that decides a tie. Each shelter's orders are only added up
  // once in a route, since it then becomes a stop or else never can.
  var newcomers = Set<Name>()
  for at, id in candidates {
    invariant every done in candidates[..at] {
      state.orders.row(done) is some(order)
        and (stops.shelters.has(order.shelter) or newcomers.has(order.shelter))
    }

    invariant every shelter in newcomers {
      any done in candidates { state.orders.row(done)?.shelter == shelter }
    }

    shelter = state.order(id).shelter
    if not stops.shelters.has(shelter) { newcomers.add(shelter) }
  }

  in_order = standings.least_served_first(state, source.round, source.batch_id, newcomers.keys())
  for at, shelter in in_order {
    invariant identical(stops, old stops) or any done in in_order[..at] { stops.shelters.has(done) }
    invariant every done in in_order[..at] { stops.shelters.has(done) == stops.admits(done) }

    stops.add_if_admitted(shelter)
  }

  var served = List<OrderId>()
  for at, id in candidates {
    invariant every other: OrderId {
      served.has(other) == (candidates[..at].has(other) and is_at_stop(state, stops, other))
    }

    if stops.shelters.has(state.order(id).shelter) { served.push(id) }
  }

  served
}

// ---- Step 3: share the food among the stops' orders, and load every share ----

// Shares the free food and these orders' promises among them, or as much of that as fits.
fn share_out(
  state: State,
  edit vehicle: Vehicle,
  renewal: Renewal,
  served: [OrderId],
) -> List<Share> {
  spec room = room_in(state, old vehicle.load_id)
  spec free = renewal.free
  spec promises = renewal.promises
  proved require free >= 0
    and every id in served { (promises.get(id) else 0) <= waiting_in(state, id) }
  claim result.size == served.size and every i, id in served { result[i].order == id }

  // The shares all fit, and what they take beyond their own promises is free food.
  claim result.sum(share => share.portions) <= room
  claim 0 <= unpromised_part(result, promises) <= free

  // If there's room to spare, every promise is met, and either the free food or the need is gone.
  claim if result.sum(share => share.portions) < room {
    (every share in result { share.portions >= (promises.get(share.order) else 0) })
      and (unpromised_part(result, promises) == free
        or every share in result { share.portions == waiting_in(state, share.order) })
  }

  claim every id in served {
    if room > 0 and waiting_in(state, id) > 0 and free + (promises.get(id) else 0) > 0 {
      result.sum(share => share.portions) > 0
    }
  }

  demands = served.map(id => Demand {
    waiting: state.order(id).waiting,
    promised: renewal.promises.get(id) else 0,
    elsewhere: vehicle.promise_totals.to(id),
    credit: vehicle.credits.get(id) else 0,
  })

  promised = demands.sum(demand => Int(demand.promised))
  amount = min(renewal.free + promised, vehicle.room(state))
  allotment = sharing.share_batch(Count(amount), demands)
  for i, id in served { vehicle.credits[id] = allotment.credits[i] }

  shares =
    List.filled_by(served.size, i => Share { order: served[i], portions: allotment.shares[i] })

  // For the claims on `unpromised_part`: promises are met before any free food is shared.
  prove every i, demand in demands {
    demand.promised == (promises.get(served[i]) else 0) <= demand.waiting
  }

  prove demands.sum(demand => min(demand.promised, demand.waiting)) == promised
  prove shares.sum(share => share.portions) == allotment.shares.sum()
  prove shares.sum(share => promises.get(share.order) else 0) == promised
  prove if promised > amount {
    every share in shares { share.portions <= (promises.get(share.order) else 0) }
  }

  prove if promised > amount { unpromised_part(shares, promises) == 0 }
  prove if promised <= amount {
    every share in shares { share.portions >= (promises.get(share.order) else 0) }
  }

  prove if promised <= amount {
    unpromised_part(shares, promises) == allotment.shares.sum() - promised
  }

  shares
}

// What these shares take beyond their orders' promises.
spec fn unpromised_part(shares: [Share], promises: Promises) -> Int {
  shares.sum(share => max(share.portions - (promises.get(share.order) else 0), 0))
}

fn load_all(edit state: State, load_id: LoadId, source: Source, shares: [Share]) {
  spec batch_id = source.batch_id
  spec total = shares.sum(share => share.portions)
  proved require may_carry(state, load_id, batch_id) and total <= room_in(state, load_id)
  proved require every share in shares { wants_in(state, source.round, batch_id, share.order) }
  proved require has_each_order_once(shares)

  claim sends_just(old state, state, shares) and are_drops_for(old state, state, shares)
  claim loads_from_batch(old state, state, load_id, source.round, batch_id)
  claim ready_in(state, batch_id) == ready_in(old state, batch_id) - total
  claim room_in(state, load_id) == room_in(old state, load_id) - total
  claim total > 0 or are_counts_kept(old state, state)

  in_order = turns.in_loading_order(state, shares)
  _ = loading.load_shares(edit state, load_id, source.round, source.batch_id, in_order)
}

// Whether each of these orders has been sent its share, and no other has been sent any.
spec fn sends_just(before: State, after: State, shares: [Share]) -> Bool {
  (every share in shares { sent_since(before, after, share.order) == share.portions })
    and every id: OrderId {
      shares.any(share => share.order == id) or sent_since(before, after, id) == 0
    }
}

// ---- Step 4: take what each order was sent off its promise ----

fn promises_left(promises: Promises, shares: [Share]) -> Promises {
  proved require has_each_order_once(shares)

  claim is_left_of(result, promises, shares)
  claim every id, _ in result { promises.has(id) }
  claim total_of(result)
    == total_of(promises) - shares.sum(share => share.portions) + unpromised_part(shares, promises)

  var left = copy promises
  for at, Share { order, portions } in shares {
    invariant every other: OrderId {
      shares[..at].any(done => done.order == other) or left.get(other) == promises.get(other)
    }

    invariant total_of(left)
      == total_of(promises)
        - shares[..at].sum(done => done.portions)
        + unpromised_part(shares[..at], promises)

    promise = left.get(order) else 0
    if promise > portions { left[order] = promise - portions } else { left.swap_remove(order) }
  }

  left
}

spec fn is_left_of(left: Promises, promises: Promises, shares: [Share]) -> Bool {
  (every share in shares {
    (left.get(share.order) else 0) == max((promises.get(share.order) else 0) - share.portions, 0)
  })
    and every id: OrderId {
      shares.any(share => share.order == id) or left.get(id) == promises.get(id)
    }
}
