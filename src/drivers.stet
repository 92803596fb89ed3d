// What a driver can do, which is to have a vehicle loaded.
import ./loads { Drop, Load, Route, Trip }
import ./quotas
import ./rejection { Rejection }
import ./sharing { Demand }
import ./state { Promises, State }
import ./terms { BatchId, Count, DropId, LoadId, Name, OrderId, Portions, Reference }

// Fills a vehicle from a kitchen's batches. A repeat gets the id of the first load.
pub fn issue_load(edit state: State, driver: Name, reference: Reference, trip: Trip) -> LoadId {
  if state.loads.find(it => it.reference, (driver, reference)) is some((id, earlier)) {
    if earlier.trip != trip { fail Rejection.conflict }
    return id
  }

  quotas.check_total(state.loads.count_by(it => it.driver, driver))

  id = LoadId(state.loads.size() + 1)
  state.loads.insert(id, Load(driver, reference, trip))
  batch_ids = batches_in_loading_order(state, trip)
  for batch_id in batch_ids {
    invariant state.loads.row(id) is some(load) and load.trip == trip
    invariant every other in batch_ids { is_for_trip(state, other, trip) }

    if state.load(id).room() == 0 { break }
    load_from_batch(edit state, id, batch_id)
  }

  if state.load(id).portions == 0 { fail Rejection.nothing }
  id
}

// Dietary batches go first, so that they aren't stuck behind the regular ones when vehicles are
// few. Among them the plainest go first, which saves the others for those who can eat nothing else.
fn batches_in_loading_order(state: State, trip: Trip) -> List<BatchId> {
  claim every id in result { is_for_trip(state, id, trip) }

  key = (trip.kitchen, trip.mealtime.word())
  var batches = state.batches.all_with_key(it => it.kitchen_and_mealtime, key).to_list()

  // The index goes by a mealtime's word, and a proof doesn't know that no two have the same one.
  batches.retain(((_, batch)) => batch.ready > 0 and batch.offer.mealtime == trip.mealtime)
  batches.sort_by(((_, batch)) => (batch.offer.diet.is_regular(), batch.offer.diet.labels_met()))
  batches.map(((id, _)) => id)
}

// Shares out a batch, and loads the shares, oldest order first, until the vehicle is full. The rest
// are kept as promises for the next vehicle.
fn load_from_batch(edit state: State, load_id: LoadId, batch_id: BatchId) {
  proved require may_carry(state, load_id, batch_id)

  // All of each share is sent or promised, and an order that has no share gets neither.
  claim every (id, share) in shares_of(old state, batch_id) {
    sent_since(old state, state, id) + promised_in(state, batch_id, id) == share
  }

  claim every id: OrderId {
    wants(old state, batch_id, id)
      or (sent_since(old state, state, id) == 0 and promised_in(state, batch_id, id) == 0)
  }

  // What's sent is from this batch and on this vehicle, and other batches keep their promises.
  claim adds_drops_of(old state, state, load_id, batch_id)
  claim only_sends_food(old state, state, load_id)
  claim state.promises.differs_only_at(old state.promises, batch_id)

  // Nothing is left as a promise while there's room for it.
  claim room_in(state, load_id) == 0 or state.promises.row(batch_id) is none

  promises = load_shares(edit state, load_id, batch_id, shares_of(state, batch_id))
  if promises.is_empty() {
    state.promises.remove(batch_id)
  } else {
    state.promises.put(batch_id, promises)
  }
}

// Returns what there was no room for.
fn load_shares(
  edit state: State,
  load_id: LoadId,
  batch_id: BatchId,
  shares: [(OrderId, Count)],
) -> Promises {
  proved require may_carry(state, load_id, batch_id)
  proved require every share in shares { suits(state, batch_id, share.0) }
  proved require every j in 0..shares.size {
    every i in 0..j { shares[i].0 != shares[j].0 }
  }

  claim every (id, share) in shares {
    sent_since(old state, state, id) + (result.get(id) else 0) == share
  }

  claim every id: OrderId {
    shares.any(share => share.0 == id)
      or (sent_since(old state, state, id) == 0 and not result.has(id))
  }

  claim adds_drops_of(old state, state, load_id, batch_id)
  claim only_sends_food(old state, state, load_id)
  claim room_in(state, load_id) == 0 or result.is_empty()

  var room = state.load(load_id).room(), promises = Promises()
  for at, (order_id, share) in shares {
    invariant every other in shares { suits(state, batch_id, other.0) }
    invariant may_carry(state, load_id, batch_id) and room == room_in(state, load_id)
    invariant every i in 0..at {
      sent_since(old state, state, shares[i].0) + (promises.get(shares[i].0) else 0) == shares[i].1
    }

    invariant every id: OrderId {
      shares[..at].any(done => done.0 == id)
        or (sent_since(old state, state, id) == 0 and not promises.has(id))
    }

    invariant adds_drops_of(old state, state, load_id, batch_id)
    invariant only_sends_food(old state, state, load_id)
    invariant room == 0 or promises.is_empty()

    portions = min(share, room)
    if portions > 0 { dispatch(edit state, load_id, batch_id, order_id, portions) }

    if portions < share { promises[order_id] = share - portions }
    room -= portions
  }

  promises
}

// Returns the waiting orders that a batch suits, oldest first, each with its share.
fn shares_of(state: State, batch_id: BatchId) -> List<(OrderId, Count)> {
  // Every one of them is listed once, and no other order is.
  claim every share in result { wants(state, batch_id, share.0) }
  claim every id: OrderId {
    if wants(state, batch_id, id) { result.any(share => share.0 == id) }
  }

  claim every j in 0..result.size {
    every i in 0..j { result[i].0 != result[j].0 }
  }

  // The shares are the fair ones for what's stored of the batch and of those orders.
  claim result.map(share => Int(share.1)) == sharing.share_batch(
    ready_in(state, batch_id),
    result.map(share => demand_of(state, batch_id, share.0)),
  )

  (ids, demands) = demands_on(state, batch_id)
  shares = sharing.share_batch(state.batch(batch_id).ready, demands)
  List.filled_by(ids.size, i => (ids[i], Count(shares[i])))
}

fn demands_on(state: State, batch_id: BatchId) -> (List<OrderId>, List<Demand>) {
  claim every id: OrderId { result.0.has(id) == wants(state, batch_id, id) }
  claim every j in 0..result.0.size {
    every i in 0..j { result.0[i] != result.0[j] }
  }

  claim result.1 == result.0.map(id => demand_of(state, batch_id, id))

  batch = state.batch(batch_id)
  promises = state.promises.get(batch_id) else Map()
  var ids = List<OrderId>(), demands = List<Demand>()
  for row in state.orders.all_with_key(it => it.waiting_for, batch.offer.mealtime.word()) {
    invariant every id: OrderId {
      ids.has(id) == (wants(state, batch_id, id) and not _rest.rows_left().has(id))
    }

    invariant every j in 0..ids.size {
      every i in 0..j { ids[i] != ids[j] }
    }

    invariant demands == ids.map(id => demand_of(state, batch_id, id))

    order = row.value()
    if not batch.offer.can_fill(order.need) { continue }
    ids.push(row.key())
    demands.push(Demand {
      waiting: order.waiting,
      promised: promises.get(row.key()) else 0,
      has_dietary_need: not order.need.diet.is_regular(),
    })
  }

  (ids, demands)
}

spec fn wants(state: State, batch_id: BatchId, order_id: OrderId) -> Bool {
  suits(state, batch_id, order_id) and waiting_in(state, order_id) > 0
}

spec fn demand_of(state: State, batch_id: BatchId, order_id: OrderId) -> Demand {
  Demand {
    waiting: waiting_in(state, order_id),
    promised: promised_in(state, batch_id, order_id),
    has_dietary_need: state.orders.row(order_id) is some(order) and order.need.diet.labels.size > 0,
  }
}

spec fn waiting_in(state: State, id: OrderId) -> Count { state.orders.row(id)?.waiting else 0 }
spec fn ready_in(state: State, id: BatchId) -> Count { state.batches.row(id)?.ready else 0 }

spec fn promised_in(state: State, batch_id: BatchId, order_id: OrderId) -> Count {
  state.promises.row(batch_id)?.get(order_id) else 0
}

spec fn suits(state: State, batch_id: BatchId, order_id: OrderId) -> Bool {
  state.orders.row(order_id) is some(order)
    and state.batches.row(batch_id) is some(batch)
    and batch.offer.can_fill(order.need)
}

spec fn is_for_trip(state: State, batch_id: BatchId, trip: Trip) -> Bool {
  state.batches.row(batch_id) is some(batch)
    and batch.kitchen == trip.kitchen
    and batch.offer.mealtime == trip.mealtime
}

spec fn may_carry(state: State, load_id: LoadId, batch_id: BatchId) -> Bool {
  state.loads.row(load_id) is some(load) and is_for_trip(state, batch_id, load.trip)
}

spec fn room_in(state: State, id: LoadId) -> Int {
  load = state.loads.row(id) else return 0
  load.trip.capacity - load.portions
}

spec fn sent_since(before: State, after: State, id: OrderId) -> Int {
  (after.orders.row(id)?.traveling else 0) - (before.orders.row(id)?.traveling else 0)
}

// Whether the only change to the drops is that this load has new ones from this batch.
spec fn adds_drops_of(before: State, after: State, load_id: LoadId, batch_id: BatchId) -> Bool {
  every id: DropId {
    after.drops.row(id) == before.drops.row(id)
      or (before.drops.row(id) is none
        and after.drops.row(id) is some(drop)
        and drop.load == load_id
        and drop.batch == batch_id)
  }
}

// Whether orders, batches and loads are as they were, but for portions that have left the queue and
// the kitchen for this load.
spec fn only_sends_food(before: State, after: State, load_id: LoadId) -> Bool {
  orders_are_kept = every id: OrderId {
    match (before.orders.row(id), after.orders.row(id)) {
      (some(was), some(now)) => (now.shelter, now.reference, now.need)
          == (was.shelter, was.reference, was.need)
        and (now.delivered, now.canceled) == (was.delivered, was.canceled)
        and now.waiting <= was.waiting
      (was, now) => was is none and now is none
    }
  }

  batches_are_kept = every id: BatchId {
    match (before.batches.row(id), after.batches.row(id)) {
      (some(was), some(now)) => (now.kitchen, now.reference, now.offer)
          == (was.kitchen, was.reference, was.offer)
        and now.discarded == was.discarded
        and now.ready <= was.ready
      (was, now) => was is none and now is none
    }
  }

  orders_are_kept
    and batches_are_kept
    and after.loads.differs_only_at(before.loads, load_id)
    and before.loads.row(load_id) is some(was)
    and after.loads.row(load_id) is some(now)
    and (now.driver, now.reference, now.trip) == (was.driver, was.reference, was.trip)
}

// Moves portions from a batch onto a vehicle, as a new drop.
fn dispatch(
  edit state: State,
  load_id: LoadId,
  batch_id: BatchId,
  order_id: OrderId,
  portions: Portions,
) {
  proved require suits(state, batch_id, order_id)
  proved require portions <= room_in(state, load_id) and may_carry(state, load_id, batch_id)

  var order = state.order(order_id), batch = state.batch(batch_id), load = state.load(load_id)
  order.dispatch(portions)
  batch.hand_over(portions)
  load.add(portions)

  route = Route { kitchen: batch.kitchen, driver: load.driver, shelter: order.shelter }
  drop = Drop { load: load_id, batch: batch_id, order: order_id, route, portions }
  state.drops.insert(DropId(state.drops.size() + 1), drop)
  state.orders.put(order_id, order)
  state.batches.put(batch_id, batch)
  state.loads.put(load_id, load)
}
