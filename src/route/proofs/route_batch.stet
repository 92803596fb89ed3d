// The lemmas for the claims of `load_for_stops`. None of this runs.
part of route_batch

// Only the third round keeps any back, and it sends nothing to a dietary order.
proof fn shows_keeps_back_the_same(
  before: State,
  after: State,
  load_id: LoadId,
  source: Source,
  stops: Stops,
) {
  require only_sends_food(before, after, load_id)
  require only_sends_to_stops(before, after, source.round, source.batch_id, stops)
  claim keeps_back_the_same(before, after, source.round)

  prove every id: BatchId {
    if source.round is :spare { dietary_need(after, id) == dietary_need(before, id) }
  } by {
    reserves.need_stays(before, after, load_id, id)
  }
}

// Each order was sent its share, which is what came off its promise.
proof fn shows_takes_off_promises(
  before: State,
  after: State,
  load_id: LoadId,
  source: Source,
  renewed: Promises,
  shares: [Share],
  left: Promises,
) {
  require only_sends_food(before, after, load_id)
  require sends_just(before, after, shares) and is_left_of(left, renewed, shares)
  require every id, _ in left { is_served_in(before, source.round, id) }
  require every id: OrderId {
    promised_in(after, source.batch_id, id)
      == (left.get(id) else promised_outside(before, source.round, source.batch_id, id))
  }

  claim takes_off_promises(before, after, source.round, source.batch_id, renewed)
  claim are_promises_of_round(after, source.round, source.batch_id, left)
}

proof fn shows_can_keep_promises(after: State, source: Source, left: Promises) {
  require are_promises_of_round(after, source.round, source.batch_id, left)
  require total_of(left) <= usable_in(after, source.round, source.batch_id)
  claim can_keep_promises(after, source.round, source.batch_id)
}

// This is for a vehicle that still has room, so every promise to a stop has been met. Either the
// free food is gone too, and what's left is owed to other shelters, or no stop waits for any more.
proof fn shows_is_spent_for_stops(
  before: State,
  after: State,
  load_id: LoadId,
  source: Source,
  renewal: Renewal,
  shares: [Share],
  left: Promises,
  stops: Stops,
) {
  spec round = source.round
  spec batch_id = source.batch_id
  spec unused = renewal.free - unpromised_part(shares, renewal.promises)

  require only_sends_food(before, after, load_id) and renewal.is_right_for(before, source)
  require sends_just(before, after, shares) and is_left_of(left, renewal.promises, shares)
  require are_promises_of_round(after, round, batch_id, left)
  require total_of(left) + unused == usable_in(after, round, batch_id)
    and 0 <= unused <= renewal.free
  require every id: OrderId {
    if is_candidate(before, source, renewal, stops, id) { shares.any(share => share.order == id) }
  }

  require every share in shares { share.portions >= (renewal.promises.get(share.order) else 0) }
  require unused == 0 or every share in shares { share.portions == waiting_in(before, share.order) }

  claim is_spent_for_stops(after, round, batch_id, stops)

  if unused == 0 {
    prove every id: OrderId { (left.get(id) else 0) == owed_in(after, round, batch_id, id) }
    prove is_all_owed_to_others(after, round, batch_id, stops, left)
  } else {
    prove every id: OrderId {
      not (wants_in(after, round, batch_id, id) and is_admitted(after, stops, id))
    }
  }
}
