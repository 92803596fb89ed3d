// How a load keeps the rules on drops in state.stet. The prover can't follow those rules through
// all of a load's loops by itself, so each function that loads claims `are_drops_booked`. None of
// this runs.
import ./facts { may_carry, suits }
import ./state {
  State, do_batches_add_up, do_loads_add_up, does_delivered_add_up, does_traveling_add_up,
}
import ./terms { BatchId, DropId, LoadId, OrderId }

// Whether each new drop is right for its order, its batch and its load, and is counted by all
// three.
pub spec fn are_drops_booked(before: State, after: State) -> Bool {
  are_new_drops_right(before, after)
    and are_in_one_change(before, after)
    and (every id: OrderId { is_traveling_booked(before, after, id) })
    and (every id: OrderId { is_delivered_booked(before, after, id) })
    and (every id: BatchId { is_batch_booked(before, after, id) })
    and every id: LoadId { is_load_booked(before, after, id) }
}

spec fn are_new_drops_right(before: State, after: State) -> Bool {
  every id: DropId {
    if before.drops.row(id) is none and after.drops.row(id) is some(drop) {
      suits(after, drop.batch, drop.order)
        and may_carry(after, drop.load, drop.batch)
        and after.orders.row(drop.order)?.shelter == drop.parties.shelter
        and after.batches.row(drop.batch)?.kitchen == drop.parties.kitchen
        and after.loads.row(drop.load)?.driver == drop.parties.driver
    }
  }
}

spec fn are_in_one_change(before: State, after: State) -> Bool {
  after.orders.has_same_origin(before.orders)
    and after.batches.has_same_origin(before.batches)
    and after.loads.has_same_origin(before.loads)
    and after.drops.has_same_origin(before.drops)
}

spec fn is_traveling_booked(before: State, after: State, id: OrderId) -> Bool {
  after.drops.sum_change(before.drops, drop => {
    if drop.order == id {
      if drop.arrived is none { drop.portions } else { 0 }
    } else {
      0
    }
  }) == some((after.orders.row(id)?.traveling else 0) - (before.orders.row(id)?.traveling else 0))
}

spec fn is_delivered_booked(before: State, after: State, id: OrderId) -> Bool {
  after.drops.sum_change(before.drops, drop => if drop.order == id {
    drop.arrived else 0
  } else {
    0
  }) == some((after.orders.row(id)?.delivered else 0) - (before.orders.row(id)?.delivered else 0))
}

spec fn is_batch_booked(before: State, after: State, id: BatchId) -> Bool {
  after.drops.sum_change(before.drops, drop => if drop.batch == id { drop.portions } else { 0 })
    == some((after.batches.row(id)?.loaded else 0) - (before.batches.row(id)?.loaded else 0))
}

spec fn is_load_booked(before: State, after: State, id: LoadId) -> Bool {
  after.drops.sum_change(before.drops, drop => if drop.load == id { drop.portions } else { 0 })
    == some((after.loads.row(id)?.portions else 0) - (before.loads.row(id)?.portions else 0))
}

// The same totals, in the words of the rules.
pub spec fn do_totals_add_up(before: State, after: State) -> Bool {
  does_traveling_add_up(before, after)
    and does_delivered_add_up(before, after)
    and do_batches_add_up(before, after)
    and do_loads_add_up(before, after)
}

pub proof fn booked_drops_add_up(before: State, after: State) {
  require are_drops_booked(before, after)
  claim do_totals_add_up(before, after)

  traveling_adds_up(before, after)
  delivered_adds_up(before, after)
  batches_add_up(before, after)
  loads_add_up(before, after)
}

// Each of these takes a long search, so it gets only the facts that it needs.
proof fn traveling_adds_up(before: State, after: State) {
  require are_in_one_change(before, after)
  require every id: OrderId { is_traveling_booked(before, after, id) }
  claim does_traveling_add_up(before, after)
}

proof fn delivered_adds_up(before: State, after: State) {
  require are_in_one_change(before, after)
  require every id: OrderId { is_delivered_booked(before, after, id) }
  claim does_delivered_add_up(before, after)
}

proof fn batches_add_up(before: State, after: State) {
  require are_in_one_change(before, after)
  require every id: BatchId { is_batch_booked(before, after, id) }
  claim do_batches_add_up(before, after)
}

proof fn loads_add_up(before: State, after: State) {
  require are_in_one_change(before, after)
  require every id: LoadId { is_load_booked(before, after, id) }
  claim do_loads_add_up(before, after)
}
