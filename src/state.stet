// The stored data, and the rules that every change to it has to follow. No row is ever removed, so
// that a request can be recognized however late it's repeated.
import server/saved_state
import server/store
import ./batches { Batch }
import ./orders { Order }
import ./terms { BatchId, Name, OrderId, Reference }

// In an index, a mealtime is its word.
pub data OrderIndexes {
  reference: store.Index<(Name, Reference)>,
  shelter: store.Index<Name>,
  shelter_and_mealtime: store.Index<(Name, Text)>,
}

pub OrderIndexes is store.Indexes<OrderId, Order> {
  fn add_keys(edit self, _id: OrderId, order: Order) {
    @reference.add_unique((order.shelter, order.reference))
    @shelter.add(order.shelter)
    @shelter_and_mealtime.add((order.shelter, order.need.mealtime.word()))
  }
}

pub data BatchIndexes {
  reference: store.Index<(Name, Reference)>,
  kitchen: store.Index<Name>,
  kitchen_and_mealtime: store.Index<(Name, Text)>,
}

pub BatchIndexes is store.Indexes<BatchId, Batch> {
  fn add_keys(edit self, _id: BatchId, batch: Batch) {
    @reference.add_unique((batch.kitchen, batch.reference))
    @kitchen.add(batch.kitchen)
    @kitchen_and_mealtime.add((batch.kitchen, batch.offer.mealtime.word()))
  }
}

pub type State {
  pub orders: store.Table<OrderId, Order, store.InMemory, OrderIndexes> = store.Table(),
  pub batches: store.Table<BatchId, Batch, store.InMemory, BatchIndexes> = store.Table(),
}

pub State is store.Tables

pub const database = saved_state.Database<State>.new()

pub State is saved_state.Stored {
  // This runs after every change, and nothing is saved if a rule is broken.
  fn rules(before: State, after: State, edit tx: saved_state.Tx) {
    needs_are_fixed = after.orders.all_changes(before.orders, (_, earlier, later) => {
      earlier is not some(was) or (later is some(now) and now.need == was.need)
    })

    tx.guard_rule("what an order asks for never changes", needs_are_fixed)

    offers_are_fixed = after.batches.all_changes(before.batches, (_, earlier, later) => {
      earlier is not some(was) or (later is some(now) and now.offer == was.offer)
    })

    tx.guard_rule("what a kitchen called in never changes", offers_are_fixed)
  }
}
