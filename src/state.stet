// The stored data, and the rules that every change to it has to follow. No row is ever removed, so
// that a request can be recognized however late it's repeated.
import server/saved_state
import server/store
import ./orders { Order }
import ./terms { Name, OrderId, Reference }

// In an index, a mealtime is its word.
pub data OrderIndexes {
  reference: store.Index<(Name, Reference)>,
  shelter: store.Index<Name>,
  shelter_and_mealtime: store.Index<(Name, Text)>,
}

pub OrderIndexes is store.Indexes<OrderId, Order> {
  fn add_keys(edit self, _id: OrderId, order: Order) {
    @reference.add_unique((order.shelter, order.reference))
    @shelter.add(order.shelter)
    @shelter_and_mealtime.add((order.shelter, order.need.mealtime.word()))
  }
}

pub type State {
  pub orders: store.Table<OrderId, Order, store.InMemory, OrderIndexes> = store.Table(),
}

pub State is store.Tables

pub const database = saved_state.Database<State>.new()

pub State is saved_state.Stored {
  // This runs after every change, and nothing is saved if a rule is broken.
  fn rules(before: State, after: State, edit tx: saved_state.Tx) {
    needs_are_fixed = after.orders.all_changes(before.orders, (_, earlier, later) => {
      earlier is not some(was) or (later is some(now) and now.need == was.need)
    })

    tx.guard_rule("what an order asks for never changes", needs_are_fixed)
  }
}
