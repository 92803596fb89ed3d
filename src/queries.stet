// The requests that only read, and which role may send each.
import ./parties { Party }
import ./protocol { Query }
import ./rejection { Rejection }
import ./replies
import ./state { State }
import ./terms { Mealtime, Name }

// Returns the reply.
pub fn run(state: State, party: Party, query: Query) -> Text {
  replies.listing(match (party.role, query) {
    (:shelter, :orders(mealtime)) => orders_of(state, party.name, mealtime)
    (:kitchen, :batches(mealtime)) => batches_of(state, party.name, mealtime)
    else => fail Rejection.forbidden
  })
}

fn orders_of(state: State, shelter: Name, mealtime: Mealtime) -> List<Text> {
  rows = state.orders.all_with_key(it => it.shelter_and_mealtime, (shelter, mealtime.word()))
  rows.map(row => replies.order_line(row.key(), row.value()))
}

fn batches_of(state: State, kitchen: Name, mealtime: Mealtime) -> List<Text> {
  rows = state.batches.all_with_key(it => it.kitchen_and_mealtime, (kitchen, mealtime.word()))
  rows.map(row => replies.batch_line(row.key(), row.value()))
}
