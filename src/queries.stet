// The requests that only read, and which role may send each.
import ./parties { Party }
import ./protocol { Query }
import ./rejection { Rejection }
import ./replies
import ./state { State }
import ./terms { DropId, Mealtime, Name }

const drops_per_page = 1_000

// Returns the reply.
pub fn run(state: State, party: Party, query: Query) -> Text {
  replies.listing(match (party.role, query) {
    (:shelter, :orders(mealtime)) => orders_of(state, party.name, mealtime)
    (:kitchen, :batches(mealtime)) => batches_of(state, party.name, mealtime)
    (_, :needs(mealtime)) => needs(state, mealtime)
    (_, :pickups(mealtime)) => pickups(state, mealtime)
    (_, :drops(after)) => traveling_drops(state, party, after)
    else => fail Rejection.forbidden
  })
}

fn orders_of(state: State, shelter: Name, mealtime: Mealtime) -> List<Text> {
  rows = state.orders.all_with_key(it => it.shelter_and_mealtime, (shelter, mealtime.word()))
  rows.map(row => replies.order_line(row.key(), row.value()))
}

fn batches_of(state: State, kitchen: Name, mealtime: Mealtime) -> List<Text> {
  rows = state.batches.all_with_key(it => it.kitchen_and_mealtime, (kitchen, mealtime.word()))
  rows.map(row => replies.batch_line(row.key(), row.value()))
}

// What's waiting for each diet, over all shelters.
fn needs(state: State, mealtime: Mealtime) -> List<Text> {
  var totals = Map<Text, Int>()
  for row in state.orders.all_with_key(it => it.waiting_for, mealtime.word()) {
    order = row.value()
    totals.get_or_insert(order.need.diet.word(), 0) += order.waiting
  }

  totals.map((diet, waiting) => "diet={diet} waiting={waiting}").sorted()
}

// What's ready at each kitchen.
fn pickups(state: State, mealtime: Mealtime) -> List<Text> {
  var totals = Map<Name, Int>()
  for row in state.batches.all_with_key(it => it.ready_for, mealtime.word()) {
    batch = row.value()
    totals.get_or_insert(batch.kitchen, 0) += batch.ready
  }

  totals.map((kitchen, ready) => "kitchen={kitchen} ready={ready}").sorted()
}

fn traveling_drops(state: State, party: Party, after: DropId?) -> List<Text> {
  rows = state.drops.all_with_key(it => it.traveling, (party.role.name, party.name))
  rows.after(after)
    .limit(drops_per_page)
    .map(row => replies.drop_line(state, row.key(), row.value()))
}
