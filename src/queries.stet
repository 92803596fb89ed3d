// The requests that only read, and which role may send each.
import ./parties { Party }
import ./progress { Progress }
import ./protocol { Query }
import ./rejection { Rejection }
import ./replies
import ./state { State }
import ./terms { DropId, Mealtime, Name }

const drops_per_page = 1_000

// Returns the reply.
pub fn run(state: State, party: Party, query: Query) -> Text {
  replies.listing(match (party.role, query) {
    (:shelter, :orders(mealtime)) => orders_of(state, party.name, mealtime)
    (:kitchen, :batches(mealtime)) => batches_of(state, party.name, mealtime)
    (_, :needs(mealtime)) => needs(state, mealtime)
    (_, :pickups(mealtime)) => pickups(state, mealtime)
    (_, :shelters(mealtime)) => waiting_shelters(state, mealtime)
    (_, :mealtimes) => open_mealtimes(state)
    (_, :drops(after)) => traveling_drops(state, party, after)
    else => fail Rejection.forbidden
  })
}

fn orders_of(state: State, shelter: Name, mealtime: Mealtime) -> List<Text> {
  rows = state.orders.all_with_key(it => it.shelter_and_mealtime, (shelter, mealtime.key()))
  rows.map(row => replies.order_line(row.key(), row.value()))
}

fn batches_of(state: State, kitchen: Name, mealtime: Mealtime) -> List<Text> {
  rows = state.batches.all_with_key(it => it.kitchen_and_mealtime, (kitchen, mealtime.key()))
  rows.map(row => replies.batch_line(row.key(), row.value()))
}

// What's waiting for each diet, over all shelters.
fn needs(state: State, mealtime: Mealtime) -> List<Text> {
  var totals = Map<Text, Int>()
  for row in state.orders.all_with_key(it => it.waiting_for, mealtime.key()) {
    order = row.value()
    totals.get_or_insert(order.need.diet.word(), 0) += order.waiting
  }

  totals.map((diet, waiting) => "diet={diet} waiting={waiting}").sorted()
}

// What's ready at each kitchen.
fn pickups(state: State, mealtime: Mealtime) -> List<Text> {
  var totals = Map<Name, Int>()
  for row in state.batches.all_with_key(it => it.ready_for, mealtime.key()) {
    batch = row.value()
    totals.get_or_insert(batch.kitchen, 0) += batch.ready
  }

  totals.map((kitchen, ready) => "kitchen={kitchen} ready={ready}").sorted()
}

// A shelter's portions, added up over its orders for one mealtime.
data ShelterTotals { shelter: Name, progress: Progress }

// The shelters that have portions waiting, with the least served first.
fn waiting_shelters(state: State, mealtime: Mealtime) -> List<Text> {
  var shelters = Set<Name>()
  for row in state.orders.all_with_key(it => it.waiting_for, mealtime.key()) {
    shelters.add(row.value().shelter)
  }

  var rows = shelters.keys().map(shelter => totals_of(state, shelter, mealtime))
  rows.sort_with((a, b) => a.is_before(b))
  rows.map(row => {
    Progress { sent, needed } = row.progress
    "shelter={row.shelter} sent={sent} waiting={needed - sent}"
  })
}

// This counts the orders that have left the queue too.
fn totals_of(state: State, shelter: Name, mealtime: Mealtime) -> ShelterTotals {
  var sent = 0, needed = 0
  for row in state.orders.all_with_key(it => it.shelter_and_mealtime, (shelter, mealtime.key())) {
    order = row.value()
    sent += order.sent()
    needed += order.needed()
  }

  ShelterTotals { shelter, progress: Progress { sent, needed } }
}

fn ShelterTotals.is_before(self, other: ShelterTotals) -> Bool {
  @progress.is_behind(other.progress)
    or (@progress.is_level_with(other.progress) and @shelter < other.shelter)
}

// A mealtime's portions, added up over all shelters and kitchens.
data MealtimeTotals { waiting: Int = 0, ready: Int = 0 }

// The mealtimes that have portions waiting or ready, with the earliest first.
fn open_mealtimes(state: State) -> List<Text> {
  var totals = Map<Mealtime, MealtimeTotals>()
  for row in state.orders.all_by(it => it.waiting_for) {
    order = row.value()
    totals.get_or_insert(order.need.mealtime, MealtimeTotals {}).waiting += order.waiting
  }

  for row in state.batches.all_by(it => it.ready_for) {
    batch = row.value()
    totals.get_or_insert(batch.offer.mealtime, MealtimeTotals {}).ready += batch.ready
  }

  var rows = totals.map((mealtime, total) => (mealtime, total))
  rows.sort_by(((mealtime, _)) => mealtime.key())
  rows.map(((mealtime, total)) => {
    "mealtime={mealtime.word()} waiting={total.waiting} ready={total.ready}"
  })
}

fn traveling_drops(state: State, party: Party, after: DropId?) -> List<Text> {
  rows = state.drops.all_with_key(it => it.traveling, (party.role.name, party.name))
  rows.after(after)
    .limit(drops_per_page)
    .map(row => replies.drop_line(state, row.key(), row.value()))
}
