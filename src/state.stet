// The stored data, and the rules that every change to it has to follow. No row is ever removed, so
// that a request can be recognized however late it's repeated.
import server/saved_state
import server/store
import ./batches { Batch }
import ./diets { Diet }
import ./facts { is_only_sent_food_for }
import ./loads { Drop, Load }
import ./orders { Order }
import ./parties { Role }
import ./terms { BatchId, Count, DropId, LoadId, MealtimeKey, Name, OrderId, Reference }

pub data OrderIndexes {
  reference: store.Index<(Name, Reference)>,
  shelter: store.Index<Name>,
  shelter_and_mealtime: store.Index<(Name, MealtimeKey)>,
  waiting_for: store.Index<MealtimeKey>,  // The queue for each mealtime.
  // The same, split by whether an order is dietary.
  waiting_by_kind: store.Index<(MealtimeKey, Bool)>,
}

pub OrderIndexes is store.Indexes<OrderId, Order> {
  fn add_keys(edit self, _id: OrderId, order: Order) {
    @reference.add_unique((order.shelter, order.reference))
    @shelter.add(order.shelter)
    @shelter_and_mealtime.add((order.shelter, order.need.mealtime.key()))
    if order.waiting > 0 {
      @waiting_for.add(order.need.mealtime.key())
      @waiting_by_kind.add((order.need.mealtime.key(), not order.need.diet.is_regular()))
    }
  }
}

pub data BatchIndexes {
  reference: store.Index<(Name, Reference)>,
  kitchen: store.Index<Name>,
  kitchen_and_mealtime: store.Index<(Name, MealtimeKey)>,
  ready_for: store.Index<MealtimeKey>,  // The batches that have food left, for each mealtime.
}

pub BatchIndexes is store.Indexes<BatchId, Batch> {
  fn add_keys(edit self, _id: BatchId, batch: Batch) {
    @reference.add_unique((batch.kitchen, batch.reference))
    @kitchen.add(batch.kitchen)
    @kitchen_and_mealtime.add((batch.kitchen, batch.offer.mealtime.key()))
    if batch.ready > 0 { @ready_for.add(batch.offer.mealtime.key()) }
  }
}

pub data LoadIndexes { reference: store.Index<(Name, Reference)>, driver: store.Index<Name> }

pub LoadIndexes is store.Indexes<LoadId, Load> {
  fn add_keys(edit self, _id: LoadId, load: Load) {
    @reference.add_unique((load.driver, load.reference))
    @driver.add(load.driver)
  }
}

pub data DropIndexes {
  load: store.Index<LoadId>,
  traveling: store.Index<(Text, Name)>,  // By the role and the name of each party.
  sent_to: store.Index<OrderId>,         // The drops that have portions traveling or delivered.
}

pub DropIndexes is store.Indexes<DropId, Drop> {
  fn add_keys(edit self, _id: DropId, drop: Drop) {
    @load.add(drop.load)
    if drop.arrived != some(0) { @sent_to.add(drop.order) }
    if drop.arrived is none {
      @traveling.add((Role.kitchen.name, drop.parties.kitchen))
      @traveling.add((Role.driver.name, drop.parties.driver))
      @traveling.add((Role.shelter.name, drop.parties.shelter))
    }
  }
}

// The shares of a batch that the last vehicle had no room for. They don't reserve an order's
// portions, so another kitchen may fill the order first.
pub type Promises = Map<OrderId, Count>

// What rounding has cost each of a mealtime's orders so far (see sharing.stet).
pub type Credits = Map<OrderId, Int>

pub type State {
  pub orders: store.Table<OrderId, Order, store.InMemory, OrderIndexes> = store.Table(),
  pub batches: store.Table<BatchId, Batch, store.InMemory, BatchIndexes> = store.Table(),
  pub promises: store.Table<BatchId, Promises> = store.Table(),
  pub loads: store.Table<LoadId, Load, store.InMemory, LoadIndexes> = store.Table(),
  pub drops: store.Table<DropId, Drop, store.InMemory, DropIndexes> = store.Table(),
  pub credits: store.Table<Text, Credits> = store.Table(),  // By the mealtime's word.
}

pub State is store.Tables

pub const database = saved_state.Database<State>.new()

// These are for ids that came from the store, and not from a client.
pub fn State.order(self, id: OrderId) -> Order { @orders.get(id) else panic("no such order") }
pub fn State.batch(self, id: BatchId) -> Batch { @batches.get(id) else panic("no such batch") }
pub fn State.load(self, id: LoadId) -> Load { @loads.get(id) else panic("no such load") }

// Whether all of an order's traveling and delivered portions suit a diet.
pub fn State.does_sent_food_suit(self, id: OrderId, diet: Diet) -> Bool {
  claim result == is_only_sent_food_for(self, id, diet)

  drops = @drops.all_with_key(it => it.sent_to, id).values()
  drops.all(drop => @batch(drop.batch).offer.diet.suits(diet))
}

pub State is saved_state.Stored {
  // This runs after every change, and nothing is saved if a rule is broken.
  fn rules(before: State, after: State, edit tx: saved_state.Tx) {
    orders_are_fixed = after.orders.all_changes(before.orders, (_, earlier, later) => {
      earlier is not some(was)
        or (later is some(now)
          and now.shelter == was.shelter
          and now.reference == was.reference
          and now.first_need() == was.first_need())
    })

    kept_orders_are_fixed =
      tx.keeps_rule("an order keeps its shelter, its ref and its first need", orders_are_fixed)
    proved require kept_orders_are_fixed

    corrections_are_final = after.orders.all_changes(before.orders, (_, earlier, later) => {
      earlier is not some(was)
        or was.corrected_from is none
        or (later is some(now)
          and now.need == was.need
          and now.corrected_from == was.corrected_from)
    })

    kept_corrections_are_final =
      tx.keeps_rule("an order's diet is corrected once at most", corrections_are_final)
    proved require kept_corrections_are_final

    corrections_are_suitable = after.orders.all_changes(before.orders, (id, earlier, later) => {
      earlier is not some(was)
        or later is not some(now)
        or now.need.diet == was.need.diet
        or after.does_sent_food_suit(id, now.need.diet)
    })

    kept_corrections_are_suitable =
      tx.keeps_rule("what an order has been sent suits its new diet", corrections_are_suitable)
    proved require kept_corrections_are_suitable

    cancels_are_final = after.orders.all_changes(before.orders, (_, earlier, later) => {
      earlier is not some(was) or (later is some(now) and now.canceled >= was.canceled)
    })

    kept_cancels_are_final = tx.keeps_rule("a canceled total never falls", cancels_are_final)
    proved require kept_cancels_are_final

    batches_are_fixed = after.batches.all_changes(before.batches, (_, earlier, later) => {
      earlier is not some(was)
        or (later is some(now)
          and now.kitchen == was.kitchen
          and now.reference == was.reference
          and now.offer == was.offer)
    })

    kept_batches_are_fixed =
      tx.keeps_rule("a batch keeps its kitchen, its ref and its offer", batches_are_fixed)
    proved require kept_batches_are_fixed

    discards_are_final = after.batches.all_changes(before.batches, (_, earlier, later) => {
      earlier is not some(was) or (later is some(now) and now.discarded >= was.discarded)
    })

    kept_discards_are_final = tx.keeps_rule("a discarded total never falls", discards_are_final)
    proved require kept_discards_are_final

    loads_are_fixed = after.loads.all_old_rows(before.loads, _ => false)
    kept_loads_are_fixed = tx.keeps_rule("a load never changes once it's issued", loads_are_fixed)
    proved require kept_loads_are_fixed

    drops_are_suitable = after.drops.all_changes(before.drops, (_, earlier, later) => {
      earlier is not none or later is not some(drop) or after.is_suitable(drop)
    })

    kept_drops_are_suitable =
      tx.keeps_rule("a new drop suits its order's diet and mealtime", drops_are_suitable)
    proved require kept_drops_are_suitable

    parties_are_right = after.drops.all_changes(before.drops, (_, earlier, later) => {
      earlier is not none or later is not some(drop) or after.names_right_parties(drop)
    })

    kept_parties_are_right =
      tx.keeps_rule("a new drop names the owners of its order, batch and load", parties_are_right)
    proved require kept_parties_are_right

    trips_are_followed = after.drops.all_changes(before.drops, (_, earlier, later) => {
      earlier is not none or later is not some(drop) or after.is_on_its_trip(drop)
    })

    kept_trips_are_followed =
      tx.keeps_rule("a new drop is from its load's kitchen and mealtime", trips_are_followed)
    proved require kept_trips_are_followed

    receipts_are_final = after.drops.all_changes(before.drops, (_, earlier, later) => {
      earlier is not some(was)
        or (later is some(now)
          and was.arrived is none
          and now == Drop { ..was, arrived: now.arrived })
    })

    kept_receipts_are_final =
      tx.keeps_rule("a drop only changes by getting its one receipt", receipts_are_final)
    proved require kept_receipts_are_final

    traveling_adds_up = does_traveling_add_up(before, after)
    kept_traveling_adds_up =
      tx.keeps_rule("what's traveling is the drops that have no receipt", traveling_adds_up)
    proved require kept_traveling_adds_up

    delivered_adds_up = does_delivered_add_up(before, after)
    kept_delivered_adds_up =
      tx.keeps_rule("what's delivered is the sum of the receipts", delivered_adds_up)
    proved require kept_delivered_adds_up

    batches_add_up = do_batches_add_up(before, after)
    kept_batches_add_up =
      tx.keeps_rule("every portion in a drop was taken from its batch", batches_add_up)
    proved require kept_batches_add_up

    loads_add_up = do_loads_add_up(before, after)
    kept_loads_add_up =
      tx.keeps_rule("every portion in a drop counts against its vehicle", loads_add_up)
    proved require kept_loads_add_up
  }
}

fn State.is_suitable(self, drop: Drop) -> Bool {
  order = @orders.get(drop.order) else return false
  batch = @batches.get(drop.batch) else return false
  batch.offer.mealtime == order.need.mealtime and batch.offer.diet.suits(order.need.diet)
}

fn State.names_right_parties(self, drop: Drop) -> Bool {
  order = @orders.get(drop.order) else return false
  batch = @batches.get(drop.batch) else return false
  load = @loads.get(drop.load) else return false
  drop.parties.shelter == order.shelter
    and drop.parties.kitchen == batch.kitchen
    and drop.parties.driver == load.driver
}

fn State.is_on_its_trip(self, drop: Drop) -> Bool {
  batch = @batches.get(drop.batch) else return false
  load = @loads.get(drop.load) else return false
  batch.kitchen == load.trip.kitchen and batch.offer.mealtime == load.trip.mealtime
}

// These four are functions of their own so that a load can claim them (see books.stet).
pub fn does_traveling_add_up(before: State, after: State) -> Bool {
  after.drops.totals_match(
    before.drops,
    drop => drop.order,
    drop => if drop.arrived is none { drop.portions } else { 0 },
    after.orders,
    before.orders,
    order => order.traveling,
  )
}

pub fn does_delivered_add_up(before: State, after: State) -> Bool {
  after.drops.totals_match(
    before.drops,
    drop => drop.order,
    drop => drop.arrived else 0,
    after.orders,
    before.orders,
    order => order.delivered,
  )
}

pub fn do_batches_add_up(before: State, after: State) -> Bool {
  after.drops.totals_match(
    before.drops,
    drop => drop.batch,
    drop => drop.portions,
    after.batches,
    before.batches,
    batch => batch.loaded,
  )
}

pub fn do_loads_add_up(before: State, after: State) -> Bool {
  after.drops.totals_match(
    before.drops,
    drop => drop.load,
    drop => drop.portions,
    after.loads,
    before.loads,
    load => load.portions,
  )
}
