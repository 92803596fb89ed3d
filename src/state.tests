// These tests break each rule in `State.rules` on purpose, which the commands never do.
import /test/support { dinner, lunch }
import ./diets { Diet }
import ./helpers { Queue }
import ./loads { DropParties, Trip }
import ./orders { Need }
import ./batches { Offer }
import ./terms { Mealtime }

// Returns whether the rules allow an edit. Before it, order 1 is for halal lunches, and has been
// sent drop 1, which arrived, and drop 2, which is traveling. Only batch 1 suits it. Order 3 has
// had 10 portions canceled, and batch 4 has had 10 discarded.
fn is_allowed(make_edit: fn(edit State)) -> Bool {
  var queue = Queue()
  queue.accept("shelter/north", "ORDER a {lunch} halal 100")
  queue.accept("shelter/north", "ORDER b {dinner} halal 100")
  queue.accept("kitchen/depot", "READY a {lunch} halal 100")
  queue.accept("kitchen/depot", "READY b {lunch} regular 100")
  queue.accept("kitchen/depot", "READY c {dinner} halal 100")
  queue.accept("driver/ann", "LOAD a depot {lunch} 10")
  queue.accept("driver/ann", "LOAD b depot {lunch} 10")
  queue.accept("shelter/north", "RECEIVE 1 8")
  queue.accept("shelter/north", "ORDER c {dinner} regular 100")
  queue.accept("shelter/north", "CANCEL 3 10")
  queue.accept("kitchen/depot", "READY d {dinner} regular 100")
  queue.accept("kitchen/depot", "DISCARD 4 10")

  var after = copy queue.state
  make_edit(edit after)
  helpers.are_rules_kept(queue.state, after)
}

// Adds a drop of 5 portions for order 1, and takes the given amounts from everything that it uses.
fn add_drop(
  edit state: State,
  batch: Int = 1,
  from_order: terms.Portions = 5,
  from_batch: terms.Portions = 5,
  from_vehicle: terms.Portions = 5,
  parties: DropParties = DropParties { kitchen: "depot", driver: "ann", shelter: "north" },
  trip: Trip? = none,
) {
  var load = Load("ann", "c", trip else state.load(LoadId(1)).trip)
  load.add(from_vehicle)
  state.loads.insert(LoadId(3), load)
  _ = state.orders.update(OrderId(1), order => order.dispatch(from_order))
  _ = state.batches.update(BatchId(batch), row => row.hand_over(from_batch))
  state.drops.insert(DropId(3), Drop {
    load: LoadId(3),
    batch: BatchId(batch),
    order: OrderId(1),
    parties,
    portions: 5,
  })
}

test "a drop can't have the wrong diet or mealtime" {
  expect is_allowed(state => add_drop(edit state))
  expect not is_allowed(state => add_drop(edit state, batch: each(2, 3)))
}

test "a drop has to be counted by its order, its batch and its vehicle" {
  expect not is_allowed(state => add_drop(edit state, from_order: 4))
  expect not is_allowed(state => add_drop(edit state, from_batch: 4))
  expect not is_allowed(state => add_drop(edit state, from_vehicle: 4))
}

test "a drop can't name the wrong kitchen, driver or shelter" {
  parties = each(
    DropParties { kitchen: "other", driver: "ann", shelter: "north" },
    DropParties { kitchen: "depot", driver: "other", shelter: "north" },
    DropParties { kitchen: "depot", driver: "ann", shelter: "other" },
  )
  expect not is_allowed(state => add_drop(edit state, parties: parties))
}

test "a drop can't go on a load for another kitchen or mealtime" {
  (kitchen, word) = each(("school", lunch), ("depot", dinner))
  mealtime = Mealtime.parse(word) else panic("no such mealtime")
  trip = Trip { kitchen, mealtime, capacity: 10 }
  expect not is_allowed(state => add_drop(edit state, trip: trip))
}

fn add_receipt(edit state: State, drop: Int, arrived: Count, counted: Count) {
  _ = state.drops.update(DropId(drop), row => { row.arrived = arrived })
  _ = state.orders.update(OrderId(1), order => order.settle(10, counted))
}

test "a receipt is counted exactly, and only once" {
  expect is_allowed(state => add_receipt(edit state, 2, arrived: 7, counted: 7))
  expect not is_allowed(state => add_receipt(edit state, 2, arrived: 7, counted: 8))
  expect not is_allowed(state => add_receipt(edit state, 1, arrived: 8, counted: 8))
}

test "a receipt can't be changed, even if the totals still add up" {
  expect not is_allowed(state => {
    _ = state.drops.update(DropId(1), drop => { drop.arrived = none })
    _ = state.drops.update(DropId(2), drop => { drop.arrived = 8 })
  })
}

test "an order's or a batch's first diet can't be changed" {
  diet = Diet { labels: [:kosher] }
  expect not is_allowed(state => {
    state.orders.put(OrderId(2), Order("north", "b", Need { ..state.order(OrderId(2)).need, diet }))
  })

  expect not is_allowed(state => {
    state.batches.put(
      BatchId(2),
      Batch("depot", "b", Offer { ..state.batch(BatchId(2)).offer, diet }),
    )
  })
}

fn corrected(take order: Order, word: Str) -> Order {
  diet = Diet.parse(word) else panic("no such diet")
  order.correct(diet) catch _ { panic("the order has been corrected already") }
  order
}

test "an order can't be corrected to a diet that its food doesn't suit" {
  (id, diet, is_suitable) = each((1, "regular", true), (1, "kosher", false), (2, "kosher", true))
  expect is_suitable == is_allowed(state => {
    state.orders.put(OrderId(id), corrected(state.order(OrderId(id)), diet))
  })
}

test "a correction can't be undone or replaced" {
  var queue = helpers.queue_with(["north regular 100"], [])
  placed = queue.state.order(OrderId(1))
  queue.accept("shelter/north", "DIET 1 halal")

  var after = copy queue.state
  after.orders.put(OrderId(1), each(placed, corrected(placed, "kosher")))
  expect not helpers.are_rules_kept(queue.state, after)
}

test "an order or a batch can't be given to someone else, or get another ref" {
  (owner, reference) = each(("other", "b"), ("same", "other"))
  expect not is_allowed(state => {
    shelter = if owner == "same" { "north" } else { owner }
    state.orders.put(OrderId(2), Order(shelter, reference, state.order(OrderId(2)).need))
  })

  expect not is_allowed(state => {
    kitchen = if owner == "same" { "depot" } else { owner }
    state.batches.put(BatchId(2), Batch(kitchen, reference, state.batch(BatchId(2)).offer))
  })
}

test "an order or a batch can't be removed" {
  expect not is_allowed(state => state.orders.remove(OrderId(2)))
  expect not is_allowed(state => state.batches.remove(BatchId(2)))
}

test "a canceled or a discarded total can rise, but not fall" {
  total = each(9, 10, 11)
  is_cancel_allowed = is_allowed(state => {
    var order = Order("north", "c", state.order(OrderId(3)).need)
    order.cancel_up_to(total) catch _ { panic("a new order has that many waiting") }
    state.orders.put(OrderId(3), order)
  })

  is_discard_allowed = is_allowed(state => {
    var batch = Batch("depot", "d", state.batch(BatchId(4)).offer)
    batch.discard_up_to(total) catch _ { panic("a new batch has that many ready") }
    state.batches.put(BatchId(4), batch)
  })

  expect is_cancel_allowed == (total >= 10) and is_discard_allowed == (total >= 10)
}

test "a load can't get another driver, ref or capacity" {
  (driver, reference, capacity) = each(("bo", "a", 10), ("ann", "c", 10), ("ann", "a", 11))
  expect not is_allowed(state => {
    var load = Load(driver, reference, Trip { ..state.load(LoadId(1)).trip, capacity })
    load.add(10)
    state.loads.put(LoadId(1), load)
  })
}
