// Runs random requests on both the queue and a slow, plain model, which calls none of its code.
import random
import ./helpers { Queue, dinner, field, lunch }
import ./terms

// Which of the test's diets may eat which food, written out by hand.
const diets: List<Text> = ["regular", "vegetarian", "vegan", "vegetarian+nut-free"]
const eaters: List<List<Int>> = [[0], [0, 1], [0, 1, 2], [0, 1, 3]]
const loading_rank: List<Int> = [3, 1, 2, 2]

data ModelOrder { mealtime: Text, diet: Int, requested: Int, canceled: Int = 0 }
data ModelBatch { kitchen: Int, mealtime: Text, diet: Int, cooked: Int, discarded: Int = 0 }
data ModelDrop { order: Int, batch: Int, portions: Int, arrived: Int? = none }

// It keeps no running totals, and works each one out from the drops. Ids here count from 0.
data Model {
  orders: List<ModelOrder> = [],
  batches: List<ModelBatch> = [],
  drops: List<ModelDrop> = [],
  promises: Map<(Int, Int), Int> = Map(),  // By batch and order.
}

fn Model.traveling(self, order: Int) -> Int {
  @drops.filter(drop => drop.order == order and drop.arrived is none).sum(drop => drop.portions)
}

fn Model.delivered(self, order: Int) -> Int {
  @drops.filter(drop => drop.order == order).sum(drop => drop.arrived else 0)
}

fn Model.waiting(self, order: Int) -> Int {
  @orders[order].requested - @orders[order].canceled - @traveling(order) - @delivered(order)
}

fn Model.ready(self, batch: Int) -> Int {
  loaded = @drops.filter(drop => drop.batch == batch).sum(drop => drop.portions)
  @batches[batch].cooked - @batches[batch].discarded - loaded
}

// Hands out portions one at a time, each to whoever is furthest below their exact share.
fn deal(edit shares: List<Int>, supply: Int, wants: [Int]) {
  amount = min(supply - shares.sum(), wants.sum())
  var dealt = List.filled(wants.size, 0)
  for _ in 0..amount {
    gaps = List.filled_by(wants.size, i => amount * wants[i] - dealt[i] * wants.sum())
    next = gaps.find(gaps.max() else 0) else panic("somebody wants a portion")
    dealt[next] += 1
    shares[next] += 1
  }
}

fn Model.shares(self, batch: Int) -> List<Int> {
  ModelBatch { mealtime, diet, .. } = @batches[batch]
  count = @orders.size
  wants = List.filled_by(count, i => {
    can_eat = @orders[i].mealtime == mealtime and eaters[diet].has(@orders[i].diet)
    if can_eat { @waiting(i) } else { 0 }
  })

  var shares = List.filled(count, 0)
  promised = List.filled_by(count, i => min(wants[i], @promises.get((batch, i)) else 0))
  deal(edit shares, @ready(batch), promised)
  dietary = List.filled_by(count, i => if @orders[i].diet == 0 { 0 } else { wants[i] - shares[i] })
  deal(edit shares, @ready(batch), dietary)
  rest = List.filled_by(count, i => wants[i] - shares[i])
  deal(edit shares, @ready(batch), rest)
  shares
}

// Returns the new drops.
fn Model.load(edit self, kitchen: Int, mealtime: Str, capacity: Int) -> List<ModelDrop> {
  var drops = List<ModelDrop>(), room = capacity
  promises_before = copy @promises
  for batch in List
      .filled_by(@batches.size, i => i)
      .sorted_by(i => loading_rank[@batches[i].diet]) {
    if room == 0 or @batches[batch].kitchen != kitchen or @batches[batch].mealtime != mealtime {
      continue
    }

    for order, share in @shares(batch) {
      drop = ModelDrop { order, batch, portions: min(share, room) }
      @promises[(batch, order)] = share - drop.portions
      room -= drop.portions
      if drop.portions > 0 {
        @drops.push(drop)
        drops.push(drop)
      }
    }
  }

  if drops.is_empty() { @promises = promises_before }
  drops
}

fn number(line: Str, key: Str) -> Int { field(line, key).to_int() else panic("not a number") }

// Each order has a shelter of its own.
fn shelter_of(order: Int) -> Text { "shelter/s{order}" }

type Trial {
  queue: Queue = Queue(),
  model: Model = Model {},
  rng: random.Rng,
  accepted: List<(Text, Text)> = [],  // Each request that got OK, with its sender.
}

fn Trial.send(edit self, sender: Str, request: Str) -> Text {
  reply = @queue.send(sender, request)
  if reply.starts_with("OK") { @accepted.push((sender, request)) }
  reply
}

fn Trial.is_accepted(edit self, sender: Str, request: Str) -> Bool {
  @send(sender, request).starts_with("OK")
}

fn Trial.mealtime(edit self) -> Text {
  if @rng.below(5) == 0 { dinner } else { lunch }
}

fn Trial.order(edit self) {
  order = ModelOrder {
    mealtime: @mealtime(),
    diet: @rng.below(diets.size),
    requested: 1 + @rng.below(30),
  }

  request = "ORDER a {order.mealtime} {diets[order.diet]} {order.requested}"
  expect @is_accepted(shelter_of(@model.orders.size), request)
  @model.orders.push(order)
}

fn Trial.call_in(edit self) {
  batch = ModelBatch {
    kitchen: @rng.below(2),
    mealtime: @mealtime(),
    diet: @rng.below(diets.size),
    cooked: 1 + @rng.below(30),
  }

  request = "READY r{@model.batches.size} {batch.mealtime} {diets[batch.diet]} {batch.cooked}"
  expect @is_accepted("kitchen/k{batch.kitchen}", request)
  @model.batches.push(batch)
}

fn Trial.cancel(edit self) {
  if @model.orders.is_empty() { return }
  id = @rng.below(@model.orders.size)
  total = @rng.below(15)
  is_valid = 0 <= total - @model.orders[id].canceled <= @model.waiting(id)
  expect @is_accepted(shelter_of(id), "CANCEL {id + 1} {total}") == is_valid
  if is_valid { @model.orders[id].canceled = total }
}

fn Trial.discard(edit self) {
  if @model.batches.is_empty() { return }
  id = @rng.below(@model.batches.size)
  total = @rng.below(15)
  is_valid = 0 <= total - @model.batches[id].discarded <= @model.ready(id)
  expect @is_accepted("kitchen/k{@model.batches[id].kitchen}", "DISCARD {id + 1} {total}")
    == is_valid
  if is_valid { @model.batches[id].discarded = total }
}

fn Trial.load(edit self) {
  kitchen = @rng.below(2)
  mealtime = @mealtime()
  capacity = 1 + @rng.below(15)
  reply = @send("driver/ann", "LOAD r{@model.drops.size} k{kitchen} {mealtime} {capacity}")
  drops = reply.lines()[1..].map(line => ModelDrop {
    order: number(line, "order") - 1,
    batch: number(line, "batch") - 1,
    portions: number(line, "portions"),
  })

  expect drops == @model.load(kitchen, mealtime, capacity)
}

fn Trial.receive(edit self) {
  if @model.drops.is_empty() { return }
  id = @rng.below(@model.drops.size)
  drop = @model.drops[id]
  arrived = @rng.below(drop.portions + 2)
  is_valid = arrived <= drop.portions and arrived == (drop.arrived else arrived)
  expect @is_accepted(shelter_of(drop.order), "RECEIVE {id + 1} {arrived}") == is_valid
  if is_valid { @model.drops[id].arrived = arrived }
}

// The model isn't told, since a repeat mustn't change anything.
fn Trial.repeat(edit self) {
  (sender, request) = @rng.choice(@accepted) else return
  _ = @queue.send(sender, request)
}

fn Trial.expect_same_counts(edit self) {
  for id, order in @model.orders {
    line = @queue.send(shelter_of(id), "ORDERS {order.mealtime}")
    expect ["waiting", "traveling", "delivered", "canceled"].map(key => number(line, key))
      == [@model.waiting(id), @model.traveling(id), @model.delivered(id), order.canceled]
  }

  for id, _ in @model.batches {
    expect @queue.state.batch(terms.BatchId(id + 1)).ready == @model.ready(id)
  }
}

test "the queue agrees with the model, however often old requests are repeated" {
  var trial = Trial { rng: random.new(each(0..40)) }
  for _ in 0..150 {
    match trial.rng.below(10) {
      0 => trial.order()
      1 => trial.call_in()
      2 => trial.cancel()
      3 => trial.discard()
      4 | 5 => trial.load()
      6 | 7 => trial.receive()
      else => trial.repeat()
    }

    trial.expect_same_counts()
  }
}
