// Runs random requests on both the queue and the model, and compares every reply.
import random
import time
import /test/support { dinner, lunch }
import ./helpers { Queue }
import ./model { Meals, Model, Trip }
import ./terms { Meal }

// Every role has the same names, and one name begins another, so that a mix-up would show.
const names: List<Text> = ["a", "ab", "c"]
const mealtimes: List<Text> = [lunch, dinner, "2027-01-08/lunch"]

data Exchange { sender: Text, request: Text, reply: Text }

type Action = order | call_in | cancel | discard | load | route | load_or_route | receive | repeat

// A trial draws each action from one of these lists, so one that's listed twice comes twice as
// often.
const with_loads: List<Action> = [
  :order,
  :order,
  :call_in,
  :cancel,
  :discard,
  :load,
  :load,
  :receive,
  :receive,
  :repeat,
  :repeat,
]

const with_routes =
  with_loads.map(action => if action is :load { Action.load_or_route } else { action })

const mostly_loading: List<Action> = [
  :order,
  :order,
  :order,
  :call_in,
  :call_in,
  :cancel,
  :discard,
  :receive,
  :load,
  :load,
  :load,
  :route,
  :route,
  :route,
]

type Trial {
  queue: Queue = Queue(),
  model: Model = Model {},
  rng: random.Rng,
  labels: List<Text>,  // What its diets are made of.
  largest: Int,        // The size of its largest order or batch.
  largest_load: Int = 10_000,
  largest_route: Int = 10_000,
  actions: List<Action> = with_loads,
  has_corrections: Bool = false,
  compares_lists: Bool = true,  // Whether it also compares the lists after each action.
  accepted: List<Exchange> = [],
}

fn Trial.expect_reply(edit self, sender: Str, request: Str, reply: Str) {
  expect @queue.send(sender, request) == reply
  if reply.starts_with("OK") { @accepted.push(Exchange { sender, request, reply }) }
}

fn Trial.pick(edit self, words: [Text]) -> Text { words[@rng.below(words.size)] }

// Returns `usual` four times in five, and otherwise any of the words.
fn Trial.mostly(edit self, usual: Str, words: [Text]) -> Text {
  if @rng.below(5) == 0 { @pick(words) } else { usual }
}

// There are few enough refs that some are used twice.
fn Trial.reference(edit self) -> Text { "r{@rng.below(40)}" }

fn Trial.amount(edit self, largest: Int) -> Int {
  match @rng.below(8) {
    0 => largest
    1 => 1 + @rng.below(3)
    else => 1 + @rng.below(largest)
  }
}

// A number from `low` to `high`, or else one that's just outside them.
fn Trial.around(edit self, low: Int, high: Int) -> Int {
  number = match @rng.below(8) {
    0 => low - 1
    1 => low
    2 => high
    3 => high + 1
    else => low + @rng.below(high - low + 1)
  }

  number.clamp(0, 100_000)
}

fn Trial.diet(edit self, most_labels: Int) -> List<Text> {
  var diet = List<Text>()
  for _ in 0..@rng.below(most_labels + 1) { diet.push(@pick(@labels)) }

  diet
}

fn Trial.meals(edit self, most_labels: Int) -> Meals {
  diet = @diet(most_labels)
  Meals {
    owner: @pick(names),
    reference: @reference(),
    mealtime: @mostly(lunch, mealtimes),
    diet,
    portions: @amount(@largest),
  }
}

fn diet_word(diet: [Text]) -> Text {
  if diet.is_empty() { "regular" } else { diet.join("+") }
}

fn details(meals: Meals) -> Text {
  "{meals.reference} {meals.mealtime} {diet_word(meals.diet)} {meals.portions}"
}

fn Trial.order(edit self, order: Meals) {
  @expect_reply("shelter/{order.owner}", "ORDER {details(order)}", @model.order(order))
}

fn Trial.call_in(edit self, batch: Meals) {
  @expect_reply("kitchen/{batch.owner}", "READY {details(batch)}", @model.call_in(batch))
}

fn Trial.cancel(edit self) {
  if @model.orders.is_empty() { return }
  id = @rng.below(@model.orders.size)
  shelter = @mostly(@model.orders[id].owner, names)
  total = @around(@model.canceled[id], @model.canceled[id] + @model.waiting(id))
  @expect_reply("shelter/{shelter}", "CANCEL {id + 1} {total}", @model.cancel(shelter, id, total))
}

fn Trial.correct(edit self) {
  if @model.orders.is_empty() { return }
  id = @rng.below(@model.orders.size)
  shelter = @mostly(@model.orders[id].owner, names)
  diet = @diet(most_labels: 2)
  reply = @model.correct(shelter, id, diet)
  @expect_reply("shelter/{shelter}", "DIET {id + 1} {diet_word(diet)}", reply)
}

fn Trial.discard(edit self) {
  if @model.batches.is_empty() { return }
  id = @rng.below(@model.batches.size)
  kitchen = @mostly(@model.batches[id].owner, names)
  total = @around(@model.discarded[id], @model.discarded[id] + @model.ready(id))
  @expect_reply("kitchen/{kitchen}", "DISCARD {id + 1} {total}", @model.discard(kitchen, id, total))
}

fn Trial.trip(edit self, largest_vehicle: Int) -> Trip {
  Trip {
    driver: @pick(names),
    reference: @reference(),
    kitchen: @pick(names),
    mealtime: @mostly(lunch, mealtimes),
    capacity: @amount(min(@largest / 2, largest_vehicle)),
  }
}

fn Trial.load(edit self) {
  trip = @trip(@largest_load)
  request = "LOAD {trip.reference} {trip.kitchen} {trip.mealtime} {trip.capacity}"
  @expect_reply("driver/{trip.driver}", request, @model.load(trip))
}

fn Trial.route(edit self) {
  var shelters = List<Text>()
  if @rng.below(2) == 0 {
    for _ in 0..=@rng.below(3) { shelters.push(@mostly(@pick(names), ["nowhere"])) }
  }

  stops = 1 + @rng.below(3)
  trip = Trip { ..@trip(@largest_route), stops, shelters: Set.of(shelters) }
  details = "{trip.kitchen} {trip.mealtime} {trip.capacity} {stops} {shelters.join("+")}"
  @expect_reply("driver/{trip.driver}", "ROUTE {trip.reference} {details}", @model.load(trip))
}

fn Trial.receive(edit self) {
  if @model.drops.is_empty() { return }
  id = @rng.below(@model.drops.size)
  shelter = @mostly(@model.orders[@model.drops[id].order].owner, names)
  arrived = @around(0, @model.drops[id].portions)
  reply = @model.receive(shelter, id, arrived)
  @expect_reply("shelter/{shelter}", "RECEIVE {id + 1} {arrived}", reply)
}

// The model isn't told, since a repeat mustn't change anything. It gets its first reply again,
// except that CANCEL, DIET and DISCARD answer by the rows as they now stand.
fn Trial.repeat(edit self) {
  earlier = @rng.choice(@accepted) else return
  reply = @queue.send(earlier.sender, earlier.request)
  if not ["CANCEL", "DIET", "DISCARD"].any(word => earlier.request.starts_with(word)) {
    expect reply == earlier.reply
  }
}

fn Trial.expect_same_counts(edit self) {
  for mealtime in mealtimes {
    for name in names {
      expect @queue.send("shelter/{name}", "ORDERS {mealtime}")
        == @model.list_orders(name, mealtime)
      expect @queue.send("kitchen/{name}", "BATCHES {mealtime}")
        == @model.list_batches(name, mealtime)
    }
  }
}

fn Trial.expect_same_lists(edit self) {
  role = @pick(["shelter", "kitchen", "driver"])
  name = @pick(names)
  mealtime = @mostly(lunch, mealtimes)
  expect @queue.send("{role}/{name}", "DROPS") == @model.list_drops(role, name)
  expect @queue.send("{role}/{name}", "NEEDS {mealtime}") == @model.list_needs(mealtime)
  expect @queue.send("{role}/{name}", "PICKUPS {mealtime}") == @model.list_pickups(mealtime)
  expect @queue.send("{role}/{name}", "SHELTERS {mealtime}") == @model.list_shelters(mealtime)
  expect @queue.send("{role}/{name}", "MEALTIMES") == @model.list_mealtimes()
}

fn Trial.run(edit self) {
  for _ in 0..150 {
    if @has_corrections and @rng.below(5) == 0 { @correct() }
    match @actions[@rng.below(@actions.size)] {
      :order => @order(@meals(most_labels: 2))
      :call_in => @call_in(@meals(most_labels: @labels.size))
      :cancel => @cancel()
      :discard => @discard()
      :load => @load()
      :route => @route()
      :load_or_route => if @rng.below(3) == 0 { @load() } else { @route() }
      :receive => @receive()
      :repeat => @repeat()
    }

    if @compares_lists {
      @expect_same_counts()
      @expect_same_lists()
    }
  }

  @expect_same_counts()
}

// With few labels and small amounts, orders often compete, tie and get filled.
test "the queue agrees with the model, however often old requests are repeated" {
  set_time_limit(120s)
  labels: List<Text> = ["vegetarian", "vegan", "nut-free"]
  var trial = Trial { rng: random.new(each(0..40)), labels, largest: 30 }
  trial.run()
  expect not trial.model.drops.is_empty()
}

test "it agrees on every label, and on amounts up to the largest" {
  set_time_limit(120s)
  largest = each(30, 1_000, 100_000)
  var trial = Trial { rng: random.new(each(40..60)), labels: model.labels, largest }
  trial.run()
  expect not trial.model.drops.is_empty()
}

test "it agrees when vehicles are so small that most batches have promises" {
  set_time_limit(120s)
  labels: List<Text> = ["halal", "soft"]
  var trial = Trial { rng: random.new(each(60..90)), labels, largest: 60, largest_load: 8 }
  trial.run()
  expect not trial.model.drops.is_empty()
}

test "it agrees when routes come between the loads" {
  set_time_limit(120s)
  (largest, largest_vehicle) = each((30, 15), (60, 8), (100_000, 10_000))
  labels: List<Text> = ["halal", "soft"]
  var trial = Trial {
    rng: random.new(each(90..105)),
    labels,
    largest,
    largest_load: largest_vehicle,
    largest_route: largest_vehicle,
    actions: with_routes,
  }

  trial.run()
  expect trial.model.trips.any(trip => trip.stops is not none)
}

test "it agrees on the list of mealtimes, whatever dates are typed" (
  typed: [(time.Date, Meal, Bool); 8],
) {
  var trial = Trial { rng: random.new(0), labels: ["halal"], largest: 100_000 }
  for i, (date, meal, is_order) in typed {
    meals = Meals { ..trial.meals(1), reference: "r{i}", mealtime: "{date}/{meal.name}" }
    if is_order { trial.order(meals) } else { trial.call_in(meals) }
  }

  trial.expect_same_lists()
}

// Small loads leave promises, and discards cut into them. The routes then have room to go through
// many batches. Leaving out the lists leaves time for many more of these trials.
fn trial_with_promises(seed: Int, has_corrections: Bool) -> Trial {
  Trial {
    rng: random.new(seed),
    labels: ["halal", "soft"],
    largest: 60,
    largest_load: 3,
    largest_route: 30,
    actions: mostly_loading,
    has_corrections,
    compares_lists: false,
  }
}

test "it agrees on routes through batches that have promises" {
  set_time_limit(120s)
  var trial = trial_with_promises(each(200..400), has_corrections: false)
  trial.run()
}

test "it agrees when diets are corrected" {
  set_time_limit(120s)
  var trial = Trial {
    rng: random.new(each(400..425)),
    labels: ["vegetarian", "vegan", "nut-free"],
    largest: 30,
    actions: with_routes,
    has_corrections: true,
  }

  trial.run()
  expect trial.model.orders != trial.model.placed
}

test "it agrees when the orders that are corrected have promises" {
  set_time_limit(120s)
  var trial = trial_with_promises(each(500..600), has_corrections: true)
  trial.run()
  expect trial.model.orders != trial.model.placed
}
