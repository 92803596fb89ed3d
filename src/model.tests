// A slow, plain model of the queue, which calls none of its code. It gives the whole text of each
// reply. It keeps no running totals, and works each one out from the drops. Ids count from 0 here,
// and from 1 in a reply.

pub const labels: List<Text> = [
  "vegetarian", "vegan", "halal", "kosher", "gluten-free", "dairy-free", "egg-free", "nut-free",
  "soy-free", "fish-free", "low-salt", "diabetic", "soft",
]

const million = 1_000_000

// The details of an order or a batch. Its diet may list labels in any order, and more than once.
pub data Meals { owner: Text, reference: Text, mealtime: Text, diet: List<Text>, portions: Int }

// It's a ROUTE if it has stops. If it names no shelters, it can reach them all.
pub data Trip {
  driver: Text,
  reference: Text,
  kitchen: Text,
  mealtime: Text,
  capacity: Int,
  stops: Int? = none,
  shelters: Set<Text> = Set(),
}

pub data Drop { trip: Int, order: Int, batch: Int, portions: Int, arrived: Int? = none }

pub data Model {
  placed: List<Meals> = [],  // The orders as they were first sent.
  orders: List<Meals> = [],
  canceled: List<Int> = [],
  batches: List<Meals> = [],
  discarded: List<Int> = [],
  trips: List<Trip> = [],
  drops: List<Drop> = [],
  promises: Map<(Int, Int), Int> = Map(),  // By batch and order.
  credits: List<Int> = [],                 // By order, in millionths of a portion.
}

fn ids(count: Int) -> List<Int> { List.filled_by(count, id => id) }

fn listing(lines: [Text]) -> Text { (["OK {lines.size}"] + lines).join("\n") }

fn Meals.word(self) -> Text {
  if @diet.is_empty() { "regular" } else { labels.filter(label => @diet.has(label)).join("+") }
}

// The labels that someone who eats this batch can rely on.
fn Meals.met(self) -> List<Text> {
  labels.filter(label => @diet.has(label) or (label == "vegetarian" and @diet.has("vegan")))
}

fn Model.traveling(self, order: Int) -> Int {
  @drops.sum(drop => if drop.order == order and drop.arrived is none { drop.portions } else { 0 })
}

fn Model.delivered(self, order: Int) -> Int {
  @drops.filter(drop => drop.order == order).sum(drop => drop.arrived else 0)
}

pub fn Model.waiting(self, order: Int) -> Int {
  @orders[order].portions - @canceled[order] - @traveling(order) - @delivered(order)
}

fn Model.loaded(self, batch: Int) -> Int {
  @drops.filter(drop => drop.batch == batch).sum(drop => drop.portions)
}

pub fn Model.ready(self, batch: Int) -> Int {
  @batches[batch].portions - @discarded[batch] - @loaded(batch)
}

fn Model.order_line(self, id: Int) -> Text {
  order = @orders[id]
  "order={id + 1} ref={order.reference} diet={order.word()} requested={order.portions} "
    + "waiting={@waiting(id)} traveling={@traveling(id)} delivered={@delivered(id)} "
    + "canceled={@canceled[id]}"
}

fn Model.batch_line(self, id: Int) -> Text {
  batch = @batches[id]
  "batch={id + 1} ref={batch.reference} diet={batch.word()} cooked={batch.portions} "
    + "ready={@ready(id)} loaded={@loaded(id)} discarded={@discarded[id]}"
}

fn Model.drop_line(self, id: Int) -> Text {
  Drop { trip, order, batch, portions, .. } = @drops[id]
  "drop={id + 1} order={order + 1} batch={batch + 1} shelter={@orders[order].owner} "
    + "kitchen={@trips[trip].kitchen} driver={@trips[trip].driver} "
    + "mealtime={@orders[order].mealtime} diet={@batches[batch].word()} portions={portions}"
}

// Adds an order or a batch, unless its owner has used the ref before.
fn add_once(edit rows: List<Meals>, kind: Str, new: Meals) -> Text {
  id = rows.find_where(row => row.owner == new.owner and row.reference == new.reference) else {
    rows.push(new)
    return "OK {kind}={rows.size}"
  }

  is_same = rows[id].mealtime == new.mealtime
    and rows[id].word() == new.word()
    and rows[id].portions == new.portions
  if is_same { "OK {kind}={id + 1}" } else { "ERR conflict" }
}

pub fn Model.order(edit self, order: Meals) -> Text {
  reply = add_once(edit @placed, "order", order)
  @orders.grow_to(@placed.size, order)
  @canceled.grow_to(@orders.size, 0)
  @credits.grow_to(@orders.size, 0)
  reply
}

pub fn Model.call_in(edit self, batch: Meals) -> Text {
  reply = add_once(edit @batches, "batch", batch)
  @discarded.grow_to(@batches.size, 0)
  reply
}

pub fn Model.cancel(edit self, shelter: Str, id: Int, total: Int) -> Text {
  if @orders[id].owner != shelter { return "ERR missing" }
  if total < @canceled[id] { return "ERR conflict" }
  if total > @canceled[id] + @waiting(id) { return "ERR over" }
  @canceled[id] = total
  "OK {@order_line(id)}"
}

pub fn Model.correct(edit self, shelter: Str, id: Int, diet: List<Text>) -> Text {
  if @orders[id].owner != shelter { return "ERR missing" }
  corrected = Meals { ..@orders[id], diet }
  if corrected.word() == @orders[id].word() { return "OK {@order_line(id)}" }
  if @orders[id].word() != @placed[id].word() { return "ERR conflict" }
  for drop in @drops {
    if drop.order != id or (drop.arrived else drop.portions) == 0 { continue }
    met = @batches[drop.batch].met()
    if not diet.all(label => met.has(label)) { return "ERR conflict" }
  }

  @orders[id] = corrected
  for batch in ids(@batches.size) { @promises[(batch, id)] = 0 }

  "OK {@order_line(id)}"
}

pub fn Model.discard(edit self, kitchen: Str, id: Int, total: Int) -> Text {
  if @batches[id].owner != kitchen { return "ERR missing" }
  if total < @discarded[id] { return "ERR conflict" }
  if total > @discarded[id] + @ready(id) { return "ERR over" }
  @discarded[id] = total
  "OK {@batch_line(id)}"
}

pub fn Model.receive(edit self, shelter: Str, id: Int, arrived: Int) -> Text {
  drop = @drops[id]
  if @orders[drop.order].owner != shelter { return "ERR missing" }
  if arrived != (drop.arrived else arrived) { return "ERR conflict" }
  if arrived > drop.portions { return "ERR over" }
  @drops[id].arrived = arrived
  "OK drop={id + 1} arrived={arrived} returned={drop.portions - arrived}"
}

// Gives everyone the whole portions of their exact share. Then it hands out the rest one at a time,
// each to whoever has lost most by rounding so far, of those who are below their exact share.
fn deal(edit shares: List<Int>, edit credits: List<Int>, supply: Int, wants: [Int]) {
  whole = wants.sum()
  amount = min(supply - shares.sum(), whole)
  if amount == 0 { return }
  var dealt = wants.map(want => amount * want / whole)
  for i, want in wants { credits[i] += million * amount * want / whole }

  while dealt.sum() < amount {
    below = ids(wants.size).filter(i => dealt[i] * whole < amount * wants[i])
    next = below.min_by(i => (million * dealt[i] - credits[i], i)) else panic("somebody is below")
    dealt[next] += 1
  }

  for i, portions in dealt {
    shares[i] += portions
    credits[i] -= million * portions
  }
}

// What a batch's promise to an order counts for, when another batch is shared.
fn Model.counted(self, batch: Int, order: Int) -> Int {
  promise = @promises.get((batch, order)) else 0
  if promise == 0 { return 0 }
  total = ids(@orders.size).sum(other => @promises.get((batch, other)) else 0)
  promise * min(@ready(batch), total) / total
}

fn Model.suits(self, batch: Int, order: Int) -> Bool {
  met = @batches[batch].met()
  @orders[order].mealtime == @batches[batch].mealtime
    and @orders[order].diet.all(label => met.has(label))
}

// What each order could use of a batch, which is nothing unless it's one of `orders`.
fn Model.wants(self, batch: Int, orders: [Int]) -> List<Int> {
  List.filled_by(@orders.size, i => if orders.has(i) and @suits(batch, i) {
    @waiting(i)
  } else {
    0
  })
}

// Returns every order's share of `amount` portions of a batch.
fn Model.share_out(edit self, batch: Int, orders: [Int], amount: Int) -> List<Int> {
  count = @orders.size
  wants = @wants(batch, orders)
  var shares = List.filled(count, 0)
  promised = List.filled_by(count, i => min(wants[i], @promises.get((batch, i)) else 0))
  deal(edit shares, edit @credits, amount, promised)
  others = ids(@batches.size).filter(other => other != batch)
  unpromised = List.filled_by(count, i => {
    max(wants[i] - (@promises.get((batch, i)) else 0) - others.sum(other => @counted(other, i)), 0)
  })

  deal(edit shares, edit @credits, amount, unpromised)
  rest = List.filled_by(count, i => wants[i] - shares[i])
  deal(edit shares, edit @credits, amount, rest)
  shares
}

// The part of an order's need that it has been sent. A float tells any two such fractions apart,
// since they differ by at least one in ten billion.
fn Model.part_sent(self, order: Int) -> F64 {
  needed = @orders[order].portions - @canceled[order]
  if needed == 0 { 1.0 } else { F64(@traveling(order) + @delivered(order)) / F64(needed) }
}

// The same for a shelter, over those of `orders` that a batch suits. Two of these differ by at
// least one in 10^14, which a float still tells apart.
fn Model.shelter_part(self, shelter: Str, batch: Int, orders: [Int]) -> F64 {
  own = orders.filter(order => @orders[order].owner == shelter and @suits(batch, order))
  sent = own.sum(order => @traveling(order) + @delivered(order))
  F64(sent) / F64(own.sum(order => @orders[order].portions - @canceled[order]))
}

fn Model.manifest(self, trip: Int) -> Text {
  listing(ids(@drops.size).filter(id => @drops[id].trip == trip).map(id => @drop_line(id)))
}

// Both of these return the number of portions that they loaded.
fn Model.load_batch(edit self, batch: Int, orders: [Int], room: Int) -> Int {
  shares = @share_out(batch, orders, @ready(batch))
  var loaded = 0
  for order in orders.sorted_by(order => (@part_sent(order), order)) {
    portions = min(shares[order], room - loaded)
    @promises[(batch, order)] = shares[order] - portions
    loaded += portions
    if portions > 0 {
      @drops.push(Drop { trip: @trips.size, order, batch, portions })
    }
  }

  loaded
}

fn Model.route_batch(
  edit self,
  trip: Trip,
  batch: Int,
  orders: [Int],
  ready: Int,
  room: Int,
  edit stops: List<Text>,
) -> Int {
  wants = @wants(batch, orders)
  needed = List.filled_by(wants.size, i => min(wants[i], @promises.get((batch, i)) else 0))
  var promised = List.filled(wants.size, 0)
  deal(edit promised, edit @credits, ready, needed)
  for order in orders { @promises[(batch, order)] = promised[order] }

  free = ready - promised.sum()
  in_turn = orders.filter(order => wants[order] > 0).sorted_by(order => (@part_sent(order), order))
  by_shelter =
    in_turn.sorted_by(order => (@shelter_part(@orders[order].owner, batch, orders), order))
  for order in by_shelter {
    shelter = @orders[order].owner
    if not trip.shelters.is_empty() and not trip.shelters.has(shelter) { continue }
    if free == 0 and promised[order] == 0 { continue }
    if some(stops.size) != trip.stops { stops.push_unique(shelter) }
  }

  served = in_turn.filter(order => stops.has(@orders[order].owner))
  shares = @share_out(batch, served, min(free + served.sum(order => promised[order]), room))
  for order in served {
    portions = shares[order]
    @promises[(batch, order)] = max(promised[order] - portions, 0)
    if portions > 0 {
      @drops.push(Drop { trip: @trips.size, order, batch, portions })
    }
  }

  shares.sum()
}

pub fn Model.load(edit self, trip: Trip) -> Text {
  earlier = @trips.find_where(row => row.driver == trip.driver and row.reference == trip.reference)
  if earlier is some(id) {
    return if @trips[id] == trip { @manifest(id) } else { "ERR conflict" }
  }

  var room = trip.capacity, batches = ids(@batches.size)
  promises_before = copy @promises
  credits_before = copy @credits
  batches.retain(
    id => @batches[id].owner == trip.kitchen and @batches[id].mealtime == trip.mealtime
  )
  special =
    batches.filter(id => not @batches[id].diet.is_empty()).sorted_by(id => @batches[id].met().size)
  plain = batches.filter(id => @batches[id].diet.is_empty())
  dietary = ids(@orders.size).filter(id => not @orders[id].diet.is_empty())
  regular = ids(@orders.size).filter(id => @orders[id].diet.is_empty())
  var stops = List<Text>()
  for round, (cooked, orders) in [(special, dietary), (plain, regular), (special, regular)] {
    for batch in cooked {
      if room == 0 { continue }
      if trip.stops is none {
        room -= @load_batch(batch, orders, room)
      } else {
        left_over = @ready(batch) - if round == 2 { @wants(batch, dietary).sum() } else { 0 }
        if left_over > 0 {
          room -= @route_batch(trip, batch, orders, left_over, room, edit stops)
        }
      }
    }
  }

  if room == trip.capacity {
    @promises = promises_before
    @credits = credits_before
    return "ERR nothing"
  }

  @trips.push(trip)
  @manifest(@trips.size - 1)
}

fn ids_of(rows: [Meals], owner: Str, mealtime: Str) -> List<Int> {
  ids(rows.size).filter(id => rows[id].owner == owner and rows[id].mealtime == mealtime)
}

pub fn Model.list_orders(self, shelter: Str, mealtime: Str) -> Text {
  listing(ids_of(@orders, shelter, mealtime).map(id => @order_line(id)))
}

pub fn Model.list_batches(self, kitchen: Str, mealtime: Str) -> Text {
  listing(ids_of(@batches, kitchen, mealtime).map(id => @batch_line(id)))
}

pub fn Model.list_drops(self, role: Str, name: Str) -> Text {
  lines = ids(@drops.size).filter(id => @drops[id].arrived is none).map(id => @drop_line(id))
  listing(lines.filter(line => line.contains(" {role}={name} ")))
}

pub fn Model.list_needs(self, mealtime: Str) -> Text {
  var totals = Map<Text, Int>()
  for id, order in @orders {
    if order.mealtime == mealtime { totals.get_or_insert(order.word(), 0) += @waiting(id) }
  }

  totals.retain((_, total) => total > 0)
  listing(totals.map((diet, total) => "diet={diet} waiting={total}").sorted())
}

pub fn Model.list_pickups(self, mealtime: Str) -> Text {
  var totals = Map<Text, Int>()
  for id, batch in @batches {
    if batch.mealtime == mealtime { totals.get_or_insert(batch.owner, 0) += @ready(id) }
  }

  totals.retain((_, total) => total > 0)
  listing(totals.map((kitchen, total) => "kitchen={kitchen} ready={total}").sorted())
}

pub fn Model.list_mealtimes(self) -> Text {
  dates = Set.of((@orders + @batches).map(meals => "{meals.mealtime.cut('/').0}"))
  var lines = List<Text>()
  for date in dates.keys().sorted() {
    for meal in ["breakfast", "lunch", "dinner"] {
      mealtime = "{date}/{meal}"
      orders = ids(@orders.size).filter(id => @orders[id].mealtime == mealtime)
      batches = ids(@batches.size).filter(id => @batches[id].mealtime == mealtime)
      (waiting, ready) = (orders.sum(id => @waiting(id)), batches.sum(id => @ready(id)))
      if waiting + ready > 0 {
        lines.push("mealtime={mealtime} waiting={waiting} ready={ready}")
      }
    }
  }

  listing(lines)
}

pub fn Model.list_shelters(self, mealtime: Str) -> Text {
  var rows = List<(F64, Text, Text)>()
  for shelter in Set.of(@orders.map(order => order.owner)) {
    orders = ids_of(@orders, shelter, mealtime)
    sent = orders.sum(id => @traveling(id) + @delivered(id))
    waiting = orders.sum(id => @waiting(id))
    if waiting == 0 { continue }
    line = "shelter={shelter} sent={sent} waiting={waiting}"
    rows.push((F64(sent) / F64(sent + waiting), shelter, line))
  }

  listing(rows.sorted_by(row => (row.0, row.1[..])).map(row => row.2))
}
