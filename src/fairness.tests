// Over many batches, each order has to get its proportion. These tests go by the replies alone, and
// know nothing of how the code rounds or promises.
import random
import /test/support { lunch, number }
import ./helpers { Queue }

// `due` is the sum of an order's exact shares, and `sent` is the sum of its drops.
data Tally {
  shelter: Text,
  diet: Text,
  waiting: Int,
  canceled: Int = 0,
  due: F64 = 0.0,
  sent: Int = 0,
}

type Relief { queue: Queue = Queue(), rng: random.Rng, tallies: List<Tally> = [], refs: Int = 0 }

fn Relief.new_ref(edit self) -> Text {
  @refs += 1
  "r{@refs}"
}

fn Relief.order(edit self, diets: [Text], largest: Int) {
  diet = diets[@rng.below(diets.size)]
  tally = Tally { shelter: "shelter/s{@tallies.size}", diet, waiting: 1 + @rng.below(largest) }
  @queue.accept(tally.shelter, "ORDER a {lunch} {diet} {tally.waiting}")
  @tallies.push(tally)
}

fn Relief.cancel(edit self) {
  order = @rng.below(@tallies.size)
  portions = @rng.below(@tallies[order].waiting + 1)
  @tallies[order].waiting -= portions
  @tallies[order].canceled += portions
  @queue.accept(@tallies[order].shelter, "CANCEL {order + 1} {@tallies[order].canceled}")
}

// A new kitchen calls in a batch, and vehicles come for it until nobody can use any more.
fn Relief.share(edit self, diet: Str, portions: Int) {
  needs = @tallies.map(tally => if diet.contains(tally.diet) { tally.waiting } else { 0 })
  for order, need in needs {
    @tallies[order].due += F64(portions * need) / F64(max(needs.sum(), portions))
  }

  kitchen = @new_ref()
  @queue.accept("kitchen/{kitchen}", "READY a {lunch} {diet} {portions}")
  while @load(kitchen, 2 * portions) {}
}

// Sends a vehicle of any size up to `largest`, and returns false if there was nothing for it.
fn Relief.load(edit self, kitchen: Str, largest: Int) -> Bool {
  request = "LOAD {@new_ref()} {kitchen} {lunch} {1 + @rng.below(largest)}"
  reply = @queue.send("driver/ann", request)
  if reply == "ERR nothing" { return false }
  for drop in reply.lines()[1..] {
    edit tally = @tallies[number(drop, "order") - 1]
    tally.sent += number(drop, "portions")
    tally.waiting -= number(drop, "portions")
  }

  true
}

// Confirms a shelter's drops, with any number of each missing.
fn Relief.receive(edit self) {
  shelter = @tallies[@rng.below(@tallies.size)].shelter
  for drop in @queue.send(shelter, "DROPS").lines()[1..] {
    arrived = @rng.below(number(drop, "portions") + 1)
    @queue.accept(shelter, "RECEIVE {number(drop, "drop")} {arrived}")
    @tallies[number(drop, "order") - 1].waiting += number(drop, "portions") - arrived
  }
}

test "over many batches, each order is sent within two portions of its exact shares" {
  set_time_limit(120s)
  var relief = Relief { rng: random.new(each(0..3)) }
  diets = each<List<Text>>(["regular"], ["halal", "soft"])
  cooked = diets + [diets.join("+")].filter(word => not diets.has(word))
  largest_order = each(30, 100_000)
  largest_batch = each(1, 5, 50)
  for _ in 0..each(2, 12) { relief.order(diets, largest_order) }

  for _ in 0..120 {
    match relief.rng.below(20) {
      0 => relief.order(diets, largest_order)
      1 => relief.cancel()
      2 => relief.receive()
      else => {
        diet = cooked[relief.rng.below(cooked.size)]
        relief.share(diet, 1 + relief.rng.below(largest_batch))
      }
    }

    for tally in relief.tallies { expect (F64(tally.sent) - tally.due).abs() < 2.0 }
  }
}

test "once all is carried, every order has the same part of its need, however the vehicles came" {
  set_time_limit(120s)
  var relief = Relief { rng: random.new(each(0..5)) }
  (diet, cooked) = each<(Text, List<Text>)>(
    ("regular", ["regular"]),
    ("regular", ["regular", "halal", "halal+soft"]),
    ("halal", ["halal", "halal+soft"]),
  )
  largest_order = each(30, 3_000)
  for _ in 0..each(2, 30) { relief.order([diet], largest_order) }

  // Batches are called in between the loads, and may add up to more than is needed.
  needs = relief.tallies.map(tally => tally.waiting)
  largest_batch = 1 + needs.sum() / each(3, 8)
  kitchens: List<Text> = ["a", "b", "c", "d"]
  var supply = 0
  for _ in 0..8 {
    portions = 1 + relief.rng.below(largest_batch)
    details = "{lunch} {cooked[relief.rng.below(cooked.size)]} {portions}"
    kitchen = kitchens[relief.rng.below(kitchens.size)]
    relief.queue.accept("kitchen/{kitchen}", "READY {relief.new_ref()} {details}")
    supply += portions
    for _ in 0..relief.rng.below(4) {
      _ = relief.load(kitchens[relief.rng.below(kitchens.size)], 1 + largest_batch / 3)
    }
  }

  for kitchen in kitchens {
    while relief.load(kitchen, 1 + largest_batch / 3) {}
  }

  part = min(F64(supply) / F64(needs.sum()), 1.0)
  for order, tally in relief.tallies {
    expect (F64(tally.sent) - part * F64(needs[order])).abs() < 2.0
  }
}
