// Rounding may cost an order part of a portion in each batch, but that mustn't add up. These tests
// go by the replies alone, and know nothing of how the code rounds.
import random
import ./helpers { Queue, field, lunch }

// `due` is the sum of an order's exact shares, and `sent` is the sum of its drops.
data Tally {
  shelter: Text,
  diet: Text,
  waiting: Int,
  canceled: Int = 0,
  due: F64 = 0.0,
  sent: Int = 0,
}

type Relief { queue: Queue = Queue(), rng: random.Rng, tallies: List<Tally> = [], refs: Int = 0 }

fn number(line: Str, key: Str) -> Int { field(line, key).to_int() else panic("not a number") }

fn Relief.new_ref(edit self) -> Text {
  @refs += 1
  "r{@refs}"
}

fn Relief.order(edit self, diets: [Text], largest: Int) {
  diet = diets[@rng.below(diets.size)]
  tally = Tally { shelter: "shelter/s{@tallies.size}", diet, waiting: 1 + @rng.below(largest) }
  @queue.accept(tally.shelter, "ORDER a {lunch} {diet} {tally.waiting}")
  @tallies.push(tally)
}

fn Relief.cancel(edit self) {
  order = @rng.below(@tallies.size)
  portions = @rng.below(@tallies[order].waiting + 1)
  @tallies[order].waiting -= portions
  @tallies[order].canceled += portions
  @queue.accept(@tallies[order].shelter, "CANCEL {order + 1} {@tallies[order].canceled}")
}

// A new kitchen calls in a batch, and vehicles come for it until nobody can use any more.
fn Relief.share(edit self, diet: Str, portions: Int) {
  needs = @tallies.map(tally => if diet.contains(tally.diet) { tally.waiting } else { 0 })
  for order, need in needs {
    @tallies[order].due += F64(portions * need) / F64(max(needs.sum(), portions))
  }

  kitchen = @new_ref()
  @queue.accept("kitchen/{kitchen}", "READY a {lunch} {diet} {portions}")
  loop {
    request = "LOAD {@new_ref()} {kitchen} {lunch} {1 + @rng.below(2 * portions)}"
    reply = @queue.send("driver/ann", request)
    if reply == "ERR nothing" { return }
    for drop in reply.lines()[1..] {
      edit tally = @tallies[number(drop, "order") - 1]
      tally.sent += number(drop, "portions")
      tally.waiting -= number(drop, "portions")
    }
  }
}

// Confirms a shelter's drops, with any number of each missing.
fn Relief.receive(edit self) {
  shelter = @tallies[@rng.below(@tallies.size)].shelter
  for drop in @queue.send(shelter, "DROPS").lines()[1..] {
    arrived = @rng.below(number(drop, "portions") + 1)
    @queue.accept(shelter, "RECEIVE {number(drop, "drop")} {arrived}")
    @tallies[number(drop, "order") - 1].waiting += number(drop, "portions") - arrived
  }
}

test "over many batches, each order is sent within two portions of its exact shares" {
  set_time_limit(120s)
  var relief = Relief { rng: random.new(each(0..3)) }
  diets = each<List<Text>>(["regular"], ["halal", "soft"])
  cooked = diets + [diets.join("+")].filter(word => not diets.has(word))
  largest_order = each(30, 100_000)
  largest_batch = each(1, 5, 50)
  for _ in 0..each(2, 12) { relief.order(diets, largest_order) }

  for _ in 0..120 {
    match relief.rng.below(20) {
      0 => relief.order(diets, largest_order)
      1 => relief.cancel()
      2 => relief.receive()
      else => {
        diet = cooked[relief.rng.below(cooked.size)]
        relief.share(diet, 1 + relief.rng.below(largest_batch))
      }
    }

    for tally in relief.tallies { expect (F64(tally.sent) - tally.due).abs() < 2.0 }
  }
}
