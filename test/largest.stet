// Runs the largest requests through the built server, with many shelters connected at once. The
// test runner sets PROGRAM and PORT.
//
// All the steps run on one server, and on the queue that `place_largest_orders` fills. A step that
// needs anything else from an earlier one takes it as an argument, and checks that it's still
// there.
import exec
import net
import settings
import tasks
import time
import server/listener
import ./support { field, lunch, number, token_of }

const shelter_count = 200
const mill_count = 50
const diet = "halal+nut-free"

// These are the server's limits.
const quota = 100  // Of orders or batches, for one mealtime.
const largest_size = 100_000
const largest_vehicle = 10_000

const ordered = shelter_count * quota * largest_size

// A kitchen, and the portions that a step has left ready there.
data Stock { kitchen: Text, ready: Int }

fn shelter(index: Int) -> Text { "shelter/s{index}" }

// Sends all of the requests on one connection, and returns the lines of their replies.
fn send(port: net.Port, owner: Str, requests: [Text]) -> List<Text> {
  socket = net.connect("127.0.0.1", port)
  var connection = listener.wrap_outgoing(socket.id(), 2m), lines = List<Text>()
  connection.send("HELLO {token_of(owner)}\n")
  if connection.read_line(1_024) != "OK {owner}" { panic("the token was refused") }
  for request in requests {
    connection.send("{request}\n")
    first = connection.read_line(1_024).utf8_lossy()
    rest = first.strip_prefix("OK ") else panic("a request was refused")
    match rest.to_int() {
      some(count) => for _ in 0..count { lines.push(connection.read_line(1_024).utf8_lossy()) }
      none => lines.push(rest)
    }
  }

  lines
}

fn total(lines: [Text], key: Str) -> Int { lines.sum(line => number(line, key)) }

// Each shelter uses all of its quota for lunch.
fn place_largest_orders(port: net.Port) {
  orders = List.filled_by(quota, i => "ORDER r{i} {lunch} {diet} {largest_size}")
  _ = tasks.map_index(shelter_count, i => send(port, shelter(i), orders))
}

fn call_in(port: net.Port, kitchen: Str, cooked: Str, sizes: [Int]) -> Stock {
  batches = List.filled_by(sizes.size, i => "READY r{i} {lunch} {cooked} {sizes[i]}")
  _ = send(port, "kitchen/{kitchen}", batches)
  Stock { kitchen, ready: sizes.sum() }
}

// As many batches as a kitchen may have, which together just fill the largest vehicle.
const small_batches = List.filled(quota, largest_vehicle / quota)

fn check_stocks(port: net.Port, stocks: [Stock]) {
  pickups = send(port, "driver/ann", ["PICKUPS {lunch}"])
  if not stocks.all(stock => pickups.has("kitchen={stock.kitchen} ready={stock.ready}")) {
    panic("an earlier step has taken the food that this one needs")
  }
}

// Returns the shortest of five waits for a driver's request, whose reply has to begin with `reply`.
fn best_time(port: net.Port, request: Str, reply: Str) -> Duration {
  var best = forever
  for _ in 0..5 {
    socket = net.connect("127.0.0.1", port)
    var connection = listener.wrap_outgoing(socket.id(), 2m)
    started = Clock.monotonic()
    connection.send("HELLO {token_of("driver/ann")}\n{request}\n")
    _ = connection.read_line(1_024)
    if connection.read_line(1_024) != reply { panic("the reply is wrong") }
    best = min(best, Clock.monotonic() - started)
  }

  best
}

// Everyone waits while a LOAD runs, and a driver may ask again and again for food that nobody can
// eat. So refusing it should take about as long as one pass over the queue, which NEEDS makes.
fn ask_for_unwanted_food(port: net.Port, wanted: Stock) {
  check_stocks(port, [wanted])
  _ = call_in(port, "school", "halal", small_batches)
  one_pass = best_time(port, "NEEDS {lunch}", "OK 1")  // The queue has one diet.
  for request in [
    "LOAD poll school {lunch} 100",
    "ROUTE poll school {lunch} 100 100",
    "ROUTE poll {wanted.kitchen} {lunch} 100 100 nowhere",
  ] {
    refusal = best_time(port, request, "ERR nothing")
    Log.line("NEEDS took {one_pass}, and refusing {request} took {refusal}")
    if refusal > one_pass * 10 { panic("a refused load holds everyone up") }
  }
}

// The same goes for a route that finds all of 100 batches kept back for the rest of the queue.
fn ask_for_kept_food(port: net.Port, wanted: Stock) {
  check_stocks(port, [wanted])
  placed = send(port, "shelter/plain", ["ORDER a {lunch} regular {largest_size}"])
  one_pass = best_time(port, "NEEDS {lunch}", "OK 2")  // Now it has two.
  refusal = best_time(port, "ROUTE poll {wanted.kitchen} {lunch} 100 100 plain", "ERR nothing")
  Log.line("NEEDS took {one_pass}, and refusing food that's kept back took {refusal}")
  if refusal > one_pass * 10 { panic("a refused route holds everyone up") }

  // This leaves the queue as it was found.
  _ = send(port, "shelter/plain", ["CANCEL {number(placed[0], "order")} {largest_size}"])
}

// Sends just enough of the largest vehicles to empty a kitchen.
fn load_everything(port: net.Port, stock: Stock) {
  check_stocks(port, [stock])
  var loaded = 0
  for i in 0..stock.ready.ceil_div(largest_vehicle) {
    started = Clock.monotonic()
    drops = send(port, "driver/ann", ["LOAD r{i} {stock.kitchen} {lunch} {largest_vehicle}"])
    Log.line("a load of {drops.size} drops took {Clock.monotonic() - started}")
    if total(drops, "portions") > largest_vehicle { panic("a load doesn't fit its vehicle") }
    loaded += total(drops, "portions")
  }

  if loaded != stock.ready { panic("some food wasn't loaded") }
}

// Confirms each of a shelter's drops twice, with one portion missing, and returns what arrived.
fn receive_drops(port: net.Port, owner: Str) -> Int {
  drops = send(port, owner, ["DROPS"])
  receipts = drops.map(drop => "RECEIVE {number(drop, "drop")} {number(drop, "portions") - 1}")
  _ = send(port, owner, receipts + receipts)
  total(drops, "portions") - drops.size
}

// Loads a kitchen's food and confirms it all. Nothing else may have been delivered yet, since this
// checks the totals of the whole queue.
fn deliver_everything(port: net.Port, stock: Stock) {
  load_everything(port, stock)
  arrived = tasks.map_index(shelter_count, i => receive_drops(port, shelter(i))).sum()

  orders = tasks
    .map_index(shelter_count, i => send(port, shelter(i), ["ORDERS {lunch}"]))
    .flat_map(lines => lines)
  waiting = ordered - arrived
  if total(orders, "delivered") != arrived { panic("a receipt wasn't counted exactly once") }
  if total(orders, "traveling") != 0 or total(orders, "waiting") != waiting {
    panic("a shortfall was lost")
  }

  if total(send(port, "driver/ann", ["NEEDS {lunch}"]), "waiting") != waiting {
    panic("the needs are wrong")
  }

  shelters = send(port, "driver/ann", ["SHELTERS {lunch}"])
  if total(shelters, "sent") != arrived or total(shelters, "waiting") != waiting {
    panic("the shelters' totals are wrong")
  }
}

// Each mill shares the largest batch and loads one portion, which leaves a promise to every order.
fn leave_promises(port: net.Port) -> List<Stock> {
  var mills = List<Stock>()
  for i in 0..mill_count {
    mill = call_in(port, "mill-{i}", diet, [largest_size])
    _ = send(port, "driver/ann", ["LOAD {mill.kitchen} {mill.kitchen} {lunch} 1"])
    mills.push(Stock { ..mill, ready: mill.ready - 1 })
  }

  mills
}

// The hall's 100 batches are shared by what all of the mills leave unpromised.
fn load_beside_promises(port: net.Port, mills: [Stock]) {
  check_stocks(port, mills)
  _ = call_in(port, "hall", diet, small_batches)
  started = Clock.monotonic()
  drops = send(port, "driver/ann", ["LOAD hall hall {lunch} {largest_vehicle}"])
  Log.line("a load beside {mills.size} kitchens' promises took {Clock.monotonic() - started}")
  if total(drops, "portions") != largest_vehicle { panic("promises held a load up") }
}

// The largest vehicle goes through 100 batches, for the fewest stops and for the most.
fn route_beside_promises(port: net.Port, mills: [Stock]) {
  check_stocks(port, mills)
  for stops in [1, 100] {
    _ = call_in(port, "for-{stops}", diet, small_batches)
    started = Clock.monotonic()
    drops =
      send(port, "driver/ann", ["ROUTE for-{stops} for-{stops} {lunch} {largest_vehicle} {stops}"])
    Log.line("a route with {stops} stops took {Clock.monotonic() - started}")
    if total(drops, "portions") != largest_vehicle { panic("a route left with room") }
    shelters = Set.of(drops.map(drop => field(drop, "shelter")))
    if shelters.size > stops { panic("a route has too many stops") }
  }
}

// Each of a shelter's orders gives up its promises from every mill.
fn correct_orders(port: net.Port, mills: [Stock]) {
  check_stocks(port, mills)
  orders = send(port, shelter(0), ["ORDERS {lunch}"])
  started = Clock.monotonic()
  _ = send(port, shelter(0), orders.map(order => "DIET {number(order, "order")} nut-free"))
  Log.line("{orders.size} corrections took {Clock.monotonic() - started}")
  expected = orders.map(order => order.replace(diet, "nut-free"))
  if send(port, shelter(0), ["ORDERS {lunch}"]) != expected { panic("a correction went wrong") }
}

// Each shelter orders for 100 days of its own, and so adds 100 lines to a list that isn't paged.
fn list_many_mealtimes(port: net.Port) {
  _ = tasks.map_index(shelter_count, i => {
    orders = List.filled_by(100, day => {
      "ORDER d{day} {time.Date.from_day_number(100 * i + day)}/dinner regular 1"
    })

    send(port, shelter(i), orders)
  })

  started = Clock.monotonic()
  lines = send(port, "driver/ann", ["MEALTIMES"])
  Log.line("a list of {lines.size} mealtimes took {Clock.monotonic() - started}")

  // The one more is the lunch that the rest of the queue is waiting for.
  if lines.size != shelter_count * 100 + 1 or not lines.is_sorted() { panic("the list is wrong") }
}

fn main() {
  program = Env.get("PROGRAM") else panic("PROGRAM isn't set")
  port = settings.port("PORT") else panic("PORT isn't set")
  owners = List.filled_by(shelter_count, i => shelter(i))
    + List.filled_by(mill_count, i => "kitchen/mill-{i}")
    + ["kitchen/depot", "kitchen/school", "kitchen/hall", "kitchen/for-1", "kitchen/for-100"]
    + ["shelter/plain", "driver/ann"]
  tokens = owners.map(owner => "{owner}:{token_of(owner)}").join(",")
  :started(server) = exec.start(
    exec.any_program(program, ["--listen", "127.0.0.1:{port}"]),
    exec.Start {
      output: :pipe,
      error: :inherit,
      env: [exec.Variable { name: "TOKENS", value: tokens }],
    },
  ) else panic("the server didn't start")
  if Exec.stream(server, :output)?.next() is none { panic("the server didn't start") }

  place_largest_orders(port)

  // The first load here has to share out 99 small batches, and then the largest.
  depot = call_in(port, "depot", diet, small_batches[1..] + [largest_size])
  ask_for_unwanted_food(port, depot)
  ask_for_kept_food(port, depot)
  deliver_everything(port, depot)

  mills = leave_promises(port)
  load_beside_promises(port, mills)
  route_beside_promises(port, mills)
  correct_orders(port, mills)

  list_many_mealtimes(port)
  if exec.stop(server, :term, 10s) is not :exited(0) { panic("the server didn't stop cleanly") }
}
