# Notes
A load is a `LOAD` or a `ROUTE`. README.md explains the other words, such as round and promise.

## Rules that must always hold
1. My order's waiting, traveling, delivered and canceled portions add up to what I asked for.
2. I'm never sent a meal that doesn't suit the diet that I ordered. If I correct that diet, all of
   my order's traveling and delivered portions suit the new one.
3. Repeating a receipt never counts the same portions twice, and exactly the missing portions go
   back in the queue.
4. What the server has confirmed survives a crash, and sending a request again does nothing twice.
5. Nobody else can cancel or correct my order, confirm my delivery or discard my food.
6. A correction changes none of my order's counts, and no other order.
7. A `LOAD` shares scarce meals in proportion to unmet need, however small the batches are. No load
   counts a promised portion as need again, or sends anyone more than they wait for.
8. My load fits my vehicle, and the kitchen that I named called in every portion of it, for the
   mealtime that I named. If it's a route, it has drops for no more shelters than my limit, and none
   for one that I can't reach.
9. I leave with room only if the kitchen has nothing more for my load. For a `LOAD`, that's nothing
   that anyone can use. For a route, it's nothing that the rules of routes let its stops have, and
   it's refused as empty only if they let no reachable shelter have anything.
10. The least served go first. A `LOAD` takes none of another order's share while it leaves behind
    my share of the same batch and round, if I had been sent a smaller part of my need. A route
    never makes a shelter a stop while passing over a less served one that it could have chosen at
    that batch.
11. Special meals are saved for those who need them. A `LOAD` gives none to a regular order while
    that kitchen has regular food ready for the mealtime, or while a dietary order that the meal
    suits is waiting. When a route gives one to a regular order, that batch still has enough for all
    the waiting dietary orders that it suits, and any regular food left at that kitchen for the
    mealtime is promised to other shelters.
12. A route takes nothing that's still promised, in that round, to a shelter that isn't one of its
    stops.

## Other rules

### Sharing a batch
- A load goes through the kitchen's batches in three rounds, until it's full. The rules of sharing
  apply within each round, so a scarce vegetarian batch may leave regular orders with none of it.
  1. Its special batches, the plainest first and then the oldest, for dietary orders.
  2. Its regular batches, oldest first.
  3. Its special batches again, in the same order, for regular orders.
- A batch is shared out when a vehicle loads from it, and not when it's called in.
- Batches are shared one at a time, and aren't matched to diets. So with orders for 10 halal and 10
  nut-free, and 10 each of halal+nut-free and halal+soft, 5 people go without and 5 meals are left.
- A batch meets its own promises first. What's left goes in proportion to each order's unpromised
  need: what it waits for, less its promises from every batch at any kitchen, and never below zero.
  Any more goes in proportion to what the orders would still wait for, so that a kitchen that nobody
  can reach holds nobody up.
- Each share is rounded down or up. Those that are rounded up belong to the orders that rounding has
  cost most so far, in any load at any kitchen, and then to the oldest. So a share of under one
  portion may be nothing, but it counts toward the next batch.
- A vehicle takes all that fits of one share before the next. It begins with the order that has been
  sent the smallest part of its need, and on a tie the oldest. That part is traveling plus
  delivered, over requested less canceled, compared exactly as it stands when the batch is shared.
- Drops are numbered and listed as they're loaded.

### Promises
- A promise is for its batch's next load. Its portions count as waiting, and another kitchen may
  fill the order first.
- A batch's promises for a round are brought up to date when a vehicle next reaches it in that
  round. What's no longer needed is shared out again, and if the batch has too little for the rest,
  they shrink in proportion.
- A special batch's promise to a regular order gives way to any dietary need, even a newer one. It
  stays on record until a vehicle reaches that batch in the third round.
- Where another batch has less ready than it has promised, each of its promises counts in
  proportion, rounded down. That goes by all that it has promised, to dietary and regular orders
  alike, whether or not they still wait.

### Routes
- At each batch, a route takes four steps, among that round's waiting orders that the batch suits:
  1. It brings the batch's promises for that round up to date, for every shelter. What's ready
     beyond them is free. Any rounding here counts toward later batches.
  2. It chooses stops, from the orders of the least served shelter on, and on a tie from the oldest,
     until the limit is reached. An order is skipped if its shelter can't be reached, or if the
     batch has neither free food nor a promise for it. A stop stays for the whole route, and counts
     even if it's sent nothing.
  3. It shares the free food and the promises to the stops' orders, or the vehicle's room if that's
     less, among those orders by the rules for sharing a batch. Every share is loaded.
  4. It takes what each order was sent off this batch's promise to it.
- To choose stops, a shelter's orders of that round that the batch suits are added up, including
  those with nothing waiting. Its part is traveling plus delivered, over requested less canceled,
  compared exactly. So it may differ from its place in `SHELTERS`, which adds up every diet.
- In the third round, a route passes over a batch that has no more than it keeps back, and leaves
  its promises alone. At any other, the four steps only use what isn't kept back, so that round's
  promises may shrink.
- A route goes on to its third round even if the kitchen has unpromised regular food that no stop
  waits for. Nothing is loaded then, but that round's promises to other shelters may shrink.
- A route that's refused doesn't bring any promise up to date.

### Receipts, cancellations and corrections
- Canceling and discarding can't be undone, so a total that's lower than an earlier one gets
  `ERR conflict`.
- Missing portions return to their order, for the same mealtime. Their food doesn't return to the
  kitchen.
- Only the shelter reports a lost load, by confirming that 0 arrived. Until then those portions
  count as traveling.
- A receipt is final, since its shortfall may already be on another vehicle, and a different one for
  the same drop gets `ERR conflict`. A shelter that miscounted orders more, or cancels.
- A corrected order keeps what rounding has cost it. The food that was promised to it is free for
  the next vehicle, even in a batch that suits the new diet.
- An order can be corrected even if none of it is waiting. Special meals that were loaded for a
  dietary order stay with it if it becomes regular.
- A mealtime never ends, since the queue has no clock. A driver names the mealtime to load for, a
  kitchen discards what has spoiled, and a shelter cancels what it no longer wants.

### Refs, quotas and connections
- Any driver may load at any kitchen, even one that's been removed from TOKENS. An unknown kitchen
  gets `ERR nothing`, and a load that gets that reply doesn't use up its ref.
- A ref belongs to its sender for good, and `LOAD` and `ROUTE` share a driver's refs. A repeat has
  to match in command and in every detail, though a route's names may be reordered or repeated.
  Naming every shelter isn't the same as naming none.
- A shelter or a kitchen may have 100 orders or batches for each mealtime. Each party may have
  100,000 orders, batches or loads in all. Finished and canceled orders count toward those quotas,
  and so do empty batches.
- A party may have 100 connections open at once. One more gets `ERR busy` for its `HELLO`, and is
  closed.
- The server closes a connection after a failed sign-in, a line that's too long or isn't a command
  (including a blank one), ten minutes of silence, or a line that isn't finished within a minute. An
  unfinished line never runs.
