# Notes

## Open questions about the spec
- Should a route skip its third round while the kitchen has regular food that isn't promised? No
  stop is then waiting for regular food, so nothing is loaded either way, but step 1 may shrink
  promises to other shelters. The ticket only has a batch passed over if nothing is left over, so
  the round goes ahead.

## Rules that must always hold
A load is a `LOAD` or a `ROUTE`. For a route, rules 10 to 12 replace the first sentence of rule 4,
the last of rule 5, and rule 8, and rule 14 replaces rule 9.

1. My order's waiting, traveling, delivered and canceled portions add up to what I asked for.
2. I'm never sent a meal that doesn't suit the diet that I ordered. If I correct that diet, all of
   my order's traveling and delivered portions suit the new one.
3. Repeating a receipt never counts the same portions twice, and exactly the missing portions go
   back in the queue.
4. Scarce meals are shared in proportion to unmet need, however small the batches are. A promised
   portion isn't counted as need again, and nobody is sent more than they wait for.
5. My load fits my vehicle, and the kitchen that I named called in every portion of it, for the
   mealtime that I named. I leave with room only if it has nothing more that anyone can use.
6. What the server has confirmed survives a crash, and sending a request again does nothing twice.
7. Nobody else can cancel or correct my order, confirm my delivery or discard my food.
8. A vehicle takes none of another order's share while it leaves behind my share of the same batch
   and round, if I had been sent a smaller part of my need.
9. No special meal goes to a regular order while that kitchen has regular food ready for the
   mealtime, or while a dietary order that it suits is waiting.
10. My route never has drops for more shelters than my limit, or for one that I can't reach.
11. A route takes nothing that's still promised, in that round, to a shelter that isn't one of its
    stops.
12. A route leaves with room only if the kitchen has nothing more that the rules of routes let its
    stops have. It's refused as empty only if they let no reachable shelter have anything.
13. A correction changes none of my order's counts, and no other order.
14. When a route gives a special meal to a regular order, that batch still has enough for all the
    waiting dietary orders that it suits, and any regular food left at that kitchen for the mealtime
    is promised to other shelters.
15. A route never makes a shelter a stop while passing over a less served one that it could have
    chosen at that batch.

## Other rules
- A vehicle is loaded in three rounds, until it's full. The rules of sharing apply within each.
  1. The kitchen's dietary batches, the plainest first and then the oldest, for dietary orders.
  2. Its regular batches, oldest first.
  3. Its dietary batches again, in the same order, for regular orders.
- Dietary orders come first, so a scarce vegetarian batch may leave regular orders with none of it.
- A batch is shared out when a vehicle loads from it, and not when it's called in.
- Batches are shared one at a time, and aren't matched to diets. So with orders for 10 halal and 10
  nut-free, and 10 each of halal+nut-free and halal+soft, 5 people go without and 5 meals are left.
- A batch meets its own promises first. What's left goes in proportion to each order's unpromised
  need: what it waits for, less its promises from every batch at any kitchen, and never below zero.
  Any more goes in proportion to what the orders would still wait for, so that a kitchen that nobody
  can reach holds nobody up.
- Where another batch has less ready than it has promised, each of its promises counts in
  proportion, rounded down. That goes by all that it has promised, to dietary and regular orders
  alike, whether or not they still wait.
- A promise counts even if nobody can reach its kitchen. It also holds against a later order of the
  same round, so a shelter that orders late may get none of a batch that's still at the kitchen.
- Each share is rounded down or up. Those that are rounded up belong to the orders that rounding has
  cost most so far, at any kitchen, and then to the oldest. So a share of under one portion may be
  nothing, but it counts toward the next batch. That's fair between orders, and not between
  shelters, so many tiny orders of one shelter may all be rounded up before another's.
- A vehicle first takes the share of the order that has been sent the smallest part of its need, and
  on a tie the oldest. That part is traveling plus delivered, over requested less canceled. It's
  compared exactly, as it stands when the batch is shared.
- A `LOAD` isn't split in proportion. It takes all that fits of one share before the next, and may
  have drops for several shelters. Drops are numbered and listed as they're loaded.
- Shares that didn't fit a `LOAD` are promised for the batch's next load. They still show as waiting
  in every reply, and another kitchen may fill the order first.
- A promise that's no longer needed is shared out again, when a vehicle next reaches its batch in
  that round. If a discard has left too little for the promises, they then shrink in proportion.
- A dietary batch's promise to a regular order gives way to any dietary need, even a newer one. It's
  kept until a vehicle reaches that batch in the third round, and shrinks there if too little is
  left.
- A route takes the same batches in the same rounds, until it's full. At each batch, among that
  round's waiting orders that it suits:
  1. The batch's promises for that round are brought up to date for every shelter, as in a `LOAD`.
     What's ready beyond them is free.
  2. Stops are chosen, from the orders of the least served shelter on, and on a tie from the oldest,
     until the limit is reached. An order is skipped if its shelter can't be reached, or if the
     batch has neither free food nor a promise for it. A stop stays for the whole route, and counts
     even if it's sent nothing.
  3. The free food and the promises to the stops' orders, or the vehicle's room if that's less, are
     shared among those orders as a `LOAD` shares a batch. Every share is loaded, least served
     first.
  4. What an order is sent comes off this batch's promise to it. A route makes no new promises.
- To choose stops, a shelter's orders of that round that the batch suits are added up, including
  those with nothing waiting. Its part is traveling plus delivered, over requested less canceled,
  compared exactly. So it may differ from its place in `SHELTERS`, which adds up every diet.
- In a route's third round, each batch keeps back as many portions as the dietary orders that it
  suits are then waiting for, at every shelter, reachable or not. If nothing is left over, the route
  passes over the batch and leaves its promises alone. Otherwise the four steps treat what's left
  over as all that's ready, so that round's promises may shrink.
- A route's rounding, in steps 1 and 3, counts toward later batches just as a `LOAD`'s does. A route
  that's refused changes nothing, so it doesn't bring any promise up to date.
- Only waiting portions can be canceled, and only ready ones discarded. Neither can be undone, and a
  total that's lower than an earlier one gets `ERR conflict`.
- Missing portions return to their order, for the same mealtime. Their food doesn't return to the
  kitchen.
- Only the shelter reports a lost load, by confirming that 0 arrived. Until then those portions
  count as traveling.
- A receipt is final, since its shortfall may already be on another vehicle. A shelter that
  miscounted orders more, or cancels.
- A corrected order keeps its age, and what rounding has cost it. It gives up its promises from
  every batch, even one that suits the new diet, and that food is free for the next vehicle.
- Any change of labels uses up an order's correction, even adding `vegetarian` to `vegan`.
- A drop that's confirmed with 0 arrived fills no need, so it doesn't stand in a correction's way.
- An order can be corrected even if none of it is waiting. A correction recalls no drop, so special
  meals that were loaded for a dietary order stay with it if it becomes regular.
- A mealtime never ends, since the queue has no clock. A driver names the mealtime to load for, a
  kitchen discards what has spoiled, and a shelter cancels what it no longer wants.
- The orders of a shelter that's removed from TOKENS stay queued and take their shares, and a
  removed kitchen's batches can still be loaded. README.md says how to clear them.
- Any driver may load at any kitchen. A load that gets `ERR nothing` doesn't use up its ref, and an
  unknown kitchen gets that reply too.
- A ref belongs to its sender for good. Using it with other details, or giving a drop a different
  receipt, gets `ERR conflict`.
- `LOAD` and `ROUTE` share their refs and their quota. A repeat has to match in command and in every
  detail, though a route's names may be reordered or repeated. Naming every shelter isn't the same
  as naming none.
- A shelter or a kitchen may have 100 orders or batches for each mealtime. Each party may have
  100,000 orders, batches or loads in all, and nothing is ever removed. Finished and canceled orders
  count toward those quotas, and so do empty batches.
- If the data is cut short after a crash, as by a bad copy, the server starts with what's left.
  After a clean stop, it refuses such data with exit code 4.
- A party may have 100 connections open at once. One more gets `ERR busy` for its `HELLO`, and is
  closed.
- The server closes a connection after a failed sign-in, a line that's too long or isn't a command
  (including a blank one), or ten minutes of silence.
- A line that isn't finished within a minute closes the connection too. An unfinished line never
  runs.
