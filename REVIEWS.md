# Reviews

The owner has answered questions 1 to 11 below. The ticket "Stop routes from stranding food, and
mend four more faults" deals with 1, 3, 8, 10 and 11, and settles the rest as the program stands.

## 2027-01-07, of bbfa15c
**No bug was found.** All of this was tried on the built server:
- About 63,000 random requests, with loads, routes, corrections, repeats and kills. The replies
  matched those of a new model of the rules in NOTES.md.
- 22 connections at once, through 20 kills. All 31,000 confirmed orders, batches, loads and receipts
  got the same reply when repeated, the portions added up, and every traveling drop suited its order.
- Strangers, other roles with the same name, a 101st connection, bad TOKENS, odd dates, diets and
  numbers, an unfinished line, and lines of 1,024 and 1,025 bytes.
- A second server on the same data, data behind a link, and a data file that was cut short, changed,
  removed or replaced while in use. Only question 2 came of that.
- Up to 300,000 orders for one mealtime, and a kill after a DIET that gave up 200 batches' promises.

### For the owner to decide
None of these breaks a written rule, but each could hurt someone. The worst is first.

1. **Should a refused DIET stop the wrong food from coming?** North orders 100 regular, and 10 are
   loaded. `DIET 1 nut-free` gets `ERR conflict`, which is the open question in NOTES.md, and the
   next LOAD takes North 10 more regular. North cancels the other 80 and orders again, as README.md
   says. It turns both drops away by confirming 0, so those 20 wait again as regular, and the next
   LOAD takes North 20 regular. It would have had to cancel again after the receipts.
2. **Should the server start on data that was cut short after a crash?** Place 50 orders, `kill -9`
   the server, and cut its journal halfway through them, as a bad copy might. It starts with 9
   orders, and logs only that it removed 69 bytes. After a clean stop, the same cut gets exit code
   4. That's how Stet's store works, and a kill alone lost nothing.
3. **Should one unreachable portion hold back a whole batch from routes?** North orders 500 regular
   and South 1 halal, and Depot calls in 500 halal. A route to `north` gets `ERR nothing`, though
   499 are spare. One regular meal that's promised to South holds back 400 vegan in the same way.
   The ticket on routes asked for this rule.
4. **Should a promise count when nobody can reach its kitchen?** North and South each order 100,
   Hall calls in 200, and a LOAD takes 1 before Hall is cut off. North orders 100 more, and Depot
   calls in 100. A LOAD there takes all 100 to North, and South has still been sent nothing. Only
   Hall can discard its batch, and no list shows promises.
5. **Should rounding be fair between shelters, as well as between orders?** North places 20 diabetic
   orders of 1 portion, and then South does. A batch of 20 all goes to North. Had each placed one
   order of 20, their shares would be 10 each.
6. **Should adding `vegetarian` to `vegan` use up the correction?** The same food suits both. But on
   a vegan order, `DIET 1 vegan+vegetarian` counts, and `DIET 1 vegan+nut-free` then gets
   `ERR conflict`.
7. **Is a LOAD fast enough for the largest queues?** One of 10,000 portions from 100 batches took
   0.14 s with 2,500 orders, 4.5 s with 100,000 and 14 s with 300,000. Each was accepted, but no
   other write can run meanwhile.

These limits, which you've settled, work as NOTES.md and README.md say: batches aren't matched to
diets, dietary orders come first, a route can leave a shelter with nothing, a mistyped receipt is
final, a mealtime never ends, a removed shelter takes its shares, and empty batches use up a quota.

## 2027-01-07, a second review, of 0e46c32
**No bug was found.** This one looked where the first didn't, again on the built server:
- Data from four older servers (45d8bd3, d5f4522, feb33d2 and d467832), in 78 upgrades among about
  24,000 random requests. Lists and repeats got the same replies, and DIET went by the old drops. An
  old promise still held, and older servers refused a saved route or correction that they predate.
- 1,500 loads and routes over 20,000 orders, with 86 kills or stops just after a request, some while
  the journal was being rewritten. Every reply matched that of a server that was never stopped.
- A failed disk write under ORDER, LOAD, DIET and RECEIVE. Each got `ERR down`, changed no order,
  and worked when sent again. With memory full, receipts, cancels, discards and repeats still worked.
- Slow callers: the timeouts on the real clock, a line sent a byte at a time, 99 connections that
  never read their replies, and 150 that hung up on a LOAD. No connection's slot was lost.
- All 8,191 special diets in one queue, and paging through 10,000 drops while receipts came in.
- Rounding over runs of 2,000 batches of 1 to 3 portions, with mixed diets, routes, lost drops, and
  orders that came and went. Each order stayed within 1.4 portions of its exact shares.
- README.md's examples, and its steps for removing a shelter.

### For the owner to decide
These follow the seven above. None breaks a written rule, and the worst is first.

8. **Should one small order keep drawing routes to its shelter?** South orders 500, North orders 500
   and then 1 more, and Depot calls in 300. Six routes of 50 with 1 stop, naming no shelters, take
   North 250 and South 50. Without the order of 1, each gets 150. Its share rounds to nothing, so it
   stays the least served order, though `SHELTERS` lists South first before each of the last three
   routes. The ticket on routes has stops go by orders.
9. **Should a shelter that orders late get any of a batch that's still at the kitchen?** North
   orders 500, Depot calls in 500, and a LOAD takes 10. South then orders 500. A route to `south`
   gets `ERR nothing`, and a LOAD of 500 takes all 490 to North, since they were promised. Had South
   ordered before the first LOAD, its share would be 250.
10. **Should README.md tell the organizer to set DATA and DATA_THERE=1?** Start the server as it
    says, place an order, and restart from another folder. The queue is empty, with only a warning
    in the log, and numbers begin again. So a repeated `CANCEL 1 40` takes 40 from that shelter's
    new order 1. The first folder's data isn't touched. With DATA_THERE=1, it exits with code 2.
11. **Should there be a list of the mealtimes that have portions waiting?** East types last year's
    date, in `ORDER a 2026-01-07/lunch regular 100`, and gets `OK` and a number. No list for today
    shows it, and even CANCEL's reply doesn't give its mealtime, so an organizer would have to guess
    the date. Step 3 of removing a shelter also needs mealtimes that only that shelter may know.
