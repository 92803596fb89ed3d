# Reviews

## 2027-01-07, of bbfa15c
**No bug was found.** All of this was tried on the built server:
- About 63,000 random requests, with loads, routes, corrections, repeats and kills. The replies
  matched those of a new model of the rules in NOTES.md.
- 22 connections at once, through 20 kills. All 31,000 confirmed orders, batches, loads and receipts
  got the same reply when repeated, the portions added up, and every traveling drop suited its order.
- Strangers, other roles with the same name, a 101st connection, bad TOKENS, odd dates, diets and
  numbers, an unfinished line, and lines of 1,024 and 1,025 bytes.
- A second server on the same data, data behind a link, and a data file that was cut short, changed,
  removed or replaced while in use. Only question 2 came of that.
- Up to 300,000 orders for one mealtime, and a kill after a DIET that gave up 200 batches' promises.

### For the owner to decide
None of these breaks a written rule, but each could hurt someone. The worst is first.

1. **Should a refused DIET stop the wrong food from coming?** North orders 100 regular, and 10 are
   loaded. `DIET 1 nut-free` gets `ERR conflict`, which is the open question in NOTES.md, and the
   next LOAD takes North 10 more regular. North cancels the other 80 and orders again, as README.md
   says. It turns both drops away by confirming 0, so those 20 wait again as regular, and the next
   LOAD takes North 20 regular. It would have had to cancel again after the receipts.
2. **Should the server start on data that was cut short after a crash?** Place 50 orders, `kill -9`
   the server, and cut its journal halfway through them, as a bad copy might. It starts with 9
   orders, and logs only that it removed 69 bytes. After a clean stop, the same cut gets exit code
   4. That's how Stet's store works, and a kill alone lost nothing.
3. **Should one unreachable portion hold back a whole batch from routes?** North orders 500 regular
   and South 1 halal, and Depot calls in 500 halal. A route to `north` gets `ERR nothing`, though
   499 are spare. One regular meal that's promised to South holds back 400 vegan in the same way.
   The ticket on routes asked for this rule.
4. **Should a promise count when nobody can reach its kitchen?** North and South each order 100,
   Hall calls in 200, and a LOAD takes 1 before Hall is cut off. North orders 100 more, and Depot
   calls in 100. A LOAD there takes all 100 to North, and South has still been sent nothing. Only
   Hall can discard its batch, and no list shows promises.
5. **Should rounding be fair between shelters, as well as between orders?** North places 20 diabetic
   orders of 1 portion, and then South does. A batch of 20 all goes to North. Had each placed one
   order of 20, their shares would be 10 each.
6. **Should adding `vegetarian` to `vegan` use up the correction?** The same food suits both. But on
   a vegan order, `DIET 1 vegan+vegetarian` counts, and `DIET 1 vegan+nut-free` then gets
   `ERR conflict`.
7. **Is a LOAD fast enough for the largest queues?** One of 10,000 portions from 100 batches took
   0.14 s with 2,500 orders, 4.5 s with 100,000 and 14 s with 300,000. Each was accepted, but no
   other write can run meanwhile.

These limits, which you've settled, work as NOTES.md and README.md say: batches aren't matched to
diets, dietary orders come first, a route can leave a shelter with nothing, a mistyped receipt is
final, a mealtime never ends, a removed shelter takes its shares, and empty batches use up a quota.
