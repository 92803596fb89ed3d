# Notes

## Open questions about the spec
- **Should special meals be shared with people who could eat anything?** Sharing strictly by unmet
  need would give 20 gluten-free meals almost entirely to an order for 500 regular ones, and leave
  20 people with nothing that they can eat. So a batch goes first to the orders with a dietary need
  that it suits, in proportion, and the rest to the regular orders, in proportion. The cost is that
  a scarce vegetarian batch may leave the regular orders with none of it.
- **Does a mealtime ever end?** The spec gives no deadline, so the server never looks at the clock.
  A driver names the mealtime to load for, a kitchen discards what has spoiled, and a shelter
  cancels what it no longer wants.
- **What if a load never arrives?** Only the shelter can say so, by confirming that 0 arrived. Until
  then those portions count as traveling. A timeout could send the same meals twice.
- **Can a receipt be corrected?** No, the first one is final, since its shortfall may already be on
  another vehicle. A shelter that miscounted orders more, or cancels.

## Rules that must always hold
1. My order's waiting, traveling, delivered and canceled portions add up to what I asked for.
2. I'm never sent a meal that doesn't suit the diet that I ordered.
3. Repeating a receipt never counts the same portions twice, and exactly the missing portions go
   back in the queue.
4. Scarce meals are shared in proportion to unmet need, and nobody is sent more than they wait for.
5. My load fits my vehicle, and the kitchen called in every portion of it.
6. What the server has confirmed survives a crash, and sending a request again does nothing twice.
7. Nobody else can cancel my order, confirm my delivery or discard my food.
