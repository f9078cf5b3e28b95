# Notes

## Open questions
- **Can spawn be used on its expiry date?** We take the safer reading, that it can't: spawn that
  expires on a Monday doesn't count for that Monday's batches.
- **On which day of its week is an order due?** The spec only has weekly orders. So any harvest
  from Monday to Sunday serves that week's orders, and none is kept for the next week.
- **Is the rest of an opened bag used later?** We read "no bag gets used twice" strictly. A bag of
  spawn or substrate goes to one batch, and what's left in it isn't counted again.
- **Should an order that was covered last Monday keep its bags?** The file has no record of
  promises, so each run shares scarce stock afresh, and on rare occasions such an order turns short
  (see below). To prevent that, the file would have to list the batches that are planned.
- **Should the plan search for the best use of scarce stock?** It gives each order the earliest
  flush that it can. So one order's first flush can take the only bag, and leave a later order
  short, where starting that bag sooner would have covered both from its second and third flushes.
- **Can a name begin with `#`?** Today a row for "#1 Wok" is a comment, so its order is left out
  with no warning. Refusing such rows would also refuse some that were commented out on purpose.
- **Should `--from` refuse a week that's past?** We take that week as the present, so that the
  sample and old files can be run. Its sheets then say to buy on days that have gone by, with no
  warning.
- **May a growing batch be dated after today?** Any day up to the first sheet's Sunday is accepted,
  and its bags are taken to be out of `[stock]` already. If they aren't, they're counted again.

## Rules that must always hold
1. Every order is either covered by mushrooms picked in its week, or plainly marked short. No
   mushroom is promised twice.
2. The plan never has me buy or inoculate before this Monday, and what I buy arrives by the day
   that I need it.
3. Spawn that will have expired by inoculation day isn't counted as stock.
4. No bag gets used twice.
5. Every batch has all the spawn and substrate that it needs, rounded up to whole bags.
6. The Mondays are seven days apart, so a fifty-third week loses no harvest and shifts no delivery.
7. An order isn't marked short while there are time and bags to add another block for it.
8. No block is started that the orders could do without.

## Other rules
- A crop has at most one new batch on a Monday, and the batch may serve several orders.
- If an order can only be partly covered, that part is still grown.
- If there are no bags for an order's first-flush batch, the plan starts blocks earlier and counts
  on a later flush. Their earlier flushes may then be spare.
- If such an early start makes other blocks needless, they're dropped, the latest first. Their bags
  go to the short orders, in turn.
- Each run shares scarce stock afresh. If the sheet was followed, next Monday's batches and
  deliveries are the same, unless today's batches have such an early start or the plan dropped
  blocks. Then, on rare occasions, an order that was covered is marked short.
- Purchases are ordered on Mondays, as late as they can be. Bags that arrive on a Monday can be used
  that day. They're less than a week old when they're used, so they're taken to be fresh.
- Substrate may have an expiry date too, and it's treated like spawn's.
- A growing batch whose date is after the plan's first week is refused.
- A plan that could run past the year 9999 is refused.
- Unused stock is noted if it expires by the plan's last flush, or by the Monday of its last order
  or its first sheet if that's later.
- A line of the file can end with LF, CR LF, CR or a Unicode line break (NEL, LS or PS).
- A crop's flushes have to be listed from the earliest.
- Weights go from 1 g to 10,000 kg, times up to 3,650 days, and counts of bags or blocks up to a
  million. A plan whose totals would overflow 64 bits stops with an error, and prints no sheet.
