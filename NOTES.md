# Notes

## Open questions
There are none.

## Rules that must always hold
1. Every order is either covered by mushrooms picked in its week, or plainly marked short. No
   mushroom is promised twice.
2. The plan never has me buy or inoculate before this Monday, and what I buy arrives by the day
   that I need it.
3. No spawn or substrate is used on or after its expiry date, so it doesn't count as stock for such
   a batch. Nothing is taken from an opened bag before it's opened, or after its keeping time.
4. No bag is opened twice, or gives more than it holds.
5. Every batch gets the full weight of its recipe, and purchases are of whole bags.
6. The Mondays are seven days apart, so a fifty-third week loses no harvest and shifts no delivery.
7. An order isn't marked short while there are time and bags to add another block for it.
8. No block is started that the orders could do without.
9. An order is marked at risk exactly when next Monday's plan would send it less than today's, if I
   follow the first sheet and change nothing else. No kind of plan is excepted, and the weights in
   the note are right.
10. Under `[orders]` and `[closed]`, a line with a `|` is a comment only if it begins with `#` and a
    space or tab. No comment runs past a line break.
11. Nothing is bought for a batch while a bag that it could use, opened or sealed, is left.
12. No sheet has me buy from a supplier in a week when it's closed, however its apostrophes, spaces
    and capitals are typed. Capitals pair up by Unicode's default rules, so `Işık` and `IŞIK` are two
    suppliers.
13. A purchase is ordered on a Monday, as late as it can be. So a closed week moves it no further
    than it has to.
14. Spawn gets a "Long wait" note exactly when the plan buys some that waits more than 28 days.

## Other rules
These are the ones that neither SPEC.md nor README.md gives.

### Batches
- Any harvest from Monday to Sunday serves that week's orders, and none is kept for the next week.
  One batch may serve several orders.
- Each order gets the earliest flush that it can. The plan doesn't search for the best use of scarce
  stock, so one order may take a bag that would have covered two if it had been started sooner.
- If an order can only be partly covered, that part is still grown.
- If there are no bags for an order's first-flush batch, the plan starts blocks earlier and counts
  on a later flush. If such an early start makes other blocks needless, they're dropped, the latest
  first. Their bags go to the short orders, in turn.
- If the sheet was followed, next Monday's batches and deliveries are the same, unless today's
  batches have an early start or the plan dropped blocks. Then, on rare occasions, an order gets
  less (rule 9).

### Bags
- Batches draw on the bags in the sheets' order, and each stops as soon as it has its weight. Of
  bags with the same last good day, the one opened earliest goes first, with sealed ones last, and
  then the one listed first.
- A bag can be used on the day that it arrives.
- Bags that are bought ahead are for their own batch, so no other batch of that plan could use them
  (rule 11). Once they're in `[stock]`, a later plan shares them like any other bags.

### The sheets
- The orders at risk are listed by week, and then in the file's order.
- An order that's short because its supplier is closed "can't get enough" of that supply in time.
- A bought bag's wait ends on the day of the batch that it's bought for, even if a later batch uses
  its rest. A wait of 1,000 days or more is printed with a comma, like the sheets' other counts.
- Unused stock is noted if it expires by the plan's last flush, or by the Monday of its last order
  or its first sheet if that's later. A bag that the file lists as opened is noted with the weight
  that's left, and the first day on which it can't be used. One that the plan opens never is.
- Left over lists each bag of a supply with `keeps` that the day's batches drew on and didn't empty,
  in the order of `[supplies]`, even if it won't last the week.

### The file and the options
- `--from` may name a week that's past, which is then taken as the present, with no warning.
- A line of the file can end with LF, CR LF, CR, a vertical tab, a form feed or a Unicode line break
  (NEL, LS or PS). Each counts toward the line numbers.
- An accented letter in a name is the same whether it's typed as one character or two.
- In a supplier's name, `keeps` is a word unless a letter or a digit comes straight before it. So
  `Lab (keeps 60 days)` is refused, and `Barkeeps 2` isn't. The digit after it may be in any script.
- A crop's flushes have to be listed from the earliest.
- A growing batch that's dated after the first sheet's Sunday is refused.
- A plan that could run past the year 9999 is refused. The longest `keeps` counts toward that, as
  the longest lead time does. A closed week doesn't, and may be in any year up to 9999.
- Weights go from 1 g to 10,000 kg, times up to 3,650 days, and counts of bags or blocks up to a
  million. A plan's totals have to fit in 64 bits.
