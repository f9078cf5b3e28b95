# Notes

## Open questions
1. Should Turkish capitals match in a supplier's name? Capitals pair up as in Unicode's default
   rules, where `I` goes with `i`. So `Işık` and `IŞIK` are two suppliers, and closing one leaves the
   other open, despite rule 14. Matching them would also make `Kır` and `Kir` one supplier.

## Rules that must always hold
1. Every order is either covered by mushrooms picked in its week, or plainly marked short. No
   mushroom is promised twice.
2. The plan never has me buy or inoculate before this Monday, and what I buy arrives by the day
   that I need it.
3. Spawn that will have expired by inoculation day isn't counted as stock.
4. No bag is opened twice, or gives more than it holds.
5. Every batch gets the full weight of its recipe, and purchases are of whole bags.
6. The Mondays are seven days apart, so a fifty-third week loses no harvest and shifts no delivery.
7. An order isn't marked short while there are time and bags to add another block for it.
8. No block is started that the orders could do without.
9. If I follow the first sheet and change nothing else, next Monday's plan sends each order at least
   as much as today's, unless today's marked it at risk. No kind of plan is excepted.
10. An order is marked at risk only if it really would get less, and the weights in its note are
    right.
11. Under `[orders]` and `[closed]`, a line with a `|` is a comment only if it begins with `#` and a
    space or tab. No comment runs past a line break.
12. Nothing is taken from an opened bag before it's opened, after its keeping time, or on or after
    its expiry date.
13. Nothing is bought for a batch while a bag that it could use, opened or sealed, is left.
14. No sheet has me buy from a supplier in a week when it's closed, however its capitals,
    apostrophes and spaces are typed.
15. A purchase is moved no further than it has to be.
16. Spawn gets a "Long wait" note exactly when the plan buys some that waits more than 28 days.

## Other rules
- Spawn can't be used on its expiry date.
- Any harvest from Monday to Sunday serves that week's orders, and none is kept for the next week.
- Batches draw on the bags in the sheets' order. Each takes first from the usable bag whose last
  good day comes first. Ties go to the bag opened earliest, with sealed ones last, and then to the
  one listed first.
- A batch stops as soon as it has its weight. It keeps to that order even if an opened bag would do,
  so it opens a sealed bag that spoils sooner.
- Opened bags count wherever stock does. For the orders at risk, next Monday's stock has what
  today's batches leave in them, with their dates.
- Each order gets the earliest flush that it can. The plan doesn't search for the best use of scarce
  stock, so one order may take a bag that would have covered two if it had been started sooner.
- `--from` may name a week that's past, which is then taken as the present, with no warning.
- A crop has at most one new batch on a Monday, and the batch may serve several orders.
- If an order can only be partly covered, that part is still grown.
- If there are no bags for an order's first-flush batch, the plan starts blocks earlier and counts
  on a later flush. Their earlier flushes may then be spare.
- If such an early start makes other blocks needless, they're dropped, the latest first. Their bags
  go to the short orders, in turn.
- Each run shares scarce stock afresh. If the sheet was followed, next Monday's batches and
  deliveries are the same, unless today's batches have such an early start or the plan dropped
  blocks. Then, on rare occasions, an order gets less, and today's plan marks it at risk.
- The orders at risk come ahead of the other notes, by week and then in the file's order.
- A bought bag's wait ends on the day of the batch that it's bought for, even if a later batch uses
  its rest. A wait of 1,000 days or more is printed with a comma, like the sheets' other counts.
- Purchases are ordered on Mondays, as late as they can be. Bags that arrive on a Monday can be used
  that day. A bag that the plan buys has no expiry date, so only `keeps` limits the use of its rest.
- A purchase can't move back past the first sheet (rule 2). If its supplier is closed on every Monday
  that would do, the batch has only the stock, and an order that's short for it "can't get enough"
  of that supply in time.
- Bags that are bought ahead are for their own batch, so no other batch of that plan could use them
  (rule 13). Once they're in `[stock]`, a later plan shares them like any other bags.
- An accented letter in a name is the same whether it's typed as one character or two.
- In a supplier's name, `keeps` is a word unless a letter or a digit comes straight before it. So
  `Lab (keeps 60 days)` is refused, and `Barkeeps 2` isn't. The digit after it may be in any script.
- A closed week may be in any year up to 9999, and doesn't count toward how far the plan runs.
- Substrate may have an expiry date too, and it's treated like spawn's.
- A growing batch or an opened bag may be dated up to the first sheet's Sunday. A later one is
  refused.
- A plan that could run past the year 9999 is refused. The longest `keeps` counts toward that, as
  the longest lead time does.
- Unused stock is noted if it expires by the plan's last flush, or by the Monday of its last order
  or its first sheet if that's later. A bag that the file lists as opened is noted with the weight
  that's left, and the first day on which it can't be used. One that the plan opens never is.
- Left over lists each bag of a supply with `keeps` that the day's batches drew on and didn't empty,
  in the order of `[supplies]`, even if it won't last the week.
- A line of the file can end with LF, CR LF, CR, a vertical tab, a form feed or a Unicode line break
  (NEL, LS or PS). Each counts toward the line numbers.
- A crop's flushes have to be listed from the earliest.
- Weights go from 1 g to 10,000 kg, times up to 3,650 days, and counts of bags or blocks up to a
  million. A plan whose totals would overflow 64 bits stops with an error, and prints no sheet.
