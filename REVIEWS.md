# Reviews

## 2027-01-06, of commit 51e1fb5
One bug was found. The cases below change this file, and run it with `--from 2026-W51`:

    [supplies]
    spawn | spawn     | 1 kg  | 10 days | Lab
    straw | substrate | 10 kg | 2 days  | Mill
    [crops]
    oyster | spawn | 250 g | straw | 1 kg
    [flushes]
    oyster | 21 days | 1 kg
    [orders]
    Anna | oyster | 4 kg | 2027-W05

### Bug: a mistyped row of [closed] is dropped silently if the supplier's name begins with `#`
**Input.** Rename `Mill` to `#1 Feed`, and add this, with its stray `|`:

    [closed]
    #1 Feed | 2027-W01 |

**Right answer.** Exit 1, with `line 11: a row of [closed] has: supplier | WEEK, or WEEK to WEEK`,
as for `Mill | 2027-W01 |`. README.md says that such a supplier's rows "still count, and aren't
comments", and rule 14 of NOTES.md forbids buying in a closed week.

**What it did.** It exits with 0, says "Every order is covered", has no note, and buys in that week:

    === 2027-W01, Monday 2027-01-04 ===
    Buy
      1 bag  straw (10 kg)  from #1 Feed  arrives 2027-01-06, for 2027-01-11

`#1 Feed | 2026-W53 | 2027-W01` and `#1 Feed 2027-W01` do the same. `#1 Feed | 2027-W01` works.

### For the owner to decide
These follow the rules as they're written, but could hurt.

1. **Spawn that's bought ahead never expires in the plan.** With `Lab | 2026-W52 to 2027-W36` closed
   and the order in 2027-W40, the spawn "arrives 2026-12-24, for 2027-09-13". The order is called
   covered, with no note. If the bag's real date is too soon, the order turns short once that date
   is in `[stock]`, when the supplier has already closed. Should a long wait get a note?
2. **A supplier that's spelled two ways is two suppliers.** Buy the spawn from `Miller's Feed` and
   the straw from `Miller’s Feed`, with a curly apostrophe, and close the first in 2027-W01. The
   straw is still bought in that week, with no note. A doubled or no-break space does the same, and
   so does a remark after the name, as in `Mill # call first`. Should such names match?
3. **A new order can take the bags that were bought ahead for a promised one.** Close `Lab` in
   2026-W52 and W53, and follow the first sheet. Then add `Bob | oyster | 1 kg | 2027-W04`, and plan
   from 2026-W52. Bob gets Anna's bag, and she's marked 4 kg short. Should it be kept for her?
4. **Spawn on order needs an expiry date that the grower may not know yet.** README.md says to add
   bought bags with their `arrives` date, but `spawn | 1 bag | arrives 2026-12-24` is refused. She
   has to guess. Should the date wait until the bag has come?
5. **A huge farm takes minutes if a supplier that all its crops share closes for good.** Take the
   524,000 orders of test/large.sh, with `keeps 14 days`, and close `Mill | 2026-W52 to 9999-W52`.
   That took 430 s. With 100,000 more bags of pellets it took 239 s, against 3 s with Mill open and
   27 s with it closed for a year. It isn't listed as a bug since no real farm is that large: 5,100
   orders with such a closure took under a second.

Not asked again, since the owner has settled them: a Sunday's harvest covers its whole week, scarce
stock isn't put to its best use, and `--from` may be in the past. Each works as NOTES.md says.

### What was tried
- The 23 given cases, and the example in README.md. All match.
- 8,000 random farms around 2026-W53, with closed weeks, opened bags and scarce stock. A separate
  script checked each sheet's purchases, bags, leftovers, harvests and deliveries. It then followed
  the first sheet and planned again, for four more Mondays. No rule was broken, the five plans with
  orders at risk were right about them, and no later order cost an earlier one anything.
- Closed weeks that overlap, are past, include the first Monday, don't exist or span all the years.
- Odd names, weights and dates, rows that look like comments or headings, and a file that's empty,
  cut short, doubled, in UTF-16, linked or piped. Also its own output as input, and a full disk.
- Up to 524,000 orders with long closures, and the sample with standing orders to 2099.
