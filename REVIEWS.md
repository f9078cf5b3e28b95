# Reviews

## 2027-01-06, of commit 51e1fb5
One bug was found. The cases below change this file, and run it with `--from 2026-W51`:

    [supplies]
    spawn | spawn     | 1 kg  | 10 days | Lab
    straw | substrate | 10 kg | 2 days  | Mill
    [crops]
    oyster | spawn | 250 g | straw | 1 kg
    [flushes]
    oyster | 21 days | 1 kg
    [orders]
    Anna | oyster | 4 kg | 2027-W05

### Bug: a mistyped row of [closed] is dropped silently if the supplier's name begins with `#`
**Input.** Rename `Mill` to `#1 Feed`, and add this, with its stray `|`:

    [closed]
    #1 Feed | 2027-W01 |

**Right answer.** Exit 1, with `line 11: a row of [closed] has: supplier | WEEK, or WEEK to WEEK`,
as for `Mill | 2027-W01 |`. README.md says that such a supplier's rows "still count, and aren't
comments", and rule 14 of NOTES.md forbids buying in a closed week.

**What it did.** It exits with 0, says "Every order is covered", has no note, and buys in that week:

    === 2027-W01, Monday 2027-01-04 ===
    Buy
      1 bag  straw (10 kg)  from #1 Feed  arrives 2027-01-06, for 2027-01-11

`#1 Feed | 2026-W53 | 2027-W01` and `#1 Feed 2027-W01` do the same. `#1 Feed | 2027-W01` works.

### For the owner to decide
These follow the rules as they're written, but could hurt.

1. **Spawn that's bought ahead never expires in the plan.** With `Lab | 2026-W52 to 2027-W36` closed
   and the order in 2027-W40, the spawn "arrives 2026-12-24, for 2027-09-13". The order is called
   covered, with no note. If the bag's real date is too soon, the order turns short once that date
   is in `[stock]`, when the supplier has already closed. Should a long wait get a note?
2. **A supplier that's spelled two ways is two suppliers.** Buy the spawn from `Miller's Feed` and
   the straw from `Miller’s Feed`, with a curly apostrophe, and close the first in 2027-W01. The
   straw is still bought in that week, with no note. A doubled or no-break space does the same, and
   so does a remark after the name, as in `Mill # call first`. Should such names match?
3. **A new order can take the bags that were bought ahead for a promised one.** Close `Lab` in
   2026-W52 and W53, and follow the first sheet. Then add `Bob | oyster | 1 kg | 2027-W04`, and plan
   from 2026-W52. Bob gets Anna's bag, and she's marked 4 kg short. Should it be kept for her?
4. **Spawn on order needs an expiry date that the grower may not know yet.** README.md says to add
   bought bags with their `arrives` date, but `spawn | 1 bag | arrives 2026-12-24` is refused. She
   has to guess. Should the date wait until the bag has come?
5. **A huge farm takes minutes if a supplier that all its crops share closes for good.** Take the
   524,000 orders of test/large.sh, with `keeps 14 days`, and close `Mill | 2026-W52 to 9999-W52`.
   That took 430 s. With 100,000 more bags of pellets it took 239 s, against 3 s with Mill open and
   27 s with it closed for a year. It isn't listed as a bug since no real farm is that large: 5,100
   orders with such a closure took under a second.

Not asked again, since the owner has settled them: a Sunday's harvest covers its whole week, scarce
stock isn't put to its best use, and `--from` may be in the past. Each works as NOTES.md says.

### What was tried
- The 23 given cases, and the example in README.md. All match.
- 8,000 random farms around 2026-W53, with closed weeks, opened bags and scarce stock. A separate
  script checked each sheet's purchases, bags, leftovers, harvests and deliveries. It then followed
  the first sheet and planned again, for four more Mondays. No rule was broken, the five plans with
  orders at risk were right about them, and no later order cost an earlier one anything.
- Closed weeks that overlap, are past, include the first Monday, don't exist or span all the years.
- Odd names, weights and dates, rows that look like comments or headings, and a file that's empty,
  cut short, doubled, in UTF-16, linked or piped. Also its own output as input, and a full disk.
- Up to 524,000 orders with long closures, and the sample with standing orders to 2099.

## 2027-01-06, of commit 730718f
No new bug was found. The one above is still there, and a misspelt name does it too:
`#1 Feeds | 2027-W01` is dropped with no warning.

### For the owner to decide
These follow the rules as they're written, but could hurt. All but the first change the file above.
They're run with `--from 2026-W51`, unless they say otherwise.

1. **If she skips one Monday's run, a covered order can turn short with no warning.** README.md
   says that "At risk" looks one week ahead, but not that she must plan every week. Take this file:

       [supplies]
       spawn | spawn     | 250 g | 10 days | Lab
       straw | substrate | 5 kg  | 2 days  | Mill
       [crops]
       oyster | spawn | 250 g | straw | 5 kg
       [flushes]
       oyster | 21 days | 1 kg
       oyster | 35 days | 1.5 kg
       [stock]
       spawn | 2 bags | expires 2027-01-05
       spawn | 1 bag  | expires 2027-03-01
       straw | 2 bags
       [orders]
       Anna | oyster | 3 kg | 2027-W05
       [closed]
       Lab  | 2026-W51 to 2026-W53
       Mill | 2026-W53 to 2027-W01

   It says "Every order is covered", with nothing at risk, and "Nothing to do" in W51 and W52. From
   2026-W53, Anna is 0.5 kg short. Only a run in W52 has the note. Should it look further ahead?
2. **A missing `|` before `keeps` makes a new supplier.** End the straw's row with
   `| Lab keeps 60 days`, and close `Lab | 2027-W01`. The straw is bought in that week, "from Lab
   keeps 60 days", and its opened bag isn't kept. A row that leaves out the supplier buys "from
   keeps 60 days". Should those be refused?
3. **Last year's number in a January date gets no note,** though it does under `[orders]`. Write
   `spawn | 1 bag | expires 2027-03-01 | arrives 2026-01-18` under `[stock]`, for 2027-01-18. The
   order is called covered by a bag that comes a week after its batch, and none is bought. Under
   `[growing]`, `oyster | 4 blocks | 2026-01-11` is never mentioned, and from 2027-W02 Anna is 4 kg
   short. Should such an old date get a note?
4. **An early start has no limit on waste.** Add `oyster | 35 days | 200 g`, stock 5 bags of spawn
   that expire on 2027-01-05, and close `Lab | 2026-W51 to 2026-W53`. For Anna's 4 kg it starts 20
   blocks, buys their straw and leaves 20 kg spare. Nothing above the sheets says so, and
   `--weeks 3` shows the work but not the spare. Should that get a note?
5. **A comment hides an order that follows a vertical tab or a form feed.** Text pasted from a word
   processor may have those as line breaks. With `# new customer`, U+000B and then
   `Bob | oyster | 4 kg | 2027-W05`, it says "Every order is covered (1 order)". With U+2028 it
   books both. Should they end a line too?

Not asked, since the owner has settled that scarce stock isn't put to its best use: in 54 of 8,000
farms with little stock, cancelling one order made another one short.

### What was tried
- 10,900 random farms with little stock, opened bags and closed suppliers. For their 34,800 short
  orders, a separate script tried every way of opening the bags. No block could have been added for
  any flush, and each printed reason was right.
- The same farms moved to years from 1 to 9990 gave the same sheets but for the dates. Shuffling
  their sections, supplies, crops and stock changed no batch or delivery.
- 8,000 of them were updated after the first sheet, and run again on the same Monday. Nothing was
  bought or started twice, and no order got less.
- Farms that live on monthly deliveries of short-lived spawn, and so keep starting early. 20 crops
  took 0.4 s for a year, and 9 s for five years (25,300 orders).
- The call to Python: an empty environment, a wrong `PYTHONHOME`, a `datetime.py` in the current
  folder, 20 runs at once, and the program moved or linked. If it's renamed, main.foreign has to be
  renamed too, and the error names the folder that it wants.
- Twelve values of `TZ`, closed standard streams, odd options, decimal commas and dates in year 0.
