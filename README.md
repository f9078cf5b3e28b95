# Mushroom farm buying planner

This program tells a mushroom grower what to buy and what to inoculate each Monday. You keep one
text file with your restaurants' orders, your stock, your growing batches and your own growing times
and yields. The program works backward from the orders, and prints a sheet for each week that says
what to buy, inoculate, pick and deliver. Any order that it can't fill is listed first, with the
reason.

## Try it
To build the program, you need Stet, Python 3.11 or later, and a C compiler. These commands build it
and plan the sample farm. Run them in this folder.

    stet build
    tmp/main sample-farm.txt --from 2026-W51 --weeks 1

The second command prints this:

    Buying plan from 2026-W51, Monday 2026-12-14

    SHORT: 4 of 30 orders, by 12.8 kg in all
      2026-W53  Harbor Grill      oyster       2.9 kg short of 4 kg    too late to grow before 2027-01-05
      2027-W03  The Copper Pot    lion's mane  1.9 kg short of 3.5 kg  can't get enough lion's mane spawn in time
      2027-W03  Juniper Room      lion's mane  3 kg short of 3 kg      can't get enough lion's mane spawn in time
      2027-W09  Noodle Bar No. 9  shiitake     5 kg short of 5 kg      can't get enough shiitake spawn in time
    Notes
      Unused at expiry on 2026-12-11: 1 bag of oyster spawn (line 28).

    === 2026-W51, Monday 2026-12-14 ===
    Buy
      2 bags  oyster spawn (2.5 kg)     from Northwoods Spawn  arrives 2026-12-24, for 2026-12-28
      1 bag   lion's mane spawn (1 kg)  from Northwoods Spawn  arrives 2026-12-24, for 2026-12-28
      2 bags  shiitake spawn (1 kg)     from Oak & Spore       arrives 2026-12-31, for 2027-01-04
    Inoculate
      oyster               11 blocks  first flush 2027-01-05
        oyster spawn       2.75 kg    2 bags from stock (line 27)
        chopped straw      16.5 kg    2 bags from stock (line 31)
      lion's mane          4 blocks   first flush 2027-01-12
        lion's mane spawn  0.5 kg     1 bag from stock (line 29)
        hardwood pellets   4 kg       1 bag from stock (line 32)
    Pick
      Tue 2026-12-15  oyster  4.9 kg  flush 2 of 14 blocks from 2026-11-09
      Tue 2026-12-15  oyster  8 kg    flush 1 of 10 blocks from 2026-11-23
    Deliver
      Chez Anna       oyster  7 kg  covered
      The Copper Pot  oyster  5 kg  covered
    Spare
      oyster  0.9 kg

The first part is about the whole plan. It lists the orders that will be short, and then any notes.
The rest is the sheet for one Monday, and its line numbers point to rows of the farm file. A flush
is one harvest from a batch of blocks, and Spare is what's picked that week and isn't ordered.

`--from` names the first week of the plan. Weeks are numbered as in ISO 8601, so they begin on
Monday, and some years have a week 53. Without `--from`, the plan starts on the coming Monday, which
is today if it's a Monday. `--weeks` says how many sheets to print, and without it you get them all.
If you move the program out of tmp, take the folder main.foreign with it.

## Write your farm file
Copy [sample-farm.txt](sample-farm.txt), and put your own farm in its place. This smaller file shows
every kind of row:

    [supplies]
    # name       | kind      | bag    | lead time | supplier         | how long an opened bag keeps
    oyster spawn | spawn     | 2.5 kg | 10 days   | Northwoods Spawn
    straw        | substrate | 12 kg  | 2 days    | Miller's Feed    | keeps 60 days

    [crops]
    # name | spawn        | per block | substrate | per block
    oyster | oyster spawn | 250 g     | straw     | 1.5 kg

    [flushes]
    # crop | days after inoculation | yield per block
    oyster | 22 days                | 800 g
    oyster | 36 days                | 350 g

    [stock]
    # Sealed bags. Spawn needs its expiry date, and bags on order need the day they arrive.
    oyster spawn | 3 bags | expires 2027-01-20
    straw        | 4 bags | arrives 2026-12-16
    # One opened bag, with the weight that's left in it.
    straw        | 7 kg   | opened 2026-12-07

    [growing]
    # crop | size      | inoculated
    oyster | 14 blocks | 2026-11-30

    [orders]
    # One week, or the same weight in each of several.
    Chez Anna    | oyster | 7 kg | 2026-W52 to 2027-W06
    Harbor Grill | oyster | 4 kg | 2027-W02

    [closed]
    # Weeks in which a supplier takes no orders. This section may be left out.
    Northwoods Spawn | 2026-W52 to 2026-W53
    Miller's Feed    | 2027-W01

The sections can come in any order, and capitals in names don't matter. A line that begins with `#`
is a comment, so you can switch off a row by putting `#` and a space before it. Spawn in stock needs
an expiry date, and substrate may have one. If a line has a mistake, the program names the line and
prints no plan.

With `--from 2026-W51`, this file's first sheet is:

    === 2026-W51, Monday 2026-12-14 ===
    Buy
      1 bag  oyster spawn (2.5 kg)  from Northwoods Spawn  arrives 2026-12-24, for 2026-12-28
      1 bag  oyster spawn (2.5 kg)  from Northwoods Spawn  arrives 2026-12-24, for 2027-01-04
      1 bag  oyster spawn (2.5 kg)  from Northwoods Spawn  arrives 2026-12-24, for 2027-01-11
    Inoculate
      oyster          3 blocks  first flush 2027-01-05
        oyster spawn  0.75 kg   1 bag from stock (line 17)
        straw         4.5 kg    4.5 kg from the bag opened 2026-12-07 (line 20)
    Left over
      straw  2.5 kg  opened 2026-12-07, good through 2027-02-05

## What to do each Monday
Run the program on your file, read the short orders and the notes, and do what the first sheet says.
**Plan every Monday, even if the last sheet said "Nothing to do".** The warning that an order is at
risk looks only one week ahead, so if you skip a Monday, an order can turn short with no warning.

The program never changes your file, so update it once you've followed the sheet.
1. Take the sealed bags that you opened out of `[stock]`, and delete the row of each opened bag that
   you took from. Leave the rows of the other opened bags as they are.
2. Label each bag under Left over, and give it a row with that weight and its `opened` date. If the
   bag has an expiry date, add that too. After the sheet above, lines 17 and 20 become:

       oyster spawn | 2 bags | expires 2027-01-20
       straw        | 2.5 kg | opened 2026-12-07

3. Add the bags that you bought and haven't opened to `[stock]`, with their `arrives` date. Spawn
   needs an expiry date even while it's on order. Estimate that date, and correct it when the bag
   comes.

       oyster spawn | 3 bags | arrives 2026-12-24 | expires 2027-02-24

4. Add the new batches to `[growing]`. Once a batch is there, what it uses must be out of `[stock]`,
   even if it's dated later this week. Otherwise those bags are counted twice.

       oyster | 3 blocks | 2026-12-14

### If an order is at risk
Each run shares scarce stock afresh, so next Monday's plan can send an order less than today's does.
If that would happen to an order that's due after the first week, the order gets a line under Notes,
whatever `--weeks` says:

    At risk: 2027-W09, Chez Anna, oyster. A new plan next Monday would send 0.8 kg, not 3 kg.

**If you see that note, keep to today's sheets,** which still send what they promise. Print them
all, without `--weeks`, and keep a copy of today's file, since their line numbers point to it. Go on
updating your file and planning every Monday, but work from the sheets that you kept. You can go
back to the new plans once one sends each order as much as those sheets do.

The note supposes that you follow the first sheet and change nothing else, and that what you buy
today arrives on time and doesn't expire.

### If spawn has a long wait
The file can't say how long the spawn that you buy will last. So spawn that's bought to arrive more
than 28 days before its batch's day gets a note, though the plan still counts on it:

    Long wait: spawn arrives 2026-12-24, for 2027-09-13 (263 days). Check that it will last.

A supply gets one such line, for its longest wait, or for the earliest of those that tie. The lines
are in the order of `[supplies]`, after the orders at risk and before the other notes, whatever
`--weeks` says. A wait of 28 days or less gets no note. Nor does substrate, or a bag in `[stock]`,
so the note goes away once you've listed the bags there with their expiry date.

## How the plan is made
### Scarce stock
When stock or a harvest is scarce, the order that's due first gets it. Within a week, the order
that's listed first gets it. An order that can wait for a purchase leaves the stock to one that
can't. The bag whose last good day comes first is used first, so a sealed bag that spoils sooner is
opened even if an opened one would do. [NOTES.md](NOTES.md) has the finer rules.

### Opened bags
The rest of an opened bag is used again only if its supply's row ends with `keeps` and a time from 0
to 3,650 days. Otherwise each bag goes to one batch. Any crop may use the rest, from the day that
the bag is opened through that many days later, but never on or after its expiry date. So
`keeps 0 days` shares it on that day only.

An opened bag's row under `[stock]` may have an `expires` date too, and it must if it's spawn. It
can't have `arrives`, weigh more than a full bag, or be opened after the first sheet's Sunday.

### Closed suppliers
A purchase that would fall in a closed week moves back to the last Monday on which its supplier is
open. The bags arrive the usual lead time later, even in a closed week, and stay sealed until their
batch's day. Under Buy, a supply has a row for each inoculation day, which is why the sheet above
has three rows of spawn.

Plan before the holiday begins. If that last open Monday is before the first sheet, the batch has
only the stock, and its orders may be short.

A row of `[closed]` covers every supply from its supplier, which a row of `[supplies]` has to name.
The rows may overlap, come in any order and be in the past.

## Limits
### The plan
- The plan supposes that what you buy arrives on time and never expires, since only the bags in
  `[stock]` have expiry dates. If a sheet buys spawn ahead of a holiday, check for yourself that it
  will last until its batch's day. Only a wait of more than 28 days gets a note.
- A past date after `arrives`, or under `[growing]`, is taken as written. If you type last year's
  number in January, you get no note. The bag counts as already here, or the batch as long finished.
- If there will be no bags for a batch, the plan may start blocks early and count on a later flush.
  Their earlier flushes may then leave any amount spare, and only those weeks' sheets show it.
- A huge farm plans slowly if a supplier that all its crops share closes for good. One with half a
  million orders took several minutes, while one with 5,000 took under a second.

### Names
- A restaurant's or a supplier's name can't begin with `#`, though it may have one later, as in
  `Wok #1`. Under `[orders]` and `[closed]`, a line that begins with `#` and has a `|` is refused as
  a mistake, unless a space or a tab comes straight after the `#`.
- A supplier's name can't have the word `keeps`, then white space and a digit, in any capitals.
  `Lab keeps 60 days` is refused, since it has lost a `|`. `Finders Keeps Lab` is fine.
- In suppliers' names, `'`, `‘` and `’` are alike, and any run of white space counts as one space.
  The sheets print each name as its supply's row has it. Any other difference but capitals makes
  another supplier, so closing `Mill` leaves `Mill # call first` open.
- Capitals pair up by Unicode's default rules. So the Turkish `Işık` and `IŞIK` are two suppliers,
  and closing one leaves the other open.

## Exit codes
The program exits with 0 when it prints a plan, even one with short orders. It exits with 1 for a
mistake on a line of the file, and with 2 for a wrong option, a file that can't be read or output
that can't be written. It exits with 3 if Python's dates fail their check, and with 101 if a total
overflows.

## What is proved, and what is only tested
Stet's compiler proves the statements below for every farm, and not just for examples. The proofs
begin with the farm as it was read from the file, and end with the plan that's handed to the sheets.
They cover every run that gets that far, and like the plan, they suppose that what you buy arrives
on time and never expires. Reading and printing are only tested. To check it all again, run
`stet prove --thorough` and then `stet test --thorough --scripts`.

### What is proved
These are proved of the orders, in src/demand.stet:
- From the first week on, each week has just the orders that the rows of `[orders]` book for it, in
  the file's order. That includes a week 53.
- Each row that has a week before the first is found, for the note that those weeks are left out.

src/closures.stet proves that joining a supplier's rows of `[closed]` loses no closed week and adds
none, however they overlap. Matching a row to its supplies and dates is only tested.

These are proved of the plan, in src/plan.stet, which takes its rules for bags from src/stock.stet:
- Every gram of every order is either covered or short, and each short order is listed.
- A week's harvests add up to exactly what the batches yield from its Monday to its Sunday, and no
  more than that is promised. An order is short only if all of its crop is promised in that week.
- An order is never short if there's time to buy its spawn and substrate, on Mondays when their
  suppliers are open, and then to start a batch whose first flush is in its week.
- No block is started that the orders could do without: with one fewer in any new batch, some order
  would get less.
- A new batch starts on a Monday, and never before the first. A crop has at most one on a Monday.
- Nothing is bought before the first Monday, or in a week when its supplier is closed. Each purchase
  is made on the last open Monday from which it arrives by its batch's inoculation day.
- No batch is given a bag from stock that has expired or hasn't arrived. Nothing is taken from an
  opened bag before it's opened, after its keeping time, or on or after its expiry date.
- No bag is opened twice, since sealed bags are taken whole and no row of stock gives more than it
  has. No opened bag gives more than is left in it.
- Each new batch gets the full weight of both its spawn and its substrate, with less than a bag to
  spare. If the supply has `keeps`, just that rest is kept, with its bag's expiry date. Otherwise
  no other batch gets it.
- Nothing is bought for a batch while a bag that it could use, opened or sealed, is left. That
  doesn't count sealed bags that the plan buys for another batch, even if they've arrived.
- No batch is planned that there are no bags for.

These are proved of the orders at risk, in src/risk.stet and src/next_monday.stet:
- Next Monday's plan sends each order at least as much as today's, unless the order is found to be
  at risk. This looks only one week ahead.
- An order is found to be at risk only if it gets less, and both weights are those of the two plans.
- That next plan has all the later orders, and the farm as the first sheet leaves it. Today's
  batches are growing, and just what they took is gone. Their leftovers are in stock with their
  dates, and so is what's bought today for later batches, from the day that it arrives.

src/waits.stet proves that a supply is found to have a long wait exactly when it's spawn, and some
that the plan buys arrives more than 28 days before its batch's day. The wait that's found is its
longest, and the earliest of any that tie. Printing the notes, in turn, is only tested.

src/usage.stet proves two sums that the sheets use. The bags to buy add up to the batches'
purchases, and a row's unused bags or weight are what no batch takes.

### What is checked on every run
Python's `date.fromisocalendar` supplies the Mondays. Each has to be seven days after the one
before, across New Year's too, and has to be the Monday of the week that it's named for. No year may
lose its last week. If that check fails, no plan is printed. The program also stops with no plan if
a total is too large, or if a number or a date is out of range. It isn't proved that this never
happens.

### What is only tested
- Tests cover reading the file, accepting a valid one and choosing the coming Monday. Random farms
  are written out and read back, and mistakes are tried by examples. Hundreds of ways to begin a
  row, and every kind of line break, are tried to see that no order or closed week is taken for a
  comment. Suppliers' names are tried under random spellings, and rows are tried with a `|` left
  out.
- Tests cover all that's printed, including which bags are listed as left over. src/audit.tests
  reads the sheets of random farms and follows them as the grower would. It buys, opens bags, picks
  and delivers, and compares that with her file.
- Random farms are compared with slower and simpler code. That tests that an order that can't wait
  for a purchase is grown from stock, that no block could be added for a short order, and that the
  reason given for it is true. It also tests who gets scarce stock or a scarce harvest, which bag a
  batch takes from first, that no other way of opening the bags would go further, and that the
  planning ends.
- It's only tested that each order at risk is printed once and in turn, and that editing the file
  gives the farm that the proof speaks of. src/audit.tests follows the first sheet, edits the file,
  runs the program a week later and compares every delivery.
- It's only tested that next Monday's plan is the same as this one, apart from the exception in
  NOTES.md.
