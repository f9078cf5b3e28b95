# Mushroom farm buying planner

Works backward from a mushroom farm's weekly orders, and prints a sheet for each Monday: what to
buy, inoculate, pick and deliver. Orders that can't be filled are listed first, with the reason.

## Running it
Building needs Python 3.11 or later, and a C compiler. If you move the program, take the folder
main.foreign with it.

    stet build
    tmp/main sample-farm.txt --from 2026-W51             # every week's sheet
    tmp/main sample-farm.txt --from 2026-W51 --weeks 1   # just the first

Without `--from`, the plan starts on the coming Monday, which is today if it's a Monday. The second
example begins like this:

    Buying plan from 2026-W51, Monday 2026-12-14

    SHORT: 4 of 30 orders, by 12.8 kg in all
      2026-W53  Harbor Grill      oyster       2.9 kg short of 4 kg    too late to grow before 2027-01-05
      2027-W03  The Copper Pot    lion's mane  1.9 kg short of 3.5 kg  can't get enough lion's mane spawn in time
      2027-W03  Juniper Room      lion's mane  3 kg short of 3 kg      can't get enough lion's mane spawn in time
      2027-W09  Noodle Bar No. 9  shiitake     5 kg short of 5 kg      can't get enough shiitake spawn in time
    Notes
      Unused at expiry on 2026-12-11: 1 bag of oyster spawn (line 28).

    === 2026-W51, Monday 2026-12-14 ===
    Buy
      2 bags  oyster spawn (2.5 kg)     from Northwoods Spawn  arrives 2026-12-24, for 2026-12-28
      1 bag   lion's mane spawn (1 kg)  from Northwoods Spawn  arrives 2026-12-24, for 2026-12-28
      2 bags  shiitake spawn (1 kg)     from Oak & Spore       arrives 2026-12-31, for 2027-01-04
    Inoculate
      oyster               11 blocks  first flush 2027-01-05
        oyster spawn       2.75 kg    2 bags from stock (line 27)
        chopped straw      16.5 kg    2 bags from stock (line 31)

It exits with 0 when it prints a plan, even one with short orders. It exits with 1 for a mistake on
a line of the file, 2 for a wrong option, a file that can't be read or output that can't be written,
3 if Python's dates fail their check, and 101 if a total overflows.

## The farm file
Start from [sample-farm.txt](sample-farm.txt). Sections can come in any order, capitals in names
don't matter, and a line that begins with `#` is a comment. Weeks are ISO 8601 weeks.

**A restaurant's or a supplier's name can't begin with `#`,** though it may have one later, as in
`Wok #1`. Under `[orders]` and `[closed]`, a line that begins with `#` and has a `|` is refused as a
mistake, unless a space or a tab comes straight after the `#`. So to comment out such a row, put `#`
and a space before it.

**A supplier's name can't have the word `keeps`, then white space and a digit,** in any capitals.
`Lab keeps 60 days` is refused, since it has lost a `|`. `Finders Keeps Lab` is fine.

    [supplies]
    # name       | kind      | bag    | lead time | supplier         | how long an opened bag keeps
    oyster spawn | spawn     | 2.5 kg | 10 days   | Northwoods Spawn
    straw        | substrate | 12 kg  | 2 days    | Miller's Feed    | keeps 60 days

    [crops]
    # name | spawn        | per block | substrate | per block
    oyster | oyster spawn | 250 g     | straw     | 1.5 kg

    [flushes]
    # crop | days after inoculation | yield per block
    oyster | 22 days                | 800 g
    oyster | 36 days                | 350 g

    [stock]
    # Sealed bags. Spawn needs its expiry date, and bags on order need the day they arrive.
    oyster spawn | 3 bags | expires 2027-01-20
    straw        | 4 bags | arrives 2026-12-16
    # One opened bag, with the weight that's left in it.
    straw        | 7 kg   | opened 2026-12-07

    [growing]
    # crop | size      | inoculated
    oyster | 14 blocks | 2026-11-30

    [orders]
    # One week, or the same weight in each of several.
    Chez Anna    | oyster | 7 kg | 2026-W52 to 2027-W06
    Harbor Grill | oyster | 4 kg | 2027-W02

    [closed]
    # Weeks in which a supplier takes no orders. This section may be left out.
    Northwoods Spawn | 2026-W52 to 2026-W53
    Miller's Feed    | 2027-W01

**An opened bag is used again** if its supply's row ends with `keeps`, from 0 to 3,650 days.
Otherwise each bag goes to one batch. Any crop may use it, from the day that it's opened through
that many days later, but never on or after its expiry date. So `keeps 0 days` shares it on that day
only. Its row under `[stock]` may have `expires` too, and spawn's must. It can't have `arrives`,
weigh more than a full bag, or be opened after the first sheet's Sunday.

The sheets say which bags a batch takes from, and what's left in them. For this file, in 2026-W51:

    Inoculate
      oyster          3 blocks  first flush 2027-01-05
        oyster spawn  0.75 kg   1 bag from stock (line 17)
        straw         4.5 kg    4.5 kg from the bag opened 2026-12-07 (line 20)
    Left over
      straw  2.5 kg  opened 2026-12-07, good through 2027-02-05

**A purchase that would fall in a closed week moves back** to the last Monday on which its supplier
is open. The bags arrive the usual lead time later, even in a closed week, and stay sealed until
their batch's day. Under Buy, a supply has a row for each inoculation day. Here, in 2026-W51:

    Buy
      1 bag  oyster spawn (2.5 kg)  from Northwoods Spawn  arrives 2026-12-24, for 2026-12-28
      1 bag  oyster spawn (2.5 kg)  from Northwoods Spawn  arrives 2026-12-24, for 2027-01-04
      1 bag  oyster spawn (2.5 kg)  from Northwoods Spawn  arrives 2026-12-24, for 2027-01-11

Plan before the holiday: if that Monday is before the first sheet, the batch has only the stock, and
its orders may be short.

A row of `[closed]` covers every supply from its supplier, which a row of `[supplies]` has to name.
Rows may overlap, come in any order and be in the past.

**In suppliers' names, `'`, `‘` and `’` are alike,** and any run of white space is one space. The
sheets print each name as its supply's row has it. Any other difference but capitals makes another
supplier, so closing `Mill` leaves `Mill # call first` open. Capitals pair up by Unicode's default
rules, so the Turkish `Işık` and `IŞIK` are two suppliers.

**Spawn that's bought to arrive more than 28 days before its batch's day gets a note,** since the
file can't say how long it lasts. The plan still counts on it.

    Long wait: spawn arrives 2026-12-24, for 2027-09-13 (263 days). Check that it will last.

A supply gets one line, for its longest wait, or the earliest of those that tie. The lines are in
the order of `[supplies]`, after the orders at risk and before the other notes, whatever `--weeks`
says. A wait of 28 days or less gets none. Nor does substrate, or a bag in `[stock]`, so the note
goes once you've listed the bags there with their expiry date.

**After you follow a Monday's sheet,** update the file. The program never changes it.
1. Take the sealed bags that you opened out of `[stock]`, and delete the row of each opened bag that
   you took from. Leave the rows of the other opened bags as they are.
2. Label each bag under Left over, and give it a row with that weight and its `opened` date. If the
   bag has an expiry date, add that too. After the sheet above, lines 17 and 20 become:

       oyster spawn | 2 bags | expires 2027-01-20
       straw        | 2.5 kg | opened 2026-12-07

3. Add the bags that you bought and haven't opened, with their `arrives` date.
4. Add the new batches to `[growing]`. Once a batch is there, what it uses must be out of `[stock]`,
   even if it's dated later this week. Otherwise that's counted twice.

**When stock or a harvest is scarce,** the order that's due first gets it, and within a week, the
one that's listed first. An order that can wait for a purchase leaves the stock to one that can't.
The bag whose last good day comes first is used first, whether it's opened or sealed.
[NOTES.md](NOTES.md) has the finer rules.

**An order is at risk** if it's due after the first week, and next Monday's plan would send it less
than this one does. That can happen because each run shares scarce stock afresh. Every such order
has a line under Notes, whatever `--weeks` says:

    At risk: 2027-W09, Chez Anna, oyster. A new plan next Monday would send 0.8 kg, not 3 kg.

**If you see that note, keep to today's sheets.** Print them all, without `--weeks`, and follow them
in place of a new plan. They still send what they promise. The note looks one week ahead. It
supposes that you follow the first sheet and change nothing else, and that what you buy today
arrives on time and doesn't expire.

## How sure it is
The proofs begin with the farm as it was read from the file, and end with the plan that's handed to
the sheets. They cover every run that gets that far. Reading and printing are only tested.

**The plan and its proofs suppose that what you buy arrives on time and never expires.** Only the
bags in `[stock]` have expiry dates. So if a sheet buys spawn ahead of a holiday, check for yourself
that it will last until its batch's day. Only a wait of more than 28 days is noted.

**Proved of the orders** (src/demand.stet):
- From the first week on, each week has just the orders that the rows of `[orders]` book for it, in
  the file's order. That includes a week 53.
- Each row that has a week before the first is found, for the note that those weeks are left out.

**Proved of the closed weeks** (src/closures.stet): joining a supplier's rows loses no closed
week and adds none, however they overlap. Matching a row to its supplies and dates is only tested.

**Proved of the plan** (src/plan.stet):
- Every gram of every order is either covered or short, and each short order is listed.
- A week's harvests add up to exactly what the batches yield from its Monday to its Sunday, and no
  more than that is promised. An order is short only if all of its crop is promised in that week.
- An order is never short if there's time to buy its spawn and substrate, on Mondays when their
  suppliers are open, and then to start a batch whose first flush is in its week.
- No block is started that the orders could do without: with one fewer in any new batch, some order
  would get less.
- A new batch starts on a Monday, and never before the first. A crop has at most one on a Monday.
- Nothing is bought before the first Monday, or in a week when its supplier is closed. Each purchase
  is made on the last open Monday from which it arrives by its batch's inoculation day.
- No batch is given a bag from stock that has expired or hasn't arrived. Nothing is taken from an
  opened bag before it's opened, after its keeping time, or on or after its expiry date.
- No bag is opened twice, since no row of stock gives more sealed bags than it has. No opened bag
  gives more than is left in it.
- Each new batch gets the full weight of both its spawn and its substrate, with less than a bag to
  spare. If the supply has `keeps`, just that rest is kept, with its bag's expiry date. Otherwise
  no other batch gets it.
- Nothing is bought for a batch while a bag that it could use, opened or sealed, is left. That
  doesn't count sealed bags that the plan buys for another batch, even if they've arrived.
- No batch is planned that there are no bags for.

**Proved of the orders at risk** (src/risk.stet):
- Next Monday's plan sends each order at least as much as today's, unless the order is found to be
  at risk. This looks only one week ahead.
- An order is found to be at risk only if it gets less, and both weights are those of the two plans.
- That next plan has all the later orders, and the farm as the first sheet leaves it. Today's
  batches are growing, and just what they took is gone. Their leftovers are in stock with their
  dates, and so is what's bought today for later batches, from the day that it arrives.

**Proved of the long waits** (src/waits.stet): a supply is found to have one exactly when it's spawn,
and some that the plan buys arrives more than 28 days before its batch's day. The wait that's found
is its longest, and the earliest of any that tie. Printing the notes, in turn, is only tested.

**Proved of two sums that the sheets use** (src/stock.stet): the bags to buy add up to the batches'
purchases, and a row's unused bags or weight are what no batch takes.

**Checked on every run:** Python's `date.fromisocalendar` supplies the Mondays. Each has to be seven
days after the one before, across New Year's too, and to be the Monday of the week that it's named
for. No year may lose its last week. If that fails, no plan is printed. The program also stops with
no plan if a total is too large, or a number or a date is out of range. It isn't proved that this
never happens.

**Only tested:**
- Reading the file, that a valid one is accepted, and choosing the coming Monday. Random farms are
  written out and read back, and mistakes are tried by examples. That no order or closed week is
  taken for a comment is tried on hundreds of ways to begin its row, and after every kind of line
  break. Suppliers' names are tried under random spellings, and rows with a `|` left out.
- All that's printed, and which bags are listed as left over. src/audit.tests reads the sheets of
  random farms and follows them as the grower would: it buys, opens bags, picks and delivers, and
  compares that with her file.
- That an order that can't wait for a purchase is grown from stock, that no block could be added for
  a short order, and the reason that's given for it. Also who gets scarce stock or a scarce harvest,
  which bag a batch takes from first, that no other way of opening the bags would go further, and
  that the planning ends. Those are tried on random farms, against slower and simpler code.
- That each order at risk is printed once and in turn, and that editing the file gives the farm that
  the proof speaks of. src/audit.tests follows the first sheet, edits the file, runs the program a
  week later and compares every delivery.
- That next Monday's plan is the same as this one, apart from the exception in NOTES.md.
