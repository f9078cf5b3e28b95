import ./helpers { print_sheets, recipes, week }

fn sheets_for(
  rows: Str,
  max_weeks: Int? = none,
  setup: Str = recipes,
  from: Str = "2026-W52",
) -> Text {
  print_sheets(setup + rows, week(from), max_weeks)
}

const busy_farm = """
  [stock]
  oyster spawn | 1 bag | expires 2027-03-01
  oyster spawn | 2 bags | expires 2026-12-21
  sawdust      | 2 bags
  [growing]
  oyster | 3 blocks | 2026-12-07
  [orders]
  Anna | oyster | 2 kg | 2026-W51 to 2026-W53
  Bo   | oyster | 6 kg | 2027-W02
  Bo   | oyster | 6 kg | 2027-W04
  """

test "the sheets run through week 53 to the last flush" {
  expect sheets_for(busy_farm) == """
    Buying plan from 2026-W52, Monday 2026-12-21

    SHORT: 2 of 4 orders, by 2.5 kg in all
      2026-W52  Anna  oyster  2 kg short of 2 kg    too late to grow before 2027-01-13
      2027-W02  Bo    oyster  0.5 kg short of 6 kg  can't get enough oyster spawn in time
    Notes
      Orders for weeks before 2026-12-21 are left out (line 19).
      Unused at expiry on 2026-12-21: 2 bags of oyster spawn (line 14).

    === 2026-W52, Monday 2026-12-21 ===
    Buy
      1 bag  oyster spawn (1 kg)  from Spore Co  arrives 2026-12-31, for 2027-01-04
    Inoculate
      oyster          4 blocks  first flush 2027-01-13
        oyster spawn  1 kg      1 bag from stock (line 13)
        sawdust       8 kg      1 bag from stock (line 15)
    Deliver
      Anna  oyster  2 kg  SHORT by 2 kg, send 0 kg

    === 2026-W53, Monday 2026-12-28 ===
    Pick
      Wed 2026-12-30  oyster  3 kg  flush 1 of 3 blocks from 2026-12-07
    Deliver
      Anna  oyster  2 kg  covered
    Spare
      oyster  1 kg

    === 2027-W01, Monday 2027-01-04 ===
    Inoculate
      oyster          4 blocks  first flush 2027-01-27
        oyster spawn  1 kg      1 bag bought 2026-12-21
        sawdust       8 kg      1 bag from stock (line 15)

    === 2027-W02, Monday 2027-01-11 ===
    Pick
      Wed 2027-01-13  oyster  1.5 kg  flush 2 of 3 blocks from 2026-12-07
      Wed 2027-01-13  oyster  4 kg    flush 1 of 4 blocks from 2026-12-21
    Deliver
      Bo  oyster  6 kg  SHORT by 0.5 kg, send 5.5 kg

    === 2027-W03, Monday 2027-01-18 ===
    Nothing to do.

    === 2027-W04, Monday 2027-01-25 ===
    Pick
      Wed 2027-01-27  oyster  2 kg  flush 2 of 4 blocks from 2026-12-21
      Wed 2027-01-27  oyster  4 kg  flush 1 of 4 blocks from 2027-01-04
    Deliver
      Bo  oyster  6 kg  covered

    === 2027-W05, Monday 2027-02-01 ===
    Nothing to do.

    === 2027-W06, Monday 2027-02-08 ===
    Pick
      Wed 2027-02-10  oyster  2 kg  flush 2 of 4 blocks from 2027-01-04
    Spare
      oyster  2 kg

    """
}

test "a single sheet still lists the later weeks' short orders" {
  text = sheets_for(busy_farm, 1)
  expect text.contains("2027-W02  Bo") and not text.contains("=== 2026-W53")
}

test "two crops' bags of one supply are bought together" {
  text = sheets_for("[orders]\nAnna | oyster | 6 kg | 2027-W04\nAnna | shiitake | 1 kg | 2027-W11")
  expect text.contains("Every order is covered (2 orders).")
  expect text.contains("3 bags  sawdust (10 kg)  from The Mill  arrives 2027-01-04, for 2027-01-04")
}

test "a batch that takes some bags from stock and buys the rest shows them all" {
  text = sheets_for("""
    [stock]
    oyster spawn | 1 bag  | expires 2027-06-01
    oyster spawn | 2 bags | expires 2027-05-01
    [orders]
    Anna | oyster | 28 kg | 2027-W04
    """)
  expect text.contains("Buy\n  4 bags  oyster spawn (1 kg)  from Spore Co  arrives 2026-12-31")
  expect text.contains(
    "7 kg       2 bags from stock (line 14), 1 bag from stock (line 13), 4 bags bought 2026-12-21\n"
  )
}

test "a short order names every supply that it lacks" {
  expect sheets_for("[orders]\nAnna | oyster | 1 kg | 2027-W02")
    .contains("1 kg short of 1 kg  can't get enough oyster spawn or sawdust in time\n")
}

test "unused stock is noted if it expires by the day of the last flush" {
  (expiry, is_noted) = each(("2027-01-12", true), ("2027-01-13", true), ("2027-01-14", false))
  text = sheets_for(
    "[stock]\nsawdust | 2 bags | expires {expiry}\n[growing]\noyster | 1 block | 2026-12-07"
  )
  expect text.contains("Unused at expiry on {expiry}: 2 bags of sawdust (line 13).") == is_noted
}

// The batch starts on the last day of 2027-W52, and 2028 has only 364 days of weeks.
test "a flush is on the sheets even if it comes years after the last order" {
  (days, picked) = each((364, "Sun 2028-12-31"), (365, "Mon 2029-01-01"), (729, "Mon 2029-12-31"))
  rows = "[growing]\nshiitake | 1 block | 2028-01-02"
  text = sheets_for(rows, setup: recipes.replace("70 days", "{days} days"), from: "2027-W52")
  expect text.contains("Pick\n  {picked}  shiitake  1 kg")
}

test "a farm with nothing to do has one sheet" {
  expect sheets_for("[growing]\noyster | 3 blocks | 2020-01-06").ends_with(
    "There are no orders to plan for.\n\n=== 2026-W52, Monday 2026-12-21 ===\nNothing to do.\n"
  )
}

test "a name can't send commands to the terminal" {
  expect not sheets_for("[orders]\nA\u{1b}[2J | oyster | 1 kg | 2026-W52").contains("\u{1b}")
}

test "a plan may buy more bags today than a row of the file can hold" {
  rows = "[orders]\nAnna | oyster | 5000 kg | 2027-W04"
  text = sheets_for(rows, 1, recipes.replace("1 kg  | 10 days", "1 g | 10 days"))
  expect text.contains("Buy\n  1,250,000 bags  oyster spawn") and not text.contains("At risk")
}

const sawdust_keeps = recipes.replace("The Mill", "The Mill | keeps 7 days")

test "a batch names the opened bag that it takes from, and buys only the rest" {
  rows = "[orders]\nAnna | oyster | 3 kg | 2027-W04 to 2027-W05"
  text = sheets_for(rows, setup: sawdust_keeps)
  expect text.contains("6 kg      4 kg from the bag opened 2027-01-04, 1 bag bought 2027-01-04\n")
}

test "only a bag that the file lists as opened is named by its line, and noted if it's not emptied" {
  rows = """
    [stock]
    sawdust | 3 kg  | opened 2026-12-20
    sawdust | 1 bag | expires 2026-12-22
    sawdust | 5 kg  | opened 2026-12-01
    sawdust | 1 kg  | opened 2026-12-14
    sawdust | 2 kg  | opened 2026-12-27 | expires 2026-12-31
    [orders]
    Anna | shiitake | 6 kg | 2027-W09
    """
  text = sheets_for(rows, setup: sawdust_keeps)
  expect text.contains(
    "1 kg from the bag opened 2026-12-14 (line 16), 1 bag from stock (line 14), "
      + "1 kg from the bag opened 2026-12-20 (line 13)\n"
  )
  expect text.lines().filter(line => line.contains("Unused")) == [
    "  Unused at expiry on 2026-12-28: 2 kg of sawdust (line 13).",
    "  Unused at expiry on 2026-12-09: 5 kg of sawdust (line 15).",
    "  Unused at expiry on 2026-12-31: 2 kg of sawdust (line 17).",
  ]
}

test "a bag is left over only on the days that it's drawn on, after Inoculate and before Pick" {
  rows = """
    [stock]
    sawdust | 7 kg | opened 2026-12-21
    sawdust | 9 kg | opened 2026-12-22
    [growing]
    oyster | 1 block | 2026-11-30
    [orders]
    Anna | shiitake | 1 kg | 2027-W09
    """
  text = sheets_for(rows, setup: sawdust_keeps)
  expect text.contains(
    "Left over\n  sawdust  5 kg  opened 2026-12-21, good through 2026-12-28\nPick\n"
  )
  expect text.count("Left over") == 1
}

test "a bag may keep ten years, but a plan whose bag could outlast the year 9999 is refused" {
  setup = recipes.replace("The Mill", "The Mill | keeps 3650 days")
  expect sheets_for("[orders]\nAnna | oyster | 1 kg | 9988-W52", setup: setup, from: "9988-W45")
    .contains("opened 9988-12-05, good through 9998-12-03\n")
  expect sheets_for(
    "[orders]\nAnna | oyster | 1 kg | 9990-W10",
    setup: setup,
    from: "9990-W01",
  ) fails :past_year_9999
}
