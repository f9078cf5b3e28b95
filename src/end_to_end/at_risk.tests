// The note on an order that next Monday's plan would send less.
import server/scenarios
import ./command { expect_plan }
import ./farms { oyster_farm }

const expiring_spawn = oyster_farm(
  spawn: "1 kg | 42 days | Shop",
  straw: "10 kg | 14 days | Mill",
  flushes: ["22 days | 1000 g", "29 days | 800 g", "43 days | 200 g"],
) + """
  [stock]
  spawn | 3 bags | expires 2027-01-25
  spawn | 1 bag | expires 2027-02-07
  straw | 2 bags
  [orders]
  Chez Anna | oyster | 3 kg | 2027-W09
  Harbor Grill | oyster | 1 kg | 2027-W06
  Juniper Room | oyster | 4 kg | 2027-W07
  """

test "a covered order is marked at risk if it will be short next Monday" with scenarios {
  today = """
    Buying plan from 2027-W02, Monday 2027-01-11

    Every order is covered (3 orders).
    Notes
      At risk: 2027-W09, Chez Anna, oyster. A new plan next Monday would send 0.8 kg, not 3 kg.
      Unused at expiry on 2027-01-25: 1 bag of spawn (line 11).

    === 2027-W02, Monday 2027-01-11 ===
    Nothing to do.

    """
  next_monday = """
    Buying plan from 2027-W03, Monday 2027-01-18

    SHORT: 1 of 3 orders, by 2.2 kg in all
      2027-W09  Chez Anna  oyster  2.2 kg short of 3 kg  can't get enough spawn in time
    Notes
      Unused at expiry on 2027-01-25: 2 bags of spawn (line 11).

    === 2027-W03, Monday 2027-01-18 ===
    Inoculate
      oyster   4 blocks  first flush 2027-02-09
        spawn  1 kg      1 bag from stock (line 11)
        straw  10 kg     1 bag from stock (line 13)

    """
  (from, sheet_text) = each(("2027-W02", today), ("2027-W03", next_monday))
  expect_plan(expiring_spawn, "--from {from} --weeks 1", sheet_text)
}

test "every order at risk has its own line, even if some are alike" with scenarios {
  row = "Chez Anna | oyster | 3 kg | 2027-W09\n"
  farm = expiring_spawn.replace(row, row.replace("3 kg", "0.5 kg").repeat(6))
  note = "  At risk: 2027-W09, Chez Anna, oyster. A new plan next Monday would send"
  expected = """
    Buying plan from 2027-W02, Monday 2027-01-11

    Every order is covered (8 orders).
    Notes
    {note} 0.3 kg, not 0.5 kg.
    {note} 0 kg, not 0.5 kg.
    {note} 0 kg, not 0.5 kg.
    {note} 0 kg, not 0.5 kg.
    {note} 0 kg, not 0.5 kg.
      Unused at expiry on 2027-01-25: 1 bag of spawn (line 11).

    === 2027-W02, Monday 2027-01-11 ===
    Nothing to do.

    """
  expect_plan(farm, "--from 2027-W02 --weeks 1", expected)
}

test "an order that's partly short can be at risk, and its note comes first" with scenarios {
  farm = oyster_farm(spawn: "1 kg | 35 days | Shop", straw: "10 kg | 0 days | Mill", flushes: [
    "14 days | 600 g", "28 days | 250 g", "42 days | 200 g",
  ]) + """
    [stock]
    spawn | 3 bags | expires 2027-02-01
    spawn | 4 bags | expires 2027-01-17
    straw | 5 bags
    [orders]
    Chez Anna | oyster | 2 kg | 2027-W09
    Harbor Grill | oyster | 4 kg | 2027-W06
    Juniper Room | oyster | 7 kg | 2027-W07
    The Copper Pot | oyster | 7 kg | 2027-W08
    Harbor Grill | oyster | 1 kg | 2027-W01
    """
  expected = """
    Buying plan from 2027-W02, Monday 2027-01-11

    SHORT: 2 of 4 orders, by 7.8 kg in all
      2027-W07  Juniper Room    oyster  6 kg short of 7 kg    can't get enough spawn in time
      2027-W08  The Copper Pot  oyster  1.8 kg short of 7 kg  can't get enough spawn in time
    Notes
      At risk: 2027-W08, The Copper Pot, oyster. A new plan next Monday would send 3.2 kg, not 5.2 kg.
      Orders for weeks before 2027-01-11 are left out (line 19).

    === 2027-W02, Monday 2027-01-11 ===
    Buy
      1 bag  spawn (1 kg)  from Shop  arrives 2027-02-15, for 2027-02-15
    Inoculate
      oyster   16 blocks  first flush 2027-01-25
        spawn  4 kg       4 bags from stock (line 12)
        straw  40 kg      4 bags from stock (line 13)

    """
  expect_plan(farm, "--from 2027-W02 --weeks 1", expected)
}

test "a week's orders at risk are in the file's order, and one may get nothing" with scenarios {
  farm = oyster_farm(spawn: "1 kg | 35 days | Shop", straw: "10 kg | 7 days | Mill", flushes: [
    "14 days | 600 g", "28 days | 500 g", "42 days | 200 g",
  ]) + """
    [stock]
    spawn | 3 bags | expires 2027-02-18
    spawn | 1 bag | expires 2027-02-18
    spawn | 4 bags | expires 2027-01-12
    straw | 3 bags
    [orders]
    Chez Anna | oyster | 5 kg | 2027-W06
    Harbor Grill | oyster | 6 kg | 2027-W08
    Juniper Room | oyster | 4 kg | 2027-W08
    The Copper Pot | oyster | 5 kg | 2027-W07
    """
  expected = """
    Buying plan from 2027-W02, Monday 2027-01-11

    SHORT: 2 of 4 orders, by 4.2 kg in all
      2027-W07  The Copper Pot  oyster  2.6 kg short of 5 kg  can't get enough spawn in time
      2027-W08  Juniper Room    oyster  1.6 kg short of 4 kg  can't get enough spawn in time
    Notes
      At risk: 2027-W08, Harbor Grill, oyster. A new plan next Monday would send 4.8 kg, not 6 kg.
      At risk: 2027-W08, Juniper Room, oyster. A new plan next Monday would send 0 kg, not 2.4 kg.
      Unused at expiry on 2027-01-12: 1 bag of spawn (line 13).

    === 2027-W02, Monday 2027-01-11 ===
    Inoculate
      oyster   12 blocks  first flush 2027-01-25
        spawn  3 kg       3 bags from stock (line 13)
        straw  30 kg      3 bags from stock (line 14)

    """
  expect_plan(farm, "--from 2027-W02 --weeks 1", expected)
}

test "an order that would get as much or more next Monday isn't at risk" with scenarios {
  farm = oyster_farm(spawn: "1 kg | 42 days | Shop", straw: "10 kg | 0 days | Mill", flushes: [
    "14 days | 500 g", "21 days | 250 g", "42 days | 200 g",
  ]) + """
    [stock]
    spawn | 2 bags | expires 2027-02-17
    spawn | 3 bags | expires 2027-01-21
    straw | 7 bags
    [orders]
    Chez Anna | oyster | 3 kg | 2027-W10
    Harbor Grill | oyster | 3 kg | 2027-W08
    Juniper Room | oyster | 7 kg | 2027-W07
    The Copper Pot | oyster | 2 kg | 2027-W05
    """
  expected = """
    Buying plan from 2027-W02, Monday 2027-01-11

    SHORT: 1 of 4 orders, by 3 kg in all
      2027-W07  Juniper Room  oyster  3 kg short of 7 kg  can't get enough spawn in time

    === 2027-W02, Monday 2027-01-11 ===
    Buy
      2 bags  spawn (1 kg)  from Shop  arrives 2027-02-22, for 2027-02-22
    Inoculate
      oyster   5 blocks  first flush 2027-01-25
        spawn  1.25 kg   2 bags from stock (line 12)
        straw  12.5 kg   2 bags from stock (line 13)

    """
  expect_plan(farm, "--from 2027-W02 --weeks 1", expected)
}

test "next Monday's plan has what today's batches leave in their bags" with scenarios {
  farm = oyster_farm(
    spawn: "1 kg | 42 days | Shop | keeps 7 days",
    straw: "10 kg | 0 days | Mill | keeps 7 days",
    flushes: ["22 days | 600 g", "36 days | 400 g", "50 days | 200 g"],
  ) + """
    [stock]
    spawn | 2 bags | expires 2027-02-19
    spawn | 3 bags | expires 2027-01-20
    straw | 2 bags
    [orders]
    Chez Anna | oyster | 1 kg | 2027-W07
    Harbor Grill | oyster | 4 kg | 2027-W09
    Juniper Room | oyster | 8 kg | 2027-W08
    """
  stdout = """
    Buying plan from 2027-W02, Monday 2027-01-11

    SHORT: 1 of 3 orders, by 3 kg in all
      2027-W09  Harbor Grill  oyster  3 kg short of 4 kg  can't get enough spawn in time
    Notes
      At risk: 2027-W09, Harbor Grill, oyster. A new plan next Monday would send 0.6 kg, not 1 kg.

    === 2027-W02, Monday 2027-01-11 ===
    Inoculate
      oyster   1 block  first flush 2027-02-02
        spawn  0.25 kg  1 bag from stock (line 12)
        straw  2.5 kg   1 bag from stock (line 13)
    Left over
      spawn  0.75 kg  opened 2027-01-11, good through 2027-01-18
      straw  7.5 kg   opened 2027-01-11, good through 2027-01-18

    === 2027-W03, Monday 2027-01-18 ===
    Buy
      1 bag  straw (10 kg)  from Mill  arrives 2027-01-18, for 2027-01-18
    Inoculate
      oyster   11 blocks  first flush 2027-02-09
        spawn  2.75 kg    0.75 kg from the bag opened 2027-01-11, 2 bags from stock (line 12)
        straw  27.5 kg    7.5 kg from the bag opened 2027-01-11, 1 bag from stock (line 13), 1 bag bought 2027-01-18

    """
  expect_plan(farm, "--from 2027-W02 --weeks 2", stdout)
}
