// Bags that keep once they're opened.
import server/scenarios
import ./command { expect_mistake, expect_plan }
import ./farms { oyster_farm }

test "two crops share the bags that keep, on one Monday and on later ones" with scenarios {
  farm = """
    [supplies]
    oyster spawn | spawn | 2.5 kg | 0 days | Northwoods | keeps 7 days
    enoki spawn | spawn | 1 kg | 0 days | Northwoods
    pellets | substrate | 18 kg | 0 days | Mill | keeps 60 days
    [crops]
    oyster | oyster spawn | 150 g | pellets | 1 kg
    enoki | enoki spawn | 100 g | pellets | 1 kg
    [flushes]
    oyster | 22 days | 1 kg
    enoki | 23 days | 500 g
    [orders]
    Chez Anna | oyster | 5 kg | 2027-W05 to 2027-W07
    Harbor Grill | enoki | 2 kg | 2027-W05 to 2027-W06
    """
  stdout = """
    Buying plan from 2027-W02, Monday 2027-01-11

    Every order is covered (5 orders).

    === 2027-W02, Monday 2027-01-11 ===
    Buy
      1 bag  oyster spawn (2.5 kg)  from Northwoods  arrives 2027-01-11, for 2027-01-11
      1 bag  enoki spawn (1 kg)     from Northwoods  arrives 2027-01-11, for 2027-01-11
      1 bag  pellets (18 kg)        from Mill        arrives 2027-01-11, for 2027-01-11
    Inoculate
      oyster          5 blocks  first flush 2027-02-02
        oyster spawn  0.75 kg   1 bag bought 2027-01-11
        pellets       5 kg      1 bag bought 2027-01-11
      enoki           4 blocks  first flush 2027-02-03
        enoki spawn   0.4 kg    1 bag bought 2027-01-11
        pellets       4 kg      4 kg from the bag opened 2027-01-11
    Left over
      oyster spawn  1.75 kg  opened 2027-01-11, good through 2027-01-18
      pellets       9 kg     opened 2027-01-11, good through 2027-03-12

    === 2027-W03, Monday 2027-01-18 ===
    Buy
      1 bag  enoki spawn (1 kg)  from Northwoods  arrives 2027-01-18, for 2027-01-18
    Inoculate
      oyster          5 blocks  first flush 2027-02-09
        oyster spawn  0.75 kg   0.75 kg from the bag opened 2027-01-11
        pellets       5 kg      5 kg from the bag opened 2027-01-11
      enoki           4 blocks  first flush 2027-02-10
        enoki spawn   0.4 kg    1 bag bought 2027-01-18
        pellets       4 kg      4 kg from the bag opened 2027-01-11
    Left over
      oyster spawn  1 kg  opened 2027-01-11, good through 2027-01-18

    === 2027-W04, Monday 2027-01-25 ===
    Buy
      1 bag  oyster spawn (2.5 kg)  from Northwoods  arrives 2027-01-25, for 2027-01-25
      1 bag  pellets (18 kg)        from Mill        arrives 2027-01-25, for 2027-01-25
    Inoculate
      oyster          5 blocks  first flush 2027-02-16
        oyster spawn  0.75 kg   1 bag bought 2027-01-25
        pellets       5 kg      1 bag bought 2027-01-25
    Left over
      oyster spawn  1.75 kg  opened 2027-01-25, good through 2027-02-01
      pellets       13 kg    opened 2027-01-25, good through 2027-03-26

    """
  expect_plan(farm, "--from 2027-W02 --weeks 3", stdout)
}

test "a bag that won't last the week is shared on its day, and still listed as left over"
    with scenarios {
  farm = """
    [supplies]
    spawn | spawn | 1 kg | 0 days | Shop | keeps 0 days
    straw | substrate | 10 kg | 0 days | Mill | keeps 6 days
    [crops]
    grey | spawn | 250 g | straw | 2 kg
    pink | spawn | 250 g | straw | 2 kg
    [flushes]
    grey | 21 days | 1 kg
    pink | 21 days | 1 kg
    [orders]
    Chez Anna | pink | 1 kg | 2027-W05 to 2027-W06
    Chez Anna | grey | 3 kg | 2027-W05
    """
  stdout = """
    Buying plan from 2027-W02, Monday 2027-01-11

    Every order is covered (3 orders).

    === 2027-W02, Monday 2027-01-11 ===
    Buy
      1 bag  spawn (1 kg)   from Shop  arrives 2027-01-11, for 2027-01-11
      1 bag  straw (10 kg)  from Mill  arrives 2027-01-11, for 2027-01-11
    Inoculate
      grey     3 blocks  first flush 2027-02-01
        spawn  0.75 kg   1 bag bought 2027-01-11
        straw  6 kg      1 bag bought 2027-01-11
      pink     1 block   first flush 2027-02-01
        spawn  0.25 kg   0.25 kg from the bag opened 2027-01-11
        straw  2 kg      2 kg from the bag opened 2027-01-11
    Left over
      straw  2 kg  opened 2027-01-11, good through 2027-01-17

    === 2027-W03, Monday 2027-01-18 ===
    Buy
      1 bag  spawn (1 kg)   from Shop  arrives 2027-01-18, for 2027-01-18
      1 bag  straw (10 kg)  from Mill  arrives 2027-01-18, for 2027-01-18
    Inoculate
      pink     1 block  first flush 2027-02-08
        spawn  0.25 kg  1 bag bought 2027-01-18
        straw  2 kg     1 bag bought 2027-01-18
    Left over
      spawn  0.75 kg  opened 2027-01-18, good through 2027-01-18
      straw  8 kg     opened 2027-01-18, good through 2027-01-24

    """
  expect_plan(farm, "--from 2027-W02 --weeks 2", stdout)
}

test "opened and sealed bags are used by their last good day" with scenarios {
  farm = oyster_farm(
    spawn: "1 kg | 7 days | Shop | keeps 14 days",
    straw: "10 kg | 7 days | Mill | keeps 90 days",
    straw_per_block: "1 kg",
    flushes: ["22 days | 1 kg"],
  ) + """
    [stock]
    spawn | 1 bag | expires 2027-01-19
    spawn | 400 g | opened 2027-01-04 | expires 2027-03-01
    spawn | 1 bag | expires 2027-01-18
    spawn | 0.3 kg | expires 2027-03-01 | opened 2026-12-27
    straw | 2 kg | opened 2026-12-21
    straw | 1.5 kg | opened 2026-12-14
    straw | 10 kg | opened 2027-01-13
    straw | 1 bag
    [orders]
    Chez Anna | oyster | 3 kg | 2027-W05 to 2027-W07
    """
  stdout = """
    Buying plan from 2027-W02, Monday 2027-01-11

    Every order is covered (3 orders).
    Notes
      Unused at expiry on 2027-01-11: 0.3 kg of spawn (line 12).

    === 2027-W02, Monday 2027-01-11 ===
    Inoculate
      oyster   3 blocks  first flush 2027-02-02
        spawn  0.75 kg   1 bag from stock (line 11)
        straw  3 kg      1.5 kg from the bag opened 2026-12-14 (line 14), 1.5 kg from the bag opened 2026-12-21 (line 13)
    Left over
      spawn  0.25 kg  opened 2027-01-11, good through 2027-01-17
      straw  0.5 kg   opened 2026-12-21, good through 2027-03-21

    === 2027-W03, Monday 2027-01-18 ===
    Buy
      1 bag  spawn (1 kg)  from Shop  arrives 2027-01-25, for 2027-01-25
    Inoculate
      oyster   3 blocks  first flush 2027-02-09
        spawn  0.75 kg   0.4 kg from the bag opened 2027-01-04 (line 10), 1 bag from stock (line 9)
        straw  3 kg      0.5 kg from the bag opened 2026-12-21 (line 13), 2.5 kg from the bag opened 2027-01-13 (line 15)
    Left over
      spawn  0.65 kg  opened 2027-01-18, good through 2027-01-18
      straw  7.5 kg   opened 2027-01-13, good through 2027-04-13

    === 2027-W04, Monday 2027-01-25 ===
    Inoculate
      oyster   3 blocks  first flush 2027-02-16
        spawn  0.75 kg   1 bag bought 2027-01-18
        straw  3 kg      3 kg from the bag opened 2027-01-13 (line 15)
    Left over
      spawn  0.25 kg  opened 2027-01-25, good through 2027-02-08
      straw  4.5 kg   opened 2027-01-13, good through 2027-04-13

    """
  expect_plan(farm, "--from 2027-W02 --weeks 3", stdout)
}

test "the rest of a bag saves orders from being short, for as long as it keeps" with scenarios {
  farm = oyster_farm(
    spawn: "2.5 kg | 28 days | Shop | keeps 14 days",
    straw: "12 kg | 0 days | Mill",
    straw_per_block: "1.5 kg",
    flushes: ["22 days | 1 kg"],
  ) + """
    [stock]
    spawn | 1 bag | expires 2027-03-01
    [orders]
    Chez Anna | oyster | 3 kg | 2027-W05 to 2027-W08
    """
  stdout = """
    Buying plan from 2027-W02, Monday 2027-01-11

    SHORT: 1 of 4 orders, by 3 kg in all
      2027-W08  Chez Anna  oyster  3 kg short of 3 kg  can't get enough spawn in time

    === 2027-W02, Monday 2027-01-11 ===
    Buy
      1 bag  straw (12 kg)  from Mill  arrives 2027-01-11, for 2027-01-11
    Inoculate
      oyster   3 blocks  first flush 2027-02-02
        spawn  0.75 kg   1 bag from stock (line 9)
        straw  4.5 kg    1 bag bought 2027-01-11
    Left over
      spawn  1.75 kg  opened 2027-01-11, good through 2027-01-25

    === 2027-W03, Monday 2027-01-18 ===
    Buy
      1 bag  straw (12 kg)  from Mill  arrives 2027-01-18, for 2027-01-18
    Inoculate
      oyster   3 blocks  first flush 2027-02-09
        spawn  0.75 kg   0.75 kg from the bag opened 2027-01-11
        straw  4.5 kg    1 bag bought 2027-01-18
    Left over
      spawn  1 kg  opened 2027-01-11, good through 2027-01-25

    === 2027-W04, Monday 2027-01-25 ===
    Buy
      1 bag  straw (12 kg)  from Mill  arrives 2027-01-25, for 2027-01-25
    Inoculate
      oyster   3 blocks  first flush 2027-02-16
        spawn  0.75 kg   0.75 kg from the bag opened 2027-01-11
        straw  4.5 kg    1 bag bought 2027-01-25
    Left over
      spawn  0.25 kg  opened 2027-01-11, good through 2027-01-25

    """
  expect_plan(farm, "--from 2027-W02 --weeks 3", stdout)
}

test "with no orders, only a bag that has spoiled by the first Monday is noted" with scenarios {
  farm = oyster_farm(straw: "10 kg | 9 days | Mill | keeps 7 days") + """
    [stock]
    straw | 4 kg | opened 2027-01-03
    straw | 6 kg | opened 2027-01-04
    spawn | 0 bags | expires 2027-01-01

    """
  stdout = """
    Buying plan from 2027-W02, Monday 2027-01-11

    There are no orders to plan for.
    Notes
      Unused at expiry on 2027-01-11: 4 kg of straw (line 9).

    === 2027-W02, Monday 2027-01-11 ===
    Nothing to do.

    """
  expect_plan(farm, "--from 2027-W02", stdout)
}

test "a mistake in an opened bag gives no plan" with scenarios {
  farm = oyster_farm(
    spawn: "1 kg | 7 days | Shop",
    straw: "10 kg | 7 days | Mill | keeps 90 days",
    straw_per_block: "1 kg",
    flushes: ["22 days | 1 kg"],
  ) + """
    [orders]
    Chez Anna | oyster | 3 kg | 2027-W06
    [stock]

    """
  (stock, message) = each(
    (
      "spawn | 500 g | opened 2027-01-04 | expires 2027-03-01",
      "line 11: an opened bag needs its supply's row to end as in | keeps 60 days",
    ),
    (
      "straw | 10 kg | opened 2027-01-04\nstraw | 10.001 kg | opened 2027-01-04",
      "line 12: an opened bag can't weigh more than a full one, which is 10 kg",
    ),
    (
      "straw | 4 kg | opened 2027-01-17\nstraw | 4 kg | opened 2027-01-18",
      "line 12: a bag in stock can't have been opened after 2027-W02",
    ),
  )
  expect_mistake(farm + stock, "--from 2027-W02", message)
}
