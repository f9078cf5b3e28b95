// Purchases that move ahead of the weeks in which their supplier is closed.
import server/scenarios
import ./command { expect_mistake, expect_plan }
import ./farms { oyster_farm }

// The rows of [closed] begin at line 12.
const new_years_farm =
  oyster_farm(spawn: "1 kg | 10 days | Northwoods Spawn", flushes: ["22 days | 1 kg"]) + """
    [orders]
    Chez Anna | oyster | 4 kg | 2027-W03 to 2027-W06
    Harbor Grill | oyster | 8 kg | 2027-W04
    [closed]

    """

test "purchases move ahead of a holiday, with a row for each inoculation day" with scenarios {
  farm = new_years_farm + "Northwoods Spawn | 2026-W52 to 2026-W53"
  stdout = """
    Buying plan from 2026-W50, Monday 2026-12-07

    Every order is covered (5 orders).

    === 2026-W50, Monday 2026-12-07 ===
    Nothing to do.

    === 2026-W51, Monday 2026-12-14 ===
    Buy
      1 bag   spawn (1 kg)  from Northwoods Spawn  arrives 2026-12-24, for 2026-12-28
      3 bags  spawn (1 kg)  from Northwoods Spawn  arrives 2026-12-24, for 2027-01-04
      1 bag   spawn (1 kg)  from Northwoods Spawn  arrives 2026-12-24, for 2027-01-11

    === 2026-W52, Monday 2026-12-21 ===
    Buy
      1 bag  straw (10 kg)  from Mill  arrives 2026-12-23, for 2026-12-28

    === 2026-W53, Monday 2026-12-28 ===
    Buy
      3 bags  straw (10 kg)  from Mill  arrives 2026-12-30, for 2027-01-04
    Inoculate
      oyster   4 blocks  first flush 2027-01-19
        spawn  1 kg      1 bag bought 2026-12-14
        straw  10 kg     1 bag bought 2026-12-21

    === 2027-W01, Monday 2027-01-04 ===
    Buy
      1 bag  spawn (1 kg)   from Northwoods Spawn  arrives 2027-01-14, for 2027-01-18
      1 bag  straw (10 kg)  from Mill              arrives 2027-01-06, for 2027-01-11
    Inoculate
      oyster   12 blocks  first flush 2027-01-26
        spawn  3 kg       3 bags bought 2026-12-14
        straw  30 kg      3 bags bought 2026-12-28

    """
  expect_plan(farm, "--from 2026-W50 --weeks 5", stdout)
}

test "a purchase moves back into week 53, and other suppliers' stay where they are" with scenarios {
  farm = new_years_farm + "Mill | 2027-W01"
  stdout = """
    Buying plan from 2026-W51, Monday 2026-12-14

    Every order is covered (5 orders).

    === 2026-W51, Monday 2026-12-14 ===
    Buy
      1 bag  spawn (1 kg)  from Northwoods Spawn  arrives 2026-12-24, for 2026-12-28

    === 2026-W52, Monday 2026-12-21 ===
    Buy
      3 bags  spawn (1 kg)   from Northwoods Spawn  arrives 2026-12-31, for 2027-01-04
      1 bag   straw (10 kg)  from Mill              arrives 2026-12-23, for 2026-12-28

    === 2026-W53, Monday 2026-12-28 ===
    Buy
      1 bag   spawn (1 kg)   from Northwoods Spawn  arrives 2027-01-07, for 2027-01-11
      3 bags  straw (10 kg)  from Mill              arrives 2026-12-30, for 2027-01-04
      1 bag   straw (10 kg)  from Mill              arrives 2026-12-30, for 2027-01-11
    Inoculate
      oyster   4 blocks  first flush 2027-01-19
        spawn  1 kg      1 bag bought 2026-12-14
        straw  10 kg     1 bag bought 2026-12-21

    === 2027-W01, Monday 2027-01-04 ===
    Buy
      1 bag  spawn (1 kg)  from Northwoods Spawn  arrives 2027-01-14, for 2027-01-18
    Inoculate
      oyster   12 blocks  first flush 2027-01-26
        spawn  3 kg       3 bags bought 2026-12-21
        straw  30 kg      3 bags bought 2026-12-28

    === 2027-W02, Monday 2027-01-11 ===
    Buy
      1 bag  straw (10 kg)  from Mill  arrives 2027-01-13, for 2027-01-18
    Inoculate
      oyster   4 blocks  first flush 2027-02-02
        spawn  1 kg      1 bag bought 2026-12-28
        straw  10 kg     1 bag bought 2026-12-28

    """
  expect_plan(farm, "--from 2026-W51 --weeks 5", stdout)
}

test "once the holiday has begun, its batches have only the stock" with scenarios {
  farm = new_years_farm + """
    Northwoods Spawn | 2026-W52 to 2026-W53
    [stock]
    spawn | 2 bags | expires 2027-06-01
    """
  stdout = """
    Buying plan from 2026-W52, Monday 2026-12-21

    SHORT: 2 of 5 orders, by 12 kg in all
      2027-W04  Harbor Grill  oyster  8 kg short of 8 kg  can't get enough spawn in time
      2027-W05  Chez Anna     oyster  4 kg short of 4 kg  can't get enough spawn in time

    === 2026-W52, Monday 2026-12-21 ===
    Buy
      1 bag  straw (10 kg)  from Mill  arrives 2026-12-23, for 2026-12-28

    """
  expect_plan(farm, "--from 2026-W52 --weeks 1", stdout)
}

test "a supplier's rows may overlap, and cover all of its supplies" with scenarios {
  farm = """
    [closed]
    mill | 2027-W05 to 2027-W06
    MILL | 2027-W04 to 2027-W05
    Mill | 2027-W07
    [supplies]
    spawn | spawn | 1 kg | 14 days | Mill
    straw | substrate | 10 kg | 0 days | Mill
    [crops]
    oyster | spawn | 250 g | straw | 2.5 kg
    king | spawn | 250 g | straw | 2.5 kg
    [flushes]
    oyster | 21 days | 1 kg
    king | 28 days | 500 g
    [orders]
    Chez Anna | oyster | 8 kg | 2027-W10
    Chez Anna | king | 2 kg | 2027-W11

    """
  stdout = """
    Buying plan from 2027-W02, Monday 2027-01-11

    Every order is covered (2 orders).

    === 2027-W02, Monday 2027-01-11 ===
    Nothing to do.

    === 2027-W03, Monday 2027-01-18 ===
    Buy
      3 bags  spawn (1 kg)   from Mill  arrives 2027-02-01, for 2027-02-15
      3 bags  straw (10 kg)  from Mill  arrives 2027-01-18, for 2027-02-15

    === 2027-W04, Monday 2027-01-25 ===
    Nothing to do.

    === 2027-W05, Monday 2027-02-01 ===
    Nothing to do.

    === 2027-W06, Monday 2027-02-08 ===
    Nothing to do.

    === 2027-W07, Monday 2027-02-15 ===
    Inoculate
      oyster   8 blocks  first flush 2027-03-08
        spawn  2 kg      2 bags bought 2027-01-18
        straw  20 kg     2 bags bought 2027-01-18
      king     4 blocks  first flush 2027-03-15
        spawn  1 kg      1 bag bought 2027-01-18
        straw  10 kg     1 bag bought 2027-01-18

    """
  expect_plan(farm, "--from 2027-W02 --weeks 6", stdout)
}

test "a bag that's bought ahead stays sealed until its batch's day" with scenarios {
  farm = oyster_farm(
    spawn: "1 kg | 0 days | Shop | keeps 7 days",
    straw: "10 kg | 0 days | Mill",
    flushes: ["28 days | 1 kg"],
  ) + """
    [stock]
    spawn | 1 bag | expires 2027-03-01
    [orders]
    Chez Anna | oyster | 6 kg | 2027-W08
    Chez Anna | oyster | 2 kg | 2027-W09
    [closed]
    Shop | 2027-W04 to 2027-W05

    """
  stdout = """
    Buying plan from 2027-W02, Monday 2027-01-11

    Every order is covered (2 orders).

    === 2027-W02, Monday 2027-01-11 ===
    Nothing to do.

    === 2027-W03, Monday 2027-01-18 ===
    Buy
      1 bag  spawn (1 kg)  from Shop  arrives 2027-01-18, for 2027-01-25

    === 2027-W04, Monday 2027-01-25 ===
    Buy
      2 bags  straw (10 kg)  from Mill  arrives 2027-01-25, for 2027-01-25
    Inoculate
      oyster   6 blocks  first flush 2027-02-22
        spawn  1.5 kg    1 bag from stock (line 9), 1 bag bought 2027-01-18
        straw  15 kg     2 bags bought 2027-01-25
    Left over
      spawn  0.5 kg  opened 2027-01-25, good through 2027-02-01

    === 2027-W05, Monday 2027-02-01 ===
    Buy
      1 bag  straw (10 kg)  from Mill  arrives 2027-02-01, for 2027-02-01
    Inoculate
      oyster   2 blocks  first flush 2027-03-01
        spawn  0.5 kg    0.5 kg from the bag opened 2027-01-25
        straw  5 kg      1 bag bought 2027-02-01

    """
  expect_plan(farm, "--from 2027-W02 --weeks 4", stdout)
}

test "a purchase may move to the first sheet, and closed weeks add no note or sheet"
    with scenarios {
  farm = oyster_farm(spawn: "1 kg | 7 days | Shop", straw: "10 kg | 0 days | Mill", flushes: [
    "14 days | 1 kg",
  ]) + """
    [orders]
    Chez Anna | oyster | 4 kg | 2027-W05
    [closed]
    Shop | 2026-W52 to 2026-W53
    Shop | 2027-W03
    Mill | 2027-W51 to 2028-W01

    """
  stdout = """
    Buying plan from 2027-W02, Monday 2027-01-11

    Every order is covered (1 order).

    === 2027-W02, Monday 2027-01-11 ===
    Buy
      1 bag  spawn (1 kg)  from Shop  arrives 2027-01-18, for 2027-01-18

    === 2027-W03, Monday 2027-01-18 ===
    Buy
      1 bag  straw (10 kg)  from Mill  arrives 2027-01-18, for 2027-01-18
    Inoculate
      oyster   4 blocks  first flush 2027-02-01
        spawn  1 kg      1 bag bought 2027-01-11
        straw  10 kg     1 bag bought 2027-01-18

    === 2027-W04, Monday 2027-01-25 ===
    Nothing to do.

    === 2027-W05, Monday 2027-02-01 ===
    Pick
      Mon 2027-02-01  oyster  4 kg  flush 1 of 4 blocks from 2027-01-18
    Deliver
      Chez Anna  oyster  4 kg  covered

    """
  expect_plan(farm, "--from 2027-W02", stdout)
}

test "a mistake in closed weeks gives no plan" with scenarios {
  (rows, message) = each(
    (
      "Northwood Spawn | 2026-W52",
      `line 12: "Northwood Spawn" isn't the supplier of anything under [supplies]`,
    ),
    (
      "Mill | 2026-W53\nMill | 2027-W52 to 2027-W53",
      "line 13: there's no 2027-W53, since 2027 has only 52 weeks",
    ),
    ("Mill | 2027-W01 to 2026-W52", "line 12: the closed weeks end before they begin"),
  )
  expect_mistake(new_years_farm + rows, "--from 2026-W50", message)
}
