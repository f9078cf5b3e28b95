// Comments, and the rows that could be taken for one.
import server/scenarios
import ./command { expect_mistake, expect_plan }
import ./farms { oyster_farm }

test "an order whose name begins with # is refused, and doesn't vanish" with scenarios {
  farm = oyster_farm(spawn: "1 kg | 7 days | Shop", straw: "10 kg | 0 days | Mill", flushes: [
    "22 days | 1 kg",
  ]) + """
    [orders]
    Chez Anna | oyster | 3 kg | 2027-W06
    #1 Wok | oyster | 4 kg | 2027-W06
    """
  message = "line 10: put a space after # for a comment, or begin the name without #"
  expect_mistake(farm, "--from 2027-W02", message)
}

test "other comments are skipped, and a # may come later in a name" with scenarios {
  setup = oyster_farm(spawn: "1 kg | 7 days | Shop", straw: "10 kg | 0 days | Mill", flushes: [
    "22 days | 1 kg",
  ])
  farm = setup.replace("[flushes]\n", "[flushes]\n#oyster | 36 days | 350 g\n") + """
    [orders]
    Chez Anna | oyster | 3 kg | 2027-W06
    # Harbor Grill | oyster | 9 kg | 2027-W06
    #ask about March
    Wok #1 | oyster | 4 kg | 2027-W06
    """
  stdout = """
    Buying plan from 2027-W02, Monday 2027-01-11

    Every order is covered (2 orders).

    === 2027-W02, Monday 2027-01-11 ===
    Buy
      2 bags  spawn (1 kg)  from Shop  arrives 2027-01-18, for 2027-01-18

    === 2027-W03, Monday 2027-01-18 ===
    Buy
      2 bags  straw (10 kg)  from Mill  arrives 2027-01-18, for 2027-01-18
    Inoculate
      oyster   7 blocks  first flush 2027-02-09
        spawn  1.75 kg   2 bags bought 2027-01-11
        straw  17.5 kg   2 bags bought 2027-01-18

    === 2027-W04, Monday 2027-01-25 ===
    Nothing to do.

    === 2027-W05, Monday 2027-02-01 ===
    Nothing to do.

    === 2027-W06, Monday 2027-02-08 ===
    Pick
      Tue 2027-02-09  oyster  7 kg  flush 1 of 7 blocks from 2027-01-18
    Deliver
      Chez Anna  oyster  3 kg  covered
      Wok #1     oyster  4 kg  covered

    """
  expect_plan(farm, "--from 2027-W02", stdout)
}

test "a mistyped row of [closed] that begins with # gives no plan" with scenarios {
  bad_name = "line 3: a supplier's name can't begin with #"
  bad_row = "line 11: put a space after # for a comment, or begin the name without #"
  (supplier, row, message) = each(
    ("#1 Feed", "#1 Feed 2027-W01", bad_name),
    ("No. 1 Feed", "#1 Feed | 2027-W01 |", bad_row),
    ("#1 Feed", "#1 Feed | 2027-W01 |", bad_row),
    ("#1 Feed", "#1 Feeds | 2027-W01", bad_row),
  )
  farm = oyster_farm(straw: "10 kg | 2 days | {supplier}", straw_per_block: "1 kg")
    + "[orders]\nAnna | oyster | 4 kg | 2027-W05\n[closed]\n{row}\n"
  expect_mistake(farm, "--from 2026-W51", message)
}

test "[closed] may have comments, and a supplier's name may have Keeps or a later #"
    with scenarios {
  farm = oyster_farm(
    spawn: "1 kg | 10 days | Finders Keeps Lab",
    straw: "10 kg | 2 days | Feed #1 | keeps 60 days",
    straw_per_block: "1 kg",
  ) + """
    [orders]
    Anna | oyster | 4 kg | 2027-W05
    [closed]
    # Finders Keeps Lab | 2026-W53
    #ask about Easter
    Feed #1 | 2027-W01

    """
  stdout = """
    Buying plan from 2026-W51, Monday 2026-12-14

    Every order is covered (1 order).

    === 2026-W51, Monday 2026-12-14 ===
    Nothing to do.

    === 2026-W52, Monday 2026-12-21 ===
    Nothing to do.

    === 2026-W53, Monday 2026-12-28 ===
    Buy
      1 bag  spawn (1 kg)   from Finders Keeps Lab  arrives 2027-01-07, for 2027-01-11
      1 bag  straw (10 kg)  from Feed #1            arrives 2026-12-30, for 2027-01-11

    === 2027-W01, Monday 2027-01-04 ===
    Nothing to do.

    """
  expect_plan(farm, "--from 2026-W51 --weeks 4", stdout)
}

test "a vertical tab or a form feed ends a comment, and counts as a line" with scenarios {
  farm = oyster_farm(straw_per_block: "1 kg") + """
    [orders]
    Anna | oyster | 4 kg | 2027-W05
    # new customer\u{b}Bob | oyster | 4 kg | 2027-W05
    # and another\u{c}Cleo | oyster | 2 kg | 2027-W05
    [stock]
    spawn | 1 bag | expires 2026-12-20

    """
  stdout = """
    Buying plan from 2026-W51, Monday 2026-12-14

    Every order is covered (3 orders).
    Notes
      Unused at expiry on 2026-12-20: 1 bag of spawn (line 15).

    === 2026-W51, Monday 2026-12-14 ===
    Nothing to do.

    === 2026-W52, Monday 2026-12-21 ===
    Nothing to do.

    === 2026-W53, Monday 2026-12-28 ===
    Buy
      3 bags  spawn (1 kg)  from Lab  arrives 2027-01-07, for 2027-01-11

    """
  expect_plan(farm, "--from 2026-W51 --weeks 3", stdout)
}
