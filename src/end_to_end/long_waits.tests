// The note on spawn that's bought long before its batch.
import server/scenarios
import ./command { expect_plan }
import ./farms { oyster_farm }

test "spawn that's bought months ahead is noted once, with its longest wait" with scenarios {
  farm = oyster_farm(straw_per_block: "1 kg") + """
    [orders]
    Anna | oyster | 4 kg | 2027-W38 to 2027-W40
    Bob | oyster | 1 kg | 2026-W50
    [closed]
    Lab | 2026-W52 to 2027-W36

    """
  stdout = """
    Buying plan from 2026-W51, Monday 2026-12-14

    Every order is covered (3 orders).
    Notes
      Long wait: spawn arrives 2026-12-24, for 2027-09-13 (263 days). Check that it will last.
      Orders for weeks before 2026-12-14 are left out (line 10).

    === 2026-W51, Monday 2026-12-14 ===
    Buy
      1 bag  spawn (1 kg)  from Lab  arrives 2026-12-24, for 2027-08-30
      1 bag  spawn (1 kg)  from Lab  arrives 2026-12-24, for 2027-09-06
      1 bag  spawn (1 kg)  from Lab  arrives 2026-12-24, for 2027-09-13

    """
  expect_plan(farm, "--from 2026-W51 --weeks 1", stdout)
}

test "a wait of 29 days is noted, but not one of 28, or one for substrate" with scenarios {
  farm = """
    [supplies]
    oyster spawn | spawn | 1 kg | 7 days | Lab
    king spawn | spawn | 1 kg | 6 days | Lab
    straw | substrate | 10 kg | 2 days | Mill
    [crops]
    oyster | oyster spawn | 250 g | straw | 1 kg
    king | king spawn | 250 g | straw | 1 kg
    [flushes]
    oyster | 21 days | 1 kg
    king | 21 days | 1 kg
    [orders]
    Anna | oyster | 4 kg | 2027-W06
    Anna | king | 4 kg | 2027-W06
    [closed]
    Lab | 2026-W52 to 2027-W02
    Mill | 2026-W51 to 2027-W02

    """
  stdout = """
    Buying plan from 2026-W50, Monday 2026-12-07

    Every order is covered (2 orders).
    Notes
      Long wait: king spawn arrives 2026-12-20, for 2027-01-18 (29 days). Check that it will last.

    === 2026-W50, Monday 2026-12-07 ===
    Buy
      2 bags  straw (10 kg)  from Mill  arrives 2026-12-09, for 2027-01-18

    """
  expect_plan(farm, "--from 2026-W50 --weeks 1", stdout)
}

test "long waits come after the orders at risk, and before the other notes" with scenarios {
  farm = """
    [supplies]
    spawn | spawn | 1 kg | 42 days | Shop
    straw | substrate | 10 kg | 14 days | Mill
    king spawn | spawn | 1 kg | 3 days | Lab
    enoki spawn | spawn | 1 kg | 1 day | Lab
    [crops]
    oyster | spawn | 250 g | straw | 2.5 kg
    enoki | enoki spawn | 250 g | straw | 2.5 kg
    king | king spawn | 250 g | straw | 2.5 kg
    [flushes]
    oyster | 22 days | 1000 g
    oyster | 29 days | 800 g
    oyster | 43 days | 200 g
    enoki | 21 days | 1 kg
    king | 21 days | 1 kg
    [stock]
    spawn | 3 bags | expires 2027-01-25
    spawn | 1 bag | expires 2027-02-07
    straw | 2 bags
    [orders]
    Chez Anna | oyster | 3 kg | 2027-W09
    Harbor Grill | oyster | 1 kg | 2027-W06
    Juniper Room | oyster | 4 kg | 2027-W07
    Bob | enoki | 4 kg | 2027-W18
    Bob | king | 4 kg | 2027-W18
    Bob | king | 4 kg | 2027-W28
    Bob | oyster | 1 kg | 2026-W53
    Bob | king | 1 kg | 2027-W01
    [closed]
    Lab | 2027-W10 to 2027-W14
    Lab | 2027-W20 to 2027-W24

    """
  stdout = """
    Buying plan from 2027-W02, Monday 2027-01-11

    Every order is covered (6 orders).
    Notes
      At risk: 2027-W09, Chez Anna, oyster. A new plan next Monday would send 0.8 kg, not 3 kg.
      Long wait: king spawn arrives 2027-03-04, for 2027-04-12 (39 days). Check that it will last.
      Long wait: enoki spawn arrives 2027-03-02, for 2027-04-12 (41 days). Check that it will last.
      Orders for weeks before 2027-01-11 are left out (lines 27, 28).
      Unused at expiry on 2027-01-25: 1 bag of spawn (line 17).

    === 2027-W02, Monday 2027-01-11 ===
    Nothing to do.

    """
  expect_plan(farm, "--from 2027-W02 --weeks 1", stdout)
}
