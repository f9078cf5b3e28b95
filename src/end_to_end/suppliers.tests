// The ways that a supplier's name can be typed, or mistyped.
import server/scenarios
import ./command { expect_mistake, expect_plan }
import ./farms { oyster_farm }

test "a closed supplier is closed under each spelling, and printed as it's typed" with scenarios {
  farm = oyster_farm(
    spawn: "1 kg | 10 days | Miller's Feed",
    straw: "10 kg | 2 days | Miller’s Feed",
    straw_per_block: "1 kg",
  ) + """
    [orders]
    Anna | oyster | 4 kg | 2027-W05
    [closed]
    Miller's Feed | 2027-W01
    miller‘s \u{a0}feed | 2026-W53

    """
  stdout = """
    Buying plan from 2026-W51, Monday 2026-12-14

    Every order is covered (1 order).

    === 2026-W51, Monday 2026-12-14 ===
    Nothing to do.

    === 2026-W52, Monday 2026-12-21 ===
    Buy
      1 bag  spawn (1 kg)   from Miller's Feed  arrives 2026-12-31, for 2027-01-11
      1 bag  straw (10 kg)  from Miller’s Feed  arrives 2026-12-23, for 2027-01-11

    === 2026-W53, Monday 2026-12-28 ===
    Nothing to do.

    === 2027-W01, Monday 2027-01-04 ===
    Nothing to do.

    """
  expect_plan(farm, "--from 2026-W51 --weeks 4", stdout)
}

test "a missing | before keeps gives no plan" with scenarios {
  supplier = each("Lab keeps 60 days", "keeps 60 days")
  farm = oyster_farm(straw: "10 kg | 2 days | {supplier}", straw_per_block: "1 kg")
    + "[orders]\nAnna | oyster | 4 kg | 2027-W05\n[closed]\nLab | 2027-W01\n"
  message = "line 3: write the supplier, then | before keeps"
  expect_mistake(farm, "--from 2026-W51", message)
}
