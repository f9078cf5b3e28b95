// Plans that live on what the farm already has: its sealed bags and its growing batches.
import server/scenarios
import ./command { expect_plan }
import ./farms { oyster_farm }

test "a growing batch serves week 53, and one of no blocks is never picked" with scenarios {
  farm = oyster_farm(straw: "10 kg | 9 days | Mill", flushes: ["21 days | 1 kg", "35 days | 500 g"])
    + """
      [growing]
      oyster | 4 blocks | 2026-12-13
      oyster | 0 blocks | 2026-12-07
      [stock]
      spawn | 1 bag | expires 2027-03-01
      straw | 1 bag
      [orders]
      Anna | oyster | 3 kg | 2026-W52 to 2026-W53
      Bob | oyster | 5 kg | 2027-W02

      """
  stdout = """
    Buying plan from 2026-W52, Monday 2026-12-21

    SHORT: 1 of 3 orders, by 3 kg in all
      2026-W52  Anna  oyster  3 kg short of 3 kg  too late to grow before 2027-01-11

    === 2026-W52, Monday 2026-12-21 ===
    Inoculate
      oyster   3 blocks  first flush 2027-01-11
        spawn  0.75 kg   1 bag from stock (line 13)
        straw  7.5 kg    1 bag from stock (line 14)
    Deliver
      Anna  oyster  3 kg  SHORT by 3 kg, send 0 kg

    === 2026-W53, Monday 2026-12-28 ===
    Pick
      Sun 2027-01-03  oyster  4 kg  flush 1 of 4 blocks from 2026-12-13
    Deliver
      Anna  oyster  3 kg  covered
    Spare
      oyster  1 kg

    === 2027-W01, Monday 2027-01-04 ===
    Nothing to do.

    === 2027-W02, Monday 2027-01-11 ===
    Pick
      Mon 2027-01-11  oyster  3 kg  flush 1 of 3 blocks from 2026-12-21
      Sun 2027-01-17  oyster  2 kg  flush 2 of 4 blocks from 2026-12-13
    Deliver
      Bob  oyster  5 kg  covered

    === 2027-W03, Monday 2027-01-18 ===
    Nothing to do.

    === 2027-W04, Monday 2027-01-25 ===
    Pick
      Mon 2027-01-25  oyster  1.5 kg  flush 2 of 3 blocks from 2026-12-21
    Spare
      oyster  1.5 kg

    """
  expect_plan(farm, "--from 2026-W52", stdout)
}

test "a sealed bag counts from the day that it arrives, and not on its expiry date" with scenarios {
  farm = oyster_farm(straw: "10 kg | 9 days | Mill") + """
    [stock]
    spawn | 1 bag | expires 2027-03-01 | arrives 2027-01-11
    spawn | 1 bag | expires 2027-03-01 | arrives 2027-01-19
    straw | 1 bag | arrives 2027-01-11
    straw | 1 bag | expires 2027-01-11
    [orders]
    Anna | oyster | 5 kg | 2027-W05
    Bob | oyster | 2 kg | 2027-W06
    Cleo | oyster | 4 kg | 2027-W07

    """
  stdout = """
    Buying plan from 2027-W02, Monday 2027-01-11

    SHORT: 2 of 3 orders, by 3 kg in all
      2027-W05  Anna  oyster  1 kg short of 5 kg  can't get enough spawn or straw in time
      2027-W06  Bob   oyster  2 kg short of 2 kg  can't get enough spawn or straw in time
    Notes
      Unused at expiry on 2027-01-11: 1 bag of straw (line 12).

    === 2027-W02, Monday 2027-01-11 ===
    Buy
      1 bag  straw (10 kg)  from Mill  arrives 2027-01-20, for 2027-01-25
    Inoculate
      oyster   4 blocks  first flush 2027-02-01
        spawn  1 kg      1 bag from stock (line 9)
        straw  10 kg     1 bag from stock (line 11)

    === 2027-W03, Monday 2027-01-18 ===
    Nothing to do.

    === 2027-W04, Monday 2027-01-25 ===
    Inoculate
      oyster   4 blocks  first flush 2027-02-15
        spawn  1 kg      1 bag from stock (line 10)
        straw  10 kg     1 bag bought 2027-01-11

    """
  expect_plan(farm, "--from 2027-W02 --weeks 3", stdout)
}
