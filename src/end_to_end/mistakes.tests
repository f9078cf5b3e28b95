// Files and options that give no plan, and which mistake is reported if there are several.
import server/scenarios { run_command }
import ./command { expect_mistake, refusal, with_farm }
import ./farms { oyster_farm }

const plain_farm = oyster_farm(straw: "10 kg | 9 days | Mill")
const keeping_farm = oyster_farm(straw: "10 kg | 9 days | Mill | keeps 60 days")
const no_week_53 = "there's no 2027-W53, since 2027 has only 52 weeks"

test "a weight in stock needs the day that its bag was opened" with scenarios {
  farm = keeping_farm + "[stock]\nstraw | 4 kg | expires 2027-03-01\n"
  message = "line 9: a weight is for an opened bag, which needs its date, as in | opened 2027-01-04"
  expect_mistake(farm, "--from 2027-W02", message)
}

test "an order can run through week 53 only in a year that has one" with scenarios {
  farm = plain_farm + """
    [orders]
    Anna | oyster | 4 kg | 2026-W53 to 2027-W52
    Bob | oyster | 4 kg | 2027-W50 to 2027-W53

    """
  expect_mistake(farm, "--from 2026-W50", "line 10: {no_week_53}")
}

test "a first week that doesn't exist is a wrong option" with scenarios {
  with_farm(plain_farm + "[orders]\nAnna | oyster | 4 kg | 2028-W05\n", () => {
    expect run_command("farm --from 2027-W53") == refusal(2, no_week_53)
  })
}

test "the first week is checked, then late batches, late bags and the orders' weeks"
    with scenarios {
  farm = keeping_farm + """
    [stock]
    straw | 4 kg | opened 2027-01-18
    [orders]
    Anna | oyster | 4 kg | 2027-W53
    [growing]
    oyster | 4 blocks | 2027-01-17
    oyster | 4 blocks | 2027-01-18

    """
  with_farm(farm, () => {
    expect run_command("farm --from 2027-W53") == refusal(2, no_week_53)
  })

  expect_mistake(farm, "--from 2027-W02", "line 14: a growing batch can't start after 2027-W02")
  expect_mistake(
    farm.replace("blocks | 2027-01-18", "blocks | 2027-01-11"),
    "--from 2027-W02",
    "line 9: a bag in stock can't have been opened after 2027-W02",
  )
  expect_mistake(farm, "--from 2027-W03", "line 11: {no_week_53}")
}

test "a flush past 9999 is reported after a late bag, and before an order's week" with scenarios {
  farm = keeping_farm.replace("21 days", "364 days") + """
    [orders]
    Anna | oyster | 4 kg | 9997-W53
    [growing]
    oyster | 4 blocks | 9999-01-02

    """
  expect_mistake(
    farm + "[stock]\nstraw | 4 kg | opened 9999-01-04",
    "--from 9998-W53",
    "line 13: a bag in stock can't have been opened after 9998-W53",
  )
  with_farm(farm, () => {
    expect run_command("farm --from 9998-W53")
      == refusal(2, "the plan would come too close to the calendar's end, in the year 9999")
  })
}
