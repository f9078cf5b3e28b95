// These tests run the real main on a simulated machine.
import server/scenarios { CommandResult, run_command }
import ./helpers { date, recipes, week }
import ./iso_weeks

const sample: [u8] = embed "../sample-farm.txt"

fn with_tool(scene: fn()) {
  bad = recipes + "[orders]\nAnna | oyster | 1 kg | 2027-W53"
  scenarios.run(main, autostart: false, files: [("farm", sample), ("bad", bad.bytes)], scene)
}

test "the plan starts on the coming Monday, which may be today" {
  expect week_of_coming_monday(date("2026-12-22")) == week("2026-W53")
  expect week_of_coming_monday(date("2026-12-28")) == week("2026-W53")
  expect week_of_coming_monday(date(each("2026-12-29", "2027-01-03"))) == week("2027-W01")
  expect week_of_coming_monday(date("2025-12-29")) == week("2026-W01")
}

test "a plan with short orders is still a plan" with scenarios {
  with_tool(() => {
    result = run_command("farm --from 2026-W51 --weeks 3")
    expect result.exit_code == 0 and result.stdout.contains("SHORT: ")
    expect result.stdout.lines().filter(line => line.starts_with("===")) == [
      "=== 2026-W51, Monday 2026-12-14 ===",
      "=== 2026-W52, Monday 2026-12-21 ===",
      "=== 2026-W53, Monday 2026-12-28 ===",
    ]
  })
}

test "each failure has its message and exit code" with scenarios {
  no_week = "there's no 2027-W53, since 2027 has only 52 weeks\n"
  with_tool(() => {
    expect run_command("bad --from 2027-W01")
      == CommandResult { exit_code: 1, stderr: "mushplan: line 13: {no_week}" }
    expect run_command("farm --from 2027-W53")
      == CommandResult { exit_code: 2, stderr: "mushplan: {no_week}" }
    expect run_command("missing")
      == CommandResult { exit_code: 2, stderr: "mushplan: \"missing\": no such file or folder\n" }
    expect run_command("farm --weeks 0").exit_code == 2
    expect run_command("farm --from soon").stderr.contains("must be a week")
  })
}

test "wrong dates from Python give no plan at all" with scenarios {
  with_tool(() => {
    iso_weeks.IsoWeeks.mondays.answer_next([date("2025-12-29"), date("2026-01-12")])
    expect run_command("farm --from 2026-W51") == CommandResult {
      exit_code: 3,
      stderr: "mushplan: Python's dates are wrong, so there's no plan: "
        + "2026-W02 doesn't begin seven days after the week before it\n",
    }
  })
}

fn sample_with_opened_bags() -> List<u8> {
  opened = "[stock]\nchopped straw | 7 kg | opened 2026-12-07 | expires 2027-01-20\n"
  sample.replace("Feed\n", "Feed | keeps 60 days\n").replace("[stock]\n", opened)
}

// Changes one byte of the sample, or cuts it off there.
test "a damaged file is planned or refused, and never crashes" (position: u16, byte: u8?) {
  var bytes = if each(false, true) { sample_with_opened_bags() } else { copy sample }
  bytes.extend(
    each("", "[closed]\nNorthwoods Spawn | 2026-W52 to 2027-W01\nMiller's Feed | 2026-W51\n")
  )
  index = Int(position) % bytes.size
  if byte is some(new) { bytes[index] = new } else { bytes.truncate(index) }
  farm = farm_file.parse(bytes.utf8_lossy()) catch _ { return }
  wanted = demand.starting_in(farm, week("2026-W51")) catch Mistake(_) { return }
  text = sheet.render(farm, wanted, plan.make(farm, wanted.today, wanted.orders), 9)
  expect text.starts_with("Buying plan from 2026-W51")
}

fn expect_result(farm: Str, options: Str, expected: CommandResult) {
  scenarios.run(main, autostart: false, files: [("farm", farm.bytes)], () => {
    expect run_command("farm {options}") == expected
  })
}

fn expect_first_sheet(farm: Str, from: Str, stdout: Str) {
  expect_result(farm, "--from {from} --weeks 1", CommandResult { stdout })
}

const expiring_spawn = """
  [supplies]
  spawn | spawn | 1 kg | 42 days | Shop
  straw | substrate | 10 kg | 14 days | Mill
  [crops]
  oyster | spawn | 250 g | straw | 2.5 kg
  [flushes]
  oyster | 22 days | 1000 g
  oyster | 29 days | 800 g
  oyster | 43 days | 200 g
  [stock]
  spawn | 3 bags | expires 2027-01-25
  spawn | 1 bag | expires 2027-02-07
  straw | 2 bags
  [orders]
  Chez Anna | oyster | 3 kg | 2027-W09
  Harbor Grill | oyster | 1 kg | 2027-W06
  Juniper Room | oyster | 4 kg | 2027-W07
  """

test "a covered order is marked at risk if it will be short next Monday" with scenarios {
  today = """
    Buying plan from 2027-W02, Monday 2027-01-11

    Every order is covered (3 orders).
    Notes
      At risk: 2027-W09, Chez Anna, oyster. A new plan next Monday would send 0.8 kg, not 3 kg.
      Unused at expiry on 2027-01-25: 1 bag of spawn (line 11).

    === 2027-W02, Monday 2027-01-11 ===
    Nothing to do.

    """
  next_monday = """
    Buying plan from 2027-W03, Monday 2027-01-18

    SHORT: 1 of 3 orders, by 2.2 kg in all
      2027-W09  Chez Anna  oyster  2.2 kg short of 3 kg  can't get enough spawn in time
    Notes
      Unused at expiry on 2027-01-25: 2 bags of spawn (line 11).

    === 2027-W03, Monday 2027-01-18 ===
    Inoculate
      oyster   4 blocks  first flush 2027-02-09
        spawn  1 kg      1 bag from stock (line 11)
        straw  10 kg     1 bag from stock (line 13)

    """
  (from, sheet_text) = each(("2027-W02", today), ("2027-W03", next_monday))
  expect_first_sheet(expiring_spawn, from, sheet_text)
}

test "every order at risk has its own line, even if some are alike" with scenarios {
  row = "Chez Anna | oyster | 3 kg | 2027-W09\n"
  farm = expiring_spawn.replace(row, row.replace("3 kg", "0.5 kg").repeat(6))
  note = "  At risk: 2027-W09, Chez Anna, oyster. A new plan next Monday would send"
  expected = """
    Buying plan from 2027-W02, Monday 2027-01-11

    Every order is covered (8 orders).
    Notes
    {note} 0.3 kg, not 0.5 kg.
    {note} 0 kg, not 0.5 kg.
    {note} 0 kg, not 0.5 kg.
    {note} 0 kg, not 0.5 kg.
    {note} 0 kg, not 0.5 kg.
      Unused at expiry on 2027-01-25: 1 bag of spawn (line 11).

    === 2027-W02, Monday 2027-01-11 ===
    Nothing to do.

    """
  expect_first_sheet(farm, "2027-W02", expected)
}

test "an order that's partly short can be at risk, and its note comes first" with scenarios {
  farm = """
    [supplies]
    spawn | spawn | 1 kg | 35 days | Shop
    straw | substrate | 10 kg | 0 days | Mill
    [crops]
    oyster | spawn | 250 g | straw | 2.5 kg
    [flushes]
    oyster | 14 days | 600 g
    oyster | 28 days | 250 g
    oyster | 42 days | 200 g
    [stock]
    spawn | 3 bags | expires 2027-02-01
    spawn | 4 bags | expires 2027-01-17
    straw | 5 bags
    [orders]
    Chez Anna | oyster | 2 kg | 2027-W09
    Harbor Grill | oyster | 4 kg | 2027-W06
    Juniper Room | oyster | 7 kg | 2027-W07
    The Copper Pot | oyster | 7 kg | 2027-W08
    Harbor Grill | oyster | 1 kg | 2027-W01
    """
  expected = """
    Buying plan from 2027-W02, Monday 2027-01-11

    SHORT: 2 of 4 orders, by 7.8 kg in all
      2027-W07  Juniper Room    oyster  6 kg short of 7 kg    can't get enough spawn in time
      2027-W08  The Copper Pot  oyster  1.8 kg short of 7 kg  can't get enough spawn in time
    Notes
      At risk: 2027-W08, The Copper Pot, oyster. A new plan next Monday would send 3.2 kg, not 5.2 kg.
      Orders for weeks before 2027-01-11 are left out (line 19).

    === 2027-W02, Monday 2027-01-11 ===
    Buy
      1 bag  spawn (1 kg)  from Shop  arrives 2027-02-15, for 2027-02-15
    Inoculate
      oyster   16 blocks  first flush 2027-01-25
        spawn  4 kg       4 bags from stock (line 12)
        straw  40 kg      4 bags from stock (line 13)

    """
  expect_first_sheet(farm, "2027-W02", expected)
}

test "a week's orders at risk are in the file's order, and one may get nothing" with scenarios {
  farm = """
    [supplies]
    spawn | spawn | 1 kg | 35 days | Shop
    straw | substrate | 10 kg | 7 days | Mill
    [crops]
    oyster | spawn | 250 g | straw | 2.5 kg
    [flushes]
    oyster | 14 days | 600 g
    oyster | 28 days | 500 g
    oyster | 42 days | 200 g
    [stock]
    spawn | 3 bags | expires 2027-02-18
    spawn | 1 bag | expires 2027-02-18
    spawn | 4 bags | expires 2027-01-12
    straw | 3 bags
    [orders]
    Chez Anna | oyster | 5 kg | 2027-W06
    Harbor Grill | oyster | 6 kg | 2027-W08
    Juniper Room | oyster | 4 kg | 2027-W08
    The Copper Pot | oyster | 5 kg | 2027-W07
    """
  expected = """
    Buying plan from 2027-W02, Monday 2027-01-11

    SHORT: 2 of 4 orders, by 4.2 kg in all
      2027-W07  The Copper Pot  oyster  2.6 kg short of 5 kg  can't get enough spawn in time
      2027-W08  Juniper Room    oyster  1.6 kg short of 4 kg  can't get enough spawn in time
    Notes
      At risk: 2027-W08, Harbor Grill, oyster. A new plan next Monday would send 4.8 kg, not 6 kg.
      At risk: 2027-W08, Juniper Room, oyster. A new plan next Monday would send 0 kg, not 2.4 kg.
      Unused at expiry on 2027-01-12: 1 bag of spawn (line 13).

    === 2027-W02, Monday 2027-01-11 ===
    Inoculate
      oyster   12 blocks  first flush 2027-01-25
        spawn  3 kg       3 bags from stock (line 13)
        straw  30 kg      3 bags from stock (line 14)

    """
  expect_first_sheet(farm, "2027-W02", expected)
}

test "an order that would get as much or more next Monday isn't at risk" with scenarios {
  farm = """
    [supplies]
    spawn | spawn | 1 kg | 42 days | Shop
    straw | substrate | 10 kg | 0 days | Mill
    [crops]
    oyster | spawn | 250 g | straw | 2.5 kg
    [flushes]
    oyster | 14 days | 500 g
    oyster | 21 days | 250 g
    oyster | 42 days | 200 g
    [stock]
    spawn | 2 bags | expires 2027-02-17
    spawn | 3 bags | expires 2027-01-21
    straw | 7 bags
    [orders]
    Chez Anna | oyster | 3 kg | 2027-W10
    Harbor Grill | oyster | 3 kg | 2027-W08
    Juniper Room | oyster | 7 kg | 2027-W07
    The Copper Pot | oyster | 2 kg | 2027-W05
    """
  expected = """
    Buying plan from 2027-W02, Monday 2027-01-11

    SHORT: 1 of 4 orders, by 3 kg in all
      2027-W07  Juniper Room  oyster  3 kg short of 7 kg  can't get enough spawn in time

    === 2027-W02, Monday 2027-01-11 ===
    Buy
      2 bags  spawn (1 kg)  from Shop  arrives 2027-02-22, for 2027-02-22
    Inoculate
      oyster   5 blocks  first flush 2027-01-25
        spawn  1.25 kg   2 bags from stock (line 12)
        straw  12.5 kg   2 bags from stock (line 13)

    """
  expect_first_sheet(farm, "2027-W02", expected)
}

test "an order whose name begins with # is refused, and doesn't vanish" with scenarios {
  farm = """
    [supplies]
    spawn | spawn | 1 kg | 7 days | Shop
    straw | substrate | 10 kg | 0 days | Mill
    [crops]
    oyster | spawn | 250 g | straw | 2.5 kg
    [flushes]
    oyster | 22 days | 1 kg
    [orders]
    Chez Anna | oyster | 3 kg | 2027-W06
    #1 Wok | oyster | 4 kg | 2027-W06
    """
  stderr = "mushplan: line 10: put a space after # for a comment, or begin the name without #\n"
  expect_result(farm, "--from 2027-W02", CommandResult { exit_code: 1, stderr })
}

test "other comments are skipped, and a # may come later in a name" with scenarios {
  farm = """
    [supplies]
    spawn | spawn | 1 kg | 7 days | Shop
    straw | substrate | 10 kg | 0 days | Mill
    [crops]
    oyster | spawn | 250 g | straw | 2.5 kg
    [flushes]
    #oyster | 36 days | 350 g
    oyster | 22 days | 1 kg
    [orders]
    Chez Anna | oyster | 3 kg | 2027-W06
    # Harbor Grill | oyster | 9 kg | 2027-W06
    #ask about March
    Wok #1 | oyster | 4 kg | 2027-W06
    """
  stdout = """
    Buying plan from 2027-W02, Monday 2027-01-11

    Every order is covered (2 orders).

    === 2027-W02, Monday 2027-01-11 ===
    Buy
      2 bags  spawn (1 kg)  from Shop  arrives 2027-01-18, for 2027-01-18

    === 2027-W03, Monday 2027-01-18 ===
    Buy
      2 bags  straw (10 kg)  from Mill  arrives 2027-01-18, for 2027-01-18
    Inoculate
      oyster   7 blocks  first flush 2027-02-09
        spawn  1.75 kg   2 bags bought 2027-01-11
        straw  17.5 kg   2 bags bought 2027-01-18

    === 2027-W04, Monday 2027-01-25 ===
    Nothing to do.

    === 2027-W05, Monday 2027-02-01 ===
    Nothing to do.

    === 2027-W06, Monday 2027-02-08 ===
    Pick
      Tue 2027-02-09  oyster  7 kg  flush 1 of 7 blocks from 2027-01-18
    Deliver
      Chez Anna  oyster  3 kg  covered
      Wok #1     oyster  4 kg  covered

    """
  expect_result(farm, "--from 2027-W02", CommandResult { stdout })
}

test "two crops share the bags that keep, on one Monday and on later ones" with scenarios {
  farm = """
    [supplies]
    oyster spawn | spawn | 2.5 kg | 0 days | Northwoods | keeps 7 days
    enoki spawn | spawn | 1 kg | 0 days | Northwoods
    pellets | substrate | 18 kg | 0 days | Mill | keeps 60 days
    [crops]
    oyster | oyster spawn | 150 g | pellets | 1 kg
    enoki | enoki spawn | 100 g | pellets | 1 kg
    [flushes]
    oyster | 22 days | 1 kg
    enoki | 23 days | 500 g
    [orders]
    Chez Anna | oyster | 5 kg | 2027-W05 to 2027-W07
    Harbor Grill | enoki | 2 kg | 2027-W05 to 2027-W06
    """
  stdout = """
    Buying plan from 2027-W02, Monday 2027-01-11

    Every order is covered (5 orders).

    === 2027-W02, Monday 2027-01-11 ===
    Buy
      1 bag  oyster spawn (2.5 kg)  from Northwoods  arrives 2027-01-11, for 2027-01-11
      1 bag  enoki spawn (1 kg)     from Northwoods  arrives 2027-01-11, for 2027-01-11
      1 bag  pellets (18 kg)        from Mill        arrives 2027-01-11, for 2027-01-11
    Inoculate
      oyster          5 blocks  first flush 2027-02-02
        oyster spawn  0.75 kg   1 bag bought 2027-01-11
        pellets       5 kg      1 bag bought 2027-01-11
      enoki           4 blocks  first flush 2027-02-03
        enoki spawn   0.4 kg    1 bag bought 2027-01-11
        pellets       4 kg      4 kg from the bag opened 2027-01-11
    Left over
      oyster spawn  1.75 kg  opened 2027-01-11, good through 2027-01-18
      pellets       9 kg     opened 2027-01-11, good through 2027-03-12

    === 2027-W03, Monday 2027-01-18 ===
    Buy
      1 bag  enoki spawn (1 kg)  from Northwoods  arrives 2027-01-18, for 2027-01-18
    Inoculate
      oyster          5 blocks  first flush 2027-02-09
        oyster spawn  0.75 kg   0.75 kg from the bag opened 2027-01-11
        pellets       5 kg      5 kg from the bag opened 2027-01-11
      enoki           4 blocks  first flush 2027-02-10
        enoki spawn   0.4 kg    1 bag bought 2027-01-18
        pellets       4 kg      4 kg from the bag opened 2027-01-11
    Left over
      oyster spawn  1 kg  opened 2027-01-11, good through 2027-01-18

    === 2027-W04, Monday 2027-01-25 ===
    Buy
      1 bag  oyster spawn (2.5 kg)  from Northwoods  arrives 2027-01-25, for 2027-01-25
      1 bag  pellets (18 kg)        from Mill        arrives 2027-01-25, for 2027-01-25
    Inoculate
      oyster          5 blocks  first flush 2027-02-16
        oyster spawn  0.75 kg   1 bag bought 2027-01-25
        pellets       5 kg      1 bag bought 2027-01-25
    Left over
      oyster spawn  1.75 kg  opened 2027-01-25, good through 2027-02-01
      pellets       13 kg    opened 2027-01-25, good through 2027-03-26

    """
  expect_result(farm, "--from 2027-W02 --weeks 3", CommandResult { stdout })
}

test "a bag that won't last the week is shared on its day, and still listed as left over"
    with scenarios {
  farm = """
    [supplies]
    spawn | spawn | 1 kg | 0 days | Shop | keeps 0 days
    straw | substrate | 10 kg | 0 days | Mill | keeps 6 days
    [crops]
    grey | spawn | 250 g | straw | 2 kg
    pink | spawn | 250 g | straw | 2 kg
    [flushes]
    grey | 21 days | 1 kg
    pink | 21 days | 1 kg
    [orders]
    Chez Anna | pink | 1 kg | 2027-W05 to 2027-W06
    Chez Anna | grey | 3 kg | 2027-W05
    """
  stdout = """
    Buying plan from 2027-W02, Monday 2027-01-11

    Every order is covered (3 orders).

    === 2027-W02, Monday 2027-01-11 ===
    Buy
      1 bag  spawn (1 kg)   from Shop  arrives 2027-01-11, for 2027-01-11
      1 bag  straw (10 kg)  from Mill  arrives 2027-01-11, for 2027-01-11
    Inoculate
      grey     3 blocks  first flush 2027-02-01
        spawn  0.75 kg   1 bag bought 2027-01-11
        straw  6 kg      1 bag bought 2027-01-11
      pink     1 block   first flush 2027-02-01
        spawn  0.25 kg   0.25 kg from the bag opened 2027-01-11
        straw  2 kg      2 kg from the bag opened 2027-01-11
    Left over
      straw  2 kg  opened 2027-01-11, good through 2027-01-17

    === 2027-W03, Monday 2027-01-18 ===
    Buy
      1 bag  spawn (1 kg)   from Shop  arrives 2027-01-18, for 2027-01-18
      1 bag  straw (10 kg)  from Mill  arrives 2027-01-18, for 2027-01-18
    Inoculate
      pink     1 block  first flush 2027-02-08
        spawn  0.25 kg  1 bag bought 2027-01-18
        straw  2 kg     1 bag bought 2027-01-18
    Left over
      spawn  0.75 kg  opened 2027-01-18, good through 2027-01-18
      straw  8 kg     opened 2027-01-18, good through 2027-01-24

    """
  expect_result(farm, "--from 2027-W02 --weeks 2", CommandResult { stdout })
}

test "opened and sealed bags are used by their last good day" with scenarios {
  farm = """
    [supplies]
    spawn | spawn | 1 kg | 7 days | Shop | keeps 14 days
    straw | substrate | 10 kg | 7 days | Mill | keeps 90 days
    [crops]
    oyster | spawn | 250 g | straw | 1 kg
    [flushes]
    oyster | 22 days | 1 kg
    [stock]
    spawn | 1 bag | expires 2027-01-19
    spawn | 400 g | opened 2027-01-04 | expires 2027-03-01
    spawn | 1 bag | expires 2027-01-18
    spawn | 0.3 kg | expires 2027-03-01 | opened 2026-12-27
    straw | 2 kg | opened 2026-12-21
    straw | 1.5 kg | opened 2026-12-14
    straw | 10 kg | opened 2027-01-13
    straw | 1 bag
    [orders]
    Chez Anna | oyster | 3 kg | 2027-W05 to 2027-W07
    """
  stdout = """
    Buying plan from 2027-W02, Monday 2027-01-11

    Every order is covered (3 orders).
    Notes
      Unused at expiry on 2027-01-11: 0.3 kg of spawn (line 12).

    === 2027-W02, Monday 2027-01-11 ===
    Inoculate
      oyster   3 blocks  first flush 2027-02-02
        spawn  0.75 kg   1 bag from stock (line 11)
        straw  3 kg      1.5 kg from the bag opened 2026-12-14 (line 14), 1.5 kg from the bag opened 2026-12-21 (line 13)
    Left over
      spawn  0.25 kg  opened 2027-01-11, good through 2027-01-17
      straw  0.5 kg   opened 2026-12-21, good through 2027-03-21

    === 2027-W03, Monday 2027-01-18 ===
    Buy
      1 bag  spawn (1 kg)  from Shop  arrives 2027-01-25, for 2027-01-25
    Inoculate
      oyster   3 blocks  first flush 2027-02-09
        spawn  0.75 kg   0.4 kg from the bag opened 2027-01-04 (line 10), 1 bag from stock (line 9)
        straw  3 kg      0.5 kg from the bag opened 2026-12-21 (line 13), 2.5 kg from the bag opened 2027-01-13 (line 15)
    Left over
      spawn  0.65 kg  opened 2027-01-18, good through 2027-01-18
      straw  7.5 kg   opened 2027-01-13, good through 2027-04-13

    === 2027-W04, Monday 2027-01-25 ===
    Inoculate
      oyster   3 blocks  first flush 2027-02-16
        spawn  0.75 kg   1 bag bought 2027-01-18
        straw  3 kg      3 kg from the bag opened 2027-01-13 (line 15)
    Left over
      spawn  0.25 kg  opened 2027-01-25, good through 2027-02-08
      straw  4.5 kg   opened 2027-01-13, good through 2027-04-13

    """
  expect_result(farm, "--from 2027-W02 --weeks 3", CommandResult { stdout })
}

test "the rest of a bag saves orders from being short, for as long as it keeps" with scenarios {
  farm = """
    [supplies]
    spawn | spawn | 2.5 kg | 28 days | Shop | keeps 14 days
    straw | substrate | 12 kg | 0 days | Mill
    [crops]
    oyster | spawn | 250 g | straw | 1.5 kg
    [flushes]
    oyster | 22 days | 1 kg
    [stock]
    spawn | 1 bag | expires 2027-03-01
    [orders]
    Chez Anna | oyster | 3 kg | 2027-W05 to 2027-W08
    """
  stdout = """
    Buying plan from 2027-W02, Monday 2027-01-11

    SHORT: 1 of 4 orders, by 3 kg in all
      2027-W08  Chez Anna  oyster  3 kg short of 3 kg  can't get enough spawn in time

    === 2027-W02, Monday 2027-01-11 ===
    Buy
      1 bag  straw (12 kg)  from Mill  arrives 2027-01-11, for 2027-01-11
    Inoculate
      oyster   3 blocks  first flush 2027-02-02
        spawn  0.75 kg   1 bag from stock (line 9)
        straw  4.5 kg    1 bag bought 2027-01-11
    Left over
      spawn  1.75 kg  opened 2027-01-11, good through 2027-01-25

    === 2027-W03, Monday 2027-01-18 ===
    Buy
      1 bag  straw (12 kg)  from Mill  arrives 2027-01-18, for 2027-01-18
    Inoculate
      oyster   3 blocks  first flush 2027-02-09
        spawn  0.75 kg   0.75 kg from the bag opened 2027-01-11
        straw  4.5 kg    1 bag bought 2027-01-18
    Left over
      spawn  1 kg  opened 2027-01-11, good through 2027-01-25

    === 2027-W04, Monday 2027-01-25 ===
    Buy
      1 bag  straw (12 kg)  from Mill  arrives 2027-01-25, for 2027-01-25
    Inoculate
      oyster   3 blocks  first flush 2027-02-16
        spawn  0.75 kg   0.75 kg from the bag opened 2027-01-11
        straw  4.5 kg    1 bag bought 2027-01-25
    Left over
      spawn  0.25 kg  opened 2027-01-11, good through 2027-01-25

    """
  expect_result(farm, "--from 2027-W02 --weeks 3", CommandResult { stdout })
}

test "next Monday's plan has what today's batches leave in their bags" with scenarios {
  farm = """
    [supplies]
    spawn | spawn | 1 kg | 42 days | Shop | keeps 7 days
    straw | substrate | 10 kg | 0 days | Mill | keeps 7 days
    [crops]
    oyster | spawn | 250 g | straw | 2.5 kg
    [flushes]
    oyster | 22 days | 600 g
    oyster | 36 days | 400 g
    oyster | 50 days | 200 g
    [stock]
    spawn | 2 bags | expires 2027-02-19
    spawn | 3 bags | expires 2027-01-20
    straw | 2 bags
    [orders]
    Chez Anna | oyster | 1 kg | 2027-W07
    Harbor Grill | oyster | 4 kg | 2027-W09
    Juniper Room | oyster | 8 kg | 2027-W08
    """
  stdout = """
    Buying plan from 2027-W02, Monday 2027-01-11

    SHORT: 1 of 3 orders, by 3 kg in all
      2027-W09  Harbor Grill  oyster  3 kg short of 4 kg  can't get enough spawn in time
    Notes
      At risk: 2027-W09, Harbor Grill, oyster. A new plan next Monday would send 0.6 kg, not 1 kg.

    === 2027-W02, Monday 2027-01-11 ===
    Inoculate
      oyster   1 block  first flush 2027-02-02
        spawn  0.25 kg  1 bag from stock (line 12)
        straw  2.5 kg   1 bag from stock (line 13)
    Left over
      spawn  0.75 kg  opened 2027-01-11, good through 2027-01-18
      straw  7.5 kg   opened 2027-01-11, good through 2027-01-18

    === 2027-W03, Monday 2027-01-18 ===
    Buy
      1 bag  straw (10 kg)  from Mill  arrives 2027-01-18, for 2027-01-18
    Inoculate
      oyster   11 blocks  first flush 2027-02-09
        spawn  2.75 kg    0.75 kg from the bag opened 2027-01-11, 2 bags from stock (line 12)
        straw  27.5 kg    7.5 kg from the bag opened 2027-01-11, 1 bag from stock (line 13), 1 bag bought 2027-01-18

    """
  expect_result(farm, "--from 2027-W02 --weeks 2", CommandResult { stdout })
}

test "a mistake in an opened bag gives no plan" with scenarios {
  farm = """
    [supplies]
    spawn | spawn | 1 kg | 7 days | Shop
    straw | substrate | 10 kg | 7 days | Mill | keeps 90 days
    [crops]
    oyster | spawn | 250 g | straw | 1 kg
    [flushes]
    oyster | 22 days | 1 kg
    [orders]
    Chez Anna | oyster | 3 kg | 2027-W06
    [stock]

    """
  (stock, message) = each(
    (
      "spawn | 500 g | opened 2027-01-04 | expires 2027-03-01",
      "line 11: an opened bag needs its supply's row to end as in | keeps 60 days",
    ),
    (
      "straw | 10 kg | opened 2027-01-04\nstraw | 10.001 kg | opened 2027-01-04",
      "line 12: an opened bag can't weigh more than a full one, which is 10 kg",
    ),
    (
      "straw | 4 kg | opened 2027-01-17\nstraw | 4 kg | opened 2027-01-18",
      "line 12: a bag in stock can't have been opened after 2027-W02",
    ),
  )
  refusal = CommandResult { exit_code: 1, stderr: "mushplan: {message}\n" }
  expect_result(farm + stock, "--from 2027-W02", refusal)
}

// The rows of [closed] begin at line 12.
const new_years_farm = """
  [supplies]
  spawn | spawn | 1 kg | 10 days | Northwoods Spawn
  straw | substrate | 10 kg | 2 days | Mill
  [crops]
  oyster | spawn | 250 g | straw | 2.5 kg
  [flushes]
  oyster | 22 days | 1 kg
  [orders]
  Chez Anna | oyster | 4 kg | 2027-W03 to 2027-W06
  Harbor Grill | oyster | 8 kg | 2027-W04
  [closed]

  """

test "purchases move ahead of a holiday, with a row for each inoculation day" with scenarios {
  farm = new_years_farm + "Northwoods Spawn | 2026-W52 to 2026-W53"
  stdout = """
    Buying plan from 2026-W50, Monday 2026-12-07

    Every order is covered (5 orders).

    === 2026-W50, Monday 2026-12-07 ===
    Nothing to do.

    === 2026-W51, Monday 2026-12-14 ===
    Buy
      1 bag   spawn (1 kg)  from Northwoods Spawn  arrives 2026-12-24, for 2026-12-28
      3 bags  spawn (1 kg)  from Northwoods Spawn  arrives 2026-12-24, for 2027-01-04
      1 bag   spawn (1 kg)  from Northwoods Spawn  arrives 2026-12-24, for 2027-01-11

    === 2026-W52, Monday 2026-12-21 ===
    Buy
      1 bag  straw (10 kg)  from Mill  arrives 2026-12-23, for 2026-12-28

    === 2026-W53, Monday 2026-12-28 ===
    Buy
      3 bags  straw (10 kg)  from Mill  arrives 2026-12-30, for 2027-01-04
    Inoculate
      oyster   4 blocks  first flush 2027-01-19
        spawn  1 kg      1 bag bought 2026-12-14
        straw  10 kg     1 bag bought 2026-12-21

    === 2027-W01, Monday 2027-01-04 ===
    Buy
      1 bag  spawn (1 kg)   from Northwoods Spawn  arrives 2027-01-14, for 2027-01-18
      1 bag  straw (10 kg)  from Mill              arrives 2027-01-06, for 2027-01-11
    Inoculate
      oyster   12 blocks  first flush 2027-01-26
        spawn  3 kg       3 bags bought 2026-12-14
        straw  30 kg      3 bags bought 2026-12-28

    """
  expect_result(farm, "--from 2026-W50 --weeks 5", CommandResult { stdout })
}

test "a purchase moves back into week 53, and other suppliers' stay where they are" with scenarios {
  farm = new_years_farm + "Mill | 2027-W01"
  stdout = """
    Buying plan from 2026-W51, Monday 2026-12-14

    Every order is covered (5 orders).

    === 2026-W51, Monday 2026-12-14 ===
    Buy
      1 bag  spawn (1 kg)  from Northwoods Spawn  arrives 2026-12-24, for 2026-12-28

    === 2026-W52, Monday 2026-12-21 ===
    Buy
      3 bags  spawn (1 kg)   from Northwoods Spawn  arrives 2026-12-31, for 2027-01-04
      1 bag   straw (10 kg)  from Mill              arrives 2026-12-23, for 2026-12-28

    === 2026-W53, Monday 2026-12-28 ===
    Buy
      1 bag   spawn (1 kg)   from Northwoods Spawn  arrives 2027-01-07, for 2027-01-11
      3 bags  straw (10 kg)  from Mill              arrives 2026-12-30, for 2027-01-04
      1 bag   straw (10 kg)  from Mill              arrives 2026-12-30, for 2027-01-11
    Inoculate
      oyster   4 blocks  first flush 2027-01-19
        spawn  1 kg      1 bag bought 2026-12-14
        straw  10 kg     1 bag bought 2026-12-21

    === 2027-W01, Monday 2027-01-04 ===
    Buy
      1 bag  spawn (1 kg)  from Northwoods Spawn  arrives 2027-01-14, for 2027-01-18
    Inoculate
      oyster   12 blocks  first flush 2027-01-26
        spawn  3 kg       3 bags bought 2026-12-21
        straw  30 kg      3 bags bought 2026-12-28

    === 2027-W02, Monday 2027-01-11 ===
    Buy
      1 bag  straw (10 kg)  from Mill  arrives 2027-01-13, for 2027-01-18
    Inoculate
      oyster   4 blocks  first flush 2027-02-02
        spawn  1 kg      1 bag bought 2026-12-28
        straw  10 kg     1 bag bought 2026-12-28

    """
  expect_result(farm, "--from 2026-W51 --weeks 5", CommandResult { stdout })
}

test "a supplier's rows may overlap, and cover all of its supplies" with scenarios {
  farm = """
    [closed]
    mill | 2027-W05 to 2027-W06
    MILL | 2027-W04 to 2027-W05
    Mill | 2027-W07
    [supplies]
    spawn | spawn | 1 kg | 14 days | Mill
    straw | substrate | 10 kg | 0 days | Mill
    [crops]
    oyster | spawn | 250 g | straw | 2.5 kg
    king | spawn | 250 g | straw | 2.5 kg
    [flushes]
    oyster | 21 days | 1 kg
    king | 28 days | 500 g
    [orders]
    Chez Anna | oyster | 8 kg | 2027-W10
    Chez Anna | king | 2 kg | 2027-W11

    """
  stdout = """
    Buying plan from 2027-W02, Monday 2027-01-11

    Every order is covered (2 orders).

    === 2027-W02, Monday 2027-01-11 ===
    Nothing to do.

    === 2027-W03, Monday 2027-01-18 ===
    Buy
      3 bags  spawn (1 kg)   from Mill  arrives 2027-02-01, for 2027-02-15
      3 bags  straw (10 kg)  from Mill  arrives 2027-01-18, for 2027-02-15

    === 2027-W04, Monday 2027-01-25 ===
    Nothing to do.

    === 2027-W05, Monday 2027-02-01 ===
    Nothing to do.

    === 2027-W06, Monday 2027-02-08 ===
    Nothing to do.

    === 2027-W07, Monday 2027-02-15 ===
    Inoculate
      oyster   8 blocks  first flush 2027-03-08
        spawn  2 kg      2 bags bought 2027-01-18
        straw  20 kg     2 bags bought 2027-01-18
      king     4 blocks  first flush 2027-03-15
        spawn  1 kg      1 bag bought 2027-01-18
        straw  10 kg     1 bag bought 2027-01-18

    """
  expect_result(farm, "--from 2027-W02 --weeks 6", CommandResult { stdout })
}

test "a bag that's bought ahead stays sealed until its batch's day" with scenarios {
  farm = """
    [supplies]
    spawn | spawn | 1 kg | 0 days | Shop | keeps 7 days
    straw | substrate | 10 kg | 0 days | Mill
    [crops]
    oyster | spawn | 250 g | straw | 2.5 kg
    [flushes]
    oyster | 28 days | 1 kg
    [stock]
    spawn | 1 bag | expires 2027-03-01
    [orders]
    Chez Anna | oyster | 6 kg | 2027-W08
    Chez Anna | oyster | 2 kg | 2027-W09
    [closed]
    Shop | 2027-W04 to 2027-W05

    """
  stdout = """
    Buying plan from 2027-W02, Monday 2027-01-11

    Every order is covered (2 orders).

    === 2027-W02, Monday 2027-01-11 ===
    Nothing to do.

    === 2027-W03, Monday 2027-01-18 ===
    Buy
      1 bag  spawn (1 kg)  from Shop  arrives 2027-01-18, for 2027-01-25

    === 2027-W04, Monday 2027-01-25 ===
    Buy
      2 bags  straw (10 kg)  from Mill  arrives 2027-01-25, for 2027-01-25
    Inoculate
      oyster   6 blocks  first flush 2027-02-22
        spawn  1.5 kg    1 bag from stock (line 9), 1 bag bought 2027-01-18
        straw  15 kg     2 bags bought 2027-01-25
    Left over
      spawn  0.5 kg  opened 2027-01-25, good through 2027-02-01

    === 2027-W05, Monday 2027-02-01 ===
    Buy
      1 bag  straw (10 kg)  from Mill  arrives 2027-02-01, for 2027-02-01
    Inoculate
      oyster   2 blocks  first flush 2027-03-01
        spawn  0.5 kg    0.5 kg from the bag opened 2027-01-25
        straw  5 kg      1 bag bought 2027-02-01

    """
  expect_result(farm, "--from 2027-W02 --weeks 4", CommandResult { stdout })
}

test "a purchase may move to the first sheet, and closed weeks add no note or sheet"
    with scenarios {
  farm = """
    [supplies]
    spawn | spawn | 1 kg | 7 days | Shop
    straw | substrate | 10 kg | 0 days | Mill
    [crops]
    oyster | spawn | 250 g | straw | 2.5 kg
    [flushes]
    oyster | 14 days | 1 kg
    [orders]
    Chez Anna | oyster | 4 kg | 2027-W05
    [closed]
    Shop | 2026-W52 to 2026-W53
    Shop | 2027-W03
    Mill | 2027-W51 to 2028-W01

    """
  stdout = """
    Buying plan from 2027-W02, Monday 2027-01-11

    Every order is covered (1 order).

    === 2027-W02, Monday 2027-01-11 ===
    Buy
      1 bag  spawn (1 kg)  from Shop  arrives 2027-01-18, for 2027-01-18

    === 2027-W03, Monday 2027-01-18 ===
    Buy
      1 bag  straw (10 kg)  from Mill  arrives 2027-01-18, for 2027-01-18
    Inoculate
      oyster   4 blocks  first flush 2027-02-01
        spawn  1 kg      1 bag bought 2027-01-11
        straw  10 kg     1 bag bought 2027-01-18

    === 2027-W04, Monday 2027-01-25 ===
    Nothing to do.

    === 2027-W05, Monday 2027-02-01 ===
    Pick
      Mon 2027-02-01  oyster  4 kg  flush 1 of 4 blocks from 2027-01-18
    Deliver
      Chez Anna  oyster  4 kg  covered

    """
  expect_result(farm, "--from 2027-W02", CommandResult { stdout })
}

test "a mistake in closed weeks gives no plan" with scenarios {
  (rows, message) = each(
    (
      "Northwood Spawn | 2026-W52",
      `line 12: "Northwood Spawn" isn't the supplier of anything under [supplies]`,
    ),
    (
      "Mill | 2026-W53\nMill | 2027-W52 to 2027-W53",
      "line 13: there's no 2027-W53, since 2027 has only 52 weeks",
    ),
    ("Mill | 2027-W01 to 2026-W52", "line 12: the closed weeks end before they begin"),
  )
  refusal = CommandResult { exit_code: 1, stderr: "mushplan: {message}\n" }
  expect_result(new_years_farm + rows, "--from 2026-W50", refusal)
}

test "once the holiday has begun, its batches have only the stock" with scenarios {
  farm = new_years_farm + """
    Northwoods Spawn | 2026-W52 to 2026-W53
    [stock]
    spawn | 2 bags | expires 2027-06-01
    """
  stdout = """
    Buying plan from 2026-W52, Monday 2026-12-21

    SHORT: 2 of 5 orders, by 12 kg in all
      2027-W04  Harbor Grill  oyster  8 kg short of 8 kg  can't get enough spawn in time
      2027-W05  Chez Anna     oyster  4 kg short of 4 kg  can't get enough spawn in time

    === 2026-W52, Monday 2026-12-21 ===
    Buy
      1 bag  straw (10 kg)  from Mill  arrives 2026-12-23, for 2026-12-28

    """
  expect_first_sheet(farm, "2026-W52", stdout)
}

// What a test adds begins at line 9, under [orders].
const oyster_farm = """
  [supplies]
  spawn | spawn | 1 kg | 10 days | Lab
  straw | substrate | 10 kg | 2 days | Mill
  [crops]
  oyster | spawn | 250 g | straw | 1 kg
  [flushes]
  oyster | 21 days | 1 kg
  [orders]

  """

test "a vertical tab or a form feed ends a comment, and counts as a line" with scenarios {
  farm = oyster_farm + """
    Anna | oyster | 4 kg | 2027-W05
    # new customer\u{b}Bob | oyster | 4 kg | 2027-W05
    # and another\u{c}Cleo | oyster | 2 kg | 2027-W05
    [stock]
    spawn | 1 bag | expires 2026-12-20

    """
  stdout = """
    Buying plan from 2026-W51, Monday 2026-12-14

    Every order is covered (3 orders).
    Notes
      Unused at expiry on 2026-12-20: 1 bag of spawn (line 15).

    === 2026-W51, Monday 2026-12-14 ===
    Nothing to do.

    === 2026-W52, Monday 2026-12-21 ===
    Nothing to do.

    === 2026-W53, Monday 2026-12-28 ===
    Buy
      3 bags  spawn (1 kg)  from Lab  arrives 2027-01-07, for 2027-01-11

    """
  expect_result(farm, "--from 2026-W51 --weeks 3", CommandResult { stdout })
}

test "spawn that's bought months ahead is noted once, with its longest wait" with scenarios {
  farm = oyster_farm + """
    Anna | oyster | 4 kg | 2027-W38 to 2027-W40
    Bob | oyster | 1 kg | 2026-W50
    [closed]
    Lab | 2026-W52 to 2027-W36

    """
  stdout = """
    Buying plan from 2026-W51, Monday 2026-12-14

    Every order is covered (3 orders).
    Notes
      Long wait: spawn arrives 2026-12-24, for 2027-09-13 (263 days). Check that it will last.
      Orders for weeks before 2026-12-14 are left out (line 10).

    === 2026-W51, Monday 2026-12-14 ===
    Buy
      1 bag  spawn (1 kg)  from Lab  arrives 2026-12-24, for 2027-08-30
      1 bag  spawn (1 kg)  from Lab  arrives 2026-12-24, for 2027-09-06
      1 bag  spawn (1 kg)  from Lab  arrives 2026-12-24, for 2027-09-13

    """
  expect_first_sheet(farm, "2026-W51", stdout)
}

test "a wait of 29 days is noted, but not one of 28, or one for substrate" with scenarios {
  farm = """
    [supplies]
    oyster spawn | spawn | 1 kg | 7 days | Lab
    king spawn | spawn | 1 kg | 6 days | Lab
    straw | substrate | 10 kg | 2 days | Mill
    [crops]
    oyster | oyster spawn | 250 g | straw | 1 kg
    king | king spawn | 250 g | straw | 1 kg
    [flushes]
    oyster | 21 days | 1 kg
    king | 21 days | 1 kg
    [orders]
    Anna | oyster | 4 kg | 2027-W06
    Anna | king | 4 kg | 2027-W06
    [closed]
    Lab | 2026-W52 to 2027-W02
    Mill | 2026-W51 to 2027-W02

    """
  stdout = """
    Buying plan from 2026-W50, Monday 2026-12-07

    Every order is covered (2 orders).
    Notes
      Long wait: king spawn arrives 2026-12-20, for 2027-01-18 (29 days). Check that it will last.

    === 2026-W50, Monday 2026-12-07 ===
    Buy
      2 bags  straw (10 kg)  from Mill  arrives 2026-12-09, for 2027-01-18

    """
  expect_first_sheet(farm, "2026-W50", stdout)
}

test "a closed supplier is closed under each spelling, and printed as it's typed" with scenarios {
  farm = oyster_farm.replace("Mill", "Miller’s Feed").replace("Lab", "Miller's Feed") + """
    Anna | oyster | 4 kg | 2027-W05
    [closed]
    Miller's Feed | 2027-W01
    miller‘s \u{a0}feed | 2026-W53

    """
  stdout = """
    Buying plan from 2026-W51, Monday 2026-12-14

    Every order is covered (1 order).

    === 2026-W51, Monday 2026-12-14 ===
    Nothing to do.

    === 2026-W52, Monday 2026-12-21 ===
    Buy
      1 bag  spawn (1 kg)   from Miller's Feed  arrives 2026-12-31, for 2027-01-11
      1 bag  straw (10 kg)  from Miller’s Feed  arrives 2026-12-23, for 2027-01-11

    === 2026-W53, Monday 2026-12-28 ===
    Nothing to do.

    === 2027-W01, Monday 2027-01-04 ===
    Nothing to do.

    """
  expect_result(farm, "--from 2026-W51 --weeks 4", CommandResult { stdout })
}

test "a missing | before keeps gives no plan" with scenarios {
  farm = oyster_farm.replace("Mill", each("Lab keeps 60 days", "keeps 60 days"))
    + "Anna | oyster | 4 kg | 2027-W05\n[closed]\nLab | 2027-W01\n"
  stderr = "mushplan: line 3: write the supplier, then | before keeps\n"
  expect_result(farm, "--from 2026-W51", CommandResult { exit_code: 1, stderr })
}

test "a mistyped row of [closed] that begins with # gives no plan" with scenarios {
  bad_name = "line 3: a supplier's name can't begin with #"
  bad_row = "line 11: put a space after # for a comment, or begin the name without #"
  (supplier, row, message) = each(
    ("#1 Feed", "#1 Feed 2027-W01", bad_name),
    ("No. 1 Feed", "#1 Feed | 2027-W01 |", bad_row),
    ("#1 Feed", "#1 Feed | 2027-W01 |", bad_row),
    ("#1 Feed", "#1 Feeds | 2027-W01", bad_row),
  )
  farm =
    oyster_farm.replace("Mill", supplier) + "Anna | oyster | 4 kg | 2027-W05\n[closed]\n{row}\n"
  refusal = CommandResult { exit_code: 1, stderr: "mushplan: {message}\n" }
  expect_result(farm, "--from 2026-W51", refusal)
}

test "[closed] may have comments, and a supplier's name may have Keeps or a later #"
    with scenarios {
  farm = oyster_farm.replace("Lab", "Finders Keeps Lab").replace("Mill", "Feed #1 | keeps 60 days")
  rows = """
    Anna | oyster | 4 kg | 2027-W05
    [closed]
    # Finders Keeps Lab | 2026-W53
    #ask about Easter
    Feed #1 | 2027-W01

    """
  stdout = """
    Buying plan from 2026-W51, Monday 2026-12-14

    Every order is covered (1 order).

    === 2026-W51, Monday 2026-12-14 ===
    Nothing to do.

    === 2026-W52, Monday 2026-12-21 ===
    Nothing to do.

    === 2026-W53, Monday 2026-12-28 ===
    Buy
      1 bag  spawn (1 kg)   from Finders Keeps Lab  arrives 2027-01-07, for 2027-01-11
      1 bag  straw (10 kg)  from Feed #1            arrives 2026-12-30, for 2027-01-11

    === 2027-W01, Monday 2027-01-04 ===
    Nothing to do.

    """
  expect_result(farm + rows, "--from 2026-W51 --weeks 4", CommandResult { stdout })
}
