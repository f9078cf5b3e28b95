// Tests the options, the exit codes and damaged files. end_to_end/ has whole plans, by subject.
import server/scenarios { run_command }
import ./end_to_end/command { expect_mistake, refusal, with_farm }
import ./helpers { date, print_sheets, recipes, week }
import ./iso_weeks

const sample: Str = embed "../sample-farm.txt"

test "the plan starts on the coming Monday, which may be today" {
  expect week_of_coming_monday(date("2026-12-22")) == week("2026-W53")
  expect week_of_coming_monday(date("2026-12-28")) == week("2026-W53")
  expect week_of_coming_monday(date(each("2026-12-29", "2027-01-03"))) == week("2027-W01")
  expect week_of_coming_monday(date("2025-12-29")) == week("2026-W01")
}

test "a plan with short orders is still a plan" with scenarios {
  with_farm(sample, () => {
    result = run_command("farm --from 2026-W51 --weeks 3")
    expect result.exit_code == 0 and result.stdout.contains("SHORT: ")
    expect result.stdout.lines().filter(line => line.starts_with("===")) == [
      "=== 2026-W51, Monday 2026-12-14 ===",
      "=== 2026-W52, Monday 2026-12-21 ===",
      "=== 2026-W53, Monday 2026-12-28 ===",
    ]
  })
}

test "each failure has its message and exit code" with scenarios {
  no_week = "there's no 2027-W53, since 2027 has only 52 weeks"
  bad = recipes + "[orders]\nAnna | oyster | 1 kg | 2027-W53"
  expect_mistake(bad, "--from 2027-W01", "line 13: {no_week}")
  with_farm(sample, () => {
    expect run_command("farm --from 2027-W53") == refusal(2, no_week)
    expect run_command("missing") == refusal(2, `"missing": no such file or folder`)
    expect run_command("farm --weeks 0").exit_code == 2
    expect run_command("farm --from soon").stderr.contains("must be a week")
  })
}

test "wrong dates from Python give no plan at all" with scenarios {
  with_farm(sample, () => {
    iso_weeks.IsoWeeks.mondays.answer_next([date("2025-12-29"), date("2026-01-12")])
    expect run_command("farm --from 2026-W51") == refusal(
      3,
      "Python's dates are wrong, so there's no plan: "
        + "2026-W02 doesn't begin seven days after the week before it",
    )
  })
}

fn sample_with_opened_bags() -> Text {
  opened = "[stock]\nchopped straw | 7 kg | opened 2026-12-07 | expires 2027-01-20\n"
  sample.replace("Feed\n", "Feed | keeps 60 days\n").replace("[stock]\n", opened)
}

// Changes one byte of the sample, or cuts it off there.
test "a damaged file is planned or refused, and never crashes" (position: u16, byte: u8?) {
  whole = if each(false, true) { sample_with_opened_bags() } else { Text(sample) }
  var bytes = copy whole.bytes
  bytes.extend(
    each("", "[closed]\nNorthwoods Spawn | 2026-W52 to 2027-W01\nMiller's Feed | 2026-W51\n")
  )
  index = Int(position) % bytes.size
  if byte is some(new) { bytes[index] = new } else { bytes.truncate(index) }
  text = print_sheets(bytes.utf8_lossy(), week("2026-W51"), 9) catch Mistake(_) { return }
  expect text.starts_with("Buying plan from 2026-W51")
}
