// Tests the options, the exit codes and damaged files. end_to_end/ has whole plans, by subject.
import server/scenarios { run_command }
import ./end_to_end/command { expect_mistake, refusal, with_farm }
import ./helpers { date, print_sheets, recipes, week }
import ./iso_weeks

const sample: Str = embed "../sample-farm.txt"

test "the plan starts on the coming Monday, which may be today" {
  expect week_of_coming_monday(date("2026-12-22")) == week("2026-W53")
  expect week_of_coming_monday(date("2026-12-28")) == week("2026-W53")
  expect week_of_coming_monday(date(each("2026-12-29", "2027-01-03"))) == week("2027-W01")
  expect week_of_coming_monday(date("2025-12-29")) == week("2026-W01")
}

test "a plan with short orders is still a plan" with scenarios {
  with_farm(sample, () => {
    result = run_command("farm --from 2026-W51 --weeks 3")
    expect result.exit_code == 0 and result.stdout.contains("SHORT: ")
    expect result.stdout.lines().filter(line => line.starts_with("===")) == [
      "=== 2026-W51, Monday 2026-12-14 ===",
      "=== 2026-W52, Monday 2026-12-21 ===",
      "=== 2026-W53, Monday 2026-12-28 ===",
    ]
  })
}

test "each failure has its message and exit code" with scenarios {
  no_week = "there's no 2027-W53, since 2027 has only 52 weeks"
  bad = recipes + "[orders]\nAnna | oyster | 1 kg | 2027-W53"
  expect_mistake(bad, "--from 2027-W01", "line 13: {no_week}")
  with_farm(sample, () => {
    expect run_command("farm --from 2027-W53") == refusal(2, no_week)
    expect run_command("missing") == refusal(2, `"missing": no such file or folder`)
    expect run_command("farm --weeks 0").exit_code == 2
    expect run_command("farm --from soon").stderr.contains("must be a week")
  })
}

test "wrong dates from Python give no plan at all" with scenarios {
  with_farm(sample, () => {
    iso_weeks.IsoWeeks.mondays.answer_next([date("2025-12-29"), date("2026-01-12")])
    expect run_command("farm --from 2026-W51") == refusal(
      3,
      "Python's dates are wrong, so there's no plan: "
        + "2026-W02 doesn't begin seven days after the week before it",
    )
  })
}

// The sample ends with comments that show the rows it doesn't use.
const sample_rows: Text = sample.cut_text("\n# This farm doesn't use").0

test "the rows in the sample's last comments work where they say" {
  shown = sample[sample_rows.size..].lines().filter(line => line.has('|'))
  [supply, bag, closure] = shown.map(line => Text(line.trim_prefix("# "))) else panic("three rows")
  file = sample_rows.replace(
    "chopped straw     | substrate | 12 kg  | 2 days    | Miller's Feed",
    supply,
  ) + "[stock]\n{bag}\n[closed]\n{closure}\n"
  text = print_sheets(file, week("2026-W51"), 1)
  expect text.contains("7 kg from the bag opened 2026-12-07 (line 55)")
  expect text.contains("from Northwoods Spawn  arrives 2026-12-24, for 2027-01-11")
  expect print_sheets(sample, week("2026-W51")) == print_sheets(sample_rows, week("2026-W51"))
}

fn sample_with_opened_bags() -> Text {
  opened = "[stock]\nchopped straw | 7 kg | opened 2026-12-07 | expires 2027-01-20\n"
  sample_rows.replace("Feed\n", "Feed | keeps 60 days\n").replace("[stock]\n", opened)
}

// Changes one byte of the sample, or cuts it off there.
test "a damaged file is planned or refused, and never crashes" (position: u16, byte: u8?) {
  whole = if each(false, true) { sample_with_opened_bags() } else { sample_rows }
  var bytes = copy whole.bytes
  bytes.extend(
    each("", "[closed]\nNorthwoods Spawn | 2026-W52 to 2027-W01\nMiller's Feed | 2026-W51\n")
  )
  index = Int(position) % bytes.size
  if byte is some(new) { bytes[index] = new } else { bytes.truncate(index) }
  text = print_sheets(bytes.utf8_lossy(), week("2026-W51"), 9) catch Mistake(_) { return }
  expect text.starts_with("Buying plan from 2026-W51")
}
