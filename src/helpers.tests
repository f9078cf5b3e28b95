// What the tests of several modules share.
import time
import unicode
import ./calendar { Day, WeekNumber }
import ./farm_file
import ./planner

pub fn date(text: Str) -> time.Date { time.Date.read(text) else panic("not a date") }
pub fn day(text: Str) -> Day { date(text).day_number() }
pub fn week(text: Str) -> WeekNumber { WeekNumber.read(text) else panic("not a week") }

// These two use Stet's own dates, and neither Python's nor the program's calendar.
pub fn date_of(day: Day) -> time.Date { time.Date.from_day_number(day) }

pub fn week_of(day: Day) -> WeekNumber {
  (year, week) = date_of(day).iso_week()
  WeekNumber { year, week }
}

// What the program prints for a farm file.
pub fn print_sheets(file: Str, first_week: WeekNumber, max_weeks: Int? = none) -> Text {
  planner.sheets(farm_file.parse(file), first_week, max_weeks)
}

// These come from Unicode's tables, and not from the program. Any white space that doesn't move
// along a line breaks it.
const white_space = List
  .filled_by(0x10000, code => u32(code))
  .filter_map(code => Char.of(code))
  .filter(c => c.is_space())

fn stays_on_its_line(c: Char) -> Bool { c == '\t' or unicode.category(c) is :space_separator }

pub const spaces = white_space.filter(c => stays_on_its_line(c))
pub const line_breaks = white_space.filter(c => not stays_on_its_line(c))

// A farm file with two crops that share a substrate. What a test adds begins at line 12.
pub const recipes = """
  [supplies]
  oyster spawn   | spawn     | 1 kg  | 10 days | Spore Co
  shiitake spawn | spawn     | 1 kg  | 0 days  | Spore Co
  sawdust        | substrate | 10 kg | 7 days  | The Mill
  [crops]
  oyster   | oyster spawn   | 250 g | sawdust | 2 kg
  shiitake | shiitake spawn | 100 g | sawdust | 2 kg
  [flushes]
  oyster   | 23 days | 1 kg
  oyster   | 37 days | 0.5 kg
  shiitake | 70 days | 1 kg

  """
