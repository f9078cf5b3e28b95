// Splits the farm file into sections, rows and cells, and reads the value in a cell.
import time
import unicode
import ./calendar { Day, WeekNumber }
import ./farm { Count, Days, Mistake }
import ./weights { Weight }

// `names_business` marks the rows that begin with a business's name, which people do write with #
// first. There, a line that could be a row or a comment is refused, so that no row is quietly lost.
pub table Section | min_cells: Int | max_cells: Int | names_business: Bool | columns: Str {
  supplies        | 5              | 6              | false                | "name | spawn or substrate | bag size | lead time | supplier | maybe keeps N days"
  crops           | 5              | 5              | false                | "name | spawn | spawn per block | substrate | substrate per block"
  flushes         | 3              | 3              | false                | "crop | days after inoculation | yield per block"
  stock           | 2              | 4              | false                | "supply | bags or a weight, and up to two of | expires DATE | arrives DATE | opened DATE"
  growing         | 3              | 3              | false                | "crop | blocks | date inoculated"
  orders          | 4              | 4              | true                 | "restaurant | crop | weight | WEEK, or WEEK to WEEK"
  closed          | 2              | 2              | true                 | "supplier | WEEK, or WEEK to WEEK"
}

// It has as many cells as its section allows, and none is blank.
pub data Row { section: Section, line: Int, cells: List<Text> }

// An editor may show any of these as the end of a line, so a comment mustn't run on past one.
const other_line_ends: [Str; 7] = ["\r\n", "\r", "\u{b}", "\u{c}", "\u{85}", "\u{2028}", "\u{2029}"]

fn with_newlines(text: Str) -> Text {
  var plain = Text(text)
  for end in other_line_ends { plain = plain.replace(end, "\n") }
  plain
}

pub fn split(text: Str) -> List<Row> {
  var rows = List<Row>(), current: Section? = none
  for index, untrimmed in with_newlines(text).trim_prefix("\u{feff}").lines() {
    line = index + 1
    content = unicode.trim(untrimmed)
    if current is some(section) and section.names_business and could_be_row_or_comment(content) {
      fail Mistake {
        line,
        message: "put a space after # for a comment, or begin the name without #",
      }
    }

    if content.is_empty() or content.starts_with("#") { continue }
    if content.starts_with("[") and not content.has('|') {
      current = parse_heading(line, content)
      continue
    }

    section = current else fail Mistake { line, message: "expected a heading, such as [supplies]" }
    cells = content.split('|').map(cell => Text(unicode.trim(cell)))
    if not section.min_cells <= cells.size <= section.max_cells or cells.has("") {
      fail Mistake { line, message: "a row of [{section.name}] has: {section.columns}" }
    }

    rows.push(Row { section, line, cells })
  }

  rows
}

// "#1 Wok | oyster | ..." may be an order for "#1 Wok", or one for "1 Wok" that's commented out.
// Likewise, "#1 Feed | 2027-W01" may close "#1 Feed". A space or a tab after the # settles it.
fn could_be_row_or_comment(content: Str) -> Bool {
  rest = content.strip_prefix("#") else return false
  rest.has('|') and not rest.starts_with(" ") and not rest.starts_with("\t")
}

fn parse_heading(line: Int, heading: Str) -> Section {
  Section.all.first_where(section => heading.lower_ascii() == "[{section.name}]") else {
    known = Section.all.map(section => "[{section.name}]").join(", ")
    fail Mistake { line, message: "{heading} isn't one of the headings: {known}" }
  }
}

pub fn Row.mistake(self, message: Str) -> Mistake { Mistake { line: @line, message } }

pub fn Row.expected(self, what: Str, found: Str) -> Mistake {
  @mistake("expected {what}, but found \"{found}\"")
}

pub fn Row.weight(self, text: Str) -> Weight {
  weights.parse(text) else fail @expected(
    "a weight such as 2.5 kg or 250 g, in whole grams from 1 g to 10000 kg",
    text,
  )
}

// Reads "3 bags" or "1 bag". The unit is required, so that 3 weeks is never taken for 3 days.
fn parse_number_of(unit: Str, text: Str) -> Int? {
  number = try text.trim_suffix("s").strip_suffix(unit)
  number.trim().parse_digits(10)
}

pub fn Row.count(self, unit: Str, text: Str) -> Count {
  if parse_number_of(unit, text) is some(number) and Count.of(number) is some(count) {
    return count
  }

  fail @expected("a whole number such as 3 {unit}s, up to a million", text)
}

pub fn Row.days(self, text: Str) -> Days {
  if parse_number_of("day", text) is some(number) and Days.of(number) is some(days) { return days }
  fail @expected("a time such as 10 days, up to 3650 days", text)
}

fn Row.week(self, text: Str) -> WeekNumber {
  WeekNumber.read(text) else fail @expected("a week such as 2027-W05", text)
}

// Returns the first week and the last, which are the same if only one is written.
pub fn Row.weeks(self, text: Str) -> (WeekNumber, WeekNumber) {
  (from, to) = text.cut_text(" to ")
  (@week(from.trim()), @week((to else from).trim()))
}

pub fn Row.date(self, text: Str) -> Day {
  date = time.Date.read(text) else fail @expected("a date such as 2027-01-04", text)
  date.day_number()
}
