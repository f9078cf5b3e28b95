// Turns week numbers into Mondays. The dates come from Python, and none is used until it's checked.
import time
import ./iso_weeks { IsoWeeks, Year }

// The number of days since January 1, 1970. The plan counts in days, and never in week numbers, so
// New Year's isn't a special case for it.
pub type Day = Int
pub type Monday = Day where it.floor_mod(7) == 4  // Day 0 was a Thursday.

pub fn monday_of(day: Day) -> Monday {
  claim result <= day < result + 7

  day - (day + 3).floor_mod(7)
}

type WeekOfYear = Int where 1 <= it <= 53

// An ISO 8601 week as it's written, such as 2026-W53. Only a Calendar knows whether it exists.
pub data WeekNumber { year: Year, week: WeekOfYear }

pub WeekNumber is Ordered

pub WeekNumber is FromText {
  misfit = "must be a week, such as 2027-W05"

  fn read(text: Str) -> WeekNumber? {
    (year, some(week)) = text.cut_text("-W") else return none
    if year.size != 4 or week.size > 2 { return none }
    WeekNumber {
      year: try Year.of(try year.parse_digits(10)),
      week: try WeekOfYear.of(try week.parse_digits(10)),
    }
  }
}

pub WeekNumber is Shown {
  fn text(self) -> Text { "{@year.zero_pad(4)}-W{@week.zero_pad(2)}" }
}

pub data Week { number: WeekNumber, monday: Monday }

// The ways that a week or a plan can fall outside the calendar.
pub type OffCalendar = no_such_week(WeekNumber) | past_year_9999

pub OffCalendar is Shown {
  fn text(self) -> Text {
    match self {
      :no_such_week(week) => "there's no {week}, since {week.year} has only 52 weeks"
      :past_year_9999 => "the plan would come too close to the calendar's end, in the year 9999"
    }
  }
}

// The ways that Python's answer can be wrong.
pub type WrongDates =
  | not_seven_days_apart(WeekNumber)
  | wrong_monday(WeekNumber)
  | wrong_year_end(Year)

pub WrongDates is Shown {
  fn text(self) -> Text {
    match self {
      :not_seven_days_apart(week) => "{week} doesn't begin seven days after the week before it"
      :wrong_monday(week) => "the date for {week} isn't that week's Monday"
      :wrong_year_end(year) => "the weeks of {year} don't end where the year does"
    }
  }
}

// Every week of some years, in order.
pub type Calendar { pub readonly weeks: List<Week> }
  claim every i in 1..@weeks.size { @weeks[i].monday == @weeks[i - 1].monday + 7 }
  claim every j in 0..@weeks.size {
    every i in 0..j { @weeks[i].number < @weeks[j].number }
  }
  claim every week in @weeks { is_named_right(week) }

// Stet's own dates agree with Python's about which week this Monday is in.
spec fn is_named_right(week: Week) -> Bool {
  time.DayNumber.of(week.monday) is some(day)
    and time.Date.from_day_number(day).iso_week() == (Int(week.number.year), Int(week.number.week))
}

// A later week has both a later number and a later Monday.
pub proof fn numbers_follow_mondays(calendar: Calendar) {
  claim every a in calendar.weeks {
    every b in calendar.weeks {
      (a.number < b.number) == (a.monday < b.monday)
        and (a.number == b.number) == (a.monday == b.monday)
    }
  }
}

proof fn evenly_spaced(calendar: Calendar) {
  claim every i, week in calendar.weeks { week.monday == calendar.weeks[0].monday + 7 * i }
}

pub fn Calendar.load(first: Year, last: Year) -> Calendar {
  var calendar = Calendar { weeks: [] }
  for year in first..=last {
    invariant every week in calendar.weeks { week.number.year < year }

    mondays = IsoWeeks.mondays(year)
    for index, date in mondays {
      invariant every week in calendar.weeks {
        week.number.year < year or (week.number.year == year and week.number.week <= index)
      }

      week = WeekOfYear.of(index + 1) else fail WrongDates.wrong_year_end(year)
      calendar.add(WeekNumber { year, week }, date)
    }

    // December 28 is always in the last week. Without this, a week 53 could be missing from the
    // last year, which has no next Monday to show the gap.
    if not (mondays.last() is some(date) and date.month == 12 and date.day + 6 >= 28) {
      fail WrongDates.wrong_year_end(year)
    }
  }

  calendar
}

fn Calendar.add(edit self, number: WeekNumber, date: time.Date) {
  proved require every week in @weeks { week.number < number }

  day = date.day_number()
  if @weeks.last() is some(previous) and day != previous.monday + 7 {
    fail WrongDates.not_seven_days_apart(number)
  }

  // Dates that were all shifted by the same amount would still be seven days apart.
  monday = Monday.of(day) else fail WrongDates.wrong_monday(number)
  if date.iso_week() != (number.year, number.week) { fail WrongDates.wrong_monday(number) }
  @weeks.push(Week { number, monday })
}

// Returns none for week 53 of a year that has 52, and for a year that wasn't loaded.
pub fn Calendar.monday(self, number: WeekNumber) -> Monday? {
  claim if result is some(monday) { @weeks.has(Week { number, monday }) }
  claim if result is none {
    every week in @weeks { week.number != number }
  }

  week = try @weeks.get(@weeks.partition_point(each => each.number < number))
  if week.number == number { week.monday } else { none }
}

// Returns the weeks that hold the days from `first` to `last`, which must be within the calendar.
pub fn Calendar.weeks_holding(self, first: Day, last: Day) -> [Week] {
  require first <= last
  require not @weeks.is_empty() and first >= @weeks[0].monday
  require last < @weeks[@weeks.size - 1].monday + 7
  claim every i, week in result { week.monday <= first + 7 * i < week.monday + 7 }
  claim result.last() is some(week) and week.monday <= last < week.monday + 7

  proof evenly_spaced(self)
  start = @weeks[0].monday
  @weeks[(first - start) / 7..(last - start) / 7 + 1]
}
