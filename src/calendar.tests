import ./helpers { date, date_of, day, week }

expect WeekNumber.read("2026-W53") == WeekNumber { year: 2026, week: 53 }
expect "{week("2027-W5")}" == "2027-W05"

test "text that isn't a week is refused" {
  text = each("", "2027", "2027-W", "2027-W00", "2027-W54", "27-W05", "0000-W01", "2027-W+5")
  expect WeekNumber.read(text) is none
}

test "Python's Mondays run through a fifty-third week" {
  calendar = Calendar.load(2026, 2027)
  expect calendar.weeks.size == 53 + 52
  expect calendar.monday(week("2026-W01")) == day("2025-12-29")
  expect calendar.monday(week("2026-W52")) == day("2026-12-21")
  expect calendar.monday(week("2026-W53")) == day("2026-12-28")
  expect calendar.monday(week("2027-W01")) == day("2027-01-04")
  expect calendar.monday(week("2027-W53")) is none
}

test "a 400-year cycle has 71 long years" {
  expect Calendar.load(2000, 2399).weeks.count(each => each.number.week == 53) == 71
}

test "the first and last years load" {
  expect Calendar.load(1, 1).monday(week("0001-W01")) == day("0001-01-01")
  expect Calendar.load(9999, 9999).monday(week("9999-W52")) == day("9999-12-27")
}

fn every_seventh_day(first: Str, count: Size) -> List<time.Date> {
  List.filled_by(count, i => date_of(day(first) + 7 * i))
}

test "a missing week 53 is caught" {
  IsoWeeks.mondays.answer_next(every_seventh_day("2025-12-29", 52))
  expect Calendar.load(2026, each(2026, 2027)) fails :wrong_year_end(2026)
}

test "a year that repeats the Monday before New Year's is caught" {
  IsoWeeks.mondays.answer_next(every_seventh_day("2025-12-29", 53))
  IsoWeeks.mondays.answer_next(every_seventh_day("2026-12-28", 53))
  expect Calendar.load(2026, 2027) fails :not_seven_days_apart(WeekNumber { year: 2027, week: 1 })
}

test "a week 53 that doesn't exist is caught" {
  IsoWeeks.mondays.answer_next(every_seventh_day("2027-01-04", 53))
  expect Calendar.load(2027, 2027) fails :wrong_monday(WeekNumber { year: 2027, week: 53 })
}

test "a year that's shifted by a day or a week is caught" {
  IsoWeeks.mondays.answer_next(every_seventh_day(each("2027-01-05", "2027-01-11"), 52))
  expect Calendar.load(2027, 2027) fails :wrong_monday(WeekNumber { year: 2027, week: 1 })
}

test "a year that stops at the end of an earlier month is caught" {
  IsoWeeks.mondays.answer_next(every_seventh_day("2027-01-04", 48))
  expect Calendar.load(2027, 2027) fails :wrong_year_end(2027)
}

test "a year with a week 54 is caught" {
  IsoWeeks.mondays.answer_next(every_seventh_day("2025-12-29", 54))
  expect Calendar.load(2026, 2026) fails :wrong_year_end(2026)
}

test "one stray date is caught" {
  var mondays = every_seventh_day("2027-01-04", 52)
  mondays[9] = date("2027-03-09")
  IsoWeeks.mondays.answer_next(mondays)
  expect Calendar.load(2027, 2027) fails :not_seven_days_apart(WeekNumber { year: 2027, week: 10 })
}

test "a year with no weeks is caught" {
  IsoWeeks.mondays.answer_next([])
  expect Calendar.load(2027, 2027) fails :wrong_year_end(2027)
}
