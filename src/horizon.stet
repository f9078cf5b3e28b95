// Finds the days that a plan runs over, and refuses a farm whose own dates don't fit them.
import ./calendar { Calendar, Monday, OffCalendar, Week, WeekNumber }
import ./farm { Farm, Mistake }
import ./iso_weeks { Year }

const last_date = 2_932_896  // This is 9999-12-31.

// Returns a calendar that reaches past any date that the plan can name, and the first Monday.
pub fn load(farm: Farm, first_week: WeekNumber) -> (Calendar, Monday) {
  claim if succeeds {
    result.0.weeks.has(Week { number: first_week, monday: result.1 })
  }

  // The order of these steps decides which mistake is reported, if there are several.
  calendar = load_calendar(farm, first_week)
  today = calendar.monday(first_week) else fail OffCalendar.no_such_week(first_week)
  refuse_late_batch(farm, first_week, today)
  refuse_late_opened_bag(farm, first_week, today)
  refuse_flush_past_9999(farm)
  (calendar, today)
}

fn load_calendar(farm: Farm, first_week: WeekNumber) -> Calendar {
  var first = first_week.year, last = first_week.year
  for booking in farm.bookings {
    first = min(first, booking.first.year)
    last = max(last, booking.last.year)
  }

  // A flush, a purchase or an opened bag's last good day can come after the last order. The
  // shortest year has 364 days.
  durations = farm.supplies.map(supply => supply.lead_days)
    + farm.supplies.filter_map(supply => supply.keeps_days)
    + farm.crops.flat_map(crop => crop.flushes.map(flush => flush.days))
  extra_years = (durations.max() else 0).ceil_div(364)
  Calendar.load(first, Year.of(last + extra_years) else fail OffCalendar.past_year_9999)
}

// A batch that starts after the first week would need bags that the plan hasn't set aside.
fn refuse_late_batch(farm: Farm, first_week: WeekNumber, today: Monday) {
  late_batches = farm.growing.filter(growing => growing.batch.day >= today + 7)
  if late_batches.filter_map(growing => growing.line).min() is some(line) {
    fail Mistake { line, message: "a growing batch can't start after {first_week}" }
  }
}

// The file can't know what will be left in a bag that's opened in a later week.
fn refuse_late_opened_bag(farm: Farm, first_week: WeekNumber, today: Monday) {
  late_lines = farm.supplies.flat_map(supply => supply.lots.filter_map(lot => {
    :opened(bag) = lot else return none
    if bag.opened >= today + 7 { bag.line } else { none }
  }))

  if late_lines.min() is some(line) {
    fail Mistake { line, message: "a bag in stock can't have been opened after {first_week}" }
  }
}

// The calendar's last week ends in the year 10000, on days that can't be printed.
fn refuse_flush_past_9999(farm: Farm) {
  for growing in farm.growing {
    flushes = farm.crops[growing.batch.crop].flushes
    if flushes.any(flush => growing.batch.day + flush.days > last_date) {
      fail OffCalendar.past_year_9999
    }
  }
}
