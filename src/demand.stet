// Puts the farm's orders on the calendar, as seen from the week that the plan starts in.
import ./calendar { Calendar, Monday, WeekNumber }
import ./farm { Booking, CropId, Farm, Mistake }
import ./iso_weeks { Year }
import ./weights { Weight }

// What one restaurant wants of one crop in the week that begins on `monday`.
pub data Order { restaurant: Text, crop: CropId, weight: Weight, monday: Monday }

pub data Demand {
  calendar: Calendar,  // It reaches past any date that the plan can name.
  today: Monday,
  orders: List<Order>,    // They're in order of priority: by week, and then as the file lists them.
  past_lines: List<Int>,  // These rows of [orders] have weeks before today, which are left out.
}

const last_date = 2_932_896  // This is 9999-12-31.

pub type OffCalendar = no_such_week(WeekNumber) | past_year_9999

pub OffCalendar is Shown {
  fn text(self) -> Text {
    match self {
      :no_such_week(week) => "there's no {week}, since {week.year} has only 52 weeks"
      :past_year_9999 => "the plan would come too close to the calendar's end, in the year 9999"
    }
  }
}

pub fn starting_in(farm: Farm, first_week: WeekNumber) -> Demand {
  calendar = load_calendar(farm, first_week)
  today = calendar.monday(first_week) else fail OffCalendar.no_such_week(first_week)

  // Such a batch would need bags that the plan hasn't set aside.
  if farm.growing.first_where(growing => growing.batch.day >= today + 7) is some(late) {
    fail Mistake { line: late.line, message: "a growing batch can't start after {first_week}" }
  }

  // The calendar's last week ends in the year 10000, on days that can't be printed.
  for growing in farm.growing {
    if farm.crops[growing.batch.crop].flushes.any(
      flush => growing.batch.day + flush.days > last_date
    ) {
      fail OffCalendar.past_year_9999
    }
  }

  var orders = List<Order>(), past_lines = List<Int>()
  for booking in farm.bookings {
    first = monday_in(calendar, booking, booking.first)
    last = monday_in(calendar, booking, booking.last)
    if first < today { past_lines.push(booking.line) }
    if last < today { continue }
    for week in calendar.weeks_holding(max(first, today), last) {
      orders.push(Order {
        restaurant: booking.restaurant,
        crop: booking.crop,
        weight: booking.weight,
        monday: week.monday,
      })
    }
  }

  orders.sort_by_int(order => order.monday)
  Demand { calendar, today, orders, past_lines }
}

fn monday_in(calendar: Calendar, booking: Booking, week: WeekNumber) -> Monday {
  calendar.monday(week)
    else fail Mistake { line: booking.line, message: "{OffCalendar.no_such_week(week)}" }
}

fn load_calendar(farm: Farm, first_week: WeekNumber) -> Calendar {
  var first = first_week.year, last = first_week.year
  for booking in farm.bookings {
    first = min(first, booking.first.year)
    last = max(last, booking.last.year)
  }

  // A flush or a purchase can come after the last order. The shortest year has 364 days.
  waits = farm.supplies.map(supply => supply.lead_days)
    + farm.crops.flat_map(crop => crop.flushes.map(flush => flush.days))
  extra_years = (waits.max() else 0).ceil_div(364)
  Calendar.load(first, Year.of(last + extra_years) else fail OffCalendar.past_year_9999)
}
