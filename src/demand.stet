// Puts the farm's orders on the calendar, as seen from the week that the plan starts in.
part proofs/demand

import ./calendar { Calendar, Monday, Week, WeekNumber, numbers_follow_mondays }
import ./farm { Booking, CropId, Farm, named_monday }
import ./horizon
import ./weights { Weight }

// What one restaurant wants of one crop in the week that begins on `monday`.
pub data Order { restaurant: Text, crop: CropId, weight: Weight, monday: Monday }

pub data Demand {
  calendar: Calendar,  // It reaches past any date that the plan can name.
  today: Monday,
  orders: List<Order>,    // They're in order of priority: by week, and then as the file lists them.
  past_lines: List<Int>,  // These rows of [orders] have weeks before today, which are left out.
}

spec fn order_in(booking: Booking, monday: Monday) -> Order {
  Order { restaurant: booking.restaurant, crop: booking.crop, weight: booking.weight, monday }
}

// What the rows of [orders] ask for in one week, in the file's order.
spec fn booked(bookings: [Booking], week: Week) -> [Order] {
  bookings
    .filter(each => each.first <= week.number <= each.last)
    .map(each => order_in(each, week.monday))
}

spec fn due(orders: [Order], monday: Int) -> [Order] {
  orders.filter(order => order.monday == monday)
}

spec fn has_week(calendar: Calendar, number: WeekNumber) -> Bool {
  any week in calendar.weeks { week.number == number }
}

pub fn starting_in(farm: Farm, first_week: WeekNumber) -> Demand {
  // The calendar has the plan's first week, and both ends of every row of [orders].
  claim if succeeds {
    result.calendar.weeks.has(Week { number: first_week, monday: result.today })
  }

  claim if succeeds {
    every booking in farm.bookings {
      has_week(result.calendar, booking.first) and has_week(result.calendar, booking.last)
    }
  }

  // From the first week on, each week has just the orders that the file books for it.
  claim if succeeds {
    every week in result.calendar.weeks {
      if week.number >= first_week {
        due(result.orders, week.monday) == booked(farm.bookings, week)
      }
    }
  }

  // There are no others, and the earliest comes first.
  claim if succeeds {
    every order in result.orders {
      result.today <= order.monday <= result.calendar.weeks[result.calendar.weeks.size - 1].monday
    }
  }

  claim if succeeds { result.orders.sorted((a, b) => a.monday < b.monday) }

  // No week is left out silently.
  claim if succeeds {
    result.past_lines
      == farm.bookings.filter(each => each.first < first_week).map(each => each.line)
  }

  (calendar, today) = horizon.load(farm, first_week)
  var orders = List<Order>(), past_lines = List<Int>()
  proof numbers_follow_mondays(calendar)
  for at, booking in farm.bookings {
    invariant every week in calendar.weeks {
      if week.monday >= today {
        due(orders, week.monday) == booked(farm.bookings[..at], week)
      }
    }

    invariant every order in orders {
      today <= order.monday <= calendar.weeks[calendar.weeks.size - 1].monday
    }

    invariant past_lines
      == farm.bookings[..at].filter(each => each.first < first_week).map(each => each.line)

    first = named_monday(calendar, booking.first, booking.line)
    last = named_monday(calendar, booking.last, booking.line)
    if first < today { past_lines.push(booking.line) }
    if last < today { continue }
    add_weekly(edit orders, booking, calendar, max(first, today), last)
  }

  sort_by_week(edit orders)
  Demand { calendar, today, orders, past_lines }
}

fn add_weekly(
  edit orders: List<Order>,
  booking: Booking,
  calendar: Calendar,
  first: Monday,
  last: Monday,
) {
  claim every monday: Monday {
    due(orders, monday)
      == due(old orders, monday)
        + if first <= monday <= last { [order_in(booking, monday)] } else { [] }
  }

  claim every order in orders { (old orders).has(order) or first <= order.monday <= last }

  for at, week in calendar.weeks_holding(first, last) {
    invariant every monday: Monday {
      due(orders, monday)
        == due(old orders, monday)
          + if first <= monday < first + 7 * at { [order_in(booking, monday)] } else { [] }
    }

    orders.push(Order {
      restaurant: booking.restaurant,
      crop: booking.crop,
      weight: booking.weight,
      monday: week.monday,
    })
  }
}

// The sort is stable, which keeps a week's orders as the file lists them.
fn sort_by_week(edit orders: List<Order>) {
  claim every monday: Monday { due(orders, monday) == due(old orders, monday) }
  claim is_permutation(orders, old orders) and orders.sorted((a, b) => a.monday < b.monday)

  spec before = orders
  orders.sort_by_int(order => order.monday)
  prove every monday: Monday { due(orders, monday) == due(before, monday) } by {
    sort_keeps_weeks(orders, before, monday)
  }
}
