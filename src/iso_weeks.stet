// Asks Python's datetime for the dates of a year's weeks. iso_weeks.py answers the port.
import time

// These are the years that Python's dates can hold.
pub type Year = Int where 1 <= it <= 9999

pub port IsoWeeks {
  // Returns the Monday of week 1, week 2 and so on, to the year's last week.
  mondays(year: Year) readonly -> List<time.Date>
}
