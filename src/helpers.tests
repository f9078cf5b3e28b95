// What the tests of several modules share.
import time
import ./calendar { Day, WeekNumber }

pub fn date(text: Str) -> time.Date { time.Date.read(text) else panic("not a date") }
pub fn day(text: Str) -> Day { date(text).day_number() }
pub fn week(text: Str) -> WeekNumber { WeekNumber.read(text) else panic("not a week") }
