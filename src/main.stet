// mushplan FARM [--from WEEK] [--weeks N]
//
// Reads a mushroom farm's file, and prints what to buy, inoculate, pick and deliver in each week.
import cli
import io
import system
import time
import zone
import ./calendar { OffCalendar, WeekNumber, WrongDates }
import ./farm { Mistake }
import ./farm_file
import ./planner

// Plans what a mushroom farm should buy and inoculate each Monday, to fill its orders.
data Options {
  farm: cli.File,     // the file of supplies, crops, stock, growing batches and orders
  from: WeekNumber?,  // start in this week, such as 2027-W05, and not on the coming Monday
  weeks: WeekCount?,  // print only the first N weekly sheets
}

type WeekCount = Int where it >= 1, "must be at least 1"

Options is cli.Cli { farm as "FARM", from as "--from WEEK", weeks as "--weeks N" }

// After Monday, this week's purchases and inoculations are in the past, so the plan starts next
// week.
fn week_of_coming_monday(today: time.Date) -> WeekNumber {
  sixth_day = today.plus_days(6) else fail OffCalendar.past_year_9999
  (year, week) = sixth_day.iso_week()
  WeekNumber { year, week }
}

fn local_date() -> time.Date { zone.local(system.time_zone()).to_local(Clock.now()).date }

fn run(options: Options) {
  farm = farm_file.parse(io.read_text(options.farm.path()))
  first_week = options.from else week_of_coming_monday(local_date())
  io.write_stdout(planner.sheets(farm, first_week, options.weeks))
}

fn report(exit_code: u8, message: Str) -> u8 {
  io.report(exit_code, "mushplan: {system.unquoted_line(message)}")
}

fn main() -> u8 {
  options = cli.read<Options>("mushplan") catch e { return cli.report(e) }
  run(options) catch failure {
    return match failure {
      Mistake(mistake) => report(1, "line {mistake.line}: {mistake.message}")
      OffCalendar(problem) => report(2, "{problem}")
      io.Error(problem) => report(2, "{problem}")
      zone.UnknownZone(problem) => report(2, "{problem}")
      WrongDates(problem) => report(3, "Python's dates are wrong, so there's no plan: {problem}")
    }
  }

  0
}
