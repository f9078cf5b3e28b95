// The steps from a farm to its weekly sheets.
import ./calendar { WeekNumber }
import ./demand
import ./farm { Farm }
import ./plan
import ./risk
import ./sheet

// This makes two plans: today's, and next Monday's, to find the orders at risk.
pub fn sheets(farm: Farm, first_week: WeekNumber, max_weeks: Int?) -> Text {
  wanted = demand.starting_in(farm, first_week)
  planned = plan.make(farm, wanted.today, wanted.orders)
  risks = risk.find(farm, wanted.today, planned)
  sheet.render(farm, wanted, planned, risks, max_weeks)
}
