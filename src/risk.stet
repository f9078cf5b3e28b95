// Finds the orders that next Monday's plan would send less than today's does. Each run shares
// scarce stock afresh, so the only way to know is to make that plan too.
import ./calendar { Monday }
import ./farm { Farm, Growing }
import ./harvests { Delivery }
import ./plan { Plan }
import ./stock
import ./weights { Grams }

// `promise` is from today's plan, and `next_covered` is what next Monday's would send in its place.
pub data Risk { promise: Delivery, next_covered: Grams }

// Returns them in the order of the plan's deliveries.
pub fn find(farm: Farm, today: Monday, planned: Plan) -> List<Risk> {
  promises = planned.deliveries.filter(each => each.order.monday > today)
  orders = promises.map(each => each.order)
  next = plan.make(after_first_sheet(farm, today, planned), today + 7, orders).deliveries
  var risks = List<Risk>()
  for at, promise in promises {
    if next[at].covered < promise.covered {
      risks.push(Risk { promise, next_covered: next[at].covered })
    }
  }

  risks
}

// The farm once today's sheet has been followed. What's new has line 0, since it isn't in the file.
fn after_first_sheet(farm: Farm, today: Monday, planned: Plan) -> Farm {
  started = planned.batches.filter(batch => batch.day == today)
  var next = Farm {
    ..farm,
    growing: farm.growing + started.map(batch => Growing { line: 0, batch }),
  }

  for each in planned.allotments {
    next.supplies[each.supply].lots =
      stock.lots_after(farm.supplies[each.supply], today, each.sources)
  }

  next
}
