// Finds the orders that next Monday's plan would send less than today's does. Each run shares
// scarce stock afresh, so the only way to know is to make that plan too.
import ./calendar { Monday }
import ./farm { Farm }
import ./harvests { Delivery }
import ./next_monday { after_first_sheet }
import ./plan { Plan }
import ./weights { Grams }

// `promise` is from today's plan, and `next_covered` is what next Monday's would send in its place.
pub data Risk { promise: Delivery, next_covered: Grams }

// `next` has a delivery for each promise. It sends at least as much, or else the order is marked.
spec fn marks_every_loss(risks: [Risk], promises: [Delivery], next: [Delivery]) -> Bool {
  promises.size <= next.size and every at, promise in promises {
    next[at].covered >= promise.covered
      or risks.has(Risk { promise, next_covered: next[at].covered })
  }
}

// An order is marked only if it gets less, and with the weights that the two plans give it.
spec fn marks_only_losses(risks: [Risk], promises: [Delivery], next: [Delivery]) -> Bool {
  promises.size <= next.size and every each in risks {
    each.next_covered < each.promise.covered and any at, promise in promises {
      each.promise == promise and each.next_covered == next[at].covered
    }
  }
}

// Returns the risks in the order of the plan's deliveries.
pub fn find(farm: Farm, today: Monday, planned: Plan) -> List<Risk> {
  proved require planned.has_each_supply(farm) and planned.follows_stock_rules(farm, today)

  // Next Monday's plan has all the later orders, and just those that it sends less are at risk.
  claim any plan.make(next_farm, monday, _) returned next_plan {
    later = planned.deliveries.filter(each => each.order.monday > today)
    after_first_sheet(farm, today, planned) returned next_farm
      and monday == today + 7
      and next_plan.deliveries.map(each => each.order) == later.map(each => each.order)
      and marks_every_loss(result, later, next_plan.deliveries)
      and marks_only_losses(result, later, next_plan.deliveries)
  }

  promises = planned.deliveries.filter(each => each.order.monday > today)
  orders = promises.map(each => each.order)
  next = plan.make(after_first_sheet(farm, today, planned), today + 7, orders).deliveries
  var risks = List<Risk>()
  for at, promise in promises {
    invariant marks_every_loss(risks, promises[..at], next)
    invariant marks_only_losses(risks, promises[..at], next)

    if next[at].covered < promise.covered {
      risks.push(Risk { promise, next_covered: next[at].covered })
    }
  }

  risks
}
