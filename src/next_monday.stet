// Works out what the farm will have next Monday, if today's sheet is followed.
import ./calendar { Monday }
import ./farm { Farm, Growing, Lot, SealedBags, Supply }
import ./plan { Plan }
import ./stock { Source, buys_in_time, drawn, lots_of }
import ./usage
import ./weights { Weight }

spec fn bought_ahead(source: Source, day: Int) -> Int {
  purchase = source.purchase else return 0
  if purchase.day == day and source.batch.day > day { purchase.bags } else { 0 }
}

spec fn bags_in(lot: Lot) -> Int {
  if lot is :sealed(sealed) { sealed.bags } else { 0 }
}

// What was bought today for later batches is sealed, comes after the lead time and doesn't expire.
spec fn is_on_order(supply: Supply, today: Int, sources: [Source], lots: [Lot]) -> Bool {
  lots.sum(lot => bags_in(lot)) == sources.sum(source => bought_ahead(source, today))
    and every lot in lots {
      lot is :sealed(bought)
        and bought.expires is none
        and bought.arrives is some(arrival)
        and arrival == today + supply.lead_days
    }
}

// The bags that today's batches opened have joined the lots. Each has lost just what those batches
// took, and keeps its dates. What's on order comes after them.
spec fn is_stock_after(supply: Supply, today: Int, sources: [Source], lots: [Lot]) -> Bool {
  todays = sources.filter(source => source.batch.day == today)
  before = lots_of(supply, todays)
  lots.size >= before.size
    and is_on_order(supply, today, sources, lots[before.size..])
    and every index, lot in before {
      usage.has_lost(supply, lot, todays.sum(source => drawn(source.draws, index)), lots[index])
    }
}

// Returns the supply's stock once today's sheet has been followed.
fn lots_after(supply: Supply, today: Monday, sources: [Source]) -> List<Lot> {
  proved require every source in sources { buys_in_time(supply, source, today) }
  claim is_stock_after(supply, today, sources, result)

  todays = sources.filter(source => source.batch.day == today)
  usage.unused(supply, todays) + as_lots(on_order(today, sources), supply.bag)
}

// Returns the bags that are bought today for later batches, which all come together.
fn on_order(today: Monday, sources: [Source]) -> SealedBags {
  claim result.bags == sources.sum(source => bought_ahead(source, today))
  claim result.expires is none
  claim result.bags == 0 or any source in sources {
    source.purchase is some(purchase)
      and purchase.day == today
      and result.arrives == purchase.arrives
  }

  var bought = SealedBags { bags: 0 }
  for source in sources {
    if source.batch.day > today and source.purchase is some(purchase) and purchase.day == today {
      bought.bags += purchase.bags
      bought.arrives = purchase.arrives
    }
  }

  bought
}

// One lot would do for any real farm. But a lot's weight has to fit in an Int, and all that's
// bought ahead of a long closure needn't.
fn as_lots(bought: SealedBags, full_bag: Weight) -> List<Lot> {
  claim result.sum(lot => bags_in(lot)) == bought.bags
  claim every lot in result {
    bought.bags > 0
      and lot is :sealed(sealed)
      and sealed == SealedBags { ..bought, bags: sealed.bags }
  }

  var lots = List<Lot>(), left = bought.bags
  while left > 0 {
    bags = min(left, Int.max_value() / full_bag)
    lots.push(:sealed(SealedBags { ..bought, bags }))
    left -= bags
  }

  lots
}

// The farm once today's sheet has been followed.
pub fn after_first_sheet(farm: Farm, today: Monday, planned: Plan) -> Farm {
  proved require planned.has_each_supply(farm) and planned.follows_stock_rules(farm, today)
  claim result.growing.map(each => each.batch)
    == farm.growing.map(each => each.batch) + planned.batches.filter(batch => batch.day == today)
  claim result.crops == farm.crops and result.supplies.size == farm.supplies.size
  claim every index, supply in farm.supplies {
    after = result.supplies[index]
    after == Supply { ..supply, lots: after.lots }
      and is_stock_after(supply, today, planned.allotments[index].sources, after.lots)
  }

  started = planned.batches.filter(batch => batch.day == today)
  var next = Farm { ..farm, growing: farm.growing + started.map(batch => Growing { batch }) }

  for each in planned.allotments {
    next.supplies[each.supply].lots = lots_after(farm.supplies[each.supply], today, each.sources)
  }

  next
}
