// Works out what the farm will have next Monday, if today's sheet is followed.
import ./calendar { Monday }
import ./farm { Farm, Growing, Lot, Supply }
import ./plan { Plan }
import ./stock { Source, drawn, lots_of }
import ./usage

spec fn bought_ahead(source: Source, day: Int) -> Int {
  purchase = source.purchase else return 0
  if purchase.day == day and source.batch.day > day { purchase.bags } else { 0 }
}

// The bags that today's batches opened have joined the lots. Each has lost just what those batches
// took, and keeps its dates. What was bought today for later batches is one more lot, which is
// sealed and doesn't expire.
spec fn is_stock_after(supply: Supply, today: Int, sources: [Source], lots: [Lot]) -> Bool {
  todays = sources.filter(source => source.batch.day == today)
  before = lots_of(supply, todays)
  if lots.size != before.size + 1 { return false }
  bought = lots[before.size]
  bought.amount == sources.sum(source => bought_ahead(source, today))
    and bought.arrives is some(arrival)
    and arrival == today + supply.lead_days
    and bought.expires is none
    and bought.opened is none
    and every index, lot in before {
      lots[index].amount == lot.amount - todays.sum(source => drawn(source.draws, index))
        and lots[index] == Lot { ..lot, amount: lots[index].amount }
    }
}

// Returns the supply's stock once today's sheet has been followed.
fn lots_after(supply: Supply, today: Monday, sources: [Source]) -> List<Lot> {
  claim is_stock_after(supply, today, sources, result)

  todays = sources.filter(source => source.batch.day == today)
  left = usage.unused(supply, todays)
  var lots = usage.all_lots(supply, todays), bought = 0
  for index, edit lot in lots { lot.amount = left[index] }
  for source in sources {
    if source.batch.day > today and source.purchase is some(purchase) and purchase.day == today {
      bought += purchase.bags
    }
  }

  lots.push(Lot { line: 0, amount: bought, arrives: today + supply.lead_days })
  lots
}

// The farm once today's sheet has been followed. What's new has line 0, since it isn't in the file.
pub fn after_first_sheet(farm: Farm, today: Monday, planned: Plan) -> Farm {
  proved require planned.has_each_supply(farm)
  claim result.growing.map(each => each.batch)
    == farm.growing.map(each => each.batch) + planned.batches.filter(batch => batch.day == today)
  claim result.crops == farm.crops and result.supplies.size == farm.supplies.size
  claim every index, supply in farm.supplies {
    after = result.supplies[index]
    after == Supply { ..supply, lots: after.lots }
      and is_stock_after(supply, today, planned.allotments[index].sources, after.lots)
  }

  started = planned.batches.filter(batch => batch.day == today)
  var next = Farm {
    ..farm,
    growing: farm.growing + started.map(batch => Growing { line: 0, batch }),
  }

  for each in planned.allotments {
    next.supplies[each.supply].lots = lots_after(farm.supplies[each.supply], today, each.sources)
  }

  next
}
