// Adds up what a supply's batches buy, use and leave, for the sheets.
import ./calendar { Day, Monday }
import ./farm { Lot, Supply }
import ./stock { Source, drawn, lots_of }

// Returns the supply's lots, and then the rests that these batches leave in the bags they open.
pub fn all_lots(supply: Supply, sources: [Source]) -> List<Lot> {
  claim result == lots_of(supply, sources)

  supply.lots + sources.filter_map(source => source.rest)
}

spec fn bought_for(source: Source, ordered: Int, needed: Int) -> Int {
  purchase = source.purchase else return 0
  if purchase.day == ordered and source.batch.day == needed { purchase.bags } else { 0 }
}

// Adds up the purchases, by the Monday that they're ordered on and the day that they're for.
pub fn to_buy(sources: [Source]) -> Map<(Monday, Day), Int> {
  claim every ordered: Monday, needed: Day {
    (result.get((ordered, needed)) else 0)
      == sources.sum(source => bought_for(source, ordered, needed))
  }

  var totals = Map<(Monday, Day), Int>()
  for source in sources {
    if source.purchase is some(purchase) {
      totals.get_or_insert((purchase.day, source.batch.day), 0) += purchase.bags
    }
  }

  totals
}

// Returns the amount that no batch takes, for each of `all_lots`.
pub fn unused(supply: Supply, sources: [Source]) -> List<Int> {
  claim result.size == lots_of(supply, sources).size
  claim every index, lot in lots_of(supply, sources) {
    result[index] == lot.amount - sources.sum(source => drawn(source.draws, index))
  }

  var left: List<Int> = all_lots(supply, sources).map(lot => lot.amount)
  for source in sources {
    for draw in source.draws { left[draw.lot] -= draw.amount }
  }

  left
}

// Returns each bag that a day's batches draw on and don't empty, with that day and what's left in
// it that evening. Only a supply that keeps has any.
pub fn left_over(supply: Supply, sources: [Source]) -> List<(Day, Lot)> {
  var lots = copy supply.lots, bags = List<(Day, Lot)>()
  for days_sources in sources.chunks_by(source => source.batch.day) {
    var used = Set<Size>()
    for source in days_sources {
      for draw in source.draws {
        lots[draw.lot].amount -= draw.amount
        if lots[draw.lot].opened is not none { used.add(draw.lot) }
      }

      if source.rest is some(rest) {
        used.add(lots.size)
        lots.push(rest)
      }
    }

    for lot in used {
      if lots[lot].amount > 0 { bags.push((days_sources[0].batch.day, lots[lot])) }
    }
  }

  bags
}
