// Adds up what a supply's batches buy, use and leave, for the sheets.
import ./calendar { Day, Monday }
import ./farm { Lot, Supply }
import ./stock { Source, drawn, lots_of }

// Returns the supply's lots, and then the rests that these batches leave in the bags they open.
pub fn all_lots(supply: Supply, sources: [Source]) -> List<Lot> {
  claim result == lots_of(supply, sources)

  supply.lots + sources.filter_map(source => source.rest)
}

// The bags of one row under Buy, which come together and are for the batches of one day.
pub data Consignment { ordered: Monday, arrives: Day, needed: Day }

spec fn bought_for(source: Source, consignment: Consignment) -> Int {
  purchase = source.purchase else return 0
  is_in_it = purchase.day == consignment.ordered
    and purchase.arrives == consignment.arrives
    and source.batch.day == consignment.needed
  if is_in_it { purchase.bags } else { 0 }
}

// Adds up the bags to buy in each consignment.
pub fn to_buy(sources: [Source]) -> Map<Consignment, Int> {
  claim every each: Consignment {
    (result.get(each) else 0) == sources.sum(source => bought_for(source, each))
  }

  var totals = Map<Consignment, Int>()
  for source in sources {
    if source.purchase is some(purchase) {
      consignment = Consignment {
        ordered: purchase.day,
        arrives: purchase.arrives,
        needed: source.batch.day,
      }

      totals.get_or_insert(consignment, 0) += purchase.bags
    }
  }

  totals
}

// Returns the amount that no batch takes, for each of `all_lots`.
pub fn unused(supply: Supply, sources: [Source]) -> List<Int> {
  claim result.size == lots_of(supply, sources).size
  claim every index, lot in lots_of(supply, sources) {
    result[index] == lot.amount - sources.sum(source => drawn(source.draws, index))
  }

  var left: List<Int> = all_lots(supply, sources).map(lot => lot.amount)
  for source in sources {
    for draw in source.draws { left[draw.lot] -= draw.amount }
  }

  left
}

// Returns each bag that a day's batches draw on and don't empty, with that day and what's left in
// it that evening. Only a supply that keeps has any.
pub fn left_over(supply: Supply, sources: [Source]) -> List<(Day, Lot)> {
  var lots = copy supply.lots, bags = List<(Day, Lot)>()
  for days_sources in sources.chunks_by(source => source.batch.day) {
    var used = Set<Size>()
    for source in days_sources {
      for draw in source.draws {
        lots[draw.lot].amount -= draw.amount
        if lots[draw.lot].opened is not none { used.add(draw.lot) }
      }

      if source.rest is some(rest) {
        used.add(lots.size)
        lots.push(rest)
      }
    }

    for lot in used {
      if lots[lot].amount > 0 { bags.push((days_sources[0].batch.day, lots[lot])) }
    }
  }

  bags
}
