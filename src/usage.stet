// Adds up what a supply's batches buy, use and leave, for the sheets.
import ./calendar { Day, Monday }
import ./farm { Lot, OpenedBag, SealedBags, Supply }
import ./stock { Draw, Source, drawn, grams_in, lots_of }

// Returns the supply's lots, and then the rests that these batches leave in the bags they open.
pub fn all_lots(supply: Supply, sources: [Source]) -> List<Lot> {
  claim result == lots_of(supply, sources)

  supply.lots + sources.filter_map(source => source.rest.map(bag => Lot.opened(bag)))
}

// The bags of one row under Buy, which come together and are for the batches of one day.
pub data Consignment { ordered: Monday, arrives: Day, needed: Day }

spec fn bought_for(source: Source, consignment: Consignment) -> Int {
  purchase = source.purchase else return 0
  is_in_it = purchase.day == consignment.ordered
    and purchase.arrives == consignment.arrives
    and source.batch.day == consignment.needed
  if is_in_it { purchase.bags } else { 0 }
}

// Adds up the bags to buy in each consignment.
pub fn to_buy(sources: [Source]) -> Map<Consignment, Int> {
  claim every each: Consignment {
    (result.get(each) else 0) == sources.sum(source => bought_for(source, each))
  }

  var totals = Map<Consignment, Int>()
  for source in sources {
    if source.purchase is some(purchase) {
      consignment = Consignment {
        ordered: purchase.day,
        arrives: purchase.arrives,
        needed: source.batch.day,
      }

      totals.get_or_insert(consignment, 0) += purchase.bags
    }
  }

  totals
}

// `after` is the same lot with these grams fewer, and keeps its line and its dates.
pub spec fn has_lost(supply: Supply, before: Lot, grams: Int, after: Lot) -> Bool {
  grams_in(supply, after) == grams_in(supply, before) - grams and match before {
    :sealed(was) => after is :sealed(now) and now == SealedBags { ..was, bags: now.bags }
    :opened(was) => after is :opened(now) and now == OpenedBag { ..was, grams: now.grams }
  }
}

// Returns each of `all_lots`, with just what no batch takes.
pub fn unused(supply: Supply, sources: [Source]) -> List<Lot> {
  claim result.size == lots_of(supply, sources).size
  claim every index, lot in lots_of(supply, sources) {
    has_lost(supply, lot, sources.sum(source => drawn(source.draws, index)), result[index])
  }

  var lots = all_lots(supply, sources)
  for at, source in sources {
    invariant every index, lot in lots_of(supply, sources) {
      has_lost(supply, lot, sources[..at].sum(each => drawn(each.draws, index)), lots[index])
    }

    remove_draws(edit lots, supply, source.draws)
  }

  lots
}

fn remove_draws(edit lots: List<Lot>, supply: Supply, draws: [Draw]) {
  claim lots.size == (old lots).size
  claim every index, lot in old lots { has_lost(supply, lot, drawn(draws, index), lots[index]) }

  for at, draw in draws {
    invariant every index, lot in old lots {
      has_lost(supply, lot, drawn(draws[..at], index), lots[index])
    }

    lots[draw.lot].remove(supply.bag, draw.grams)
  }
}

// Returns each bag that a day's batches draw on and don't empty, with that day and what's left in
// it that evening. Only a supply that keeps has any.
pub fn left_over(supply: Supply, sources: [Source]) -> List<(Day, OpenedBag)> {
  var lots = copy supply.lots, bags = List<(Day, OpenedBag)>()
  for days_sources in sources.chunks_by(source => source.batch.day) {
    var used = Set<Size>()
    for source in days_sources {
      remove_draws(edit lots, supply, source.draws)
      for draw in source.draws { used.add(draw.lot) }
      if source.rest is some(rest) {
        used.add(lots.size)
        lots.push(:opened(rest))
      }
    }

    for lot in used {
      if lots[lot] is :opened(bag) and bag.grams > 0 { bags.push((days_sources[0].batch.day, bag)) }
    }
  }

  bags
}
