// Finds the bags of one supply for each batch: from stock if it can, and otherwise by buying them.
part proofs/stock

import ./calendar { Day, Monday, monday_of }
import ./farm { Bags, Batch, Crop, Farm, Lot, Supply, SupplyId }
import ./weights { Grams }

// Bags that are taken from stock. `lot` is a position in the supply's lots.
pub data Draw { lot: Size, bags: Bags }

// `day` is when it's ordered.
pub data Purchase { day: Monday, bags: Bags }

// Where one batch gets one supply. The batch has these bags to itself.
pub data Source { batch: Batch, grams: Grams, draws: List<Draw>, purchase: Purchase? }

spec fn drawn(draws: [Draw], lot: Int) -> Int {
  draws.sum(draw => if draw.lot == lot { draw.bags } else { 0 })
}

spec fn uses_no_bag_twice(supply: Supply, sources: [Source]) -> Bool {
  every index, lot in supply.lots {
    sources.sum(source => drawn(source.draws, index)) <= lot.bags
  }
}

// Each bag that's drawn has arrived by this day, and expires after it.
spec fn draws_good_bags(lots: [Lot], draws: [Draw], day: Int) -> Bool {
  every draw in draws {
    draw.lot < lots.size
      and not (lots[draw.lot].expires is some(expiry) and expiry <= day)
      and not (lots[draw.lot].arrives is some(arrival) and arrival > day)
  }
}

// Some bags are ordered on the last Monday that will get them there, and that isn't past.
spec fn buys_in_time(supply: Supply, source: Source, today: Int) -> Bool {
  if source.purchase is some(purchase) {
    arrival = purchase.day + supply.lead_days
    purchase.bags > 0 and today <= purchase.day and arrival <= source.batch.day < arrival + 7
  } else {
    true
  }
}

// What the batch's recipe calls for of a supply, for each block.
spec fn recipe_grams(farm: Farm, batch: Batch, id: SupplyId) -> Int {
  crop = farm.crops.get(Int(batch.crop)) else return 0
  spawn = if crop.spawn.supply == id { crop.spawn.per_block } else { 0 }
  substrate = if crop.substrate.supply == id { crop.substrate.per_block } else { 0 }
  spawn + substrate
}

// The bags hold this many grams, and one bag fewer wouldn't.
spec fn has_just_enough(supply: Supply, source: Source, grams: Int) -> Bool {
  bought = if source.purchase is some(purchase) { purchase.bags } else { 0 }
  bags = source.draws.sum(draw => draw.bags) + bought
  source.grams == grams and (bags - 1) * supply.bag < grams <= bags * supply.bag
}

// The stock rules, for all the batches that are made with one supply.
pub spec fn is_sound(
  farm: Farm,
  id: SupplyId,
  today: Int,
  batches: [Batch],
  sources: [Source],
) -> Bool {
  supply = farm.supplies.get(Int(id)) else return false
  sources.map(source => source.batch) == batches.filter(batch => recipe_grams(farm, batch, id) > 0)
    and uses_no_bag_twice(supply, sources)
    and every source in sources {
      has_just_enough(supply, source, source.batch.blocks * recipe_grams(farm, source.batch, id))
        and draws_good_bags(supply.lots, source.draws, source.batch.day)
        and buys_in_time(supply, source, today)
    }
}

// Returns the last Monday on which an order would arrive by `day`, unless that's already past.
pub fn buying_day(supply: Supply, today: Monday, day: Day) -> Monday? {
  monday = monday_of(day - supply.lead_days)
  if monday >= today { monday } else { none }
}

fn is_usable(lot: Lot, day: Day) -> Bool {
  if lot.expires is some(expiry) and day >= expiry { return false }
  day >= (lot.arrives else day)
}

fn grams_per_block(crop: Crop, id: SupplyId) -> Grams {
  spawn = if crop.spawn.supply == id { crop.spawn.per_block } else { 0 }
  substrate = if crop.substrate.supply == id { crop.substrate.per_block } else { 0 }
  spawn + substrate
}

// Returns the lots' positions, with the first to expire first.
fn by_expiry(lots: [Lot]) -> List<Size> {
  claim never panics
  claim terminates

  var positions: List<Size> = List.filled_by(lots.size, index => index)

  // Every position is in range. `get` is for `can_allot`, which can't call a closure that may
  // panic.
  positions.sort_by_int(index => lots.get(index)?.expires else Int.max_value())
  positions
}

// Takes as many as it can of the bags that are wanted, trying the lots in the order given. `left`
// counts the bags that are still in each lot.
fn draw_bags(
  lots: [Lot],
  order: [Size],
  edit left: List<Bags>,
  day: Day,
  wanted: Bags,
) -> List<Draw> {
  require left.size == lots.size
  claim left.size == lots.size
  claim every lot in 0..lots.size { left[lot] + drawn(result, lot) == (old left)[lot] }
  claim result.sum(draw => draw.bags) <= wanted
  claim draws_good_bags(lots, result, day)
  spec start = Shelf { left: old left, missing: wanted }
  claim after_draws(lots, order, start, day)
    == Shelf { left, missing: wanted - result.sum(draw => draw.bags) }

  var draws = List<Draw>(), missing = wanted
  for at, lot in order {
    invariant after_draws(lots, order[..at], start, day) == Shelf { left, missing }
    invariant missing >= 0 and missing == wanted - draws.sum(draw => draw.bags)

    if missing == 0 {
      proof no_more_is_drawn(lots, order, start, day, at)
      break
    }

    bags = min(left[lot], missing)
    if bags == 0 or not is_usable(lots[lot], day) { continue }
    left[lot] -= bags
    missing -= bags
    draws.push(Draw { lot, bags })
  }

  draws
}

// Returns a source for each batch that's made with this supply, or none if a batch lacks bags that
// can't be bought in time.
//
// The batches should be in order of their days. Then stock goes first to those that can't wait for
// a delivery, and using what expires first makes it last as long as any other choice would.
pub fn allot(farm: Farm, id: SupplyId, today: Monday, batches: [Batch]) -> List<Source>? {
  claim if result is some(sources) { is_sound(farm, id, today, batches, sources) }
  claim (result is not none) == can_allot(farm, id, today, batches)

  supply = farm.supplies[id]
  order = by_expiry(supply.lots)
  var left: List<Bags> = supply.lots.map(lot => lot.bags)
  var sources = List<Source>()
  for at, batch in batches {
    invariant left.size == supply.lots.size
    invariant left_after(farm, id, today, order, batches[..at]) is some(bags) and bags == left
    invariant every index, lot in supply.lots {
      left[index] + sources.sum(source => drawn(source.draws, index)) == lot.bags
    }

    invariant every source in sources {
      has_just_enough(supply, source, source.batch.blocks * recipe_grams(farm, source.batch, id))
    }

    invariant every source in sources {
      draws_good_bags(supply.lots, source.draws, source.batch.day)
    }

    invariant every source in sources { buys_in_time(supply, source, today) }

    per_block = grams_per_block(farm.crops[batch.crop], id)
    if per_block == 0 { continue }
    grams = batch.blocks * per_block
    wanted = grams.ceil_div(supply.bag)
    draws = draw_bags(supply.lots, order, edit left, batch.day, wanted)
    missing = wanted - draws.sum(draw => draw.bags)
    var purchase: Purchase? = none
    if missing > 0 {
      proof a_lack_is_final(farm, id, today, order, batches, at + 1)
      purchase = Purchase { day: try buying_day(supply, today, batch.day), bags: missing }
    }

    sources.push(Source { batch, grams, draws, purchase })
  }

  sources
}

spec fn bought_for(source: Source, ordered: Int, needed: Int) -> Int {
  purchase = source.purchase else return 0
  if purchase.day == ordered and source.batch.day == needed { purchase.bags } else { 0 }
}

// Adds up the purchases, by the Monday that they're ordered on and the day that they're for.
pub fn to_buy(sources: [Source]) -> Map<(Monday, Day), Int> {
  claim every ordered: Monday, needed: Day {
    (result.get((ordered, needed)) else 0)
      == sources.sum(source => bought_for(source, ordered, needed))
  }

  var totals = Map<(Monday, Day), Int>()
  for source in sources {
    if source.purchase is some(purchase) {
      totals.get_or_insert((purchase.day, source.batch.day), 0) += purchase.bags
    }
  }

  totals
}

// Returns the number of bags in each lot that no batch takes.
pub fn unused(supply: Supply, sources: [Source]) -> List<Int> {
  claim result.size == supply.lots.size
  claim every index, lot in supply.lots {
    result[index] == lot.bags - sources.sum(source => drawn(source.draws, index))
  }

  var left: List<Int> = supply.lots.map(lot => lot.bags)
  for source in sources {
    for draw in source.draws { left[draw.lot] -= draw.bags }
  }

  left
}

spec fn opened_on(source: Source, day: Int, lot: Int) -> Int {
  if source.batch.day == day { drawn(source.draws, lot) } else { 0 }
}

spec fn bought_ahead(source: Source, day: Int) -> Int {
  purchase = source.purchase else return 0
  if purchase.day == day and source.batch.day > day { purchase.bags } else { 0 }
}

// Each lot has lost just the bags that today's batches opened. What was bought today for later
// batches is one more lot, which doesn't expire.
pub spec fn is_stock_after(supply: Supply, today: Int, sources: [Source], lots: [Lot]) -> Bool {
  if lots.size != supply.lots.size + 1 { return false }
  bought = lots[supply.lots.size]
  bought.bags == sources.sum(source => bought_ahead(source, today))
    and bought.arrives is some(arrival)
    and arrival == today + supply.lead_days
    and bought.expires is none
    and every index, lot in supply.lots {
      lots[index].bags == lot.bags - sources.sum(source => opened_on(source, today, index))
        and lots[index].arrives == lot.arrives
        and lots[index].expires == lot.expires
    }
}

// Returns the supply's stock once today's sheet has been followed.
pub fn lots_after(supply: Supply, today: Monday, sources: [Source]) -> List<Lot> {
  claim is_stock_after(supply, today, sources, result)

  left = unused(supply, sources.filter(source => source.batch.day == today))
  var lots = copy supply.lots, bought = 0
  for index, edit lot in lots { lot.bags = left[index] }
  for source in sources {
    if source.batch.day > today and source.purchase is some(purchase) and purchase.day == today {
      bought += purchase.bags
    }
  }

  lots.push(Lot { line: 0, bags: bought, arrives: today + supply.lead_days })
  lots
}
