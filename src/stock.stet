// Says where a batch gets a supply, and states the rules that this has to follow. The code in
// shelf.stet finds the bags, and is proved against these rules.
import ./calendar { Day, Monday }
import ./farm { Bags, Batch, Farm, Lot, OpenedBag, Supply, SupplyId }
import ./weights { Grams }

// What a batch takes from the lot at this position in `lots_of`. Sealed bags are taken whole, even
// if the batch then has more than it uses.
pub data Draw { lot: Size, grams: Grams }

// `day` is when it's ordered.
pub data Purchase { day: Monday, arrives: Day, bags: Bags }

// Where one batch gets one supply, in the order used. If the supply keeps, `rest` is what the batch
// leaves in the last bag that it opens.
pub data Source {
  batch: Batch,
  grams: Grams,
  draws: List<Draw>,
  purchase: Purchase?,
  rest: OpenedBag?,
}

pub spec fn lots_of(supply: Supply, sources: [Source]) -> [Lot] { supply.lots + rests_of(sources) }

pub spec fn rests_of(sources: [Source]) -> [Lot] {
  sources.filter_map(source => if source.rest is some(bag) { Lot.opened(bag) } else { none })
}

pub spec fn grams_in(supply: Supply, lot: Lot) -> Int {
  match lot {
    :sealed(sealed) => sealed.bags * supply.bag
    :opened(bag) => bag.grams
  }
}

// These grams could be taken from the lot without leaving a part of a sealed bag.
pub spec fn is_whole(supply: Supply, lot: Lot, grams: Int) -> Bool {
  lot is :opened(_) or grams % supply.bag == 0
}

pub spec fn drawn(draws: [Draw], lot: Int) -> Int {
  draws.sum(draw => if draw.lot == lot { draw.grams } else { 0 })
}

// No row gives more sealed bags than it has, and no opened bag more than is in it.
spec fn overdraws_no_lot(supply: Supply, sources: [Source]) -> Bool {
  every index, lot in lots_of(supply, sources) {
    sources.sum(source => drawn(source.draws, index)) <= grams_in(supply, lot)
  }
}

// It has arrived by this day, and expires after it. If it's opened, that was within its keeping
// time.
pub spec fn is_good_on(supply: Supply, lot: Lot, day: Int) -> Bool {
  match lot {
    :sealed(sealed) => not (sealed.expires is some(expiry) and expiry <= day)
      and not (sealed.arrives is some(arrival) and arrival > day)
    :opened(bag) => not (bag.expires is some(expiry) and expiry <= day)
      and supply.keeps_days is some(keeps)
      and bag.opened <= day <= bag.opened + keeps
  }
}

pub spec fn draws_good_bags(supply: Supply, lots: [Lot], draws: [Draw], day: Int) -> Bool {
  every draw in draws {
    draw.lot < lots.size
      and is_good_on(supply, lots[draw.lot], day)
      and is_whole(supply, lots[draw.lot], draw.grams)
  }
}

// The supplier is open on a Monday that isn't past, and from which bags would arrive by this day.
pub spec fn can_arrive(supply: Supply, today: Int, day: Int) -> Bool {
  any monday: Monday {
    today <= monday <= day - supply.lead_days and not supply.closed.has(monday)
  }
}

// Some bags are ordered on a Monday that will get them there, and that isn't past. The supplier is
// open then, and closed on every later Monday that would do.
pub spec fn buys_in_time(supply: Supply, source: Source, today: Int) -> Bool {
  if source.purchase is some(purchase) {
    purchase.bags > 0
      and today <= purchase.day
      and purchase.arrives == purchase.day + supply.lead_days
      and purchase.arrives <= source.batch.day
      and not supply.closed.has(purchase.day)
      and not can_arrive(supply, purchase.day + 7, source.batch.day)
  } else {
    true
  }
}

// What the batch's recipe calls for of a supply, for each block.
pub spec fn recipe_grams(farm: Farm, batch: Batch, id: SupplyId) -> Int {
  crop = farm.crops.get(Int(batch.crop)) else return 0
  spawn = if crop.spawn.supply == id { crop.spawn.per_block } else { 0 }
  substrate = if crop.substrate.supply == id { crop.substrate.per_block } else { 0 }
  spawn + substrate
}

pub spec fn weight_of(draws: [Draw]) -> Int { draws.sum(draw => draw.grams) }

// How much more the batch has drawn and bought than it uses.
spec fn surplus(supply: Supply, source: Source) -> Int {
  bought = if source.purchase is some(purchase) { purchase.bags } else { 0 }
  weight_of(source.draws) + bought * supply.bag - source.grams
}

// The batch has its full weight, and wouldn't with one bag fewer.
pub spec fn has_just_enough(supply: Supply, source: Source) -> Bool {
  0 <= surplus(supply, source) < supply.bag
}

pub spec fn ends_with_sealed_bag(lots: [Lot], draws: [Draw]) -> Bool {
  draws.last() is some(last) and last.grams > 0 and lots.get(last.lot) is some(:sealed(_))
}

// If the supply keeps, just the surplus stays, as one bag that's opened on the batch's day. It's
// the last bag that the batch took, which was sealed, and it has the same expiry date.
pub spec fn keeps_the_rest(supply: Supply, lots: [Lot], source: Source) -> Bool {
  if supply.keeps_days is none or surplus(supply, source) == 0 { return source.rest is none }
  rest = source.rest else return false
  rest.grams == surplus(supply, source)
    and rest.opened == source.batch.day
    and if source.purchase is none {
      ends_with_sealed_bag(lots, source.draws)
        and lots[source.draws[source.draws.size - 1].lot] is :sealed(sealed)
        and rest.expires == sealed.expires
    } else {
      rest.expires is none
    }
}

// If the batch buys, then it and the earlier ones have emptied every lot that it could use.
spec fn buys_last(supply: Supply, earlier: [Source], source: Source) -> Bool {
  source.purchase is none or every index, lot in lots_of(supply, earlier) {
    if is_good_on(supply, lot, source.batch.day) {
      earlier.sum(each => drawn(each.draws, index)) + drawn(source.draws, index)
        == grams_in(supply, lot)
    }
  }
}

// The rules for one batch. It can only draw on the stock, and on what the earlier batches left.
pub spec fn is_sound_after(supply: Supply, earlier: [Source], source: Source) -> Bool {
  opaque
  lots = lots_of(supply, earlier)
  has_just_enough(supply, source)
    and draws_good_bags(supply, lots, source.draws, source.batch.day)
    and keeps_the_rest(supply, lots, source)
    and buys_last(supply, earlier, source)
}

// The stock rules, for all the batches that are made with one supply.
pub spec fn is_sound(
  farm: Farm,
  id: SupplyId,
  today: Int,
  batches: [Batch],
  sources: [Source],
) -> Bool {
  supply = farm.supplies.get(Int(id)) else return false
  sources.map(source => source.batch) == batches.filter(batch => recipe_grams(farm, batch, id) > 0)
    and overdraws_no_lot(supply, sources)
    and (every at, source in sources { is_sound_after(supply, sources[..at], source) })
    and every source in sources {
      source.grams == source.batch.blocks * recipe_grams(farm, source.batch, id)
        and buys_in_time(supply, source, today)
    }
}

// Under these rules, a batch has a source for both its spawn and its substrate.
pub proof fn finds_a_source(
  farm: Farm,
  id: SupplyId,
  today: Int,
  batches: [Batch],
  sources: [Source],
  batch: Batch,
) {
  require is_sound(farm, id, today, batches, sources), batches.has(batch)
  require farm.crops.get(Int(batch.crop)) is some(crop)
    and (id == crop.spawn.supply or id == crop.substrate.supply)
  claim any source in sources { source.batch == batch }
}
