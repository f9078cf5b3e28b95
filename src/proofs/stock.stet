// Says just when `allot` finds the bags, and shows that only some of the batches decide that.
part of stock

// The bags in each lot, and how many a batch still wants.
spec data Shelf { left: List<Int>, missing: Int }

spec fn is_good_on(lot: Lot, day: Int) -> Bool {
  not (lot.expires is some(expiry) and expiry <= day)
    and not (lot.arrives is some(arrival) and arrival > day)
}

// The shelf once a batch has taken all that it can from the lots in `order`.
spec fn after_draws(lots: [Lot], order: [Size], start: Shelf, day: Int) -> Shelf {
  claim result.left.size == start.left.size

  at = order.last() else return start
  shelf = after_draws(lots, order[..order.size - 1], start, day)
  if not (at < shelf.left.size and at < lots.size and is_good_on(lots[at], day)) { return shelf }
  bags = min(shelf.left[at], shelf.missing)
  Shelf { left: shelf.left.with_item_at(at, shelf.left[at] - bags), missing: shelf.missing - bags }
}

proof fn no_more_is_drawn(lots: [Lot], order: [Size], start: Shelf, day: Int, done: Int) {
  require 0 <= done <= order.size
  require after_draws(lots, order[..done], start, day).missing == 0
  require every bags in after_draws(lots, order[..done], start, day).left { bags >= 0 }
  claim after_draws(lots, order, start, day) == after_draws(lots, order[..done], start, day)

  if done < order.size {
    no_more_is_drawn(lots, order[..order.size - 1], start, day, done)
  }
}

// The bags in each lot after these batches, or none if one lacks bags that can't be bought in time.
spec fn left_after(
  farm: Farm,
  id: SupplyId,
  today: Int,
  order: [Size],
  batches: [Batch],
) -> List<Int>? {
  supply = farm.supplies.get(Int(id)) else return none
  batch = batches.last() else return supply.lots.map(lot => Int(lot.bags))
  left = left_after(farm, id, today, order, batches[..batches.size - 1]) else return none
  if recipe_grams(farm, batch, id) == 0 { return left }
  missing = (batch.blocks * recipe_grams(farm, batch, id)).ceil_div(supply.bag)
  shelf = after_draws(supply.lots, order, Shelf { left, missing }, batch.day)
  if shelf.missing > 0 and batch.day < today + supply.lead_days { none } else { shelf.left }
}

proof fn a_lack_is_final(
  farm: Farm,
  id: SupplyId,
  today: Int,
  order: [Size],
  batches: [Batch],
  done: Int,
) {
  require 0 <= done <= batches.size
  claim if left_after(farm, id, today, order, batches[..done]) is none {
    left_after(farm, id, today, order, batches) is none
  }

  if done < batches.size {
    a_lack_is_final(farm, id, today, order, batches[..batches.size - 1], done)
  }
}

pub spec fn can_allot(farm: Farm, id: SupplyId, today: Int, batches: [Batch]) -> Bool {
  opaque
  supply = farm.supplies.get(Int(id)) else return false
  left_after(farm, id, today, by_expiry(supply.lots), batches) is not none
}

// The batch is made with this supply, and starts before a purchase could arrive.
pub spec fn needs_stock(farm: Farm, id: SupplyId, today: Int, batch: Batch) -> Bool {
  supply = farm.supplies.get(Int(id)) else return false
  recipe_grams(farm, batch, id) > 0 and batch.day < today + supply.lead_days
}

proof fn early_ones_decide(farm: Farm, id: SupplyId, today: Int, order: [Size], batches: [Batch]) {
  require Int(id) < farm.supplies.size
  require batches.sorted((a, b) => a.day < b.day)

  spec all = left_after(farm, id, today, order, batches)
  spec early =
    left_after(farm, id, today, order, batches.filter(batch => needs_stock(farm, id, today, batch)))
  claim (all is none) == (early is none)
  claim if every batch in batches { batch.day < today + farm.supplies[id].lead_days } {
    all == early
  }

  if batches.size > 0 {
    early_ones_decide(farm, id, today, order, batches[..batches.size - 1])
  }
}

// The other batches come later, or don't use the supply, so they can't take these ones' bags.
pub proof fn only_early_batches_can_lack(farm: Farm, id: SupplyId, today: Int, batches: [Batch]) {
  require batches.sorted((a, b) => a.day < b.day)
  claim can_allot(farm, id, today, batches)
    == can_allot(farm, id, today, batches.filter(batch => needs_stock(farm, id, today, batch)))

  if farm.supplies.get(Int(id)) is some(supply) {
    early_ones_decide(farm, id, today, by_expiry(supply.lots), batches)
  }
}

pub proof fn finds_a_source(
  farm: Farm,
  id: SupplyId,
  today: Int,
  batches: [Batch],
  sources: [Source],
  batch: Batch,
) {
  require is_sound(farm, id, today, batches, sources), batches.has(batch)
  require farm.crops.get(Int(batch.crop)) is some(crop)
    and (id == crop.spawn.supply or id == crop.substrate.supply)
  claim any source in sources { source.batch == batch }
}
