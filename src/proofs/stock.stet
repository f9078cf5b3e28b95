// Says just when `allot` finds the bags, and shows that only some of the batches decide that.
part of stock

import time

// A shelf, and the grams that the latest batch still wanted. `last` is the lot that it drew on
// last.
spec data Tally {
  lots: List<Lot>,
  left: List<Int>,
  order: List<Int>,
  missing: Int = 0,
  last: Int = -1,
}

// The tally once a batch has taken all that it can from the first `count` lots in turn.
spec fn after_draws(supply: Supply, start: Tally, day: Int, count: Int) -> Tally {
  claim result.left.size == start.left.size

  if count <= 0 or count > start.order.size { return start }
  tally = after_draws(supply, start, day, count - 1)
  at = start.order[count - 1]
  if not (0 <= at < tally.left.size and at < start.lots.size) { return tally }
  if tally.missing <= 0 or tally.left[at] == 0 or not is_good_on(supply, start.lots[at], day) {
    return tally
  }

  is_sealed = start.lots[at].opened is none
  amount =
    min(tally.left[at], if is_sealed { tally.missing.ceil_div(supply.bag) } else { tally.missing })
  Tally {
    ..tally,
    left: tally.left.with_item_at(at, tally.left[at] - amount),
    missing: tally.missing - if is_sealed { amount * supply.bag } else { amount },
    last: at,
  }
}

spec fn after_putting_back(supply: Supply, tally: Tally, day: Day, rest: Lot) -> Tally {
  kept = tally.order.filter(
    at => tally.left.get(at) is some(left)
      and left > 0
      and tally.lots.get(at) is some(lot)
      and not has_spoiled(supply, lot, day)
  )
  place =
    kept.count(at => tally.lots.get(at) is some(lot) and turn(supply, lot) <= turn(supply, rest))
  Tally {
    lots: tally.lots + [rest],
    left: tally.left + [Int(rest.amount)],
    order: kept[..place] + [tally.lots.size] + kept[place..],
  }
}

// The tally after these batches, or none if one lacks bags that can't be bought in time.
spec fn left_after(
  farm: Farm,
  id: SupplyId,
  today: Int,
  order: [Size],
  batches: [Batch],
) -> Tally? {
  supply = farm.supplies.get(Int(id)) else return none
  batch = batches.last() else return Tally {
    lots: supply.lots,
    left: supply.lots.map(lot => Int(lot.amount)),
    order: order.map(at => Int(at)),
  }

  before = left_after(farm, id, today, order, batches[..batches.size - 1]) else return none
  if recipe_grams(farm, batch, id) == 0 { return before }
  start = Tally { ..before, missing: batch.blocks * recipe_grams(farm, batch, id), last: -1 }
  tally = after_draws(supply, start, batch.day, start.order.size)
  if tally.missing > 0 and batch.day < today + supply.lead_days { return none }
  spare = (-tally.missing).floor_mod(supply.bag)
  if spare == 0 or supply.keeps_days is none { return tally }
  opened = time.DayNumber.of(batch.day) else return tally
  expires = if tally.missing > 0 { none } else { tally.lots.get(tally.last)?.expires }
  after_putting_back(supply, tally, batch.day, Lot { line: 0, amount: spare, expires, opened })
}

proof fn a_lack_is_final(
  farm: Farm,
  id: SupplyId,
  today: Int,
  order: [Size],
  batches: [Batch],
  done: Int,
) {
  require 0 <= done <= batches.size
  claim if left_after(farm, id, today, order, batches[..done]) is none {
    left_after(farm, id, today, order, batches) is none
  }

  if done < batches.size {
    a_lack_is_final(farm, id, today, order, batches[..batches.size - 1], done)
  }
}

pub spec fn can_allot(farm: Farm, id: SupplyId, today: Int, batches: [Batch]) -> Bool {
  opaque
  supply = farm.supplies.get(Int(id)) else return false
  left_after(farm, id, today, in_turn(supply), batches) is not none
}

// The batch is made with this supply, and starts before a purchase could arrive.
pub spec fn needs_stock(farm: Farm, id: SupplyId, today: Int, batch: Batch) -> Bool {
  supply = farm.supplies.get(Int(id)) else return false
  recipe_grams(farm, batch, id) > 0 and batch.day < today + supply.lead_days
}

proof fn early_ones_decide(farm: Farm, id: SupplyId, today: Int, order: [Size], batches: [Batch]) {
  require Int(id) < farm.supplies.size
  require batches.sorted((a, b) => a.day < b.day)

  spec all = left_after(farm, id, today, order, batches)
  spec early =
    left_after(farm, id, today, order, batches.filter(batch => needs_stock(farm, id, today, batch)))
  claim (all is none) == (early is none)
  claim if every batch in batches { batch.day < today + farm.supplies[id].lead_days } {
    all == early
  }

  if batches.size > 0 {
    early_ones_decide(farm, id, today, order, batches[..batches.size - 1])
  }
}

// The other batches come later, or don't use the supply, so they can't take these ones' bags.
pub proof fn only_early_batches_can_lack(farm: Farm, id: SupplyId, today: Int, batches: [Batch]) {
  require batches.sorted((a, b) => a.day < b.day)
  claim can_allot(farm, id, today, batches)
    == can_allot(farm, id, today, batches.filter(batch => needs_stock(farm, id, today, batch)))

  if farm.supplies.get(Int(id)) is some(supply) {
    early_ones_decide(farm, id, today, in_turn(supply), batches)
  }
}

pub proof fn finds_a_source(
  farm: Farm,
  id: SupplyId,
  today: Int,
  batches: [Batch],
  sources: [Source],
  batch: Batch,
) {
  require is_sound(farm, id, today, batches, sources), batches.has(batch)
  require farm.crops.get(Int(batch.crop)) is some(crop)
    and (id == crop.spawn.supply or id == crop.substrate.supply)
  claim any source in sources { source.batch == batch }
}
