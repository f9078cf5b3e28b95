// Says what a shelf holds and just when `allot` finds the bags, and shows that only some of the
// batches decide that.
part of shelf

import time

spec fn Shelf.lots(self, supply: Supply) -> [Lot] { supply.lots + @rests }

spec fn Shelf.fits(self, supply: Supply) -> Bool {
  @left.size == supply.lots.size + @rests.size
    and (every at in @order { at < @left.size })
    and every at, lot in @lots(supply) { is_whole(supply, lot, @left[at]) }
}

spec fn is_gone(supply: Supply, lots: [Lot], left: [Int], at: Int, day: Day) -> Bool {
  not (lots.get(at) is some(lot)
    and left.get(at) is some(amount)
    and amount > 0
    and not has_spoiled(supply, lot, day))
}

// Every lot has a turn, unless it's empty or has spoiled by this day.
spec fn Shelf.offers_all(self, supply: Supply, day: Day) -> Bool {
  every at in 0..@left.size {
    @order.has(at) or is_gone(supply, @lots(supply), @left, at, day)
  }
}

// The shelf has lost the source's draws, and gained its rest.
spec fn Shelf.follows(self, before: Shelf, source: Source) -> Bool {
  gained: [Lot] = if source.rest is some(rest) { [Lot.opened(rest)] } else { [] }
  @rests == before.rests + gained
    and @left.size == before.left.size + gained.size
    and (if source.rest is some(rest) { @left[before.left.size] == rest.grams } else { true })
    and every at in 0..before.left.size { @left[at] + drawn(source.draws, at) == before.left[at] }
}

spec fn Shelf.is_left_by(self, supply: Supply, sources: [Source]) -> Bool {
  lots = lots_of(supply, sources)
  @rests == rests_of(sources) and @left.size == lots.size and every at: Int {
    taken = sources.sum(source => drawn(source.draws, at))
    if 0 <= at < lots.size { @left[at] + taken == grams_in(supply, lots[at]) } else { taken == 0 }
  }
}

proof fn one_more_source(
  supply: Supply,
  sources: [Source],
  source: Source,
  before: Shelf,
  after: Shelf,
) {
  spec lots = before.lots(supply)

  require before.is_left_by(supply, sources), after.follows(before, source)
  require has_just_enough(supply, source), keeps_the_rest(supply, lots, source)
  require draws_good_bags(supply, lots, source.draws, source.batch.day)
  require if source.purchase is not none {
    every index, lot in lots {
      after.left[index] == 0 or not is_good_on(supply, lot, source.batch.day)
    }
  }

  claim after.is_left_by(supply, sources + [source])
  claim is_sound_after(supply, sources, source)
}

// A shelf, with no limit on its numbers.
spec data Tally { rests: List<Lot>, left: List<Int>, order: List<Int> }

spec fn Shelf.tally(self) -> Tally { Tally { rests: @rests, left: @left, order: @order } }

spec fn cleared_out(supply: Supply, tally: Tally, day: Day) -> Tally {
  lots = supply.lots + tally.rests
  first_good = tally.order.find_where(at => not is_gone(supply, lots, tally.left, at, day))
  Tally { ..tally, order: tally.order[(first_good else tally.order.size)..] }
}

spec fn with_rest(supply: Supply, tally: Tally, rest: OpenedBag) -> Tally {
  lots = supply.lots + tally.rests
  place = tally.order.find_where(
    at => lots.get(at) is some(lot) and turn(supply, lot) > turn(supply, :opened(rest))
  ) else tally.order.size
  Tally {
    rests: tally.rests + [Lot.opened(rest)],
    left: tally.left + [Int(rest.grams)],
    order: tally.order[..place] + [tally.left.size] + tally.order[place..],
  }
}

// What's in each lot, the grams that a batch still wants, and the lot that it drew on last.
spec data Drawing { left: List<Int>, missing: Int, last: Int? }

// How things stand once a batch has taken all that it can from the lots in `order`.
spec fn after_draws(
  supply: Supply,
  lots: [Lot],
  order: [Int],
  start: Drawing,
  day: Int,
) -> Drawing {
  claim result.left.size == start.left.size

  at = order.last() else return start
  now = after_draws(supply, lots, order[..order.size - 1], start, day)
  if not (0 <= at < now.left.size and at < lots.size) { return now }
  if now.missing <= 0 or now.left[at] == 0 or not is_good_on(supply, lots[at], day) { return now }
  wanted = if lots[at] is :sealed(_) {
    now.missing.ceil_div(supply.bag) * supply.bag
  } else {
    now.missing
  }

  taken = min(now.left[at], wanted)
  Drawing {
    left: now.left.with_item_at(at, now.left[at] - taken),
    missing: now.missing - taken,
    last: at,
  }
}

proof fn no_more_is_drawn(
  supply: Supply,
  lots: [Lot],
  order: [Int],
  start: Drawing,
  day: Int,
  done: Int,
) {
  require 0 <= done <= order.size
  require after_draws(supply, lots, order[..done], start, day).missing <= 0
  claim after_draws(supply, lots, order, start, day)
    == after_draws(supply, lots, order[..done], start, day)

  if done < order.size {
    no_more_is_drawn(supply, lots, order[..order.size - 1], start, day, done)
  }
}

// The tally after one batch, or none if it lacks bags that can't be bought in time.
spec fn after_serving(supply: Supply, today: Int, before: Tally, day: Day, grams: Int) -> Tally? {
  opaque

  claim if can_arrive(supply, today, day) { result is not none }

  lots = supply.lots + before.rests
  cleared = cleared_out(supply, before, day)
  start = Drawing { left: before.left, missing: grams, last: none }
  end = after_draws(supply, lots, cleared.order, start, day)
  if end.missing > 0 and not can_arrive(supply, today, day) { return none }
  tally = Tally { ..cleared, left: end.left }
  spare = if end.missing > 0 {
    end.missing.ceil_div(supply.bag) * supply.bag - end.missing
  } else {
    -end.missing
  }

  if not 0 < spare < supply.bag or supply.keeps_days is none { return tally }
  opened = time.DayNumber.of(day) else return tally
  expires = if end.missing <= 0 and end.last is some(at) { lots.get(at)?.expires() } else { none }
  with_rest(supply, tally, OpenedBag { grams: spare, expires, opened })
}

// The tally after these batches, or none if one lacks bags that can't be bought in time.
spec fn left_after(
  farm: Farm,
  id: SupplyId,
  today: Int,
  order: [Size],
  batches: [Batch],
) -> Tally? {
  supply = farm.supplies.get(Int(id)) else return none
  batch = batches.last()
    else return Tally { rests: [], left: supply.lots.map(lot => grams_in(supply, lot)), order }
  before = left_after(farm, id, today, order, batches[..batches.size - 1]) else return none
  if recipe_grams(farm, batch, id) == 0 { return before }
  after_serving(supply, today, before, batch.day, batch.blocks * recipe_grams(farm, batch, id))
}

proof fn a_lack_is_final(
  farm: Farm,
  id: SupplyId,
  today: Int,
  order: [Size],
  batches: [Batch],
  done: Int,
) {
  require 0 <= done <= batches.size
  claim if left_after(farm, id, today, order, batches[..done]) is none {
    left_after(farm, id, today, order, batches) is none
  }

  if done < batches.size {
    a_lack_is_final(farm, id, today, order, batches[..batches.size - 1], done)
  }
}

pub spec fn can_allot(farm: Farm, id: SupplyId, today: Int, batches: [Batch]) -> Bool {
  opaque
  supply = farm.supplies.get(Int(id)) else return false
  left_after(farm, id, today, in_turn(supply), batches) is not none
}

// The batch is made with this supply, and starts before a purchase could arrive.
pub spec fn needs_stock(farm: Farm, id: SupplyId, today: Int, batch: Batch) -> Bool {
  supply = farm.supplies.get(Int(id)) else return false
  recipe_grams(farm, batch, id) > 0 and not can_arrive(supply, today, batch.day)
}

proof fn early_ones_decide(farm: Farm, id: SupplyId, today: Int, order: [Size], batches: [Batch]) {
  require Int(id) < farm.supplies.size
  require batches.sorted((a, b) => a.day < b.day)

  spec all = left_after(farm, id, today, order, batches)
  spec early =
    left_after(farm, id, today, order, batches.filter(batch => needs_stock(farm, id, today, batch)))
  claim (all is none) == (early is none)
  claim if every batch in batches { not can_arrive(farm.supplies[id], today, batch.day) } {
    all == early
  }

  if batches.size > 0 {
    early_ones_decide(farm, id, today, order, batches[..batches.size - 1])
  }
}

// The other batches come later, or don't use the supply, so they can't take these ones' bags.
pub proof fn only_early_batches_can_lack(farm: Farm, id: SupplyId, today: Int, batches: [Batch]) {
  require batches.sorted((a, b) => a.day < b.day)
  claim can_allot(farm, id, today, batches)
    == can_allot(farm, id, today, batches.filter(batch => needs_stock(farm, id, today, batch)))

  if farm.supplies.get(Int(id)) is some(supply) {
    early_ones_decide(farm, id, today, in_turn(supply), batches)
  }
}
