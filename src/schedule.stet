// Chooses the new batches, by working backward from each order that the harvests don't cover.
part proofs/schedule, proofs/yields

import ./calendar { Monday }
import ./demand { Order }
import ./farm { Batch, Blocks, Crop, CropId, Farm, Flush, SupplyId }
import ./harvests { Harvest, Unsold, batch_yield, block_share, grown, ordered, picked }
import ./shelf
import ./stock
import ./weights { Grams }

// The blocks to inoculate. A crop has at most one batch on a Monday, which its orders share.
pub type Schedule {
  pub readonly today: Monday,
  blocks: Map<(Monday, CropId), Blocks>,
  mondays: List<Monday>,  // These are the days that have blocks, from the earliest.
}
  claim every key, blocks in @blocks { key.0 >= @today and blocks > 0 }
  claim every key, _ in @blocks { @mondays.has(key.0) }
  claim @mondays.strictly_sorted((a, b) => a < b)

spec fn comes_before(a: Batch, b: Batch) -> Bool {
  a.day < b.day or (a.day == b.day and Int(a.crop) < Int(b.crop))
}

// The batches go by day and then by crop, and no two have both the same.
spec fn is_in_order(batches: [Batch]) -> Bool {
  batches.strictly_sorted((a, b) => comes_before(a, b))
}

// Each batch has a recipe, and every supply has the bags for all of them.
pub spec fn Schedule.has_all_bags(self, farm: Farm) -> Bool {
  is_fully_supplied(farm, self, none) and every key, _ in @blocks { farm.has_recipe(key.1) }
}

pub spec fn Schedule.listed(self) -> [Batch] {
  @blocks.entry_list()
    .map(entry => Batch { crop: entry.key.1, blocks: entry.value, day: entry.key.0 })
}

// Spawn and substrate that are ordered as soon as their suppliers are open would both be here by
// the Monday whose batch has its first flush in this week.
pub spec fn has_time(farm: Farm, today: Int, id: CropId, monday: Int) -> Bool {
  crop = farm.crops.get(Int(id)) else return false
  start = monday - crop.flushes[0].days / 7 * 7
  can_buy_both(farm, id, today, start)
}

spec fn can_buy_both(farm: Farm, id: CropId, today: Int, day: Int) -> Bool {
  crop = farm.crops.get(Int(id)) else return false
  can_buy(farm, crop.spawn.supply, today, day) and can_buy(farm, crop.substrate.supply, today, day)
}

spec fn can_buy(farm: Farm, id: SupplyId, today: Int, day: Int) -> Bool {
  farm.supplies.get(Int(id)) is some(supply) and stock.can_arrive(supply, today, day)
}

// Why no more can be grown for an order.
pub type Obstacle = too_late | lacks(List<SupplyId>)

// Serves the orders in turn, so an order only gets scarce stock that those before it don't need.
pub fn for_orders(farm: Farm, today: Monday, expected: [Harvest], orders: [Order]) -> Schedule {
  claim result.today == today and result.has_all_bags(farm)

  // Wherever there's time, enough is grown for all the orders.
  claim every id: CropId, week: Monday {
    if has_time(farm, today, id, week) {
      ordered(orders, id, week)
        <= picked(expected, id, week) + grown(farm, result.listed(), id, week)
    }
  }

  // And no block is grown that they could do without.
  claim every batch in result.listed() {
    any week: Monday {
      lost = block_share(farm, batch, week)
      total = picked(expected, batch.crop, week) + grown(farm, result.listed(), batch.crop, week)
      lost > 0 and total - lost < ordered(orders, batch.crop, week)
    }
  }

  var draft = Draft.new(farm, today, expected, []), has_early_start = false
  for at, order in orders {
    invariant draft.is_for(farm, today, expected, orders[..at])

    if draft.serve(farm, order) { has_early_start = true }

    // An early start has other flushes, which may do the work of blocks that were added before it.
    if has_early_start and orders.get(at + 1)?.monday != order.monday {
      draft.drop_spare_blocks(farm, expected, orders[..at + 1])
      has_early_start = false
    }
  }

  // With this, the claim doesn't rest on early starts being the only source of spare blocks.
  draft.drop_spare_blocks(farm, expected, orders)
  draft.schedule
}

// A schedule for the orders so far, and the mushrooms that they leave over.
type Draft { schedule: Schedule, unsold: Unsold }

// What has been sold of a crop in a week, less what the growing batches yield in it.
spec fn Draft.sold(self, farm: Farm, id: CropId, week: Monday) -> Int {
  grown(farm, @schedule.listed(), id, week) - @unsold.left(id, week)
}

// No more is sold than these orders ask for, and no less wherever there's time.
spec fn Draft.is_for(self, farm: Farm, today: Int, expected: [Harvest], orders: [Order]) -> Bool {
  @schedule.today == today and @schedule.has_all_bags(farm) and every id: CropId, week: Monday {
    sold = picked(expected, id, week) + @sold(farm, id, week)
    sold <= ordered(orders, id, week)
      and (sold == ordered(orders, id, week) or not has_time(farm, today, id, week))
  }
}

// Begins with these batches, and no orders.
fn Draft.new(farm: Farm, today: Monday, expected: [Harvest], batches: [Batch]) -> Draft {
  claim result.is_for(farm, today, expected, [])

  var draft = Draft {
    schedule: Schedule { today, blocks: Map(), mondays: [] },
    unsold: Unsold.new(),
  }

  draft.unsold.add(expected)
  proof nothing_needs_no_bags(farm, draft.schedule)
  for batch in batches {
    _ = draft.add_up_to(farm, batch.crop, batch.day, batch.blocks)
  }

  draft
}

fn Draft.add_up_to(edit self, farm: Farm, crop: CropId, monday: Monday, wanted: Blocks) -> Blocks {
  proved require @schedule.has_all_bags(farm)
  claim @schedule.today == (old @schedule).today and @schedule.has_all_bags(farm)
  claim if can_buy_both(farm, crop, @schedule.today, monday) { result == wanted }
  claim every id: CropId, week: Monday {
    more = batch_yield(farm, Batch { crop, blocks: result, day: monday }, id, week)
    @unsold.left(id, week) == (old @unsold).left(id, week) + more
      and grown(farm, @schedule.listed(), id, week)
        == grown(farm, (old @schedule).listed(), id, week) + more
  }

  blocks = @schedule.add_up_to(farm, crop, monday, wanted)
  @unsold.add(harvests.of_batch(farm, Batch { crop, blocks, day: monday }))
  blocks
}

// Adds the blocks that the order needs, as far as there are bags. Returns true if some of them
// start early, for a later flush.
fn Draft.serve(edit self, farm: Farm, order: Order) -> Bool {
  proved require @schedule.has_all_bags(farm)
  claim @schedule.today == (old @schedule).today and @schedule.has_all_bags(farm)
  claim every id: CropId, week: Monday {
    sold = @sold(farm, id, week) - (old self).sold(farm, id, week)
    sold <= ordered([order], id, week)
      and (sold == ordered([order], id, week) or not has_time(farm, @schedule.today, id, week))
  }

  crop = farm.crops[order.crop]
  var starts_early = false

  // A later flush needs an earlier start, which helps if stock is about to expire.
  for tried, flush in crop.flushes {
    invariant @schedule.today == (old @schedule).today and @schedule.has_all_bags(farm)
    invariant every id: CropId, week: Monday {
      @sold(farm, id, week) == (old self).sold(farm, id, week)
    }

    invariant if tried > 0 and has_time(farm, @schedule.today, order.crop, order.monday) {
      @unsold.left(order.crop, order.monday) >= order.weight
    }

    shortfall = order.weight - @unsold.left(order.crop, order.monday)
    monday = start_for(order, flush)
    if shortfall <= 0 or monday < @schedule.today { break }
    wanted = shortfall.ceil_div(yield_in_week_of(crop, flush))
    blocks = @add_up_to(farm, order.crop, monday, wanted)
    proof yields_in_week(farm, order, flush, Batch { crop: order.crop, blocks, day: monday })
    if tried > 0 and blocks > 0 { starts_early = true }
  }

  _ = @unsold.sell(order)
  starts_early
}

// Leaves out the blocks that none of the orders needs, and offers their bags to those that are
// short. No order gets less, and another round is only needed if one got more, so this ends.
fn Draft.drop_spare_blocks(edit self, farm: Farm, expected: [Harvest], served: [Order]) {
  proved require @is_for(farm, @schedule.today, expected, served)
  claim @is_for(farm, (old @schedule).today, expected, served)
  claim every batch in @schedule.listed() { has_no_spare_block(farm, @unsold, batch) }

  today = @schedule.today
  while @smaller_batches(farm) is some(batches) {
    self = Draft.new(farm, today, expected, batches)
    for at, order in served {
      invariant @is_for(farm, today, expected, served[..at])

      _ = @serve(farm, order)
    }
  }
}

// Returns the batches without their spare blocks, or none if there aren't any. The latest blocks go
// first, since the early ones use the stock that would otherwise expire.
fn Draft.smaller_batches(self, farm: Farm) -> List<Batch>? {
  claim if result is none {
    every batch in @schedule.listed() { has_no_spare_block(farm, @unsold, batch) }
  }

  var batches = @schedule.batches(), unsold = copy @unsold, is_smaller = false
  spec all = batches
  for at in reverse 0..batches.size {
    invariant is_smaller or (identical(unsold, @unsold) and batches == all)
    invariant is_smaller or every batch in all[at..] { has_no_spare_block(farm, @unsold, batch) }

    spare = Batch { ..batches[at], blocks: spare_blocks(farm, unsold, batches[at]) }
    if spare.blocks == 0 { continue }
    unsold.remove(harvests.of_batch(farm, spare))
    batches[at].blocks -= spare.blocks
    is_smaller = true
  }

  if is_smaller { batches } else { none }
}

spec fn has_no_spare_block(farm: Farm, unsold: Unsold, batch: Batch) -> Bool {
  any week: Monday {
    unsold.left(batch.crop, week) < block_share(farm, batch, week)
  }
}

// Counts the batch's blocks whose every flush is unsold.
fn spare_blocks(farm: Farm, unsold: Unsold, batch: Batch) -> Blocks {
  claim if result == 0 and batch.blocks > 0 { has_no_spare_block(farm, unsold, batch) }

  crop = farm.crops[batch.crop]
  var spare = batch.blocks
  for flush in crop.flushes {
    week: Monday = batch.day + days_to_week_of(flush)
    spare = min(spare, unsold.left(batch.crop, week) / yield_in_week_of(crop, flush))
  }

  spare
}

// Returns the days from a batch's Monday to the Monday of this flush's week. A harvest serves the
// whole week that it's in, so the days beyond whole weeks don't count.
fn days_to_week_of(flush: Flush) -> Int { flush.days / 7 * 7 }

// Returns the Monday on which to inoculate, for this flush to come in the order's week.
fn start_for(order: Order, flush: Flush) -> Monday { order.monday - days_to_week_of(flush) }

// What a block yields in the week of this flush, which may have a second flush in it.
fn yield_in_week_of(crop: Crop, flush: Flush) -> Grams {
  claim result == week_yield(crop.flushes, flush.days / 7)

  crop.flushes.filter(other => other.days / 7 == flush.days / 7).sum(other => other.per_block)
}

// Adds as many of the blocks as there are bags for, and returns how many that is.
fn Schedule.add_up_to(
  edit self,
  farm: Farm,
  crop: CropId,
  monday: Monday,
  wanted: Blocks,
) -> Blocks {
  require monday >= @today
  proved require @has_all_bags(farm)
  claim @today == old @today and @has_all_bags(farm)
  claim if can_buy_both(farm, crop, @today, monday) { result == wanted }
  claim every id: CropId, week: Monday {
    grown(farm, @listed(), id, week)
      == grown(farm, (old self).listed(), id, week)
        + batch_yield(farm, Batch { crop, blocks: result, day: monday }, id, week)
  }

  // This is a binary search, which first tries them all since that usually works.
  var possible = 0, too_many = wanted + 1, blocks = wanted
  while possible + 1 < too_many {
    invariant possible == 0 or farm.has_recipe(crop)
    invariant possible == 0
      or is_fully_supplied(farm, self, Batch { crop, blocks: possible, day: monday })

    if @lacking(farm, Batch { crop, blocks, day: monday }).is_empty() {
      possible = blocks
    } else {
      too_many = blocks
    }

    blocks = (possible + too_many) / 2
  }

  spec before = self
  if possible > 0 {
    @blocks.get_or_insert((monday, crop), 0) += possible
    add_monday(edit @mondays, monday)
    prove every id: CropId, week: Monday {
      total_yield(farm, @blocks, id, week)
        == total_yield(farm, before.blocks, id, week)
          + yield_of(farm, (monday, crop), possible, id, week)
    } by {
      yields_add(farm, (monday, crop), before.blocks.get((monday, crop)) else 0, possible, id, week)
    }

    proof adding_keeps_supplied(farm, before, Batch { crop, blocks: possible, day: monday }, self)
  }

  prove every id: CropId, week: Monday {
    grown(farm, @listed(), id, week)
      == grown(farm, before.listed(), id, week)
        + batch_yield(farm, Batch { crop, blocks: possible, day: monday }, id, week)
  } by {
    grown_by_blocks(farm, self, id, week)
    grown_by_blocks(farm, before, id, week)
    yield_is_per_block(farm, Batch { crop, blocks: possible, day: monday }, id, week)
  }

  possible
}

fn add_monday(edit mondays: List<Monday>, monday: Monday) {
  proved require mondays.strictly_sorted((a, b) => a < b)
  claim mondays.strictly_sorted((a, b) => a < b)
  claim every day: Monday {
    mondays.has(day) == (day == monday or (old mondays).has(day))
  }

  at = mondays.partition_point(each => each < monday)
  if mondays.get(at) != monday { mondays.insert(at, monday) }
}

// Returns the supplies that would run out if these blocks were added.
fn Schedule.lacking(self, farm: Farm, extra: Batch) -> List<SupplyId> {
  proved require extra.day >= @today and (extra.day - @today) % 7 == 0
  claim farm.has_recipe(extra.crop)
  claim if can_buy_both(farm, extra.crop, @today, extra.day) { result.is_empty() }
  claim if result.is_empty() and @has_all_bags(farm) { is_fully_supplied(farm, self, extra) }

  // The blocks don't touch the stock of any other supply.
  crop = farm.crops[extra.crop]
  var lacks = List<SupplyId>()
  for id in [crop.spawn.supply, crop.substrate.supply] {
    if not @has_bags(farm, id, extra) { lacks.push(id) }
  }

  lacks
}

// Only the batches that start before a purchase could arrive depend on stock. It's allotted to them
// afresh each time, since the best lot for one batch depends on the others.
fn Schedule.has_bags(self, farm: Farm, id: SupplyId, extra: Batch) -> Bool {
  proved require extra.day >= @today and (extra.day - @today) % 7 == 0
  claim Int(id) < farm.supplies.size
  claim if can_buy(farm, id, @today, extra.day) { result }
  claim if result and is_supplied(farm, id, self, none) { is_supplied(farm, id, self, extra) }

  supply = farm.supplies[id]
  if shelf.buying_day(supply, @today, extra.day) is not none { return true }

  // A supplier may be closed for years, so this skips the weeks that have no batch.
  first_late = @mondays.find_where(monday => shelf.buying_day(supply, @today, monday) is not none)
  var early = List<Batch>(), mondays = copy @mondays[..(first_late else @mondays.size)]
  add_monday(edit mondays, extra.day)
  for at, monday in mondays {
    invariant is_in_order(early)
    invariant every batch: Batch {
      early.has(batch)
        == (is_planned(@blocks, extra, batch)
          and stock.recipe_grams(farm, batch, id) > 0
          and mondays[..at].has(batch.day))
    }

    for crop: CropId, recipe in farm.crops {
      invariant every batch: Batch {
        early.has(batch)
          == (is_planned(@blocks, extra, batch)
            and stock.recipe_grams(farm, batch, id) > 0
            and (mondays[..at].has(batch.day)
              or (batch.day == monday and Int(batch.crop) < Int(crop))))
      }

      if shelf.grams_per_block(recipe, id) == 0 { continue }
      var blocks = @blocks.get((monday, crop)) else 0
      if (monday, crop) == (extra.day, extra.crop) { blocks += extra.blocks }
      if blocks > 0 { early.push(Batch { crop, blocks, day: monday }) }
    }
  }

  proof one_list_decides(farm, id, self, extra, early)
  shelf.allot(farm, id, @today, early) is not none
}

// Says what stops another block from having its first flush in the week of a short order.
pub fn Schedule.obstacle(self, farm: Farm, order: Order) -> Obstacle {
  monday = start_for(order, farm.crops[order.crop].flushes[0])
  if monday < @today { return :too_late }
  :lacks(@lacking(farm, Batch { crop: order.crop, blocks: 1, day: monday }))
}

// Returns the batches by date, and then in the order of the file's crops.
pub fn Schedule.batches(self) -> List<Batch> {
  claim every batch in result {
    batch.blocks > 0 and batch.day >= @today and (batch.day - @today) % 7 == 0
  }

  claim is_in_order(result) and is_permutation(result, @listed())
  claim every batch: Batch { result.has(batch) == is_planned(@blocks, none, batch) }
  claim every batch in result {
    result.count(other => other.crop == batch.crop and other.day == batch.day) == 1
  }

  var batches = @blocks.map((key, blocks) => Batch { crop: key.1, blocks, day: key.0 })
  batches.sort_by(batch => (batch.day, batch.crop))
  batches
}
