// Chooses the new batches, by working backward from each order that the harvests don't cover.
part proofs/schedule

import ./calendar { Monday }
import ./demand { Order }
import ./farm { Batch, Blocks, Crop, CropId, Farm, Flush, SupplyId }
import ./harvests { Harvest, Unsold }
import ./stock
import ./weights { Grams }

// The blocks to inoculate. A crop has at most one batch on a Monday, which its orders share.
pub type Schedule { pub readonly today: Monday, blocks: Map<(Monday, CropId), Blocks> }
  claim every key, blocks in @blocks { key.0 >= @today and blocks > 0 }

spec fn comes_before(a: Batch, b: Batch) -> Bool {
  a.day < b.day or (a.day == b.day and Int(a.crop) < Int(b.crop))
}

// The batches go by day and then by crop, and no two have both the same.
spec fn is_in_order(batches: [Batch]) -> Bool {
  batches.strictly_sorted((a, b) => comes_before(a, b))
}

// Each batch has a recipe, and every supply has the bags for all of them.
pub spec fn Schedule.has_all_bags(self, farm: Farm) -> Bool {
  is_fully_supplied(farm, self, none) and every key, _ in @blocks { farm.has_recipe(key.1) }
}

// Why no more can be grown for an order.
pub type Obstacle = too_late | lacks(List<SupplyId>)

// Serves the orders in turn, so an order only gets scarce stock that those before it don't need.
pub fn for_orders(farm: Farm, today: Monday, expected: [Harvest], orders: [Order]) -> Schedule {
  claim result.today == today and result.has_all_bags(farm)

  var schedule = Schedule { today, blocks: Map() }, unsold = Unsold.new()
  unsold.add(expected)
  proof nothing_needs_no_bags(farm, schedule)
  for order in orders {
    invariant schedule.today == today and schedule.has_all_bags(farm)

    crop = farm.crops[order.crop]

    // A later flush needs an earlier start, which helps if stock is about to expire.
    for flush in crop.flushes {
      invariant schedule.today == today and schedule.has_all_bags(farm)

      shortfall = order.weight - unsold.left(order.crop, order.monday)
      monday = start_for(order, flush)
      if shortfall <= 0 or monday < today { break }
      wanted = shortfall.ceil_div(yield_in_week_of(crop, flush))
      blocks = schedule.add_up_to(farm, order.crop, monday, wanted)
      unsold.add(harvests.of_batch(farm, Batch { crop: order.crop, blocks, day: monday }))
    }

    _ = unsold.sell(order)
  }

  schedule
}

// Returns the Monday on which to inoculate, for this flush to come in the order's week.
fn start_for(order: Order, flush: Flush) -> Monday { order.monday - flush.days / 7 * 7 }

// What a block yields in the week of this flush, which may have a second flush in it.
fn yield_in_week_of(crop: Crop, flush: Flush) -> Grams {
  crop.flushes.filter(other => other.days / 7 == flush.days / 7).sum(other => other.per_block)
}

// Adds as many of the blocks as there are bags for, and returns how many that is.
fn Schedule.add_up_to(
  edit self,
  farm: Farm,
  crop: CropId,
  monday: Monday,
  wanted: Blocks,
) -> Blocks {
  require monday >= @today
  proved require @has_all_bags(farm)
  claim @today == old @today and @has_all_bags(farm)

  // This is a binary search, which first tries them all since that usually works.
  var possible = 0, too_many = wanted + 1, blocks = wanted
  while possible + 1 < too_many {
    invariant possible == 0 or farm.has_recipe(crop)
    invariant possible == 0
      or is_fully_supplied(farm, self, Batch { crop, blocks: possible, day: monday })

    if @lacking(farm, Batch { crop, blocks, day: monday }).is_empty() {
      possible = blocks
    } else {
      too_many = blocks
    }

    blocks = (possible + too_many) / 2
  }

  if possible > 0 {
    spec before = self
    @blocks.get_or_insert((monday, crop), 0) += possible
    proof adding_keeps_supplied(farm, before, Batch { crop, blocks: possible, day: monday }, self)
  }

  possible
}

// Returns the supplies that would run out if these blocks were added.
fn Schedule.lacking(self, farm: Farm, extra: Batch) -> List<SupplyId> {
  proved require extra.day >= @today and (extra.day - @today) % 7 == 0
  claim farm.has_recipe(extra.crop)
  claim if result.is_empty() and @has_all_bags(farm) { is_fully_supplied(farm, self, extra) }

  crop = farm.crops[extra.crop]
  prove every id: SupplyId {
    if id != crop.spawn.supply
        and id != crop.substrate.supply
        and is_supplied(farm, id, self, none) {
      is_supplied(farm, id, self, extra)
    }
  } by {
    other_stock_is_untouched(farm, id, self, extra)
  }

  var lacks = List<SupplyId>()
  for id in [crop.spawn.supply, crop.substrate.supply] {
    if not @has_bags(farm, id, extra) { lacks.push(id) }
  }

  lacks
}

// Only the batches that start before a purchase could arrive depend on stock. It's allotted to them
// afresh each time, since the best lot for one batch depends on the others.
fn Schedule.has_bags(self, farm: Farm, id: SupplyId, extra: Batch) -> Bool {
  proved require extra.day >= @today and (extra.day - @today) % 7 == 0
  claim Int(id) < farm.supplies.size
  claim if result and is_supplied(farm, id, self, none) { is_supplied(farm, id, self, extra) }

  supply = farm.supplies[id]
  if stock.buying_day(supply, @today, extra.day) is not none {
    proof other_stock_is_untouched(farm, id, self, extra)
    return true
  }

  var early = List<Batch>(), monday = @today
  while stock.buying_day(supply, @today, monday) is none {
    invariant monday >= @today and is_in_order(early)
    invariant every batch: Batch {
      early.has(batch)
        == (is_planned(@blocks, extra, batch)
          and Int(batch.crop) < farm.crops.size
          and batch.day < monday)
    }

    for crop: CropId, _ in farm.crops {
      invariant is_in_order(early)
      invariant every batch: Batch {
        early.has(batch)
          == (is_planned(@blocks, extra, batch)
            and Int(batch.crop) < farm.crops.size
            and (batch.day < monday or (batch.day == monday and Int(batch.crop) < Int(crop))))
      }

      var blocks = @blocks.get((monday, crop)) else 0
      if (monday, crop) == (extra.day, extra.crop) { blocks += extra.blocks }
      if blocks > 0 { early.push(Batch { crop, blocks, day: monday }) }
    }

    monday += 7
  }

  proof one_list_decides(farm, id, self, extra, early)
  stock.allot(farm, id, @today, early) is not none
}

// Says what stops another block from having its first flush in the week of a short order.
pub fn Schedule.obstacle(self, farm: Farm, order: Order) -> Obstacle {
  monday = start_for(order, farm.crops[order.crop].flushes[0])
  if monday < @today { return :too_late }
  :lacks(@lacking(farm, Batch { crop: order.crop, blocks: 1, day: monday }))
}

// Returns the batches by date, and then in the order of the file's crops.
pub fn Schedule.batches(self) -> List<Batch> {
  claim every batch in result {
    batch.blocks > 0 and batch.day >= @today and (batch.day - @today) % 7 == 0
  }

  claim is_in_order(result)
  claim every batch: Batch { result.has(batch) == is_planned(@blocks, none, batch) }
  claim every batch in result {
    result.count(other => other.crop == batch.crop and other.day == batch.day) == 1
  }

  var batches = @blocks.map((key, blocks) => Batch { crop: key.1, blocks, day: key.0 })
  batches.sort_by(batch => (batch.day, batch.crop))
  batches
}
