// Works out what batches will yield, and shares it among the orders.
import ./calendar { Day, Monday, monday_of }
import ./demand { Order }
import ./farm { Batch, CropId, Farm }
import ./weights { Grams }

// One flush of one batch. The first flush is number 1.
pub data Harvest { batch: Batch, flush: Int, day: Day, grams: Grams }

pub data Delivery { order: Order, covered: Grams, short: Grams }

spec fn is_in_week(day: Int, monday: Int) -> Bool { monday <= day < monday + 7 }

// What one batch yields of a crop in a week, by the grower's own times and yields.
pub spec fn batch_yield(farm: Farm, batch: Batch, crop: CropId, monday: Int) -> Int {
  recipe = farm.crops.get(Int(batch.crop)) else return 0
  recipe.flushes.sum(flush => if batch.crop == crop and is_in_week(batch.day + flush.days, monday) {
    batch.blocks * flush.per_block
  } else {
    0
  })
}

pub spec fn grown(farm: Farm, batches: [Batch], crop: CropId, monday: Int) -> Int {
  batches.sum(batch => batch_yield(farm, batch, crop, monday))
}

pub spec fn picked(harvests: [Harvest], crop: CropId, monday: Int) -> Int {
  harvests.sum(each => if each.batch.crop == crop and is_in_week(each.day, monday) {
    each.grams
  } else {
    0
  })
}

pub spec fn promised(deliveries: [Delivery], crop: CropId, monday: Int) -> Int {
  deliveries.sum(each => if each.order.crop == crop and each.order.monday == monday {
    each.covered
  } else {
    0
  })
}

pub spec fn ordered(orders: [Order], crop: CropId, monday: Int) -> Int {
  orders.sum(each => if each.crop == crop and each.monday == monday { Int(each.weight) } else { 0 })
}

// What one of the batch's blocks yields in a week.
pub spec fn block_share(farm: Farm, batch: Batch, monday: Int) -> Int {
  batch_yield(farm, Batch { ..batch, blocks: 1 }, batch.crop, monday)
}

// With one block fewer in this batch, some week would lose mushrooms and have less than is ordered.
// `harvests` has all that's picked, from this batch too.
pub spec fn is_needed(farm: Farm, batch: Batch, harvests: [Harvest], orders: [Order]) -> Bool {
  any monday: Monday {
    lost = block_share(farm, batch, monday)
    lost > 0 and picked(harvests, batch.crop, monday) - lost < ordered(orders, batch.crop, monday)
  }
}

pub fn of_batch(farm: Farm, batch: Batch) -> List<Harvest> {
  claim every crop: CropId, monday: Monday {
    picked(result, crop, monday) == batch_yield(farm, batch, crop, monday)
  }

  var harvests = List<Harvest>()
  for index, flush in farm.crops[batch.crop].flushes {
    grams = batch.blocks * flush.per_block
    harvests.push(Harvest { batch, flush: index + 1, day: batch.day + flush.days, grams })
  }

  harvests
}

pub fn of_batches(farm: Farm, batches: [Batch]) -> List<Harvest> {
  // No harvest is lost, or moved to another week.
  claim every crop: CropId, monday: Monday {
    picked(result, crop, monday) == grown(farm, batches, crop, monday)
  }

  var harvests = List<Harvest>()
  for batch in batches { harvests.append(of_batch(farm, batch)) }
  harvests
}

// The mushrooms that no order has taken yet, by crop and week.
pub type Unsold { grams: Map<(CropId, Monday), Grams> }

pub fn Unsold.new() -> Unsold { Unsold { grams: Map() } }

pub fn Unsold.left(self, crop: CropId, monday: Monday) -> Grams {
  @grams.get((crop, monday)) else 0
}

pub fn Unsold.add(edit self, harvests: [Harvest]) {
  claim every crop: CropId, monday: Monday {
    @left(crop, monday) == (old self).left(crop, monday) + picked(harvests, crop, monday)
  }

  for harvest in harvests {
    @grams.get_or_insert((harvest.batch.crop, monday_of(harvest.day)), 0) += harvest.grams
  }
}

// Takes back harvests that won't be grown after all. None of them may have been sold.
pub fn Unsold.remove(edit self, harvests: [Harvest]) {
  for harvest in harvests {
    @grams.get_or_insert((harvest.batch.crop, monday_of(harvest.day)), 0) -= harvest.grams
  }
}

// Gives the order as much as it wants of what's left in its week.
pub fn Unsold.sell(edit self, order: Order) -> Delivery {
  left = @left(order.crop, order.monday)
  covered = min(left, order.weight)
  @grams[(order.crop, order.monday)] = left - covered
  Delivery { order, covered, short: order.weight - covered }
}

// Fills each order in turn, so a shortage falls on the last ones of its week.
pub fn share(harvests: [Harvest], orders: [Order]) -> List<Delivery> {
  // Every gram of every order is either covered or marked short.
  claim result.map(delivery => delivery.order) == orders
  claim every delivery in result { delivery.covered + delivery.short == delivery.order.weight }

  // No mushroom is promised twice, or for a week that it isn't picked in.
  claim every crop: CropId, monday: Monday {
    promised(result, crop, monday) <= picked(harvests, crop, monday)
  }

  // An order is short only if its week is sold out.
  claim every delivery in result {
    if delivery.short > 0 {
      promised(result, delivery.order.crop, delivery.order.monday)
        == picked(harvests, delivery.order.crop, delivery.order.monday)
    }
  }

  // And that's only if more is ordered in its week than is picked.
  claim every delivery in result {
    if delivery.short > 0 {
      picked(harvests, delivery.order.crop, delivery.order.monday)
        < ordered(orders, delivery.order.crop, delivery.order.monday)
    }
  }

  var unsold = Unsold.new(), deliveries = List<Delivery>()
  unsold.add(harvests)
  for at, order in orders {
    invariant every crop: CropId, monday: Monday {
      promised(deliveries, crop, monday) <= ordered(orders[..at], crop, monday)
    }

    invariant every each in deliveries {
      if each.short > 0 {
        picked(harvests, each.order.crop, each.order.monday)
          < ordered(orders[..at], each.order.crop, each.order.monday)
      }
    }

    invariant every crop: CropId, monday: Monday {
      promised(deliveries, crop, monday) + unsold.left(crop, monday)
        == picked(harvests, crop, monday)
    }

    deliveries.push(unsold.sell(order))
  }

  deliveries
}
