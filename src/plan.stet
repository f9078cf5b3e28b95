// Makes the whole plan. The claims of `make` are about its batches, bags and deliveries, as the
// sheets are given them. README.md says which rules are proved elsewhere, or only tested.
import ./calendar { Monday }
import ./demand { Order }
import ./farm { Batch, CropId, Farm, SupplyId }
import ./harvests { Delivery, Harvest, grown, is_needed, picked, promised }
import ./reach { out_of_reach }
import ./schedule { Obstacle }
import ./shelf
import ./stock { Source }

pub data Plan {
  batches: List<Batch>,         // These are the new ones.
  allotments: List<Allotment>,  // There's one for each supply, in the farm's order.
  harvests: List<Harvest>,      // These come from the growing batches and the new ones.
  deliveries: List<Delivery>,
  shortages: List<Shortage>,
}

pub data Allotment { supply: SupplyId, sources: List<Source> }
pub data Shortage { delivery: Delivery, obstacle: Obstacle }

// The batch has been given some of this supply.
pub spec fn Plan.has_source(self, batch: Batch, id: SupplyId) -> Bool {
  any allotment in @allotments {
    allotment.supply == id and any source in allotment.sources { source.batch == batch }
  }
}

pub spec fn Plan.has_all_sources(self, farm: Farm) -> Bool {
  every batch in @batches {
    farm.crops.get(Int(batch.crop)) is some(crop)
      and @has_source(batch, crop.spawn.supply)
      and @has_source(batch, crop.substrate.supply)
  }
}

pub spec fn Plan.has_each_supply(self, farm: Farm) -> Bool {
  @allotments.size == farm.supplies.size
    and every index, each in @allotments { Int(each.supply) == index }
}

pub spec fn Plan.follows_stock_rules(self, farm: Farm, today: Int) -> Bool {
  every each in @allotments {
    stock.is_sound(farm, each.supply, today, @batches, each.sources)
  }
}

pub fn make(farm: Farm, today: Monday, orders: [Order]) -> Plan {
  // Every gram of every order is covered or short, and every short order is listed as such.
  claim result.deliveries.map(delivery => delivery.order) == orders
  claim every each in result.deliveries { each.covered + each.short == each.order.weight }
  claim result.shortages.map(each => each.delivery)
    == result.deliveries.filter(each => each.short > 0)

  // A week's harvest is all that the batches yield in it, and no more than that is promised.
  claim every crop: CropId, monday: Monday {
    picked(result.harvests, crop, monday)
      == grown(farm, farm.growing.map(each => each.batch), crop, monday)
        + grown(farm, result.batches, crop, monday)
  }

  claim every crop: CropId, monday: Monday {
    promised(result.deliveries, crop, monday) <= picked(result.harvests, crop, monday)
  }

  // An order is short only if all that's picked of its crop in its week is promised.
  claim every each in result.deliveries {
    if each.short > 0 {
      promised(result.deliveries, each.order.crop, each.order.monday)
        == picked(result.harvests, each.order.crop, each.order.monday)
    }
  }

  // An order isn't short if there's time to buy all that it needs, and to grow it.
  claim every each in result.deliveries {
    if schedule.has_time(farm, today, each.order.crop, each.order.monday) { each.short == 0 }
  }

  // No block is started that the orders could do without.
  claim every batch in result.batches { is_needed(farm, batch, result.harvests, orders) }

  // A new batch has some blocks, and starts on a Monday that isn't past. No crop has two on one.
  claim every batch in result.batches {
    batch.blocks > 0 and batch.day >= today and (batch.day - today) % 7 == 0
  }

  claim every batch in result.batches {
    result.batches.count(other => other.crop == batch.crop and other.day == batch.day) == 1
  }

  // Every supply follows the stock rules for all of them, from the earliest.
  claim result.batches.sorted((a, b) => a.day < b.day)
  claim result.allotments.size == farm.supplies.size
  claim every index, each in result.allotments {
    Int(each.supply) == index
      and stock.is_sound(farm, each.supply, today, result.batches, each.sources)
  }

  // Each one gets both its spawn and its substrate.
  claim result.has_all_sources(farm)

  expected = harvests.of_batches(farm, farm.growing.map(each => each.batch))
  chosen = schedule.for_orders(farm, today, expected, orders)
  batches = chosen.batches()
  all_harvests = expected + harvests.of_batches(farm, batches)
  deliveries = harvests.share(all_harvests, orders)
  shortages = deliveries
    .filter(each => each.short > 0)
    .map(delivery => Shortage { delivery, obstacle: chosen.obstacle(farm, delivery.order) })
  allotments = allot_all(farm, today, batches)
  plan = Plan { batches, allotments, harvests: all_harvests, deliveries, shortages }
  proof sound_plan_has_sources(farm, today, plan)
  plan
}

proof fn sound_plan_has_sources(farm: Farm, today: Int, plan: Plan) {
  require every batch in plan.batches { farm.has_recipe(batch.crop) }
  require plan.allotments.size == farm.supplies.size
  require every index, each in plan.allotments {
    Int(each.supply) == index
      and stock.is_sound(farm, each.supply, today, plan.batches, each.sources)
  }

  claim plan.has_all_sources(farm)

  prove every batch in plan.batches {
    crop = farm.crops[batch.crop]
    plan.has_source(batch, crop.spawn.supply) and plan.has_source(batch, crop.substrate.supply)
  } by {
    spawn = plan.allotments[Int(farm.crops[batch.crop].spawn.supply)]
    substrate = plan.allotments[Int(farm.crops[batch.crop].substrate.supply)]
    stock.finds_a_source(farm, spawn.supply, today, plan.batches, spawn.sources, batch)
    stock.finds_a_source(farm, substrate.supply, today, plan.batches, substrate.sources, batch)
  }
}

fn allot_all(farm: Farm, today: Monday, batches: [Batch]) -> List<Allotment> {
  proved require batches.sorted((a, b) => a.day < b.day)
  proved require every id: SupplyId {
    if Int(id) < farm.supplies.size { shelf.can_allot(farm, id, today, batches) }
  }

  claim result.size == farm.supplies.size
  claim every index, each in result {
    Int(each.supply) == index and stock.is_sound(farm, each.supply, today, batches, each.sources)
  }

  var allotments = List<Allotment>()
  for supply: SupplyId, _ in farm.supplies {
    sources = shelf.allot(farm, supply, today, batches)
      else out_of_reach("the schedule only holds blocks that there are bags for")
    allotments.push(Allotment { supply, sources })
  }

  allotments
}
