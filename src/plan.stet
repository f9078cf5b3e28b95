// Makes the whole plan. Its claims are the rules of NOTES.md, stated of what the sheet prints.
import ./calendar { Monday }
import ./demand { Order }
import ./farm { Batch, CropId, Farm, SupplyId }
import ./harvests { Delivery, Harvest, grown, picked, promised }
import ./schedule { Obstacle }
import ./stock { Source }

pub data Plan {
  batches: List<Batch>,         // These are the new ones.
  allotments: List<Allotment>,  // There's one for each supply, in the farm's order.
  harvests: List<Harvest>,      // These come from the growing batches and the new ones.
  deliveries: List<Delivery>,
  shortages: List<Shortage>,
}

pub data Allotment { supply: SupplyId, sources: List<Source> }
pub data Shortage { delivery: Delivery, obstacle: Obstacle }

pub fn make(farm: Farm, today: Monday, orders: [Order]) -> Plan {
  // Every gram of every order is covered or short, and every short order is listed as such.
  claim result.deliveries.map(delivery => delivery.order) == orders
  claim every each in result.deliveries { each.covered + each.short == each.order.weight }
  claim result.shortages.map(each => each.delivery)
    == result.deliveries.filter(each => each.short > 0)

  // A week's harvest is all that the batches yield in it, and no more than that is promised.
  claim every crop: CropId, monday: Monday {
    picked(result.harvests, crop, monday)
      == grown(farm, farm.growing.map(each => each.batch), crop, monday)
        + grown(farm, result.batches, crop, monday)
  }

  claim every crop: CropId, monday: Monday {
    promised(result.deliveries, crop, monday) <= picked(result.harvests, crop, monday)
  }

  // An order is short only if all that's picked of its crop in its week is promised.
  claim every each in result.deliveries {
    if each.short > 0 {
      promised(result.deliveries, each.order.crop, each.order.monday)
        == picked(result.harvests, each.order.crop, each.order.monday)
    }
  }

  // A new batch has some blocks, and starts on a Monday that isn't past. No crop has two on one.
  claim every batch in result.batches {
    batch.blocks > 0 and batch.day >= today and (batch.day - today) % 7 == 0
  }

  claim every batch in result.batches {
    result.batches.count(other => other.crop == batch.crop and other.day == batch.day) == 1
  }

  // Every supply follows the stock rules for all of them.
  claim result.allotments.size == farm.supplies.size
  claim every index, each in result.allotments {
    Int(each.supply) == index
      and stock.is_sound(farm, each.supply, today, result.batches, each.sources)
  }

  expected = harvests.of_batches(farm, farm.growing.map(each => each.batch))
  chosen = schedule.for_orders(farm, today, expected, orders)
  batches = chosen.batches()
  all_harvests = expected + harvests.of_batches(farm, batches)
  deliveries = harvests.share(all_harvests, orders)
  shortages = deliveries
    .filter(each => each.short > 0)
    .map(delivery => Shortage { delivery, obstacle: chosen.obstacle(farm, delivery.order) })
  allotments = allot_all(farm, today, batches)
  Plan { batches, allotments, harvests: all_harvests, deliveries, shortages }
}

fn allot_all(farm: Farm, today: Monday, batches: [Batch]) -> List<Allotment> {
  proved require every id: SupplyId {
    if Int(id) < farm.supplies.size { stock.can_allot(farm, id, today, batches) }
  }

  claim result.size == farm.supplies.size
  claim every index, each in result {
    Int(each.supply) == index and stock.is_sound(farm, each.supply, today, batches, each.sources)
  }

  var allotments = List<Allotment>()
  for supply: SupplyId, _ in farm.supplies {
    found = stock.allot(farm, supply, today, batches)
    prove found is not none  // So the panic below is out of reach.
    sources = found else panic("the schedule only holds blocks that there are bags for")
    allotments.push(Allotment { supply, sources })
  }

  allotments
}
