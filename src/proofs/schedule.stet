// Shows that testing the bags for each addition is enough for the finished schedule to have them.
part of schedule

// The blocks of a crop on a day, once any extra ones are added.
spec fn blocks_on(
  blocks: Map<(Monday, CropId), Blocks>,
  extra: Batch?,
  day: Int,
  crop: CropId,
) -> Int {
  added = if extra is some(batch) and batch.day == day and batch.crop == crop {
    batch.blocks
  } else {
    0
  }

  if day.floor_mod(7) == 4 and blocks.get((day, crop)) is some(count) {
    count + added
  } else {
    added
  }
}

spec fn is_planned(blocks: Map<(Monday, CropId), Blocks>, extra: Batch?, batch: Batch) -> Bool {
  batch.blocks > 0 and batch.blocks == blocks_on(blocks, extra, batch.day, batch.crop)
}

// Of the batches that depend on this supply's stock, the list has just those that are planned.
spec fn lists(
  farm: Farm,
  id: SupplyId,
  schedule: Schedule,
  extra: Batch?,
  batches: [Batch],
) -> Bool {
  is_in_order(batches) and every batch: Batch {
    if shelf.needs_stock(farm, id, schedule.today, batch) {
      batches.has(batch) == is_planned(schedule.blocks, extra, batch)
    }
  }
}

// Any such list can be given its bags.
spec fn is_supplied(farm: Farm, id: SupplyId, schedule: Schedule, extra: Batch?) -> Bool {
  opaque
  every batches: List<Batch> {
    if lists(farm, id, schedule, extra, batches) {
      shelf.can_allot(farm, id, schedule.today, batches)
    }
  }
}

spec fn is_fully_supplied(farm: Farm, schedule: Schedule, extra: Batch?) -> Bool {
  every id: SupplyId {
    if Int(id) < farm.supplies.size { is_supplied(farm, id, schedule, extra) }
  }
}

proof fn lists_agree(
  farm: Farm,
  id: SupplyId,
  schedule: Schedule,
  extra: Batch?,
  a: [Batch],
  b: [Batch],
) {
  require lists(farm, id, schedule, extra, a), lists(farm, id, schedule, extra, b)
  claim shelf.can_allot(farm, id, schedule.today, a) == shelf.can_allot(farm, id, schedule.today, b)

  today = schedule.today
  same_members_sorted(
    a.filter(batch => shelf.needs_stock(farm, id, today, batch)),
    b.filter(batch => shelf.needs_stock(farm, id, today, batch)),
    (x, y) => comes_before(x, y),
  )

  // Each list has its bags just if its early batches do, and those are the same in both.
  shelf.only_early_batches_can_lack(farm, id, today, a)
  shelf.only_early_batches_can_lack(farm, id, today, b)
}

proof fn one_list_decides(
  farm: Farm,
  id: SupplyId,
  schedule: Schedule,
  extra: Batch?,
  batches: [Batch],
) {
  require lists(farm, id, schedule, extra, batches)
  claim if shelf.can_allot(farm, id, schedule.today, batches) {
    is_supplied(farm, id, schedule, extra)
  }

  prove every other: List<Batch> {
    if lists(farm, id, schedule, extra, other) {
      shelf.can_allot(farm, id, schedule.today, other)
        == shelf.can_allot(farm, id, schedule.today, batches)
    }
  } by {
    lists_agree(farm, id, schedule, extra, batches, other)
  }
}

proof fn nothing_needs_no_bags(farm: Farm, schedule: Schedule) {
  require schedule.blocks.is_empty()
  claim is_fully_supplied(farm, schedule, none)

  prove every id: SupplyId {
    if Int(id) < farm.supplies.size { is_supplied(farm, id, schedule, none) }
  } by {
    one_list_decides(farm, id, schedule, none, [])
  }
}

proof fn adding_keeps_supplied(farm: Farm, before: Schedule, extra: Batch, after: Schedule) {
  require before.today == after.today, is_fully_supplied(farm, before, extra)
  require every batch: Batch {
    is_planned(after.blocks, none, batch) == is_planned(before.blocks, extra, batch)
  }

  claim is_fully_supplied(farm, after, none)
}
