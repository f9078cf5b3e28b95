// Shows that blocks which are added to the schedule yield what the scheduler counted on.
part of schedule

// What a block yields this many weeks after the Monday that it's inoculated on.
spec fn week_yield(flushes: [Flush], weeks: Int) -> Int {
  flushes.sum(flush => if flush.days / 7 == weeks { Int(flush.per_block) } else { 0 })
}

spec fn block_yield(farm: Farm, key: (Monday, CropId), id: CropId, week: Monday) -> Int {
  opaque
  crop = farm.crops.get(Int(key.1)) else return 0
  if key.1 == id { week_yield(crop.flushes, (week - key.0) / 7) } else { 0 }
}

proof fn flushes_scale(flushes: [Flush], batch: Batch, id: CropId, week: Monday) {
  require batch.day.floor_mod(7) == 4
  claim flushes.sum(flush => if batch.crop == id and week <= batch.day + flush.days < week + 7 {
    batch.blocks * flush.per_block
  } else {
    0
  })
    == if batch.crop == id { batch.blocks * week_yield(flushes, (week - batch.day) / 7) } else { 0 }

  if flushes.size > 0 { flushes_scale(flushes[..flushes.size - 1], batch, id, week) }
}

proof fn yield_is_per_block(farm: Farm, batch: Batch, id: CropId, week: Monday) {
  require batch.day.floor_mod(7) == 4
  claim batch_yield(farm, batch, id, week)
    == batch.blocks * block_yield(farm, (batch.day, batch.crop), id, week)

  if farm.crops.get(Int(batch.crop)) is some(crop) { flushes_scale(crop.flushes, batch, id, week) }
}

proof fn yields_in_week(farm: Farm, order: Order, flush: Flush, batch: Batch) {
  require Int(order.crop) < farm.crops.size, batch.crop == order.crop
  require batch.day == order.monday - flush.days / 7 * 7
  claim batch_yield(farm, batch, order.crop, order.monday)
    == batch.blocks * week_yield(farm.crops[order.crop].flushes, flush.days / 7)

  yield_is_per_block(farm, batch, order.crop, order.monday)
}

spec fn yield_of(farm: Farm, key: (Monday, CropId), blocks: Int, id: CropId, week: Monday) -> Int {
  opaque
  blocks * block_yield(farm, key, id, week)
}

spec fn total_yield(
  farm: Farm,
  blocks: Map<(Monday, CropId), Blocks>,
  id: CropId,
  week: Monday,
) -> Int {
  blocks.entry_list().sum(entry => yield_of(farm, entry.key, entry.value, id, week))
}

proof fn yields_add(
  farm: Farm,
  key: (Monday, CropId),
  blocks: Int,
  more: Int,
  id: CropId,
  week: Monday,
) {
  claim yield_of(farm, key, blocks + more, id, week)
    == yield_of(farm, key, blocks, id, week) + yield_of(farm, key, more, id, week)
  claim yield_of(farm, key, 0, id, week) == 0
}

proof fn grown_by_blocks(farm: Farm, schedule: Schedule, id: CropId, week: Monday) {
  claim grown(farm, schedule.listed(), id, week) == total_yield(farm, schedule.blocks, id, week)

  prove every batch in schedule.listed() {
    batch.day.floor_mod(7) == 4
      and batch_yield(farm, batch, id, week)
        == yield_of(farm, (batch.day, batch.crop), batch.blocks, id, week)
  } by {
    yield_is_per_block(farm, batch, id, week)
  }
}
