// Plans small random farms, and judges each plan by slow models that handle one bag or one block at
// a time. The models call none of the planner's code.
import random
import ./closures { Closures, Span }
import ./farm { Crop, Flush, Growing, Ingredient, Kind, Lot, OpenedBag, SealedBags, Supply }
import ./risk { Risk }

const today: Monday = 20_808  // This is 2026-12-21, so the plans run through week 53.

// It has two crops, which share a substrate and sometimes a spawn. Stock is scarce.
fn random_farm(edit rng: random.Rng, max_lead_days: Size) -> Farm {
  var farm = Farm {}
  for kind in [Kind.spawn, Kind.spawn, Kind.substrate] {
    var lots = List<Lot>()
    for _ in 0..rng.below(4) {
      expires: Int? = if rng.below(4) > 0 { today - 2 + rng.below(30) } else { none }
      arrives: Int? = if rng.below(3) == 0 { today + rng.below(22) } else { none }
      lots.push(:sealed(SealedBags { bags: rng.below(4), expires, arrives }))
    }

    bag = 1 + rng.below(6)
    lead_days = rng.below(max_lead_days + 1)
    farm.supplies.push(Supply { name: "", kind, bag, lead_days, supplier: "", lots })
  }

  for _ in 0..2 {
    var flushes = List<Flush>(), days = 0
    for _ in 0..=rng.below(3) {
      days += 1 + rng.below(15)
      flushes.push(Flush { days, per_block: 1 + rng.below(4) })
    }

    spawn = Ingredient {
      supply: SupplyId.at(farm.supplies, rng.below(2)),
      per_block: 1 + rng.below(3),
    }

    substrate = Ingredient { supply: SupplyId.at(farm.supplies, 2), per_block: 1 + rng.below(3) }
    farm.crops.push(Crop { name: "", spawn, substrate, flushes })
  }

  for _ in 0..rng.below(3) {
    crop = CropId.at(farm.crops, rng.below(2))
    batch = Batch { crop, blocks: rng.below(4), day: today - rng.below(20) }
    farm.growing.push(Growing { batch })
  }

  farm
}

// Spawn is slow to come and its stock expires bit by bit, so blocks often start early for a later
// flush. An ordinary random farm seldom has that.
fn expiring_farm(edit rng: random.Rng) -> Farm {
  var farm = random_farm(edit rng, 7)
  for edit supply in farm.supplies {
    if supply.kind is :substrate { continue }
    supply.lead_days = 28 + rng.below(21)
    supply.lots = List.filled_by(3, at => Lot.sealed(SealedBags {
      bags: rng.below(6),
      expires: today + 1 + rng.below(7 + 7 * at),
    }))
  }

  for edit crop in farm.crops {
    crop.flushes =
      List.filled_by(3, at => Flush { days: 14 * at + rng.below(14), per_block: 1 + rng.below(4) })
  }

  farm
}

// Gives the farm as it is, and then with supplies that mostly keep and have some opened bags.
fn maybe_keeping(take farm: Farm, edit rng: random.Rng) -> Farm {
  if each(true, false) { return farm }
  for edit supply in farm.supplies {
    if rng.below(4) == 0 { continue }
    supply.keeps_days = rng.below(23)
    for _ in 0..rng.below(3) {
      expires: Int? = if rng.below(2) == 0 { today + rng.below(30) } else { none }
      opened = today + 6 - rng.below(14)
      supply.lots.push(:opened(OpenedBag { grams: 1 + rng.below(supply.bag), expires, opened }))
    }
  }

  farm
}

// Gives the farm as it is, and then with suppliers that are closed in about a third of the weeks.
fn maybe_closing(take farm: Farm, edit rng: random.Rng) -> Farm {
  if each(true, false) { return farm }
  for edit supply in farm.supplies {
    mondays = List.filled_by(rng.below(7), _ => today + 7 * (rng.below(9) - 1))
    supply.closed = Closures.of(mondays.map(monday => Span { first: monday, last: monday }))
  }

  farm
}

fn any_farm(edit rng: random.Rng) -> Farm {
  farm = if each(false, true) { expiring_farm(edit rng) } else { random_farm(edit rng, 30) }
  maybe_closing(maybe_keeping(farm, edit rng), edit rng)
}

fn random_orders(edit rng: random.Rng, farm: Farm) -> List<Order> {
  var orders = List<Order>()
  for week in 0..8 {
    for _ in 0..rng.below(3) {
      crop = CropId.at(farm.crops, rng.below(2))
      orders.push(Order {
        restaurant: "",
        crop,
        weight: 1 + rng.below(9),
        monday: today + 7 * week,
      })
    }
  }

  orders
}

fn model_yield(farm: Farm, batches: [Batch], crop: CropId, monday: Int) -> Int {
  var grams = 0
  for batch in farm.growing.map(each => each.batch) + batches {
    for flush in farm.crops[batch.crop].flushes {
      if batch.crop == crop and monday <= batch.day + flush.days <= monday + 6 {
        grams += batch.blocks * flush.per_block
      }
    }
  }

  grams
}

fn with_one_more_block(batches: [Batch], crop: CropId, day: Int) -> List<Batch> {
  var more = copy batches
  match more.find_where(batch => batch.crop == crop and batch.day == day) {
    some(index) => more[index].blocks += 1
    none => more.push(Batch { crop, blocks: 1, day })
  }

  more
}

// The models handle each bag by itself. A sealed one is full, and has no `opened` day.
data Bag { grams: Int, expires: Int?, arrives: Int? = none, opened: Int? = none }

fn bags_in(supply: Supply, lots: [Lot]) -> List<Bag> {
  lots.flat_map(lot => match lot {
    :sealed(sealed) => List.filled(sealed.bags, Bag {
      grams: supply.bag,
      expires: sealed.expires,
      arrives: sealed.arrives,
    })
    :opened(bag) =>
      List.filled(1, Bag { grams: bag.grams, expires: bag.expires, opened: bag.opened })
  })
}

// Takes out what a batch draws, which has to be whole bags if they're sealed.
fn take_draws(edit lots: List<Lot>, full_bag: Int, source: Source) {
  for draw in source.draws {
    match edit lots[draw.lot] {
      :sealed(sealed) => {
        expect draw.grams % full_bag == 0
        sealed.bags -= draw.grams / full_bag
      }
      :opened(bag) => bag.grams -= draw.grams
    }
  }
}

// Finds a bag for one use, moving other uses to other bags if that helps. This is the textbook
// search for a matching, so it finds a way if there is one.
fn find_bag(day: Int, bags: [Bag], edit used_on: List<Int?>, edit tried: Set<Int>) -> Bool {
  for index, bag in bags {
    if not is_good(bag, 0, day) or tried.has(index) { continue }
    tried.add(index)
    if used_on[index] is some(other) and not find_bag(other, bags, edit used_on, edit tried) {
      continue
    }

    used_on[index] = day
    return true
  }

  false
}

fn last_good_day(bag: Bag, keeps: Int) -> Int {
  before_expiry = bag.expires.map(expiry => expiry - 1) else Int.max_value()
  if bag.opened is some(opened) { min(opened + keeps, before_expiry) } else { before_expiry }
}

fn is_good(bag: Bag, keeps: Int, day: Int) -> Bool {
  (bag.opened else bag.arrives else day) <= day <= last_good_day(bag, keeps)
}

// The day on which bags would arrive, if they were bought as soon as the supplier is open.
fn first_arrival(supply: Supply) -> Int {
  var monday = today
  while supply.closed.spans.any(span => span.first <= monday <= span.last) { monday += 7 }
  monday + supply.lead_days
}

// Takes one gram at a time, each from the good bag whose last good day comes first.
fn model_has_grams(farm: Farm, id: SupplyId, keeps: Int, batches: [Batch]) -> Bool {
  supply = farm.supplies[id]
  var bags = bags_in(supply, supply.lots)
  for batch in batches
      .filter(each => each.day < first_arrival(supply))
      .sorted_by(each => each.day) {
    crop = farm.crops[batch.crop]
    for ingredient in [crop.spawn, crop.substrate].filter(each => each.supply == id) {
      for _ in 0..batch.blocks * ingredient.per_block {
        bags.sort_by(bag => (last_good_day(bag, keeps), bag.opened else Int.max_value()))
        edit next = bags.first_where(bag => bag.grams > 0 and is_good(bag, keeps, batch.day))
          else return false
        next.grams -= 1
        if next.opened is none { next.opened = batch.day }
      }
    }
  }

  true
}

fn model_has_bags(farm: Farm, id: SupplyId, batches: [Batch]) -> Bool {
  supply = farm.supplies[id]
  if supply.keeps_days is some(keeps) { return model_has_grams(farm, id, keeps, batches) }
  bags = bags_in(supply, supply.lots)
  var used_on = List<Int?>.filled(bags.size, none)
  for batch in batches.filter(each => each.day < first_arrival(supply)) {
    crop = farm.crops[batch.crop]
    for ingredient in [crop.spawn, crop.substrate].filter(each => each.supply == id) {
      for _ in 0..(batch.blocks * ingredient.per_block).ceil_div(supply.bag) {
        var tried = Set<Int>()
        if not find_bag(batch.day, bags, edit used_on, edit tried) { return false }
      }
    }
  }

  true
}

fn model_lacking(farm: Farm, batches: [Batch]) -> List<SupplyId> {
  List
    .filled_by(3, index => SupplyId.at(farm.supplies, index))
    .filter(id => not model_has_bags(farm, id, batches))
}

// Would each order get as much if this batch had one block fewer?
fn has_spare_block(farm: Farm, orders: [Order], batches: [Batch], index: Int) -> Bool {
  var fewer = copy batches
  fewer[index].blocks -= 1
  orders.all(order => {
    due = orders.filter(each => each.crop == order.crop and each.monday == order.monday)
    model_yield(farm, fewer, order.crop, order.monday)
      >= min(due.sum(each => each.weight), model_yield(farm, batches, order.crop, order.monday))
  })
}

// Adds one block at a time for each order, by the earliest flush that there are bags for.
fn topped_up(farm: Farm, orders: [Order], take batches: List<Batch>) -> List<Batch> {
  for index, order in orders {
    due = orders[..index + 1].filter(
      each => each.crop == order.crop and each.monday == order.monday
    )
    var start = order.monday
    while start >= today {
      more = with_one_more_block(batches, order.crop, start)
      before = model_yield(farm, batches, order.crop, order.monday)
      helps = before < due.sum(each => each.weight)
        and before < model_yield(farm, more, order.crop, order.monday)
      if helps and model_lacking(farm, more).is_empty() { batches = more } else { start -= 7 }
    }
  }

  batches.sorted_by(batch => (batch.day, batch.crop))
}

// After each week's orders, takes away one spare block at a time, from the latest, and tops up
// again.
fn model_batches(farm: Farm, orders: [Order]) -> List<Batch> {
  var batches = List<Batch>()
  for week in orders {
    so_far = orders.filter(order => order.monday <= week.monday)
    loop {
      full = topped_up(farm, so_far, batches)
      batches = full
      for index in reverse 0..batches.size {
        while batches[index].blocks > 0 and has_spare_block(farm, so_far, batches, index) {
          batches[index].blocks -= 1
        }
      }

      batches.retain(batch => batch.blocks > 0)
      if batches == full { break }
    }
  }

  batches
}

test "the batches are those of a grower who adds or drops one block at a time" (seed: Int) {
  var rng = random.new(seed)
  farm = any_farm(edit rng)
  orders = random_orders(edit rng, farm)
  expect make(farm, today, orders).batches == model_batches(farm, orders)
}

test "no block could be left out without an order getting less" (seed: Int) {
  var rng = random.new(seed)
  farm = any_farm(edit rng)
  orders = random_orders(edit rng, farm)
  batches = make(farm, today, orders).batches
  for index in 0..batches.size { expect not has_spare_block(farm, orders, batches, index) }
}

test "no block could be added for a short order, and the reason that's given is true" (seed: Int) {
  var rng = random.new(seed)
  farm = any_farm(edit rng)
  plan = make(farm, today, random_orders(edit rng, farm))
  for shortage in plan.shortages {
    order = shortage.delivery.order
    before = model_yield(farm, plan.batches, order.crop, order.monday)
    var obstacle = Obstacle.too_late
    for start in today..=order.monday by 7 {
      more = with_one_more_block(plan.batches, order.crop, start)
      if model_yield(farm, more, order.crop, order.monday) == before { continue }
      lacking = model_lacking(farm, more)
      expect not lacking.is_empty()
      obstacle = :lacks(lacking)
    }

    expect shortage.obstacle == obstacle
  }
}

test "nothing is bought while a good bag is left on the shelf" (seed: Int) {
  var rng = random.new(seed)
  farm = maybe_closing(maybe_keeping(random_farm(edit rng, 10), edit rng), edit rng)
  for allotment in make(farm, today, random_orders(edit rng, farm)).allotments {
    supply = farm.supplies[allotment.supply]
    var lots = copy supply.lots
    for source in allotment.sources {
      take_draws(edit lots, supply.bag, source)
      if source.purchase is not none {
        keeps = supply.keeps_days else 0
        expect bags_in(supply, lots)
          .all(bag => bag.grams == 0 or not is_good(bag, keeps, source.batch.day))
      }

      if source.rest is some(rest) { lots.push(:opened(rest)) }
    }
  }
}

// Updates the file as the grower would, once she has followed this Monday's sheet.
fn after_first_monday(take farm: Farm, plan: Plan) -> Farm {
  for batch in plan.batches.filter(each => each.day == today) {
    farm.growing.push(Growing { batch })
  }

  for allotment in plan.allotments {
    edit supply = farm.supplies[allotment.supply]
    for source in allotment.sources {
      if source.batch.day == today {
        take_draws(edit supply.lots, supply.bag, source)
        if source.rest is some(rest) { supply.lots.push(:opened(rest)) }
      } else if source.purchase is some(purchase) and purchase.day == today {
        bought = SealedBags { bags: purchase.bags, arrives: today + supply.lead_days }
        supply.lots.push(:sealed(bought))
      }
    }
  }

  farm
}

// Is one of today's batches larger than the week of its first flush needs?
fn starts_early_for_a_later_flush(farm: Farm, orders: [Order], plan: Plan) -> Bool {
  for index, batch in plan.batches {
    if batch.day != today { continue }
    monday = today + farm.crops[batch.crop].flushes[0].days / 7 * 7
    due = orders.filter(order => order.crop == batch.crop and order.monday == monday)
    var smaller = copy plan.batches
    smaller[index].blocks -= 1
    if model_yield(farm, smaller, batch.crop, monday) >= due.sum(order => order.weight) {
      return true
    }
  }

  false
}

test "next Monday's plan keeps this one's promises, but for those at risk" (seed: Int) {
  var rng = random.new(seed)
  farm = any_farm(edit rng)
  plan = make(farm, today, random_orders(edit rng, farm))
  later = plan.deliveries.filter(each => each.order.monday > today)
  next = make(after_first_monday(farm, plan), today + 7, later.map(each => each.order))
  var broken = List<Risk>()
  for index, promise in later {
    next_covered = next.deliveries[index].covered
    if next_covered < promise.covered { broken.push(Risk { promise, next_covered }) }
  }

  expect risk.find(farm, today, plan) == broken
}

test "with no early start today and no dropped block, next Monday's plan is the same" (seed: Int) {
  var rng = random.new(seed)
  farm = maybe_closing(maybe_keeping(random_farm(edit rng, 30), edit rng), edit rng)
  orders = random_orders(edit rng, farm)
  plan = make(farm, today, orders)

  // Such a batch can shrink others, and then scarce stock is shared differently. See NOTES.md.
  if starts_early_for_a_later_flush(farm, orders, plan) { return }

  // So can one that starts in another week, if it has made this plan drop blocks and buy less.
  if plan.batches != topped_up(farm, orders, []) { return }
  later = plan.deliveries.filter(each => each.order.monday > today)
  next = make(after_first_monday(farm, plan), today + 7, later.map(each => each.order))
  expect next.deliveries == later
  expect next.batches == plan.batches.filter(batch => batch.day > today)
}
