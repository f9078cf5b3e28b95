// Finds the bags of one supply for each batch: from stock if it can, and otherwise by buying them.
part proofs/stock

import ./calendar { Day, Monday, monday_of }
import ./farm { Amount, Bags, Batch, Crop, Farm, Lot, Supply, SupplyId }
import ./weights { Grams }

// What's taken from a lot: whole bags to open, or grams from a bag that's open already. `lot` is a
// position in `all_lots`.
pub data Draw { lot: Size, amount: Amount }

// `day` is when it's ordered.
pub data Purchase { day: Monday, bags: Bags }

// Where one batch gets one supply, in the order used. If the supply keeps, `rest` is what the batch
// leaves in the last bag that it opens.
pub data Source { batch: Batch, grams: Grams, draws: List<Draw>, purchase: Purchase?, rest: Lot? }

pub spec fn lots_of(supply: Supply, sources: [Source]) -> [Lot] {
  supply.lots + sources.filter_map(source => source.rest)
}

pub spec fn drawn(draws: [Draw], lot: Int) -> Int {
  draws.sum(draw => if draw.lot == lot { draw.amount } else { 0 })
}

// No row gives more sealed bags than it has, and no opened bag more than is in it.
spec fn overdraws_no_lot(supply: Supply, sources: [Source]) -> Bool {
  every index, lot in lots_of(supply, sources) {
    sources.sum(source => drawn(source.draws, index)) <= lot.amount
  }
}

// It has arrived by this day, and expires after it. If it's opened, that was within its keeping
// time.
spec fn is_good_on(supply: Supply, lot: Lot, day: Int) -> Bool {
  not (lot.expires is some(expiry) and expiry <= day)
    and not (lot.arrives is some(arrival) and arrival > day)
    and if lot.opened is some(opened) {
      supply.keeps_days is some(keeps) and opened <= day <= opened + keeps
    } else {
      true
    }
}

spec fn draws_good_bags(supply: Supply, lots: [Lot], draws: [Draw], day: Int) -> Bool {
  every draw in draws {
    draw.lot < lots.size and is_good_on(supply, lots[draw.lot], day)
  }
}

// The supplier is open on a Monday that isn't past, and from which bags would arrive by this day.
pub spec fn can_arrive(supply: Supply, today: Int, day: Int) -> Bool {
  any monday: Monday {
    today <= monday <= day - supply.lead_days and not supply.closed.has(monday)
  }
}

// Some bags are ordered on a Monday that will get them there, and that isn't past. The supplier is
// open then, and closed on every later Monday that would do.
spec fn buys_in_time(supply: Supply, source: Source, today: Int) -> Bool {
  if source.purchase is some(purchase) {
    arrival = purchase.day + supply.lead_days
    purchase.bags > 0
      and today <= purchase.day
      and arrival <= source.batch.day
      and not supply.closed.has(purchase.day)
      and not can_arrive(supply, purchase.day + 7, source.batch.day)
  } else {
    true
  }
}

// What the batch's recipe calls for of a supply, for each block.
pub spec fn recipe_grams(farm: Farm, batch: Batch, id: SupplyId) -> Int {
  crop = farm.crops.get(Int(batch.crop)) else return 0
  spawn = if crop.spawn.supply == id { crop.spawn.per_block } else { 0 }
  substrate = if crop.substrate.supply == id { crop.substrate.per_block } else { 0 }
  spawn + substrate
}

spec fn weight_of(supply: Supply, lots: [Lot], draws: [Draw]) -> Int {
  draws.sum(draw => if lots.get(draw.lot)?.opened is none {
    draw.amount * supply.bag
  } else {
    draw.amount
  })
}

// How much more the batch has drawn and bought than it uses.
spec fn surplus(supply: Supply, lots: [Lot], source: Source) -> Int {
  bought = if source.purchase is some(purchase) { purchase.bags } else { 0 }
  weight_of(supply, lots, source.draws) + bought * supply.bag - source.grams
}

// The batch has its full weight, and wouldn't with one bag fewer.
spec fn has_just_enough(supply: Supply, lots: [Lot], source: Source) -> Bool {
  0 <= surplus(supply, lots, source) < supply.bag
}

spec fn ends_with_sealed_bag(lots: [Lot], draws: [Draw]) -> Bool {
  draws.last() is some(last)
    and last.amount > 0
    and lots.get(last.lot) is some(lot)
    and lot.opened is none
}

// If the supply keeps, just the surplus stays, as one bag that's opened on the batch's day. It's
// the last bag that the batch took, which was sealed, and it has the same expiry date.
spec fn keeps_the_rest(supply: Supply, lots: [Lot], source: Source) -> Bool {
  if supply.keeps_days is none or surplus(supply, lots, source) == 0 { return source.rest is none }
  rest = source.rest else return false
  rest.amount == surplus(supply, lots, source)
    and rest.opened is some(opened)
    and opened == source.batch.day
    and rest.arrives is none
    and if source.purchase is none {
      ends_with_sealed_bag(lots, source.draws)
        and rest.expires == lots[source.draws[source.draws.size - 1].lot].expires
    } else {
      rest.expires is none
    }
}

// If the batch buys, then it and the earlier ones have emptied every lot that it could use.
spec fn buys_last(supply: Supply, earlier: [Source], source: Source) -> Bool {
  source.purchase is none or every index, lot in lots_of(supply, earlier) {
    if is_good_on(supply, lot, source.batch.day) {
      earlier.sum(each => drawn(each.draws, index)) + drawn(source.draws, index) == lot.amount
    }
  }
}

// The rules for one batch. It can only draw on the stock, and on what the earlier batches left.
spec fn is_sound_after(supply: Supply, earlier: [Source], source: Source) -> Bool {
  opaque
  lots = lots_of(supply, earlier)
  has_just_enough(supply, lots, source)
    and draws_good_bags(supply, lots, source.draws, source.batch.day)
    and keeps_the_rest(supply, lots, source)
    and buys_last(supply, earlier, source)
}

// The stock rules, for all the batches that are made with one supply.
pub spec fn is_sound(
  farm: Farm,
  id: SupplyId,
  today: Int,
  batches: [Batch],
  sources: [Source],
) -> Bool {
  supply = farm.supplies.get(Int(id)) else return false
  sources.map(source => source.batch) == batches.filter(batch => recipe_grams(farm, batch, id) > 0)
    and overdraws_no_lot(supply, sources)
    and (every at, source in sources { is_sound_after(supply, sources[..at], source) })
    and every source in sources {
      source.grams == source.batch.blocks * recipe_grams(farm, source.batch, id)
        and buys_in_time(supply, source, today)
    }
}

// Returns the last Monday on which the supplier takes an order that would arrive by `day`, unless
// that's already past.
pub fn buying_day(supply: Supply, today: Monday, day: Day) -> Monday? {
  claim (result is not none) == can_arrive(supply, today, day)

  monday = supply.closed.last_open(monday_of(day - supply.lead_days))
  if monday >= today { monday } else { none }
}

// Returns the first day on which the lot is no longer good, if there is one.
pub fn spoils_on(supply: Supply, lot: Lot) -> Day? {
  opened = lot.opened else return lot.expires
  keeps = supply.keeps_days else return opened
  too_old = opened + keeps + 1
  min(too_old, lot.expires else too_old)
}

fn has_spoiled(supply: Supply, lot: Lot, day: Day) -> Bool {
  spoils_on(supply, lot) is some(first_bad_day) and first_bad_day <= day
}

fn is_usable(supply: Supply, lot: Lot, day: Day) -> Bool {
  if lot.arrives is some(arrival) and day < arrival { return false }
  if lot.opened is some(opened) and day < opened { return false }
  not has_spoiled(supply, lot, day)
}

pub fn grams_per_block(crop: Crop, id: SupplyId) -> Grams {
  spawn = if crop.spawn.supply == id { crop.spawn.per_block } else { 0 }
  substrate = if crop.substrate.supply == id { crop.substrate.per_block } else { 0 }
  spawn + substrate
}

// The first lot to spoil is used first, and then the first that was opened, with sealed ones last.
fn turn(supply: Supply, lot: Lot) -> (Day, Day) {
  (spoils_on(supply, lot) else Int.max_value(), lot.opened else Int.max_value())
}

// Returns the positions of the supply's lots, in turn. Those that tie stay in the file's order.
fn in_turn(supply: Supply) -> List<Size> {
  claim never panics
  claim terminates
  claim every at in result { at < supply.lots.size }
  claim every at in 0..supply.lots.size { result.has(at) }

  var positions: List<Size> = List.filled_by(supply.lots.size, index => index)

  // Every position is in range. `get` is for `can_allot`, which can't call a closure that may
  // panic. With only sealed lots, the expiry date decides, and sorting by it is twice as fast.
  if supply.keeps_days is none or supply.lots.all(lot => lot.opened is none) {
    positions.sort_by_int(index => supply.lots.get(index)?.expires else Int.max_value())
  } else {
    positions.sort_by(index => supply.lots.get(index).map(lot => turn(supply, lot)) else (0, 0))
  }

  positions
}

// A supply's stock while the batches draw on it. `left` has the amount that's still in each of
// `all_lots`, and `order` the positions of those that may yet be used, in turn.
type Shelf { rests: List<Lot>, left: List<Amount>, order: List<Size> }

// The scheduler allots the stock again and again, so a shelf has no copy of the supply's own lots.
fn Shelf.lot(self, supply: Supply, at: Size) -> read Lot {
  if at < supply.lots.size { supply.lots[at] } else { @rests[at - supply.lots.size] }
}

// The empty and spoiled lots at the front lose their turn, or else each week's rest would slow down
// all the later batches.
fn Shelf.clear_out(edit self, supply: Supply, day: Day) {
  proved require @fits(supply)
  claim @fits(supply) and @rests == old @rests and @left == old @left
  claim if (old self).offers_all(supply, day) { @offers_all(supply, day) }
  claim @tally() == cleared_out(supply, (old self).tally(), day)

  first_good =
    @order.find_where(lot => @left[lot] > 0 and not has_spoiled(supply, @lot(supply, lot), day))
  @order.remove_range(0, first_good else @order.size)
}

// Draws on the lots in turn until it has these grams. Also returns how many are still missing,
// which is negative if the last bag that it opens has more than enough.
fn Shelf.draw(edit self, supply: Supply, day: Day, grams: Grams) -> (List<Draw>, Int) {
  proved require @fits(supply)
  spec lots = (old self).lots(supply)
  claim @fits(supply) and @rests == old @rests and @order == old @order
  claim every lot in 0..lots.size { @left[lot] + drawn(result.0, lot) == (old @left)[lot] }
  claim result.1 == grams - weight_of(supply, lots, result.0) and result.1 > -supply.bag
  claim draws_good_bags(supply, lots, result.0, day)
  claim if result.1 < 0 { ends_with_sealed_bag(lots, result.0) }
  claim if result.1 > 0 {
    every lot in @order { @left[lot] == 0 or not is_good_on(supply, lots[lot], day) }
  }

  spec start = Drawing { left: old @left, missing: grams, last: none }
  claim after_draws(supply, lots, @order, start, day)
    == Drawing { left: @left, missing: result.1, last: result.0.last()?.lot }

  var draws = List<Draw>(), missing: Int = grams
  for at, lot in @order {
    invariant after_draws(supply, lots, @order[..at], start, day)
      == Drawing { left: @left, missing, last: draws.last()?.lot }

    invariant if missing > 0 {
      every done in @order[..at] { @left[done] == 0 or not is_good_on(supply, lots[done], day) }
    }

    if missing <= 0 {
      proof no_more_is_drawn(supply, lots, @order, start, day, at)
      break
    }

    if @left[lot] == 0 or not is_usable(supply, @lot(supply, lot), day) { continue }
    is_sealed = @lot(supply, lot).opened is none
    amount = min(@left[lot], if is_sealed { missing.ceil_div(supply.bag) } else { missing })
    @left[lot] -= amount
    missing -= if is_sealed { amount * supply.bag } else { amount }
    draws.push(Draw { lot, amount })
  }

  (draws, missing)
}

// Gives the rest of a bag that has just been opened its turn.
fn Shelf.put_back(edit self, supply: Supply, rest: Lot) {
  proved require @fits(supply)
  claim @fits(supply) and @rests == old @rests + [rest] and @left == old @left + [rest.amount]
  claim every lot in old @order { @order.has(lot) }
  claim @order.has((old @left).size)
  claim @tally() == with_rest(supply, (old self).tally(), rest)

  place = @order.find_where(lot => turn(supply, @lot(supply, lot)) > turn(supply, rest))
  @order.insert(place else @order.size, @left.size)
  @rests.push(rest)
  @left.push(rest.amount)
}

// Finds one batch's grams, or returns none if it lacks some that can't be bought in time.
fn Shelf.serve(edit self, supply: Supply, today: Monday, batch: Batch, grams: Grams) -> Source? {
  proved require @fits(supply) and @offers_all(supply, batch.day)
  spec lots = (old self).lots(supply)
  claim if result is some(source) {
    source.batch == batch and source.grams == grams and buys_in_time(supply, source, today)
  }

  claim if result is some(source) { has_just_enough(supply, lots, source) }
  claim if result is some(source) { draws_good_bags(supply, lots, source.draws, batch.day) }
  claim if result is some(source) { keeps_the_rest(supply, lots, source) }
  claim if result is some(source) { @follows(old self, source) }
  claim if result is some(source) and source.purchase is not none {
    every index, lot in lots { @left[index] == 0 or not is_good_on(supply, lot, batch.day) }
  }

  claim @fits(supply) and @offers_all(supply, batch.day)
  claim after_serving(supply, today, (old self).tally(), batch.day, grams)
    == if result is none { none } else { @tally() }

  @clear_out(supply, batch.day)
  (draws, missing) = @draw(supply, batch.day, grams)
  var purchase: Purchase? = none, spare = -missing
  if missing > 0 {
    bags = missing.ceil_div(supply.bag)
    purchase = Purchase { day: try buying_day(supply, today, batch.day), bags }
    spare += bags * supply.bag
  }

  if spare == 0 or supply.keeps_days is none {
    return Source { batch, grams, draws, purchase, rest: none }
  }

  expires = if missing > 0 { none } else { @lot(supply, draws[draws.size - 1].lot).expires }
  rest = Lot { line: 0, amount: spare, expires, opened: batch.day }
  @put_back(supply, rest)
  Source { batch, grams, draws, purchase, rest }
}

// Returns a source for each batch that's made with this supply, or none if a batch lacks bags that
// can't be bought in time.
//
// The batches come in order of their days. So stock goes first to those that can't wait for a
// delivery, and using what spoils first makes it last as long as any other choice would.
pub fn allot(farm: Farm, id: SupplyId, today: Monday, batches: [Batch]) -> List<Source>? {
  proved require batches.sorted((a, b) => a.day < b.day)
  claim if result is some(sources) { is_sound(farm, id, today, batches, sources) }
  claim (result is not none) == can_allot(farm, id, today, batches)

  supply = farm.supplies[id]
  var shelf = Shelf { rests: [], left: supply.lots.map(lot => lot.amount), order: in_turn(supply) }
  spec order = shelf.order
  var sources = List<Source>()
  sources.reserve(batches.size)
  for at, batch in batches {
    invariant shelf.fits(supply) and shelf.is_left_by(supply, sources)
    invariant if at < batches.size { shelf.offers_all(supply, batches[at].day) }
    invariant left_after(farm, id, today, order, batches[..at]) == shelf.tally()
    invariant every index, source in sources { is_sound_after(supply, sources[..index], source) }
    invariant every source in sources { buys_in_time(supply, source, today) }
    invariant every source in sources {
      source.grams == source.batch.blocks * recipe_grams(farm, source.batch, id)
    }

    per_block = grams_per_block(farm.crops[batch.crop], id)
    if per_block == 0 { continue }
    spec before = shelf
    source = shelf.serve(supply, today, batch, batch.blocks * per_block) else {
      proof a_lack_is_final(farm, id, today, order, batches, at + 1)
      return none
    }

    proof one_more_source(supply, sources, source, before, shelf)
    sources.push(source)
  }

  sources
}
