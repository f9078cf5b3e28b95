// Finds the bags of one supply for each batch: from stock if it can, and otherwise by buying them.
// It's proved to follow the rules in stock.stet.
part proofs/shelf

import ./calendar { Day, Monday, monday_of }
import ./farm { Batch, Crop, Farm, Lot, OpenedBag, Supply, SupplyId }
import ./shelf_life { has_spoiled, is_usable, turn }
import ./stock {
  Draw, Purchase, Source, buys_in_time, can_arrive, drawn, draws_good_bags, ends_with_sealed_bag,
  grams_in, has_just_enough, is_good_on, is_sound, is_sound_after, is_whole, keeps_the_rest,
  lots_of, recipe_grams, rests_of, weight_of,
}
import ./weights { Grams }

// Returns the last Monday on which the supplier takes an order that would arrive by `day`, unless
// that's already past.
pub fn buying_day(supply: Supply, today: Monday, day: Day) -> Monday? {
  claim (result is not none) == can_arrive(supply, today, day)

  monday = supply.closed.last_open(monday_of(day - supply.lead_days))
  if monday >= today { monday } else { none }
}

pub fn grams_per_block(crop: Crop, id: SupplyId) -> Grams {
  spawn = if crop.spawn.supply == id { crop.spawn.per_block } else { 0 }
  substrate = if crop.substrate.supply == id { crop.substrate.per_block } else { 0 }
  spawn + substrate
}

// Returns the positions of the supply's lots, in turn. Those that tie stay in the file's order.
fn in_turn(supply: Supply) -> List<Size> {
  claim never panics
  claim terminates
  claim every at in result { at < supply.lots.size }
  claim every at in 0..supply.lots.size { result.has(at) }

  var positions: List<Size> = List.filled_by(supply.lots.size, index => index)

  // Substrate seldom expires, and then all its lots tie.
  if supply.lots.all(lot => lot is :sealed(sealed) and sealed.expires is none) { return positions }

  // Every position is in range. `get` is for `can_allot`, which can't call a closure that may
  // panic. With only sealed lots, the expiry date decides, and sorting by it is twice as fast.
  if supply.keeps_days is none or supply.lots.all(lot => lot is :sealed(_)) {
    expiries = supply.lots.map(lot => lot.expires() else Int.max_value())
    positions.sort_by_int(index => expiries.get(index) else 0)
  } else {
    positions.sort_by(index => supply.lots.get(index).map(lot => turn(supply, lot)) else (0, 0))
  }

  positions
}

// A supply's stock while the batches draw on it. `left` has the grams that are still in each of
// the supply's lots and `rests`, and `order` the positions of those that may yet be used, in turn.
type Shelf { rests: List<Lot>, left: List<Grams>, order: List<Size> }

// The scheduler allots the stock again and again, so a shelf has no copy of the supply's own lots.
fn Shelf.lot(self, supply: Supply, at: Size) -> read Lot {
  if at < supply.lots.size { supply.lots[at] } else { @rests[at - supply.lots.size] }
}

// The empty and spoiled lots at the front lose their turn, or else each week's rest would slow down
// all the later batches.
fn Shelf.clear_out(edit self, supply: Supply, day: Day) {
  proved require @fits(supply)
  claim @fits(supply) and @rests == old @rests and @left == old @left
  claim if (old self).offers_all(supply, day) { @offers_all(supply, day) }
  claim @tally() == cleared_out(supply, (old self).tally(), day)

  first_good =
    @order.find_where(lot => @left[lot] > 0 and not has_spoiled(supply, @lot(supply, lot), day))
  @order.remove_range(0, first_good else @order.size)
}

// Draws on the lots in turn until it has these grams. Also returns how many are still missing,
// which is negative if the last bag that it opens has more than enough.
fn Shelf.draw(edit self, supply: Supply, day: Day, grams: Grams) -> (List<Draw>, Int) {
  proved require @fits(supply)
  spec lots = (old self).lots(supply)
  claim @fits(supply) and @rests == old @rests and @order == old @order
  claim every lot in 0..lots.size { @left[lot] + drawn(result.0, lot) == (old @left)[lot] }
  claim result.1 == grams - weight_of(result.0) and result.1 > -supply.bag
  claim draws_good_bags(supply, lots, result.0, day)
  claim if result.1 < 0 { ends_with_sealed_bag(lots, result.0) }
  claim if result.1 > 0 {
    every lot in @order { @left[lot] == 0 or not is_good_on(supply, lots[lot], day) }
  }

  spec start = Drawing { left: old @left, missing: grams, last: none }
  claim after_draws(supply, lots, @order, start, day)
    == Drawing { left: @left, missing: result.1, last: result.0.last()?.lot }

  var draws = List<Draw>(), missing: Int = grams
  for at, lot in @order {
    invariant after_draws(supply, lots, @order[..at], start, day)
      == Drawing { left: @left, missing, last: draws.last()?.lot }

    invariant if missing > 0 {
      every done in @order[..at] { @left[done] == 0 or not is_good_on(supply, lots[done], day) }
    }

    if missing <= 0 {
      proof no_more_is_drawn(supply, lots, @order, start, day, at)
      break
    }

    if @left[lot] == 0 or not is_usable(supply, @lot(supply, lot), day) { continue }
    wanted = if @lot(supply, lot) is :sealed(_) {
      missing.ceil_div(supply.bag) * supply.bag
    } else {
      missing
    }

    taken = min(@left[lot], wanted)
    @left[lot] -= taken
    missing -= taken
    draws.push(Draw { lot, grams: taken })
  }

  (draws, missing)
}

// Gives the rest of a bag that has just been opened its turn.
fn Shelf.put_back(edit self, supply: Supply, rest: OpenedBag) {
  proved require @fits(supply)
  claim @fits(supply)
    and @rests == old @rests + [Lot.opened(rest)]
    and @left == old @left + [rest.grams]
  claim every lot in old @order { @order.has(lot) }
  claim @order.has((old @left).size)
  claim @tally() == with_rest(supply, (old self).tally(), rest)

  place = @order.find_where(lot => turn(supply, @lot(supply, lot)) > turn(supply, :opened(rest)))
  @order.insert(place else @order.size, @left.size)
  @rests.push(:opened(rest))
  @left.push(rest.grams)
}

// Finds one batch's grams, or returns none if it lacks some that can't be bought in time.
fn Shelf.serve(edit self, supply: Supply, today: Monday, batch: Batch, grams: Grams) -> Source? {
  proved require @fits(supply) and @offers_all(supply, batch.day)
  spec lots = (old self).lots(supply)
  claim if result is some(source) {
    source.batch == batch and source.grams == grams and buys_in_time(supply, source, today)
  }

  claim if result is some(source) { has_just_enough(supply, source) }
  claim if result is some(source) { draws_good_bags(supply, lots, source.draws, batch.day) }
  claim if result is some(source) { keeps_the_rest(supply, lots, source) }
  claim if result is some(source) { @follows(old self, source) }
  claim if result is some(source) and source.purchase is not none {
    every index, lot in lots { @left[index] == 0 or not is_good_on(supply, lot, batch.day) }
  }

  claim @fits(supply) and @offers_all(supply, batch.day)
  claim after_serving(supply, today, (old self).tally(), batch.day, grams)
    == if result is none { none } else { @tally() }

  @clear_out(supply, batch.day)
  (draws, missing) = @draw(supply, batch.day, grams)
  var purchase: Purchase? = none, spare = -missing
  if missing > 0 {
    bags = missing.ceil_div(supply.bag)
    day = try buying_day(supply, today, batch.day)
    purchase = Purchase { day, arrives: day + supply.lead_days, bags }
    spare += bags * supply.bag
  }

  if spare == 0 or supply.keeps_days is none {
    return Source { batch, grams, draws, purchase, rest: none }
  }

  expires = if missing > 0 { none } else { @lot(supply, draws[draws.size - 1].lot).expires() }
  rest = OpenedBag { grams: spare, expires, opened: batch.day }
  @put_back(supply, rest)
  Source { batch, grams, draws, purchase, rest }
}

// Returns a source for each batch that's made with this supply, or none if a batch lacks bags that
// can't be bought in time.
//
// The batches come in order of their days. So stock goes first to those that can't wait for a
// delivery, and using what spoils first makes it last as long as any other choice would.
pub fn allot(farm: Farm, id: SupplyId, today: Monday, batches: [Batch]) -> List<Source>? {
  proved require batches.sorted((a, b) => a.day < b.day)
  claim if result is some(sources) { is_sound(farm, id, today, batches, sources) }
  claim (result is not none) == can_allot(farm, id, today, batches)

  supply = farm.supplies[id]
  var shelf = Shelf {
    rests: [],
    left: supply.lots.map(lot => lot.grams(supply.bag)),
    order: in_turn(supply),
  }

  spec order = shelf.order
  var sources = List<Source>()
  sources.reserve(batches.size)
  for at, batch in batches {
    invariant shelf.fits(supply) and shelf.is_left_by(supply, sources)
    invariant if at < batches.size { shelf.offers_all(supply, batches[at].day) }
    invariant left_after(farm, id, today, order, batches[..at]) == shelf.tally()
    invariant every index, source in sources { is_sound_after(supply, sources[..index], source) }
    invariant every source in sources { buys_in_time(supply, source, today) }
    invariant every source in sources {
      source.grams == source.batch.blocks * recipe_grams(farm, source.batch, id)
    }

    per_block = grams_per_block(farm.crops[batch.crop], id)
    if per_block == 0 { continue }
    spec before = shelf
    source = shelf.serve(supply, today, batch, batch.blocks * per_block) else {
      proof a_lack_is_final(farm, id, today, order, batches, at + 1)
      return none
    }

    proof one_more_source(supply, sources, source, before, shelf)
    sources.push(source)
  }

  sources
}
