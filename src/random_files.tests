// Writes small random farm files around New Year's, along with what each one means.
import random
import ./calendar { Day, WeekNumber }
import ./closures { Closures, Span }
import ./farm {
  Batch, Booking, Crop, CropId, Days, Farm, Flush, Growing, Ingredient, Kind, Lot, OpenedBag,
  SealedBags, Supply, SupplyId,
}
import ./farm_file
import ./helpers { date_of, week_of }

// `today` is the Monday to plan from. `closed` has a supplier and a Monday for each closed week.
pub data FarmFile { text: Text, farm: Farm, today: Day, closed: List<(Text, Day)> = [] }

// Returns the new line's number.
fn FarmFile.add_line(edit self, line: Str) -> Int {
  @text.add("{line}\n")
  @text.lines().size
}

// Dates are often whole weeks apart, or a day off that, since the rules' edges are there.
fn days_up_to(edit rng: random.Rng, weeks: Int) -> Int {
  7 * rng.below(weeks) + [0, 0, 1, 6, rng.below(7)][rng.below(5)]
}

fn random_keeps(edit rng: random.Rng, may_keep: Bool) -> Days? {
  if may_keep and rng.below(4) > 0 { days_up_to(edit rng, 4) } else { none }
}

fn keeps_cell(keeps: Days?) -> Text {
  if keeps is some(days) { " | keeps {days} days" } else { "" }
}

fn date_cell(word: Str, day: Day?) -> Text {
  if day is some(known) { " | {word} {date_of(known)}" } else { "" }
}

fn weeks_cell(first: WeekNumber, last: WeekNumber) -> Text {
  if first == last { "{first}" } else { "{first} to {last}" }
}

fn FarmFile.add_supply(edit self, edit rng: random.Rng, name: Str, kind: Kind, may_keep: Bool) {
  bag = 250 * (1 + rng.below(6))
  lead_days = days_up_to(edit rng, 3)
  supplier = "{name} shop"
  keeps_days = random_keeps(edit rng, may_keep)
  last_cells = "{supplier}{keeps_cell(keeps_days)}"
  _ = @add_line("[supplies]\n{name} | {kind.name} | {bag} g | {lead_days} days | {last_cells}")
  _ = @add_line("[stock]")
  var lots = List<Lot>()
  for _ in 0..rng.below(if keeps_days is none { 4 } else { 7 }) {
    bags = rng.below(4)
    has_expiry = kind is :spawn or rng.below(2) == 0
    expires: Day? = if has_expiry { @today - 7 + days_up_to(edit rng, 12) } else { none }
    expiry_cell = date_cell("expires", expires)
    if keeps_days is not none and rng.below(2) == 0 {
      opened = @today + 6 - days_up_to(edit rng, 3)
      grams = bag - 125 * rng.below(bag / 125)
      line = @add_line("{name} | {grams} g{date_cell("opened", opened)}{expiry_cell}")
      lots.push(:opened(OpenedBag { line, grams, opened, expires }))
    } else {
      arrives: Day? = if rng.below(3) == 0 { @today + days_up_to(edit rng, 3) } else { none }
      line = @add_line("{name} | {bags} bags{expiry_cell}{date_cell("arrives", arrives)}")
      lots.push(:sealed(SealedBags { line, bags, expires, arrives }))
    }
  }

  @farm.supplies.push(Supply { name, kind, bag, lead_days, supplier, keeps_days, lots })
}

// The first two supplies are spawn, and the others are substrate.
fn FarmFile.add_crop(edit self, edit rng: random.Rng, name: Str) {
  var row = "[crops]\n{name}", ingredients = List<Ingredient>()
  for first in [0, 2] {
    supply = SupplyId.at(@farm.supplies, first + rng.below(2))
    per_block = 125 * (1 + rng.below(4))
    row.add(" | {@farm.supplies[supply].name} | {per_block} g")
    ingredients.push(Ingredient { supply, per_block })
  }

  _ = @add_line("{row}\n[flushes]")
  var flushes = List<Flush>(), days = days_up_to(edit rng, 3)
  for _ in 0..=rng.below(3) {
    per_block = 250 * (1 + rng.below(4))
    _ = @add_line("{name} | {days} days | {per_block} g")
    flushes.push(Flush { days, per_block })
    days += 1 + days_up_to(edit rng, 2)
  }

  @farm.crops.push(Crop { name, spawn: ingredients[0], substrate: ingredients[1], flushes })
}

fn FarmFile.add_growing(edit self, edit rng: random.Rng) {
  crop = CropId.at(@farm.crops, rng.below(@farm.crops.size))
  batch = Batch { crop, blocks: rng.below(5), day: @today + 6 - rng.below(35) }
  line =
    @add_line("[growing]\n{@farm.crops[crop].name} | {batch.blocks} blocks | {date_of(batch.day)}")
  @farm.growing.push(Growing { line, batch })
}

// It may be over before the plan starts, or end in its first week.
fn FarmFile.add_booking(edit self, edit rng: random.Rng) {
  restaurant = ["Chez Anna", "Bo"][rng.below(2)]
  crop = CropId.at(@farm.crops, rng.below(@farm.crops.size))
  weight = 250 * (1 + rng.below(12)) + rng.below(2)
  start = @today + 7 * (rng.below(9) - 2)
  (first, last) = (week_of(start), week_of(start + 7 * rng.below(4)))
  _ = @add_line("[orders]\n# restaurant | crop | weight | weeks")
  line =
    @add_line("{restaurant} | {@farm.crops[crop].name} | {weight} g | {weeks_cell(first, last)}")
  @farm.bookings.push(Booking { line, restaurant, crop, weight, first, last })
}

fn FarmFile.suppliers(self) -> Set<Text> { Set.of(@farm.supplies.map(supply => supply.supplier)) }

// Adds a row of [closed], in which the supplier's name is written as `spelling`.
fn FarmFile.close(edit self, supplier: Str, spelling: Str, span: Span) {
  @text.add("{spelling} | {weeks_cell(week_of(span.first), week_of(span.last))}\n")
  for monday in span.first..=span.last by 7 { @closed.push((supplier, monday)) }
  for edit supply in @farm.supplies {
    if supply.supplier == supplier { supply.closed = Closures.of(supply.closed.spans + [span]) }
  }
}

// Gives the file as it is, and then with closed weeks, which may overlap or be past.
fn maybe_closing(take file: FarmFile, edit rng: random.Rng) -> FarmFile {
  if each(true, false) { return file }
  file.text.add("[closed]\n")
  for supplier in file.suppliers() {
    for _ in 0..rng.below(4) {
      first = file.today + 7 * (rng.below(10) - 2)
      last = first + 7 * rng.below(3)
      file.close(supplier, supplier.upper_ascii(), Span { first, last })
    }
  }

  file
}

// Each seed gives files in which no supply keeps, and files in which most do.
pub fn random_file(seed: Int) -> FarmFile {
  var rng = random.new(seed)
  may_keep = each(false, true)

  // These are 2026-11-30 and 2027-11-29. Only the first year has a week 53.
  today = [20_787, 21_151][rng.below(2)] + 7 * rng.below(7)
  var file = FarmFile { text: "", farm: Farm {}, today }
  _ = file.add_line("# A random farm")
  for name in ["grain spawn", "plug spawn"] { file.add_supply(edit rng, name, :spawn, may_keep) }
  for name in ["straw", "sawdust"] { file.add_supply(edit rng, name, :substrate, may_keep) }
  for name in ["oyster", "lion's mane", "enoki"] { file.add_crop(edit rng, name) }
  for _ in 0..rng.below(4) { file.add_growing(edit rng) }
  for _ in 0..rng.below(9) { file.add_booking(edit rng) }
  maybe_closing(file, edit rng)
}

// Spawn is slow to come, most of it is about to expire, and the orders are close together. So
// blocks start early or are dropped, and next Monday's plan often shares the stock differently. A
// `random_file` hardly ever has that.
pub fn scarce_file(seed: Int) -> FarmFile {
  var rng = random.new(seed)
  may_keep = each(false, true)
  today = 20_787 + 7 * rng.below(7)
  straw_keeps = keeps_cell(random_keeps(edit rng, may_keep))
  var orders = List<Text>(), text = """
    [supplies]
    straw | substrate | 10 kg | {days_up_to(edit rng, 2)} days | Mill{straw_keeps}
    [stock]
    straw | {2 + rng.below(12)} bags

    """
  for crop in ["oyster", "enoki"] {
    keeps = keeps_cell(random_keeps(edit rng, may_keep))
    first = 2 + rng.below(3)
    second = first + 1 + rng.below(2)
    third = second + 1 + rng.below(2)
    text.add("""
      [supplies]
      {crop} spawn | spawn | 1 kg | {35 + days_up_to(edit rng, 2)} days | Shop{keeps}
      [stock]
      {crop} spawn | {4 + rng.below(3)} bags | expires {date_of(today + 1 + rng.below(10))}
      {crop} spawn | {1 + rng.below(3)} bags | expires {date_of(today + 36 + rng.below(21))}
      [crops]
      {crop} | {crop} spawn | 250 g | straw | 1 kg
      [flushes]
      {crop} | {7 * first + rng.below(7)} days | {200 + 100 * rng.below(4)} g
      {crop} | {7 * second + rng.below(7)} days | {400 + 100 * rng.below(4)} g
      {crop} | {7 * third + rng.below(7)} days | {100 + 100 * rng.below(2)} g
      [growing]
      {crop} | {rng.below(3)} blocks | {date_of(today + 6 - rng.below(35))}

      """)

    // Two orders are often alike in all but their row.
    for week in [0, third - 2, third - 2, third, third] {
      restaurant = ["Chez Anna", "Bo"][rng.below(2)]
      monday = today + 7 * (week + rng.below(2))
      orders.push("{restaurant} | {crop} | {2 + rng.below(5)} kg | {week_of(monday)}\n")
    }
  }

  rng.shuffle(edit orders)
  text.add("[orders]\n{orders.join("")}")
  maybe_closing(FarmFile { text, farm: farm_file.parse(text), today }, edit rng)
}

// Adds months of later orders, in which each supplier closes twice for about a month. So bags wait
// about 28 days for their batches, and two often wait as long as each other.
pub fn with_long_holidays(take file: FarmFile, seed: Int) -> FarmFile {
  var rng = random.new(seed)
  weeks = "{week_of(file.today + 7 * 14)} to {week_of(file.today + 7 * 30)}"
  file.text.add("[orders]\n")
  for crop in file.farm.crops { file.text.add("Bo | {crop.name} | 1 kg | {weeks}\n") }
  file.text.add("[closed]\n")
  for supplier in file.suppliers() {
    for first in [file.today + 7 * 10, file.today + 7 * 18] {
      file.close(supplier, supplier, Span { first, last: first + 7 * (2 + rng.below(3)) })
    }
  }

  file.farm = farm_file.parse(file.text)
  file
}
