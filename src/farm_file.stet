// Reads the farm file. README.md describes its format.
import unicode
import ./calendar { Calendar, Day, Monday, WeekNumber }
import ./closures { Closures, Span }
import ./farm {
  Bags, Batch, Booking, Crop, CropId, Days, Farm, Flush, Flushes, Growing, Ingredient, Kind, Lot,
  Mistake, OpenedBag, SealedBags, Supply, SupplyId, named_monday,
}
import ./iso_weeks { Year }
import ./rows { Row }
import ./weights { kg }

pub fn parse(text: Str) -> Farm {
  all = rows.split(text)
  var farm = Farm {}

  // A section is read after those that it refers to, wherever it is in the file.
  for row in all.filter(each => each.section is :supplies) { add_supply(edit farm, row) }
  for row in all.filter(each => each.section is :stock) { add_lot(edit farm, row) }
  flush_rows = all.filter(each => each.section is :flushes)
  for row in all.filter(each => each.section is :crops) { add_crop(edit farm, row, flush_rows) }
  refuse_stray_flushes(farm, flush_rows)
  for row in all.filter(each => each.section is :growing) { add_growing(edit farm, row) }
  for row in all.filter(each => each.section is :orders) { add_booking(edit farm, row) }
  add_closures(edit farm, all.filter(each => each.section is :closed))

  farm
}

fn is_same_name(a: Str, b: Str) -> Bool { unicode.name_key(a) == unicode.name_key(b) }

// Any other name that's spelled two ways is refused as unlisted. But each row of [supplies] may
// name a new supplier, so a second spelling would quietly stay open when the first is closed.
fn supplier_key(name: Str) -> Text {
  unicode.name_key(unicode.words(name).join(" ").replace("‘", "'").replace("’", "'"))
}

fn find_supply(farm: Farm, row: Row, name: Str) -> SupplyId {
  index = farm.supplies.find_where(supply => is_same_name(supply.name, name))
    else fail row.mistake("\"{name}\" isn't listed under [supplies]")
  SupplyId.at(farm.supplies, index)
}

fn find_crop(farm: Farm, row: Row, name: Str) -> CropId {
  index = farm.crops.find_where(crop => is_same_name(crop.name, name))
    else fail row.mistake("\"{name}\" isn't listed under [crops]")
  CropId.at(farm.crops, index)
}

fn add_supply(edit farm: Farm, row: Row) {
  name = row.cells[0]
  if farm.supplies.any(supply => is_same_name(supply.name, name)) {
    fail row.mistake("\"{name}\" is listed twice under [supplies]")
  }

  farm.supplies.push(Supply {
    name,
    kind: Kind.from_name(row.cells[1]) else fail row.expected("spawn or substrate", row.cells[1]),
    bag: row.weight(row.cells[2]),
    lead_days: row.days(row.cells[3]),
    supplier: parse_supplier(row, row.cells[4]),
    keeps_days: if row.cells.get(5) is some(cell) { parse_keeps(row, cell) } else { none },
  })
}

fn parse_supplier(row: Row, name: Str) -> Text {
  // Its row under [closed] would look like a comment.
  if name.starts_with("#") { fail row.mistake("a supplier's name can't begin with #") }
  if has_keeping_time(name) { fail row.mistake("write the supplier, then | before keeps") }
  name
}

// It has the word "keeps", then white space and a digit. Punctuation may come just before the word.
fn has_keeping_time(name: Str) -> Bool {
  parts = unicode.words(name)
  for at in 1..parts.size {
    (_, word) =
      unicode.split_suffix_where(parts[at - 1], c => unicode.is_letter(c) or unicode.is_digit(c))
    if is_same_name(word, "keeps") and unicode.is_digit(parts[at].char_list()[0]) { return true }
  }

  false
}

fn parse_keeps(row: Row, cell: Str) -> Days {
  ("keeps", some(time)) = cell.cut(' ')
    else fail row.expected("how long an opened bag keeps, such as keeps 60 days", cell)
  row.days(time.trim())
}

fn add_lot(edit farm: Farm, row: Row) {
  id = find_supply(farm, row, row.cells[0])
  edit supply = farm.supplies[id]
  lot = parse_lot(supply, row)
  if supply.kind is :spawn and lot.expires() is none {
    fail row.mistake("spawn needs its expiry date, as in | expires 2027-02-01")
  }

  supply.lots.push(lot)
}

// The row is for an opened bag if it has the day that it was opened.
fn parse_lot(supply: Supply, row: Row) -> Lot {
  LotDates { expires, arrives, opened } = parse_lot_dates(row) catch Mistake(mistake) {
    refuse_wrong_amount(row)
    fail mistake
  }

  day = opened
    else return :sealed(SealedBags { line: row.line, bags: parse_bags(row), expires, arrives })

  grams = row.weight(row.cells[1])
  if supply.keeps_days is none {
    fail row.mistake("an opened bag needs its supply's row to end as in | keeps 60 days")
  }

  if grams > supply.bag {
    fail row.mistake("an opened bag can't weigh more than a full one, which is {kg(supply.bag)}")
  }

  if arrives is not none {
    fail row.mistake("an opened bag is here already, so it can't arrive")
  }

  :opened(OpenedBag { line: row.line, grams, opened: day, expires })
}

data LotDates { expires: Day? = none, arrives: Day? = none, opened: Day? = none }

fn parse_lot_dates(row: Row) -> LotDates {
  var dates = LotDates {}
  for cell in row.cells[2..] {
    match cell.cut(' ') {
      ("expires", some(date)) if dates.expires is none => dates.expires = row.date(date.trim())
      ("arrives", some(date)) if dates.arrives is none => dates.arrives = row.date(date.trim())
      ("opened", some(date)) if dates.opened is none => dates.opened = row.date(date.trim())
      else =>
        fail row.expected("expires DATE, arrives DATE or opened DATE, at most once each", cell)
    }
  }

  dates
}

fn parse_bags(row: Row) -> Bags {
  if weights.parse(row.cells[1]) is not none {
    fail row.mistake(
      "a weight is for an opened bag, which needs its date, as in | opened 2027-01-04"
    )
  }

  row.count("bag", row.cells[1])
}

// This is for a row whose dates can't be read. If its amount is wrong too, that's reported first.
fn refuse_wrong_amount(row: Row) {
  is_meant_as_opened = row.cells[2..].any(cell => cell.starts_with("opened "))
  if is_meant_as_opened { _ = row.weight(row.cells[1]) } else { _ = parse_bags(row) }
}

fn add_crop(edit farm: Farm, row: Row, flush_rows: [Row]) {
  name = row.cells[0]
  if farm.crops.any(crop => is_same_name(crop.name, name)) {
    fail row.mistake("\"{name}\" is listed twice under [crops]")
  }

  spawn = parse_ingredient(farm, row, :spawn, row.cells[1], row.cells[2])
  substrate = parse_ingredient(farm, row, :substrate, row.cells[3], row.cells[4])
  flushes = Flushes.of(parse_flushes(name, flush_rows))
    else fail row.mistake("\"{name}\" has no row under [flushes]")
  farm.crops.push(Crop { name, spawn, substrate, flushes })
}

fn parse_ingredient(farm: Farm, row: Row, kind: Kind, name: Str, weight: Str) -> Ingredient {
  supply = find_supply(farm, row, name)
  if farm.supplies[supply].kind != kind { fail row.mistake("\"{name}\" isn't {kind.name}") }
  Ingredient { supply, per_block: row.weight(weight) }
}

fn parse_flushes(crop: Str, flush_rows: [Row]) -> List<Flush> {
  var flushes = List<Flush>()
  for row in flush_rows.filter(each => is_same_name(each.cells[0], crop)) {
    days = row.days(row.cells[1])

    // This catches a grower who counts each flush from the one before.
    if flushes.last() is some(previous) and days <= previous.days {
      fail row.mistake("each flush must be later than the last, counting from inoculation")
    }

    flushes.push(Flush { days, per_block: row.weight(row.cells[2]) })
  }

  flushes
}

// Each crop has picked out its own rows, so one for a crop that isn't listed would go unnoticed.
fn refuse_stray_flushes(farm: Farm, flush_rows: [Row]) {
  for row in flush_rows { _ = find_crop(farm, row, row.cells[0]) }
}

fn add_growing(edit farm: Farm, row: Row) {
  batch = Batch {
    crop: find_crop(farm, row, row.cells[0]),
    blocks: row.count("block", row.cells[1]),
    day: row.date(row.cells[2]),
  }

  farm.growing.push(Growing { line: row.line, batch })
}

fn add_booking(edit farm: Farm, row: Row) {
  crop = find_crop(farm, row, row.cells[1])
  weight = row.weight(row.cells[2])
  (first, last) = row.weeks(row.cells[3])
  if last < first { fail row.mistake("the order ends before it begins") }
  farm.bookings.push(Booking {
    line: row.line,
    restaurant: row.cells[0],
    crop,
    weight,
    first,
    last,
  })
}

fn add_closures(edit farm: Farm, closed_rows: [Row]) {
  var by_supplier = Map.of(farm.supplies, each => (supplier_key(each.supplier), List<Span>()))
  var years = Map<Year, Calendar>()
  for row in closed_rows {
    name = row.cells[0]
    edit spans = by_supplier.get(supplier_key(name))
      else fail row.mistake("\"{name}\" isn't the supplier of anything under [supplies]")
    (from, to) = row.weeks(row.cells[1])
    first = find_monday(edit years, row, from)
    last = find_monday(edit years, row, to)
    if last < first { fail row.mistake("the closed weeks end before they begin") }
    spans.push(Span { first, last })
  }

  for edit supply in farm.supplies {
    supply.closed = Closures.of(by_supplier[supplier_key(supply.supplier)])
  }
}

// A closed week may be far outside the plan's calendar, so each year that's named gets its own.
fn find_monday(edit years: Map<Year, Calendar>, row: Row, week: WeekNumber) -> Monday {
  if not years.has(week.year) { years[week.year] = Calendar.load(week.year, week.year) }
  named_monday(years[week.year], week, row.line)
}
