// Plans random farm files, and then follows each printed plan as the grower would. She has only her
// file and the sheets, so this calls none of the program's code to work out what they should say.
import ./calendar { Day }
import ./demand
import ./farm { Batch, Crop, CropId, Farm, Supply }
import ./farm_file
import ./helpers { date_of, day, print_sheets, week_of }
import ./plan
import ./random_files { FarmFile, random_file, scarce_file, with_long_holidays }

fn print_plan(file: FarmFile, max_weeks: Int? = none) -> Text {
  print_sheets(file.text, week_of(file.today), max_weeks)
}

fn any_file(seed: Int) -> FarmFile {
  if each(false, true) { scarce_file(seed) } else { random_file(seed) }
}

data Row { heading: Text, cells: List<Text> }

// One week's sheet, or the summary above them.
data Page { monday: Day, rows: List<Row> = [] }
data Printout { verdict: Text, summary: Page, weeks: List<Page> }

fn Page.under(self, heading: Str) -> List<List<Text>> {
  @rows.filter(row => row.heading == heading).map(row => row.cells)
}

fn title(monday: Day) -> Text { "{week_of(monday)}, Monday {date_of(monday)}" }

fn number(cell: Str) -> Int {
  cell.cut(' ').0.to_int() else panic("expected a number first")
}

fn bags(count: Int) -> Text { count.with_noun("bag") }

fn kg(grams: Int) -> Text {
  var text = "{grams / 1000}.{(grams % 1000).zero_pad(3)}"
  while text.ends_with("0") { _ = text.pop() }
  "{text.trim_suffix(".")} kg"
}

// The titles have to name every week in turn, from the first.
fn read_plan(file: FarmFile) -> Printout {
  lines = print_plan(file).lines().filter(line => not line.is_empty()).map(line => Text(line))
  expect lines[0] == "Buying plan from {title(file.today)}"
  var pages: List<Page> = [Page { monday: file.today }], heading = "Summary"
  for line in lines[2..] {
    if line.starts_with("===") {
      monday = file.today + 7 * (pages.size - 1)
      expect line == "=== {title(monday)} ==="
      pages.push(Page { monday })
    } else if line.starts_with("  ") {
      cells = line.split_text("  ").map(cell => Text(cell.trim())).filter(cell => cell != "")
      pages[pages.size - 1].rows.push(Row { heading, cells })
    } else {
      heading = line
    }
  }

  Printout { verdict: lines[1], summary: pages[0], weeks: copy pages[1..] }
}

// Under Inoculate, a batch has one row for itself, one for its spawn and one for its substrate.
fn started(farm: Farm, page: Page) -> List<Batch> {
  page.under("Inoculate").chunks(3).map(rows => {
    index = farm.crops.find_where(crop => crop.name == rows[0][0]) else panic("no such crop")
    Batch { crop: CropId.at(farm.crops, index), blocks: number(rows[0][1]), day: page.monday }
  })
}

fn all_batches(farm: Farm, printout: Printout) -> List<Batch> {
  farm.growing.map(each => each.batch) + printout.weeks.flat_map(page => started(farm, page))
}

// The day of the last flush, or the Monday of the last order if that's later.
fn last_day(file: FarmFile, printout: Printout) -> Day {
  var last = file.today
  while file.farm.bookings.any(each => each.last > week_of(last)) { last += 7 }
  for batch in all_batches(file.farm, printout) {
    for flush in file.farm.crops[batch.crop].flushes { last = max(last, batch.day + flush.days) }
  }

  last
}

// Checks the week's rows under Pick, and returns the grams of each crop.
fn pick(farm: Farm, batches: [Batch], page: Page) -> List<Int> {
  var grams = List.filled(farm.crops.size, 0), rows = List<List<Text>>()
  for offset, weekday in ["Mon", "Tue", "Wed", "Thu", "Fri", "Sat", "Sun"] {
    for batch in batches.filter(each => each.blocks > 0) {
      crop = farm.crops[batch.crop]
      for index, flush in crop.flushes {
        if batch.day + flush.days != page.monday + offset { continue }
        grams[Int(batch.crop)] += batch.blocks * flush.per_block
        rows.push([
          "{weekday} {date_of(page.monday + offset)}",
          crop.name,
          kg(batch.blocks * flush.per_block),
          "flush {index + 1} of {batch.blocks.with_noun("block")} from {date_of(batch.day)}",
        ])
      }
    }
  }

  expect page.under("Pick") == rows
  grams
}

test "every order in the file is delivered from that week's picking, or marked short" (seed: Int) {
  file = random_file(seed)
  farm = file.farm
  printout = read_plan(file)
  expect printout.weeks.size == (last_day(file, printout) - file.today) / 7 + 1

  var order_count = 0, missing = 0, short_rows = List<List<Text>>()
  for page in printout.weeks {
    week = week_of(page.monday)
    var left = pick(farm, all_batches(farm, printout), page), rows = List<List<Text>>()
    for order in farm.bookings.filter(each => each.first <= week <= each.last) {
      crop = farm.crops[order.crop].name
      sent = min(order.weight, left[Int(order.crop)])
      short = order.weight - sent
      left[Int(order.crop)] -= sent
      order_count += 1
      missing += short
      status = if short == 0 { "covered" } else { "SHORT by {kg(short)}, send {kg(sent)}" }
      rows.push([order.restaurant, crop, kg(order.weight), status])
      if short > 0 {
        short_rows.push([
          "{week}",
          order.restaurant,
          crop,
          "{kg(short)} short of {kg(order.weight)}",
        ])
      }
    }

    expect page.under("Deliver") == rows
    var spare = List<List<Text>>()
    for index, grams in left {
      if grams > 0 { spare.push([farm.crops[index].name, kg(grams)]) }
    }

    expect page.under("Spare").sorted() == spare.sorted()
  }

  expect printout.summary.under("Summary").map(cells => copy cells[..4]) == short_rows
  orders = order_count.with_noun("order")
  expect printout.verdict
    == if missing > 0 {
      "SHORT: {short_rows.size} of {orders}, by {kg(missing)} in all"
    } else if order_count > 0 {
      "Every order is covered ({orders})."
    } else {
      "There are no orders to plan for."
    }
}

// Sealed bags of one supply, or the grams in one opened bag. `line` is none unless it's in the
// file.
data Pile {
  supply: Text,
  amount: Int,
  good_from: Day,
  good_until: Day,
  line: Int? = none,
  bought: Day? = none,
  opened: Day? = none,
  last_used: Day? = none,
}

fn day_before(expiry: Day?) -> Day { expiry.map(day => day - 1) else Int.max_value() }

fn stock_piles(supply: Supply) -> List<Pile> {
  supply.lots.map(lot => match lot {
    :sealed(sealed) => Pile {
      supply: supply.name,
      amount: sealed.bags,
      good_from: sealed.arrives else Int.min_value(),
      good_until: day_before(sealed.expires),
      line: sealed.line,
    }
    :opened(bag) => {
      keeps = supply.keeps_days else panic("only a supply that keeps has opened bags")
      Pile {
        supply: supply.name,
        amount: bag.grams,
        good_from: bag.opened,
        good_until: min(day_before(bag.expires), bag.opened + keeps),
        line: bag.line,
        opened: bag.opened,
      }
    }
  })
}

fn Pile.measure(self, amount: Int) -> Text {
  if @opened is none { bags(amount) } else { kg(amount) }
}

// How a row under Inoculate names it.
fn Pile.origin(self) -> Text {
  if @bought is some(monday) { return "bought {date_of(monday)}" }
  name = if @opened is some(opened) { "the bag opened {date_of(opened)}" } else { "stock" }
  if @line is some(line) { "from {name} (line {line})" } else { "from {name}" }
}

// What's bought has to be used on the day that it's for. The supplier is open, and is closed on
// each later Monday that would do.
fn buy(file: FarmFile, monday: Day, cells: [Text]) -> Pile {
  supply = file.farm.supplies.first_where(each => cells[1] == "{each.name} ({kg(each.bag)})")
    else panic("no such supply")
  arrival = monday + supply.lead_days
  needed = day(cells[3].last_bytes(10))
  expect cells[2..]
    == ["from {supply.supplier}", "arrives {date_of(arrival)}, for {date_of(needed)}"]
  expect number(cells[0]) > 0 and arrival <= needed
  for other in monday..=needed - supply.lead_days by 7 {
    expect file.closed.has((supply.supplier, other)) == (other > monday)
  }

  Pile {
    supply: supply.name,
    amount: number(cells[0]),
    good_from: needed,
    good_until: needed,
    bought: monday,
  }
}

// Returns the good pile whose turn it is. What was bought comes only when there's no other.
fn next_pile(shelf: [Pile], supply: Supply, monday: Day) -> Int {
  List
      .filled_by(shelf.size, at => at)
      .filter(at => shelf[at].supply == supply.name and shelf[at].amount > 0)
      .filter(at => shelf[at].good_from <= monday <= shelf[at].good_until)
      .min_by(at => {
        pile = shelf[at]
        (pile.bought is not none, pile.good_until, pile.opened else Int.max_value(), at)
      })
    else panic("the batch has too few good bags")
}

// Takes a batch's grams from the piles in turn, and returns what its row should name.
fn use_bags(edit shelf: List<Pile>, supply: Supply, grams: Int, monday: Day) -> Text {
  var missing = grams, parts = List<Text>()
  while missing > 0 {
    edit pile = shelf[next_pile(shelf, supply, monday)]
    before = pile.amount
    while missing > 0 and pile.amount > 0 {
      pile.amount -= 1
      missing -= if pile.opened is none { supply.bag } else { 1 }
    }

    pile.last_used = monday
    parts.push("{pile.measure(before - pile.amount)} {pile.origin()}")
    if missing < 0 and supply.keeps_days is some(keeps) {
      sealed_until = if pile.bought is none { pile.good_until } else { Int.max_value() }
      shelf.push(Pile {
        supply: supply.name,
        amount: -missing,
        good_from: monday,
        good_until: min(sealed_until, monday + keeps),
        opened: monday,
        last_used: monday,
      })
    }
  }

  parts.join(", ")
}

fn left_over(farm: Farm, shelf: [Pile], monday: Day) -> List<List<Text>> {
  var rows = List<List<Text>>()
  for supply in farm.supplies {
    for pile in shelf.filter(each => each.supply == supply.name and each.last_used == monday) {
      if pile.amount > 0 and pile.opened is some(opened) {
        dates = "opened {date_of(opened)}, good through {date_of(pile.good_until)}"
        rows.push([supply.name, kg(pile.amount), dates])
      }
    }
  }

  rows
}

// Edits the file as README.md says to, once the first sheet has been followed.
fn next_mondays_file(file: FarmFile, first: Page) -> FarmFile {
  var lines = file.text.lines().map(line => Text(line))
  for cells in first.under("Inoculate") {
    for part in cells[2].split_text(", ") {
      (_, some(line)) = part.trim_suffix(")").cut_text("(line ") else continue
      if part.contains("from the bag opened") {
        lines[number(line) - 1] = "# drawn on"
        continue
      }

      var row = lines[number(line) - 1].split_text(" | ").map(cell => Text(cell))
      row[1] = bags(number(row[1]) - number(part))
      lines[number(line) - 1] = row.join(" | ")
    }
  }

  lines.push("[stock]")
  for cells in first.under("Left over") {
    // The bag's own expiry date would give it the same last good day.
    expiry = date_of(day(cells[2].last_bytes(10)) + 1)
    lines.push("{cells[0]} | {cells[1]} | {cells[2].cut(',').0} | expires {expiry}")
  }

  for cells in first.under("Buy") {
    pile = buy(file, file.today, cells)
    if pile.good_from == file.today { continue }
    arrives = cells[3].cut(',').0
    lines.push("{pile.supply} | {bags(pile.amount)} | {arrives} | expires 9999-12-31")
  }

  lines.push("[growing]")
  for rows in first.under("Inoculate").chunks(3) {
    lines.push("{rows[0][0]} | {rows[0][1]} | {date_of(file.today)}")
  }

  text = lines.join("\n")
  FarmFile { ..file, text, farm: farm_file.parse(text), today: file.today + 7 }
}

// Reads the grams to send from a row under Deliver.
fn to_send(cells: [Text]) -> Int {
  weight = if cells[3] == "covered" { cells[2][..] } else { cells[3].cut_text("send ").1 else "" }
  (whole, fraction) = weight.trim_suffix(" kg").cut('.')
  1000 * number(whole) + number((fraction else "").pad_end(3, '0'))
}

// Runs the program again a week later, and compares the two printouts' deliveries.
fn risk_notes(file: FarmFile, printout: Printout) -> List<Text> {
  next = read_plan(next_mondays_file(file, printout.weeks[0]))
  var notes = List<Text>()
  for week, page in printout.weeks[1..] {
    for index, promised in page.under("Deliver") {
      later = next.weeks[week].under("Deliver")[index]
      expect later[..3] == promised[..3]
      if to_send(later) >= to_send(promised) { continue }
      notes.push(
        "At risk: {week_of(page.monday)}, {promised[0]}, {promised[1]}. "
          + "A new plan next Monday would send {kg(to_send(later))}, not {kg(to_send(promised))}."
      )
    }
  }

  notes
}

test "just the orders that next Monday's plan would send less are marked at risk" (seed: Int) {
  file = any_file(seed)
  printout = read_plan(file)
  notes = printout.summary.under("Notes").map(cells => cells[0])
  expect notes.filter(note => note.starts_with("At risk")) == risk_notes(file, printout)
}

// Goes through the rows under Buy on all the sheets, for each spawn.
fn long_wait_notes(farm: Farm, printout: Printout) -> List<Text> {
  var notes = List<Text>()
  for supply in farm.supplies.filter(each => each.kind is :spawn) {
    var longest = 28, note: Text? = none
    for cells in printout.weeks.flat_map(page => page.under("Buy")) {
      if cells[1] != "{supply.name} ({kg(supply.bag)})" { continue }
      days = day(cells[3].last_bytes(10)) - day(cells[3].cut(',').0.last_bytes(10))
      if days > longest {
        longest = days
        note = "Long wait: {supply.name} {cells[3]} ({days} days). Check that it will last."
      }
    }

    if note is some(line) { notes.push(line) }
  }

  notes
}

test "just the spawn that's bought to wait more than 28 days is noted, after the orders at risk" (
  seed: Int,
) {
  file = with_long_holidays(any_file(seed), seed)
  printout = read_plan(file)
  notes = printout.summary.under("Notes").map(cells => cells[0])
  expect notes
    == notes.filter(note => note.starts_with("At risk"))
      + long_wait_notes(file.farm, printout)
      + notes.filter(note => not note.starts_with("At risk") and not note.starts_with("Long wait"))
}

fn other_notes(file: FarmFile, shelf: [Pile], until: Day) -> List<Text> {
  var notes = List<Text>()
  past = file.farm.bookings.filter(each => each.first < week_of(file.today))
  if not past.is_empty() {
    noun = if past.size == 1 { "line" } else { "lines" }
    lines = past.map(each => "{each.line}").join(", ")
    notes.push("Orders for weeks before {date_of(file.today)} are left out ({noun} {lines}).")
  }

  for pile in shelf.filter(each => each.amount > 0 and each.good_until < until) {
    line = pile.line else continue
    unused = "{pile.measure(pile.amount)} of {pile.supply}"
    notes.push("Unused at expiry on {date_of(pile.good_until + 1)}: {unused} (line {line}).")
  }

  notes
}

test "a grower who buys what the sheets say has just the bags that they tell her to open" (
  seed: Int,
) {
  file = any_file(seed)
  farm = file.farm
  printout = read_plan(file)
  var shelf = farm.supplies.flat_map(supply => stock_piles(supply))
  for page in printout.weeks {
    bought = page.under("Buy").map(cells => buy(file, page.monday, cells))

    // There's one row for each supply and inoculation day, in that order.
    places = bought.map(
      pile => (
        farm.supplies.find_where(each => each.name == pile.supply) else panic("no such supply"),
        pile.good_from,
      )
    )
    expect places.is_sorted() and Set.of(places).size == places.size
    shelf.append(bought)
    rows = page.under("Inoculate")
    for index, batch in started(farm, page) {
      crop = farm.crops[batch.crop]
      expect rows[3 * index][2] == "first flush {date_of(page.monday + crop.flushes[0].days)}"
      for offset, each in [crop.spawn, crop.substrate] {
        grams = batch.blocks * each.per_block
        supply = farm.supplies[each.supply]
        origins = use_bags(edit shelf, supply, grams, page.monday)
        expect rows[3 * index + 1 + offset] == [supply.name, kg(grams), origins]
      }
    }

    expect page.under("Left over") == left_over(farm, shelf, page.monday)
  }

  expect shelf.all(pile => pile.amount == 0 or pile.bought is none)
  expect printout.summary.under("Notes").map(cells => cells[0])
    == risk_notes(file, printout)
      + long_wait_notes(farm, printout)
      + other_notes(file, shelf, last_day(file, printout))
}

// plan.tests judges the reasons themselves, against a slow model.
test "each short order is printed with the plan's whole reason" (seed: Int) {
  file = random_file(seed)
  farm = file.farm
  wanted = demand.starting_in(farm, week_of(file.today))
  shortages = plan.make(farm, wanted.today, wanted.orders).shortages
  rows = read_plan(file).summary.under("Summary")
  expect rows.size == shortages.size
  for index, shortage in shortages {
    reason = rows[index][4]
    first_flush = date_of(file.today + farm.crops[shortage.delivery.order.crop].flushes[0].days)
    match shortage.obstacle {
      :too_late => expect reason == "too late to grow before {first_flush}"
      :lacks(ids) => {
        expect not ids.is_empty() and reason.starts_with("can't get enough ")
        for id, supply in farm.supplies {
          expect reason.contains(supply.name) == ids.any(each => Int(each) == id)
        }
      }
    }
  }
}

test "asking for fewer weeks only leaves off the later sheets" (seed: Int) {
  file = any_file(seed)
  count = each(1, 3)
  pages = print_plan(file).split_text("\n===").map(page => Text(page))
  expect print_plan(file, count) == pages.first_items(count + 1).join("\n===")
}
