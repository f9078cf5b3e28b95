// Lays out a finished plan as the grower's weekly sheets, with its short orders and notes on top.
import time
import unicode
import ./calendar { Day, Monday, Week, WeekNumber, monday_of }
import ./demand { Demand, Order }
import ./farm { Batch, CropId, Farm, Lot, Supply, SupplyId }
import ./harvests { Delivery, Harvest }
import ./plan { Plan, Shortage }
import ./reach { out_of_reach }
import ./risk { Risk }
import ./shelf_life { opened_bag_spoils_on, spoils_on }
import ./stock { Source }
import ./usage
import ./waits
import ./weights { Grams, kg }

// The rows of a table, each with its cells.
type Rows = List<List<Text>>

// `max_weeks` limits the weekly sheets. The short orders and the notes are always listed in full.
pub fn render(farm: Farm, demand: Demand, plan: Plan, risks: [Risk], max_weeks: Int?) -> Text {
  // The plan is one for these orders, and has what `batch_rows` looks up.
  proved require plan.deliveries.map(each => each.order) == demand.orders
  proved require plan.has_each_supply(farm) and plan.has_all_sources(farm)

  // Anything that it started or bought before the first sheet would never be printed.
  proved require every batch in plan.batches { batch.day >= demand.today }
  proved require plan.follows_stock_rules(farm, demand.today)

  weeks = demand.calendar.weeks_holding(demand.today, last_day(demand, plan))
  var text = "Buying plan from {title(weeks[0])}\n\n{summary(farm, demand, plan, risks)}"

  batches = plan.batches.group_by(batch => batch.day)
  harvests = plan.harvests.sorted_by(each => each.day).group_by(each => monday_of(each.day))
  deliveries = plan.deliveries.group_by(each => each.order.monday)
  purchases = purchase_rows(farm, plan)
  left_over = left_over_rows(farm, plan)
  sources = sources_by_batch(plan)
  lots = plan.allotments.map(each => usage.all_lots(farm.supplies[each.supply], each.sources))
  for week in weeks.first_items(max_weeks else weeks.size) {
    picked = harvests.get(week.monday) else []
    due = deliveries.get(week.monday) else []
    started = batches.get(week.monday) else []
    tasks = section("Buy", purchases.get(week.monday) else [])
      + section("Inoculate", started.flat_map(batch => batch_rows(farm, lots, sources, batch)))
      + section("Left over", left_over.get(week.monday) else [])
      + section("Pick", picked.filter(each => each.grams > 0).map(each => harvest_row(farm, each)))
      + section("Deliver", due.map(each => delivery_row(farm, each)))
      + section("Spare", spare_rows(farm, picked, due))
    text.add("\n=== {title(week)} ===\n")
    text.add(if tasks.is_empty() { "Nothing to do.\n" } else { tasks })
  }

  text
}

// The sheets run to the last delivery or the last flush.
fn last_day(demand: Demand, plan: Plan) -> Day {
  days = plan.harvests.map(each => each.day) + demand.orders.map(order => Day(order.monday))
  max(days.max() else demand.today, demand.today)
}

fn date(day: Day) -> time.Date { time.Date.from_day_number(day) }
fn title(week: Week) -> Text { "{week.number}, Monday {date(week.monday)}" }
fn bags(count: Int) -> Text { count.with_noun("bag") }

fn section(heading: Str, rows: [List<Text>]) -> Text {
  if rows.is_empty() { return "" }
  var text = "{heading}\n"
  for line in unicode.format_table(rows, []).lines() { text.add("  {line}\n") }
  text
}

fn summary(farm: Farm, demand: Demand, plan: Plan, risks: [Risk]) -> Text {
  orders = plan.deliveries.size.with_noun("order")
  verdict = if plan.deliveries.is_empty() {
    "There are no orders to plan for.\n"
  } else if plan.shortages.is_empty() {
    "Every order is covered ({orders}).\n"
  } else {
    missing = kg(plan.shortages.sum(each => each.delivery.short))
    section(
      "SHORT: {plan.shortages.size.with_commas()} of {orders}, by {missing} in all",
      plan.shortages.map(each => shortage_row(farm, demand, each)),
    )
  }

  notes = risks.map(each => risk_note(farm, demand, each))
    + plan.allotments.filter_map(each => long_wait_note(farm.supplies[each.supply], each.sources))
    + past_order_notes(demand)
    + expiry_notes(farm, plan, last_day(demand, plan))
  verdict + section("Notes", notes.map(note => [note]))
}

fn shortage_row(farm: Farm, demand: Demand, shortage: Shortage) -> List<Text> {
  order = shortage.delivery.order
  crop = farm.crops[order.crop]
  reason = match shortage.obstacle {
    :too_late => "too late to grow before {date(demand.today + crop.flushes[0].days)}"
    :lacks(supplies) =>
      "can't get enough {supplies.map(id => farm.supplies[id].name).join(" or ")} in time"
  }

  amount = "{kg(shortage.delivery.short)} short of {kg(order.weight)}"
  ["{week_due(demand, order)}", order.restaurant, crop.name, amount, reason]
}

fn week_due(demand: Demand, order: Order) -> WeekNumber {
  demand.calendar.weeks_holding(order.monday, order.monday)[0].number
}

fn risk_note(farm: Farm, demand: Demand, at_risk: Risk) -> Text {
  order = at_risk.promise.order
  "At risk: {week_due(demand, order)}, {order.restaurant}, {farm.crops[order.crop].name}. "
    + "A new plan next Monday would send {kg(at_risk.next_covered)}, "
    + "not {kg(at_risk.promise.covered)}."
}

fn long_wait_note(supply: Supply, sources: [Source]) -> Text? {
  wait = try waits.find_long(supply, sources)
  "Long wait: {supply.name} arrives {date(wait.arrives)}, for {date(wait.needed)} "
    + "({wait.days().with_noun("day")}). Check that it will last."
}

fn past_order_notes(demand: Demand) -> List<Text> {
  if demand.past_lines.is_empty() { return [] }
  noun = if demand.past_lines.size == 1 { "line" } else { "lines" }
  lines = demand.past_lines.map(line => "{line}").join(", ")
  ["Orders for weeks before {date(demand.today)} are left out ({noun} {lines})."]
}

// Names the file's stock that goes unused, and spoils by the plan's last day.
fn expiry_notes(farm: Farm, plan: Plan, until: Day) -> List<Text> {
  var notes = List<Text>()
  for allotment in plan.allotments {
    supply = farm.supplies[allotment.supply]
    for lot in usage.unused(supply, allotment.sources) {
      line = lot.line() else continue
      expiry = spoils_on(supply, lot) else continue
      if lot.grams(supply.bag) > 0 and expiry <= until {
        notes.push(
          "Unused at expiry on {date(expiry)}: {contents(lot)} of {supply.name} (line {line})."
        )
      }
    }
  }

  notes
}

fn contents(lot: Lot) -> Text {
  match lot {
    :sealed(sealed) => bags(sealed.bags)
    :opened(bag) => kg(bag.grams)
  }
}

// A Monday's purchases of one supply make a row for each inoculation day. The earliest is first,
// since the sources are in that order.
fn purchase_rows(farm: Farm, plan: Plan) -> Map<Monday, Rows> {
  var rows = Map<Monday, Rows>()
  for allotment in plan.allotments {
    supply = farm.supplies[allotment.supply]
    for consignment, count in usage.to_buy(allotment.sources) {
      rows.get_or_insert(consignment.ordered, []).push([
        bags(count),
        "{supply.name} ({kg(supply.bag)})",
        "from {supply.supplier}",
        "arrives {date(consignment.arrives)}, for {date(consignment.needed)}",
      ])
    }
  }

  rows
}

type Sources = Map<(Batch, SupplyId), Source>

fn sources_by_batch(plan: Plan) -> Sources {
  claim every batch: Batch, id: SupplyId {
    if plan.has_source(batch, id) { result.has((batch, id)) }
  }

  var sources = Sources()
  for at, allotment in plan.allotments {
    for index, source in allotment.sources {
      invariant every done in plan.allotments[..at] {
        every each in done.sources { sources.has((each.batch, done.supply)) }
      }

      invariant every each in allotment.sources[..index] {
        sources.has((each.batch, allotment.supply))
      }

      sources[(source.batch, allotment.supply)] = source
    }
  }

  sources
}

// `lots` has all the lots of each supply.
fn batch_rows(farm: Farm, lots: [List<Lot>], sources: Sources, batch: Batch) -> Rows {
  proved require farm.crops.get(Int(batch.crop)) is some(recipe)
    and sources.has((batch, recipe.spawn.supply))
    and sources.has((batch, recipe.substrate.supply))

  crop = farm.crops[batch.crop]
  first_flush = date(batch.day + crop.flushes[0].days)
  var rows: Rows = [[crop.name, batch.blocks.with_noun("block"), "first flush {first_flush}"]]
  for id in [crop.spawn.supply, crop.substrate.supply] {
    source =
      sources.get((batch, id)) else out_of_reach("a batch has a source for both its supplies")
    supply = farm.supplies[id]
    rows.push(["  {supply.name}", kg(source.grams), origins(supply, lots[Int(id)], source)])
  }

  rows
}

fn origin(supply: Supply, lot: Lot, grams: Grams) -> Text {
  listed = if lot.line() is some(line) { " (line {line})" } else { "" }
  match lot {
    :sealed(_) => "{bags(grams / supply.bag)} from stock{listed}"
    :opened(bag) => "{kg(grams)} from the bag opened {date(bag.opened)}{listed}"
  }
}

fn origins(supply: Supply, lots: [Lot], source: Source) -> Text {
  var parts = source.draws.map(draw => origin(supply, lots[draw.lot], draw.grams))
  if source.purchase is some(purchase) {
    parts.push("{bags(purchase.bags)} bought {date(purchase.day)}")
  }

  parts.join(", ")
}

fn left_over_rows(farm: Farm, plan: Plan) -> Map<Day, Rows> {
  var rows = Map<Day, Rows>()
  for allotment in plan.allotments {
    supply = farm.supplies[allotment.supply]
    for (day, bag) in usage.left_over(supply, allotment.sources) {
      last_good_day = opened_bag_spoils_on(supply, bag) - 1
      dates = "opened {date(bag.opened)}, good through {date(last_good_day)}"
      rows.get_or_insert(day, []).push([supply.name, kg(bag.grams), dates])
    }
  }

  rows
}

const weekdays: [Str; 7] = ["Mon", "Tue", "Wed", "Thu", "Fri", "Sat", "Sun"]

fn harvest_row(farm: Farm, harvest: Harvest) -> List<Text> {
  day = date(harvest.day)
  batch = harvest.batch
  [
    "{weekdays[day.weekday() - 1]} {day}",
    farm.crops[batch.crop].name,
    kg(harvest.grams),
    "flush {harvest.flush} of {batch.blocks.with_noun("block")} from {date(batch.day)}",
  ]
}

fn delivery_row(farm: Farm, delivery: Delivery) -> List<Text> {
  order = delivery.order
  status = if delivery.short == 0 {
    "covered"
  } else {
    "SHORT by {kg(delivery.short)}, send {kg(delivery.covered)}"
  }

  [order.restaurant, farm.crops[order.crop].name, kg(order.weight), status]
}

// What's picked in a week and isn't ordered.
fn spare_rows(farm: Farm, picked: [Harvest], due: [Delivery]) -> Rows {
  var spare = Map<CropId, Int>()
  for harvest in picked { spare.get_or_insert(harvest.batch.crop, 0) += harvest.grams }
  for delivery in due {
    spare.get_or_insert(delivery.order.crop, 0) -= delivery.covered
  }

  spare.filter_map((crop, grams) => if grams > 0 {
    [farm.crops[crop].name, kg(grams)]
  } else {
    none
  })
}
