import ./demand
import ./farm_file
import ./helpers { date_of, recipes, week }

// Plans from Monday 2026-12-07, and describes the batches.
fn batches_for(rows: Str, setup: Str = recipes) -> List<Text> {
  farm = farm_file.parse(setup + rows)
  demand = demand.starting_in(farm, week("2026-W50"))
  expected = harvests.of_batches(farm, farm.growing.map(growing => growing.batch))
  for_orders(farm, demand.today, expected, demand.orders)
    .batches()
    .map(batch => "{date_of(batch.day)} {batch.blocks} {farm.crops[batch.crop].name}")
}

test "a batch is counted back through week 53" {
  expect batches_for("[orders]\nAnna | oyster | 2.1 kg | 2027-W02") == ["2026-12-21 3 oyster"]
}

test "harvests from growing batches are subtracted first" {
  expect batches_for("""
    [growing]
    oyster | 4 blocks | 2026-12-07
    [orders]
    Anna | oyster | 5 kg | 2027-W02
    """)
    == ["2026-12-21 3 oyster"]
}

test "a new batch's second flush makes a later batch smaller" {
  expect batches_for("[orders]\nAnna | oyster | 4 kg | 2027-W02 to 2027-W04")
    == ["2026-12-21 4 oyster", "2026-12-28 4 oyster", "2027-01-04 2 oyster"]
}

test "a week's orders share one batch, and are rounded up together" {
  expect batches_for("[orders]\nAnna | oyster | 1.5 kg | 2027-W02\nBo | oyster | 1.5 kg | 2027-W02")
    == ["2026-12-21 3 oyster"]
}

test "two flushes in one week both count" {
  setup = recipes.replace("37 days", "27 days")
  expect batches_for("[orders]\nAnna | oyster | 3 kg | 2027-W02", setup) == ["2026-12-21 2 oyster"]
}

const plenty = "[stock]\nsawdust | 99 bags\noyster spawn | 99 bags | expires 2028-01-01\n"

test "nothing is started last week, whatever is in stock" {
  expect batches_for("{plenty}[orders]\nAnna | oyster | 1 kg | 2026-W50 to 2026-W53")
    == ["2026-12-07 1 oyster"]
}

test "a batch is as large as the stock allows" {
  expect batches_for("""
    [stock]
    oyster spawn | 3 bags | expires 2027-06-01
    [orders]
    Anna | oyster | 50 kg | 2027-W01
    """)
    == ["2026-12-14 12 oyster"]
}

test "an order that can wait for a purchase leaves the stock to one that can't" {
  expect batches_for("""
    [stock]
    sawdust | 1 bag
    [orders]
    Anna | oyster   | 5 kg | 2027-W02
    Anna | shiitake | 5 kg | 2027-W07
    """)
    == ["2026-12-07 5 shiitake", "2026-12-21 5 oyster"]
}

test "scarce stock goes to the order that's due first" {
  expect batches_for("""
    [stock]
    sawdust      | 1 bag
    oyster spawn | 9 bags | expires 2027-06-01
    [orders]
    Anna | shiitake | 5 kg | 2027-W07
    Anna | oyster   | 5 kg | 2026-W53
    """)
    == ["2026-12-07 5 oyster"]
}

test "spawn that's about to expire is started early, for its second flush" {
  expect batches_for(
    """
      [stock]
      sawdust      | 9 bags
      oyster spawn | 9 bags | expires 2026-12-10
      [orders]
      Anna | oyster | 2 kg | 2027-W02
      """,
    recipes.replace("10 days", "30 days"),
  ) == ["2026-12-07 4 oyster"]
}

// A third flush comes five weeks after the first, and spawn takes six weeks to buy. One bag keeps.
const three_flushes = recipes.replace("10 days", "42 days") + """
  oyster | 58 days | 250 g
  [stock]
  sawdust      | 9 bags
  oyster spawn | 2 bags | expires 2026-12-10
  oyster spawn | 1 bag  | expires 2027-06-01
  [orders]
  Anna | oyster | 4 kg | 2027-W02
  Bo   | oyster | 2 kg | 2027-W05

  """

// Bo's order needs the third flush of today's batch, whose second flush then covers Anna's.
test "a batch isn't started if an early one's flush covers its order" {
  expect batches_for("", three_flushes) == ["2026-12-07 8 oyster"]
}

test "the bag that such a batch would have taken goes to an order that needs it" {
  expect batches_for("Cy | oyster | 4 kg | 2027-W03", three_flushes)
    == ["2026-12-07 8 oyster", "2026-12-28 4 oyster"]
}
