import ./farm_file
import ./demand
import ./helpers { day, recipes, week }

// Returns the grams covered and short for each order, from the growing batches alone.
fn shares(rows: Str) -> List<(Int, Int)> {
  farm = farm_file.parse(recipes + rows)
  harvests = of_batches(farm, farm.growing.map(growing => growing.batch))
  orders = demand.starting_in(farm, week("2026-W50")).orders
  share(harvests, orders).map(delivery => (delivery.covered, delivery.short))
}

test "each flush has its own day and yield" {
  farm = farm_file.parse(recipes + "[growing]\noyster | 4 blocks | 2026-12-07")
  expect of_batch(farm, farm.growing[0].batch).map(each => (each.flush, each.day, each.grams))
    == [(1, day("2026-12-30"), 4000), (2, day("2027-01-13"), 2000)]
}

test "a harvest serves its own week, up to Sunday, and no other" {
  // These flush on Sunday January 3, which is in 2026-W53, and on Monday January 4.
  expect shares("""
    [growing]
    oyster | 2 blocks | 2026-12-11
    oyster | 9 blocks | 2026-12-12
    [orders]
    Anna | oyster | 3 kg | 2026-W52 to 2027-W01
    """)
    == [(0, 3000), (2000, 1000), (3000, 0)]
}

test "a scarce harvest goes to the order that's listed first, and never to another crop" {
  expect shares("""
    [growing]
    oyster | 4 blocks | 2026-12-07
    [orders]
    Zed  | shiitake | 1 kg | 2026-W53
    Zed  | oyster   | 3 kg | 2026-W53
    Anna | oyster   | 3 kg | 2026-W53
    """)
    == [(0, 1000), (3000, 0), (1000, 2000)]
}
