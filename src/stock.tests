import ./farm { CropId }
import ./farm_file
import ./helpers { day, recipes }

// Allots oyster spawn to batches of oyster, each given as its blocks and its date. Today is
// 2027-01-04. A bag of spawn makes four blocks, and takes ten days to come.
fn spawn_for(stock: Str, starts: [(Int, Str)]) -> List<Source>? {
  farm = farm_file.parse("{recipes}[stock]\n{stock}")
  crop = CropId.at(farm.crops, 0)
  batches = starts.map(((blocks, date)) => Batch { crop, blocks, day: day(date) })
  allot(farm, SupplyId.at(farm.supplies, 0), day("2027-01-04"), batches)
}

fn draws_for(stock: Str, starts: [(Int, Str)]) -> List<List<Draw>>? {
  spawn_for(stock, starts).map(sources => sources.map(source => source.draws))
}

test "a purchase is rounded up to whole bags, and made on the last Monday that will do" {
  (blocks, bags) = each((1, 1), (4, 1), (5, 2))
  expect spawn_for("", [(blocks, "2027-01-25")]) is some([source])
    and source.purchase == Purchase { day: day("2027-01-11"), bags }
}

test "nothing is bought last week" {
  expect spawn_for("", [(1, "2027-01-11")]) is none
  expect spawn_for("", [(1, "2027-01-18")]) is some([source])
    and source.purchase == Purchase { day: day("2027-01-04"), bags: 1 }
}

test "spawn counts until the day before it expires" {
  expect spawn_for("oyster spawn | 1 bag | expires 2027-01-12", [(4, "2027-01-11")]) is not none
  expect spawn_for("oyster spawn | 1 bag | expires 2027-01-11", [(4, "2027-01-11")]) is none
}

test "bags on order count from the day that they arrive" {
  lot = "oyster spawn | 1 bag | expires 2027-06-01 | arrives"
  expect spawn_for("{lot} 2027-01-11", [(4, "2027-01-11")]) is not none
  expect spawn_for("{lot} 2027-01-12", [(4, "2027-01-11")]) is none
}

test "an opened bag isn't used again" {
  starts = [(1, "2027-01-04"), (1, "2027-01-11")]
  expect spawn_for("oyster spawn | 1 bag | expires 2027-06-01", starts) is none
}

test "what expires first is used first" {
  stock = "oyster spawn | 2 bags | expires 2027-06-01\noyster spawn | 1 bag | expires 2027-01-06"
  expect draws_for(stock, [(8, "2027-01-04"), (4, "2027-01-11")])
    == [[Draw { lot: 1, bags: 1 }, Draw { lot: 0, bags: 1 }], [Draw { lot: 0, bags: 1 }]]
}

test "only what stock can't cover is bought" {
  expect spawn_for("oyster spawn | 2 bags | expires 2027-06-01", [(20, "2027-02-01")])
      is some([source])
    and source.draws == [Draw { lot: 0, bags: 2 }]
    and source.purchase == Purchase { day: day("2027-01-18"), bags: 3 }
}
