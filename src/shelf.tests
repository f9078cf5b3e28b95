import random
import ./farm { CropId, SealedBags }
import ./farm_file
import ./helpers { day, recipes }

// Allots oyster spawn to batches of oyster, each given as its blocks and its date. Today is
// 2027-01-04. A bag of spawn has 1000 g, which makes four blocks, and takes ten days to come.
fn spawn_for(stock: Str, starts: [(Int, Str)], setup: Str = recipes) -> List<Source>? {
  farm = farm_file.parse("{setup}[stock]\n{stock}")
  crop = CropId.at(farm.crops, 0)
  batches = starts.map(((blocks, date)) => Batch { crop, blocks, day: day(date) })
  allot(farm, SupplyId.at(farm.supplies, 0), day("2027-01-04"), batches)
}

fn draws_for(stock: Str, starts: [(Int, Str)], setup: Str = recipes) -> List<List<Draw>>? {
  spawn_for(stock, starts, setup).map(sources => sources.map(source => source.draws))
}

test "a purchase is rounded up to whole bags, and made on the last Monday that will do" {
  (blocks, bags) = each((1, 1), (4, 1), (5, 2))
  expect spawn_for("", [(blocks, "2027-01-25")]) is some([source])
    and source.purchase == Purchase { day: day("2027-01-11"), arrives: day("2027-01-21"), bags }
}

test "nothing is bought last week" {
  expect spawn_for("", [(1, "2027-01-11")]) is none
  expect spawn_for("", [(1, "2027-01-18")]) is some([source])
    and source.purchase == Purchase { day: day("2027-01-04"), arrives: day("2027-01-14"), bags: 1 }
}

test "spawn counts until the day before it expires" {
  expect spawn_for("oyster spawn | 1 bag | expires 2027-01-12", [(4, "2027-01-11")]) is not none
  expect spawn_for("oyster spawn | 1 bag | expires 2027-01-11", [(4, "2027-01-11")]) is none
}

test "bags on order count from the day that they arrive" {
  lot = "oyster spawn | 1 bag | expires 2027-06-01 | arrives"
  expect spawn_for("{lot} 2027-01-11", [(4, "2027-01-11")]) is not none
  expect spawn_for("{lot} 2027-01-12", [(4, "2027-01-11")]) is none
}

test "an opened bag isn't used again, unless its supply keeps" {
  starts = [(1, "2027-01-04"), (1, "2027-01-11")]
  expect spawn_for("oyster spawn | 1 bag | expires 2027-06-01", starts) is none
}

test "what expires first is used first" {
  stock = "oyster spawn | 2 bags | expires 2027-06-01\noyster spawn | 1 bag | expires 2027-01-06"
  expect draws_for(stock, [(8, "2027-01-04"), (4, "2027-01-11")]) == [
    [Draw { lot: 1, grams: 1000 }, Draw { lot: 0, grams: 1000 }],
    [Draw { lot: 0, grams: 1000 }],
  ]
}

test "only what stock can't cover is bought" {
  expect spawn_for("oyster spawn | 2 bags | expires 2027-06-01", [(20, "2027-02-01")])
      is some([source])
    and source.draws == [Draw { lot: 0, grams: 2000 }]
    and source.purchase == Purchase { day: day("2027-01-18"), arrives: day("2027-01-28"), bags: 3 }
}

fn keeping(days: Int) -> Text {
  recipes.replace("10 days | Spore Co", "10 days | Spore Co | keeps {days} days")
}

test "the rest of a bag is good through its keeping time, but not on its expiry date" {
  (keeps, expiry, is_enough) =
    each((7, "2027-01-12", true), (6, "2027-01-12", false), (7, "2027-01-11", false))
  starts = [(1, "2027-01-04"), (3, "2027-01-11")]
  sources = spawn_for("oyster spawn | 1 bag | expires {expiry}", starts, keeping(keeps))
  expect (sources is not none) == is_enough
}

test "a bag that keeps 0 days is shared on its day, and gives no more than it holds" {
  stock = "oyster spawn | 1 bag | expires 2027-06-01"
  expect draws_for(stock, [(1, "2027-01-04"), (3, "2027-01-04")], keeping(0))
    == [[Draw { lot: 0, grams: 1000 }], [Draw { lot: 1, grams: 750 }]]
  expect draws_for(stock, [(1, "2027-01-04"), (4, "2027-01-04")], keeping(0)) is none
}

test "a sealed bag goes ahead of an opened one only if it spoils sooner" {
  (expiry, draw) =
    each(("2027-01-18", Draw { lot: 1, grams: 1000 }), ("2027-01-19", Draw { lot: 2, grams: 250 }))
  stock = "oyster spawn | 1 bag | expires 2027-06-01\n"
    + "oyster spawn | 1 bag | expires {expiry} | arrives 2027-01-11"
  expect draws_for(stock, [(1, "2027-01-04"), (1, "2027-01-11")], keeping(14))
    == [[Draw { lot: 0, grams: 1000 }], [draw]]
}

test "the rest of a bought bag doesn't expire, and only what's still missing is bought" {
  stock = "oyster spawn | 1 bag | expires 2027-01-19"
  expect spawn_for(stock, [(5, "2027-01-18"), (7, "2027-01-25")], keeping(7))
      is some([first, second])
    and first.rest == OpenedBag { grams: 750, opened: day("2027-01-18") }
    and second.draws == [Draw { lot: 1, grams: 750 }]
    and second.purchase == Purchase { day: day("2027-01-11"), arrives: day("2027-01-21"), bags: 1 }
    and second.rest is none
}

test "a bag that the file lists as opened is good from that day through its keeping time" {
  (opened, is_good) =
    each(("2027-01-05", false), ("2027-01-04", true), ("2026-12-28", true), ("2026-12-27", false))
  stock = "oyster spawn | 250 g | opened {opened} | expires 2027-06-01"
  expect (spawn_for(stock, [(1, "2027-01-04")], keeping(7)) is not none) == is_good
}

test "a tie goes to the bag opened earliest, with sealed ones last, and then to the first listed" {
  rows = [
    "1 bag",
    "250 g | opened 2027-01-02",
    "250 g | opened 2027-01-01",
    "250 g | opened 2027-01-01",
  ]
  stock = rows.map(row => "oyster spawn | {row} | expires 2027-01-06").join("\n")
  expect draws_for(stock, [(4, "2027-01-04")], keeping(7)) is some([draws])
    and draws.map(draw => draw.lot) == [2, 3, 1, 0]
}

// One bag's grams, and the first and last days on which they can be used.
data Window { grams: Int, first: Int, last: Int }

// By Hall's theorem, the bags can serve the batches just if every set of batches can reach enough.
fn can_serve(bags: [Window], needs: [(Int, Int)]) -> Bool {
  var sets: List<List<(Int, Int)>> = [[]]
  for need in needs { sets.append(sets.map(set => set + [need])) }
  sets.all(set => {
    in_reach = bags.filter(bag => set.any(need => bag.first <= need.0 <= bag.last))
    in_reach.sum(bag => bag.grams) >= set.sum(need => need.1)
  })
}

// Tries each batch's day as the one on which to open each sealed bag. A need is a day and its
// grams.
fn can_serve_somehow(supply: Supply, lots: [Lot], opened: [Window], needs: [(Int, Int)]) -> Bool {
  lot = lots.first() else return can_serve(opened, needs)
  needs.any(need => {
    (grams, first, expires) = match lot {
      :sealed(sealed) => (Int(supply.bag), max(need.0, sealed.arrives else need.0), sealed.expires)
      :opened(bag) => (Int(bag.grams), Int(bag.opened), bag.expires)
    }

    last = min(first + (supply.keeps_days else 0), (expires else Int.max_value()) - 1)
    can_serve_somehow(supply, lots[1..], opened + [Window { grams, first, last }], needs)
  })
}

// The scheduler relies on this. It follows that fewer blocks never lack bags where more had them.
test "if any way of opening the bags would serve the batches, taking them in turn does" (
  seed: Int,
) {
  var rng = random.new(seed), farm = farm_file.parse(recipes.replace("10 days", "99 days"))
  today = day("2027-01-04")
  id = SupplyId.at(farm.supplies, 0)
  farm.supplies[id].keeps_days = 7 * rng.below(3) + rng.below(2)
  for _ in 0..3 + rng.below(2) {
    expires = today + 1 + rng.below(50)
    lot: Lot = match rng.below(4) {
      0 => :opened(OpenedBag {
        grams: 250 * (1 + rng.below(4)),
        opened: today + 6 - rng.below(14),
        expires,
      })
      1 => :sealed(SealedBags { bags: 1, expires, arrives: today + rng.below(22) })
      else => :sealed(SealedBags { bags: 1, expires })
    }

    farm.supplies[id].lots.push(lot)
  }

  crop = CropId.at(farm.crops, 0)
  batches = List.filled_by(4, week => Batch { crop, blocks: rng.below(5), day: today + 7 * week })
  needs = batches.map(batch => (batch.day, 250 * batch.blocks))
  expect (allot(farm, id, today, batches) is not none)
    == can_serve_somehow(farm.supplies[id], farm.supplies[id].lots, [], needs)
}
