import random
import unicode
import ./helpers { day, line_breaks, recipes, spaces }
import ./random_files { random_file }

fn mistake_in(text: Str) -> Text {
  _ = parse(text) catch Mistake(mistake) { return "{mistake.line}: {mistake.message}" }
  "none"
}

test "supplies, crops and flushes are read" {
  farm = parse(recipes)
  expect farm.supplies[2]
    == Supply { name: "sawdust", kind: :substrate, bag: 10_000, lead_days: 7, supplier: "The Mill" }
  oyster = farm.crops[0]
  expect farm.supplies[oyster.spawn.supply].name == "oyster spawn" and oyster.spawn.per_block == 250
  expect farm.supplies[oyster.substrate.supply].name == "sawdust"
  expect oyster.flushes == [Flush { days: 23, per_block: 1000 }, Flush { days: 37, per_block: 500 }]
}

test "a supply may say how long an opened bag keeps" {
  (cell, days) = each(("keeps 0 days", 0), ("keeps 1 day", 1), ("keeps  3650 days", 3650))
  expect parse(recipes.replace("The Mill", "The Mill | {cell}")).supplies[2].keeps_days == days
}

test "stock is read, even before its supply and in another case" {
  stock =
    "[Stock]\nSawdust | 1 bag\noyster spawn | 3 bags | arrives 2027-01-08 | expires 2027-03-01\n"
  farm = parse(stock + recipes)
  expect farm.supplies[2].lots == [Lot.sealed(SealedBags { line: 2, bags: 1 })]
  expect farm.supplies[0].lots == [
    Lot.sealed(SealedBags {
      line: 3,
      bags: 3,
      expires: day("2027-03-01"),
      arrives: day("2027-01-08"),
    }),
  ]
}

const keeping = recipes
  .replace("Spore Co\nshiitake", "Spore Co | keeps 7 days\nshiitake")
  .replace("The Mill", "The Mill | keeps 60 days")

test "an opened bag is read, with its dates in either order" {
  dates = each("opened 2027-01-04 | expires 2027-03-01", "expires 2027-03-01 | opened 2027-01-04")
  farm =
    parse("{keeping}[stock]\noyster spawn | 400 g | {dates}\nsawdust | 10 kg | opened 2026-12-21")
  expect farm.supplies[0].lots == [
    Lot.opened(OpenedBag {
      line: 13,
      grams: 400,
      expires: day("2027-03-01"),
      opened: day("2027-01-04"),
    }),
  ]
  expect farm.supplies[2].lots
    == [Lot.opened(OpenedBag { line: 14, grams: 10_000, opened: day("2026-12-21") })]
}

test "a mistake in an opened bag is reported with its line" {
  (row, message) = each(
    (
      "shiitake spawn | 1 g | opened 2027-01-04 | expires 2027-03-01",
      "an opened bag needs its supply",
    ),
    ("sawdust | 10.001 kg | opened 2027-01-04", "an opened bag can't weigh more"),
    ("sawdust | 1 kg | arrives 2027-01-01 | opened 2027-01-04", "an opened bag is here already"),
    ("sawdust | 1 kg | opened 2027-01-04 | expires 2027-03-01 | arrives 2027-01-01", "a row of"),
    ("sawdust | 1 kg", "a weight is for an opened bag"),
    ("sawdust | 1 kg | expires 2027-03-01", "a weight is for an opened bag"),
    ("sawdust | 1 bag | opened 2027-01-04", "expected a weight"),
    ("sawdust | 0 kg | opened 2027-01-04", "expected a weight"),
    ("sawdust | 1 kg | opened Monday", "expected a date"),
    ("sawdust | 1 kg | opened 2027-01-04 | opened 2027-01-05", "expected expires DATE"),
    ("oyster spawn | 1 kg | opened 2027-01-04", "spawn needs its expiry date"),
  )
  expect mistake_in("{keeping}[stock]\n{row}").starts_with("13: {message}")
}

test "a row of stock with several mistakes reports its amount, then its dates, then the rest" {
  (row, message) = each(
    ("sawdust | 1 kg | expires soon", "a weight is for an opened bag"),
    ("sawdust | 1 bag | expires soon | opened Monday", "expected a weight"),
    ("sawdust | some | expires soon", "expected a whole number"),
    ("sawdust | 1 bag | opened", "expected expires DATE"),
    ("sawdust | 11 kg | opened Monday | expires", "expected a date"),
    ("sawdust | 11 kg | arrives 2027-01-01 | opened 2027-01-04", "an opened bag can't weigh more"),
    ("shiitake spawn | 2 kg | opened 2027-01-04", "an opened bag needs its supply"),
    ("oyster spawn | 1 kg | arrives 2027-01-01 | opened 2027-01-04", "an opened bag is here"),
  )
  expect mistake_in("{keeping}[stock]\n{row}").starts_with("13: {message}")
}

test "growing batches and orders are read" {
  farm = parse(
    recipes + """
      [growing]
      shiitake | 12 blocks | 2026-12-08
      [orders]
      Pier #9, Inc. | oyster | 2.5 kg | 2026-W53
      Chez Anna     | oyster | 1 kg   | 2026-W52 to 2027-W02
      """
  )
  expect farm.growing.map(each => (Int(each.batch.crop), each.batch.blocks, each.batch.day))
    == [(1, 12, day("2026-12-08"))]
  expect farm.bookings.map(each => "{each.restaurant} {each.weight} {each.first} {each.last}")
    == ["Pier #9, Inc. 2500 2026-W53 2026-W53", "Chez Anna 1000 2026-W52 2027-W02"]
}

test "a crop's flushes, batches and orders can name it in another case" {
  rows = "[flushes]\nOYSTER | 50 days | 1 g\n[growing]\nOYSTER | 1 block | 2026-12-08\n"
    + "[orders]\nAnna | OYSTER | 1 kg | 2026-W53"
  expect parse(recipes + rows) == parse(recipes + rows.replace("OYSTER", "oyster"))
}

test "closed weeks go to each of the supplier's supplies, whatever the capitals" {
  rows = "[Closed]\nSPORE CO | 2027-W03 to 9999-W52\nspore co | 2026-W53\nSpore Co | 0001-W01\n"
  closed = Closures.of([
    Span { first: day("0001-01-01"), last: day("0001-01-01") },
    Span { first: day("2026-12-28"), last: day("2026-12-28") },
    Span { first: day("2027-01-18"), last: day("9999-12-27") },
  ])
  expect parse(rows + recipes).supplies.map(each => each.closed)
    == [closed, closed, Closures.of([])]
}

// Types the name again, with any capitals, apostrophes and spaces.
fn respell(name: Str, edit rng: random.Rng) -> Text {
  var typed = ""
  for c in name.chars {
    match c {
      '\'' => typed.add(["'", "‘", "’"][rng.below(3)])
      ' ' => for _ in 0..=rng.below(3) { typed.push_char(spaces[rng.below(spaces.size)]) }
      else => typed.add(if rng.below(2) == 0 { unicode.upper("{c}") } else { unicode.lower("{c}") })
    }
  }

  typed
}

// No two of these are the same supplier.
const similar_suppliers: [Str; 10] = [
  "Miller's Feed",
  "Millers Feed",
  "Miller''s Feed",
  "Miller`s Feed",
  "Miller'sFeed",
  "Miller 's Feed",
  "Miller's Feed # call first",
  "Miller's Féed",
  "Miller's-Feed",
  "'t Große O'Hara's Feed",
]

test "a closed week goes to just its supplier's supplies, however each row spells it" (seed: Int) {
  var rng = random.new(seed), text = "", expected = List<(Text, Closures)>()
  for index, name in similar_suppliers {
    monday = day("2027-01-04") + 7 * index
    text.add("[closed]\n{respell(name, edit rng)} | 2027-W{index + 1}\n[supplies]\n")
    for supply in ["straw", "sawdust"] {
      typed = respell(name, edit rng)
      text.add("{supply} {index} | substrate | 1 kg | 1 day | {typed}\n")
      expected.push((typed, Closures.of([Span { first: monday, last: monday }])))
    }
  }

  expect parse(text).supplies.map(each => (each.supplier, each.closed)) == expected
}

test "a supplier's name is refused if it has the word keeps, white space and a digit" (seed: Int) {
  (name, is_refused) = each(
    ("keeps 60 days", true),
    ("Lab keeps 0", true),
    ("Lab,keeps 7days", true),
    ("Lab (keeps 60 days)", true),
    ("Finders Keeps Lab keeps 1 day", true),
    ("Lab keeps ６０ days", true),
    ("Finders Keeps", false),
    ("Finders Keeps Lab 2", false),
    ("Finders Keeps #2", false),
    ("Barkeeps 2", false),
    ("Cafékeeps 2", false),
    ("4keeps 2", false),
    ("Keepsake 2", false),
    ("Keeps4U", false),
  )
  var rng = random.new(seed)
  expect mistake_in(
    recipes.replace("The Mill", respell(name, edit rng) + each("", " | keeps 1 day"))
  ) == if is_refused { "4: write the supplier, then | before keeps" } else { "none" }
}

test "only a supplier's name is the same with other apostrophes or spaces" {
  name = each("lion’s mane", "lion's  mane")
  expect mistake_in("{recipes.replace("sawdust", "lion's mane")}[stock]\n{name} | 1 bag")
    == "13: \"{name}\" isn't listed under [supplies]"
}

expect parse(recipes + "[closed]") == parse(recipes)

test "a mistake in closed weeks is reported with its line" {
  (row, message) = each(
    ("Mill | 2027-W01", `"Mill" isn't the supplier of anything under [supplies]`),
    ("sawdust | 2027-W01", `"sawdust" isn't the supplier`),
    ("The Mill", "a row of [closed] has: supplier | WEEK, or WEEK to WEEK"),
    ("The Mill | 2027-W01 | 2027-W02", "a row of [closed] has"),
    ("The Mill | 2027-W54", "expected a week"),
    ("The Mill | 2027-W01 to 2027-01-11", "expected a week"),
    ("The Mill | 2025-W53", "there's no 2025-W53, since 2025 has only 52 weeks"),
    ("The Mill | 2027-W53 to 2028-W01", "there's no 2027-W53"),
    ("The Mill | 2027-W01 to 9999-W53", "there's no 9999-W53"),
    ("The Mill | 2027-W01 to 2026-W53", "the closed weeks end before they begin"),
  )
  expect mistake_in("{recipes}[closed]\n{row}").starts_with("13: {message}")
}

test "a random farm reads back from its file" (seed: Int) {
  file = random_file(seed)
  expect parse(file.text) == file.farm
}

test "a row that has lost any one | is refused, in every section" (seed: Int) {
  var rng = random.new(seed)
  lines = random_file(seed).text.lines().map(line => Text(line))
  for at, line in lines {
    if line.starts_with("#") or not line.has('|') { continue }
    var cells = line.split_text(" | ").map(cell => Text(cell)), damaged = copy lines
    lost = rng.below(cells.size - 1)
    cells[lost] += " {cells.remove(lost + 1)}"
    damaged[at] = cells.join(" | ")
    expect mistake_in(damaged.join("\n")).starts_with("{at + 1}: ")
  }
}

test "a random farm reads back with the same line numbers, however each line ends" (seed: Int) {
  file = random_file(seed)
  ends = line_breaks.map(c => "{c}") + ["\r\n"]
  var rng = random.new(seed), text = ""
  for line in file.text.lines() { text.add("{line}{ends[rng.below(ends.size)]}") }
  expect parse(text) == file.farm
}

test "a comment runs past any space, and past no line break, in every section" {
  text = """
    # My farm
    {recipes}[stock]
    sawdust | 1 bag
    [growing]
    oyster | 1 block | 2026-12-07
    [orders]
    Anna | oyster | 1 kg | 2027-W05
    [closed]
    The Mill | 2027-W01
    """
  expected = parse(text.replace("\n", "\n# a remark\n"))
  expect expected.bookings.size == 1
  for end in line_breaks {
    expect parse(text.replace("\n", "{end}")) == parse(text)
    expect parse(text.replace("\n", "\n# a remark{end}")) == expected
  }

  for space in spaces {
    expect parse(text.replace("\n", "\n# a{space}remark\n")) == expected
  }
}

test "comments, blank lines and a Windows editor's marks are skipped" {
  expect parse("\u{feff}# My farm\r\n\r\n" + recipes.replace("\n", "\r\n")) == parse(recipes)
}

// Every way to begin a line with up to three of these. The wide spaces aren't a space or a tab.
fn line_starts() -> List<Text> {
  marks: [Str; 10] = ["", "#", " ", "\t", "\u{a0}", "\u{3000}", "1", "[", ";", "/"]
  marks.flat_map(a => marks.flat_map(b => marks.map(c => "{a}{b}{c}")))
}

test "a row of [orders] is booked or refused, unless a space or a tab follows its #" {
  for start in line_starts() {
    text = "{recipes}[orders]\n{start}Wok | oyster | 4 kg | 2027-W06"
    name = Text(unicode.trim("{start}Wok"))
    if name.starts_with("# ") or name.starts_with("#\t") {
      expect parse(text).bookings.is_empty()
    } else if name.starts_with("#") {
      expect mistake_in(text)
        == "13: put a space after # for a comment, or begin the name without #"
    } else {
      expect parse(text).bookings.map(each => each.restaurant) == [name]
    }
  }
}

test "a line of [closed] with a | counts or is refused, unless a space or a tab follows its #" {
  rest = each("The Mill | 2027-W01", "The Mill | 2027-W01 |", "Mill | 2027-W01", "|")
  for start in line_starts() {
    text = "{recipes}[closed]\n{start}{rest}"
    line = Text(unicode.trim("{start}{rest}"))
    if line.starts_with("# ") or line.starts_with("#\t") {
      expect parse(text) == parse(recipes)
    } else if line.starts_with("#") {
      expect mistake_in(text)
        == "13: put a space after # for a comment, or begin the name without #"
    } else if line == "The Mill | 2027-W01" {
      expect parse(text).supplies[2].closed.spans.size == 1
    } else {
      expect mistake_in(text).starts_with("13: ")
    }
  }
}

test "a supplier's name is refused, or else no slip makes a comment of its closed row" {
  for start in line_starts() {
    name = Text(unicode.trim("{start}Feed"))
    farm = recipes.replace("The Mill", "{start}Feed")
    if name.starts_with("#") {
      expect mistake_in(farm) == "4: a supplier's name can't begin with #"
      continue
    }

    expect parse("{farm}[closed]\n{name} | 2027-W01").supplies[2].closed.spans.size == 1
    for slip in [" 2027-W01", " | 2027-W01 |", "s | 2027-W01"] {
      expect mistake_in("{farm}[closed]\n{name}{slip}").starts_with("13: ")
    }
  }
}

test "any other line that begins with # is a comment, wherever it is" {
  heading = each("[supplies]", "[crops]", "[flushes]", "[stock]", "[growing]")
  for start in ["#", "#1", " ##", "#\u{a0}"] {
    row = "{start}Wok | oyster | 4 kg | 2027-W06\n"
    remarks = "{start}\n{start}ask Bo\n"
    expect parse("{row}{recipes}[orders]\n{remarks}[closed]\n{remarks}{heading}\n{row}")
      == parse(recipes)
  }
}

expect mistake_in("sawdust | 3 bags") == "1: expected a heading, such as [supplies]"

test "a time is only ever in days" {
  time = each("2", "2 hours", "2 weeks", "1 month", "2 months", "1 year", "1.5 days", "-2 days")
  row = each(
    "[supplies]\nstraw | substrate | 1 kg | {time} | X",
    "[supplies]\nstraw | substrate | 1 kg | 1 day | X | keeps {time}",
    "[flushes]\nshiitake | {time} | 1 kg",
  )
  expect mistake_in(recipes + row).starts_with("13: expected a time such as 10 days")
}

test "a mistake is reported with its line" {
  (rows, message) = each(
    ("\n[stok]", "[stok] isn't one of the headings"),
    ("[stock]\nsawdust", "a row of [stock] has: supply | bags"),
    ("[stock]\nsawdust | | 3 bags", "a row of [stock] has"),
    ("[stock]\nstraw | 3 bags", `"straw" isn't listed under [supplies]`),
    ("[stock]\nsawdust | 1.5 bags", "expected a whole number such as 3 bags"),
    ("[stock]\nsawdust | 1000001 bags", "expected a whole number"),
    ("[stock]\nsawdust | 1 bag | expires 2027-02-29", "expected a date"),
    ("[stock]\nsawdust | 1 bag | expires 2027-02-01 | expires 2027-03-01", "expected expires DATE"),
    ("[stock]\noyster spawn | 1 bag", "spawn needs its expiry date"),
    ("[supplies]\nSAWDUST | substrate | 1 kg | 1 day | X", `"SAWDUST" is listed twice`),
    ("[supplies]\nstraw | bedding | 1 kg | 1 day | X", "expected spawn or substrate"),
    ("[supplies]\nstraw | substrate | 0 kg | 1 day | X", "expected a weight"),
    ("[supplies]\nstraw | substrate | 1 kg | 2 weeks | X", "expected a time such as 10 days"),
    ("[supplies]\nstraw | substrate | 1 kg | 1 day | X | 60 days", "expected how long an opened"),
    ("[supplies]\nstraw | substrate | 1 kg | 1 day | X | keeps", "expected how long an opened"),
    ("[supplies]\nstraw | substrate | 1 kg | 1 day | X | keeps 3651 days", "expected a time"),
    ("[supplies]\nstraw | substrate | 1 kg | 1 day | X | keeps 1 day | Y", "a row of [supplies]"),
    ("[crops]\noyster | oyster spawn | 1 g | sawdust | 1 g", `"oyster" is listed twice`),
    ("[crops]\nenoki | sawdust | 1 g | sawdust | 1 g", `"sawdust" isn't spawn`),
    ("[crops]\nenoki | oyster spawn | 1 g | sawdust | 1 g", `"enoki" has no row under [flushes]`),
    ("[crops]\nenoki | oyster spawn | 1 g | oyster spawn | 1 g", `"oyster spawn" isn't substrate`),
    ("[orders]\nAnna | oyster | 1 kg | 2027-W02 to 2027-W01", "the order ends before it begins"),
    ("[flushes]\nenoki | 9 days | 1 kg", `"enoki" isn't listed under [crops]`),
    ("[flushes]\noyster | 14 days | 1 kg", "each flush must be later than the last"),
    ("[flushes]\noyster | 37 days | 1 kg", "each flush must be later than the last"),
    ("[flushes]\noyster | 3651 days | 1 kg", "expected a time such as 10 days"),
    ("[stock]\nsawdust | 1 bag | arrives 2027-02-01 | arrives 2027-03-01", "expected expires DATE"),
    ("[orders]\nAnna | oyster | 1 kg | 2027-W01 | 2027-W02", "a row of [orders] has"),
    ("[growing]\noyster | 3 bags | 2026-12-07", "expected a whole number such as 3 blocks"),
    ("[orders]\nAnna | enoki | 1 kg | 2027-W01", `"enoki" isn't listed under [crops]`),
    ("[orders]\nAnna | oyster | 1 kg | 2027-01-04", "expected a week"),
    ("[orders]\nAnna | oyster | 1 kg | 2027-W01 to 2026-W53", "the order ends before it begins"),
  )
  expect mistake_in(recipes + rows).starts_with("13: {message}")
}
