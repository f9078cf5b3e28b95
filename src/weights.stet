// Weights are whole grams, so that sums are exact. The grower reads and writes them in kilograms.

pub type Grams = Int where it >= 0

// One weight in the farm file. Ten tonnes is more than any bag, block or order.
pub type Weight = Int where 1 <= it <= 10_000_000

type Kilograms = Decimal(3)

// Reads "2.5 kg" or "250 g".
pub fn parse(text: Str) -> Weight? {
  if text.strip_suffix("kg") is some(number) {
    kilograms = try Kilograms.read(number.trim())
    return Weight.of(kilograms.units)
  }

  number = try text.strip_suffix("g")
  Weight.of(try number.trim().parse_digits(10))
}

pub fn kg(grams: Grams) -> Text {
  "{Kilograms.units(grams).text().without_trailing_zeros()} kg"
}

expect parse("2.5 kg") == 2500 and parse("250g") == 250 and parse("10000kg") == 10_000_000
expect kg(2500) == "2.5 kg" and kg(10_000) == "10 kg" and kg(0) == "0 kg"

test "a weight needs a unit, and is never rounded" {
  expect parse(each("2", "2 lb", "0 kg", "-1 kg", "0.0005 kg", "1.5 g", "10001 kg", "kg")) is none
}

test "a printed weight reads back" (weight: Weight) { expect parse(kg(weight)) == weight }
