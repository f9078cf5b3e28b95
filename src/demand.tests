import ./farm { Mistake }
import ./farm_file
import ./helpers { day, recipes, week }

fn demand_for(rows: Str, first_week: Str) -> Demand {
  starting_in(farm_file.parse(recipes + rows), week(first_week))
}

test "a standing order has a delivery in week 53, in a year that has one" {
  long = demand_for("[orders]\nAnna | oyster | 1 kg | 2026-W52 to 2027-W01", "2026-W40")
  expect long.orders.map(order => order.monday)
    == [day("2026-12-21"), day("2026-12-28"), day("2027-01-04")]
  short = demand_for("[orders]\nAnna | oyster | 1 kg | 2027-W52 to 2028-W01", "2026-W40")
  expect short.orders.map(order => order.monday) == [day("2027-12-27"), day("2028-01-03")]
}

test "orders are sorted by week and then by row, and past weeks are left out" {
  demand = demand_for(
    """
      [orders]
      Zed  | oyster | 1 kg | 2027-W02
      Old  | oyster | 1 kg | 2026-W53
      Anna | oyster | 1 kg | 2026-W50 to 2027-W02
      """,
    "2027-W01",
  )
  expect demand.today == day("2027-01-04")
  expect demand.orders.map(order => order.restaurant) == ["Anna", "Zed", "Anna"]
  expect demand.past_lines == [14, 15]
}

test "an order that ends in the first week is kept, and one that ended the week before isn't" {
  (weeks, count, past_lines) =
    each(("2027-W01", 1, List<Int>()), ("2026-W52 to 2027-W01", 1, [13]), ("2026-W53", 0, [13]))
  demand = demand_for("[orders]\nAnna | oyster | 1 kg | {weeks}", "2027-W01")
  expect demand.orders.map(order => order.monday) == List.filled(count, demand.today)
  expect demand.past_lines == past_lines
}

test "week 53 of a short year is refused, and isn't taken for the next week 1" {
  weeks = each("2027-W53", "2027-W50 to 2027-W53", "2027-W53 to 2028-W02")
  expect demand_for("[orders]\nAnna | oyster | 1 kg | {weeks}", "2027-W01") fails Mistake {
    line: 13,
    message: "there's no 2027-W53, since 2027 has only 52 weeks",
  }

  expect demand_for("", "2027-W53") fails :no_such_week(_)
}
