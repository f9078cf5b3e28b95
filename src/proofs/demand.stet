// Shows that a stable sort by week keeps each week's orders as they were. It sorts their positions
// by insertion, where that's easy to see, and all stable sorts agree.
part of demand

spec fn week_at(orders: [Order], at: Int) -> Int {
  if orders.get(at) is some(order) { order.monday } else { 0 }
}

spec fn is_ahead(orders: [Order], a: Int, b: Int) -> Bool {
  week_at(orders, a) < week_at(orders, b) or (week_at(orders, a) == week_at(orders, b) and a < b)
}

spec fn are_ranked(orders: [Order], positions: [Int]) -> Bool {
  every j in 0..positions.size {
    every i in 0..j { is_ahead(orders, positions[i], positions[j]) }
  }
}

spec fn inserted(orders: [Order], positions: [Int], new: Int) -> [Int] {
  claim result.size == positions.size + 1
  claim every at in result { at == new or positions.has(at) }
  claim every at: Int {
    result.count_of(at) == positions.count_of(at) + if at == new { 1 } else { 0 }
  }

  last = positions.last() else return [new]
  if week_at(orders, last) <= week_at(orders, new) { return positions + [new] }
  inserted(orders, positions[..positions.size - 1], new) + [last]
}

spec fn ranked(orders: [Order], count: Int) -> [Int] {
  claim result.size == max(count, 0)
  claim every at in result { 0 <= at < count }
  claim every at: Int {
    result.count_of(at) == if 0 <= at < count { 1 } else { 0 }
  }

  if count <= 0 { [] } else { inserted(orders, ranked(orders, count - 1), count - 1) }
}

spec fn gathered(orders: [Order], positions: [Int]) -> [Order] {
  claim if every at in positions { 0 <= at < orders.size } {
    result.size == positions.size and every i, at in positions { result[i] == orders[at] }
  }

  last = positions.last() else return []
  gathered(orders, positions[..positions.size - 1])
    + if orders.get(last) is some(order) { [order] } else { [] }
}

proof fn insertion_ranks(orders: [Order], positions: [Int], new: Int) {
  require are_ranked(orders, positions), every at in positions { at < new }
  claim are_ranked(orders, inserted(orders, positions, new))

  if positions.size > 0 {
    insertion_ranks(orders, positions[..positions.size - 1], new)
  }
}

proof fn insertion_keeps_weeks(orders: [Order], positions: [Int], new: Int, monday: Int) {
  require 0 <= new < orders.size
  claim due(gathered(orders, inserted(orders, positions, new)), monday)
    == due(gathered(orders, positions), monday) + due([orders[new]], monday)

  if positions.size > 0 {
    insertion_keeps_weeks(orders, positions[..positions.size - 1], new, monday)
  }
}

proof fn ranking_keeps_weeks(orders: [Order], count: Int, monday: Int) {
  require 0 <= count <= orders.size
  claim are_ranked(orders, ranked(orders, count))
  claim due(gathered(orders, ranked(orders, count)), monday) == due(orders[..count], monday)

  if count > 0 {
    ranking_keeps_weeks(orders, count - 1, monday)
    insertion_ranks(orders, ranked(orders, count - 1), count - 1)
    insertion_keeps_weeks(orders, ranked(orders, count - 1), count - 1, monday)
  }
}

proof fn sort_keeps_weeks(sorted: [Order], orders: [Order], monday: Int) {
  require orders.size <= Int.max_value()
  require sorted.sorted((a, b) => a.monday < b.monday)
  require keeps_ties(sorted, orders, (a, b) => a.monday < b.monday)
  claim due(sorted, monday) == due(orders, monday)

  positions = ranked(orders, orders.size)
  ranking_keeps_weeks(orders, orders.size, monday)
  keeps_ties_by_indexes(
    gathered(orders, positions),
    orders,
    positions,
    (a, b) => a.monday < b.monday,
  )
  stable_sorts_agree(sorted, gathered(orders, positions), orders, (a, b) => a.monday < b.monday)
}
