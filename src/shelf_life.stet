// Says when a lot can be used, and which of two is used first.
import ./calendar { Day }
import ./farm { Lot, Supply }

// Returns the first day on which the lot is no longer good, if there is one.
pub fn spoils_on(supply: Supply, lot: Lot) -> Day? {
  opened = lot.opened else return lot.expires
  keeps = supply.keeps_days else return opened
  too_old = opened + keeps + 1
  min(too_old, lot.expires else too_old)
}

pub fn has_spoiled(supply: Supply, lot: Lot, day: Day) -> Bool {
  spoils_on(supply, lot) is some(first_bad_day) and first_bad_day <= day
}

pub fn is_usable(supply: Supply, lot: Lot, day: Day) -> Bool {
  if lot.arrives is some(arrival) and day < arrival { return false }
  if lot.opened is some(opened) and day < opened { return false }
  not has_spoiled(supply, lot, day)
}

// The first lot to spoil is used first, and then the first that was opened, with sealed ones last.
pub fn turn(supply: Supply, lot: Lot) -> (Day, Day) {
  (spoils_on(supply, lot) else Int.max_value(), lot.opened else Int.max_value())
}
