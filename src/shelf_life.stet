// Says when a lot can be used, and which of two is used first.
import ./calendar { Day }
import ./farm { Lot, OpenedBag, Supply }

// Returns the first day on which the bag is no longer good.
pub fn opened_bag_spoils_on(supply: Supply, bag: OpenedBag) -> Day {
  keeps = supply.keeps_days else return bag.opened
  too_old = bag.opened + keeps + 1
  min(too_old, bag.expires else too_old)
}

// Returns the first day on which the lot is no longer good, if there is one.
pub fn spoils_on(supply: Supply, lot: Lot) -> Day? {
  match lot {
    :sealed(sealed) => sealed.expires
    :opened(bag) => opened_bag_spoils_on(supply, bag)
  }
}

pub fn has_spoiled(supply: Supply, lot: Lot, day: Day) -> Bool {
  spoils_on(supply, lot) is some(first_bad_day) and first_bad_day <= day
}

pub fn is_usable(supply: Supply, lot: Lot, day: Day) -> Bool {
  match lot {
    :sealed(sealed) => if sealed.arrives is some(arrival) and day < arrival { return false }
    :opened(bag) => if day < bag.opened { return false }
  }

  not has_spoiled(supply, lot, day)
}

// The first lot to spoil is used first, and then the first that was opened, with sealed ones last.
pub fn turn(supply: Supply, lot: Lot) -> (Day, Day) {
  match lot {
    :sealed(sealed) => (sealed.expires else Int.max_value(), Int.max_value())
    :opened(bag) => (opened_bag_spoils_on(supply, bag), bag.opened)
  }
}
