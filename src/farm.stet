// What the grower's file says.
import time { DayNumber }
import ./calendar { Calendar, Day, Monday, OffCalendar, WeekNumber }
import ./closures { Closures }
import ./weights { Grams, Weight }

// These limits are far beyond any farm's. A larger number is a slip of the keyboard.
pub type Days = Int where 0 <= it <= 3650
pub type Count = Int where 0 <= it <= 1_000_000

// The file's first line is number 1.
pub type Line = Int where it >= 1

pub data Farm {
  supplies: List<Supply> = [],
  crops: List<Crop> = [],
  growing: List<Growing> = [],
  bookings: List<Booking> = [],
}

pub type SupplyId = index of Farm.supplies
pub type CropId = index of Farm.crops

pub type Kind = spawn | substrate

// Something that's bought by the bag, with the stock of it.
pub data Supply {
  name: Text,
  kind: Kind,
  bag: Weight,
  lead_days: Days,
  supplier: Text,
  keeps_days: Days? = none,  // How long an opened bag keeps. Without it, a bag goes to one batch.
  lots: List<Lot> = [],
  closed: Closures = Closures.of([]),  // These are its supplier's.
}

// Some of a supply's stock. Its `line` is none if it isn't in the file.
pub type Lot = sealed(SealedBags) | opened(OpenedBag)

// Bags that are on hand, or that are already ordered if `arrives` is given.
pub data SealedBags { line: Line? = none, bags: Bags, expires: Day? = none, arrives: Day? = none }

// One bag, with the grams that are left in it.
pub data OpenedBag { line: Line? = none, grams: Grams, expires: Day? = none, opened: DayNumber }

// A purchase can be of more bags than a row of the file may have.
pub type Bags = Int where it >= 0

pub fn Lot.line(self) -> Line? {
  match self {
    :sealed(sealed) => sealed.line
    :opened(bag) => bag.line
  }
}

pub fn Lot.expires(self) -> Day? {
  match self {
    :sealed(sealed) => sealed.expires
    :opened(bag) => bag.expires
  }
}

pub fn Lot.grams(self, full_bag: Weight) -> Grams {
  match self {
    :sealed(sealed) => sealed.bags * full_bag
    :opened(bag) => bag.grams
  }
}

pub fn Lot.remove(edit self, full_bag: Weight, grams: Grams) {
  require self is :opened(_) or grams % full_bag == 0  // A sealed bag is taken whole.

  match edit self {
    :sealed(sealed) => sealed.bags -= grams / full_bag
    :opened(bag) => bag.grams -= grams
  }
}

// A crop is grown in blocks, which are all made to one recipe.
pub data Crop { name: Text, spawn: Ingredient, substrate: Ingredient, flushes: Flushes }
pub data Ingredient { supply: SupplyId, per_block: Weight }

// `days` counts from inoculation. A crop's flushes are listed from the earliest.
pub data Flush { days: Days, per_block: Weight }
pub type Flushes = List<Flush> where it.size > 0

// The crop is one of the farm's, and so are both its supplies.
pub spec fn Farm.has_recipe(self, id: CropId) -> Bool {
  crop = @crops.get(Int(id)) else return false
  Int(crop.spawn.supply) < @supplies.size and Int(crop.substrate.supply) < @supplies.size
}

// Blocks of one crop that are inoculated on one day.
pub data Batch { crop: CropId, blocks: Blocks, day: Day }
pub type Blocks = Int where it >= 0

// `line` is none for a batch that isn't in the file.
pub data Growing { line: Line? = none, batch: Batch }

// A row of [orders], which asks for the same weight in each week from `first` to `last`.
pub data Booking {
  line: Int,
  restaurant: Text,
  crop: CropId,
  weight: Weight,
  first: WeekNumber,
  last: WeekNumber,
}

// Something wrong on a line of the file.
pub data Mistake { line: Int, message: Text }

// Returns the Monday of a week that this line of the file names. The calendar has the week's year.
pub fn named_monday(calendar: Calendar, week: WeekNumber, line: Int) -> Monday {
  calendar.monday(week) else fail Mistake { line, message: "{OffCalendar.no_such_week(week)}" }
}
