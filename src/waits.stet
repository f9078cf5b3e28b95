// Finds spawn that's bought so far ahead that it may not last. The file can't say how long it does,
// so the plan stays as it is, and the grower is warned.
import ./calendar { Day }
import ./farm { Supply }
import ./stock { Source }

const max_quiet_days = 28

// Bags that are bought for a batch on the day `needed`.
pub data Wait { arrives: Day, needed: Day }

pub fn Wait.days(self) -> Int { @needed - @arrives }

// The days from when the batch's bought bags arrive until its inoculation, or 0 if it buys none.
spec fn days_waited(source: Source) -> Int {
  purchase = source.purchase else return 0
  source.batch.day - purchase.arrives
}

// Returns the supply's longest wait, if that calls for a warning.
pub fn find_long(supply: Supply, sources: [Source]) -> Wait? {
  claim (result is not none)
    == (supply.kind is :spawn and any source in sources { days_waited(source) > 28 })

  // It's a real one. No other is longer, or as long and earlier.
  claim if result is some(wait) {
    any source in sources {
      source.batch.day == wait.needed and days_waited(source) == wait.days()
    }
  }

  claim if result is some(wait) {
    every source in sources {
      days_waited(source) < wait.days()
        or (days_waited(source) == wait.days() and source.batch.day >= wait.needed)
    }
  }

  if supply.kind is not :spawn { return none }
  sources
    .filter_map(source => {
      purchase = try source.purchase
      Wait { arrives: purchase.arrives, needed: source.batch.day }
    })
    .filter(wait => wait.days() > max_quiet_days)
    .min_by(wait => (-wait.days(), wait.needed))
}
