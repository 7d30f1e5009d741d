// The simple values that the API takes. Each is checked against its range as it comes in.
import time { Date }

pub type Name = Text where 1 <= it.char_count() <= 100 and not it.is_blank()

// A day that the records can cover. A report works through every day since the first reading.
pub type RecordDay = Date where it.year >= 1900, "can't be before 1900"

// Millimetres above the reservoir's datum. The range covers any height above or below the sea.
pub type Level = Int where -1_000_000 <= it <= 9_000_000

// Cubic metres in, or into, one reservoir. The world's largest holds under half of the limit.
pub type Volume = Int where 0 <= it <= 500_000_000_000

pub type Hundredths = Decimal(2)
pub type Percent = Hundredths where 0 <= it <= 100

// Rounds down, so the result is under a threshold exactly when the true share is.
pub fn percent(part: Int, whole: Int) -> Percent {
  require 0 <= part <= whole and whole > 0
  claim result.units * whole <= part * 10_000 < (result.units + 1) * whole

  Hundredths.units(part * 10_000 / whole)
}

expect percent(2, 3) == 66.66 and percent(0, 7) == 0 and percent(7, 7) == 100
expect percent(999_999, 1_000_000) == 99.99

pub fn has_no_repeats<T: Key + Copy>(items: [T]) -> Bool { Set.of(items).size == items.size }

pub type Months = List<time.Month>
  where not it.is_empty() and has_no_repeats(it), "needs at least one month, and no repeats"
