// The numbers that decide what counts as a warning.

pub type Months = Int where 1 <= it <= 360
pub type Minimum = Int where it >= 1
pub type Ratio = Decimal(2) where 1 < it <= 1000

pub data Policy {
  young_months: Months = 12,
  min_machines: Minimum = 200,
  min_failures: Minimum = 3,
  min_ratio: Ratio = 1.5,

  // Luck has to explain the failures at most once in this many times. It's high because every part
  // of every batch gets another chance of a false alarm each week.
  odds: Minimum = 10_000,
}
