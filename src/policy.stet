// The numbers that decide what counts as a warning.

pub const days_per_month = 30

pub type Months = Int where 1 <= it <= 360
pub type Minimum = Int where it >= 1
pub type Ratio = Decimal(2) where 1 < it <= 1000

pub data Policy {
  young_months: Months = 12,
  min_machines: Minimum = 200,
  min_failures: Minimum = 3,
  min_ratio: Ratio = 1.5,

  // Luck has to explain the failures at most once in this many times. It's high because every part
  // of every batch gets another chance of a false alarm each week.
  odds: Minimum = 10_000,
}

// A machine is young until it's this many days old.
pub fn Policy.young_days(self) -> Size { @young_months * days_per_month }
