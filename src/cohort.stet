// What a group of machines went through on each day of its age. Ages are matched by the day, since
// failures bunch just after installation, and a week-old batch would lose to any month's average.
import time
import ./delays { Delays }
import ./fleet { History }

pub const days_per_month = 30

// One part, on one day of age. `machines` counts all that have reached it. `exposure` adds up the
// days of those whose part hadn't failed yet, each weighted by its share of the claims that are in.
pub data Experience { machines: Int = 0, exposure: Int = 0, failures: Int = 0 }

// `lost` is the exposure of machines whose part had already failed.
data Losses { failures: Int = 0, lost: Int = 0 }

// Each list has an item for every day of age. `intact` is for a part that has never failed.
pub type Cohort { intact: List<Experience>, parts: Map<Text, List<Losses>> = Map() }

// Both the day of the sale and `as_of` count, since a machine can fail on either.
fn days_in_service(sold: time.Date, as_of: time.Date) -> Size {
  claim (result == 0) == (time.days_between(sold, as_of) < 0)

  max(time.days_between(sold, as_of) + 1, 0)
}

// The whole months of service that a batch has seen, at any age.
pub fn months_in_service(history: History, as_of: time.Date) -> Int {
  claim if history.sales.is_empty() { result == 0 }

  history.sales.map((sold, machines) => machines * days_in_service(sold, as_of)).sum()
    / days_per_month
}

pub fn Cohort.empty(young_days: Size) -> Cohort {
  Cohort { intact: List.filled(young_days, Experience {}) }
}

pub fn Cohort.of(history: History, delays: Delays, as_of: time.Date, young_days: Size) -> Cohort {
  var cohort = Cohort.empty(young_days)
  for sold, machines in history.sales {
    days = days_in_service(sold, as_of)
    for age in 0..min(days, young_days) {
      cohort.intact[age].machines += machines
      cohort.intact[age].exposure += machines * delays.share(days - 1 - age)
    }
  }

  for failure in history.failures {
    if failure.age() >= young_days { continue }
    edit losses =
      cohort.parts.get_or_insert_by(failure.part, () => List.filled(young_days, Losses {}))
    losses[failure.age()].failures += 1
    days = days_in_service(failure.sold, as_of)
    for age in failure.age() + 1..min(days, young_days) {
      losses[age].lost += delays.share(days - 1 - age)
    }
  }

  cohort
}

pub fn Cohort.add(edit self, other: Cohort) {
  require other.intact.size == @intact.size

  for age, day in other.intact {
    @intact[age].machines += day.machines
    @intact[age].exposure += day.exposure
  }

  for part, theirs in other.parts {
    edit ours = @parts.get_or_insert_by(part, () => List.filled(theirs.size, Losses {}))
    for age, day in theirs {
      ours[age].failures += day.failures
      ours[age].lost += day.lost
    }
  }
}

// The number of machines that have been sold.
pub fn Cohort.machines(self) -> Int { @intact.first()?.machines else 0 }

// The parts that have failed while young, in alphabetical order.
pub fn Cohort.failed_parts(self) -> List<Text> { @parts.keys().sorted() }

// Returns an item for each day of age.
pub fn Cohort.experience(self, part: Str) -> List<Experience> {
  losses = @parts.get(part) else return @intact
  List.filled_by(@intact.size, age => Experience {
    machines: @intact[age].machines,
    exposure: @intact[age].exposure - losses[age].lost,
    failures: losses[age].failures,
  })
}
