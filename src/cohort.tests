import ./delays { whole }
import ./fleet { Failure }
import ./production { Batch }
import ./samples { day, pump_failure }

fn history_of(sales: [(Int, Int)], failures: [Failure]) -> History {
  History {
    batch: Batch { name: "A", built: day(0), ranges: [] },
    sales: Map.of(sales, ((sold, machines)) => (day(sold), machines)),
    failures,
  }
}

// Follows the first 4 days of age, as of day 10.
fn cohort_of(history: History) -> Cohort {
  Cohort.of(history, delays.estimate(history.failures, day(10)), day(10), 4)
}

test "a batch with no sales has no service" {
  unsold = history_of([], [])
  expect months_in_service(unsold, day(999)) == 0
  expect cohort_of(unsold).experience("pump") == List.filled(4, Experience {})
}

test "each machine serves from its sale to the day of the run" {
  history = history_of([(0, 5), (9, 2), (10, 1)], [])
  expect cohort_of(history).experience("pump").map(age => age.machines) == [8, 7, 5, 5]
  expect months_in_service(history, day(29)) == (5 * 30 + 2 * 21 + 20) / 30
}

test "a part that has failed is no longer exposed, but the machine's other parts are" {
  cohort = cohort_of(history_of([(0, 3)], [pump_failure(0, 1, 1), pump_failure(0, 4, 4)]))
  expect cohort.experience("pump").map(age => (age.failures, age.exposure / whole))
    == [(0, 3), (1, 3), (0, 2), (0, 2)]
  expect cohort.experience("door").all(age => age.exposure == 3 * whole)
  expect cohort.failed_parts() == ["pump"]
}

test "days whose claims may be on their way count for less" {
  cohort = cohort_of(history_of([(0, 1), (7, 1)], [pump_failure(0, 0, 2)]))
  expect cohort.experience("pump").map(age => age.exposure)
    == [2 * whole, whole, whole / 2, whole / 2]
}

test "two cohorts add up to the cohort of all their machines" {
  early = pump_failure(0, 1, 1)
  late = pump_failure(8, 8, 8)
  var sum = cohort_of(history_of([(0, 3)], [early]))
  sum.add(cohort_of(history_of([(8, 2)], [late])))
  expect sum == cohort_of(history_of([(0, 3), (8, 2)], [early, late]))
}
