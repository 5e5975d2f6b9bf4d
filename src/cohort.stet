// What a group of machines went through on each day of its age. Ages are matched by the day, since
// failures bunch just after installation, and a week-old batch would lose to any month's average.
part proofs/cohort

import time
import ./delays { Delays }
import ./facts { age_of, days_since_age }
import ./fleet { Failure, History }
import ./policy { days_per_month }
import ./records { Sale }
import ./study { Subject }

// One part, on one day of age. `machines` counts all that have reached it. `exposure` adds up the
// days of those whose part hadn't failed yet, each weighted by its share of the claims that are in.
pub data Experience { machines: Int = 0, exposure: Int = 0, failures: Int = 0 }

// `left_out` counts the machines that aren't compared for this part. `lost` is their exposure, and
// that of machines whose part had already failed.
data Losses { failures: Int = 0, left_out: Int = 0, lost: Int = 0 }

// Each list has an item for every day of age. `intact` is for a part that has never failed.
pub type Cohort { intact: List<Experience>, parts: Map<Text, List<Losses>> = Map() }
  claim every _, losses in @parts { losses.size == @intact.size }
  claim every day in @intact { day.failures == 0 }

pub spec fn Cohort.days(self) -> Int { @intact.size }

spec fn losses_in(parts: Map<Text, List<Losses>>, part: Str, age: Int) -> Losses {
  if parts.get(part) is some(losses) and 0 <= age < losses.size { losses[age] } else { Losses {} }
}

pub spec fn Cohort.machines_at(self, age: Int) -> Int {
  if 0 <= age < @intact.size { @intact[age].machines } else { 0 }
}

pub spec fn Cohort.machines_for(self, part: Str, age: Int) -> Int {
  @machines_at(age) - losses_in(@parts, part, age).left_out
}

pub spec fn Cohort.failures_at(self, part: Str, age: Int) -> Int {
  losses_in(@parts, part, age).failures
}

pub spec fn Cohort.exposure_at(self, part: Str, age: Int) -> Int {
  if 0 <= age < @intact.size {
    @intact[age].exposure - losses_in(@parts, part, age).lost
  } else {
    0
  }
}

// At each age, the cohort has just what these batches' machines went through at that age. For each
// part, that's without the batches that are left out for it.
pub spec fn Cohort.adds_up(
  self,
  histories: [History],
  left_out: Set<Subject>,
  late: Delays,
  as_of: time.Date,
) -> Bool {
  opaque
  (every age in 0..@days() {
    @machines_at(age) == histories.sum(history => facts.machines_at(history, age, as_of))
  })
    and every part: Text {
      @part_adds_up(part, facts.compared_for(histories, part, left_out), late, as_of)
    }
}

pub spec fn Cohort.part_adds_up(
  self,
  part: Str,
  histories: [History],
  late: Delays,
  as_of: time.Date,
) -> Bool {
  every age in 0..@days() {
    @machines_for(part, age) == histories.sum(history => facts.machines_at(history, age, as_of))
      and @failures_at(part, age) == histories.sum(history => facts.failures_at(history, part, age))
      and @exposure_at(part, age)
        == histories.sum(history => facts.exposure_at(history, part, age, as_of, late))
  }
}

pub spec fn Cohort.is_sum_of(self, a: Cohort, b: Cohort) -> Bool {
  opaque
  @days() == a.days()
    and @days() == b.days()
    and (every age in 0..@days() { @machines_at(age) == a.machines_at(age) + b.machines_at(age) })
    and every part: Text {
      every age in 0..@days() {
        @machines_for(part, age) == a.machines_for(part, age) + b.machines_for(part, age)
          and @failures_at(part, age) == a.failures_at(part, age) + b.failures_at(part, age)
          and @exposure_at(part, age) == a.exposure_at(part, age) + b.exposure_at(part, age)
      }
    }
}

// Both the day of the sale and `as_of` count, since a machine can fail on either.
fn days_in_service(sold: time.Date, as_of: time.Date) -> Size {
  claim (result == 0) == (time.days_between(sold, as_of) < 0)
  claim result == max(time.days_between(sold, as_of) + 1, 0)

  max(time.days_between(sold, as_of) + 1, 0)
}

// The whole months of service that a batch has seen, at any age.
pub fn months_in_service(history: History, as_of: time.Date) -> Int {
  claim if history.sales.is_empty() { result == 0 }
  claim if facts.is_consistent(history) {
    result
      == history.machines.sum(machine => max(time.days_between(machine.sold, as_of) + 1, 0)) / 30
  }

  prove if facts.is_consistent(history) {
    history.sales.entry_list()
        .sum(entry => entry.value * max(time.days_between(entry.key, as_of) + 1, 0))
      == history.machines.sum(machine => max(time.days_between(machine.sold, as_of) + 1, 0))
  } by {
    sum_of_tally(
      history.sales,
      history.machines,
      sold => max(time.days_between(sold, as_of) + 1, 0),
    )
  }

  history.sales.map((sold, machines) => machines * days_in_service(sold, as_of)).sum()
    / days_per_month
}

pub fn Cohort.empty(young_days: Size) -> Cohort {
  claim result.days() == young_days
  claim every late: Delays {
    every as_of: time.Date {
      every left_out: Set<Subject> { result.adds_up([], left_out, late, as_of) }
    }
  }

  Cohort { intact: List.filled(young_days, Experience {}) }
}

fn intact_days(
  sales: Map<time.Date, Int>,
  delays: Delays,
  as_of: time.Date,
  young_days: Size,
) -> List<Experience> {
  claim result.size == young_days
  claim every age, day in result { is_service_of(day, sales.entry_list(), age, delays, as_of) }

  var intact = List.filled(young_days, Experience {})
  spec entries = sales.entry_list()
  spec var done = 0
  for sold, machines in sales {
    invariant every age, day in intact { is_service_of(day, entries[..done], age, delays, as_of) }

    days = days_in_service(sold, as_of)
    for age in 0..min(days, young_days) {
      intact[age].machines += machines
      intact[age].exposure += machines * delays.share(days - 1 - age)
    }

    spec done += 1
  }

  intact
}

fn losses_by_part(
  failures: [Failure],
  delays: Delays,
  as_of: time.Date,
  young_days: Size,
) -> Map<Text, List<Losses>> {
  claim every _, losses in result { losses.size == young_days }
  claim every part: Text {
    result.has(part)
      == failures.any(failure => failure.part == part and age_of(failure) < young_days)
  }

  claim every part: Text {
    every age in 0..young_days {
      are_losses_of(losses_in(result, part, age), failures, part, age, delays, as_of)
    }
  }

  var parts = Map<Text, List<Losses>>()
  for done, failure in failures {
    invariant every _, losses in parts { losses.size == young_days }
    invariant every part: Text {
      parts.has(part)
        == failures[..done].any(each => each.part == part and age_of(each) < young_days)
    }

    invariant every part: Text {
      every age in 0..young_days {
        are_losses_of(losses_in(parts, part, age), failures[..done], part, age, delays, as_of)
      }
    }

    if failure.age() >= young_days { continue }
    edit losses = parts.get_or_insert_by(failure.part, () => List.filled(young_days, Losses {}))
    add_failure(edit losses, failure, delays, as_of)
  }

  parts
}

fn add_failure(edit losses: List<Losses>, failure: Failure, delays: Delays, as_of: time.Date) {
  claim losses.size == old losses.size
  claim every age, day in losses {
    day.failures == (old losses)[age].failures + Int(age == age_of(failure))
      and day.left_out == (old losses)[age].left_out
      and day.lost == (old losses)[age].lost + lost_by(failure, age, delays, as_of)
  }

  losses[failure.age()].failures += 1
  days = days_in_service(failure.sold, as_of)
  for age in failure.age() + 1..min(days, losses.size) {
    losses[age].lost += delays.share(days - 1 - age)
  }
}

pub fn Cohort.of(history: History, delays: Delays, as_of: time.Date, young_days: Size) -> Cohort {
  claim result.days() == young_days
  claim if facts.is_consistent(history) { result.adds_up([history], Set(), delays, as_of) }
  claim every part: Text {
    result.has_failed(part) == facts.has_failed_young(history, part, young_days)
  }

  cohort = Cohort {
    intact: intact_days(history.sales, delays, as_of, young_days),
    parts: losses_by_part(history.failures, delays, as_of, young_days),
  }

  prove if facts.is_consistent(history) { cohort.adds_up([history], Set(), delays, as_of) } by {
    goes_by_machine(cohort, history, delays, as_of)
  }

  cohort
}

pub fn Cohort.add(edit self, other: Cohort) {
  require other.intact.size == @intact.size
  claim @is_sum_of(old self, other) and @days() == old @days()

  spec before = @intact
  for age, day in other.intact {
    invariant @intact.size == before.size
    invariant every at, sum in @intact {
      sum.failures == 0
        and sum.machines
          == before[at].machines + (if at < age { other.intact[at].machines } else { 0 })
        and sum.exposure
          == before[at].exposure + (if at < age { other.intact[at].exposure } else { 0 })
    }

    @intact[age].machines += day.machines
    @intact[age].exposure += day.exposure
  }

  for part, theirs in other.parts {
    invariant every _, losses in @parts { losses.size == @intact.size }
    invariant every name: Text {
      every age in 0..@intact.size {
        was = losses_in(old @parts, name, age)
        added = if _rest.has(name) { Losses {} } else { losses_in(other.parts, name, age) }
        losses_in(@parts, name, age).failures == was.failures + added.failures
          and losses_in(@parts, name, age).left_out == was.left_out + added.left_out
          and losses_in(@parts, name, age).lost == was.lost + added.lost
      }
    }

    edit ours = @parts.get_or_insert_by(part, () => List.filled(theirs.size, Losses {}))
    add_losses(edit ours, theirs)
  }
}

fn add_losses(edit ours: List<Losses>, theirs: [Losses]) {
  proved require ours.size == theirs.size
  claim ours.size == theirs.size
  claim every age, day in ours {
    day.failures == (old ours)[age].failures + theirs[age].failures
      and day.left_out == (old ours)[age].left_out + theirs[age].left_out
      and day.lost == (old ours)[age].lost + theirs[age].lost
  }

  for age, day in theirs {
    ours[age].failures += day.failures
    ours[age].left_out += day.left_out
    ours[age].lost += day.lost
  }
}

// The cohort has nothing for the parts that this batch is left out for, and is otherwise as it was.
pub spec fn Cohort.is_without(self, was: Cohort, batch: Str, left_out: Set<Subject>) -> Bool {
  opaque
  identical(@intact, was.intact) and every part: Text {
    every age in 0..@days() {
      if left_out.has(Subject { batch, part }) {
        @machines_for(part, age) == 0
          and @failures_at(part, age) == 0
          and @exposure_at(part, age) == 0
      } else {
        losses_in(@parts, part, age) == losses_in(was.parts, part, age)
      }
    }
  }
}

// For each part that this batch is left out for, its machines, service and failures stop counting.
pub fn Cohort.leave_out(edit self, batch: Str, left_out: Set<Subject>) {
  claim @is_without(old self, batch, left_out) and @days() == old @days()

  everything = @intact.map(day => Losses { left_out: day.machines, lost: day.exposure })
  for subject in left_out {
    invariant every part: Text {
      key = Subject { batch, part }
      if left_out.has(key) and not _rest.has(key) {
        identical(@parts.get(part), everything)
      } else {
        identical(@parts.get(part), (old @parts).get(part))
      }
    }

    if subject.batch == batch { @parts[subject.part] = everything }
  }
}

// The number of machines that have been sold.
pub fn Cohort.machines(self) -> Int {
  claim result == @machines_at(0)

  @intact.first()?.machines else 0
}

// The parts that have failed while young, in alphabetical order.
pub fn Cohort.failed_parts(self) -> List<Text> {
  claim every part: Text { result.has(part) == @has_failed(part) }
  claim result.all_distinct(part => part)

  @parts.keys().sorted()
}

pub spec fn Cohort.has_failed(self, part: Str) -> Bool { @parts.has(part) }

// Returns an item for each day of age.
pub fn Cohort.experience(self, part: Str) -> List<Experience> {
  claim result.size == @days()
  claim every age, day in result {
    day.machines == @machines_for(part, age)
      and day.exposure == @exposure_at(part, age)
      and day.failures == @failures_at(part, age)
  }

  losses = @parts.get(part) else return @intact
  List.filled_by(@intact.size, age => Experience {
    machines: @intact[age].machines - losses[age].left_out,
    exposure: @intact[age].exposure - losses[age].lost,
    failures: losses[age].failures,
  })
}
