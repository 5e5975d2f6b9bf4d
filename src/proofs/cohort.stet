// The code adds up machines by their day of sale, and then takes off what the failed ones lost.
// This shows that it comes to the same as following each machine.
part of cohort

spec fn is_service_of(
  day: Experience,
  sales: [MapEntry<time.Date, Int>],
  age: Int,
  late: Delays,
  as_of: time.Date,
) -> Bool {
  day.failures == 0
    and day.machines
      == sales.sum(sale => sale.value * Int(days_since_age(sale.key, age, as_of) >= 0))
    and day.exposure
      == sales.sum(sale => sale.value * late.weight(days_since_age(sale.key, age, as_of)))
}

spec fn lost_by(failure: Failure, age: Int, late: Delays, as_of: time.Date) -> Int {
  if age_of(failure) < age { late.weight(days_since_age(failure.sold, age, as_of)) } else { 0 }
}

spec fn lost_in(failures: [Failure], part: Str, age: Int, late: Delays, as_of: time.Date) -> Int {
  failures.sum(failure => if failure.part == part { lost_by(failure, age, late, as_of) } else { 0 })
}

spec fn are_losses_of(
  losses: Losses,
  failures: [Failure],
  part: Str,
  age: Int,
  late: Delays,
  as_of: time.Date,
) -> Bool {
  losses.failures == failures.count(failure => failure.part == part and age_of(failure) == age)
    and losses.left_out == 0
    and losses.lost == lost_in(failures, part, age, late, as_of)
}

proof fn sum_of_one_day(machines: [Sale], day: time.Date, f: fn(time.Date) -> Int) {
  claim machines.sum(each => f(each.sold))
    == machines.count(each => each.sold == day) * f(day)
      + machines.filter(each => each.sold != day).sum(each => f(each.sold))
  claim every other: time.Date {
    if other != day {
      machines.filter(each => each.sold != day).count(each => each.sold == other)
        == machines.count(each => each.sold == other)
    }
  }

  if machines.size > 0 { sum_of_one_day(machines[..machines.size - 1], day, f) }
}

proof fn sum_of_days(days: [MapEntry<time.Date, Int>], machines: [Sale], f: fn(time.Date) -> Int) {
  require days.all_distinct(day => day.key)
  require every day in days { day.value == machines.count(each => each.sold == day.key) }
  require every machine in machines {
    any day in days { day.key == machine.sold }
  }

  decreases days.size
  claim days.sum(day => day.value * f(day.key)) == machines.sum(each => f(each.sold))

  if days.last() is some(last) {
    sum_of_one_day(machines, last.key, f)
    sum_of_days(days[..days.size - 1], machines.filter(each => each.sold != last.key), f)
  }
}

pub proof fn sum_of_tally(counts: Map<time.Date, Int>, machines: [Sale], f: fn(time.Date) -> Int) {
  require facts.is_tally(counts, machines)
  claim counts.entry_list().sum(day => day.value * f(day.key)) == machines.sum(each => f(each.sold))

  sum_of_days(counts.entry_list(), machines, f)
}

spec fn working_days(
  machine: Sale,
  failures: [Failure],
  part: Str,
  age: Int,
  late: Delays,
  as_of: time.Date,
) -> Int {
  if facts.has_failed_before(failures, machine.serial, part, age) {
    0
  } else {
    late.weight(days_since_age(machine.sold, age, as_of))
  }
}

// Each failure takes one machine out of the sum, and no two take the same one.
proof fn losses_come_off(
  machines: [Sale],
  failures: [Failure],
  part: Str,
  age: Int,
  late: Delays,
  as_of: time.Date,
) {
  require machines.all_distinct(machine => machine.serial)
  require failures.all_distinct(failure => (failure.serial, failure.part))
  require every failure in failures {
    machines.has(Sale { serial: failure.serial, sold: failure.sold })
  }

  decreases failures.size
  claim machines.sum(machine => working_days(machine, failures, part, age, late, as_of))
    == machines.sum(machine => late.weight(days_since_age(machine.sold, age, as_of)))
      - lost_in(failures, part, age, late, as_of)

  if failures.last() is some(last) {
    others = failures[..failures.size - 1]
    losses_come_off(machines, others, part, age, late, as_of)
    if machines.find(Sale { serial: last.serial, sold: last.sold }) is some(at) {
      sum_differs_at(
        machines,
        at,
        machine => working_days(machine, failures, part, age, late, as_of),
        machine => working_days(machine, others, part, age, late, as_of),
      )
    }
  }
}

proof fn goes_by_machine(cohort: Cohort, history: History, late: Delays, as_of: time.Date) {
  require facts.is_consistent(history)
  require every age, day in cohort.intact {
    is_service_of(day, history.sales.entry_list(), age, late, as_of)
  }

  require every part: Text {
    every age in 0..cohort.days() {
      are_losses_of(losses_in(cohort.parts, part, age), history.failures, part, age, late, as_of)
    }
  }

  claim cohort.adds_up([history], Set(), late, as_of)

  prove every age in 0..cohort.days() {
    cohort.machines_at(age) == facts.machines_at(history, age, as_of)
  } by {
    sum_of_tally(
      history.sales,
      history.machines,
      sold => Int(days_since_age(sold, age, as_of) >= 0),
    )
  }

  prove every part: Text {
    every age in 0..cohort.days() {
      cohort.exposure_at(part, age) == facts.exposure_at(history, part, age, as_of, late)
    }
  } by {
    sum_of_tally(
      history.sales,
      history.machines,
      sold => late.weight(days_since_age(sold, age, as_of)),
    )
    losses_come_off(history.machines, history.failures, part, age, late, as_of)
  }
}

proof fn sums_add_up(
  sum: Cohort,
  a: Cohort,
  b: Cohort,
  in_a: [History],
  in_b: [History],
  left_out: Set<Subject>,
  late: Delays,
  as_of: time.Date,
) {
  require sum.is_sum_of(a, b)
  require a.adds_up(in_a, left_out, late, as_of), b.adds_up(in_b, left_out, late, as_of)

  about sum.is_sum_of(a, b),
    a.adds_up(in_a, left_out, late, as_of),
    b.adds_up(in_b, left_out, late, as_of)
  claim sum.adds_up(in_a + in_b, left_out, late, as_of)
}

proof fn adds_up_without(
  cohort: Cohort,
  was: Cohort,
  history: History,
  left_out: Set<Subject>,
  late: Delays,
  as_of: time.Date,
) {
  require was.adds_up([history], Set(), late, as_of)
  require cohort.is_without(was, history.batch.name, left_out)

  about cohort.is_without(was, history.batch.name, left_out),
    cohort.adds_up([history], left_out, late, as_of)
  claim cohort.adds_up([history], left_out, late, as_of)

  prove every part: Text {
    cohort.part_adds_up(part, facts.compared_for([history], part, left_out), late, as_of)
  } by {
    prove identical(facts.compared_for([history], part, Set()), [history])
    prove was.part_adds_up(part, [history], late, as_of)
  }
}

// Leaving out another batch makes no difference to a cohort.
proof fn still_adds_up(
  cohort: Cohort,
  histories: [History],
  batch: Str,
  before: Set<Subject>,
  after: Set<Subject>,
  late: Delays,
  as_of: time.Date,
) {
  require cohort.adds_up(histories, before, late, as_of)
  require facts.differ_only_for(batch, before, after)
  require every history in histories { history.batch.name != batch }

  about cohort.adds_up(histories, before, late, as_of), facts.differ_only_for(batch, before, after)
  claim cohort.adds_up(histories, after, late, as_of)

  prove every part: Text {
    identical(
      facts.compared_for(histories, part, before),
      facts.compared_for(histories, part, after),
    )
  } by {
    facts.same_subjects_leave_same_batches(histories, part, before, after)
  }
}
