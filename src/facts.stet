// What a batch has been through, in terms of the rows that were sent in. These are only for claims,
// and call none of the code that links those rows or adds them up.
import time
import ./delays { Delays }
import ./fleet { Failure, History, Obstacle }
import ./problems { Problem }
import ./production { Lot }
import ./records { Receipt, Records, Sale, Visit }
import ./serial { Serial }
import ./study { Subject }

pub spec fn is_in_batch(lots: [Lot], batch: Str, serial: Serial) -> Bool {
  any lot in lots { lot.batch == batch and lot.serials.has(serial) }
}

// The machine was built, and not after this sale.
pub spec fn is_possible(lots: [Lot], sale: Sale) -> Bool {
  any lot in lots { lot.serials.has(sale.serial) and lot.built <= sale.sold }
}

// This is the earliest possible sale that's registered for its machine.
pub spec fn starts_service(lots: [Lot], sales: Set<Sale>, sale: Sale) -> Bool {
  sales.has(sale) and is_possible(lots, sale) and every other in sales {
    if other.serial == sale.serial and is_possible(lots, other) { sale.sold <= other.sold }
  }
}

// The obstacle is true of this visit's machine.
pub spec fn is_reason(obstacle: Obstacle, visit: Visit, lots: [Lot], sales: Set<Sale>) -> Bool {
  match obstacle {
    :no_batch => every lot in lots { not lot.serials.has(visit.serial) }
    :not_sold => every sale in sales { sale.serial != visit.serial }
    :sold_before_built => any sale in sales {
      sale.serial == visit.serial
        and any lot in lots { lot.serials.has(sale.serial) and sale.sold < lot.built }
    }
    :failed_before_sale => any sale in sales {
      sale.serial == visit.serial and starts_service(lots, sales, sale) and visit.failed < sale.sold
    }
  }
}

// `counts` says how many of the machines were sold on each day.
pub spec fn is_tally(counts: Map<time.Date, Int>, machines: [Sale]) -> Bool {
  every day: time.Date {
    (counts.get(day) else 0) == machines.count(each => each.sold == day)
  }
}

// The history has each sold machine of its batch once, and no other.
pub spec fn has_sold_machines(history: History, lots: [Lot], sales: Set<Sale>) -> Bool {
  is_tally(history.sales, history.machines)
    and history.machines.all_distinct(machine => machine.serial)
    and every sale: Sale {
      history.machines.has(sale)
        == (starts_service(lots, sales, sale)
          and is_in_batch(lots, history.batch.name, sale.serial))
    }
}

// The visit was for the same part of the same machine, since its sale.
pub spec fn is_visit_for(failure: Failure, visit: Visit) -> Bool {
  visit.serial == failure.serial and visit.part == failure.part and failure.sold <= visit.failed
}

// The failure has the earliest day, the earliest receipt and the lowest number among its visits.
pub spec fn sums_up_visits(failure: Failure, claims: Map<Visit, Receipt>) -> Bool {
  (every visit, receipt in claims {
    if is_visit_for(failure, visit) {
      failure.failed <= visit.failed
        and failure.received <= receipt.received
        and failure.claim_number <= receipt.number
    }
  })
    and (any visit, _ in claims {
      is_visit_for(failure, visit) and visit.failed == failure.failed
    })
    and (any visit, receipt in claims {
      is_visit_for(failure, visit) and receipt.received == failure.received
    })
    and (any visit, receipt in claims {
      is_visit_for(failure, visit) and receipt.number == failure.claim_number
    })
}

// The history has one failure for each part of its machines that was repaired in service, and no
// other.
pub spec fn has_first_failures(history: History, claims: Map<Visit, Receipt>) -> Bool {
  history.failures.all_distinct(failure => (failure.serial, failure.part))
    and (every failure in history.failures {
      history.machines.has(Sale { serial: failure.serial, sold: failure.sold })
        and sums_up_visits(failure, claims)
    })
    and every machine in history.machines {
      every visit, _ in claims {
        if visit.serial == machine.serial and machine.sold <= visit.failed {
          any failure in history.failures {
            failure.serial == visit.serial and failure.part == visit.part
          }
        }
      }
    }
}

// There's one history for each batch, oldest first.
pub spec fn are_histories(histories: [History], lots: [Lot], records: Records) -> Bool {
  (every history in histories {
    production.is_made_of(history.batch, lots)
      and has_sold_machines(history, lots, records.sales)
      and has_first_failures(history, records.claims)
  })
    and (every lot in lots {
      any history in histories { history.batch.name == lot.batch }
    })
    and histories.all_distinct(history => history.batch.name)
    and is_oldest_first(histories)
}

pub spec fn is_oldest_first(histories: [History]) -> Bool {
  every j in 0..histories.size {
    every i in 0..j { histories[i].batch.built <= histories[j].batch.built }
  }
}

// The visit was to repair this part of the machine, since its sale.
pub spec fn is_repair_of(machine: Sale, part: Str, visit: Visit) -> Bool {
  visit.serial == machine.serial and visit.part == part and machine.sold <= visit.failed
}

// This part has failed in a sold machine of this batch, and none of the first `known` claims was
// for that. So neither a repeat visit nor a claim that was waiting to be linked is enough.
pub spec fn has_new_failure(lots: [Lot], records: Records, subject: Subject, known: Int) -> Bool {
  any machine in records.sales {
    starts_service(lots, records.sales, machine)
      and is_in_batch(lots, subject.batch, machine.serial)
      and (any visit, _ in records.claims { is_repair_of(machine, subject.part, visit) })
      and every visit, receipt in records.claims {
        if is_repair_of(machine, subject.part, visit) { receipt.number >= known }
      }
  }
}

pub proof fn failure_is_new(
  history: History,
  failure: Failure,
  lots: [Lot],
  records: Records,
  subject: Subject,
) {
  require has_sold_machines(history, lots, records.sales),
    has_first_failures(history, records.claims)
  require history.failures.has(failure),
    subject.batch == history.batch.name,
    subject.part == failure.part
  claim every known: Size {
    if known <= failure.claim_number { has_new_failure(lots, records, subject, known) }
  }

  machine = Sale { serial: failure.serial, sold: failure.sold }
  prove records.sales.has(machine)
}

// All that adding up a history relies on.
pub spec fn is_consistent(history: History) -> Bool {
  is_tally(history.sales, history.machines)
    and history.machines.all_distinct(machine => machine.serial)
    and history.failures.all_distinct(failure => (failure.serial, failure.part))
    and every failure in history.failures {
      history.machines.has(Sale { serial: failure.serial, sold: failure.sold })
        and age_of(failure) >= 0
    }
}

pub spec fn age_of(failure: Failure) -> Int { time.days_between(failure.sold, failure.failed) }

// How long ago a machine was this many days old. It's negative if that day is still to come.
pub spec fn days_since_age(sold: time.Date, age: Int, as_of: time.Date) -> Int {
  time.days_between(sold, as_of) - age
}

// The sold machines that have reached this age.
pub spec fn machines_at(history: History, age: Int, as_of: time.Date) -> Int {
  history.machines.count(machine => days_since_age(machine.sold, age, as_of) >= 0)
}

// The machines whose part first failed at this age.
pub spec fn failures_at(history: History, part: Str, age: Int) -> Int {
  history.failures.count(failure => failure.part == part and age_of(failure) == age)
}

pub spec fn has_failed_before(failures: [Failure], serial: Serial, part: Str, age: Int) -> Bool {
  any failure in failures {
    failure.serial == serial and failure.part == part and age_of(failure) < age
  }
}

// Each sold machine whose part still worked at this age adds that one day, less the share of the
// day's claims that are still on their way.
pub spec fn exposure_at(
  history: History,
  part: Str,
  age: Int,
  as_of: time.Date,
  late: Delays,
) -> Int {
  history.machines.sum(machine => {
    if has_failed_before(history.failures, machine.serial, part, age) {
      0
    } else {
      late.weight(days_since_age(machine.sold, age, as_of))
    }
  })
}

// A machine that was sold on this day was this old on a settled day.
pub spec fn is_settled(sold: time.Date, age: Int, as_of: time.Date, late: Delays) -> Bool {
  days_since_age(sold, age, as_of) >= late.settling_days()
}

// The sold machines that reached this age on a settled day.
pub spec fn settled_machines_at(history: History, age: Int, as_of: time.Date, late: Delays) -> Int {
  history.machines.count(machine => is_settled(machine.sold, age, as_of, late))
}

// The machines whose part first failed at this age, on a settled day, whenever their claims came.
pub spec fn settled_failures_at(
  history: History,
  part: Str,
  age: Int,
  as_of: time.Date,
  late: Delays,
) -> Int {
  history.failures.count(failure => {
    failure.part == part and age_of(failure) == age and is_settled(failure.sold, age, as_of, late)
  })
}

// A settled day adds just what it does to `exposure_at`, and a later day adds nothing.
pub spec fn settled_exposure_at(
  history: History,
  part: Str,
  age: Int,
  as_of: time.Date,
  late: Delays,
) -> Int {
  history.machines.sum(machine => {
    if is_settled(machine.sold, age, as_of, late)
        and not has_failed_before(history.failures, machine.serial, part, age) {
      late.weight(days_since_age(machine.sold, age, as_of))
    } else {
      0
    }
  })
}

// `kept` is the same history, without the failures after this day.
pub spec fn is_history_until(kept: History, history: History, last_day: time.Date) -> Bool {
  identical(kept, History { ..history, failures: kept.failures })
    and kept.failures == history.failures.filter(failure => failure.failed <= last_day)
}

pub spec fn are_histories_until(
  kept: [History],
  histories: [History],
  last_day: time.Date,
) -> Bool {
  kept.size == histories.size
    and every at, history in histories { is_history_until(kept[at], history, last_day) }
}

// The batch's first lot was built on or after the problem's first day, and before any fix.
pub spec fn is_in_problem(batch: Str, problem: Problem, lots: [Lot]) -> Bool {
  (every lot in lots { lot.batch != batch or problem.from <= lot.built }) and any lot in lots {
    lot.batch == batch and if problem.fixed is some(fixed) { lot.built < fixed }
  }
}

pub spec fn is_covered(subject: Subject, problems: [Problem], lots: [Lot]) -> Bool {
  any problem in problems {
    problem.part == subject.part and is_in_problem(subject.batch, problem, lots)
  }
}

// The batches that later ones may be compared with, for this part.
pub spec fn compared_for(histories: [History], part: Str, left_out: Set<Subject>) -> [History] {
  histories.filter(history => not left_out.has(Subject { batch: history.batch.name, part }))
}

pub proof fn same_subjects_leave_same_batches(
  histories: [History],
  part: Str,
  a: Set<Subject>,
  b: Set<Subject>,
) {
  require every history in histories {
    subject = Subject { batch: history.batch.name, part }
    a.has(subject) == b.has(subject)
  }

  claim identical(compared_for(histories, part, a), compared_for(histories, part, b))
}

pub spec fn differ_only_for(batch: Str, a: Set<Subject>, b: Set<Subject>) -> Bool {
  opaque
  every subject: Subject { subject.batch == batch or a.has(subject) == b.has(subject) }
}

pub spec fn has_failed_young(history: History, part: Str, young_days: Int) -> Bool {
  history.failures.any(failure => failure.part == part and age_of(failure) < young_days)
}

pub spec fn young_failures(history: History, part: Str, young_days: Int) -> Int {
  history.failures.count(failure => failure.part == part and age_of(failure) < young_days)
}

// The number of a batch's machines that have a registered sale.
pub spec fn machines_sold(lots: [Lot], sales: Set<Sale>, batch: Str) -> Int {
  sales.keys()
    .count(sale => starts_service(lots, sales, sale) and is_in_batch(lots, batch, sale.serial))
}

pub proof fn counts_sold_machines(history: History, lots: [Lot], sales: Set<Sale>) {
  require has_sold_machines(history, lots, sales)
  claim history.machines.size == machines_sold(lots, sales, history.batch.name)

  sold = sales.keys().filter(
    sale => starts_service(lots, sales, sale) and is_in_batch(lots, history.batch.name, sale.serial)
  )
  prove every sale: Sale { sold.has(sale) == history.machines.has(sale) }
  pigeonhole(sold, sale => sale, history.machines)
  pigeonhole(history.machines, sale => sale, sold)
}

pub spec fn ranges_hold_failures(history: History) -> Bool {
  opaque
  every failure in history.failures {
    history.batch.ranges.count(range => range.has(failure.serial)) == 1
  }
}
