// Links sales and claims by serial number, to find what each batch has been through.
import time
import ./cohort
import ./facts
import ./production { Batch, Lot, Production }
import ./records { Receipt, Records, Sale, Visit }
import ./serial { Serial, SerialRange }

// The first failure of one machine's part. `claim_number` is the lowest among all of its visits.
pub data Failure {
  serial: Serial,
  part: Text,
  sold: time.Date,
  failed: time.Date,
  received: time.Date,
  claim_number: Size,
}

// `sales` says how many of the batch's machines were sold on each day, and `machines` which they
// are.
pub data History {
  batch: Batch,
  sales: Map<time.Date, Int> = Map(),
  machines: ProofOnly<List<Sale>> = proof_only([]),
  failures: List<Failure> = [],
}

// Why a sale or a claim doesn't count. It's kept, and counts once it can be linked.
pub table Obstacle   | message: Str {
  no_batch           | "the serial is in no batch"
  sold_before_built  | "sold before it was built"
  not_sold           | "no sale is registered"
  failed_before_sale | "failed before it was sold"
}

pub type Fleet {
  pub readonly histories: List<History>,
  pub readonly unlinked_sales: List<(Sale, Obstacle)>,
  pub readonly unlinked_claims: List<(Visit, Obstacle)>,
}
  claim facts.is_oldest_first(@histories)
  claim @histories.all_distinct(history => history.batch.name)
  claim every history in @histories { facts.is_consistent(history) }
  // Each failure is in just one of its batch's serial ranges, so a report leaves none out.
  claim every history in @histories { facts.ranges_hold_failures(history) }

type SaleDates = Map<Serial, time.Date>
data MachinePart { serial: Serial, part: Text }

spec fn key_of(failure: Failure) -> MachinePart {
  MachinePart { serial: failure.serial, part: failure.part }
}

// The failure's age, in days since the sale.
pub fn Failure.age(self) -> Int { time.days_between(@sold, @failed) }

pub fn History.machines_sold(self) -> Int {
  claim if facts.is_tally(@sales, @machines) { result == @machines.size } by {
    cohort.sum_of_tally(@sales, @machines, _ => 1)
  }

  @sales.values().sum()
}

// One part's first failures, at any age.
pub fn History.failures_of(self, part: Str) -> List<Failure> {
  @failures.filter(failure => failure.part == part)
}

spec fn History.is_tallied(self) -> Bool {
  opaque
  facts.is_tally(@sales, @machines) and @machines.all_distinct(machine => machine.serial)
}

fn History.count_sale(edit self, serial: Serial, sold: time.Date) {
  claim @machines == old @machines + [Sale { serial, sold }]
  claim if (old self).is_tallied() and (old @machines).all(machine => machine.serial != serial) {
    @is_tallied()
  }

  @sales.get_or_insert(sold, 0) += 1
  @machines = proof_only(@machines + [Sale { serial, sold }])
}

pub fn Fleet.history(self, batch: Str) -> read History? {
  @histories.first_where(history => history.batch.name == batch)
}

// Keeps only the failures up to this day, whenever their claims came, and nothing that's unlinked.
pub fn Fleet.until(self, last_day: time.Date) -> Fleet {
  claim facts.are_histories_until(result.histories, @histories, last_day)

  histories = @histories.map(history => History {
    ..history,
    failures: history.failures.filter(failure => failure.failed <= last_day),
  })

  Fleet { histories, unlinked_sales: [], unlinked_claims: [] }
}

fn sale_obstacle(production: Production, sale: Sale) -> Obstacle? {
  claim (result is none) == facts.is_possible(production.lots, sale)

  lot = production.lot_of(sale.serial) else return :no_batch
  if sale.sold < lot.built { :sold_before_built } else { none }
}

fn claim_obstacle(
  production: Production,
  sale_dates: SaleDates,
  set_aside: Set<Serial>,
  visit: Visit,
) -> Obstacle? {
  sold = sale_dates.get(visit.serial) else {
    if production.lot_of(visit.serial) is none { return :no_batch }
    return if set_aside.has(visit.serial) { :sold_before_built } else { :not_sold }
  }

  if visit.failed < sold { :failed_before_sale } else { none }
}

fn unlinked_claims(
  production: Production,
  records: Records,
  sale_dates: SaleDates,
) -> List<(Visit, Obstacle)> {
  proved require every serial, sold in sale_dates {
    facts.starts_service(production.lots, records.sales, Sale { serial, sold })
  }

  proved require every sale in records.sales {
    if facts.is_possible(production.lots, sale) { sale_dates.has(sale.serial) }
  }

  claim every entry in result {
    facts.is_reason(entry.1, entry.0, production.lots, records.sales)
  }

  // These machines have a sale, but none that counts.
  var set_aside = Set<Serial>()
  for sale in records.sales {
    invariant every serial in set_aside {
      any each in records.sales { each.serial == serial }
    }

    invariant every done in records.sales {
      _rest.has(done) or sale_dates.has(done.serial) or set_aside.has(done.serial)
    }

    if not sale_dates.has(sale.serial) { set_aside.add(sale.serial) }
  }

  prove every visit: Visit {
    if claim_obstacle(production, sale_dates, set_aside, visit) is some(obstacle) {
      facts.is_reason(obstacle, visit, production.lots, records.sales)
    }
  } by {
    if sale_dates.get(visit.serial) is some(sold) {
      prove records.sales.has(Sale { serial: visit.serial, sold })
    }
  }

  records.claims.filter_map((visit, _) => {
    (visit, try claim_obstacle(production, sale_dates, set_aside, visit))
  })
}

// A machine's service starts at its earliest sale, so a second owner doesn't make it young again.
fn first_sales(production: Production, sales: Set<Sale>) -> SaleDates {
  claim every serial, sold in result { sales.has(Sale { serial, sold }) }
  claim every sale in sales {
    if facts.is_possible(production.lots, sale) { result.has(sale.serial) }
  }

  claim every sale: Sale {
    (result.get(sale.serial) == sale.sold) == facts.starts_service(production.lots, sales, sale)
  }

  var dates = SaleDates()
  for sale in sales {
    invariant every serial, sold in dates {
      sales.has(Sale { serial, sold }) and facts.is_possible(production.lots, Sale { serial, sold })
    }

    invariant every done in sales {
      if not _rest.has(done) and facts.is_possible(production.lots, done) {
        dates.get(done.serial) is some(first) and first <= done.sold
      }
    }

    if sale_obstacle(production, sale) is not none { continue }
    if dates.get(sale.serial) is some(known) and known <= sale.sold { continue }
    dates[sale.serial] = sale.sold
  }

  dates
}

// How many machines have been sold, in each range that has any.
pub fn sold_by_range(production: Production, sales: Set<Sale>) -> Map<SerialRange, Int> {
  var counts = Map<SerialRange, Int>()
  for serial, _ in first_sales(production, sales) {
    lot = production.lot_of(serial) else panic("only a machine in a batch has a sale date")
    counts.increment(lot.serials)
  }

  counts
}

// Returns what's known of a failure once one more visit for it has been seen.
fn with_visit(known: Failure, visit: Visit, receipt: Receipt) -> Failure {
  Failure {
    ..known,
    failed: if visit.failed < known.failed { visit.failed } else { known.failed },
    received: if receipt.received < known.received { receipt.received } else { known.received },
    claim_number: min(known.claim_number, receipt.number),
  }
}

fn first_failures(sale_dates: SaleDates, claims: Map<Visit, Receipt>) -> Map<MachinePart, Failure> {
  // Each failure is filed under its own machine and part, so there's at most one for each. It
  // happened in service, on the day of a visit.
  claim every key, failure in result {
    key.serial == failure.serial
      and key.part == failure.part
      and sale_dates.get(key.serial) == failure.sold
      and failure.sold <= failure.failed
      and claims.has(Visit { serial: key.serial, part: key.part, failed: failure.failed })
  }

  // No visit in service is missed, and none makes its failure look later or newer than it is.
  claim every visit, receipt in claims {
    if sale_dates.get(visit.serial) is some(sold) and sold <= visit.failed {
      result.get(MachinePart { serial: visit.serial, part: visit.part }) is some(failure)
        and failure.failed <= visit.failed
        and failure.received <= receipt.received
        and failure.claim_number <= receipt.number
    }
  }

  claim every _, failure in result {
    any visit, receipt in claims {
      facts.is_visit_for(failure, visit) and receipt.number == failure.claim_number
    }
  }

  claim every _, failure in result {
    any visit, receipt in claims {
      facts.is_visit_for(failure, visit) and receipt.received == failure.received
    }
  }

  claim every _, failure in result { facts.sums_up_visits(failure, claims) }

  var failures = Map<MachinePart, Failure>()
  for visit, receipt in claims {
    sold = sale_dates.get(visit.serial) else continue
    if visit.failed < sold { continue }
    key = MachinePart { serial: visit.serial, part: visit.part }
    failures[key] = if failures.get(key) is some(known) {
      with_visit(known, visit, receipt)
    } else {
      Failure {
        serial: visit.serial,
        part: visit.part,
        sold,
        failed: visit.failed,
        received: receipt.received,
        claim_number: receipt.number,
      }
    }
  }

  failures
}

fn batch_of(production: Production, serial: Serial) -> Str {
  claim every batch: Text {
    (batch == result) == facts.is_in_batch(production.lots, batch, serial)
  }

  lot = production.lot_of(serial) else panic("only a machine in a batch has a sale date")
  lot.batch
}

spec fn numbered_below(failures: [Failure], count: Int) -> Bool {
  every failure in failures { failure.claim_number < count }
}

// Returns each batch's history under its name, with its sales but no failures yet.
fn sales_by_batch(
  production: Production,
  batches: [Batch],
  sale_dates: SaleDates,
) -> Map<Text, History> {
  proved require batches.all_distinct(batch => batch.name)
  claim result.values().map(history => history.batch) == batches
  claim every name, history in result {
    history.batch.name == name and history.failures.is_empty() and history.is_tallied()
  }

  claim every name, history in result {
    every sale: Sale {
      history.machines.has(sale)
        == (sale_dates.get(sale.serial) == sale.sold
          and facts.is_in_batch(production.lots, name, sale.serial))
    }
  }

  var histories = Map.of(batches, batch => (batch.name, History { batch }))
  for serial, sold in sale_dates {
    invariant histories.values().map(history => history.batch) == batches
    invariant every name, history in histories {
      history.batch.name == name and history.failures.is_empty() and history.is_tallied()
    }

    invariant every name, history in histories {
      every sale: Sale {
        history.machines.has(sale)
          == (sale_dates.get(sale.serial) == sale.sold
            and not _rest.has(sale.serial)
            and facts.is_in_batch(production.lots, name, sale.serial))
      }
    }

    histories[batch_of(production, serial)].count_sale(serial, sold)
  }

  histories
}

// Gives each failure to the history of its machine's batch.
fn add_failures(
  edit histories: Map<Text, History>,
  production: Production,
  failures: Map<MachinePart, Failure>,
) {
  proved require every _, history in histories { history.failures.is_empty() }
  proved require every key, failure in failures { key == key_of(failure) }
  claim histories.size == old histories.size
  claim every at, entry in histories.entry_list() {
    was = (old histories).entry_list()[at]
    entry.key == was.key
      and identical(entry.value, History { ..was.value, failures: entry.value.failures })
  }

  claim every name, history in histories {
    history.failures == failures.values()
      .filter(failure => facts.is_in_batch(production.lots, name, failure.serial))
  }

  spec all = failures.values()
  spec var done = 0
  for _, failure in failures {
    invariant done == failures.size - _rest.size()
    invariant histories.size == old histories.size
    invariant every at, entry in histories.entry_list() {
      was = (old histories).entry_list()[at]
      entry.key == was.key
        and identical(entry.value, History { ..was.value, failures: entry.value.failures })
    }

    invariant every name, history in histories {
      history.failures
        == all[..done].filter(each => facts.is_in_batch(production.lots, name, each.serial))
    }

    prove failure == all[done]
    histories[batch_of(production, failure.serial)].failures.push(failure)
    spec done += 1
  }
}

pub fn link(production: Production, records: Records) -> Fleet {
  claim every history in result.histories {
    numbered_below(history.failures, records.next_number())
  }

  // Each sold machine and each first failure is counted once, in its own batch.
  claim facts.are_histories(result.histories, production.lots, records)

  // The reason that's given for leaving a claim out is true.
  claim every entry in result.unlinked_claims {
    facts.is_reason(entry.1, entry.0, production.lots, records.sales)
  }

  sale_dates = first_sales(production, records.sales)
  batches = production.batches()
  var histories = sales_by_batch(production, batches, sale_dates)

  failures = first_failures(sale_dates, records.claims)
  add_failures(edit histories, production, failures)
  prove histories.values().map(history => history.batch) == batches
  prove every _, history in histories {
    facts.has_sold_machines(history, production.lots, records.sales)
  }

  prove every _, history in histories { facts.has_first_failures(history, records.claims) } by {
    files_failures(history, production.lots, records, sale_dates, failures)
  }

  prove every _, history in histories { facts.ranges_hold_failures(history) } by {
    failures_are_in_ranges(history, production, records)
  }

  Fleet {
    histories: histories.values(),
    unlinked_sales: records.sales.filter_map(sale => (sale, try sale_obstacle(production, sale))),
    unlinked_claims: unlinked_claims(production, records, sale_dates),
  }
}

proof fn files_failures(
  history: History,
  lots: [Lot],
  records: Records,
  sale_dates: SaleDates,
  failures: Map<MachinePart, Failure>,
) {
  require every sale: Sale {
    history.machines.has(sale)
      == (sale_dates.get(sale.serial) == sale.sold
        and facts.is_in_batch(lots, history.batch.name, sale.serial))
  }

  require every key, failure in failures {
    key == key_of(failure)
      and sale_dates.get(key.serial) == failure.sold
      and facts.sums_up_visits(failure, records.claims)
  }

  require every visit, _ in records.claims {
    if sale_dates.get(visit.serial) is some(sold) and sold <= visit.failed {
      failures.has(MachinePart { serial: visit.serial, part: visit.part })
    }
  }

  require history.failures == failures.values()
    .filter(failure => facts.is_in_batch(lots, history.batch.name, failure.serial))
  claim facts.has_first_failures(history, records.claims)

  prove failures.values().all_distinct(failure => (failure.serial, failure.part))
  prove every _, failure in failures {
    if facts.is_in_batch(lots, history.batch.name, failure.serial) { history.failures.has(failure) }
  }
}

proof fn failures_are_in_ranges(history: History, built: Production, records: Records) {
  require production.is_made_of(history.batch, built.lots)
  require facts.has_sold_machines(history, built.lots, records.sales)
  require facts.has_first_failures(history, records.claims)
  claim facts.ranges_hold_failures(history)

  prove every failure in history.failures {
    history.batch.ranges.count(range => range.has(failure.serial)) == 1
  } by {
    production.is_in_one_range(built, history.batch, failure.serial)
  }
}
