// Links sales and claims by serial number, to find what each batch has been through.
import time
import ./production { Batch, Production }
import ./records { Receipt, Records, Sale, Visit }
import ./serial { Serial }

// The first failure of one machine's part. `claim_number` is the lowest among all of its visits.
pub data Failure {
  serial: Serial,
  part: Text,
  sold: time.Date,
  failed: time.Date,
  received: time.Date,
  claim_number: Size,
}

// `sales` says how many of the batch's machines were sold on each day.
pub data History { batch: Batch, sales: Map<time.Date, Int> = Map(), failures: List<Failure> = [] }

// Why a sale or a claim doesn't count. It's kept, and counts once it can be linked.
pub table Obstacle   | message: Str {
  no_batch           | "the serial is in no batch"
  sold_before_built  | "sold before it was built"
  not_sold           | "no sale is registered"
  failed_before_sale | "failed before it was sold"
}

// The histories are in order of build date.
pub data Fleet {
  histories: List<History>,
  unlinked_sales: List<(Sale, Obstacle)>,
  unlinked_claims: List<(Visit, Obstacle)>,
}

type SaleDates = Map<Serial, time.Date>
data MachinePart { serial: Serial, part: Text }

// The failure's age, in days since the sale.
pub fn Failure.age(self) -> Int { time.days_between(@sold, @failed) }

pub fn History.machines_sold(self) -> Int { @sales.values().sum() }

fn History.count_sale(edit self, sold: time.Date) {
  claim @sales.values().sum() == (old @sales).values().sum() + 1

  @sales.get_or_insert(sold, 0) += 1
}

pub fn Fleet.history(self, batch: Str) -> read History? {
  @histories.first_where(history => history.batch.name == batch)
}

fn sale_obstacle(production: Production, sale: Sale) -> Obstacle? {
  lot = production.lot_of(sale.serial) else return :no_batch
  if sale.sold < lot.built { :sold_before_built } else { none }
}

fn claim_obstacle(production: Production, sale_dates: SaleDates, visit: Visit) -> Obstacle? {
  sold = sale_dates.get(visit.serial) else {
    return if production.lot_of(visit.serial) is none { :no_batch } else { :not_sold }
  }

  if visit.failed < sold { :failed_before_sale } else { none }
}

// A machine's service starts at its earliest sale, so a second owner doesn't make it young again.
fn first_sales(production: Production, sales: Set<Sale>) -> SaleDates {
  claim every serial, sold in result { sales.has(Sale { serial, sold }) }

  var dates = SaleDates()
  for sale in sales {
    if sale_obstacle(production, sale) is not none { continue }
    if dates.get(sale.serial) is some(known) and known <= sale.sold { continue }
    dates[sale.serial] = sale.sold
  }

  dates
}

// Returns what's known of a failure once one more visit for it has been seen.
fn with_visit(known: Failure, visit: Visit, receipt: Receipt) -> Failure {
  Failure {
    ..known,
    failed: if visit.failed < known.failed { visit.failed } else { known.failed },
    received: if receipt.received < known.received { receipt.received } else { known.received },
    claim_number: min(known.claim_number, receipt.number),
  }
}

fn first_failures(sale_dates: SaleDates, claims: Map<Visit, Receipt>) -> Map<MachinePart, Failure> {
  // Each failure is filed under its own machine and part, so there's at most one for each. It
  // happened in service, on the day of a visit.
  claim every key, failure in result {
    key.serial == failure.serial
      and key.part == failure.part
      and sale_dates.get(key.serial) == failure.sold
      and failure.sold <= failure.failed
      and claims.has(Visit { serial: key.serial, part: key.part, failed: failure.failed })
  }

  // No visit in service is missed, and none makes its failure look later or newer than it is.
  claim every visit, receipt in claims {
    if sale_dates.get(visit.serial) is some(sold) and sold <= visit.failed {
      result.get(MachinePart { serial: visit.serial, part: visit.part }) is some(failure)
        and failure.failed <= visit.failed
        and failure.claim_number <= receipt.number
    }
  }

  claim every _, failure in result {
    any _, receipt in claims { receipt.number == failure.claim_number }
  }

  var failures = Map<MachinePart, Failure>()
  for visit, receipt in claims {
    sold = sale_dates.get(visit.serial) else continue
    if visit.failed < sold { continue }
    key = MachinePart { serial: visit.serial, part: visit.part }
    failures[key] = if failures.get(key) is some(known) {
      with_visit(known, visit, receipt)
    } else {
      Failure {
        serial: visit.serial,
        part: visit.part,
        sold,
        failed: visit.failed,
        received: receipt.received,
        claim_number: receipt.number,
      }
    }
  }

  failures
}

fn batch_of(production: Production, serial: Serial) -> Str {
  lot = production.lot_of(serial) else panic("only a machine in a batch has a sale date")
  lot.batch
}

spec fn numbered_below(failures: [Failure], count: Int) -> Bool {
  every failure in failures { failure.claim_number < count }
}

spec fn machines_in(histories: [History]) -> Int {
  histories.sum(history => history.sales.values().sum())
}

pub fn link(production: Production, records: Records) -> Fleet {
  claim every history in result.histories { numbered_below(history.failures, records.claims.size) }

  // Only machines with a registered sale are counted.
  claim machines_in(result.histories) == first_sales(production, records.sales).size

  var histories = Map.of(production.batches(), batch => (batch.name, History { batch }))
  sale_dates = first_sales(production, records.sales)
  prove every _, history in histories { history.sales.is_empty() }
  prove every history in histories.values() { history.sales.values().sum() == 0 }
  prove machines_in(histories.values()) == 0
  spec var counted = 0
  for serial, sold in sale_dates {
    invariant machines_in(histories.values()) == counted
      and counted == sale_dates.size - _rest.size()
    invariant every _, history in histories { history.failures.is_empty() }

    histories[batch_of(production, serial)].count_sale(sold)
    spec counted += 1
  }

  for _, failure in first_failures(sale_dates, records.claims) {
    invariant machines_in(histories.values()) == sale_dates.size
    invariant every _, history in histories {
      numbered_below(history.failures, records.claims.size)
    }

    histories[batch_of(production, failure.serial)].failures.push(failure)
  }

  Fleet {
    histories: histories.values(),
    unlinked_sales: records.sales.filter_map(sale => (sale, try sale_obstacle(production, sale))),
    unlinked_claims: records.claims.filter_map((visit, _) => {
      (visit, try claim_obstacle(production, sale_dates, visit))
    }),
  }
}
