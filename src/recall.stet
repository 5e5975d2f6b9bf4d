// The serial ranges that may have a problem's fault, for whoever has to recall those machines.
import csv
import time
import ./facts
import ./fleet { History }
import ./ledger { Ledger }
import ./problems { Problem }
import ./production { Lot, Production }
import ./serial { SerialRange }

// `built` is the range's own date, and `failed` counts the part's first failures at any age.
data Row { batch: Text, built: time.Date, range: SerialRange, sold: Int, failed: Int }

spec fn rows_of(rows: [Row], batch: Str, range: SerialRange) -> Int {
  rows.count(row => row.batch == batch and row.range == range)
}

spec fn has_fault(lot: Lot, problem: Problem) -> Bool {
  problem.from <= lot.built and if problem.fixed is some(fixed) { lot.built < fixed }
}

// It's one of the batch's ranges, and either that's covered or the range was built with the fault.
spec fn is_recalled(batch: Str, range: SerialRange, problem: Problem, lots: [Lot]) -> Bool {
  any lot in lots {
    lot.batch == batch
      and lot.serials == range
      and (facts.is_in_problem(batch, problem, lots) or has_fault(lot, problem))
  }
}

fn batch_rows(
  history: History,
  problem: Problem,
  made: Production,
  sold: Map<SerialRange, Int>,
) -> List<Row> {
  proved require production.is_made_of(history.batch, made.lots)
  claim every batch: Text {
    every range: SerialRange {
      rows_of(result, batch, range)
        == Int(batch == history.batch.name and is_recalled(batch, range, problem, made.lots))
    }
  }

  is_covered = problem.covers(history.batch.built)
  prove is_covered == facts.is_in_problem(history.batch.name, problem, made.lots)
  prove every range: SerialRange {
    history.batch.ranges.count(each => each == range)
      == Int(any lot in made.lots { lot.batch == history.batch.name and lot.serials == range })
  } by {
    production.has_range_once(made, history.batch, range)
  }

  failures = history.failures_of(problem.part)
  var rows = List<Row>()
  for done, range in history.batch.ranges {
    invariant every batch: Text {
      every listed: SerialRange {
        rows_of(rows, batch, listed)
          == if batch == history.batch.name and is_recalled(batch, listed, problem, made.lots) {
            history.batch.ranges[..done].count(each => each == listed)
          } else {
            0
          }
      }
    }

    built = made.date_of(range)
    if not is_covered and not problem.covers(built) { continue }
    rows.push(Row {
      batch: history.batch.name,
      built,
      range,
      sold: sold.get(range) else 0,
      failed: failures.count(failure => range.has(failure.serial)),
    })
  }

  rows
}

fn rows_for(book: Ledger, problem: Problem) -> List<Row> {
  // Each range that's in a covered batch, or was built within the problem's dates, has exactly one
  // row, and nothing else has any.
  claim every batch: Text {
    every range: SerialRange {
      rows_of(result, batch, range) == Int(is_recalled(batch, range, problem, book.production.lots))
    }
  }

  linked = fleet.link(book.production, book.records)
  sold = fleet.sold_by_range(book.production, book.records.sales)
  var rows = List<Row>()
  for done, history in linked.histories {
    invariant every batch: Text {
      every range: SerialRange {
        rows_of(rows, batch, range) == Int(
          is_recalled(batch, range, problem, book.production.lots)
            and linked.histories[..done].any(each => each.batch.name == batch)
        )
      }
    }

    rows.append(batch_rows(history, problem, book.production, sold))
  }

  rows
}

pub fn list(book: Ledger, name: Str) -> Text {
  var text = "batch,built,first_serial,last_serial,sold,failed\n"
  for row in rows_for(book, book.problems.named(name)) {
    (first, last) = (row.range.label(row.range.first), row.range.label(row.range.last))
    cells: List<Text> = [row.batch, "{row.built}", first, last, "{row.sold}", "{row.failed}"]
    csv.add_exact_row(edit text, cells, ',', :lf)
  }

  text
}
