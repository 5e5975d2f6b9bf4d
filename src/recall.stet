// The serial ranges that a problem covers, for whoever has to recall those machines.
import csv
import time
import ./facts
import ./fleet { History }
import ./ledger { Ledger }
import ./problems { Problem }
import ./production { Lot }
import ./serial { SerialRange }

// `built` is the batch's date, and `failed` counts the part's first failures at any age.
data Row { batch: Text, built: time.Date, range: SerialRange, sold: Int, failed: Int }

spec fn rows_of(rows: [Row], batch: Str, range: SerialRange) -> Int {
  rows.count(row => row.batch == batch and row.range == range)
}

spec fn is_range_of(batch: Str, range: SerialRange, lots: [Lot]) -> Bool {
  any lot in lots { lot.batch == batch and lot.serials == range }
}

fn batch_rows(history: History, part: Str, sold: Map<SerialRange, Int>) -> List<Row> {
  claim every batch: Text {
    every range: SerialRange {
      rows_of(result, batch, range)
        == if batch == history.batch.name {
          history.batch.ranges.count(each => each == range)
        } else {
          0
        }
    }
  }

  failures = history.failures_of(part)
  history.batch.ranges.map(range => Row {
    batch: history.batch.name,
    built: history.batch.built,
    range,
    sold: sold.get(range) else 0,
    failed: failures.count(failure => range.has(failure.serial)),
  })
}

fn rows_for(book: Ledger, problem: Problem) -> List<Row> {
  // Each range of each covered batch has exactly one row, and nothing else has any.
  claim every batch: Text {
    every range: SerialRange {
      rows_of(result, batch, range) == Int(
        is_range_of(batch, range, book.production.lots)
          and facts.is_in_problem(batch, problem, book.production.lots)
      )
    }
  }

  // No machine that was built with the fault is left out.
  claim every lot in book.production.lots {
    if problem.from <= lot.built and (if problem.fixed is some(fixed) { lot.built < fixed }) {
      rows_of(result, lot.batch, lot.serials) == 1
    }
  }

  linked = fleet.link(book.production, book.records)
  sold = fleet.sold_by_range(book.production, book.records.sales)
  var rows = List<Row>()
  for done, history in linked.histories {
    invariant every batch: Text {
      every range: SerialRange {
        rows_of(rows, batch, range) == Int(
          is_range_of(batch, range, book.production.lots)
            and facts.is_in_problem(batch, problem, book.production.lots)
            and linked.histories[..done].any(each => each.batch.name == batch)
        )
      }
    }

    prove problem.covers(history.batch.built)
      == facts.is_in_problem(history.batch.name, problem, book.production.lots)
    prove every range: SerialRange {
      history.batch.ranges.count(each => each == range)
        == Int(is_range_of(history.batch.name, range, book.production.lots))
    } by {
      production.has_range_once(book.production, history.batch, range)
    }

    if problem.covers(history.batch.built) { rows.append(batch_rows(history, problem.part, sold)) }
  }

  rows
}

pub fn list(book: Ledger, name: Str) -> Text {
  var text = "batch,built,first_serial,last_serial,sold,failed\n"
  for row in rows_for(book, book.problems.named(name)) {
    (first, last) = (row.range.label(row.range.first), row.range.label(row.range.last))
    cells: List<Text> = [row.batch, "{row.built}", first, last, "{row.sold}", "{row.failed}"]
    csv.add_exact_row(edit text, cells, ',', :lf)
  }

  text
}
