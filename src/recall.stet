// The serial ranges that a problem covers, for whoever has to recall those machines.
import csv
import time
import ./fleet { History }
import ./ledger { Ledger }
import ./problems { Problem }
import ./serial { SerialRange }

// `built` is the batch's date, and `failed` counts the part's first failures at any age.
data Row { batch: Text, built: time.Date, range: SerialRange, sold: Int, failed: Int }

fn batch_rows(history: History, part: Str, sold: Map<SerialRange, Int>) -> List<Row> {
  failures = history.failures_of(part)
  history.batch.ranges.map(range => Row {
    batch: history.batch.name,
    built: history.batch.built,
    range,
    sold: sold.get(range) else 0,
    failed: failures.count(failure => range.has(failure.serial)),
  })
}

fn rows_for(book: Ledger, problem: Problem) -> List<Row> {
  linked = fleet.link(book.production, book.records)
  sold = fleet.sold_by_range(book.production, book.records.sales)
  var rows = List<Row>()
  for history in linked.histories {
    if problem.covers(history.batch.built) { rows.append(batch_rows(history, problem.part, sold)) }
  }

  rows
}

pub fn list(book: Ledger, name: Str) -> Text {
  var text = "batch,built,first_serial,last_serial,sold,failed\n"
  for row in rows_for(book, book.problems.named(name)) {
    (first, last) = (row.range.label(row.range.first), row.range.label(row.range.last))
    cells: List<Text> = [row.batch, "{row.built}", first, last, "{row.sold}", "{row.failed}"]
    csv.add_exact_row(edit text, cells, ',', :lf)
  }

  text
}
