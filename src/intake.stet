// Reads the three kinds of CSV file. Columns are found by name, and others are ignored.
import csv
import time
import unicode
import ./production { Lot }
import ./records { Sale, Visit }
import ./serial { Serial }

pub data Claim { visit: Visit, received: time.Date }

// Lists every mistake in a file, so that they can all be mended at once.
pub data BadFile { problems: List<Text> }

data BadRow { problem: Text }

// Parts match whatever their case, since many repair shops type them.
pub fn part_name(typed: Str) -> Text { unicode.name_key(typed) }

// Whether the text can go in a report without breaking its line, or acting on a terminal.
pub fn is_printable(text: Str) -> Bool {
  not text.chars.any(char => char.is_unsafe_to_print() or char is '\n' | '\r' | '\t')
}

fn cell(row: csv.Reader, column: Str) -> Text {
  text = unicode.trim(row.get(column) else panic("the columns have been checked"))
  if text.is_empty() { fail BadRow { problem: "{column} is empty" } }
  if not is_printable(text) { fail BadRow { problem: "{column} has a control character" } }

  text
}

fn serial_cell(row: csv.Reader, column: Str) -> Serial {
  serial.parse(cell(row, column))
    else fail BadRow { problem: "{column} must be ASCII and end in a digit" }
}

fn date_cell(row: csv.Reader, column: Str) -> time.Date {
  time.Date.read(cell(row, column))
    else fail BadRow { problem: "{column} must be a date, such as 2026-03-01" }
}

fn past_date_cell(row: csv.Reader, column: Str, as_of: time.Date) -> time.Date {
  claim if succeeds { result <= as_of }

  date = date_cell(row, column)
  if date > as_of {
    fail BadRow { problem: "{column} is after the date of this run, {as_of}" }
  }

  date
}

fn rows<T: Owned>(text: Str, columns: [Str], convert: fn(csv.Reader) -> T fails BadRow) -> List<T> {
  var items = List<T>(), problems = List<Text>()
  {
    var row = csv.named_reader(text, ',')
    row.rename_columns(name => name.trim().lower_ascii())
    for column in columns {
      if not row.names.any(name => name == column) {
        problems.push("there's no column called {column}")
      }
    }

    if not problems.is_empty() { fail BadFile { problems } }
    while row.next() {
      // Spreadsheets leave rows of bare commas.
      if row.row.all(each => each.is_blank()) { continue }
      items.push(convert(row)) catch e { problems.push("line {row.line}: {e.problem}") }
    }
  } catch csv.ParseError(e) {
    problems.push("{e}")
  }

  if not problems.is_empty() { fail BadFile { problems } }
  items
}

pub fn lots(text: Str) -> List<Lot> {
  rows(text, ["batch", "built", "first_serial", "last_serial"], row => Lot {
    batch: cell(row, "batch"),
    built: date_cell(row, "built"),
    serials: serial.parse_range(cell(row, "first_serial"), cell(row, "last_serial"))
      else fail BadRow {
        problem: "the serials must have the same prefix, and end in numbers that don't go down",
      },
  })
}

pub fn sales(text: Str, as_of: time.Date) -> List<Sale> {
  rows(text, ["serial", "sold"], row => Sale {
    serial: serial_cell(row, "serial"),
    sold: past_date_cell(row, "sold", as_of),
  })
}

pub fn claims(text: Str, as_of: time.Date) -> List<Claim> {
  rows(text, ["serial", "part", "failed", "received"], row => {
    visit = Visit {
      serial: serial_cell(row, "serial"),
      part: part_name(cell(row, "part")),
      failed: date_cell(row, "failed"),
    }

    received = past_date_cell(row, "received", as_of)
    if received < visit.failed { fail BadRow { problem: "received is before failed" } }
    Claim { visit, received }
  })
}
