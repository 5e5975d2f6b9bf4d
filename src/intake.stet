// Reads the three kinds of CSV file. Columns are found by name, and others are ignored.
import csv
import time
import unicode
import ./production { Lot }
import ./records { Sale, Visit }
import ./serial { Serial }

pub data Claim { visit: Visit, received: time.Date }

// Lists every mistake in a file, so that they can all be mended at once.
pub data BadFile { mistakes: List<Text> }

data BadRow { mistake: Text }

type Parsed = cells([Text]) | broken(csv.ErrorKind)

// A row has a cell for each of the header's names.
data Row { names: [Text], cells: [Text] }

// Many repair shops type parts, so capitals are paired by Unicode's default rule. A file doesn't
// say its language, so there's no other rule for Turkish or Greek.
pub fn part_name(typed: Str) -> Text { unicode.name_key(typed) }

// Whether the text can go in a report without breaking its line, or acting on a terminal.
pub fn is_printable(text: Str) -> Bool {
  not text.chars.any(char => char.is_unsafe_to_print() or char is '\n' | '\r' | '\t')
}

fn cell(row: Row, column: Str) -> Text {
  at = row.names.find_where(name => name == column) else panic("the columns have been checked")
  text = unicode.trim(row.cells[at])
  if text.is_empty() { fail BadRow { mistake: "{column} is empty" } }
  if not is_printable(text) { fail BadRow { mistake: "{column} has a control character" } }

  text
}

fn serial_cell(row: Row, column: Str) -> Serial {
  serial.parse(cell(row, column))
    else fail BadRow { mistake: "{column} must be ASCII and end in a digit" }
}

fn date_cell(row: Row, column: Str) -> time.Date {
  time.Date.read(cell(row, column))
    else fail BadRow { mistake: "{column} must be a date, such as 2026-03-01" }
}

fn past_date_cell(row: Row, column: Str, as_of: time.Date) -> time.Date {
  claim if succeeds { result <= as_of }

  date = date_cell(row, column)
  if date > as_of {
    fail BadRow { mistake: "{column} is after the date of this run, {as_of}" }
  }

  date
}

// Passes on each row with its line number. Unlike a csv.Reader, it goes on past a broken row.
fn each_row<E>(text: Str, handle: fn(Int, Parsed) fails E) {
  var reader = csv.line_reader(','), next_line = 0
  reader.reread_after_error = true
  reader.max_row_bytes = text.size + 1
  lines = text.lines()
  loop {
    step = if reader.reread_next() is some(reread) {
      reread
    } else if lines.get(next_line) is some(line) {
      next_line += 1
      reader.add_line(line)
    } else if reader.is_mid_row() {
      reader.end()
    } else {
      return
    }

    match step {
      :row => handle(reader.line, :cells(reader.row))
      :invalid(kind) => handle(reader.line, :broken(kind))
      :need_input => {}
    }
  }
}

// Returns the names of a file's columns, if it has each one that's needed just once.
fn header(parsed: Parsed, line: Int, columns: [Str]) -> List<Text> {
  names = match parsed {
    :cells(cells) => cells.map(name => name.trim().lower_ascii())
    :broken(kind) => fail BadFile { mistakes: ["line {line}: {kind.message()}"] }
  }

  var mistakes = List<Text>()
  for column in columns {
    count = names.count(name => name == column)
    if count == 0 { mistakes.push("there's no column called {column}") }
    if count > 1 { mistakes.push("more than one column is called {column}") }
  }

  if not mistakes.is_empty() { fail BadFile { mistakes } }
  names
}

fn row_of(parsed: Parsed, names: [Text]) -> Row {
  match parsed {
    :cells(cells) if cells.size == names.size => Row { names, cells }
    :cells(_) => fail BadRow { mistake: "{csv.ErrorKind.wrong_cell_count.message()}" }
    :broken(kind) => fail BadRow { mistake: "{kind.message()}" }
  }
}

fn rows<T: Owned>(text: Str, columns: [Str], convert: fn(Row) -> T fails BadRow) -> List<T> {
  var items = List<T>(), mistakes = List<Text>(), names = List<Text>()
  each_row(text, (line, parsed) => {
    if names.is_empty() {
      names = header(parsed, line, columns)
      return
    }

    // Spreadsheets leave rows of bare commas.
    if parsed is :cells(cells) and cells.all(each => each.is_blank()) { return }
    items.push(convert(row_of(parsed, names))) catch e { mistakes.push("line {line}: {e.mistake}") }
  })

  if names.is_empty() { mistakes.push("the file is empty") }
  if not mistakes.is_empty() { fail BadFile { mistakes } }
  items
}

pub fn lots(text: Str) -> List<Lot> {
  rows(text, ["batch", "built", "first_serial", "last_serial"], row => Lot {
    batch: cell(row, "batch"),
    built: date_cell(row, "built"),
    serials: serial.parse_range(cell(row, "first_serial"), cell(row, "last_serial"))
      else fail BadRow {
        mistake: "the serials must have the same prefix, and end in numbers that don't go down",
      },
  })
}

pub fn sales(text: Str, as_of: time.Date) -> List<Sale> {
  rows(text, ["serial", "sold"], row => Sale {
    serial: serial_cell(row, "serial"),
    sold: past_date_cell(row, "sold", as_of),
  })
}

pub fn claims(text: Str, as_of: time.Date) -> List<Claim> {
  rows(text, ["serial", "part", "failed", "received"], row => {
    visit = Visit {
      serial: serial_cell(row, "serial"),
      part: part_name(cell(row, "part")),
      failed: date_cell(row, "failed"),
    }

    received = past_date_cell(row, "received", as_of)
    if received < visit.failed { fail BadRow { mistake: "received is before failed" } }
    Claim { visit, received }
  })
}
