// Short ways for tests to write dates, serials, lots, sales, visits and problems.
import time
import ./problems { Problem }
import ./production { Lot }
import ./records { Sale, Visit }
import ./serial { Serial, SerialRange }

// Day 0 is 2020-01-01.
pub fn day(number: Int) -> time.Date {
  start = time.Date.of(2020, 1, 1) else panic("that's a date")
  start.plus_days(number) else panic("a test stays within the calendar")
}

pub fn machine(number: Int) -> Serial { Serial { prefix: "DW", number } }

pub fn lot(batch: Str, built: Int, first: Int, last: Int) -> Lot {
  Lot { batch, built: day(built), serials: SerialRange { prefix: "DW", first, last, digits: 4 } }
}

pub fn sale(number: Int, sold: Int) -> Sale { Sale { serial: machine(number), sold: day(sold) } }

pub fn visit(number: Int, part: Str, failed: Int) -> Visit {
  Visit { serial: machine(number), part, failed: day(failed) }
}

pub fn problem(name: Str, part: Str, from: Int, fixed: Int?) -> Problem {
  Problem { name, part, from: day(from), fixed: fixed.map(number => day(number)) }
}
