// Short ways for tests to write dates, serials, lots, sales, claims, failures and problems.
import time
import ./fleet { Failure }
import ./intake { Claim }
import ./problems { Problem }
import ./production { Lot }
import ./records { Sale, Visit }
import ./serial { Serial, SerialRange }

// Day 0 is 2020-01-01.
pub fn day(number: Int) -> time.Date {
  start = time.Date.of(2020, 1, 1) else panic("that's a date")
  start.plus_days(number) else panic("a test stays within the calendar")
}

pub fn machine(number: Int) -> Serial { Serial { prefix: "DW", number } }

pub fn lot(batch: Str, built: Int, first: Int, last: Int) -> Lot {
  Lot { batch, built: day(built), serials: SerialRange { prefix: "DW", first, last, digits: 4 } }
}

pub fn sale(number: Int, sold: Int) -> Sale { Sale { serial: machine(number), sold: day(sold) } }

pub fn visit(number: Int, part: Str, failed: Int) -> Visit {
  Visit { serial: machine(number), part, failed: day(failed) }
}

// A claim for one part of each of these machines, which takes `delay` days to arrive.
pub fn claims_for(machines: [Int], part: Str, failed: Int, delay: Int = 0) -> List<Claim> {
  machines.map(number => Claim {
    visit: visit(number, part, failed),
    received: day(failed + delay),
  })
}

// It's in the machine with the same number as its claim.
pub fn pump_failure(sold: Int, failed: Int, received: Int, claim_number: Size = 0) -> Failure {
  Failure {
    serial: machine(claim_number),
    part: "pump",
    sold: day(sold),
    failed: day(failed),
    received: day(received),
    claim_number,
  }
}

pub fn problem(name: Str, part: Str, from: Int, fixed: Int?) -> Problem {
  Problem { name, part, from: day(from), fixed: fixed.map(number => day(number)) }
}
