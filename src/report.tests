import random
import ./ledger { Delivery, Ledger }
import ./policy { Policy }
import ./samples { claims_for, day, lot, problem, sale }

fn Ledger.report(edit self, delivery: Delivery, on: Int) -> Text {
  outcome = @run(delivery, day(on))
  of_run(outcome, @casebook)
}

test "a report has each kind of notice, worst first, with its serial ranges" {
  var book = Ledger.new()
  book.set_policy(Policy { odds: 1000 })
  first = Delivery {
    lots: [
      lot("A", 0, 0, 1999),
      lot("B", 9, 2000, 2199),
      lot("B", 9, 3000, 3099),
      lot("C", 9, 4000, 4099),
    ],
    sales: List.filled_by(2200, machine => sale(machine, 9)),
    claims: claims_for([2010, 2011, 2012, 2013], "pump", 20)
      + claims_for([2001, 2002, 2003], "door", 20),
  }

  expect book.report(first, 38).contains("Cases: 2 new, 0 reopened, 0 worsening, 2 open in all\n")
  book.dismiss(Subject { batch: "B", part: "door" }, "dropped pallet", day(39))

  second = Delivery {
    lots: [lot("C", 9, 4000, 4199)],
    sales: [sale(3007, 9), sale(0, 9), sale(9999, 9)],
    claims: claims_for([2014, 3007], "pump", 40)
      + claims_for([2004], "door", 40)
      + claims_for([5, 2100, 2101, 2102, 2103, 2104], "heater", 40),
  }

  expect book.report(second, 68) == """
    Warranty early warning, as of 2020-03-09
    Cases: 1 new, 1 reopened, 1 worsening, 3 open in all

    WORSENING: batch B, pump
      On 2020-02-08 it had 4, against 0.00 predicted
      6 first failures in 201 machines sold, where earlier batches predict 0.00
      Luck alone gives that many less than once in a million times
      Serials DW2000 to DW2199: 5 failed, from DW2010 to DW2014
      Serials DW3000 to DW3099: 1 failed, DW3007

    NEW: batch B, heater
      5 first failures in 201 machines sold, where earlier batches predict 0.10
      Luck alone gives that many about once in 28,402 times
      Serials DW2000 to DW2199: 5 failed, from DW2100 to DW2104
      Serials DW3000 to DW3099: none failed

    REOPENED: batch B, door
      Dismissed on 2020-02-09: dropped pallet
      4 first failures in 201 machines sold, where earlier batches predict 0.00
      Luck alone gives that many about once in 14,575 times
      Serials DW2000 to DW2199: 4 failed, from DW2001 to DW2004
      Serials DW3000 to DW3099: none failed

    Taken in: 0 batches, 2 sales and 9 claims (1 already known)
    Build date or serial ranges replaced: C
    In service: 2,201 machines, for 4,402 months in all
    Claims: half arrive within 0 days, and 90% within 0
    No verdict: 1 batch with fewer than 200 sold
    Unlinked, and not counted: 1 sale and 0 claims

    """
}

test "parts with no verdict come by batch and then by name, among the other things left out" {
  var book = Ledger.new()
  delivery = Delivery {
    lots: [
      lot("old", 0, 0, 199),
      lot("Z", 1, 200, 399),
      lot("Y", 2, 400, 1599),
      lot("small", 3, 1600, 1609),
    ],
    // Each batch was sold before those that were built earlier.
    sales: List.filled_by(1611, machine => {
      sale(machine, if machine < 200 { 30 } else if machine < 400 { 19 } else { 3 })
    }),
    claims: claims_for(List.filled_by(1000, at => 400 + at), "door", 20)
      + claims_for([200, 201, 202, 203], "pump", 20)
      + claims_for([200, 201, 202, 1600, 1601, 1602], "hose", 20),
  }

  expect book.report(delivery, 30).ends_with("""
    No verdict: 1 batch with fewer than 200 sold
    No verdict: batch Z, hose (3 not compared)
    No verdict: batch Z, pump (4 not compared)
    No verdict: batch Y, door (1,000 not compared)
    No verdict: batch small, hose (3 failed in 10 sold)
    Unlinked, and not counted: 1 sale and 0 claims

    """)
}

fn small_batch_lines(printed: Str) -> List<Text> {
  printed.lines().filter(line => line.ends_with(" sold)")).map(line => copy line)
}

// The counts are drawn close to each threshold, and the batch may or may not have an earlier one.
test "a small batch's part is named just when enough have failed young, and it isn't covered" (
  seed: u64,
  has_earlier: Bool,
) {
  var rng = random.new(seed), book = Ledger.new()
  min_failures = 1 + rng.below(4)
  book.set_policy(Policy { young_months: 1, min_machines: 100, min_failures })
  sold = 20 * (1 + rng.below(5)) + rng.below(3) - 1
  var delivery = Delivery {
    lots: [lot("A", 0, 1000, 1099), lot("B", 5, 0, 199)],
    sales: List.filled_by(sold, machine => sale(machine, 10)),
  }

  if has_earlier {
    delivery.sales.extend(List.filled_by(100, at => sale(1000 + at, 10)))
  }

  var wanted = List<Text>()
  for part in ["door", "hose", "pump"] {
    young = rng.below(8)
    machines = List.filled_by(young + 2, machine => machine)

    // The others are repeat visits, a day too old to be young, or not sold.
    delivery.claims.extend(claims_for(machines[..young], part, 39))
    delivery.claims.extend(claims_for(machines + [199], part, 40))
    if sold < 100 and young >= min_failures and young >= sold.ceil_div(20) {
      wanted.push("No verdict: batch B, {part} ({young} failed in {sold} sold)")
    }
  }

  expect small_batch_lines(book.report(delivery, 50)) == wanted
  book.confirm(problem("seal", "hose", 5, none))
  expect small_batch_lines(book.report(Delivery {}, 50))
    == wanted.filter(line => not line.contains("hose"))
}
