import ./model { Made, Repair, Sold, World }
import ./production { Lot, Production }
import ./records { Records }
import ./samples { day, lot, sale, visit }

fn study_of(lots: [Lot], sales: [Sold], repairs: [Repair], as_of: Int, policy: Policy) -> Study {
  var production = Production.new(), records = Records.new()
  production.update(lots) catch _ { panic("these lots don't overlap") }
  for sold in sales { records.add_sale(sale(sold.machine, sold.day)) }
  for repair in repairs {
    records.add_claim(visit(repair.machine, repair.part, repair.failed), day(repair.received))
  }

  Study.new(fleet.link(production, records), day(as_of), policy)
}

// Batch A's 1,000 machines were sold on day 0, and B's on `sold`. Each list gives a batch's pump
// failures, as their age and their claim's delay. Returns how B is judged on day 400.
fn second_batch(sold: Int, in_a: [(Int, Int)], in_b: [(Int, Int)]) -> Judgement {
  sales =
    List.filled_by(2000, machine => Sold { machine, day: if machine < 1000 { 0 } else { sold } })
  var repairs = List<Repair>()
  for machine, (age, delay) in in_a {
    repairs.push(Repair { machine, part: "pump", failed: age, received: age + delay })
  }

  for at, (age, delay) in in_b {
    failed = sold + age
    repairs.push(Repair { machine: 1000 + at, part: "pump", failed, received: failed + delay })
  }

  lots = [lot("A", 0, 0, 999), lot("B", 1, 1000, 1999)]
  study_of(lots, sales, repairs, 400, Policy {})
    .findings(Set())[Subject { batch: "B", part: "pump" }].judged
}

test "a young batch isn't excused by failures that the older one had later in life" {
  found =
    second_batch(370, List.filled(2, (9, 0)) + List.filled(300, (200, 0)), List.filled(30, (9, 0)))
  expect (found.verdict, found.evidence.expected) == (:excess, 2)
}

test "failures after a batch's youth don't cost it its verdict" {
  found = second_batch(1, [], [(9, 0)] + List.filled(50, (360, 0)))
  expect (found.verdict, found.evidence.not_compared) == (:normal, 0)
}

test "a new batch isn't blamed for failures at installation that the older one had too" {
  found = second_batch(399, List.filled(50, (0, 0)), List.filled(50, (0, 0)))
  expect (found.verdict, found.evidence.expected) == (:normal, 50)
}

test "as many claims so soon is an excess, if most claims are slow" {
  prompt = List.filled(40, (5, 0))
  expect second_batch(390, prompt, prompt).verdict == :normal

  found = second_batch(390, List.filled(9, (5, 0)) + List.filled(30, (5, 20)), prompt)
  expect (found.verdict, found.evidence.expected) == (:excess, 9.75)
}

test "a batch that fails twice as often looks it, though many of its claims are on their way" {
  days_in_service = each(20, 30, 45, 60)
  var in_a = List<(Int, Int)>(), in_b = List<(Int, Int)>()
  for age in 0..60 {
    for delay in [0, 10, 20] {
      in_a.push((age, delay))
      if age + delay < days_in_service { in_b.extend([(age, delay), (age, delay)]) }
    }
  }

  evidence = second_batch(401 - days_in_service, in_a, in_b).evidence
  ratio = F64(evidence.failures) * 100.0 / F64(evidence.expected.units)

  // It's a little over 2, since the pumps that have failed leave fewer that can.
  expect 2.0 <= ratio <= 2.2
}

test "a few very late claims for the oldest machines don't hide a new bad batch" {
  sales =
    List.filled_by(20_000, machine => Sold { machine, day: if machine < 10_000 { 0 } else { 371 } })

  // Each day, 8 of A's pumps fail and 16 of B's. Their claims take from 0 to 35 days.
  var repairs = List<Repair>()
  for (first, sold, each_day) in [(0, 0, 8), (10_000, 371, 16)] {
    for at in 0..each_day * 300 {
      failed = sold + 1 + at / each_day
      received = failed + at % 8 * 5
      if received <= 400 {
        repairs.push(Repair { machine: first + at, part: "pump", failed, received })
      }
    }
  }

  // A shop has only now claimed for the doors that it mended on the first day.
  for machine in 0..each(0, 10) {
    repairs.push(Repair { machine, part: "door", failed: 0, received: 400 })
  }

  lots = [lot("A", 0, 0, 9999), lot("B", 1, 10_000, 19_999)]
  findings = study_of(lots, sales, repairs, 400, Policy {}).findings(Set())
  expect findings[Subject { batch: "B", part: "pump" }].judged.verdict == :excess
}

// This is where the allowance stops. Rule 3 in NOTES.md admits it.
test "if no claim comes within 30 days, those days still count for a tenth each" {
  in_a = List.filled_by(60, age => (age, 30))
  in_b = List.filled_by(10, at => (at / 2, 30))

  // B's claims are in for its first 5 days of 35, in which A had 5 failures. The other 30 days
  // add a tenth of one each, and a little more since A had fewer pumps left by then.
  evidence = second_batch(366, in_a, in_b).evidence
  expect (evidence.failures, evidence.expected) == (10, 8.02)
}

type Age = Int where 0 <= it <= 380

test "whatever fails in a batch with an open case, a later batch is judged as if it weren't there" (
  in_b: List<Age>,
) {
  sales = List.filled_by(900, machine => Sold { machine, day: 2 })
  var repairs = List<Repair>()
  usual: Age = 9
  for (first, ages) in [(0, List.filled(2, usual)), (300, in_b), (600, List.filled(30, usual))] {
    for at, age in ages {
      repairs.push(Repair {
        machine: first + at % 300,
        part: "pump",
        failed: 2 + age,
        received: 2 + age,
      })
    }
  }

  (a, b, c) = (lot("A", 0, 0, 299), lot("B", 1, 300, 599), lot("C", 2, 600, 899))
  open_cases = Set.of([Subject { batch: "B", part: "pump" }])
  later = Subject { batch: "C", part: "pump" }
  found = study_of([a, b, c], sales, repairs, 400, Policy {}).findings(open_cases)[later].judged
  without = study_of([a, c], sales, repairs, 400, Policy {}).findings(Set())[later].judged
  expect (found.verdict, found.evidence) == (:excess, without.evidence)
}

// A small world for the model. Its 12 machines are in batches of 3, and the middle two batches
// were built on the same day.
const today = 45
const built = [0, 4, 4, 8]
type Machine = Int where 0 <= it <= 12  // The last is in no batch.
type Day = Int where 0 <= it <= today
type Few = Int where 1 <= it <= 4  // A world this small needs low thresholds to have an excess.
type Part = pump | door

test "findings match a model that follows each machine day by day" (
  sale_days: [Day; 13],
  unsold: List<Machine>,
  resales: List<(Machine, Day)>,
  claims: List<(Machine, Part, Day, Day)>,
  min_failures: Few,
  odds: Few,
) {
  made = List.filled_by(4, at => Made {
    batch: "{at}",
    built: built[at],
    first: at * 3,
    last: at * 3 + 2,
  })

  policy = Policy { young_months: 1, min_machines: 2, min_failures, odds }
  var world = World { lots: made, today, policy }
  for machine, sold in sale_days {
    if not unsold.first_items(3).has(machine) { world.sales.push(Sold { machine, day: sold }) }
  }

  for (machine, sold) in resales { world.sales.push(Sold { machine, day: sold }) }
  for (machine, part, a, b) in claims {
    world.repairs.push(Repair { machine, part: part.name, failed: min(a, b), received: max(a, b) })
  }

  lots = made.map(each => lot(each.batch, each.built, each.first, each.last))
  findings = study_of(lots, world.sales, world.repairs, today, policy).findings(Set())
  for each in made {
    for part in ["pump", "door"] {
      found = findings.get(Subject { batch: each.batch, part })
      figures = world.figures(each.batch, part)
      expect (found is none) == (figures is none)
      if (found, figures) is (some(finding), some(wanted)) { wanted.expect_same(finding, policy) }
    }
  }
}
