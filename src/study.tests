import ./production { Lot, Production }
import ./records { Records }
import ./samples { day, lot, sale, visit }

// Days are numbers here, as in `samples.day`.
data Sold { machine: Int, day: Int }
data Repair { machine: Int, part: Text, failed: Int, received: Int }

fn study_of(lots: [Lot], sales: [Sold], repairs: [Repair], as_of: Int, policy: Policy) -> Study {
  var production = Production.new(), records = Records.new()
  production.update(lots) catch _ { panic("these lots don't overlap") }
  for sold in sales { records.add_sale(sale(sold.machine, sold.day)) }
  for repair in repairs {
    records.add_claim(visit(repair.machine, repair.part, repair.failed), day(repair.received))
  }

  Study.new(fleet.link(production, records), day(as_of), policy)
}

// Batch A's 1,000 machines were sold on day 0, and B's on `sold`. Each list gives a batch's pump
// failures, as their age and their claim's delay. Returns the finding for B on day 400.
fn second_batch(sold: Int, in_a: [(Int, Int)], in_b: [(Int, Int)]) -> Finding {
  sales =
    List.filled_by(2000, machine => Sold { machine, day: if machine < 1000 { 0 } else { sold } })
  var repairs = List<Repair>()
  for machine, (age, delay) in in_a {
    repairs.push(Repair { machine, part: "pump", failed: age, received: age + delay })
  }

  for at, (age, delay) in in_b {
    failed = sold + age
    repairs.push(Repair { machine: 1000 + at, part: "pump", failed, received: failed + delay })
  }

  lots = [lot("A", 0, 0, 999), lot("B", 1, 1000, 1999)]
  study_of(lots, sales, repairs, 400, Policy {}).findings()[Subject { batch: "B", part: "pump" }]
}

test "a young batch isn't excused by failures that the older one had later in life" {
  found =
    second_batch(370, List.filled(2, (9, 0)) + List.filled(300, (200, 0)), List.filled(30, (9, 0)))
  expect (found.verdict, found.evidence.expected) == (:excess, 2)
}

test "a new batch isn't blamed for failures at installation that the older one had too" {
  found = second_batch(399, List.filled(50, (0, 0)), List.filled(50, (0, 0)))
  expect (found.verdict, found.evidence.expected) == (:normal, 50)
}

test "as many claims so soon is an excess, if most claims are slow" {
  prompt = List.filled(40, (5, 0))
  expect second_batch(390, prompt, prompt).verdict == :normal

  found = second_batch(390, List.filled(9, (5, 0)) + List.filled(30, (5, 20)), prompt)
  expect (found.verdict, found.evidence.expected) == (:excess, 9.75)
}

// A small world for the model. Its 12 machines are in batches of 3, and the middle two batches
// were built on the same day.
const today = 45
const built = [0, 4, 4, 8]
type Machine = Int where 0 <= it <= 12  // The last is in no batch.
type Day = Int where 0 <= it <= today
type Part = pump | door

data World { sales: List<Sold>, repairs: List<Repair> }

fn World.start(self, machine: Int) -> Int? {
  earliest = try built.get(machine / 3)
  @sales
    .filter(sold => sold.machine == machine and sold.day >= earliest)
    .map(sold => sold.day)
    .min()
}

fn World.failure_age(self, machine: Int, part: Str) -> Int? {
  start = try @start(machine)
  @repairs
    .filter(repair => repair.machine == machine and repair.part == part and repair.failed >= start)
    .map(repair => repair.failed - start)
    .min()
}

// Returns the machines, exposure and failures at one age, going machine by machine.
fn World.at_age(self, machines: [Int], part: Str, age: Int, late: Delays) -> (Int, Int, Int) {
  var reached = 0, exposure = 0, failures = 0
  for machine in machines {
    start = @start(machine) else continue
    if start + age > today { continue }
    reached += 1
    failed = @failure_age(machine, part)
    if failed == age { failures += 1 }
    if failed is some(when) and when < age { continue }
    exposure += late.share(today - start - age)
  }

  (reached, exposure, failures)
}

// The shares of late claims come from the code, and have their own tests.
test "findings match a model that follows each machine day by day" (
  sale_days: [Day; 13],
  unsold: List<Machine>,
  resales: List<(Machine, Day)>,
  claims: List<(Machine, Part, Day, Day)>,
) {
  var world = World { sales: [], repairs: [] }
  for machine, sold in sale_days {
    if not unsold.first_items(3).has(machine) { world.sales.push(Sold { machine, day: sold }) }
  }

  for (machine, sold) in resales { world.sales.push(Sold { machine, day: sold }) }
  for (machine, part, a, b) in claims {
    world.repairs.push(Repair { machine, part: part.name, failed: min(a, b), received: max(a, b) })
  }

  lots = List.filled_by(4, at => lot("{at}", built[at], at * 3, at * 3 + 2))
  policy = Policy { young_months: 1, min_machines: 2 }
  study = study_of(lots, world.sales, world.repairs, today, policy)
  findings = study.findings()
  machines = List.filled_by(12, machine => machine)
  for batch in 0..4 {
    own = machines.filter(machine => machine / 3 == batch)
    earlier = machines.filter(machine => built[machine / 3] < built[batch])
    for part in ["pump", "door"] {
      found = findings.get(Subject { batch: "{batch}", part })
      expect (found is not none)
        == own.any(machine => world.failure_age(machine, part) is some(age) and age < 30)
      finding = found else continue

      var failures = 0, expected = 0.0
      for age in 0..30 {
        (_, exposure, failed) = world.at_age(own, part, age, study.delays)
        (reached, old_exposure, old_failed) = world.at_age(earlier, part, age, study.delays)
        if reached < 2 or old_exposure == 0 { continue }
        failures += failed
        expected += F64(old_failed) / F64(old_exposure) * F64(exposure)
      }

      expect finding.evidence.failures == failures and finding.failures.size == failures
      expect (F64(finding.evidence.expected.units) - expected * 100.0).abs() < 0.501
      is_small = own.count(machine => world.start(machine) is not none) < 2
      has_past = earlier.count(machine => world.start(machine) is not none) >= 2
      expect (finding.verdict is :too_few_machines) == is_small
      expect (finding.verdict is :no_baseline) == (not is_small and not has_past)
    }
  }
}
