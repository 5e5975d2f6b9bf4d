import ./cases { News }
import ./samples { claims_for, day, lot, problem, sale }

const pump = Subject { batch: "B", part: "pump" }

// B's pumps 5000 to 5004 have failed, and so has 5200, whose sale isn't registered.
fn bad_batch() -> Delivery {
  Delivery {
    lots: [lot("A", 0, 0, 4999), lot("B", 100, 5000, 5999)],
    sales: List.filled_by(5200, machine => sale(machine, if machine < 5000 { 0 } else { 100 })),
    claims: claims_for([5000, 5001, 5002, 5003, 5004, 5200], "pump", 110),
  }
}

fn Ledger.news(edit self, delivery: Delivery, on: Int) -> List<News> {
  @run(delivery, day(on)).notices.map(notice => notice.news)
}

fn with_dismissed_case() -> Ledger {
  var ledger = Ledger.new()
  expect ledger.news(bad_batch(), 120) == [:opened]
  ledger.dismiss(pump, "hard water", day(121))
  ledger
}

test "sending the same files again changes nothing" {
  var ledger = with_dismissed_case()
  before = copy ledger
  outcome = ledger.run(bad_batch(), day(120))
  expect outcome.tally == Tally { batches: 0, corrected: [], sales: 0, claims: 0, repeated: 5206 }
  expect ledger == before
}

test "nothing but an additional claim for the part reopens a dismissed case" {
  var ledger = with_dismissed_case()
  ledger.policy.odds = 2
  delivery = Delivery {
    lots: [lot("B", 99, 5000, 5500)],
    sales: [sale(5200, 100)],
    claims: claims_for([5000], "pump", 125)
      + claims_for([5001], "pump", 105)
      + claims_for([7], "pump", 125)
      + claims_for([5050], "door", 125),
  }

  outcome = ledger.run(delivery, day(130))
  expect outcome.tally.corrected == ["B"]
  expect outcome.findings[pump].judged.verdict is :excess
    and outcome.findings[pump].judged.evidence.failures == 6
  expect outcome.notices == []

  // This one is additional, though its dates are from before the dismissal.
  expect ledger.news(Delivery { claims: claims_for([5005], "pump", 101) }, 130) is [:reopened(_)]
}

test "an additional claim doesn't reopen a covered case until a correction uncovers its batch" {
  var ledger = with_dismissed_case()
  ledger.confirm(problem("seal", "pump", 100, none))
  expect ledger.news(Delivery { claims: claims_for([5005], "pump", 125) }, 130) == []
  expect ledger.news(Delivery { lots: [lot("B", 99, 5000, 5999)] }, 130) is [:reopened(_)]
}

// B's case was reported with 8 failures, and a correction has left it 5. So another isn't a
// worsening by the usual rule.
fn with_shrunken_case() -> Ledger {
  var ledger = Ledger.new(), first = bad_batch()
  first.sales.extend([5300, 5301, 5302].map(machine => sale(machine, 100)))
  first.claims.extend(claims_for([5300, 5301, 5302], "pump", 110))
  expect ledger.news(first, 120) == [:opened]
  expect ledger.news(Delivery { lots: [lot("B", 100, 5000, 5299)] }, 120) == []
  ledger
}

test "only a different age or minimum sample is a change, even if it's put back" {
  choices: List<(Policy, Bool)> = [
    (Policy {}, false),
    (Policy { min_failures: 2, min_ratio: 2, odds: 9 }, false),
    (Policy { young_months: 11 }, true),
    (Policy { min_machines: 199 }, true),
  ]
  (policy, is_change) = each(choices)
  var ledger = with_shrunken_case()
  ledger.set_policy(policy)
  ledger.set_policy(Policy {})
  expect ledger.news(Delivery { claims: claims_for([5005], "pump", 110) }, 120).size
    == Int(is_change)
}

test "after a change, a repeat visit or a claim that was waiting to be linked is no worsening" {
  var ledger = with_shrunken_case()
  ledger.set_policy(Policy { young_months: 11 })
  delivery = Delivery { sales: [sale(5200, 100)], claims: claims_for([5000, 7], "pump", 115) }
  expect ledger.news(delivery, 120) == []
}

test "a case that's changed while it's covered gets its notice once it's uncovered" {
  var ledger = with_shrunken_case()
  ledger.confirm(problem("seal", "pump", 100, none))
  ledger.set_policy(Policy { young_months: 11 })
  expect ledger.news(Delivery { claims: claims_for([5005], "pump", 110) }, 120) == []
  ledger.retract("seal")
  expect ledger.news(Delivery {}, 120) is [:worsened(_)]
}

test "a batch's case opens on the run that brings it to the minimum sample" {
  var ledger = Ledger.new(), first = bad_batch()
  first.sales.truncate(5199)
  expect ledger.news(first, 120) == []
  expect ledger.news(Delivery { sales: [sale(5199, 100)] }, 127) == [:opened]
}

test "a new date for a batch's later lot is reported as a correction" {
  var ledger = Ledger.new()
  first = lot("A", 0, 0, 9)
  _ = ledger.run(Delivery { lots: [first, lot("A", 5, 10, 19)], sales: [sale(10, 20)] }, day(30))
  outcome = ledger.run(Delivery { lots: [first, lot("A", 50, 10, 19)] }, day(30))
  expect outcome.study.fleet.histories[0].machines_sold() == 0
  expect outcome.tally.corrected == ["A"]
}

test "a batch isn't corrected by the same rows in another order" {
  var ledger = Ledger.new(), lots: List<Lot> = [lot("A", 0, 0, 9), lot("A", 5, 10, 19)]
  _ = ledger.run(Delivery { lots }, day(30))
  tally = ledger.run(Delivery { lots: lots.reversed() + [lot("B", 9, 20, 29)] }, day(30)).tally
  expect tally.batches == 1 and tally.corrected == []
}

test "if every claim takes 30 days, a fix that did nothing is unclear until its claims arrive" {
  var ledger = Ledger.new(), claims = List<Claim>()
  for (first, count, failed) in [(0, 5, 15), (2000, 120, 15), (4000, 120, 115)] {
    claims.extend(claims_for(List.filled_by(count, at => first + at), "pump", failed, delay: 30))
  }

  lots: List<Lot> = [lot("A", 0, 0, 1999), lot("B", 7, 2000, 3999), lot("C", 100, 4000, 5999)]
  sales = List.filled_by(6000, machine => sale(machine, if machine < 4000 { 10 } else { 110 }))
  _ = ledger.run(Delivery { lots, sales, claims: claims[..125] }, day(130))
  ledger.confirm(problem("seal", "pump", 7, 100))
  expect ledger.run(Delivery {}, day(130)).standings[0].fix?.progress == :unclear
  expect ledger.run(Delivery { claims }, day(145)).standings[0].fix?.progress == :still_failing
}

test "time can't go back" {
  var ledger = with_dismissed_case()
  expect ledger.run(Delivery {}, day(119)) fails BeforeLastRun { last_run: day(120) }
}

test "a ledger reads back as it was saved" {
  ledger = with_dismissed_case()
  expect bytes.try_decode<Ledger>(bytes.encode(ledger)) == ledger
}
