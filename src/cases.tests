import ./fleet { Failure }
import ./samples { day, machine }
import ./verdict { Evidence, Verdict }

const pump = Subject { batch: "B", part: "pump" }

// The failures have the claim numbers 0, 1, 2 and so on.
fn finding_of(judged: Verdict, failures: Int, expected: Expected) -> Finding {
  Finding {
    verdict: judged,
    evidence: Evidence { days_compared: 9, failures, not_compared: 0, expected, chance: 0.0 },
    failures: List.filled_by(failures, number => Failure {
      serial: machine(number),
      part: "pump",
      sold: day(0),
      failed: day(1),
      received: day(2),
      claim_number: number,
    }),
  }
}

fn Casebook.see(edit self, judged: Verdict, failures: Int, expected: Expected) -> List<Change> {
  findings = Map.of_pairs([(pump, finding_of(judged, failures, expected))])
  @review(findings, Set(), day(9)).map(notice => notice.change)
}

fn with_open_case() -> Casebook {
  var book = Casebook.new()
  _ = book.see(:excess, 5, 1)
  book
}

fn dismissal_after(claims_known: Size) -> Dismissal {
  Dismissal { on: day(9), reason: "hard water", claims_known }
}

test "only an excess opens a case, and just once" {
  var book = Casebook.new()
  expect book.see(each(:too_few_machines, :no_baseline, :not_compared, :normal), 5, 1) == []
  expect book.cases.is_empty()
  expect book.see(:excess, 5, 1) == [:opened]
  expect book.see(:excess, 5, 1) == []
}

test "a case worsens when it gains a whole failure more than expected" {
  var book = with_open_case()
  expect book.see(:excess, 5, 0) == []
  expect book.see(:excess, 6, 1.01) == []
  expect book.see(:excess, 7, 2) == [:worsened(Reported { on: day(9), failures: 5, expected: 1 })]
  expect book.see(:excess, 7, 2) == []
}

test "a case stays open when its batch comes to look normal" {
  var book = with_open_case()
  expect book.see(:normal, 9, 8) == []
  expect book.cases[pump].dismissal is none
}

test "a dismissed case isn't reopened by stronger evidence from claims that were known" {
  var book = with_open_case()
  book.dismiss(pump, dismissal_after(9))
  expect book.see(:excess, each(5, 9), each(1, 0)) == []
  expect book.cases[pump].dismissal == dismissal_after(9)
}

test "an additional claim reopens a case, if the batch is still failing more often" {
  var book = with_open_case()
  book.dismiss(pump, dismissal_after(5))
  expect book.see(:normal, 6, 5) == []
  expect book.see(:excess, 6, 1) == [:reopened(dismissal_after(5))]
  expect book.cases[pump].dismissal is none
}

test "only an open case can be dismissed" {
  var book = with_open_case()
  expect book.dismiss(Subject { batch: "B", part: "door" }, dismissal_after(5)) fails :no_such_case
  book.dismiss(pump, dismissal_after(5))
  expect book.dismiss(pump, dismissal_after(6)) fails :already_dismissed
}
