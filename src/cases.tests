import ./judgement { Judgement }
import ./samples { day, pump_failure }
import ./verdict { Evidence, Verdict }

const pump = Subject { batch: "B", part: "pump" }

// The failures have the claim numbers 0, 1, 2 and so on.
fn finding_of(judged: Verdict, failures: Int, expected: Expected) -> Finding {
  evidence = Evidence { failures, not_compared: 0, expected, chance: 0.0 }
  Finding {
    judged: Judgement { verdict: judged, evidence, sold: 200, all_failures: failures },
    failures: List.filled_by(failures, number => pump_failure(0, 1, 2, claim_number: number)),
  }
}

fn Casebook.see(edit self, judged: Verdict, failures: Int, expected: Expected) -> List<News> {
  findings = Map.of_pairs([(pump, finding_of(judged, failures, expected))])
  @review(findings, Set(), day(9)).map(notice => notice.news)
}

fn with_open_case() -> Casebook {
  var book = Casebook.new()
  _ = book.see(:excess, 5, 1)
  book
}

fn dismissal_after(claims_known: Size) -> Dismissal {
  Dismissal { on: day(9), reason: "hard water", claims_known }
}

test "only an excess opens a case, and just once" {
  var book = Casebook.new()
  expect book.see(each(:too_few_machines, :no_baseline, :not_compared, :normal), 5, 1) == []
  expect book.cases.is_empty()
  expect book.see(:excess, 5, 1) == [:opened]
  expect book.see(:excess, 5, 1) == []
}

test "a case worsens when it gains a whole failure more than expected" {
  var book = with_open_case()
  expect book.see(:excess, 5, 0) == []
  expect book.see(:excess, 6, 1.01) == []
  expect book.see(:excess, 7, 2) == [:worsened(Reported { on: day(9), failures: 5, expected: 1 })]
  expect book.see(:excess, 7, 2) == []
}

test "after a change, one additional claim is a worsening, once the batch is failing more often" {
  var book = with_open_case()
  book.note_change(5)
  expect book.see(:excess, 5, 3) == []
  expect book.see(:normal, 6, 5) == []

  // The first change still counts, and after its notice only the usual rule applies.
  book.note_change(6)
  expect book.see(:excess, 6, 3) == [:worsened(Reported { on: day(9), failures: 5, expected: 1 })]
  expect book.see(:excess, 7, 4) == []
}

test "a case stays open when its batch comes to look normal" {
  var book = with_open_case()
  expect book.see(:normal, 9, 8) == []
  expect book.cases[pump].dismissal is none
}

test "a dismissed case isn't reopened by stronger evidence from claims that were known" {
  var book = with_open_case()
  book.dismiss(pump, dismissal_after(9))
  expect book.see(:excess, each(5, 9), each(1, 0)) == []
  expect book.cases[pump].dismissal == dismissal_after(9)
}

test "an additional claim reopens a case, if the batch is still failing more often" {
  var book = with_open_case()
  book.dismiss(pump, dismissal_after(5))
  expect book.see(:normal, 6, 5) == []
  expect book.see(:excess, 6, 1) == [:reopened(dismissal_after(5))]
  expect book.cases[pump].dismissal is none
}

test "only an open case can be dismissed" {
  var book = with_open_case()
  expect book.dismiss(Subject { batch: "B", part: "door" }, dismissal_after(5)) fails :no_such_case
  book.dismiss(pump, dismissal_after(5))
  expect book.dismiss(pump, dismissal_after(6)) fails :already_dismissed
}

// Each case is a batch, a part, the day that it opened, and the claims known at any dismissal.
fn casebook_of(cases: [(Str, Str, Int, Size?)]) -> Casebook {
  var book = Casebook.new()
  for (batch, part, opened, claims_known) in cases {
    book.cases[Subject { batch, part }] = Case {
      opened: day(opened),
      reported: Reported { on: day(opened + 1), failures: opened, expected: 1 },
      dismissal: claims_known.map(count => dismissal_after(count)),
    }
  }

  book
}

test "a merge moves a name's cases to the part, in their places and with their dates" {
  var book = casebook_of([
    ("A", "drain", 1, 5),
    ("A", "door", 2, none),
    ("B", "drain", 3, none),
    ("C", "pump", 4, none),
  ])
  book.merge("drain", "pump", 7)
  var wanted = casebook_of([
    ("A", "pump", 1, 5),
    ("A", "door", 2, none),
    ("B", "pump", 3, none),
    ("C", "pump", 4, none),
  ])
  for batch in ["B", "C"] {
    wanted.cases[Subject { batch, part: "pump" }].claims_at_change = 7
  }

  expect book.cases.entry_list() == wanted.cases.entry_list()
}

test "of two cases in one batch a merge keeps the part's, unless it would lose the last dismissal" {
  choices: List<(Size?, Size?, Bool)> = [
    (none, none, true),
    (none, 5, true),
    (5, none, false),
    (5, 6, true),
    (5, 5, true),
    (6, 5, false),
  ]
  (of_name, of_part, keeps_parts) = each(choices)
  var book =
    casebook_of([("B", "drain", 1, of_name), ("B", "door", 2, none), ("B", "pump", 3, of_part)])
  closed = book.merge("drain", "pump", 7)
  expect closed.has("B") == ((of_name is none) != (of_part is none))
  var wanted = if keeps_parts {
    casebook_of([("B", "door", 2, none), ("B", "pump", 3, of_part)])
  } else {
    casebook_of([("B", "pump", 1, of_name), ("B", "door", 2, none)])
  }

  if of_name is none and of_part is none { wanted.cases[pump].claims_at_change = 7 }
  expect book.cases.entry_list() == wanted.cases.entry_list()
}
