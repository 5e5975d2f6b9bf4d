// What the commands that only look at the ledger print.
import unicode
import ./cases { Case }
import ./cohort
import ./fleet { Failure, History }
import ./ledger { Ledger }
import ./policy { Policy, days_per_month }
import ./production { Production }
import ./report
import ./standing
import ./study { Comparison, Finding, Study, Subject }
import ./verdict { AgePair, Verdict }

pub data UnknownBatch {}

pub UnknownBatch is Shown {
  fn text(self) -> Text { "there's no batch with that name" }
}

fn heading(book: Ledger, history: History, part: Str) -> Text {
  title = "Batch {history.batch.name}, {part}\n"
  problem = book.problems.covering(part, history.batch.built) else return title
  "{title}  In problem {problem.name}\n"
}

fn status(case: Case) -> Text {
  if case.dismissal is some(dismissal) {
    "Dismissed on {dismissal.on}: {dismissal.reason}"
  } else {
    "Open since {case.opened}, and last reported on {case.reported.on}"
  }
}

fn finding_lines(history: History, part: Str, finding: Finding) -> Text {
  judged = finding.judged
  now = "  Now: {judged.verdict.label}\n"
  if judged.verdict.has_figures { now + report.evidence_lines(history, part, judged) } else { now }
}

// Lists cases in the order that they were opened. Only `with_all` has those that are dismissed or
// in a problem.
pub fn case_list(book: Ledger, with_all: Bool) -> Text {
  current = book.study()
  findings = current.findings(book.left_out())
  open = book.casebook.open_and_uncovered(book.problems.covered(book.production))
  var entries = List<Text>()
  for subject, case in book.casebook.cases {
    if not with_all and not open.has(subject) { continue }
    history = current.fleet.history(subject.batch) else panic("batches are never removed")

    // A corrected serial range or a new setting can leave a case with no failures.
    details = if findings.get(subject) is some(finding) {
      finding_lines(history, subject.part, finding)
    } else {
      "  Now: no young failures\n"
    }

    entries.push("{heading(book, history, subject.part)}  {status(case)}\n{details}")
  }

  if entries.is_empty() {
    return if with_all { "No cases\n" } else { "No open cases\n" }
  }

  entries.join("\n")
}

pub fn problem_list(book: Ledger) -> Text {
  if book.problems.all.is_empty() { return "No problems\n" }
  standings = standing.of_all(book.problems, book.study(), book.left_out())
  standings.map(each => report.problem_lines(each)).join("\n")
}

// An engineer can check a verdict by this. It covers only the ages that were compared.
fn month_table(ages: [AgePair], policy: Policy) -> Text {
  var rows: List<List<Text>> = [
    ["month", "machines", "failures", "predicted", "earlier machines", "earlier failures"],
  ]
  for at, days in ages.chunks(days_per_month).list() {
    compared = days.filter(age => age.is_comparable(policy))
    first = compared.first() else continue
    evidence = verdict.weigh(compared, policy)
    rows.push([
      "{at + 1}",
      first.own.machines.with_commas(),
      evidence.failures.with_commas(),
      "{evidence.expected}",
      first.earlier.machines.with_commas(),
      compared.sum(age => age.earlier.failures).with_commas(),
    ])
  }

  unicode.format_table(rows, List.filled(6, unicode.Align.right))
}

fn failure_table(production: Production, failures: [Failure], finding: Finding) -> Text {
  compared = Set.of(finding.failures.map(failure => failure.serial))
  var rows: List<List<Text>> = [["serial", "sold", "first failed", "age in days"]]
  for failure in failures.sorted_by(failure => (failure.serial.prefix[..], failure.serial.number)) {
    var row: List<Text> = [
      production.label(failure.serial),
      "{failure.sold}",
      "{failure.failed}",
      "{failure.age()}",
    ]
    if not compared.has(failure.serial) { row.push("not compared") }
    rows.push(row)
  }

  unicode.format_table(rows, [:left, :left, :left, :right])
}

// A batch that's in a problem is named only for that, even if it has an open case.
fn left_out_lines(book: Ledger, current: Study, history: History, part: Str) -> Text {
  covered = book.problems.covered(book.production)
  with_cases = current.earlier_in(book.casebook.open_and_uncovered(covered), history, part)
  in_problems = current.earlier_in(covered, history, part)
  var text = ""
  if not with_cases.is_empty() {
    text.add("  Left out, with open cases: {with_cases.join(", ")}\n")
  }

  if not in_problems.is_empty() {
    text.add("  Left out, in problems: {in_problems.join(", ")}\n")
  }

  text
}

// Shows how one part has fared in one batch, whether or not it has a case.
pub fn detail(book: Ledger, subject: Subject) -> Text {
  current = book.study()
  history = current.fleet.history(subject.batch) else fail UnknownBatch {}
  book.check_part(subject.part)

  var text = heading(book, history, subject.part)
  if book.casebook.cases.get(subject) is some(case) { text.add("  {status(case)}\n") }
  current.each_comparison(book.left_out(), comparison => {
    if comparison.history.batch.name != subject.batch { return }
    finding = comparison.finding(subject.part, book.policy)
    text.add(finding_lines(history, subject.part, finding))
    text.add(left_out_lines(book, current, history, subject.part))
    if not finding.judged.verdict.has_figures { return }
    text.add("\n{month_table(comparison.ages(subject.part), book.policy)}")
    failures = history.failures_of(subject.part)
    if not failures.is_empty() {
      text.add("\n{failure_table(book.production, failures, finding)}")
    }
  })

  text
}

fn batch_verdict(comparison: Comparison, policy: Policy) -> Text {
  claim if comparison.history.machines.size < policy.min_machines {
    result == Verdict.too_few_machines.label
  }

  // A batch is only called normal if every part that has failed young is.
  claim if result == Verdict.normal.label {
    every part: Text {
      if comparison.own.has_failed(part) {
        comparison.finding(part, policy).judged.verdict is :normal
      }
    }
  }

  reason = verdict.withheld(comparison.own.machines(), comparison.earlier.machines(), policy)
  if reason is some(withheld) { return withheld.label }
  var failing = List<Text>(), unjudged = List<Text>()
  for part in comparison.own.failed_parts() {
    match comparison.finding(part, policy).judged.verdict {
      :excess => failing.push(part)
      :too_few_machines | :no_baseline | :not_compared => unjudged.push(part)
      :normal => {}
    }
  }

  if not failing.is_empty() { return "{Verdict.excess.label}: {failing.join(", ")}" }
  if unjudged.is_empty() { Verdict.normal.label } else { "no verdict on {unjudged.join(", ")}" }
}

pub fn batch_list(book: Ledger) -> Text {
  current = book.study()
  var rows: List<List<Text>> = [
    ["batch", "built", "sold", "months in service", "failures", "verdict"],
  ]
  current.each_comparison(book.left_out(), comparison => {
    history = comparison.history
    rows.push([
      history.batch.name,
      "{history.batch.built}",
      history.machines_sold().with_commas(),
      cohort.months_in_service(history, current.as_of).with_commas(),
      history.failures.size.with_commas(),
      batch_verdict(comparison, book.policy),
    ])
  })

  unicode.format_table(rows, [:left, :left, :right, :right, :right])
}

pub fn unlinked_list(book: Ledger) -> Text {
  linked = book.study().fleet
  var rows: List<List<Text>> = [["serial", "record", "date", "why it isn't counted"]]
  for (sale, obstacle) in linked.unlinked_sales {
    rows.push([book.production.label(sale.serial), "sale", "{sale.sold}", obstacle.message])
  }

  for (visit, obstacle) in linked.unlinked_claims {
    record = "claim for {visit.part}"
    rows.push([book.production.label(visit.serial), record, "{visit.failed}", obstacle.message])
  }

  if rows.size == 1 { "Every sale and claim is linked\n" } else { unicode.format_table(rows, []) }
}

pub fn settings(policy: Policy) -> Text {
  rows: List<List<Text>> = [
    ["--young-months", "{policy.young_months}"],
    ["--min-machines", "{policy.min_machines}"],
    ["--min-failures", "{policy.min_failures}"],
    ["--min-ratio", "{policy.min_ratio}"],
    ["--odds", "{policy.odds}"],
  ]
  unicode.format_table(rows, [])
}
