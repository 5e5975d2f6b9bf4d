// What the engineers read after each run.
import ./cases { Casebook, Change }
import ./cohort
import ./fleet { Failure, History }
import ./ledger { Outcome, Tally }
import ./serial { SerialRange }
import ./study { Finding, Study, Subject }

fn chance_text(chance: F64) -> Text {
  if chance < 1e-6 { return "less than once in a million times" }
  odds = (1.0 / chance).round().to_int() else panic("that's at most a million")
  if odds < 2 { "most of the time" } else { "about once in {odds.with_commas()} times" }
}

// Every machine in the range is at risk, but the failures' span may point to one shift or delivery.
fn range_line(range: SerialRange, failures: [Failure]) -> Text {
  numbers =
    failures.filter(failure => range.has(failure.serial)).map(failure => failure.serial.number)
  (some(low), some(high)) =
    (numbers.min(), numbers.max()) else return "Serials {range}: none failed"
  span = if low == high {
    range.label(low)
  } else {
    "from {range.label(low)} to {range.label(high)}"
  }

  "Serials {range}: {numbers.size.with_commas()} failed, {span}"
}

// The figures and the serial ranges, as indented lines.
pub fn evidence_lines(history: History, finding: Finding) -> Text {
  evidence = finding.evidence
  failures = evidence.failures.with_noun("first failure", "first failures")
  machines = history.machines_sold().with_noun("machine", "machines")
  var text = "  {failures} in {machines} sold, where earlier batches predict {evidence.expected}\n"
  text.add("  Luck alone gives that many {chance_text(evidence.chance)}\n")
  for range in history.batch.ranges { text.add("  {range_line(range, finding.failures)}\n") }
  text
}

fn notice_heading(subject: Subject, change: Change) -> Text {
  title = "batch {subject.batch}, {subject.part}"
  match change {
    :opened => "NEW: {title}\n"
    :reopened(dismissal) => "REOPENED: {title}\n  Dismissed on {dismissal.on}: {dismissal.reason}\n"
    :worsened(was) =>
      "WORSENING: {title}\n  On {was.on} it had {was.failures}, against {was.expected} predicted\n"
  }
}

fn tally_lines(tally: Tally) -> Text {
  batches = tally.batches.with_noun("batch", "batches")
  sales = tally.sales.with_noun("sale", "sales")
  claims = tally.claims.with_noun("claim", "claims")
  var text = "Taken in: {batches}, {sales} and {claims}"
  if tally.repeated > 0 { text.add(" ({tally.repeated.with_commas()} already known)") }
  text.add("\n")
  if not tally.corrected.is_empty() {
    text.add("Build date or serial ranges replaced: {tally.corrected.join(", ")}\n")
  }

  text
}

fn fleet_lines(current: Study) -> Text {
  histories = current.fleet.histories
  machines = histories.sum(history => history.machines_sold())
  months = histories.sum(history => cohort.months_in_service(history, current.as_of))
  var text = "In service: {machines.with_noun("machine", "machines")}, "
  text.add("for {months.with_noun("month", "months")} in all\n")

  if (current.delays.days_until(50), current.delays.days_until(90)) is (some(half), some(most)) {
    text.add("Claims: half arrive within {half.with_noun("day", "days")}, and 90% within {most}\n")
  }

  minimum = current.policy.min_machines
  small = histories.count(history => history.machines_sold() < minimum)
  if small > 0 {
    text.add("No verdict: {small.with_noun("batch", "batches")} with fewer than {minimum} sold\n")
  }

  sales = current.fleet.unlinked_sales.size
  claims = current.fleet.unlinked_claims.size
  if sales + claims > 0 {
    text.add("Unlinked, and not counted: {sales.with_noun("sale", "sales")} and ")
    text.add("{claims.with_noun("claim", "claims")}\n")
  }

  text
}

// The cases with the most failures beyond those predicted come first.
pub fn of_run(outcome: Outcome, casebook: Casebook) -> Text {
  notices = outcome.notices.sorted_by(notice => {
    evidence = outcome.findings[notice.subject].evidence
    evidence.expected.units - evidence.failures * 100
  })

  opened = notices.count(notice => notice.change is :opened)
  reopened = notices.count(notice => notice.change is :reopened(_))
  worsened = notices.count(notice => notice.change is :worsened(_))
  open = casebook.cases.count((_, case) => case.dismissal is none)

  var text = "Warranty early warning, as of {outcome.study.as_of}\n"
  text.add("Cases: {opened} new, {reopened} reopened, {worsened} worsening, {open} open in all\n\n")
  for notice in notices {
    history = outcome.study.fleet.history(notice.subject.batch) else panic("a finding has a batch")
    text.add(notice_heading(notice.subject, notice.change))
    text.add("{evidence_lines(history, outcome.findings[notice.subject])}\n")
  }

  text + tally_lines(outcome.tally) + fleet_lines(outcome.study)
}
