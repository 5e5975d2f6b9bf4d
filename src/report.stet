// What the engineers read after a run or a merge.
import ./cases { Casebook, News, Notice }
import ./cohort
import ./delays { Delays, settled_percent }
import ./fleet { Failure, Fleet, History }
import ./judgement { Judgement }
import ./ledger { Outcome, Tally }
import ./serial { Number, SerialRange }
import ./standing { Standing }
import ./study { Study, Subject }

// A batch with too few sold has a part named if one machine in this many has failed young.
const small_batch_one_in = 20

fn chance_text(chance: F64) -> Text {
  if chance < 1e-6 { return "less than once in a million times" }
  odds = (1.0 / chance).round().to_int() else panic("that's at most a million")
  if odds < 2 { "most of the time" } else { "about once in {odds.with_commas()} times" }
}

// The failures in one serial range, with their lowest and highest numbers.
data Span { count: Size, low: Number, high: Number }

spec fn is_inside(failure: Failure, range: SerialRange) -> Bool {
  failure.serial.prefix == range.prefix and range.first <= failure.serial.number <= range.last
}

fn span_of(range: SerialRange, failures: [Failure]) -> Span? {
  claim (result?.count else 0) == failures.count(failure => is_inside(failure, range))
  claim if result is some(span) {
    (every failure in failures {
      if is_inside(failure, range) { span.low <= failure.serial.number <= span.high }
    })
      and (any failure in failures {
        is_inside(failure, range) and failure.serial.number == span.low
      })
      and (any failure in failures {
        is_inside(failure, range) and failure.serial.number == span.high
      })
  }

  numbers =
    failures.filter(failure => range.has(failure.serial)).map(failure => failure.serial.number)
  Span { count: numbers.size, low: try numbers.min(), high: try numbers.max() }
}

// Every machine in the range is at risk, but the failures' span may point to one shift or delivery.
fn range_line(range: SerialRange, failures: [Failure]) -> Text {
  claim result.starts_with("  Serials {range}: ")
  claim if span_of(range, failures) is some(span) {
    result.contains(": {span.count.with_commas()} failed, ")
      and result.contains(range.label(span.low))
      and result.contains(range.label(span.high))
  }

  span = span_of(range, failures) else return "  Serials {range}: none failed\n"
  serials = if span.low == span.high {
    range.label(span.low)
  } else {
    "from {range.label(span.low)} to {range.label(span.high)}"
  }

  "  Serials {range}: {span.count.with_commas()} failed, {serials}\n"
}

fn figure_lines(judged: Judgement) -> Text {
  if not judged.verdict.has_figures { return "" }
  evidence = judged.evidence
  failures = evidence.failures.with_noun("first failure", "first failures")
  machines = judged.sold.with_noun("machine", "machines")
  var text = "  {failures} in {machines} sold, where earlier batches predict {evidence.expected}\n"
  text.add("  Luck alone gives that many {chance_text(evidence.chance)}\n")

  uncompared = judged.all_failures - evidence.failures
  if uncompared > 0 {
    ages = if uncompared == 1 { "an age that isn't" } else { "ages that aren't" }
    text.add("  {uncompared.with_commas()} more failed at {ages} compared\n")
  }

  text
}

// The figures and the serial ranges, as indented lines. The ranges have the failures at every age,
// compared or not, since one that looks clean may be left out of a recall.
pub fn evidence_lines(history: History, part: Str, judged: Judgement) -> Text {
  claim every range in history.batch.ranges {
    result.contains(range_line(range, history.failures.filter(failure => failure.part == part)))
  }

  all_failures = history.failures_of(part)
  var text = figure_lines(judged)
  for range in history.batch.ranges { text.add(range_line(range, all_failures)) }
  text
}

fn notice_heading(subject: Subject, news: News) -> Text {
  title = "batch {subject.batch}, {subject.part}"
  match news {
    :opened => "NEW: {title}\n"
    :reopened(dismissal) => "REOPENED: {title}\n  Dismissed on {dismissal.on}: {dismissal.reason}\n"
    :worsened(was) =>
      "WORSENING: {title}\n  On {was.on} it had {was.failures}, against {was.expected} predicted\n"
  }
}

pub fn problem_lines(standing: Standing) -> Text {
  problem = standing.problem
  batches = standing.batches.with_noun("batch", "batches")
  var text = "Problem {problem.name}: {problem.part}, in {batches} built from {problem.from}"
  if problem.fixed is some(fixed) { text.add(", fixed on {fixed}") }
  text.add("\n  Now: {standing.now.verdict.label}\n{figure_lines(standing.now)}")
  if standing.fix is some(fix) {
    text.add("  Since the fix: {fix.progress.label}\n{figure_lines(fix.since)}")
  }

  text
}

fn tally_lines(tally: Tally) -> Text {
  batches = tally.batches.with_noun("batch", "batches")
  sales = tally.sales.with_noun("sale", "sales")
  claims = tally.claims.with_noun("claim", "claims")
  var text = "Taken in: {batches}, {sales} and {claims}"
  if tally.repeated > 0 { text.add(" ({tally.repeated.with_commas()} already known)") }
  text.add("\n")
  if not tally.corrected.is_empty() {
    text.add("Build date or serial ranges replaced: {tally.corrected.join(", ")}\n")
  }

  text
}

fn service_line(current: Study) -> Text {
  histories = current.fleet.histories
  sold = histories.sum(history => history.machines_sold())
  months = histories.sum(history => cohort.months_in_service(history, current.as_of))
  machines = sold.with_noun("machine", "machines")
  "In service: {machines}, for {months.with_noun("month", "months")} in all\n"
}

fn delays_line(late: Delays) -> Text {
  (some(half), some(most)) = (late.days_until(50), late.days_until(settled_percent)) else return ""
  days = half.with_noun("day", "days")
  "Claims: half arrive within {days}, and {settled_percent}% within {most}\n"
}

fn small_batches_line(current: Study) -> Text {
  minimum = current.policy.min_machines
  small = current.fleet.histories.count(history => history.machines_sold() < minimum)
  if small == 0 { return "" }
  "No verdict: {small.with_noun("batch", "batches")} with fewer than {minimum} sold\n"
}

fn total_lines(outcome: Outcome) -> Text {
  tally_lines(outcome.tally)
    + service_line(outcome.study)
    + delays_line(outcome.study.delays)
    + small_batches_line(outcome.study)
}

fn young_failures(judged: Judgement) -> Int {
  judged.evidence.failures + judged.evidence.not_compared
}

// The part's failures can't be compared, or it's bad in a small batch and isn't in a problem.
spec fn is_owed_line(outcome: Outcome, subject: Subject, judged: Judgement) -> Bool {
  young = judged.evidence.failures + judged.evidence.not_compared
  judged.verdict is :not_compared
    or (judged.verdict is :too_few_machines
      and young >= outcome.study.policy.min_failures
      and young * 20 >= judged.sold
      and not outcome.covered.has(subject))
}

// Whether the part has no verdict, but has failed so often that someone should look at it.
fn needs_mention(outcome: Outcome, subject: Subject, judged: Judgement) -> Bool {
  claim result == is_owed_line(outcome, subject, judged)

  if judged.verdict is not :too_few_machines { return judged.verdict is :not_compared }
  young = young_failures(judged)
  young >= outcome.study.policy.min_failures
    and young * small_batch_one_in >= judged.sold
    and not outcome.covered.has(subject)
}

fn no_verdict_line(subject: Subject, judged: Judgement) -> Text {
  figures = if judged.verdict is :too_few_machines {
    "{young_failures(judged).with_commas()} failed in {judged.sold.with_commas()} sold"
  } else {
    "{judged.evidence.not_compared.with_commas()} not compared"
  }

  "No verdict: batch {subject.batch}, {subject.part} ({figures})\n"
}

fn no_verdict_lines(outcome: Outcome) -> Text {
  claim every subject, finding in outcome.findings {
    if is_owed_line(outcome, subject, finding.judged) {
      result.contains(no_verdict_line(subject, finding.judged))
    }
  }

  var text = ""
  for subject, finding in outcome.findings {
    if needs_mention(outcome, subject, finding.judged) {
      text.add(no_verdict_line(subject, finding.judged))
    }
  }

  text
}

fn unlinked_line(linked: Fleet) -> Text {
  if linked.unlinked_sales.is_empty() and linked.unlinked_claims.is_empty() { return "" }
  sales = linked.unlinked_sales.size.with_noun("sale", "sales")
  claims = linked.unlinked_claims.size.with_noun("claim", "claims")
  "Unlinked, and not counted: {sales} and {claims}\n"
}

fn notice_lines(outcome: Outcome, notice: Notice) -> Text {
  // A notice has its own finding, and its own batch's ranges.
  claim outcome.findings.get(notice.subject) is some(finding)
    and any history in outcome.study.fleet.histories {
      history.batch.name == notice.subject.batch
        and result.contains(evidence_lines(history, notice.subject.part, finding.judged))
    }

  history = outcome.study.fleet.history(notice.subject.batch) else panic("a finding has a batch")
  evidence = evidence_lines(history, notice.subject.part, outcome.findings[notice.subject].judged)
  "{notice_heading(notice.subject, notice.news)}{evidence}\n"
}

// The cases with the most failures beyond those predicted come first.
pub fn of_run(outcome: Outcome, casebook: Casebook) -> Text {
  claim every notice in outcome.notices { result.contains(notice_lines(outcome, notice)) }
  claim every standing in outcome.standings { result.contains(problem_lines(standing)) }
  claim every subject, finding in outcome.findings {
    if is_owed_line(outcome, subject, finding.judged) {
      result.contains(no_verdict_line(subject, finding.judged))
    }
  }

  notices = outcome.notices.sorted_by(notice => {
    evidence = outcome.findings[notice.subject].judged.evidence
    evidence.expected.units - evidence.failures * 100
  })

  opened = notices.count(notice => notice.news is :opened)
  reopened = notices.count(notice => notice.news is :reopened(_))
  worsened = notices.count(notice => notice.news is :worsened(_))
  open = casebook.open_and_uncovered(outcome.covered).size

  var text = "Warranty early warning, as of {outcome.study.as_of}\n"
  text.add("Cases: {opened} new, {reopened} reopened, {worsened} worsening, {open} open in all\n\n")
  for done, notice in notices {
    invariant every each in notices[..done] { text.contains(notice_lines(outcome, each)) }

    text.add(notice_lines(outcome, notice))
  }

  for done, standing in outcome.standings {
    invariant every each in notices { text.contains(notice_lines(outcome, each)) }
    invariant every each in outcome.standings[..done] { text.contains(problem_lines(each)) }

    text.add("{problem_lines(standing)}\n")
  }

  text + total_lines(outcome) + no_verdict_lines(outcome) + unlinked_line(outcome.study.fleet)
}

// `closed` has the batches in which an open case gave way to a dismissed one.
pub fn of_merge(name: Str, part: Str, closed: [Text]) -> Text {
  var text = "Merging {name} into {part}\n"
  for batch in closed { text.add("Now dismissed: batch {batch}, {part}\n") }
  text
}
