// Checks what the program finds and prints after a run, against the model in model.tests.
import ./cases { News, Notice }
import ./judgement { Judgement }
import ./ledger { Delivery, Ledger, Outcome }
import ./model { Fault, Made, NewsKind, Owed, World }
import ./recall
import ./report
import ./samples { day, problem }
import ./standing { Standing }
import ./study { Finding, Subject }
import ./views

// `world` has followed the run that gave `outcome`, and `owed` is what it made of it.
pub fn expect_run(world: World, owed: Owed, book: Ledger, outcome: Outcome) {
  printed = report.of_run(outcome, book.casebook) + "\n" + views.case_list(book, true)
  expect_merged_names(world, book, printed)
  expect_findings(world, owed, outcome.findings)
  expect_cases(world, owed, book, outcome.notices)
  for subject, finding in outcome.findings { expect_shown(world, book, subject, finding, printed) }
  expect_verdicts(world, owed, outcome.findings, printed, views.batch_list(book))
  expect_problems(world, book, outcome.standings, printed)
}

// A visit is one claim under all of a part's names, and a name that's been merged is never printed.
fn expect_merged_names(world: World, book: Ledger, printed: Str) {
  expect book.records.claims.size == world.claim_count()
  for (merged, _) in world.merges {
    expect not "{printed}{views.batch_list(book)}{views.unlinked_list(book)}".contains(merged)
  }
}

fn expect_findings(world: World, owed: Owed, findings: Map<Subject, Finding>) {
  expect Set.of(findings.keys()) == Set.of(owed.figures.keys())
  for subject, figures in owed.figures { figures.expect_same(findings[subject], world.policy) }
}

fn kind_of(news: News) -> NewsKind {
  match news {
    :opened => :opened
    :reopened(_) => :reopened
    :worsened(_) => :worsened
  }
}

// The notices and the cases are the model's, and running again straight away gives no notice.
fn expect_cases(world: World, owed: Owed, book: Ledger, notices: [Notice]) {
  expect notices.size == owed.news.size
  expect Map.of(notices, notice => (notice.subject, kind_of(notice.news))) == owed.news
  expect Set.of(book.casebook.cases.keys()) == Set.of(world.cases.keys())
  for subject, case in book.casebook.cases {
    expect (case.dismissal is none) == world.is_open(subject)
  }

  var again = copy book
  expect again.run(Delivery {}, day(world.today)).notices == []
}

// Wherever a batch's serial ranges are printed, each has all of its machines whose part has failed.
fn expect_every_failure(world: World, subject: Subject, printed: Str) {
  for made in world.lots.filter(each => each.batch == subject.batch) {
    failed = world.failed_machines(made, subject.part)
    figure = if failed.is_empty() { "none" } else { "{failed.size}" }
    expect printed.contains(
      "DW{made.first.zero_pad(4)} to DW{made.last.zero_pad(4)}: {figure} failed"
    )
  }
}

// The opening block's last lines name the earlier batches that are left out, if there are any.
fn expect_left_out(world: World, subject: Subject, detail: Str) {
  var with_cases = List<Text>(), in_problems = List<Text>(), ending = ""
  for batch in world.batches().filter(each => world.built(each) < world.built(subject.batch)) {
    if world.problem_of(batch, subject.part) is not none {
      in_problems.push(batch)
    } else if world.is_open(Subject { batch, part: subject.part }) {
      with_cases.push(batch)
    }
  }

  if with_cases.size > 0 {
    ending.add("\n  Left out, with open cases: {with_cases.join(", ")}")
  }

  if in_problems.size > 0 {
    ending.add("\n  Left out, in problems: {in_problems.join(", ")}")
  }

  opening = detail.cut_text("\n\n").0.trim_end()
  expect opening.strip_suffix(ending) is some(rest) and not rest.contains("Left out")
  expect (opening.lines()[1].strip_prefix("  In problem ") else "")
    == (world.problem_of(subject.batch, subject.part)?.name else "")
}

fn expect_whole_detail(world: World, subject: Subject, detail: Str) {
  expect_every_failure(world, subject, detail)
  failed = world.lots
    .filter(made => made.batch == subject.batch)
    .flat_map(made => world.failed_machines(made, subject.part))
  listed = detail.lines().filter(line => line.starts_with("DW")).map(line => line[2..6].to_int())
  expect listed == failed.sorted().map(machine => some(machine))
}

// Checks `show`, and each paragraph of `printed` that's about this part of this batch.
fn expect_shown(world: World, book: Ledger, subject: Subject, finding: Finding, printed: Str) {
  detail = views.detail(book, subject)
  expect_left_out(world, subject, detail)
  if finding.judged.verdict is not :not_compared | :normal | :excess { return }
  expect_whole_detail(world, subject, detail)
  for paragraph in printed.split_text("\n\n") {
    if paragraph.lower_ascii().contains("batch {subject.batch}, {subject.part}\n") {
      expect_every_failure(world, subject, paragraph)
    }
  }
}

// The report and `batches` call nothing normal that has no verdict, and the report names a small
// batch's bad parts.
fn expect_verdicts(
  world: World,
  owed: Owed,
  findings: Map<Subject, Finding>,
  report_text: Str,
  listed: Str,
) {
  var wanted_lines = List<Text>()
  for at, batch in world.batches() {
    var failing = List<Text>(), unjudged = List<Text>()
    for part in world.names.sorted() {
      finding = findings.get(Subject { batch, part }) else continue
      if finding.judged.verdict is :excess { failing.push(part) }
      if finding.judged.verdict is not :excess | :normal { unjudged.push(part) }
      if finding.judged.verdict is :not_compared {
        count = finding.judged.evidence.not_compared
        wanted_lines.push("No verdict: batch {batch}, {part} ({count} not compared)")
      }

      figures = owed.figures[Subject { batch, part }]
      (young, sold) = (figures.failed.size + figures.not_compared, figures.sold)
      if sold < world.policy.min_machines
          and young >= max(world.policy.min_failures, sold.ceil_div(20))
          and world.problem_of(batch, part) is none {
        wanted_lines.push("No verdict: batch {batch}, {part} ({young} failed in {sold} sold)")
      }
    }

    row = listed.lines()[at + 1]
    if not world.has_sample(batch) {
      expect row.contains("  no verdict: too few")
    } else if not failing.is_empty() {
      expect row.ends_with("  failing more often: {failing.join(", ")}")
    } else if not unjudged.is_empty() {
      expect row.ends_with("  no verdict on {unjudged.join(", ")}")
    } else {
      expect row.ends_with("  normal")
    }
  }

  expect report_text.lines().filter(line => line.starts_with("No verdict: batch ")).join("\n")
    == wanted_lines.join("\n")
}

fn expect_judgement(world: World, judged: Judgement, lots: [Made], baseline: [Made], part: Str) {
  figures = world.compare(lots, baseline, part, world.today)
  figures.expect_verdict(judged, world.policy)
  expect judged.all_failures == lots.sum(made => world.failed_machines(made, part).size)
}

fn expect_standing(world: World, fault: Fault, found: Standing) {
  covered = world.built_between(fault.from, fault.fixed)
  earlier = world.baseline(fault.from, fault.part)
  expect found.problem == problem(fault.name, fault.part, fault.from, fault.fixed)
  expect found.batches == Set.of(covered.map(made => made.batch)).size
  expect_judgement(world, found.now, covered, earlier, fault.part)

  expect (found.fix is none) == (fault.fixed is none)
  (some(fix), some(fixed)) = (found.fix, fault.fixed) else return
  later = world.problems.filter(other => other.part == fault.part and other.from >= fixed)
  since = world.built_between(fixed, later.map(other => other.from).min())
  expect_judgement(world, fix.since, since, earlier, fault.part)
  expect_judgement(world, fix.unfixed, covered, since, fault.part)
  world.compare(covered, since, fault.part, world.today - world.settling_days())
    .expect_verdict(fix.settled, world.policy)
  expect (fix.progress is :still_failing) == (fix.since.verdict is :excess)
  expect (fix.progress is :better)
    == (fix.since.verdict is not :excess
      and fix.unfixed.verdict is :excess
      and fix.settled.verdict is :excess)
}

fn expect_recall(world: World, fault: Fault, printed: Str) {
  covered = world.built_between(fault.from, fault.fixed)
  recalled = world.lots
    .filter(made => covered.has(made) or fault.spans(made.built))
    .sorted_by(made => (world.built(made.batch), made.batch[..], made.first))
  expect printed.lines()[1..].join("\n")
    == recalled
      .map(made => {
        machines = List.filled_by(made.last - made.first + 1, at => made.first + at)
        sold = machines.count(machine => world.start(machine) is not none)
        failed = world.failed_machines(made, fault.part).size
        range = "DW{made.first.zero_pad(4)},DW{made.last.zero_pad(4)}"
        "{made.batch},{day(made.built)},{range},{sold},{failed}"
      })
      .join("\n")
}

fn expect_problems(world: World, book: Ledger, standings: [Standing], report_text: Str) {
  expect standings.size == world.problems.size
  for at, fault in world.problems {
    expect_standing(world, fault, standings[at])
    expect_recall(world, fault, recall.list(book, fault.name))
  }

  if standings.size > 0 {
    expect report_text.contains("\n\n{views.problem_list(book)}\nTaken in")
  }

  open = world.open_cases().filter(subject => world.problem_of(subject.batch, subject.part) is none)
  expect report_text.contains(", {open.size} open in all\n")
  headings = views.case_list(book, false).lines().filter(line => line.starts_with("Batch "))
  expect headings.sorted().join("\n")
    == open.map(each => "Batch {each.batch}, {each.part}").sorted().join("\n")
}
