// Runs a ledger week after week beside the model, with dismissals, corrections, new settings,
// problems and merges.
import bytes
import random
import ./cases { News }
import ./intake { Claim }
import ./judgement { Judgement }
import ./ledger { Delivery, Ledger }
import ./model { Fault, Made, NewsKind, Repair, Sold, World }
import ./policy { Policy }
import ./recall
import ./report
import ./samples { day, lot, problem, sale, visit }
import ./standing { Fix, Progress, Standing }
import ./study { Finding, Subject }
import ./views

const batches = 4
const lot_size = 3

fn kind_of(news: News) -> NewsKind {
  match news {
    :opened => :opened
    :reopened(_) => :reopened
    :worsened(_) => :worsened
  }
}

// A batch has two lots, which lie apart. A correction may leave a lot's last machine out.
fn draw_lots(edit rng: random.Rng, batch: Int) -> List<Made> {
  List.filled_by(2, half => {
    first = (half * batches + batch) * lot_size
    last = first + lot_size - 1 - Int(rng.below(5) == 0)
    Made { batch: "{batch}", built: batch + rng.below(3), first, last }
  })
}

fn draw_policy(edit rng: random.Rng) -> Policy {
  Policy {
    young_months: 1 + rng.below(2),
    min_machines: 1 + rng.below(5),
    min_failures: 1 + rng.below(2),
    min_ratio: if rng.below(2) == 0 { 1.01 } else { 2 },
    odds: 1 + rng.below(3),
  }
}

// Makes up a week's files, and gives them to the model too. With so few machines, many rows are
// resales, repeat visits, repairs before the sale, or claims that can't be linked yet.
fn deliver(edit world: World, edit rng: random.Rng) -> Delivery {
  var delivery = Delivery {}
  for batch in 0..batches {
    if world.lots.any(each => each.batch == "{batch}") and rng.below(8) > 0 { continue }
    made = draw_lots(edit rng, batch)
    world.lots = world.lots.filter(each => each.batch != "{batch}") + made
    delivery.lots.extend(made.map(each => lot(each.batch, each.built, each.first, each.last)))
  }

  for _ in 0..8 {
    sold = Sold { machine: rng.below(batches * 2 * lot_size), day: rng.below(8) }
    world.sales.push(sold)
    delivery.sales.push(sale(sold.machine, sold.day))
  }

  for _ in 0..rng.below(12) {
    machine = rng.below(batches * 2 * lot_size)
    part = world.names[rng.below(world.names.size)]
    failed = rng.below(world.today + 1)
    received = failed + rng.below(world.today - failed + 1)
    world.repairs.push(Repair { machine, part, failed, received })
    delivery.claims.push(Claim { visit: visit(machine, part, failed), received: day(received) })
  }

  delivery
}

// Draws new settings, one week in four.
fn change_policy(edit world: World, edit book: Ledger, edit rng: random.Rng) {
  policy = if rng.below(4) == 0 { draw_policy(edit rng) } else { world.policy }
  world.set_policy(policy)
  book.set_policy(policy)
}

// Wherever a batch's serial ranges are printed, each has all of its machines whose part has failed.
fn expect_every_failure(world: World, subject: Subject, printed: Str) {
  for made in world.lots.filter(each => each.batch == subject.batch) {
    failed = world.failed_machines(made, subject.part)
    figure = if failed.is_empty() { "none" } else { "{failed.size}" }
    expect printed.contains(
      "DW{made.first.zero_pad(4)} to DW{made.last.zero_pad(4)}: {figure} failed"
    )
  }
}

// The opening block's last lines name the earlier batches that are left out, if there are any.
fn expect_left_out(world: World, subject: Subject, detail: Str) {
  var with_cases = List<Text>(), in_problems = List<Text>(), ending = ""
  for batch in world.batches().filter(each => world.built(each) < world.built(subject.batch)) {
    if world.problem_of(batch, subject.part) is not none {
      in_problems.push(batch)
    } else if world.is_open(Subject { batch, part: subject.part }) {
      with_cases.push(batch)
    }
  }

  if with_cases.size > 0 {
    ending.add("\n  Left out, with open cases: {with_cases.join(", ")}")
  }

  if in_problems.size > 0 {
    ending.add("\n  Left out, in problems: {in_problems.join(", ")}")
  }

  opening = detail.cut_text("\n\n").0.trim_end()
  expect opening.strip_suffix(ending) is some(rest) and not rest.contains("Left out")
  expect (opening.lines()[1].strip_prefix("  In problem ") else "")
    == (world.problem_of(subject.batch, subject.part)?.name else "")
}

fn expect_whole_detail(world: World, subject: Subject, detail: Str) {
  expect_every_failure(world, subject, detail)
  failed = world.lots
    .filter(made => made.batch == subject.batch)
    .flat_map(made => world.failed_machines(made, subject.part))
  listed = detail.lines().filter(line => line.starts_with("DW")).map(line => line[2..6].to_int())
  expect listed == failed.sorted().map(machine => some(machine))
}

// The report and `batches` call nothing normal that has no verdict, and the report names a small
// batch's bad parts.
fn expect_verdicts(world: World, findings: Map<Subject, Finding>, report_text: Str, listed: Str) {
  var wanted_lines = List<Text>()
  for at, batch in world.batches() {
    var failing = List<Text>(), unjudged = List<Text>()
    for part in world.names.sorted() {
      finding = findings.get(Subject { batch, part }) else continue
      if finding.judged.verdict is :excess { failing.push(part) }
      if finding.judged.verdict is not :excess | :normal { unjudged.push(part) }
      if finding.judged.verdict is :not_compared {
        count = finding.judged.evidence.not_compared
        wanted_lines.push("No verdict: batch {batch}, {part} ({count} not compared)")
      }

      figures = world.figures(batch, part) else panic("a part with a finding has failed young")
      (young, sold) = (figures.failed.size + figures.not_compared, figures.sold)
      if sold < world.policy.min_machines
          and young >= max(world.policy.min_failures, sold.ceil_div(20))
          and world.problem_of(batch, part) is none {
        wanted_lines.push("No verdict: batch {batch}, {part} ({young} failed in {sold} sold)")
      }
    }

    row = listed.lines()[at + 1]
    if not world.has_sample(batch) {
      expect row.contains("  no verdict: too few")
    } else if not failing.is_empty() {
      expect row.ends_with("  failing more often: {failing.join(", ")}")
    } else if not unjudged.is_empty() {
      expect row.ends_with("  no verdict on {unjudged.join(", ")}")
    } else {
      expect row.ends_with("  normal")
    }
  }

  expect report_text.lines().filter(line => line.starts_with("No verdict: batch ")).join("\n")
    == wanted_lines.join("\n")
}

// Confirms, replaces or retracts a problem, unless the model says that it has to be refused.
fn change_problems(edit world: World, edit book: Ledger, edit rng: random.Rng) {
  name = "p{rng.below(3)}"
  known = world.problems.find_where(each => each.name == name)
  if known is some(at) and rng.below(3) == 0 {
    _ = world.problems.remove(at)
    return book.retract(name)
  }

  from = rng.below(batches + 1)
  fixed = if rng.below(4) == 0 { none } else { some(from + rng.below(4)) }
  part = world.part_of(world.names[rng.below(world.names.size)])
  fault = Fault { name, part, from, fixed }
  is_taken = world.problems.any(other => {
    other.name != name and other.part == part and other.shares_day_with(fault)
  })

  before = copy book
  confirmed = problem(name, fault.part, from, fixed)
  if not fault.spans(from) or is_taken or not world.is_named(part) {
    expect book.confirm(confirmed) fails _
    expect book == before
  } else if known is some(at) {
    book.confirm(confirmed)
    world.problems[at] = fault
  } else {
    book.confirm(confirmed)
    world.problems.push(fault)
    var undone = copy book
    undone.retract(name)
    expect bytes.encode(undone) == bytes.encode(before)
  }
}

// What a merge has come up against.
type Clash = overlap | both_open | one_dismissed | both_dismissed | same_visit | earlier_merge

fn would_overlap(world: World, name: Str, part: Str) -> Bool {
  world.problems.any(moved => {
    moved.part == name
      and world.problems.any(own => own.part == part and own.shares_day_with(moved))
  })
}

fn clashes_between(before: World, after: World, name: Str, part: Str) -> List<Clash> {
  var clashes = List<Clash>()
  for subject, moved in before.cases {
    if subject.part != name { continue }
    own = before.cases.get(Subject { ..subject, part }) else continue
    dismissed = Int(own.rows_known is not none) + Int(moved.rows_known is not none)
    clashes.push([Clash.both_open, :one_dismissed, :both_dismissed][dismissed])
  }

  if before.merges.any(((_, into)) => into == name) { clashes.push(:earlier_merge) }
  if after.claim_count() < before.claim_count() { clashes.push(:same_visit) }
  clashes
}

// Merges two names, unless the model says that it has to be refused.
fn merge_names(edit world: World, edit book: Ledger, edit rng: random.Rng) -> List<Clash> {
  typed = List.filled_by(2, _ => copy world.names[rng.below(world.names.size)])
  (name, part) = (world.part_of(typed[0]), world.part_of(typed[1]))
  expect typed.map(each => book.aliases.part_of(each)) == [name, part]

  before = copy book
  is_pair = name != part and world.is_named(name) and world.is_named(part)
  if not is_pair or would_overlap(world, name, part) {
    expect book.merge(name, part) fails _
    expect bytes.encode(book) == bytes.encode(before)
    return if is_pair { [:overlap] } else { [] }
  }

  unmerged = copy world
  expect book.merge(name, part) == world.merge(name, part)
  clashes_between(unmerged, world, name, part)
}

fn expect_judgement(world: World, judged: Judgement, lots: [Made], baseline: [Made], part: Str) {
  figures = world.compare(lots, baseline, part, world.today)
  figures.expect_verdict(judged, world.policy)
  expect judged.all_failures == lots.sum(made => world.failed_machines(made, part).size)
}

fn expect_standing(world: World, fault: Fault, found: Standing) {
  covered = world.built_between(fault.from, fault.fixed)
  earlier = world.baseline(fault.from, fault.part)
  expect found.problem == problem(fault.name, fault.part, fault.from, fault.fixed)
  expect found.batches == Set.of(covered.map(made => made.batch)).size
  expect_judgement(world, found.now, covered, earlier, fault.part)

  expect (found.fix is none) == (fault.fixed is none)
  (some(fix), some(fixed)) = (found.fix, fault.fixed) else return
  later = world.problems.filter(other => other.part == fault.part and other.from >= fixed)
  since = world.built_between(fixed, later.map(other => other.from).min())
  expect_judgement(world, fix.since, since, earlier, fault.part)
  expect_judgement(world, fix.unfixed, covered, since, fault.part)
  world.compare(covered, since, fault.part, world.today - world.settling_days())
    .expect_verdict(fix.settled, world.policy)
  expect (fix.progress is :still_failing) == (fix.since.verdict is :excess)
  expect (fix.progress is :better)
    == (fix.since.verdict is not :excess
      and fix.unfixed.verdict is :excess
      and fix.settled.verdict is :excess)
}

fn expect_recall(world: World, fault: Fault, printed: Str) {
  covered = world.built_between(fault.from, fault.fixed)
  recalled = world.lots
    .filter(made => covered.has(made) or fault.spans(made.built))
    .sorted_by(made => (world.built(made.batch), made.batch[..], made.first))
  expect printed.lines()[1..].join("\n")
    == recalled
      .map(made => {
        machines = List.filled_by(made.last - made.first + 1, at => made.first + at)
        sold = machines.count(machine => world.start(machine) is not none)
        failed = world.failed_machines(made, fault.part).size
        range = "DW{made.first.zero_pad(4)},DW{made.last.zero_pad(4)}"
        "{made.batch},{day(made.built)},{range},{sold},{failed}"
      })
      .join("\n")
}

fn expect_problems(world: World, book: Ledger, standings: [Standing], report_text: Str) {
  expect standings.size == world.problems.size
  for at, fault in world.problems {
    expect_standing(world, fault, standings[at])
    expect_recall(world, fault, recall.list(book, fault.name))
  }

  if standings.size > 0 {
    expect report_text.contains("\n\n{views.problem_list(book)}\nTaken in")
  }

  open = world.open_cases().filter(subject => world.problem_of(subject.batch, subject.part) is none)
  expect report_text.contains(", {open.size} open in all\n")
  headings = views.case_list(book, false).lines().filter(line => line.starts_with("Batch "))
  expect headings.sorted().join("\n")
    == open.map(each => "Batch {each.batch}, {each.part}").sorted().join("\n")
}

// All that the engineers were told of cases and of fixes, and what their merges came up against.
// `after_changes` counts the worsenings that only a change gave.
data Heard {
  news: List<NewsKind> = [],
  after_changes: Int = 0,
  fixes: List<Fix> = [],
  clashes: List<Clash> = [],
}

fn follow_weeks(seed: u64, has_problems: Bool, has_merges: Bool = false) -> Heard {
  var rng = random.new(seed), book = Ledger.new(), heard = Heard {}
  var world = World { lots: [], today: 0, policy: draw_policy(edit rng) }
  if has_merges { world.names.push("drain") }
  for _ in 0..10 {
    world.today += 7
    change_policy(edit world, edit book, edit rng)
    if has_problems and world.today > 7 { change_problems(edit world, edit book, edit rng) }
    if has_merges and rng.below(10) < world.today / 14 {
      heard.clashes.extend(merge_names(edit world, edit book, edit rng))
    }

    outcome = book.run(deliver(edit world, edit rng), day(world.today))
    printed = report.of_run(outcome, book.casebook) + "\n" + views.case_list(book, true)
    expect book.records.claims.size == world.claim_count()
    for (merged, _) in world.merges {
      expect not (printed + views.batch_list(book) + views.unlinked_list(book)).contains(merged)
    }

    var again = copy book
    expect again.run(Delivery {}, day(world.today)).notices == []

    owed = world.review(outcome.findings)
    expect Set.of(outcome.findings.keys()) == Set.of(owed.figures.keys())
    for subject, figures in owed.figures {
      finding = outcome.findings[subject]
      figures.expect_same(finding, world.policy)
      detail = views.detail(book, subject)
      expect_left_out(world, subject, detail)
      if finding.judged.verdict is :not_compared | :normal | :excess {
        expect_whole_detail(world, subject, detail)
        for paragraph in printed.split_text("\n\n") {
          if paragraph.lower_ascii().contains("batch {subject.batch}, {subject.part}\n") {
            expect_every_failure(world, subject, paragraph)
          }
        }
      }
    }

    expect outcome.notices.size == owed.news.size
    expect Map.of(outcome.notices, notice => (notice.subject, kind_of(notice.news))) == owed.news
    heard.news.extend(owed.news.values())
    heard.after_changes += owed.after_changes
    expect_verdicts(world, outcome.findings, printed, views.batch_list(book))
    expect_problems(world, book, outcome.standings, printed)
    heard.fixes.extend(outcome.standings.filter_map(each => each.fix))
    expect Set.of(book.casebook.cases.keys()) == Set.of(world.cases.keys())
    expect book.casebook.cases.all(
      (subject, case) => (case.dismissal is none) == world.is_open(subject)
    )
    for subject in world.open_cases() {
      // Cases have to stay open for longer, if a merge is to find two in one batch.
      if rng.below(if has_merges { 6 } else { 3 }) == 0 {
        book.dismiss(subject, "a reason", day(world.today))
        world.dismiss(subject)
      }
    }

    book = bytes.try_decode<Ledger>(bytes.encode(book)) else panic("a saved ledger reads back")
  }

  heard
}

test "each week's findings and notices match the model's" (seed: u64) {
  _ = follow_weeks(seed, has_problems: false)
}

test "they still match as problems come and go, and so do the problems and recalls" (seed: u64) {
  _ = follow_weeks(seed, has_problems: true)
}

test "they still match as names are merged" (seed: u64, has_problems: Bool) {
  _ = follow_weeks(seed, has_problems, has_merges: true)
}

test "these weeks are busy enough to open, worsen and reopen cases" {
  var heard = List<NewsKind>()
  for seed in 0..40 {
    heard.extend(follow_weeks(u64(seed), has_problems: false).news)
  }

  for kind in NewsKind.all { expect heard.count(each => each == kind) >= 10 }
}

test "their changes are busy enough to worsen cases that the usual rule wouldn't" {
  counts = List.filled_by(
    100,
    seed => follow_weeks(u64(seed), has_problems: false, has_merges: true).after_changes,
  )
  expect counts.sum() >= 10
}

test "their problems are busy enough for fixes to get each answer, and for some to wait" {
  var heard = List<Fix>()
  for seed in 0..100 {
    heard.extend(follow_weeks(u64(seed), has_problems: true).fixes)
  }

  for kind in Progress.all { expect heard.count(fix => fix.progress == kind) >= 10 }
  expect heard.count(fix => fix.progress is :unclear and fix.unfixed.verdict is :excess) >= 10
}

test "their merges are busy enough to meet each kind of clash" {
  var heard = List<Clash>()
  for seed in 0..200 {
    heard.extend(follow_weeks(u64(seed), has_problems: seed % 2 == 0, has_merges: true).clashes)
  }

  for kind in Clash.all { expect heard.count(each => each == kind) >= 5 }
}
