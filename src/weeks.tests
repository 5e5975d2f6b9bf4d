// Draws weeks of runs, dismissals, corrections, new settings, problems and merges. Each goes to a
// ledger and to the model in model.tests, and answers.tests compares the two.
import bytes
import random
import ./answers
import ./intake { Claim }
import ./ledger { Delivery, Ledger }
import ./model { Fault, Made, NewsKind, Repair, Sold, World }
import ./policy { Policy }
import ./samples { day, lot, problem, sale, visit }
import ./standing { Fix, Progress }
import ./study { Subject }

const batches = 4
const lot_size = 3

// A batch has two lots, which lie apart. A correction may leave a lot's last machine out.
fn draw_lots(edit rng: random.Rng, batch: Int) -> List<Made> {
  List.filled_by(2, half => {
    first = (half * batches + batch) * lot_size
    last = first + lot_size - 1 - Int(rng.below(5) == 0)
    Made { batch: "{batch}", built: batch + rng.below(3), first, last }
  })
}

fn draw_policy(edit rng: random.Rng) -> Policy {
  Policy {
    young_months: 1 + rng.below(2),
    min_machines: 1 + rng.below(5),
    min_failures: 1 + rng.below(2),
    min_ratio: if rng.below(2) == 0 { 1.01 } else { 2 },
    odds: 1 + rng.below(3),
  }
}

// Makes up a week's files, and gives them to the model too. With so few machines, many rows are
// resales, repeat visits, repairs before the sale, or claims that can't be linked yet.
fn deliver(edit world: World, edit rng: random.Rng) -> Delivery {
  var delivery = Delivery {}
  for batch in 0..batches {
    if world.lots.any(each => each.batch == "{batch}") and rng.below(8) > 0 { continue }
    made = draw_lots(edit rng, batch)
    world.lots = world.lots.filter(each => each.batch != "{batch}") + made
    delivery.lots.extend(made.map(each => lot(each.batch, each.built, each.first, each.last)))
  }

  for _ in 0..8 {
    sold = Sold { machine: rng.below(batches * 2 * lot_size), day: rng.below(8) }
    world.sales.push(sold)
    delivery.sales.push(sale(sold.machine, sold.day))
  }

  for _ in 0..rng.below(12) {
    machine = rng.below(batches * 2 * lot_size)
    part = world.names[rng.below(world.names.size)]
    failed = rng.below(world.today + 1)
    received = failed + rng.below(world.today - failed + 1)
    world.repairs.push(Repair { machine, part, failed, received })
    delivery.claims.push(Claim { visit: visit(machine, part, failed), received: day(received) })
  }

  delivery
}

// Draws new settings, one week in four.
fn change_policy(edit world: World, edit book: Ledger, edit rng: random.Rng) {
  policy = if rng.below(4) == 0 { draw_policy(edit rng) } else { world.policy }
  world.set_policy(policy)
  book.set_policy(policy)
}

// Confirms, replaces or retracts a problem, unless the model says that it has to be refused.
fn change_problems(edit world: World, edit book: Ledger, edit rng: random.Rng) {
  name = "p{rng.below(3)}"
  known = world.problems.find_where(each => each.name == name)
  if known is some(at) and rng.below(3) == 0 {
    _ = world.problems.remove(at)
    return book.retract(name)
  }

  from = rng.below(batches + 1)
  fixed = if rng.below(4) == 0 { none } else { some(from + rng.below(4)) }
  part = world.part_of(world.names[rng.below(world.names.size)])
  fault = Fault { name, part, from, fixed }
  is_taken = world.problems.any(other => {
    other.name != name and other.part == part and other.shares_day_with(fault)
  })

  before = copy book
  confirmed = problem(name, fault.part, from, fixed)
  if not fault.spans(from) or is_taken or not world.is_named(part) {
    expect book.confirm(confirmed) fails _
    expect book == before
  } else if known is some(at) {
    book.confirm(confirmed)
    world.problems[at] = fault
  } else {
    book.confirm(confirmed)
    world.problems.push(fault)
    var undone = copy book
    undone.retract(name)
    expect bytes.encode(undone) == bytes.encode(before)
  }
}

// What a merge has come up against.
type Clash = overlap | both_open | one_dismissed | both_dismissed | same_visit | earlier_merge

fn would_overlap(world: World, name: Str, part: Str) -> Bool {
  world.problems.any(moved => {
    moved.part == name
      and world.problems.any(own => own.part == part and own.shares_day_with(moved))
  })
}

fn clashes_between(before: World, after: World, name: Str, part: Str) -> List<Clash> {
  var clashes = List<Clash>()
  for subject, moved in before.cases {
    if subject.part != name { continue }
    own = before.cases.get(Subject { ..subject, part }) else continue
    dismissed = Int(own.rows_known is not none) + Int(moved.rows_known is not none)
    clashes.push([Clash.both_open, :one_dismissed, :both_dismissed][dismissed])
  }

  if before.merges.any(((_, into)) => into == name) { clashes.push(:earlier_merge) }
  if after.claim_count() < before.claim_count() { clashes.push(:same_visit) }
  clashes
}

// Merges two names, unless the model says that it has to be refused.
fn merge_names(edit world: World, edit book: Ledger, edit rng: random.Rng) -> List<Clash> {
  typed = List.filled_by(2, _ => copy world.names[rng.below(world.names.size)])
  (name, part) = (world.part_of(typed[0]), world.part_of(typed[1]))
  expect typed.map(each => book.aliases.part_of(each)) == [name, part]

  before = copy book
  is_pair = name != part and world.is_named(name) and world.is_named(part)
  if not is_pair or would_overlap(world, name, part) {
    expect book.merge(name, part) fails _
    expect bytes.encode(book) == bytes.encode(before)
    return if is_pair { [:overlap] } else { [] }
  }

  unmerged = copy world
  expect book.merge(name, part) == world.merge(name, part)
  clashes_between(unmerged, world, name, part)
}

// All that the engineers were told of cases and of fixes, and what their merges came up against.
// `after_changes` counts the worsenings that only a change gave.
data Heard {
  news: List<NewsKind> = [],
  after_changes: Int = 0,
  fixes: List<Fix> = [],
  clashes: List<Clash> = [],
}

// Makes a week's run, and checks all of its answers.
fn run_week(edit world: World, edit book: Ledger, edit rng: random.Rng, edit heard: Heard) {
  outcome = book.run(deliver(edit world, edit rng), day(world.today))
  owed = world.review(outcome.findings)
  answers.expect_run(world, owed, book, outcome)
  heard.news.extend(owed.news.values())
  heard.after_changes += owed.after_changes
  heard.fixes.extend(outcome.standings.filter_map(each => each.fix))
}

fn dismiss_cases(edit world: World, edit book: Ledger, edit rng: random.Rng, one_in: Int) {
  for subject in world.open_cases() {
    if rng.below(one_in) > 0 { continue }
    book.dismiss(subject, "a reason", day(world.today))
    world.dismiss(subject)
  }
}

fn follow_weeks(seed: u64, has_problems: Bool, has_merges: Bool = false) -> Heard {
  var rng = random.new(seed), book = Ledger.new(), heard = Heard {}
  var world = World { lots: [], today: 0, policy: draw_policy(edit rng) }
  if has_merges { world.names.push("drain") }

  // Cases have to stay open for longer, if a merge is to find two in one batch.
  dismissed_one_in = if has_merges { 6 } else { 3 }
  for _ in 0..10 {
    world.today += 7
    change_policy(edit world, edit book, edit rng)
    if has_problems and world.today > 7 { change_problems(edit world, edit book, edit rng) }
    if has_merges and rng.below(10) < world.today / 14 {
      heard.clashes.extend(merge_names(edit world, edit book, edit rng))
    }

    run_week(edit world, edit book, edit rng, edit heard)
    dismiss_cases(edit world, edit book, edit rng, dismissed_one_in)
    book = bytes.try_decode<Ledger>(bytes.encode(book)) else panic("a saved ledger reads back")
  }

  heard
}

test "each week's findings and notices match the model's" (seed: u64) {
  _ = follow_weeks(seed, has_problems: false)
}

test "they still match as problems come and go, and so do the problems and recalls" (seed: u64) {
  _ = follow_weeks(seed, has_problems: true)
}

test "they still match as names are merged" (seed: u64, has_problems: Bool) {
  _ = follow_weeks(seed, has_problems, has_merges: true)
}

test "these weeks are busy enough to open, worsen and reopen cases" {
  var heard = List<NewsKind>()
  for seed in 0..40 {
    heard.extend(follow_weeks(u64(seed), has_problems: false).news)
  }

  for kind in NewsKind.all { expect heard.count(each => each == kind) >= 10 }
}

test "their changes are busy enough to worsen cases that the usual rule wouldn't" {
  counts = List.filled_by(
    100,
    seed => follow_weeks(u64(seed), has_problems: false, has_merges: true).after_changes,
  )
  expect counts.sum() >= 10
}

test "their problems are busy enough for fixes to get each answer, and for some to wait" {
  var heard = List<Fix>()
  for seed in 0..100 {
    heard.extend(follow_weeks(u64(seed), has_problems: true).fixes)
  }

  for kind in Progress.all { expect heard.count(fix => fix.progress == kind) >= 10 }
  expect heard.count(fix => fix.progress is :unclear and fix.unfixed.verdict is :excess) >= 10
}

test "their merges are busy enough to meet each kind of clash" {
  var heard = List<Clash>()
  for seed in 0..200 {
    heard.extend(follow_weeks(u64(seed), has_problems: seed % 2 == 0, has_merges: true).clashes)
  }

  for kind in Clash.all { expect heard.count(each => each == kind) >= 5 }
}
