// A slow, plain model of the rules, which follows each machine day by day. It works from the rows
// as they were sent, and calls none of the code that it checks. Days are numbers, as in
// `samples.day`.
import ./judgement { Judgement }
import ./policy { Policy }
import ./study { Finding, Subject }
import ./verdict { Verdict }

pub data Made { batch: Text, built: Int, first: Int, last: Int }
pub data Sold { machine: Int, day: Int }
pub data Repair { machine: Int, part: Text, failed: Int, received: Int }
pub data Fault { name: Text, part: Text, from: Int, fixed: Int? }

// `rows_known` is how many rows of claims had been sent when the case was dismissed. `changes` has
// the same for each change since it was last reported.
pub data ModelCase {
  failures: Int,
  hundredths: Int,
  rows_known: Int? = none,
  changes: List<Int> = [],
}

pub type NewsKind = opened | reopened | worsened

// `names` are those that dealers use for parts. A repair keeps the one that it was sent with, and
// `merges` has each name and the part that it was merged into, in order.
pub data World {
  names: List<Text> = ["pump", "door"],
  merges: List<(Text, Text)> = [],
  lots: List<Made>,
  sales: List<Sold> = [],
  repairs: List<Repair> = [],
  cases: Map<Subject, ModelCase> = Map(),
  problems: List<Fault> = [],
  today: Int,
  policy: Policy,
}

// A sold machine, with the age at which one of its parts first failed.
data Life { machine: Int, start: Int, failure_age: Int? }

// `failed` has the machines whose failures were compared, and `not_compared` counts the other young
// failures.
pub data Figures {
  sold: Int,
  earlier_sold: Int,
  failed: List<Int>,
  not_compared: Int,
  expected: F64,
  chance: F64,
}

// Whether a machine that was built on this day has the fault.
pub fn Fault.spans(self, day: Int) -> Bool {
  @from <= day and not (@fixed is some(fixed) and day >= fixed)
}

// Two faults that share any day share one by the time that both have begun.
pub fn Fault.shares_day_with(self, other: Fault) -> Bool {
  any day in 0..=max(@from, other.from) { @spans(day) and other.spans(day) }
}

pub fn World.part_of(self, name: Str) -> Text {
  var part: Text = name
  for (merged, into) in @merges {
    if part == merged { part = into }
  }

  part
}

pub fn World.is_named(self, part: Str) -> Bool { @repairs.any(each => @part_of(each.part) == part) }

// Rows for the same visit are one claim, whichever of the part's names they have.
pub fn World.claim_count(self) -> Int {
  Set.of(@repairs.map(each => (each.machine, @part_of(each.part), each.failed))).size
}

pub fn World.start(self, machine: Int) -> Int? {
  lot = try @lots.first_where(each => each.first <= machine <= each.last)
  @sales
    .filter(sold => sold.machine == machine and sold.day >= lot.built)
    .map(sold => sold.day)
    .min()
}

pub fn World.visits_in_service(self, machine: Int, part: Str) -> List<Repair> {
  start = @start(machine) else return []
  @repairs.filter(
    each => each.machine == machine and @part_of(each.part) == part and each.failed >= start
  )
}

// The machines of a lot whose part has failed, at any age.
pub fn World.failed_machines(self, lot: Made, part: Str) -> List<Int> {
  var failed = List<Int>()
  for machine in lot.first..=lot.last {
    if not @visits_in_service(machine, part).is_empty() { failed.push(machine) }
  }

  failed
}

fn World.lives(self, lots: [Made], part: Str) -> List<Life> {
  var lives = List<Life>()
  for lot in lots {
    for machine in lot.first..=lot.last {
      start = @start(machine) else continue
      failure_age = @visits_in_service(machine, part).map(each => each.failed - start).min()
      lives.push(Life { machine, start, failure_age })
    }
  }

  lives
}

// For each number of days, the millionths of claims that arrive that soon.
fn World.shares(self) -> List<Int> {
  // Each failure is the days that it took to be heard of, and the days since it happened.
  var failures = List<(Int, Int)>()
  for (machine, part) in Set.of(@repairs.map(each => (each.machine, @part_of(each.part)))) {
    visits = @visits_in_service(machine, part)
    failed = visits.map(each => each.failed).min() else continue
    heard = visits.map(each => each.received).min() else continue
    failures.push((heard - failed, @today - failed))
  }

  var shares = List.filled(@today + 1, 1_000_000)
  for days in reverse 1..=@today {
    // These are the failures that would be known by now, had they taken any time up to `days`.
    fair = failures.filter(((delay, since)) => delay <= days <= since)
    quicker = fair.count(((delay, _)) => delay < days)
    estimate = shares[days] * (quicker + 1) / (fair.size + 1)

    // No claim counts as more than 20 of all that there are.
    most_lost = (fair.size - quicker) * Int(20_000_000).ceil_div(max(failures.size, 1))
    shares[days - 1] = max(estimate, max(shares[days] - most_lost, 100_000))
  }

  shares
}

// The days that it takes for 90% of claims to arrive.
pub fn World.settling_days(self) -> Int { @shares().count(share => share < 900_000) }

// Returns how many machines had reached an age by `last_day`, their exposure at that age, and those
// that failed.
fn World.at_age(
  self,
  lives: [Life],
  age: Int,
  shares: [Int],
  last_day: Int,
) -> (Int, Int, List<Int>) {
  reached = lives.filter(life => life.start + age <= last_day)
  working = reached.filter(life => (life.failure_age else age) >= age)
  exposure = working.sum(life => shares[@today - life.start - age])
  (
    reached.size,
    exposure,
    working.filter(life => life.failure_age == age).map(life => life.machine),
  )
}

// The chance of at least so many hits, worked out a try at a time.
fn chance_of(hits: Int, tries: Int, p: F64) -> F64 {
  var at_least = List.filled_by(hits + 1, count => if count == 0 { 1.0 } else { 0.0 })
  for _ in 0..tries {
    for count in reverse 1..=hits {
      at_least[count] = p * at_least[count - 1] + (1.0 - p) * at_least[count]
    }
  }

  at_least[hits]
}

pub fn World.built(self, batch: Str) -> Int {
  @lots.filter(lot => lot.batch == batch).map(lot => lot.built).min() else panic("no such batch")
}

// The batches' names, oldest first.
pub fn World.batches(self) -> List<Text> {
  Set.of(@lots.map(lot => lot.batch)).keys().sorted().sorted_by(batch => @built(batch))
}

// Whether the batch, and those built before it, have each sold the minimum sample.
pub fn World.has_sample(self, batch: Str) -> Bool {
  own = @lots.filter(lot => lot.batch == batch)
  earlier = @lots.filter(lot => @built(lot.batch) < @built(batch))
  min(@lives(own, "").size, @lives(earlier, "").size) >= @policy.min_machines
}

// The lots of the batches that were built from one day, and before another.
pub fn World.built_between(self, first: Int, end: Int?) -> List<Made> {
  @lots.filter(lot => first <= @built(lot.batch) < (end else Int.max_value()))
}

pub fn World.problem_of(self, batch: Str, part: Str) -> Fault? {
  @problems.first_where(fault => {
    fault.part == part and @built_between(fault.from, fault.fixed).any(lot => lot.batch == batch)
  })
}

// The lots of the batches that were built before this day, and aren't left out for the part.
pub fn World.baseline(self, day: Int, part: Str) -> List<Made> {
  @built_between(0, day)
    .filter(lot => not @is_open(Subject { batch: lot.batch, part }))
    .filter(lot => @problem_of(lot.batch, part) is none)
}

// Returns none unless the part has failed young in this batch.
pub fn World.figures(self, batch: Str, part: Str) -> Figures? {
  own = @lots.filter(lot => lot.batch == batch)
  figures = @compare(own, @baseline(@built(batch), part), part, @today)
  if figures.failed.size + figures.not_compared == 0 { none } else { figures }
}

// Leaves out the sales, service and failures of the days after `last_day`.
pub fn World.compare(self, lots: [Made], baseline: [Made], part: Str, last_day: Int) -> Figures {
  young_days = @policy.young_months * 30
  own = @lives(lots, part).filter(life => life.start <= last_day)
  earlier = @lives(baseline, part).filter(life => life.start <= last_day)
  young = own.count(life => {
    life.failure_age is some(age) and age < young_days and life.start + age <= last_day
  })

  shares = @shares()
  var failed = List<Int>(), expected = 0.0, tries = 0, fair_share = 0.0
  for age in 0..young_days {
    (_, exposure, ours) = @at_age(own, age, shares, last_day)
    (reached, old_exposure, theirs) = @at_age(earlier, age, shares, last_day)
    if reached < @policy.min_machines or old_exposure == 0 or exposure == 0 { continue }
    failed.extend(ours)
    expected += F64(theirs.size) / F64(old_exposure) * F64(exposure)
    tries += ours.size + theirs.size
    fair_share += F64(ours.size + theirs.size) / F64(exposure + old_exposure) * F64(exposure)
  }

  chance = chance_of(failed.size, tries, fair_share / F64(tries))
  not_compared = young - failed.size
  Figures { sold: own.size, earlier_sold: earlier.size, failed, not_compared, expected, chance }
}

pub fn World.is_open(self, subject: Subject) -> Bool {
  @cases.get(subject) is some(case) and case.rows_known is none
}

pub fn World.open_cases(self) -> List<Subject> { @cases.keys().filter(each => @is_open(each)) }

pub fn World.dismiss(edit self, subject: Subject) { @cases[subject].rows_known = @repairs.size }

// A new value for either of two settings is a change for every open case.
pub fn World.set_policy(edit self, policy: Policy) {
  was = replace(edit @policy, policy)
  if (was.young_months, was.min_machines) == (policy.young_months, policy.min_machines) { return }
  for subject in @open_cases() { @cases[subject].changes.push(@repairs.size) }
}

// A batch keeps the case that was dismissed last, or else the one for `part`. Returns the batches
// that had an open case for either name, and no longer do.
pub fn World.merge(edit self, name: Str, part: Str) -> List<Text> {
  were_open =
    @batches().filter(batch => [name, part].any(each => @is_open(Subject { batch, part: each })))
  for subject in @cases.keys().filter(each => each.part == name) {
    moved = @cases.swap_remove(subject) else panic("that's one of its keys")
    joined = Subject { batch: subject.batch, part }
    if @cases.get(joined) is some(own) and (own.rows_known else -1) >= (moved.rows_known else -1) {
      continue
    }

    @cases[joined] = moved
  }

  for subject in @open_cases() {
    if subject.part == part { @cases[subject].changes.push(@repairs.size) }
  }

  for edit fault in @problems {
    if fault.part == name { fault.part = part }
  }

  @merges.push((name, part))
  were_open.filter(batch => not @is_open(Subject { batch, part }))
}

// Whether one of these machines had no claim for the part among the first `rows`.
fn World.has_claim_since(self, part: Str, failed: [Int], rows: Int) -> Bool {
  before = World { ..self, repairs: @repairs[..rows] }
  failed.any(machine => before.visits_in_service(machine, part).is_empty())
}

fn ModelCase.is_worse(self, failures: Int, hundredths: Int) -> Bool {
  failures > @failures and failures * 100 - hundredths >= @failures * 100 - @hundredths + 100
}

// What engineers have to hear of a part that's failing more often. `failed` has its machines.
fn World.news_for(self, subject: Subject, failed: [Int], hundredths: Int) -> NewsKind? {
  if @problem_of(subject.batch, subject.part) is not none { return none }
  case = @cases.get(subject) else return :opened
  if case.rows_known is some(rows) {
    return if @has_claim_since(subject.part, failed, rows) { :reopened } else { none }
  }

  is_news = case.changes.first() is some(rows) and @has_claim_since(subject.part, failed, rows)
  if is_news or case.is_worse(failed.size, hundredths) { :worsened } else { none }
}

// What a run has to find and tell. `after_changes` counts the worsenings that only a change gave.
pub data Owed {
  figures: Map<Subject, Figures> = Map(),
  news: Map<Subject, NewsKind> = Map(),
  after_changes: Int = 0,
}

// Follows a run, from the oldest batch on. Its cases go by the program's verdicts and predictions,
// for the reason that `expect_verdict` gives, so check those against the figures that it returns.
pub fn World.review(edit self, findings: Map<Subject, Finding>) -> Owed {
  var owed = Owed {}
  for subject in @batches().flat_map(batch => @names.map(part => Subject { batch, part })) {
    figures = @figures(subject.batch, subject.part) else continue
    owed.figures[subject] = figures
    judged = findings[subject].judged
    if judged.verdict is not :excess { continue }

    (failures, hundredths) = (figures.failed.size, judged.evidence.expected.units)
    news = @news_for(subject, figures.failed, hundredths) else continue
    owed.news[subject] = news
    if news is :worsened and not @cases[subject].is_worse(failures, hundredths) {
      owed.after_changes += 1
    }

    @cases[subject] = ModelCase { failures, hundredths }
  }

  owed
}

pub fn Figures.expect_same(self, finding: Finding, policy: Policy) {
  expect finding.failures.map(failure => Int(failure.serial.number)).sorted() == @failed.sorted()
  @expect_verdict(finding.judged, policy)
}

// The model's floats may round another way at a threshold. So the program's prediction and chance
// are checked against the model's first, and then decide the verdict that it must have.
pub fn Figures.expect_verdict(self, judged: Judgement, policy: Policy) {
  evidence = judged.evidence
  expect judged.sold == @sold
  expect (evidence.failures, evidence.not_compared) == (@failed.size, @not_compared)
  expect (F64(evidence.expected.units) - @expected * 100.0).abs() < 0.501
  expect (evidence.chance / @chance - 1.0).abs() < 1e-9
  expect judged.verdict is not :normal or @not_compared < policy.min_failures

  is_many = @failed.size >= policy.min_failures
  is_large = @failed.size * 100 * 100 >= evidence.expected.units * policy.min_ratio.units
  is_unlikely = evidence.chance * F64(policy.odds) <= 1.0
  wanted: Verdict = if @sold < policy.min_machines {
    :too_few_machines
  } else if @earlier_sold < policy.min_machines {
    :no_baseline
  } else if is_many and is_large and is_unlikely {
    :excess
  } else if @not_compared >= policy.min_failures {
    :not_compared
  } else {
    :normal
  }

  expect judged.verdict == wanted
}
