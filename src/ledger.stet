// All that's kept from one run to the next, and the changes that can be made to it.
part proofs/ledger

import bytes { Bytes }
import time
import ./aliases { Aliases }
import ./cases { Casebook, Dismissal, Notice }
import ./facts
import ./fleet
import ./intake { Claim }
import ./policy { Policy }
import ./problems { Problem, Problems }
import ./production { Lot, Production }
import ./records { Records, Sale, Visit }
import ./standing { Standing }
import ./study { Finding, Study, Subject }

// `as_of` is the date of the last run. No sale or claim is dated after it.
pub type Ledger {
  pub readonly policy: Policy,
  pub readonly as_of: time.Date?,
  pub readonly production: Production,
  pub readonly records: Records,
  pub readonly casebook: Casebook,
  pub readonly problems: Problems = Problems.new(),
  pub readonly aliases: Aliases = Aliases.new(),
}
  // Nothing is kept under a name that's been merged, so no answer can tell it from its part.
  claim every visit, _ in @records.claims { not @aliases.parts.has(visit.part) }
  claim every subject, _ in @casebook.cases { not @aliases.parts.has(subject.part) }
  claim every problem in @problems.all { not @aliases.parts.has(problem.part) }
  // A claim is never lost or given a later number, so one that was known can't come to look
  // additional.
  claim every method {
    every visit, was in old @records.claims {
      @records.claims.get(filed(visit, @aliases)) is some(receipt) and receipt.number <= was.number
    }
  }
  // A claim that's new is numbered after all that were known, so it does look additional. Any other
  // has a number that it had before, under one of its part's names.
  claim every method {
    (old @records).next_number() <= @records.next_number()
      and every visit, receipt in @records.claims {
        receipt.number >= (old @records).next_number() or any known, was in old @records.claims {
          filed(known, @aliases) == visit and was.number == receipt.number
        }
      }
  }
  // A dismissed case stays as it is, until a later claim tells of a new failure of its own part in
  // its own batch. A merge can only put another name's in its place, that was dismissed no earlier.
  claim every method {
    every subject, was in old @casebook.cases {
      joined = joined_subject(subject, @aliases)
      if was.dismissal is some(dismissal) and @casebook.cases.get(joined) != was {
        facts.has_new_failure(@production.lots, @records, joined, dismissal.claims_known)
          or any other, kept in old @casebook.cases {
            other != subject
              and joined_subject(other, @aliases) == joined
              and @casebook.cases.get(joined) == kept
              and kept.dismissal is some(later)
              and later.claims_known >= dismissal.claims_known
          }
      }
    }
  }

pub Ledger is Bytes { is_saved = true }

// What one run takes in.
pub data Delivery { lots: List<Lot> = [], sales: List<Sale> = [], claims: List<Claim> = [] }

// What was news in a delivery. `repeated` counts the sales and claims that weren't.
pub data Tally { batches: Int, corrected: List<Text>, sales: Int, claims: Int, repeated: Int }

pub data Outcome {
  tally: Tally,
  study: Study,
  findings: Map<Subject, Finding>,
  covered: Set<Subject>,
  notices: List<Notice>,
  standings: List<Standing>,
}

pub data NoRunYet {}

pub NoRunYet is Shown {
  fn text(self) -> Text { "nothing has been run with this data folder yet" }
}

pub data UnknownPart {}

pub UnknownPart is Shown {
  fn text(self) -> Text { "no claim has named that part" }
}

pub data AlreadyOnePart {}

pub AlreadyOnePart is Shown {
  fn text(self) -> Text { "those names are already one part" }
}

pub data BeforeLastRun { last_run: time.Date }

pub BeforeLastRun is Shown {
  fn text(self) -> Text { "a run can't be dated before the last one, {@last_run}" }
}

pub fn Ledger.new() -> Ledger {
  Ledger {
    policy: Policy {},
    as_of: none,
    production: Production.new(),
    records: Records.new(),
    casebook: Casebook.new(),
  }
}

// Whether its parts agree in the ways that commands rely on. Only damage can make this false.
pub fn Ledger.is_plausible(self) -> Bool {
  batches = Set.of(@production.lots.map(lot => lot.batch))
  @casebook.cases.all((subject, _) => batches.has(subject.batch))
    and @records.claims.all((visit, receipt) => {
      @as_of is some(last_run) and visit.failed <= receipt.received <= last_run
    })
}

// The same visit, under the part that its name stands for.
spec fn filed(visit: Visit, known: Aliases) -> Visit {
  Visit { ..visit, part: known.parts.get(visit.part) else visit.part }
}

spec fn joined_subject(subject: Subject, known: Aliases) -> Subject {
  Subject { ..subject, part: known.parts.get(subject.part) else subject.part }
}

// The records have the rows that they had and those that were delivered, and no others.
spec fn has_taken_in(
  after: Records,
  before: Records,
  sales: [Sale],
  claims: [Claim],
  known: Aliases,
) -> Bool {
  (every sale: Sale {
    after.sales.has(sale) == (before.sales.has(sale) or sales.has(sale))
  })
    and every visit: Visit {
      after.claims.has(visit)
        == (before.claims.has(visit) or claims.any(each => filed(each.visit, known) == visit))
    }
}

// The batch was known, and has gained or lost a row.
spec fn is_corrected(batch: Str, after: [Lot], before: [Lot]) -> Bool {
  (any lot in before { lot.batch == batch })
    and any lot: Lot { lot.batch == batch and after.has(lot) != before.has(lot) }
}

fn corrected_batches(after: [Lot], before: [Lot]) -> List<Text> {
  claim every batch: Text { result.has(batch) == is_corrected(batch, after, before) }

  known = Set.of(before.map(lot => lot.batch))
  lots_before = Set.of(before)
  lots_after = Set.of(after)
  lost = before.filter(lot => not lots_after.has(lot))
  gained = after.filter(lot => known.has(lot.batch) and not lots_before.has(lot))
  changed = lost + gained
  prove every lot: Lot {
    changed.has(lot) == (known.has(lot.batch) and after.has(lot) != before.has(lot))
  }

  names = Set.of(changed.map(lot => lot.batch))
  prove every batch: Text { names.has(batch) == changed.any(lot => lot.batch == batch) }
  prove every batch: Text { names.has(batch) == is_corrected(batch, after, before) }
  names.keys().sorted()
}

fn Ledger.take_in(edit self, delivery: Delivery) -> Tally {
  claim if succeeds {
    has_taken_in(@records, old @records, delivery.sales, delivery.claims, @aliases)
  }

  claim if succeeds {
    every batch: Text {
      result.corrected.has(batch) == is_corrected(batch, @production.lots, old @production.lots)
    }
  }

  before = @production
  @production.update(delivery.lots)

  var sales = 0, claims = 0
  for done, sale in delivery.sales {
    invariant has_taken_in(@records, old @records, delivery.sales[..done], [], @aliases)

    sales += Int(@records.add_sale(sale))
  }

  for done, each in delivery.claims {
    invariant has_taken_in(
      @records,
      old @records,
      delivery.sales,
      delivery.claims[..done],
      @aliases,
    )

    visit = Visit { ..each.visit, part: @aliases.part_of(each.visit.part) }
    claims += Int(@records.add_claim(visit, each.received))
  }

  Tally {
    batches: @production.batches().size - before.batches().size,
    corrected: corrected_batches(@production.lots, before.lots),
    sales,
    claims,
    repeated: delivery.sales.size + delivery.claims.size - sales - claims,
  }
}

spec fn Ledger.is_below_minimum(self, batch: Str) -> Bool {
  facts.machines_sold(@production.lots, @records.sales, batch) < @policy.min_machines
}

spec fn Ledger.is_studied_by(self, current: Study, as_of: time.Date) -> Bool {
  facts.are_histories(current.fleet.histories, @production.lots, @records)
    and current.as_of == as_of
    and current.policy == @policy
    and current.allows_for_delays()
}

spec fn Ledger.is_covered(self, subject: Subject) -> Bool {
  facts.is_covered(subject, @problems.all, @production.lots)
}

spec fn Ledger.are_left_out(self, subjects: Set<Subject>) -> Bool {
  every subject: Subject {
    subjects.has(subject) == (@casebook.is_open(subject) or @is_covered(subject))
  }
}

// The parts of batches that later batches aren't compared with.
pub fn Ledger.left_out(self) -> Set<Subject> {
  claim @are_left_out(result)

  @casebook.open_cases().union(@problems.covered(@production))
}

// Nothing in the delivery may be dated after `as_of`, apart from a batch that's still to be built.
pub fn Ledger.run(edit self, delivery: Delivery, as_of: time.Date) -> Outcome {
  claim if succeeds {
    has_taken_in(@records, old @records, delivery.sales, delivery.claims, @aliases)
  }

  // A run closes no case.
  claim every subject: Subject {
    if (old @casebook).is_open(subject) { @casebook.is_open(subject) }
  }

  // A batch with fewer registered sales than the minimum gets no verdict, and no case of its opens
  // or changes.
  claim every subject: Subject {
    if @is_below_minimum(subject.batch) {
      @casebook.cases.get(subject) == (old @casebook.cases).get(subject)
        and (fails
          or (result.findings.get(subject)?.judged.verdict else :too_few_machines)
            is :too_few_machines)
    }
  }

  // The findings are about this ledger as it now is, with its problems and the cases that the run
  // has left open. Every excess has a case or a problem.
  claim if succeeds { @is_studied_by(result.study, as_of) }
  claim if succeeds {
    every out: Set<Subject> {
      if @are_left_out(out) { result.study.are_findings(result.findings, out) }
    }
  }

  claim if succeeds {
    any out: Set<Subject> {
      @are_left_out(out) and standing.are_standings(result.standings, @problems, result.study, out)
    }
  }

  claim if succeeds {
    every subject, finding in result.findings {
      if finding.judged.verdict is :excess { @casebook.cases.has(subject) or @is_covered(subject) }
    }
  }

  // A part that's in a problem has no case opened or changed, even if its batch has only now been
  // sent or corrected.
  claim every subject: Subject {
    if @is_covered(subject) {
      @casebook.cases.get(subject) == (old @casebook.cases).get(subject)
    }
  }

  claim @problems == old @problems and identical(@aliases, old @aliases)
  claim if succeeds {
    every subject: Subject { result.covered.has(subject) == @is_covered(subject) }
  }

  // Engineers hear of each case that's new, reopened or worsening, and of no other.
  claim if succeeds {
    (old @casebook).is_owed(result.notices, result.findings, result.covered)
  }

  // A change alone gives no notice. Beyond the usual rule, a worsening takes a machine whose claims
  // for that part all came after the change.
  claim if succeeds {
    every notice in result.notices {
      if notice.news is :worsened(was) {
        (result.findings.get(notice.subject) is some(finding) and cases.has_gained_on(was, finding))
          or ((old @casebook).cases.get(notice.subject)?.claims_at_change is some(count)
            and facts.has_new_failure(@production.lots, @records, notice.subject, count))
      }
    }
  }

  // The ledger keeps what they've heard, so the same findings aren't news again.
  claim if succeeds { @casebook.is_owed([], result.findings, result.covered) }

  if @as_of is some(last_run) and as_of < last_run { fail BeforeLastRun { last_run } }
  tally = @take_in(delivery)
  @as_of = as_of
  current = @study_on(as_of)
  var left_out = @left_out()
  findings = current.judge(edit left_out, (subject, finding) => @casebook.is_news(subject, finding))
  prove every subject, finding in findings {
    every failure in finding.failures {
      every known: Size {
        if known <= failure.claim_number {
          facts.has_new_failure(@production.lots, @records, subject, known)
        }
      }
    }
  } by {
    if current.fleet.histories.first_where(
      history => history.batch.name == subject.batch and history.failures.has(failure)
    ) is some(history) {
      facts.failure_is_new(history, failure, @production.lots, @records, subject)
    }
  }

  prove every history in current.fleet.histories {
    history.machines.size
      == facts.machines_sold(@production.lots, @records.sales, history.batch.name)
  } by {
    facts.counts_sold_machines(history, @production.lots, @records.sales)
  }

  proof no_excess_is_for_merged_name(self, current, findings, left_out)
  covered = @problems.covered(@production)
  notices = @casebook.review(findings, covered, as_of)
  prove @are_left_out(left_out)
  prove every out: Set<Subject> {
    if @are_left_out(out) { current.are_findings(findings, out) }
  } by {
    study.are_findings_with(current, findings, left_out, out)
  }

  standings = standing.of_all(@problems, current, left_out)
  Outcome { tally, study: current, findings, covered, notices, standings }
}

fn Ledger.study_on(self, as_of: time.Date) -> Study {
  claim @is_studied_by(result, as_of)
  claim every history in result.fleet.histories {
    every failure in history.failures { failure.claim_number < @records.next_number() }
  }

  Study.new(fleet.link(@production, @records), as_of, @policy)
}

// How things stood on the day of the last run.
pub fn Ledger.study(self) -> Study {
  claim if @as_of is some(last_run) { succeeds and @is_studied_by(result, last_run) }

  @study_on(@as_of else fail NoRunYet {})
}

pub fn Ledger.dismiss(edit self, subject: Subject, reason: Str, today: time.Date) {
  claim if succeeds {
    @casebook.cases.get(subject)?.dismissal?.claims_known == @records.next_number()
  }

  if @as_of is none { fail NoRunYet {} }
  @casebook.dismiss(subject, Dismissal { on: today, reason, claims_known: @records.next_number() })
}

// A new age or minimum sample alters which failures are counted, so it's a change for every open
// case. The other settings only move the verdict.
pub fn Ledger.set_policy(edit self, policy: Policy) {
  claim identical(self, Ledger { ..old self, policy, casebook: @casebook })
  claim every subject: Subject {
    was = (old @casebook).cases.get(subject)
    is_same = policy.young_months == old @policy.young_months
      and policy.min_machines == old @policy.min_machines
    @casebook.cases.get(subject)
      == if is_same { was } else { cases.with_change(was, @records.next_number()) }
  }

  if policy.young_months != @policy.young_months or policy.min_machines != @policy.min_machines {
    @casebook.note_change(@records.next_number())
  }

  @policy = policy
}

// A mistyped part would otherwise be called normal.
pub fn Ledger.check_part(self, part: Str) {
  if not @records.claims.any((visit, _) => visit.part == part) { fail UnknownPart {} }
}

pub fn Ledger.confirm(edit self, problem: Problem) {
  claim if fails { identical(self, old self) }
  claim if succeeds { @problems.all.has(problem) }
  claim identical(self, Ledger { ..old self, problems: @problems })

  @check_part(problem.part)
  @problems.confirm(problem)
}

pub fn Ledger.retract(edit self, name: Str) {
  claim if fails { identical(self, old self) }
  claim every known in @problems.all { known.name != name }
  claim identical(self, Ledger { ..old self, problems: @problems })

  @problems.retract(name)
}

// Makes one part of two. As in the other methods, a name that's been merged isn't a part, so look
// it up in `aliases` first. Returns the batches in which an open case gave way to a dismissed one,
// oldest first.
pub fn Ledger.merge(edit self, name: Str, part: Str) -> List<Text> {
  claim succeeds
    == (name != part
      and (any visit, _ in old @records.claims { visit.part == name })
      and (any visit, _ in old @records.claims { visit.part == part })
      and not (old @problems).would_overlap(name, part))
  claim if fails { identical(self, old self) }
  claim identical(self, Ledger {
    ..old self,
    records: @records,
    casebook: @casebook,
    problems: @problems,
    aliases: @aliases,
  })

  claim identical(@records.sales, old @records.sales)

  // Every name for either part now stands for `part`, and other names are left alone.
  claim if succeeds {
    every other: Text {
      was = (old @aliases).part_of(other)
      @aliases.part_of(other) == if was == name { part } else { was }
    }
  }

  claim if succeeds { @records.is_merged_from(old @records, name, part) }
  claim if succeeds {
    @casebook.is_merged_from(old @casebook, name, part, @records.next_number())
  }

  claim if succeeds { @problems.is_merged_from(old @problems, name, part) }

  claim if succeeds {
    every batch: Text {
      result.has(batch) == (old @casebook).is_split(batch, name, part)
    }
  }

  // No open case is closed without the caller hearing of it.
  claim if succeeds {
    every subject, was in old @casebook.cases {
      if was.dismissal is none {
        @casebook.is_open(joined_subject(subject, @aliases)) or result.has(subject.batch)
      }
    }
  }

  @check_part(name)
  @check_part(part)
  if name == part { fail AlreadyOnePart {} }

  // Only this step can be refused, so it comes first.
  @problems.merge(name, part)
  @records.merge(name, part)
  closed = @casebook.merge(name, part, @records.next_number())
  @aliases.merge(name, part)
  @production.oldest_first(closed)
}
