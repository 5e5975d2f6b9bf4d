// Compares every batch with those that were built before it and aren't left out for the part.
part proofs/study

import time
import ./cohort { Cohort, Experience }
import ./delays { Delays }
import ./facts
import ./fleet { Failure, Fleet, History }
import ./judgement { Judgement }
import ./policy { Policy }
import ./verdict { AgePair }

// What a case is about.
pub data Subject { batch: Text, part: Text }

// One part of one batch. `failures` are those that its evidence counts.
pub data Finding { judged: Judgement, failures: List<Failure> }

// A batch, beside all the batches that were built on an earlier day.
pub type Comparison {
  study: ProofOnly<Study>,
  left_out: ProofOnly<Set<Subject>>,
  pub readonly history: read History,
  pub readonly own: read Cohort,
  pub readonly earlier: read Cohort,
}
  claim @own.days() == @study.young_days() and @earlier.days() == @study.young_days()
  claim @own.adds_up([@history], Set(), @study.delays, @study.as_of)
  claim every part: Text {
    @own.has_failed(part) == facts.has_failed_young(@history, part, @study.young_days())
  }
  claim facts.is_consistent(@history)
  claim @own.machines_at(0) <= @history.machines.size
  claim @earlier.adds_up(@study.built_before(@history), @left_out, @study.delays, @study.as_of)

pub data Study { fleet: Fleet, delays: Delays, as_of: time.Date, policy: Policy }

pub fn Study.new(take linked: Fleet, as_of: time.Date, policy: Policy) -> Study {
  claim result.allows_for_delays()

  failures = linked.histories.flat_map(history => history.failures)
  Study { delays: delays.estimate(failures, as_of), fleet: linked, as_of, policy }
}

// The study of settled days alone. It ends on the last of them, but each has the weight and the
// failures that it has now.
pub fn Study.settled(self) -> Study {
  claim result.is_settled_from(self)

  // With no claims to go by, there's nothing to wait for.
  wait = @delays.days_until(delays.settled_percent) else 0
  as_of = @as_of.plus_days(-wait) else panic("some failure is at least that old")
  Study { fleet: @fleet.until(as_of), delays: @delays.counted_from(wait), as_of, policy: @policy }
}

// The delays are learned from every first failure, in any batch.
pub spec fn Study.allows_for_delays(self) -> Bool {
  @delays.is_estimate_from(@fleet.histories.flat_map(history => history.failures), @as_of)
}

pub spec fn Study.young_days(self) -> Int { @policy.young_months * 30 }

pub spec fn Study.built_before(self, history: History) -> [History] {
  @fleet.histories.filter(other => other.batch.built < history.batch.built)
}

// The batches that this one is compared with, for this part.
pub spec fn Study.baseline(self, history: History, part: Str, left_out: Set<Subject>) -> [History] {
  facts.compared_for(@built_before(history), part, left_out)
}

// Names the batches built before this one that have this part in `subjects`, oldest first.
pub fn Study.earlier_in(self, subjects: Set<Subject>, history: History, part: Str) -> List<Text> {
  @fleet.histories.filter_map(other => {
    is_in = subjects.has(Subject { batch: other.batch.name, part })
    if is_in and other.batch.built < history.batch.built { copy other.batch.name } else { none }
  })
}

// This is what these batches' machines and one of their parts went through on this day of age.
pub spec fn Study.is_experience(
  self,
  day: Experience,
  histories: [History],
  part: Str,
  age: Int,
) -> Bool {
  day.machines == histories.sum(history => facts.machines_at(history, age, @as_of))
    and day.failures == histories.sum(history => facts.failures_at(history, part, age))
    and day.exposure
      == histories.sum(history => facts.exposure_at(history, part, age, @as_of, @delays))
}

// The same, on settled days alone.
pub spec fn Study.is_settled_experience(
  self,
  day: Experience,
  histories: [History],
  part: Str,
  age: Int,
) -> Bool {
  day.machines == histories.sum(each => facts.settled_machines_at(each, age, @as_of, @delays))
    and day.failures
      == histories.sum(each => facts.settled_failures_at(each, part, age, @as_of, @delays))
    and day.exposure
      == histories.sum(each => facts.settled_exposure_at(each, part, age, @as_of, @delays))
}

// Each day of the batch's youth is set beside the same day of age in the earlier batches.
pub spec fn Study.are_equal_ages(
  self,
  ages: [AgePair],
  history: History,
  part: Str,
  earlier: [History],
) -> Bool {
  ages.size == @young_days() and every age, pair in ages {
    @is_experience(pair.own, [history], part, age)
      and @is_experience(pair.earlier, earlier, part, age)
  }
}

// The finding comes from comparing this part of this batch with the earlier ones, and nothing else.
pub spec fn Study.is_finding_for(
  self,
  finding: Finding,
  history: History,
  part: Str,
  earlier: [History],
) -> Bool {
  opaque

  claim if result {
    every failure in finding.failures { history.failures.has(failure) and failure.part == part }
  }

  claim if result and history.machines.size < @policy.min_machines {
    finding.judged.verdict is :too_few_machines
  }

  claim if result and finding.judged.verdict is :excess { finding.failures.size > 0 }

  finding.judged.compares([history], earlier, part, self)
    and finding.failures.size == finding.judged.evidence.failures
    and finding.judged.evidence.failures + finding.judged.evidence.not_compared
      == facts.young_failures(history, part, @young_days())
    and finding.failures
      == history.failures.filter(failure => is_counted(failure, part, finding.judged.ages, @policy))
}

pub spec fn Study.is_right(
  self,
  subject: Subject,
  finding: Finding,
  left_out: Set<Subject>,
) -> Bool {
  any history in @fleet.histories {
    history.batch.name == subject.batch
      and @is_finding_for(
        finding,
        history,
        subject.part,
        @baseline(history, subject.part, left_out),
      )
  }
}

pub spec fn Study.covers(self, findings: Map<Subject, Finding>, history: History) -> Bool {
  every part: Text {
    if facts.has_failed_young(history, part, @young_days()) {
      findings.has(Subject { batch: history.batch.name, part })
    }
  }
}

// Every finding is right, and every part that has failed young in a batch has one.
pub spec fn Study.are_findings(
  self,
  findings: Map<Subject, Finding>,
  left_out: Set<Subject>,
) -> Bool {
  (every subject, finding in findings { @is_right(subject, finding, left_out) })
    and every history in @fleet.histories { @covers(findings, history) }
}

spec fn is_counted(failure: Failure, part: Str, ages: [AgePair], policy: Policy) -> Bool {
  failure.part == part
    and ages.get(facts.age_of(failure)) is some(age)
    and verdict.is_compared(age, policy)
}

// Goes from the oldest batch to the newest.
pub fn Study.each_comparison(self, left_out: Set<Subject>, handle: fn(Comparison)) {
  var out = copy left_out
  @compare_in_turn(edit out, (comparison, edit _) => handle(comparison))
}

// `handle` may leave out parts of the batch that it's given, which then holds for the later
// batches.
fn Study.compare_in_turn(
  self,
  edit left_out: Set<Subject>,
  handle: fn(Comparison, edit Set<Subject>),
) {
  young_days = @policy.young_days()
  histories = @fleet.histories

  // Batches join `earlier` only once all that were built on their day have been compared.
  var earlier = Cohort.empty(young_days), newest = Cohort.empty(young_days)
  spec var first_of_day = 0
  for at, history in histories {
    invariant 0 <= first_of_day <= at and (first_of_day < at or at == 0)
    invariant every i in 0..at {
      (i < first_of_day) == (histories[i].batch.built < histories[at - 1].batch.built)
    }

    invariant earlier.days() == young_days and newest.days() == young_days
    invariant earlier.adds_up(histories[..first_of_day], left_out, @delays, @as_of)
    invariant newest.adds_up(histories[first_of_day..at], left_out, @delays, @as_of)

    if at > 0 and histories[at - 1].batch.built < history.batch.built {
      earlier.add(newest)
      prove identical(histories[..first_of_day] + histories[first_of_day..at], histories[..at])
      newest = Cohort.empty(young_days)
      spec first_of_day = at
    }

    prove identical(@built_before(history), histories[..first_of_day]) by {
      filter_takes_start(histories, first_of_day, other => other.batch.built < history.batch.built)
    }

    var own = Cohort.of(history, @delays, @as_of, young_days)
    comparison = Comparison {
      study: proof_only(self),
      left_out: proof_only(left_out),
      history,
      own,
      earlier,
    }

    spec out_before = left_out
    handle(comparison, edit left_out)
    prove facts.differ_only_for(history.batch.name, out_before, left_out)
    prove earlier.adds_up(histories[..first_of_day], left_out, @delays, @as_of)
    prove newest.adds_up(histories[first_of_day..at], left_out, @delays, @as_of)

    own.leave_out(history.batch.name, left_out)
    prove own.adds_up([history], left_out, @delays, @as_of)
    newest.add(own)
    prove identical(histories[first_of_day..at] + [history], histories[first_of_day..at + 1])
  }
}

spec fn Comparison.baseline(self, part: Str) -> [History] {
  @study.baseline(@history, part, @left_out)
}

// Returns an item for each day of age.
pub fn Comparison.ages(self, part: Str) -> List<AgePair> {
  claim @study.are_equal_ages(result, @history, part, @baseline(part))

  own = @own.experience(part)
  earlier = @earlier.experience(part)
  List.filled_by(own.size, age => AgePair { own: own[age], earlier: earlier[age] })
}

pub fn Comparison.finding(self, part: Str, policy: Policy) -> Finding {
  claim every failure in result.failures { @history.failures.has(failure) and failure.part == part }
  claim if @own.machines() < policy.min_machines { result.judged.verdict is :too_few_machines }
  claim if @history.machines.size < policy.min_machines {
    result.judged.verdict is :too_few_machines
  }

  claim if policy == @study.policy {
    @study.is_finding_for(result, @history, part, @baseline(part))
  }

  // "Normal" never overlooks as many young failures as a case needs.
  claim if result.judged.verdict is :normal {
    facts.young_failures(@history, part, @study.young_days()) - result.failures.size
      < policy.min_failures
  }

  ages = @ages(part)
  var failures = @history.failures_of(part)
  judged = Judgement.of(ages, failures.size, policy)
  failures.retain(failure => ages.get(failure.age()) is some(age) and age.is_comparable(policy))

  prove judged.sold == @own.machines()
  prove failures
      == @history.failures.filter(failure => is_counted(failure, part, ages, policy)) by {
    filters_join(
      @history.failures,
      failure => failure.part == part,
      failure => ages.get(failure.age()) is some(age) and age.is_comparable(policy),
      failure => is_counted(failure, part, ages, policy),
    )
  }

  prove failures.size == judged.evidence.failures by {
    counts_each_age(@history, part, ages, policy)
  }

  prove judged.evidence.failures + judged.evidence.not_compared
      == facts.young_failures(@history, part, @study.young_days()) by {
    counts_young_failures(@history, part, ages)
  }

  Finding { judged, failures }
}

fn Comparison.add_findings(
  self,
  edit findings: Map<Subject, Finding>,
  edit left_out: Set<Subject>,
  policy: Policy,
  opens_case: fn(Subject, Finding) -> Bool,
) {
  proved require every subject, _ in findings { subject.batch != @history.batch.name }
  claim every subject, _ in old findings { findings.has(subject) }
  claim every subject: Subject {
    subject.batch == @history.batch.name
      or identical(findings.get(subject), (old findings).get(subject))
  }

  claim facts.differ_only_for(@history.batch.name, old left_out, left_out)
  claim every subject: Subject {
    if subject.batch == @history.batch.name {
      left_out.has(subject)
        == ((old left_out).has(subject)
          or (findings.get(subject) is some(finding) and opens_case(subject, finding)))
    }
  }

  claim @study.covers(findings, @history)
  claim every subject, finding in findings {
    policy != @study.policy
      or identical((old findings).get(subject), finding)
      or (subject.batch == @history.batch.name
        and @study.is_finding_for(finding, @history, subject.part, @baseline(subject.part)))
  }

  parts = @own.failed_parts()
  for done, part in parts {
    invariant every name: Text {
      findings.has(Subject { batch: @history.batch.name, part: name }) == parts[..done].has(name)
    }

    invariant every subject: Subject {
      if subject.batch == @history.batch.name {
        left_out.has(subject)
          == ((old left_out).has(subject)
            or (findings.get(subject) is some(finding) and opens_case(subject, finding)))
      }
    }

    subject = Subject { batch: @history.batch.name, part }
    finding = @finding(part, policy)
    if opens_case(subject, finding) { left_out.add(subject) }
    findings[subject] = finding
  }
}

// Has a finding for each part that has failed young in each batch, with the oldest batch first, and
// its parts in alphabetical order.
pub fn Study.findings(self, left_out: Set<Subject>) -> Map<Subject, Finding> {
  claim @are_findings(result, left_out)

  var out = copy left_out
  @judge(edit out, (_, _) => false)
}

// Returns the findings as a run makes them. One that opens a case joins `left_out` at once, so
// its batch is left out for the later ones.
pub fn Study.judge(
  self,
  edit left_out: Set<Subject>,
  opens_case: fn(Subject, Finding) -> Bool,
) -> Map<Subject, Finding> {
  claim every subject, finding in result {
    every failure in finding.failures {
      failure.part == subject.part and any history in @fleet.histories {
        history.batch.name == subject.batch and history.failures.has(failure)
      }
    }
  }

  claim @are_findings(result, left_out)
  claim every subject: Subject {
    left_out.has(subject)
      == ((old left_out).has(subject)
        or (result.get(subject) is some(finding) and opens_case(subject, finding)))
  }

  claim every subject, finding in result {
    finding.judged.verdict is :too_few_machines or any history in @fleet.histories {
      history.batch.name == subject.batch and history.machines.size >= @policy.min_machines
    }
  }

  var findings = Map<Subject, Finding>()
  spec var done = 0
  @compare_in_turn(edit left_out, (comparison, edit out) => {
    invariant 0 <= done <= @fleet.histories.size
    invariant every subject, finding in findings { @is_right(subject, finding, left_out) }
    invariant @are_among_first(findings, done)
    invariant every subject: Subject {
      left_out.has(subject)
        == ((old left_out).has(subject)
          or (findings.get(subject) is some(finding) and opens_case(subject, finding)))
    }

    invariant every history in @fleet.histories[..done] { @covers(findings, history) }

    prove identical(comparison.history, @fleet.histories[done])
    spec before = out
    comparison.add_findings(edit findings, edit out, @policy, opens_case)
    proof stay_right(self, findings, done, before, out)
    spec done += 1
  })

  findings
}
