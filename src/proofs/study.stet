// Shows that the walk through the batches finds what the claims say, though cases open on the way.
part of study

proof fn filter_takes_start(histories: [History], count: Int, keep: fn(History) -> Bool) {
  require 0 <= count <= histories.size,
    every at, history in histories { keep(history) == (at < count) }
  claim identical(histories.filter(keep), histories[..count])

  filter_join(histories[..count], histories[count..], keep)
  filter_all(histories[..count], keep)
}

proof fn filters_join(
  failures: [Failure],
  first: fn(Failure) -> Bool,
  second: fn(Failure) -> Bool,
  both: fn(Failure) -> Bool,
) {
  require every failure in failures { both(failure) == (first(failure) and second(failure)) }
  claim identical(failures.filter(first).filter(second), failures.filter(both))

  if failures.size > 0 {
    filters_join(failures[..failures.size - 1], first, second, both)
  }
}

proof fn counts_each_age(history: History, part: Str, ages: [AgePair], policy: Policy) {
  require every age, pair in ages { pair.own.failures == facts.failures_at(history, part, age) }
  claim history.failures.count(failure => is_counted(failure, part, ages, policy))
    == ages.sum(age => if verdict.is_compared(age, policy) { age.own.failures } else { 0 })

  if ages.size > 0 {
    counts_each_age(history, part, ages[..ages.size - 1], policy)
  }
}

proof fn counts_young_failures(history: History, part: Str, ages: [AgePair]) {
  require facts.is_consistent(history)
  require every age, pair in ages { pair.own.failures == facts.failures_at(history, part, age) }
  claim facts.young_failures(history, part, ages.size) == ages.sum(age => age.own.failures)

  if ages.size > 0 { counts_young_failures(history, part, ages[..ages.size - 1]) }
}

// A finding depends only on which earlier batches are left out.
proof fn is_right_with(
  current: Study,
  subject: Subject,
  finding: Finding,
  before: Set<Subject>,
  after: Set<Subject>,
) {
  require current.is_right(subject, finding, before)
  require every history in current.fleet.histories {
    every other in current.built_before(history) {
      theirs = Subject { batch: other.batch.name, part: subject.part }
      history.batch.name != subject.batch or before.has(theirs) == after.has(theirs)
    }
  }

  claim current.is_right(subject, finding, after)

  if current.fleet.histories.first_where(each => each.batch.name == subject.batch)
      is some(history) {
    facts.same_subjects_leave_same_batches(
      current.built_before(history),
      subject.part,
      before,
      after,
    )
  }
}

// Leaving out the batch at `at` changes nothing that was found for it, or for one before it.
proof fn stay_right(
  current: Study,
  findings: Map<Subject, Finding>,
  at: Int,
  before: Set<Subject>,
  after: Set<Subject>,
) {
  require 0 <= at < current.fleet.histories.size
  require facts.differ_only_for(current.fleet.histories[at].batch.name, before, after)
  require every subject, finding in findings { current.is_right(subject, finding, before) }
  require current.are_among_first(findings, at + 1)
  claim every subject, finding in findings { current.is_right(subject, finding, after) } by {
    is_right_with(current, subject, finding, before, after)
  }
}

pub proof fn are_findings_with(
  current: Study,
  findings: Map<Subject, Finding>,
  a: Set<Subject>,
  b: Set<Subject>,
) {
  require current.are_findings(findings, a),
    every subject: Subject { a.has(subject) == b.has(subject) }
  claim current.are_findings(findings, b)

  prove every subject, finding in findings { current.is_right(subject, finding, b) } by {
    is_right_with(current, subject, finding, a, b)
  }
}

spec fn Study.are_among_first(self, findings: Map<Subject, Finding>, count: Int) -> Bool {
  every subject, _ in findings {
    every at, history in @fleet.histories { at < count or history.batch.name != subject.batch }
  }
}

// It ends on `current`'s last settled day, and keeps the weights and the failures up to then.
pub spec fn Study.is_settled_from(self, current: Study) -> Bool {
  wait = current.delays.settling_days()
  @policy == current.policy
    and time.days_between(@as_of, current.as_of) == wait
    and facts.are_histories_until(@fleet.histories, current.fleet.histories, @as_of)
    and every ago: Int {
      @delays.weight(ago) == if ago < 0 { 0 } else { current.delays.weight(wait + ago) }
    }
}
