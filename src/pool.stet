// Takes several batches together as one, for one of their parts.
import ./cohort { Cohort, Experience }
import ./facts
import ./fleet { History }
import ./judgement { Judgement, failures_in, sold_in }
import ./study { Study }
import ./verdict { AgePair }

// `failures` counts the part's first failures at any age, and `days` has an item for each day of
// age.
pub type Pool {
  study: ProofOnly<Study>,
  histories: ProofOnly<List<History>> = proof_only([]),
  part: Text,
  pub readonly batches: Int = 0,
  failures: Int = 0,
  days: List<Experience>,
}
  claim @batches == @histories.size and @failures == failures_in(@histories, @part)
  claim are_days_of(@days, @histories, @part, @study)

spec fn are_days_of(days: [Experience], histories: [History], part: Str, current: Study) -> Bool {
  opaque
  days.size == current.young_days()
    and every age, day in days { current.is_experience(day, histories, part, age) }
}

pub spec fn Pool.is_of(self, histories: [History], part: Str, current: Study) -> Bool {
  identical(@histories, histories) and @part == part and identical(@study, current)
}

pub spec fn is_cohort_of(served: Cohort, history: History, current: Study) -> Bool {
  served.days() == current.young_days()
    and served.adds_up([history], Set(), current.delays, current.as_of)
}

pub fn Pool.empty(current: Study, part: Str) -> Pool {
  claim result.is_of([], part, current)

  days = List.filled(current.policy.young_days(), Experience {})
  Pool { study: proof_only(current), part, days }
}

pub fn Pool.add(edit self, history: History, served: Cohort) {
  proved require is_cohort_of(served, history, @study)
  claim @is_of(old @histories + [history], old @part, old @study)

  added = served.experience(@part)
  prove identical(facts.compared_for([history], @part, Set()), [history])
  prove served.part_adds_up(@part, [history], @study.delays, @study.as_of)
  @days = List.filled_by(@days.size, age => Experience {
    machines: @days[age].machines + added[age].machines,
    exposure: @days[age].exposure + added[age].exposure,
    failures: @days[age].failures + added[age].failures,
  })

  @batches += 1
  @failures += history.failures.count(failure => failure.part == @part)
  @histories = proof_only(@histories + [history])
}

// Judges this pool by the same rules as a batch, with the other as its earlier batches.
pub fn Pool.against(self, earlier: Pool, current: Study) -> Judgement {
  proved require identical(@study, current)
    and identical(earlier.study, current)
    and earlier.part == @part
  claim result.compares(@histories, earlier.histories, @part, current)
  claim if result.verdict is :excess {
    sold_in(earlier.histories, current) >= current.policy.min_machines
      and result.evidence.failures * 100 > result.evidence.expected.units
  }

  ages = List.filled_by(@days.size, age => AgePair { own: @days[age], earlier: earlier.days[age] })
  Judgement.of(ages, @failures, current.policy)
}
