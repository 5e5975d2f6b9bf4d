// Takes several batches together as one, for one of their parts.
import ./cohort { Cohort, Experience }
import ./fleet { History }
import ./policy { Policy }
import ./verdict { AgePair, Evidence, Verdict }

// `failures` counts the part's first failures at any age, and `days` has an item for each day of
// age.
pub data Pool { batches: Int = 0, failures: Int = 0, days: List<Experience> }

// One pool, beside another. `all_failures` includes those at ages that weren't compared.
pub data Judgement { verdict: Verdict, evidence: Evidence, sold: Int, all_failures: Int }

pub fn Pool.empty(young_days: Size) -> Pool {
  Pool { days: List.filled(young_days, Experience {}) }
}

// `served` is the batch's own cohort.
pub fn Pool.add(edit self, history: History, served: Cohort, part: Str) {
  @batches += 1
  @failures += history.failures.count(failure => failure.part == part)
  for age, day in served.experience(part) {
    @days[age].machines += day.machines
    @days[age].exposure += day.exposure
    @days[age].failures += day.failures
  }
}

// Judges this pool by the same rules as a batch, with the other as its earlier batches.
pub fn Pool.against(self, earlier: Pool, policy: Policy) -> Judgement {
  ages = List.filled_by(@days.size, age => AgePair { own: @days[age], earlier: earlier.days[age] })
  evidence = verdict.weigh(ages, policy)
  sold = @days[0].machines
  Judgement {
    verdict: verdict.judge(sold, earlier.days[0].machines, evidence, policy),
    evidence,
    sold,
    all_failures: @failures,
  }
}
