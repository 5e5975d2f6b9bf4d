// How one part has fared in some machines, beside earlier ones. It's the same for a single batch
// and for a problem's batches together.
import ./facts
import ./fleet { History }
import ./policy { Policy }
import ./study { Study }
import ./verdict { AgePair, Evidence, Verdict }

// `all_failures` includes those at ages that weren't compared, and `ages` are what was weighed.
pub data Judgement {
  verdict: Verdict,
  evidence: Evidence,
  sold: Int,
  all_failures: Int,
  ages: ProofOnly<List<AgePair>> = proof_only([]),
}

// `ages` has an item for each day of age, from the day of the sale.
pub fn Judgement.of(ages: [AgePair], all_failures: Int, policy: Policy) -> Judgement {
  evidence = verdict.weigh(ages, policy)
  sold = ages[0].own.machines
  Judgement {
    verdict: verdict.judge(sold, ages[0].earlier.machines, evidence, policy),
    evidence,
    sold,
    all_failures,
    ages: proof_only(ages),
  }
}

pub spec fn failures_in(histories: [History], part: Str) -> Int {
  histories.sum(history => history.failures.count(failure => failure.part == part))
}

pub spec fn sold_in(histories: [History], current: Study) -> Int {
  histories.sum(history => facts.machines_at(history, 0, current.as_of))
}

// How many of their machines reached this age on a settled day.
pub spec fn settled_at(histories: [History], age: Int, current: Study) -> Int {
  histories.sum(history => facts.settled_machines_at(history, age, current.as_of, current.delays))
}

spec fn Judgement.is_weighed(self, current: Study) -> Bool {
  identical(@evidence, verdict.weigh(@ages, current.policy))
    and @evidence.failures == @ages.sum(age => if verdict.is_compared(age, current.policy) {
      age.own.failures
    } else {
      0
    })
}

// It comes from comparing `own` with `earlier` at equal ages, by the rules for a batch.
pub spec fn Judgement.compares(
  self,
  own: [History],
  earlier: [History],
  part: Str,
  current: Study,
) -> Bool {
  opaque
  @ages.size == current.young_days()
    and (every age, pair in @ages {
      current.is_experience(pair.own, own, part, age)
        and current.is_experience(pair.earlier, earlier, part, age)
    })
    and @sold == sold_in(own, current)
    and @all_failures == failures_in(own, part)
    and @is_weighed(current)
    and @verdict == verdict.verdict_on(@sold, sold_in(earlier, current), @evidence, current.policy)
}

// It comes from comparing them by the same rules, but with only the settled days of each.
pub spec fn Judgement.compares_settled(
  self,
  own: [History],
  earlier: [History],
  part: Str,
  current: Study,
) -> Bool {
  opaque
  @ages.size == current.young_days()
    and (every age, pair in @ages {
      current.is_settled_experience(pair.own, own, part, age)
        and current.is_settled_experience(pair.earlier, earlier, part, age)
    })
    and @is_weighed(current)
    and @verdict == verdict.verdict_on(
      settled_at(own, 0, current),
      settled_at(earlier, 0, current),
      @evidence,
      current.policy,
    )
}
