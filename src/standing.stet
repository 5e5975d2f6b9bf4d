// How each problem stands, with its batches judged together.
part proofs/standing

import time
import ./cohort { Cohort }
import ./facts
import ./fleet { History }
import ./judgement { Judgement }
import ./pool { Pool }
import ./problems { Problem, Problems }
import ./study { Study, Subject }

pub table Progress | label: Str {
  still_failing    | "failing more often"
  better           | "better"
  unclear          | "can't tell yet"
}

// `since` is how the batches with the fix compare with those from before the problem, and
// `unfixed` is how the covered batches compare with those that have the fix. `settled` is that
// again, on settled days alone.
pub data Fix { progress: Progress, since: Judgement, unfixed: Judgement, settled: Judgement }

// `batches` counts those that the problem covers, and `now` is how they compare with earlier ones.
pub data Standing { problem: Problem, batches: Int, now: Judgement, fix: Fix? }

spec fn earlier_among(histories: [History], problem: Problem, left_out: Set<Subject>) -> [History] {
  histories.filter(history => {
    history.batch.built < problem.from
      and not left_out.has(Subject { batch: history.batch.name, part: problem.part })
  })
}

spec fn has_fix(history: History, problem: Problem) -> Bool {
  problem.fixed is some(fixed) and fixed <= history.batch.built
}

spec fn covered_among(histories: [History], problem: Problem) -> [History] {
  histories.filter(history => {
    problem.from <= history.batch.built and not has_fix(history, problem)
  })
}

spec fn fixed_among(histories: [History], problem: Problem, problems: Problems) -> [History] {
  histories.filter(history => {
    problem.from <= history.batch.built
      and has_fix(history, problem)
      and not problems.has_next_begun(problem, history.batch.built)
  })
}

spec fn Standing.is_right(
  self,
  problems: Problems,
  current: Study,
  left_out: Set<Subject>,
) -> Bool {
  opaque
  earlier = earlier_among(current.fleet.histories, @problem, left_out)
  covered = covered_among(current.fleet.histories, @problem)
  fixed = fixed_among(current.fleet.histories, @problem, problems)
  @batches == covered.size
    and @now.compares(covered, earlier, @problem.part, current)
    and (@fix is none) == (@problem.fixed is none)
    and if @fix is some(fix) {
      fix.since.compares(fixed, earlier, @problem.part, current)
        and fix.unfixed.compares(covered, fixed, @problem.part, current)
        and fix.settled.compares_settled(covered, fixed, @problem.part, current)
        and (fix.progress is :still_failing) == (fix.since.verdict is :excess)
        and (fix.progress is :better)
          == (fix.since.verdict is not :excess
            and fix.unfixed.verdict is :excess
            and fix.settled.verdict is :excess)
    }
}

// There's one for each problem, in their order, and it's right.
pub spec fn are_standings(
  standings: [Standing],
  problems: Problems,
  current: Study,
  left_out: Set<Subject>,
) -> Bool {
  standings.size == problems.all.size and every at, each in standings {
    each.problem == problems.all[at] and each.is_right(problems, current, left_out)
  }
}

// The batches that bear on one problem. `next` is when the part's next problem begins.
type Pools {
  study: ProofOnly<Study>,
  problems: ProofOnly<Problems>,
  left_out: ProofOnly<Set<Subject>>,
  seen: ProofOnly<List<History>> = proof_only([]),
  problem: Problem,
  next: time.Date?,
  earlier: Pool,
  covered: Pool,
  fixed: Pool,
}
  claim every day: time.Date {
    (@next is some(next) and next <= day) == @problems.has_next_begun(@problem, day)
  }
  claim @earlier.is_of(earlier_among(@seen, @problem, @left_out), @problem.part, @study)
  claim @covered.is_of(covered_among(@seen, @problem), @problem.part, @study)
  claim @fixed.is_of(fixed_among(@seen, @problem, @problems), @problem.part, @study)

spec fn Pools.are_for(self, problems: Problems, current: Study, left_out: Set<Subject>) -> Bool {
  identical(@problems, problems) and identical(@study, current) and identical(@left_out, left_out)
}

fn Pools.new(
  problem: Problem,
  problems: Problems,
  current: Study,
  left_out: Set<Subject>,
) -> Pools {
  claim result.problem == problem
    and result.are_for(problems, current, left_out)
    and result.seen.size == 0

  empty = Pool.empty(current, problem.part)
  Pools {
    study: proof_only(current),
    problems: proof_only(problems),
    left_out: proof_only(left_out),
    problem,
    next: problems.next_after(problem),
    earlier: empty,
    covered: empty,
    fixed: empty,
  }
}

fn Pools.add(edit self, history: History, served: Cohort, left_out: Set<Subject>) {
  proved require identical(@left_out, left_out), pool.is_cohort_of(served, history, @study)
  claim @problem == old @problem and @are_for(old @problems, old @study, left_out)
  claim identical(@seen, old @seen + [history])

  built = history.batch.built
  if built < @problem.from {
    if not left_out.has(Subject { batch: history.batch.name, part: @problem.part }) {
      @earlier.add(history, served)
    }
  } else if @problem.covers(built) {
    @covered.add(history, served)
  } else if not (@next is some(next) and next <= built) {
    @fixed.add(history, served)
  }

  @seen = proof_only(@seen + [history])
}

// They have the same problem's batches as `all` does, but in a study of the settled days alone.
spec fn Pools.are_settled_from(self, all: Pools, settled_study: Study) -> Bool {
  @problem == all.problem
    and @are_for(all.problems, settled_study, all.left_out)
    and identical(@seen, settled_study.fleet.histories)
    and settled_study.is_settled_from(all.study)
}

// "Normal" isn't enough to call a fix better, since too little service looks normal too. Nor are
// recent days, which count for something even if none of their claims can be in. `settled_pools`
// are this problem's pools in `settled_study`.
fn Pools.fix(self, current: Study, settled_pools: Pools, settled_study: Study) -> Fix {
  proved require identical(@study, current), identical(@seen, current.fleet.histories)
  proved require settled_pools.are_settled_from(self, settled_study)

  since = @fixed.against(@earlier, current)
  unfixed = @covered.against(@fixed, current)
  settled = settled_pools.covered.against(settled_pools.fixed, settled_study)
  proof goes_by_settled_days(settled, @problem, @problems, settled_study, current)
  progress: Progress = if since.verdict is :excess {
    :still_failing
  } else if unfixed.verdict is :excess and settled.verdict is :excess {
    :better
  } else {
    :unclear
  }

  Fix { progress, since, unfixed, settled }
}

fn Pools.standing(self, current: Study, settled_pools: Pools, settled_study: Study) -> Standing {
  proved require identical(@study, current), identical(@seen, current.fleet.histories)
  proved require settled_pools.are_settled_from(self, settled_study)
  claim result.problem == @problem and result.is_right(@problems, current, @left_out)

  // Nobody is told that a fix worked before enough machines with it have been sold, or unless the
  // covered batches have had more failures than those machines predict.
  claim if result.fix is some(fix) and fix.progress is :better {
    judgement.sold_in(fixed_among(@seen, @problem, @problems), current)
        >= current.policy.min_machines
      and fix.unfixed.evidence.failures * 100 > fix.unfixed.evidence.expected.units
  }

  // Nor are they told unless settled days alone show it.
  claim if result.fix is some(fix) and fix.progress is :better {
    covered = covered_among(@seen, @problem)
    fixed = fixed_among(@seen, @problem, @problems)
    any judged: Judgement {
      judged.compares_settled(covered, fixed, @problem.part, current) and judged.verdict is :excess
    }
  }

  // By then, the minimum sample with the fix has had time to be heard of at an age when the covered
  // batches failed.
  claim if result.fix is some(fix) and fix.progress is :better {
    covered = covered_among(@seen, @problem)
    fixed = fixed_among(@seen, @problem, @problems)
    any age in 0..current.young_days() {
      covered.sum(history => facts.failures_at(history, @problem.part, age)) > 0
        and judgement.settled_at(fixed, age, current) >= current.policy.min_machines
    }
  } by {
    if result.fix is some(fix) {
      has_settled_age(
        fix.settled,
        covered_among(@seen, @problem),
        fixed_among(@seen, @problem, @problems),
        @problem.part,
        current,
      )
    }
  }

  Standing {
    problem: @problem,
    batches: @covered.batches,
    now: @covered.against(@earlier, current),
    fix: if @problem.fixed is none { none } else { @fix(current, settled_pools, settled_study) },
  }
}

fn pools_of(problems: Problems, current: Study, left_out: Set<Subject>) -> List<Pools> {
  claim result.size == problems.all.size and every at, pools in result {
    pools.problem == problems.all[at]
      and pools.are_for(problems, current, left_out)
      and identical(pools.seen, current.fleet.histories)
  }

  young_days = current.policy.young_days()
  histories = current.fleet.histories
  var all = problems.all.map(problem => Pools.new(problem, problems, current, left_out))

  // A cohort is slow to work out, so each is shared by all the problems.
  for done, history in histories {
    invariant all.size == problems.all.size and every at, pools in all {
      pools.problem == problems.all[at]
        and pools.are_for(problems, current, left_out)
        and identical(pools.seen, histories[..done])
    }

    served = Cohort.of(history, current.delays, current.as_of, young_days)
    prove identical(histories[..done] + [history], histories[..done + 1])
    for next in 0..all.size {
      invariant all.size == problems.all.size and every at, pools in all {
        pools.problem == problems.all[at]
          and pools.are_for(problems, current, left_out)
          and identical(pools.seen, histories[..done + Int(at < next)])
      }

      all[next].add(history, served, left_out)
    }
  }

  all
}

pub fn of_all(problems: Problems, current: Study, left_out: Set<Subject>) -> List<Standing> {
  claim are_standings(result, problems, current, left_out)

  if problems.all.is_empty() { return [] }
  settled_study = current.settled()
  all = pools_of(problems, current, left_out)
  settled_pools = pools_of(problems, settled_study, left_out)
  List.filled_by(all.size, at => all[at].standing(current, settled_pools[at], settled_study))
}
