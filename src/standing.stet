// How each problem stands, with its batches judged together.
import time
import ./cohort { Cohort }
import ./fleet { History }
import ./policy { Policy }
import ./pool { Judgement, Pool }
import ./problems { Problem, Problems }
import ./study { Study, Subject }

pub table Progress | label: Str {
  still_failing    | "failing more often"
  better           | "better"
  unclear          | "can't tell yet"
}

// `since` is how the batches with the fix compare with those from before the problem, and
// `unfixed` is how the covered batches compare with those that have the fix.
pub data Fix { progress: Progress, since: Judgement, unfixed: Judgement }

// `batches` counts those that the problem covers, and `now` is how they compare with earlier ones.
pub data Standing { problem: Problem, batches: Int, now: Judgement, fix: Fix? }

// The batches that bear on one problem. `next` is when the part's next problem begins.
data Pools { problem: Problem, next: time.Date?, earlier: Pool, covered: Pool, fixed: Pool }

fn Pools.add(edit self, history: History, served: Cohort, left_out: Set<Subject>) {
  part = @problem.part
  built = history.batch.built
  if built < @problem.from {
    if not left_out.has(Subject { batch: history.batch.name, part }) {
      @earlier.add(history, served, part)
    }
  } else if @problem.covers(built) {
    @covered.add(history, served, part)
  } else if not (@next is some(next) and next <= built) {
    @fixed.add(history, served, part)
  }
}

// "Normal" isn't enough to call a fix better, since too little service looks normal too.
fn Pools.fix(self, policy: Policy) -> Fix {
  since = @fixed.against(@earlier, policy)
  unfixed = @covered.against(@fixed, policy)
  progress: Progress = if since.verdict is :excess {
    :still_failing
  } else if unfixed.verdict is :excess {
    :better
  } else {
    :unclear
  }

  Fix { progress, since, unfixed }
}

fn Pools.standing(self, policy: Policy) -> Standing {
  Standing {
    problem: @problem,
    batches: @covered.batches,
    now: @covered.against(@earlier, policy),
    fix: if @problem.fixed is none { none } else { @fix(policy) },
  }
}

// Returns an item for each problem, in their order.
pub fn of_all(problems: Problems, current: Study, left_out: Set<Subject>) -> List<Standing> {
  if problems.all.is_empty() { return [] }
  young_days = current.policy.young_months * cohort.days_per_month
  empty = Pool.empty(young_days)
  var all = problems.all.map(problem => Pools {
    problem,
    next: problems.next_after(problem),
    earlier: empty,
    covered: empty,
    fixed: empty,
  })

  // A cohort is slow to work out, so each is shared by all the problems.
  for history in current.fleet.histories {
    served = Cohort.of(history, current.delays, current.as_of, young_days)
    for edit pools in all { pools.add(history, served, left_out) }
  }

  all.map(pools => pools.standing(current.policy))
}
