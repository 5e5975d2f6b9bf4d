// The code compares a problem's batches in a study that ends on the last settled day. This shows
// that it comes to the same as following each machine through its settled days.
part of standing

import ../verdict

proof fn history_keeps_settled_days(
  settled_history: History,
  history: History,
  part: Str,
  age: Int,
  settled_study: Study,
  current: Study,
) {
  require settled_study.is_settled_from(current),
    facts.is_history_until(settled_history, history, settled_study.as_of)
  require facts.is_consistent(history)
  claim facts.machines_at(settled_history, age, settled_study.as_of)
    == facts.settled_machines_at(history, age, current.as_of, current.delays)
  claim facts.failures_at(settled_history, part, age)
    == facts.settled_failures_at(history, part, age, current.as_of, current.delays)
  claim facts.exposure_at(settled_history, part, age, settled_study.as_of, settled_study.delays)
    == facts.settled_exposure_at(history, part, age, current.as_of, current.delays)

  // A failure that came before a settled day was on one too.
  prove every machine in history.machines {
    if facts.is_settled(machine.sold, age, current.as_of, current.delays) {
      facts.has_failed_before(settled_history.failures, machine.serial, part, age)
        == facts.has_failed_before(history.failures, machine.serial, part, age)
    }
  }
}

proof fn sums_keep_settled_days(
  settled_histories: [History],
  histories: [History],
  keep: fn(History) -> Bool,
  part: Str,
  age: Int,
  settled_study: Study,
  current: Study,
) {
  require settled_study.is_settled_from(current),
    facts.are_histories_until(settled_histories, histories, settled_study.as_of)
  require every at, history in histories {
    facts.is_consistent(history) and keep(settled_histories[at]) == keep(history)
  }

  decreases histories.size
  claim settled_histories.filter(keep)
      .sum(each => facts.machines_at(each, age, settled_study.as_of))
    == histories.filter(keep)
      .sum(each => facts.settled_machines_at(each, age, current.as_of, current.delays))
  claim settled_histories.filter(keep).sum(each => facts.failures_at(each, part, age))
    == histories.filter(keep)
      .sum(each => facts.settled_failures_at(each, part, age, current.as_of, current.delays))
  claim settled_histories.filter(keep)
      .sum(each => facts.exposure_at(each, part, age, settled_study.as_of, settled_study.delays))
    == histories.filter(keep)
      .sum(each => facts.settled_exposure_at(each, part, age, current.as_of, current.delays))

  if histories.size > 0 {
    last = histories.size - 1
    history_keeps_settled_days(
      settled_histories[last],
      histories[last],
      part,
      age,
      settled_study,
      current,
    )
    sums_keep_settled_days(
      settled_histories[..last],
      histories[..last],
      keep,
      part,
      age,
      settled_study,
      current,
    )
  }
}

proof fn goes_by_settled_days(
  judged: Judgement,
  problem: Problem,
  problems: Problems,
  settled_study: Study,
  current: Study,
) {
  require settled_study.is_settled_from(current)
  require judged.compares(
    covered_among(settled_study.fleet.histories, problem),
    fixed_among(settled_study.fleet.histories, problem, problems),
    problem.part,
    settled_study,
  )
  claim judged.compares_settled(
    covered_among(current.fleet.histories, problem),
    fixed_among(current.fleet.histories, problem, problems),
    problem.part,
    current,
  )

  settled_histories = settled_study.fleet.histories
  histories = current.fleet.histories
  prove every age, pair in judged.ages {
    current.is_settled_experience(pair.own, covered_among(histories, problem), problem.part, age)
  } by {
    sums_keep_settled_days(
      settled_histories,
      histories,
      history => problem.from <= history.batch.built and not has_fix(history, problem),
      problem.part,
      age,
      settled_study,
      current,
    )
  }

  prove every age, pair in judged.ages {
    current.is_settled_experience(
      pair.earlier,
      fixed_among(histories, problem, problems),
      problem.part,
      age,
    )
  } by {
    sums_keep_settled_days(
      settled_histories,
      histories,
      history => problem.from <= history.batch.built
        and has_fix(history, problem)
        and not problems.has_next_begun(problem, history.batch.built),
      problem.part,
      age,
      settled_study,
      current,
    )
  }

  prove judgement.sold_in(covered_among(settled_histories, problem), settled_study)
    == judged.ages[0].own.machines
  prove judgement.sold_in(fixed_among(settled_histories, problem, problems), settled_study)
    == judged.ages[0].earlier.machines
}

proof fn has_settled_age(
  judged: Judgement,
  covered: [History],
  fixed: [History],
  part: Str,
  current: Study,
) {
  require judged.compares_settled(covered, fixed, part, current)
  claim if judged.verdict is :excess {
    any age in 0..current.young_days() {
      covered.sum(history => facts.failures_at(history, part, age)) > 0
        and judgement.settled_at(fixed, age, current) >= current.policy.min_machines
    }
  }

  if judged.ages.find_where(
    pair => verdict.is_compared(pair, current.policy) and pair.own.failures > 0
  ) is some(age) {
    prove covered.sum(
      each => facts.settled_failures_at(each, part, age, current.as_of, current.delays)
    ) <= covered.sum(history => facts.failures_at(history, part, age))
  }
}
