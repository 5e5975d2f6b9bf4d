// Weighs one part's failures in a batch against those of earlier batches at equal ages.
import ./binomial
import ./cohort { Experience }
import ./policy { Policy }

// A number of failures that's an average, and so needn't be whole.
pub type Expected = Decimal(2)

// One day of age, in the batch and in all earlier batches together.
pub data AgePair { own: Experience, earlier: Experience }

// `not_compared` counts the young failures at ages that couldn't be compared, and the rest covers
// only the ages that could. `expected` is how many failures the batch would have had at the earlier
// batches' rates, and `chance` is how often luck alone gives it this many.
pub data Evidence { failures: Int, not_compared: Int, expected: Expected, chance: F64 }

// With too few machines there are no figures, since they would be read as a verdict.
pub table Verdict  | label: Str                             | has_figures: Bool {
  too_few_machines | "no verdict: too few sold"             | false
  no_baseline      | "no verdict: too few earlier machines" | false
  not_compared     | "no verdict: failures not compared"    | true
  normal           | "normal"                               | true
  excess           | "failing more often"                   | true
}

// An age is compared once the batch, and the minimum sample of earlier machines, have reached it.
pub spec fn is_compared(age: AgePair, policy: Policy) -> Bool {
  age.own.exposure > 0 and age.earlier.exposure > 0 and age.earlier.machines >= policy.min_machines
}

pub fn AgePair.is_comparable(self, policy: Policy) -> Bool {
  claim result == is_compared(self, policy)

  @own.exposure > 0 and @earlier.exposure > 0 and @earlier.machines >= policy.min_machines
}

// Each compared age adds the earlier batches' rate at that age, times the batch's own exposure.
spec fn prediction(ages: [AgePair], policy: Policy) -> F64 {
  // Failures that earlier machines only had at other ages excuse nothing.
  claim if ages.all(age => age.own.exposure == 0 or age.earlier.failures == 0) { result == 0.0 }

  last = ages.last() else return 0.0
  younger = prediction(ages[..ages.size - 1], policy)
  if not is_compared(last, policy) { return younger }
  younger + F64(last.earlier.failures) * F64(last.own.exposure) / F64(last.earlier.exposure)
}

// If the batch is like the earlier ones, then each failure at an age falls to it in proportion to
// its exposure. Testing that allows for the luck in the earlier batches' rates too, even when those
// are 0. Using the average proportion for all ages can only overstate a small chance (Hoeffding,
// 1956).
pub fn weigh(ages: [AgePair], policy: Policy) -> Evidence {
  claim result.failures
    == ages.sum(age => if is_compared(age, policy) { age.own.failures } else { 0 })
  claim result.failures + result.not_compared == ages.sum(age => age.own.failures)
  claim Expected.from_float(prediction(ages, policy), :half_up) == result.expected

  var failures = 0, all_failures = 0, not_compared = 0, expected = 0.0, fair_share = 0.0
  for age in ages {
    if not age.is_comparable(policy) {
      not_compared += age.own.failures
      continue
    }

    own = F64(age.own.exposure)
    earlier = F64(age.earlier.exposure)
    both_failures = age.own.failures + age.earlier.failures
    failures += age.own.failures
    all_failures += both_failures
    expected += F64(age.earlier.failures) * own / earlier
    fair_share += F64(both_failures) * own / (own + earlier)
  }

  Evidence {
    failures,
    not_compared,
    expected: Expected.from_float(expected, :half_up) else panic("no fleet has that many machines"),
    chance: if failures == 0 {
      1.0
    } else {
      binomial.at_least(failures, all_failures, fair_share / F64(all_failures))
    },
  }
}

// Returns the reason that a batch can't be judged, if there is one.
pub fn withheld(machines: Int, earlier_machines: Int, policy: Policy) -> Verdict? {
  if machines < policy.min_machines { return :too_few_machines }
  if earlier_machines < policy.min_machines { :no_baseline } else { none }
}

// The failures are many enough, far enough above the prediction, and unlikely enough.
pub spec fn is_alarming(evidence: Evidence, policy: Policy) -> Bool {
  evidence.failures >= policy.min_failures
    and evidence.failures * 100 * 100 >= evidence.expected.units * policy.min_ratio.units
    and evidence.chance * F64(policy.odds) <= 1.0
}

pub spec fn verdict_on(
  machines: Int,
  earlier_machines: Int,
  evidence: Evidence,
  policy: Policy,
) -> Verdict {
  if machines < policy.min_machines { return :too_few_machines }
  if earlier_machines < policy.min_machines { return :no_baseline }
  if is_alarming(evidence, policy) { return :excess }
  if evidence.not_compared >= policy.min_failures { :not_compared } else { :normal }
}

pub fn judge(machines: Int, earlier_machines: Int, evidence: Evidence, policy: Policy) -> Verdict {
  claim result == verdict_on(machines, earlier_machines, evidence, policy)
  claim (result is :too_few_machines) == (machines < policy.min_machines)
  claim (result is :not_compared | :normal | :excess)
    == (machines >= policy.min_machines and earlier_machines >= policy.min_machines)

  // Whatever the settings are, nobody is warned about a batch that's no worse than expected.
  claim if result is :excess { evidence.failures * 100 > evidence.expected.units }

  if withheld(machines, earlier_machines, policy) is some(reason) { return reason }
  is_excess = evidence.failures >= policy.min_failures
    and evidence.failures * 10_000 >= evidence.expected.units * policy.min_ratio.units
    and evidence.chance * F64(policy.odds) <= 1.0
  if is_excess { return :excess }
  if evidence.not_compared >= policy.min_failures { :not_compared } else { :normal }
}
