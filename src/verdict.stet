// Weighs one part's failures in a batch against those of earlier batches at equal ages.
import ./binomial
import ./cohort { Experience }
import ./policy { Policy }

// A number of failures that's an average, and so needn't be whole.
pub type Expected = Decimal(2)

// One day of age, in the batch and in all earlier batches together.
pub data AgePair { own: Experience, earlier: Experience }

// This covers only the ages that could be compared. `expected` is how many failures the batch would
// have had at the earlier batches' rates, and `chance` is how often luck alone gives it this many.
pub data Evidence { days_compared: Size, failures: Int, expected: Expected, chance: F64 }

pub table Verdict  | label: Str {
  too_few_machines | "no verdict: too few sold"
  no_baseline      | "no verdict: too few earlier machines"
  normal           | "normal"
  excess           | "failing more often"
}

pub fn AgePair.is_comparable(self, policy: Policy) -> Bool {
  @own.exposure > 0 and @earlier.exposure > 0 and @earlier.machines >= policy.min_machines
}

// If the batch is like the earlier ones, then each failure at an age falls to it in proportion to
// its exposure. Testing that allows for the luck in the earlier batches' rates too, even when those
// are 0. Using the average proportion for all ages can only overstate a small chance (Hoeffding,
// 1956).
pub fn weigh(ages: [AgePair], policy: Policy) -> Evidence {
  var days_compared = 0, failures = 0, all_failures = 0, expected = 0.0, fair_share = 0.0
  for age in ages {
    if not age.is_comparable(policy) { continue }
    own = F64(age.own.exposure)
    earlier = F64(age.earlier.exposure)
    both_failures = age.own.failures + age.earlier.failures
    days_compared += 1
    failures += age.own.failures
    all_failures += both_failures
    expected += F64(age.earlier.failures) * own / earlier
    fair_share += F64(both_failures) * own / (own + earlier)
  }

  Evidence {
    days_compared,
    failures,
    expected: Expected.from_float(expected, :half_up) else panic("no fleet has that many machines"),
    chance: if failures == 0 {
      1.0
    } else {
      binomial.at_least(failures, all_failures, fair_share / F64(all_failures))
    },
  }
}

// Returns the reason that a batch can't be judged, if there is one.
pub fn withheld(machines: Int, earlier_machines: Int, policy: Policy) -> Verdict? {
  if machines < policy.min_machines { return :too_few_machines }
  if earlier_machines < policy.min_machines { :no_baseline } else { none }
}

pub fn judge(machines: Int, earlier_machines: Int, evidence: Evidence, policy: Policy) -> Verdict {
  claim (result is :too_few_machines) == (machines < policy.min_machines)
  claim (result is :normal | :excess)
    == (machines >= policy.min_machines and earlier_machines >= policy.min_machines)

  // Whatever the settings are, nobody is warned about a batch that's no worse than expected.
  claim if result is :excess { evidence.failures * 100 > evidence.expected.units }

  if withheld(machines, earlier_machines, policy) is some(reason) { return reason }
  is_excess = evidence.failures >= policy.min_failures
    and evidence.failures * 10_000 >= evidence.expected.units * policy.min_ratio.units
    and evidence.chance * F64(policy.odds) <= 1.0
  if is_excess { :excess } else { :normal }
}
