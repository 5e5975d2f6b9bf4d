// Compares every batch with those that were built before it.
import time
import ./cohort { Cohort }
import ./delays { Delays }
import ./fleet { Failure, Fleet, History }
import ./policy { Policy }
import ./verdict { AgePair, Evidence, Verdict }

// What a case is about.
pub data Subject { batch: Text, part: Text }

// `failures` are those that the evidence counts.
pub data Finding { verdict: Verdict, evidence: Evidence, failures: List<Failure> }

// A batch, beside all the batches that were built on an earlier day.
pub data Comparison { history: read History, own: read Cohort, earlier: read Cohort }

pub data Study { fleet: Fleet, delays: Delays, as_of: time.Date, policy: Policy }

pub fn Study.new(take linked: Fleet, as_of: time.Date, policy: Policy) -> Study {
  failures = linked.histories.flat_map(history => history.failures)
  Study { delays: delays.estimate(failures, as_of), fleet: linked, as_of, policy }
}

// Goes from the oldest batch to the newest.
pub fn Study.each_comparison(self, handle: fn(Comparison)) {
  young_days = @policy.young_months * cohort.days_per_month
  var earlier = Cohort.empty(young_days)
  for same_day in @fleet.histories.chunks_by(history => history.batch.built) {
    var newest = Cohort.empty(young_days)
    for history in same_day {
      own = Cohort.of(history, @delays, @as_of, young_days)
      handle(Comparison { history, own, earlier })
      newest.add(own)
    }

    earlier.add(newest)
  }
}

// Returns an item for each day of age.
pub fn Comparison.ages(self, part: Str) -> List<AgePair> {
  own = @own.experience(part)
  earlier = @earlier.experience(part)
  List.filled_by(own.size, age => AgePair { own: own[age], earlier: earlier[age] })
}

pub fn Comparison.finding(self, part: Str, policy: Policy) -> Finding {
  claim every failure in result.failures { @history.failures.has(failure) and failure.part == part }
  claim if @own.machines() < policy.min_machines { result.verdict is :too_few_machines }

  ages = @ages(part)
  evidence = verdict.weigh(ages, policy)
  Finding {
    verdict: verdict.judge(@own.machines(), @earlier.machines(), evidence, policy),
    evidence,
    failures: @history.failures.filter(failure => {
      failure.part == part and ages.get(failure.age()) is some(age) and age.is_comparable(policy)
    }),
  }
}

// Has a finding for each part that has failed young in each batch, with the oldest batch first.
pub fn Study.findings(self) -> Map<Subject, Finding> {
  claim every subject, finding in result {
    every failure in finding.failures {
      failure.part == subject.part and any history in @fleet.histories {
        history.batch.name == subject.batch and history.failures.has(failure)
      }
    }
  }

  var findings = Map<Subject, Finding>()
  @each_comparison(comparison => {
    for part in comparison.own.failed_parts() {
      subject = Subject { batch: comparison.history.batch.name, part }
      findings[subject] = comparison.finding(part, @policy)
    }
  })

  findings
}
