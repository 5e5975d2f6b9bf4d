// Allows for claims that arrive late. If only 40% of the claims for a failure 5 days ago can have
// arrived by now, then that day counts for 40% of a day when failures are compared.
import time
import ./fleet { Failure }

// Shares are in millionths, so that sums are exact and don't depend on the order of the input.
pub const whole = 1_000_000

// A few slow claims could otherwise bring a share to 0, and then one prompt claim would look like
// an epidemic.
const least_share = 100_000

pub type Share = Int where least_share <= it <= whole

// `shares[n]` is the share of claims that arrive within n days. Past its end, they all have.
pub type Delays { shares: List<Share> }

fn delay_of(failure: Failure) -> Int { time.days_between(failure.failed, failure.received) }

// Recent failures are known only if their claims were quick, so a plain average would be too
// hopeful. This is the Kaplan-Meier estimate in reverse time, in which a failure only bears on the
// delays that it has had time to show.
fn arrival_shares(failures: [Failure], as_of: time.Date) -> List<Share> {
  longest = failures.map(delay_of).max() else return []
  var with_delay = List.filled(longest + 1, 0), with_time_for = List.filled(longest + 1, 0)
  for failure in failures {
    with_delay[delay_of(failure)] += 1
    with_time_for[min(time.days_between(failure.failed, as_of), longest)] += 1
  }

  var shares = List<Share>(), share: Share = whole, witnesses = 0
  for delay in reverse 0..=longest {
    shares.push(share)
    witnesses += with_time_for[delay]

    // One imaginary prompt claim keeps a lone slow one from speaking for all.
    quicker = witnesses + 1 - with_delay[delay]
    share = max(share * quicker / (witnesses + 1), least_share)
    witnesses -= with_delay[delay]
  }

  shares.reversed()
}

// No failure may have been received before it happened, or after `as_of`.
pub fn estimate(failures: [Failure], as_of: time.Date) -> Delays {
  Delays { shares: arrival_shares(failures, as_of) }
}

// What a day of service counts for, if it was this long ago. One that's still to come counts for
// nothing.
pub spec fn Delays.weight(self, days_ago: Int) -> Int {
  if days_ago < 0 { 0 } else if days_ago < @shares.size { @shares[days_ago] } else { whole }
}

// The share of the claims that are in by now, for failures on this day.
pub fn Delays.share(self, days_ago: Size) -> Share {
  claim result == @weight(days_ago)

  if days_ago < @shares.size { @shares[days_ago] } else { whole }
}

// Returns how many days it takes for this percentage of claims to arrive, or none if there are no
// claims to go by.
pub fn Delays.days_until(self, percent: Int) -> Int? {
  @shares.find_where(share => share * 100 >= percent * whole)
}
