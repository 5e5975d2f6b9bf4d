// Allows for claims that arrive late. If only 40% of the claims for a failure 5 days ago can have
// arrived by now, then that day counts for 40% of a day when failures are compared.
import time
import ./fleet { Failure }

// Shares are in millionths, so that sums are exact and don't depend on the order of the input.
pub const whole = 1_000_000

// A few slow claims could otherwise bring a share to 0, and then one prompt claim would look like
// an epidemic.
const least_share = 100_000

// Only the oldest failures have had time to show the longest delays, so one late claim for those
// could speak for half of all claims. It speaks for at most this many.
const most_spoken_for = 20

// A day is settled once this percentage of its claims are in.
pub const settled_percent = 90

pub type Share = Int where least_share <= it <= whole

// `shares[n]` is the share of claims that arrive within n days. Past its end, they all have.
pub type Delays { shares: List<Share> }

fn delay_of(failure: Failure) -> Int { time.days_between(failure.failed, failure.received) }

spec fn took(failure: Failure) -> Int { time.days_between(failure.failed, failure.received) }

spec fn days_since(failure: Failure, as_of: time.Date) -> Int {
  time.days_between(failure.failed, as_of)
}

// The share that arrives in less than `days`, given the share that arrives within them. It goes by
// the failures that are at least that old, and were heard of within that time.
spec fn share_before(share: Int, days: Int, failures: [Failure], as_of: time.Date) -> Int {
  witnesses = failures.count(failure => took(failure) <= days <= days_since(failure, as_of))
  slowest = failures.count(failure => took(failure) == days)
  lowest = share - slowest * (most_spoken_for * whole).ceil_div(max(failures.size, 1))
  max(share * (witnesses + 1 - slowest) / (witnesses + 1), max(lowest, least_share))
}

pub spec fn Delays.is_estimate_from(self, failures: [Failure], as_of: time.Date) -> Bool {
  opaque
  (every failure in failures {
    0 <= took(failure) < @shares.size and took(failure) <= days_since(failure, as_of)
  })
    and (@shares.last() else whole) == whole
    and every days in 1..@shares.size {
      @shares[days - 1] == share_before(@shares[days], days, failures, as_of)
    }
}

// Recent failures are known only if their claims were quick, so a plain average would be too
// hopeful. This is the Kaplan-Meier estimate in reverse time, in which a failure only bears on the
// delays that it has had time to show.
fn arrival_shares(failures: [Failure], as_of: time.Date) -> List<Share> {
  proved require every failure in failures { 0 <= took(failure) <= days_since(failure, as_of) }
  claim every failure in failures { took(failure) < result.size }
  claim (result.last() else whole) == whole
  claim every days in 1..result.size {
    result[days - 1] == share_before(result[days], days, failures, as_of)
  }

  longest = failures.map(delay_of).max() else return []
  var with_delay = List.filled(longest + 1, 0), with_time_for = List.filled(longest + 1, 0)
  for done, failure in failures {
    invariant with_delay.size == longest + 1 and with_time_for.size == longest + 1
    invariant every days, count in with_delay {
      count == failures[..done].count(each => took(each) == days)
    }

    invariant every days, count in with_time_for {
      count == failures[..done].count(each => min(days_since(each, as_of), longest) == days)
    }

    with_delay[delay_of(failure)] += 1
    with_time_for[min(time.days_between(failure.failed, as_of), longest)] += 1
  }

  most_for_one = (most_spoken_for * whole).ceil_div(failures.size)
  var shares = List<Share>(), share: Share = whole, witnesses = 0
  for delay in reverse 0..longest + 1 {
    invariant shares.size == longest + 1 - delay
    invariant witnesses
      == failures.count(each => took(each) < delay <= min(days_since(each, as_of), longest))
    invariant (shares.first() else share) == whole
    invariant if shares.last() is some(last) { share == share_before(last, delay, failures, as_of) }
    invariant every at in 1..shares.size {
      shares[at] == share_before(shares[at - 1], longest + 1 - at, failures, as_of)
    }

    shares.push(share)
    witnesses += with_time_for[delay]
    prove witnesses == failures.count(each => took(each) <= delay <= days_since(each, as_of))

    // One imaginary prompt claim keeps the share above 0 when every witness was this slow.
    quicker = witnesses + 1 - with_delay[delay]
    lowest = share - with_delay[delay] * most_for_one
    share = max(share * quicker / (witnesses + 1), max(lowest, least_share))
    witnesses -= with_delay[delay]
  }

  shares.reversed()
}

pub fn estimate(failures: [Failure], as_of: time.Date) -> Delays {
  require failures.all(
    failure => 0 <= delay_of(failure) <= time.days_between(failure.failed, as_of)
  )
  claim result.is_estimate_from(failures, as_of)

  Delays { shares: arrival_shares(failures, as_of) }
}

// What a day of service counts for, if it was this long ago. One that's still to come counts for
// nothing.
pub spec fn Delays.weight(self, days_ago: Int) -> Int {
  if days_ago < 0 { 0 } else if days_ago < @shares.size { @shares[days_ago] } else { whole }
}

// The share of the claims that are in by now, for failures on this day.
pub fn Delays.share(self, days_ago: Size) -> Share {
  claim result == @weight(days_ago)

  if days_ago < @shares.size { @shares[days_ago] } else { whole }
}

// Returns how many days it takes for this percentage of claims to arrive, or none if there are no
// claims to go by.
pub fn Delays.days_until(self, percent: Int) -> Int? {
  @shares.find_where(share => share * 100 >= percent * whole)
}

// The same weights, but counted back from a day that's so many days ago.
pub fn Delays.counted_from(self, days_ago: Size) -> Delays {
  claim every before: Int {
    result.weight(before) == if before < 0 { 0 } else { @weight(days_ago + before) }
  }

  Delays { shares: @shares[min(days_ago, @shares.size)..] }
}

// A day is settled once it's this many days old, which is when 90% of its claims are in.
pub spec fn Delays.settling_days(self) -> Int {
  claim result >= 0

  @shares.find_where(share => share >= 900_000) else 0
}

// If any claim has taken longer than so many days, then a day that recent doesn't count in full.
// Nor does a day ever count for more than an earlier one.
pub proof fn allows_for_slow_claims(
  late: Delays,
  failures: [Failure],
  as_of: time.Date,
  days_ago: Size,
) {
  require late.is_estimate_from(failures, as_of)
  decreases late.shares.size - days_ago
  claim late.weight(days_ago) <= late.weight(days_ago + 1) <= whole
  claim (late.weight(days_ago) < whole) == failures.any(failure => took(failure) > days_ago)

  if days_ago + 1 < late.shares.size {
    allows_for_slow_claims(late, failures, as_of, days_ago + 1)
    prove failures.count(failure => took(failure) == days_ago + 1)
      <= failures.count(failure => took(failure) <= days_ago + 1 <= days_since(failure, as_of))
  }
}

// A few slow claims can't make all claims look slow. If one in a thousand has taken longer than so
// many days, then a day that long ago still counts for 98%.
pub proof fn slow_claims_have_limited_say(
  late: Delays,
  failures: [Failure],
  as_of: time.Date,
  days_ago: Size,
) {
  require late.is_estimate_from(failures, as_of), failures.size > 0
  decreases late.shares.size - days_ago
  claim whole - late.weight(days_ago)
    <= failures.count(failure => took(failure) > days_ago) * (20 * whole).ceil_div(failures.size)

  if days_ago + 1 < late.shares.size {
    slow_claims_have_limited_say(late, failures, as_of, days_ago + 1)
    prove failures.count(failure => took(failure) > days_ago)
      == failures.count(failure => took(failure) > days_ago + 1)
        + failures.count(failure => took(failure) == days_ago + 1)
  }
}
