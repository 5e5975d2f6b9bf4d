import ./samples { day, pump_failure }

fn failure(failed: Int, delay: Int) -> Failure { pump_failure(0, failed, failed + delay) }

test "with no claims to go by, every day counts in full" {
  delays = estimate([], day(9))
  expect delays.share(each(0, 3)) == whole
  expect delays.days_until(50) is none
}

test "old claims give their plain shares, with one prompt claim added" {
  delays = estimate([failure(0, 1), failure(0, 1), failure(0, 3)], day(99))
  expect delays.shares == [250_000, 750_000, 750_000, whole]
  expect (delays.share(2), delays.share(4)) == (750_000, whole)
  expect (delays.days_until(50), delays.days_until(90)) == (1, 3)
}

test "a rush of recent prompt claims doesn't make claims look quicker" {
  slow = [failure(0, 0), failure(0, 10), failure(0, 10)]
  rush = List.filled(50, failure(98, 0))
  expect estimate(slow, day(99)).shares[0] == 500_000
  expect estimate(slow + rush, day(99)).shares[0] == 500_000
}

test "one very late claim for the oldest failure doesn't make all claims look slow" {
  usual = List.filled_by(1000, at => failure(1 + at % 300, at % 20))
  delays = estimate(usual + [failure(0, 360)], day(360))
  expect (delays.days_until(50), delays.days_until(90)) == (10, 18)
}

test "the true delays are found, though many slow claims haven't arrived" {
  var arrived = List<Failure>()
  for failed in 0..=60 {
    for delay in [0, 10, 20, 30] {
      if failed + delay <= 60 { arrived.extend(List.filled(20, failure(failed, delay))) }
    }
  }

  shares = estimate(arrived, day(60)).shares
  for (days, true_share) in [(0, 250_000), (10, 500_000), (20, 750_000), (30, whole)] {
    expect (shares[days] - true_share).abs() < 1000
  }
}

test "a day counts for a tenth to a whole, and never for less than a later day" (
  claims: List<(u8, u8)>,
) {
  delays = estimate(claims.map(each => failure(each.0, each.1)), day(510))
  weights = List.filled_by(300, ago => delays.share(ago))
  expect weights.is_sorted() and weights[0] >= whole / 10 and weights[299] == whole
}
