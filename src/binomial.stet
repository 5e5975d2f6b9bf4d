// The binomial distribution.

fn ln_factorial(n: Int) -> F64 { F64(n + 1).ln_gamma() }

// The chance of at least `hits` in `tries`, if each try hits with the chance `p`.
pub fn at_least(hits: Int, tries: Int, p: F64) -> F64 {
  if hits <= 0 { return 1.0 }
  var total = 0.0
  for count in hits..=tries {
    ln_ways = ln_factorial(tries) - ln_factorial(count) - ln_factorial(tries - count)
    term = (ln_ways + F64(count) * p.ln() + F64(tries - count) * (1.0 - p).ln()).exp()
    total += term

    // Past the mean the terms only shrink.
    if F64(count) > F64(tries) * p and term <= total * F64.epsilon() { break }
  }

  total
}

fn is_near(value: F64, exact: F64) -> Bool { (value / exact - 1.0).abs() < 1e-9 }

expect at_least(0, 0, 0.5) == 1.0
expect is_near(at_least(8, 10, 0.5), 56.0 / 1024.0)
expect is_near(at_least(3, 3, 0.01), 1e-6)
expect is_near(at_least(1, 5, 0.2), 1.0 - 0.32768)
expect is_near(at_least(50_001, 100_001, 0.5), 0.5)
expect is_near(at_least(1, 100_000, 0.5), 1.0)
expect at_least(5000, 5000, 0.001) == 0.0
