import random
import ./ledger { Delivery, Ledger }
import ./samples { claims_for, day, lot, problem, sale }

// A pump that fails at this age, and whose claim then takes this many days.
data Fate { age: Int, delay: Int }

const sold_each_day = 100
const fix_on_sale = 100

// A covered batch goes on sale on day 0, and one with the fix on day 100. Each sells 100 machines a
// day for three days, and its fates befall each day's machines. Returns what's said of the fix on
// each of `run_days`, which count from its first sale.
fn answers(covered: [Fate], fixed: [Fate], run_days: [Int]) -> List<Progress> {
  var delivery = Delivery { lots: [lot("covered", 0, 0, 999), lot("fixed", 50, 1000, 1999)] }
  for (first, on_sale, fates) in [(0, 0, covered), (1000, fix_on_sale, fixed)] {
    for at in 0..3 * sold_each_day {
      sold = on_sale + at / sold_each_day
      delivery.sales.push(sale(first + at, sold))
      fate = fates.get(at % sold_each_day) else continue
      delivery.claims.extend(claims_for([first + at], "pump", sold + fate.age, fate.delay))
    }
  }

  var book = Ledger.new(), heard = List<Progress>()
  for days in run_days {
    today = day(fix_on_sale + days)
    claims = delivery.claims.filter(each => each.received <= today)
    _ = book.run(Delivery { ..delivery, claims }, today)
    book.confirm(problem("seal", "pump", 0, 50))
    fix = of_all(book.problems, book.study(), book.left_out())[0].fix else panic("it has a fix")
    heard.push(fix.progress)
  }

  heard
}

// The covered pumps fail within `last_age` days, and at least a third of their claims take as long
// as any does.
fn draw_fates(edit rng: random.Rng, last_age: Int, slowest: Int) -> List<Fate> {
  is_mixed = rng.below(2) == 0
  List.filled_by(10 + rng.below(50), at => Fate {
    age: rng.below(last_age + 1),
    delay: if is_mixed and at % 3 > 0 { rng.below(slowest + 1) } else { slowest },
  })
}

type Days = Int where 0 <= it <= 45

test "a fix that did nothing is never better, however long the usual claim takes" (
  last_age: Days,
  slowest: Days,
  seed: u64,
) {
  var rng = random.new(seed)
  covered = draw_fates(edit rng, last_age, slowest)
  fixed =
    covered.map(fate => Fate { ..fate, delay: fate.delay + rng.below(slowest - fate.delay + 1) })
  run_days = List.filled_by(12, _ => 2 + rng.below(last_age + slowest + 3)).sorted()
  expect not answers(covered, fixed, run_days).has(:better)
}

test "a fix that worked is better once claims for the same ages could have arrived" (
  last_age: Days,
  slowest: Days,
  seed: u64,
) {
  var rng = random.new(seed)
  expect answers(draw_fates(edit rng, last_age, slowest), [], [2 + last_age + slowest]) == [:better]
}

fn fail_at_five_days(count: Size, delay: Int) -> List<Fate> {
  List.filled(count, Fate { age: 5, delay })
}

test "a good fix waits until the minimum sample has reached the failing age on a settled day" {
  // The second day's sales bring it to 200, and they're 5 days old on day 6.
  expect answers(fail_at_five_days(30, 30), [], [35, 36]) == [:unclear, :better]
}

// These two are where the wait stops. README.md admits both.
test "a fix that did nothing looks better for a while if its claims are slower than any so far" {
  expect answers(fail_at_five_days(30, 10), fail_at_five_days(30, 30), [15, 16, 37])
    == [:unclear, :better, :unclear]
}

test "it does too if its claims are all among the slowest tenth" {
  covered = fail_at_five_days(28, 10) + fail_at_five_days(2, 30)
  expect answers(covered, fail_at_five_days(30, 30), [15, 16, 37]) == [:unclear, :better, :unclear]
}
