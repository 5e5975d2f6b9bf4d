// Each side is its machines and its failures.
fn age(own: (Int, Int), earlier: (Int, Int)) -> AgePair {
  AgePair {
    own: Experience { machines: own.0, exposure: own.0, failures: own.1 },
    earlier: Experience { machines: earlier.0, exposure: earlier.0, failures: earlier.1 },
  }
}

fn evidence(failures: Int, expected: Expected, chance: F64) -> Evidence {
  Evidence { failures, not_compared: 0, expected, chance }
}

test "each age is expected to fail at the earlier rate for that age" {
  ages = [age((1000, 9), (2000, 20)), age((100, 1), (2000, 2))]
  expect ages.all(each => each.is_comparable(Policy {}))
  found = weigh(ages, Policy {})
  expect (found.failures, found.expected) == (10, 10.1)
}

test "an age is left out unless the batch and enough earlier machines have reached it" {
  ages = [age((500, 1), (200, 1)), age((500, 50), (199, 0)), age((0, 0), (900, 70))]
  expect ages.map(each => each.is_comparable(Policy {})) == [true, false, false]
  found = weigh(ages, Policy {})
  expect (found.failures, found.expected) == (1, 2.5)
  expect found.not_compared == 50
}

test "a spotless past is only as convincing as it is large" {
  expect (weigh([age((200, 3), (200, 0))], Policy {}).chance - 0.125).abs() < 1e-12
  expect (weigh([age((200, 3), (19_800, 0))], Policy {}).chance - 1e-6).abs() < 1e-12
  expect weigh([age((200, 0), (200, 0))], Policy {}).chance == 1.0
}

test "below the minimum sample there's no verdict, however bad it looks" {
  terrible = evidence(199, 0, 0.0)
  expect judge(199, 5000, terrible, Policy {}) == :too_few_machines
  expect judge(5000, 199, terrible, Policy {}) == :no_baseline
  expect judge(200, 200, terrible, Policy {}) == :excess
}

test "an excess has to be many enough, large enough and unlikely enough" {
  expect judge(200, 200, evidence(3, 2, 0.0001), Policy {}) == :excess
  expect judge(200, 200, evidence(2, 0, 0.0), Policy {}) == :normal
  expect judge(200, 200, evidence(3, 2.01, 0.0), Policy {}) == :normal
  expect judge(200, 200, evidence(3, 0, 0.00011), Policy {}) == :normal
}

test "failures that aren't compared only take the place of a normal verdict" {
  quiet = evidence(0, 0, 1.0)
  expect judge(200, 200, Evidence { ..quiet, not_compared: 2 }, Policy {}) == :normal
  expect judge(200, 200, Evidence { ..quiet, not_compared: 3 }, Policy {}) == :not_compared
  expect judge(200, 199, Evidence { ..quiet, not_compared: 3 }, Policy {}) == :no_baseline
  expect judge(200, 200, Evidence { ..evidence(9, 0, 0.0), not_compared: 3 }, Policy {}) == :excess
}
