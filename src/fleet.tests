import ./samples { day, lot, machine, sale, visit }

// Batch A has the machines 0 to 9, and was built on day 10. Each claim has the day it was received.
fn fleet_of(sales: [Sale], claims: [(Visit, Int)]) -> Fleet {
  var production = Production.new(), records = Records.new()
  production.update([lot("A", 10, 0, 9)]) catch _ { panic("one lot can't overlap") }
  for each in sales { records.add_sale(each) }
  for (each, received) in claims { records.add_claim(each, day(received)) }
  link(production, records)
}

test "only sold machines are in service, each from its earliest sale" {
  fleet = fleet_of([sale(1, 50), sale(1, 20), sale(1, 60), sale(2, 20), sale(3, 10)], [])
  expect fleet.histories[0].sales == Map.of_pairs([(day(20), 2), (day(10), 1)])
}

test "repeat visits are one failure, dated by the first even if that's claimed last" {
  fleet = fleet_of(
    [sale(1, 20)],
    [(visit(1, "pump", 40), 41), (visit(1, "pump", 30), 70), (visit(1, "pump", 90), 91)],
  )
  expect fleet.histories[0].failures == [
    Failure {
      serial: machine(1),
      part: "pump",
      sold: day(20),
      failed: day(30),
      received: day(41),
      claim_number: 0,
    },
  ]
}

test "another part or another machine is another failure" {
  fleet = fleet_of(
    [sale(1, 20), sale(2, 20)],
    [(visit(1, "pump", 20), 41), (visit(1, "door", 40), 41), (visit(2, "pump", 40), 41)],
  )
  expect fleet.histories[0].failures.map(failure => failure.age()) == [0, 20, 20]
}

test "a claim that's sent again keeps its number and its earliest date" {
  again = visit(1, "pump", 30)
  fleet =
    fleet_of([sale(1, 20)], [(again, 50), (visit(1, "door", 30), 50), (again, 40), (again, 60)])
  expect fleet.histories[0].failures.map(failure => (failure.claim_number, failure.received))
    == [(0, day(40)), (1, day(50))]
}

test "what can't be linked is set aside, and hides nothing that can" {
  fleet = fleet_of(
    [sale(77, 20), sale(1, 9), sale(1, 20)],
    [
      (visit(77, "pump", 30), 30),
      (visit(2, "pump", 30), 30),
      (visit(1, "pump", 19), 30),
      (visit(1, "pump", 25), 30),
    ],
  )
  expect fleet.unlinked_sales == [(sale(77, 20), :no_batch), (sale(1, 9), :sold_before_built)]
  expect fleet.unlinked_claims.map(each => each.1) == [:no_batch, :not_sold, :failed_before_sale]
  expect fleet.histories[0].machines_sold() == 1
  expect fleet.histories[0].failures.map(failure => failure.age()) == [5]
}

test "a claim whose machine was sold before it was built isn't said to have no sale" {
  fleet = fleet_of([sale(1, 9)], [(visit(1, "pump", 30), 30)])
  expect fleet.unlinked_claims == [(visit(1, "pump", 30), :sold_before_built)]
}
