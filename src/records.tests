import ./samples { day, visit }

// Each claim is a machine, a part and the day that it was received. All failed on day 1.
fn records_of(claims: [(Int, Str, Int)]) -> Records {
  var records = Records.new()
  for (machine, part, received) in claims {
    records.add_claim(visit(machine, part, 1), day(received))
  }

  records
}

test "a merge renames one part's claims, and keeps their order, numbers and dates" {
  var records = records_of([(1, "drain pump", 5), (2, "door", 6), (3, "pump", 7)])
  records.merge("drain pump", "pump")
  wanted = records_of([(1, "pump", 5), (2, "door", 6), (3, "pump", 7)])
  expect records.claims.entry_list() == wanted.claims.entry_list()
}

test "a visit that was claimed under both names keeps its first number and its earliest date" {
  (first, second) = each(("pump", "drain pump"), ("drain pump", "pump"))
  var records = records_of([(1, first, each(5, 9)), (2, "door", 6), (1, second, 5)])
  records.merge("drain pump", "pump")
  expect records.claims == records_of([(1, "pump", 5), (2, "door", 6)]).claims
}

test "a claim that follows a merge is numbered after all that came before" {
  var records = records_of([(1, "pump", 5), (1, "drain pump", 5), (2, "pump", 5)])
  records.merge("drain pump", "pump")
  records.add_claim(visit(3, "pump", 1), day(5))
  expect records.claims.values().map(receipt => receipt.number) == [0, 2, 3]
}
