import ./samples { day, lot, machine }

fn production_of(lots: [Lot]) -> Production {
  var production = Production.new()
  production.update(lots)
  production
}

test "a serial is found only inside a range with its prefix" {
  production = production_of([lot("B", 7, 20, 29), lot("A", 0, 10, 19)])
  expect production.lot_of(machine(each(10, 19)))?.batch == "A"
  expect production.lot_of(machine(each(20, 29)))?.batch == "B"
  expect production.lot_of(machine(each(9, 30))) is none
  expect production.lot_of(Serial { prefix: each("D", "DX"), number: 15 }) is none
}

test "a batch that's named again is replaced, and the others stay" {
  var production = production_of([lot("A", 0, 10, 99), lot("B", 7, 100, 109)])
  production.update([lot("A", 0, 10, 19), lot("A", 0, 10, 19), lot("C", 9, 20, 29)])
  expect production.lots == [lot("A", 0, 10, 19), lot("C", 9, 20, 29), lot("B", 7, 100, 109)]
}

test "batches are listed by the day of their first lot" {
  batches = production_of([lot("A", 5, 0, 9), lot("B", 9, 10, 19), lot("B", 2, 20, 29)]).batches()
  expect batches.map(batch => (batch.name, batch.built, batch.ranges.size))
    == [("B", day(2), 2), ("A", day(5), 1)]
}

test "names are put in the order of their batches" {
  production = production_of([lot("A", 5, 0, 9), lot("C", 2, 10, 19), lot("B", 2, 20, 29)])
  expect production.oldest_first(["A", "C", "B"]) == ["B", "C", "A"]
  expect production.oldest_first(["A", "C"]) == ["C", "A"]
}

test "lots are refused just when two share a serial, and then every serial is found" (
  spans: List<(u8, u8)>,
) {
  lots = List.filled_by(
    spans.size,
    at => lot("{at}", 0, spans[at].0, Int(spans[at].0) + spans[at].1 % 8),
  )
  if any number in 0..270 { lots.count(each => each.serials.has(machine(number))) > 1 } {
    expect production_of(lots) fails Overlap { .. }
    return
  }

  production = production_of(lots)
  for number in 0..270 {
    expect production.lot_of(machine(number))?.batch
      == lots.first_where(each => each.serials.has(machine(number)))?.batch
  }
}

test "saved lots that overlap or are out of order aren't read" {
  first = lot("A", 0, 10, 19)
  expect bytes.try_decode<Production>(bytes.encode(Unchecked {
    lots: [first, lot("B", 0, 20, 29)],
  })) is not none

  expect bytes.try_decode<Production>(bytes.encode(Unchecked {
    lots: [first, lot("B", 0, each(0, 19), 29)],
  })) is none
}

// This is saved just as a Production is, but may hold anything.
data Unchecked { lots: List<Lot> }

Unchecked is Bytes
