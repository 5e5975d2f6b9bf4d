// What the factory built: the serial ranges of each batch.
import bytes { Bytes }
import time
import ./serial { Serial, SerialRange }

// One run of serial numbers. A batch may have several.
pub data Lot { batch: Text, built: time.Date, serials: SerialRange }

// A batch was built on the day that its first lot was.
pub data Batch { name: Text, built: time.Date, ranges: List<SerialRange> }

pub type Production { pub readonly lots: List<Lot> = [] }
  // The lots are in order of serial number, and no two overlap.
  claim every at in 1..@lots.size { comes_before(@lots[at - 1].serials, @lots[at].serials) }

pub Production is Bytes

pub data Overlap { first: Lot, second: Lot }

pub Overlap is Shown {
  fn text(self) -> Text {
    "batch {@first.batch} ({@first.serials}) overlaps batch {@second.batch} ({@second.serials})"
  }
}

spec fn comes_before(a: SerialRange, b: SerialRange) -> Bool {
  if a.prefix == b.prefix { a.last < b.first } else { a.prefix < b.prefix }
}

// The type's claim only compares neighbors, since it's tested whenever a ledger is read.
proof fn all_in_order(lots: [Lot]) {
  require every at in 1..lots.size { comes_before(lots[at - 1].serials, lots[at].serials) }
  claim every j in 0..lots.size {
    every i in 0..j { comes_before(lots[i].serials, lots[j].serials) }
  }

  if lots.size > 0 { all_in_order(lots[..lots.size - 1]) }
}

pub fn Production.new() -> Production { Production {} }

// Each batch that `lots` names gets just those lots, so that a mistake can be corrected.
pub fn Production.update(edit self, lots: [Lot]) {
  claim if fails { identical(self, old self) }
  claim if succeeds {
    every lot: Lot {
      @lots.has(lot)
        == (lots.has(lot) or ((old @lots).has(lot) and lots.all(new => new.batch != lot.batch)))
    }
  }

  named = Set.of(lots.map(lot => lot.batch))
  var merged = @lots.filter(lot => not named.has(lot.batch))
  merged.extend(lots)
  merged.sort_by(lot => (lot.serials.prefix[..], lot.serials.first))
  merged.dedup()
  for at in 1..merged.size {
    if merged[at - 1].serials.overlaps(merged[at].serials) {
      fail Overlap { first: merged[at - 1], second: merged[at] }
    }
  }

  @lots = merged
}

pub fn Production.lot_of(self, serial: Serial) -> read Lot? {
  claim if result is some(lot) { lot.serials.has(serial) and @lots.has(lot) }

  // A serial in any lot is found there, so it belongs to just one.
  claim every lot in @lots {
    if lot.serials.has(serial) { result == lot }
  }

  proof all_in_order(@lots)
  after = @lots.partition_point(lot => {
    (lot.serials.prefix[..], lot.serials.first) <= (serial.prefix[..], serial.number)
  })

  if after > 0 and @lots[after - 1].serials.has(serial) { @lots[after - 1] } else { none }
}

// The day on which one of the lots' ranges was built.
pub fn Production.date_of(self, range: SerialRange) -> time.Date {
  claim every lot in @lots {
    if lot.serials == range { result == lot.built }
  }

  first = Serial { prefix: range.prefix, number: range.first }
  lot = @lot_of(first) else panic("that's the range of a lot")
  lot.built
}

// Writes a serial with its leading zeros, if it's in a lot that says how many it has.
pub fn Production.label(self, serial: Serial) -> Text {
  if @lot_of(serial) is some(lot) { lot.serials.label(serial.number) } else { "{serial}" }
}

// The batch has the range of each of its lots and no other, and the date of the first one built.
pub spec fn is_made_of(batch: Batch, lots: [Lot]) -> Bool {
  batch.ranges == lots.filter(lot => lot.batch == batch.name).map(lot => lot.serials)
    and (any lot in lots { lot.batch == batch.name and lot.built == batch.built })
    and every lot in lots {
      if lot.batch == batch.name { batch.built <= lot.built }
    }
}

// Returns the batches, oldest first.
pub fn Production.batches(self) -> List<Batch> {
  claim every batch in result { is_made_of(batch, @lots) }
  claim every lot in @lots {
    any batch in result { batch.name == lot.batch }
  }

  claim result.all_distinct(batch => batch.name)
  claim every j in 0..result.size {
    every i in 0..j { result[i].built <= result[j].built }
  }

  var by_name = Map<Text, Batch>()
  for at, lot in @lots {
    invariant every name, batch in by_name { batch.name == name and is_made_of(batch, @lots[..at]) }
    invariant every done in @lots[..at] { by_name.has(done.batch) }

    edit batch =
      by_name.get_or_insert(lot.batch, Batch { name: lot.batch, built: lot.built, ranges: [] })
    if lot.built < batch.built { batch.built = lot.built }
    batch.ranges.push(lot.serials)
  }

  by_name.values().sorted_by(batch => (batch.built, batch.name[..]))
}

// Puts some of its batches' names in the order of `batches`.
pub fn Production.oldest_first(self, names: [Text]) -> List<Text> {
  claim every name: Text { result.has(name) == names.has(name) }

  var places = Map<Text, Int>()
  for at, batch in @batches() { places[batch.name] = at }
  names.sorted_by(name => places[name])
}

pub proof fn is_in_one_range(production: Production, batch: Batch, serial: Serial) {
  require is_made_of(batch, production.lots)
  require any lot in production.lots { lot.batch == batch.name and lot.serials.has(serial) }
  claim batch.ranges.count(range => range.has(serial)) == 1

  lots = production.lots
  all_in_order(lots)
  if lots.find_where(lot => lot.batch == batch.name and lot.serials.has(serial)) is some(at) {
    count_differs_at(
      lots,
      at,
      lot => lot.batch == batch.name and lot.serials.has(serial),
      _ => false,
    )
  }
}

pub proof fn has_range_once(production: Production, batch: Batch, range: SerialRange) {
  require is_made_of(batch, production.lots)
  claim batch.ranges.count(each => each == range)
    == Int(any lot in production.lots { lot.batch == batch.name and lot.serials == range })

  lots = production.lots
  all_in_order(lots)
  if lots.find_where(lot => lot.batch == batch.name and lot.serials == range) is some(at) {
    count_differs_at(lots, at, lot => lot.batch == batch.name and lot.serials == range, _ => false)
  }
}
