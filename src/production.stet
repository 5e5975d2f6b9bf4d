// What the factory built: the serial ranges of each batch.
import bytes { Bytes }
import time
import ./serial { Serial, SerialRange }

// One run of serial numbers. A batch may have several.
pub data Lot { batch: Text, built: time.Date, serials: SerialRange }

// A batch was built on the day that its first lot was.
pub data Batch { name: Text, built: time.Date, ranges: List<SerialRange> }

// The lots are in order of serial number, and no two overlap.
pub type Production { pub readonly lots: List<Lot> = [] }

pub Production is Bytes

pub data Overlap { first: Lot, second: Lot }

pub Overlap is Shown {
  fn text(self) -> Text {
    "batch {@first.batch} ({@first.serials}) overlaps batch {@second.batch} ({@second.serials})"
  }
}

pub fn Production.new() -> Production { Production {} }

// Each batch that `lots` names gets just those lots, so that a mistake can be corrected.
pub fn Production.update(edit self, lots: [Lot]) {
  claim if fails { identical(self, old self) }

  named = Set.of(lots.map(lot => lot.batch))
  var merged = @lots.filter(lot => not named.has(lot.batch))
  merged.extend(lots)
  merged.sort_by(lot => (lot.serials.prefix[..], lot.serials.first))
  merged.dedup()
  for at in 1..merged.size {
    if merged[at - 1].serials.overlaps(merged[at].serials) {
      fail Overlap { first: merged[at - 1], second: merged[at] }
    }
  }

  @lots = merged
}

pub fn Production.lot_of(self, serial: Serial) -> read Lot? {
  claim if result is some(lot) { lot.serials.has(serial) }

  after = @lots.partition_point(lot => {
    (lot.serials.prefix[..], lot.serials.first) <= (serial.prefix[..], serial.number)
  })

  if after > 0 and @lots[after - 1].serials.has(serial) { @lots[after - 1] } else { none }
}

// Writes a serial with its leading zeros, if it's in a lot that says how many it has.
pub fn Production.label(self, serial: Serial) -> Text {
  if @lot_of(serial) is some(lot) { lot.serials.label(serial.number) } else { "{serial}" }
}

// Returns the batches, oldest first.
pub fn Production.batches(self) -> List<Batch> {
  var by_name = Map<Text, Batch>()
  for lot in @lots {
    edit batch =
      by_name.get_or_insert(lot.batch, Batch { name: lot.batch, built: lot.built, ranges: [] })
    if lot.built < batch.built { batch.built = lot.built }
    batch.ranges.push(lot.serials)
  }

  by_name.values().sorted_by(batch => (batch.built, batch.name[..]))
}
