// Keeps the ledger in one file of the data folder, so that a change is saved whole or not at all.
import bytes
import crc
import io
import ./ledger { Ledger }

pub data Damaged {}

pub Damaged is Shown {
  fn text(self) -> Text {
    "the data folder's ledger is damaged, or is from a later version"
  }
}

// The file is this mark, the CRC-32 of the rest, and then the ledger. Earlier versions saved just
// the ledger.
const mark = "warranty"

fn file_of(book: Ledger) -> List<u8> {
  encoded = bytes.encode(book)
  concat([mark, crc.crc32(0, encoded).be_bytes(), encoded])
}

fn ledger_in(file: [u8]) -> Ledger? {
  marked = file.strip_prefix(mark) else {
    unchecked = try bytes.try_decode<Ledger>(file)
    return if unchecked.is_plausible() { unchecked } else { none }
  }

  checksum = try marked.be32(0)
  if checksum != crc.crc32(0, marked[4..]) { return none }
  bytes.try_decode<Ledger>(marked[4..])
}

// A folder with no ledger has an empty one.
pub fn load(folder: Path) -> Ledger {
  saved = io.read("{folder}/ledger") catch io.Error { reason: :missing, .. } { return Ledger.new() }
  ledger_in(saved) else fail Damaged {}
}

// Applies a change, while other commands wait their turn, and prints the text that it returns.
//
// It prints first, because a saved case isn't announced as new again. If it's stopped in between,
// the engineers may hear of a case twice, but they can't miss one.
pub fn change<E>(folder: Path, apply: fn(edit Ledger) -> Text fails E) {
  claim before io.save(_, _) { io.write_stdout returned _ }

  io.make_folders(folder)
  _lock = io.lock("{folder}/")
  var book = load(folder)
  message = apply(edit book)
  io.write_stdout(message)
  io.save("{folder}/ledger", file_of(book))
}
