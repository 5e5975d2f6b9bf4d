// Serial numbers, such as DW-004217, and ranges of them.
import bytes { Bytes }

// This many digits always fit in an Int. Any that come before them are part of the prefix.
const counted_digits = 18

pub type Number = Int where 0 <= it <= 999_999_999_999_999_999

// Leading zeros are left out of a serial's identity, because spreadsheets drop them.
pub data Serial { prefix: Text, number: Number }

pub Serial is Bytes

pub Serial is Shown {
  fn text(self) -> Text { "{@prefix}{@number}" }
}

// `digits` is how wide the factory writes these numbers.
pub data SerialRange { prefix: Text, first: Number, last: Number, digits: Size } where first <= last

pub SerialRange is Bytes

pub SerialRange is Shown {
  fn text(self) -> Text { "{@label(@first)} to {@label(@last)}" }
}

fn digit_count(text: Str) -> Size {
  var count = 0
  while count < min(text.size, counted_digits) and text[text.size - 1 - count].is_digit() {
    count += 1
  }

  count
}

// Returns none unless the text ends in a digit, and is ASCII with no control characters.
pub fn parse(text: Str) -> Serial? {
  if not text.bytes.all(byte => byte is ' '..='~') { return none }
  split = text.size - digit_count(text)
  number = try text[split..].parse_digits(10)
  Serial { prefix: text[..split].upper_ascii(), number: try Number.of(number) }
}

// Returns none unless the two are serials with the same prefix, in rising order.
pub fn parse_range(first_text: Str, last_text: Str) -> SerialRange? {
  first = try parse(first_text)
  last = try parse(last_text)
  if first.prefix != last.prefix or first.number > last.number { return none }
  SerialRange {
    prefix: first.prefix,
    first: first.number,
    last: last.number,
    digits: digit_count(first_text),
  }
}

pub fn SerialRange.has(self, serial: Serial) -> Bool {
  // Other claims use this function, so it says for itself that both ends count.
  claim result
    == (serial.prefix == @prefix and not (serial.number < @first or serial.number > @last))

  serial.prefix == @prefix and @first <= serial.number <= @last
}

pub fn SerialRange.overlaps(self, other: SerialRange) -> Bool {
  @prefix == other.prefix and @first <= other.last and other.first <= @last
}

// Writes a number of this range as it appears on the machine.
pub fn SerialRange.label(self, number: Number) -> Text { "{@prefix}{number.zero_pad(@digits)}" }
