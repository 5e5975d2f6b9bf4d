import ./samples { day, lot, sale, visit }

test "columns are found by name, and cells are tidied" {
  expect lots("batch,built,first_serial,last_serial\nW1,2020-01-02,DW0010,DW0019\n")
    == [lot("W1", 1, 10, 19)]
  expect sales("\u{feff}Shop, Sold ,SERIAL\r\n\"a,b\", 2020-01-10 ,dw007\r\n,,\r\n", day(9))
    == [sale(7, 9)]
  expect claims("serial,part,failed,received\nDW7, Drain Pump ,2020-01-03,2020-01-03", day(9))
    == [Claim { visit: visit(7, "drain pump", 2), received: day(2) }]
}

test "two columns that are ignored may have the same name" {
  expect sales("Name,serial,Name,sold\nAnn,DW7,Acme,2020-01-10\n", day(9)) == [sale(7, 9)]
}

table SampleColumn | heading: Str | value: Str {
  serial           | "Serial"     | "DW7"
  sold             | " sold"      | "2020-01-10"
  name             | "name"       | "DW8"
  loud_name        | "NAME"       | "2020-01-01"
  unnamed          | ""           | "x"
}

test "a header is accepted just when it has each needed column once" (
  extra: List<SampleColumn>,
  at: u8,
) {
  var columns = copy extra
  columns.insert(Int(at) % (columns.size + 1), :serial)
  columns.push_unique(:sold)
  text =
    "{columns.map(each => each.heading).join(",")}\n{columns.map(each => each.value).join(",")}"
  if columns.count(each => each is :serial | :sold) == 2 {
    expect sales(text, day(9)) == [sale(7, 9)]
  } else {
    expect sales(text, day(9)) fails BadFile { .. }
  }
}

test "a quiet week is a header with no rows, but the header is needed" {
  expect sales("serial,sold\n", day(0)) == []
  expect sales(each("serial,date\n", "serial"), day(0)) fails BadFile {
    mistakes: ["there's no column called sold"],
  }

  expect sales("", day(0)) fails BadFile { .. }
}

test "every bad row is reported" {
  text = """
    serial,part,failed,received
    DW1,pump,2020-01-03,2020-01-11
    DW1,pump,2020-01-03,2020-01-02
    DW1,pump,2020-02-30,2020-01-04
    DW1, ,2020-01-03,2020-01-04
    DW1,pump,2020-01-03,2020-01-04
    DW,pump,2020-01-03,2020-01-04
    DW1,"pu\nmp",2020-01-03,2020-01-04
    """
  expect claims(text, day(9)) fails BadFile {
    mistakes: [
      "line 2: received is after the date of this run, 2020-01-10",
      "line 3: received is before failed",
      "line 4: failed must be a date, such as 2026-03-01",
      "line 5: part is empty",
      "line 7: serial must be ASCII and end in a digit",
      "line 8: part has a control character",
    ],
  }
}

test "a broken row doesn't hide the bad rows after it" {
  text = "serial,sold\nDW1\nDW2,soon\nDW3,24\" wide\nDW,2020-01-01\n"
  expect sales(text, day(9)) fails BadFile {
    mistakes: [
      "line 2: a row has a different number of cells than the header",
      "line 3: sold must be a date, such as 2026-03-01",
      "line 4: {csv.ErrorKind.bare_quote.message()}",
      "line 5: serial must be ASCII and end in a digit",
    ],
  }
}

table SampleRow  | text: Str                     | sales: Int | is_bad: Bool {
  plain          | "DW1,2020-01-02,"             | 1          | false
  quoted         | "\"DW1\",2020-01-02,\"a, b\"" | 1          | false
  two_lines      | "DW1,2020-01-02,\"a\nb\""     | 1          | false
  empty          | ""                            | 0          | false
  commas         | ",,"                          | 0          | false
  bad_date       | "DW1,soon,"                   | 0          | true
  short          | "DW1,2020-01-02"              | 0          | true
  long           | "DW1,2020-01-02,a,b"          | 0          | true
  stray_quote    | "DW1,2020-01-02,24\" wide"    | 0          | true
  unclosed_quote | "DW1,2020-01-02,\"a"          | 0          | true
  stray_cr       | "DW1,2020-01-02,a\rb"         | 0          | true
}

test "just the bad rows are listed, whatever is wrong with each" (kinds: List<SampleRow>) {
  ending = each("\n", "\r\n")
  var text = "serial,sold,note{ending}", bad_lines = List<Text>()
  for kind in kinds {
    if kind.is_bad { bad_lines.push("line {text.count("\n") + 1}") }
    text.add("{kind.text}{ending}")
  }

  read = sales(text, day(9)) catch bad {
    expect bad.mistakes.size == bad_lines.size
    for at, mistake in bad.mistakes { expect mistake.contains(bad_lines[at]) }
    return
  }

  expect bad_lines == [] and read.size == kinds.sum(kind => kind.sales)
}

test "a sale in the future, a backward range and a broken row are refused" {
  expect sales("serial,sold\nDW1,9999-12-31\n", day(9)) fails BadFile { .. }
  expect lots("batch,built,first_serial,last_serial\nW1,2020-01-02,DW9,DW1\n") fails BadFile { .. }
  expect sales(each("serial,sold\nDW1\n", "serial,sold\n\"DW1"), day(9)) fails BadFile { .. }
  expect sales("serial,sold,Sold\nDW1,2020-01-01,2020-01-02\n", day(9)) fails BadFile { .. }
}

test "a damaged file is refused, or else its dates are in order" (position: u8, new_byte: u8?) {
  var bytes = copy "serial,part,failed,received\nDW1,\"pump\",2020-01-03,2020-01-04\n".bytes
  at = Int(position) % bytes.size
  if new_byte is some(byte) { bytes[at] = byte } else { bytes.truncate(at) }
  accepted = claims(bytes.utf8_lossy(), day(9)) catch _ { return }
  expect accepted.all(each => each.visit.failed <= each.received <= day(9))
}
