import ./samples { day, lot, sale, visit }

test "columns are found by name, and cells are tidied" {
  expect lots("batch,built,first_serial,last_serial\nW1,2020-01-02,DW0010,DW0019\n")
    == [lot("W1", 1, 10, 19)]
  expect sales("\u{feff}Shop, Sold ,SERIAL\r\n\"a,b\", 2020-01-10 ,dw007\r\n,,\r\n", day(9))
    == [sale(7, 9)]
  expect claims("serial,part,failed,received\nDW7, Drain Pump ,2020-01-03,2020-01-03", day(9))
    == [Claim { visit: visit(7, "drain pump", 2), received: day(2) }]
}

test "a quiet week is a header with no rows, but the header is needed" {
  expect sales("serial,sold\n", day(0)) == []
  expect sales(each("serial,date\n", "serial"), day(0)) fails BadFile {
    problems: ["there's no column called sold"],
  }

  expect sales("", day(0)) fails BadFile { .. }
}

test "every bad row is reported" {
  text = """
    serial,part,failed,received
    DW1,pump,2020-01-03,2020-01-11
    DW1,pump,2020-01-03,2020-01-02
    DW1,pump,2020-02-30,2020-01-04
    DW1, ,2020-01-03,2020-01-04
    DW1,pump,2020-01-03,2020-01-04
    DW,pump,2020-01-03,2020-01-04
    DW1,"pu\nmp",2020-01-03,2020-01-04
    """
  expect claims(text, day(9)) fails BadFile {
    problems: [
      "line 2: received is after the date of this run, 2020-01-10",
      "line 3: received is before failed",
      "line 4: failed must be a date, such as 2026-03-01",
      "line 5: part is empty",
      "line 7: serial must be ASCII and end in a digit",
      "line 8: part has a control character",
    ],
  }
}

test "a broken row doesn't hide the bad rows after it" {
  text = "serial,sold\nDW1\nDW2,soon\nDW3,24\" wide\nDW,2020-01-01\n"
  expect sales(text, day(9)) fails BadFile {
    problems: [
      "line 2: a row has a different number of cells than the header",
      "line 3: sold must be a date, such as 2026-03-01",
      "line 4: {csv.ErrorKind.bare_quote.message()}",
      "line 5: serial must be ASCII and end in a digit",
    ],
  }
}

test "a sale in the future, a backward range and a broken row are refused" {
  expect sales("serial,sold\nDW1,9999-12-31\n", day(9)) fails BadFile { .. }
  expect lots("batch,built,first_serial,last_serial\nW1,2020-01-02,DW9,DW1\n") fails BadFile { .. }
  expect sales(each("serial,sold\nDW1\n", "serial,sold\n\"DW1"), day(9)) fails BadFile { .. }
  expect sales("serial,sold,Sold\nDW1,2020-01-01,2020-01-02\n", day(9)) fails BadFile { .. }
}

test "a damaged file is refused, or else its dates are in order" (position: u8, new_byte: u8?) {
  var bytes = copy "serial,part,failed,received\nDW1,\"pump\",2020-01-03,2020-01-04\n".bytes
  at = Int(position) % bytes.size
  if new_byte is some(byte) { bytes[at] = byte } else { bytes.truncate(at) }
  accepted = claims(bytes.utf8_lossy(), day(9)) catch _ { return }
  expect accepted.all(each => each.visit.failed <= each.received <= day(9))
}
