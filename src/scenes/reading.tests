// Reading a saved ledger. A damaged one is refused, and one from an earlier version opens.
import bytes
import codec
import time
import server/scenarios { read_file_bytes, run_command, write_file }
import ../main { with_tool }
import ./fleets { first_run, second_run, with_two_weeks }
import ./steps { output, refusal, run_on }

with scenarios

fn saved_ledger() -> List<u8> {
  read_file_bytes("warranty-data/ledger") else panic("the run has saved it")
}

fn expect_refused_as_damaged(command: Str) {
  expect run_command(command)
    == refusal("the data folder's ledger is damaged, or is from a later version")
}

test "a damaged ledger isn't replaced" {
  with_two_weeks(() => {
    _ = output(first_run)
    saved = saved_ledger()
    damaged = saved[..each(0, 1, saved.size / 2, saved.size - 1)]
    write_file("warranty-data/ledger", damaged)
    expect_refused_as_damaged(second_run)
    expect read_file_bytes("warranty-data/ledger") == damaged
  })
}

test "a ledger in which a serial or a name has been damaged is refused" {
  with_two_weeks(() => {
    _ = output(first_run)
    saved = saved_ledger()
    name = each("DW", "W09")
    var damaged = copy saved
    damaged[saved.find_bytes(name) else panic("the ledger has that")] = 'X'
    write_file("warranty-data/ledger", damaged)
    expect_refused_as_damaged("cases")
  })
}

test "a flipped bit is noticed in any byte of a ledger" {
  with_two_weeks(() => {
    _ = output("run --batches batches --claims more --as-of 2020-04-14")
    saved = saved_ledger()
    for at in 0..saved.size {
      var damaged = copy saved
      damaged[at] ^= u8(1) << (at % 8)
      write_file("warranty-data/ledger", damaged)
      expect_refused_as_damaged("settings")
    }
  })
}

// Makes the first run, and returns its ledger without the mark and the checksum.
fn unchecked_ledger() -> List<u8> {
  _ = output(first_run)
  copy saved_ledger()[12..]
}

fn encoded_date(text: Str) -> List<u8> {
  bytes.encode(time.Date.read(text) else panic("that's a date"))
}

test "a ledger that an earlier version saved, with no checksum, is still read" {
  with_two_weeks(() => {
    write_file("warranty-data/ledger", unchecked_ledger())
    expect output(second_run).contains("WORSENING: batch W09, pump")
    expect output("cases").contains("last reported on 2020-04-14")
  })
}

test "a ledger with no checksum is refused if its cases or its dates are impossible" {
  with_two_weeks(() => {
    var damaged = unchecked_ledger()
    if each(true, false) {
      damaged[damaged.find_bytes("W09") else panic("the case has that")] = 'X'
    } else {
      // The last run is now dated before the claims.
      damaged = damaged.replace(encoded_date("2020-04-07"), encoded_date("2020-03-01"))
    }

    write_file("warranty-data/ledger", damaged)
    expect_refused_as_damaged("cases")
  })
}

// Batch B's S3 has a claim for a drain and a pump on the same day, and each has a case. The drain's
// is dismissed, and it has a problem for later batches.
const ledger_from_before_merges = """
  d2FycmFudHnuIU6+hlMOuzC/NKFQtpKO/RleR4HhWKEEuBXfMGxKDOgZdUdEc2VhbEVkcmFpbuCFChMPU2CEo7yU/AEY
  lgEMAYH+pGSCbEr4xUVkcmFpbkFCg0prWnIQoYNdBuROuqYCGVlRQXiD5E7yqRDHGV5HAAEZXkeCbEr4xURwdW1wQUKD
  SmtachCh4IPkTvKpEMcZXkcAARleR4KaACuQZIO0FhgvbEqCdmuPrQNBUxlZR0VkcmFpboIeNnZrGVlHAIO0FhgvbEqC
  dmuPrQNBUxlZR0RwdW1wgh42dmsZWUcBZIK0FnzdgnZrj60BQVMZWEeCtBZ83YJ2a4+tAkFTGVhHgrQWfN2CdmuPrQNB
  UxlYR4K0FnzdgnZrj60EQVMZWEeBQvqiA+hq+MVHyBlWR0FBhMCQj62Stvi7AUFTAQIZV0dBQoTAkI+tkrb4uwNBUwEE
  """

test "a ledger from before there were merges is still read, and its names can be merged" {
  with_tool(() => {
    saved = codec.from_base64(ledger_from_before_merges) else panic("that's base64")
    write_file("warranty-data/ledger", saved)
    expect output("cases").starts_with("Batch B, pump\n  Open since 2020-01-09")
    expect output("merge drain pump") == "Merging drain into pump\nNow dismissed: batch B, pump\n"
    expect output("cases --all").starts_with("Batch B, pump\n  Dismissed on 2027-01-07: x\n")
    expect output("problems").starts_with("Problem seal: pump, in 0 batches")
  })
}

// Batch B's pump case was reported with 2 failures. Only one of them is young by the settings now.
const ledger_from_before_changes = """
  d2FycmFudHmCNO+Ph1MOuzC/NKFQtpLfwo79GZJHgeFYYIUKEw9TYISjvJT8ARiWAQECgf6kYoJsSvjFRHB1bXBBQoNK
  a1pyEKHgg+RO8qkQxxmSRwACGZJHg5oATRkrkGSDtBYYL2xKgnZrj60DQVMZWUdEcHVtcIIeNnZrGVlHAIO0FhgvbEqC
  dmuPrQRBUxmCR0RwdW1wgh42dmsZgkcBAGaCtBZ83YJ2a4+tAUFTGVhHgrQWfN2CdmuPrQJBUxlYR4K0FnzdgnZrj60D
  QVMZWEeCtBZ83YJ2a4+tBEFTGVhHgrQWfN2CdmuPrQVBUxlYR4K0FnzdgnZrj60GQVMZWEeBGPxiRWRyYWluRHB1bXCB
  QvqiA+hq+MVHyBlWR0FBhMCQj62Stvi7AUFTAQIZV0dBQoTAkI+tkrb4uwNBUwEG
  """

test "a ledger from before changes were recorded is still read, and its next change counts" {
  with_tool(() => {
    saved = codec.from_base64(ledger_from_before_changes) else panic("that's base64")
    write_file("warranty-data/ledger", saved)
    expect output("show B drain").starts_with("Batch B, pump\n  Open since 2020-03-01")
    min_machines = each(2, 1)
    _ = output("settings --min-machines {min_machines}")
    expect run_on("2020-03-01", claims: ["S5,drain,2020-01-04,2020-01-04"])
      .contains("0 reopened, {Int(min_machines == 1)} worsening, 1 open in all")
  })
}
