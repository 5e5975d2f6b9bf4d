// What a run takes in, refuses and saves, and the settings that it goes by.
import server/scenarios { read_file_bytes, run_command }
import ../main { with_tool }
import ./fleets { first_run, second_run, with_two_weeks }
import ./steps {
  claims_of, output, refusal, run_on, sales_of, write_batches, write_claims, write_sales,
}

with scenarios

test "a claim is unlinked until its machine's sale is registered" {
  with_two_weeks(() => {
    _ = output(first_run)
    expect output("unlinked") == """
      serial  record          date        why it isn't counted
      DW3400  claim for pump  2020-03-15  no sale is registered

      """
    _ = run_on("2020-04-14", sales: ["DW3400,2020-03-10"])
    expect output("unlinked") == "Every sale and claim is linked\n"
  })
}

test "a dry run, or a run in another folder, leaves the case to be announced" {
  with_two_weeks(() => {
    expect output("{first_run} {each("--dry-run", "--data other")}").contains("NEW: batch W09")
    expect read_file_bytes("warranty-data/ledger") is none
  })
}

test "a run that's refused saves nothing" {
  with_two_weeks(() => {
    _ = output(first_run)
    before = read_file_bytes("warranty-data/ledger")
    write_sales("bad", ["DW3400,2020-04-01", "DW,2020-04-01", "DW3401,soon"])
    write_batches("clash", ["W11,2020-03-16,DW3599,DW3899"])
    expect run_command("{second_run} --sales bad") == refusal(
      "bad: line 3: serial must be ASCII and end in a digit\n"
        + "warranty: bad: line 4: sold must be a date, such as 2026-03-01"
    )
    expect run_command("{second_run} --batches clash")
      == refusal("batch W10 (DW3300 to DW3599) overlaps batch W11 (DW3599 to DW3899)")
    expect run_command("{second_run} --sales nowhere")
      == refusal("\"nowhere\": no such file or folder")
    expect run_command("run --as-of 2020-04-06")
      == refusal("a run can't be dated before the last one, 2020-04-07")
    expect run_command("run --as-of 9999-01-01") == refusal("--as-of is in the future")
    expect run_command("run --as-of soon").exit_code == 2
    expect read_file_bytes("warranty-data/ledger") == before
  })
}

test "settings last, and decide the next run's verdicts" {
  with_two_weeks(() => {
    _ = output("settings --min-machines 201 --young-months 6 --odds 500")
    _ = output("settings --min-ratio 2.25 --min-failures 4")
    expect output("settings") == """
      --young-months  6
      --min-machines  201
      --min-failures  4
      --min-ratio     2.25
      --odds          500

      """
    expect output(first_run).contains("Cases: 0 new")
    _ = output("settings --min-machines 200")
    expect output(first_run).contains("NEW: batch W09, pump")

    for wrong in ["--min-machines 0", "--min-ratio 1", "--young-months 0", "--odds 0"] {
      expect run_command("settings {wrong}").exit_code == 2
    }
  })
}

// Lowers the thresholds, and writes a first week's files. They have a repeat visit, a sale that's
// sent twice, and rows that can't be linked for each reason. Returns the command for their run.
fn prepare_untidy_week() -> Text {
  expect output("settings --min-machines 20 --odds 100 --min-ratio 2.25") == """
    --young-months  12
    --min-machines  20
    --min-failures  3
    --min-ratio     2.25
    --odds          100

    """
  write_batches("batches", [
    "W01,2026-01-05,DW100,DW139",
    "W05,2026-02-02,DW200,DW219",
    "W05,2026-02-03,DW300,DW309",
    "W09,2026-03-02,DW400,DW409",
  ])
  write_sales(
    "sales",
    sales_of(100, 40, "2026-02-09")
      + sales_of(200, 20, "2026-02-09")
      + ["dw0100,2026-02-09", "DW400,2026-02-20", "DW999,2026-02-20"],
  )
  (failed, received) = ("2026-02-20", "2026-02-23")
  write_claims(
    "claims",
    claims_of("pump", 100, 1, failed, received)
      + claims_of("pump", 200, 6, failed, received)
      + claims_of("Pump", 200, 1, "2026-03-01", "2026-03-04")
      + claims_of("pump", 300, 2, failed, received)
      + claims_of("door", 110, 1, "2026-02-01", "2026-02-04")
      + claims_of("door", 400, 1, "2026-03-10", "2026-03-13")
      + claims_of("door", 998, 1, "2026-03-10", "2026-03-13"),
  )
  "run --batches batches --sales sales --claims claims --as-of 2026-04-06"
}

test "a dry run and a run with one bad row leave the real run's report as it would be" {
  with_tool(() => {
    run = prepare_untidy_week()
    report = """
      Warranty early warning, as of 2026-04-06
      Cases: 1 new, 0 reopened, 0 worsening, 1 open in all

      NEW: batch W05, pump
        6 first failures in 20 machines sold, where earlier batches predict 0.50
        Luck alone gives that many about once in 146 times
        Serials DW200 to DW219: 6 failed, from DW200 to DW205
        Serials DW300 to DW309: none failed

      Taken in: 3 batches, 62 sales and 13 claims (1 already known)
      In service: 60 machines, for 114 months in all
      Claims: half arrive within 3 days, and 90% within 3
      No verdict: 1 batch with fewer than 20 sold
      Unlinked, and not counted: 2 sales and 5 claims

      """
    expect output("{run} --dry-run") == "{report}Dry run: nothing was saved\n"
    write_claims("more", ["DW206,pump,2026-02-20,2026-02-23", "DW207,pump,2026-02-23,2026-02-20"])
    expect run_command("{run} --claims more") == refusal("more: line 3: received is before failed")
    expect output(run) == report
  })
}

test "unlinked gives the reason for each sale and claim that isn't counted" {
  with_tool(() => {
    _ = output(prepare_untidy_week())
    expect output("unlinked") == """
      serial  record          date        why it isn't counted
      DW400   sale            2026-02-20  sold before it was built
      DW999   sale            2026-02-20  the serial is in no batch
      DW300   claim for pump  2026-02-20  no sale is registered
      DW301   claim for pump  2026-02-20  no sale is registered
      DW110   claim for door  2026-02-01  failed before it was sold
      DW400   claim for door  2026-03-10  sold before it was built
      DW998   claim for door  2026-03-10  the serial is in no batch

      """
  })
}

test "a corrected batch is named, and its claims count once their sales have come" {
  with_tool(() => {
    _ = output(prepare_untidy_week())
    report = run_on(
      "2026-04-13",
      batches: ["W05,2026-02-02,DW200,DW219", "W05,2026-02-03,DW300,DW319"],
      sales: sales_of(300, 2, "2026-02-09"),
    )
    expect report == """
      Warranty early warning, as of 2026-04-13
      Cases: 0 new, 0 reopened, 1 worsening, 1 open in all

      WORSENING: batch W05, pump
        On 2026-04-06 it had 6, against 0.50 predicted
        8 first failures in 22 machines sold, where earlier batches predict 0.55
        Luck alone gives that many about once in 646 times
        Serials DW200 to DW219: 6 failed, from DW200 to DW205
        Serials DW300 to DW319: 2 failed, from DW300 to DW301

      Taken in: 0 batches, 2 sales and 0 claims
      Build date or serial ranges replaced: W05
      In service: 62 machines, for 131 months in all
      Claims: half arrive within 3 days, and 90% within 3
      No verdict: 1 batch with fewer than 20 sold
      Unlinked, and not counted: 2 sales and 3 claims

      """
    expect output("confirm seal PUMP --from 2026-02-02") == "Confirming problem seal\n"
    expect output("cases --all") == """
      Batch W05, pump
        In problem seal
        Open since 2026-04-06, and last reported on 2026-04-13
        Now: failing more often
        8 first failures in 22 machines sold, where earlier batches predict 0.55
        Luck alone gives that many about once in 646 times
        Serials DW200 to DW219: 6 failed, from DW200 to DW205
        Serials DW300 to DW319: 2 failed, from DW300 to DW301

      """
  })
}
