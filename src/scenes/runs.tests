// What a run takes in, refuses and saves, and the settings that it goes by.
import server/scenarios { read_file_bytes, run_command }
import ./fleets { first_run, second_run, with_two_weeks }
import ./steps { output, refusal, run_on, write_batches, write_sales }

with scenarios

test "a claim is unlinked until its machine's sale is registered" {
  with_two_weeks(() => {
    _ = output(first_run)
    expect output("unlinked") == """
      serial  record          date        why it isn't counted
      DW3400  claim for pump  2020-03-15  no sale is registered

      """
    _ = run_on("2020-04-14", sales: ["DW3400,2020-03-10"])
    expect output("unlinked") == "Every sale and claim is linked\n"
  })
}

test "a dry run, or a run in another folder, leaves the case to be announced" {
  with_two_weeks(() => {
    expect output("{first_run} {each("--dry-run", "--data other")}").contains("NEW: batch W09")
    expect read_file_bytes("warranty-data/ledger") is none
  })
}

test "a run that's refused saves nothing" {
  with_two_weeks(() => {
    _ = output(first_run)
    before = read_file_bytes("warranty-data/ledger")
    write_sales("bad", ["DW3400,2020-04-01", "DW,2020-04-01", "DW3401,soon"])
    write_batches("clash", ["W11,2020-03-16,DW3599,DW3899"])
    expect run_command("{second_run} --sales bad") == refusal(
      "bad: line 3: serial must be ASCII and end in a digit\n"
        + "warranty: bad: line 4: sold must be a date, such as 2026-03-01"
    )
    expect run_command("{second_run} --batches clash")
      == refusal("batch W10 (DW3300 to DW3599) overlaps batch W11 (DW3599 to DW3899)")
    expect run_command("{second_run} --sales nowhere")
      == refusal("\"nowhere\": no such file or folder")
    expect run_command("run --as-of 2020-04-06")
      == refusal("a run can't be dated before the last one, 2020-04-07")
    expect run_command("run --as-of 9999-01-01") == refusal("--as-of is in the future")
    expect run_command("run --as-of soon").exit_code == 2
    expect read_file_bytes("warranty-data/ledger") == before
  })
}

test "settings last, and decide the next run's verdicts" {
  with_two_weeks(() => {
    _ = output("settings --min-machines 201 --young-months 6 --odds 500")
    _ = output("settings --min-ratio 2.25 --min-failures 4")
    expect output("settings") == """
      --young-months  6
      --min-machines  201
      --min-failures  4
      --min-ratio     2.25
      --odds          500

      """
    expect output(first_run).contains("Cases: 0 new")
    _ = output("settings --min-machines 200")
    expect output(first_run).contains("NEW: batch W09, pump")

    for wrong in ["--min-machines 0", "--min-ratio 1", "--young-months 0", "--odds 0"] {
      expect run_command("settings {wrong}").exit_code == 2
    }
  })
}
