// Confirming a problem, and what that does to the batches and the cases that it covers.
import server/scenarios { read_file_bytes, run_command }
import ../main { with_tool }
import ./fleets {
  confirm_seal, run_bad_seals, run_before_baseline, run_four_weeks_on, run_lasting_fault,
}
import ./steps { output, refusal, run_on, shown_failures }

with scenarios

test "confirming a new problem and retracting it leaves the ledger as it was" {
  with_tool(() => {
    _ = run_bad_seals()
    before = read_file_bytes("warranty-data/ledger")
    expect output(confirm_seal) == "Confirming problem seal\n"
    expect read_file_bytes("warranty-data/ledger") != before
    expect output("retract seal") == "Retracting problem seal\n"
    expect read_file_bytes("warranty-data/ledger") == before
  })
}

test "a problem that's refused changes nothing" {
  with_tool(() => {
    expect run_command(confirm_seal) == refusal("no claim has named that part")
    _ = run_bad_seals()
    _ = output(confirm_seal)
    before = read_file_bytes("warranty-data/ledger")
    expect run_command("confirm seal pmup --from 2026-01-12")
      == refusal("no claim has named that part")
    expect run_command("confirm seal pump --from 2026-01-12 --fixed 2026-01-12")
      == refusal("--fixed must be after --from")
    expect run_command("confirm Seal PUMP --from 2026-02-01")
      == refusal("those dates overlap problem seal, for the same part")
    expect run_command("retract Seal") == refusal("there's no problem with that name")
    expect run_command("recall Seal") == refusal("there's no problem with that name")
    for wrong in ["' ' pump --from 2026-03-01", "'a\nb' pump --from 2026-03-01", "a pump"] {
      expect run_command("confirm {wrong}").exit_code == 2
    }

    expect read_file_bytes("warranty-data/ledger") == before
  })
}

test "a problem's batches are judged together, even those with too few sold" {
  with_tool(() => {
    expect output("problems") == "No problems\n"
    _ = run_bad_seals()
    _ = output("confirm seal pump --from 2026-01-19")
    _ = output("settings --min-machines 400")
    expect output("show W04 pump").contains("  Now: no verdict: too few sold\n")

    // W02 has an open case, so only W01 is compared with them.
    block = """
      Problem seal: pump, in 3 batches built from 2026-01-19
        Now: normal
        10 first failures in 500 machines sold, where earlier batches predict 1.50
        Luck alone gives that many about once in 194 times

      """
    expect output("problems") == block
    expect output("run --as-of 2026-04-06").contains("1 open in all\n\n{block}\nTaken in: ")
  })
}

test "a problem has no figures where a batch would have none" {
  with_tool(() => {
    _ = run_before_baseline()
    _ = output("confirm 'new hose' hose --from 2026-03-03")
    _ = output("confirm always pump --from 2026-01-05")
    _ = output("confirm element Heater --from 2026-03-02")
    expect output("problems") == """
      Problem new hose: hose, in 0 batches built from 2026-03-03
        Now: no verdict: too few sold

      Problem always: pump, in 2 batches built from 2026-01-05
        Now: no verdict: too few earlier machines

      Problem element: heater, in 1 batch built from 2026-03-02
        Now: no verdict: failures not compared
        0 first failures in 200 machines sold, where earlier batches predict 0.00
        Luck alone gives that many most of the time
        3 more failed at ages that aren't compared

      """
  })
}

test "a covered batch is left out of later comparisons, but gets its own verdict" {
  with_tool(() => {
    _ = run_bad_seals()
    _ = output(confirm_seal)
    _ = run_four_weeks_on()
    expect output("show W04 pump")
      == """
        Batch W04, pump
          In problem seal
          Now: failing more often
          18 first failures in 200 machines sold, where earlier batches predict 1.00
          Luck alone gives that many less than once in a million times
          Serials DW4000 to DW4199: 18 failed, from DW4010 to DW4063
          Left out, in problems: W02, W03, W03b

        month  machines  failures  predicted  earlier machines  earlier failures
            1       200         4       1.00               400                 2
            2       200        14       0.00               400                 0

        serial  sold        first failed  age in days

        """
        + shown_failures(4010, 4, "2026-03-09  2026-03-20             11")
        + shown_failures(4050, 14, "2026-03-09  2026-04-18             40")
  })
}

test "a covered batch is left out at once, even with its case dismissed" {
  with_tool(() => {
    _ = run_lasting_fault()
    _ = output("dismiss W02 pump --reason x")
    heater = output("show W03 heater")
    expect output("batches").ends_with("13  normal\n")

    _ = output("confirm seal pump --from 2026-01-12 --fixed 2026-01-19")
    expect output("batches").ends_with("13  failing more often: pump\n")
    expect output("cases").starts_with("Batch W03, pump\n  Open since")
    expect output("cases").contains("predict 1.00\n")
    expect output("cases --all").starts_with("Batch W02, pump\n  In problem seal\n  Dismissed on")
    expect output("show W03 heater") == heater

    _ = output("retract seal")
    expect output("batches").ends_with("13  normal\n")
  })
}

test "show names a covered batch on the last line, and not among the open cases" {
  with_tool(() => {
    _ = run_lasting_fault()
    _ = output("confirm seal pump --from 2026-01-12 --fixed 2026-01-19")
    _ = run_on("2026-04-06", batches: ["W04,2026-01-26,DW4000,DW4199"])
    expect output("show W04 pump") == """
      Batch W04, pump
        Now: no verdict: too few sold
        Left out, with open cases: W03
        Left out, in problems: W02

      """
  })
}

test "a covered part's case is set aside, and gets what's due once it's uncovered" {
  with_tool(() => {
    _ = run_bad_seals()
    _ = output(confirm_seal)
    expect output("cases") == "No open cases\n"
    expect run_four_weeks_on().contains("1 new, 0 reopened, 0 worsening, 1 open in all\n")
    expect output("cases").starts_with("Batch W02, heater\n  Open since")
    expect output("cases --all").starts_with("""
      Batch W02, pump
        In problem seal
        Open since 2026-04-06, and last reported on 2026-04-06
        Now: failing more often
      """)

    _ = output("retract seal")
    expect output("run --as-of 2026-05-04") == """
      Warranty early warning, as of 2026-05-04
      Cases: 1 new, 0 reopened, 1 worsening, 3 open in all

      WORSENING: batch W02, pump
        On 2026-04-06 it had 20, against 1.00 predicted
        25 first failures in 200 machines sold, where earlier batches predict 1.00
        Luck alone gives that many less than once in a million times
        Serials DW2000 to DW2199: 25 failed, from DW2010 to DW2054

      NEW: batch W04, pump
        18 first failures in 200 machines sold, where earlier batches predict 3.20
        Luck alone gives that many about once in 50,279 times
        Serials DW4000 to DW4199: 18 failed, from DW4010 to DW4063

      Taken in: 0 batches, 0 sales and 0 claims
      In service: 1,300 machines, for 2,116 months in all
      Claims: half arrive within 7 days, and 90% within 7
      No verdict: 2 batches with fewer than 200 sold
      No verdict: batch W03, pump (6 failed in 100 sold)

      """
  })
}
