// A batch with an open case is left out of later batches' comparisons.
import server/scenarios
import ../main { with_tool }
import ./fleets { run_lasting_fault }
import ./steps { claims_of, output, run_on, shown_failures }

with scenarios

test "a batch with an open case doesn't excuse the next one, even in the same run" {
  with_tool(() => {
    expect run_lasting_fault() == """
      Warranty early warning, as of 2026-04-06
      Cases: 2 new, 0 reopened, 0 worsening, 2 open in all

      NEW: batch W02, pump
        20 first failures in 200 machines sold, where earlier batches predict 1.00
        Luck alone gives that many less than once in a million times
        Serials DW2000 to DW2199: 20 failed, from DW2010 to DW2029

      NEW: batch W03, pump
        12 first failures in 200 machines sold, where earlier batches predict 1.00
        Luck alone gives that many about once in 12,170 times
        Serials DW3000 to DW3199: 12 failed, from DW3010 to DW3021

      Taken in: 3 batches, 800 sales and 38 claims
      In service: 800 machines, for 772 months in all
      Claims: half arrive within 7 days, and 90% within 7

      """
    expect output("run --as-of 2026-04-06").contains("0 new, 0 reopened, 0 worsening, 2 open")
  })
}

test "show names the earlier batches that were left out, with or without a verdict" {
  with_tool(() => {
    _ = run_lasting_fault()
    expect output("show W03 pump")
      == """
        Batch W03, pump
          Open since 2026-04-06, and last reported on 2026-04-06
          Now: failing more often
          12 first failures in 200 machines sold, where earlier batches predict 1.00
          Luck alone gives that many about once in 12,170 times
          Serials DW3000 to DW3199: 12 failed, from DW3010 to DW3021
          Left out, with open cases: W02

        month  machines  failures  predicted  earlier machines  earlier failures
            1       200        12       1.00               400                 2

        serial  sold        first failed  age in days

        """
        + shown_failures(3010, 12, "2026-03-09  2026-03-20             11")

    _ = run_on("2026-04-06", batches: ["W04,2026-01-26,DW4000,DW4199"])
    expect output("show W04 pump") == """
      Batch W04, pump
        Now: no verdict: too few sold
        Left out, with open cases: W02, W03

      """
  })
}

test "a batch with an open case still counts for its other parts" {
  with_tool(() => {
    _ = run_lasting_fault()
    expect output("show W03 heater") == """
      Batch W03, heater
        Now: normal
        1 first failure in 200 machines sold, where earlier batches predict 1.00
        Luck alone gives that many most of the time
        Serials DW3000 to DW3199: 1 failed, DW3100

      month  machines  failures  predicted  earlier machines  earlier failures
          1       200         1       1.00               600                 3

      serial  sold        first failed  age in days
      DW3100  2026-03-09  2026-03-20             11

      """
  })
}

test "dismissing a case puts its batch back at once, and reopening it doesn't wait either" {
  with_tool(() => {
    _ = run_lasting_fault()
    expect output("batches").ends_with("13  failing more often: pump\n")
    expect output("dismiss W02 pump --reason \"one installer's mistake\"")
      == "Dismissing batch W02, pump\n"
    expect output("cases") == """
      Batch W03, pump
        Open since 2026-04-06, and last reported on 2026-04-06
        Now: normal
        12 first failures in 200 machines sold, where earlier batches predict 7.33
        Luck alone gives that many about once in 8 times
        Serials DW3000 to DW3199: 12 failed, from DW3010 to DW3021

      """
    expect output("show W03 pump").contains("predict 7.33\n")
    expect output("batches").ends_with("13  normal\n")

    more = claims_of("pump", 2030, 1) + claims_of("pump", 3030, 1)
    expect run_on("2026-04-06", claims: more).contains("0 new, 1 reopened, 1 worsening")
  })
}

test "only a case leaves a batch out, and not a setting that would give it one" {
  with_tool(() => {
    _ = output("settings --min-failures 21")
    expect run_lasting_fault().contains("0 open in all")
    _ = output("settings --min-failures 3")
    expect output("batches").ends_with("13  normal\n")
    expect output("run --as-of 2026-04-06").contains("Cases: 2 new")
  })
}

test "a batch that's left out doesn't count towards the minimum of earlier machines" {
  with_tool(() => {
    _ = run_lasting_fault()
    printed = run_on("2026-04-06", batches: ["W01,2026-01-05,DW1000,DW1198"])
    expect not printed.contains("not compared")
    expect output("batches").ends_with("13  no verdict on pump\n")
    expect output("show W03 pump")
      .ends_with("  Now: no verdict: too few earlier machines\n  Left out, with open cases: W02\n")
  })
}
