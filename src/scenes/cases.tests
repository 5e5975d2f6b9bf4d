// A case's life: it opens, worsens, is dismissed and reopens.
import server/scenarios { run_command }
import ../main { with_tool }
import ./fleets { first_run, second_run, with_two_weeks }
import ./steps { claims_of, output, refusal, run_on, sales_of }

with scenarios

test "a case is announced once, and again when it worsens" {
  with_two_weeks(() => {
    expect output(first_run) == """
      Warranty early warning, as of 2020-04-07
      Cases: 1 new, 0 reopened, 0 worsening, 1 open in all

      NEW: batch W09, pump
        5 first failures in 200 machines sold, where earlier batches predict 0.10
        Luck alone gives that many about once in 29,590 times
        Serials DW3000 to DW3299: 5 failed, from DW3010 to DW3050

      Taken in: 3 batches, 2,200 sales and 8 claims
      In service: 2,200 machines, for 6,200 months in all
      Claims: half arrive within 0 days, and 90% within 0
      No verdict: 1 batch with fewer than 200 sold
      Unlinked, and not counted: 0 sales and 1 claim

      """
    expect output(first_run).contains("Cases: 0 new, 0 reopened, 0 worsening, 1 open in all")
    expect output(second_run).contains("WORSENING: batch W09, pump")
  })
}

test "a case is worsening on new claims, though a setting has left out its reported failures" {
  with_tool(() => {
    printed = run_on(
      "2026-04-06",
      batches: ["W01,2025-08-04,DW1000,DW1399", "W09,2025-09-01,DW4000,DW4299"],
      sales: sales_of(1000, 400, "2025-10-06") + sales_of(4000, 300, "2025-10-06"),
      claims: claims_of("pump", 4000, 60),
    )
    expect printed.contains("NEW: batch W09, pump")
    _ = output("settings --young-months 3")
    expect output("run --as-of 2026-04-06").contains(" 0 worsening")
    more = claims_of("pump", 4100, 40, "2025-10-20", "2026-04-07")
    expect run_on("2026-04-13", claims: more).contains("""
      WORSENING: batch W09, pump
        On 2026-04-06 it had 60, against 0.00 predicted
        40 first failures in 300 machines sold, where earlier batches predict 0.00
      """)
  })
}

test "a case is still listed after a correction takes away its sample or its failures" {
  with_two_weeks(() => {
    _ = output(first_run)
    for (last, now) in [(3099, "no verdict: too few sold"), (3005, "no young failures")] {
      _ = run_on("2020-04-07", batches: ["W09,2020-03-02,DW3000,DW{last}"])
      expect output("cases").ends_with("  Now: {now}\n")
    }
  })
}

test "a dismissed case is off the list until an additional claim reopens it" {
  with_two_weeks(() => {
    expect run_command("cases") == refusal("nothing has been run with this data folder yet")
    _ = output(first_run)
    expect output("cases") == """
      Batch W09, pump
        Open since 2020-04-07, and last reported on 2020-04-07
        Now: failing more often
        5 first failures in 200 machines sold, where earlier batches predict 0.10
        Luck alone gives that many about once in 29,590 times
        Serials DW3000 to DW3299: 5 failed, from DW3010 to DW3050

      """
    expect run_command("dismiss W01 pump --reason x")
      == refusal("there's no case for that batch and part")
    expect run_command("dismiss W09 pump --reason ' '").exit_code == 2
    expect output("dismiss W09 Pump --reason 'one shop'") == "Dismissing batch W09, pump\n"
    expect run_command("dismiss W09 pump --reason x")
      == refusal("that case has already been dismissed")

    expect output(first_run).contains("Cases: 0 new, 0 reopened, 0 worsening, 0 open in all")
    expect output("cases") == "No open cases\n"
    expect output("cases --all").contains(": one shop\n")
    expect output(second_run).contains("REOPENED: batch W09, pump")
    expect output("cases").contains("Open since 2020-04-07, and last reported on 2020-04-14")
  })
}
