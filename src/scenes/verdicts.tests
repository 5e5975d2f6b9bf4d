// The verdicts that `show` and `batches` give, and the parts that get none.
import server/scenarios { run_command }
import ../main { with_tool }
import ./fleets {
  confirm_element, first_batches, first_run, run_bad_seals, run_before_baseline, run_mixed_fleet,
  second_run, with_two_weeks,
}
import ./steps { output, refusal, run_on, sales_of }

with scenarios

test "show gives the months and the machines behind a verdict" {
  with_two_weeks(() => {
    _ = output(first_run)
    _ = output(second_run)
    expect output("show W09 PUMP").ends_with("""
      month  machines  failures  predicted  earlier machines  earlier failures
          1       200         5       0.10             2,000                 1
          2       200         1       0.00             2,000                 0

      serial  sold        first failed  age in days
      DW3010  2020-03-09  2020-03-15              6
      DW3011  2020-03-09  2020-03-15              6
      DW3012  2020-03-09  2020-03-15              6
      DW3013  2020-03-09  2020-03-15              6
      DW3050  2020-03-09  2020-03-15              6
      DW3060  2020-03-09  2020-04-10             32

      """)
    expect output("show W10 pump")
      == "Batch W10, pump\n  Now: no verdict: too few sold\n  Left out, with open cases: W09\n"
    expect run_command("show W99 pump") == refusal("there's no batch with that name")
    expect run_command("show W09 pmup") == refusal("no claim has named that part")
  })
}

test "batches gives each one's service and verdict" {
  with_two_weeks(() => {
    _ = output(first_run)
    expect output("batches") == """
      batch  built        sold  months in service  failures  verdict
      W01    2020-01-06  2,000              6,000         1  no verdict: too few earlier machines
      W09    2020-03-02    200                200         5  failing more often: pump
      W10    2020-03-09      0                  0         0  no verdict: too few sold

      """
  })
}

test "a failure is shown even at an age that too few earlier machines have reached" {
  with_tool(() => {
    // Only W01's first 100 were sold before W09's, so no age past 6 days can be compared.
    _ = run_on(
      "2020-04-07",
      batches: first_batches,
      sales: sales_of(1000, 100, "2020-01-09")
        + sales_of(1100, 1900, "2020-04-01")
        + sales_of(3000, 300, "2020-03-09"),
      claims: ["DW3060,pump,2020-04-01,2020-04-01"],
    )
    expect output("show W09 pump") == """
      Batch W09, pump
        Now: normal
        0 first failures in 300 machines sold, where earlier batches predict 0.00
        Luck alone gives that many most of the time
        1 more failed at an age that isn't compared
        Serials DW3000 to DW3299: 1 failed, DW3060

      month  machines  failures  predicted  earlier machines  earlier failures
          1       300         0       0.00             2,000                 0

      serial  sold        first failed  age in days
      DW3060  2020-03-09  2020-04-01             23  not compared

      """
  })
}

test "a part whose failures can't be compared yet gets no verdict" {
  with_tool(() => {
    _ = run_before_baseline()
    expect output("show W09 heater") == """
      Batch W09, heater
        Now: no verdict: failures not compared
        0 first failures in 200 machines sold, where earlier batches predict 0.00
        Luck alone gives that many most of the time
        3 more failed at ages that aren't compared
        Serials DW3000 to DW3199: 3 failed, from DW3100 to DW3102

      month  machines  failures  predicted  earlier machines  earlier failures
          1       200         0       0.00               200                 0

      serial  sold        first failed  age in days
      DW3100  2026-03-09  2026-03-20             11  not compared
      DW3101  2026-03-09  2026-03-20             11  not compared
      DW3102  2026-03-09  2026-03-20             11  not compared

      """
    expect output("show W09 hose").contains("  Now: normal\n")
    expect output("cases --all") == "No cases\n"
  })
}

test "every run's report has the parts whose failures can't be compared" {
  with_tool(() => {
    ending = """
      Claims: half arrive within 7 days, and 90% within 7
      No verdict: batch W09, heater (3 not compared)
      No verdict: batch W09, pump (90 not compared)

      """
    expect run_before_baseline() == """
      Warranty early warning, as of 2026-06-02
      Cases: 0 new, 0 reopened, 0 worsening, 0 open in all

      Taken in: 2 batches, 400 sales and 95 claims
      In service: 400 machines, for 586 months in all
      {ending}
      """
    expect output("run --as-of 2026-06-02").ends_with(ending)

    // By now W01 has reached the age at which they failed, and its claims have had time to arrive.
    expect not output("run --as-of 2026-06-19").contains("No verdict")
    expect output("cases").contains("Batch W09, pump")
  })
}

test "batches names the parts that have no verdict" {
  with_tool(() => {
    _ = run_before_baseline()
    expect output("batches") == """
      batch  built       sold  months in service  failures  verdict
      W01    2026-01-05   200                 13         0  no verdict: too few earlier machines
      W09    2026-03-02   200                573        95  no verdict on heater, pump

      """
  })
}

test "a small batch is named, though the batch before it has a case for that part" {
  with_tool(() => {
    expect run_bad_seals() == """
      Warranty early warning, as of 2026-04-06
      Cases: 1 new, 0 reopened, 0 worsening, 1 open in all

      NEW: batch W02, pump
        20 first failures in 200 machines sold, where earlier batches predict 1.00
        Luck alone gives that many less than once in a million times
        Serials DW2000 to DW2199: 20 failed, from DW2010 to DW2029

      Taken in: 5 batches, 1,100 sales and 32 claims
      In service: 1,100 machines, for 908 months in all
      Claims: half arrive within 7 days, and 90% within 7
      No verdict: 1 batch with fewer than 200 sold
      No verdict: batch W03, pump (6 failed in 100 sold)

      """
  })
}

test "every report names a small batch's bad parts, until a problem covers them" {
  with_tool(() => {
    door = "No verdict: batch W08, door (10 failed in 199 sold)\n"
    heater = "No verdict: batch W08, heater (150 failed in 199 sold)\n"
    expect run_mixed_fleet() == """
      Warranty early warning, as of 2026-04-06
      Cases: 4 new, 0 reopened, 0 worsening, 4 open in all

      NEW: batch W07, heater
        60 first failures in 300 machines sold, where earlier batches predict 0.00
        Luck alone gives that many less than once in a million times
        Serials DW2000 to DW2009: none failed
        Serials DW2010 to DW2249: 60 failed, from DW2010 to DW2069
        Serials DW2250 to DW2299: none failed

      NEW: batch W09, pump
        60 first failures in 300 machines sold, where earlier batches predict 0.00
        Luck alone gives that many less than once in a million times
        Serials DW4000 to DW4299: 60 failed, from DW4030 to DW4089

      NEW: batch W09, p-200
        30 first failures in 300 machines sold, where earlier batches predict 0.00
        Luck alone gives that many less than once in a million times
        Serials DW4000 to DW4299: 30 failed, from DW4110 to DW4139

      NEW: batch W09, drain pump
        12 first failures in 300 machines sold, where earlier batches predict 0.00
        Luck alone gives that many less than once in a million times
        Serials DW4000 to DW4299: 12 failed, from DW4090 to DW4101

      Taken in: 4 batches, 1,199 sales and 459 claims
      In service: 1,199 machines, for 1,158 months in all
      Claims: half arrive within 7 days, and 90% within 7
      No verdict: 1 batch with fewer than 200 sold
      {door}{heater}
      """
    expect output("run --as-of 2026-04-06").ends_with("200 sold\n{door}{heater}")

    // W08 has no verdict, and it excuses W09 until it's covered.
    expect output("show W08 heater").contains("  Now: no verdict: too few sold\n")
    expect output("show W09 heater").contains("  Now: normal\n")
    _ = output(confirm_element)
    printed = output("run --as-of 2026-04-06")
    expect printed.contains("NEW: batch W09, heater\n") and printed.ends_with("200 sold\n{door}")
  })
}
