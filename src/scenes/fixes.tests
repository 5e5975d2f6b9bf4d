// Whether a problem's fix has worked.
import server/scenarios
import ../main { with_tool }
import ./fleets { confirm_seal, run_bad_seals, run_four_weeks_on, run_lasting_fault }
import ./steps { claims_of, output, run_on, sales_of }

with scenarios

test "a fix is called better once its batches have served long enough" {
  with_tool(() => {
    _ = run_bad_seals()
    _ = output(confirm_seal)
    expect output("problems") == """
      Problem seal: pump, in 3 batches built from 2026-01-12, fixed on 2026-02-02
        Now: failing more often
        30 first failures in 500 machines sold, where earlier batches predict 2.50
        Luck alone gives that many about once in 428,658 times
        Since the fix: can't tell yet
        0 first failures in 200 machines sold, where earlier batches predict 0.00
        Luck alone gives that many most of the time

      """
    expect run_four_weeks_on() == """
      Warranty early warning, as of 2026-05-04
      Cases: 1 new, 0 reopened, 0 worsening, 1 open in all

      NEW: batch W02, heater
        10 first failures in 200 machines sold, where earlier batches predict 0.00
        Luck alone gives that many about once in 59,049 times
        Serials DW2000 to DW2199: 10 failed, from DW2100 to DW2109

      Problem seal: pump, in 4 batches built from 2026-01-12, fixed on 2026-02-02
        Now: failing more often
        49 first failures in 500 machines sold, where earlier batches predict 2.50
        Luck alone gives that many less than once in a million times
        Since the fix: better
        1 first failure in 400 machines sold, where earlier batches predict 2.00
        Luck alone gives that many most of the time

      Taken in: 1 batch, 200 sales and 31 claims
      In service: 1,300 machines, for 2,116 months in all
      Claims: half arrive within 7 days, and 90% within 7
      No verdict: 2 batches with fewer than 200 sold

      """
  })
}

test "batches with open cases count against a fix, until the part's next problem" {
  with_tool(() => {
    _ = run_lasting_fault()
    _ = output("confirm seal pump --from 2026-01-12 --fixed 2026-01-13")
    _ = output("confirm element heater --from 2026-01-15")
    expect output("problems").contains("""
        Since the fix: failing more often
        12 first failures in 200 machines sold, where earlier batches predict 1.00
      """)

    _ = output("confirm rotor pump --from 2026-01-19")
    expect output("problems").contains("  Since the fix: can't tell yet\n\nProblem element")
  })
}

test "a fix can be better though nothing was built before its problem" {
  with_tool(() => {
    _ = run_bad_seals()
    _ = run_four_weeks_on()
    _ = output("confirm seal pump --from 2026-01-01 --fixed 2026-02-02")
    _ = output("settings --odds 1000")
    expect output("problems").ends_with("too few earlier machines\n  Since the fix: better\n")
  })
}

// W02's pumps and heaters failed at 5 days old. W10 has a fix for both, but only the heater's
// works. 199 of it were sold on 17 March, and the rest a day later. Returns the report.
fn run_slow_claims() -> Text {
  run_on(
    "2026-04-06",
    batches: [
      "W01,2026-01-05,DW1000,DW1399",
      "W02,2026-01-12,DW2000,DW2199",
      "W10,2026-03-09,DW3000,DW3399",
    ],
    sales: sales_of(1000, 400, "2026-01-19")
      + sales_of(2000, 200, "2026-01-19")
      + sales_of(3000, 199, "2026-03-17")
      + sales_of(3199, 201, "2026-03-18"),
    claims: claims_of("pump", 1010, 2, "2026-01-24", "2026-02-23")
      + claims_of("pump", 2000, 60, "2026-01-24", "2026-02-23")
      + claims_of("heater", 2100, 80, "2026-01-24", "2026-02-13")
      + claims_of("heater", 1020, 4, "2026-01-24", "2026-03-10"),
  )
}

test "a fix isn't called better before its claims can have arrived" {
  with_tool(() => {
    expect run_slow_claims() == """
      Warranty early warning, as of 2026-04-06
      Cases: 2 new, 0 reopened, 0 worsening, 2 open in all

      NEW: batch W02, heater
        80 first failures in 200 machines sold, where earlier batches predict 2.00
        Luck alone gives that many less than once in a million times
        Serials DW2000 to DW2199: 80 failed, from DW2100 to DW2179

      NEW: batch W02, pump
        60 first failures in 200 machines sold, where earlier batches predict 1.00
        Luck alone gives that many less than once in a million times
        Serials DW2000 to DW2199: 60 failed, from DW2000 to DW2059

      Taken in: 3 batches, 1,000 sales and 146 claims
      In service: 1,000 machines, for 1,833 months in all
      Claims: half arrive within 20 days, and 90% within 30

      """
    expect output("confirm seal pump --from 2026-01-12 --fixed 2026-03-09")
      == "Confirming problem seal\n"
    expect output("confirm wiring heater --from 2026-01-12 --fixed 2026-03-09")
      == "Confirming problem wiring\n"
    expect output("problems") == """
      Problem seal: pump, in 1 batch built from 2026-01-12, fixed on 2026-03-09
        Now: failing more often
        60 first failures in 200 machines sold, where earlier batches predict 1.00
        Luck alone gives that many less than once in a million times
        Since the fix: can't tell yet
        0 first failures in 400 machines sold, where earlier batches predict 0.20
        Luck alone gives that many most of the time

      Problem wiring: heater, in 1 batch built from 2026-01-12, fixed on 2026-03-09
        Now: failing more often
        80 first failures in 200 machines sold, where earlier batches predict 2.00
        Luck alone gives that many less than once in a million times
        Since the fix: can't tell yet
        0 first failures in 400 machines sold, where earlier batches predict 0.40
        Luck alone gives that many most of the time

      """
    expect output("run --as-of 2026-04-20") == """
      Warranty early warning, as of 2026-04-20
      Cases: 0 new, 0 reopened, 0 worsening, 0 open in all

      Problem seal: pump, in 1 batch built from 2026-01-12, fixed on 2026-03-09
        Now: failing more often
        60 first failures in 200 machines sold, where earlier batches predict 1.00
        Luck alone gives that many less than once in a million times
        Since the fix: can't tell yet
        0 first failures in 400 machines sold, where earlier batches predict 1.10
        Luck alone gives that many most of the time

      Problem wiring: heater, in 1 batch built from 2026-01-12, fixed on 2026-03-09
        Now: failing more often
        80 first failures in 200 machines sold, where earlier batches predict 2.00
        Luck alone gives that many less than once in a million times
        Since the fix: can't tell yet
        0 first failures in 400 machines sold, where earlier batches predict 2.20
        Luck alone gives that many most of the time

      Taken in: 0 batches, 0 sales and 0 claims
      In service: 1,000 machines, for 2,298 months in all
      Claims: half arrive within 20 days, and 90% within 30

      """

    // "Failing more often" doesn't wait. Only 199 heaters were 5 days old on a settled day.
    first_day = claims_of("pump", 3000, 60, "2026-03-22", "2026-04-21")
    expect run_on("2026-04-21", claims: first_day) == """
      Warranty early warning, as of 2026-04-21
      Cases: 1 new, 0 reopened, 0 worsening, 1 open in all

      NEW: batch W10, pump
        60 first failures in 400 machines sold, where earlier batches predict 1.36
        Luck alone gives that many less than once in a million times
        Serials DW3000 to DW3399: 60 failed, from DW3000 to DW3059

      Problem seal: pump, in 1 batch built from 2026-01-12, fixed on 2026-03-09
        Now: failing more often
        60 first failures in 200 machines sold, where earlier batches predict 1.00
        Luck alone gives that many less than once in a million times
        Since the fix: failing more often
        60 first failures in 400 machines sold, where earlier batches predict 1.36
        Luck alone gives that many less than once in a million times

      Problem wiring: heater, in 1 batch built from 2026-01-12, fixed on 2026-03-09
        Now: failing more often
        80 first failures in 200 machines sold, where earlier batches predict 2.00
        Luck alone gives that many less than once in a million times
        Since the fix: can't tell yet
        0 first failures in 400 machines sold, where earlier batches predict 2.72
        Luck alone gives that many most of the time

      Taken in: 0 batches, 0 sales and 60 claims
      In service: 1,000 machines, for 2,333 months in all
      Claims: half arrive within 30 days, and 90% within 30

      """
    second_day = claims_of("pump", 3200, 60, "2026-03-23", "2026-04-22")
    expect run_on("2026-04-22", claims: second_day) == """
      Warranty early warning, as of 2026-04-22
      Cases: 0 new, 0 reopened, 1 worsening, 1 open in all

      WORSENING: batch W10, pump
        On 2026-04-21 it had 60, against 1.36 predicted
        120 first failures in 400 machines sold, where earlier batches predict 1.95
        Luck alone gives that many less than once in a million times
        Serials DW3000 to DW3399: 120 failed, from DW3000 to DW3259

      Problem seal: pump, in 1 batch built from 2026-01-12, fixed on 2026-03-09
        Now: failing more often
        60 first failures in 200 machines sold, where earlier batches predict 1.00
        Luck alone gives that many less than once in a million times
        Since the fix: failing more often
        120 first failures in 400 machines sold, where earlier batches predict 1.95
        Luck alone gives that many less than once in a million times

      Problem wiring: heater, in 1 batch built from 2026-01-12, fixed on 2026-03-09
        Now: failing more often
        80 first failures in 200 machines sold, where earlier batches predict 2.00
        Luck alone gives that many less than once in a million times
        Since the fix: better
        0 first failures in 400 machines sold, where earlier batches predict 3.89
        Luck alone gives that many most of the time

      Taken in: 0 batches, 0 sales and 60 claims
      In service: 1,000 machines, for 2,365 months in all
      Claims: half arrive within 30 days, and 90% within 30

      """
  })
}
