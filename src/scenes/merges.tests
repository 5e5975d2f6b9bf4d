// Counting two names as one part.
import server/scenarios { read_file_bytes, run_command }
import ../main { with_tool }
import ./fleets { confirm_element, run_mixed_fleet }
import ./steps { claims_of, output, refusal, run_on, sales_of, shown_failures }

with scenarios

const merge_pumps = "merge 'drain pump' pump"

// W02 has a case for its drain pumps. W03 has 7 failures under each name, and no case. Returns the
// report.
fn run_two_names() -> Text {
  var claims = claims_of("pump", 1010, 1)
    + claims_of("drain pump", 1020, 1)
    + claims_of("heater", 1030, 1)
    + claims_of("drain pump", 2010, 20)
  for machine in 3010..3024 {
    claims.extend(claims_of(if machine % 2 == 0 { "drain pump" } else { "pump" }, machine, 1))
  }

  run_on(
    "2026-04-06",
    batches: [
      "W01,2026-01-05,DW1000,DW1399",
      "W02,2026-01-12,DW2000,DW2199",
      "W03,2026-01-19,DW3000,DW3199",
      "W04,2026-01-26,DW4000,DW4199",
    ],
    sales: sales_of(1000, 400) + sales_of(2000, 200) + sales_of(3000, 200) + sales_of(4000, 200),
    claims: claims + claims_of("pump", 4010, 1) + claims_of("drain pump", 4020, 1),
  )
}

test "merged names show as one part at once, and the next run opens its case" {
  with_tool(() => {
    expect run_two_names() == """
      Warranty early warning, as of 2026-04-06
      Cases: 1 new, 0 reopened, 0 worsening, 1 open in all

      NEW: batch W02, drain pump
        20 first failures in 200 machines sold, where earlier batches predict 0.50
        Luck alone gives that many less than once in a million times
        Serials DW2000 to DW2199: 20 failed, from DW2010 to DW2029

      Taken in: 4 batches, 1,000 sales and 39 claims
      In service: 1,000 machines, for 965 months in all
      Claims: half arrive within 7 days, and 90% within 7

      """
    expect output("confirm seal 'drain pump' --from 2026-01-26") == "Confirming problem seal\n"
    expect output("merge 'Drain Pump' pump") == "Merging drain pump into pump\n"
    expect output("cases") == """
      Batch W02, pump
        Open since 2026-04-06, and last reported on 2026-04-06
        Now: failing more often
        20 first failures in 200 machines sold, where earlier batches predict 1.00
        Luck alone gives that many less than once in a million times
        Serials DW2000 to DW2199: 20 failed, from DW2010 to DW2029

      """
    expect output("show W03 'drain pump'")
      == """
        Batch W03, pump
          Now: failing more often
          14 first failures in 200 machines sold, where earlier batches predict 1.00
          Luck alone gives that many about once in 83,912 times
          Serials DW3000 to DW3199: 14 failed, from DW3010 to DW3023
          Left out, with open cases: W02

        month  machines  failures  predicted  earlier machines  earlier failures
            1       200        14       1.00               400                 2

        serial  sold        first failed  age in days

        """
        + shown_failures(3010, 14, "2026-03-09  2026-03-20             11")
    expect run_on("2026-04-13", claims: ["DW3100,Drain Pump,2026-04-01,2026-04-08"]) == """
      Warranty early warning, as of 2026-04-13
      Cases: 1 new, 0 reopened, 0 worsening, 2 open in all

      NEW: batch W03, pump
        15 first failures in 200 machines sold, where earlier batches predict 1.00
        Luck alone gives that many about once in 231,438 times
        Serials DW3000 to DW3199: 15 failed, from DW3010 to DW3100

      Problem seal: pump, in 1 batch built from 2026-01-26
        Now: normal
        2 first failures in 200 machines sold, where earlier batches predict 1.00
        Luck alone gives that many about once in 2 times

      Taken in: 0 batches, 0 sales and 1 claim
      In service: 1,000 machines, for 1,200 months in all
      Claims: half arrive within 7 days, and 90% within 7

      """
    expect run_command("merge pump 'drain pump'") == refusal("those names are already one part")
    expect run_command("merge hose pump") == refusal("no claim has named that part")
  })
}

test "a merged name stands for its part in every command, and follows it into a third" {
  with_tool(() => {
    _ = run_two_names()
    _ = run_on("2026-04-06", claims: claims_of("P-100", 2040, 1) + claims_of("P-200", 2041, 1))
    _ = output(merge_pumps)
    expect output("merge P-100 'DRAIN PUMP'") == "Merging p-100 into pump\n"
    expect output("merge 'drain pump' P-200") == "Merging pump into p-200\n"

    name = each("'Drain Pump'", "pump", "p-100", "p-200")
    expect run_command("merge {name} p-100") == refusal("those names are already one part")
    expect output("show W01 {name}").starts_with("Batch W01, p-200\n")
    expect output("batches").contains("22  failing more often: p-200\n")
    expect output("batches").contains("14  failing more often: p-200\n")
    expect output("dismiss W02 {name} --reason x") == "Dismissing batch W02, p-200\n"
    _ = output("confirm seal {name} --from 2026-01-19")
    expect output("problems").starts_with("Problem seal: p-200, in 2 batches")
    expect output("recall seal").ends_with("DW3199,200,14\nW04,2026-01-26,DW4000,DW4199,200,2\n")
  })
}

test "capitals match by one rule for all languages, and a merge joins the names that it splits" {
  with_tool(() => {
    spellings: List<(Str, Str, Bool)> = [
      ("PUMP", "pump", true),
      ("НАСОС", "насос", true),
      ("ΑΝΤΛΊΑ", "αντλία", true),
      ("ΑΝΤΛΙΑ", "αντλία", false),
      ("FİLTRE", "filtre", false),
      ("ISITICI", "ısıtıcı", false),
    ]
    (capitals, small, is_paired) = each(spellings)
    printed = run_on(
      "2026-04-06",
      batches: ["W01,2026-01-05,DW1000,DW2999", "W09,2026-03-02,DW4000,DW4299"],
      sales: sales_of(1000, 2000) + sales_of(4000, 300),
      claims: claims_of(capitals, 4200, 4) + claims_of(small, 4204, 4),
    )
    notice = "NEW: batch W09, {small}\n  8 first failures"
    expect printed.contains(if is_paired { notice } else { "Cases: 0 new" })
    if is_paired { return }
    _ = output("merge {capitals} {small}")
    expect output("run --as-of 2026-04-06").contains(notice)
  })
}

test "a merge that's refused changes nothing" {
  with_tool(() => {
    expect run_command(merge_pumps) == refusal("no claim has named that part")
    expect read_file_bytes("warranty-data/ledger") is none
    _ = run_two_names()
    _ = output("confirm seal 'drain pump' --from 2026-01-12 --fixed 2026-01-20")
    _ = output("confirm rotor pump --from 2026-01-19")
    before = read_file_bytes("warranty-data/ledger")
    for names in ["hose pump", "pump hose", "hose hose", "'' pump"] {
      expect run_command("merge {names}") == refusal("no claim has named that part")
    }

    expect run_command("merge pump PUMP") == refusal("those names are already one part")
    expect run_command(merge_pumps)
      == refusal("problem seal would overlap problem rotor, so retract one or change its dates")
    expect run_command("merge pump").exit_code == 2
    expect read_file_bytes("warranty-data/ledger") == before

    _ = output("confirm rotor pump --from 2026-01-20")
    _ = output(merge_pumps)
    expect run_command("confirm valve 'drain pump' --from 2026-01-01 --fixed 2026-01-13")
      == refusal("those dates overlap problem seal, for the same part")
  })
}

test "a visit is one claim, and a machine's part fails once, whichever names they came under" {
  with_tool(() => {
    _ = run_two_names()
    claims = claims_of("pump", 3010, 1, failed: "2026-03-15")
      + claims_of("drain pump", 9000, 1)
      + claims_of("pump", 9000, 1)
    expect run_on("2026-04-06", claims: claims).contains("not counted: 0 sales and 2 claims\n")
    _ = output(merge_pumps)
    expect output("show W03 pump").contains(": 14 failed, from DW3010 to DW3023\n")
    expect output("show W03 pump").contains("DW3010  2026-03-09  2026-03-15              6\n")
    expect output("unlinked") == """
      serial  record          date        why it isn't counted
      DW9000  claim for pump  2026-03-20  the serial is in no batch

      """
    expect run_on("2026-04-06", claims: claims).contains("0 sales and 0 claims (3 already known)\n")
  })
}

test "a dismissal outlasts a merge, until an additional claim under either name" {
  with_tool(() => {
    _ = run_two_names()
    expect run_on("2026-04-06", claims: claims_of("pump", 2020, 20))
      .contains("NEW: batch W02, pump")
    _ = output("dismiss W02 {each("pump", "'drain pump'")} --reason 'one shop'")
    _ = output(merge_pumps)
    expect output("cases") == "No open cases\n"
    expect output("cases --all").count("Batch ") == 1
    expect output("cases --all").starts_with("Batch W02, pump\n  Dismissed on")

    // DW2010 had only been claimed as a drain pump, so these are the same claim and a repeat visit.
    repeats = claims_of("pump", 2010, 1) + claims_of("pump", 2010, 1, failed: "2026-03-25")
    expect run_on("2026-04-06", claims: repeats).contains("0 reopened, 0 worsening, 0 open in all")
    expect run_on("2026-04-06", claims: claims_of(each("pump", "drain pump"), 2100, 1))
      .contains("REOPENED: batch W02, pump\n")
  })
}

test "a merge names the open case that gave way to a dismissed one" {
  with_tool(() => {
    _ = run_mixed_fleet()
    _ = output("dismiss W09 {each("'drain pump'", "pump")} --reason duplicate")
    if each(false, true) { _ = output("confirm seal pump --from 2026-03-02") }
    expect output(merge_pumps) == "Merging drain pump into pump\nNow dismissed: batch W09, pump\n"
    expect not output("cases").contains("pump")
  })
}

test "a case that looked normal after a merge is worsening once more claims make it bad" {
  with_tool(() => {
    _ = run_mixed_fleet()
    expect output("dismiss W09 'drain pump' --reason 'duplicate of pump'")
      == "Dismissing batch W09, drain pump\n"
    _ = output(merge_pumps)
    expect output("merge P-100 P-200") == "Merging p-100 into p-200\n"
    expect output("merge ISITICI ısıtıcı") == "Merging isitici into ısıtıcı\n"
    expect output(confirm_element) == "Confirming problem element\n"
    expect output("show W09 P-200").contains("  Now: normal\n")
    more = claims_of("P-200", 4140, 30, received: "2026-04-07")
    expect run_on("2026-04-13", claims: more) == """
      Warranty early warning, as of 2026-04-13
      Cases: 2 new, 0 reopened, 1 worsening, 4 open in all

      NEW: batch W09, heater
        30 first failures in 300 machines sold, where earlier batches predict 0.00
        Luck alone gives that many less than once in a million times
        Serials DW4000 to DW4299: 30 failed, from DW4000 to DW4029

      WORSENING: batch W09, p-200
        On 2026-04-06 it had 30, against 0.00 predicted
        60 first failures in 300 machines sold, where earlier batches predict 30.03
        Luck alone gives that many about once in 25,572 times
        Serials DW4000 to DW4299: 60 failed, from DW4110 to DW4169

      NEW: batch W09, ısıtıcı
        8 first failures in 300 machines sold, where earlier batches predict 0.00
        Luck alone gives that many about once in 65,100 times
        Serials DW4000 to DW4299: 8 failed, from DW4200 to DW4207

      Problem element: heater, in 1 batch built from 2026-02-23, fixed on 2026-03-02
        Now: no verdict: too few sold
        Since the fix: failing more often
        30 first failures in 300 machines sold, where earlier batches predict 0.00
        Luck alone gives that many less than once in a million times

      Taken in: 0 batches, 0 sales and 30 claims
      In service: 1,199 machines, for 1,438 months in all
      Claims: half arrive within 7 days, and 90% within 7
      No verdict: 1 batch with fewer than 200 sold
      No verdict: batch W08, door (10 failed in 199 sold)

      """
  })
}
