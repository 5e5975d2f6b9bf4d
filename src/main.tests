// These tests run the real main on a simulated machine.
import random
import server/scenarios { read_file_bytes, run_command }
import ./scenes/fleets {
  confirm_element, first_batches, first_run, run_bad_seals, run_before_baseline, run_mixed_fleet,
  second_run, with_two_weeks,
}
import ./scenes/steps {
  claims_of, output, refusal, run_on, sales_of, write_batches, write_claims, write_sales,
}

// Runs a scene on a machine that has the tool, and no files.
pub fn with_tool(scene: fn()) { scenarios.run(main, autostart: false, scene) }

test "a case is announced once, and again when it worsens" with scenarios {
  with_two_weeks(() => {
    expect output(first_run) == """
      Warranty early warning, as of 2020-04-07
      Cases: 1 new, 0 reopened, 0 worsening, 1 open in all

      NEW: batch W09, pump
        5 first failures in 200 machines sold, where earlier batches predict 0.10
        Luck alone gives that many about once in 29,590 times
        Serials DW3000 to DW3299: 5 failed, from DW3010 to DW3050

      Taken in: 3 batches, 2,200 sales and 8 claims
      In service: 2,200 machines, for 6,200 months in all
      Claims: half arrive within 0 days, and 90% within 0
      No verdict: 1 batch with fewer than 200 sold
      Unlinked, and not counted: 0 sales and 1 claim

      """
    expect output(first_run).contains("Cases: 0 new, 0 reopened, 0 worsening, 1 open in all")
    expect output(second_run).contains("WORSENING: batch W09, pump")
  })
}

test "a dismissed case is off the list until an additional claim reopens it" with scenarios {
  with_two_weeks(() => {
    expect run_command("cases") == refusal("nothing has been run with this data folder yet")
    _ = output(first_run)
    expect output("cases") == """
      Batch W09, pump
        Open since 2020-04-07, and last reported on 2020-04-07
        Now: failing more often
        5 first failures in 200 machines sold, where earlier batches predict 0.10
        Luck alone gives that many about once in 29,590 times
        Serials DW3000 to DW3299: 5 failed, from DW3010 to DW3050

      """
    expect run_command("dismiss W01 pump --reason x")
      == refusal("there's no case for that batch and part")
    expect run_command("dismiss W09 pump --reason ' '").exit_code == 2
    expect output("dismiss W09 Pump --reason 'one shop'") == "Dismissing batch W09, pump\n"
    expect run_command("dismiss W09 pump --reason x")
      == refusal("that case has already been dismissed")

    expect output(first_run).contains("Cases: 0 new, 0 reopened, 0 worsening, 0 open in all")
    expect output("cases") == "No open cases\n"
    expect output("cases --all").contains(": one shop\n")
    expect output(second_run).contains("REOPENED: batch W09, pump")
    expect output("cases").contains("Open since 2020-04-07, and last reported on 2020-04-14")
  })
}

test "a case is still listed after a correction takes away its sample or its failures"
    with scenarios {
  with_two_weeks(() => {
    _ = output(first_run)
    for (last, now) in [(3099, "no verdict: too few sold"), (3005, "no young failures")] {
      _ = run_on("2020-04-07", batches: ["W09,2020-03-02,DW3000,DW{last}"])
      expect output("cases").ends_with("  Now: {now}\n")
    }
  })
}

test "show gives the months and the machines behind a verdict" with scenarios {
  with_two_weeks(() => {
    _ = output(first_run)
    _ = output(second_run)
    expect output("show W09 PUMP").ends_with("""
      month  machines  failures  predicted  earlier machines  earlier failures
          1       200         5       0.10             2,000                 1
          2       200         1       0.00             2,000                 0

      serial  sold        first failed  age in days
      DW3010  2020-03-09  2020-03-15              6
      DW3011  2020-03-09  2020-03-15              6
      DW3012  2020-03-09  2020-03-15              6
      DW3013  2020-03-09  2020-03-15              6
      DW3050  2020-03-09  2020-03-15              6
      DW3060  2020-03-09  2020-04-10             32

      """)
    expect output("show W10 pump")
      == "Batch W10, pump\n  Now: no verdict: too few sold\n  Left out, with open cases: W09\n"
    expect run_command("show W99 pump") == refusal("there's no batch with that name")
    expect run_command("show W09 pmup") == refusal("no claim has named that part")
  })
}

test "a failure is shown even at an age that too few earlier machines have reached" with scenarios {
  with_tool(() => {
    // Only W01's first 100 were sold before W09's, so no age past 6 days can be compared.
    _ = run_on(
      "2020-04-07",
      batches: first_batches,
      sales: sales_of(1000, 100, "2020-01-09")
        + sales_of(1100, 1900, "2020-04-01")
        + sales_of(3000, 300, "2020-03-09"),
      claims: ["DW3060,pump,2020-04-01,2020-04-01"],
    )
    expect output("show W09 pump") == """
      Batch W09, pump
        Now: normal
        0 first failures in 300 machines sold, where earlier batches predict 0.00
        Luck alone gives that many most of the time
        1 more failed at an age that isn't compared
        Serials DW3000 to DW3299: 1 failed, DW3060

      month  machines  failures  predicted  earlier machines  earlier failures
          1       300         0       0.00             2,000                 0

      serial  sold        first failed  age in days
      DW3060  2020-03-09  2020-04-01             23  not compared

      """
  })
}

test "a part whose failures can't be compared yet gets no verdict" with scenarios {
  with_tool(() => {
    _ = run_before_baseline()
    expect output("show W09 heater") == """
      Batch W09, heater
        Now: no verdict: failures not compared
        0 first failures in 200 machines sold, where earlier batches predict 0.00
        Luck alone gives that many most of the time
        3 more failed at ages that aren't compared
        Serials DW3000 to DW3199: 3 failed, from DW3100 to DW3102

      month  machines  failures  predicted  earlier machines  earlier failures
          1       200         0       0.00               200                 0

      serial  sold        first failed  age in days
      DW3100  2026-03-09  2026-03-20             11  not compared
      DW3101  2026-03-09  2026-03-20             11  not compared
      DW3102  2026-03-09  2026-03-20             11  not compared

      """
    expect output("show W09 hose").contains("  Now: normal\n")
    expect output("cases --all") == "No cases\n"
  })
}

test "every run's report has the parts whose failures can't be compared" with scenarios {
  with_tool(() => {
    ending = """
      Claims: half arrive within 7 days, and 90% within 7
      No verdict: batch W09, heater (3 not compared)
      No verdict: batch W09, pump (90 not compared)

      """
    expect run_before_baseline() == """
      Warranty early warning, as of 2026-06-02
      Cases: 0 new, 0 reopened, 0 worsening, 0 open in all

      Taken in: 2 batches, 400 sales and 95 claims
      In service: 400 machines, for 586 months in all
      {ending}
      """
    expect output("run --as-of 2026-06-02").ends_with(ending)

    // By now W01 has reached the age at which they failed, and its claims have had time to arrive.
    expect not output("run --as-of 2026-06-19").contains("No verdict")
    expect output("cases").contains("Batch W09, pump")
  })
}

test "batches names the parts that have no verdict" with scenarios {
  with_tool(() => {
    _ = run_before_baseline()
    expect output("batches") == """
      batch  built       sold  months in service  failures  verdict
      W01    2026-01-05   200                 13         0  no verdict: too few earlier machines
      W09    2026-03-02   200                573        95  no verdict on heater, pump

      """
  })
}

test "a small batch is named, though the batch before it has a case for that part" with scenarios {
  with_tool(() => {
    expect run_bad_seals() == """
      Warranty early warning, as of 2026-04-06
      Cases: 1 new, 0 reopened, 0 worsening, 1 open in all

      NEW: batch W02, pump
        20 first failures in 200 machines sold, where earlier batches predict 1.00
        Luck alone gives that many less than once in a million times
        Serials DW2000 to DW2199: 20 failed, from DW2010 to DW2029

      Taken in: 5 batches, 1,100 sales and 32 claims
      In service: 1,100 machines, for 908 months in all
      Claims: half arrive within 7 days, and 90% within 7
      No verdict: 1 batch with fewer than 200 sold
      No verdict: batch W03, pump (6 failed in 100 sold)

      """
  })
}

test "every report names a small batch's bad parts, until a problem covers them" with scenarios {
  with_tool(() => {
    door = "No verdict: batch W08, door (10 failed in 199 sold)\n"
    heater = "No verdict: batch W08, heater (150 failed in 199 sold)\n"
    expect run_mixed_fleet() == """
      Warranty early warning, as of 2026-04-06
      Cases: 4 new, 0 reopened, 0 worsening, 4 open in all

      NEW: batch W07, heater
        60 first failures in 300 machines sold, where earlier batches predict 0.00
        Luck alone gives that many less than once in a million times
        Serials DW2000 to DW2009: none failed
        Serials DW2010 to DW2249: 60 failed, from DW2010 to DW2069
        Serials DW2250 to DW2299: none failed

      NEW: batch W09, pump
        60 first failures in 300 machines sold, where earlier batches predict 0.00
        Luck alone gives that many less than once in a million times
        Serials DW4000 to DW4299: 60 failed, from DW4030 to DW4089

      NEW: batch W09, p-200
        30 first failures in 300 machines sold, where earlier batches predict 0.00
        Luck alone gives that many less than once in a million times
        Serials DW4000 to DW4299: 30 failed, from DW4110 to DW4139

      NEW: batch W09, drain pump
        12 first failures in 300 machines sold, where earlier batches predict 0.00
        Luck alone gives that many less than once in a million times
        Serials DW4000 to DW4299: 12 failed, from DW4090 to DW4101

      Taken in: 4 batches, 1,199 sales and 459 claims
      In service: 1,199 machines, for 1,158 months in all
      Claims: half arrive within 7 days, and 90% within 7
      No verdict: 1 batch with fewer than 200 sold
      {door}{heater}
      """
    expect output("run --as-of 2026-04-06").ends_with("200 sold\n{door}{heater}")

    // W08 has no verdict, and it excuses W09 until it's covered.
    expect output("show W08 heater").contains("  Now: no verdict: too few sold\n")
    expect output("show W09 heater").contains("  Now: normal\n")
    _ = output(confirm_element)
    printed = output("run --as-of 2026-04-06")
    expect printed.contains("NEW: batch W09, heater\n") and printed.ends_with("200 sold\n{door}")
  })
}

test "a case is worsening on new claims, though a setting has left out its reported failures"
    with scenarios {
  with_tool(() => {
    printed = run_on(
      "2026-04-06",
      batches: ["W01,2025-08-04,DW1000,DW1399", "W09,2025-09-01,DW4000,DW4299"],
      sales: sales_of(1000, 400, "2025-10-06") + sales_of(4000, 300, "2025-10-06"),
      claims: claims_of("pump", 4000, 60),
    )
    expect printed.contains("NEW: batch W09, pump")
    _ = output("settings --young-months 3")
    expect output("run --as-of 2026-04-06").contains(" 0 worsening")
    more = claims_of("pump", 4100, 40, "2025-10-20", "2026-04-07")
    expect run_on("2026-04-13", claims: more).contains("""
      WORSENING: batch W09, pump
        On 2026-04-06 it had 60, against 0.00 predicted
        40 first failures in 300 machines sold, where earlier batches predict 0.00
      """)
  })
}

// These are in the order of `batches`. Each has ten machines, from DW10 on.
const later_batches: List<Text> = ["Z", "X", "Y"]
const one_word_parts: List<Text> = ["pump", "drain", "motor"]

// Returns any command that changes the ledger. A run's claims are for the machines at `step`.
fn draw_command(edit rng: random.Rng, step: Int) -> Text {
  [part, other] = List.filled_by(2, _ => copy one_word_parts[rng.below(3)]) else panic("that's two")
  var claims = List<Text>()
  for _ in 0..8 {
    machine = 10 * (1 + rng.below(3)) + step
    claims.extend(claims_of(one_word_parts[rng.below(3)], machine, 1, received: "2026-03-20"))
  }

  write_claims("claims", claims)
  match if step < 2 { 0 } else { rng.below(10) } {
    0 => "run --claims claims --as-of 2026-04-06"
    1 => "confirm seal {part} --from 2026-01-1{rng.below(10)}"
    2 => "retract seal"
    3 => "settings --young-months {1 + rng.below(2)}"
    4..=7 => "dismiss {later_batches[rng.below(3)]} {part} --reason x"
    else => "merge {part} {other}"
  }
}

// The batch and the part of each case that's open, covered or not, in the order of `batches`.
fn open_cases() -> List<(Text, Text)> {
  entries = output("cases --all")
  var found = List<(Text, Text)>()
  for batch in later_batches {
    for part in one_word_parts {
      title = "Batch {batch}, {part}\n"
      if entries.split_text("\n\n")
          .any(entry => entry.starts_with(title) and entry.contains("Open since")) {
        found.push((batch, part))
      }
    }
  }

  found
}

// Gives ten commands, and returns how many open cases gave way in each merge.
fn follow_commands(seed: u64) -> List<Int> {
  _ = output("settings --min-machines 10 --min-failures 1 --odds 1")
  _ = run_on(
    "2026-04-06",
    batches: [
      "A,2026-01-05,DW0,DW9", "Z,2026-01-12,DW10,DW19", "X,2026-01-19,DW20,DW29",
      "Y,2026-01-19,DW30,DW39",
    ],
    sales: sales_of(0, 40),
  )
  var rng = random.new(seed), counts = List<Int>()
  for step in 0..10 {
    were_open = open_cases()
    command = draw_command(edit rng, step)
    printed = run_command(command).stdout
    var closed = ""
    for (batch, part) in were_open {
      // This follows a merged name to its part.
      shown = output("show {batch} {part}")
      if shown.contains("  Open since") { continue }
      verb = if command.starts_with("dismiss") { "Dismissing" } else { "Now dismissed:" }
      closed.add("{verb} batch {shown.lines()[0].trim_prefix("Batch ")}\n")
    }

    if command.starts_with("merge") {
      expect (printed.cut('\n').1 else "") == closed
      counts.push(closed.lines().size)
    } else {
      expect printed.contains(closed)
    }
  }

  counts
}

test "a case only goes from open to dismissed in a command that names it" with scenarios {
  set_time_limit(120s)
  var counts = List<Int>()
  for seed in 0..60 { with_tool(() => counts.extend(follow_commands(u64(seed)))) }

  // Enough merges closed no case, one and several.
  for closed in 0..3 { expect counts.count(count => min(count, 2) == closed) >= 3 }
}

test "batches gives each one's service and verdict" with scenarios {
  with_two_weeks(() => {
    _ = output(first_run)
    expect output("batches") == """
      batch  built        sold  months in service  failures  verdict
      W01    2020-01-06  2,000              6,000         1  no verdict: too few earlier machines
      W09    2020-03-02    200                200         5  failing more often: pump
      W10    2020-03-09      0                  0         0  no verdict: too few sold

      """
  })
}

test "a claim is unlinked until its machine's sale is registered" with scenarios {
  with_two_weeks(() => {
    _ = output(first_run)
    expect output("unlinked") == """
      serial  record          date        why it isn't counted
      DW3400  claim for pump  2020-03-15  no sale is registered

      """
    _ = run_on("2020-04-14", sales: ["DW3400,2020-03-10"])
    expect output("unlinked") == "Every sale and claim is linked\n"
  })
}

test "settings last, and decide the next run's verdicts" with scenarios {
  with_two_weeks(() => {
    _ = output("settings --min-machines 201 --young-months 6 --odds 500")
    _ = output("settings --min-ratio 2.25 --min-failures 4")
    expect output("settings") == """
      --young-months  6
      --min-machines  201
      --min-failures  4
      --min-ratio     2.25
      --odds          500

      """
    expect output(first_run).contains("Cases: 0 new")
    _ = output("settings --min-machines 200")
    expect output(first_run).contains("NEW: batch W09, pump")

    for wrong in ["--min-machines 0", "--min-ratio 1", "--young-months 0", "--odds 0"] {
      expect run_command("settings {wrong}").exit_code == 2
    }
  })
}

test "a dry run, or a run in another folder, leaves the case to be announced" with scenarios {
  with_two_weeks(() => {
    expect output("{first_run} {each("--dry-run", "--data other")}").contains("NEW: batch W09")
    expect read_file_bytes("warranty-data/ledger") is none
  })
}

test "a run that's refused saves nothing" with scenarios {
  with_two_weeks(() => {
    _ = output(first_run)
    before = read_file_bytes("warranty-data/ledger")
    write_sales("bad", ["DW3400,2020-04-01", "DW,2020-04-01", "DW3401,soon"])
    write_batches("clash", ["W11,2020-03-16,DW3599,DW3899"])
    expect run_command("{second_run} --sales bad") == refusal(
      "bad: line 3: serial must be ASCII and end in a digit\n"
        + "warranty: bad: line 4: sold must be a date, such as 2026-03-01"
    )
    expect run_command("{second_run} --batches clash")
      == refusal("batch W10 (DW3300 to DW3599) overlaps batch W11 (DW3599 to DW3899)")
    expect run_command("{second_run} --sales nowhere")
      == refusal("\"nowhere\": no such file or folder")
    expect run_command("run --as-of 2020-04-06")
      == refusal("a run can't be dated before the last one, 2020-04-07")
    expect run_command("run --as-of 9999-01-01") == refusal("--as-of is in the future")
    expect run_command("run --as-of soon").exit_code == 2
    expect read_file_bytes("warranty-data/ledger") == before
  })
}
