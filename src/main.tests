// These tests run the real main on a simulated machine.
import random
import server/scenarios { read_file_bytes, run_command }
import ./scenes/fleets { first_run, second_run, with_two_weeks }
import ./scenes/steps {
  claims_of, output, refusal, run_on, sales_of, write_batches, write_claims, write_sales,
}

// Runs a scene on a machine that has the tool, and no files.
pub fn with_tool(scene: fn()) { scenarios.run(main, autostart: false, scene) }

test "a case is announced once, and again when it worsens" with scenarios {
  with_two_weeks(() => {
    expect output(first_run) == """
      Warranty early warning, as of 2020-04-07
      Cases: 1 new, 0 reopened, 0 worsening, 1 open in all

      NEW: batch W09, pump
        5 first failures in 200 machines sold, where earlier batches predict 0.10
        Luck alone gives that many about once in 29,590 times
        Serials DW3000 to DW3299: 5 failed, from DW3010 to DW3050

      Taken in: 3 batches, 2,200 sales and 8 claims
      In service: 2,200 machines, for 6,200 months in all
      Claims: half arrive within 0 days, and 90% within 0
      No verdict: 1 batch with fewer than 200 sold
      Unlinked, and not counted: 0 sales and 1 claim

      """
    expect output(first_run).contains("Cases: 0 new, 0 reopened, 0 worsening, 1 open in all")
    expect output(second_run).contains("WORSENING: batch W09, pump")
  })
}

test "a dismissed case is off the list until an additional claim reopens it" with scenarios {
  with_two_weeks(() => {
    expect run_command("cases") == refusal("nothing has been run with this data folder yet")
    _ = output(first_run)
    expect output("cases") == """
      Batch W09, pump
        Open since 2020-04-07, and last reported on 2020-04-07
        Now: failing more often
        5 first failures in 200 machines sold, where earlier batches predict 0.10
        Luck alone gives that many about once in 29,590 times
        Serials DW3000 to DW3299: 5 failed, from DW3010 to DW3050

      """
    expect run_command("dismiss W01 pump --reason x")
      == refusal("there's no case for that batch and part")
    expect run_command("dismiss W09 pump --reason ' '").exit_code == 2
    expect output("dismiss W09 Pump --reason 'one shop'") == "Dismissing batch W09, pump\n"
    expect run_command("dismiss W09 pump --reason x")
      == refusal("that case has already been dismissed")

    expect output(first_run).contains("Cases: 0 new, 0 reopened, 0 worsening, 0 open in all")
    expect output("cases") == "No open cases\n"
    expect output("cases --all").contains(": one shop\n")
    expect output(second_run).contains("REOPENED: batch W09, pump")
    expect output("cases").contains("Open since 2020-04-07, and last reported on 2020-04-14")
  })
}

test "a case is still listed after a correction takes away its sample or its failures"
    with scenarios {
  with_two_weeks(() => {
    _ = output(first_run)
    for (last, now) in [(3099, "no verdict: too few sold"), (3005, "no young failures")] {
      _ = run_on("2020-04-07", batches: ["W09,2020-03-02,DW3000,DW{last}"])
      expect output("cases").ends_with("  Now: {now}\n")
    }
  })
}

test "a case is worsening on new claims, though a setting has left out its reported failures"
    with scenarios {
  with_tool(() => {
    printed = run_on(
      "2026-04-06",
      batches: ["W01,2025-08-04,DW1000,DW1399", "W09,2025-09-01,DW4000,DW4299"],
      sales: sales_of(1000, 400, "2025-10-06") + sales_of(4000, 300, "2025-10-06"),
      claims: claims_of("pump", 4000, 60),
    )
    expect printed.contains("NEW: batch W09, pump")
    _ = output("settings --young-months 3")
    expect output("run --as-of 2026-04-06").contains(" 0 worsening")
    more = claims_of("pump", 4100, 40, "2025-10-20", "2026-04-07")
    expect run_on("2026-04-13", claims: more).contains("""
      WORSENING: batch W09, pump
        On 2026-04-06 it had 60, against 0.00 predicted
        40 first failures in 300 machines sold, where earlier batches predict 0.00
      """)
  })
}

// These are in the order of `batches`. Each has ten machines, from DW10 on.
const later_batches: List<Text> = ["Z", "X", "Y"]
const one_word_parts: List<Text> = ["pump", "drain", "motor"]

// Returns any command that changes the ledger. A run's claims are for the machines at `step`.
fn draw_command(edit rng: random.Rng, step: Int) -> Text {
  [part, other] = List.filled_by(2, _ => copy one_word_parts[rng.below(3)]) else panic("that's two")
  var claims = List<Text>()
  for _ in 0..8 {
    machine = 10 * (1 + rng.below(3)) + step
    claims.extend(claims_of(one_word_parts[rng.below(3)], machine, 1, received: "2026-03-20"))
  }

  write_claims("claims", claims)
  match if step < 2 { 0 } else { rng.below(10) } {
    0 => "run --claims claims --as-of 2026-04-06"
    1 => "confirm seal {part} --from 2026-01-1{rng.below(10)}"
    2 => "retract seal"
    3 => "settings --young-months {1 + rng.below(2)}"
    4..=7 => "dismiss {later_batches[rng.below(3)]} {part} --reason x"
    else => "merge {part} {other}"
  }
}

// The batch and the part of each case that's open, covered or not, in the order of `batches`.
fn open_cases() -> List<(Text, Text)> {
  entries = output("cases --all")
  var found = List<(Text, Text)>()
  for batch in later_batches {
    for part in one_word_parts {
      title = "Batch {batch}, {part}\n"
      if entries.split_text("\n\n")
          .any(entry => entry.starts_with(title) and entry.contains("Open since")) {
        found.push((batch, part))
      }
    }
  }

  found
}

// Gives ten commands, and returns how many open cases gave way in each merge.
fn follow_commands(seed: u64) -> List<Int> {
  _ = output("settings --min-machines 10 --min-failures 1 --odds 1")
  _ = run_on(
    "2026-04-06",
    batches: [
      "A,2026-01-05,DW0,DW9", "Z,2026-01-12,DW10,DW19", "X,2026-01-19,DW20,DW29",
      "Y,2026-01-19,DW30,DW39",
    ],
    sales: sales_of(0, 40),
  )
  var rng = random.new(seed), counts = List<Int>()
  for step in 0..10 {
    were_open = open_cases()
    command = draw_command(edit rng, step)
    printed = run_command(command).stdout
    var closed = ""
    for (batch, part) in were_open {
      // This follows a merged name to its part.
      shown = output("show {batch} {part}")
      if shown.contains("  Open since") { continue }
      verb = if command.starts_with("dismiss") { "Dismissing" } else { "Now dismissed:" }
      closed.add("{verb} batch {shown.lines()[0].trim_prefix("Batch ")}\n")
    }

    if command.starts_with("merge") {
      expect (printed.cut('\n').1 else "") == closed
      counts.push(closed.lines().size)
    } else {
      expect printed.contains(closed)
    }
  }

  counts
}

test "a case only goes from open to dismissed in a command that names it" with scenarios {
  set_time_limit(120s)
  var counts = List<Int>()
  for seed in 0..60 { with_tool(() => counts.extend(follow_commands(u64(seed)))) }

  // Enough merges closed no case, one and several.
  for closed in 0..3 { expect counts.count(count => min(count, 2) == closed) >= 3 }
}

test "a claim is unlinked until its machine's sale is registered" with scenarios {
  with_two_weeks(() => {
    _ = output(first_run)
    expect output("unlinked") == """
      serial  record          date        why it isn't counted
      DW3400  claim for pump  2020-03-15  no sale is registered

      """
    _ = run_on("2020-04-14", sales: ["DW3400,2020-03-10"])
    expect output("unlinked") == "Every sale and claim is linked\n"
  })
}

test "settings last, and decide the next run's verdicts" with scenarios {
  with_two_weeks(() => {
    _ = output("settings --min-machines 201 --young-months 6 --odds 500")
    _ = output("settings --min-ratio 2.25 --min-failures 4")
    expect output("settings") == """
      --young-months  6
      --min-machines  201
      --min-failures  4
      --min-ratio     2.25
      --odds          500

      """
    expect output(first_run).contains("Cases: 0 new")
    _ = output("settings --min-machines 200")
    expect output(first_run).contains("NEW: batch W09, pump")

    for wrong in ["--min-machines 0", "--min-ratio 1", "--young-months 0", "--odds 0"] {
      expect run_command("settings {wrong}").exit_code == 2
    }
  })
}

test "a dry run, or a run in another folder, leaves the case to be announced" with scenarios {
  with_two_weeks(() => {
    expect output("{first_run} {each("--dry-run", "--data other")}").contains("NEW: batch W09")
    expect read_file_bytes("warranty-data/ledger") is none
  })
}

test "a run that's refused saves nothing" with scenarios {
  with_two_weeks(() => {
    _ = output(first_run)
    before = read_file_bytes("warranty-data/ledger")
    write_sales("bad", ["DW3400,2020-04-01", "DW,2020-04-01", "DW3401,soon"])
    write_batches("clash", ["W11,2020-03-16,DW3599,DW3899"])
    expect run_command("{second_run} --sales bad") == refusal(
      "bad: line 3: serial must be ASCII and end in a digit\n"
        + "warranty: bad: line 4: sold must be a date, such as 2026-03-01"
    )
    expect run_command("{second_run} --batches clash")
      == refusal("batch W10 (DW3300 to DW3599) overlaps batch W11 (DW3599 to DW3899)")
    expect run_command("{second_run} --sales nowhere")
      == refusal("\"nowhere\": no such file or folder")
    expect run_command("run --as-of 2020-04-06")
      == refusal("a run can't be dated before the last one, 2020-04-07")
    expect run_command("run --as-of 9999-01-01") == refusal("--as-of is in the future")
    expect run_command("run --as-of soon").exit_code == 2
    expect read_file_bytes("warranty-data/ledger") == before
  })
}
