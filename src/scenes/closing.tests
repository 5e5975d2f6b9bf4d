// Draws commands at random, and checks that each names any case that it closes.
import random
import server/scenarios { run_command }
import ../main { with_tool }
import ./steps { claims_of, output, run_on, sales_of, write_claims }

with scenarios

// These are in the order of `batches`. Each has ten machines, from DW10 on.
const later_batches: List<Text> = ["Z", "X", "Y"]
const one_word_parts: List<Text> = ["pump", "drain", "motor"]

// Returns any command that changes the ledger. A run's claims are for the machines at `step`.
fn draw_command(edit rng: random.Rng, step: Int) -> Text {
  [part, other] = List.filled_by(2, _ => copy one_word_parts[rng.below(3)]) else panic("that's two")
  var claims = List<Text>()
  for _ in 0..8 {
    machine = 10 * (1 + rng.below(3)) + step
    claims.extend(claims_of(one_word_parts[rng.below(3)], machine, 1, received: "2026-03-20"))
  }

  write_claims("claims", claims)
  match if step < 2 { 0 } else { rng.below(10) } {
    0 => "run --claims claims --as-of 2026-04-06"
    1 => "confirm seal {part} --from 2026-01-1{rng.below(10)}"
    2 => "retract seal"
    3 => "settings --young-months {1 + rng.below(2)}"
    4..=7 => "dismiss {later_batches[rng.below(3)]} {part} --reason x"
    else => "merge {part} {other}"
  }
}

// The batch and the part of each case that's open, covered or not, in the order of `batches`.
fn open_cases() -> List<(Text, Text)> {
  entries = output("cases --all")
  var found = List<(Text, Text)>()
  for batch in later_batches {
    for part in one_word_parts {
      title = "Batch {batch}, {part}\n"
      if entries.split_text("\n\n")
          .any(entry => entry.starts_with(title) and entry.contains("Open since")) {
        found.push((batch, part))
      }
    }
  }

  found
}

// Gives ten commands, and returns how many open cases gave way in each merge.
fn follow_commands(seed: u64) -> List<Int> {
  _ = output("settings --min-machines 10 --min-failures 1 --odds 1")
  _ = run_on(
    "2026-04-06",
    batches: [
      "A,2026-01-05,DW0,DW9", "Z,2026-01-12,DW10,DW19", "X,2026-01-19,DW20,DW29",
      "Y,2026-01-19,DW30,DW39",
    ],
    sales: sales_of(0, 40),
  )
  var rng = random.new(seed), counts = List<Int>()
  for step in 0..10 {
    were_open = open_cases()
    command = draw_command(edit rng, step)
    printed = run_command(command).stdout
    var closed = ""
    for (batch, part) in were_open {
      // This follows a merged name to its part.
      shown = output("show {batch} {part}")
      if shown.contains("  Open since") { continue }
      verb = if command.starts_with("dismiss") { "Dismissing" } else { "Now dismissed:" }
      closed.add("{verb} batch {shown.lines()[0].trim_prefix("Batch ")}\n")
    }

    if command.starts_with("merge") {
      expect (printed.cut('\n').1 else "") == closed
      counts.push(closed.lines().size)
    } else {
      expect printed.contains(closed)
    }
  }

  counts
}

test "a case only goes from open to dismissed in a command that names it" {
  set_time_limit(120s)
  var counts = List<Int>()
  for seed in 0..60 { with_tool(() => counts.extend(follow_commands(u64(seed)))) }

  // Enough merges closed no case, one and several.
  for closed in 0..3 { expect counts.count(count => min(count, 2) == closed) >= 3 }
}
