// Saving the ledger, despite lost output, faults and other commands at the same time.
import server/scenarios { check_all_or_nothing, check_concurrent, start_command }
import ./fleets { first_run, second_run, with_two_weeks }
import ./steps { output, run_on }

with scenarios

test "a case whose report was lost is announced by the next run" {
  with_two_weeks(() => {
    process = start_command(first_run)
    process.close_output()
    expect process.wait_for_exit(1m) == 1
    expect output(first_run).contains("NEW: batch W09, pump")
  })
}

test "whatever fails, a run is saved whole or not at all" {
  with_two_weeks(() => {
    _ = output(first_run)
    check_all_or_nothing(second_run, reads: ["cases --all", "{second_run} --dry-run"])
  })
}

table Concurrent | arguments: Str {
  settings       | "settings --min-failures 7"
  claims         | "run --claims more --as-of 2020-04-14"
  later          | "run --as-of 2020-04-21"
  dismiss        | "dismiss W09 pump --reason x"
  read           | "cases"
}

test "two commands at once act as if one ran after the other" {
  with_two_weeks(() => {
    _ = output(first_run)
    check_concurrent(each(Concurrent.all).arguments, each(Concurrent.all).arguments)
  })
}

test "a problem is confirmed either before or after another command at the same time" {
  with_two_weeks(() => {
    _ = output(first_run)
    check_concurrent(
      "confirm seal pump --from 2020-03-02",
      each("confirm rotor pump --from 2020-03-09", "retract seal", second_run),
    )
  })
}

// Makes the first run, and takes in a claim for a drain and one for a motor.
fn run_three_names() {
  _ = output(first_run)
  _ = run_on("2020-04-07", claims: [
    "DW3020,drain,2020-03-15,2020-03-15", "DW3021,motor,2020-03-15,2020-03-15",
  ])
}

test "whatever fails, a merge is saved whole or not at all" {
  with_two_weeks(() => {
    run_three_names()
    check_all_or_nothing("merge pump drain", reads: ["cases --all", "show W09 pump"])
  })
}

test "names are merged either before or after another command at the same time" {
  with_two_weeks(() => {
    run_three_names()
    check_concurrent(
      "merge pump drain",
      each("merge drain pump", "merge pump motor", "dismiss W09 pump --reason x", second_run),
    )
  })
}
