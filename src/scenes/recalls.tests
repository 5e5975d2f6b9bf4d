// The serial ranges that `recall` lists.
import server/scenarios
import ../main { with_tool }
import ./fleets { confirm_element, confirm_seal, run_bad_seals, run_four_weeks_on, run_mixed_fleet }
import ./steps { claims_of, output, run_on, sales_of }

with scenarios

test "recall lists every range of the covered batches, sold or not" {
  with_tool(() => {
    _ = run_bad_seals()
    _ = output(confirm_seal)
    _ = run_four_weeks_on()
    expect output("recall seal") == """
      batch,built,first_serial,last_serial,sold,failed
      W02,2026-01-12,DW2000,DW2199,200,25
      W03,2026-01-19,DW3000,DW3099,100,6
      W03,2026-01-21,DW3500,DW3599,0,0
      W03b,2026-01-22,DW6000,DW6049,0,0
      W04,2026-01-26,DW4000,DW4199,200,18

      """
    _ = output("confirm seal pump --from 2026-02-03")
    expect output("recall seal") == "batch,built,first_serial,last_serial,sold,failed\n"
  })
}

test "recall has a range that was built with the fault, though its batch began earlier" {
  with_tool(() => {
    _ = run_mixed_fleet()
    _ = output(confirm_element)
    expect output("recall element") == """
      batch,built,first_serial,last_serial,sold,failed
      W07,2026-02-23,DW2010,DW2249,240,60
      W08,2026-02-24,DW3000,DW3199,199,150
      W08,2026-03-03,DW3500,DW3549,0,0

      """
    expect output("problems").starts_with("Problem element: heater, in 1 batch built from")
    expect output("cases").starts_with("Batch W07, heater\n  Open since")
  })
}

test "recall is CSV whatever a batch is called, and counts failures at any age" {
  with_tool(() => {
    _ = run_on(
      "2026-04-06",
      batches: [`"W1, ""late""",2024-01-01,DW0001,DW1999`, `W2,2024-01-08,"A,01","A,09"`],
      sales: sales_of(1, 1500, "2024-02-01")
        + sales_of(1, 5, "2025-01-01")
        + sales_of(1600, 1, "2023-01-01"),
      claims: claims_of("pump", 1, 1200) + claims_of("pump", 1600, 2) + claims_of("door", 1300, 1),
    )
    _ = output("confirm seal pump --from 2024-01-01")
    expect output("recall seal").lines()[1..]
      == [`"W1, ""late""",2024-01-01,DW0001,DW1999,1500,1200`, `W2,2024-01-08,"A,01","A,09",0,0`]
  })
}
