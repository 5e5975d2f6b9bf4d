// The fleets that the scenes of several subjects start from.
import ../main { with_tool }
import ./steps { claims_of, run_on, sales_of, write_batches, write_claims, write_sales }

pub const first_run = "run --batches batches --sales sales --claims claims --as-of 2020-04-07"
pub const second_run = "run --claims more --as-of 2020-04-14"

pub const first_batches: List<Text> = [
  "W01,2020-01-06,DW1000,DW2999",
  "W09,2020-03-02,DW3000,DW3299",
  "W10,2020-03-09,DW3300,DW3599",
]

// Runs a scene with the files for `first_run` and `second_run`. All of W01 is sold, 200 of W09, and
// none of W10.
pub fn with_two_weeks(scene: fn()) {
  with_tool(() => {
    write_batches("batches", first_batches)
    write_sales("sales", sales_of(1000, 2000, "2020-01-09") + sales_of(3000, 200, "2020-03-09"))
    write_claims("claims", [
      "DW1500,Pump,2020-01-20,2020-01-20",
      "DW3010,pump,2020-03-15,2020-03-15",
      "DW3010,pump,2020-03-18,2020-03-18",
      "DW3011,pump,2020-03-15,2020-03-15",
      "DW3012,pump,2020-03-15,2020-03-15",
      "DW3013,pump,2020-03-15,2020-03-15",
      "DW3050,pump,2020-03-15,2020-03-15",
      "DW3400,pump,2020-03-15,2020-03-15",
    ])
    write_claims("more", ["DW3060,pump,2020-04-10,2020-04-10"])
    scene()
  })
}

// W02's pumps are bad, and so are W03's, though less so. Returns the report.
pub fn run_lasting_fault() -> Text {
  run_on(
    "2026-04-06",
    batches: [
      "W01,2026-01-05,DW1000,DW1399",
      "W02,2026-01-12,DW2000,DW2199",
      "W03,2026-01-19,DW3000,DW3199",
    ],
    sales: sales_of(1000, 400) + sales_of(2000, 200) + sales_of(3000, 200),
    claims: claims_of("pump", 1010, 2)
      + claims_of("pump", 2010, 20)
      + claims_of("pump", 3010, 12)
      + claims_of("heater", 1100, 1)
      + claims_of("heater", 2100, 2)
      + claims_of("heater", 3100, 1),
  )
}

// W01 was sold only yesterday, so none of W09's failures can be compared. Returns the report.
pub fn run_before_baseline() -> Text {
  run_on(
    "2026-06-02",
    batches: ["W01,2026-01-05,DW1000,DW1199", "W09,2026-03-02,DW3000,DW3199"],
    sales: sales_of(1000, 200, "2026-06-01") + sales_of(3000, 200),
    claims: claims_of("pump", 3010, 90) + claims_of("heater", 3100, 3) + claims_of("hose", 3110, 2),
  )
}

// The pumps of W02 to W04 are bad, though only W02's have a case so far. W03 has too few sold, and
// W05 has the fix. Returns the report.
pub fn run_bad_seals() -> Text {
  run_on(
    "2026-04-06",
    batches: [
      "W01,2026-01-05,DW1000,DW1399",
      "W02,2026-01-12,DW2000,DW2199",
      "W03,2026-01-21,DW3500,DW3599",
      "W03,2026-01-19,DW3000,DW3099",
      "W04,2026-01-26,DW4000,DW4199",
      "W05,2026-02-02,DW5000,DW5399",
    ],
    sales: sales_of(1000, 400)
      + sales_of(2000, 200)
      + sales_of(3000, 100)
      + sales_of(4000, 200)
      + sales_of(5000, 200, "2026-04-01"),
    claims: claims_of("pump", 1010, 2)
      + claims_of("pump", 2010, 20)
      + claims_of("pump", 3010, 6)
      + claims_of("pump", 4010, 4),
  )
}

pub const confirm_seal = "confirm seal pump --from 2026-01-12 --fixed 2026-02-02"

// Follows `run_bad_seals`, and returns the report. W03b is only sent now, and none of it is sold.
pub fn run_four_weeks_on() -> Text {
  (failed, received) = ("2026-04-18", "2026-04-25")
  run_on(
    "2026-05-04",
    batches: ["W03b,2026-01-22,DW6000,DW6049"],
    sales: sales_of(5200, 200, "2026-04-08"),
    claims: claims_of("pump", 2050, 5, failed, received)
      + claims_of("pump", 2010, 1, failed, received)
      + claims_of("pump", 4050, 14, failed, received)
      + claims_of("pump", 5010, 1, "2026-04-12", "2026-04-19")
      + claims_of("heater", 2100, 10, failed, received),
  )
}

// W07 was built on three days, and W08 is one short of the minimum sample. W09 has three parts that
// go by two names each. Returns the report.
pub fn run_mixed_fleet() -> Text {
  run_on(
    "2026-04-06",
    batches: [
      "W01,2026-01-05,DW1000,DW1399",
      "W07,2026-02-20,DW2000,DW2009",
      "W07,2026-02-23,DW2010,DW2249",
      "W07,2026-03-02,DW2250,DW2299",
      "W08,2026-02-24,DW3000,DW3199",
      "W08,2026-03-03,DW3500,DW3549",
      "W09,2026-03-02,DW4000,DW4299",
    ],
    sales: sales_of(1000, 400) + sales_of(2000, 300) + sales_of(3000, 199) + sales_of(4000, 300),
    claims: claims_of("P-100", 1000, 90)
      + claims_of("heater", 2010, 60)
      + claims_of("heater", 3000, 150)
      + claims_of("door", 3150, 10)
      + claims_of("hose", 3160, 9)
      + claims_of("heater", 4000, 30)
      + claims_of("pump", 4030, 60)
      + claims_of("drain pump", 4090, 12)
      + claims_of("P-200", 4110, 30)
      + claims_of("ISITICI", 4200, 4)
      + claims_of("ısıtıcı", 4204, 4),
  )
}

pub const confirm_element = "confirm element heater --from 2026-02-23 --fixed 2026-03-02"
