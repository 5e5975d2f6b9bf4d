# Warranty early warning

`warranty` collects sales registrations and repair claims week by week. It raises a case when a part
fails more often in one production batch than it did in earlier batches at the same age.

## Try it
Build it with `stet release -o out/warranty`. Then, with out/ on your PATH, and in an empty folder:

```sh
cat > batches.csv <<END
batch,built,first_serial,last_serial
W01,2026-01-05,DW1000,DW2999
W09,2026-03-02,DW3000,DW3299
END
{ echo serial,sold; seq -f DW%g,2026-03-09 1000 3249; } > sales.csv
{ echo serial,part,failed,received; seq -f DW%g,pump,2026-03-20,2026-03-27 3010 3015; } > claims.csv

warranty run --batches batches.csv --sales sales.csv --claims claims.csv --as-of 2026-04-06
warranty show W09 pump
warranty dismiss W09 pump --reason "one installer's mistake"
```
The run's report has this case:
```text
NEW: batch W09, pump
  6 first failures in 250 machines sold, where earlier batches predict 0.00
  Luck alone gives that many about once in 531,441 times
  Serials DW3000 to DW3299: 6 failed, from DW3010 to DW3015
```

| Command | What it does |
|-|-|
| `run` | Takes in any number of files, and reports new, reopened and worsening cases. `--as-of` is the last day that they cover, today by default. Rows can't be taken back, so try `--dry-run` on a file that you doubt |
| `cases [--all]` | Lists the open cases, or the dismissed ones too |
| `dismiss BATCH PART --reason TEXT` | Sets a case aside until an additional claim comes in |
| `show BATCH PART` | Gives the comparison month by month, and the machines that failed |
| `batches` | Lists each batch's months of service and verdict |
| `unlinked` | Lists the sales and claims that aren't counted, and why |
| `settings` | Prints or changes the thresholds below |

Everything is kept in the folder warranty-data, or the one that `--data` names. The exit code is 0
whether or not there are cases, 1 if a command fails, and 2 if the command line is wrong.

The files are UTF-8 CSV with the columns above, in any order, and others are ignored. Sending a row
twice does no harm. `received` has to be the day that the claim really reached you, even in old
data, because the delays are learned from it.

## How it decides
For each day of age, the earlier batches give a rate of first failures. Applying those rates to a
batch's own time in service predicts its failures. Recent days count for less, by the share of their
claims that can have arrived, which is estimated from the claims so far.

| A case needs | Setting | Default |
|-|-|-|
| failures before this age, in months of 30 days | `--young-months` | 12 |
| this many machines sold, and as many in earlier batches | `--min-machines` | 200 |
| this many first failures | `--min-failures` | 3 |
| this many times the predicted failures | `--min-ratio` | 1.5 |
| that luck gives so many at most once in this many times | `--odds` | 10000 |

The odds are for one part of one batch in one run. With the defaults, a simulated maker with 23
parts and a batch a week had about one false case a year.

## What's proved
- Only machines with a registered sale are counted, and a batch with none has no months of service.
  Adding up the days of the others is only tested.
- A machine's visits for one part become exactly one failure, dated by the first since its sale.
  Counting those for each batch and age is only tested.
- A batch whose count of machines sold is below the minimum gets no verdict. Only the verdict
  "failing more often" opens a case, and that needs more failures than were predicted.
- No run reopens a dismissed case until a claim has been added since, and a claim that's sent again
  isn't added. That claims for other parts and batches don't reopen it is only tested.
- The ledger is never saved before the command's output has been written.

The rest is tested: reading the files, matching ages and earlier batches (against a plain model),
the estimate of late claims, the odds, worsening, the reports, two commands at once, and kills, power
cuts and disk faults during a run. A run on 1.8 million machines takes under 2 seconds, and about
half a gigabyte of memory.
