# Warranty early warning

A dishwasher maker hears of failures months after the machines leave the factory. `warranty` helps its
engineers to find a bad production batch sooner. Each week you give it the new sales and repair claims.
It opens a *case* when one part fails more often in one batch than it did in earlier batches at the
same age, and it says which serial numbers are affected.

## Try it
Build it with `stet release -o out/warranty`, and put out/ on your PATH. Then run this page's examples
in order, in an empty folder. This one makes up a first week's files, and takes them in:

```sh
cat > batches.csv <<END
batch,built,first_serial,last_serial
W01,2026-01-05,DW1000,DW2999
W09,2026-03-02,DW3000,DW3299
END
{ echo serial,sold; seq -f DW%g,2026-03-09 1000 3249; } > sales.csv
{ echo serial,part,failed,received; seq -f DW%g,pump,2026-03-20,2026-03-27 3010 3015; } > claims.csv

warranty run --batches batches.csv --sales sales.csv --claims claims.csv --as-of 2026-04-06
```
```text
Warranty early warning, as of 2026-04-06
Cases: 1 new, 0 reopened, 0 worsening, 1 open in all

NEW: batch W09, pump
  6 first failures in 250 machines sold, where earlier batches predict 0.00
  Luck alone gives that many about once in 531,441 times
  Serials DW3000 to DW3299: 6 failed, from DW3010 to DW3015

Taken in: 2 batches, 2,250 sales and 6 claims
In service: 2,250 machines, for 2,174 months in all
Claims: half arrive within 7 days, and 90% within 7
```
A *first failure* is one part of one machine, however many repair visits it took.

## Each week
1. Export the new batches, sales and claims as UTF-8 CSV, with the columns above in any order. Other
   columns are ignored, and sending a row twice does no harm. `received` has to be the day that the
   claim really reached you, even in old data.
2. Give any number of these files to `warranty run`. `--as-of` is the last day that they cover, and is
   today if you leave it out. If you doubt a file, add `--dry-run`, which saves nothing.
3. Read the report. It names each case that's new, has reopened or is getting worse.
4. Look into each case with `show`. If it's a false alarm, `dismiss` it.

| Command | What it does |
|-|-|
| `show BATCH PART` | Shows the comparison month by month, and lists the machines that failed. |
| `dismiss BATCH PART --reason TEXT` | Sets a case aside until an additional claim comes in. |
| `cases` | Lists the open cases. `--all` adds those that are dismissed or in a [problem](#a-fault-in-many-batches). |
| `batches` | Lists each batch's months of service, and how it's doing. |
| `unlinked` | Lists the sales and claims that aren't counted, such as a claim with no sale, and says why. |
| `settings` | Prints or changes the thresholds below. |

The program keeps its records, called the *ledger*, in the folder warranty-data, or in the one that
`--data` names. It exits with 0 whether or not there are cases, with 1 if a command fails, and with 2
if the command line is wrong.

## How it decides
A machine's age counts from its sale, and only failures while it's *young* are judged. The earlier
batches give a rate of failures for each day of age, and those rates predict a batch's own failures.
Recent days count for less, because some of their claims are still on their way.

Each part of each batch then gets a *verdict*. It's "failing more often", and gets a case, if it meets
all of these thresholds:

| Setting | Default | What it means |
|-|-|-|
| `--young-months` | 12 | A machine is young for this many months of 30 days. |
| `--min-machines` | 200 | This is the *minimum sample*. The batch must have sold this many, and so must the earlier batches together. |
| `--min-failures` | 3 | The part must have this many first failures. |
| `--min-ratio` | 1.5 | They must be this many times the prediction. |
| `--odds` | 10000 | Luck must give so many at most once in this many times, for one part of one batch in one run. |

Otherwise the part is "normal", or it gets "no verdict" if there's too little to compare. The report
still names a part that has failed often in a batch below the minimum sample. It also names one whose
verdict is "failures not compared", which means that they came at ages that too few earlier machines
have reached. With the defaults, a simulated maker with 23 parts and a batch a week had about one false
case a year.

While a batch has an open case for a part, it's *left out*, which means that later batches aren't
compared with it for that part. That keeps a lasting fault from becoming the norm.

## Two names for one part
If dealers use two names for a part, or its number has changed, `merge` the first name into the second.
Its claims then count for that part, whether they're already in or come later. **A merge can't be
undone,** so copy the data folder first if you're in doubt.

```sh
{ echo serial,part,failed,received; seq -f 'DW%g,drain pump,2026-03-30,2026-04-06' 3020 3021; } > more.csv
warranty run --claims more.csv --as-of 2026-04-13 > report.txt
warranty merge "drain pump" pump
```
```text
Merging drain pump into pump
```

## A fault in many batches
If a fault lasts for many batches, `confirm` it as a *problem*, and follow that in place of a case for
each. A problem *covers* its part in every batch that's built on or after `--from`, and before
`--fixed` if you give that. Those batches are judged together, and they're left out for that part.

```sh
warranty confirm seal pump --from 2026-03-02 --fixed 2026-04-06
warranty problems
warranty recall seal
```
```text
Confirming problem seal
Problem seal: pump, in 1 batch built from 2026-03-02, fixed on 2026-04-06
  Now: failing more often
  8 first failures in 250 machines sold, where earlier batches predict 0.00
  Luck alone gives that many less than once in a million times
  Since the fix: can't tell yet
batch,built,first_serial,last_serial,sold,failed
W09,2026-03-02,DW3000,DW3299,250,8
```
Every run's report also says how each problem stands. `recall` prints the serial ranges that may have
the fault, as CSV, and `retract NAME` removes a problem.

"Since the fix" says "failing more often" if the batches with the fix fail more than those from before
the problem. Otherwise it says "better" once the covered batches clearly fail more than they do. That
takes some weeks, because it has to hold on *settled* days alone, which are those old enough for 90% of
their claims to have arrived.

## Limits
**Some mistakes can't be undone.**
- Rows can't be withdrawn, and a batch can't be renamed.
- A forgotten `--as-of` dates the ledger today for good, so older weeks can't then be run with their
  own dates.
- A batch's new rows replace its old ones, so to add a range, send all of that batch's rows again.
- Confirming a problem with a name that's in use replaces the old one without a word, even if that was
  for another part.

**Files and reports can go astray.**
- Two stray quotes can swallow rows. If one row's note begins with `"` and a later one ends with `24"`,
  they're read as one row with all that's between them, and there's no warning.
- Failures that are split between two spellings can miss a case until you merge them. Capitals don't
  usually matter, but accents and the Turkish dotted and dotless i do, so `ΑΝΤΛΙΑ` isn't `αντλία` and
  `FİLTRE` isn't `filtre`.
- A report that's piped into a program that doesn't read it is lost. The next run doesn't repeat it,
  though `cases` has the cases.
- A report is printed before its run is saved, so a script that calls `show` while reading it can get
  last week's answer.

**A bad batch can go unnoticed.**
- A batch below the minimum sample gets no case, however bad it is, and it can make the next bad batch
  look "normal". When the report names one, confirm a problem.
- The report says nothing of a batch's part that has too few earlier machines to compare with, as when
  a problem covers them all. That batch can excuse the next one too.
- A part stays "normal" if only the odds keep it from a case. Even 90 failures in 200 can be "normal"
  for a week, if 200 earlier machines have only just reached that age.
- A fix can be "better" while its batches fail badly at an age that too few of them have reached.
- Claims that were waiting for their sales when a case was dismissed don't reopen it.
- If a merge joins an open case to a dismissed one, it prints "Now dismissed". That batch is then no
  longer left out, and only an additional claim can reopen its case.

**Late claims can mislead it.**
- A recent day counts for at least a tenth, so a new batch looks better than it is if almost no claim
  is prompt. Nothing is allowed for delays longer than any seen so far.
- Just after a month's claims arrive at once, a new batch looks worse than it is, and a good fix can
  briefly be "failing more often".
- A useless fix can look "better" if its claims are slower than any so far, or are all among the slowest
  tenth.
- While there are fewer than about 200 claims, one that's very late can put off "better" for a year or
  more.

## What's proved
These rules are proved for any rows, once they've been read, and for any command that finishes. They're
about the answers that the program works out. Printing them is only tested, except where a rule says
what the report has. [NOTES.md](NOTES.md) gives the exact rules.

- **Counting.** A run keeps the sales and claims that it's given, and adds no others. Each sold machine
  counts once, in its own batch, and an unsold one adds no service. Repeat visits are one failure.
  The reason that's found for not counting a claim is true.
- **Comparing.** A batch is compared at equal ages with all the earlier batches that aren't left out,
  and no others. For each part that has failed young, the prediction and the verdict follow
  [How it decides](#how-it-decides).
- **Late claims.** Each day counts by the estimated share of its claims that are in, and never for more
  than an earlier day. If only one failure in a thousand took longer to be heard of, the day loses about
  2% at most.
- **Too little to compare.** A run gives no verdict on a batch below the minimum sample, and opens no
  case for it. The report names each of its parts that has failed often and isn't covered. A part is
  never "normal" while `--min-failures` of its young failures aren't compared, and the report names each
  whose verdict is "failures not compared".
- **Cases.** The report has each case that's new, reopened or worsening and isn't covered, with the
  failures in each of its batch's ranges. A run finds no other case to report, and never closes one.
- **Dismissals.** A dismissed case stays dismissed until a machine of that batch has a failure of that
  part whose claims all came after the dismissal.
- **Problems.** Two for one part never overlap, and a run changes no covered case. A run judges each
  problem and its fix by just the batches that NOTES.md describes, and the report has each. A fix is
  only "better" if settled days alone show it. `recall` finds exactly once each range that's in a
  covered batch or was built within the problem's dates, and no others.
- **Merges.** A merge loses no claim and makes none up, and one that's refused changes nothing. Cases
  and problems carry on under the part's name, though a batch with two cases keeps only one.
- **Saving.** The ledger is never saved before the command's output has been written.

The program also checks each ledger that it reads, by a checksum and for ranges or problems that overlap.

## What's only tested
- The figure for luck, which a verdict depends on, is only tested. So is how close the estimated delays
  are to the true ones.
- Reading the files is only tested. That includes which spellings match, and that a run stores its
  batches and `received` dates.
- The command line is only tested, as is finding the part or the problem that you name. So are the
  counts in a recall, that the other commands go by the current cases and problems, and that running
  again straight away finds nothing new.
- It's only tested that a ledger reads back as it was saved, that older ones still open, and that a
  change is saved whole or not at all, despite kills, power cuts and two commands at once.

To check a change, run `stet prove --thorough` and then `stet test --thorough --scripts`. src/facts.stet
has the terms that the proofs use. src/scenes/ tests whole commands, and src/weeks.tests compares weeks
of random events with a plain model. The scripts in test/ run this page's examples, and a fleet of 1.8
million machines, on which a run takes 2 to 3 seconds and about half a gigabyte of memory.
