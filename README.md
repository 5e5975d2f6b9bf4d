# Warranty early warning

`warranty` collects sales registrations and repair claims week by week. It raises a case when a part
fails more often in one production batch than it did in earlier batches at the same age.

## Try it
Build it with `stet release -o out/warranty`. Then, with out/ on your PATH, and in an empty folder:

```sh
cat > batches.csv <<END
batch,built,first_serial,last_serial
W01,2026-01-05,DW1000,DW2999
W09,2026-03-02,DW3000,DW3299
END
{ echo serial,sold; seq -f DW%g,2026-03-09 1000 3249; } > sales.csv
{ echo serial,part,failed,received; seq -f DW%g,pump,2026-03-20,2026-03-27 3010 3015; } > claims.csv

warranty run --batches batches.csv --sales sales.csv --claims claims.csv --as-of 2026-04-06
warranty show W09 pump
warranty dismiss W09 pump --reason "one installer's mistake"
```
The run's report has this case:
```text
NEW: batch W09, pump
  6 first failures in 250 machines sold, where earlier batches predict 0.00
  Luck alone gives that many about once in 531,441 times
  Serials DW3000 to DW3299: 6 failed, from DW3010 to DW3015
```

| Command | What it does |
|-|-|
| `run` | Takes in any number of files, and reports new, reopened and worsening cases. `--as-of` is the last day that they cover, today by default. Rows can't be taken back, so try `--dry-run` on a file that you doubt |
| `cases [--all]` | Lists the open cases. `--all` adds those that are dismissed or in a problem |
| `dismiss BATCH PART --reason TEXT` | Sets a case aside until an additional claim comes in |
| `show BATCH PART` | Gives the comparison month by month, the earlier batches that were left out, and the machines that failed, at any age |
| `confirm NAME PART --from DATE [--fixed DATE]` | Records a problem, in place of any with that name |
| `retract NAME` | Removes a problem |
| `problems` | Says how each problem stands, and whether its fix has worked. Every run's report does too |
| `recall NAME` | Prints CSV with each serial range that may have a problem's fault, and how many were sold and have failed |
| `merge NAME PART` | Counts NAME as another name for PART. **It can't be undone** |
| `batches` | Lists each batch's months of service and verdict. In place of "normal", it names any parts that have failed young and have no verdict |
| `unlinked` | Lists the sales and claims that aren't counted, and why |
| `settings` | Prints or changes the thresholds below |

Everything is kept in the folder warranty-data, or the one that `--data` names. The exit code is 0
whether or not there are cases, 1 if a command fails, and 2 if the command line is wrong.

The files are UTF-8 CSV with the columns above, in any order, and others are ignored. Sending a row
twice does no harm. `received` has to be the day that the claim really reached you, even in old
data, because the delays are learned from it.

## Problems
A fault that lasts for many batches can be followed as one problem, in place of a case for each:

```sh
warranty confirm seal pump --from 2026-01-12 --fixed 2026-02-02
warranty problems
```
```text
Problem seal: pump, in 4 batches built from 2026-01-12, fixed on 2026-02-02
  Now: failing more often
  49 first failures in 500 machines sold, where earlier batches predict 2.50
  Luck alone gives that many less than once in a million times
  Since the fix: better
  1 first failure in 400 machines sold, where earlier batches predict 2.00
  Luck alone gives that many most of the time
```
It covers that part in every batch built on or after `--from` and before any `--fixed`, even one
that's sent or corrected later. Some claim has to have named the part, and two problems for one part
can't overlap.

- **Now** judges the covered batches as one, against those built before `--from` that aren't left
  out. The minimum sample applies to their total.
- **Since the fix** judges all the batches from `--fixed` until the part's next problem, against the
  same earlier ones. It says "failing more often" if they are. Otherwise it says "better" if the
  covered batches fail more often than these do, by the rules for a case, both on all days and on
  settled days alone. Until then it says "can't tell yet".
- **The wait for "better"** is there because a lack of claims means little until they've had time to
  arrive. A day is *settled* if it's N or more days before the last run's date, where N is from the
  report's "90% within N". The comparison on settled days leaves out later service and failures on
  both sides, and its minimum sample counts only machines that were sold, or reached that age, on a
  settled day. A settled day keeps its weight, and its failures count however recently their claims
  came. So a good fix is recognized some weeks later. "Failing more often" doesn't wait, and the
  printed figures include every day.
- **A covered part** still gets its own verdict, but later batches aren't compared with it, and runs
  don't open, reopen or worsen its case. Only `show` and `cases --all` have that case. Once it's no
  longer covered, the next run gives any notice that's due.
- **`recall`** lists every range of the covered batches. A batch goes by its earliest date, so it also
  lists any other range that was built on or after `--from` and before any `--fixed`. `built` is each
  range's own date.

## Two names for one part
If some dealers write "drain pump" and others "pump", say that they're one part:

```sh
warranty merge "drain pump" pump
```
That's also the way to follow a part whose number has changed: merge the old number into the new.
**A merge can't be undone,** so copy the data folder first if you're in doubt.

- Every claim for NAME then counts for PART, whether it's already in or comes later. Commands accept
  either name, and print PART. They show the joined figures at once, but only a run opens a case or
  gives a notice.
- NAME's cases and problems carry on under PART, with their dates. If both names have an open case in
  one batch, PART's is kept. If either is dismissed, the joined case is too, until an additional claim
  under either name lets a run reopen it. Wherever that closes an open case, even a covered one,
  `merge` prints a line such as `Now dismissed: batch W09, pump`.
- A part can have several other names. One that's already merged stands for its part, on either side
  of `merge`, and follows it if that part is merged in turn.
- It's refused, and changes nothing, if no claim has used one of the names, if they're already one
  part, or if a problem for one would overlap a problem for the other. Retract one of those, or
  confirm it again with other dates, and then merge.

## Limits
- A batch with too few sold gets no verdict or case, however bad it is. It still counts as an earlier
  batch until a problem covers it, so it can make the next bad batch look "normal". When the report
  names one, confirm a problem.
- A part that only the odds keep from a case stays "normal". Say that 90 pumps in 200 failed at 11
  days old, claims take a week, and 200 earlier machines have just reached that age. For that week the
  pump is "normal", with 90 failures against 0.00, because luck gives that once in 5,313 times and not
  10,000. Then it gets a case.
- A batch's new rows replace its old ones. To add a range, send all of that batch's rows again, or
  its other machines drop out of the count. The report names each batch whose rows were replaced.
- Rows can't be withdrawn, and a batch can't be renamed.
- It doesn't guess that two spellings are one part. "drain pump" with two spaces is another part, and
  failures that are split between spellings can miss a case until you merge them.
- Capitals in a part's name are matched by Unicode's default rule, since a file doesn't say its
  language. So `PUMP` is `pump`, and `НАСОС` is `насос`. But accents count, so `ΑΝΤΛΙΑ` isn't `αντλία`.
  Turkish dotted and dotless i aren't paired with their capitals, so `FİLTRE` isn't `filtre`, and
  `ISITICI` isn't `ısıtıcı`. `merge` joins such names.
- A day of service counts for at least a tenth, so a young batch looks better than it is if almost
  no claim is prompt. When all take 30 days, one that's 35 days old and twice as bad looks 1.25 times
  as bad, and the gap closes as it ages. Nothing is allowed for delays longer than any seen so far.
- A fix can still look better than it is if its claims are slower than any seen so far. It can also
  if they're all among the slowest tenth, since N goes by all parts' claims together. That can happen
  to a part whose claims are unusually slow, or just before a month's claims arrive at once.
- The allowance for late claims takes them to arrive steadily. Just after a month's claims arrive at
  once, a young batch looks worse than it is, and a good fix can briefly be "failing more often".

## How it decides
For each day of age, the earlier batches give a rate of first failures. Applying those rates to a
batch's own time in service predicts its failures. Recent days count for less, by the share of their
claims that can have arrived, which is estimated from the claims so far.

While a batch has an open case for a part, or a problem covers it, it's left out: later batches
aren't compared with it for that part. It still counts for other parts, and for learning claims'
delays. A run judges the oldest batch first, so a case that it opens or reopens takes effect in the
same run. Dismissing a case puts its batch back at once, unless it's covered, and later batches'
cases stay open.

| A case needs | Setting | Default |
|-|-|-|
| failures before this age, in months of 30 days | `--young-months` | 12 |
| this many machines sold, and as many in earlier batches | `--min-machines` | 200 |
| this many first failures | `--min-failures` | 3 |
| this many times the predicted failures | `--min-ratio` | 1.5 |
| that luck gives so many at most once in this many times | `--odds` | 10000 |

An open case is worsening if it's still failing more often, and has gained a whole failure more than
predicted since it was last reported. A merge of its part, or a new `--young-months` or
`--min-machines`, can make those old figures a poor measure. So from such a change until its next
notice, it's also worsening if it's failing more often and has an additional claim since the change.

The odds are for one part of one batch in one run. With the defaults, a simulated maker with 23
parts and a batch a week had about one false case a year.

An age is only compared once `--min-machines` earlier machines have reached it. If `--min-failures`
or more of a part's young failures are at other ages, it gets "no verdict: failures not compared" in
place of "normal". That opens no case, but every run's report has a line for it.

A batch with too few sold has such a line for each part whose young first failures are at least
`--min-failures` and at least one in twenty of the machines sold, unless a problem covers it:
```text
No verdict: batch W08, heater (150 failed in 199 sold)
```

## What's proved
These rules hold for any rows, once they've been read from the files, and for any command that
finishes. They're about the answers that the program works out and the ledger that it keeps.
**Printing those answers is only tested,** figures and verdicts included, except where a rule says
what the report has. src/facts.stet has the terms that the claims use.

- **Service.** A run keeps the sales and claims that it's given, and adds no others. Each sold machine
  is counted once, in its own batch, from its earliest sale that isn't before it was built. Only those
  machines add to a batch's time in service.
- **Failures.** A machine's visits for one part since its sale are exactly one failure, dated by the
  first. It's counted at that age only, and the part adds no service after it.
- **Comparing.** A batch is compared at equal ages with all the batches built on an earlier day, and no
  others. Of those, just the ones with a problem or an open case for the part are left out, even if
  the same run opens that case. For every part that has failed young, the prediction and the verdict
  follow [How it decides](#how-it-decides). The figure for luck, which a verdict depends on, is only
  tested.
- **Failures that aren't compared.** A part is never "normal" while `--min-failures` or more of its
  young failures aren't compared, and a batch is only "normal" if all of its parts that have failed
  young are. The report has a line for each part whose verdict is "failures not compared". It has none
  for a part with too few earlier machines.
- **Late claims.** Each day of service is weighted by the estimated share of its claims that are in.
  A day never counts for more than an earlier day, and counts in full just when it's at least as
  long ago as the longest delay so far. If only one failure in a thousand took longer to be heard of,
  the day loses about 2% at most. That the estimate is close to the true delays is only tested, and
  [Limits](#limits) says where it falls short.
- **The minimum sample.** A run gives no verdict on a batch with fewer machines sold than the minimum,
  and opens, reopens or worsens no case for it. The report has a line for each of its parts that has
  failed as often as [How it decides](#how-it-decides) says, and isn't in a problem. That it has none
  for the others is only tested.
- **Dismissals.** A dismissed case stays dismissed until a machine of that batch has a failure of that
  part whose claims were all taken in after the dismissal. So other parts, other batches, repeat
  visits, claims that are sent again and merges can't reopen it.
- **Notices.** A run gives a notice for each case that's new, reopened or worsening by the rules in
  NOTES.md and isn't in a problem, and for no other. That takes the verdict "failing more often", which
  needs more failures than were predicted. The same findings wouldn't give it again. That running
  again straight away finds the same is only tested.
- **Changes.** A merge, or a new `--young-months` or `--min-machines`, is recorded for just the open
  cases that it involves, unless they have an earlier change. It only adds a notice once a machine of
  that batch has a failure of that part whose claims were all taken in after the change.
- **Problems.** No two have the same name, or overlap for one part. Confirming a new one and at once
  retracting it leaves the ledger as it was, and so does either command if it's refused. A run changes
  no case of a part that's covered. It judges each problem and its fix by just the batches described
  under [Problems](#problems), and the report has a block for each.
- **Fixes.** A fix is "better" exactly when the rule under [Problems](#problems) is met, and so never
  unless settled days alone show it. That needs the minimum sample of machines with the fix to have
  reached, on a settled day, an age at which the covered batches had a failure. The wait only ever
  turns "better" into "can't tell yet".
- **Recalls.** `recall` finds exactly once each range that's in a covered batch or was built within the
  problem's dates, and no others. Their order, and the dates and counts beside them, are only tested.
- **Merges.** Every claim for a merged name counts for its part, whether it's already in or comes
  later, and no case or problem stays under that name. A merge loses no claim, makes none up, and makes
  none look newer than it is. Problems and cases carry on with their dates, but a batch with a case
  under both names keeps only one. **If one is open and the other dismissed, the open one is dropped.**
  The merge finds just the batches where that happens, and a run never closes a case. That `merge`
  prints those batches, and in order, is only tested. A merge is refused just for the reasons under
  [Two names for one part](#two-names-for-one-part), and then leaves the ledger as it was.
- **Serial ranges.** For every notice, the report has a line for each range of its batch. Each linked
  failure of the part, at any age, is in exactly one of them, and a line has the count of its failures
  and the lowest and highest serial.
- **Corrections.** A run finds just the known batches whose rows it has changed.
- **Unlinked claims.** The reason that's found for leaving a claim out is true.
- **Saving.** The ledger is never saved before the command's output has been written. Whether that
  output is then read, or survives a power cut, is up to whatever it was sent to.

Four things are checked as it runs: that a saved ledger matches its checksum, that its ranges and
its problems don't overlap, that it has nothing under a merged name, and that no counted failure was
heard of before it happened or after the run.

The rest is only tested:
- **Input:** reading the files, which spellings are the same serial or part, that good rows aren't
  refused, and that a run stores their batches and `received` dates.
- **Commands:** the command line, finding the part or the problem that you name (by a merged name too),
  and that `run` prints its report. Also that `cases`, `show`, `batches` and `problems` go by the cases
  and problems that there are now, and that covered cases are left out of `cases` and "open in all".
- **The data folder:** that a saved ledger reads back as it was, with its merged names, and that older
  ones still open. Also two commands at once, and that a change is saved whole or not at all despite
  kills, power cuts and disk faults.

A plain model, which shares no logic with the program, checks each finding's failures, prediction,
odds, verdict and notices, and each problem and recall, over weeks of runs, dismissals, corrections
and merges.

A run on 1.8 million machines takes 2 to 3 seconds, and about half a gigabyte of memory.
