# Notes

## Open questions about the spec
None.

## Rules that must always hold
1. A machine that hasn't been sold adds no time in service.
2. One machine's part fails once, however many visits it takes and however often they're sent in.
3. A batch is compared only with batches built on an earlier day, at equal ages, and claims that are
   still on their way don't make it look better than it is. That allowance goes by the delays seen so
   far, and has two limits: a day of service counts for at least a tenth of a day, and one slow
   claim speaks for at most 20. The only comparison with later batches is the one that decides
   whether a problem is "better" since its fix.
4. A batch below the minimum sample gets no verdict of its own, and so raises no case. Every run's
   report names each of its parts whose young first failures are at least `--min-failures` and one in
   twenty of those sold, unless a problem covers it.
5. A case only goes from open to dismissed in a command that names it in its output. It then stays
   dismissed until an additional claim comes in.
6. A run is saved whole or not at all, and never before its report has been written.
7. A batch's failures of a part never excuse a later batch while its own case for that part is open,
   or a problem covers it.
8. Running again straight away, with the same date and nothing new, gives no notice. A change (see
   Cases) with no additional claim gives none that the usual rules wouldn't.
9. A part is never "normal" while `--min-failures` or more of its young failures aren't compared.
10. A run never opens, reopens or worsens the case of a part that a problem covers.
11. `recall` lists exactly once each range that's in a covered batch or was built within the problem's
    dates, sold or not, whatever its verdict, and no others.
12. Two problems for one part never overlap.
13. Confirming a new problem and at once retracting it changes no answer.
14. A fix is never "better" unless settled days alone show it, and that wait only ever turns "better"
    into "can't tell yet". A day is settled if it's N or more days before the last run's date, where N
    is from the report's "90% within N".
15. Once merged, two names are one part in every answer, whichever a claim used and whenever it came.
    A merge that's refused changes nothing.

## Other rules
### Files and runs
- A serial is ASCII and ends in a digit. Its case doesn't matter, and nor do leading zeros in its
  number, which is at most its last 18 digits.
- A part's name matches by Unicode's default pairs of capital and small letters, and spaces inside it
  count. A batch's name has to match exactly.
- A batch may have several rows, and its build date is their earliest. No two ranges may overlap. The
  report names each batch whose rows a run has changed. A range is printed with as many digits as its
  first serial had, so with other leading zeros it's another row.
- One bad row refuses the whole run, and all of that file's bad rows are listed. A sale or a claim
  dated after the run is bad, and so is a claim received before its failure.
- A run can't be dated before the last one, or after today in the machine's time zone.
- Service starts on a machine's earliest sale that isn't before its range was built. That day and
  the run's both count. A repair before the sale isn't a failure, and doesn't hide a later one.
- A sale or a claim that can't be linked is kept, and counts once it can be.
- A claim is the same claim if its serial, part and day of failure are, even if only a merge makes them
  so. Its earliest `received` holds, and it counts as taken in when it first was.
- If a command is stopped between printing and saving, the next run repeats its notices.
- A damaged ledger is refused, and left as it is. In one from before ledgers had a checksum, only
  some damage shows. It gains one when it's next saved, and earlier versions can't read it then.

### Verdicts
- An age is compared only if the minimum sample of earlier machines has reached it. Failures at other
  ages never count towards a case, but the serial ranges and `show` have them all. With `--min-failures`
  young ones, a part that would be "normal" is "failures not compared".
- The report has a "No verdict" line for such a part even if it's covered, and for a small batch's bad
  part even if it has a case. They come in the order of `batches`, and then by part. In place of
  "normal", `batches` names any parts that have failed young and have no verdict.
- A batch that's left out for a part doesn't count towards that part's minimum of earlier machines,
  whatever its own verdict is now. It still counts for other parts, and for learning claims' delays.
  `show` names such batches even if it gives no verdict.
- A run judges the oldest batch first, so a case that it opens or reopens leaves its batch out at once.
  Dismissing a case puts its batch back at once, unless it's covered.
- New settings and merges show at once in `cases`, `show` and `batches`, but only a run opens a case or
  gives a notice.

### Cases
- A case stays open until it's dismissed or gives way in a merge, even if it comes to look normal.
- A case is worsening if it's still failing more often, has more failures than when it was last
  reported, and is at least one whole failure further above the prediction.
- A dismissed case reopens if it's still failing more often, and counts a machine whose first claim
  for a failure of that part in service was taken in after the dismissal.
- A *change* for an open case, covered or not, is a merge that involves its part on either side, or a
  different value for `--young-months` or `--min-machines`, even if that's then put back. After one,
  the case is also worsening in the first run that finds it failing more often with an additional
  claim since the change, by the test for reopening. The first change since its last notice counts,
  but none from before the program recorded them.

### Problems
- A problem goes by a batch's build date, even if the batch is sent or corrected later. One may begin on
  the day that another is fixed, and its dates may be in the future.
- `confirm` needs a part that some claim has named. A name that's blank, or isn't one line, is a wrong
  command line, as such a reason for `dismiss` is.
- A problem that's replaced keeps its place in the list, and one that's retracted and confirmed again
  goes last. `problems` prints "No problems" even before the first run.
- A covered part still gets its own verdict. Its case can be dismissed, but only `show` and
  `cases --all` have it. Once it's uncovered, the next run gives any notice that's due.
- "Now" judges the covered batches against those built before `--from` that aren't left out. The minimum
  sample applies to their total, so small batches count.
- "Since the fix" judges all the batches from `--fixed` until the part's next problem, against the same
  earlier ones. It has figures only if both sides have the minimum sample, and they include every day.
- "Better" needs no such figures. It takes the covered batches to fail more often than the fixed ones, by
  the rules for a case, both on all days and on settled days alone. It's worked out afresh each time, so
  either answer can go back to "can't tell yet".
- The comparison on settled days leaves out later service and failures on both sides, and its minimum
  sample counts only machines that were sold, or reached that age, on a settled day. A settled day keeps
  its weight, and its failures count however recently their claims came.
- In `recall`, `built` is each range's own date, and only linked sales and failures are counted. A cell
  is quoted where CSV needs that, and none is changed.

### Merges
- A part can have several other names. Every command accepts any of them, even on either side of
  `merge`, and prints the part. They follow the part if it's merged in turn.
- A merge is refused if no claim has used one of the names, or else if they're already one part, or if a
  problem for one would overlap a problem for the other.
- Cases and problems carry on under the part, with their dates. If both names have a case in one batch, a
  dismissed one is kept over an open one, even a covered one. Of two that are dismissed, it's the one
  that was dismissed with more claims in. Otherwise it's the second name's.
- The case that's kept has its place in the list, the figures that it was last reported with, and only
  its own earlier changes. So the joined figures can make it worsening in the next run.
