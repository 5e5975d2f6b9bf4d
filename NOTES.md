# Notes

## Open questions about the spec
None.

## Rules that must always hold
1. A machine that hasn't been sold adds no time in service.
2. One machine's part fails once, however many visits it takes and however often they're sent in.
3. A batch is compared only with batches built before it, at equal ages, and claims that are still
   on their way don't make it look better than it is. That allowance goes by the delays seen so
   far, and has two limits: a day of service counts for at least a tenth of a day, and one slow
   claim speaks for at most 20. The only comparison with later batches is the one that decides
   whether a problem is "better" since its fix.
4. A batch below the minimum sample gets no verdict of its own, and so raises no case. It does count
   towards a problem's total. Every run's report names each of its parts whose young first failures
   are at least `--min-failures` and one in twenty of those sold, unless a problem covers it.
5. A case that I dismissed stays dismissed until an additional claim comes in.
6. A run is saved whole or not at all, and never before its report has been written.
7. A batch's failures of a part never excuse a later batch while its own case for that part is open,
   or a problem covers it. Its claims still count for learning delays.
8. Running again straight away, with the same date and nothing new, gives no notice.
9. A part is never "normal" while `--min-failures` or more of its young failures aren't compared.
10. A run never opens, reopens or worsens the case of a part that a problem covers.
11. `recall` lists exactly once each range that's in a covered batch or was built within the problem's
    dates, sold or not, whatever its verdict, and no others.
12. Confirming a new problem and at once retracting it changes no answer.
13. A fix is never "better" unless settled days alone show it. A day is settled if it's N or more
    days before the last run's date, where N is from the report's "90% within N".
14. Waiting for settled days changes nothing but turning "better" into "can't tell yet".
15. Once merged, two names are one part in every answer, whichever a claim used and whenever it came.
16. A merge that's refused changes nothing.
17. Two problems for one part never overlap.
18. A case only goes from open to dismissed in a command that names it in its output.
19. A change alone, with no additional claim, gives no notice that the usual rules wouldn't.

## Other rules
- A serial is ASCII and ends in a digit. Its case doesn't matter, and nor do leading zeros in its
  number, which is at most its last 18 digits.
- A part's name matches by Unicode's default pairs of capital and small letters, in any language. Accents
  count, and Turkish dotted and dotless i aren't paired with their capitals, so it takes `merge` to
  join such names. A batch's name has to match exactly.
- A batch may have several rows, and its build date is their earliest. A run that names a batch again
  replaces all of its rows, and says so if they changed. No two ranges may overlap. A range is printed
  with as many digits as its first serial had, so with other leading zeros it's another row.
- Batches built on the same day aren't compared with each other.
- A batch that's left out for a part doesn't count towards the minimum of earlier machines for it. It
  stays out while its case is open or a problem covers it, even if it comes to look normal or has too
  few sold.
- `show` names the batches that were left out even if it gives no verdict.
- One bad row refuses the whole run, and all of that file's bad rows are listed. A sale or a claim
  dated after the run is bad, and so is a claim received before its failure.
- A run can't be dated before the last one, or after today in the machine's time zone.
- Service starts on a machine's earliest sale that isn't before its range was built. That day and
  the run's both count.
- A sale or a claim that can't be linked is kept, and counts once it can be.
- A repair before the sale isn't a failure in service, and doesn't hide a later one.
- A claim is the same claim if its serial, part and day of failure are. Its earliest `received` holds.
  So a merge makes one claim of a visit that was sent under both names, and it counts as taken in when
  the first of them was.
- An age is compared only if the minimum sample of earlier machines has reached it. Failures at other
  ages never count towards a case, but the serial ranges and `show` have them all.
- A case is worsening if it's still failing more often, has more failures than when it was last
  reported, and is at least one whole failure further above the prediction.
- A *change* for an open case, covered or not, is a merge that involves its part on either side, or a
  different value for `--young-months` or `--min-machines`, even if that's then put back. After one,
  the case is also worsening in the first run that finds it failing more often with an additional
  claim since the change, by the test for reopening. Of several changes since it was last reported,
  the first counts, and after any notice only the usual rule applies.
- A merge or a setting from before the program recorded changes doesn't count as one.
- A case stays open until it's dismissed, or a merge keeps the other name's, even if its batch comes
  to look normal.
- If both names of a merge have a case in one batch, a dismissed one is kept over an open one. Of two
  that are dismissed, it's the one that was dismissed with more claims in. Otherwise it's PART's.
- A case that's kept in a merge has its place in the list, the figures that it was last reported
  with, and only its own earlier changes. So the joined figures can make it worsening in the next run.
- A dismissed case reopens if it's still failing more often, and counts a machine whose first claim
  for a failure of that part in service was taken in after the dismissal. A repeat visit, or a claim
  that was waiting to be linked, isn't enough.
- If a command is stopped between printing and saving, the next run repeats its notices. A report
  counts as written once its file or pipe has taken it. If it's lost after that, `cases` has its cases.
- New settings show at once in `cases`, `show` and `batches`, but only a run opens a case.
- A problem goes by a batch's build date, so it covers all of a batch's ranges or none of them. One
  problem may begin on the day that another is fixed, and its dates may be in the future.
- A problem that's replaced keeps its place in the list. One that's retracted and confirmed again
  goes last.
- `merge` prints the parts that its names stand for, which aren't those typed if one is already merged.
  A name that no claim has used is refused as that, even if it's given twice.
- A name for `confirm` that's blank, or isn't one line, is a wrong command line, as a reason is.
- `problems` prints "No problems" even before the first run.
- A covered part's open case can still be dismissed, and is then dismissed once it's uncovered.
- A covered part whose failures aren't compared keeps its "No verdict" line in the report.
- A small batch's bad part has its "No verdict" line even if it has a case, open or dismissed. These
  lines and the "not compared" ones come in the order of `batches`, and then by part.
- "Since the fix" has figures only if those batches, and the ones before the problem, each have the
  minimum sample. It can be "better" without them.
- "Since the fix" is worked out afresh each time. It can go back to "can't tell yet" from "better", as
  when N grows, and from "failing more often", as between one month's claims and the next.
- `recall` counts only linked sales and failures. It quotes a cell where CSV needs that, and changes
  none.
- A damaged ledger is refused, and left as it is. In one from before ledgers had a checksum, only
  some damage shows. It gains one when it's next saved, and earlier versions can't read it then.
