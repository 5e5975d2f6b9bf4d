# Reviews

## 2027-01-07, a second look at the same code (25fe3a5)
**One small bug,** which only Turkish, Azerbaijani or Greek part names are likely to meet. There are
also six more gaps for the owner. Those of the review below still stand.

### Bug: in some languages, capitals split a part and hide its case
- **Input.** Follow README.md's "Try it", but with `FİLTRE` as the part in three of the six claims, and
  `filtre` in the others. `ISITICI` and `ısıtıcı` (Turkish for heater) do the same. So do `ΑΝΤΛΙΑ` and
  `αντλία` (Greek for pump, whose accent isn't written in capitals).
- **The right answer** is a new case for W09 with 6 first failures, as `FILTER` and `filter` or `НАСОС`
  and `насос` give. NOTES.md says that a part's name matches whatever its case, and README.md that
  capitals don't matter.
- **The program** says "0 new", with no warning, and `batches` calls W09 "normal". With claims for
  both `ISITICI` and `ısıtıcı`, `show W09 Isıtıcı` says "no claim has named that part". Merging the two
  names gets the case, but a user has been told that there's no need to.

### What was tried
All of it was on the built program, some on a release and some on a plain build.
- The printed figures, which aren't proved, against a new model in Python: 1,000 random fleets with
  varied settings, and 7,379 answers from `show`. Verdicts, predictions, odds, the months' counts, the
  failed machines, new cases, and the figures in `batches` and `recall` all agreed.
- 28 odd CSV files, such as UTF-16, Latin-1, semicolons, two files joined, line breaks in cells, times
  after dates and rows cut short. Each was read rightly or refused, but for a row that was cut inside
  its last cell, a serial, which became an unlinked claim. Also mistyped options and folders.
- 150 runs that were sent a signal just after their report, a save that hit a limit on file size, a
  hard-linked backup, and links that lead nowhere. The ledger was always the old one or the new.
- `run` piped into loops that call `show` and `dismiss`, with up to 600 notices, and `recall` into `run`.
- 1.8 million bad or unlinked rows, and a quote left open above 800,000 rows: under 2 s. Ten years of
  daily batches with 300 parts and 150 problems: under 10 s, or 51 s with `--young-months 120`.

### For the owner to decide, worst first
Each follows a rule in README.md or NOTES.md, but could hurt a user. Unless it says otherwise, W01 has
2,000 machines sold and no failures, and W09 was built later.

1. **A bad batch that's too small for a verdict excuses the next one.** W08 has 150 pump failures in
   199 sold, so it gets no case, and still counts as an earlier batch. W09, with 30 in 250, is then
   "normal" against 17.05. The report names neither, and says only "1 batch with fewer than 200 sold".
   Should it name a small batch with so many failures, so that someone can confirm a problem?
2. **A fix can be "better" while its batch fails more than the problem's did.** W01 has 100 failures
   at 5 days old, and a problem covers it, with nothing built earlier. W09 has the fix and 990 sold. Of
   the 190 that have reached 84 days, 150 failed then. The report says "Since the fix: better", with no
   figures, since that age isn't compared. Should such failures hold back "better", as they do "normal"?
3. **One late claim can put off "better" for a year or more.** All 153 claims took 3 days, and a good
   fix was "better". Then one claim for another part came 781 days late, for one of the oldest failures.
   The report said "90% within 781", and the fix went back to "can't tell yet". It still was ten months
   on, with no failure in 2,000 machines and no more claims. One slow claim speaks for up to 20, which
   is over a tenth until there are 200.
4. **Lowering `--young-months` can silence a case that's getting worse.** W09's case was reported with
   60 failures in its sixth month. After `settings --young-months 3`, 40 more machines failed in their
   first month, and the run said "0 worsening", since 40 is less than 60. The second gap of the review
   below is the same thing after a merge, so one answer could settle both.
5. **A script that acts on a report as it's printed sees the ledger from before that run.** A loop read
   `run`'s output and called `show` for each "NEW" line. With 200,000 machines, it got last week's "no
   verdict: too few sold" for the new case, 20 times out of 20. The report comes before the save, and
   `show` doesn't wait for that, though `dismiss` does. Should the commands that only look wait too?
6. **Reusing a problem's name replaces it without a word, even for another part.** With "seal" confirmed
   for pump, `confirm seal door --from 2026-02-01` prints only "Confirming problem seal". The pump's
   problem and its dates are gone. Should `confirm` say what it replaced?

## 2027-01-07, after `merge` was added (029a514)
**No bug found.** The gaps below are for the owner to decide. The first two come from merging.

### What was tried
All of it was on the built program.
- 400 random histories of runs, merges, dismissals and problems, with some 1,200 merges. Each ended
  with the figures of a ledger that had one name all along. No refused merge changed the ledger, no
  repeated run gave a notice, and nothing panicked.
- Ledgers from three earlier builds, merged and then reopened by a new claim. A merge among 20 runs
  at once. Ledgers that were empty, cut short or reached through a link, and output that was closed.
- CSV with a byte-order mark, bare CRs, stray quotes and cut dates, and CSV from a pipe. Part names
  with accents, ß, commas and invisible characters. Dates from year 0 to 9999, odd time zones and the
  largest settings.
- 1.8 million machines with 3,000 parts, with 9,000 batches, or with a range for each machine: 6 s at
  most for any command. With 8.3 million machines it was 9 s, and 2.6 GB.

### For the owner to decide, worst first
Each follows a rule in README.md or NOTES.md, but could hurt a user. Unless it says otherwise, W01 has
2,000 machines sold and no failures, and W09 was built later.

1. **A merge can close an open case without a word, and so hide the next bad batch.** W09 has 250
   sold, with cases for 60 "pump" and 6 "drain pump". Dismiss the second as "duplicate of pump", and
   run `merge "drain pump" pump`. It prints only its usual line, and `cases` then says "No open cases".
   W09 also counts as an earlier batch again, so W10, with 15 failures in 250, is "normal". Without the
   merge, W10 gets a case. No command reopens W09's, so it waits for an additional claim. This is the
   first open question in NOTES.md. Should the open case be kept, or should `merge` at least say so?
2. **After a part's number changes, a real fault can get no notice.** W01 has 200 failures of P-100,
   and W09 has 30 of P-200 in 300 sold, which opens a case against 0.00. After `merge P-100 P-200` it's
   "normal", with 30 against 30.00, and stays open. Then 29 more claims make it "failing more often"
   (59 against 30.00, once in 81,148 times), but the run says "0 new, 0 reopened, 0 worsening". That's
   because worsening is still measured from 30 against 0.00. Should a merge reset those figures?
3. **A recall can leave out machines that were built with the fault.** W09 has 10 machines built on
   27 February and 290 on 2 March, of which 60 failed. After `confirm seal pump --from 2026-03-02`,
   `recall` has none of W09 and gives no warning, since a batch goes by its earliest date.
4. **Claims that were waiting for their sales don't reopen a case.** W09's case was dismissed with 6
   failures, while 90 more claims were unlinked. Once their sales came it had 96 in 300 against 0.00,
   and the report didn't mention it.
5. **The report says nothing of a part with too few earlier machines.** W01 has 400 failures, and a
   problem covers just it. W09 has the supposed fix, but fails as often (50 in 250). Eight months on,
   the fix is "can't tell yet", W09 has no line in the report, and `show` lists none of its failures.
   W10 is just as bad, and is "normal" beside W09.
6. **Two stray quotes in an ignored column can swallow claims.** If one row's note begins with `"`
   and a later row's ends with `24"`, the rows from one to the other are read as one. That's valid CSV,
   so three claims were taken in as "1 claim", with no warning.
7. **A forgotten `--as-of` can't be undone.** It dates the ledger today, so the rest of the old weeks
   can't be run with their own dates.
8. **A report that's piped into a program that doesn't read it is lost.** The next run doesn't repeat
   its notices, though `cases` has the cases.

These limits in README.md were tried too, and are as it says:
- 90 failures in 200 were "normal" while the earlier machines had only just reached that age.
- A useless fix was "better" for a while, when its claims were among the slowest tenth.
- A young batch that was twice as bad looked 1.3 times as bad, when all claims took 30 days.
- Sending just a batch's new range took its old one out of the count, and out of `recall`.
- A merge was refused when each name had a problem for the same dates (NOTES.md's second question).
