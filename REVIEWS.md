# Reviews

## 2027-01-07, after `merge` was added (029a514)
**No bug found.** The gaps below are for the owner to decide. The first two come from merging.

### What was tried
All of it was on the built program.
- 400 random histories of runs, merges, dismissals and problems, with some 1,200 merges. Each ended
  with the figures of a ledger that had one name all along. No refused merge changed the ledger, no
  repeated run gave a notice, and nothing panicked.
- Ledgers from three earlier builds, merged and then reopened by a new claim. A merge among 20 runs
  at once. Ledgers that were empty, cut short or reached through a link, and output that was closed.
- CSV with a byte-order mark, bare CRs, stray quotes and cut dates, and CSV from a pipe. Part names
  with accents, ß, commas and invisible characters. Dates from year 0 to 9999, odd time zones and the
  largest settings.
- 1.8 million machines with 3,000 parts, with 9,000 batches, or with a range for each machine: 6 s at
  most for any command. With 8.3 million machines it was 9 s, and 2.6 GB.

### For the owner to decide, worst first
Each follows a rule in README.md or NOTES.md, but could hurt a user. Unless it says otherwise, W01 has
2,000 machines sold and no failures, and W09 was built later.

1. **A merge can close an open case without a word, and so hide the next bad batch.** W09 has 250
   sold, with cases for 60 "pump" and 6 "drain pump". Dismiss the second as "duplicate of pump", and
   run `merge "drain pump" pump`. It prints only its usual line, and `cases` then says "No open cases".
   W09 also counts as an earlier batch again, so W10, with 15 failures in 250, is "normal". Without the
   merge, W10 gets a case. No command reopens W09's, so it waits for an additional claim. This is the
   first open question in NOTES.md. Should the open case be kept, or should `merge` at least say so?
2. **After a part's number changes, a real fault can get no notice.** W01 has 200 failures of P-100,
   and W09 has 30 of P-200 in 300 sold, which opens a case against 0.00. After `merge P-100 P-200` it's
   "normal", with 30 against 30.00, and stays open. Then 29 more claims make it "failing more often"
   (59 against 30.00, once in 81,148 times), but the run says "0 new, 0 reopened, 0 worsening". That's
   because worsening is still measured from 30 against 0.00. Should a merge reset those figures?
3. **A recall can leave out machines that were built with the fault.** W09 has 10 machines built on
   27 February and 290 on 2 March, of which 60 failed. After `confirm seal pump --from 2026-03-02`,
   `recall` has none of W09 and gives no warning, since a batch goes by its earliest date.
4. **Claims that were waiting for their sales don't reopen a case.** W09's case was dismissed with 6
   failures, while 90 more claims were unlinked. Once their sales came it had 96 in 300 against 0.00,
   and the report didn't mention it.
5. **The report says nothing of a part with too few earlier machines.** W01 has 400 failures, and a
   problem covers just it. W09 has the supposed fix, but fails as often (50 in 250). Eight months on,
   the fix is "can't tell yet", W09 has no line in the report, and `show` lists none of its failures.
   W10 is just as bad, and is "normal" beside W09.
6. **Two stray quotes in an ignored column can swallow claims.** If one row's note begins with `"`
   and a later row's ends with `24"`, the rows from one to the other are read as one. That's valid CSV,
   so three claims were taken in as "1 claim", with no warning.
7. **A forgotten `--as-of` can't be undone.** It dates the ledger today, so the rest of the old weeks
   can't be run with their own dates.
8. **A report that's piped into a program that doesn't read it is lost.** The next run doesn't repeat
   its notices, though `cases` has the cases.

These limits in README.md were tried too, and are as it says:
- 90 failures in 200 were "normal" while the earlier machines had only just reached that age.
- A useless fix was "better" for a while, when its claims were among the slowest tenth.
- A young batch that was twice as bad looked 1.3 times as bad, when all claims took 30 days.
- Sending just a batch's new range took its old one out of the count, and out of `recall`.
- A merge was refused when each name had a problem for the same dates (NOTES.md's second question).
