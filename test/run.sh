#!/bin/sh
# Tries the built program, $PROGRAM, on real files. It runs in an empty folder.
set -eu

printf 'batch,built,first_serial,last_serial\nA,2020-01-01,S0000,S1999\nB,2020-02-01,S2000,S2299\n' > batches.csv
{ echo serial,sold; seq -f 'S%04g,2020-02-10' 0 2299; } > sales.csv
{ echo serial,part,failed,received; seq -f 'S%g,pump,2020-03-01,2020-03-05' 2001 2006; } > claims.csv
run() { "$PROGRAM" run --batches batches.csv --sales sales.csv --claims claims.csv; }

# A report that can't be written leaves its case to the next run.
if run > /dev/full 2> err; then echo "a lost report went unnoticed"; exit 1; fi
run > out
grep -qF 'NEW: batch B, pump' out
run > out
grep -qF 'Cases: 0 new, 0 reopened, 0 worsening, 1 open in all' out
