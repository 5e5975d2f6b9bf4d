#!/usr/bin/env python3
"""Feeds the built program a made-up maker's files, in which one batch has a bad pump.

It has to find that batch while it's young, and raise few other cases. In a second fleet the fault
is never mended, in a third it's confirmed and fixed, in a fourth the claims come monthly, and in a
fifth the pump has three names. A last, much larger one tries it at real size.
"""
import collections
import datetime
import itertools
import os
import random
import re
import subprocess
import time

START = datetime.date(2020, 1, 6)
HEADERS = {
    "batches": "batch,built,first_serial,last_serial",
    "sales": "serial,sold",
    "claims": "serial,part,failed,received",
}
# Each part's chance of ever failing, and its mean age in days if it does.
PARTS = {"pump": (0.02, 300), "heater": (0.03, 500), "inlet hose": (0.01, 2)}
PARTS.update({f"part {number}": (0.003, 250) for number in range(20)})


def date(day):
    return (START + datetime.timedelta(day)).isoformat()


def make_fleet(weeks, size, bad_weeks):
    """Returns each file's rows, with the day on which the maker learns of each."""
    rng = random.Random(1)
    rows = collections.defaultdict(list)
    for week in range(weeks):
        built, first = week * 7, week * size
        lot = f"W{week},{date(built)},DW{first:08},DW{first + size - 1:08}"
        rows["batches"].append((built, lot))
        sold = {}
        for number in range(first, first + size):
            if rng.random() < 0.9:
                day = sold[f"DW{number:08}"] = built + 7 + int(rng.expovariate(1 / 40))
                rows["sales"].append((day, f"DW{number:08},{date(day)}"))
        for part, (chance, mean_age) in PARTS.items():
            if week in bad_weeks and part == "pump":
                chance *= 5
            for serial in [serial for serial in sold if rng.random() < chance]:
                failed = sold[serial] + int(rng.expovariate(1 / mean_age))
                for visit in [failed, failed + 9][: rng.choice([1, 1, 2])]:
                    received = visit + int(rng.expovariate(1 / 21))
                    rows["claims"].append((received, f"{serial},{part},{date(visit)},{date(received)}"))
    return rows


def run(folder, rows, after, until):
    command = [os.environ["PROGRAM"], "--data", folder, "run", "--as-of", date(until)]
    for name, header in HEADERS.items():
        with open(f"{name}.csv", "w") as file:
            print(header, *(row for day, row in rows[name] if after < day <= until), sep="\n", file=file)
        command += [f"--{name}", f"{name}.csv"]
    began = time.monotonic()
    report = subprocess.run(command, check=True, stdout=subprocess.PIPE, text=True).stdout
    return report, time.monotonic() - began


def output(folder, *arguments):
    return subprocess.check_output([os.environ["PROGRAM"], "--data", folder, *arguments], text=True)


def batches(folder):
    return output(folder, "batches")


def week_by_week():
    rows = make_fleet(weeks=60, size=2000, bad_weeks=[30])
    opened, worsened = {}, set()
    for week in range(70):
        report, _ = run("weekly", rows, week * 7 - 7, week * 7)
        for case in re.findall(r"^NEW: batch (.*)$", report, re.M):
            assert case not in opened, f"{case} was opened twice"
            opened[case] = week
        worsened.update(re.findall(r"^WORSENING: batch (.*)$", report, re.M))
    print("opened in week:", opened)
    assert opened["W30, pump"] <= 30 + 17, "the bad batch wasn't found in four months"
    assert "W30, pump" in worsened

    # There are 60 batches of 23 parts, each judged many times at odds of 1 in 10,000.
    assert len(opened) - 1 <= 2, "too many false alarms"

    # The true median delay is 14 days.
    assert 12 <= int(re.search(r"half arrive within (\d+) days", report)[1]) <= 16

    run("at-once", rows, -1, 69 * 7)
    assert batches("at-once") == batches("weekly"), "it matters how the files were split"


def with_lasting_fault():
    rows = make_fleet(weeks=52, size=2000, bad_weeks=range(10, 52))
    opened = []
    for day in range(0, 70 * 7, 28):
        report, _ = run("lasting", rows, day - 28, day)
        opened += re.findall(r"^NEW: batch W(\d+), pump$", report, re.M)
        again, _ = run("lasting", rows, day, day)
        assert "0 new, 0 reopened, 0 worsening" in again, "running again gave a notice"
    assert sorted(map(int, opened)) == list(range(10, 52)), "the fault became the norm"


def with_confirmed_fault():
    rows = make_fleet(weeks=60, size=2000, bad_weeks=range(10, 40))
    run("confirmed", rows, -1, 20 * 7)
    output("confirmed", "confirm", "seal", "pump", "--from", date(10 * 7), "--fixed", date(40 * 7))
    answers = []
    for day in range(24 * 7, 70 * 7, 28):
        report, _ = run("confirmed", rows, day - 28, day)
        assert not re.search(r"^[A-Z]+: batch W\d+, pump$", report, re.M), "a pump had a notice"
        answers += re.findall(r"Since the fix: (.*)", report)
    assert [answer for answer, _ in itertools.groupby(answers)] == ["can't tell yet", "better"]

    recalled = [line.split(",")[0] for line in output("confirmed", "recall", "seal").splitlines()]
    assert recalled[1:] == [f"W{week}" for week in range(10, 40)]

    # Nothing had been mended by this date.
    output("confirmed", "confirm", "seal", "pump", "--from", date(10 * 7), "--fixed", date(20 * 7))
    assert "Since the fix: failing more often" in output("confirmed", "problems")


def monthly_fleet(claims_day, bad_weeks):
    """Pumps fail in their first 10 days, and all the dealers send their claims every 30 days."""
    rng = random.Random(1)
    rows = collections.defaultdict(list)
    for week in range(36):
        built, first = week * 7, week * 300
        rows["batches"].append((built, f"W{week},{date(built)},DW{first},DW{first + 299}"))
        for number in range(first, first + 300):
            sold = built + 7 + rng.randrange(14)
            rows["sales"].append((sold, f"DW{number},{date(sold)}"))
            if rng.random() < (0.1 if week in bad_weeks else 0.005):
                failed = sold + rng.randrange(10)
                received = failed + (claims_day - failed) % 30 + 5
                rows["claims"].append((received, f"DW{number},pump,{date(failed)},{date(received)}"))
    return rows


def with_monthly_claims():
    for claims_day in range(0, 30, 5):
        for mended, last_answer in [(36, "failing more often"), (20, "better")]:
            rows, folder = monthly_fleet(claims_day, range(8, mended)), f"monthly-{claims_day}-{mended}"
            run(folder, rows, -1, 20 * 7)
            output(folder, "confirm", "seal", "pump", "--from", date(8 * 7), "--fixed", date(20 * 7))
            reports = [run(folder, rows, week * 7 - 7, week * 7)[0] for week in range(21, 36)]
            answers = re.findall(r"Since the fix: (.*)", "".join(reports))
            changes = [answer for answer, _ in itertools.groupby(answers)]

            # "Failing more often" doesn't wait, so a month's claims at once can give it for a while.
            # That happens to one useless fix here, and to one good one.
            is_brief = (claims_day, mended) in [(5, 36), (20, 20)]
            brief = ["failing more often", "can't tell yet"] if is_brief else []
            assert changes == ["can't tell yet", *brief, last_answer], (folder, changes)


def with_three_names():
    """Once they're merged, the answers are those for files that had said "pump" all along."""
    rng = random.Random(2)
    rows = make_fleet(weeks=40, size=2000, bad_weeks=[20])
    rows["sales"] = rows["sales"][::2]  # This leaves many claims unlinked.
    rows["claims"] += rng.sample(rows["claims"], 2000)
    names = [",pump,", ",Drain Pump,", ",P-100,"]
    mixed = {**rows, "claims": [(day, row.replace(",pump,", rng.choice(names))) for day, row in rows["claims"]]}

    for folder, sent in [("one-name", rows), ("three-names", mixed)]:
        run(folder, sent, -1, 20 * 7)
    output("three-names", "merge", "p-100", "drain pump")
    output("three-names", "merge", "p-100", "pump")
    for day in range(20 * 7, 60 * 7, 28):
        for command in [["batches"], ["unlinked"], ["cases", "--all"], ["show", "W20", "pump"]]:
            assert output("three-names", *command) == output("one-name", *command), (day, command)
        assert run("three-names", mixed, day - 28, day + 28)[0] == run("one-name", rows, day - 28, day + 28)[0]
    assert "Batch W20, pump" in output("three-names", "cases")


def at_real_size():
    rows = make_fleet(weeks=260, size=8000, bad_weeks=[240])
    report, first_seconds = run("large", rows, -1, 259 * 7)
    assert "NEW: batch W240, pump" in report
    report, weekly_seconds = run("large", rows, 259 * 7, 260 * 7)
    print(report, f"five years took {first_seconds:.1f} s, and a week {weekly_seconds:.1f} s")

    output("large", "confirm", "all", "pump", "--from", date(0))
    report, seconds = run("large", rows, 260 * 7, 261 * 7)
    assert "Problem all: pump, in 260 batches" in report
    sold = sum(int(line.split(",")[4]) for line in output("large", "recall", "all").splitlines()[1:])
    assert sold == sum(day <= 261 * 7 for day, _ in rows["sales"])
    print(f"a week with a problem took {seconds:.1f} s")

    output("large", "confirm", "all", "pump", "--from", date(240 * 7), "--fixed", date(241 * 7))
    assert "Since the fix: better" in output("large", "problems")

    began = time.monotonic()
    assert output("large", "merge", "pump", "part 0") == "Merging pump into part 0\n"
    print(f"a merge took {time.monotonic() - began:.1f} s")
    report, _ = run("large", rows, 261 * 7, 262 * 7)
    assert "Problem all: part 0, in 1 batch" in report and "pump" not in report


week_by_week()
with_lasting_fault()
with_confirmed_fault()
with_monthly_claims()
with_three_names()
at_real_size()
