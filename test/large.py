#!/usr/bin/env python3
"""Rolls 40 years of monthly contracts among 2,000 other roots, and checks the series against the
raw files and the printed calendars. The number of days that each contract is listed for can be given
as an argument."""
import csv
import datetime
import os
import random
import re
import subprocess
import sys
from decimal import Decimal

listed_days = int(sys.argv[1]) if len(sys.argv) > 1 else 700
rng = random.Random(1)
os.mkdir("data")
closes, volumes, expiries = {}, {}, {}
for year in range(1987, 2027):
    for month, code in enumerate("FGHJKMNQUVXZ", 1):
        name, expiry = f"crude_{year}{code}", datetime.date(year, month, 20)
        expiries[name], closes[name], volumes[name] = expiry, {}, {}
        crossover = rng.randrange(1, 12)
        with open(f"data/{name}.csv", "w") as file:
            file.write("date,open,high,low,close,volume,expiry\n")
            for days_left in range(listed_days, -1, -1):
                date = expiry - datetime.timedelta(days_left)
                if date.weekday() < 5:
                    close = closes[name][str(date)] = Decimal(rng.randrange(-500, 15000)) / 100
                    volume = 10 if days_left < crossover else 100_000 // days_left
                    volumes[name][date] = volume
                    file.write(f"{date},{close},{close + 1},{close - 1},{close},{volume},{expiry}\n")
for number in range(2000):
    open(f"data/other{number}_H26.csv", "w").close()

shown = subprocess.run(
    [os.environ["PROGRAM"], "data"],
    input="crd\n1\n5\nrerun 1 10 expiry-only\ncompare\n"
    "rerun 1 5 months=zumh confirm=2 within=30\ncompare\n"
    "rerun 1 5 next-day months=zumh confirm=2 within=30\n",
    env={**os.environ, "XDG_STATE_HOME": os.getcwd()},
    capture_output=True,
    text=True,
    check=True,
).stdout
assert " of 479 rolls.\ncrude, rolled" in shown

# The monthly and the quarterly calendar have no pair of contracts in common.
assert "They differ on 638 of 638 rolls.\ncrude, rolled" in shown

names = list(expiries)
calendars = shown.split("\nWrote ")
quarters = [name for name in names if name[-1] in "HMUZ"]
tables = []
for file_name, days, used, calendar in [
    ("crude-5d.csv", 5, names, calendars[0]),
    ("crude-10d-expiry-only.csv", 10, names, calendars[1]),
    ("crude-5d-within30-confirm2-monthsHMUZ.csv", 5, quarters, calendars[2]),
    ("crude-5d-within30-confirm2-monthsHMUZ-next-day.csv", 5, quarters, calendars[3]),
]:
    every_day = sorted({date for name in used for date in closes[name]})
    with open(f"continuous/{file_name}") as file:
        rows = list(csv.DictReader(file))
    assert [row["date"] for row in rows] == every_day
    assert Decimal(rows[-1]["close"]) == closes[names[-1]][every_day[-1]]
    for before, row in zip(rows, rows[1:]):
        # Every change, even the one after a roll, is the held contract's own.
        raw = closes[row["contract"]]
        change = Decimal(row["close"]) - Decimal(before["close"])
        assert change == raw[row["date"]] - raw[before["date"]], row
        assert expiries[row["contract"]] >= expiries[before["contract"]], row
        days_left = (expiries[row["contract"]] - datetime.date.fromisoformat(row["date"])).days
        assert days_left >= days or row["contract"] == names[-1], row

    # The calendar has a line for each change of contract, with the gap that the series applies.
    printed = [line.split() for line in calendar.splitlines() if re.match(r"\d{4}-", line)]
    tables.append(printed)
    changes = [pair for pair in zip(rows, rows[1:]) if pair[0]["contract"] != pair[1]["contract"]]
    assert len(printed) == len(changes) == len(used) - 1
    for cells, (before, row) in zip(printed, changes):
        date, old, new, _, days_left, old_close, new_close, gap = cells
        assert (date, old, new) == (before["date"], before["contract"], row["contract"])
        assert int(days_left) == (expiries[old] - datetime.date.fromisoformat(date)).days
        assert (Decimal(old_close), Decimal(new_close)) == (closes[old][date], closes[new][date])
        assert Decimal(gap) == Decimal(before["adjustment"]) - Decimal(row["adjustment"])

# The quarterly calendars roll on the second day running of higher volume, or with next-day one day
# later, unless the deadline comes first.
for printed, delay in [(tables[2], 0), (tables[3], 1)]:
    for (date, old, new, reason, *_), pair in zip(printed, zip(quarters, quarters[1:])):
        window = [day for day in volumes[old] if 5 <= (expiries[old] - day).days <= 30]
        leads = [volumes[new][day] > volumes[old][day] for day in window]
        confirmed = [at for at in range(1, len(window)) if leads[at - 1] and leads[at]]
        in_time = window[confirmed[0] + delay :] if confirmed else []
        expected = (str(in_time[0]), "volume") if in_time else (str(window[-1]), "deadline")
        assert (old, new) == pair and (date, reason) == expected, (date, old, expected)
    assert {cells[3] for cells in printed} == {"volume", "deadline"}
