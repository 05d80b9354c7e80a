#!/usr/bin/env python3
"""Links a contract's file in many ways. Whatever the built program then does, every contract has to
read as it did before, and a roll is refused only if its series would have changed one."""
import itertools
import os
import subprocess
import tempfile
from pathlib import Path

top = os.getcwd()
old_series = "date,open,high,low,close,volume,contract,adjustment\n"


def contract(expiry):
    return f"date,open,high,low,close,volume,expiry\n2026-02-13,71,72,70,71,400,{expiry}\n"


def new_machine():
    os.chdir(tempfile.mkdtemp(dir=top))
    for folder in ["d/s", "d/other", "out", "away", "state/rollcal"]:
        os.makedirs(folder, 0o700)
    os.symlink(".", "d/alias")
    Path("d/crude_H26.csv").write_text(contract("2026-02-20"))


def start(out):
    return subprocess.Popen(
        [os.environ["PROGRAM"], "d", "--out", out],
        env={**os.environ, "XDG_STATE_HOME": os.path.abspath("state")},
        stdin=subprocess.PIPE,
        stdout=subprocess.PIPE,
        stderr=subprocess.PIPE,
        text=True,
    )


def contracts():
    return {path.name: path.exists() and path.read_text() for path in Path("d").glob("*.csv")}


def link(at, to, route):
    if route in ("d/hop", "away/hop"):
        link(route, to, "relative")
        to = route
    relative = os.path.relpath(to, os.path.dirname(at))
    spellings = {"absolute": os.path.abspath(to), "alias": f"alias/{relative}"}
    os.symlink(spellings.get(route, relative), at)


for name, out, place, route, stored in itertools.product(
    ["crude_J26.csv", "gold_H26.csv", "GCH26.csv"],  # A month that's left out, and other roots.
    ["d/s", "out"],
    ["{out}/crude-5d-monthsH.csv", "{out}/kept.csv", "d/other/kept.csv", "away/kept.csv"],
    ["relative", "absolute", "alias", "d/hop", "away/hop"],
    [contract("2026-03-20"), None],
):
    new_machine()
    series, place = f"{out}/crude-5d-monthsH.csv", place.format(out=out)
    if place != series:
        Path(series).write_text(old_series)
    if stored:
        Path(place).write_text(stored)
    link(f"d/{name}", place, route)

    before = contracts()
    process = start(out)
    shown, errors = process.communicate("roll crude 5 months=H\n")
    case = (name, out, place, route, stored, errors)
    if place == series and not stored and route.endswith("hop"):
        # A chain of links to nothing isn't noticed, as README.md says. It has no data to lose.
        assert process.returncode == 0, case
        continue

    assert contracts() == before, case
    if place == series:
        assert (process.returncode, shown) == (1, "") and f"error: {name}" in errors, case
    else:
        assert process.returncode == 0 and "crude_H26" in Path(series).read_text(), case
        if route in ("relative", "absolute"):
            assert errors == "", case

# A link in the folder is followed, so it can go to another file of the series' name. A loop stops
# nothing, and a hard link keeps its data when the series takes its other name.
new_machine()
Path("d/other/crude-5d.csv").write_text(contract("2026-03-20"))
os.symlink("other/crude-5d.csv", "d/gold_H26.csv")
os.symlink("gold_J26.csv", "d/gold_J26.csv")
Path("out/crude-5d.csv").write_text(old_series)
os.link("out/crude-5d.csv", "d/gold_K26.csv")
before = contracts()
process = start("out")
errors = process.communicate("roll crude 5\n")[1]
assert process.returncode == 0 and "crude_H26" in Path("out/crude-5d.csv").read_text(), errors
assert contracts() == before

# The folder for series becomes the folder of contracts during a session. This name reads as a
# contract of crude, and is also crude_brent's series.
new_machine()
for name in ["crude_brent_H26.csv", "crude_brent-5d.csv"]:
    Path(f"d/{name}").write_text(contract("2026-03-20"))
before = contracts()
process = start("later")
print("help", file=process.stdin, flush=True)
process.stdout.readline()
os.symlink("d", "later")
errors = process.communicate("roll crude_brent 5\nroll crude_brent 6\n")[1]
assert contracts() == before
assert errors.count("can't be written among the contracts") == 2, errors

# The history is the only other file that the program writes.
new_machine()
Path("state/rollcal/history").write_text(contract("2026-03-20"))
link("d/gold_H26.csv", "state/rollcal/history", "relative")
before = contracts()
process = start("out")
errors = process.communicate("roll crude 5\n")[1]
assert contracts() == before
assert process.returncode == 0 and "history won't be saved: gold_H26.csv" in errors, errors
