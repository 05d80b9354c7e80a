#!/usr/bin/env python3
"""Drives the built program at a real terminal, with real pagers."""
import os
import pty
import select
import termios
import time

os.mkdir("data")
for name, expiry, close in [("crude_H26", "2026-02-20", 71), ("crude_J26", "2026-03-20", 73)]:
    with open(f"data/{name}.csv", "w") as file:
        file.write("date,open,high,low,close,volume,expiry\n")
        for day in range(9, 17):
            file.write(f"2026-02-{day:02},70,80,60,{close},100,{expiry}\n")


def session(steps, **settings):
    """Waits for each step's text and then types its keys. The program has to exit with 0."""
    environment = {**os.environ, "TERM": "xterm", "XDG_STATE_HOME": os.getcwd(), **settings}
    pid, terminal = pty.fork()
    if pid == 0:
        os.execve(os.environ["PROGRAM"], ["rollcal", "data"], environment)
    termios.tcsetwinsize(terminal, (24, 100))
    unread = b""
    for expected, keys in steps:
        deadline = time.monotonic() + 30
        while expected.encode() not in unread:
            assert time.monotonic() < deadline, f"expected {expected!r}, but got {unread!r}"
            if select.select([terminal], [], [], 0.1)[0]:
                unread += os.read(terminal, 65536)
        unread = unread.split(expected.encode(), 1)[1]
        os.write(terminal, keys.encode())
    assert os.waitpid(pid, 0)[1] == 0
    os.close(terminal)


# The calendar and the comparison go through the pager, and the prompt comes back afterward.
session(
    [
        ("> ", "roll crude 5\r"),
        ("paged: 2026-02-15  crude_H26", ""),
        ("Wrote 8 days", ""),
        ("> ", "\x1b[A\x7f8\r"),
        ("crude-8d.csv", ""),
        ("> ", "compare\r"),
        ("paged: They differ on 1 of 1 roll.", ""),
        ("> ", "quit\r"),
    ],
    PAGER="sed 's/^/paged: /'",
)

# A pager that's missing doesn't hide the calendar.
session(
    [("> ", "rerun 1\r"), ("the pager failed", ""), ("2026-02-15  crude_H26", ""), ("> ", "quit\r")],
    PAGER="no-such-pager",
)

# An empty PAGER turns paging off.
session([("> ", "history\r"), ("1  roll crude 5", ""), ("> ", "\x04")], PAGER="")

# A terminal that can't be drawn on gets a plain prompt.
session([("> ", "crd\n"), ("? ", "\n\n"), ("Wrote 8 days", ""), ("> ", "quit\n")], TERM="dumb")
