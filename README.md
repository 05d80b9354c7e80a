# Futures Roll Calendar

This program is for analysts who backtest on futures. A backtest needs one long price series for a
market, but the exchange gives only separate contracts, each of which expires. The program reads a
folder with a daily file for each contract, and decides when to roll, which is to move from one contract
to the next. It prints that roll calendar and writes one back-adjusted series, in which earlier prices
are shifted so that no roll makes a jump.

It rolls when the next contract's volume overtakes the held one's, or a set number of days before
expiry, whichever comes first. That last allowed day is called the deadline.

## Running it
Build the program, and start it on a folder of contracts. The folder `sample` has two for crude.

    stet build
    tmp/main sample

A root is a market's name in the files' names, such as crude. Type a few letters of one, pick it from
the list, and choose a rule. This session then tries a second rule, and compares the two calendars.

    Type a few letters of a root, or help.
    > crd
    1  crude  2 contracts
    Which root? [1]
    ? 1
    How many days before expiry? Add expiry-only to ignore volume. [5]
    ? 5
    crude, rolled on volume crossover or 5 days before expiry
    date        from       to         reason  days left  old close  new close    gap
    2026-02-13  crude_H26  crude_J26  volume          7      71.00      72.75  +1.75
    Wrote 4 days to continuous/crude-5d.csv
    > roll crude 8
    crude, rolled on volume crossover or 8 days before expiry
    date        from       to         reason    days left  old close  new close    gap
    2026-02-12  crude_H26  crude_J26  deadline          8      71.25      72.50  +1.25
    Wrote 4 days to continuous/crude-8d.csv
    > compare
    A: crude, rolled on volume crossover or 5 days before expiry
    B: crude, rolled on volume crossover or 8 days before expiry
    from       to         date A      reason    gap  date B      reason      gap  B - A
    crude_H26  crude_J26  2026-02-13  volume  +1.75  2026-02-12  deadline  +1.25    -1d
    They differ on 1 of 1 roll.
    > quit

Series go in `./continuous`, unless you name another folder with `--out FOLDER`. This is the first one,
`continuous/crude-5d.csv`:

    date,open,high,low,close,volume,contract,adjustment
    2026-02-11,71.75,72.75,70.75,72.25,900,crude_H26,1.75
    2026-02-12,72.25,73.75,71.75,73,800,crude_H26,1.75
    2026-02-13,72.75,73.75,71.75,72.75,400,crude_H26,1.75
    2026-02-17,72,73,70,71,950,crude_J26,0

## Commands
| Command | What it does |
|-|-|
| `crd`, `find crd` | Shows the best-matching roots, and asks for one and a rule. `find` alone shows all. |
| `roll crude 5`, `roll crude 5 expiry-only` | Prints the calendar and writes the series. |
| `history` | Lists earlier commands by number. Up and Ctrl-R recall them too. |
| `rerun 1`, `rerun 1 10` | Does a roll from the history again, with the same rule or another. |
| `compare`, `compare 1 2` | Compares the latest roll's calendar with the last other rule's for that root, or two from the history. |
| `help`, `quit` | Lists the commands, or ends the session. |

Tables go through your `PAGER`. Commands can also be piped in, as in
`echo roll crude 5 | tmp/main sample`, and then the exit code is 1 if one failed. It's 2 if the
program can't start. A piped `roll` or `rerun` fails unless its root is exact, and the next line is
still a command. `find` and bare letters do take their answers from the next lines.

## Rules
A rule is a number of calendar days before expiry. By itself it takes any day of higher volume for a
crossover, however thin the trading, though not a tie. It also uses every month. These words can follow
it, in any order:

| Word | What it does |
|-|-|
| `expiry-only` | Ignores volume, so only the deadline counts. It can't go with `within`, `confirm` or `next-day`. |
| `within=30` | Counts volume only with 30 or fewer calendar days left to the held contract's expiry. It can't be less than the rule's days. |
| `confirm=2` | Needs the next contract's volume to be higher on 2 days running, inside any window. A tie or lower volume breaks the run, and a day that either file lacks doesn't. Days before the held contract was entered count too. The deadline doesn't wait. |
| `months=GJMQZ` | Uses only those delivery months, as if the other files weren't there. FGHJKMNQUVXZ are January to December. At least one has to have a file. |
| `next-day` | Rolls at the close of the first day after the crossover that both files have, even if volume swings back that day. The deadline doesn't wait. |

Crude trades every month, but stray lots in far ones can set off a roll years early. Gold lists twelve
months and trades five, and its volume moves on about a month before expiry. So these are sensible:

    roll crude 5 within=30 confirm=2
    roll gold 25 within=60 confirm=2 months=GJMQZ

A day's volume is published after its close, so nobody could have rolled at the close of the crossover
itself. Add `next-day` to keep that knowledge out of a backtest. The date, days left, closes and gap
are then those of the day of the roll, and the new contract's own crossover can be on that day or
later. A crossover on the last day that the deadline allows rolls that same day, with the reason
`deadline`. If the files end before both the next day and the deadline, the old contract is still held:

    Note: crude_H26 was overtaken on 2026-02-10, and rolls on the next day that both files have.

A word can be given only once. Headings, file names and the history have the words in the table's
order, with months in capitals and in calendar order, and without `confirm=1`. So that gold series is
`gold-25d-within60-confirm2-monthsGJMQZ.csv`, and `5 next-day within=30` gives
`crude-5d-within30-next-day.csv`. `rerun N RULE` replaces the whole rule, and `compare` works across
different months.

## Files
**Contracts** are CSV files, one each, named like `crude_H26.csv` (the root is what comes before the
last `_`) or `CLH26.csv`. They need the columns date, open, high, low, close, volume and expiry, in
any order. Dates are written 2026-02-13, and rows can be in any order. Prices are exact, with up to
eight decimal places, between -10 and 10 billion. For `months`, every name of the root has to go on
with a month's letter, in either case, with digits before or after: `CLH26`, `crude_H26`, `crude_2026h`.

**A root has to be one market.** A name's symbol is what stands between its last `_` and a closing
month's letter and year, if it has a letter in it: CL in `CME_CLH2026.csv`, or brent in
`crude_brentK26.csv`. Other names have none, nor do those that end in an English month's name, whole or
in three letters, and a year, like `gold_JUN26.csv`. Unless a root's names all have the same symbol, or
all have none, `roll` and `compare` refuse it. Rename its files like `CME_CL_H2026.csv`. Names can't
always tell markets apart: `CME_CL2603.csv` and `CME_NG2603.csv` have no symbol, and would be joined. So
look at the contracts that the calendar names.

**A row of zeros,** whose open, high, low, close and volume are all zero, counts as if it weren't in
the file, since some vendors write one for a day with no trades. A file of only those has no rows.
Any other row counts, because a price can really be zero. So if your vendor marks such a day in another
way, as with a close of 0 beside other prices, that 0 is taken for a price.

**A series** has date, open, high, low, close, volume, contract and adjustment. A roll happens at the
close, so its day comes from the old contract. The gap, which is the new close less the old, is added
to that day and all before it. The newest contract keeps its raw prices, and old ones can go negative.
A roll that fails leaves the earlier series alone. Series can't go in the folder of contracts itself.

**The history** is in `$XDG_STATE_HOME/rollcal`, or else `~/.local/state/rollcal`.

## Limits to know about
- A stale file or a mistyped date can give an early `deadline` roll, and a short first file shortens the
  series. There's no note for either, so look at the calendar's days left and the series' first date.
- A script's `rerun 1` means the first command of the history that all sessions share, which may not be
  the script's own first command.
- If the history's file is cut off in mid-line, a later session gains that fragment as a command, and
  the later numbers shift.

## What's proved
SPEC.md makes four promises. Each is proved for any contracts and any rule, whenever a series is made.

1. **Rolls only go forward.** This is proved. Each roll goes from the held contract to one that expires
   later.
2. **No roll is late.** This is proved. Each roll is at least the rule's number of days before the held
   contract's expiry. No price comes from a contract past that deadline, unless there's no later one.
3. **Each day comes from exactly one contract.** This is proved. No day appears twice, and the series
   has all of the held contract's rows and no others.
4. **The adjustment at a roll is the gap between that day's two closes.** This is proved. All of one
   contract's prices move by the same amount, so its day-to-day changes are the raw ones. The change on
   the day after a roll is the new contract's own, so no roll puts a jump in the series.

The proofs begin with the rows that were read, and end before a calendar or a series is turned into
text. Reading the files and writing that text are only tested. The proofs don't say that the program
never crashes, or cover what your pager does.

### The finer points
These are proved about the calendar:
- A volume roll is on the first day that the rule's window and confirmation allow, or with `next-day` on
  the next day that both contracts have. If there's no such day by the deadline, the roll is on the last
  day by the deadline that both have.
- No roll that's due is left out. A deadline roll is due only once some file of the root reaches the
  deadline. So if that's on a weekend, Friday's roll doesn't show until the next week's rows are in.
- A volume roll is inside the window, and the new contract has the higher volume that day, or with
  `next-day` on an earlier day in the window. Without `within` or `confirm`, any day of higher volume is
  a crossover.
- Whether a day is a crossover depends on no later day's rows. With `next-day`, changing the volumes of
  a roll's own day or of later ones changes neither the roll nor its reason.
- With `next-day`, a crossover that's still waiting for its roll is always found, with the right date,
  and none is made up.
- The days that are counted as left out are just those, after the series' first, that some contract has
  and the series doesn't.

Choosing a root's files can fail, as described below, and so can reading and saving them, as NOTES.md
describes. It's proved that apart from that, a root is refused in these cases and in no others:
- A contract has no rows, a date twice or a row after its expiry, or two contracts expire together.
- No calendar keeps the rule. If one does, it's the only one, and it's the one that's made.
- An adjusted price would be beyond 10 billion either way.

These are proved about a roll command:
- A piped `roll` or `rerun` rolls just the root that was read from its line or from the history, or
  fails. It takes no further line to settle that root.
- The files that are chosen are all those whose names were read as that root, and with `months`, as one
  of those months. No other file is opened to make the series. The choice fails just if there's no such
  file, if the root's names weren't all read with the same symbol or all with none, or if the rule has
  `months` and one of those names gives no month.
- Each contract keeps the name that it was read under, and has no row of zeros.
- The series that's saved is made with the root and the rule that were settled on. The calendar that's
  shown is that series' own, and its heading starts with the root.
- The series' file name has the root and the rule, and no other root or rule gives that name. A disk
  that ignores case still has one file for the roots CL and cl.
- Only a roll saves a series. The program writes nothing else, apart from the history.

## What's only tested
- **Reading.** Tests cover listing the folder, and reading a root, a month and a symbol from a name.
  They check that every chosen file becomes a contract with that file's name and all its rows but those
  of zeros, and that reading and saving refuse nothing that's sound.
- **Months and zeros.** On randomly drawn markets, `months` gives the same calendar and series as a
  folder of only those months, and adding rows of zeros changes nothing.
- **The text.** The series, the calendar, its notes, a comparison and a refusal are each compared with a
  day-by-day model, on thousands of drawn markets with prices of up to eight places. The printed dates,
  closes and gaps are also read back and checked against the series' file and the contracts', for drawn
  markets and for 40 years of contracts in the built program.
- **The prompt.** Tests cover matching roots, the history, paging, and choosing the rules to rerun or
  compare. They also cover reading a rule's words, refusing wrong ones, and spelling them in headings and
  the history, and they check that a file's name can't drive your terminal.
- **Saving.** Tests check that the series goes in the `--out` folder, that a refusal leaves the earlier
  series alone, and that a crash leaves no half-written one.
- **Links.** Tests check that a contract that's a link to a series or to the history is found, and that
  other links are let be. The built program is tried on 240 ways of linking one.

## What's checked as it runs
Before each series is saved, the program checks that it isn't going in the folder of contracts, and that
no contract of any root or month is a link to its file. It's proved that no series is saved without
these two checks. At the start it makes the first check too, and looks for links to the history's file.

The checks can miss a link that's made after them, or a hard link to the history. They can also miss a
chain of links that leaves the folder or ends in nothing, unless a contract is at its end. Whatever they
miss, the limits in package.stet let the program change files only in the folders for series and the
history.

NOTES.md has the rules that must always hold, and the smaller rules that aren't given here.
