# Notes

## Open questions
None.

## Rules that must always hold
1. My series never rolls to a contract that expires earlier than the one it holds.
2. No roll comes later than my number of days before the held contract's expiry, and none that's due
   is left out.
3. A volume roll comes on the first day that my window and confirmation allow, judged on no later
   day's volume, or with `next-day` on the next day that both files have. If there's none by my
   deadline, the roll is on the last day that the deadline allows.
4. Each day of my series comes from exactly one contract.
5. The adjustment at a roll is the gap between the two closes on that day, so day-to-day changes
   within a contract match my files exactly.
6. My contract files are never changed.
7. The calendar that I'm shown is that of the series that's written, for the root and rule I chose.
8. A root is refused only for a reason that's given here or in README.md.
9. With `months`, my calendar and series are those that a folder holding only those months would give,
   unless rule 6 stops the roll.
10. A rule without `within`, `confirm`, `months` or `next-day` gives the same calendar and series as
    it did before there was such a word.
11. No rule's series replaces another's.
12. With `next-day`, a volume roll rests only on volume from days before it.
13. Adding or removing rows of zeros never changes my calendar or series.
14. A piped `roll` or `rerun` rolls just the root that it names, or fails.

## Other rules
- Without `within` or `confirm`, one day of higher volume is a crossover, however thin the trading.
  A tie isn't.
- Days before expiry are calendar days. A deadline on a weekend or a holiday rolls on the trading day
  before it, even if that's outside the window.
- A rule can turn off the volume half, but never the deadline.
- The last contract is kept to its last row, even past its deadline, and the calendar says so.
- One unusable month stops its whole root, unless `months` leaves it out. It's never rolled past.
- A roll needs a day on which both contracts have a row. If there's none by the deadline, no series
  is written. A run that's long enough at entry also waits for such a day, which may break it.
- Each roll is to the contract that expires next. Several can fall on one day.
- A deadline counts once any file of the root has reached it. Until then the contract is still held.
- With `next-day`, the note that a contract was overtaken shows only until its deadline counts. If
  both files have no further day by then, as over a weekend, it becomes a deadline roll on the day of
  the crossover. `compare` shows a roll that's still waiting as no roll.
- The series starts with the first contract that has a row on or before its deadline. Earlier days
  in other files aren't used, and aren't counted as left out.
- A day on which the held contract has no row is left out, and never filled from another contract.
- A root is refused if one of its files has no rows, a date twice, two expiries, a row after its
  expiry or a negative volume, or if two of its files expire on the same day.
- A root is also refused if one of its files can't be read, is a link out of the folder, isn't UTF-8,
  has two columns of one name, or has a row that's short, long or has an empty cell that's needed.
  Blank lines are skipped. A volume has to be whole, and no number can have commas or an exponent.
- A row of zeros can repeat a date, follow the expiry or give another expiry. It's refused only if it
  can't be read, as with a date that isn't one.
- A price with more than eight decimal places is refused, and never rounded.
- No series is written if an adjusted price would be beyond 10 billion either way.
- With `months`, all of those rules look only at the files of those months. It's enough that one of
  the months has a file. Every name of the root has to give a month, even if all twelve are listed.
- A name with digits on both sides of its letter, such as `power_2026Q1`, or with none, such as
  `crude_H`, gives no month.
- `confirm=1` counts as given: it's refused beside `expiry-only` or another `confirm`.
- A rule's words are in lower case, with no spaces around `=`. In `roll`, the days are the last word
  that's a number, and the root is all that comes before them.
- A CSV file whose name gives no root is ignored, with a warning at the start.
- A name with no `_` has to end in a month's letter and a year: 6, 26, or 1900 to 2099. So
  `au2604.csv` gives no root. `au2012.csv` and `ZN26.csv` do read that way, as the roots a and Z,
  and need a `_` to mean anything else.
- Roots that differ only in case are different roots, and the same goes for symbols. A symbol's
  letter can be of any script, and spaces in it count. A name with no `_` has no symbol.
- The folder of contracts can itself be a link, though a file in it can't be a link to another folder.
- Series can't be written to the folder of contracts itself, even if a link comes to lead there
  during a session.
- A roll fails if a contract of any root or month is a link to its series' file. A link that leads out
  of the folder or to nothing isn't followed. It's taken to lead there if it ends in the series' name,
  or if a file with an expiry column is in the series' place.
- If a contract is such a link to the history's file at the start, the history isn't saved.
- Each root and rule has its own series file. A roll replaces it, and one that fails leaves it alone.
- `rerun` and `compare` read the files as they are now, and `compare` writes no series.
- `compare` alone passes over an earlier rule that gives no calendar, also if that's because its
  months' files are refused. If the latest roll gives none, even one that was canceled, it fails and
  says why. A line whose rule is malformed isn't a roll.
- `compare` has a row for each pair of old and new contract, in order of the old one's expiry, the
  new one's, and then their names. A row differs unless both rules roll between them on the same day.
- The history has a roll in full, however it was reached, and has commands that failed. It leaves out
  `help`, `history`, `quit` and a repeat of the last command. If it can't be saved, there's a warning.
  A roll or a rerun that's left at its root is kept as a roll of that root. A line whose rule is
  refused is kept as it was typed, and so is a rerun of a number that isn't a roll.
- All folders share one history. Sessions that are open together each number their own commands, so
  a later session may give those other numbers.
- A search ignores case and shows at most nine roots. At a terminal, `roll` and `rerun` search too, if
  the root isn't exact. In piped commands that's a roll that failed, for the history and `compare`.
- If the pager fails, the text is printed.
- Spaces around the root in a file's name don't count. A name with a line break gives no root, and
  other control characters are shown as �.
