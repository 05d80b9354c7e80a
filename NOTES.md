# Notes

## Open questions
None.

## Rules that must always hold
1. My series never rolls to a contract that expires earlier than the one it holds.
2. Each roll is on the day that my rule gives, and none that's due is left out. A volume roll is on
   the first day that my window and confirmation allow, judged on no later day's volume. With
   `next-day` it's on the next day that both files have, judged only on earlier days' volume. If there's
   no such day by my deadline, the roll is on the last day that the deadline allows, and never later.
3. Each day of my series comes from exactly one contract.
4. The adjustment at a roll is the gap between the two closes on that day, so day-to-day changes
   within a contract match my files exactly.
5. My contract files are never changed.
6. The calendar that I'm shown is that of the series that's written, for the root and rule I chose. A
   piped `roll` or `rerun` rolls just the root that it names, or fails.
7. A root is refused only for a reason that's given here or in README.md.
8. With `months`, my calendar and series are those that a folder holding only those months would give,
   unless the roll has to stop so as not to change a contract.
9. No rule's series replaces another's.
10. Adding or removing rows of zeros never changes my calendar or series.

## Other rules
These are the ones that neither SPEC.md nor README.md gives.

### Rolls and series
- Each roll is to the contract that expires next. Several can fall on one day.
- A roll needs a day on which both contracts have a row. If there's none by the deadline, no series
  is written. A run that's long enough at entry also waits for such a day, which may break it.
- A deadline on a weekend or a holiday rolls on the trading day before it, even outside the window.
- With `next-day`, the note that a contract was overtaken shows only until some file reaches its
  deadline. If both files have no further day by then, as over a weekend, it becomes a deadline roll on
  the day of the crossover. `compare` shows a roll that's still waiting as no roll.
- The series starts with the first contract that has a row on or before its deadline. Earlier days
  in other files aren't used, and aren't counted as left out.
- The last contract is kept to its last row, even past its deadline, and the calendar says so.
- A day on which the held contract has no row is left out, and never filled from another contract.
- A roll replaces the earlier series of its root and rule, even one made from another folder.

### Contract files
- One unusable file stops its whole root and is never rolled past, unless `months` leaves it out.
  Besides the reasons in README.md, a file is unusable if:
  - it can't be read, is a link out of the folder or isn't UTF-8;
  - it has two columns of one name, or two expiries;
  - a row is short or long, or has an empty cell that's needed, though blank lines are skipped;
  - a volume is negative or isn't whole, or a number has commas or an exponent;
  - a price has more than eight decimal places, since none is ever rounded.
- A row of zeros can repeat a date, follow the expiry or give another expiry. It's refused only if it
  can't be read, as with a date that isn't one.
- The folder of contracts can itself be a link. Neither a series nor the history is written where a
  contract's link leads: the roll fails, or the history isn't saved. A link that leads out of the folder
  or to nothing isn't followed. It's taken to lead there if it ends in that file's name, or if a file
  with an expiry column is in that place.

### Names
- A CSV file whose name gives no root is ignored, with a warning at the start. Files in subfolders are
  ignored without one.
- A name with no `_` has no symbol, and has to end in a month's letter and a year: 6, 26, or 1900 to
  2099. So `au2604.csv` gives no root. `au2012.csv` and `ZN26.csv` do read that way, as the roots a and
  Z, and need a `_` to mean anything else.
- A name with digits on both sides of its letter, such as `power_2026Q1`, or with none, such as
  `crude_H`, gives no month. That stops a rule with `months` even if it lists all twelve.
- Roots that differ only in case are different roots, and the same goes for symbols. A symbol's
  letter can be of any script, and spaces in it count.
- Spaces around the root in a file's name don't count. A name with a line break gives no root, and
  other control characters are shown as �.

### Commands
- A rule's words are in lower case, with no spaces around `=`. `confirm=1` counts as given, so it's
  refused beside `expiry-only` or another `confirm`.
- In `roll`, the days are the last word that's a number, and the root is all that comes before them. If
  no root matches and it has a rule's word other than `expiry-only`, the error says where the words go.
- A search ignores case and shows at most nine roots. At a terminal, `roll` and `rerun` search too, if
  the root isn't exact. In piped commands that's a roll that failed, for the history and `compare`.
- `rerun` and `compare` read the files as they are now.
- `compare` alone passes over an earlier rule that gives no calendar, also if that's because its
  months' files are refused. If the latest roll gives none, even one that was canceled, it fails and
  says why. A line whose rule is malformed isn't a roll.
- `compare` has a row for each pair of old and new contract, in order of the old one's expiry, the
  new one's, and then their names. A row differs unless both rules roll between them on the same day.
- The history has a roll in full, however it was reached, and has commands that failed. It leaves out
  `help`, `history`, `quit` and a repeat of the last command. If it can't be saved, there's a warning.
  A roll or a rerun that's left at its root is kept as a roll of that root. A line whose rule is
  refused is kept as it was typed, and so is a rerun of a number that isn't a roll.
- All folders share one history. Sessions that are open together each number their own commands, so
  a later session may give those other numbers.
- If the pager fails, the text is printed.
