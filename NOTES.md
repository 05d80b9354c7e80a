# Notes

## Open questions
- **Is one day of higher volume enough, however thin the trading?** It's taken to be, though a tie
  isn't. This matters if the files go back to each contract's listing: one lot against none starts
  a roll, and since rolls never go back, the series can stay in barely traded months for good. On
  made-up monthly contracts, listed 700 days ahead and with a few stray lots a day at first, the
  rolls came about 660 days before expiry, and most of the series' days had no volume. The
  alternative is to count a crossover only within some days of expiry, or above some volume. The
  spec gives neither number. `expiry-only` isn't affected.
- **Are "days before expiry" calendar days or trading days?** They're taken as calendar days, since
  the files don't say which future days will trade. A deadline on a weekend or a holiday rolls on
  the trading day before it.
- **What if the last contract's file runs past its deadline?** There's nothing to roll to, so the
  series keeps that contract to its last row, and the calendar says so.
- **Is "another rule" only another number of days?** The title says "or", so the volume half can
  also be turned off. The deadline can't.
- **Should one unusable month stop its whole root?** It does, if its file has no rows or shares no
  day with its neighbor's in time. The alternative is to roll past it, with a note.
- **Should `compare` alone pass over a latest roll that failed or was canceled?** It fails, so that
  it never answers for rules that weren't meant. After an abandoned `roll crd 5`, it says that crd
  has no files. The alternative is to compare the last two that worked. `compare N M` does that now.
- **Should a contract's file be allowed to be a link to another folder?** It's refused, since the
  program may read only the folder that it's given. That folder can itself be a link.

## Rules that must always hold
1. My series never rolls to a contract that expires earlier than the one it holds.
2. No roll comes later than my number of days before the held contract's expiry, and none that's due
   is left out.
3. A roll comes on the first day that the next contract's volume overtakes, or else on the last day
   that the deadline allows.
4. Each day of my series comes from exactly one contract.
5. The adjustment at a roll is the gap between the two closes on that day, so day-to-day changes
   within a contract match my files exactly.
6. My contract files are never changed.
7. The calendar that I'm shown is that of the series that's written, for the root and rule I chose.
8. A root is refused only for a reason that's given here or in README.md.

## Other rules
- A roll needs a day on which both contracts have a row. If there's none by the deadline, no series
  is written.
- Each roll is to the contract that expires next. Several can fall on one day.
- A deadline counts once any file of the root has reached it. Until then the contract is still held.
- The series starts with the first contract that has a row on or before its deadline. Earlier days
  in other files aren't used, and aren't counted as left out.
- A day on which the held contract has no row is left out, and never filled from another contract.
- A root is refused if one of its files has no rows, a date twice, two expiries, a row after its
  expiry or a negative volume, or if two of its files expire on the same day.
- A root is also refused if one of its files can't be read, is a link out of the folder, isn't UTF-8,
  has two columns of one name, or has a row that's short, long or has an empty cell that's needed.
  Blank lines are skipped. A volume has to be whole, and no number can have commas or an exponent.
- A price with more than eight decimal places is refused, and never rounded.
- No series is written if an adjusted price would be beyond 10 billion either way.
- A CSV file whose name gives no root is ignored, with a warning at the start.
- A name with no `_` has to end in a month's letter and a year: 6, 26, or 1900 to 2099. So
  `au2604.csv` gives no root. `au2012.csv` and `ZN26.csv` do read that way, as the roots a and Z,
  and need a `_` to mean anything else.
- Roots that differ only in case are different roots.
- Series can't be written to the folder of contracts itself.
- Each root and rule has its own series file. A roll replaces it, and one that fails leaves it alone.
- `rerun` and `compare` read the files as they are now, and `compare` writes no series.
- `compare` alone passes over an earlier rule that gives no calendar. If the latest roll gives none,
  it fails and says why.
- The history has a roll in full, however it was reached, and has commands that failed. It leaves out
  `help`, `history`, `quit` and a repeat of the last command. If it can't be saved, there's a warning.
- All folders share one history. Sessions that are open together each number their own commands, so
  a later session may give those other numbers.
- A search ignores case and shows at most nine roots. `roll` and `rerun` search too, if the root
  isn't exact. In piped commands, the next line is then the answer.
- If the pager fails, the text is printed.
- Spaces around the root in a file's name don't count. A name with a line break gives no root, and
  other control characters are shown as �.
