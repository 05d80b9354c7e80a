# Reviews

## 2027-01-07, after `next-day`
No wrong calendar or series came from sound files. Two bugs turned up, and both need a rare setup.

Tried, all on the built program:
- 6,000 rolls on random markets, with every word of a rule, against a separate model. The calendars,
  the series, the notes of a waiting roll and which rolls were refused all agreed.
- Odd numbers, dates, quotes, line ends, roots, rules and `--out` folders. Links, files cut short, a
  write that fails partway, six sessions at once, and the program's output piped back in.
- At a terminal: typing ahead, pasting, Ctrl-C, Ctrl-D, Ctrl-R, SIGTERM, and slow or failing pagers.
- 492 contracts of nine years each, among 50,000 other files, with 200,000 commands in the history.
  Three rolls, a comparison and the history took 2.4 seconds in all.

### Bugs
1. **A roll overwrites a contract whose file is a link to where the series goes.** It takes a contract
   that's stored under a series' name, so it's unlikely, but the data is lost.

       cp -r sample d; mkdir d/s
       mv d/crude_H26.csv d/s/crude-5d.csv; ln -s s/crude-5d.csv d/crude_H26.csv
       echo roll crude 5 | tmp/main d --out d/s

   It should refuse, since contract files are never changed (NOTES.md, rule 6). It printed
   `Wrote 4 days to d/s/crude-5d.csv` and exited with 0. `d/crude_H26.csv` then held the series.
2. **A history that's cut short gains a command that nobody typed, and the later numbers shift.** Let
   the history's file hold `roll crude 5`, a newline, and `roll crude 1` with no newline, as a crash
   while saving `roll crude 10` could leave it. On `sample`, type `roll crude 8` and `history`, which
   lists `2  roll crude 8`. Quit, start again, and type `rerun 2`. It should roll with 8 days, since
   NOTES.md lets numbers change only for sessions that are open together. It rolled with 1 day and
   wrote `crude-1d.csv`, and `roll crude 8` had become command 3.

### For the owner to decide
Each of these was seen, and none breaks a written rule. The ones likeliest to hurt are first.
1. **Should a row of zeros count as a price?** Some vendors write one for a day with no trades. In
   `sample`, set crude_J26's prices and volume on 2026-02-13 to 0. `roll crude 5` rolls that day with a
   gap of -71, and the series' close jumps from 0 to 71. There's no note.
2. **Should a file that's out of date get a note?** If crude_H26 (expiry 2026-02-20) stops on 01-12 and
   the others run to 02-27, `roll crude 5` gives a `deadline` roll on 01-12, with 39 days left and no
   note. Likewise one mistyped date, 04-16 for 02-16 in crude_K26, makes crude_J26's deadline count, so
   it's rolled on 02-27 with 21 days left.
3. **Should a Friday's calendar warn of a deadline that weekend?** Drop the 2026-02-17 rows from
   `sample`. `roll crude 5 next-day` says that crude_H26 "rolls on the next day that both files have",
   and `5 expiry-only` says only "There are no rolls". With those rows back, both roll on Friday 02-13,
   so someone who trades by the calendar has missed the roll. And `compare` of the two on that Friday
   says "Neither has any rolls", with no word of the one that's waiting.
4. **Is it right that `next-day` can roll on the crossover's own day?** On `sample` it does, with the
   reason `deadline`. This is NOTES.md's open question. That roll doesn't depend on the day's volume.
5. **Should a month whose name reads as another root get a warning?** With `Crude_J26.csv` or
   `crude_J26_v2.csv` between crude_H26 and crude_K26, crude rolls from H to K and says nothing.
6. **Should a file with no final newline get a warning?** If close is its last column, and a download
   stops in the middle of `71.00`, the series has a close of 7, though that day's low is 70.
7. **Should two folders of contracts share `./continuous`?** A roll from a second folder replaces the
   first's series for that root and rule, without a word. README.md names a like gap, for the roots CL
   and cl on a disk that ignores case. That one wasn't tried, for lack of such a disk.

## 2027-01-07, a second look at the same code
No wrong calendar, series or comparison came from sound files that were named as README.md says. Two
small bugs turned up, and neither loses data. All that the first review lists is still open.

Tried, all on the built program:
- 1,372 comparisons on random markets, with every word of a rule and dates from year 1 to 9999. Each
  table agreed with its two rolls' own calendars, and `compare` alone chose the right earlier rule.
- 2,000 sessions of jumbled commands, most on a damaged file. None crashed.
- Replacing, moving and relinking the folders during a session, and removing the history's.
- Searching, rolling and rerunning 50 roots with symbols or in other scripts, and names that aren't
  UTF-8. Copies, backups, folders, pipes and series among the contracts.
- A history that's a link or has stray bytes, and one of 20,000 rolls given as the program's own input.
- The real `less` on a calendar of 503 rolls, with Ctrl-C, Ctrl-Z and a closed terminal. Resizing the
  window at the prompt. A sweep of 200 rules on those 42 years, each with a `compare`, took 53 seconds.

### Bugs
1. **A canceled `rerun` doesn't count as a roll.** On `sample`, with an empty history, type these. Press
   Ctrl-C at each "Which root?". An answer that isn't in the list does the same.

       roll crd 7
       roll crude 5
       roll crude 8
       rerun 1 6
       compare

   `compare` should fail, as it does straight after the canceled `roll crd 7`. NOTES.md says that it
   fails if the latest roll gives no calendar, "even one that was canceled", and that the history has
   a roll in full, however it was reached. It compared 5 days with 8, though its heading did say so.
   The history had `rerun 1 6` for `roll crd 6`, and a `rerun` of that line said that it "isn't a roll".
2. **A series goes in the folder of contracts if the folder for series becomes a link to it during a
   session.** That's unlikely. With no `continuous` yet:

       cp -r sample d
       (sleep 1; ln -s d continuous; echo roll crude 5) | tmp/main d

   It should refuse, since NOTES.md says that series can't be written there. It wrote `d/crude-5d.csv`
   and exited with 0. With a root crude_brent, the stray `crude_brent-5d.csv` was then read as one of
   crude's contracts, and `roll crude 5` was refused.

### For the owner to decide
Each of these was seen, and none breaks a written rule. The ones likeliest to hurt are first.
1. **Should any ending after the last `_` make a contract of that root?** It can join two markets in
   one series. Name `sample`'s files `CME_CLH2026.csv` and `CME_CLJ2026.csv`, with the exchange in
   front, and add a busier `CME_NGH2026.csv` that closes at 3.10 and expires on 2026-02-25. The only
   root is CME, and `roll CME 5` rolls from crude into natural gas with a gap of -67.4 and no note.
   Likewise `crude_brentK26.csv` joins crude. The calendar does show the names.
2. **Should a piped `roll` search when its root is missing?** Take a script of `roll crude 5`, a blank
   line and `roll gold 5`, on a folder that has crude_brent and gold but no crude. The blank line picks
   crude_brent, so no series for crude is written, yet the exit code is 0. Without the blank line it's
   1, but `roll gold 5` is taken as the answer and never runs.
3. **Should a script's `rerun 1` mean its own first command?** It means the first in the history that all
   sessions share. If that's `roll gold 5`, a script of `roll crude 5` and `rerun 1 8` writes
   `gold-8d.csv` and exits with 0.
4. **Should days before the first contract's rows get a note?** Drop the first two rows of `sample`'s
   crude_H26. The series starts on 02-13 with no note, though crude_J26 has 02-11 and 02-12. So one
   short file at the front can hide all the earlier days that the other files have.
5. **Should a contract in a subfolder get a warning?** With crude_H26 moved to a subfolder `2025`,
   `roll crude 5` says "There are no rolls", and writes a series of crude_J26 alone.
