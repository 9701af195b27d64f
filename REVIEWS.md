# Reviews

## 2027-01-08, at 1ce5d19

Two small bugs, each on rare input. None was found in `--omit`.

### What I tried
- 3,000 random studies against a model written from README.md, with and without `--omit` and `--stages`. The table, the footnote's list and every box, route and frame read back from the SVG agreed, and no route ran through a box.
- 8,000 small, messy files. None crashed, shuffling the rows never changed the figure, and `--omit` never changed who was set aside.
- Odd CSV, dates and names, control characters, and several scripts as a browser draws them. Omitting every round, and odd names for `--omit`.
- Links, pipes, a full disk, closed streams, and a file given twice or cut short.
- A million rows over 104 rounds take 7 s, and 2,000 households over 365 rounds take 14 s at most.

### Bug 1: a history that's impossible in every order can reorder the stages
Run with `--table`:

    household,date,event,detail
    A,2025-01-10,interviewed,1
    A,2025-04-10,interviewed,2
    A,2025-04-10,interviewed,3
    B,2025-01-10,interviewed,1
    B,2025-04-10,interviewed,2
    X,2025-01-10,missed,1
    X,2025-04-09,interviewed,3
    X,2025-04-10,interviewed,2
    X,2025-05-01,missed,1

**Right answer:** X missed Round 1 both before and after its other rounds, and `--stages` sets it aside in all six orders. NOTES.md says "A history that's impossible whatever the order has no say in the order." So the columns are Rounds 1, 2 and 3, and B has `no later record`. That's what comes out without X, or if X's last row is `interviewed`.

**What it did:** it set X aside, but took X's order, Rounds 1, 3 and 2, and exited with 0. B, a sound household, has `missed` for Round 3 and `finished here`. If A's Round 3 is a day later, it stops and says that the histories disagree. Such a history can also move a same-day baseline above the assignment, which merges the groups' baseline boxes.

### Bug 2: an unseen direction character splits one household in two
`<202D>` and `<202C>` stand for those Unicode characters, which can come with a pasted number.

    household,date,event,detail
    17,2025-01-10,interviewed,1
    <202D>17<202C>,2025-04-10,interviewed,2

**Right answer:** one household, at both rounds. The two names look the same, and NOTES.md says that direction marks never count. That's what comes out with `<202A>` in place of `<202D>`. Unicode calls U+202D an override and not a mark, but it changes nothing that a reader sees here.

**What it did:** "Approached 2", with one "No later record" at Round 1 and one on a bypass to Round 2. It gave no warning, and exited with 0.

### For the owner to decide
I saw each of these. They follow the documented rules, or fall in a gap that's named, but could hurt. The likeliest come first.
1. **"Did not return" can count a household that returned.** It missed Round 2, was interviewed at Round 3, and `--omit 3` is given. The ticket asks for this, and only the footnote's "ignored for endings" warns a reader.
2. **A group with a shorter schedule never finishes.** If only one group has a last "Feedback" round, all who complete the other read "No later record". Omitting that round avoids it.
3. **Omitting an exit interview doesn't save its households.** Say one household has it on failing the screening, and another after its assignment. One of the two is set aside wherever `--stages` puts it, even with `--omit Exit`.
4. **One date can decide the order.** If baselines are on the day of the assignment, one that's typed a day early puts the baseline above the groups for everyone. And if no household has both Rounds 1 and 2, a late recruit can put Round 2 first. Neither gives a warning.
5. **Reasons can be ignored with no warning.** A column headed `reasons` gives every missed round no reason. A `left` row's `reason` cell is ignored, even if it outranks the detail.
6. **Two stray quotes in an ignored column lose the rows between them.** With a note `"call back` on A's row and `step is 8"` on C's, two rows later, B and C are neither counted nor listed. Two ditto marks do the same. It's valid CSV, with one long cell.
7. **A file that's cut inside its last cell can still be read.** A last row for Round 12 that loses its "2" counts at Round 1.
8. **An omitted round that has only `missed` rows has no place in the order,** unless `--stages` lists it. A household with such a row and no group is then counted, though with the round listed it's set aside as never assigned.
9. **`cat in | surveyflow - -o in` replaces the histories.** The command can't tell where a pipe comes from.

## 2027-01-08, at dadd495

A second look at the same code. Three more small bugs, none of which changes a count. Bugs 1 and 2 above are still open.

### What I tried
- 1,134 random figures, with up to 5 groups, 7 shared stages and 15,000 households, on A4, letter and landscape pages. No bypass shared a stretch with another route, no line crossed another route's count, and no counts, arrowheads or boxes overlapped.
- 6,000 files from Python's CSV writer, with all four separators, shuffled columns, and separators, quotes and line breaks inside cells. Each gave the expected table, apart from added `'` marks (gap 16).
- Byte-order marks, old line endings, extreme dates, characters that XML forbids, right-to-left labels in a browser, and names that match the program's own words.
- Odd options, a private output file, outputs through a dangling link or a descriptor, two inputs on standard input, and the table piped back in.
- Other large shapes: 400 groups, 1,095 daily rounds, 100,000 unranked reasons, and sparse attendance. Only the last took over 20 s.

### Bug 3: a right-to-left label with a Latin word in it reads backward
Rank the reason, and open the figure in Chromium. The reason is Hebrew for "severe COVID illness".

    household,date,event,detail
    B,2025-01-01,left,מחלת COVID קשה

**Right answer:** the reason's first word is on the right and its last on the left, as a Hebrew reader expects, and as Chromium draws the same text in a right-to-left paragraph.

**What it did:** the side box has the first word on the left and the last on the right, so its three words are read in reverse. There's no warning. The team can't mend it in their files: the SVG is the same with U+200F before the reason, or U+202B and U+202C or U+2067 and U+2069 around it.

### Bug 4: a figure with many different bypasses takes minutes
This is a diary study of 80,000 rows, in which each household answers on 4 of 365 days. Python writes it:

    import random, datetime as t
    random.seed(1)
    print("household,date,event,detail")
    for h in range(20000):
        for r in random.sample(range(1, 366), 4):
            print(h, t.date(2025, 1, 1) + t.timedelta(r), "interviewed", r, sep=",")

**Right answer:** the figure and its warning in seconds. `--table` takes 0.5 s on this file, and a figure of 537,000 rows over 104 rounds takes 5 s.

**What it did:** it was silent for 89 s, or 119 s beside other runs, and then drew 35,711 bypasses and warned that the text is 0.0 points. Half as many households took 38 s, and a quarter 11 s. A team that puts each interview's date in `detail` meets it too: 15,000 such rows took 41 s. Nobody could read these figures, so only the wait is lost.

### Bug 5: the stop for a round with no box doesn't name the first row

    household,date,event,detail
    A,2025-01-10,interviewed,1
    B,2025-01-10,interviewed,1
    B,2025-04-10,missed,2
    A,2025-04-11,missed,2

**Right answer:** "Round 2, missed by B (line 4)". NOTES.md says "The message has the first such row for each round and group."

**What it did:** "Round 2, missed by A (line 5)". The stop itself is right, and so this is harmless.

### For the owner to decide
I saw each of these. The numbers go on from the list above, and the likeliest come first.

10. **One misspelled round can take "Finished here" from everyone else.** If one household has `round 2` for the last round, `2`, and a later date than the median, that becomes the last stage. All who completed the study then read "No later record". Likewise `02` and `2` are two rounds, so `--omit 2` leaves "Round 02" in. Neither gives a warning.
11. **A death that's also recorded as a missed round sets the household aside.** It has `left,Died` in March, and `missed,2,Died` on the round's date in April. It's listed, but is in no count of deaths.
12. **`--stages` doesn't ask for a round that only unscreened households have.** With `screened` and `interviewed,1` listed, a household whose only row is `interviewed,Doorstep` is set aside as not screened. README.md allows that, but NOTES.md says that a screening is needed for "just the stages that are listed after the first one".
13. **A `--stages` file has to use commas,** though NOTES.md says that cells may be separated by semicolons, tabs or bars. `interviewed;1`, as a spreadsheet may save it, stops the command.
14. **A team's words can pass for the program's.** A reason "No reason recorded" and a blank one give a frame two lines with those words. A round named "Assignment" can't be told from the assignment in the table's `last stage`.
15. **The footnote is unclear if an omitted round has a comma.** Omitting "Spring, 2025" and "Autumn" gives "Spring, 2025, Autumn."
16. **The table can put a `'` inside a cell,** and not only in front, as README.md says. The reason `Moved,-ve` becomes `Moved,'-ve`. The household `'007` becomes `''007`. Such cells no longer match the histories.
