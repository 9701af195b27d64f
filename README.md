# surveyflow

Draws a survey's participant flow figure from its households' visit histories. It discovers the stages and groups, keeps matching rounds level, puts departures in side boxes, and sends households that miss a round along a bypass. The result is one page of SVG, with a count on every route, or a table of the households behind those counts.

![The flow of 160 invented households through a study with two groups](example/figure.svg)

## Running it

    stet build
    tmp/main example/histories.csv --reasons example/reasons.txt \
      --title "Healthy Homes Survey: flow of households" \
      --out example/figure.svg --impossible example/impossible.csv

Without `--out` the figure is printed, and without `--impossible` the impossible histories go to standard error. The page is upright A4, unless you add `--paper letter` or `--landscape`.

It exits with 0 once it has made the figure or the table, even if some histories were set aside. It exits with 1 for a mistake in a file, a doubtful guess, a missed round with no box or a figure that would shrink to nothing, 2 for a wrong option, an unknown round in `--omit`, a file that it can't read or one that it mustn't overwrite, and 3 if it can't save the figure or the table, or can't save or report the impossible histories.

## What you supply

**The histories** are a CSV file with a row for each event, in any order. A `reason` column is optional, and only `missed` rows use it. Other columns are ignored.

    household,date,event,detail
    H1,2025-01-06,screened,
    H1,2025-01-13,assigned,Usual care
    H1,2025-01-20,interviewed,Baseline
    H1,2025-04-02,left,Withdrew consent
    H1,2025-04-02,left,Too unwell to take part
    H2,2025-01-07,left,No contact after six calls

| Event | Detail |
|-|-|
| `approached` | None. Every household in the file was approached, so only one with no other row needs this. |
| `screened` | The screening's name, if there are several. A household that fails it also has a `left` row. |
| `assigned` | The group. |
| `interviewed` | The round, named the same in every group. |
| `missed` | The round. The `reason` column says why, or is blank. Give each reason its own row. |
| `left` | A reason. Give each reason its own row. |

A bare number is headed "Round 2" or "Screening 2", and an unnamed screening "Screening". Names that get the same heading are one stage, here and in `--stages`, so "2" and "Round 2" are one round. Case counts, so "round 2" is another.

A title, group, stage or reason whose first letter is of a right-to-left script, such as Hebrew or Arabic, is drawn right to left on all its lines.

**Stray quotes** can join several rows into one cell, and the file is still valid CSV. So each cell that has a line break, in any column, is split at its line breaks and at the file's separator. If one piece is a date and another is an event's name, as those columns would read them, the command gives the line on which the cell starts, writes nothing and exits with 1. This rule has limits:
- It also stops for a real note with such pieces, like one that has `2025-04-10` on one line and `left` on the next. Reword the note, or put it on one line.
- It doesn't notice swallowed rows if the cell has no valid date, or no known event. Those rows are then neither counted nor listed.
- It doesn't look at a cell with no line break, or at the `--reasons` and `--stages` files.

**The ranking** (`--reasons`) has one reason on each line, highest first, for both leaving and missing a round. If it leaves out any reason that a household gave, the command stops and lists those.

**The order of the stages** comes from the dates, and where households disagree, the majority decides. To state it yourself, give `--stages` a file like this one, for a study whose baseline comes before its assignment:

    screened
    interviewed,Baseline
    assigned
    interviewed,6 months

All groups share one order. So a crossover trial names its rounds by period, such as "Period 1" and "Period 2", and not by treatment.

**A record that stops with no reason** is counted in its last box. That says "Finished here" at the study's last stage, and "No later record" anywhere else, or "Did not return" if the household has a `missed` row beyond that box. The last stage is the last in `--stages`, or else the last that a counted household reached.

## Missed rounds

    household,date,event,detail,reason
    H3,2025-01-10,interviewed,1,
    H3,2025-04-10,missed,2,Away
    H3,2025-04-17,missed,2,Too unwell
    H3,2025-07-10,interviewed,3,

A household missed a screening or a round if it wasn't there, but has a visit or a `missed` row at that stage or a later one. It can only miss a box that's shared or in its own group, and it counts once there, under its highest-ranked reason for that round.

If any counted household has a `missed` row, each round that anyone missed has a frame in its box. That gives the number who "Missed this round", then each reason's number by rank, and then "No reason recorded" for the rest. These households don't pass through the box, so they're no part of its balance.

On a `missed` row, the reason "No reason recorded" is the same as a blank one: it needs no ranking, it ranks below all others, and the table says `missed`. On a `left` row it's an ordinary reason.

A `missed` row has no say in the order of the stages. If it shows that the guessed order is wrong, its household is set aside, so give `--stages`.

**A round needs a box to be missed.** It only has one if a counted household was interviewed at it, and after the assignment each group needs its own. If a household that would be counted has a `missed` row for a round with no box, the command names the round, writes nothing and exits with 1. So a round that a whole group missed has to be omitted.

## Leaving rounds out

`--omit ROUND` leaves a round out of the figure or the table, and can be given several times. Names match as in the histories, so `--omit 2` and `--omit "Round 2"` are the same.

- An omitted round has no box and no column. Routes join the remaining boxes, and passing only omitted rounds isn't a bypass.
- Last boxes, endings and who missed a round go by the remaining stages alone. So a household whose last interview was at an omitted round ends, or leaves, at its last remaining box, and the last remaining stage is the study's last.
- A `missed` row for an omitted round needs no box, and isn't enough to give the figure its frames.
- The figure's footnote ends like this: "Rounds not shown, and ignored for endings: Round 2, Round 3."

The input files stay the same, so `--stages` still lists the round, and its reasons still have to be ranked. Histories are judged with all their rows, so the same households are set aside.

If no `interviewed` or `missed` row has the name, and `--stages` doesn't list it as a round, the command gives the name, writes nothing and exits with 2. So a screening or the assignment can't be omitted.

## The table

`--table` prints or saves a CSV table in place of the figure, with a row for each household in the file's order. Counting its rows gives the figure's numbers. The list of impossible histories and the stops are the same, but no study is too large for it.

    household,group,last stage,ending,reason,Round 1,Round 2,Round 3
    H3,,Round 3,finished here,,yes,missed: Too unwell,yes
    H4,,Round 1,left,Died,yes,missed,missed: Away
    H5,,,set aside,,,,

- `last stage` is "Approach", "Assignment", or the heading of its last screening or round.
- `ending` is `left`, `finished here`, `no later record`, `did not return` or `set aside`.
- `reason` is the one that it's counted under for leaving.
- Each screening and round that has a box has a column, with `yes`, `missed`, `missed: ` and the reason, or nothing.

As in the list, a `'` goes before anything that a spreadsheet might run as a formula, even inside a cell, and before a cell that starts with `'`.

## Impossible histories

A household is set aside whole, and listed with its fault and line number, if it:
- has a row with a bad date, an unknown event or a missing detail
- was at the same stage twice, which includes being assigned twice
- has a `missed` row for a round at which it was interviewed
- has a visit after it left, or before it was approached
- missed a round both before and after another stage, which no order allows
- was assigned or interviewed before any screening, in a study that screens (unless `--stages` puts that stage before the screenings)
- got past the assignment without a group
- went through the stages in the wrong order

In the last five of those, a `missed` row counts as an interview on its date. A household is listed for the first of these faults that it has, so one that's both without a group and in the wrong order is listed as never assigned.

The first five are impossible in every order. Such a history has no say in the order or in any guess, so it never changes what the figure or the table says of other households.

The figure counts these in a box of their own, so its top box still has every household.

## Doubtful guesses

Without `--stages`, one history with a screening or an assignment is enough to give the study one, and a round goes after the assignment unless the dates put it before. The command stops, and writes nothing, if:
- more households would be set aside as not having been screened than are counted with a screening
- more would be set aside as never assigned than are counted with a group
- a household would be set aside as never assigned, though no history has any of the rounds to blame on a later day than its assignment. An exit interview for those that fail the screening is such a round. Histories that are impossible in any order don't count. A `missed` row can be to blame, but doesn't date a round.

Correct the rows, or give `--stages`, which turns these stops off.

## What's proved, and what's tested

**Proved, from the histories as they were read and a given order of the stages:**
- The households counted and those set aside add up to all the histories. Those set aside are exactly the ones with a fault from the list above, even at an omitted round. But a round that has only `missed` rows isn't in the order unless `--stages` lists it, so until then those rows can't be in the wrong order, and need no group. They still can't be both before and after another stage.
- No order of its stages suits a history that missed a round both before and after another stage.
- Only rounds can be omitted, and the other stages all remain, in the same order.

**Proved, of the counts from those histories.** From here on, visits and `missed` rows at omitted rounds don't count, and the last stage is the last that remains.
- Each box counts just the households that were at that stage, once each, in their own group from their assignment on.
- Each route counts just the households that went from the one box to the other with no visit in between. So a household that missed a round isn't counted in it.
- A household leaves or finishes once, at the last box that it reached. If it gave several reasons, it's counted under the highest-ranked. It "Did not return" just if it never left and has a `missed` row beyond that box.
- If a counted household has a `missed` row, each box counts just the households that missed it, once each, under their highest-ranked reason for that round. Otherwise none is counted as missing anything.
- No household is both at a round and counted as missing it, and each `missed` row of a counted household makes it miss that round.
- The check for missed rounds fails just if a counted household has a `missed` row for a round with no box, and nothing is written until it has passed.
- A household's row in the table has its name, and says "set aside" just if it's impossible. Its cell for a screening or a round says `yes` just if it's counted in that box, and is empty just if it neither attended nor missed it. No omitted round is chosen as a column.

**Proved, of the boxes and routes that go to be laid out:**
- Each box that a household reached is there once. The numbers in it, on its routes and beside its reasons for leaving are those counts.
- The top box has every household, and "Set aside" has as many as there are impossible histories.
- At every box, the number arriving equals those continuing, leaving or finishing there, and a side box's lines add up to the number on its arrow.
- An omitted round has no box.
- A stage has the same row in every group.
- No two rounds, and no two screenings, have the same heading.
- Only a box at the study's last stage says that households "Finished here", and any other says "No later record". "Did not return" has just the number that didn't.
- If any are counted as missing a round, its box says how many. No other kind of box does. Each reason has its own number, and those add up to that total.
- No frame gives the same reason twice.

**Also proved:**
- As laid out and measured, every box, route, route's count and caption is on the sheet, at a scale above zero. A figure isn't refused if a layout that was tried fits at any scale.
- With a listed order, an assignment or a round needs a screening just if one is listed before it.
- The figure or the table is only written after the list of impossible histories has been saved or reported, with no error.

**Checked on every run without `--stages`:** no more households are set aside for lack of a screening, or of a group, than are counted with one. It's proved that the check refuses any larger number, and that nothing is written until it has passed. Which fault a household is listed for is only tested, except that the lack of a group is proved to come before the wrong order.

The proofs cover the runs that finish. They don't rule out a crash, and indexes and sums that aren't proved safe are checked as it runs.

**Only tested:**
- Reading the files and the options, passing them on, the stop for stray quotes, and never saving over an input. An input that comes through a pipe can't be recognized, so `cat in | surveyflow - -o in` replaces the histories. So does `surveyflow - -o in <> in` on a system without `/dev/stdin`.
- Which heading a name gets, which round an `--omit` names, and the stop for an unknown one.
- Discovering the order of the stages, and which histories have a say in it. The order is compared with a search of every order. So is which histories are impossible in every order, and those are tested to change no more of the figure and the table than a history with a bad date does.
- The stop for rounds that no dates put after the assignment, and the wording of every stop.
- What the list of impossible histories says: its entries, their lines and their wording.
- That the table has every household once, that every screening and round with a box has a column, the columns' headings, and each row's group, last stage, other endings and reasons.
- The boxes' other headings and words, the order of their reasons, the footnote and its list of omitted rounds, the boxes' order down the page, which column a box is in, and which routes are dashed.
- The layout and the SVG: that they keep the proved numbers, that rounds are level, that words stay inside their boxes, which way they run, that text too small to read comes with a warning, and that nothing hides a label or a count.

One test invents studies, with several screenings or none, staggered and same-day visits, stages in both their spellings, missed rounds with and without reasons, nine kinds of impossible history, and an order that's discovered or given by `--stages`. It runs the command, reads the figure back from the SVG text, and compares that, the table and the list with what became of each household. Another does the same with some rounds omitted. Two others use such studies to check when a guess stops the command, and that a sound history with no `missed` rows is never set aside.

The tests measure text with the program's own widths, which one of them compares with those of the Latin, Greek and Cyrillic characters in Liberation Sans. The estimates for other scripts aren't checked.
