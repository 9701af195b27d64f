# surveyflow

Before it publishes, a survey team has to show what became of every household that it approached. surveyflow draws that participant flow figure from the households' visit histories. It discovers the stages and groups, keeps matching rounds level, puts departures in side boxes, and sends households that miss a round along a bypass. The result is one page of SVG with a count on every route, or a table of the households behind those counts. Histories that can't have happened are listed, and never repaired.

![The flow of 160 invented households through a study with two groups](example/figure.svg)

## Running it

Run this from the project's folder to build the program and draw the figure above:

    stet build
    tmp/main example/histories.csv --reasons example/reasons.txt \
      --title "Healthy Homes Survey: flow of households" \
      --out tmp/figure.svg --impossible tmp/impossible.csv

It saves the figure as tmp/figure.svg, which a browser can open, and says:

    surveyflow: 3 impossible histories set aside, and listed in tmp/impossible.csv

Without `--out` the figure is printed, and without `--impossible` the impossible histories go to standard error. The page is upright A4, unless you add `--paper letter` or `--landscape`.

| Exit code | Meaning |
|-|-|
| 0 | It made the figure or the table, even if some histories were set aside. |
| 1 | A file has a mistake, a guess is doubtful, a missed round has no box, or the figure would shrink to nothing. |
| 2 | An option is wrong, `--omit` names no round, or a file can't be read or mustn't be overwritten. |
| 3 | The figure, the table or the list of impossible histories couldn't be written. |

## What you supply

**The histories** are a CSV file with a row for each event, in any order. A `reason` column is optional, and only `missed` rows use it. Other columns are ignored. Cells may be separated by commas, semicolons, tabs or bars.

    household,date,event,detail
    H1,2025-01-06,screened,
    H1,2025-01-13,assigned,Usual care
    H1,2025-01-20,interviewed,Baseline
    H1,2025-04-02,left,Withdrew consent
    H1,2025-04-02,left,Too unwell to take part
    H2,2025-01-07,left,No contact after six calls

| Event | Detail |
|-|-|
| `approached` | None. Every household in the file was approached, so only one with no other row needs this. |
| `screened` | The screening's name, if there are several. A household that fails it also has a `left` row. |
| `assigned` | The group. |
| `interviewed` | The round, named the same in every group. |
| `missed` | The round. The `reason` column says why, or is blank. Give each reason its own row. |
| `left` | A reason. Give each reason its own row. |

A bare number is headed "Round 2" or "Screening 2", and an unnamed screening "Screening". Names that get the same heading are one stage, here and in `--stages`, so "2" and "Round 2" are one round. Case counts, so "round 2" is another.

**The ranking** (`--reasons`) has one reason on each line, highest first, for both leaving and missing a round. If it leaves out any reason that a household gave, the command stops and lists those.

**The order of the stages** comes from the dates, and where households disagree, the majority decides. To state it yourself, give `--stages` a file like this one, for a study whose baseline comes before its assignment:

    screened
    interviewed,Baseline
    assigned
    interviewed,6 months

That file has to use commas. It has to list every stage at which an otherwise possible history has a visit, so it needn't list a round that only unscreened households have.

All groups share one order, so a crossover trial names its rounds by period, such as "Period 1" and "Period 2", and not by treatment.

**A record that stops with no reason** is counted in its last box. That says "Finished here" at the study's last stage, and "No later record" anywhere else, or "Did not return" if the household has a `missed` row beyond that box. The last stage is the last in `--stages`, or else the last that a counted household reached.

## Missed rounds

    household,date,event,detail,reason
    H3,2025-01-10,interviewed,1,
    H3,2025-04-10,missed,2,Away
    H3,2025-04-17,missed,2,Too unwell
    H3,2025-07-10,interviewed,3,

A household missed a screening or a round if it wasn't there, but has a visit or a `missed` row at that stage or a later one. It can only miss a box that's shared or in its own group, and it counts once there, under its highest-ranked reason for that round.

If any counted household has a `missed` row, each round that anyone missed has a frame in its box. That gives the number who "Missed this round", then each reason's number by rank, and then "No reason recorded" for the rest. These households don't pass through the box, so they're no part of its balance.

On a `missed` row, the reason "No reason recorded" is the same as a blank one: it needs no ranking, it ranks below all others, and the table says `missed`. On a `left` row it's an ordinary reason.

A `missed` row has no say in the order of the stages. If it goes against a guessed order, its household is set aside and the command carries on, so give `--stages` if the guess is wrong.

**A round needs a box to be missed.** It only has one if a counted household was interviewed at it, and after the assignment each group needs its own. If a household that would be counted has a `missed` row for a round with no box, the command writes nothing and exits with 1. For each round and group it names the first such household in the file, which may not have the first such row. A round that a whole group missed has to be omitted.

## Leaving rounds out

`--omit ROUND` leaves a round out of the figure or the table, and can be given several times. Names match as in the histories, so `--omit 2` and `--omit "Round 2"` are the same.

- An omitted round has no box and no column. Routes join the remaining boxes, and passing only omitted rounds isn't a bypass.
- Last boxes, endings and who missed a round go by the remaining stages alone. So a household whose last interview was at an omitted round ends, or leaves, at its last remaining box, and the last remaining stage is the study's last.
- A `missed` row for an omitted round needs no box, and isn't enough to give the figure its frames.
- The figure's footnote ends like this: "Rounds not shown, and ignored for endings: Round 2, Round 3."

The input files stay the same, so `--stages` still lists the round, and its reasons still have to be ranked. Histories are judged with all their rows, so the same households are set aside.

If no `interviewed` or `missed` row has the name, and `--stages` doesn't list it as a round, the command gives the name, writes nothing and exits with 2. So a screening or the assignment can't be omitted.

## The table

`--table` prints or saves a CSV table in place of the figure, with a row for each household in the file's order. Counting its rows gives the figure's numbers. The list of impossible histories and the stops are the same, but no study is too large for it.

    household,group,last stage,ending,reason,Round 1,Round 2,Round 3
    H3,,Round 3,finished here,,yes,missed: Too unwell,yes
    H4,,Round 1,left,Died,yes,missed,missed: Away
    H5,,,set aside,,,,

- `last stage` is "Approach", "Assignment", or the heading of its last screening or round.
- `ending` is `left`, `finished here`, `no later record`, `did not return` or `set aside`.
- `reason` is the one that it's counted under for leaving.
- Each screening and round that has a box has a column, with `yes`, `missed`, `missed: ` and the reason, or nothing.

As in the list, a `'` goes before anything that a spreadsheet might run as a formula, even inside a cell, and before a cell that starts with `'`.

## Impossible histories

A household is set aside whole, and listed with its fault and line number, if it:
- has a row with a bad date, an unknown event or a missing detail
- was at the same stage twice, which includes being assigned twice
- has a `missed` row for a round at which it was interviewed
- has a visit after it left, or before it was approached
- missed a round both before and after another stage, which no order allows
- was assigned or interviewed before any screening, in a study that screens (unless `--stages` puts that stage before the screenings)
- got past the assignment without a group
- went through the stages in the wrong order

In the last five of those, a `missed` row counts as an interview on its date. A household is listed for the first of these faults that it has, so one that's both without a group and in the wrong order is listed as never assigned.

The first five are impossible in every order. Such a history has no say in the order or in any guess, so it never changes what the figure or the table says of other households.

The figure counts these in a box of their own, so its top box still has every household.

## Doubtful guesses

Without `--stages`, one history with a screening or an assignment is enough to give the study one, and a round goes after the assignment unless the dates put it before. The command stops, and writes nothing, if:
- more households would be set aside as not having been screened than are counted with a screening
- more would be set aside as never assigned than are counted with a group
- a household would be set aside as never assigned, though no history has any of the rounds to blame on a later day than its assignment. An exit interview for those that fail the screening is such a round. Histories that are impossible in any order don't count. A `missed` row can be to blame, but doesn't date a round.

Correct the rows, or give `--stages`, which turns these stops off.

## Limits to know about

- **A `missed` row dated after leaving sets the household aside.** If a death in March is also recorded as a missed round in April, the household is listed as impossible, and is in no count of deaths.
- **A misspelled last round can take "Finished here".** One `round 2` or `02` among the `2`s is a round of its own. If it comes last, all who completed the study read "No later record", with no warning.
- **A group with a shorter schedule never finishes.** The study has one last stage, so that group reads "No later record". Omitting the extra rounds avoids this.
- **One date can decide a guessed order.** If baselines are on the day of the assignment, one that's typed a day early puts the baseline above the groups for everyone. There's no warning, so check the order or give `--stages`.
- **A column headed `reasons` is ignored,** and every missed round then has no reason. A `left` row's `reason` cell is ignored too, since its reason goes in `detail`.
- **Omitting a round can mislead.** A household that came back only for an omitted round "Did not return", and one whose omitted round is out of order is still set aside.
- **Stray quotes can join several rows into one cell.** So the command splits each cell of the histories that has a line break, at its line breaks and the file's separator. If one piece is a valid date and another is an event, it gives the line on which the cell starts and exits with 1. A real note with such pieces has to be reworded or put on one line, and swallowed rows without them are lost unnoticed.
- **A file that's cut off inside its last cell is still read,** so Round 12 can become Round 1.
- **Your names can pass for the program's own words.** A round called "Assignment" looks like the assignment in the table, and an omitted round with a comma looks like two in the footnote.
- **Tens of thousands of different bypasses can take minutes to draw.** The table is still quick.
- **An input that comes through a pipe can be overwritten.** The command otherwise refuses to save over an input, but `cat in | tmp/main - -o in` replaces the histories.

## What's proved, and what's only tested

The proofs start from the histories as they were read and a given order of the stages. They cover the runs that finish, and don't rule out a crash. These things are **proved**:

- Every household is either counted or set aside, once, and just the impossible histories are set aside.
- Each box and each route counts just the households whose histories lead there. At every box, those arriving equal those continuing, leaving or ending there.
- A counted household ends once, at its last box, with the ending described above. If it left, it's counted under its highest-ranked reason.
- A frame counts just the households that missed its round, once each, under their highest-ranked reason. It counts nobody who was there, and gives no reason twice.
- An omitted round has no box and no column, and the other stages keep their order.
- A row of the table says `set aside` just if the history is impossible, and `yes` just where the household is counted.
- As the program measures them, all the boxes, routes, routes' counts and captions are on the page.
- No figure or table is written if a counted household has a `missed` row for a remaining round with no box, or before the impossible histories have been listed.

One rule is **checked on every run** without `--stages`: a guess sets aside no more households for lack of a screening or a group than it counts with one.

The rest is **only tested**:

- Reading the files and the options, matching names, noticing stray quotes, and never saving over an input.
- Discovering the order, which histories have a say in it, and the stop for rounds that no dates put after the assignment.
- Which fault a household is listed for, and the wording of the list, the messages and the footnote.
- That the table has every household and every column, and what its other cells say.
- The layout and the SVG: that they keep the proved numbers, that rounds are level, which routes are dashed, and that nothing hides a label or a count.

The broadest tests invent studies, run the command, read the figure back from the SVG, and compare that, the table and the list with what became of each household. The widths of Latin, Greek and Cyrillic letters are tested against Liberation Sans. Those of other scripts are estimates that nothing checks.

## Working on it

A change has to pass `stet prove --thorough` and `stet test --thorough --scripts`. NOTES.md has the rules that must always hold, and the finer ones that this page leaves out.

src/main.stet is the command, and takes the data through these modules:

| Step | Modules in src/ |
|-|-|
| Read the histories | `history_file`, with `cleaning` and `stray_quotes`, into the types in `history` and `stages` |
| Work out the study's design | `designs`, with `ordering` and `reasons` |
| Count or set aside each household | `study`, with `faults`, `journeys`, `flow`, `attendance` and `absences` |
| Stop if the result can't be trusted | `doubts` and `boxless` |
| Write the table | `household_table` |
| Or decide what the figure says | `diagram` and `cards` |
| Lay it out and write it | `page`, with `layout`, `bypasses`, `drawing`, `typeset` and `direction`, and then `svg` |

A module's tests are beside it. src/command_tests/ tests the whole command by subject, src/test_helpers/ has the samples and models, and the scripts in test/ run the built program.
