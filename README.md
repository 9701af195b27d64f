# surveyflow

Draws a survey's participant flow figure from its households' visit histories. It discovers the stages and groups, keeps matching rounds level, puts departures in side boxes, and sends households that miss a round along a bypass. The result is one page of SVG, with a count on every route.

![The flow of 160 invented households through a study with two groups](example/figure.svg)

## Running it

    stet build
    tmp/main example/histories.csv --reasons example/reasons.txt \
      --title "Healthy Homes Survey: flow of households" \
      --out example/figure.svg --impossible example/impossible.csv

Without `--out` the figure is printed, and without `--impossible` the impossible histories go to standard error. The page is upright A4, unless you add `--paper letter` or `--landscape`.

It exits with 0 once it has made the figure, even if some histories were set aside. It exits with 1 for a mistake in a file, 2 for a wrong option or a file that it can't read, and 3 if it can't save.

## What you supply

**The histories** are a CSV file with a row for each event, in any order. Other columns are ignored.

    household,date,event,detail
    H1,2025-01-06,screened,
    H1,2025-01-13,assigned,Usual care
    H1,2025-01-20,interviewed,Baseline
    H1,2025-04-02,left,Withdrew consent
    H1,2025-04-02,left,Too unwell to take part
    H2,2025-01-07,left,No contact after six calls

| Event | Detail |
|-|-|
| `approached` | None. Every household in the file was approached, so only one with no other row needs this. |
| `screened` | The screening's name, if there are several. A household that fails it also has a `left` row. |
| `assigned` | The group. |
| `interviewed` | The round, spelled the same in every group. A missed round has no row. |
| `left` | A reason. Give each reason its own row. |

**The ranking** (`--reasons`) has one reason on each line, highest first. If it leaves out any reason that a household gave, the command stops and lists those.

**The order of the stages** comes from the dates, and where households disagree, the majority decides. To state it yourself, give `--stages` a file like this one, for a study whose baseline comes before its assignment:

    screened
    interviewed,Baseline
    assigned
    interviewed,6 months

## Impossible histories

A household is set aside whole, and listed with its fault and line number, if it:
- has a row with a bad date, an unknown event or a missing detail
- was at the same stage twice, which includes being assigned twice
- has a visit after it left, or before it was approached
- was assigned or interviewed before any screening, in a study that screens
- got past the assignment without a group
- went through the stages in the wrong order

The figure counts these in a box of their own, so its top box still has every household.

## What's proved, and what's tested

Proved, about the counts behind the figure:
- The households counted and those set aside add up to the histories that were read. Those set aside are exactly the ones with a fault from the list above, given the order of the stages.
- A counted household's journey has each stage that it visited, and no other but the approach.
- Each route's count is the number of times that those journeys take it.
- At every box, the households arriving equal those continuing, leaving or finishing there.
- A household that left is counted under one reason, the highest-ranked that it gave.

It's also proved that the figure is only written after the step that lists impossible histories has succeeded, and that the rectangle measured around the figure is placed within the page.

Only tested: reading the files, discovering the order, the sequence and group of a journey's boxes, passing each household's journey and reason on to the count, the wording of the list, and everything between the counts and the SVG. One test invents households, and reads their figure back from its shapes and printed numbers. It checks that these match and balance, that rounds are level, and that nothing overlaps.
