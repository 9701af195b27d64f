# Notes

## Rules that always hold
1. Every household is either in the figure or on the list of impossible histories, once.
2. At every box, the households arriving equal those continuing, leaving or finishing there.
3. A household with several reasons for leaving is counted once, under the team's highest-ranked reason.
4. An impossible history is listed and never repaired. A possible one is drawn as it was recorded, less any omitted rounds.
5. A history that's impossible in every order never changes what the figure or the table says of other households.
6. A household that misses a round and returns takes a bypass, and isn't counted in that round. Passing only omitted rounds isn't a bypass.
7. No household is both interviewed at a round and counted as missing it. A frame gives no reason twice, and its reasons add up to its total.
8. The same round is at the same height in every group.
9. The figure fits the page, every route has its count, and nothing hides a label or a count.
10. Without `--stages`, no figure sets aside more households for lack of a screening, or of a group, than it counts with one.
11. No two rounds, and no two screenings, have the same heading.
12. Only a box at the study's last remaining stage says "Finished here".
13. The table has every household once, and counting its rows gives every number in the figure.
14. An omitted round has no box and no column, and the footnote names it.

## Other rules

### Files and names
- A row with no household, a second row of column names, broken CSV or a file with no households stops the command. Two `reason` columns only stop it if a `missed` row needs one.
- Households, groups, rounds and reasons are matched with their case, and events and column names without it.
- In every file, `--omit` and `--title`, these never count: spaces around a cell, the kind or number of spaces between words, zero-width spaces, soft hyphens, direction and control characters, U+FFFE and U+FFFF, and how an accent is stored. Tabs and line breaks count as spaces, and the joiners U+200C and U+200D count as themselves. A no-break space outside a cell's quotes is broken CSV.
- A reason has to be ranked even if its household is set aside.
- A message spells a stage as the histories do. On standard error, control characters from the options are escaped.
- An output is never saved over an input or the other output, even one that's a redirected stream. On a system without `/dev/stdin`, standard input's file is only known if it's unread and open just for reading. What's printed goes wherever the shell sends it, even into an input.

### The order of the stages
- Events on the same day can have happened in any order, so they never make a history impossible, and say nothing about the order of the stages. The order of the rows never changes the figure.
- Where the dates don't order two stages, screening comes before assignment, that comes before interviews, and stages of one kind go by their median date. So a baseline that's always on the day of the assignment goes after it. Numbers in names don't order rounds, so "10" can come above "9".
- If equally many households have two stages each way round, that same order of kinds decides. If they're of one kind, or the majorities form a circle, the command stops and asks for `--stages`.
- `--stages` can't list one stage in both its spellings.
- If `--stages` lists a screening, a household needs one for every round or assignment that isn't listed before the first. Without `--stages`, a study that screens does so before all else, whatever the dates say. One of several screenings can be missed, like a round.
- A stop for a doubtful guess gives every doubt that applies, and comes in place of any stop for a round with no box. It names the line of the first screening or assignment among the histories that led to the guess.
- The stages to blame for a missing group are all that the household has after the assignment in the discovered order, including any later screening.

### Impossible histories
- A repeated visit is a fault even if the two rows are identical. A repeated reason isn't.
- A round that has only `missed` rows has no place in the order unless `--stages` lists it, so those rows can't be in the wrong order, and need no group. Missing it both before and after another stage is still a fault, even if it's omitted.
- Households are listed in the order of the file.

### Omitted rounds
- An omitted round's rows still have their say in the order, and can still make a guess doubtful.
- `--omit` takes a round even if only a row with a bad date, or an impossible history, names it. A screening with the same heading stays. The stop for unknown or blank names gives them all, and comes before the command asks for a ranking or an order.
- The footnote names even an omitted round that would have had no box.

### The figure and the table
- A household leaves from the last box that it reached, whatever the date of its reason.
- A group has no box for a round that none of its households attended, so passing that round isn't a bypass. A stage that no counted household reached has no row.
- The figure never says who missed a screening. The table says who missed a screening or a round, even if there are no `missed` rows. The assignment counts as a later visit in deciding who missed one.
- The table has no footnote, and ignores the title and the paper. A screening and a round with the same heading each have a column.
- Groups go from left to right in the order of their names' character codes.
- A title, group, stage or reason whose first letter is of a right-to-left script is drawn right to left on all its lines, flush right and short of any count. Digits and punctuation before that letter have no say. In the footnote, an omitted round's name runs its own way, and the sentence around it runs left to right.
- Text is at most 10 points. A large figure shrinks to one page, with a warning and exit code 0 if its text falls below 6 points. Widths are Arial's, and are estimated on the wide side beyond ASCII.
