# Notes

## Rules that always hold
1. Every household is either in the figure or on the list of impossible histories, once.
2. At every box, the households arriving equal those continuing, leaving or finishing there.
3. A household with several reasons for leaving is counted once, under our highest-ranked reason.
4. An impossible history is listed and never repaired. A possible one is drawn as it was recorded, less any omitted rounds.
5. A household that misses a round and returns takes a bypass, and isn't counted in that round. Passing only omitted rounds isn't a bypass.
6. The same round is at the same height in every group.
7. The figure fits the page, every route has its count, and nothing hides a label or a count.
8. Without `--stages`, no figure sets aside more households for lack of a screening, or of a group, than it counts with one.
9. No two rounds, and no two screenings, have the same heading.
10. Only a box at the study's last stage says "Finished here". With `--omit`, that's the last remaining stage.
11. The table has every household once, and counting its rows gives every number in the figure.
12. No household is both interviewed at a round and counted as missing it, and a round's reasons add up to those that missed it.
13. An omitted round has no box and no column, and the footnote names it.
14. Without `--omit`, nothing is left out of a figure, a table or a list.
15. A history that's impossible in every order never changes what the figure or the table says of other households.
16. No frame gives the same reason twice.

## Other rules
- Leaving is final, so a visit after it makes the history impossible. A household that "returns later" is one that missed a round without leaving.
- A household leaves from the last box that it reached, whatever the date of its reason.
- No reason is made up for a household whose record just stops. It ends at its last box, as "Did not return" if it has a `missed` row beyond that.
- A `missed` row puts a household in no box, and has no say in the order of the stages. Otherwise it's judged as an interview on that date would be, also against other `missed` rows. Several for one round are fine, but not one for a round at which the household was interviewed.
- A `missed` row that only a guessed order makes impossible doesn't stop the command. So if every baseline interview is on the day of the assignment, a household that missed its baseline the day before its assignment is set aside as out of order. It's listed, and `--stages` settles it.
- A `missed` row can be to blame for a missing group, but it never shows that a round comes after the assignment.
- A `missed` row's reason has to be ranked even if its household is set aside, or its round is omitted. Two `reason` columns only stop the command if a `missed` row needs one.
- A counted household's `missed` row for a round with no box, shared or in its group, stops the command, unless that round is omitted. For each round and group, the message names the first such household in the file, which may not have the first such row. A doubtful guess is reported instead, if there is one.
- A counted household missed a screening or round that has a box, shared or in its group, if it wasn't there, but has a visit or a `missed` row at that stage or a later one. The assignment is a visit. It counts once there, under its highest-ranked reason for that round, and a blank reason ranks below all others.
- The figure only says who missed a round if a counted household has a `missed` row for a remaining round, and never says who missed a screening. The table always says both.
- Last boxes, endings and who missed a round go by the remaining stages alone. So a household that missed Round 2, and came back only for an omitted Round 3, "Did not return".
- An omitted round's rows still have their say in the order, and can still make a history impossible or a guess doubtful. So `--omit` never changes who is set aside.
- `--omit` takes a round that any `interviewed` or `missed` row names, even a row with a bad date or in an impossible history, or that `--stages` lists. A screening with the same heading stays. Other names, and blank ones, stop the command, which gives them all, before it asks for a ranking or an order.
- The footnote names every omitted round, even one that would have had no box. The table has no footnote.
- With `--table`, the title and the paper are ignored. A screening and a round with the same heading each have a column under it.
- Nobody is assigned twice, so a group is never split again.
- All groups share one order of the stages. If they take the same rounds in different orders, the smaller group is set aside.
- Numbers in names don't order rounds. If no dates order two rounds, "10" can come above "9".
- Events on the same day can have happened in any order, so they never make a history impossible, and say nothing about the order of the stages. The order of the rows never changes the figure.
- Where the dates don't order two stages, screening comes before assignment, that comes before interviews, and stages of one kind go by their median date. So a baseline that's always on the day of the assignment goes after it, unless `--stages` says otherwise. If a household has it and no group, the command stops and asks, unless that household has another round that the dates put after the assignment.
- If equally many households have two stages each way round, that same order of kinds decides. If they're of one kind, or the majorities form a circle, the command stops and asks for `--stages`.
- A history that's impossible in every order has no say in whether the study screens, and `--stages` needn't list its stages. Its reasons still have to be ranked.
- With `--stages`, a household needs a screening for every round or assignment that isn't listed before the first one, if any is listed. Without it, a study screens before all else if any history that doesn't contradict itself has a screening, whatever the dates say. One of several screenings can be missed, like a round.
- A stop for a doubtful guess gives every doubt that applies. The line that it names is the first screening or assignment among the histories that led to the guess.
- The stages to blame for a missing group are all that the household has after the assignment in the discovered order, including any later screening.
- A message spells a stage as the histories do. `--stages` can't list one stage in both its spellings.
- A repeated visit is a fault even if the two rows are identical. A repeated reason isn't.
- Only a history's first fault is listed. One that's both without a group and out of order is listed as never assigned, whatever the order of its rows, unless it's out of order in every order. Households are listed in the order of the file.
- A row with no household, a second row of column names, broken CSV or a file with no households stops the command.
- Households, groups, rounds and reasons are matched with their case, and events and column names without it. Spaces around a cell never count, even no-break ones, though one of those outside its quotes is broken CSV. Nor do the kind or number of spaces between words, zero-width spaces, soft hyphens, direction characters of any kind, control characters, U+FFFE and U+FFFF, or how an accent is stored. That goes for the other files, `--omit` and `--title` too. Tabs and line breaks count as spaces, and the joiners U+200C and U+200D count as themselves. The histories' cells may be separated by commas, semicolons, tabs or bars, but `--stages` has to use commas.
- `--stages` has to list every stage that an otherwise possible history has a visit at, so it needn't list a round that only unscreened households have.
- A household that missed a round both before and after another stage is set aside, even if nobody was interviewed at that round, or it's omitted. It's listed for its dates, even if it also lacks a screening or a group.
- A group has no box for a round that none of its households attended, so passing that round isn't a bypass. A stage that no counted household reached has no row.
- Groups go from left to right in the order of their names' character codes.
- A right-to-left label is set flush right, short of any count. Digits and punctuation before its first letter have no say in its direction. In the footnote, an omitted round's name runs its own way, and the sentence around it runs left to right.
- Text is at most 10 points. A large figure shrinks to one page, with a warning and exit code 0 if its text falls below 6 points. One that would shrink to nothing, with thousands of groups or rounds, stops the command, though no study is too large for a table. Widths are Arial's, and are estimated on the wide side beyond ASCII.
- If the list of impossible histories can't be saved or reported, there's no figure or table. On standard error, control characters from the options are escaped.
- An output is never saved over an input or the other output, even one that's a redirected stream. On a system without `/dev/stdin`, standard input's file is only known if it's unread and open just for reading. What's printed goes wherever the shell sends it, even into an input.
