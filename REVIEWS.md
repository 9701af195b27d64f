# Reviews

## 2027-01-08, at 1ce5d19

Two small bugs, each on rare input. None was found in `--omit`.

### What I tried
- 3,000 random studies against a model written from README.md, with and without `--omit` and `--stages`. The table, the footnote's list and every box, route and frame read back from the SVG agreed, and no route ran through a box.
- 8,000 small, messy files. None crashed, shuffling the rows never changed the figure, and `--omit` never changed who was set aside.
- Odd CSV, dates and names, control characters, and several scripts as a browser draws them. Omitting every round, and odd names for `--omit`.
- Links, pipes, a full disk, closed streams, and a file given twice or cut short.
- A million rows over 104 rounds take 7 s, and 2,000 households over 365 rounds take 14 s at most.

### Bug 1: a history that's impossible in every order can reorder the stages
Run with `--table`:

    household,date,event,detail
    A,2025-01-10,interviewed,1
    A,2025-04-10,interviewed,2
    A,2025-04-10,interviewed,3
    B,2025-01-10,interviewed,1
    B,2025-04-10,interviewed,2
    X,2025-01-10,missed,1
    X,2025-04-09,interviewed,3
    X,2025-04-10,interviewed,2
    X,2025-05-01,missed,1

**Right answer:** X missed Round 1 both before and after its other rounds, and `--stages` sets it aside in all six orders. NOTES.md says "A history that's impossible whatever the order has no say in the order." So the columns are Rounds 1, 2 and 3, and B has `no later record`. That's what comes out without X, or if X's last row is `interviewed`.

**What it did:** it set X aside, but took X's order, Rounds 1, 3 and 2, and exited with 0. B, a sound household, has `missed` for Round 3 and `finished here`. If A's Round 3 is a day later, it stops and says that the histories disagree. Such a history can also move a same-day baseline above the assignment, which merges the groups' baseline boxes.

### Bug 2: an unseen direction character splits one household in two
`<202D>` and `<202C>` stand for those Unicode characters, which can come with a pasted number.

    household,date,event,detail
    17,2025-01-10,interviewed,1
    <202D>17<202C>,2025-04-10,interviewed,2

**Right answer:** one household, at both rounds. The two names look the same, and NOTES.md says that direction marks never count. That's what comes out with `<202A>` in place of `<202D>`. Unicode calls U+202D an override and not a mark, but it changes nothing that a reader sees here.

**What it did:** "Approached 2", with one "No later record" at Round 1 and one on a bypass to Round 2. It gave no warning, and exited with 0.

### For the owner to decide
I saw each of these. They follow the documented rules, or fall in a gap that's named, but could hurt. The likeliest come first.
1. **"Did not return" can count a household that returned.** It missed Round 2, was interviewed at Round 3, and `--omit 3` is given. The ticket asks for this, and only the footnote's "ignored for endings" warns a reader.
2. **A group with a shorter schedule never finishes.** If only one group has a last "Feedback" round, all who complete the other read "No later record". Omitting that round avoids it.
3. **Omitting an exit interview doesn't save its households.** Say one household has it on failing the screening, and another after its assignment. One of the two is set aside wherever `--stages` puts it, even with `--omit Exit`.
4. **One date can decide the order.** If baselines are on the day of the assignment, one that's typed a day early puts the baseline above the groups for everyone. And if no household has both Rounds 1 and 2, a late recruit can put Round 2 first. Neither gives a warning.
5. **Reasons can be ignored with no warning.** A column headed `reasons` gives every missed round no reason. A `left` row's `reason` cell is ignored, even if it outranks the detail.
6. **Two stray quotes in an ignored column lose the rows between them.** With a note `"call back` on A's row and `step is 8"` on C's, two rows later, B and C are neither counted nor listed. Two ditto marks do the same. It's valid CSV, with one long cell.
7. **A file that's cut inside its last cell can still be read.** A last row for Round 12 that loses its "2" counts at Round 1.
8. **An omitted round that has only `missed` rows has no place in the order,** unless `--stages` lists it. A household with such a row and no group is then counted, though with the round listed it's set aside as never assigned.
9. **`cat in | surveyflow - -o in` replaces the histories.** The command can't tell where a pipe comes from.
