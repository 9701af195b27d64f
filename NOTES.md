# Notes

## Open questions
- **Can a household leave and then come back?** Here leaving is final, so a visit after it makes the history impossible. A household that "returns later" is one that missed a round without leaving.
- **Where does a household leave, if it missed some rounds first?** Here it leaves from the last box that it reached, whatever the date of its reason.
- **Has a household finished, if its record stops early with no reason?** Here it finishes at its last box, which says "No later record". No reason is made up for it.
- **Can a group be split again?** Here it can't: a second assignment makes the history impossible.

## Rules that always hold
1. Every household is either in the figure or on the list of impossible histories, once.
2. At every box, the households arriving equal those continuing, leaving or finishing there.
3. A household with several reasons for leaving is counted once, under our highest-ranked reason.
4. An impossible history is listed and never repaired. A possible one is drawn as it was recorded.
5. A household that misses a round and returns takes a bypass, and isn't counted in that round.
6. The same round is at the same height in every group.
7. The figure fits the page, every route has its count, and nothing hides a label or a count.
