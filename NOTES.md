# Notes

## Open questions
- **Is the land beyond the map's edge "missing terrain"?** Every sight line leaves the map, so that
  would make every result uncertain, while ignoring it makes the map's edge look like the best
  site. So the caller gives a margin, and a sight line that leaves the map within it is uncertain.
- **Which horizon holds between two swept directions?** The higher of the two. That tends to
  understate the sun, which seems the cheaper mistake for a crew that has to dry a load.
- **May an uncertain patch be suggested?** Yes, with a mark, since one hole in a far ridge could
  otherwise rule out a whole camp. To leave such patches out, exclude the uncertain cells.

## Rules that must always hold
1. A cell is never credited with sun that is below its computed horizon.
2. A cell is never credited with more minutes than the table contains.
3. If terrain is missing along a sight line that a result rests on, the result is marked uncertain.
4. Suggested patches never overlap each other.
5. A suggested patch never covers an excluded cell.
6. Suggested patches are level, and the sunniest comes first.
