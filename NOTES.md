# Notes

## Open questions
None.

## Rules that must always hold
1. A cell is never credited with sun that is below its computed horizon.
2. A cell is never credited with more minutes than the table contains.
3. If terrain is missing along a sight line that a result rests on, the result is marked uncertain.
4. Suggested patches never overlap each other.
5. A suggested patch never covers an excluded cell.
6. Suggested patches are level, and the sunniest comes first. In a ranking by sure minutes, that's
   the one with the most of those.
7. A missing cell gets no sun, and is in no suggested patch.
8. A suggested patch is marked exactly when one of its cells is uncertain.
9. If the straight line from a cell toward a sun that's up goes through a missing cell, the cell is
   marked, and so is any suggested patch that has it.
10. A cell is marked only for a reason that the rules give.
11. A cell's sure minutes are never more than its minutes, and equal them if it has no mark.
12. However the holes are later filled in, up to the ceiling if there is one, no cell is then
    credited with fewer minutes than were sure.
13. A ceiling changes no horizon, minute or mark.
14. A list that comes back has every site in use, and is no longer than was asked for.
15. With no sites in use, the list is exactly that of the plain ranking by sure minutes.
16. No site that the demo suggests loses a sure minute to unknown ground that's no higher than its
    ceiling, in its hole or anywhere beyond its map.
17. A caller who follows README.md's advice gets no new site on standing racks, and gets no other
    site in use refused by it.

## Other rules that a user would notice
- A sight line starts on the ground at a cell's center. Where it passes between two neighbors in a
  row or a column, the ground slopes evenly from one center to the other. The Earth's curve and
  refraction are ignored.
- For heights and the margin, the map ends at its outermost centers. So a cell on the edge sees no
  ground in any direction that leans outward.
- A hole marks every sight line that touches its square, even at just a corner, and even on the
  map's outline. It also marks one that passes between its center and a neighbor's, or as closely
  outside the map.
- A horizon is never below level, so a sun at or below level gives no minutes, even on a summit.
- A horizon is rounded up to a hundredth of a degree, and a sun that's exactly on it doesn't count.
- A sun whose azimuth is exactly a swept direction's is taken to stand on that one line, for both
  its minutes and its mark, though that azimuth is rounded to a hundredth of a degree.
- A missing cell hides no sun. A hole marks a sight line or a cell even from behind a ridge.
- A table's minutes may add up to 65,535, which is what a cell of the output holds. A map's side may
  be 16,000,000 cells, which keeps the sweep's arithmetic exact.
- A patch is a square of at least 2 x 2 cells. It's level if its highest cell is within the caller's
  limit of its lowest. One that has no sun at all is never suggested, unless it's in use.
- Patches are ranked by their cells' total minutes. A tie goes to one that's certain, then to the
  flattest, and then to the first in the grid.
- Each patch is the best that's left after the earlier ones, so the list may not be the most that
  would fit. Patches may touch.
- A row of the table is sure for a cell if the cell is credited with it, and either that row alone
  wouldn't mark the cell, or its sun clears the ceiling. With no ceiling, no sun clears it.
- A sun clears the ceiling if it's above the angle from the cell's ground to the ceiling, at the
  nearest unknown ground that makes its row mark the cell. That angle is rounded up as a horizon is.
  It's level if the ceiling is no higher than the cell, and otherwise overhead at distance 0.
- A hole's distance is the whole columns or rows between it and the cell, whichever are more, times
  the cell size. So a neighbor is at 0. Where a line leaves the map within the margin, it's the
  whole columns or rows that the line has advanced when it passes the outermost centers.
- A ceiling is refused if it's below a known cell that shares a side with a hole, or, if the margin
  is above 0, below a known cell on the map's edge. A sweep's other refusals come first.
- A ceiling has 32 bits, like any elevation. `missing` is just the lowest, and doesn't mean "none".
- A ranking by sure minutes takes the same squares, but for those in which a cell has fewer sure
  minutes than the caller's least. The greatest sure total comes first, even if that's 0, and a tie
  goes by the other ranking's order.
- That ranking refuses a bad map, then a grid of the wrong size, then a bad request or a negative
  least, and then any cell with more sure minutes than minutes, even an excluded or missing one.
- A site in use is suggested however little sun it gets, even below the least, with figures from
  this call's grids. It counts toward the number asked for, and has its usual place in the order.
  Each other place goes to the best square that overlaps no site in use and no earlier choice.
- With sites in use, that ranking's refusals come first. Then more sites than were asked for is a
  bad request, and then the first site that isn't wholly on the map is refused.
- After those, the first site that can't be kept is refused: for an excluded or missing cell, or
  else for not being level, or else for overlapping one that was given before it.
