# Notes

## Rules that must always hold
1. A cell is never credited with sun that is below its computed horizon, or with more minutes than
   the table contains. A missing cell gets no sun.
2. A result is marked uncertain if terrain is missing along a sight line that it rests on, and only
   for a reason that README.md or this page gives. A suggested patch is marked exactly when one of
   its cells is. A cell is marked if its straight line toward a sun that's up goes through a missing
   cell, with one exception: a sun that's exactly on a swept azimuth goes by that sight line alone,
   so its own line can clip a distant hole and leave no mark.
3. Suggested patches are level, and never overlap each other, an excluded cell or a missing one.
4. The sunniest patch comes first. In a ranking by sure minutes, that's the one with the most of
   those.
5. A cell's sure minutes are never more than its minutes, and equal them if it has no mark. They
   alone depend on the ceiling, which changes no horizon, minute or mark.
6. However the holes are later filled in, up to the ceiling if there is one, no cell is then
   credited with fewer minutes than were sure. For the demo's sites, that also holds of any ground
   beyond its map that's no higher than its ceiling.
7. A list that comes back is no longer than was asked for, and has every site in use. If there are
   none, it's exactly the list of the plain ranking by sure minutes.
8. A caller who follows README.md's advice gets no new site on standing racks, and gets no other
   site in use refused by it.

## Other rules that a user would notice
Sight lines:
- A sight line starts on the ground at a cell's center. Where it passes between two neighbors in a
  row or a column, the ground slopes evenly from one center to the other. The Earth's curve and
  refraction are ignored.
- For heights and the margin, the map ends at its outermost centers. So a cell on the edge sees no
  ground in any direction that leans outward.
- A missing cell hides no sun. A hole marks a sight line or a cell even from behind a ridge.
- A hole on the map's edge also marks a sight line that touches it on the map's outline, or that
  passes outside the map, between its center and where a neighbor's would be.
- A horizon is rounded up to a hundredth of a degree, and a sun that's exactly on it doesn't count.

Ceilings:
- The angle from a cell's ground to the ceiling is rounded up as a horizon is, and a sun has to be
  above it. It's level if the ceiling is no higher than the cell, and otherwise overhead at distance
  0.
- A hole's distance is the whole columns or rows between it and the cell, whichever are more, times
  the cell size. So a neighbor is at 0. Where a line leaves the map within the margin, it's the
  whole columns or rows that the line has advanced when it passes the outermost centers.
- A ceiling has 32 bits, like any elevation. `missing` is just the lowest, and doesn't mean "none".

Rankings:
- Of two patches with the same total minutes, one that's certain comes first, then the flattest, and
  then the first in the grid.
- Of two with the same sure total, the one that comes first by minutes does. A sure total of 0
  doesn't rule a patch out.
- Patches may touch.

Refusals:
- A table's minutes may add up to 65,535, which is what a cell of the output holds. A map's side may
  be 16,000,000 cells, which keeps the sweep's arithmetic exact. A patch's side is at least 2.
- A sweep's other refusals come before that of a ceiling that's too low.
- A ranking refuses a bad width or height, then a bad cell size, then a grid of the wrong size, then
  a bad request or a negative least, and then any cell with more sure minutes than minutes, even an
  excluded or missing one.
- After those, it refuses more sites in use than were asked for, and then the first that isn't
  wholly on the map. Last comes the first site that can't be kept: for an excluded or missing cell,
  or else for not being level, or else for overlapping one that was given before it.
