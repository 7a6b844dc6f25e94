# Sun Hours Below the Peaks
A library that a C program calls to find level, sunny sites in a deep valley. It sweeps an elevation
grid for each cell's horizons, fills a grid of sunlit minutes from a table of sun positions, and
ranks square patches outside the excluded ground. It reads no files, and the grids stay yours.

## Build it and run the demo
    stet release sunhours.stet --lib c -o dist/c
    cc -O2 -iquote dist/c hosts/c/demo.c dist/c/libsunhours.a -pthread -lm -o dist/demo
    dist/demo

The demo draws a day's sure sun in a made-up valley, suggests four sites by it, and prints each
one's minutes and sure minutes. What it calls sure allows for any land beyond its map, up to its
ceiling. Start from its source, hosts/c/demo.c. The header, dist/c/sunhours.h, describes every field
and every refusal.

## The calls
| Call | What it does |
|-|-|
| `sunhours_Horizons_new` | Sweeps a map, once for any number of days. Free it with `sunhours_drop_Horizons` |
| `sunhours_Horizons_with_ceiling` | Does the same, given an elevation that no unknown ground exceeds |
| `sunhours_Horizons_at`, `sunhours_Horizons_azimuth` | Read one horizon, and where a direction points |
| `sunhours_fill_sunlight` | Fills your grids of sunlit minutes and uncertain marks |
| `sunhours_fill_sure_minutes` | Fills your grid of sure minutes |
| `sunhours_rank_patches` | Lists patches, best first. Free the list with `sunhours_drop_PatchList` |
| `sunhours_rank_sure_patches` | Lists them by sure minutes, given the least that each cell must have. Free the list with `sunhours_drop_SurePatchList` |
| `sunhours_rank_keeping_sites` | Does the same, and keeps the sites that are already in use |

- Grids are in rows from north to south, each from west to east, and cells are square.
- Lengths are in millimeters. Turn your map's no-data value into `sunhours_missing`.
- Angles are in hundredths of a degree, and azimuths run clockwise from the grid's north.
- An uncertain cell may get less sun than it's credited with. A cell is uncertain if, while the sun
  is up, a swept sight line beside it touches a missing cell or leaves the map within the margin
  that you give. It's also uncertain if the sun stands between two sight lines, and the center of a
  missing cell lies between them at any distance. So one hole can mark much of a map.
- Sure minutes say how much of a cell's sun doesn't depend on that. A row of the table is sure if
  the cell is credited with it, and either that row wouldn't mark the cell or its sun clears the
  ceiling.
- A horizon that you read speaks only of its own line, and may be certain though its cell isn't.
- Bad input is refused with a `sunhours_Problem`. Running out of memory, or passing an output grid
  that overlaps another argument, aborts the process unless the call is inside `sunhours_TRY`.

**How many directions?** Any multiple of 8 up to 360 is allowed, but use at least 64 for choosing
sites. Too few can be wrong either way.
- They can overstate both minutes and sure minutes, with no mark, even on smooth ground, since the
  ground between two directions may rise more steeply than along either. With 8, a sun that's 46° up
  can count as sure from behind a plain slope of 47°. With 64, no sun counts from more than 0.06°
  behind a plain slope, but the lines are still up to 125 m apart for each kilometer from the cell.
- They can understate the sun, since between two directions the higher horizon holds. In an
  east-west valley where the sun skims the wall for all of its 720 minutes, 32 directions credit 596
  of them, 64 credit 652 and 128 credit 684.

**How wide a margin?** If you don't know how far off a ridge could matter, give `INT64_MAX`, as the
demo does, or any margin that's longer than the map's diagonal. A margin is measured from each cell,
and wherever the edge is farther off than that, the land beyond it is taken to be open.
- With such a margin, every sun that's up marks every cell, and is sure only if it clears the
  ceiling. So give a ceiling that holds for all the land beyond the map, and rank by sure minutes.
- The map must then reach well past the sites, on each side that the sun shines from. Under a
  ceiling 1,200 m above a site, a sun that's 45° up needs over 1.2 km of map, and one that's 20° up
  needs 3.3 km. That's counted in whole columns or rows, so allow half as much again on a diagonal.
- If too little sun is sure, get a larger map. A shorter margin only hides the doubt.

**How high a ceiling?** Give the highest that the ground could be in any hole, or beyond the map
within your margin, in millimeters above the map's own datum. A sun clears it if it would shine over
ground of that height at the nearest unknown place that it marks the cell for.
- Take the highest summit in those places from a coarser map, and add that map's error. The rim of a
  hole is no guide, since a hole may hide a peak.
- If in doubt, go higher. That only costs sure minutes, but a ceiling that's too low counts sun that
  may not come. If you know of none, sweep without one, and no row that marks a cell is sure for it.
- It's refused if it's below a known cell that shares a side with a hole, or, with a margin above 0,
  below any known cell on the map's edge. Other known ground may be higher. Nothing else checks it.

**How to keep sites.** Give the column and row of each one's northwest cell, in any order. Each has
the side that the request gives. This keeps two of the demo's sites, and asks for two more:

    sunhours_SiteInUse in_use[] = {{.x = 33, .y = 0}, {.x = 30, .y = 0}};
    sunhours_Request request = {.side = 3, .max_relief = 5000, .count = 4};
    sunhours_SurePatchListOrProblem ranked = sunhours_rank_keeping_sites(
      &survey, &request, (sunhours_U16Slice){sure_minutes, CELLS}, LEAST_SURE_MINUTES,
      (sunhours_SiteInUseSlice){in_use, 2});

- Each site in use comes back with its figures from this call's grids, however little sun it gets,
  even none. The other places go to the best sites that are left.
- The whole list is best first, so tell the kept sites from the new ones by their column and row.
- Sites in use count toward `count`, and giving more than that is a `bad_request`.
- The call is refused, with the site's index, if one isn't wholly on the map (`site_off_map`), has
  an excluded or missing cell (`site_unusable`), has more relief than the request allows
  (`site_not_level`), or overlaps or repeats an earlier one (`site_overlaps`).

**If a site is refused,** leave it out, or correct the grids or the request, and then repeat the
calls that "After a change" gives below. The library knows only of the sites that you give it, and
may put a new site on any other racks. So for that ranking and each later one:
1. Start from a fresh copy of your excluded ground.
2. Also exclude each cell of the map on which racks still stand, **unless it's in a site that you
   give in that call.** Excluding such a cell would get that site refused too.

Say that (0, 0) and (1, 0) have a side of 2, and you leave out (1, 0). Exclude its two cells in
column 2, but not those in column 1, which (0, 0) already keeps clear. A repeat of a site that you
still give needs nothing excluded. Take the same steps if you make the side smaller than your racks,
or use a ranking that takes no sites.

**After a change,** repeat these calls in order. The library can't tell that horizons or grids are
old, and by old ones it may suggest a site in full shade as sure.

| What changed | What to repeat |
|-|-|
| Any elevation, even of a hole or far from the sites. Or the cell size, directions, margin or ceiling | Free the old horizons, and sweep again with `sunhours_Horizons_new` or `sunhours_Horizons_with_ceiling`. Then `sunhours_fill_sunlight`, `sunhours_fill_sure_minutes` and the ranking |
| The sun table | `sunhours_fill_sunlight`, `sunhours_fill_sure_minutes` and the ranking. The horizons still serve |
| The excluded ground, the request, the least or the sites in use | Only the ranking |

**Time and memory.** Horizons take two bytes for each cell and direction. On four cores, a map of
2,500 x 2,500 cells is swept in about 3 s with 32 directions (450 MB), or 10 s with 64 (850 MB).
The time grows with the square of the directions, to 40 s with 128 and 5 minutes with 360.
Totaling a day and ranking the best 20 patches then take about 0.3 s each, and ranking needs about
300 MB more. Sweeping and totaling use all cores, unless you call `sunhours_limit_threads`.

With a ceiling, horizons take six bytes (2.5 GB for that map in 64 directions), and sweeping takes
about twice as long, or nearly three times on level ground, however many holes there are. Totaling
sure minutes takes as long as totaling minutes, and ranking by them up to twice the other ranking's
time and memory. Keeping thousands of sites adds about a tenth to that time, and a byte for
each cell.

## Limits
- **A margin of 0 says that the land beyond the map is open.** A cell on the edge that looks outward
  is then unshaded, and isn't marked for that. So a valley can seem sunniest where it runs off the
  map. A short margin does the same to the cells farther in, so see "How wide a margin?" above.
- **Heights are read only on the swept lines.** A known peak that lies wholly between two of them
  takes no sun and leaves no mark, and a slope may be steepest there. The remedy is more directions.
- **Raised cells that touch only at their corners aren't a whole wall.** A line between two of them
  sees as little as half their height, or none at the very corner. Draw a wall two cells thick.
- **Between two directions, the higher horizon holds,** which can understate the sun. A sun whose
  azimuth is exactly a direction's is taken to stand on that one line, though the two may differ by
  0.005°, which is 9 cm for each kilometer.
- **An uncertain patch may be suggested,** with its mark, and may even come first. To go by the
  sun that isn't in doubt, rank by sure minutes, as the demo does.
- **A short list doesn't mean that there's no room.** Each patch is the best that's left, so one
  better square in the middle of a terrace can take the place of two.
- **Sure minutes allow only for holes and the margin.** The limits above hold for them too.
- **One ceiling stands over all unknown ground,** and rises sheer at the map's edge. So a low cell
  near a hole or an edge has few sure minutes from that side.

## What's proved, and what's tested
These are proved for every call that returns. Those about the sun rely on the computed directions
and angles, whose accuracy is only tested.
- **Horizons.** A horizon is the steepest known ground on its sight line, read wherever the line
  crosses a column or a row. It's level if none rises, and overhead for a missing cell. It's
  uncertain exactly when the line touches a missing cell (even at a corner), passes between a
  missing cell's center and its neighbor's, or leaves the map within the margin.
- **Minutes.** A cell gets exactly the minutes in which the sun is above its computed horizon, on
  the nearest sight line on each side of the sun. It never gets more than the table contains, or any
  from a sun that isn't up. A missing cell gets none.
- **Marks.** A cell is marked exactly when, while the sun is up, one of those two sight lines is
  uncertain or a missing cell's center lies between them. So it's marked if any straight line
  between the two touches a missing cell. For a sun exactly on a direction's azimuth, only that
  sight line counts, and the sun's own line can clip a distant hole without a mark.
- **Ceilings.** A ceiling changes no horizon, minute or mark.
- **Sure minutes.** A row of the table is sure for a cell exactly when the cell is credited with it,
  and either the row doesn't mark the cell, or its sun clears the ceiling at the nearest unknown
  ground that causes the mark. A cell's sure minutes are never more than its minutes, and equal them
  if it has no mark.
- **Patches** are on the map, are level, and never overlap each other, an excluded cell or a missing
  one. Each has the right totals and relief, and is marked exactly when one of its cells is. One
  that isn't in use gets some sun, and each of its cells has the least sure minutes that you asked
  for. That's by the grids that you pass, since nothing checks that they came from this map.
- **Ranking.** In every ranking, patches come best first, and are no more than were asked for. A
  square that meets the request is left out only if it overlaps a listed patch that's better or in
  use, or if the list is full and each patch in it is better or in use.
- **Sites in use.** A list has every one. With none, it's exactly the list that
  `sunhours_rank_sure_patches` gives.
- **Refusals.** Sweeping, totaling and ranking refuse bad input and sites that can't be kept, and
  nothing else. A call that's refused writes nothing to your grids.
- **Arithmetic.** In the library's own code, no index is out of range and no sum overflows, apart
  from the checks below.

Proved only in part:
- **Filling the holes, up to the ceiling, takes away no sure minute.** It's proved that the new
  ground under a sight line is no higher than the ceiling, and no nearer than was allowed for. That
  the cell then keeps its sure minutes is only tested.

Nothing is promised of known ground between two sight lines, or of land that's off the map and
beyond the margin. Either can hide sun that's counted as sure, and leave no mark.

Checked at run time, where a failure would abort the process:
- The directions' azimuths start at north and go around in order. All 45 compasses are tested.
- A slope's angle comes out between level and overhead.
- A square's minutes fit in 64 bits, as they do unless it has over 10^14 cells.

Only tested:
- Which way each direction runs (`step_of`), and the floating point that gives its azimuth, its
  step's length and a slope's angle, rounded up. They're checked against tangents, tilted planes in
  every compass, and valleys whose sun is worked out by hand.
- Which `sunhours_Problem` and index a refusal gives, and what `sunhours_Horizons_azimuth` returns.
- The C interface, and a map of real size, by test/hosts.sh. Time and memory were only measured.
- That no cell of the demo loses a sure minute to land beyond its map, up to its ceiling, and that
  the example above fits the demo.
- The advice on directions, on a refused site and on what to repeat, by src/advice.tests.

Horizons, minutes, sure minutes and all the rankings are also compared with plain versions. For
horizons, that covers every direction of every compass, maps of up to 100 x 100, and cells of up to
a kilometer. On small maps, horizons are also compared with every slope between two centers that
their lines meet, marks with the line that each sun's azimuth gives, and sure minutes with the sun
that's left once the holes are filled in.
