# Sun Hours Below the Peaks
Waste crews at a Himalayan base camp dry refuse in the sun, so that porters have less weight to
carry down. In a deep valley, the peaks shade much of the ground for much of the day. This library
finds the level places that get the most sun, where a crew can put up its drying racks.

You call it from a mapping tool that's written in C. You give it a grid of elevations, a table of
the sun's positions through a day, and a grid of the ground that's excluded, such as tents and
paths. It gives you each cell's minutes of sun, and a list of sites with the best first. It reads no
files, and the grids stay yours.

## Sun that you can count on
A map doesn't show everything that could cast a shadow. It may have missing cells, which are called
**holes**, and it ends at its edges. The library allows for that unknown ground in four ways.

- You give a **margin**, which is how far from a cell the land beyond the map could still matter.
- A cell is marked **uncertain** if it looks toward the sun across a hole, or over an edge that's
  within the margin. It may get less sun than it's credited with.
- You may give a **ceiling**, which is an elevation that none of the unknown ground exceeds.
- A cell's **sure minutes** are those of its minutes that unknown ground can't take away. Either
  there's no such ground toward the sun, or the sun is high enough to clear the ceiling there.

## From a map to a list of sites
The job takes three steps.

1. **Sweep** the map. The library follows sight lines from each cell in many directions, and finds
   the cell's horizon along each. One sweep serves for any number of days.
2. **Total** a day. Each row of your sun table counts for the cells whose horizon its sun is above.
3. **Rank** the sites. A site, which the calls name a patch, is a square of cells. It's level enough
   if its relief, which is how far its highest cell is above its lowest, is within your limit.

Every grid is in rows from north to south, each from west to east, and cells are square. Lengths are
in millimeters, and a hole's elevation is `sunhours_missing`. Angles are in hundredths of a degree,
and azimuths run clockwise from the grid's north.

This program finds three sites in a made-up valley, whose cells are 20 m wide.

```c
#include <stdio.h>
#include <stdlib.h>
#include "sunhours.h"

enum { SIZE = 60, CELLS = SIZE * SIZE };

static int32_t elevations[CELLS];
static uint16_t minutes[CELLS], sure[CELLS];
static uint8_t uncertain[CELLS], excluded[CELLS];

static void give_up(sunhours_Problem problem) {
  fprintf(stderr, "Refused with problem %d, which sunhours.h explains.\n", problem.kind);
  exit(1);
}

int main(void) {
  // The valley runs from north to south, with its floor at 5,300 m. Tents fill its north end.
  for (int cell = 0; cell < CELLS; cell++) {
    int up_the_wall = abs(cell % SIZE - 30) - 4;
    elevations[cell] = 5300000 + (up_the_wall > 0 ? 10000 * up_the_wall : 0);
    excluded[cell] = cell / SIZE < 5;
  }
  sunhours_Terrain terrain = {
    .width = SIZE, .height = SIZE, .cell_size = 20000, .elevations = {elevations, CELLS},
  };

  // 1. Sweep in 64 directions. Any land beyond the map may matter, but none is above 5,700 m.
  sunhours_HorizonsOrProblem swept =
    sunhours_Horizons_with_ceiling(&terrain, 64, INT64_MAX, 5700000);
  if (swept.kind == sunhours_HorizonsOrProblem_failed) give_up(swept.failed);

  // 2. Total the day. Each row has the sun's azimuth, its altitude and its minutes there.
  sunhours_Sun suns[] = {
    {10000, 1500, 120}, {11500, 3200, 120}, {18000, 5500, 120},
    {24500, 3200, 120}, {26000, 1500, 120},
  };
  sunhours_SunSlice table = {suns, 5};
  sunhours_NothingOrProblem filled = sunhours_fill_sunlight(
    &swept.ok, table,
    (sunhours_MutableU16Slice){minutes, CELLS}, (sunhours_MutableBytes){uncertain, CELLS});
  if (filled.kind == sunhours_NothingOrProblem_failed) give_up(filled.failed);
  filled =
    sunhours_fill_sure_minutes(&swept.ok, table, (sunhours_MutableU16Slice){sure, CELLS});
  if (filled.kind == sunhours_NothingOrProblem_failed) give_up(filled.failed);
  sunhours_drop_Horizons(&swept.ok);

  // 3. Ask for three sites of 2 x 2 cells, level to 0.5 m, with 120 sure minutes in each cell.
  sunhours_Survey survey = {
    .terrain = terrain, .minutes = {minutes, CELLS},
    .uncertain = {uncertain, CELLS}, .excluded = {excluded, CELLS},
  };
  sunhours_Request request = {.side = 2, .max_relief = 500, .count = 3};
  sunhours_SurePatchListOrProblem ranked =
    sunhours_rank_sure_patches(&survey, &request, (sunhours_U16Slice){sure, CELLS}, 120);
  if (ranked.kind == sunhours_SurePatchListOrProblem_failed) give_up(ranked.failed);

  // A site's minutes are added up over its four cells.
  for (size_t i = 0; i < ranked.ok.size; i++) {
    sunhours_SurePatch site = ranked.ok.data[i];
    printf("Column %d, row %d: %d minutes of sun, %d of them sure\n", (int)site.patch.x,
           (int)site.patch.y, (int)site.patch.total_minutes / 4, (int)site.sure_minutes / 4);
  }
  sunhours_drop_SurePatchList(&ranked.ok);
  return 0;
}
```

Save it in this folder as example.c. These commands build the library, and then build and run it.

    stet release sunhours.stet --lib c -o dist/c
    cc -O2 -iquote dist/c example.c dist/c/libsunhours.a -pthread -lm -o dist/example
    dist/example

It prints each site's northwest cell, counted from 0, and the sun that its cells get on average.

```text
Column 33, row 5: 360 minutes of sun, 240 of them sure
Column 33, row 7: 360 minutes of sun, 240 of them sure
Column 33, row 9: 360 minutes of sun, 240 of them sure
```

For a fuller caller, build hosts/c/demo.c in the same way. The demo works out a whole day's sun
table, draws a map of the sure sun, and suggests four sites. What it calls sure allows for any land
beyond its map, up to its ceiling.

## The calls
The header, dist/c/sunhours.h, describes every field and every refusal.

| Call | What it does |
|-|-|
| `sunhours_Horizons_new` | Sweeps a map with no ceiling. Free the horizons with `sunhours_drop_Horizons` |
| `sunhours_Horizons_with_ceiling` | Does the same, under a ceiling |
| `sunhours_Horizons_at`, `sunhours_Horizons_azimuth` | Read one horizon, and where a direction points |
| `sunhours_fill_sunlight` | Fills your grids of sunlit minutes and uncertain marks |
| `sunhours_fill_sure_minutes` | Fills your grid of sure minutes |
| `sunhours_rank_patches` | Lists patches by their minutes. Free the list with `sunhours_drop_PatchList` |
| `sunhours_rank_sure_patches` | Lists them by sure minutes, given the least that each cell must have. Free the list with `sunhours_drop_SurePatchList` |
| `sunhours_rank_keeping_sites` | Does the same, and keeps the sites that are already in use |

Bad input is refused with a `sunhours_Problem`. Running out of memory, or passing an output grid
that overlaps another argument, aborts the process unless the call is inside `sunhours_TRY`.

## Advice
**How many directions?** Any multiple of 8 up to 360 is allowed, but use at least 64 for choosing
sites. Too few can be wrong either way, because of the first two limits below.
- They can overstate both minutes and sure minutes, even on smooth ground. With 8, a sun that's 46°
  up can count as sure from behind a plain slope of 47°. With 64, no sun counts from more than 0.06°
  behind a plain slope, but the lines are still up to 125 m apart for each kilometer from the cell.
- They can understate the sun. In an east-west valley where the sun skims the wall for all of its
  720 minutes, 32 directions credit 596 of them, 64 credit 652 and 128 credit 684.

**How wide a margin?** If you don't know how far off a ridge could matter, give `INT64_MAX`, as the
demo does, or any margin that's longer than the map's diagonal.
- With such a margin, every sun that's up marks every cell, and is sure only if it clears the
  ceiling. So give a ceiling, and rank by sure minutes.
- The map must then reach well past the sites, on each side that the sun shines from. Under a
  ceiling 1,200 m above a site, a sun that's 45° up needs over 1.2 km of map, and one that's 20° up
  needs 3.3 km. That's counted in whole columns or rows, so allow half as much again on a diagonal.
- If too little sun is sure, get a larger map. A shorter margin only hides the doubt.

**How high a ceiling?** Give the highest that the ground could be in any hole, or beyond the map
within your margin, in millimeters above the map's own datum. A sun clears it if it would shine over
ground of that height at the nearest unknown place that it marks the cell for.
- Take the highest summit in those places from a coarser map, and add that map's error. The rim of a
  hole is no guide, since a hole may hide a peak.
- If in doubt, go higher. That only costs sure minutes, but a ceiling that's too low counts sun that
  may not come. If you know of none, sweep without one, and no row that marks a cell is sure for it.
- It's refused if it's below a known cell that shares a side with a hole, or, with a margin above 0,
  below any known cell on the map's edge. Other known ground may be higher. Nothing else checks it.

**How to keep sites.** Give the column and row of each one's northwest cell, in any order. Each has
the side that the request gives. This keeps two of the demo's sites, and asks for two more:

    sunhours_SiteInUse in_use[] = {{.x = 33, .y = 0}, {.x = 30, .y = 0}};
    sunhours_Request request = {.side = 3, .max_relief = 5000, .count = 4};
    sunhours_SurePatchListOrProblem ranked = sunhours_rank_keeping_sites(
      &survey, &request, (sunhours_U16Slice){sure_minutes, CELLS}, LEAST_SURE_MINUTES,
      (sunhours_SiteInUseSlice){in_use, 2});

- Each site in use comes back with its figures from this call's grids, even if it's below the least
  or gets no sun at all. The other places go to the best sites that are left.
- Being in use moves no site up the list, so tell the kept sites by their column and row.
- Sites in use count toward `count`, and giving more than that is a `bad_request`.
- The call is refused, with the site's index, if one isn't wholly on the map (`site_off_map`), has
  an excluded or missing cell (`site_unusable`), has more relief than the request allows
  (`site_not_level`), or overlaps or repeats an earlier one (`site_overlaps`).

**If a site is refused,** leave it out, or correct the grids or the request, and then repeat the
calls that "After a change" gives below. The library knows only of the sites that you give it, and
may put a new site on any other racks. So for that ranking and each later one:
1. Start from a fresh copy of your excluded ground.
2. Also exclude each cell of the map on which racks still stand, **unless it's in a site that you
   give in that call.** Excluding such a cell would get that site refused too.

Say that (0, 0) and (1, 0) have a side of 2, and you leave out (1, 0). Exclude its two cells in
column 2, but not those in column 1, which (0, 0) already keeps clear. A repeat of a site that you
still give needs nothing excluded. Take the same steps if you make the side smaller than your racks,
or use a ranking that takes no sites.

**After a change,** repeat these calls in order. The library can't tell that horizons or grids are
old, and by old ones it may suggest a site in full shade as sure.

| What changed | What to repeat |
|-|-|
| Any elevation, even of a hole or far from the sites. Or the cell size, directions, margin or ceiling | Free the old horizons, and sweep again with `sunhours_Horizons_new` or `sunhours_Horizons_with_ceiling`. Then `sunhours_fill_sunlight`, `sunhours_fill_sure_minutes` and the ranking |
| The sun table | `sunhours_fill_sunlight`, `sunhours_fill_sure_minutes` and the ranking. The horizons still serve |
| The excluded ground, the request, the least or the sites in use | Only the ranking |

## Limits
- **Heights are read only on the swept lines.** A known peak that lies wholly between two of them
  takes no sun and leaves no mark, and a slope may be steepest there. The remedy is more directions.
- **Between two directions, the higher horizon holds,** even if the ground toward the sun is lower.
- **A sun whose azimuth is exactly a direction's stands on that one line,** for both its minutes and
  its mark. The two may differ by 0.005°, which is 9 cm for each kilometer, so the sun's own line
  can clip a distant hole without a mark.
- **Raised cells that touch only at their corners aren't a whole wall.** A line between two of them
  sees as little as half their height, or none at the very corner. Draw a wall two cells thick.
- **Land that's off the map and beyond the margin is taken to be open.** The margin is measured from
  each cell. With a margin of 0, a cell on the edge that looks outward is unshaded, and isn't marked
  for that. So a valley can seem sunniest where it runs off the map. A short margin does the same to
  the cells farther in.
- **Sure minutes allow only for holes and the margin.** The limits above hold for them too, so sun
  that's counted as sure can still be hidden.
- **One hole can mark much of a map.** If the sun stands between two sight lines, a hole whose
  center lies between them marks the cell from any distance. A horizon that you read speaks only of
  its own line, and so may be certain though its cell isn't.
- **One ceiling stands over all unknown ground,** and rises sheer at the map's edge. So a low cell
  near a hole or an edge has few sure minutes from that side.
- **An uncertain patch may be suggested,** with its mark, and may even come first. To go by the
  sun that isn't in doubt, rank by sure minutes, as the demo does.
- **A short list doesn't mean that there's no room.** Each patch is the best that's left, so one
  better square in the middle of a terrace can take the place of two.

## Time and memory
Horizons take two bytes for each cell and direction. On four cores, a map of 2,500 x 2,500 cells is
swept in about 3 s with 32 directions (450 MB), or 10 s with 64 (850 MB). The time grows with the
square of the directions, to 40 s with 128 and 5 minutes with 360. Totaling a day and ranking the
best 20 patches then take about 0.3 s each, and ranking needs about 300 MB more. Sweeping and
totaling use all cores, unless you call `sunhours_limit_threads`.

With a ceiling, horizons take six bytes (2.5 GB for that map in 64 directions), and sweeping takes
about twice as long, or nearly three times on level ground, however many holes there are. Totaling
sure minutes takes as long as totaling minutes, and ranking by them up to twice the other ranking's
time and memory. Keeping thousands of sites adds about a tenth to that time, and a byte for
each cell.

## What's proved, and what's tested
These are proved for every call that returns. Those about the sun rely on the computed directions
and angles, whose accuracy is only tested.
- **Horizons.** A horizon is the steepest known ground on its sight line, read wherever the line
  crosses a column or a row. It's level if none rises, and overhead for a missing cell. It's
  uncertain exactly when the line touches a missing cell (even at a corner), passes between a
  missing cell's center and its neighbor's, or leaves the map within the margin.
- **Minutes.** A cell gets exactly the minutes in which the sun is above its computed horizon, on
  the nearest sight line on each side of the sun. It never gets more than the table contains, or any
  from a sun at or below level, even on a summit. A missing cell gets none.
- **Marks.** A cell is marked exactly when, while the sun is up, one of those two sight lines is
  uncertain or a missing cell's center lies between them. So it's marked if any straight line
  between the two touches a missing cell. For a sun exactly on a direction's azimuth, only that
  sight line counts.
- **Ceilings.** A ceiling changes no horizon, minute or mark.
- **Sure minutes.** A row of the table is sure for a cell exactly when the cell is credited with it,
  and either the row doesn't mark the cell, or its sun clears the ceiling at the nearest unknown
  ground that causes the mark. A cell's sure minutes are never more than its minutes, and equal them
  if it has no mark.
- **Patches** are on the map, are level, and never overlap each other, an excluded cell or a missing
  one. Each has the right totals and relief, and is marked exactly when one of its cells is. One
  that isn't in use gets some sun, and each of its cells has the least sure minutes that you asked
  for. That's by the grids that you pass, since nothing checks that they came from this map.
- **Ranking.** In every ranking, patches come best first, and are no more than were asked for. A
  square that meets the request is left out only if it overlaps a listed patch that's better or in
  use, or if the list is full and each patch in it is better or in use.
- **Sites in use.** A list has every one. With none, it's exactly the list that
  `sunhours_rank_sure_patches` gives.
- **Refusals.** Sweeping, totaling and ranking refuse bad input and sites that can't be kept, and
  nothing else. A call that's refused writes nothing to your grids.
- **Arithmetic.** In the library's own code, no index is out of range and no sum overflows, apart
  from the checks below.

One rule is proved only in part.
- **Filling the holes, up to the ceiling, takes away no sure minute.** It's proved that the new
  ground under a sight line is no higher than the ceiling, and no nearer than was allowed for. That
  the cell then keeps its sure minutes is only tested.

These are checked at run time, where a failure would abort the process.
- The directions' azimuths start at north and go around in order. All 45 compasses are tested.
- A slope's angle comes out between level and overhead.
- A square's minutes fit in 64 bits, as they do unless it has over 10^14 cells.

The rest is only tested.
- Floating point gives each direction's azimuth, its step's length and a slope's angle, rounded up.
  Those, and which way each direction runs, are checked against tangents, tilted planes in every
  compass, and valleys whose sun is worked out by hand.
- Tests check which `sunhours_Problem` and index a refusal gives, and what
  `sunhours_Horizons_azimuth` returns.
- test/hosts.sh tests the C interface, a map of real size and both examples on this page. It also
  checks that no cell of the demo loses a sure minute to land beyond its map, up to its ceiling.
- src/advice.tests acts out the advice on directions, on a refused site and on what to repeat.
- Time and memory were only measured.

Horizons, minutes, sure minutes and all the rankings are also compared with plain versions. For
horizons, that covers every direction of every compass, maps of up to 100 x 100, and cells of up to
a kilometer. On small maps, horizons are also compared with every slope between two centers that
their lines meet, marks with the line that each sun's azimuth gives, and sure minutes with the sun
that's left once the holes are filled in.
