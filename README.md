# Sun Hours Below the Peaks
A library that a C program calls to find level, sunny sites in a deep valley. It sweeps an elevation
grid for each cell's horizons, fills a grid of sunlit minutes from a table of sun positions, and
ranks square patches outside the excluded ground. It reads no files, and the grids stay yours.

## Build it and run the demo
    stet release sunhours.stet --lib c -o dist/c
    cc -O2 -iquote dist/c hosts/c/demo.c dist/c/libsunhours.a -pthread -lm -o dist/demo
    dist/demo

The demo draws a day's sun in a made-up valley, and suggests four sites. Start from its source,
hosts/c/demo.c. The header, dist/c/sunhours.h, describes every field and every refusal.

## The calls
| Call | What it does |
|-|-|
| `sunhours_Horizons_new` | Sweeps a map, once for any number of days. Free it with `sunhours_drop_Horizons` |
| `sunhours_Horizons_at`, `sunhours_Horizons_azimuth` | Read one horizon, and where a direction points |
| `sunhours_fill_sunlight` | Fills your grids of sunlit minutes and uncertain marks |
| `sunhours_rank_patches` | Lists patches, best first. Free the list with `sunhours_drop_PatchList` |

- Grids are in rows from north to south, each from west to east, and cells are square.
- Lengths are in millimeters. Turn your map's no-data value into `sunhours_missing`.
- Angles are in hundredths of a degree, and azimuths run clockwise from the grid's north.
- An uncertain cell may get less sun than it's credited with. A cell is uncertain if it looks toward
  the sun across a missing cell, or over an edge of the map that's within the margin that you give.
- Bad input is refused with a `sunhours_Problem`. Running out of memory, or passing an output grid
  that overlaps another argument, aborts the process unless the call is inside `sunhours_TRY`.

**How many directions?** Any multiple of 8 up to 360, and 64 is a good start. Between two directions
the higher horizon holds, so too few understate the sun. In an east-west valley where the sun skims
the wall for all of its 720 minutes, 32 directions credit 596 of them, 64 credit 652 and 128 credit
684. A spire or a hole that lies wholly between two sight lines isn't seen.

**Time and memory.** Horizons take two bytes for each cell and direction. On four cores, a map of
2,500 x 2,500 cells is swept in about 3.5 s with 32 directions (400 MB), or 9 s with 64 (800 MB).
Totaling a day and ranking the best 20 patches then take about 0.3 s each. Sweeping and totaling use
all cores, unless you call `sunhours_limit_threads`.

## What's proved, and what's tested
Proved, for every call that returns:
- A cell gets exactly the minutes in which the sun is above its computed horizon, in the direction
  on each side of the sun. It never gets more minutes than the table contains.
- A cell is marked uncertain exactly when one of those horizons is, while the sun is up.
- `fill_sunlight` refuses only a bad table or a grid of the wrong size, and then writes nothing.
- Suggested patches are on the map, never overlap each other or an excluded cell, and are no more
  than were asked for.

Only tested:
- The horizons themselves, and which of them are uncertain. They're compared with a plain version
  that looks out from each cell, and with valleys whose sun can be worked out by hand.
- That the directions go around in order, so that the two which are chosen are the nearest.
- That patches are level, come best first, have the right totals and marks, and that none is passed
  over. They're compared with a plain version that searches every square.
- The C interface, and a map of real size, by test/hosts.sh.

Indexes and sums that aren't proved safe are checked at run time.
