# Reviews

## 2027-01-08, at 2bf3571
**No bug was found.** Everything was tried from C, against the library as README.md builds it.

- **Keeping sites.** Two million random calls on four threads matched a separate plain ranking, in
  each list and in each refusal's problem and index. They had many ties, repeated sites, and extreme
  elevations, sides, counts and places. A list that's given back as the sites in use returns as is.
- **Horizons and marks.** On 6,000 random maps, in up to 360 directions, horizons matched plain
  geometry, and a cell was marked whenever its line to the sun met a hole.
- **Sure minutes.** None was lost when those maps' holes were filled up to the ceiling, or when a
  map with the largest margin was put inside a ring of ground at the ceiling.
- **Size.** 5,000 sites in use weren't noticeably slower than none, on maps of up to 10,000 x 10,000
  (25 s and 7.4 GB either way). A million sites, maps of 16,000,000 x 2 and a memory limit under
  `sunhours_TRY` gave no trouble. Sweeping 2,500 x 2,500 in 64 directions took 15 s, or under 30 s
  with a ceiling, even with half of the cells missing. Ranking that map takes about 1 s, but took up
  to 10 s when the patches asked for would cover much of it.

### For the owner to decide
Each of these follows a rule or a limit that README.md or NOTES.md gives, but could hurt a crew.

1. **The demo's sites are less sure than it says.** Its margin is 150 m, and its best three sites
   lie just that far from the south edge. It prints 478 minutes, all sure, for (25, 24). With 32
   more rows of the same valley, all below its ceiling, that site gets 381, and the others lose 75
   to 102 each. With a margin of 600 m, none of the four has a sure minute. Callers are told to
   start from the demo. Should it use a margin that covers its ridges, or warn that it doesn't?
2. **One site that can't be kept costs the whole list** (NOTES.md's first question). On the ticket's
   map with (9, 0) and (3, 0) in use, raising cell (3, 0) by 1 mm gives `site_not_level` at index 1.
   If it's excluded or missing, that's `site_unusable`. The ticket has each site suggested again,
   and gives neither refusal. A site that's given twice is refused too, as `site_overlaps`.
3. **Leaving a refused site out, as README.md advises, can put a new site on its racks.** Take a
   level 6 x 2 map with 60 sure minutes everywhere, a side of 2 and no relief allowed. With cell
   (0, 0) 1 mm up, the site (0, 0) is refused. Without it, (1, 0) is suggested, which overlaps it.
   Excluding its cells as well gives (2, 0). Should the advice say to do both?
4. **Rule 9 has an exception, for a sun exactly on a swept azimuth.** Take a level 443 x 505 map of
   10 m cells with (442, 0) missing, 64 directions, no margin, and 60 minutes of sun at 41.19°, 30°
   up. The line from (0, 504) clips the hole's corner by 6 mm, yet the cell has 60 sure minutes and
   no mark. That's harmless at this size, but the rule is stated without it.
5. **Sun can be sure though known ground hides it,** by two limits that the owner has settled. These
   have 10 m cells, 64 directions, no margin, and 60 minutes of sun 30° up. On a 41 x 41 map,
   (20, 0) has all 60 sure at 177.14°, behind a 1 km spire at (22, 40). On a 4 x 4 map, (0, 0) has
   all 60 sure at 135°, behind a diagonal of 100 m cells.
6. **A ceiling that's far too low is accepted,** if the hole's rim is lower still. On a level 1 x 12
   map with a hole at one end, a ceiling of 1 mm makes a sun 30° over the hole sure at the other.

## 2027-01-08, a second review, at 77453a9
**No bug was found.** This looked where the review above didn't, again from C, against the library
as README.md builds it.

- **Floating point.** 264,000 slopes within 2 mm of a whole hundredth of a degree, or at the limits,
  were rounded up just as in 128-bit arithmetic, for cell sizes from 1 mm to the largest. All 45
  compasses have the right azimuths. Ties at 45° and at the margin are exact, on steps like (3, 4).
- **Turning a map.** On 3,000 maps, some with extreme elevations, cell sizes and margins, no minute,
  mark or sure minute changed when the map and its suns were mirrored or turned, the map was scaled
  and given another datum, and the table's rows were split and reordered.
- **Sun tables.** Minutes matched the horizons as read, for empty tables, totals of 65,535, and suns
  at 360°, overhead, on a horizon or 0.01° off a direction. Bad tables gave the right problem and
  row, and wrote nothing.
- **Against traced sun.** 600 sites were suggested in 20 made-up mountain ranges, in three seasons.
  With 64 directions, they had from 48 fewer sure minutes to 5 more than tracing each sun gives. On
  about 30,000 small maps, ground at the ceiling in the holes and within a short margin took no sure
  minute. One was lost to ground beyond the margin, as README.md allows.
- **Inside a C program.** Answers were the same with twelve threads sharing one sweep, after a fork,
  under timer signals, and in every rounding mode with traps on. Failing each allocation of a sweep
  or a ranking in turn, under `sunhours_TRY`, caused no crash or leak. Valgrind finds no error in
  the demo. The callers from three earlier versions build unchanged, and pass.
- **Time.** Domes, bowls, noise, long thin maps and sides of 2,048 and 4,096 all sweep within a
  factor of two of the same time for each cell. 344 directions take about 40% longer than 360.

### For the owner to decide
The six above are still open. None of these breaks a rule either.

7. **Too few directions can also overstate the sun,** though README.md's advice on choosing them
   says only that they understate it. No narrow peak is needed. Take a 3 x 3 plane of 10 m cells
   that rises 4 m for each column and 10 m for each row, no margin, and 60 minutes of sun at 158.2°,
   46° up. The slope that way is 47.12°, yet with 8 directions (1, 1) has all 60, sure and unmarked.
   With 16 it has none. In the mountains above, suggested sites had up to 43 sure minutes too many
   with 8 directions, and 23 with 16 or 32. Should the advice warn against fewer than 64?
8. **Grids from before a map was corrected are ranked as if they were right.** On a level 2 x 12 map
   of 10 m cells, with 8 directions and no margin, total 60 minutes of sun at 180°, 30° up. Raise
   the last row by 100 m, and rank without sweeping again. (0, 0) is suggested with 240 sure minutes
   and no mark, though it now gets none. README.md's advice for a refused site is to change the grid
   and call again. Should it add that new elevations need a new sweep?
9. **A short list doesn't mean that there's no room.** On a level 4 x 2 map with 60, 61, 61 and 60
   sure minutes by column, asking for two patches of side 2 gives only (1, 0). With 60 everywhere it
   gives (0, 0) and (2, 0). So one more minute costs a small terrace half of its sites. NOTES.md
   gives the rule. Should README.md's limits give it too?
10. **The demo doesn't compile with `-std=c99`, `c11` or `c17`,** where `M_PI` is undeclared.
    README.md's command works, and so does the library's header under all three. But callers are
    told to start from the demo.

## 2027-01-08, the owner's decisions
Points 1, 3, 7, 8 and 10 are mended, in the demo and in README.md. The others stand as limits.
