// Maps a day's sun in a valley at 28 degrees north, and suggests where to dry refuse.
#include <stdio.h>
#include <stdlib.h>
#include "sunhours.h"
#include "valley.h"

// The map has to reach well past the sites on each side that the sun shines from, or little of
// their sun is sure. This one goes on for about 2 km or more to their east, south and west.
enum { WIDTH = 64, HEIGHT = 32, CELLS = WIDTH * HEIGHT, CELL_SIZE = 90000, SIDE = 3 };
enum { SUN_ROWS = 288, LATITUDE = 28, DECLINATION = -10 };  // Late October.
enum { DIRECTIONS = 64, LEAST_SURE_MINUTES = 360 };

// The land beyond the map is unknown, so a ridge could matter however far off the edge is.
static const int64_t EDGE_MARGIN = INT64_MAX;

// No ground in the map's hole, or anywhere beyond its edge, is above 6,500 m.
enum { CEILING = 6500000 };

static int32_t elevations[CELLS];
static uint16_t minutes[CELLS], sure_minutes[CELLS];
static uint8_t uncertain[CELLS], excluded[CELLS];

static void load_map(void) {
  for (int y = 0; y < HEIGHT; y++) {
    for (int x = 0; x < WIDTH; x++) {
      bool is_tent = 33 <= x && x < 43 && 3 <= y && y < 7;
      elevations[y * WIDTH + x] = valley_elevation((double)x / WIDTH, (double)y / HEIGHT);
      excluded[y * WIDTH + x] = is_tent;
    }
  }
  elevations[1 * WIDTH + 20] = sunhours_missing;
}

static char symbol(int x, int y, sunhours_SurePatchList patches) {
  for (size_t i = 0; i < patches.size; i++) {
    sunhours_Patch patch = patches.data[i].patch;
    if (patch.x <= x && x < patch.x + SIDE && patch.y <= y && y < patch.y + SIDE) return 'A' + i;
  }
  int cell = y * WIDTH + x;
  if (elevations[cell] == sunhours_missing) return '?';
  if (excluded[cell]) return 'x';
  return " .:-=+*******"[sure_minutes[cell] / 120];
}

static void print_report(sunhours_SurePatchList patches) {
  for (int y = 0; y < HEIGHT; y++) {
    for (int x = 0; x < WIDTH; x++) putchar(symbol(x, y, patches));
    putchar('\n');
  }
  puts("Hours of sure sun: . 2+  : 4+  - 6+  = 8+  + 10+  * 12+    x excluded  ? missing\n");
  for (size_t i = 0; i < patches.size; i++) {
    sunhours_Patch patch = patches.data[i].patch;
    printf("%c: column %d, row %d, %d minutes of sun, %d of them sure, %.1f m of relief\n",
           (int)('A' + i), (int)patch.x, (int)patch.y, (int)(patch.total_minutes / (SIDE * SIDE)),
           (int)(patches.data[i].sure_minutes / (SIDE * SIDE)), patch.relief / 1000.0);
  }
}

static void give_up(const char *job, sunhours_Problem problem) {
  fprintf(stderr, "Can't %s: problem %d in sunhours.h\n", job, problem.kind);
  exit(1);
}

int main(void) {
  load_map();
  sunhours_Terrain terrain = {
    .width = WIDTH, .height = HEIGHT, .cell_size = CELL_SIZE, .elevations = {elevations, CELLS},
  };
  sunhours_HorizonsOrProblem swept =
    sunhours_Horizons_with_ceiling(&terrain, DIRECTIONS, EDGE_MARGIN, CEILING);
  if (swept.kind == sunhours_HorizonsOrProblem_failed) give_up("sweep the map", swept.failed);

  sunhours_Sun suns[SUN_ROWS];
  fill_sun_table(suns, SUN_ROWS, LATITUDE, DECLINATION);
  sunhours_NothingOrProblem filled = sunhours_fill_sunlight(
    &swept.ok, (sunhours_SunSlice){suns, SUN_ROWS},
    (sunhours_MutableU16Slice){minutes, CELLS}, (sunhours_MutableBytes){uncertain, CELLS});
  if (filled.kind == sunhours_NothingOrProblem_failed) give_up("total the sun", filled.failed);

  // An uncertain cell may get less sun than it seems to, so sites are chosen by what's sure.
  filled = sunhours_fill_sure_minutes(
    &swept.ok, (sunhours_SunSlice){suns, SUN_ROWS},
    (sunhours_MutableU16Slice){sure_minutes, CELLS});
  sunhours_drop_Horizons(&swept.ok);
  if (filled.kind == sunhours_NothingOrProblem_failed) give_up("total the sure sun", filled.failed);

  sunhours_Survey survey = {
    .terrain = terrain,
    .minutes = {minutes, CELLS},
    .uncertain = {uncertain, CELLS},
    .excluded = {excluded, CELLS},
  };
  sunhours_Request request = {.side = SIDE, .max_relief = 5000, .count = 4};
  sunhours_SurePatchListOrProblem ranked = sunhours_rank_sure_patches(
    &survey, &request, (sunhours_U16Slice){sure_minutes, CELLS}, LEAST_SURE_MINUTES);
  if (ranked.kind == sunhours_SurePatchListOrProblem_failed) give_up("rank sites", ranked.failed);

  print_report(ranked.ok);
  sunhours_drop_SurePatchList(&ranked.ok);
  return 0;
}
