// Runs the library on maps of a real size, and on the longest that it allows, and prints the times.
#include <stdio.h>
#include <stdlib.h>
#include <time.h>
#include "expect.h"
#include "sunhours.h"
#include "valley.h"

static void report_time(const char *job) {
  static double last;
  struct timespec clock;
  clock_gettime(CLOCK_MONOTONIC, &clock);
  double now = clock.tv_sec + clock.tv_nsec / 1e9;
  if (job) printf("%5.2f s  %s\n", now - last, job);
  last = now;
}

static void *zeroed(size_t count, size_t size) {
  void *memory = calloc(count, size);
  EXPECT(memory != NULL);
  return memory;
}

// Ranks all the patches there are, and checks that no cell is excluded or used twice.
static void test_all_patches(sunhours_Survey survey, int side) {
  sunhours_Request request = {.side = side, .max_relief = INT64_MAX, .count = INT64_MAX};
  sunhours_PatchListOrProblem ranked = sunhours_rank_patches(&survey, &request);
  EXPECT(ranked.kind == sunhours_PatchListOrProblem_ok && ranked.ok.size > 0);

  bool *is_used = zeroed(survey.excluded.size, sizeof *is_used);
  for (size_t i = 0; i < ranked.ok.size; i++) {
    sunhours_Patch patch = ranked.ok.data[i];
    EXPECT(i == 0 || patch.total_minutes <= ranked.ok.data[i - 1].total_minutes);
    for (int k = 0; k < side * side; k++) {
      size_t cell = (patch.y + k / side) * survey.terrain.width + patch.x + k % side;
      EXPECT(!is_used[cell] && !survey.excluded.data[cell]);
      is_used[cell] = true;
    }
  }
  free(is_used);
  sunhours_drop_PatchList(&ranked.ok);
}

// Keeps every tenth site of a ranking. They'd be chosen anyway, so the list comes back the same.
static void test_keeping_sites(
  sunhours_Survey survey, sunhours_Request request, sunhours_U16Slice sure,
  sunhours_SurePatchList usual) {
  size_t count = usual.size / 10;
  sunhours_SiteInUse *in_use = zeroed(count, sizeof *in_use);
  for (size_t i = 0; i < count; i++) {
    sunhours_Patch patch = usual.data[usual.size - 1 - 10 * i].patch;
    in_use[i] = (sunhours_SiteInUse){.x = patch.x, .y = patch.y};
  }

  sunhours_SurePatchListOrProblem ranked = sunhours_rank_keeping_sites(
    &survey, &request, sure, 0, (sunhours_SiteInUseSlice){in_use, count});
  EXPECT(ranked.kind == sunhours_SurePatchListOrProblem_ok && ranked.ok.size == usual.size);
  for (size_t i = 0; i < usual.size; i++) {
    sunhours_SurePatch site = ranked.ok.data[i], expected = usual.data[i];
    EXPECT(site.patch.x == expected.patch.x && site.patch.y == expected.patch.y);
    EXPECT(site.sure_minutes == expected.sure_minutes);
  }
  sunhours_drop_SurePatchList(&ranked.ok);
  free(in_use);
}

// Sweeps the surveyed map again, under a ceiling that's 100 m above the ground beside its one hole.
static void test_sure_minutes(sunhours_Survey survey, sunhours_SunSlice suns, size_t hole) {
  size_t cells = survey.minutes.size, width = survey.terrain.width;
  int32_t ceiling = survey.terrain.elevations.data[hole + 1] + 100000;
  sunhours_HorizonsOrProblem swept =
    sunhours_Horizons_with_ceiling(&survey.terrain, 32, 0, ceiling);
  EXPECT(swept.kind == sunhours_HorizonsOrProblem_ok);
  report_time("sweep them with a ceiling");

  uint16_t *sure = zeroed(cells, sizeof *sure);
  sunhours_NothingOrProblem filled =
    sunhours_fill_sure_minutes(&swept.ok, suns, (sunhours_MutableU16Slice){sure, cells});
  EXPECT(filled.kind == sunhours_NothingOrProblem_ok);
  sunhours_drop_Horizons(&swept.ok);
  const uint16_t *minutes = survey.minutes.data;
  size_t marked = 0, in_doubt = 0;
  for (size_t cell = 0; cell < cells; cell++) {
    EXPECT(survey.uncertain.data[cell] ? sure[cell] <= minutes[cell] : sure[cell] == minutes[cell]);
    marked += survey.uncertain.data[cell];
    in_doubt += sure[cell] + 10 < minutes[cell];
  }

  // The hole could take hours from its neighbor, but little from most of the cells that it marks.
  EXPECT(sure[hole - width] + 120 < minutes[hole - width] && in_doubt < marked / 10);
  report_time("total their sure minutes");

  sunhours_Request request = {.side = 2, .max_relief = INT64_MAX, .count = 50000};
  sunhours_SurePatchListOrProblem ranked =
    sunhours_rank_sure_patches(&survey, &request, (sunhours_U16Slice){sure, cells}, 0);
  EXPECT(ranked.kind == sunhours_SurePatchListOrProblem_ok && ranked.ok.size == 50000);
  for (size_t i = 0; i < ranked.ok.size; i++) {
    sunhours_SurePatch site = ranked.ok.data[i];
    const uint16_t *corner = &sure[site.patch.y * width + site.patch.x];
    EXPECT(site.sure_minutes == corner[0] + corner[1] + corner[width] + corner[width + 1]);
    EXPECT(i == 0 || site.sure_minutes <= ranked.ok.data[i - 1].sure_minutes);
  }
  report_time("rank the best 50,000 patches of 2 x 2 by them");
  test_keeping_sites(survey, request, (sunhours_U16Slice){sure, cells}, ranked.ok);
  report_time("rank them again, with 5,000 sites in use");
  sunhours_drop_SurePatchList(&ranked.ok);
  free(sure);
}

// This is 20 km square at 8 m, with rough ground and a sun position for each minute.
static void test_whole_valley(void) {
  enum { SIZE = 2500, CELLS = SIZE * SIZE, SUN_ROWS = 1440 };
  int32_t *elevations = zeroed(CELLS, sizeof *elevations);
  uint16_t *minutes = zeroed(CELLS, sizeof *minutes);
  uint8_t *uncertain = zeroed(CELLS, 1), *excluded = zeroed(CELLS, 1);
  for (int cell = 0; cell < CELLS; cell++) {
    double east = (double)(cell % SIZE) / SIZE, south = (double)(cell / SIZE) / SIZE;
    elevations[cell] = 3 * valley_elevation(east, south) + rand() % 1000;
    excluded[cell] = cell % 400009 == 0;
  }
  elevations[CELLS / 2] = sunhours_missing;
  sunhours_Sun suns[SUN_ROWS];
  fill_sun_table(suns, SUN_ROWS, 28, 0);
  report_time(NULL);

  sunhours_Terrain terrain = {
    .width = SIZE, .height = SIZE, .cell_size = 8000, .elevations = {elevations, CELLS},
  };
  sunhours_HorizonsOrProblem swept = sunhours_Horizons_new(&terrain, 32, 0);
  EXPECT(swept.kind == sunhours_HorizonsOrProblem_ok);
  report_time("sweep 2,500 x 2,500 cells in 32 directions");

  sunhours_NothingOrProblem filled = sunhours_fill_sunlight(
    &swept.ok, (sunhours_SunSlice){suns, SUN_ROWS},
    (sunhours_MutableU16Slice){minutes, CELLS}, (sunhours_MutableBytes){uncertain, CELLS});
  EXPECT(filled.kind == sunhours_NothingOrProblem_ok);
  sunhours_drop_Horizons(&swept.ok);
  for (int cell = 0; cell < CELLS; cell++) EXPECT(minutes[cell] <= 720);  // It's the equinox.
  EXPECT(minutes[CELLS / 2] == 0 && uncertain[CELLS / 2 + SIZE - 1]);

  // The hole is on the west edge. The afternoon sun passes over it for each cell to its northeast,
  // but never stands in the north for the cells that are well to its south.
  for (int x = 0; x < SIZE; x++) {
    for (int y = 0; y < SIZE / 2; y++) EXPECT(uncertain[y * SIZE + x]);
    for (int y = SIZE / 2 + 2; y < SIZE; y++) EXPECT(!uncertain[y * SIZE + x]);
  }
  report_time("total 1,440 sun positions");

  sunhours_Survey survey = {
    .terrain = terrain,
    .minutes = {minutes, CELLS},
    .uncertain = {uncertain, CELLS},
    .excluded = {excluded, CELLS},
  };
  sunhours_Request request = {.side = 3, .max_relief = 1000, .count = 20};
  sunhours_PatchListOrProblem ranked = sunhours_rank_patches(&survey, &request);
  EXPECT(ranked.kind == sunhours_PatchListOrProblem_ok && ranked.ok.size == 20);
  sunhours_drop_PatchList(&ranked.ok);
  report_time("rank the best 20 level patches");

  test_all_patches(survey, 2);
  report_time("rank every patch of 2 x 2");
  test_all_patches(survey, 200);
  report_time("rank every patch of 200 x 200");
  test_sure_minutes(survey, (sunhours_SunSlice){suns, SUN_ROWS}, CELLS / 2);
  free(elevations);
  free(minutes);
  free(uncertain);
  free(excluded);
}

// The lowest cell looks down the longest row, over a rise that's just too low to hide the highest.
static void test_longest_row(void) {
  enum { CELLS = sunhours_max_side, EAST = 2 };
  int32_t *elevations = zeroed(CELLS, sizeof *elevations);
  for (int cell = 0; cell < CELLS; cell++) elevations[cell] = -INT32_MAX;
  elevations[CELLS / 2] = 0;
  elevations[CELLS - 1] = INT32_MAX;
  report_time(NULL);

  sunhours_Terrain terrain = {
    .width = CELLS, .height = 1, .cell_size = 1000, .elevations = {elevations, CELLS},
  };
  sunhours_HorizonsOrProblem swept = sunhours_Horizons_new(&terrain, 8, 0);
  EXPECT(swept.kind == sunhours_HorizonsOrProblem_ok);
  EXPECT(sunhours_Horizons_at(&swept.ok, 0, 0, EAST).value.angle == 1503);
  report_time("sweep the longest row");
  sunhours_drop_Horizons(&swept.ok);

  // If that highest cell goes missing, the highest ceiling stands in for it.
  elevations[CELLS / 2] = -INT32_MAX;
  elevations[CELLS - 1] = sunhours_missing;
  swept = sunhours_Horizons_with_ceiling(&terrain, 8, 0, INT32_MAX);
  EXPECT(swept.kind == sunhours_HorizonsOrProblem_ok);
  sunhours_Sun suns[] = {
    {.azimuth = 9000, .altitude = 1503, .minutes = 20},
    {.azimuth = 9000, .altitude = 1504, .minutes = 40},
  };
  uint16_t *sure = zeroed(CELLS, sizeof *sure);
  sunhours_NothingOrProblem filled = sunhours_fill_sure_minutes(
    &swept.ok, (sunhours_SunSlice){suns, 2}, (sunhours_MutableU16Slice){sure, CELLS});
  EXPECT(filled.kind == sunhours_NothingOrProblem_ok && sure[0] == 40);
  report_time("sweep it with a ceiling, and total its sure minutes");
  sunhours_drop_Horizons(&swept.ok);
  free(sure);
  free(elevations);
}

int main(void) {
  test_whole_valley();
  test_longest_row();
}
