// Tests the library through its C interface.
#include <stdio.h>
#include <string.h>
#include "expect.h"
#include "sunhours.h"

#define COUNT(array) (sizeof(array) / sizeof(array)[0])

enum { WIDTH = 4, HEIGHT = 3, CELLS = WIDTH * HEIGHT, EAST = 2, SOUTH = 4 };

// A yard with a wall along its east side, in which the map has a hole.
static const int32_t elevations[CELLS] = {
  0, 0, 0, 1000,
  0, 0, 0, 1000,
  0, 0, 0, sunhours_missing,
};
static const sunhours_Terrain yard = {
  .width = WIDTH, .height = HEIGHT, .cell_size = 1000, .elevations = {elevations, CELLS},
};

static sunhours_Horizons sweep_yard(void) {
  sunhours_HorizonsOrProblem swept = sunhours_Horizons_new(&yard, 8, 0);
  EXPECT(swept.kind == sunhours_HorizonsOrProblem_ok);
  return swept.ok;
}

static void test_horizons(void) {
  sunhours_Horizons horizons = sweep_yard();
  EXPECT(sunhours_Horizons_azimuth(&horizons, EAST).value == 9000);

  sunhours_HorizonOrNone wall = sunhours_Horizons_at(&horizons, 2, 0, EAST);
  EXPECT(wall.is_some && wall.value.angle == 4500 && !wall.value.is_uncertain);
  EXPECT(sunhours_Horizons_at(&horizons, 0, 2, EAST).value.is_uncertain);
  EXPECT(!sunhours_Horizons_at(&horizons, 0, HEIGHT, SOUTH).is_some);
  sunhours_drop_Horizons(&horizons);
}

static void test_sunlight(void) {
  sunhours_Horizons horizons = sweep_yard();
  sunhours_Sun suns[] = {
    {.azimuth = 9000, .altitude = 2000, .minutes = 60},
    {.azimuth = 18000, .altitude = 6000, .minutes = 120},
    {.azimuth = 27000, .altitude = -500, .minutes = 30},
  };
  uint16_t minutes[CELLS];
  uint8_t uncertain[CELLS];
  sunhours_SunSlice table = {suns, COUNT(suns)};
  sunhours_MutableU16Slice minutes_out = {minutes, CELLS};
  sunhours_MutableBytes uncertain_out = {uncertain, CELLS};

  sunhours_NothingOrProblem filled =
    sunhours_fill_sunlight(&horizons, table, minutes_out, uncertain_out);
  const uint16_t expected[CELLS] = {180, 120, 120, 180, 180, 120, 120, 180, 180, 180, 180, 0};
  const uint8_t expected_marks[CELLS] = {0, 0, 0, 1, 0, 0, 0, 1, 1, 1, 1, 1};
  EXPECT(filled.kind == sunhours_NothingOrProblem_ok);
  EXPECT(memcmp(minutes, expected, sizeof minutes) == 0);
  EXPECT(memcmp(uncertain, expected_marks, sizeof uncertain) == 0);

  suns[1].minutes = -1;
  filled = sunhours_fill_sunlight(&horizons, table, minutes_out, uncertain_out);
  EXPECT(filled.kind == sunhours_NothingOrProblem_failed);
  EXPECT(filled.failed.kind == sunhours_Problem_bad_sun && filled.failed.bad_sun == 1);
  EXPECT(memcmp(minutes, expected, sizeof minutes) == 0);
  sunhours_drop_Horizons(&horizons);
}

static void test_patches(void) {
  const uint16_t minutes[CELLS] = {9, 9, 5, 9, 9, 8, 5, 9, 1, 1, 1, 0};
  const uint8_t uncertain[CELLS] = {[2] = 1};
  const uint8_t excluded[CELLS] = {[0] = 255};
  sunhours_Survey survey = {
    .terrain = yard,
    .minutes = {minutes, CELLS},
    .uncertain = {uncertain, CELLS},
    .excluded = {excluded, CELLS},
  };

  // The sunniest square is excluded, the next is against the wall, and the rest overlap the third.
  sunhours_Request request = {.side = 2, .max_relief = 100, .count = 5};
  sunhours_PatchListOrProblem ranked = sunhours_rank_patches(&survey, &request);
  EXPECT(ranked.kind == sunhours_PatchListOrProblem_ok && ranked.ok.size == 1);
  sunhours_Patch best = ranked.ok.data[0];
  EXPECT(best.x == 1 && best.y == 0 && best.total_minutes == 27);
  EXPECT(best.relief == 0 && best.is_uncertain);
  sunhours_drop_PatchList(&ranked.ok);

  request.side = 1;
  ranked = sunhours_rank_patches(&survey, &request);
  EXPECT(ranked.kind == sunhours_PatchListOrProblem_failed);
  EXPECT(ranked.failed.kind == sunhours_Problem_bad_request);
}

static void expect_sure_minutes(sunhours_Horizons *horizons, const uint16_t *expected) {
  sunhours_Sun suns[] = {
    {.azimuth = 9000, .altitude = 3000, .minutes = 60},
    {.azimuth = 27000, .altitude = 3000, .minutes = 5},
  };
  uint16_t sure[CELLS];
  sunhours_NothingOrProblem filled = sunhours_fill_sure_minutes(
    horizons, (sunhours_SunSlice){suns, COUNT(suns)}, (sunhours_MutableU16Slice){sure, CELLS});
  EXPECT(filled.kind == sunhours_NothingOrProblem_ok);
  EXPECT(memcmp(sure, expected, sizeof sure) == 0);
}

static void test_sure_minutes(void) {
  sunhours_Horizons horizons = sweep_yard();
  expect_sure_minutes(&horizons, (uint16_t[]){65, 65, 5, 65, 65, 65, 5, 65, 5, 5, 5, 0});
  sunhours_drop_Horizons(&horizons);

  // If the hole is no higher than the wall, it can't shade the far end of its row.
  sunhours_HorizonsOrProblem swept = sunhours_Horizons_with_ceiling(&yard, 8, 0, 1000);
  EXPECT(swept.kind == sunhours_HorizonsOrProblem_ok);
  expect_sure_minutes(&swept.ok, (uint16_t[]){65, 65, 5, 65, 65, 65, 5, 65, 65, 5, 5, 0});
  sunhours_drop_Horizons(&swept.ok);

  swept = sunhours_Horizons_with_ceiling(&yard, 8, 0, 999);
  EXPECT(swept.kind == sunhours_HorizonsOrProblem_failed);
  EXPECT(swept.failed.kind == sunhours_Problem_ceiling_too_low);
}

static void test_horizons_outlive_elevations(void) {
  const int32_t row[] = {0, 0, 10000, sunhours_missing};
  int32_t *ground = malloc(sizeof row);
  EXPECT(ground != NULL);
  memcpy(ground, row, sizeof row);
  sunhours_Terrain map = {.width = 4, .height = 1, .cell_size = 10000, .elevations = {ground, 4}};
  sunhours_HorizonsOrProblem swept = sunhours_Horizons_with_ceiling(&map, 8, 0, 20000);
  EXPECT(swept.kind == sunhours_HorizonsOrProblem_ok);

  // A compiler may drop a plain write to memory that's about to be freed.
  for (int cell = 0; cell < 4; cell++) ((volatile int32_t *)ground)[cell] = 0;
  free(ground);

  sunhours_Sun suns[] = {
    {.azimuth = 9000, .altitude = 3000, .minutes = 20},
    {.azimuth = 9000, .altitude = 5000, .minutes = 40},
  };
  sunhours_SunSlice table = {suns, COUNT(suns)};
  uint16_t minutes[4], sure[4];
  uint8_t uncertain[4];
  sunhours_NothingOrProblem filled = sunhours_fill_sunlight(
    &swept.ok, table,
    (sunhours_MutableU16Slice){minutes, 4}, (sunhours_MutableBytes){uncertain, 4});
  EXPECT(filled.kind == sunhours_NothingOrProblem_ok);
  filled = sunhours_fill_sure_minutes(&swept.ok, table, (sunhours_MutableU16Slice){sure, 4});
  EXPECT(filled.kind == sunhours_NothingOrProblem_ok);
  sunhours_drop_Horizons(&swept.ok);

  EXPECT(memcmp(minutes, (uint16_t[]){60, 40, 60, 0}, sizeof minutes) == 0);
  EXPECT(memcmp(sure, (uint16_t[]){40, 0, 0, 0}, sizeof sure) == 0);
  EXPECT(memcmp(uncertain, (uint8_t[]){1, 1, 1, 1}, sizeof uncertain) == 0);
}

static void test_sure_patches(void) {
  const uint16_t minutes[CELLS] = {9, 9, 5, 9, 9, 8, 5, 9, 1, 1, 1, 0};
  uint16_t sure[CELLS] = {1, 4, 5, 0, 1, 4, 5, 0, 1, 1, 1, 0};
  const uint8_t uncertain[CELLS] = {1, 1, 0, 1, 1, 1, 0, 1}, excluded[CELLS] = {0};
  sunhours_Survey survey = {
    .terrain = yard,
    .minutes = {minutes, CELLS},
    .uncertain = {uncertain, CELLS},
    .excluded = {excluded, CELLS},
  };
  sunhours_Request request = {.side = 2, .max_relief = 100, .count = 5};
  sunhours_U16Slice sure_grid = {sure, CELLS};

  sunhours_SurePatchListOrProblem ranked =
    sunhours_rank_sure_patches(&survey, &request, sure_grid, 1);
  EXPECT(ranked.kind == sunhours_SurePatchListOrProblem_ok && ranked.ok.size == 1);
  sunhours_SurePatch best = ranked.ok.data[0];
  EXPECT(best.patch.x == 1 && best.patch.y == 0 && best.patch.is_uncertain);
  EXPECT(best.sure_minutes == 18 && best.patch.total_minutes == 27);
  sunhours_drop_SurePatchList(&ranked.ok);

  sure[CELLS - 1] = 1;
  ranked = sunhours_rank_sure_patches(&survey, &request, sure_grid, 1);
  EXPECT(ranked.kind == sunhours_SurePatchListOrProblem_failed);
  EXPECT(ranked.failed.kind == sunhours_Problem_too_many_sure_minutes);
}

static void test_keeping_sites(void) {
  const int32_t level[CELLS] = {0};
  const uint16_t minutes[CELLS] = {0, 0, 9, 9, 0, 0, 9, 9, 0, 0, 9, 9};
  const uint8_t unmarked[CELLS] = {0};
  sunhours_Survey survey = {
    .terrain = {.width = WIDTH, .height = HEIGHT, .cell_size = 1000, .elevations = {level, CELLS}},
    .minutes = {minutes, CELLS},
    .uncertain = {unmarked, CELLS},
    .excluded = {unmarked, CELLS},
  };
  sunhours_Request request = {.side = 2, .max_relief = 0, .count = 2};
  sunhours_SiteInUse in_use[] = {{.x = 0, .y = 1}, {.x = 1, .y = 0}};

  // The first site gets no sun, and is kept all the same.
  sunhours_SurePatchListOrProblem ranked = sunhours_rank_keeping_sites(
    &survey, &request, survey.minutes, 1, (sunhours_SiteInUseSlice){in_use, 1});
  EXPECT(ranked.kind == sunhours_SurePatchListOrProblem_ok && ranked.ok.size == 2);
  sunhours_SurePatch added = ranked.ok.data[0], kept = ranked.ok.data[1];
  EXPECT(added.patch.x == 2 && added.patch.y == 0 && added.sure_minutes == 36);
  EXPECT(kept.patch.x == 0 && kept.patch.y == 1 && kept.sure_minutes == 0);
  sunhours_drop_SurePatchList(&ranked.ok);

  ranked = sunhours_rank_keeping_sites(
    &survey, &request, survey.minutes, 1, (sunhours_SiteInUseSlice){NULL, 0});
  EXPECT(ranked.kind == sunhours_SurePatchListOrProblem_ok && ranked.ok.size == 1);
  sunhours_drop_SurePatchList(&ranked.ok);

  sunhours_SiteInUseSlice both = {in_use, COUNT(in_use)};
  ranked = sunhours_rank_keeping_sites(&survey, &request, survey.minutes, 1, both);
  EXPECT(ranked.kind == sunhours_SurePatchListOrProblem_failed);
  EXPECT(ranked.failed.kind == sunhours_Problem_site_overlaps && ranked.failed.site_overlaps == 1);

  in_use[1].x = INT64_MAX;
  ranked = sunhours_rank_keeping_sites(&survey, &request, survey.minutes, 1, both);
  EXPECT(ranked.kind == sunhours_SurePatchListOrProblem_failed);
  EXPECT(ranked.failed.kind == sunhours_Problem_site_off_map && ranked.failed.site_off_map == 1);
}

static void test_bad_terrain(void) {
  sunhours_Terrain too_tall = yard;
  too_tall.height++;
  sunhours_HorizonsOrProblem swept = sunhours_Horizons_new(&too_tall, 8, 0);
  EXPECT(swept.kind == sunhours_HorizonsOrProblem_failed);
  EXPECT(swept.failed.kind == sunhours_Problem_wrong_grid_size);
}

int main(void) {
  test_horizons();
  test_sunlight();
  test_patches();
  test_sure_minutes();
  test_horizons_outlive_elevations();
  test_sure_patches();
  test_keeping_sites();
  test_bad_terrain();
  puts("The C tests passed.");
}
