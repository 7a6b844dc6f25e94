// Tests what the demo tells a caller. It reads the demo's report on its standard input.
#include <string.h>
#include "expect.h"

#define main run_demo
#include "demo.c"
#undef main

enum { SITES = 4 };

typedef struct { int x, y, minutes, sure_minutes; } PrintedSite;

static PrintedSite printed[SITES];

static void read_report(void) {
  int count = 0;
  for (char line[256]; fgets(line, sizeof line, stdin);) {
    PrintedSite site;
    const char *format = "%*c: column %d, row %d, %d minutes of sun, %d of them sure";
    if (sscanf(line, format, &site.x, &site.y, &site.minutes, &site.sure_minutes) != 4) continue;
    EXPECT(count < SITES);
    printed[count++] = site;
  }
  EXPECT(count == SITES);
}

static void test_printed_sites(void) {
  const PrintedSite expected[SITES] = {
    {33, 0, 568, 456}, {30, 0, 563, 456}, {27, 0, 551, 453}, {34, 7, 566, 452},
  };
  EXPECT(memcmp(printed, expected, sizeof printed) == 0);
}

static void test_demo_has_hole_tents_and_sure_sun(void) {
  bool has_hole = false, has_excluded = false;
  for (int cell = 0; cell < CELLS; cell++) {
    has_hole |= elevations[cell] == sunhours_missing;
    has_excluded |= excluded[cell] != 0;
  }
  EXPECT(has_hole && has_excluded);
  for (int i = 0; i < SITES; i++) EXPECT(printed[i].sure_minutes >= 180);
}

// Fills `credited` with the minutes of the demo's cells, once its map has `ring` more cells on each
// side. `unknown` gives the elevation of each of those, and of the hole.
static void total_in_ring(int ring, int32_t unknown(void), uint16_t credited[CELLS]) {
  int width = WIDTH + 2 * ring, height = HEIGHT + 2 * ring, cells = width * height;
  int32_t *ground = malloc(cells * sizeof *ground);
  uint16_t *totals = malloc(cells * sizeof *totals);
  uint8_t *marks = malloc(cells);
  EXPECT(ground && totals && marks);
  for (int cell = 0; cell < cells; cell++) {
    int x = cell % width - ring, y = cell / width - ring;
    bool is_on_map = 0 <= x && x < WIDTH && 0 <= y && y < HEIGHT;
    bool is_known = is_on_map && elevations[y * WIDTH + x] != sunhours_missing;
    ground[cell] = is_known ? elevations[y * WIDTH + x] : unknown();
  }

  sunhours_Terrain terrain = {
    .width = width, .height = height, .cell_size = CELL_SIZE, .elevations = {ground, cells},
  };
  sunhours_HorizonsOrProblem swept = sunhours_Horizons_new(&terrain, DIRECTIONS, 0);
  EXPECT(swept.kind == sunhours_HorizonsOrProblem_ok);

  sunhours_Sun suns[SUN_ROWS];
  fill_sun_table(suns, SUN_ROWS, LATITUDE, DECLINATION);
  sunhours_NothingOrProblem filled = sunhours_fill_sunlight(
    &swept.ok, (sunhours_SunSlice){suns, SUN_ROWS},
    (sunhours_MutableU16Slice){totals, cells}, (sunhours_MutableBytes){marks, cells});
  EXPECT(filled.kind == sunhours_NothingOrProblem_ok);
  for (int cell = 0; cell < CELLS; cell++) {
    credited[cell] = totals[(cell / WIDTH + ring) * width + cell % WIDTH + ring];
  }

  sunhours_drop_Horizons(&swept.ok);
  free(ground);
  free(totals);
  free(marks);
}

static int32_t at_ceiling(void) { return CEILING; }

static void test_sites_under_ceiling(int ring) {
  uint16_t credited[CELLS];
  total_in_ring(ring, at_ceiling, credited);
  for (int i = 0; i < SITES; i++) {
    int total = 0;
    for (int y = printed[i].y; y < printed[i].y + SIDE; y++) {
      for (int x = printed[i].x; x < printed[i].x + SIDE; x++) total += credited[y * WIDTH + x];
    }
    EXPECT(total >= printed[i].sure_minutes * SIDE * SIDE);
  }
}

static int32_t up_to_ceiling(void) { return rand() % 2 ? CEILING : CEILING - rand() % 1500000; }

// The demo draws every cell's sure sun, and a caller who changes its request may be given any cell.
static void test_every_cell_in_random_land(void) {
  for (int round = 0; round < 40; round++) {
    uint16_t credited[CELLS];
    total_in_ring(1 + rand() % 40, up_to_ceiling, credited);
    for (int cell = 0; cell < CELLS; cell++) EXPECT(credited[cell] >= sure_minutes[cell]);
  }
}

// test/hosts.sh copies this example out of README.md. It keeps two of the demo's own sites.
static void test_readme_keeping_sites(void) {
  sunhours_Survey survey = {
    .terrain = {WIDTH, HEIGHT, CELL_SIZE, {elevations, CELLS}},
    .minutes = {minutes, CELLS},
    .uncertain = {uncertain, CELLS},
    .excluded = {excluded, CELLS},
  };
#include "readme_keeping.h"
  EXPECT(ranked.kind == sunhours_SurePatchListOrProblem_ok && ranked.ok.size == SITES);
  for (int i = 0; i < SITES; i++) {
    EXPECT(ranked.ok.data[i].patch.x == printed[i].x && ranked.ok.data[i].patch.y == printed[i].y);
  }
  sunhours_drop_SurePatchList(&ranked.ok);
}

int main(void) {
  run_demo();  // This fills the demo's grids.
  read_report();
  test_printed_sites();
  test_demo_has_hole_tents_and_sure_sun();
  test_every_cell_in_random_land();
  test_sites_under_ceiling(2);
  test_sites_under_ceiling(32);
  test_readme_keeping_sites();
  puts("The demo's tests passed.");
}
