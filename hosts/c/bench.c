// Times the sorter on ordinary rice, and on the hardest rows that a camera could send.
#include <stdio.h>
#include <stdlib.h>
#include <time.h>
#include "firmware.h"

enum { WIDEST = UINT16_MAX, RICE_ROWS = 2000 };

static double microseconds(void) {
  struct timespec time;
  clock_gettime(CLOCK_MONOTONIC, &time);
  return time.tv_sec * 1e6 + time.tv_nsec / 1e3;
}

// Every speck is judged, every reach is as long as it can be, and the wait is just the travel time.
static ricesort_Setup setup_for(int width) {
  ricesort_Setup setup = mill_setup();
  setup.camera.width = width;
  setup.limits.max_dust_pixels = 0;
  setup.jets.side_reach = setup.jets.time_reach = UINT32_MAX;
  setup.waiting_time = 0;
  return setup;
}

// Returns true if the change was accepted.
static bool set_whiteness(ricesort_Sorter *sorter, uint8_t min_whiteness) {
  ricesort_Limits limits = setup_for(WIDTH).limits;
  limits.min_whiteness = min_whiteness;
  return ricesort_Sorter_set_limits(sorter, &limits).kind == ricesort_NothingOrBadSetup_ok;
}

static void print_time(const char *title, int width, double start, int64_t rows) {
  printf("%-32s %5d pixels wide: %8.2f us a row\n", title, width, (microseconds() - start) / rows);
}

// A picture that's pushed over and over, what else is done at each row, and what has to come of it.
typedef struct {
  const ricesort_Pixel *picture;
  int width, rows, repeats;
  bool nudges_whiteness, asks_for_dim;
  int verdicts;     // In each repeat.
  int dim_columns;  // This many, at the end of the row.
} Loop;

// Exits unless just the loop's dim columns are reported, and on time.
static void expect_dim_columns(const ricesort_Sorter *sorter, const Loop *loop, int64_t row) {
  ricesort_DimColumnsOrNone report = ricesort_Sorter_dim_columns(sorter);
  bool is_due = loop->dim_columns > 0 && row * ROW_TIME > TRAVEL_TIME;
  bool is_right = report.is_some && report.value.first_column == loop->width - loop->dim_columns &&
                  report.value.last_column == loop->width - 1 && report.value.count == loop->dim_columns;
  expect(is_due ? is_right : !report.is_some, "the dim columns after row %lld", (long long)row);
}

static void bench(const char *title, Loop loop) {
  ricesort_Sorter sorter = new_sorter(setup_for(loop.width));
  int64_t total = (int64_t)loop.rows * loop.repeats, verdicts = 0;
  double start = microseconds();
  for (int64_t row = 0; row < total; row++) {
    if (loop.nudges_whiteness) expect(set_whiteness(&sorter, 148 + row % 5), "each change is accepted");
    push_on_time(&sorter, row, loop.picture + row % loop.rows * loop.width, loop.width);
    verdicts += ricesort_Sorter_verdicts(&sorter).size;
    if (loop.asks_for_dim) expect_dim_columns(&sorter, &loop, row);
  }
  print_time(title, loop.width, start, total);
  ricesort_drop_Sorter(&sorter);
  expect(verdicts == (int64_t)loop.verdicts * loop.repeats, "%lld verdicts", (long long)verdicts);
}

// Pushes one row over and over, with every third one lost, and exits unless it's reported on time.
static void bench_dirt(const ricesort_Pixel *dirty, int width) {
  enum { ROWS = 400 };
  ricesort_Sorter sorter = new_sorter(setup_for(width));
  double start = microseconds();
  for (int seen = 0; seen < ROWS; seen++) {
    int64_t row = seen + seen / 2, watched = (seen + 1) / 2 * ROW_TIME;
    push_on_time(&sorter, row, dirty, width);
    expect(ricesort_Sorter_obstruction(&sorter).is_some == (watched > TRAVEL_TIME),
           "the obstruction after row %lld", (long long)row);
  }
  print_time("Dirt all over, and lost rows", width, start, ROWS);
  ricesort_drop_Sorter(&sorter);
}

static void bench_lamps(int width, int repeats) {
  static const ricesort_Pixel shade = {.red = 14, .green = 42, .blue = 154};
  static ricesort_Pixel picture[2 * WIDEST];
  for (int i = 0; i < 2 * width; i++) picture[i] = i < width ? shade : backdrop;
  bench("A dim lamp, and its report",
        (Loop){picture, width, .rows = 1, .repeats = 10 * repeats, .asks_for_dim = true, .dim_columns = width});
  bench("A lamp that flickers at each row",
        (Loop){picture, width, .rows = 2, .repeats = 5 * repeats, .asks_for_dim = true});
}

// Pushes clumps that all but fill the view, with a stain in the middle, which is the slowest place to find
// one. Exits unless the longest reaches take each puff just to its clump's edges.
static void bench_clumps(int width, int repeats) {
  enum { ROWS = 3 };
  static ricesort_Pixel clump[WIDEST], blank[WIDEST];
  for (int x = 0; x < width; x++) clump[x] = blank[x] = backdrop;
  for (int x = 1; x < width - 1; x++) clump[x] = abs(x - width / 2) < width / 64 ? black : white;

  ricesort_Setup setup = setup_for(width);
  setup.limits.fire_at_clumps = true;
  ricesort_Sorter sorter = new_sorter(setup);
  double start = microseconds();
  for (int64_t row = 0; row <= ROWS * repeats; row++) {
    push_on_time(&sorter, row, row % ROWS == 0 ? blank : clump, width);
    if (row == 0 || row % ROWS != 0) continue;

    ricesort_VerdictSlice verdicts = ricesort_Sorter_verdicts(&sorter);
    expect(verdicts.size == 1 && verdicts.data[0].outcome.kind == ricesort_Outcome_puff, "a clump gets one puff");
    ricesort_Puff puff = verdicts.data[0].outcome.puff;
    expect(puff.reason == ricesort_Reason_stained_clump && puff.first_jet == 0 && puff.last_jet == JETS - 1 &&
           puff.start == (row - 2) * ROW_TIME + TRAVEL_TIME - MARGIN &&
           puff.end == (row - 1) * ROW_TIME + TRAVEL_TIME + MARGIN, "the puff after row %lld", (long long)row);
  }
  print_time("A stained clump across the view", width, start, ROWS * repeats + 1);
  ricesort_drop_Sorter(&sorter);
}

// Starts a tooth of a black comb under each whiteness that's allowed, and then fills the view with teeth.
// Exits unless, once they join, all of it is judged by the first whiteness, which is 0 and stains nothing.
static void bench_whitenesses(int width) {
  enum { FULL_ROWS = 10 };
  static ricesort_Pixel comb[WIDEST];
  int64_t full = backdrop.blue + 1, joined = full + FULL_ROWS;
  ricesort_Sorter sorter = new_sorter(setup_for(width));
  double start = 0;
  for (int64_t row = 0; row <= joined + 1; row++) {
    expect(set_whiteness(&sorter, row) == (row < full), "a whiteness is accepted up to the backdrop's blue");
    for (int x = 0; x < width; x++) {
      bool is_tooth = x % 2 == 0 && (row >= full || x / 2 <= row);
      comb[x] = row == joined || (row < joined && is_tooth) ? black : backdrop;
    }

    if (row == full) start = microseconds();
    if (row == joined) print_time("A comb, under every whiteness", width, start, FULL_ROWS);
    push_on_time(&sorter, row, comb, width);
  }

  ricesort_VerdictSlice verdicts = ricesort_Sorter_verdicts(&sorter);
  expect(verdicts.size == 1 && verdicts.data[0].grain.discolored_pixels == 0, "the comb's stains");
  ricesort_drop_Sorter(&sorter);
}

static void bench_hardest(int width, int repeats) {
  enum { ROWS = 3 };
  static ricesort_Pixel picture[ROWS * WIDEST];
  for (int i = 0; i < ROWS * width; i++) picture[i] = i < width && i % 2 == 0 ? black : backdrop;
  bench("A reject at every other pixel",
        (Loop){picture, width, .rows = 2, .repeats = repeats, .verdicts = (width + 1) / 2});
  bench_dirt(picture, width);

  for (int x = 0; x < width; x++) picture[width + x] = black;
  bench("A comb, whose teeth all join", (Loop){picture, width, .rows = ROWS, .repeats = repeats, .verdicts = 1});
  bench_clumps(width, repeats);
  bench_whitenesses(width);
  bench_lamps(width, repeats);
}

int main(void) {
  static ricesort_Pixel rice[RICE_ROWS][WIDTH];
  uint64_t seed = 1;
  Batch batch = pour_apart(&seed, RICE_ROWS);
  for (int row = 0; row < RICE_ROWS; row++) photograph(&batch, row, &seed, rice[row]);
  Loop minute = {&rice[0][0], WIDTH, .rows = RICE_ROWS, .repeats = 600, .verdicts = batch.count};
  Loop asking = minute, nudging = minute;
  asking.asks_for_dim = nudging.nudges_whiteness = true;
  nudging.repeats = 20;
  bench("A minute of rice", minute);
  bench("Rice, and asking for dim columns", asking);
  bench("Rice, and a change at every row", nudging);
  free(batch.kernels);

  bench_hardest(WIDTH, 2000);
  bench_hardest(WIDEST, 50);
}
