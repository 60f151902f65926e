// Times the sorter on ordinary rice, and on the hardest rows that a camera could send.
#include <stdio.h>
#include <stdlib.h>
#include <time.h>
#include "firmware.h"

enum { WIDEST = UINT16_MAX, RICE_ROWS = 2000 };

static double microseconds(void) {
  struct timespec time;
  clock_gettime(CLOCK_MONOTONIC, &time);
  return time.tv_sec * 1e6 + time.tv_nsec / 1e3;
}

// Every speck is judged, every reach is as long as it can be, and the wait is just the travel time.
static ricesort_Setup setup_for(int width) {
  ricesort_Setup setup = mill_setup();
  setup.camera.width = width;
  setup.limits.max_dust_pixels = 0;
  setup.jets.side_reach = setup.jets.time_reach = UINT32_MAX;
  setup.waiting_time = 0;
  return setup;
}

// Returns true if the change was accepted.
static bool set_whiteness(ricesort_Sorter *sorter, uint8_t min_whiteness) {
  ricesort_Limits limits = setup_for(WIDTH).limits;
  limits.min_whiteness = min_whiteness;
  return ricesort_Sorter_set_limits(sorter, &limits).kind == ricesort_NothingOrBadSetup_ok;
}

static void print_time(const char *title, int width, double start, int64_t rows) {
  printf("%-32s %5d pixels wide: %8.2f us a row\n", title, width, (microseconds() - start) / rows);
}

// Pushes a picture this many times over, and exits unless it gave the expected number of verdicts.
static void bench(const char *title, const ricesort_Pixel *picture, int width, int rows, int repeats,
                  int64_t verdicts_per_repeat) {
  ricesort_Sorter sorter = new_sorter(setup_for(width));
  int64_t total = (int64_t)rows * repeats, verdicts = 0;
  double start = microseconds();
  for (int64_t row = 0; row < total; row++) {
    push_on_time(&sorter, row, picture + row % rows * width, width);
    verdicts += ricesort_Sorter_verdicts(&sorter).size;
  }
  print_time(title, width, start, total);
  ricesort_drop_Sorter(&sorter);

  if (verdicts != verdicts_per_repeat * repeats) {
    printf("FAILED: %lld verdicts\n", (long long)verdicts);
    exit(1);
  }
}

// Pushes one row over and over, with every third one lost, and exits unless it's reported on time.
static void bench_dirt(const ricesort_Pixel *dirty, int width) {
  enum { ROWS = 400 };
  ricesort_Sorter sorter = new_sorter(setup_for(width));
  double start = microseconds();
  for (int seen = 0; seen < ROWS; seen++) {
    int64_t row = seen + seen / 2, watched = (seen + 1) / 2 * ROW_TIME;
    push_on_time(&sorter, row, dirty, width);
    if (ricesort_Sorter_obstruction(&sorter).is_some != (watched > TRAVEL_TIME)) {
      printf("FAILED: the obstruction after row %lld\n", (long long)row);
      exit(1);
    }
  }
  print_time("Dirt all over, and lost rows", width, start, ROWS);
  ricesort_drop_Sorter(&sorter);
}

// Pushes a picture over and over, and asks for the dim columns after each row. Exits unless just the last
// `dim` of them are reported, and on time.
static void bench_dim(const char *title, const ricesort_Pixel *picture, int width, int rows, int repeats, int dim) {
  ricesort_Sorter sorter = new_sorter(setup_for(width));
  int64_t total = (int64_t)rows * repeats;
  double start = microseconds();
  for (int64_t row = 0; row < total; row++) {
    push_on_time(&sorter, row, picture + row % rows * width, width);

    ricesort_DimColumnsOrNone report = ricesort_Sorter_dim_columns(&sorter);
    bool is_right = dim == 0 || row * ROW_TIME <= TRAVEL_TIME ? !report.is_some :
      report.is_some && report.value.first_column == width - dim && report.value.last_column == width - 1 &&
      report.value.count == dim;
    if (!is_right) {
      printf("FAILED: the dim columns after row %lld\n", (long long)row);
      exit(1);
    }
  }
  print_time(title, width, start, total);
  ricesort_drop_Sorter(&sorter);
}

static void bench_lamps(int width, int repeats) {
  static const ricesort_Pixel shade = {.red = 14, .green = 42, .blue = 154};
  static ricesort_Pixel picture[2 * WIDEST];
  for (int i = 0; i < 2 * width; i++) picture[i] = i < width ? shade : backdrop;
  bench_dim("A dim lamp, and its report", picture, width, 1, 10 * repeats, width);
  bench_dim("A lamp that flickers at each row", picture, width, 2, 5 * repeats, 0);
}

// Pushes clumps that all but fill the view, with a stain in the middle, which is the slowest place to find
// one. Exits unless the longest reaches take each puff just to its clump's edges.
static void bench_clumps(int width, int repeats) {
  enum { ROWS = 3 };
  static ricesort_Pixel clump[WIDEST], blank[WIDEST];
  for (int x = 0; x < width; x++) clump[x] = blank[x] = backdrop;
  for (int x = 1; x < width - 1; x++) clump[x] = abs(x - width / 2) < width / 64 ? black : white;

  ricesort_Setup setup = setup_for(width);
  setup.limits.fire_at_clumps = true;
  ricesort_Sorter sorter = new_sorter(setup);
  double start = microseconds();
  for (int64_t row = 0; row <= ROWS * repeats; row++) {
    push_on_time(&sorter, row, row % ROWS == 0 ? blank : clump, width);
    if (row == 0 || row % ROWS != 0) continue;

    ricesort_VerdictSlice verdicts = ricesort_Sorter_verdicts(&sorter);
    if (verdicts.size != 1 || verdicts.data[0].outcome.kind != ricesort_Outcome_puff) abort();
    ricesort_Puff puff = verdicts.data[0].outcome.puff;
    if (puff.reason != ricesort_Reason_stained_clump || puff.first_jet != 0 || puff.last_jet != JETS - 1 ||
        puff.start != (row - 2) * ROW_TIME + TRAVEL_TIME - MARGIN || puff.end != (row - 1) * ROW_TIME + TRAVEL_TIME + MARGIN) {
      printf("FAILED: the puff after row %lld\n", (long long)row);
      exit(1);
    }
  }
  print_time("A stained clump across the view", width, start, ROWS * repeats + 1);
  ricesort_drop_Sorter(&sorter);
}

// Pushes ordinary rice with another whiteness for each row, and exits unless each grain has a verdict.
static void bench_nudges(const ricesort_Pixel *rice, int64_t grains) {
  enum { REPEATS = 20 };
  ricesort_Sorter sorter = new_sorter(setup_for(WIDTH));
  int64_t verdicts = 0;
  double start = microseconds();
  for (int64_t row = 0; row < RICE_ROWS * REPEATS; row++) {
    expect(set_whiteness(&sorter, 148 + row % 5), "each change is accepted");
    push_on_time(&sorter, row, rice + row % RICE_ROWS * WIDTH, WIDTH);
    verdicts += ricesort_Sorter_verdicts(&sorter).size;
  }
  print_time("Rice, and a change at every row", WIDTH, start, RICE_ROWS * REPEATS);
  ricesort_drop_Sorter(&sorter);

  if (verdicts != grains * REPEATS) {
    printf("FAILED: %lld verdicts\n", (long long)verdicts);
    exit(1);
  }
}

// Starts a tooth of a black comb under each whiteness that's allowed, and then fills the view with teeth.
// Exits unless, once they join, all of it is judged by the first whiteness, which is 0 and stains nothing.
static void bench_whitenesses(int width) {
  enum { FULL_ROWS = 10 };
  static ricesort_Pixel comb[WIDEST];
  int64_t full = backdrop.blue + 1, joined = full + FULL_ROWS;
  ricesort_Sorter sorter = new_sorter(setup_for(width));
  double start = 0;
  for (int64_t row = 0; row <= joined + 1; row++) {
    expect(set_whiteness(&sorter, row) == (row < full), "a whiteness is accepted up to the backdrop's blue");
    for (int x = 0; x < width; x++) {
      bool is_tooth = x % 2 == 0 && (row >= full || x / 2 <= row);
      comb[x] = row == joined || (row < joined && is_tooth) ? black : backdrop;
    }

    if (row == full) start = microseconds();
    if (row == joined) print_time("A comb, under every whiteness", width, start, FULL_ROWS);
    push_on_time(&sorter, row, comb, width);
  }

  ricesort_VerdictSlice verdicts = ricesort_Sorter_verdicts(&sorter);
  if (verdicts.size != 1 || verdicts.data[0].grain.discolored_pixels != 0) {
    printf("FAILED: the comb's stains\n");
    exit(1);
  }
  ricesort_drop_Sorter(&sorter);
}

static void bench_hardest(int width, int repeats) {
  enum { ROWS = 3 };
  static ricesort_Pixel picture[ROWS * WIDEST];
  for (int i = 0; i < ROWS * width; i++) picture[i] = i < width && i % 2 == 0 ? black : backdrop;
  bench("A reject at every other pixel", picture, width, 2, repeats, (width + 1) / 2);
  bench_dirt(picture, width);

  for (int x = 0; x < width; x++) picture[width + x] = black;
  bench("A comb, whose teeth all join", picture, width, ROWS, repeats, 1);
  bench_clumps(width, repeats);
  bench_whitenesses(width);
  bench_lamps(width, repeats);
}

int main(void) {
  static ricesort_Pixel rice[RICE_ROWS][WIDTH];
  uint64_t seed = 1;
  Batch batch = pour_apart(&seed, RICE_ROWS);
  for (int row = 0; row < RICE_ROWS; row++) photograph(&batch, row, &seed, rice[row]);
  bench("A minute of rice", &rice[0][0], WIDTH, RICE_ROWS, 600, batch.count);
  bench_dim("Rice, and asking for dim columns", &rice[0][0], WIDTH, RICE_ROWS, 600, 0);
  bench_nudges(&rice[0][0], batch.count);
  free(batch.kernels);

  bench_hardest(WIDTH, 2000);
  bench_hardest(WIDEST, 50);
}
