// The smallest caller. It pushes the rows of a tiny picture, and prints what it would fire.
#include <stdio.h>
#include "ricesort.h"

enum { WIDTH = 16, ROW_TIME = 250 };

// # is white rice, and x is a stain. The V on the left first appears as two pieces.
static const char picture[][WIDTH + 1] = {
  "................",
  ".#...#..##...#..",
  "..#.#........x..",
  "...#.........x..",
  ".............#..",
  "................",
};

static const ricesort_Pixel blue = {.red = 20, .green = 60, .blue = 220};
static const ricesort_Pixel white = {.red = 230, .green = 225, .blue = 210};
static const ricesort_Pixel brown = {.red = 120, .green = 80, .blue = 40};

static const char *const reasons[] = {
  [ricesort_Reason_broken] = "broken",
  [ricesort_Reason_discolored] = "discolored",
  [ricesort_Reason_broken_and_discolored] = "broken and discolored",
  [ricesort_Reason_stained_clump] = "stained clump",
};

int main(void) {
  // Lengths are in micrometers, and times in microseconds.
  ricesort_Setup setup = {
    .camera = {.width = WIDTH, .pixel_width = 1000, .row_height = 1000, .backdrop = blue},
    .limits = {.min_length = 5500, .min_whiteness = 150, .max_discolored_per_mille = 20,
               .max_length = 7400, .max_width = 2300, .max_dust_pixels = 1},
    .jets = {.count = 4, .travel_time = 10000, .margin = 100, .lead_time = 800},
    .waiting_time = 100000,
  };

  ricesort_SorterOrBadSetup made = ricesort_Sorter_new(&setup);
  if (made.kind == ricesort_SorterOrBadSetup_failed) return 1;
  ricesort_Sorter *sorter = &made.ok;

  for (size_t number = 0; number < sizeof picture / sizeof *picture; number++) {
    ricesort_Pixel row[WIDTH];
    for (int x = 0; x < WIDTH; x++) {
      row[x] = picture[number][x] == '#' ? white : picture[number][x] == 'x' ? brown : blue;
    }

    int64_t seen_at = (int64_t)number * ROW_TIME;
    int64_t now = seen_at + 40;  // Real firmware reads its clock here.
    ricesort_NothingOrBadRow pushed =
      ricesort_Sorter_push_row(sorter, number, (ricesort_PixelSlice){row, WIDTH}, seen_at, now);
    if (pushed.kind == ricesort_NothingOrBadRow_failed) fprintf(stderr, "row %zu was refused\n", number);

    ricesort_VerdictSlice verdicts = ricesort_Sorter_verdicts(sorter);
    for (size_t i = 0; i < verdicts.size; i++) {
      if (verdicts.data[i].outcome.kind != ricesort_Outcome_puff) continue;
      ricesort_Puff puff = verdicts.data[i].outcome.puff;
      printf("jets %d to %d, from %lld to %lld us: %s\n", puff.first_jet, puff.last_jet,
             (long long)puff.start, (long long)puff.end, reasons[puff.reason]);
    }
  }

  ricesort_Sorter_stop(sorter);
  ricesort_Tally tally = ricesort_Sorter_tally(sorter);
  printf("%lld good, %lld puffs, %lld misses\n", (long long)tally.good, (long long)tally.puffs,
         (long long)tally.misses);
  ricesort_drop_Sorter(sorter);
}
