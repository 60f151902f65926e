// A simulated mill. It pours test rice past the sorter, works the valves as it's told, and then checks
// what happened to each grain against what that grain really was. It takes an optional seed, and after
// that, the word "faults" runs the longer shifts, which are about what the operator is told.
#include <math.h>
#include <stdio.h>
#include <stdlib.h>
#include <string.h>
#include "firmware.h"

// Times are in microseconds. A shift lasts half a second, or a long one two.
enum { READOUT_TIME = 60, PUSH_TIME = 10, STALL_TIME = 12000, ROWS = 10000, LONG_ROWS = 40000 };
static const int64_t CLOCK_START = 5000000000;

// What to do about stained clumps. The reaches are those that README.md says to start from.
typedef struct { bool fire; uint32_t side_reach, time_reach; } Clumps;
static const Clumps let_through = {0}, fire_at = {.fire = true, .side_reach = 500, .time_reach = 200};

static ricesort_Setup setup_for(Clumps clumps) {
  ricesort_Setup setup = mill_setup();
  setup.limits.fire_at_clumps = clumps.fire;
  setup.jets.side_reach = clumps.side_reach;
  setup.jets.time_reach = clumps.time_reach;
  return setup;
}

// ---- The firmware ----

// All that the sorter said in a shift.
typedef struct {
  ricesort_Verdict *verdicts;
  int count;
  ricesort_Tally tally;
  int obstructed_rows, dim_rows, first_dim_row;
  ricesort_DimColumns dim;  // The first report.
  bool has_dim_changed;
} Log;

static void collect(const ricesort_Sorter *sorter, int64_t now, Log *log) {
  ricesort_VerdictSlice verdicts = ricesort_Sorter_verdicts(sorter);
  for (size_t i = 0; i < verdicts.size; i++) {
    ricesort_Outcome outcome = verdicts.data[i].outcome;
    if (outcome.kind == ricesort_Outcome_puff) {
      expect(outcome.puff.start >= now + VALVE_TIME, "a valve has time to open");
    }
    log->verdicts = realloc(log->verdicts, (size_t)(log->count + 1) * sizeof *log->verdicts);
    if (!log->verdicts) abort();
    log->verdicts[log->count++] = verdicts.data[i];
  }
}

static void collect_reports(const ricesort_Sorter *sorter, int row, Log *log) {
  log->obstructed_rows += ricesort_Sorter_obstruction(sorter).is_some;
  ricesort_DimColumnsOrNone dim = ricesort_Sorter_dim_columns(sorter);
  if (!dim.is_some) return;
  if (log->dim_rows++ == 0) log->first_dim_row = row, log->dim = dim.value;
  log->has_dim_changed |= dim.value.first_column != log->dim.first_column ||
                          dim.value.last_column != log->dim.last_column || dim.value.count != log->dim.count;
}

// This many columns, from the first, get only a part of the light.
typedef struct { int first, count, percent; } Shade;

static void darken(Shade shade, ricesort_Pixel pixels[WIDTH]) {
  for (int x = shade.first; x < shade.first + shade.count; x++) {
    pixels[x].red = pixels[x].red * shade.percent / 100;
    pixels[x].green = pixels[x].green * shade.percent / 100;
    pixels[x].blue = pixels[x].blue * shade.percent / 100;
  }
}

typedef struct {
  // The chance, at each row, that it's lost, and that the firmware is held up while rows wait in a queue.
  double lost_row, stall;
  Shade shade;
  // Whether DEAD_COLUMN's red level is stuck at 0, and whether the firmware copies a neighbor over it.
  bool has_dead_pixel, patches_it;
} Trouble;

enum { DEAD_COLUMN = 1042 };

static Log run_shift(const Batch *batch, Clumps clumps, Trouble trouble, uint64_t *seed) {
  ricesort_Sorter sorter = new_sorter(setup_for(clumps));
  Log log = {0};
  int64_t now = 0;
  for (int row = 0; row < batch->rows; row++) {
    if (chance(seed, trouble.lost_row)) continue;
    ricesort_Pixel pixels[WIDTH];
    photograph(batch, row, seed, pixels);
    darken(trouble.shade, pixels);
    if (trouble.has_dead_pixel) pixels[DEAD_COLUMN].red = 0;
    if (trouble.patches_it) pixels[DEAD_COLUMN] = pixels[DEAD_COLUMN - 1];
    int64_t seen_at = CLOCK_START + (int64_t)row * ROW_TIME;
    now += PUSH_TIME;
    if (now < seen_at + READOUT_TIME) now = seen_at + READOUT_TIME;
    if (chance(seed, trouble.stall)) now += STALL_TIME;

    push_row(&sorter, row, (ricesort_PixelSlice){pixels, WIDTH}, seen_at, now);
    collect(&sorter, now, &log);
    collect_reports(&sorter, row, &log);
  }

  ricesort_Sorter_stop(&sorter);
  collect(&sorter, now, &log);
  log.tally = ricesort_Sorter_tally(&sorter);
  ricesort_drop_Sorter(&sorter);
  return log;
}

// ---- What really happened ----

static bool is_bad(const Kernel *kernel) { return kernel->is_broken || kernel->is_discolored; }

static ricesort_Reason true_reason(const Kernel *kernel) {
  if (!kernel->is_discolored) return ricesort_Reason_broken;
  return kernel->is_broken ? ricesort_Reason_broken_and_discolored : ricesort_Reason_discolored;
}

static bool is_reject(ricesort_Outcome outcome) {
  return outcome.kind == ricesort_Outcome_puff || outcome.kind == ricesort_Outcome_miss;
}

static bool is_about(const ricesort_Verdict *verdict, const Kernel *kernel) {
  double column = floor(kernel->x / PIXEL_WIDTH), row = floor(kernel->y / ROW_HEIGHT);
  return verdict->grain.first_column <= column && column <= verdict->grain.last_column &&
         verdict->grain.first_row <= row && row <= verdict->grain.last_row;
}

// A grain is knocked out if the jet behind its middle is blowing as that passes.
static bool is_knocked_out(const Kernel *kernel, const Log *log) {
  double jet = floor(kernel->x / (WIDTH * PIXEL_WIDTH) * JETS);
  double time = CLOCK_START + (kernel->y / ROW_HEIGHT - 0.5) * ROW_TIME + TRAVEL_TIME * (1 + kernel->speed_error);
  for (int i = 0; i < log->count; i++) {
    if (log->verdicts[i].outcome.kind != ricesort_Outcome_puff) continue;
    ricesort_Puff puff = log->verdicts[i].outcome.puff;
    if (puff.first_jet <= jet && jet <= puff.last_jet && puff.start <= time && time < puff.end) return true;
  }
  return false;
}

typedef struct { int bad, bad_kept, discolored, discolored_kept, good_lost; } Score;

// Scores the air against what each grain really was, and prints that beside the tally.
static Score score_shift(const char *title, const Batch *batch, const Log *log) {
  Score score = {0};
  for (int i = 0; i < batch->count; i++) {
    const Kernel *kernel = &batch->kernels[i];
    bool is_out = is_knocked_out(kernel, log);
    score.bad += is_bad(kernel);
    score.bad_kept += is_bad(kernel) && !is_out;
    score.discolored += kernel->is_discolored;
    score.discolored_kept += kernel->is_discolored && !is_out;
    score.good_lost += !is_bad(kernel) && is_out;
  }

  ricesort_Tally tally = log->tally;
  printf("%s\n", title);
  printf("  sorter: %lld good, %lld puffs, %lld misses, %lld clumps, %lld cut off, %lld dust\n",
         (long long)tally.good, (long long)tally.puffs, (long long)tally.misses, (long long)tally.clumps,
         (long long)tally.cut_off, (long long)tally.dust);
  printf("  really: %d of %d bad grains were knocked out, and %d of %d good ones\n",
         score.bad - score.bad_kept, score.bad, score.good_lost, batch->count - score.bad);
  printf("  stains: %d of %d discolored grains were knocked out, with %lld stained clumps\n",
         score.discolored - score.discolored_kept, score.discolored, (long long)tally.stained_clumps);
  return score;
}

// For rice that's apart and seen whole, there's just one right answer.
static void expect_true_verdicts(const Batch *batch, const Log *log) {
  for (int i = 0; i < batch->count; i++) {
    const Kernel *kernel = &batch->kernels[i];
    int verdicts = 0;
    for (int j = 0; j < log->count; j++) {
      ricesort_Outcome outcome = log->verdicts[j].outcome;
      if (outcome.kind == ricesort_Outcome_unjudged || !is_about(&log->verdicts[j], kernel)) continue;
      verdicts++;
      expect(is_reject(outcome) == is_bad(kernel), "the rejects are the bad grains");
      if (!is_reject(outcome)) continue;
      ricesort_Reason reason = outcome.kind == ricesort_Outcome_puff ? outcome.puff.reason : outcome.miss.reason;
      expect(reason == true_reason(kernel), "a reject has its true reason");
    }
    expect(verdicts == 1, "each grain is judged once");
  }
  expect(log->tally.good + log->tally.puffs + log->tally.misses == batch->count, "nothing else is judged");
}

// Whatever goes wrong, it takes a bad grain to make a reject, and no grain earns two.
static void expect_earned_rejects(const Batch *batch, const Log *log, Score score) {
  for (int i = 0; i < log->count; i++) {
    if (!is_reject(log->verdicts[i].outcome)) continue;
    bool is_earned = false;
    for (int j = 0; j < batch->count; j++) {
      is_earned |= is_bad(&batch->kernels[j]) && is_about(&log->verdicts[i], &batch->kernels[j]);
    }
    expect(is_earned, "each reject has a bad grain in it");
  }
  expect(log->tally.puffs + log->tally.misses <= score.bad, "there are no more rejects than bad grains");
}

// ---- The shifts ----

static void steady_shift(uint64_t *seed) {
  Batch batch = pour_apart(seed, ROWS);
  Log log = run_shift(&batch, let_through, (Trouble){0}, seed);
  Score score = score_shift("A steady feed", &batch, &log);
  expect_true_verdicts(&batch, &log);
  expect(score.bad > 0 && score.bad_kept == 0 && log.tally.misses == 0, "every bad grain is knocked out");
  expect(score.good_lost == 0, "no good grain is knocked out");
  free(log.verdicts);
  free(batch.kernels);
}

static void stalling_shift(uint64_t *seed) {
  Batch batch = pour_apart(seed, ROWS);
  Log log = run_shift(&batch, let_through, (Trouble){.stall = 0.002}, seed);
  Score score = score_shift("Firmware that stalls", &batch, &log);
  expect_true_verdicts(&batch, &log);
  expect(log.tally.misses > 0 && log.tally.misses == score.bad_kept, "the misses are the bad grains that stayed");
  expect(score.good_lost == 0, "no good grain is knocked out");
  free(log.verdicts);
  free(batch.kernels);
}

static void lossy_shift(uint64_t *seed) {
  Batch batch = pour_apart(seed, ROWS);
  Log log = run_shift(&batch, let_through, (Trouble){.lost_row = 0.003}, seed);
  Score score = score_shift("A camera that loses rows", &batch, &log);
  expect_earned_rejects(&batch, &log, score);
  expect(log.tally.cut_off > 0 && log.tally.puffs == score.bad - score.bad_kept, "each puff finds its grain");
  expect(score.good_lost == 0, "no good grain is knocked out");
  free(log.verdicts);
  free(batch.kernels);
}

static void crowded_shift(uint64_t *seed) {
  Batch batch = pour_anyhow(seed, ROWS, 1000);
  Log log = run_shift(&batch, let_through, (Trouble){0}, seed);
  Score score = score_shift("Rice that falls anyhow", &batch, &log);
  expect_earned_rejects(&batch, &log, score);
  expect(log.tally.clumps > 0 && log.tally.puffs <= score.bad - score.bad_kept, "each puff finds its grain");
  free(log.verdicts);
  free(batch.kernels);
}

// Sorts the very same rows twice, with firing at clumps off and then on.
static void clump_shifts(int grains_a_second, uint64_t *seed) {
  Batch batch = pour_anyhow(seed, ROWS, (int)((int64_t)grains_a_second * ROWS * ROW_TIME / 1000000));
  uint64_t same_seed = *seed;
  Log off = run_shift(&batch, let_through, (Trouble){0}, &same_seed);
  Log on = run_shift(&batch, fire_at, (Trouble){0}, seed);
  printf("%d grains a second, ", grains_a_second);
  Score before = score_shift("letting clumps through", &batch, &off);
  printf("%d grains a second, ", grains_a_second);
  Score after = score_shift("firing at clumps", &batch, &on);

  expect_earned_rejects(&batch, &on, after);
  expect(off.tally.stained_clumps == 0 && on.tally.stained_clumps + on.tally.clumps == off.tally.clumps,
         "each clump is either stained or let through");
  expect(after.discolored_kept < before.discolored_kept, "firing at clumps takes more discolored grains");
  for (int i = 0; i < batch.count; i++) {
    const Kernel *kernel = &batch.kernels[i];
    expect(is_knocked_out(kernel, &on) || !is_knocked_out(kernel, &off), "no lone grain's puff is lost");
  }
  free(on.verdicts);
  free(off.verdicts);
  free(batch.kernels);
}

// ---- The long shifts ----

static void print_reports(const Log *log) {
  printf("  reports: %d rows had an obstruction, and %d had dim columns\n", log->obstructed_rows, log->dim_rows);
}

static void clean_glass_shift(int grains_a_second, uint64_t seed) {
  Batch batch = pour_anyhow(&seed, LONG_ROWS, (int)((int64_t)grains_a_second * LONG_ROWS * ROW_TIME / 1000000));
  Log log = run_shift(&batch, let_through, (Trouble){0}, &seed);
  printf("Clean glass, at %d grains a second\n", grains_a_second);
  print_reports(&log);
  expect(log.obstructed_rows == 0 && log.dim_rows == 0, "crowded rice isn't reported as dirt, or as dim");
  free(log.verdicts);
  free(batch.kernels);
}

static void dim_shift(const char *title, Shade shade, uint64_t seed) {
  Batch batch = pour_apart(&seed, LONG_ROWS);
  Log log = run_shift(&batch, let_through, (Trouble){.shade = shade}, &seed);
  score_shift(title, &batch, &log);
  print_reports(&log);
  expect(log.first_dim_row == 2001 && log.dim_rows == LONG_ROWS - 2001, "dim columns are reported after the wait");
  expect(log.dim.first_column == shade.first && log.dim.last_column == shade.first + shade.count - 1 &&
         log.dim.count == shade.count && !log.has_dim_changed, "just the shaded columns are dim");
  free(log.verdicts);
  free(batch.kernels);
}

// Counts the things that were called broken, and that end right beside the dead pixel.
static int broken_beside_dead_pixel(const Log *log) {
  int count = 0;
  for (int i = 0; i < log->count; i++) {
    ricesort_Verdict verdict = log->verdicts[i];
    count += verdict.outcome.kind == ricesort_Outcome_puff && verdict.outcome.puff.reason == ricesort_Reason_broken &&
             (verdict.grain.last_column == DEAD_COLUMN - 1 || verdict.grain.first_column == DEAD_COLUMN + 1);
  }
  return count;
}

// Sorts the very same rows twice, without README.md's remedy and then with it.
static void dead_pixel_shifts(uint64_t seed) {
  Batch batch = pour_apart(&seed, LONG_ROWS);
  uint64_t same_seed = seed;
  Log dead = run_shift(&batch, let_through, (Trouble){.has_dead_pixel = true}, &same_seed);
  Log patched = run_shift(&batch, let_through, (Trouble){.has_dead_pixel = true, .patches_it = true}, &seed);
  Score before = score_shift("A dead pixel", &batch, &dead);
  Score after = score_shift("A dead pixel, with its neighbor copied over it", &batch, &patched);

  expect(before.good_lost > 0 && dead.obstructed_rows == 0 && dead.dim_rows == 0, "neither report shows a dead pixel");
  expect(dead.tally.broken > patched.tally.broken && broken_beside_dead_pixel(&dead) >= before.good_lost,
         "its sign is more broken grains, which end beside it");
  expect_true_verdicts(&batch, &patched);
  expect(after.good_lost == 0 && after.bad_kept == 0, "with the remedy, just the bad grains are knocked out");
  free(dead.verdicts);
  free(patched.verdicts);
  free(batch.kernels);
}

static void fault_shifts(uint64_t seed) {
  clean_glass_shift(7000, seed);
  clean_glass_shift(20000, seed);
  dim_shift("The lamp at 87%", (Shade){.count = WIDTH, .percent = 87}, seed);
  dim_shift("The lamp at 70%", (Shade){.count = WIDTH, .percent = 70}, seed);
  dim_shift("A smear that passes 70%", (Shade){.first = 1040, .count = 5, .percent = 70}, seed);
  dim_shift("A smear that passes 50%", (Shade){.first = 1040, .count = 5, .percent = 50}, seed);
  dead_pixel_shifts(seed);
}

int main(int argc, char **argv) {
  uint64_t seed = argc > 1 ? strtoull(argv[1], NULL, 10) : 1;
  if (argc > 2) {
    expect(strcmp(argv[2], "faults") == 0, "the second argument is \"faults\"");
    fault_shifts(seed);
    return 0;
  }

  steady_shift(&seed);
  stalling_shift(&seed);
  lossy_shift(&seed);
  crowded_shift(&seed);
  clump_shifts(2000, &seed);
  clump_shifts(7000, &seed);
}
