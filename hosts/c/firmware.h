// What mill.c, bench.c and flecks.c share as callers: the mill's setup, and calls that have to succeed.
// Times are in microseconds.
#ifndef FIRMWARE_H
#define FIRMWARE_H
#include <stdarg.h>
#include <stdio.h>
#include <stdlib.h>
#include "rice.h"

// Rice falls at 2.5 m/s.
enum { ROW_TIME = 50, TRAVEL_TIME = 8000, MARGIN = 100, VALVE_TIME = 700, WAITING_TIME = 100000, JETS = 64 };

// A program that needs something else changes just those fields.
static inline ricesort_Setup mill_setup(void) {
  return (ricesort_Setup){
    .camera = {.width = WIDTH, .pixel_width = PIXEL_WIDTH, .row_height = ROW_HEIGHT, .backdrop = backdrop},
    .limits = {.min_length = MIN_LENGTH, .min_whiteness = 150, .max_discolored_per_mille = 20,
               .max_length = MAX_LENGTH, .max_width = MAX_WIDTH, .max_dust_pixels = 12},
    .jets = {.count = JETS, .travel_time = TRAVEL_TIME, .margin = MARGIN, .lead_time = VALVE_TIME},
    .waiting_time = WAITING_TIME,
  };
}

// Exits unless it's true. `what` is a format, as for printf.
__attribute__((format(printf, 2, 3))) static inline void expect(bool is_true, const char *what, ...) {
  if (is_true) return;
  va_list arguments;
  va_start(arguments, what);
  fputs("FAILED: ", stderr);
  vfprintf(stderr, what, arguments);
  fputc('\n', stderr);
  va_end(arguments);
  exit(1);
}

static inline ricesort_Sorter new_sorter(ricesort_Setup setup) {
  ricesort_SorterOrBadSetup made = ricesort_Sorter_new(&setup);
  expect(made.kind == ricesort_SorterOrBadSetup_ok, "the setup is accepted");
  return made.ok;
}

static inline void push_row(ricesort_Sorter *sorter, int64_t row, ricesort_PixelSlice pixels, int64_t seen_at,
                            int64_t now) {
  ricesort_NothingOrBadRow pushed = ricesort_Sorter_push_row(sorter, (uint64_t)row, pixels, seen_at, now);
  expect(pushed.kind == ricesort_NothingOrBadRow_ok, "each row is accepted");
}

// Pushes a row the moment that it's taken, on a clock that was 0 at row 0.
static inline void push_on_time(ricesort_Sorter *sorter, int64_t row, const ricesort_Pixel *pixels, int width) {
  push_row(sorter, row, (ricesort_PixelSlice){pixels, (size_t)width}, row * ROW_TIME, row * ROW_TIME);
}

#endif
