#include "rice.h"
#include <math.h>
#include <stdlib.h>

// No part of a grain is farther than this from its middle.
enum { REACH = 3800 };

static const ricesort_Pixel yellow_stain = {.red = 215, .green = 180, .blue = 90};
static const ricesort_Pixel red_stain = {.red = 150, .green = 70, .blue = 50};
static const ricesort_Pixel green_stain = {.red = 130, .green = 170, .blue = 80};
static const ricesort_Pixel *const stain_colors[] = {&yellow_stain, &red_stain, &green_stain, &black};

static uint32_t next_random(uint64_t *seed) {
  *seed = *seed * 6364136223846793005u + 1442695040888963407u;
  return (uint32_t)(*seed >> 32);
}

double uniform(uint64_t *seed, double low, double high) {
  return low + (high - low) * next_random(seed) / 4294967296.0;
}

bool chance(uint64_t *seed, double probability) { return uniform(seed, 0, 1) < probability; }

// The bad grains are plainly bad. Some of the good ones are as near to the limits as they can be.
static Kernel random_kernel(uint64_t *seed, double x, double y) {
  double angle = uniform(seed, 0, 2 * M_PI);
  Kernel kernel = {.x = x, .y = y, .cos_angle = cos(angle), .sin_angle = sin(angle)};
  kernel.length = kernel.oval_length = uniform(seed, 6200, MAX_LENGTH);
  kernel.oval_width = uniform(seed, MIN_WIDTH, MAX_WIDTH);
  kernel.speed_error = uniform(seed, -0.01, 0.01);

  kernel.is_broken = chance(seed, 0.08);
  if (kernel.is_broken) {
    kernel.length = uniform(seed, 2000, 4300);
    kernel.notch = uniform(seed, 0, 700);
  } else if (chance(seed, 0.1)) {
    kernel.length = kernel.oval_length = MIN_LENGTH;
  }

  kernel.is_discolored = chance(seed, 0.05);
  kernel.stain_color = *stain_colors[next_random(seed) % 4];
  kernel.stain_at = uniform(seed, -0.2, 0.2) * kernel.length;
  if (kernel.is_discolored) {
    kernel.stain_radius = chance(seed, 0.5) ? 2 * REACH : uniform(seed, 500, 900);
  } else if (!kernel.is_broken && chance(seed, 0.1)) {
    kernel.stain_radius = 130;  // A fleck that the operator allows.
  }
  return kernel;
}

static int by_y(const void *a, const void *b) {
  double difference = ((const Kernel *)a)->y - ((const Kernel *)b)->y;
  return (difference > 0) - (difference < 0);
}

static Batch empty_batch(int count, int rows) {
  Batch batch = {.kernels = calloc((size_t)count, sizeof(Kernel)), .count = count, .rows = rows};
  if (!batch.kernels) abort();
  return batch;
}

Batch pour_apart(uint64_t *seed, int rows) {
  enum { CELL = 11000, SLACK = 1400, ACROSS = WIDTH * PIXEL_WIDTH / CELL };
  Batch batch = empty_batch(ACROSS * (int)((double)rows * ROW_HEIGHT / CELL), rows);
  for (int i = 0; i < batch.count; i++) {
    double x = (i % ACROSS + 0.5) * CELL + uniform(seed, -SLACK, SLACK);
    double y = (i / ACROSS + 0.5) * CELL + uniform(seed, -SLACK, SLACK);
    batch.kernels[i] = random_kernel(seed, x, y);
  }
  qsort(batch.kernels, (size_t)batch.count, sizeof(Kernel), by_y);
  return batch;
}

Batch pour_anyhow(uint64_t *seed, int rows, int count) {
  Batch batch = empty_batch(count, rows);
  for (int i = 0; i < count; i++) {
    double x = uniform(seed, 0, WIDTH * PIXEL_WIDTH), y = uniform(seed, 0, (double)rows * ROW_HEIGHT);
    batch.kernels[i] = random_kernel(seed, x, y);
  }
  qsort(batch.kernels, (size_t)count, sizeof(Kernel), by_y);
  return batch;
}

// Returns the grain's color at a point, or NULL if the point is outside it.
static const ricesort_Pixel *color_at(const Kernel *kernel, double x, double y) {
  double along = (x - kernel->x) * kernel->cos_angle + (y - kernel->y) * kernel->sin_angle;
  double aside = (y - kernel->y) * kernel->cos_angle - (x - kernel->x) * kernel->sin_angle;

  // The oval's own middle is beyond the middle of what's left of it.
  double u = (along - (kernel->oval_length - kernel->length) / 2) / (kernel->oval_length / 2);
  double v = aside / (kernel->oval_width / 2);
  if (u * u + v * v > 1 || along > kernel->length / 2 - kernel->notch * (1 - fabs(v))) return NULL;
  return hypot(along - kernel->stain_at, aside) < kernel->stain_radius ? &kernel->stain_color : &white;
}

// Blends the grain into the row, by how much of each pixel it covers.
static void paint(const Kernel *kernel, int row, ricesort_Pixel pixels[WIDTH]) {
  int first = (int)fmax(0, (kernel->x - REACH) / PIXEL_WIDTH);
  int last = (int)fmin(WIDTH - 1, (kernel->x + REACH) / PIXEL_WIDTH);
  for (int x = first; x <= last; x++) {
    // Most of these pixels are well off to one side of the grain.
    double aside = ((row + 0.5) * ROW_HEIGHT - kernel->y) * kernel->cos_angle -
                   ((x + 0.5) * PIXEL_WIDTH - kernel->x) * kernel->sin_angle;
    if (fabs(aside) > (kernel->oval_width + PIXEL_WIDTH + ROW_HEIGHT) / 2) continue;

    int red = 0, green = 0, blue = 0;
    for (int sample = 0; sample < 9; sample++) {
      const ricesort_Pixel *color = color_at(kernel, (x + (sample % 3 + 0.5) / 3) * PIXEL_WIDTH,
                                             (row + (sample / 3 + 0.5) / 3) * ROW_HEIGHT);
      if (!color) color = &pixels[x];
      red += color->red, green += color->green, blue += color->blue;
    }
    pixels[x] = (ricesort_Pixel){.red = red / 9, .green = green / 9, .blue = blue / 9};
  }
}

// Returns the position of the first grain whose middle is at y or later.
static int first_from(const Batch *batch, double y) {
  int low = 0, high = batch->count;
  while (low < high) {
    int middle = (low + high) / 2;
    if (batch->kernels[middle].y < y) low = middle + 1;
    else high = middle;
  }
  return low;
}

void add_noise(uint64_t *seed, ricesort_Pixel *pixel) {
  uint32_t noise = next_random(seed);
  pixel->red += (noise & 15) - 8;
  pixel->green += (noise >> 4 & 15) - 8;
  pixel->blue += (noise >> 8 & 15) - 8;
}

void photograph(const Batch *batch, int row, uint64_t *seed, ricesort_Pixel pixels[WIDTH]) {
  for (int x = 0; x < WIDTH; x++) pixels[x] = backdrop;

  double y = (row + 0.5) * ROW_HEIGHT;
  int end = first_from(batch, y + REACH);
  for (int i = first_from(batch, y - REACH); i < end; i++) paint(&batch->kernels[i], row, pixels);

  for (int x = 0; x < WIDTH; x++) add_noise(seed, &pixels[x]);
}
