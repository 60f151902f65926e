// Test rice, and a line camera that looks at it. Lengths are in micrometers.
#ifndef RICE_H
#define RICE_H
#include "ricesort.h"

enum { WIDTH = 2048, PIXEL_WIDTH = 100, ROW_HEIGHT = 125 };

// The true sizes of whole grains, which are also the operator's limits.
enum { MIN_LENGTH = 5000, MAX_LENGTH = 7400, MAX_WIDTH = 2300 };
enum { MIN_WIDTH = 1900 };  // The slimmest whole grain, which the setup has no limit for.

static const ricesort_Pixel backdrop = {.red = 20, .green = 60, .blue = 220};
static const ricesort_Pixel white = {.red = 230, .green = 225, .blue = 210};
static const ricesort_Pixel black = {.red = 35, .green = 30, .blue = 25};

// A grain as it really is: an oval, which may have snapped, and may have a round stain.
typedef struct {
  double x, y;  // Its middle. y is how far the rice has fallen when that passes the camera.
  double cos_angle, sin_angle;
  double length;
  double oval_length, oval_width;  // Before it snapped.
  double notch;                    // How deep a V the break left.
  double stain_at, stain_radius;
  ricesort_Pixel stain_color;
  double speed_error;  // The share by which its travel time is off.
  bool is_broken, is_discolored;
} Kernel;

// Ordered by y.
typedef struct { Kernel *kernels; int count, rows; } Batch;

// Returns a random number from low up to high, from a sequence that the seed repeats.
double uniform(uint64_t *seed, double low, double high);

// Returns true with this probability.
bool chance(uint64_t *seed, double probability);

// Pours rice for this many rows, with every grain well clear of the others.
Batch pour_apart(uint64_t *seed, int rows);

// Pours this many grains anywhere, so that some touch, overlap or hang over an edge of the view.
Batch pour_anyhow(uint64_t *seed, int rows, int count);

// Adds the camera's noise, of up to 8 levels. Each level has to be that far from both ends of a byte.
void add_noise(uint64_t *seed, ricesort_Pixel *pixel);

// Takes one row, with blurred edges and noise.
void photograph(const Batch *batch, int row, uint64_t *seed, ricesort_Pixel pixels[WIDTH]);

#endif
