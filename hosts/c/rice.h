// Test rice, and a line camera that looks at it. Lengths are in micrometers.
#ifndef RICE_H
#define RICE_H
#include "ricesort.h"

enum { WIDTH = 2048, PIXEL_WIDTH = 100, ROW_HEIGHT = 125 };

// The true sizes of whole grains, which are also the operator's limits.
enum { MIN_LENGTH = 5000, MAX_LENGTH = 7400, MAX_WIDTH = 2300 };

static const ricesort_Pixel backdrop = {.red = 20, .green = 60, .blue = 220};

// A grain as it really is: an oval, which may have snapped, and may have a round stain.
typedef struct {
  double x, y;  // Its middle. y is how far the rice has fallen when that passes the camera.
  double cos_angle, sin_angle;
  double length;
  double oval_length, oval_width;  // Before it snapped.
  double notch;                    // How deep a V the break left.
  double stain_at, stain_radius;
  ricesort_Pixel stain_color;
  double speed_error;  // The share by which its travel time is off.
  bool is_broken, is_discolored;
} Kernel;

// Ordered by y.
typedef struct { Kernel *kernels; int count, rows; } Batch;

// Returns a random number from low up to high, from a sequence that the seed repeats.
double uniform(uint64_t *seed, double low, double high);

// Pours rice for this many rows, with every grain well clear of the others.
Batch pour_apart(uint64_t *seed, int rows);

// Pours this many grains anywhere, so that some touch, overlap or hang over an edge of the view.
Batch pour_anyhow(uint64_t *seed, int rows, int count);

// Takes one row, with blurred edges and noise.
void photograph(const Batch *batch, int row, uint64_t *seed, ricesort_Pixel pixels[WIDTH]);

#endif
