// Keeps README.md's stain limits for flecks true. It draws good grains with a black mark of a known size,
// shows them to a camera like the mill's, and checks that those limits reject none. It takes an optional
// number of draws for each kind of mark.
#include <math.h>
#include <stdio.h>
#include <stdlib.h>
#include "firmware.h"

// The view has room for two of the longest grains, around its middle.
enum { COLUMNS = 160, ROWS = 128 };

static const ricesort_Pixel pale = {.red = 220, .green = 200, .blue = 140};

typedef struct { double x, y; } Point;

// Where something lies, and which way it points.
typedef struct { Point middle; double cos_angle, sin_angle; } Pose;

static Pose pose_at(Point middle, double angle) { return (Pose){middle, cos(angle), sin(angle)}; }

// How far the point is along the thing, and to its side.
static Point seen_from(Pose pose, Point point) {
  double x = point.x - pose.middle.x, y = point.y - pose.middle.y;
  return (Point){x * pose.cos_angle + y * pose.sin_angle, y * pose.cos_angle - x * pose.sin_angle};
}

static Point placed_by(Pose pose, Point point) {
  return (Point){pose.middle.x + point.x * pose.cos_angle - point.y * pose.sin_angle,
                 pose.middle.y + point.x * pose.sin_angle + point.y * pose.cos_angle};
}

// An oval, or for a streak, a rectangle.
typedef struct { Pose pose; double length, width; bool is_streak; } Shape;

static bool covers(const Shape *shape, Point point) {
  Point own = seen_from(shape->pose, point);
  double u = 2 * own.x / shape->length, v = 2 * own.y / shape->width;
  return shape->is_streak ? fabs(u) <= 1 && fabs(v) <= 1 : u * u + v * v <= 1;
}

typedef struct { Shape oval, mark; ricesort_Pixel color; } Grain;

// The share of the grain's true area that its mark covers.
static double marked_share(const Grain *grain) {
  enum { STEPS = 40 };
  Shape mark = grain->mark;
  int inside = 0;
  for (int i = 0; i < STEPS * STEPS; i++) {
    Point own = {((i % STEPS + 0.5) / STEPS - 0.5) * mark.length, ((i / STEPS + 0.5) / STEPS - 0.5) * mark.width};
    Point point = placed_by(mark.pose, own);
    inside += covers(&mark, point) && covers(&grain->oval, point);
  }
  return mark.length * mark.width * inside / (STEPS * STEPS) / (M_PI / 4 * grain->oval.length * grain->oval.width);
}

// Widens or narrows the mark until it covers this share, though some of it may be off the grain.
static void fit_mark(Grain *grain, double share) {
  for (int i = 0; i < 6; i++) {
    double scale = share / marked_share(grain);
    if (grain->mark.is_streak) grain->mark.width *= scale;
    else grain->mark.length = grain->mark.width *= sqrt(scale);
  }
}

typedef struct { Grain grains[2]; int count; } Scene;

// Blur costs the most on the smallest grain, and when a streak runs along the line between two rows or two
// columns, so a quarter of the scenes are lined up that way.
// A pair meets at one point, without lying on each other, and both marks are at that point.
static Scene draw_scene(uint64_t *seed, bool is_streak, double share, ricesort_Pixel color, int count) {
  Point middle = {(COLUMNS / 2 + uniform(seed, 0, 1)) * PIXEL_WIDTH, (ROWS / 2 + uniform(seed, 0, 1)) * ROW_HEIGHT};
  bool is_lined_up = chance(seed, 0.25);
  if (is_lined_up) middle = (Point){COLUMNS / 2 * PIXEL_WIDTH, ROWS / 2 * ROW_HEIGHT};
  double angle = is_lined_up || chance(seed, 0.3) ? M_PI / 2 * floor(uniform(seed, 0, 2)) : uniform(seed, 0, M_PI);
  Shape oval = {.pose = pose_at(middle, angle), .length = MIN_LENGTH, .width = MIN_WIDTH};
  if (chance(seed, 0.3)) oval.length = uniform(seed, MIN_LENGTH, MAX_LENGTH);
  if (chance(seed, 0.3)) oval.width = uniform(seed, MIN_WIDTH, MAX_WIDTH);

  // The spot is on the rim for a pair, and anywhere for a lone grain.
  double around = chance(seed, 0.5) ? M_PI / 2 * floor(uniform(seed, 0, 2)) : uniform(seed, 0, 2 * M_PI);
  double out = count == 2 ? 1 : is_lined_up || chance(seed, 0.3) ? 0 : uniform(seed, 0, 1);
  Point spot = {out * oval.length / 2 * cos(around), out * oval.width / 2 * sin(around)};
  if (count == 2) oval.pose.middle = placed_by(oval.pose, (Point){-spot.x, -spot.y});

  // The mark's middle is inside the spot by up to a fleck's radius. A streak may run the whole length of the grain.
  double radius = sqrt(share * oval.length * oval.width) / 2;
  double inward = 1 - uniform(seed, 0.1, 1) * radius / fmax(radius, hypot(spot.x, spot.y));
  double slant = is_lined_up || chance(seed, 0.5) ? 0 : uniform(seed, 0, M_PI);
  Shape mark = {.pose = pose_at(placed_by(oval.pose, (Point){inward * spot.x, inward * spot.y}), angle + slant),
                .length = is_streak ? uniform(seed, 1000, 2 * oval.length) : 100, .width = 100, .is_streak = is_streak};
  Grain grain = {oval, mark, color};
  fit_mark(&grain, share);

  // The other grain is this one, turned half around the spot.
  Grain other = grain;
  other.oval.pose.middle = (Point){2 * middle.x - oval.pose.middle.x, 2 * middle.y - oval.pose.middle.y};
  other.mark.pose.middle = (Point){2 * middle.x - mark.pose.middle.x, 2 * middle.y - mark.pose.middle.y};
  return (Scene){{grain, other}, count};
}

static ricesort_Pixel color_at(const Scene *scene, Point point) {
  for (const Grain *grain = scene->grains; grain < scene->grains + scene->count; grain++) {
    if (covers(&grain->oval, point)) return covers(&grain->mark, point) ? grain->color : white;
  }
  return backdrop;
}

// It's true if the pixel around this point could have any of the shape.
static bool is_near(const Shape *shape, Point point) {
  Point own = seen_from(shape->pose, point);
  return fabs(own.x) < shape->length / 2 + ROW_HEIGHT && fabs(own.y) < shape->width / 2 + ROW_HEIGHT;
}

typedef struct { ricesort_Pixel rows[ROWS][COLUMNS]; } Picture;

// Each pixel near a grain is a blend of a grid of 3 by 3 points, as in the mill. A streak can slip
// between those, so near a mark the grid has `mark_samples` to a side.
static void take_picture(const Scene *scene, int mark_samples, uint64_t *seed, Picture *picture) {
  for (int y = 0; y < ROWS; y++) {
    for (int x = 0; x < COLUMNS; x++) {
      Point middle = {(x + 0.5) * PIXEL_WIDTH, (y + 0.5) * ROW_HEIGHT};
      int samples = 0;
      for (const Grain *grain = scene->grains; grain < scene->grains + scene->count; grain++) {
        if (!is_near(&grain->oval, middle)) continue;
        if (is_near(&grain->mark, middle)) samples = mark_samples;
        else if (samples == 0) samples = 3;
      }
      picture->rows[y][x] = backdrop;
      if (samples == 0) continue;

      int red = 0, blue = 0, points = samples * samples;
      for (int i = 0; i < points; i++) {
        ricesort_Pixel color = color_at(scene, (Point){(x + (i % samples + 0.5) / samples) * PIXEL_WIDTH,
                                                       (y + (i / samples + 0.5) / samples) * ROW_HEIGHT});
        red += color.red, blue += color.blue;
      }
      picture->rows[y][x].red = red / points;
      picture->rows[y][x].blue = blue / points;
      add_noise(seed, &picture->rows[y][x]);
    }
  }
}

static ricesort_Setup setup_for(int whiteness, int stain_limit) {
  ricesort_Setup setup = mill_setup();
  setup.camera.width = COLUMNS;
  setup.limits.min_whiteness = whiteness;
  setup.limits.max_discolored_per_mille = stain_limit;
  setup.limits.fire_at_clumps = true;
  return setup;
}

// Returns true if anything in the picture is rejected.
static bool rejects(ricesort_Sorter *sorter, const Picture *picture) {
  ricesort_Tally before = ricesort_Sorter_tally(sorter);
  for (int row = 0; row < ROWS; row++) push_on_time(sorter, row, picture->rows[row], COLUMNS);
  ricesort_Sorter_stop(sorter);

  // What's cut off would pass with any mark.
  ricesort_Tally after = ricesort_Sorter_tally(sorter);
  if (after.cut_off > 0) abort();
  return after.puffs + after.misses > before.puffs + before.misses;
}

// A row of README.md's table, with a stain limit for each whiteness.
enum { WHITENESSES = 3 };
static const int whitenesses[WHITENESSES] = {150, 180, 195};
typedef struct { const char *name; bool is_streak; double share; int limits[WHITENESSES]; } Room;

static const Room rooms[] = {
  {"A round fleck on 2% of a grain", false, 0.02, {30, 35, 40}},
  {"A round fleck on 5%", false, 0.05, {65, 75, 80}},
  {"A straight streak on 2%, of any length", true, 0.02, {90, 135, 190}},
};

// Half of the draws are of touching pairs. A limit that's a third lower has to reject some, or there would be
// far more room than is needed, or no marks in the pictures.
static bool is_right(Room room, int draws, uint64_t *seed) {
  ricesort_Sorter roomy[WHITENESSES], tight[WHITENESSES];
  int rejected[WHITENESSES] = {0}, rejected_if_tight[WHITENESSES] = {0};
  for (int w = 0; w < WHITENESSES; w++) {
    roomy[w] = new_sorter(setup_for(whitenesses[w], room.limits[w]));
    tight[w] = new_sorter(setup_for(whitenesses[w], room.limits[w] * 2 / 3));
  }

  for (int i = 0; i < draws; i++) {
    static Picture picture;
    Scene scene = draw_scene(seed, room.is_streak, room.share, black, 1 + i % 2);
    take_picture(&scene, i / 2 % 2 == 0 ? 3 : 16, seed, &picture);
    for (int w = 0; w < WHITENESSES; w++) {
      rejected[w] += rejects(&roomy[w], &picture);
      rejected_if_tight[w] += rejects(&tight[w], &picture);
    }
  }

  bool is_true = true;
  for (int w = 0; w < WHITENESSES; w++) {
    ricesort_drop_Sorter(&roomy[w]);
    ricesort_drop_Sorter(&tight[w]);
    if (rejected[w] == 0 && rejected_if_tight[w] > 0) continue;
    fprintf(stderr, "FAILED: %s, at a whiteness of %d: %d of %d were rejected, and %d by a tighter limit\n",
            room.name, whitenesses[w], rejected[w], draws, rejected_if_tight[w]);
    is_true = false;
  }
  return is_true;
}

// How many of 200 lone grains pass a limit of 2% and a whiteness of 150, with a pale fleck on this share.
static int pale_flecks_passed(double share, uint64_t *seed) {
  ricesort_Sorter sorter = new_sorter(setup_for(150, 20));
  int passed = 0;
  for (int i = 0; i < 200; i++) {
    static Picture picture;
    Scene scene = draw_scene(seed, false, share, pale, 1);
    take_picture(&scene, 3, seed, &picture);
    passed += !rejects(&sorter, &picture);
  }
  ricesort_drop_Sorter(&sorter);
  return passed;
}

int main(int argc, char **argv) {
  int draws = argc > 1 ? atoi(argv[1]) : 2000;
  uint64_t seed = 1;
  bool is_true = true;
  for (size_t i = 0; i < sizeof rooms / sizeof *rooms; i++) {
    Room room = rooms[i];
    is_true &= is_right(room, draws, &seed);
    printf("| %s | %d | %d | %d |\n", room.name, room.limits[0], room.limits[1], room.limits[2]);
  }

  int just_over = pale_flecks_passed(0.025, &seed), well_over = pale_flecks_passed(0.05, &seed);
  if (just_over <= 100 || well_over > 0) {
    fprintf(stderr, "FAILED: %d pale flecks passed just over the limit, and %d well over\n", just_over, well_over);
    is_true = false;
  }
  return !is_true;
}
