// Grains of a known size, in micrometers, as a real camera would show them.

import math { pi }
import random
import /ricesort { Sorter }
import /src/jets { Jets, Puff }
import /src/judge { Limits }
import /src/scan { Pixel }
import /src/setup { Camera, Setup }
import /src/verdict { Outcome }
import ./helpers { backdrop, brown, coarse, latest_outcomes, push_rows, white }

// Its limits are the true sizes of the rice.
const fine = Setup {
  camera: Camera { width: 200, pixel_width: 100, row_height: 125, backdrop },
  limits: Limits {
    min_length: 5000,
    min_whiteness: 150,
    max_discolored_per_mille: 20,
    max_length: 7400,
    max_width: 2300,
    max_dust_pixels: 12,
  },
  jets: Jets { count: 8, travel_time: 100_000, margin: 100, lead_time: 700 },
}

// `x` and `y` are its middle.
data Oval { x: F64, y: F64, angle: F64, length: F64, width: F64 }

fn Oval.covers(self, x: F64, y: F64) -> Bool {
  (dx, dy) = (x - @x, y - @y)
  if dx * dx + dy * dy > @length * @length / 4.0 { return false }
  along = (dx * @angle.cos() + dy * @angle.sin()) / @length
  aside = (dy * @angle.cos() - dx * @angle.sin()) / @width
  along.hypot(aside) <= 0.5
}

// Each pixel is a blend of rice and backdrop, by how many points are covered in a square grid that
// has `samples` to a side.
fn photograph(camera: Camera, ovals: [Oval], color: Pixel, row: Int, samples: Int) -> List<Pixel> {
  points = samples * samples
  List.filled_by(camera.width, column => {
    var covered = 0
    for point in 0..points {
      x = (F64(column) + (F64(point % samples) + 0.5) / F64(samples)) * F64(camera.pixel_width)
      y = (F64(row) + (F64(point / samples) + 0.5) / F64(samples)) * F64(camera.row_height)
      if ovals.any(oval => oval.covers(x, y)) { covered += 1 }
    }

    Pixel {
      red: blend(color.red, camera.backdrop.red, covered, points),
      green: blend(color.green, camera.backdrop.green, covered, points),
      blue: blend(color.blue, camera.backdrop.blue, covered, points),
    }
  })
}

fn blend(rice: Int, behind: Int, covered: Int, points: Int) -> u8 {
  u8((rice * covered + behind * (points - covered)) / points)
}

// What a new sorter makes of these grains, in a view that's as tall as it's wide.
fn outcomes_of_ovals(setup: Setup, ovals: [Oval], color: Pixel, samples: Int = 3) -> List<Outcome> {
  camera = setup.camera
  var sorter = Sorter(setup), outcomes = List<Outcome>()
  for row in 0..Int(camera.width) * camera.pixel_width / camera.row_height {
    sorter.push_row(u64(row), photograph(camera, ovals, color, row, samples), 50 * row, 50 * row)
    outcomes.append(latest_outcomes(sorter))
  }

  outcomes
}

test "a bad grain that's a little under the largest size isn't let through as a clump" {
  oval = Oval { x: 10_000.0, y: 10_000.0, angle: 1.0, length: 6800.0, width: 2100.0 }
  expect outcomes_of_ovals(fine, [oval], brown) is [:puff(Puff { reason: :discolored, .. })]
  expect outcomes_of_ovals(fine, [Oval { ..oval, length: 3500.0 }], white)
    is [:puff(Puff { reason: :broken, .. })]
}

// Along a row it reads longest, and midway between two of the calipers' directions it reads widest.
test "a slim, bad grain of the largest size isn't let through as a clump by a very fine camera" {
  degrees = each(5.625, 0.0)
  setup = Setup {
    ..fine,
    camera: Camera { width: 360, pixel_width: 25, row_height: 25, backdrop },
    limits: Limits { ..fine.limits, min_length: 5000, max_length: 8400, max_width: 1600 },
  }

  middle = 180.5 * 25.0
  oval = Oval { x: middle, y: middle, angle: degrees.to_radians(), length: 8400.0, width: 1600.0 }
  expect outcomes_of_ovals(setup, [oval], brown, samples: 1)
    is [:puff(Puff { reason: :discolored, .. })]
}

// Pixels of any shape, a strong or a pale backdrop, and limits that are exactly this grain's size.
fn draw_largest_grain(edit rng: random.Rng) -> (Setup, Oval) {
  (pixel_width, row_height) = (u16(rng.between(80, 300)), u16(rng.between(80, 300)))
  (length, width) = (u32(rng.between(4000, 8000)), u32(rng.between(1600, 2800)))
  camera = Camera {
    width: 20_000 / pixel_width,
    pixel_width,
    row_height,
    backdrop: Pixel { ..backdrop, red: u8(rng.between(0, 156)) },
  }

  limits = Limits { ..fine.limits, min_length: length, max_length: length, max_width: width }
  (x, y) = (F64(rng.between(9700, 10_000)), F64(rng.between(9700, 10_000)))
  oval = Oval { x, y, angle: rng.float() * pi, length: F64(length), width: F64(width) }
  (Setup { ..fine, camera, limits }, oval)
}

test "a lone grain that's right at every size limit is judged, however it lies" (seed: Int) {
  var rng = random.new(seed)
  (setup, oval) = draw_largest_grain(edit rng)
  stain = Pixel { red: u8(rng.between(150, 255)), green: 100, blue: u8(rng.between(0, 100)) }
  expect outcomes_of_ovals(setup, [oval], white) == [:good]
  expect outcomes_of_ovals(setup, [oval], stain) is [:puff(Puff { reason: :discolored, .. })]
  expect outcomes_of_ovals(setup, [Oval { ..oval, length: oval.length - 1200.0 }], white)
    is [:puff(Puff { reason: :broken, .. })]
}

// The pair overlaps a little, so that the camera can't see between them.
fn pair_of(oval: Oval, apart: F64, toward: F64) -> List<Oval> {
  (dx, dy) = (0.4 * apart * toward.cos(), 0.4 * apart * toward.sin())
  [Oval { ..oval, x: oval.x - dx, y: oval.y - dy }, Oval { ..oval, x: oval.x + dx, y: oval.y + dy }]
}

test "two grains end to end or side by side are a clump, by either limit alone" (seed: Int) {
  var rng = random.new(seed)
  (setup, oval) = draw_largest_grain(edit rng)
  any_width = Setup { ..setup, limits: Limits { ..setup.limits, max_width: u32.max_value() } }
  any_length = Setup { ..setup, limits: Limits { ..setup.limits, max_length: u32.max_value() } }
  expect outcomes_of_ovals(any_width, pair_of(oval, oval.length, oval.angle), brown)
    == [:unjudged(:clump)]

  expect outcomes_of_ovals(any_length, pair_of(oval, oval.width, oval.angle + pi / 2.0), brown)
    == [:unjudged(:clump)]
}

// ---- How coarse a camera may be ----

const slim_oval = Oval {
  x: 6000.0,
  y: 6500.0,
  angle: 109.0 * pi / 180.0,
  length: 7000.0,
  width: 1600.0,
}

const for_slim_oval = Setup {
  ..coarse,
  limits: Limits { ..coarse.limits, min_length: 7000, max_length: 7400 },
}

test "pixels that are past the limit can call a whole, slim grain broken" {
  var sorter = Sorter(for_slim_oval)
  rows = List.filled_by(10, row => photograph(coarse.camera, [slim_oval], white, row, samples: 32))
  _ = push_rows(edit sorter, 0, rows)
  expect latest_outcomes(sorter)
    == [:puff(Puff { first_jet: 1, last_jet: 2, start: 1390, end: 1810, reason: :broken })]
  expect sorter.verdicts()[0].grain.length == 6970
}

// The limit is 1,600 * 1,600 / 7,000, or 365.7.
test "pixels that are right at the limit call that grain good, at any place and angle" (seed: Int) {
  var rng = random.new(seed)
  camera = Camera { width: 33, pixel_width: 365, row_height: 365, backdrop }
  (x, y) = (6000.0 + 365.0 * rng.float(), 6000.0 + 365.0 * rng.float())
  oval = Oval { ..slim_oval, x, y, angle: rng.float() * pi }
  expect outcomes_of_ovals(Setup { ..for_slim_oval, camera }, [oval], white, samples: 8) == [:good]
}

test "any oval that's just long enough is good, with pixels that are right at its limit" (
  seed: Int,
) {
  var rng = random.new(seed)
  length = rng.between(4000, 12_000)
  width = length * 10 / rng.between(15, 60)
  longer = width * width / length
  shorter = if rng.below(2) == 0 { longer } else { rng.between(longer / 3, longer) }
  (pixel_width, row_height) = if rng.below(2) == 0 { (longer, shorter) } else { (shorter, longer) }
  camera = Camera {
    width: u16((length + 7 * longer) / pixel_width),
    pixel_width: u16(pixel_width),
    row_height: u16(row_height),
    backdrop: Pixel { ..backdrop, red: u8(rng.between(0, 156)) },
  }

  limits = Limits {
    ..coarse.limits,
    min_length: u32(length),
    max_length: u32(length),
    max_width: u32(width),
    max_dust_pixels: 0,
  }

  (x, y) =
    (length / 2 + 2 * longer + rng.below(longer), length / 2 + 2 * longer + rng.below(longer))
  oval = Oval {
    x: F64(x),
    y: F64(y),
    angle: rng.float() * pi,
    length: F64(length),
    width: F64(width),
  }

  expect outcomes_of_ovals(Setup { ..coarse, camera, limits }, [oval], white, samples: 8) == [:good]
}
