import math { pi }
import random
import ./src/jets { Jets, Miss, Puff }
import ./src/setup { Camera }
import ./src/verdict { Outcome }
import ./test/helpers {
  backdrop, blank, brown, coarse, feed, hold, latest_outcomes, outcomes_of, pixels_of, puff_on,
  push_rows, sorter_after_blank_row, white,
}

test "each reject gets its own puff, and the good grain between them gets none" {
  var sorter = Sorter(coarse)
  outcomes = feed(edit sorter, 0, [
    blank,
    ".#..#.......",
    ".#..#....#..",
    "....#....x..",
    "....#....#..",
    ".........#..",
    blank,
  ])

  expect outcomes == [
    :puff(Puff { first_jet: 0, last_jet: 0, start: 1090, end: 1210, reason: :broken }),
    :good,
    :puff(Puff { first_jet: 3, last_jet: 3, start: 1190, end: 1510, reason: :discolored }),
  ]
}

test "two short pieces that join farther down are one good grain" {
  var sorter = Sorter(coarse)
  expect feed(edit sorter, 0, [blank, ".#...#......", "..###.......", blank]) == [:good]
}

test "a stain on one piece times the puff from the top of the other" {
  var sorter = Sorter(coarse)
  expect feed(edit sorter, 0, [blank, ".....#......", ".x...#......", "..###.......", blank])
    == [:puff(Puff { first_jet: 0, last_jet: 1, start: 1090, end: 1310, reason: :discolored })]
}

test "when the firmware falls behind, the taller reject is missed first" {
  var sorter = Sorter(coarse)
  outcomes = feed(edit sorter, 0, [blank, ".x..........", ".x..##......", blank], delay: 800)
  expect outcomes == [
    :miss(Miss { late_by: 60, reason: :broken_and_discolored }),
    :puff(Puff { first_jet: 1, last_jet: 1, start: 1190, end: 1210, reason: :broken }),
  ]
}

test "the tally counts each kind of verdict, and a miss isn't counted as a puff" {
  var sorter = Sorter(coarse)
  _ = feed(edit sorter, 0, [
    blank,
    ".####.xxxx..",
    blank,
    ".#.##.xx..##",
    blank,
    ".#########..",
    blank,
  ])
  _ = feed(edit sorter, 7, [".##.##......", blank], delay: 900)
  expect sorter.tally() == Tally {
    good: 1,
    puffs: 3,
    misses: 2,
    clumps: 1,
    cut_off: 1,
    dust: 1,
    broken: 3,
    discolored: 1,
    broken_and_discolored: 1,
  }
}

test "lost rows don't turn a good grain into two broken ones" {
  lost = each(1, 2, 3, 256, 1 << 32)
  var sorter = Sorter(coarse)
  expect feed(edit sorter, 0, [blank, "..#.........", "..#........."]) == []
  expect feed(edit sorter, 3 + lost, ["..#.........", "..#.........", blank])
    == [:unjudged(:cut_off), :unjudged(:cut_off)]
}

test "a stain is judged by the operator's whiteness" {
  min_whiteness: u8 = each(1, 100, 150, 200, 220)
  setup = Setup { ..coarse, limits: Limits { ..coarse.limits, min_whiteness } }
  expect outcomes_of(["..????......"], setup, Pixel { ..white, blue: min_whiteness }) == [:good]
  expect outcomes_of(["..????......"], setup, Pixel { ..white, blue: min_whiteness - 1 })
    is [:puff(Puff { reason: :discolored, .. })]
}

test "rice is what's less than half as blue as this camera's backdrop" {
  (blueness, half): (u8, u8) = each((64, 32), (65, 32), (200, 100), (255, 127))
  camera = Camera { ..coarse.camera, backdrop: Pixel { red: 255 - blueness, green: 0, blue: 255 } }
  setup = Setup { ..coarse, camera }
  expect outcomes_of(["..????......"], setup, Pixel { red: 255 - half + 1, green: 0, blue: 255 })
    == [:good]
  expect outcomes_of(["..????......"], setup, Pixel { red: 255 - half, green: 0, blue: 255 }) == []
}

test "a pixel's width and a row's height aren't mixed up" {
  var sorter = Sorter(Setup { ..coarse, camera: Camera { ..coarse.camera, row_height: 500 } })
  expect feed(edit sorter, 0, [
    blank,
    ".#####..#...",
    "........#...",
    "........#...",
    "........#...",
  ]) == [:good]

  expect feed(edit sorter, 5, ["........#...", blank]) is [:puff(Puff { reason: :broken, .. })]
}

test "stopping returns what's in view once, and lets the rows start again" {
  var sorter = Sorter(coarse)
  expect feed(edit sorter, 7, [blank, "..xx........"]) == []
  sorter.stop()
  expect latest_outcomes(sorter) == [:unjudged(:cut_off)]
  sorter.stop()
  expect latest_outcomes(sorter) == []
  expect feed(edit sorter, 0, ["..##........", blank, "..####......", blank])
    == [:unjudged(:cut_off), :good]
}

test "a bad row is refused, and the grain in view isn't disturbed" {
  var sorter = Sorter(coarse)
  expect feed(edit sorter, 0, [blank, "..##........"]) == []
  row = pixels_of(blank)
  expect sorter.push_row(2, row[1..], 200, 200) fails :wrong_width
  expect sorter.push_row(1, row, 200, 200) fails :out_of_order
  expect sorter.push_row(2, row, 100, 200) fails :out_of_order
  expect sorter.push_row(2, row, 200, 199) fails :bad_time
  expect sorter.push_row(2, row, -1, 200) fails :bad_time
  expect sorter.push_row(2, row, 200, Int.max_value()) fails :bad_time
  expect feed(edit sorter, 2, ["....##......", blank]) == [:good]
}

test "a row that's sent twice doesn't fire its puff twice" {
  var sorter = Sorter(coarse)
  expect feed(edit sorter, 0, [blank, "..##........", blank]) is [:puff(_)]
  expect sorter.push_row(2, pixels_of(blank), 200, 200) fails :out_of_order
  expect latest_outcomes(sorter) == []
}

test "the highest row numbers and times work" {
  var sorter = Sorter(coarse)
  (last_row, last_time) = (u64.max_value(), 1 << 62)
  sorter.push_row(last_row - 2, pixels_of(blank), last_time - 2, last_time)
  sorter.push_row(last_row - 1, pixels_of("..##........"), last_time - 1, last_time)
  sorter.push_row(last_row, pixels_of(blank), last_time, last_time)
  expect latest_outcomes(sorter) is [:puff(puff)] and puff.start == last_time + 989
}

test "a setup that can't work is refused" {
  Setup { camera, limits, jets: row_of_jets, .. } = coarse
  gray = Pixel { red: 200, green: 200, blue: 220 }
  expect Sorter(Setup {
    ..coarse,
    camera: Camera { ..camera, row_height: 0 },
  }) fails :camera_size_is_zero

  expect Sorter(Setup {
    ..coarse,
    camera: Camera { ..camera, backdrop: gray },
  }) fails :backdrop_not_blue

  expect Sorter(Setup {
    ..coarse,
    limits: Limits { ..limits, min_whiteness: 221 },
  }) fails :backdrop_too_dark

  expect Sorter(Setup {
    ..coarse,
    limits: Limits { ..limits, min_length: 6001 },
  }) fails :min_length_over_max

  expect Sorter(Setup {
    ..coarse,
    limits: Limits { ..limits, max_discolored_per_mille: 1001 },
  }) fails :per_mille_over_1000

  expect Sorter(Setup { ..coarse, jets: Jets { ..row_of_jets, count: 0 } }) fails :no_jets
  expect Sorter(Setup { ..coarse, jets: Jets { ..row_of_jets, margin: 0 } }) fails :margin_is_zero
}

// A row's pixels are the bits of a number, and its number and time are steps from the last row's.
type Step = Int where -1 <= it <= 3
data Row { rice: u16, stains: u16, number_step: Step, time_step: Step, delay: u16 }
type Call = push(Row) | push_next(u16) | stop

test "whatever the firmware does, each pixel of an accepted row ends up in one verdict" (
  calls: List<Call>,
) {
  var sorter = Sorter(coarse), given = List<Verdict>()
  var number = 1 << 40, time = 0, rice_pixels = 0
  for call in calls + [:stop] {
    row = match call {
      :push(any_row) => any_row
      :push_next(rice) => Row { rice, stains: 0, number_step: 1, time_step: 1, delay: 0 }
      :stop => {
        sorter.stop()
        given.extend(sorter.verdicts())
        continue
      }
    }

    (number, time) = (number + row.number_step, time + 100 * row.time_step)
    pixels = List.filled_by(12, x => {
      if (row.rice >> x) % 2 == 0 {
        backdrop
      } else if (row.stains >> x) % 2 == 0 {
        white
      } else {
        brown
      }
    })

    _ = {
      sorter.push_row(u64(number), pixels, time, time + row.delay)
      rice_pixels += pixels.count(pixel => pixel != backdrop)
    } catch :out_of_order | :bad_time {}

    given.extend(sorter.verdicts())
  }

  expect given.sum(each => each.grain.pixels) == rice_pixels
  expect sorter.tally().misses == given.count(each => each.outcome is :miss(_))
}

// ---- A dead pixel ----

test "a pixel whose red is dead cuts a good grain in two, until a neighbor is copied over it" {
  is_patched = each(false, true)
  var sorter = sorter_after_blank_row(), pixels = pixels_of("...#####....")
  pixels[5].red = 0
  if is_patched { pixels[5] = pixels[4] }
  sorter.push_row(1, pixels, 100, 100)
  halves: List<Outcome> = [puff_on(1, 1090, 1110, :broken), puff_on(2, 1090, 1110, :broken)]
  expect feed(edit sorter, 2, [blank]) == if is_patched { [:good] } else { halves }
}

test "a dead pixel is only reported if it makes the backdrop look like rice, or dim" {
  (dead, is_obstruction, is_dim) = each(
    (Pixel { ..backdrop, red: 0 }, false, false),
    (Pixel { ..backdrop, blue: 255 }, false, false),
    (Pixel { ..backdrop, red: 255 }, true, false),
    (Pixel { ..backdrop, blue: 0 }, true, true),
  )

  var sorter = sorter_after_blank_row()
  _ = hold(edit sorter, 1, 12, pixels_of(".....?......", dead))
  expect (sorter.obstruction() is not none) == is_obstruction
  expect (sorter.dim_columns() is not none) == is_dim
}

// ---- Grains of a known size, in micrometers, as a real camera would show them ----

// Its limits are the true sizes of the rice.
const fine = Setup {
  camera: Camera { width: 200, pixel_width: 100, row_height: 125, backdrop },
  limits: Limits {
    min_length: 5000,
    min_whiteness: 150,
    max_discolored_per_mille: 20,
    max_length: 7400,
    max_width: 2300,
    max_dust_pixels: 12,
  },
  jets: Jets { count: 8, travel_time: 100_000, margin: 100, lead_time: 700 },
}

// `x` and `y` are its middle.
data Oval { x: F64, y: F64, angle: F64, length: F64, width: F64 }

fn Oval.covers(self, x: F64, y: F64) -> Bool {
  (dx, dy) = (x - @x, y - @y)
  if dx * dx + dy * dy > @length * @length / 4.0 { return false }
  along = (dx * @angle.cos() + dy * @angle.sin()) / @length
  aside = (dy * @angle.cos() - dx * @angle.sin()) / @width
  along.hypot(aside) <= 0.5
}

// Each pixel is a blend of rice and backdrop, by how many points are covered in a square grid that
// has `samples` to a side.
fn photograph(camera: Camera, ovals: [Oval], color: Pixel, row: Int, samples: Int) -> List<Pixel> {
  points = samples * samples
  List.filled_by(camera.width, column => {
    var covered = 0
    for point in 0..points {
      x = (F64(column) + (F64(point % samples) + 0.5) / F64(samples)) * F64(camera.pixel_width)
      y = (F64(row) + (F64(point / samples) + 0.5) / F64(samples)) * F64(camera.row_height)
      if ovals.any(oval => oval.covers(x, y)) { covered += 1 }
    }

    Pixel {
      red: blend(color.red, camera.backdrop.red, covered, points),
      green: blend(color.green, camera.backdrop.green, covered, points),
      blue: blend(color.blue, camera.backdrop.blue, covered, points),
    }
  })
}

fn blend(rice: Int, behind: Int, covered: Int, points: Int) -> u8 {
  u8((rice * covered + behind * (points - covered)) / points)
}

// What a new sorter makes of these grains, in a view that's as tall as it's wide.
fn outcomes_of_ovals(setup: Setup, ovals: [Oval], color: Pixel, samples: Int = 3) -> List<Outcome> {
  camera = setup.camera
  var sorter = Sorter(setup), outcomes = List<Outcome>()
  for row in 0..Int(camera.width) * camera.pixel_width / camera.row_height {
    sorter.push_row(u64(row), photograph(camera, ovals, color, row, samples), 50 * row, 50 * row)
    outcomes.append(latest_outcomes(sorter))
  }

  outcomes
}

test "a bad grain that's a little under the largest size isn't let through as a clump" {
  oval = Oval { x: 10_000.0, y: 10_000.0, angle: 1.0, length: 6800.0, width: 2100.0 }
  expect outcomes_of_ovals(fine, [oval], brown) is [:puff(Puff { reason: :discolored, .. })]
  expect outcomes_of_ovals(fine, [Oval { ..oval, length: 3500.0 }], white)
    is [:puff(Puff { reason: :broken, .. })]
}

// Along a row it reads longest, and midway between two of the calipers' directions it reads widest.
test "a slim, bad grain of the largest size isn't let through as a clump by a very fine camera" {
  degrees = each(5.625, 0.0)
  setup = Setup {
    ..fine,
    camera: Camera { width: 360, pixel_width: 25, row_height: 25, backdrop },
    limits: Limits { ..fine.limits, min_length: 5000, max_length: 8400, max_width: 1600 },
  }

  middle = 180.5 * 25.0
  oval = Oval { x: middle, y: middle, angle: degrees.to_radians(), length: 8400.0, width: 1600.0 }
  expect outcomes_of_ovals(setup, [oval], brown, samples: 1)
    is [:puff(Puff { reason: :discolored, .. })]
}

// Pixels of any shape, a strong or a pale backdrop, and limits that are exactly this grain's size.
fn draw_largest_grain(edit rng: random.Rng) -> (Setup, Oval) {
  (pixel_width, row_height) = (u16(rng.between(80, 300)), u16(rng.between(80, 300)))
  (length, width) = (u32(rng.between(4000, 8000)), u32(rng.between(1600, 2800)))
  camera = Camera {
    width: 20_000 / pixel_width,
    pixel_width,
    row_height,
    backdrop: Pixel { ..backdrop, red: u8(rng.between(0, 156)) },
  }

  limits = Limits { ..fine.limits, min_length: length, max_length: length, max_width: width }
  (x, y) = (F64(rng.between(9700, 10_000)), F64(rng.between(9700, 10_000)))
  oval = Oval { x, y, angle: rng.float() * pi, length: F64(length), width: F64(width) }
  (Setup { ..fine, camera, limits }, oval)
}

test "a lone grain that's right at every size limit is judged, however it lies" (seed: Int) {
  var rng = random.new(seed)
  (setup, oval) = draw_largest_grain(edit rng)
  stain = Pixel { red: u8(rng.between(150, 255)), green: 100, blue: u8(rng.between(0, 100)) }
  expect outcomes_of_ovals(setup, [oval], white) == [:good]
  expect outcomes_of_ovals(setup, [oval], stain) is [:puff(Puff { reason: :discolored, .. })]
  expect outcomes_of_ovals(setup, [Oval { ..oval, length: oval.length - 1200.0 }], white)
    is [:puff(Puff { reason: :broken, .. })]
}

// The pair overlaps a little, so that the camera can't see between them.
fn pair_of(oval: Oval, apart: F64, toward: F64) -> List<Oval> {
  (dx, dy) = (0.4 * apart * toward.cos(), 0.4 * apart * toward.sin())
  [Oval { ..oval, x: oval.x - dx, y: oval.y - dy }, Oval { ..oval, x: oval.x + dx, y: oval.y + dy }]
}

test "two grains end to end or side by side are a clump, by either limit alone" (seed: Int) {
  var rng = random.new(seed)
  (setup, oval) = draw_largest_grain(edit rng)
  any_width = Setup { ..setup, limits: Limits { ..setup.limits, max_width: u32.max_value() } }
  any_length = Setup { ..setup, limits: Limits { ..setup.limits, max_length: u32.max_value() } }
  expect outcomes_of_ovals(any_width, pair_of(oval, oval.length, oval.angle), brown)
    == [:unjudged(:clump)]

  expect outcomes_of_ovals(any_length, pair_of(oval, oval.width, oval.angle + pi / 2.0), brown)
    == [:unjudged(:clump)]
}

// ---- How coarse a camera may be ----

const slim_oval = Oval {
  x: 6000.0,
  y: 6500.0,
  angle: 109.0 * pi / 180.0,
  length: 7000.0,
  width: 1600.0,
}

const for_slim_oval = Setup {
  ..coarse,
  limits: Limits { ..coarse.limits, min_length: 7000, max_length: 7400 },
}

test "pixels that are past the limit can call a whole, slim grain broken" {
  var sorter = Sorter(for_slim_oval)
  rows = List.filled_by(10, row => photograph(coarse.camera, [slim_oval], white, row, samples: 32))
  _ = push_rows(edit sorter, 0, rows)
  expect latest_outcomes(sorter)
    == [:puff(Puff { first_jet: 1, last_jet: 2, start: 1390, end: 1810, reason: :broken })]
  expect sorter.verdicts()[0].grain.length == 6970
}

// The limit is 1,600 * 1,600 / 7,000, or 365.7.
test "pixels that are right at the limit call that grain good, at any place and angle" (seed: Int) {
  var rng = random.new(seed)
  camera = Camera { width: 33, pixel_width: 365, row_height: 365, backdrop }
  (x, y) = (6000.0 + 365.0 * rng.float(), 6000.0 + 365.0 * rng.float())
  oval = Oval { ..slim_oval, x, y, angle: rng.float() * pi }
  expect outcomes_of_ovals(Setup { ..for_slim_oval, camera }, [oval], white, samples: 8) == [:good]
}

test "any oval that's just long enough is good, with pixels that are right at its limit" (
  seed: Int,
) {
  var rng = random.new(seed)
  length = rng.between(4000, 12_000)
  width = length * 10 / rng.between(15, 60)
  longer = width * width / length
  shorter = if rng.below(2) == 0 { longer } else { rng.between(longer / 3, longer) }
  (pixel_width, row_height) = if rng.below(2) == 0 { (longer, shorter) } else { (shorter, longer) }
  camera = Camera {
    width: u16((length + 7 * longer) / pixel_width),
    pixel_width: u16(pixel_width),
    row_height: u16(row_height),
    backdrop: Pixel { ..backdrop, red: u8(rng.between(0, 156)) },
  }

  limits = Limits {
    ..coarse.limits,
    min_length: u32(length),
    max_length: u32(length),
    max_width: u32(width),
    max_dust_pixels: 0,
  }

  (x, y) =
    (length / 2 + 2 * longer + rng.below(longer), length / 2 + 2 * longer + rng.below(longer))
  oval = Oval {
    x: F64(x),
    y: F64(y),
    angle: rng.float() * pi,
    length: F64(length),
    width: F64(width),
  }

  expect outcomes_of_ovals(Setup { ..coarse, camera, limits }, [oval], white, samples: 8) == [:good]
}
