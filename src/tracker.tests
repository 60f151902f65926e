import random
import ./grain { Extent, empty_extent }

const backdrop = Pixel { red: 20, green: 60, blue: 220 }
const white = Pixel { red: 230, green: 225, blue: 210 }
const brown = Pixel { red: 120, green: 80, blue: 40 }

const usual = Limits {
  min_length: 5000,
  min_whiteness: 150,
  max_discolored_per_mille: 20,
  max_length: 8000,
  max_width: 3200,
  max_dust_pixels: 12,
}

fn Tracker.latest_grains(self) -> List<Grain> { @just_finished().map(each => each.grain) }

// In a picture, # is clean rice, x is discolored rice, and a row that's empty was lost.
fn track(picture: [Text]) -> List<Grain> {
  width = u16(picture.map(line => line.size).max() else 0)
  var tracker = Tracker(width, backdrop, usual, Calipers(100, 120))
  var grains = List<Grain>()
  for y, line in picture {
    if line.is_empty() { continue }
    pixels = line.bytes.map(c => match c {
      '#' => white
      'x' => brown
      else => backdrop
    })

    tracker.add_row(u64(y), 50 * y, pixels, y == 0 or picture[y - 1].is_empty())
    for grain in tracker.latest_grains() {
      // It's reported by the very next row that arrives.
      expect picture[Int(grain.last_row) + 1..y].all(between => between.is_empty())
      grains.push(grain)
    }
  }

  tracker.cut_off()
  grains + tracker.latest_grains()
}

// The plain version, which floods each patch of the whole picture.
fn flood_all(picture: [Text]) -> List<Grain> {
  var seen = Set<(Int, Int)>(), grains = List<Grain>()
  for y, line in picture {
    for x, c in line.bytes {
      if c != '.' and not seen.has((x, y)) { grains.push(flood(picture, x, y, edit seen)) }
    }
  }

  grains.sorted_by(grain => grain.last_row)
}

fn flood(picture: [Text], x0: Int, y0: Int, edit seen: Set<(Int, Int)>) -> Grain {
  gauge = Calipers(100, 120)
  var patch: List<(Int, Int)> = [(x0, y0)], next = 0, is_cut_off = false, outline = empty_outline
  seen.add((x0, y0))
  while patch.get(next) is some((x, y)) {
    next += 1
    gauge.add_run(edit outline, u16(x), u16(x), y)
    for near in 0..9 {
      (near_x, near_y) = (x + near % 3 - 1, y + near / 3 - 1)
      c = picture.get(near_y)?.get(near_x)
      if c is none { is_cut_off = true }
      if c is some('#' | 'x') and not seen.has((near_x, near_y)) {
        seen.add((near_x, near_y))
        patch.push((near_x, near_y))
      }
    }
  }

  (xs, ys) = (patch.map(p => p.0).sorted(), patch.map(p => p.1).sorted())
  (length, width) = gauge.measure(outline)
  (least_length, least_width) = gauge.least_size(length, width)
  Grain {
    first_row: u64(ys[0]),
    last_row: u64(ys[ys.size - 1]),
    first_column: u16(xs[0]),
    last_column: u16(xs[xs.size - 1]),
    first_seen: 50 * ys[0],
    last_seen: 50 * ys[ys.size - 1],
    pixels: patch.size,
    discolored_pixels: patch.count(p => picture[p.1][p.0] == 'x'),
    length,
    width,
    least_length,
    least_width,
    is_cut_off,
    stains: extent_of(patch.filter(p => picture[p.1][p.0] == 'x')),
  }
}

fn extent_of(points: [(Int, Int)]) -> Extent {
  if points.is_empty() { return empty_extent }

  (xs, ys) = (points.map(p => p.0).sorted(), points.map(p => p.1).sorted())
  Extent {
    first_column: u16(xs[0]),
    last_column: u16(xs[xs.size - 1]),
    first_seen: 50 * ys[0],
    last_seen: 50 * ys[ys.size - 1],
  }
}

test "two pieces that join farther down are one grain" {
  [grain] = track([
    ".......",
    ".x...#.",
    ".#...#.",
    "..#.#..",
    "...#...",
    ".......",
  ]) else panic("there should be one grain")

  expect grain.pixels == 7 and grain.discolored_pixels == 1 and not grain.is_cut_off
  expect (grain.first_row, grain.last_row, grain.first_column, grain.last_column) == (1, 4, 1, 5)
  expect (grain.first_seen, grain.last_seen) == (50, 200)
}

test "the stains of pieces that join are gathered, and those of a chip between them aren't" {
  grains = track([
    "...........",
    ".#...x...#.",
    ".#x......#.",
    ".#......x#.",
    ".#########.",
    "...........",
  ])

  expect grains.map(grain => grain.stains) == [
    Extent { first_column: 5, last_column: 5, first_seen: 50, last_seen: 50 },
    Extent { first_column: 2, last_column: 8, first_seen: 100, last_seen: 150 },
  ]
}

test "a grain that forks isn't finished until its last branch ends" {
  grains = track([".....", ".###.", ".#.#.", "...#.", "...#.", "....."])
  expect grains.map(grain => (grain.pixels, grain.last_row)) == [(7, 4)]
}

test "a chip inside a ring is a grain of its own" {
  grains = track([".......", ".#####.", ".#...#.", ".#.x.#.", ".#...#.", ".#####.", "......."])
  expect grains.map(grain => grain.pixels) == [1, 16]
}

test "what touches a side, a lost row, or the first or last row is cut off" {
  grains = track(["..#..", ".....", "#.#.#", ".....", "..#..", "", "..#..", ".....", "..#.."])
  expect grains.map(grain => grain.is_cut_off) == [true, true, false, true, true, true, true]
}

test "every picture of 4 by 3 gives the grains that flooding does" {
  for bits in 0..1 << 12 {
    picture = List.filled_by(3, y => {
      List.filled_by(4, x => if (bits >> (4 * y + x)) % 2 == 1 { "#" } else { "." }).join("")
    })

    expect track(picture) == flood_all(picture)
  }
}

type Density = Int where 0 <= it <= 10

test "random pictures with lost rows give the grains that flooding does" (
  seed: Int,
  density: Density,
) {
  var rng = random.new(seed), picture = List<Text>()
  width = rng.between(1, 40)
  for _ in 0..rng.below(16) {
    var line = ""
    if rng.below(10) > 0 {
      for _ in 0..width {
        line.push(if rng.below(10) < density { "##x"[rng.below(3)] } else { '.' })
      }
    }

    picture.push(line)
  }

  expect track(picture) == flood_all(picture)
}

test "the most crowded rows fit" {
  picture: List<Text> = each(
    ["#.#.#.#", ".#.#.#.", "#.#.#.#", "......."],
    ["#...#..", "..#...#", "#...#..", "..#...#"],
    ["#.#.#.#", "", "#.#.#.#", "#######"],
  )

  expect track(picture) == flood_all(picture)
}

// No claim says when `count_is_full` may be called, so these check that it isn't early.
test "a grain in the last row that fits is tracked like any other" {
  var tracker = Tracker(3, backdrop, usual, Calipers(100, 120))
  tracker.add_row(0, 0, [backdrop, backdrop, backdrop], true)
  tracker.y = tracker.calipers.max_y - 1
  tracker.add_row(1, 50, [backdrop, white, backdrop], false)
  tracker.add_row(2, 100, [backdrop, backdrop, backdrop], false)
  expect tracker.latest_grains() == track(["...", ".#.", "..."])
}

test "a blob can grow to 2^56 pixels" {
  var tracker = Tracker(3, backdrop, usual, Calipers(100, 120))
  tracker.add_row(0, 0, [backdrop, white, backdrop], true)
  tracker.blobs[0].grain.pixels = (1 << 56) - 1
  tracker.add_row(1, 50, [backdrop, white, backdrop], false)
  expect tracker.longest_watched() is some((dirt, _)) and dirt.pixels == 1 << 56
}

// ---- Changing the limits ----

test "teeth that came into view under every whiteness are all counted by the first one's" {
  first = each(0, 1, 100, 255)
  width = 2 * whitenesses + 1
  limits = Limits { ..usual, min_whiteness: u8(first) }
  var steady = Tracker(u16(width), backdrop, limits, Calipers(100, 120))
  var changing = copy steady

  // Each row starts one more tooth of a comb, and the last but one joins them.
  for y in 0..whitenesses + 2 {
    pixels = List.filled_by(width, x => {
      is_rice = y == whitenesses or (y < whitenesses and x % 2 == 1 and x / 2 <= y)
      if is_rice { Pixel { ..white, blue: u8((7 * x + y) % 256) } } else { backdrop }
    })

    changing.set_limits(Limits { ..usual, min_whiteness: u8((first + y) % 256) })
    changing.add_row(u64(y), 50 * y, pixels, y == 0)
    steady.add_row(u64(y), 50 * y, pixels, y == 0)
  }

  expect changing.just_finished() == steady.just_finished()
  expect changing.just_finished().map(each => each.limits) == [limits]
}

test "recounting ends when the rice that was in view at the change has left" {
  var tracker = Tracker(3, backdrop, usual, Calipers(100, 120))
  tracker.add_row(0, 0, [white, backdrop, backdrop], true)
  tracker.set_limits(Limits { ..usual, min_whiteness: each(150, 160), min_length: 0 })
  tracker.add_row(1, 50, [white, backdrop, white], false)
  expect tracker.recounts.keeps(150)
  tracker.add_row(2, 100, [backdrop, backdrop, white], false)
  expect tracker.recounts.is_idle()
}
