// Firing at stained clumps.

import random
import /ricesort { Sorter }
import /src/grain { Grain }
import /src/jets { Jets, Miss, Puff }
import /src/judge { Limits }
import /src/scan { Pixel }
import /src/setup { Camera, Setup }
import /src/tally { Tally }
import /src/verdict { Outcome }
import ./drawn { Frame, Thing, things_after }
import ./helpers {
  Change, backdrop, blank, brown, clump_puff, coarse, feed, firing_at_clumps, hold, latest_outcomes,
  outcomes_of, pixels_of, sorter_after_blank_row, white,
}

fn wide_clump() -> List<Str> { List.filled(2, ".#######xx#.") }

fn tall_clump() -> List<Str> {
  List.filled(7, "....##......") + List.filled(2, "....xx......") + List.filled(3, "....##......")
}

test "a stained clump gets one puff at its stain, and a verdict about all of it" {
  var sorter = Sorter(firing_at_clumps())
  expect feed(edit sorter, 0, [blank] + wide_clump()) == []
  expect feed(edit sorter, 3, [blank]) == [clump_puff(2, 3, 1090, 1210)]
  expect sorter.verdicts()[0].grain is Grain { first_column: 1, last_column: 10, pixels: 20, .. }
  expect sorter.tally() == Tally { puffs: 1, stained_clumps: 1 }
}

test "with firing at clumps off, a stained clump is let through, whatever the reaches are" {
  reach: u32 = each(0, 3000, u32.max_value())
  var sorter = Sorter(Setup { ..firing_at_clumps(reach, reach), limits: coarse.limits })
  expect feed(edit sorter, 0, [blank] + wide_clump() + [blank]) == [:unjudged(:clump)]
  expect sorter.tally() == Tally { clumps: 1 }
}

test "a clump that's right at the stain limit is let through" {
  var sorter = Sorter(firing_at_clumps())
  expect feed(edit sorter, 0, [blank, ".#######x##.", ".#######x##.", blank]) == [:unjudged(:clump)]
  expect sorter.tally() == Tally { clumps: 1 }
  expect outcomes_of([".#######x##.", ".######xx##."], firing_at_clumps())
    == [clump_puff(2, 2, 1090, 1210)]
}

test "the side reach counts whole pixels, and stops at the clump's sides" {
  expect outcomes_of(wide_clump(), firing_at_clumps(2999)) == [clump_puff(2, 3, 1090, 1210)]
  expect outcomes_of(wide_clump(), firing_at_clumps(3000)) == [clump_puff(1, 3, 1090, 1210)]
  expect outcomes_of(wide_clump(), firing_at_clumps(u32.max_value(), u32.max_value()))
    == [clump_puff(0, 3, 1090, 1210)]
}

test "an obstruction that leaves is fired at, though its clean front is late" {
  var sorter = Sorter(firing_at_clumps())
  expect feed(edit sorter, 0, [blank] + tall_clump()) == [] and sorter.obstruction() is not none
  expect feed(edit sorter, 13, [blank]) == [clump_puff(1, 1, 1790, 1910)]
  expect outcomes_of(tall_clump(), firing_at_clumps(50_000, 250)) == [clump_puff(1, 1, 1540, 2160)]
}

test "dark dirt that leaves is a missed clump, unless it's within the dust limit" {
  (max_dust_pixels, outcome): (u32, Outcome) =
    each((11, :miss(Miss { late_by: 260, reason: :stained_clump })), (12, :unjudged(:dust)))
  var setup = firing_at_clumps(3000)
  setup.limits.max_dust_pixels = max_dust_pixels
  var sorter = sorter_after_blank_row(setup)
  expect hold(edit sorter, 1, 12, pixels_of("..x.........")).obstructed_after == [12]
  expect feed(edit sorter, 13, [blank]) == [outcome]
}

test "a time reach that would start the puff too late makes it a miss" {
  expect outcomes_of(tall_clump(), firing_at_clumps(time_reach: 440))
    == [clump_puff(1, 1, 1350, 2210)]

  var sorter = Sorter(firing_at_clumps(time_reach: 441))
  expect feed(edit sorter, 0, [blank] + tall_clump() + [blank])
    == [:miss(Miss { late_by: 1, reason: :stained_clump })]

  expect sorter.tally() == Tally { misses: 1, stained_clumps: 1 }
}

test "one puff covers the stains of pieces that join farther down" {
  var sorter = Sorter(firing_at_clumps())
  outcomes = feed(edit sorter, 0, [
    blank,
    ".#.......#..",
    ".x.......#..",
    ".x.......x..",
    ".#.......x..",
    ".#########..",
  ])

  expect outcomes == [] and feed(edit sorter, 6, [blank]) == [clump_puff(0, 3, 1190, 1410)]
}

test "stains that don't touch a clump neither reject it nor widen its puff" {
  (top, bottom) = (".#....xx..#.", ".##########.")
  chip = Outcome.puff(Puff {
    first_jet: 2,
    last_jet: 2,
    start: 1090,
    end: 1110,
    reason: :broken_and_discolored,
  })

  expect outcomes_of([top, ".#........#.", ".#........#.", bottom], firing_at_clumps())
    == [chip, :unjudged(:clump)]
  expect outcomes_of([top, ".x........#.", ".x........#.", bottom], firing_at_clumps())
    == [chip, clump_puff(0, 0, 1190, 1310)]
}

test "any number of touching grains that are each right at the stain limit are let through" {
  one: List<Str> = ["..##x##.....", "..#####....."]
  expect outcomes_of(one, firing_at_clumps()) == [:good]
  expect outcomes_of(List.filled_by(2 * each(4, 5, 1000), y => one[y % 2]), firing_at_clumps())
    == [:unjudged(:clump)]
}

// Each tip is 30% of a pixel alone, and 60% of it when they meet.
test "two good grains whose flecks darken a shared pixel are rejected, unless there's room left" {
  (limit, outcome): (u16, Outcome) =
    each((40, clump_puff(1, 1, 1590, 1610)), (48, :unjudged(:clump)))
  var setup = firing_at_clumps(3000)
  setup.limits.max_discolored_per_mille = limit
  body: List<Str> = List.filled(5, "....##......")

  var alone = Sorter(setup)
  _ = feed(edit alone, 0, [blank] + body)
  alone.push_row(6, pixels_of("....?.......", Pixel { red: 50, green: 66, blue: 166 }), 600, 600)
  expect latest_outcomes(alone) == [:good]

  var pair = Sorter(setup)
  _ = feed(edit pair, 0, [blank] + body)
  pair.push_row(6, pixels_of("....?.......", Pixel { red: 80, green: 72, blue: 112 }), 600, 600)
  expect feed(edit pair, 7, body) == [] and feed(edit pair, 12, [blank]) == [outcome]
}

test "a dark stone is fired at, and a pale one is let through" {
  expect outcomes_of(List.filled(7, "...xxxxxxx.."), firing_at_clumps())
    == [clump_puff(1, 3, 1090, 1710)]
  expect outcomes_of(List.filled(7, "...#######.."), firing_at_clumps()) == [:unjudged(:clump)]
}

test "a stone that's cut off isn't fired at" {
  is_stopped = each(true, false)
  var sorter = Sorter(firing_at_clumps())
  expect feed(edit sorter, 0, [blank] + List.filled(7, "...xxxxxxx..")) == []
  if is_stopped { sorter.stop() } else { _ = feed(edit sorter, 9, [blank]) }
  expect latest_outcomes(sorter) == [:unjudged(:cut_off)]
  expect outcomes_of(List.filled(7, ".....xxxxxxx"), firing_at_clumps()) == [:unjudged(:cut_off)]
}

test "firing at clumps leaves a lone grain's puff on all of it, and dust unjudged" {
  white_rows = List.filled(2, "....#.......")
  expect outcomes_of(white_rows + ["....x......."] + white_rows, firing_at_clumps())
    == [:puff(Puff { first_jet: 1, last_jet: 1, start: 1090, end: 1510, reason: :discolored })]

  expect outcomes_of(["....x......."], firing_at_clumps()) == [:unjudged(:dust)]
}

// ---- Turning it on and off ----

test "firing at clumps can be turned on, with the reaches that were set up" {
  var sorter = Sorter(Setup { ..coarse, jets: Jets { ..coarse.jets, side_reach: 3000 } })
  expect feed(edit sorter, 0, [blank] + wide_clump() + [blank]) == [:unjudged(:clump)]
  sorter.set_limits(Limits { ..coarse.limits, fire_at_clumps: true })
  expect feed(edit sorter, 4, wide_clump() + [blank]) == [clump_puff(1, 3, 1390, 1510)]
  expect sorter.tally() == Tally { clumps: 1, puffs: 1, stained_clumps: 1 }
}

test "a clump is fired at if that was on when it came into view" {
  (off, on) = (coarse, firing_at_clumps())
  expect outcomes_of(wide_clump(), off, change: Change { after: 1, limits: on.limits })
    == [:unjudged(:clump)]
  expect outcomes_of(wide_clump(), on, change: Change { after: 1, limits: off.limits })
    == [clump_puff(2, 3, 1090, 1210)]
}

// ---- On drawn rows ----

fn draw_reach(edit rng: random.Rng, usual_limit: Int) -> u32 {
  match rng.below(6) {
    0 => 0
    1 => u32.max_value()
    else => u32(rng.below(usual_limit))
  }
}

// Its pixels aren't square, and the lines between its jets can cross them.
fn draw_setup(edit rng: random.Rng) -> Setup {
  Setup {
    camera: Camera { ..coarse.camera, pixel_width: u16(rng.between(400, 2000)) },
    limits: Limits {
      ..coarse.limits,
      min_length: 0,
      max_length: u32(rng.below(3000)),
      max_discolored_per_mille: u16(50 * rng.below(5)),
    },
    jets: Jets { ..coarse.jets, count: u16(rng.between(1, 30)), travel_time: 2000 },
  }
}

// The plain version of README.md's "Firing at clumps". Pixels are (row, column), and `times` has
// each row's.
fn plain_clump_outcome(
  pixels: [(Int, Int)],
  stains: [(Int, Int)],
  times: [Int],
  setup: Setup,
  now: Int,
) -> Outcome {
  if stains.size * 1000 <= pixels.size * setup.limits.max_discolored_per_mille {
    return :unjudged(:clump)
  }

  Jets { count, travel_time, margin, lead_time, side_reach, time_reach } = setup.jets
  pixel_width = setup.camera.pixel_width
  columns = pixels.map(pixel => pixel.1).filter(x => {
    stains.any(stain => (stain.1 - x) * pixel_width <= side_reach)
      and stains.any(stain => (x - stain.1) * pixel_width <= side_reach)
  })

  fired = List.filled_by(count, jet => jet).filter(jet => {
    columns.any(x => x * count < (jet + 1) * 12 and jet * 12 < (x + 1) * count)
  })

  all_times = pixels.map(pixel => times[pixel.0]).sorted()
  stain_times = stains.map(stain => times[stain.0]).sorted()
  start = max(all_times[0], stain_times[0] - time_reach) + travel_time - margin
  end = min(all_times[pixels.size - 1], stain_times[stains.size - 1] + time_reach)
    + travel_time
    + margin
  late_by = now + lead_time - start
  if late_by > 0 { return :miss(Miss { late_by, reason: :stained_clump }) }

  clump_puff(u16(fired[0]), u16(fired[fired.size - 1]), start, end)
}

test "firing at clumps gives each clump the plain version's outcome, and changes nothing else" (
  seed: Int,
) {
  var rng = random.new(seed)
  plain = draw_setup(edit rng)
  setup = firing_at_clumps(draw_reach(edit rng, 4000), draw_reach(edit rng, 1000), plain)
  var on = Sorter(setup)
  var off = Sorter(plain)
  var only_reaches = Sorter(Setup { ..plain, jets: setup.jets })
  var things = List<Thing>(), stains = Set<(Int, Int)>(), times = List<Int>()
  (rice_percent, stain_percent) = (rng.between(30, 55), rng.between(2, 25))
  for row in 0..80 {
    // The sides stay clear, or most clumps would be cut off.
    columns = List.filled_by(10, x => x + 1).filter(_ => rng.below(100) < rice_percent)
    var pixels = List.filled(12, backdrop)
    for x in columns {
      if rng.below(100) < stain_percent { stains.add((row, x)) }
      pixels[x] = if stains.has((row, x)) { brown } else { white }
    }

    times.push(200 * row + rng.below(200))
    now = times[row] + rng.below(1000)
    on.push_row(u64(row), pixels, times[row], now)
    off.push_row(u64(row), pixels, times[row], now)
    only_reaches.push_row(u64(row), pixels, times[row], now)
    expect only_reaches.verdicts() == off.verdicts() and on.obstruction() == off.obstruction()

    gone = things.filter(thing => not columns.any(x => thing.is_near(row - 1, x)))
    expect on.verdicts().size == gone.size
    for at, thing in gone {
      var expected = copy off.verdicts()[at]
      if expected.outcome is :unjudged(:clump) {
        own_stains = thing.pixels.filter(pixel => stains.has(pixel))
        expected.outcome = plain_clump_outcome(thing.pixels, own_stains, times, setup, now)
      }

      expect on.verdicts()[at] == expected
    }

    things = things_after(things, row, Frame { columns, lost: 0, elapsed: 0 })
  }
}
