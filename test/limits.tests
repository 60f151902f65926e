// Changing the limits while the sorter runs.

import random
import /ricesort { Sorter }
import /src/jets { Puff }
import /src/judge { Limits }
import /src/scan { Pixel }
import /src/setup { Setup }
import /src/tally { Tally }
import /src/verdict { Outcome }
import ./drawn { draw_limits }
import ./helpers {
  Change, backdrop, blank, coarse, feed, outcomes_of, puff_on, sorter_after_blank_row, white,
  with_whiteness,
}

fn cream_grain() -> List<Str> { List.filled(5, "....c.......") + [blank] }

test "a new shortest length judges the next grain, and the counts carry on" {
  bar: List<Str> = List.filled(4, "....#.......") + [blank]
  var sorter = sorter_after_blank_row()
  expect feed(edit sorter, 1, bar) == [:good]
  sorter.set_limits(Limits { ..coarse.limits, min_length: 6000 })
  expect feed(edit sorter, 6, bar) == [puff_on(1, 1590, 1910, :broken)]
  expect sorter.tally() == Tally { good: 1, puffs: 1, broken: 1 }
}

test "a new whiteness judges the next grain" {
  (whiteness, outcome): (u8, Outcome) =
    each((161, puff_on(1, 1690, 2110, :discolored)), (160, :good))
  var sorter = sorter_after_blank_row()
  expect feed(edit sorter, 1, cream_grain()) == [:good]
  sorter.set_limits(with_whiteness(whiteness))
  expect feed(edit sorter, 7, cream_grain()) == [outcome]
}

test "a refused change changes nothing, not even the limits in it that were sound" {
  var sorter = sorter_after_blank_row()
  too_lax = Limits { ..coarse.limits, max_discolored_per_mille: 1001 }
  too_long = Limits { ..with_whiteness(161), min_length: 6001 }
  expect sorter.set_limits(with_whiteness(221)) fails :backdrop_too_dark
  expect sorter.set_limits(too_lax) fails :per_mille_over_1000
  expect sorter.set_limits(too_long) fails :min_length_over_max
  expect feed(edit sorter, 1, cream_grain()) == [:good]
}

test "the last change that was accepted counts, even through a stop" {
  (stops_before, stops_after) = (each(false, true), each(false, true))
  var sorter = Sorter(coarse)
  if stops_before { sorter.stop() }
  sorter.set_limits(with_whiteness(220))
  sorter.set_limits(with_whiteness(161))
  expect sorter.set_limits(with_whiteness(221)) fails :backdrop_too_dark
  if stops_after { sorter.stop() }
  expect feed(edit sorter, 0, [blank] + List.filled(5, ".#..c.......")) == []
  expect feed(edit sorter, 6, [blank]) == [:good, puff_on(1, 1090, 1510, :discolored)]
}

test "a change leaves the latest verdicts, the counts and the order of the rows" {
  var sorter = sorter_after_blank_row()
  expect feed(edit sorter, 1, ["....#.......", "....#.......", blank])
    == [puff_on(1, 1090, 1210, :broken)]
  given = copy sorter.verdicts()
  sorter.set_limits(Limits { ..coarse.limits, min_length: 0 })
  expect sorter.verdicts() == given and sorter.tally() == Tally { puffs: 1, broken: 1 }
  expect feed(edit sorter, 3, [blank]) fails :out_of_order
}

test "a change is refused just as a new sorter would be" (limits: Limits) {
  var sorter = Sorter(coarse)
  _ = Sorter(Setup { ..coarse, limits }) catch problem {
    sorter.set_limits(limits) catch same {
      expect same == problem
      return
    }

    panic("the change should be refused")
  }

  sorter.set_limits(limits)
}

// ---- While rice is in view ----

// Half of it is cream, and that half comes into view later, as a piece of its own.
fn half_cream_fork() -> List<Str> {
  ["...#........", "...#.cc.....", "...#.c......", "...#c......."]
}

fn stain_limits(min_whiteness: u8, max_discolored_per_mille: u16) -> Limits {
  Limits { ..coarse.limits, min_whiteness, max_discolored_per_mille }
}

test "a grain that's within both the old limits and the new is good, wherever the change comes" {
  (a, b) = (stain_limits(150, 0), stain_limits(161, 500))
  (first, second) = each((a, b), (b, a))
  change = Change { after: each(0..=4), limits: second }
  expect outcomes_of(half_cream_fork(), Setup { ..coarse, limits: first }, change: change)
    == [:good]
}

test "a grain that's outside both the old limits and the new is rejected, wherever it comes" {
  (a, b) = (stain_limits(150, 0), stain_limits(161, 500))
  (first, second) = each((a, b), (b, a))
  (lines, change) =
    (half_cream_fork() + ["...x........"], Change { after: each(0..=5), limits: second })
  expect outcomes_of(lines, Setup { ..coarse, limits: first }, change: change)
    == [:puff(Puff { first_jet: 1, last_jet: 2, start: 1090, end: 1510, reason: :discolored })]
}

// ---- On drawn rows ----

test "each thing gets the answer of a sorter that always had the limits that it came in under" (
  seed: Int,
) {
  var rng = random.new(seed)
  sets = List.filled_by(6, _ => draw_limits(edit rng))
  var steady = sets.map(limits => Sorter(Setup { ..coarse, limits }))
  var sorter = copy steady[0], tally = Tally {}
  var in_force = 0, number = 0, set_of_row = Map<u64, Int>()
  (rice_percent, change_percent) = (rng.between(20, 55), rng.between(5, 70))
  for _ in 0..150 {
    if rng.below(100) < change_percent {
      given = copy sorter.verdicts()
      in_force = rng.below(sets.size)
      sorter.set_limits(sets[in_force])
      unsound = Limits { ..draw_limits(edit rng), max_discolored_per_mille: 1001 }
      expect sorter.set_limits(unsound) fails :per_mille_over_1000
      expect sorter.verdicts() == given
    } else {
      if rng.below(50) == 0 {
        sorter.stop()
        for edit other in steady { other.stop() }
      } else {
        number += if rng.below(30) == 0 { 2 } else { 1 }
        set_of_row[u64(number)] = in_force

        // The sides stay clear, or most things would be cut off.
        pixels = List.filled_by(12, x => {
          is_rice = 0 < x < 11 and rng.below(100) < rice_percent
          if is_rice { Pixel { ..white, blue: u8(149 + rng.below(8)) } } else { backdrop }
        })

        time = 100 * number
        sorter.push_row(u64(number), pixels, time, time)
        for edit other in steady { other.push_row(u64(number), pixels, time, time) }
      }

      expect sorter.verdicts().size == steady[0].verdicts().size
      for at, given in sorter.verdicts() {
        expect given == steady[set_of_row[given.grain.first_row]].verdicts()[at]
      }

      tally.add_all(sorter.verdicts())
    }

    expect sorter.tally() == tally
    dirt_set = steady[0].obstruction().map(dirt => set_of_row[dirt.first_row]) else in_force
    expect sorter.obstruction() == steady[dirt_set].obstruction()
  }
}
