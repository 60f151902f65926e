// Setting up a sorter, and sorting with it. Each other topic has a file in test/.

import ./src/jets { Jets, Miss, Puff }
import ./src/setup { Camera }
import ./src/verdict { Outcome }
import ./test/helpers {
  backdrop, blank, brown, coarse, feed, hold, latest_outcomes, outcomes_of, pixels_of, puff_on,
  sorter_after_blank_row, white, with_whiteness,
}

// ---- Setting up ----

test "a setup that can't work is refused" {
  Setup { camera, limits, jets: row_of_jets, .. } = coarse
  gray = Pixel { red: 200, green: 200, blue: 220 }
  expect Sorter(Setup {
    ..coarse,
    camera: Camera { ..camera, row_height: 0 },
  }) fails :camera_size_is_zero

  expect Sorter(Setup {
    ..coarse,
    camera: Camera { ..camera, backdrop: gray },
  }) fails :backdrop_not_blue

  expect Sorter(Setup {
    ..coarse,
    limits: Limits { ..limits, min_whiteness: 221 },
  }) fails :backdrop_too_dark

  expect Sorter(Setup {
    ..coarse,
    limits: Limits { ..limits, min_length: 6001 },
  }) fails :min_length_over_max

  expect Sorter(Setup {
    ..coarse,
    limits: Limits { ..limits, max_discolored_per_mille: 1001 },
  }) fails :per_mille_over_1000

  expect Sorter(Setup { ..coarse, jets: Jets { ..row_of_jets, count: 0 } }) fails :no_jets
  expect Sorter(Setup { ..coarse, jets: Jets { ..row_of_jets, margin: 0 } }) fails :margin_is_zero
}

test "a setup with several problems is refused for the first of them" {
  var setup = Setup {
    camera: Camera { ..coarse.camera, row_height: 0, backdrop: Pixel { ..backdrop, red: 157 } },
    limits: Limits { ..with_whiteness(221), min_length: 6001, max_discolored_per_mille: 1001 },
    jets: Jets { ..coarse.jets, count: 0, margin: 0 },
  }

  expect Sorter(setup) fails :camera_size_is_zero
  setup.camera.row_height = 1000
  expect Sorter(setup) fails :backdrop_not_blue
  setup.camera.backdrop = backdrop
  expect Sorter(setup) fails :backdrop_too_dark
  setup.limits.min_whiteness = 150
  expect Sorter(setup) fails :min_length_over_max
  setup.limits.min_length = 5500
  expect Sorter(setup) fails :per_mille_over_1000
  setup.limits.max_discolored_per_mille = 100
  expect Sorter(setup) fails :no_jets
  setup.jets.count = 4
  expect Sorter(setup) fails :margin_is_zero
  setup.jets.margin = 10
  expect Sorter(setup).tally() == Tally {}
}

// ---- Judging and counting ----

test "each reject gets its own puff, and the good grain between them gets none" {
  var sorter = Sorter(coarse)
  outcomes = feed(edit sorter, 0, [
    blank,
    ".#..#.......",
    ".#..#....#..",
    "....#....x..",
    "....#....#..",
    ".........#..",
    blank,
  ])

  expect outcomes == [
    :puff(Puff { first_jet: 0, last_jet: 0, start: 1090, end: 1210, reason: :broken }),
    :good,
    :puff(Puff { first_jet: 3, last_jet: 3, start: 1190, end: 1510, reason: :discolored }),
  ]
}

test "two short pieces that join farther down are one good grain" {
  var sorter = Sorter(coarse)
  expect feed(edit sorter, 0, [blank, ".#...#......", "..###.......", blank]) == [:good]
}

test "a stain on one piece times the puff from the top of the other" {
  var sorter = Sorter(coarse)
  expect feed(edit sorter, 0, [blank, ".....#......", ".x...#......", "..###.......", blank])
    == [:puff(Puff { first_jet: 0, last_jet: 1, start: 1090, end: 1310, reason: :discolored })]
}

test "when the firmware falls behind, the taller reject is missed first" {
  var sorter = Sorter(coarse)
  outcomes = feed(edit sorter, 0, [blank, ".x..........", ".x..##......", blank], delay: 800)
  expect outcomes == [
    :miss(Miss { late_by: 60, reason: :broken_and_discolored }),
    :puff(Puff { first_jet: 1, last_jet: 1, start: 1190, end: 1210, reason: :broken }),
  ]
}

test "the tally counts each kind of verdict, and a miss isn't counted as a puff" {
  var sorter = Sorter(coarse)
  _ = feed(edit sorter, 0, [
    blank,
    ".####.xxxx..",
    blank,
    ".#.##.xx..##",
    blank,
    ".#########..",
    blank,
  ])
  _ = feed(edit sorter, 7, [".##.##......", blank], delay: 900)
  expect sorter.tally() == Tally {
    good: 1,
    puffs: 3,
    misses: 2,
    clumps: 1,
    cut_off: 1,
    dust: 1,
    broken: 3,
    discolored: 1,
    broken_and_discolored: 1,
  }
}

test "with no travel time a reject is a miss, and a speck at the side is still dust" {
  var sorter =
    sorter_after_blank_row(Setup { ..coarse, jets: Jets { ..coarse.jets, travel_time: 0 } })
  expect feed(edit sorter, 1, ["#...##......"]) == []
  expect feed(edit sorter, 2, [blank])
    == [:unjudged(:dust), :miss(Miss { late_by: 160, reason: :broken })]

  counted = Tally { dust: 1, misses: 1, broken: 1 }
  expect sorter.tally() == counted
  sorter.stop()
  expect sorter.tally() == counted
}

test "a stain is judged by the operator's whiteness" {
  min_whiteness: u8 = each(1, 100, 150, 200, 220)
  setup = Setup { ..coarse, limits: Limits { ..coarse.limits, min_whiteness } }
  expect outcomes_of(["..????......"], setup, Pixel { ..white, blue: min_whiteness }) == [:good]
  expect outcomes_of(["..????......"], setup, Pixel { ..white, blue: min_whiteness - 1 })
    is [:puff(Puff { reason: :discolored, .. })]
}

test "rice is what's less than half as blue as this camera's backdrop" {
  (blueness, half): (u8, u8) = each((64, 32), (65, 32), (200, 100), (255, 127))
  camera = Camera { ..coarse.camera, backdrop: Pixel { red: 255 - blueness, green: 0, blue: 255 } }
  setup = Setup { ..coarse, camera }
  expect outcomes_of(["..????......"], setup, Pixel { red: 255 - half + 1, green: 0, blue: 255 })
    == [:good]
  expect outcomes_of(["..????......"], setup, Pixel { red: 255 - half, green: 0, blue: 255 }) == []
}

test "a pixel's width and a row's height aren't mixed up" {
  var sorter = Sorter(Setup { ..coarse, camera: Camera { ..coarse.camera, row_height: 500 } })
  expect feed(edit sorter, 0, [
    blank,
    ".#####..#...",
    "........#...",
    "........#...",
    "........#...",
  ]) == [:good]

  expect feed(edit sorter, 5, ["........#...", blank]) is [:puff(Puff { reason: :broken, .. })]
}

test "a largest width that's far too small lets a bad grain through as a clump" {
  grain = List.filled(5, "....xxxx....")
  expect outcomes_of(grain, coarse) is [:puff(Puff { reason: :discolored, .. })]
  expect outcomes_of(grain, Setup { ..coarse, limits: Limits { ..coarse.limits, max_width: 0 } })
    == [:unjudged(:clump)]
}

// ---- Lost rows, refused rows and stops ----

test "lost rows don't turn a good grain into two broken ones" {
  lost = each(1, 2, 3, 256, 1 << 32)
  var sorter = Sorter(coarse)
  expect feed(edit sorter, 0, [blank, "..#.........", "..#........."]) == []
  expect feed(edit sorter, 3 + lost, ["..#.........", "..#.........", blank])
    == [:unjudged(:cut_off), :unjudged(:cut_off)]
}

test "stopping returns what's in view once, and lets the rows start again" {
  var sorter = Sorter(coarse)
  expect feed(edit sorter, 7, [blank, "..xx........"]) == []
  sorter.stop()
  expect latest_outcomes(sorter) == [:unjudged(:cut_off)]
  sorter.stop()
  expect latest_outcomes(sorter) == []
  expect feed(edit sorter, 0, ["..##........", blank, "..####......", blank])
    == [:unjudged(:cut_off), :good]
}

test "a bad row is refused, and the grain in view isn't disturbed" {
  var sorter = Sorter(coarse)
  expect feed(edit sorter, 0, [blank, "..##........"]) == []
  row = pixels_of(blank)
  expect sorter.push_row(2, row[1..], 200, 200) fails :wrong_width
  expect sorter.push_row(1, row, 200, 200) fails :out_of_order
  expect sorter.push_row(2, row, 100, 200) fails :out_of_order
  expect sorter.push_row(2, row, 200, 199) fails :bad_time
  expect sorter.push_row(2, row, -1, 200) fails :bad_time
  expect sorter.push_row(2, row, 200, Int.max_value()) fails :bad_time
  expect feed(edit sorter, 2, ["....##......", blank]) == [:good]
}

test "a row is refused for its width, then its times, then its order, and is lost if not resent" {
  line = "....#......."
  row = pixels_of(line)
  var sorter = sorter_after_blank_row()
  expect feed(edit sorter, 1, [line, line]) == []
  expect sorter.push_row(1, row[..11], 100, 99) fails :wrong_width
  expect sorter.push_row(1, row, 100, 99) fails :bad_time
  expect sorter.push_row(1, row, 100, 100) fails :out_of_order
  expect sorter.push_row(3, row, 300, 299) fails :bad_time
  expect feed(edit sorter, 4, [line]) == [:unjudged(:cut_off)]
  expect feed(edit sorter, 5, [line]) == []
  expect feed(edit sorter, 6, [blank]) == [:unjudged(:cut_off)]
  expect sorter.tally() == Tally { cut_off: 2 }
}

test "a row that's sent twice doesn't fire its puff twice" {
  var sorter = Sorter(coarse)
  expect feed(edit sorter, 0, [blank, "..##........", blank]) is [:puff(_)]
  expect sorter.push_row(2, pixels_of(blank), 200, 200) fails :out_of_order
  expect latest_outcomes(sorter) == []
}

test "a row that's far in the future has later rows refused, until a stop" {
  var sorter = sorter_after_blank_row()
  sorter.push_row(1, pixels_of(blank), 1 << 60, 1 << 60)
  expect feed(edit sorter, 2, [blank]) fails :out_of_order
  sorter.stop()
  expect feed(edit sorter, 3, [blank, "..####......", blank]) == [:good]
}

test "the highest row numbers and times work" {
  var sorter = Sorter(coarse)
  (last_row, last_time) = (u64.max_value(), 1 << 62)
  sorter.push_row(last_row - 2, pixels_of(blank), last_time - 2, last_time)
  sorter.push_row(last_row - 1, pixels_of("..##........"), last_time - 1, last_time)
  sorter.push_row(last_row, pixels_of(blank), last_time, last_time)
  expect latest_outcomes(sorter) is [:puff(puff)] and puff.start == last_time + 989
}

// A row's pixels are the bits of a number, and its number and time are steps from the last row's.
type Step = Int where -1 <= it <= 3
data Row { rice: u16, stains: u16, number_step: Step, time_step: Step, delay: u16 }
type Call = push(Row) | push_next(u16) | stop

test "whatever the firmware does, each pixel of an accepted row ends up in one verdict" (
  calls: List<Call>,
) {
  var sorter = Sorter(coarse), given = List<Verdict>()
  var number = 1 << 40, time = 0, rice_pixels = 0
  for call in calls + [:stop] {
    row = match call {
      :push(any_row) => any_row
      :push_next(rice) => Row { rice, stains: 0, number_step: 1, time_step: 1, delay: 0 }
      :stop => {
        sorter.stop()
        given.extend(sorter.verdicts())
        continue
      }
    }

    (number, time) = (number + row.number_step, time + 100 * row.time_step)
    pixels = List.filled_by(12, x => {
      if (row.rice >> x) % 2 == 0 {
        backdrop
      } else if (row.stains >> x) % 2 == 0 {
        white
      } else {
        brown
      }
    })

    _ = {
      sorter.push_row(u64(number), pixels, time, time + row.delay)
      rice_pixels += pixels.count(pixel => pixel != backdrop)
    } catch :out_of_order | :bad_time {}

    given.extend(sorter.verdicts())
  }

  expect given.sum(each => each.grain.pixels) == rice_pixels
  expect sorter.tally().misses == given.count(each => each.outcome is :miss(_))
}

// ---- A dead pixel ----

test "a pixel whose red is dead cuts a good grain in two, until a neighbor is copied over it" {
  is_patched = each(false, true)
  var sorter = sorter_after_blank_row(), pixels = pixels_of("...#####....")
  pixels[5].red = 0
  if is_patched { pixels[5] = pixels[4] }
  sorter.push_row(1, pixels, 100, 100)
  halves: List<Outcome> = [puff_on(1, 1090, 1110, :broken), puff_on(2, 1090, 1110, :broken)]
  expect feed(edit sorter, 2, [blank]) == if is_patched { [:good] } else { halves }
}

test "a dead pixel is only reported if it makes the backdrop look like rice, or dim" {
  (dead, is_obstruction, is_dim) = each(
    (Pixel { ..backdrop, red: 0 }, false, false),
    (Pixel { ..backdrop, blue: 255 }, false, false),
    (Pixel { ..backdrop, red: 255 }, true, false),
    (Pixel { ..backdrop, blue: 0 }, true, true),
  )

  var sorter = sorter_after_blank_row()
  _ = hold(edit sorter, 1, 12, pixels_of(".....?......", dead))
  expect (sorter.obstruction() is not none) == is_obstruction
  expect (sorter.dim_columns() is not none) == is_dim
}
