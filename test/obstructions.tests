// Reporting dirt that stays in view.

import random
import /ricesort { Sorter }
import /src/grain { Grain }
import /src/jets { Jets }
import /src/scan { Pixel }
import /src/setup { Camera, Setup }
import ./drawn { Thing, draw_film, draw_waiting_time, things_after }
import ./helpers {
  backdrop, blank, brown, coarse, feed, hold, latest_outcomes, obstructed_columns, obstructed_rows,
  pixels_of, sorter_after_blank_row, with_whiteness,
}

fn row_with(columns: [Int], width: Size = 12) -> List<Pixel> {
  List.filled_by(width, x => if columns.has(x) { brown } else { backdrop })
}

// Pushes dirt in these columns, and returns the rows after which an obstruction was reported.
fn Sorter.watch(edit self, first: Int, last: Int, columns: [Int]) -> List<Int> {
  hold(edit self, first, last, row_with(columns)).obstructed_after
}

test "dirt on the glass is reported while it's there, and the rice beside it is still sorted" {
  var sorter = Sorter(coarse)
  dirty = ".........x.."
  expect feed(edit sorter, 0, [blank]) == [] and sorter.obstruction() is none
  expect feed(edit sorter, 1, List.filled(11, dirty)) == [] and sorter.obstruction() is none
  expect feed(edit sorter, 12, [".##......x..", dirty]) is [:puff(_)]
  expect sorter.obstruction() is some(dirt) and dirt.first_column == 9 and dirt.first_row == 1
  expect feed(edit sorter, 14, [blank]) == [:unjudged(:clump)] and sorter.obstruction() is none
}

test "rice that falls on either side doesn't hide an obstruction" {
  var sorter = Sorter(coarse)
  _ = feed(edit sorter, 0, [blank] + List.filled(12, ".....x......"))
  _ = feed(edit sorter, 13, [each(".##..x......", ".....x..##..", ".##..x..##..")])
  dirt = sorter.obstruction() else panic("the dirt should be reported")
  expect dirt.first_column == 5 and dirt.first_row == 1

  // It has the measures that its verdict will have, if it goes now.
  _ = feed(edit sorter, 14, [blank])
  expect sorter.verdicts()[0].grain == dirt
}

test "stopping forgets the watched time" {
  var sorter = sorter_after_blank_row()
  expect sorter.watch(1, 12, [5]) == [12]
  sorter.stop()
  expect sorter.obstruction() is none and sorter.watch(14, 14, [5]) == []
}

// ---- When rows are lost ----

test "dirt is reported, and stays so, though every 100th row is lost" {
  var sorter = Sorter(Setup {
    ..coarse,
    camera: Camera { ..coarse.camera, width: 64 },
    jets: Jets { ..coarse.jets, travel_time: 8000 },
  })

  dirty = row_with([30, 31, 32], width: 64)
  sorter.push_row(0, row_with([], width: 64), 0, 0)
  for row in 1..20_000 {
    if row % 100 == 0 { continue }
    sorter.push_row(u64(row), dirty, 50 * row, 50 * row)
    expect (sorter.obstruction() is not none) == (row >= 164)
  }
}

test "dirt keeps its time across lost rows, and its report is of the latest piece" {
  var sorter = sorter_after_blank_row()
  expect sorter.watch(1, 6, [5]) == []
  expect sorter.watch(8, 8, [5]) == [] and latest_outcomes(sorter) == [:unjudged(:cut_off)]
  expect sorter.watch(9, 14, [5]) == [14] and obstructed_rows(sorter) == (8, 14)
  expect sorter.obstruction() is some(dirt) and dirt.is_cut_off
  expect sorter.watch(16, 16, [5]) == [16] and obstructed_rows(sorter) == (16, 16)
  expect sorter.watch(17, 17, []) == []
}

test "a long gap adds nothing to the watched time" {
  var sorter = sorter_after_blank_row()
  expect sorter.watch(1, 4, [5]) == [] and sorter.watch(1000, 1003, [5]) == []
}

test "only what touches the dirt across a gap, even at a corner, keeps its time" {
  (columns, reported): (List<Int>, (u16, u16)?) =
    each(([6], (6, 6)), ([4, 6], (4, 4)), ([7], none), ([3], none))

  var sorter = sorter_after_blank_row()
  expect sorter.watch(1, 12, [5]) == [12]
  _ = sorter.watch(14, 14, columns)
  expect obstructed_columns(sorter) == reported
}

test "the dirt that has been watched longest is reported, though its verdict would come second" {
  var sorter = sorter_after_blank_row()
  expect sorter.watch(1, 2, [8]) == [] and sorter.watch(3, 14, [2, 8]) == [12, 13, 14]
  expect sorter.watch(16, 16, [2, 8]) == [16] and obstructed_columns(sorter) == (8, 8)
}

test "things that join take the longest of their times" {
  var sorter = sorter_after_blank_row()
  expect sorter.watch(1, 6, [8]) == [] and sorter.watch(8, 9, [2, 8]) == []
  expect sorter.watch(10, 10, [2, 3, 4, 5, 6, 7, 8]) == []
  expect sorter.watch(11, 14, [2]) == [14] and obstructed_columns(sorter) == (2, 8)
}

// ---- When the limits change ----

test "dirt keeps its watched time, whether the same limits are set or others" {
  var sorter = sorter_after_blank_row()
  for row in 1..=12 {
    expect sorter.obstruction() is none and feed(edit sorter, row, ["..#........."]) == []
    if row == 6 { sorter.set_limits(with_whiteness(each(150, 220))) }
  }

  expect obstructed_rows(sorter) == (1, 12)
  expect sorter.obstruction() is some(Grain { discolored_pixels: 0, is_cut_off: false, .. })
}

test "dirt keeps the whiteness that it came into view under, until a row is lost" {
  dirty = pixels_of("..c.........")
  var sorter = sorter_after_blank_row()
  _ = hold(edit sorter, 1, 6, dirty)
  sorter.set_limits(with_whiteness(161))
  _ = hold(edit sorter, 7, 12, dirty)
  expect sorter.obstruction() is some(Grain { pixels: 12, discolored_pixels: 0, .. })
  _ = hold(edit sorter, 14, 14, dirty)
  expect sorter.obstruction() is some(Grain { pixels: 1, discolored_pixels: 1, .. })
}

// ---- On drawn rows ----

test "dirt that stays is reported once watched for long enough, whatever is lost or falls past" (
  seed: Int,
) {
  var rng = random.new(seed)
  waiting_time = draw_waiting_time(edit rng)
  var sorter = Sorter(Setup { ..coarse, waiting_time })
  var number = 0, time = 0, watched = 0
  dirt = rng.below(12)
  sorter.push_row(0, row_with([dirt]), 0, 0)
  for frame in draw_film(edit rng) {
    (number, time) = (number + frame.lost + 1, time + frame.elapsed)
    sorter.push_row(u64(number), row_with(frame.columns + [dirt]), time, time)
    if frame.lost == 0 { watched += frame.elapsed }
    expect (sorter.obstruction() is not none)
      == (watched > max(waiting_time, coarse.jets.travel_time))
  }
}

test "the obstruction is the one that a plain list of things and their times gives" (seed: Int) {
  var rng = random.new(seed)
  waiting_time = draw_waiting_time(edit rng)
  var sorter = Sorter(Setup { ..coarse, waiting_time })
  var number = 0, time = 0, things = List<Thing>()
  for frame in draw_film(edit rng) {
    match rng.below(30) {
      0 => {
        sorter.stop()
        (time, things) = (rng.below(2 * time + 1), [])
      }
      1 => expect sorter.push_row(u64(number + 9), [], time + 5000, time + 5000) fails :wrong_width
      else => {
        (number, time) = (number + frame.lost + 1, time + frame.elapsed)
        sorter.push_row(u64(number), row_with(frame.columns), time, time + rng.below(2000))
        things = things_after(things, number, frame)
      }
    }

    longest = things.map(thing => thing.watched).max() else 0
    expect (sorter.obstruction() is not none)
      == (longest > max(waiting_time, coarse.jets.travel_time))
    dirt = sorter.obstruction() else continue
    at = things.find_where(thing => thing.watched == longest) else panic("one is the longest")
    expect dirt.pixels == things[at].pixels.size

    // It's described as its verdict would be, if the view cleared now.
    var cleared = copy sorter
    cleared.push_row(u64(number + 1), row_with([]), time + 1, time + 1)
    expect cleared.verdicts()[at].grain == dirt
  }
}
