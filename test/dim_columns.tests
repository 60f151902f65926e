// Reporting the columns that stay short of light.

import random
import /ricesort { Sorter }
import /src/dimness { DimColumns }
import /src/grain { Grain }
import /src/jets { Jets, Miss }
import /src/judge { Limits }
import /src/scan { Pixel }
import /src/setup { Camera, Setup }
import /src/tally { Tally }
import /src/verdict { Outcome }
import ./drawn { draw_film, draw_limits, draw_waiting_time }
import ./helpers {
  backdrop, blank, coarse, feed, hold, latest_outcomes, obstructed_columns, obstructed_rows,
  pixels_of, puff_on, shade, sorter_after_blank_row, with_whiteness,
}

fn dim_from(first_column: u16, last_column: u16, count: u16) -> DimColumns? {
  DimColumns { first_column, last_column, count }
}

fn Sorter.stays_quiet(edit self, first: Int, last: Int, pixels: List<Pixel>) -> Bool {
  hold(edit self, first, last, pixels).dim_reports.all(report => report is none)
}

test "columns are reported once they have been dim for longer than the wait, until they aren't" {
  dim = each(shade, Pixel { ..backdrop, blue: 197 })
  var sorter = sorter_after_blank_row()
  expect sorter.stays_quiet(1, 11, pixels_of("..?..??.....", dim))
  expect hold(edit sorter, 12, 12, pixels_of("..?..??.....", dim)).dim_reports
    == [dim_from(2, 6, 3)]
  expect sorter.obstruction() is none
  expect hold(edit sorter, 13, 13, pixels_of("..?.........", dim)).dim_reports
    == [dim_from(2, 2, 1)]
  expect sorter.obstruction() is none
  expect sorter.stays_quiet(14, 14, pixels_of(blank)) and sorter.tally() == Tally {}
}

test "a pixel with just nine tenths of the backdrop's blue isn't dim" {
  var sorter = sorter_after_blank_row()
  expect sorter.stays_quiet(1, 14, pixels_of("..?..??.....", Pixel { ..backdrop, blue: 198 }))
}

test "a dim time lasts through lost rows, a refused row and a change of limits, but not a stop" {
  smear = pixels_of("..d.........")
  var sorter = sorter_after_blank_row()
  expect sorter.stays_quiet(1, 6, smear)
  expect feed(edit sorter, 6, [blank]) fails :out_of_order
  sorter.set_limits(with_whiteness(161))
  expect sorter.stays_quiet(8, 13, smear)
  expect hold(edit sorter, 14, 14, smear).dim_reports == [dim_from(2, 2, 1)]
  expect hold(edit sorter, 16, 16, smear).dim_reports == [dim_from(2, 2, 1)]
  sorter.stop()
  expect sorter.dim_columns() is none and sorter.stays_quiet(17, 27, smear)
}

test "a pixel that isn't dim ends its column's time, even in the row after a gap" {
  both = pixels_of("..d..d......")
  var sorter = sorter_after_blank_row()
  expect sorter.stays_quiet(1, 11, both)
  expect hold(edit sorter, 12, 12, both).dim_reports == [dim_from(2, 5, 2)]
  expect hold(edit sorter, 14, 14, pixels_of(".....d......")).dim_reports == [dim_from(5, 5, 1)]
  expect hold(edit sorter, 15, 25, both).dim_reports == List.filled(11, dim_from(5, 5, 1))
  expect hold(edit sorter, 26, 26, both).dim_reports == [dim_from(2, 5, 2)]
}

test "a loss of a tenth of the light isn't reported, though a high whiteness then rejects good rice" {
  (whiteness, outcome): (u8, Outcome) =
    each((150, :good), (195, puff_on(1, 3090, 3410, :discolored)))
  var sorter = Sorter(Setup { ..coarse, limits: with_whiteness(whiteness) })
  dimmed = List.filled(12, Pixel { red: 18, green: 54, blue: 198 })
  var with_rice = copy dimmed
  with_rice[4] = Pixel { red: 207, green: 202, blue: 189 }
  expect sorter.stays_quiet(0, 20, dimmed) and sorter.stays_quiet(21, 24, with_rice)
  expect sorter.stays_quiet(25, 25, dimmed) and latest_outcomes(sorter) == [outcome]
}

// ---- Beside the report of an obstruction ----

test "both reports have the same wait, and dark dirt is dim though white dirt isn't" {
  (waiting_time, first_report): (u32, Int) = each((2000, 22), (0, 12), (500, 12))
  dirty = pixels_of("..#..x..d...")
  var sorter = Sorter(Setup { ..coarse, waiting_time })
  _ = feed(edit sorter, 0, [blank])
  expect sorter.stays_quiet(1, first_report - 1, dirty) and sorter.obstruction() is none
  expect hold(edit sorter, first_report, first_report, dirty).dim_reports == [dim_from(5, 8, 2)]
  expect obstructed_columns(sorter) == (2, 2)
}

test "a jump in the rows' times counts toward both reports, and cuts nothing off" {
  dirty = pixels_of("....x.......")
  var sorter = sorter_after_blank_row()
  expect sorter.stays_quiet(1, 2, dirty) and sorter.obstruction() is none
  sorter.push_row(3, dirty, 5300, 5300)
  expect obstructed_columns(sorter) == (4, 4) and sorter.dim_columns() == dim_from(4, 4, 1)
  sorter.push_row(4, dirty, 5400, 5400)
  sorter.push_row(5, pixels_of(blank), 5500, 5500)
  expect latest_outcomes(sorter) == [:miss(Miss { late_by: 4460, reason: :discolored })]
  expect sorter.verdicts()[0].grain is Grain { pixels: 4, is_cut_off: false, .. }
}

test "neither report comes while every second row is lost, and both do once that ends" {
  dirty = pixels_of("..xx........")
  var sorter = sorter_after_blank_row()
  for row in 2..=40 by 2 {
    expect sorter.stays_quiet(row, row, dirty) and sorter.obstruction() is none
  }

  expect sorter.tally() == Tally { cut_off: 19 }
  answers = hold(edit sorter, 41, 51, dirty)
  expect answers.obstructed_after == [51] and obstructed_rows(sorter) == (40, 51)
  expect answers.dim_reports.find_where(report => report is not none) == 51 - 41
  expect sorter.dim_columns() == dim_from(2, 3, 2)
}

test "a smear that flickers in and out of being rice is dim, though it's never an obstruction" {
  var sorter = sorter_after_blank_row()
  for row in 1..=12 {
    is_even = row % 2 == 0
    smear =
      pixels_of("....??......", Pixel { red: 10, green: 30, blue: if is_even { 112 } else { 108 } })
    expect hold(edit sorter, row, row, smear).dim_reports
      == [if row == 12 { dim_from(4, 5, 2) } else { none }]
    expect sorter.obstruction() is none and sorter.verdicts().size == Int(is_even)
    if is_even {
      expect latest_outcomes(sorter)
        == [puff_on(1, 100 * row + 890, 100 * row + 910, :broken_and_discolored)]
    }
  }
}

// ---- On drawn rows ----

// A row that was accepted.
data SeenRow { number: Int, seen_at: Int, pixels: List<Pixel> }

// The plain version of README.md's "A dim lamp or a smear". It looks back through the rows since
// the last stop.
fn plain_dim_columns(rows: [SeenRow], setup: Setup) -> DimColumns? {
  level = Int(setup.camera.backdrop.blue)
  columns = List.filled_by(setup.camera.width, x => x).filter(x => {
    lit = rows.find_last_where(row => 10 * Int(row.pixels[x].blue) >= 9 * level) else -1
    var time = 0
    for at in lit + 2..rows.size {
      (before, row) = (rows[at - 1], rows[at])
      if row.number == before.number + 1 { time += row.seen_at - before.seen_at }
    }

    time > max(setup.waiting_time, setup.jets.travel_time)
  })

  dim_from(u16(try columns.first()), u16(try columns.last()), u16(columns.size))
}

// It may be rice or not, and its blue level is often right at nine tenths of the backdrop's.
fn draw_pixel(edit rng: random.Rng, level: u8) -> Pixel {
  blue = if rng.below(3) == 0 { rng.below(256) } else { Int(level) * 9 / 10 + rng.between(-1, 2) }
  Pixel { red: u8(rng.below(256)), green: u8(rng.below(256)), blue: u8(blue) }
}

test "the dim columns are the plain version's, and no waiting time changes a verdict or a count" (
  seed: Int,
) {
  var rng = random.new(seed)
  (width, level) = ([1, 12, 31, 32, 33, 64, 65, 100][rng.below(8)], u8(rng.between(64, 255)))
  setup = Setup {
    camera: Camera {
      ..coarse.camera,
      width: u16(width),
      backdrop: Pixel { red: 0, green: 0, blue: level },
    },
    limits: with_whiteness(level),
    jets: Jets { ..coarse.jets, travel_time: u32(500 * rng.below(3)) },
    waiting_time: draw_waiting_time(edit rng),
  }

  patient_setup = Setup { ..setup, waiting_time: u32.max_value() }
  var sorter = Sorter(setup), patient = Sorter(patient_setup)
  var rows = List<SeenRow>(), pixels = List.filled(width, setup.camera.backdrop)
  var number = 0, time = 0
  change_percent = rng.between(2, 40)
  for frame in draw_film(edit rng) {
    match rng.below(30) {
      0 => {
        sorter.stop()
        patient.stop()
        (time, rows) = (rng.below(2 * time + 1), [])
      }
      1 => {
        limits = Limits { ..draw_limits(edit rng), min_whiteness: u8(rng.between(0, level)) }
        sorter.set_limits(limits)
        patient.set_limits(limits)
      }
      2 => {
        (other, later) = (List.filled_by(width, _ => draw_pixel(edit rng, level)), time + 5000)
        expect sorter.push_row(u64(number + 1), other, later, time) fails :bad_time
        expect patient.push_row(u64(number + 1), other[1..], later, later) fails :wrong_width
      }
      else => {
        for edit pixel in pixels {
          if rng.below(100) < change_percent { pixel = draw_pixel(edit rng, level) }
        }

        number += frame.lost + 1
        time += if rng.below(50) == 0 { 1 << 32 } else { frame.elapsed }
        sorter.push_row(u64(number), pixels, time, time)
        patient.push_row(u64(number), pixels, time, time)
        rows.push(SeenRow { number, seen_at: time, pixels })
      }
    }

    expect sorter.dim_columns() == plain_dim_columns(rows, setup)
    expect patient.dim_columns() == plain_dim_columns(rows, patient_setup)
    expect sorter.verdicts() == patient.verdicts() and sorter.tally() == patient.tally()
  }
}
