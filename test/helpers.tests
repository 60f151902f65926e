// What the tests of a whole sorter share: a tiny camera, rows that are drawn as text, and ways to
// push them.

import /ricesort { Sorter }
import /src/dimness { DimColumns }
import /src/jets { Jets, Puff }
import /src/judge { Limits, Reason }
import /src/scan { Pixel }
import /src/setup { Camera, Setup }
import /src/verdict { Outcome }

// ---- Setups ----

pub const backdrop = Pixel { red: 20, green: 60, blue: 220 }

// Its pixels are a whole millimeter across, so that a grain can be drawn in a few characters. A bar
// of four pixels is long enough, and one of three is broken.
pub const coarse = Setup {
  camera: Camera { width: 12, pixel_width: 1000, row_height: 1000, backdrop },
  limits: Limits {
    min_length: 5500,
    min_whiteness: 150,
    max_discolored_per_mille: 100,
    max_length: 6000,
    max_width: 3000,
    max_dust_pixels: 1,
  },
  jets: Jets { count: 4, travel_time: 1000, margin: 10, lead_time: 50 },
}

pub fn with_whiteness(min_whiteness: u8) -> Limits { Limits { ..coarse.limits, min_whiteness } }

pub fn firing_at_clumps(side_reach: u32 = 0, time_reach: u32 = 0, setup: Setup = coarse) -> Setup {
  Setup {
    ..setup,
    limits: Limits { ..setup.limits, fire_at_clumps: true },
    jets: Jets { ..setup.jets, side_reach, time_reach },
  }
}

// ---- Rows ----

pub const white = Pixel { red: 230, green: 225, blue: 210 }
const cream = Pixel { red: 230, green: 215, blue: 160 }
pub const brown = Pixel { red: 120, green: 80, blue: 40 }
pub const shade = Pixel { red: 14, green: 42, blue: 154 }  // The backdrop, in 70% of the light.

pub const blank = "............"

// A `?` stands for a color that the test chooses.
pub fn pixels_of(line: Str, chosen: Pixel? = none, behind: Pixel = backdrop) -> List<Pixel> {
  line.bytes.map(c => match c {
    '#' => white
    'c' => cream
    'x' => brown
    'd' => shade
    '?' => chosen else panic("a line with a ? needs a color for it")
    else => behind
  })
}

// ---- Reading a sorter ----

pub fn latest_outcomes(sorter: Sorter) -> List<Outcome> {
  sorter.verdicts().map(each => each.outcome)
}

pub fn obstructed_rows(sorter: Sorter) -> (u64, u64)? {
  sorter.obstruction().map(dirt => (dirt.first_row, dirt.last_row))
}

pub fn obstructed_columns(sorter: Sorter) -> (u16, u16)? {
  sorter.obstruction().map(dirt => (dirt.first_column, dirt.last_column))
}

// ---- Pushing rows ----

// What a sorter said while some rows were pushed.
pub data Answers {
  outcomes: List<Outcome> = [],
  // The rows after which there was an obstruction.
  obstructed_after: List<Int> = [],
  // The dim columns after each row.
  dim_reports: List<DimColumns?> = [],
}

// Row n is taken at the time 100 * n, and is pushed `delay` later.
pub fn push_rows(
  edit sorter: Sorter,
  first_row: Int,
  rows: [List<Pixel>],
  delay: Int = 0,
) -> Answers {
  var answers = Answers {}
  for at, pixels in rows {
    row = first_row + at
    sorter.push_row(u64(row), pixels, 100 * row, 100 * row + delay)
    answers.outcomes.append(latest_outcomes(sorter))
    if sorter.obstruction() is not none { answers.obstructed_after.push(row) }
    answers.dim_reports.push(sorter.dim_columns())
  }

  answers
}

// Pushes each line as a row.
pub fn feed(edit sorter: Sorter, first_row: Int, lines: [Str], delay: Int = 0) -> List<Outcome> {
  push_rows(edit sorter, first_row, lines.map(line => pixels_of(line)), delay).outcomes
}

// Pushes the same pixels as each of the rows `first..=last`.
pub fn hold(edit sorter: Sorter, first: Int, last: Int, pixels: List<Pixel>) -> Answers {
  push_rows(edit sorter, first, List.filled(last - first + 1, pixels))
}

pub fn sorter_after_blank_row(setup: Setup = coarse) -> Sorter {
  var sorter = Sorter(setup)
  _ = feed(edit sorter, 0, [blank])
  sorter
}

// The limits that are set after this many of the lines.
pub data Change { after: Size, limits: Limits }

// What a new sorter makes of these lines, from row 1 on, with a blank row on either side.
pub fn outcomes_of(
  lines: [Str],
  setup: Setup,
  chosen: Pixel? = none,
  change: Change? = none,
) -> List<Outcome> {
  rows = ([blank] + lines + [blank]).map(line => pixels_of(line, chosen, setup.camera.backdrop))
  split = 1 + (change?.after else 0)
  var sorter = Sorter(setup)
  early = push_rows(edit sorter, 0, rows[..split]).outcomes
  if change is some(Change { limits, .. }) { sorter.set_limits(limits) }
  early + push_rows(edit sorter, split, rows[split..]).outcomes
}

// ---- What's expected ----

pub fn puff_on(jet: u16, start: Int, end: Int, reason: Reason) -> Outcome {
  :puff(Puff { first_jet: jet, last_jet: jet, start, end, reason })
}

pub fn clump_puff(first_jet: u16, last_jet: u16, start: Int, end: Int) -> Outcome {
  :puff(Puff { first_jet, last_jet, start, end, reason: :stained_clump })
}
