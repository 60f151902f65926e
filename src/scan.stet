// Finds the runs of rice in one row of pixels.
//
// The backdrop is bright blue. Rice of any color is far less blue than that, which gives its
// outline. Yellow, red, green, brown and black rice all reflect little blue light, so their
// pixels are discolored. A pixel on a grain's edge is a blend of grain and backdrop, so it never
// has less blue than both, and a blurred edge isn't discolored.

part proofs/scan

import ./grain { Extent, Micros, Discoloration, no_discoloration }

pub data Pixel { red: u8, green: u8, blue: u8 }

// How much bluer than red the pixel is.
pub fn Pixel.blueness(self) -> i16 { i16(@blue) - i16(@red) }

// The levels that tell rice from the backdrop, and discolored rice from clean.
pub data Levels { half_backdrop_blueness: i16, min_whiteness: u8 }

pub fn Levels.new(backdrop: Pixel, min_whiteness: u8) -> Levels {
  // At half the backdrop's blueness, a grain covers about half of the pixel.
  Levels { half_backdrop_blueness: backdrop.blueness() / 2, min_whiteness }
}

fn Levels.is_rice(self, pixel: Pixel) -> Bool { pixel.blueness() < @half_backdrop_blueness }

fn Levels.is_discolored(self, pixel: Pixel) -> Bool { pixel.blue < @min_whiteness }

// Rice in the columns `start..end` of a row, and how many of those pixels are discolored.
pub data Run {
  start: u16,
  end: u16,
  discolored: u16,
  // The columns of the first discolored pixel and the last, if there are any.
  first_discolored: u16 = 0,
  last_discolored: u16 = 0,
}

pub fn Run.discoloration(self, seen_at: Micros) -> Discoloration {
  if @discolored == 0 { return no_discoloration }

  extent = Extent {
    first_column: @first_discolored,
    last_column: @last_discolored,
    first_seen: seen_at,
    last_seen: seen_at,
  }

  Discoloration { pixels: @discolored, extent }
}

// The most runs that a row can have, which is when rice and backdrop alternate.
pub fn max_runs(width: u16) -> Size { (Int(width) + 1) / 2 }

// Pixel x is in the row, and is less blue than the level that marks the backdrop.
pub spec fn is_rice_at(pixels: [Pixel], levels: Levels, x: Int) -> Bool {
  0 <= x < pixels.size and pixels[x].blue - pixels[x].red < levels.half_backdrop_blueness
}

pub spec fn is_discolored_at(pixels: [Pixel], levels: Levels, x: Int) -> Bool {
  0 <= x < pixels.size and pixels[x].blue < levels.min_whiteness
}

pub spec fn discolored_in(pixels: [Pixel], levels: Levels) -> Int {
  pixels.count(pixel => pixel.blue < levels.min_whiteness)
}

// The runs go from left to right, in a row of this width, with some backdrop between any two.
pub spec fn are_apart(runs: [Run], width: Int) -> Bool {
  every j in 0..runs.size {
    runs[j].start < runs[j].end <= width and every i in 0..j { runs[i].end < runs[j].start }
  }
}

// Both of the columns that the run gives are discolored pixels of its own, and it has none outside
// them.
pub spec fn locates_discolored(run: Run, pixels: [Pixel], levels: Levels) -> Bool {
  (first, last) = (run.first_discolored, run.last_discolored)
  (run.discolored == 0 or run.start <= first <= last < run.end)
    and (run.discolored == 0
      or (is_discolored_at(pixels, levels, first) and is_discolored_at(pixels, levels, last)))
    and every x in run.start..run.end {
      if is_discolored_at(pixels, levels, x) { run.discolored > 0 and first <= x <= last }
    }
}

// The run is all rice, and has the true count and place of its discolored pixels.
pub spec fn is_rice_run(run: Run, pixels: [Pixel], levels: Levels) -> Bool {
  run.start < run.end <= pixels.size
    and run.discolored == discolored_in(pixels[run.start..run.end], levels)
    and locates_discolored(run, pixels, levels)
    and every x in run.start..run.end { is_rice_at(pixels, levels, x) }
}

// What's discolored in the run's columns, by any whiteness, of a row that was taken at this time.
pub spec fn discoloration_by(
  whiteness: u8,
  run: Run,
  pixels: [Pixel],
  seen_at: Micros,
) -> Discoloration {
  opaque

  if not run.start < run.end <= pixels.size { return no_discoloration }

  rice = pixels[run.start..run.end]
  first = rice.find_where(pixel => pixel.blue < whiteness) else return no_discoloration
  last = rice.find_last_where(pixel => pixel.blue < whiteness) else return no_discoloration
  extent = Extent {
    first_column: u16(run.start + first),
    last_column: u16(run.start + last),
    first_seen: seen_at,
    last_seen: seen_at,
  }

  Discoloration { pixels: rice.count(pixel => pixel.blue < whiteness), extent }
}

pub spec fn covers(runs: [Run], x: Int) -> Bool {
  any i in 0..runs.size { runs[i].start <= x < runs[i].end }
}

// Each pixel of rice is in one of the runs, and nothing else is.
pub spec fn are_runs_of(runs: [Run], pixels: [Pixel], levels: Levels) -> Bool {
  are_apart(runs, pixels.size)
    and (every i in 0..runs.size { is_rice_run(runs[i], pixels, levels) })
    and every x in 0..pixels.size {
      if is_rice_at(pixels, levels, x) { covers(runs, x) }
    }
}

// The pixels in one u32 mask. src/dimness.stet has blocks of 64, but here they'd make an ordinary
// row about 8% slower.
const block_size = 32

// Writes the row's runs to `runs`, from left to right, and returns how many there are.
pub simd fn find_runs(pixels: [Pixel], levels: Levels, edit runs: [Run]) -> Size {
  require pixels.size <= u16.max_value(), pixels.size <= 2 * runs.size
  claim never panics
  claim result <= runs.size and runs.size == old runs.size
  claim are_runs_of(runs[..result], pixels, levels)

  var count: Size = 0, start = 0, is_in_run = false
  var discolored_so_far = 0, discolored_at_start = 0

  // The last block is short, or empty. Its missing pixels count as backdrop, and end the last run.
  for at in 0..=pixels.size by block_size {
    // All the rice before this block is in the runs so far, or in the one that hasn't ended.
    invariant is_scanned_to(at, runs[..count], is_in_run, start, pixels, levels)
    invariant discolored_so_far == discolored_before(at, pixels, levels)
    invariant discolored_at_start == discolored_before(start, pixels, levels)

    (rice, discolored) = classify(pixels[at..], levels)
    var edges = rice ^ ((rice <<% 1) | u32(Int(is_in_run)))
    spec var done = 0
    while edges != 0 {
      invariant is_scanned_to(at + done, runs[..count], is_in_run, start, pixels, levels)
      invariant discolored_at_start == discolored_before(start, pixels, levels)
      decreases block_size - done

      bit = edges.trailing_zeros()

      // The lowest bit is the next edge, so no run starts or ends on the way to it.
      proof next_edge(done, edges, at, pixels, levels)
      proof passes_level_pixels(
        at + done,
        at + bit,
        runs[..count],
        is_in_run,
        start,
        pixels,
        levels,
      )
      proof counts_discolored(discolored, bit, at, pixels, levels)
      discolored_here = discolored_so_far + (discolored & ((u32(1) << bit) - 1)).count_ones()
      if is_in_run {
        proof discolored_between(start, at + bit, pixels, levels)
        runs[count] = run_in(start, at + bit, discolored_here - discolored_at_start, pixels, levels)
        count += 1
      } else {
        (start, discolored_at_start) = (at + bit, discolored_here)
      }

      is_in_run = not is_in_run
      edges &= edges - 1
      spec done = bit + 1
    }

    proof passes_level_pixels(
      at + done,
      at + block_size,
      runs[..count],
      is_in_run,
      start,
      pixels,
      levels,
    )
    proof counts_discolored(discolored, block_size, at, pixels, levels)
    discolored_so_far += discolored.count_ones()
  }

  count
}

// The same run, with its discolored pixels counted by these levels.
pub fn recount(run: Run, pixels: [Pixel], levels: Levels) -> Run {
  proved require run.start < run.end <= pixels.size <= u16.max_value()
  claim never panics
  claim result.start == run.start and result.end == run.end
  claim result.discolored == discolored_in(pixels[run.start..run.end], levels)
  claim locates_discolored(result, pixels, levels)

  discolored = pixels[run.start..run.end].count(pixel => levels.is_discolored(pixel))
  run_in(run.start, run.end, discolored, pixels, levels)
}

// Makes the run in the columns `start..end`. Few runs are discolored, so only those are read again.
inline fn run_in(start: Int, end: Int, discolored: Int, pixels: [Pixel], levels: Levels) -> Run {
  proved require 0 <= start < end <= pixels.size <= u16.max_value()
  proved require discolored == discolored_in(pixels[start..end], levels)
  claim never panics
  claim result.start == start and result.end == end and result.discolored == discolored
  claim locates_discolored(result, pixels, levels)

  run = Run { start: u16(start), end: u16(end), discolored: u16(discolored) }
  if discolored == 0 { return run }

  var first = start, last = end - 1
  while first < last and not levels.is_discolored(pixels[first]) { first += 1 }
  while first < last and not levels.is_discolored(pixels[last]) { last -= 1 }
  Run { ..run, first_discolored: u16(first), last_discolored: u16(last) }
}

// Returns two masks with a bit for each pixel of the first block: which are rice, and which are
// discolored. The `masks` module builds one at a time, and using it made a row about 3% slower.
inline fn classify(pixels: [Pixel], levels: Levels) -> (u32, u32) {
  claim every k in 0..block_size { has_bit32(result.0, k) == is_rice_at(pixels, levels, k) }
  claim every k in 0..block_size {
    has_bit32(result.1, k) == is_discolored_at(pixels, levels, k)
  }

  var rice: u32 = 0, discolored: u32 = 0
  if pixels.size >= block_size {
    // A fixed count lets this loop become vector code.
    for k in 0..block_size {
      // The bits below k are those of their pixels, and the rest are still clear.
      invariant are_masks_to(k, rice, discolored, pixels, levels)

      rice |= if levels.is_rice(pixels[k]) { u32(1) << k } else { 0 }
      discolored |= if levels.is_discolored(pixels[k]) { u32(1) << k } else { 0 }
    }
  } else {
    for k, pixel in pixels {
      if levels.is_rice(pixel) { rice |= u32(1) << k }
      if levels.is_discolored(pixel) { discolored |= u32(1) << k }
    }
  }

  (rice, discolored)
}
