// Measures a grain's length and width as calipers would, whichever way it's turned.
//
// An outline keeps only how far the grain reaches along each of 16 directions. That takes a fixed
// amount of memory, and the outlines of two pieces merge into exactly the outline of the whole.

import math { pi }

pub const directions = 16

// The directions are unit vectors, spread evenly over half a turn, in 4,096ths.
const unit = 4096

fn in_units(x: F64) -> i16 {
  i16((x * F64(unit)).round().to_int(-unit, unit) else panic("x is within 1 of 0"))
}

// A grain that lies midway between two directions spans only 4,076 units for each micrometer of its
// length. Dividing by a little less than that means that no angle makes it look shorter.
const units_per_micrometer = 4075

// So one that lies along a direction reads high, by up to one part in this many.
const overscale = unit / (unit + 1 - units_per_micrometer)

// How far the rows, and the columns, may take a position. Any span between two then fits in an Int.
const max_fall = 9_000_000_000_000_000_000
const max_sideways = 1 << 47

// The least and the greatest position of a grain's pixel centers, along each direction.
pub type Outline { pub readonly low: [Int; directions], pub readonly high: [Int; directions] }

// It isn't empty, and its spans fit in an Int.
pub spec fn Outline.is_measurable(self) -> Bool {
  every d in 0..directions {
    -max_sideways <= @low[d] <= @high[d] <= max_fall + max_sideways
  }
}

pub const empty_outline = Outline {
  low: [Int.max_value(); directions],
  high: [Int.min_value(); directions],
}

pub fn Outline.merge(edit self, other: Outline) {
  claim every d in 0..directions {
    @low[d] == min((old @low)[d], other.low[d]) and @high[d] == max((old @high)[d], other.high[d])
  }

  for d in 0..directions {
    @low[d] = min(@low[d], other.low[d])
    @high[d] = max(@high[d], other.high[d])
  }
}

pub type Calipers {
  // How far one step across a row, and one step down the rows, goes along each direction.
  across: [i32; directions],
  down: [u32; directions],
  pixel_diagonal: u32,
  // Rows past this one would overflow an outline.
  pub readonly max_y: Int,
}
  claim 0 <= @max_y <= max_fall and every d in 0..directions { @max_y * @down[d] <= max_fall }

// A pixel's sides are in micrometers. They differ if rice doesn't fall one pixel's width in each
// row.
pub fn Calipers.new(pixel_width: u16, row_height: u16) -> Calipers {
  var across = [i32(0); directions], down = [u32(0); directions]
  for d in 0..directions {
    angle = pi * F64(d) / F64(directions)
    across[d] = i32(in_units(angle.cos())) * i32(pixel_width)
    down[d] = u32(in_units(angle.sin())) * u32(row_height)
  }

  steepest = max(1, Int(down.max() else 0))
  Calipers {
    across,
    down,
    pixel_diagonal: u32((Int(pixel_width).pow(2) + Int(row_height).pow(2)).isqrt() + 1),
    max_y: max_fall / steepest,
  }
}

// How far the pixels `first..=last` of row `y` reach, backward and forward along one direction.
pub spec fn Calipers.reach(self, d: Int, first: Int, last: Int, y: Int) -> Reach {
  (across, down) = (@across.get(d) else 0, @down.get(d) else 0)
  (one_end, other_end) = (first * across + y * down, last * across + y * down)
  Reach { low: min(one_end, other_end), high: max(one_end, other_end) }
}

pub spec data Reach { low: Int, high: Int }

// Widens an outline to take in the columns `first..=last` of row `y`.
pub fn Calipers.add_run(self, edit outline: Outline, first: u16, last: u16, y: Int) {
  require 0 <= y <= @max_y
  claim never panics
  claim if old outline == empty_outline or (old outline).is_measurable() { outline.is_measurable() }
  claim every d in 0..directions {
    outline.low[d] == min((old outline).low[d], @reach(d, first, last, y).low)
      and outline.high[d] == max((old outline).high[d], @reach(d, first, last, y).high)
  }

  for d in 0..directions {
    row = y * @down[d]
    (one_end, other_end) = (Int(first) * @across[d], Int(last) * @across[d])
    outline.low[d] = min(outline.low[d], row + min(one_end, other_end))
    outline.high[d] = max(outline.high[d], row + max(one_end, other_end))
  }
}

// The outline's size along one direction, in micrometers, with both of its tips.
spec fn Calipers.reading(self, outline: Outline, d: Int) -> Int {
  require 0 <= d < directions

  (outline.high[d] - outline.low[d]).ceil_div(units_per_micrometer) + 2 * @pixel_diagonal
}

// The length is the greatest of the readings, and the width is the least.
pub spec fn Calipers.reads(self, outline: Outline, length: Int, width: Int) -> Bool {
  (every d in 0..directions { width <= @reading(outline, d) <= length })
    and (any d in 0..directions { @reading(outline, d) == length })
    and any d in 0..directions { @reading(outline, d) == width }
}

// Returns the length and the width, in micrometers, of an outline that isn't empty.
//
// Both are the most that they could be. A tip can end between pixels, so each is allowed a pixel's
// diagonal beyond the last pixel that showed it. Otherwise a grain that's just long enough would
// sometimes be called broken.
pub fn Calipers.measure(self, outline: Outline) -> (Int, Int) {
  proved require outline.is_measurable()
  claim never panics
  claim @reads(outline, result.0, result.1)

  var longest = Int.min_value(), shortest = Int.max_value()
  for d in 0..directions {
    invariant if d == 0 {
      longest == Int.min_value() and shortest == Int.max_value()
    } else {
      (any k in 0..d { outline.high[k] - outline.low[k] == longest })
        and any k in 0..d { outline.high[k] - outline.low[k] == shortest }
    }

    span = outline.high[d] - outline.low[d]
    (longest, shortest) = (max(longest, span), min(shortest, span))
  }

  (@with_tips(longest), @with_tips(shortest))
}

fn Calipers.with_tips(self, span: Int) -> Int {
  span.ceil_div(units_per_micrometer) + 2 * Int(@pixel_diagonal)
}

// Returns the least that the length and the width could be, of an oval that `measure` gave these.
// Use them against an upper limit, or a grain that's just within it would seem to be outside.
pub fn Calipers.least_size(self, length: Int, width: Int) -> (Int, Int) {
  claim never panics

  // An oval can lie up to 5.6 degrees from the nearest direction. Then nearly a tenth of its length
  // adds to its width, as the two sides of a right triangle do.
  (narrowest, slant) = (@least_span(width), F64(length) / 10.0)
  squared = max(0.0, F64(narrowest) * F64(narrowest) - slant * slant)
  (@least_span(length), squared.sqrt().to_int_clamped(0, narrowest))
}

// Takes back all that `with_tips` added. A pixel can also count as rice when the grain only covers
// its corner, which is another half of a diagonal at each tip.
fn Calipers.least_span(self, reading: Int) -> Int {
  doubt = 3 * Int(@pixel_diagonal)
  if reading <= doubt { return 0 }

  span = reading - doubt
  span - span.ceil_div(overscale)
}
