// Measures a grain's length and width as calipers would, whichever way it's turned.
//
// An outline keeps only how far the grain reaches along each of 16 directions. That takes a fixed
// amount of memory, and the outlines of two pieces merge into exactly the outline of the whole.

import math { pi }

const directions = 16

// The directions are unit vectors, spread evenly over half a turn, in 4,096ths.
const unit = 4096

fn in_units(x: F64) -> i16 {
  i16((x * F64(unit)).round().to_int() else panic("x is within 1 of 0"))
}

// A grain that lies midway between two directions spans only 4,076 units for each micrometer of its
// length. Dividing by a little less than that means that no angle makes it look shorter.
const units_per_micrometer = 4075

// The least and the greatest position of a grain's pixel centers, along each direction.
pub type Outline { low: [Int; directions], high: [Int; directions] }

pub const empty_outline = Outline {
  low: [Int.max_value(); directions],
  high: [Int.min_value(); directions],
}

pub fn Outline.merge(edit self, other: Outline) {
  for d in 0..directions {
    @low[d] = min(@low[d], other.low[d])
    @high[d] = max(@high[d], other.high[d])
  }
}

pub type Calipers {
  // How far one step across a row, and one step down the rows, goes along each direction.
  across: [i32; directions],
  down: [i32; directions],
  pixel_diagonal: Int,
}

// A pixel's sides are in micrometers. They differ if rice doesn't fall one pixel's width in each
// row.
pub fn Calipers.new(pixel_width: u16, row_height: u16) -> Calipers {
  var across = [i32(0); directions], down = [i32(0); directions]
  for d in 0..directions {
    angle = pi * F64(d) / F64(directions)
    across[d] = i32(in_units(angle.cos())) * i32(pixel_width)
    down[d] = i32(in_units(angle.sin())) * i32(row_height)
  }

  Calipers {
    across,
    down,
    pixel_diagonal: (Int(pixel_width).pow(2) + Int(row_height).pow(2)).isqrt() + 1,
  }
}

// Widens an outline to take in the columns `first..=last` of row `y`.
pub fn Calipers.add_run(self, edit outline: Outline, first: u16, last: u16, y: Int) {
  for d in 0..directions {
    row = y * @down[d]
    (one_end, other_end) = (Int(first) * @across[d], Int(last) * @across[d])
    outline.low[d] = min(outline.low[d], row + min(one_end, other_end))
    outline.high[d] = max(outline.high[d], row + max(one_end, other_end))
  }
}

// Returns the length and the width, in micrometers, of an outline that isn't empty.
//
// Both are the most that they could be. A tip can end between pixels, so each is allowed a pixel's
// diagonal beyond the last pixel that showed it. Otherwise a grain that's just long enough would
// sometimes be called broken.
pub fn Calipers.measure(self, outline: Outline) -> (Int, Int) {
  var longest = 0, shortest = Int.max_value()
  for d in 0..directions {
    span = outline.high[d] - outline.low[d]
    (longest, shortest) = (max(longest, span), min(shortest, span))
  }

  (@with_tips(longest), @with_tips(shortest))
}

fn Calipers.with_tips(self, span: Int) -> Int {
  span.ceil_div(units_per_micrometer) + 2 * @pixel_diagonal
}
