// Finds the columns that have had too little light for too long, from a dim lamp or a smear.
//
// Most pixels aren't dim, so a row only writes to the columns that have just become so. Each of
// those keeps a reading of one clock, which stands still across lost rows.

part proofs/dimness

import masks
import ./grain { Micros }
import ./scan { Pixel }

// The first dim column and the last, and how many there are. Those between may not all be dim.
pub data DimColumns { first_column: u16, last_column: u16, count: u16 }

// The columns in one u64 mask. The scan's blocks are half this size, but this one test of each
// pixel is slower in those, by about 7% of an ordinary row.
const block_size = 64

pub type DimTimes {
  // A pixel is dim if its blue level is below this.
  min_blue: u8,
  // The time that has been watched since the last stop.
  pub readonly clock: Micros = 0,
  // For each block of columns, a bit for each pixel of the latest row, which is set if it was dim.
  blocks: List<u64>,
  // For each column whose bit is set, the clock at the start of its dim time.
  since: List<Micros>,
}
  claim @since.size <= u16.max_value() and @blocks.size == @since.size.ceil_div(block_size)
  claim every x in @since.size..block_size * @blocks.size { not is_marked(@blocks, x) }

pub spec fn DimTimes.width(self) -> Int { @since.size }

// Its dim pixels are those whose blue level is under nine tenths of this backdrop's.
pub spec fn DimTimes.is_for(self, backdrop: Pixel) -> Bool {
  10 * (@min_blue - 1) < 9 * backdrop.blue <= 10 * @min_blue
}

// The column's dim time, or none if its latest pixel wasn't dim.
pub spec fn DimTimes.time(self, x: Int) -> Int? {
  if x < @since.size and is_marked(@blocks, x) { @clock - @since[x] } else { none }
}

pub spec fn DimTimes.is_clear(self) -> Bool {
  every x in 0..@width() { @time(x) is none }
}

// A dim pixel starts its column's time at 0, or adds the step to it. Any other pixel ends it.
pub spec fn DimTimes.follows(
  self,
  before: DimTimes,
  pixels: [Pixel],
  backdrop: Pixel,
  step: Int,
) -> Bool {
  every x in 0..pixels.size {
    if 10 * pixels[x].blue < 9 * backdrop.blue {
      @time(x) is some(time)
        and time == if before.time(x) is some(earlier) { earlier + step } else { 0 }
    } else {
      @time(x) is none
    }
  }
}

pub spec fn DimTimes.is_longer(self, x: Int, wait: Int) -> Bool {
  @time(x) is some(time) and time > wait
}

pub fn DimTimes.new(width: u16, backdrop: Pixel) -> DimTimes {
  claim result.width() == width and result.is_for(backdrop)
  claim result.is_clear() and result.clock == 0

  DimTimes {
    min_blue: u8((Int(backdrop.blue) * 9).ceil_div(10)),
    blocks: List.filled(Int(width).ceil_div(block_size), 0),
    since: List.filled(width, 0),
  }
}

// `step` is the time since the last row, or 0 if any were lost between them.
pub simd fn DimTimes.add_row(edit self, pixels: [Pixel], step: Micros) {
  proved require pixels.size == @width(), @clock + step <= 1 << 62
  claim never panics
  claim terminates
  claim @clock == old @clock + step and @width() == pixels.size
  claim every backdrop: Pixel {
    if (old self).is_for(backdrop) {
      @is_for(backdrop) and @follows(old self, pixels, backdrop, step)
    }
  }

  @clock += step
  for block in 0..@blocks.size {
    invariant every x in 0..block * block_size {
      is_marked(@blocks, x) == (x < pixels.size and pixels[x].blue < @min_blue)
    }

    invariant every x in 0..pixels.size {
      @since[x]
        == if is_marked(@blocks, x) and not is_marked(old @blocks, x) {
          @clock
        } else {
          (old @since)[x]
        }
    }

    start = block * block_size
    dim = dim_bits(pixels[start..], @min_blue)
    stamp(edit @since, start, dim & ~@blocks[block], @clock)
    @blocks[block] = dim
  }
}

// Starts the dim time of each column in the mask, whose first bit is for the column `start`.
inline fn stamp(edit since: [Micros], start: Size, columns: u64, clock: Micros) {
  proved require every k in 0..block_size {
    if has_bit(columns, k) { start + k < since.size }
  }

  claim never panics
  claim terminates
  claim every x in 0..since.size {
    since[x] == if has_bit(columns, x - start) { clock } else { (old since)[x] }
  }

  var left = columns
  spec var from = 0
  while left != 0 {
    invariant 0 <= from <= block_size
      and every k in 0..block_size { has_bit(left, k) == (k >= from and has_bit(columns, k)) }
    invariant every x in 0..since.size {
      since[x]
        == if x < start + from and has_bit(columns, x - start) { clock } else { (old since)[x] }
    }

    decreases block_size - from

    bit = masks.first_set_bit(left)
    since[start + bit] = clock
    left = masks.clear_first_set_bit(left)
    spec from = bit + 1
  }
}

pub fn DimTimes.forget(edit self) {
  claim @is_clear() and @clock == 0
  claim @width() == (old self).width() and @min_blue == old @min_blue

  @clock = 0
  for edit block in @blocks { block = 0 }
}

// The columns whose dim time is more than `wait`.
pub fn DimTimes.longer_than(self, wait: u32) -> DimColumns? {
  claim never panics
  claim terminates
  claim (result is none) == every x in 0..@width() { not @is_longer(x, wait) }
  claim if result is some(dim) {
    @has_report(dim.first_column, dim.last_column, dim.count, @width(), wait)
  }

  var first = 0, last = 0, count = 0
  for block, dim in @blocks {
    invariant @has_report(first, last, count, min(block * block_size, @width()), wait)

    start = block * block_size
    end = min(start + block_size, @since.size)
    if dim == 0 {
      proof skips_columns(self, start, end, wait)
      continue
    }

    for x in start..end {
      invariant @has_report(first, last, count, x, wait)

      if (dim >> (x - start)) & 1 == 1 and @clock - @since[x] > wait {
        if count == 0 { first = x }
        last = x
        count += 1
      }
    }
  }

  if count == 0 { return none }
  DimColumns { first_column: u16(first), last_column: u16(last), count: u16(count) }
}

// Returns a mask with a bit for each pixel of the first block, which is set if it's dim.
inline fn dim_bits(pixels: [Pixel], min_blue: u8) -> u64 {
  claim every k in 0..block_size {
    has_bit(result, k) == (k < pixels.size and pixels[k].blue < min_blue)
  }

  // A full block needs no test of each index, so it can become vector code.
  if pixels.size >= block_size { return masks.bitmask_x64(k => pixels[k].blue < min_blue) }
  masks.bitmask_x64(k => k < pixels.size and pixels[k].blue < min_blue)
}
