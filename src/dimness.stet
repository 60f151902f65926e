// Finds the columns that have had too little light for too long, from a dim lamp or a smear.
//
// Most pixels aren't dim, so a row only writes to the columns that have just become so. Each of
// those keeps a reading of one clock, which stands still across lost rows.

import masks
import ./grain { Micros }
import ./scan { Pixel }

// The first dim column and the last, and how many there are. Those between may not all be dim.
pub data DimColumns { first_column: u16, last_column: u16, count: u16 }

const block_size = 64

pub type DimTimes {
  // A pixel is dim if its blue level is below this.
  min_blue: u8,
  // The time that has been watched since the last stop.
  clock: Micros = 0,
  // For each block of columns, a bit for each pixel of the latest row, which is set if it was dim.
  blocks: List<u64>,
  // For each column whose bit is set, the clock at the start of its dim time.
  since: List<Micros>,
}

pub fn DimTimes.new(width: u16, backdrop: Pixel) -> DimTimes {
  DimTimes {
    min_blue: u8((Int(backdrop.blue) * 9).ceil_div(10)),
    blocks: List.filled(Int(width).ceil_div(block_size), 0),
    since: List.filled(width, 0),
  }
}

// `step` is the time since the last row, or 0 if any were lost between them.
pub simd fn DimTimes.add_row(edit self, pixels: [Pixel], step: Micros) {
  @clock += step
  for block in 0..@blocks.size {
    start = block * block_size
    dim = dim_bits(pixels[start..], @min_blue)
    var fresh = dim & ~@blocks[block]
    @blocks[block] = dim
    while fresh != 0 {
      @since[start + masks.first_set_bit(fresh)] = @clock
      fresh = masks.clear_first_set_bit(fresh)
    }
  }
}

pub fn DimTimes.forget(edit self) {
  @clock = 0
  for edit block in @blocks { block = 0 }
}

// The columns whose dim time is more than `wait`.
pub fn DimTimes.longer_than(self, wait: u32) -> DimColumns? {
  var first = 0, last = 0, count = 0
  for block, dim in @blocks {
    var left = dim
    while left != 0 {
      column = block * block_size + masks.first_set_bit(left)
      if @clock - @since[column] > wait {
        if count == 0 { first = column }
        last = column
        count += 1
      }

      left = masks.clear_first_set_bit(left)
    }
  }

  if count == 0 { return none }
  DimColumns { first_column: u16(first), last_column: u16(last), count: u16(count) }
}

// Returns a mask with a bit for each of the first 64 pixels, which is set if it's dim.
inline fn dim_bits(pixels: [Pixel], min_blue: u8) -> u64 {
  // A full block needs no test of each index, so it can become vector code.
  if pixels.size >= block_size { return masks.bitmask_x64(k => pixels[k].blue < min_blue) }
  masks.bitmask_x64(k => k < pixels.size and pixels[k].blue < min_blue)
}
