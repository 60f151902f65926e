// What the camera saw of one grain.

// A time on the caller's clock, in microseconds. The limit, which is over 100,000 years, leaves
// room to add a delay.
pub type Micros = Int where 0 <= it <= 1 << 62

// A range of columns, and the times when the camera took a range of rows. Both include their ends.
pub data Extent { first_column: u16, last_column: u16, first_seen: Micros, last_seen: Micros }

// Its ends are the wrong way around, so it holds nothing, and adds nothing to a union.
pub const empty_extent = Extent {
  first_column: u16.max_value(),
  last_column: 0,
  first_seen: 1 << 62,
  last_seen: 0,
}

// The smallest extent that holds both.
pub fn Extent.union(self, other: Extent) -> Extent {
  Extent {
    first_column: min(@first_column, other.first_column),
    last_column: max(@last_column, other.last_column),
    first_seen: min(@first_seen, other.first_seen),
    last_seen: max(@last_seen, other.last_seen),
  }
}

// It isn't empty, and has no column or time that the other lacks.
pub spec fn Extent.is_part_of(self, other: Extent) -> Bool {
  other.first_column <= @first_column <= @last_column <= other.last_column
    and other.first_seen <= @first_seen <= @last_seen <= other.last_seen
}

// How many of something's pixels are discolored, and the smallest extent that holds them. Alone,
// that extent is called its stains.
pub data Discoloration { pixels: Size, extent: Extent }

pub const no_discoloration = Discoloration { pixels: 0, extent: empty_extent }

pub spec fn Discoloration.is_sum_of(self, a: Discoloration, b: Discoloration) -> Bool {
  @pixels == a.pixels + b.pixels and @extent == a.extent.union(b.extent)
}

pub fn Discoloration.plus(self, other: Discoloration) -> Discoloration {
  proved require @pixels + other.pixels <= 1 << 56

  Discoloration { pixels: @pixels + other.pixels, extent: @extent.union(other.extent) }
}

// One connected patch of rice. Its rows and columns include both ends.
pub data Grain {
  first_row: u64,
  last_row: u64,
  first_column: u16,
  last_column: u16,
  // When the camera took the first row and the last one.
  first_seen: Micros,
  last_seen: Micros,
  pixels: Size,
  discolored_pixels: Size,
  // In micrometers, and the most that they could be, given the size of a pixel.
  length: Int,
  width: Int,
  // The least that they could be.
  least_length: Int,
  least_width: Int,
  // It touches a side of the view, or a row that the camera didn't deliver, so there may be more of
  // it.
  is_cut_off: Bool,
  // The smallest extent that holds all of its discolored pixels. If it has none, each first is
  // after its last.
  stains: Extent,
}

pub fn Grain.extent(self) -> Extent {
  // The claims about aim call this too, so they wouldn't notice a slip in it.
  claim result.first_column == @first_column and result.last_column == @last_column
  claim result.first_seen == @first_seen and result.last_seen == @last_seen

  Extent {
    first_column: @first_column,
    last_column: @last_column,
    first_seen: @first_seen,
    last_seen: @last_seen,
  }
}

pub fn Grain.discoloration(self) -> Discoloration {
  // The claims about discoloration call this too, so they wouldn't notice a slip in it.
  claim result.pixels == @discolored_pixels and result.extent == @stains

  Discoloration { pixels: @discolored_pixels, extent: @stains }
}

pub fn Grain.with_discoloration(self, discoloration: Discoloration) -> Grain {
  Grain { ..self, discolored_pixels: discoloration.pixels, stains: discoloration.extent }
}

// The discoloration is a part of it.
pub spec fn Grain.holds(self, discoloration: Discoloration) -> Bool {
  discoloration.pixels <= @pixels
    and if discoloration.pixels == 0 {
      discoloration.extent == empty_extent
    } else {
      discoloration.extent.is_part_of(@extent())
    }
}

// It lies in a view of this width, and its discoloration is a part of it.
pub spec fn Grain.fits(self, width: Int) -> Bool {
  @first_column <= @last_column < width and @holds(@discoloration())
}

// Fills the places in a buffer that aren't in use.
pub const no_grain = Grain {
  first_row: 0,
  last_row: 0,
  first_column: 0,
  last_column: 0,
  first_seen: 0,
  last_seen: 0,
  pixels: 0,
  discolored_pixels: 0,
  length: 0,
  width: 0,
  least_length: 0,
  least_width: 0,
  is_cut_off: false,
  stains: empty_extent,
}
