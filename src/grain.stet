// What the camera saw of one grain.

// A time on the caller's clock, in microseconds. The limit, which is over 100,000 years, leaves
// room to add a delay.
pub type Micros = Int where 0 <= it <= 1 << 62

// One connected patch of rice. Its rows and columns include both ends.
pub data Grain {
  first_row: u64,
  last_row: u64,
  first_column: u16,
  last_column: u16,
  // When the camera took the first row and the last one.
  first_seen: Micros,
  last_seen: Micros,
  pixels: Size,
  discolored_pixels: Size,
  // In micrometers, and the most that they could be, given the size of a pixel.
  length: Int,
  width: Int,
  // The least that they could be.
  least_length: Int,
  least_width: Int,
  // It touches a side of the view, or a row that the camera didn't deliver, so there may be more of
  // it.
  is_cut_off: Bool,
}

// It lies in a view of this width, and has no more stains than pixels.
pub spec fn Grain.fits(self, width: Int) -> Bool {
  @first_column <= @last_column < width and @discolored_pixels <= @pixels
}

// Fills the places in a buffer that aren't in use.
pub const no_grain = Grain {
  first_row: 0,
  last_row: 0,
  first_column: 0,
  last_column: 0,
  first_seen: 0,
  last_seen: 0,
  pixels: 0,
  discolored_pixels: 0,
  length: 0,
  width: 0,
  least_length: 0,
  least_width: 0,
  is_cut_off: false,
}
