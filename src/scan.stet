// Finds the runs of rice in one row of pixels.
//
// The backdrop is bright blue. Rice of any color is far less blue than that, which gives its
// outline. Yellow, red, green, brown and black rice all reflect little blue light, which gives its
// stains. A pixel on a grain's edge is a blend of grain and backdrop, so it's never darker in blue
// than both, and a blurred edge doesn't look like a stain.

pub data Pixel { red: u8, green: u8, blue: u8 }

// How much bluer than red the pixel is.
pub fn Pixel.blueness(self) -> i16 { i16(@blue) - i16(@red) }

// The levels that tell rice from the backdrop, and stains from clean rice.
pub data Levels { backdrop_blueness: i16, min_whiteness: u8 }

pub fn Levels.new(backdrop: Pixel, min_whiteness: u8) -> Levels {
  // At half the backdrop's blueness, a grain covers about half of the pixel.
  Levels { backdrop_blueness: backdrop.blueness() / 2, min_whiteness }
}

fn Levels.is_rice(self, pixel: Pixel) -> Bool { pixel.blueness() < @backdrop_blueness }

fn Levels.is_dark(self, pixel: Pixel) -> Bool { pixel.blue < @min_whiteness }

// Rice in the columns `start..end` of a row, and how many of those pixels are discolored.
pub data Run { start: u16, end: u16, discolored: u16 }

// The most runs that a row can have, which is when rice and backdrop alternate.
pub fn max_runs(width: u16) -> Size { (Int(width) + 1) / 2 }

const block_size = 32

// Writes the row's runs to `runs`, from left to right, and returns how many there are.
pub simd fn find_runs(pixels: [Pixel], levels: Levels, edit runs: [Run]) -> Size {
  require pixels.size <= u16.max_value()

  var count: Size = 0, start = 0, is_in_run = false
  var discolored_so_far = 0, discolored_at_start = 0

  // The last block is short, or empty. Its missing pixels count as backdrop, and end the last run.
  for at in 0..=pixels.size by block_size {
    (rice, discolored) = classify(pixels[at..], levels)
    var edges = rice ^ ((rice <<% 1) | u32(Int(is_in_run)))
    while edges != 0 {
      bit = edges.trailing_zeros()
      discolored_here = discolored_so_far + (discolored & ((u32(1) << bit) - 1)).count_ones()
      if is_in_run {
        runs[count] = Run {
          start: u16(start),
          end: u16(at + bit),
          discolored: u16(discolored_here - discolored_at_start),
        }

        count += 1
      } else {
        (start, discolored_at_start) = (at + bit, discolored_here)
      }

      is_in_run = not is_in_run
      edges &= edges - 1
    }

    discolored_so_far += discolored.count_ones()
  }

  count
}

// Returns two masks with a bit for each of the first 32 pixels: which are rice, and which are dark.
inline fn classify(pixels: [Pixel], levels: Levels) -> (u32, u32) {
  var rice: u32 = 0, dark: u32 = 0
  if pixels.size >= block_size {
    // A fixed count lets this loop become vector code.
    for k in 0..block_size {
      rice |= if levels.is_rice(pixels[k]) { u32(1) << k } else { 0 }
      dark |= if levels.is_dark(pixels[k]) { u32(1) << k } else { 0 }
    }
  } else {
    for k, pixel in pixels {
      if levels.is_rice(pixel) { rice |= u32(1) << k }
      if levels.is_dark(pixel) { dark |= u32(1) << k }
    }
  }

  (rice, dark)
}
