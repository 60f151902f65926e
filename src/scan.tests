import random

const backdrop = Pixel { red: 20, green: 60, blue: 220 }
const white = Pixel { red: 230, green: 225, blue: 210 }
const yellow = Pixel { red: 215, green: 180, blue: 90 }
const black = Pixel { red: 30, green: 25, blue: 20 }
const levels = Levels(backdrop, 150)

fn runs_of(pixels: [Pixel], chosen: Levels = levels) -> List<Run> {
  var runs = List.filled(max_runs(u16(pixels.size)), Run { start: 0, end: 0, discolored: 0 })
  runs.truncate(find_runs(pixels, chosen, edit runs))
  runs
}

// The plain version, which takes a pixel at a time.
fn plain_runs_of(pixels: [Pixel]) -> List<Run> {
  var runs = List<Run>()
  for x, pixel in pixels {
    if Int(pixel.blue) - Int(pixel.red) >= 100 { continue }
    if not (runs.last() is some(last) and last.end == x) {
      runs.push(Run { start: u16(x), end: u16(x), discolored: 0 })
    }

    edit run = runs[runs.size - 1]
    run.end += 1
    if pixel.blue < 150 {
      if run.discolored == 0 { run.first_discolored = u16(x) }
      run.last_discolored = u16(x)
      run.discolored += 1
    }
  }

  runs
}

test "rice of any color makes a run, and its discolored pixels are counted" {
  expect runs_of([backdrop, white, yellow, white, backdrop, backdrop, black]) == [
    Run { start: 1, end: 4, discolored: 1, first_discolored: 2, last_discolored: 2 },
    Run { start: 6, end: 7, discolored: 1, first_discolored: 6, last_discolored: 6 },
  ]
}

test "a run's first and last discolored pixels are found, wherever they are in the widest row" {
  (first_discolored, last_discolored): (u16, u16) =
    each((0, 1), (31, 32), (5, 60_000), (65_533, 65_534))
  pixels = List.filled_by(65_535, x => if x == first_discolored or x == last_discolored {
    yellow
  } else {
    white
  })

  expect runs_of(pixels)
    == [Run { start: 0, end: 65_535, discolored: 2, first_discolored, last_discolored }]
}

test "a shadow on the backdrop is neither rice nor discolored" {
  shadow = Pixel { red: 10, green: 35, blue: 130 }
  expect runs_of([shadow, white, shadow]) == [Run { start: 1, end: 2, discolored: 0 }]
  expect runs_of([shadow, white, black, white, shadow])
    == [Run { start: 1, end: 4, discolored: 1, first_discolored: 2, last_discolored: 2 }]
}

test "a run can fill the row" {
  width = each(1, 31, 32, 33, 64, 65_535)
  expect runs_of(List.filled(width, black))
    == [Run { start: 0, end: u16(width), discolored: u16(width), last_discolored: u16(width - 1) }]
}

test "there's room for a run at every other pixel" {
  width = each(1, 32, 33, 65_535)
  pixels = List.filled_by(width, x => if x % 2 == 0 { white } else { backdrop })
  expect runs_of(pixels).size == max_runs(u16(width))
}

test "any pixels give the plain version's runs" (pixels: List<Pixel>) {
  expect runs_of(pixels) == plain_runs_of(pixels)
}

test "runs that cross blocks agree with the plain version" (seed: Int, width: u8) {
  var rng = random.new(seed), pixels = List<Pixel>()
  while pixels.size < width {
    pixels.grow_by(rng.below(40), [backdrop, backdrop, white, yellow][rng.below(4)])
  }

  expect runs_of(pixels) == plain_runs_of(pixels)
}

test "a recount gives the runs that a scan by that whiteness does" (
  pixels: List<Pixel>,
  min_whiteness: u8,
) {
  other = Levels(backdrop, min_whiteness)
  expect runs_of(pixels).map(run => recount(run, pixels, other)) == runs_of(pixels, other)
}
