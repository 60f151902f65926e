// What the tests on drawn input share: random rows and settings, and a plain version of what's in
// view.

import random
import /src/judge { Limits }

// A row of a made-up film. `lost` rows come before it, and it's taken `elapsed` after the last one.
pub data Frame { columns: List<Int>, lost: Int, elapsed: Int }

// Each row differs a little from the last, so that things last a while, and drift, fork and join.
pub fn draw_film(edit rng: random.Rng) -> List<Frame> {
  (loss_percent, change_percent) = (rng.between(5, 50), rng.between(5, 60))
  var film = List<Frame>(), columns = List<Int>()
  for _ in 0..60 {
    columns = List.filled_by(12, x => x).filter(x => {
      if rng.below(100) < change_percent { rng.below(5) < 2 } else { columns.has(x) }
    })

    lost = if rng.below(100) < loss_percent { [1, 2, 1 << 32][rng.below(3)] } else { 0 }
    film.push(Frame { columns, lost, elapsed: [1, 250, 500][rng.below(3)] })
  }

  film
}

// A third of them are 0, and the others are on both sides of the travel time, and right at it.
pub fn draw_waiting_time(edit rng: random.Rng) -> u32 {
  if rng.below(3) == 0 { 0 } else { u32(250 * rng.below(13)) }
}

// There are few whitenesses, so that sets often share one, and one often comes back.
pub fn draw_limits(edit rng: random.Rng) -> Limits {
  max_length = rng.below(12_000)
  Limits {
    min_length: u32(rng.below(max_length + 1)),
    min_whiteness: u8(150 + rng.below(5)),
    max_discolored_per_mille: u16(rng.below(1001)),
    max_length: u32(max_length),
    max_width: u32(rng.below(6000)),
    max_dust_pixels: u32(rng.below(4)),
    fire_at_clumps: rng.below(2) == 0,
  }
}

// The plain version of something in view, with each (row, column) that it has since the latest gap.
pub data Thing { pixels: List<(Int, Int)>, watched: Int }

pub fn Thing.is_near(self, row: Int, column: Int) -> Bool {
  @pixels.any(((y, x)) => y == row and (x - column).abs() <= 1)
}

// What's in view after this row, in the order that the verdicts would come.
pub fn things_after(before: [Thing], row: Int, frame: Frame) -> List<Thing> {
  var things = List<Thing>()
  if frame.lost == 0 {
    things = before.map(thing => Thing { ..thing, watched: thing.watched + frame.elapsed })
  }

  for column in frame.columns {
    touched = before.filter(thing => thing.is_near(row - frame.lost - 1, column))
    var joined = Thing {
      pixels: [(row, column)],
      watched: touched.map(thing => thing.watched).max() else 0,
    }

    while things.find_where(thing => thing.is_near(row - 1, column) or thing.is_near(row, column))
        is some(at) {
      other = things.remove(at)
      joined.pixels.extend(other.pixels)
      joined.watched = max(joined.watched, other.watched)
    }

    things.push(joined)
  }

  things.retain(thing => thing.pixels.any(pixel => pixel.0 == row))
  things.sorted_by(thing => thing.pixels.sorted()[0])
}
