// Counts the blobs' stains by earlier whitenesses, while rice that's judged by those is in view.
//
// It isn't enough to count each blob by its own whiteness. A blob may turn out to be a piece of any
// older one, and by then its pixels are gone. The limits can change at every row, so there's room
// for every whiteness, but only those that are kept cost any time.

import ./grain { Micros, Stains, no_stains }
import ./scan { Levels, Pixel, Run }

// How many values a whiteness can have.
pub const whitenesses = 256

pub type Recounts {
  // For each whiteness, the stains of the blob at each position.
  tables: List<List<Stains>>,
  // The whitenesses whose tables are kept up to date, in rising order.
  kept: [u8; whitenesses],
  kept_count: Size = 0,
}

pub fn Recounts.new(capacity: Size) -> Recounts {
  Recounts {
    tables: List.filled(whitenesses, List.filled(capacity, no_stains)),
    kept: [0; whitenesses],
  }
}

pub fn Recounts.is_idle(self) -> Bool { @kept_count == 0 }

pub fn Recounts.keeps(self, whiteness: u8) -> Bool { @kept[..@kept_count].has(whiteness) }

// From now on, keeps just these whitenesses up to date. One that's new has to be `set` first.
pub fn Recounts.keep_only(edit self, is_needed: [Bool; whitenesses]) {
  @kept_count = 0
  for whiteness in 0..whitenesses {
    if is_needed[whiteness] {
      @kept[@kept_count] = u8(whiteness)
      @kept_count += 1
    }
  }
}

pub fn Recounts.get(self, whiteness: u8, blob: Size) -> Stains { @tables[whiteness][blob] }

pub fn Recounts.set(edit self, whiteness: u8, blob: Size, stains: Stains) {
  @tables[whiteness][blob] = stains
}

pub fn Recounts.clear(edit self, blob: Size) {
  for k in 0..@kept_count { @set(@kept[k], blob, no_stains) }
}

// `levels` are those that found the run in `pixels`.
pub fn Recounts.add_run(
  edit self,
  blob: Size,
  run: Run,
  pixels: [Pixel],
  levels: Levels,
  seen_at: Micros,
) {
  for k in 0..@kept_count {
    whiteness = @kept[k]
    recounted = scan.recount(run, pixels, Levels { ..levels, min_whiteness: whiteness })
    @set(whiteness, blob, @get(whiteness, blob).plus(recounted.stains(seen_at)))
  }
}

pub fn Recounts.merge(edit self, from: Size, into: Size) {
  for k in 0..@kept_count {
    whiteness = @kept[k]
    @set(whiteness, into, @get(whiteness, into).plus(@get(whiteness, from)))
  }
}

pub fn Recounts.move(edit self, from: Size, to: Size) {
  for k in 0..@kept_count { @set(@kept[k], to, @get(@kept[k], from)) }
}
