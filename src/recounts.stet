// Counts the blobs' discoloration by earlier whitenesses, while rice that's judged by those is in
// view.
//
// It isn't enough to count each blob by its own whiteness. A blob may turn out to be a piece of any
// older one, and by then its pixels are gone. The limits can change at every row, so there's room
// for every whiteness, but only those that are kept cost any time.

import ./grain { Micros, Discoloration, no_discoloration }
import ./scan { Levels, Pixel, Run }

// How many values a whiteness can have.
pub const whitenesses = 256

pub type Recounts {
  // The number of positions that a blob can have.
  pub readonly capacity: Size,
  // For each whiteness, the discoloration of the blob at each position.
  tables: List<List<Discoloration>>,
  // The whitenesses whose tables are kept up to date, in rising order.
  kept: [u8; whitenesses],
  kept_count: Size = 0,
}
  claim @tables.size == whitenesses and every each in @tables { each.size == @capacity }
  claim @kept_count <= whitenesses and every j in 0..@kept_count {
    every i in 0..j { @kept[i] < @kept[j] }
  }

pub fn Recounts.new(capacity: Size) -> Recounts {
  claim result.capacity == capacity

  Recounts {
    capacity,
    tables: List.filled(whitenesses, List.filled(capacity, no_discoloration)),
    kept: [0; whitenesses],
  }
}

spec fn Recounts.is_among_first(self, count: Int, whiteness: u8) -> Bool {
  any k in 0..min(count, whitenesses) { @kept[k] == whiteness }
}

pub spec fn Recounts.is_kept(self, whiteness: u8) -> Bool {
  opaque

  @is_among_first(@kept_count, whiteness)
}

pub spec fn Recounts.discoloration(self, whiteness: u8, blob: Int) -> Discoloration {
  @tables[whiteness].get(blob) else no_discoloration
}

// It keeps the same whitenesses, and no other blob's discoloration has changed.
pub spec fn Recounts.differs_at(self, before: Recounts, blob: Int) -> Bool {
  @capacity == before.capacity
    and (every whiteness: u8 { @is_kept(whiteness) == before.is_kept(whiteness) })
    and every whiteness: u8 {
      every other: Int {
        other == blob or @discoloration(whiteness, other) == before.discoloration(whiteness, other)
      }
    }
}

pub spec fn Recounts.has_merged(self, before: Recounts, from: Int, into: Int) -> Bool {
  every whiteness: u8 {
    if before.is_kept(whiteness) {
      @discoloration(whiteness, into)
        .is_sum_of(before.discoloration(whiteness, into), before.discoloration(whiteness, from))
    }
  }
}

pub spec fn Recounts.has_moved(self, before: Recounts, from: Int, to: Int) -> Bool {
  every whiteness: u8 {
    if before.is_kept(whiteness) {
      @discoloration(whiteness, to) == before.discoloration(whiteness, from)
    }
  }
}

pub fn Recounts.is_idle(self) -> Bool { @kept_count == 0 }

pub fn Recounts.keeps(self, whiteness: u8) -> Bool {
  claim result == @is_kept(whiteness)

  @kept[..@kept_count].has(whiteness)
}

// From now on, keeps just these whitenesses up to date. One that's new has to be `set` first.
pub fn Recounts.keep_only(edit self, is_needed: [Bool; whitenesses]) {
  claim every whiteness: u8 { @is_kept(whiteness) == is_needed[whiteness] }

  @kept_count = 0
  for whiteness in 0..whitenesses {
    invariant @kept_count <= whiteness and every j in 0..@kept_count {
      @kept[j] < whiteness and every i in 0..j { @kept[i] < @kept[j] }
    }

    if is_needed[whiteness] {
      @kept[@kept_count] = u8(whiteness)
      @kept_count += 1
    }
  }
}

pub fn Recounts.get(self, whiteness: u8, blob: Size) -> Discoloration {
  proved require blob < @capacity

  @tables[whiteness][blob]
}

pub fn Recounts.set(edit self, whiteness: u8, blob: Size, discoloration: Discoloration) {
  proved require blob < @capacity

  @tables[whiteness][blob] = discoloration
}

pub fn Recounts.clear(edit self, blob: Size) {
  proved require blob < @capacity
  claim @differs_at(old self, blob)
  claim every whiteness: u8 {
    if @is_kept(whiteness) { @discoloration(whiteness, blob) == no_discoloration }
  }

  for k in 0..@kept_count { @set(@kept[k], blob, no_discoloration) }
}

// `levels` are those that found the run in `pixels`.
pub fn Recounts.add_run(
  edit self,
  blob: Size,
  run: Run,
  pixels: [Pixel],
  levels: Levels,
  seen_at: Micros,
) {
  proved require blob < @capacity, run.start < run.end <= pixels.size <= u16.max_value()
  proved require every whiteness: u8 {
    if @is_kept(whiteness) {
      @discoloration(whiteness, blob).pixels + run.end - run.start <= 1 << 56
    }
  }

  claim @differs_at(old self, blob)
  claim every whiteness: u8 {
    added = scan.discoloration_by(whiteness, run, pixels, seen_at)
    if @is_kept(whiteness) {
      @discoloration(whiteness, blob).is_sum_of((old self).discoloration(whiteness, blob), added)
    }
  }

  for k in 0..@kept_count {
    invariant every i in 0..@kept_count {
      (now, was) = (@discoloration(@kept[i], blob), (old self).discoloration(@kept[i], blob))
      if i < k {
        now.is_sum_of(was, scan.discoloration_by(@kept[i], run, pixels, seen_at))
      } else {
        now == was
      }
    }

    whiteness = @kept[k]
    earlier = Levels { ..levels, min_whiteness: whiteness }
    recounted = scan.recount(run, pixels, earlier)
    @set(whiteness, blob, @get(whiteness, blob).plus(recounted.discoloration(seen_at)))
  }
}

pub fn Recounts.merge(edit self, from: Size, into: Size) {
  proved require into < from < @capacity
  proved require every whiteness: u8 {
    if @is_kept(whiteness) {
      @discoloration(whiteness, into).pixels + @discoloration(whiteness, from).pixels <= 1 << 56
    }
  }

  claim @differs_at(old self, into) and @has_merged(old self, from, into)

  for k in 0..@kept_count {
    invariant @differs_at(old self, into)
    invariant every i in 0..@kept_count {
      (now, was) = (@discoloration(@kept[i], into), (old self).discoloration(@kept[i], into))
      if i < k { now.is_sum_of(was, (old self).discoloration(@kept[i], from)) } else { now == was }
    }

    whiteness = @kept[k]
    @set(whiteness, into, @get(whiteness, into).plus(@get(whiteness, from)))
  }
}

pub fn Recounts.move(edit self, from: Size, to: Size) {
  proved require to < from < @capacity
  claim @differs_at(old self, to) and @has_moved(old self, from, to)

  for k in 0..@kept_count { @set(@kept[k], to, @get(@kept[k], from)) }
}
