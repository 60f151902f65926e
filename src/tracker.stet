// Joins each row's runs into grains, with union-find, and reports a grain when a row has none of
// it.
//
// Only the latest row's runs are kept. Each belongs to a blob, which is all that has been seen of a
// grain so far. A run that touches two blobs shows that they're one grain, and they're merged.

import ./calipers { Calipers, Outline, empty_outline }
import ./grain { Grain, Micros, no_grain }
import ./scan { Levels, Pixel, Run }

// The grain's length and width are left at 0 here, and `measured` works them out.
type Blob { grain: Grain, outline: Outline }

fn Blob.merge(edit self, other: Blob) {
  @extend(other.grain)
  @outline.merge(other.outline)
}

fn Blob.extend(edit self, piece: Grain) {
  @grain = Grain {
    ..@grain,
    first_row: min(@grain.first_row, piece.first_row),
    last_row: max(@grain.last_row, piece.last_row),
    first_column: min(@grain.first_column, piece.first_column),
    last_column: max(@grain.last_column, piece.last_column),
    first_seen: min(@grain.first_seen, piece.first_seen),
    last_seen: max(@grain.last_seen, piece.last_seen),
    pixels: @grain.pixels + piece.pixels,
    discolored_pixels: @grain.discolored_pixels + piece.discolored_pixels,
    is_cut_off: @grain.is_cut_off or piece.is_cut_off,
  }
}

// A row's runs, and the position of each one's blob.
type Line { runs: List<Run>, owners: List<Size>, count: Size = 0 }

fn Line.new(capacity: Size) -> Line {
  Line {
    runs: List.filled(capacity, Run { start: 0, end: 0, discolored: 0 }),
    owners: List.filled(capacity, 0),
  }
}

// Each list has a fixed size, and a count of the places that are in use.
pub type Tracker {
  levels: Levels,
  calipers: Calipers,
  above: Line,
  current: Line,
  // The oldest blob comes first.
  blobs: List<Blob>,
  blob_count: Size = 0,
  // The union-find forest. A blob that has been merged points to an older one, and a root to
  // itself.
  parents: List<Size>,
  // Where each blob goes when the gaps are closed at the end of a row.
  moved_to: List<Size>,
  finished: List<Grain>,
  finished_count: Size = 0,
  // Rows since the last gap. Outlines use this, since the caller's numbers may be too large to
  // scale.
  y: Int = 0,
}

pub fn Tracker.new(width: u16, levels: Levels, calipers: Calipers) -> Tracker {
  // A run only starts a blob if it touches no run above. So even if both rows' runs were laid in
  // one row, the old blobs and the new ones would be apart, and there can't be more than a row has
  // runs.
  capacity = scan.max_runs(width)
  Tracker {
    levels,
    calipers,
    above: Line(capacity),
    current: Line(capacity),
    blobs: List.filled(capacity, Blob { grain: no_grain, outline: empty_outline }),
    parents: List.filled(capacity, 0),
    moved_to: List.filled(capacity, 0),
    finished: List.filled(capacity, no_grain),
  }
}

// The grains that the latest call finished, in the order that they came into view.
pub fn Tracker.finished_grains(self) -> [Grain] { @finished[..@finished_count] }

// What has been seen so far of the grain that has been in view for longest.
pub fn Tracker.oldest_in_view(self) -> Grain? {
  if @blob_count == 0 { none } else { @measured(0) }
}

// Takes the next row, whose number has to be higher than the last one's. `is_after_gap` says that
// the row just before it wasn't seen.
pub fn Tracker.add_row(
  edit self,
  number: u64,
  seen_at: Micros,
  pixels: [Pixel],
  is_after_gap: Bool,
) {
  @finished_count = 0
  if is_after_gap { @cut_off() }

  @current.count = scan.find_runs(pixels, @levels, edit @current.runs)
  var first_above: Size = 0
  for at in 0..@current.count {
    run = @current.runs[at]
    piece = Grain {
      ..no_grain,
      first_row: number,
      last_row: number,
      first_column: run.start,
      last_column: run.end - 1,
      first_seen: seen_at,
      last_seen: seen_at,
      pixels: run.end - run.start,
      discolored_pixels: run.discolored,
      is_cut_off: is_after_gap or run.start == 0 or run.end == pixels.size,
    }

    // Runs that meet only at a corner touch too.
    while first_above < @above.count and @above.runs[first_above].end < run.start {
      first_above += 1
    }

    @current.owners[at] = @add_piece(piece, @join_touching(first_above, run))
  }

  @finish_absent(number)
  swap(edit @above, edit @current)
  @y += 1
}

// Finishes all that's in view as cut off, because the next row won't be seen.
pub fn Tracker.cut_off(edit self) {
  @finished_count = 0
  for at in 0..@blob_count {
    @blobs[at].grain.is_cut_off = true
    @finish(at)
  }

  (@blob_count, @above.count, @y) = (0, 0, 0)
}

// Merges the blobs of the runs above that touch `run`, and returns their root, if there are any.
fn Tracker.join_touching(edit self, first_above: Size, run: Run) -> Size? {
  var joined: Size? = none
  for at in first_above..@above.count {
    if @above.runs[at].start > run.end { break }
    root = @find(@above.owners[at])
    joined = if joined is some(other) { @union(root, other) } else { root }
  }

  joined
}

// Adds one run to its blob, or to a new one, and returns that blob's position.
fn Tracker.add_piece(edit self, piece: Grain, joined: Size?) -> Size {
  at = joined else @blob_count
  if joined is none {
    (@blobs[at], @parents[at]) = (Blob { grain: piece, outline: empty_outline }, at)
    @blob_count += 1
  } else {
    @blobs[at].extend(piece)
  }

  @calipers.add_run(edit @blobs[at].outline, piece.first_column, piece.last_column, @y)
  at
}

// Returns a blob's root, and points each blob on the way at its grandparent.
fn Tracker.find(edit self, blob: Size) -> Size {
  var at = blob
  while @parents[at] < at {
    decreases at

    parent = @parents[at]
    @parents[at] = @parents[parent]
    at = parent
  }

  at
}

// Merges two roots into the older one, and returns it.
fn Tracker.union(edit self, a: Size, b: Size) -> Size {
  (older, newer) = (min(a, b), max(a, b))
  if older != newer {
    @blobs.edit_two(older, newer, (kept, merged) => kept.merge(merged))
    @parents[newer] = older
  }

  older
}

// Finishes the blobs that have no run in this row, and packs the other roots at the front, so that
// the next row starts with a flat forest.
fn Tracker.finish_absent(edit self, row: u64) {
  var kept: Size = 0
  for at in 0..@blob_count {
    parent = @parents[at]
    if parent != at {
      @moved_to[at] = @moved_to[parent]  // A parent is older, so it has been placed already.
    } else if @blobs[at].grain.last_row != row {
      @finish(at)
    } else {
      if kept != at { @blobs[kept] = @blobs[at] }
      @moved_to[at] = kept
      kept += 1
    }
  }

  for edit owner in @current.owners[..@current.count] { owner = @moved_to[owner] }
  for at in 0..kept { @parents[at] = at }
  @blob_count = kept
}

fn Tracker.finish(edit self, at: Size) {
  @finished[@finished_count] = @measured(at)
  @finished_count += 1
}

fn Tracker.measured(self, at: Size) -> Grain {
  (length, width) = @calipers.measure(@blobs[at].outline)
  Grain { ..@blobs[at].grain, length, width }
}
