// Joins each row's runs into grains, with union-find, and reports a grain when a row has none of
// it.
//
// Only the latest row's runs are kept. Each belongs to a blob, which is all that has been seen of a
// grain so far. A run that touches two blobs shows that they're one grain, and they're merged.
//
// A grain keeps the limits that it came into view under. If they've changed since, its
// discoloration comes from the recounts, so that all of its pixels are held against the same
// whiteness.
//
// Each step is also written in a ledger, which exists only for the proofs.

part proofs/discoloration, proofs/tracker

import ./calipers { Calipers, Outline, Reach, directions, empty_outline }
import ./grain { Grain, Micros, Discoloration, no_grain, no_discoloration }
import ./judge { Limits }
import ./ledger { Ledger, Report }
import ./picture { Groups, Picture, Row, are_linked, touch }
import ./recounts { Recounts, whitenesses }
import ./scan { Levels, Pixel, Run }

// This is the only way that tracking can panic. Either count takes years to fill.
fn count_is_full() -> never {
  panic("too many rows since the last gap, or pixels in one blob")
}

type Blob {
  // Its lengths and widths are left at 0 here, and `measured` works them out.
  grain: Grain,
  outline: Outline,
  // When it came into view, less any watched time that it took over from before lost rows.
  watched_since: Micros,
  // The limits that it came into view under, if there has been a change since. The discoloration in
  // `grain` may then be a mix of several whitenesses, and `measured` replaces it.
  earlier_limits: Limits? = none,
  origin: ProofOnly<Origin>,
}

fn Blob.watched_time(self) -> Int { @grain.last_seen - @watched_since }

fn Blob.merge(edit self, other: Blob) {
  proved require @grain.discolored_pixels <= @grain.pixels,
    other.grain.discolored_pixels <= other.grain.pixels
  claim never panics except [count_is_full]
  claim @is_union_of(old self, other)

  @extend(other.grain)
  @outline.merge(other.outline)
  @watched_since = min(@watched_since, other.watched_since)
}

fn Blob.extend(edit self, piece: Grain) {
  @grain = Grain {
    ..@grain,
    first_row: min(@grain.first_row, piece.first_row),
    last_row: max(@grain.last_row, piece.last_row),
    first_column: min(@grain.first_column, piece.first_column),
    last_column: max(@grain.last_column, piece.last_column),
    first_seen: min(@grain.first_seen, piece.first_seen),
    last_seen: max(@grain.last_seen, piece.last_seen),
    pixels: Size.of(@grain.pixels + piece.pixels) else count_is_full(),
    discolored_pixels: @grain.discolored_pixels + piece.discolored_pixels,
    is_cut_off: @grain.is_cut_off or piece.is_cut_off,
    stains: @grain.stains.union(piece.stains),
  }
}

// One run, as a grain of its own that hasn't been measured.
inline fn piece_of(run: Run, number: u64, seen_at: Micros, is_cut_off: Bool) -> Grain {
  proved require run.start < run.end

  Grain {
    ..no_grain,
    first_row: number,
    last_row: number,
    first_column: run.start,
    last_column: run.end - 1,
    first_seen: seen_at,
    last_seen: seen_at,
    pixels: run.end - run.start,
    is_cut_off,
  }.with_discoloration(run.discoloration(seen_at))
}

// A row's runs, and the position of each one's blob.
type Line { runs: List<Run>, owners: List<Size>, count: Size = 0 }

fn Line.new(capacity: Size) -> Line {
  Line {
    runs: List.filled(capacity, Run { start: 0, end: 0, discolored: 0 }),
    owners: List.filled(capacity, 0),
  }
}

// Passes over the runs from `from` on that end too far left to touch `run`, and returns the
// position of the next. Runs that meet only at a corner touch too.
inline fn Line.skip_to(self, from: Size, run: Run) -> Size {
  proved require @ends_before(from, run.start), scan.are_apart(@used_runs(), u16.max_value())
  claim never panics
  claim from <= result and @ends_before(result, run.start)
  claim result == @count or @runs[result].end >= run.start
  claim @has_two_columns_each(from, result)

  var at = from
  while at < @count and @runs[at].end < run.start { at += 1 }
  at
}

// A grain that has left the view, and the limits that it came into view under.
pub data Finished { grain: Grain, limits: Limits }

// Each list has a fixed size, and a count of the places that are in use.
pub type Tracker {
  // These are for the rice that comes into view from the next row on.
  pub readonly limits: Limits,
  pub readonly levels: Levels,
  calipers: Calipers,
  above: Line,
  current: Line,
  // The oldest blob comes first.
  blobs: List<Blob>,
  blob_count: Size = 0,
  recounts: Recounts,
  // The union-find forest. A blob that has been merged points to an older one, and a root to
  // itself.
  parents: List<Size>,
  // Where each blob goes when the gaps are closed at the end of a row.
  moved_to: List<Size>,
  // In the row after a gap, the watched time that each run starts with.
  carried: List<Micros>,
  finished: List<Finished>,
  finished_count: Size = 0,
  // Rows since the last gap. Outlines use this, since the caller's numbers may be too large to
  // scale.
  y: Int = 0,
  // For claims, all that has been seen and reported.
  pub readonly ledger: ProofOnly<Ledger>,
}
  claim @finished_count <= @finished.size

pub fn Tracker.new(width: u16, backdrop: Pixel, limits: Limits, calipers: Calipers) -> Tracker {
  claim result.is_valid() and result.limits == limits
  claim result.levels == Levels(backdrop, limits.min_whiteness)
  claim result.ledger == ledger.empty_ledger(width, calipers)

  // A run only starts a blob if it touches no run above. So even if both rows' runs were laid in
  // one row, the old blobs and the new ones would be apart, and there can't be more than a row has
  // runs.
  capacity = scan.max_runs(width)
  Tracker {
    limits,
    levels: Levels(backdrop, limits.min_whiteness),
    calipers,
    above: Line(capacity),
    current: Line(capacity),
    blobs: List.filled(capacity, Blob {
      grain: no_grain,
      outline: empty_outline,
      watched_since: 0,
      origin: proof_only(Origin { at: 0 }),
    }),
    recounts: Recounts(capacity),
    parents: List.filled(capacity, 0),
    moved_to: List.filled(capacity, 0),
    carried: List.filled(capacity, 0),
    finished: List.filled(capacity, Finished { grain: no_grain, limits }),
    ledger: proof_only(ledger.empty_ledger(width, calipers)),
  }
}

pub spec fn Tracker.picture(self) -> Picture { @ledger.groups.picture }

// The most grains that one call can finish.
pub spec fn Tracker.capacity(self) -> Int { (@picture().width + 1) / 2 }

pub spec fn Tracker.latest_runs(self) -> [Run] { @above.used_runs() }

// What the latest call finished, in the order that it came into view.
pub fn Tracker.just_finished(self) -> [Finished] { @finished[..@finished_count] }

pub spec fn Tracker.finished_grains(self) -> [Grain] { grains_of(@just_finished()) }

// Sets the limits for what comes into view from the next row on.
pub fn Tracker.set_limits(edit self, limits: Limits) {
  proved require @is_valid()
  claim never panics
  claim @is_valid() and @limits == limits
  claim if limits == old @limits { identical(self, old self) }

  if limits == @limits { return }

  // The blobs that came into view since the last change have been counted by this whiteness all
  // along, so their recounts start from there. An older one's may be in use already.
  whiteness = @limits.min_whiteness
  is_kept = @recounts.keeps(whiteness)
  for at in 0..@blob_count {
    invariant @discolored_counts().has_held((old self).discolored_counts(), at)

    is_new = @blobs[at].earlier_limits is none
    if is_new { @blobs[at].earlier_limits = @limits }
    if is_new or not is_kept {
      @recounts.set(whiteness, at, @blobs[at].grain.discoloration())
    }
  }

  @limits = limits
  @levels.min_whiteness = limits.min_whiteness
  @keep_needed_recounts()
  proof change_keeps_counted((old self).discolored_counts(), @discolored_counts(), @blob_count)
}

// What has been seen of the thing in view that has been watched for longest, and that time. A tie
// goes to the one that came into view first.
pub fn Tracker.longest_watched(self) -> (Grain, Int)? {
  proved require @is_valid()
  spec book = @ledger
  claim if result is some((thing, time)) {
    any name in 0..book.groups.names.size {
      book.is_longest_watched(name)
        and book.groups.adds_up_to(name, thing)
        and book.groups.has_own_discoloration(name, thing)
        and book.watched_time(name) == time
    }
  } else {
    every name in 0..book.groups.names.size { not book.is_in_view(name) }
  }

  proof blobs_are_all_in_view(self)
  proof blobs_have_watched_times(self)
  at = try @blobs[..@blob_count].find_min_by(blob => blob.watched_since)
  prove book.is_longest_watched(@blobs[at].origin.at)
  proof root_is_counted(@discolored_counts(), @blob_count, at)
  (@measured(at), @blobs[at].watched_time())
}

// Takes the next row, whose number and time have to be higher than the last one's. `is_after_gap`
// says that the row just before it wasn't seen. Then no grain goes on, but watched times do.
pub fn Tracker.add_row(
  edit self,
  number: u64,
  seen_at: Micros,
  pixels: [Pixel],
  is_after_gap: Bool,
) {
  proved require @is_valid(), pixels.size == @picture().width
  proved require @picture().goes_on_with(number, seen_at)
    or (is_after_gap and @picture().is_gap(@picture().latest_line()))
  spec row = Row { number, seen_at, pixels, limits: old @limits }
  spec earlier = if is_after_gap { (old self).picture().with_gap() } else { (old self).picture() }
  claim never panics except [count_is_full]
  claim @is_valid()
  claim scan.are_runs_of(@latest_runs(), pixels, @levels)
  claim @picture() == earlier.with_row(@latest_runs(), row)
  claim @ledger.carried
    == (old @ledger).carried + (old @ledger).carried_to_row(@latest_runs(), is_after_gap)
  claim @ledger.grains() == (old @ledger).grains() + @finished_grains()

  @finished_count = 0
  @current.count = scan.find_runs(pixels, @levels, edit @current.runs)
  spec carried = @ledger.carried_to_row(@current.used_runs(), is_after_gap)
  if is_after_gap { @cross_gap() }
  if @y > @calipers.max_y { count_is_full() }

  proof blobs_are_few(self)
  spec between_rows = self
  @ledger = proof_only(@ledger.with_row(@current.used_runs(), carried, row))
  proof starts_row(between_rows, self, carried, row)
  @place_runs(number, seen_at, pixels, is_after_gap)
  @finish_absent(number)
  @drop_spent_recounts()
  swap(edit @above, edit @current)
  @y += 1
}

// Finishes all that's in view as cut off, because the next row won't be seen. That leaves nothing
// for a later row to take a watched time from.
pub fn Tracker.cut_off(edit self) {
  proved require @is_valid()
  claim never panics
  claim @is_valid() and @picture() == (old self).picture().with_gap()
  claim @ledger.carried == (old @ledger).carried
  claim @ledger.grains() == (old @ledger).grains() + @finished_grains()
  claim every grain in @finished_grains() { grain.is_cut_off }

  @finished_count = 0
  proof ledger.gap_keeps_sound(@ledger)
  proof ledger.sound_is_in_order(@ledger)
  @ledger = proof_only(@ledger.with_gap())
  for at in 0..@blob_count {
    invariant @has_cut_off(at, old self)

    proof ledger.gap_cuts(old @ledger, @blobs[at].origin.at, @blobs[at].grain, @blobs[at].outline)
    proof root_is_counted((old self).discolored_counts(), @blob_count, at)
    @blobs[at].grain.is_cut_off = true
    @finish(at)
  }

  (@blob_count, @above.count, @y) = (0, 0, 0)
}

// Stops recounting by the whitenesses whose rice has all left the view.
fn Tracker.drop_spent_recounts(edit self) {
  proved require @blob_count <= @blobs.size, @is_counted()
  claim never panics
  claim @is_counted() and @recounts.capacity == (old @recounts).capacity

  if not @recounts.is_idle() { @keep_needed_recounts() }
}

// Keeps the recounts that something in view will be judged by, and no others.
fn Tracker.keep_needed_recounts(edit self) {
  proved require @blob_count <= @blobs.size
  claim @discolored_counts().keeps_what_is_needed(old @recounts, @blob_count)

  var is_needed = [false; whitenesses]
  for at, blob in @blobs[..@blob_count] {
    invariant every whiteness: u8 {
      is_needed[whiteness] == any k in 0..at { @blobs[k].needs(whiteness) }
    }

    if blob.earlier_limits is some(limits) { is_needed[limits.min_whiteness] = true }
  }

  @recounts.keep_only(is_needed)
}

// Cuts off what was in view before the lost rows, once the current runs have its watched times.
inline fn Tracker.cross_gap(edit self) {
  proved require @is_valid(), scan.are_apart(@current.used_runs(), @picture().width)

  @carry_watched_times()
  @cut_off()
}

// Works out each current run's watched time, as if the row before the gap were its neighbor.
fn Tracker.carry_watched_times(edit self) {
  proved require @is_valid(), scan.are_apart(@current.used_runs(), @picture().width)
  claim never panics
  claim @is_valid() and @has_carried(@current.count)

  var first_above: Size = 0
  for at in 0..@current.count {
    // The runs before this one have their times.
    invariant @has_carried(at)

    // No later run touches one that was passed.
    invariant @above.ends_before(first_above, @current.start_of(at, @picture().width))

    run = @current.runs[at]
    first_above = @above.skip_to(first_above, run)
    @carried[at] = @longest_touching(first_above, run)
  }
}

// The longest watched time of the runs above that touch `run`, or 0 if none does.
fn Tracker.longest_touching(self, first_above: Size, run: Run) -> Micros {
  proved require @is_valid(), @above.ends_before(first_above, run.start)
  proved require first_above == @above.count or @above.runs[first_above].end >= run.start
  claim never panics
  claim @is_carried_to(run, result)

  proof blobs_have_watched_times(self)
  var longest: Micros = 0, at = first_above
  while at < @above.count and @above.runs[at].start <= run.end {
    // It's the longest of the runs that have been looked at so far.
    invariant @is_longest_above(longest, first_above, at) and longest <= @picture().seen_at

    longest = max(longest, @blobs[@above.owners[at]].watched_time())
    at += 1
  }

  proof carries_longest(self, run, first_above, at, longest)
  longest
}

// Gives each current run a blob, which is that of the runs above that it touches, or else a new
// one.
inline fn Tracker.place_runs(
  edit self,
  number: u64,
  seen_at: Micros,
  pixels: [Pixel],
  is_after_gap: Bool,
) {
  proved require @is_in_row(), @placed_runs() == 0, @is_counted()
  proved require @blob_count <= @above.count, 0 <= @y <= @calipers.max_y
  proved require @is_current_row(Row { number, seen_at, pixels, limits: @limits }, is_after_gap)
  claim never panics except [count_is_full]
  claim @is_in_row() and @placed_runs() == @current.count and @is_counted()
  claim @has_only_placed_since(old self)

  var first_above: Size = 0
  for at in 0..@current.count {
    // The runs before this one have their blobs, and the forest agrees with the ledger.
    invariant @is_in_row() and @placed_runs() == at and @is_counted()
    invariant @has_only_placed_since(old self)
    invariant @leaves_room(first_above, at, @blob_count - old @blob_count)

    run = @current.runs[at]
    is_cut_off = is_after_gap or run.start == 0 or run.end == pixels.size
    piece = piece_of(run, number, seen_at, is_cut_off)
    watched_since = if is_after_gap { seen_at - @carried[at] } else { seen_at }
    first_above = @above.skip_to(first_above, run)
    proof runs_fit(@above, first_above, pixels.size)
    proof scan.has_true_discoloration(run, run, pixels, @levels, seen_at)
    joined = @join_touching(first_above, run)
    @current.owners[at] = @add_piece(piece, run, pixels, watched_since, joined)
  }
}

// Merges the blobs of the runs above that touch `run`, and returns their root, if there are any.
fn Tracker.join_touching(edit self, first_above: Size, run: Run) -> Size? {
  proved require @is_in_row(), @placed_runs() < @current.count, run == @current.runs[@placed_runs()]
  proved require first_above <= @above.count
  proved require every k in 0..first_above { @above.runs[k].end < run.start }
  proved require first_above == @above.count or @above.runs[first_above].end >= run.start
  proved require @is_counted()
  claim @is_in_row() and @has_only_merged_since(old self) and @is_counted()
  claim @is_home_of_next(result)
  claim if result is none { @above.start_of(first_above, @picture().width) > run.end }
  claim never panics except [count_is_full]

  proof ledger.sound_is_in_order(@ledger)
  var joined: Size? = none
  for at in first_above..@above.count {
    invariant @is_in_row() and @has_only_merged_since(old self) and @is_counted()
    invariant (joined is none) == (at == first_above)

    // All the runs above that have been looked at are now in one group.
    invariant if joined is some(home) {
      @is_linked_root(home) and every k in first_above..at {
        @ledger.groups.names[@above_at() + k] == @blobs[home].origin.at
      }
    }

    if @above.runs[at].start > run.end { break }
    root = @find(@above.owners[at])
    proof ledger.touching_links_group(@ledger, @above_at() + at)
    joined = if joined is some(other) { @union(root, other) } else { root }
  }

  joined
}

// Adds one run to its blob, or to a new one, and returns that blob's position.
fn Tracker.add_piece(
  edit self,
  piece: Grain,
  run: Run,
  pixels: [Pixel],
  watched_since: Micros,
  joined: Size?,
) -> Size {
  proved require @is_in_row(), @placed_runs() < @current.count, @is_home_of_next(joined)
  proved require @picture().is_piece(piece, @picture().pieces[@ledger.placed])
  proved require piece.fits(@picture().width), 0 <= @y <= @calipers.max_y
  proved require joined is not none or @blob_count < @capacity()
  proved require watched_since == @ledger.watched_since(@ledger.placed) <= piece.first_seen
  proved require joined is none or watched_since == piece.first_seen

  spec next = (old self).picture().pieces[(old @ledger).placed]
  proved require next.run == run, next.pixels == pixels, next.limits == @limits
  proved require piece.discoloration() == next.discoloration(@limits.min_whiteness)
  proved require pixels.size == @picture().width, @is_counted()
  claim @is_counted()
  claim never panics except [count_is_full]
  claim @blob_count == old @blob_count + Int(joined is none)
  claim @is_in_row_with((old self).placed_runs()) and @ledger.placed == (old @ledger).placed + 1
  claim @picture() == (old self).picture() and @ledger.reports == (old @ledger).reports
  claim @is_owner(result, (old @ledger).placed) and @ledger.carried == (old @ledger).carried

  at = joined else @blob_count
  if joined is none {
    // A blob is large, so it's filled in where it lies, and not built and then copied.
    edit blob = @blobs[at]
    blob.grain = piece
    blob.outline = empty_outline
    blob.watched_since = watched_since
    blob.earlier_limits = none
    blob.origin = proof_only(Origin { at: @ledger.placed })
    @recounts.clear(at)
    @parents[at] = at
    @blob_count += 1
  } else {
    @blobs[at].extend(piece)
  }

  @calipers.add_run(edit @blobs[at].outline, piece.first_column, piece.last_column, @y)
  @recounts.add_run(at, run, pixels, @levels, piece.first_seen)
  proof if joined is none {
    starts_blob(old self, piece, @blobs[at])
  } else {
    grows_blob(old self, at, piece, @blobs[at])
  }

  @ledger = proof_only(@ledger.with_next_in(@blobs[at].origin.at))
  proof {
    ledger.sound_is_in_order(old @ledger)
    picture.piece_holds_discoloration(@picture(), piece, next)
    piece_keeps_counted(
      (old self).discolored_counts(),
      @discolored_counts(),
      old @blob_count,
      at,
      (old @ledger).placed,
      piece,
    )
  }

  at
}

// Returns a blob's root, and points each blob on the way at its grandparent.
fn Tracker.find(edit self, blob: Size) -> Size {
  proved require @is_in_row(), blob < @blob_count
  claim never panics
  claim @is_in_row()
  claim @is_root(result) and @is_owner(result, @blobs[blob].origin.at)

  var at = blob
  while @parents[at] < at {
    // A shortcut stays within a group, so it never changes which root a blob has.
    invariant @is_in_row() and @is_owner(at, @blobs[blob].origin.at)
    decreases at

    parent = @parents[at]
    @parents[at] = @parents[parent]
    at = parent
  }

  at
}

// Merges two roots into the older one, and returns it.
fn Tracker.union(edit self, a: Size, b: Size) -> Size {
  proved require @is_in_row(), @is_linked_root(a), @is_linked_root(b), @is_counted()
  claim never panics except [count_is_full]
  claim @is_in_row() and @has_only_merged_since(old self) and @is_counted()
  claim result == min(a, b) and @is_linked_root(result)
  claim @ledger
    == (old @ledger).merged((old @blobs)[result].origin.at, (old @blobs)[max(a, b)].origin.at)

  (older, newer) = (min(a, b), max(a, b))
  if older != newer {
    @blobs.edit_two(older, newer, (kept, merged) => kept.merge(merged))
    @recounts.merge(from: newer, into: older)
    @parents[newer] = older
    proof merges_blobs(old self, older, newer, @blobs[older])
    @ledger = proof_only(@ledger.merged(@blobs[older].origin.at, @blobs[newer].origin.at))
    proof merge_keeps_counted(
      (old self).discolored_counts(),
      @discolored_counts(),
      @blob_count,
      older,
      newer,
    )
  }

  older
}

// Finishes the blobs that have no run in this row, and packs the other roots at the front, so that
// the next row starts with a flat forest.
fn Tracker.finish_absent(edit self, row: u64) {
  proved require @is_in_row(), @placed_runs() == @current.count, row == @picture().number

  // If a gap has just finished some grains, then all that's left is new, and stays in view.
  proved require @finished_count == 0 or @above.count == 0
  proved require @is_counted()
  claim never panics
  claim @is_at_rest(@current) and @picture() == (old self).picture() and @has_room()
  claim @has_reported_since(old self) and @is_counted()

  proof ledger.sound_is_in_order(@ledger)

  // With no runs above, every root is new, so none is finished and `finished` can't overflow.
  prove every k in 0..@blob_count {
    if @above.count == 0 and @parents[k] == k { @ledger.is_in_view(@blobs[k].origin.at) }
  }

  spec names = @ledger.groups.names
  var kept: Size = 0
  for at in 0..@blob_count {
    invariant @has_packed(at, kept, old self)
    invariant @discolored_counts().are_true_except(@blob_count, kept, at)

    parent = @parents[at]
    if parent != at {
      @moved_to[at] = @moved_to[parent]  // A parent is older, so it has been placed already.
    } else if @blobs[at].grain.last_row != row {
      @finish(at)
    } else {
      if kept != at {
        spec unmoved = @discolored_counts()
        @blobs[kept] = @blobs[at]
        @recounts.move(from: at, to: kept)
        proof move_keeps_counted(unmoved, @discolored_counts(), @blob_count, kept, at)
      }

      @moved_to[at] = kept
      kept += 1
    }
  }

  prove every k in 0..kept { not @ledger.is_reported(@blobs[k].origin.at) }

  proof ledger.settles(@ledger)
  prove every k in 0..@current.count {
    @ledger.groups.has(names[@current_at() + k], @current_at() + k)
      and (old @ledger).is_in_view(names[@current_at() + k])
  }

  for edit owner in @current.owners[..@current.count] { owner = @moved_to[owner] }
  for at in 0..kept { @parents[at] = at }
  @blob_count = kept
}

fn Tracker.finish(edit self, at: Size) {
  proved require @ledger.is_sound(), @has_room(), at < @blob_count
  spec blob = (old @blobs)[at]
  proved require @ledger.is_open(blob.origin.at, blob.grain, blob.outline),
    not @ledger.is_in_view(blob.origin.at)
  proved require blob.fits(@picture().width),
    @finished_count < @capacity(),
    @discolored_counts().is_ready(at)
  claim never panics
  claim @ledger.is_sound()
    and @has_room()
    and @has_reported_since(old self)
    and @finished_count == old @finished_count + 1
  claim @finished[old @finished_count].grain.is_cut_off == blob.grain.is_cut_off
  claim every name in 0..@ledger.groups.names.size {
    @ledger.is_reported(name) == ((old @ledger).is_reported(name) or name == blob.origin.at)
  }

  @finished[@finished_count] = Finished {
    grain: @measured(at),
    limits: @blobs[at].earlier_limits else @limits,
  }

  spec report = Report {
    name: blob.origin.at,
    grain: @finished[@finished_count].grain,
    outline: blob.outline,
    limits: @finished[@finished_count].limits,
  }

  proof ledger.report_keeps_sound(@ledger, report)
  @ledger = proof_only(@ledger.with_report(report))
  @finished_count += 1
}

fn Tracker.measured(self, at: Size) -> Grain {
  proved require at < @blobs.size and @blobs[at].outline.is_measurable(), at < @recounts.capacity

  (length, width) = @calipers.measure(@blobs[at].outline)
  (least_length, least_width) = @calipers.least_size(length, width)
  sized = Grain { ..@blobs[at].grain, length, width, least_length, least_width }
  limits = @blobs[at].earlier_limits else return sized
  sized.with_discoloration(@recounts.get(limits.min_whiteness, at))
}
