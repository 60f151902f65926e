// How the tracker's runs, blobs and forest stand for the groups in its ledger.

part of tracker

// The position, in the picture, of the piece that started a blob. It's the name of a root's group.
spec data Origin { at: Int }

spec fn Line.used_runs(self) -> [Run] { @runs[..min(@count, @runs.size)] }

spec fn grains_of(finished: [Finished]) -> [Grain] { finished.map(each => each.grain) }

// ---- Blobs ----

spec fn Blob.is_union_of(self, older: Blob, newer: Blob) -> Bool {
  @origin == older.origin
    and @earlier_limits == older.earlier_limits
    and @watched_since == min(older.watched_since, newer.watched_since)
    and picture.is_union(@grain, older.grain, newer.grain)
    and every d in 0..directions {
      @outline.low[d] == min(older.outline.low[d], newer.outline.low[d])
        and @outline.high[d] == max(older.outline.high[d], newer.outline.high[d])
    }
}

// The outline is `before`, widened to take in the ledger's next piece.
spec fn takes_in_next(outline: Outline, before: Outline, book: Ledger) -> Bool {
  shown = book.groups.picture
  shown.pieces.get(book.placed) is some(piece) and every d in 0..directions {
    outline.low[d] == min(before.low[d], piece.reach(shown.calipers, d).low)
      and outline.high[d] == max(before.high[d], piece.reach(shown.calipers, d).high)
  }
}

spec fn Blob.fits(self, width: Int) -> Bool { @grain.fits(width) and @outline.is_measurable() }

// It has the measures of its group, and its last row tells whether that's still in view.
spec fn Blob.is_open(self, book: Ledger) -> Bool {
  book.is_open(@origin.at, @grain, @outline)
    and @fits(book.groups.picture.width)
    and book.is_watched_since(@origin.at, @watched_since)
    and @watched_since <= @grain.first_seen <= @grain.last_seen <= book.groups.picture.seen_at
    and (@grain.last_seen == book.groups.picture.seen_at) == book.is_in_view(@origin.at)
    and @grain.last_row <= book.groups.picture.number
    and (@grain.last_row == book.groups.picture.number) == book.is_in_view(@origin.at)
}

spec fn Blob.is_older_than(self, other: Blob) -> Bool {
  @origin.at < other.origin.at and @grain.first_seen <= other.grain.first_seen
}

spec fn are_in_order(blobs: [Blob]) -> Bool {
  every j in 0..blobs.size {
    every i in 0..j { blobs[i].is_older_than(blobs[j]) }
  }
}

// ---- What always holds ----

spec fn Tracker.has_room(self) -> Bool {
  capacity = @capacity()
  0 <= @picture().width <= u16.max_value()
    and @above.has_room(capacity)
    and @current.has_room(capacity)
    and @blob_count <= capacity
    and @finished_count <= capacity
    and @blobs.size == capacity
    and @parents.size == capacity
    and @moved_to.size == capacity
    and @carried.size == capacity
    and @finished.size == capacity
    and @recounts.capacity == capacity
    and @levels.min_whiteness == @limits.min_whiteness
    and @has_reported_limits()
    and @calipers == @picture().calipers
    and every at in 0..@finished_count { @finished[at].grain.fits(@picture().width) }
}

// The finished grains have the limits of the latest reports.
spec fn Tracker.has_reported_limits(self) -> Bool {
  first = @ledger.reports.size - @finished_count
  first >= 0 and every at in 0..@finished_count {
    @finished[at].limits == @ledger.reports[first + at].limits
  }
}

spec fn Line.has_room(self, capacity: Int) -> Bool {
  @count <= capacity and @runs.size == capacity and @owners.size == capacity
}

// The runs are the picture's pieces from `first` on, and are the first on this line.
spec fn Line.is_line_of(self, shown: Picture, first: Int, line: Int) -> Bool {
  @count <= @runs.size
    and 0 <= first <= shown.pieces.size - @count
    and scan.are_apart(@used_runs(), shown.width)
    and (every at in 0..first { shown.pieces[at].line < line })
    and every at in first..first + @count {
      shown.pieces[at].line == line and shown.pieces[at].run == @runs[at - first]
    }
}

// The blob is in the same group as the piece.
spec fn Tracker.is_owner(self, blob: Int, piece: Int) -> Bool {
  names = @ledger.groups.names
  0 <= blob < @blob_count <= @blobs.size
    and 0 <= piece < names.size
    and 0 <= @blobs[blob].origin.at < names.size
    and names[@blobs[blob].origin.at] == names[piece]
}

spec fn Tracker.is_root(self, blob: Int) -> Bool {
  0 <= blob < @blob_count <= @blobs.size
    and @ledger.groups.has(@blobs[blob].origin.at, @blobs[blob].origin.at)
}

spec fn Tracker.is_forest(self) -> Bool {
  @has_room() and are_in_order(@blobs[..@blob_count]) and every at in 0..@blob_count {
    0 <= @blobs[at].origin.at < @ledger.placed
      and @blobs[at].grain.first_seen <= @picture().seen_at
      and @parents[at] <= at
      and @is_owner(@parents[at], @blobs[at].origin.at)
      and (@parents[at] == at) == @is_root(at)
      and (@parents[at] != at or @blobs[at].is_open(@ledger))
  }
}

// ---- Between rows ----

// The line has the picture's latest runs, and there's one blob for each group that's in view.
spec fn Tracker.is_at_rest(self, line: Line) -> Bool {
  first = @picture().pieces.size - line.count
  @ledger.is_settled()
    and @is_forest()
    and line.count <= line.owners.size
    and line.is_line_of(@picture(), first, @picture().latest_line())
    and (every at in 0..line.count { @is_owner(line.owners[at], first + at) })
    and every at in 0..@blob_count {
      @parents[at] == at and @ledger.is_in_view(@blobs[at].origin.at)
    }
}

pub spec fn Tracker.is_valid(self) -> Bool {
  @is_at_rest(@above)
    and @is_counted()
    and 0 <= @y == @picture().next_y
    and (@above.count == 0 or not @picture().is_gap(@picture().latest_line()))
}

// ---- In a row ----

// Where the two lines start among the picture's pieces.
spec fn Tracker.current_at(self) -> Int { @picture().pieces.size - @current.count }
spec fn Tracker.above_at(self) -> Int { @current_at() - @above.count }

spec fn Tracker.placed_runs(self) -> Int { @ledger.placed - @current_at() }

spec fn Tracker.is_in_row(self) -> Bool { @is_in_row_with(@placed_runs()) }

// This many of the current runs have been given an owner.
spec fn Tracker.is_in_row_with(self, owned: Int) -> Bool {
  shown = @picture()
  @ledger.is_sound()
    and @is_forest()
    and @ledger.groups.names.size == shown.pieces.size
    and 0 <= owned <= @placed_runs() <= @current.count
    and @above.is_line_of(shown, @above_at(), shown.latest_line() - 1)
    and @current.is_line_of(shown, @current_at(), shown.latest_line())
    and (every at in @current_at()..shown.pieces.size {
      shown.pieces[at].number == shown.number
        and shown.pieces[at].seen_at == shown.seen_at
        and shown.pieces[at].y == @y
    })
    and (every at in 0..@above.count { @is_owner(@above.owners[at], @above_at() + at) })
    and every at in 0..owned { @is_owner(@current.owners[at], @current_at() + at) }
}

// The current runs are this row's rice, and the ledger has the times that they took over.
spec fn Tracker.is_current_row(self, row: Row, is_after_gap: Bool) -> Bool {
  (shown, first) = (@picture(), @current_at())
  (shown.number, shown.seen_at, shown.width) == (row.number, row.seen_at, row.pixels.size)
    and scan.are_runs_of(@current.used_runs(), row.pixels, @levels)
    and shown.is_gap(shown.latest_line() - 1) == is_after_gap
    and (not is_after_gap or @above.count == 0)
    and 0 <= first
    and @current.count <= @carried.size
    and every at in first..shown.pieces.size {
      taken_over = if is_after_gap { @carried[at - first] } else { 0 }
      shown.pieces[at].pixels == row.pixels
        and shown.pieces[at].limits == row.limits
        and 0 <= @ledger.watched_since(at) == row.seen_at - taken_over
    }
}

spec fn Tracker.has_only_placed_since(self, before: Tracker) -> Bool {
  @picture() == before.picture()
    and @ledger.reports == before.ledger.reports
    and @ledger.carried == before.ledger.carried
}

spec fn Tracker.has_only_merged_since(self, before: Tracker) -> Bool {
  @picture() == before.picture()
    and @ledger.placed == before.ledger.placed
    and @ledger.reports == before.ledger.reports
    and @ledger.carried == before.ledger.carried
    and @blob_count == before.blob_count
    and @blob_count <= @blobs.size == before.blobs.size
    and every at in 0..@blob_count { @blobs[at].origin == before.blobs[at].origin }
}

spec fn Tracker.has_reported_since(self, before: Tracker) -> Bool {
  @ledger.groups == before.ledger.groups
    and @ledger.placed == before.ledger.placed
    and @ledger.carried == before.ledger.carried
    and before.finished_count <= @finished_count <= @finished.size
    and @finished.size == before.finished.size
    and @finished[..before.finished_count] == before.finished[..before.finished_count]
    and @ledger.grains()
      == before.ledger.grains() + grains_of(@finished[before.finished_count..@finished_count])
}

// It's a root whose group is linked to the next piece.
spec fn Tracker.is_linked_root(self, blob: Int) -> Bool {
  @is_root(blob) and are_linked(@picture().pieces, @blobs[blob].origin.at, @ledger.placed)
}

// The next piece belongs in this root, or with none, touches no earlier piece.
spec fn Tracker.is_home_of_next(self, home: Size?) -> Bool {
  pieces = @picture().pieces
  if home is some(root) {
    @is_root(root) and @ledger.is_home_of_next(@blobs[root].origin.at)
  } else {
    @ledger.placed < pieces.size
      and every at in 0..@ledger.placed { not touch(pieces[at], pieces[@ledger.placed]) }
  }
}

// ---- Partway through finishing blobs ----

// A gap has come, and the first `done` blobs have been reported as cut off.
spec fn Tracker.has_cut_off(self, done: Int, before: Tracker) -> Bool {
  before.is_valid()
    and @ledger.is_sound()
    and @has_room()
    and @ledger.groups == before.ledger.with_gap().groups
    and @ledger.placed == before.ledger.placed
    and @ledger.carried == before.ledger.carried
    and @finished_count == done
    and @ledger.grains() == before.ledger.grains() + grains_of(@finished[..done])
    and (every each in @finished[..done] { each.grain.is_cut_off })
    and (every at in done..before.blob_count { @blobs[at] == before.blobs[at] })
    and (every at in 0..before.blob_count {
      @ledger.is_reported(before.blobs[at].origin.at) == (at < done)
    })
    and every name in 0..@ledger.placed {
      if before.ledger.is_reported(name) { @ledger.is_reported(name) }
    }
}

// A row has ended, and the group of each of the first `done` blobs has been reported, or else is
// among the first `kept`, where `moved_to` says. The other blobs are as they were.
spec fn Tracker.has_packed(self, done: Int, kept: Int, before: Tracker) -> Bool {
  (book, was) = (before.ledger, before.blobs)
  before.is_forest()
    and @ledger.is_sound()
    and @has_room()
    and @has_reported_since(before)
    and 0 <= kept <= done <= before.blob_count
    and (before.above.count == 0 or @finished_count <= done)
    and are_in_order(@blobs[..kept])
    and (every at in 0..kept {
      @blobs[at].is_open(book) and book.is_in_view(@blobs[at].origin.at)
    })
    and (every at in done..before.blob_count {
      @blobs[at] == was[at]
        and (before.parents[at] != at or not @ledger.is_reported(was[at].origin.at))
        and every k in 0..kept { @blobs[k].is_older_than(was[at]) }
    })
    and every at in 0..done {
      name = book.groups.names[was[at].origin.at]
      if book.is_in_view(name) {
        @moved_to[at] < kept and @blobs[@moved_to[at]].origin.at == name
      } else {
        @ledger.is_reported(name)
      }
    }
}

// ---- Why there's always room for another blob ----

// Where a run starts. After the last, it's where one could start if the row were longer.
spec fn Line.start_of(self, at: Int, width: Int) -> Int {
  if @used_runs().get(at) is some(run) { run.start } else { width + 1 }
}

// Each of the runs in `from..to` takes up at least a column of rice and the one after it.
spec fn Line.has_two_columns_each(self, from: Int, to: Int) -> Bool {
  from == to
    or (0 <= from < to <= @runs.size
      and @runs[from].start + 2 * (to - from) <= @runs[to - 1].end + 1)
}

// Each run above that has been passed, and each new blob, has two columns to itself, and they're
// to the left of the next run on either line.
spec fn Tracker.leaves_room(self, next_above: Int, next: Int, new_blobs: Int) -> Bool {
  width = @picture().width
  2 * (next_above + new_blobs)
    <= min(@above.start_of(next_above, width), @current.start_of(next, width))
}

proof fn runs_fit(line: Line, from: Int, width: Int) {
  require 0 <= from <= line.count <= line.runs.size, scan.are_apart(line.used_runs(), width)
  decreases line.count - from
  claim line.start_of(from, width) + 2 * (line.count - from) <= width + 1

  if from < line.count { runs_fit(line, from + 1, width) }
}

// Between rows, each blob has a run of its own.
proof fn blobs_are_few(tracker: Tracker) {
  require tracker.is_valid()
  claim tracker.blob_count <= tracker.above.count

  spec names = tracker.ledger.groups.names
  pigeonhole(
    tracker.blobs[..tracker.blob_count],
    blob => blob.origin.at,
    names[names.size - tracker.above.count..],
  )
}

// ---- Why the blobs have the ledger's watched times ----

proof fn blobs_have_watched_times(tracker: Tracker) {
  require tracker.is_valid()
  claim every k in 0..tracker.blob_count {
    blob = tracker.blobs[k]
    tracker.ledger.watched_time(blob.origin.at) == tracker.picture().seen_at - blob.watched_since
  } by {
    ledger.watched_until_now(
      tracker.ledger,
      tracker.blobs[k].origin.at,
      tracker.blobs[k].watched_since,
    )
  }
}

pub proof fn piece_in_view_is_watched(tracker: Tracker, piece: Int) {
  spec (book, shown) = (tracker.ledger, tracker.picture())

  require tracker.is_valid(), 0 <= piece < book.groups.names.size, piece < shown.pieces.size
  require shown.pieces[piece].line == shown.latest_line()

  spec name = book.groups.names[piece]
  claim book.is_watched_since(name, shown.seen_at - book.watched_time(name))

  blobs_have_watched_times(tracker)
}

proof fn blobs_are_all_in_view(tracker: Tracker) {
  spec (book, blobs) = (tracker.ledger, tracker.blobs)

  require tracker.is_valid()

  claim every k in 0..tracker.blob_count {
    book.groups.adds_up_to(blobs[k].origin.at, blobs[k].grain)
  }

  claim every name in 0..book.groups.names.size {
    if book.is_in_view(name) {
      any k in 0..tracker.blob_count { blobs[k].origin.at == name }
    }
  }
}

// The first `count` runs are too far left to touch one that starts at this column.
spec fn Line.ends_before(self, count: Int, column: Int) -> Bool {
  count <= @count <= @runs.size and every at in 0..count { @runs[at].end < column }
}

// It's the run's time, and is short enough to take from the time of any row that can come next.
spec fn Tracker.is_carried_to(self, run: Run, time: Int) -> Bool {
  time == @ledger.carried_to(run) and time <= if @above.count == 0 { 0 } else { @picture().seen_at }
}

spec fn Tracker.has_carried(self, done: Int) -> Bool {
  @has_room()
    and done <= @current.count
    and every at in 0..done { @is_carried_to(@current.runs[at], @carried[at]) }
}

// It's the longest watched time of the runs above in `from..to`, or 0 if there are none.
spec fn Tracker.is_longest_above(self, time: Int, from: Int, to: Int) -> Bool {
  (every k in from..to { @watched_time_above(k) <= time })
    and (time == 0 or any k in from..to { @watched_time_above(k) == time })
}

spec fn Tracker.watched_time_above(self, at: Int) -> Int {
  names = @ledger.groups.names
  @ledger.watched_time(names.get(names.size - @above.count + at) else 0)
}

// The runs above in `from..to` are just those that `run` touches.
proof fn carries_longest(tracker: Tracker, run: Run, from: Int, to: Int, time: Int) {
  spec above = tracker.above

  require tracker.is_valid(), 0 <= from <= to <= above.count
  require every k in 0..above.count {
    (from <= k < to) == (above.runs[k].start <= run.end and run.start <= above.runs[k].end)
  }

  require time >= 0, tracker.is_longest_above(time, from, to)

  claim time == tracker.ledger.carried_to(run)

  spec first = tracker.picture().pieces.size - above.count
  prove every at in 0..tracker.picture().pieces.size {
    tracker.picture().would_touch(at, run) == (from <= at - first < to)
  }

  prove every k in from..to {
    tracker.watched_time_above(k) <= tracker.ledger.carried_to(run)
  } by {
    ledger.carries_at_least(tracker.ledger, first + k, run)
  }
}

// ---- Why each step keeps the ledger true ----

proof fn starts_row(before: Tracker, after: Tracker, carried: [Int], row: Row) {
  spec runs = after.current.used_runs()

  require before.is_valid(),
    before.blob_count == 0 or before.picture().goes_on_with(row.number, row.seen_at)
  require after == Tracker { ..before, current: after.current, ledger: after.ledger }
  require after.ledger == before.ledger.with_row(runs, carried, row), carried.size == runs.size
  require after.has_room(), scan.are_apart(runs, before.picture().width)

  claim after.is_in_row() and after.placed_runs() == 0 and after.is_counted()

  row_keeps_counted(before.discolored_counts(), after.ledger.groups, before.blob_count)
  ledger.row_keeps_sound(before.ledger, runs, carried, row)
  prove every at in 0..before.blob_count { before.blobs[at].is_open(after.ledger) } by {
    spec blob = before.blobs[at]
    ledger.row_spares(before.ledger, runs, carried, row, blob.origin.at, blob.grain, blob.outline)
    ledger.stays_watched(before.ledger, after.ledger, blob.origin.at, blob.watched_since)
  }
}

// A merge leaves the other roots as they were.
proof fn spares_others(tracker: Tracker, kept: Int, gone: Int) {
  require tracker.is_forest()
  claim every at in 0..tracker.blob_count {
    blob = tracker.blobs[at]
    if tracker.is_root(at)
        and (kept == gone or (blob.origin.at != kept and blob.origin.at != gone)) {
      blob.is_open(tracker.ledger.merged(kept, gone))
    }
  } by {
    ledger.merge_spares(
      tracker.ledger.groups,
      kept,
      gone,
      tracker.blobs[at].origin.at,
      tracker.blobs[at].grain,
      tracker.blobs[at].outline,
    )
    prove tracker.ledger.merged(kept, gone)
      .is_watched_since(tracker.blobs[at].origin.at, tracker.blobs[at].watched_since)
  }
}

proof fn merges_blobs(tracker: Tracker, older: Size, newer: Size, both: Blob) {
  require tracker.is_in_row(),
    older < newer,
    tracker.is_linked_root(older),
    tracker.is_linked_root(newer)

  spec (a, b) = (tracker.blobs[older], tracker.blobs[newer])

  require both.is_union_of(a, b)

  spec later = tracker.ledger.merged(a.origin.at, b.origin.at)
  claim later.is_sound() and both.is_open(later)
  claim every at in 0..tracker.blob_count {
    if tracker.is_root(at) and at != older and at != newer { tracker.blobs[at].is_open(later) }
  }

  spec (groups, kept, gone) = (tracker.ledger.groups, a.origin.at, b.origin.at)
  ledger.merge_keeps_sound(tracker.ledger, kept, gone)
  spares_others(tracker, kept, gone)
  ledger.merge_takes_longest(tracker.ledger, kept, gone, a.watched_since, b.watched_since)
  picture.merge_adds(groups, kept, gone, a.grain, b.grain, both.grain)
  prove every d in 0..directions {
    later.groups.spans(kept, d, both.outline.low[d], both.outline.high[d])
  } by {
    picture.merge_spans(
      groups,
      kept,
      gone,
      d,
      Reach { low: a.outline.low[d], high: a.outline.high[d] },
      Reach { low: b.outline.low[d], high: b.outline.high[d] },
    )
  }

  prove later.is_in_view(kept)
    == (tracker.ledger.is_in_view(kept) or tracker.ledger.is_in_view(gone))
}

proof fn starts_blob(tracker: Tracker, piece: Grain, blob: Blob) {
  spec (book, next) = (tracker.ledger, tracker.ledger.placed)

  require tracker.is_in_row(), tracker.is_home_of_next(none)
  require tracker.picture().is_piece(piece, tracker.picture().pieces[next])
  require blob.grain == piece,
    blob.origin.at == next,
    blob.watched_since == book.watched_since(next) <= piece.first_seen,
    takes_in_next(blob.outline, empty_outline, book)
  require blob.fits(tracker.picture().width)

  spec later = book.with_next_in(next)
  claim later.is_sound() and later.groups == book.groups and blob.is_open(later)

  ledger.sound_is_in_order(book)
  prove book.groups.has(next, next) and book.is_in_view(next)
  picture.lone_piece(book.groups, next, piece)
  prove later.groups == book.groups
}

proof fn grows_blob(tracker: Tracker, root: Size, piece: Grain, grown: Blob) {
  spec (book, next) = (tracker.ledger, tracker.ledger.placed)

  require tracker.is_in_row(), tracker.is_home_of_next(root)
  require tracker.picture().is_piece(piece, tracker.picture().pieces[next])

  spec blob = tracker.blobs[root]

  require grown.origin == blob.origin, picture.is_union(grown.grain, blob.grain, piece)
  require grown.watched_since == blob.watched_since, book.watched_since(next) == piece.first_seen
  require takes_in_next(grown.outline, blob.outline, book), grown.fits(tracker.picture().width)

  spec later = book.with_next_in(blob.origin.at)
  claim later.is_sound() and grown.is_open(later)
  claim every at in 0..tracker.blob_count {
    if tracker.is_root(at) and at != root { tracker.blobs[at].is_open(later) }
  }

  spec name = blob.origin.at
  ledger.placing_keeps_sound(book, name)
  spares_others(tracker, name, next)
  picture.lone_piece(book.groups, next, piece)
  ledger.merge_takes_longest(book, name, next, blob.watched_since, piece.first_seen)
  prove later.is_watched_since(name, blob.watched_since)
  picture.merge_adds(book.groups, name, next, blob.grain, piece, grown.grain)
  prove every d in 0..directions {
    later.groups.spans(name, d, grown.outline.low[d], grown.outline.high[d])
  } by {
    picture.merge_spans(
      book.groups,
      name,
      next,
      d,
      Reach { low: blob.outline.low[d], high: blob.outline.high[d] },
      tracker.picture().pieces[next].reach(tracker.picture().calipers, d),
    )
  }

  prove every at in 0..tracker.blob_count {
    other = tracker.blobs[at]
    if tracker.is_root(at) and at != root {
      later.is_watched_since(other.origin.at, other.watched_since)
    }
  } by {
    ledger.sound_is_in_order(book)
    ledger.stays_watched(book, later, tracker.blobs[at].origin.at, tracker.blobs[at].watched_since)
  }

  prove later.groups.has(name, next) and later.is_in_view(name)
}
