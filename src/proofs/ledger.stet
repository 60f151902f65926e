// The steps that a tracker takes in its ledger, and why each keeps it sound.

part of ledger

// This holds even in the middle of a row.
pub spec fn Ledger.is_sound(self) -> Bool {
  opaque

  (pieces, latest) = (@groups.picture.pieces, @groups.picture.latest_line())
  latest >= 0
    and (every piece in pieces { 0 <= piece.line <= latest })
    and @carried.size == pieces.size
    and @groups.are_connected()
    and @is_named_in_order()
    and @groups.are_joined_to(@placed)
    and @has_no_repeats()
    and (every report in @reports { report.is_true_of(@groups) and not @is_in_view(report.name) })
    and every name in @groups.names { @is_reported(name) or @groups.reaches_line(name, latest - 1) }
}

// A group has the position of its first piece as its name. A piece is alone until it's placed.
pub spec fn Ledger.is_named_in_order(self) -> Bool {
  names = @groups.names
  names.size == @groups.picture.pieces.size
    and 0 <= @placed <= names.size
    and (every at in 0..names.size { 0 <= names[at] <= at and names[names[at]] == names[at] })
    and every at in @placed..names.size { names[at] == at }
}

pub proof fn sound_is_in_order(ledger: Ledger) {
  require ledger.is_sound()
  claim ledger.is_named_in_order() and ledger.groups.picture.latest_line() >= 0
  claim ledger.carried.size == ledger.groups.picture.pieces.size
  claim every piece in ledger.groups.picture.pieces {
    piece.line <= ledger.groups.picture.latest_line()
  }
}

// This holds between rows too.
pub spec fn Ledger.is_settled(self) -> Bool {
  @is_sound()
    and @placed == @groups.names.size
    and every name in @groups.names { @is_reported(name) or @is_in_view(name) }
}

pub proof fn settled_is_right(ledger: Ledger) {
  require ledger.is_settled()
  claim ledger.has_each_grain_once_and_whole()

  picture.groups_are_grains(ledger.groups)
}

// The group is yet to be reported, and these are its measures so far.
pub spec fn Ledger.is_open(self, name: Int, grain: Grain, outline: Outline) -> Bool {
  @groups.has(name, name) and not @is_reported(name) and @groups.is_described(name, grain, outline)
}

// ---- A row ----

pub spec fn Ledger.with_row(self, runs: [Run], carried: [Int], row: Row) -> Ledger {
  names = @groups.names + range_list(@groups.names.size, @groups.names.size + runs.size)
  Ledger {
    ..self,
    groups: Groups { picture: @groups.picture.with_row(runs, row), names },
    carried: @carried + carried,
  }
}

pub proof fn row_spares(
  ledger: Ledger,
  runs: [Run],
  carried: [Int],
  row: Row,
  name: Int,
  grain: Grain,
  outline: Outline,
) {
  require ledger.is_sound(), ledger.groups.has(name, name)
  require ledger.groups.is_described(name, grain, outline)

  spec later = ledger.with_row(runs, carried, row)
  claim later.groups.has(name, name) and later.groups.is_described(name, grain, outline)
  claim not later.is_in_view(name)

  picture.stays_described(ledger.groups, later.groups, name, grain, outline)
  prove later.groups.is_cut_off(name) == ledger.groups.is_cut_off(name)
}

pub proof fn row_keeps_sound(ledger: Ledger, runs: [Run], carried: [Int], row: Row) {
  require ledger.is_settled(), carried.size == runs.size

  spec later = ledger.with_row(runs, carried, row)
  claim later.is_sound()

  spec (pieces, more) = (ledger.groups.picture.pieces, later.groups.picture.pieces)

  prove every at in pieces.size..more.size { are_linked(more, at, at) } by {
    picture.links_itself(more, at)
  }

  prove every report in ledger.reports {
    report.is_true_of(later.groups) and not later.is_in_view(report.name)
  } by {
    row_spares(ledger, runs, carried, row, report.name, report.grain, report.outline)
    picture.keeps_discoloration(ledger.groups, later.groups, report.name)
  }
}

// ---- A gap ----

pub spec fn Ledger.with_gap(self) -> Ledger {
  Ledger { ..self, groups: Groups { ..@groups, picture: @groups.picture.with_gap() } }
}

// A gap cuts off just what was in view.
pub proof fn gap_cuts(ledger: Ledger, name: Int, grain: Grain, outline: Outline) {
  require ledger.is_sound(), ledger.groups.is_described(name, grain, outline)

  spec is_cut_off = grain.is_cut_off or ledger.is_in_view(name)
  claim ledger.with_gap().groups.is_described(name, Grain { ..grain, is_cut_off }, outline)
  claim not ledger.with_gap().is_in_view(name)

  picture.stays_described(ledger.groups, ledger.with_gap().groups, name, grain, outline)
}

pub proof fn gap_keeps_sound(ledger: Ledger) {
  require ledger.is_settled()

  spec later = ledger.with_gap()
  claim later.is_sound()

  prove every report in ledger.reports {
    report.is_true_of(later.groups) and not later.is_in_view(report.name)
  } by {
    gap_cuts(ledger, report.name, report.grain, report.outline)
    picture.keeps_discoloration(ledger.groups, later.groups, report.name)
  }
}

// ---- Merging two groups, or placing the next piece in one ----

pub spec fn Ledger.merged(self, kept: Int, gone: Int) -> Ledger {
  Ledger { ..self, groups: @groups.merged(kept, gone) }
}

pub spec fn Ledger.with_next_in(self, name: Int) -> Ledger {
  Ledger { ..@merged(name, @placed), placed: @placed + 1 }
}

pub proof fn merge_spares(
  groups: Groups,
  kept: Int,
  gone: Int,
  name: Int,
  grain: Grain,
  outline: Outline,
) {
  require kept == gone or (name != kept and name != gone), groups.is_described(name, grain, outline)

  spec (later, line) = (groups.merged(kept, gone), groups.picture.latest_line())
  claim later.is_described(name, grain, outline)
  claim later.reaches_line(name, line) == groups.reaches_line(name, line)

  picture.stays_described(groups, later, name, grain, outline)
}

// The group is linked to the next piece, and has every earlier piece that touches that one.
pub spec fn Ledger.is_home_of_next(self, name: Int) -> Bool {
  pieces = @groups.picture.pieces
  @groups.has(name, name)
    and name <= @placed < pieces.size
    and are_linked(pieces, name, @placed)
    and every at in 0..@placed {
      if touch(pieces[at], pieces[@placed]) { @groups.has(name, at) }
    }
}

pub proof fn touching_links_group(ledger: Ledger, at: Int) {
  spec pieces = ledger.groups.picture.pieces

  require ledger.is_sound(), 0 <= at < ledger.placed < pieces.size, at < ledger.groups.names.size
  require touch(pieces[at], pieces[ledger.placed])

  claim are_linked(pieces, ledger.groups.names[at], ledger.placed)

  picture.touching_links(pieces, at, ledger.placed)
  picture.links_on(pieces, ledger.groups.names[at], at, ledger.placed)
}

// What any merge of two linked groups that aren't yet reported keeps true.
proof fn merge_keeps(ledger: Ledger, kept: Int, gone: Int) {
  require ledger.is_sound(),
    kept <= gone,
    ledger.groups.has(kept, kept),
    ledger.groups.has(gone, gone)
  require not ledger.is_reported(kept), not ledger.is_reported(gone)
  require are_linked(ledger.groups.picture.pieces, kept, gone)

  spec later = ledger.merged(kept, gone)
  claim later.groups.are_connected()
  claim every report in ledger.reports {
    report.is_true_of(later.groups) and not later.is_in_view(report.name)
  }

  claim every name in later.groups.names {
    later.is_reported(name)
      or later.groups.reaches_line(name, later.groups.picture.latest_line() - 1)
  }

  spec (pieces, names) = (ledger.groups.picture.pieces, ledger.groups.names)
  prove every at in 0..names.size {
    if names[at] == gone { are_linked(pieces, kept, at) }
  } by {
    picture.links_on(pieces, kept, gone, at)
  }

  prove every report in ledger.reports {
    report.is_true_of(later.groups) and not later.is_in_view(report.name)
  } by {
    merge_spares(ledger.groups, kept, gone, report.name, report.grain, report.outline)
    picture.keeps_discoloration(ledger.groups, later.groups, report.name)
  }
}

// Two groups that are both linked to the next piece can be merged.
pub proof fn merge_keeps_sound(ledger: Ledger, kept: Int, gone: Int) {
  spec pieces = ledger.groups.picture.pieces

  require ledger.is_sound(), kept <= gone < ledger.placed
  require ledger.groups.has(kept, kept), ledger.groups.has(gone, gone)
  require not ledger.is_reported(kept), not ledger.is_reported(gone)
  require are_linked(pieces, kept, ledger.placed), are_linked(pieces, gone, ledger.placed)

  claim ledger.merged(kept, gone).is_sound()

  picture.links_back(pieces, gone, ledger.placed)
  picture.links_on(pieces, kept, ledger.placed, gone)
  merge_keeps(ledger, kept, gone)
}

pub proof fn placing_keeps_sound(ledger: Ledger, name: Int) {
  require ledger.is_sound(), ledger.is_home_of_next(name)
  require not ledger.is_reported(name), not ledger.is_reported(ledger.placed)
  claim ledger.with_next_in(name).is_sound()

  merge_keeps(ledger, name, ledger.placed)
}

// ---- Reporting a group ----

pub spec fn Ledger.with_report(self, report: Report) -> Ledger {
  Ledger { ..self, reports: @reports + [report] }
}

pub proof fn report_keeps_sound(ledger: Ledger, report: Report) {
  require ledger.is_sound(), report.is_true_of(ledger.groups)
  require not ledger.is_reported(report.name), not ledger.is_in_view(report.name)

  spec later = ledger.with_report(report)
  claim later.is_sound() and later.grains() == ledger.grains() + [report.grain]
  claim every name in 0..ledger.groups.names.size {
    later.is_reported(name) == (ledger.is_reported(name) or name == report.name)
  }
}

// The ledger is settled once all that has just left the view has been reported.
pub proof fn settles(ledger: Ledger) {
  spec (pieces, names) = (ledger.groups.picture.pieces, ledger.groups.names)

  require ledger.is_sound(), ledger.placed == names.size, names.size == pieces.size
  require every at in 0..pieces.size {
    if pieces[at].line == ledger.groups.picture.latest_line() - 1 {
      ledger.is_reported(names[at]) or ledger.is_in_view(names[at])
    }
  }

  claim ledger.is_settled()
}

// ---- Watched time ----

// Unlike a group's watched time, this doesn't change as rows are added.
pub spec fn Ledger.is_watched_since(self, name: Int, time: Int) -> Bool {
  opaque

  (every at in 0..@groups.names.size {
    if @groups.has(name, at) { time <= @watched_since(at) }
  }) and any at in 0..@groups.names.size { @groups.has(name, at) and time == @watched_since(at) }
}

pub proof fn watched_until_now(ledger: Ledger, name: Int, since: Int) {
  require ledger.is_watched_since(name, since), since <= ledger.groups.picture.seen_at
  claim ledger.watched_time(name) == ledger.groups.picture.seen_at - since
}

pub proof fn stays_watched(ledger: Ledger, later: Ledger, name: Int, since: Int) {
  require ledger.is_watched_since(name, since), ledger.groups.agrees(later.groups, name)
  require ledger.carried.size == ledger.groups.names.size,
    ledger.carried.is_prefix_of(later.carried)
  claim later.is_watched_since(name, since)
}

pub proof fn merge_takes_longest(ledger: Ledger, kept: Int, gone: Int, a: Int, b: Int) {
  require ledger.is_watched_since(kept, a), ledger.is_watched_since(gone, b)
  claim ledger.merged(kept, gone).is_watched_since(kept, min(a, b))
}

pub proof fn carries_at_least(ledger: Ledger, at: Int, run: Run) {
  require ledger.groups.picture.would_touch(at, run), at < ledger.groups.names.size
  claim ledger.watched_time(ledger.groups.names[at]) <= ledger.carried_to(run)
}

pub proof fn watched_at_least(ledger: Ledger, name: Int, at: Int) {
  require ledger.groups.has(name, at)
  claim ledger.watched_time(name) >= ledger.groups.picture.seen_at - ledger.watched_since(at)
}

// The piece `next`, of a later row, touches the piece `at`, and so joins all of its group.
pub proof fn row_adds_time(ledger: Ledger, later: Ledger, at: Int, next: Int) {
  spec (shown, more) = (ledger.groups.picture, later.groups.picture)

  require ledger.is_settled(), later.is_settled(), shown.pieces.is_prefix_of(more.pieces)
  require 0 <= at < ledger.groups.names.size,
    at < shown.pieces.size <= next < more.pieces.size,
    next < later.groups.names.size
  require ledger.carried.is_prefix_of(later.carried)
  require touch(more.pieces[at], more.pieces[next])

  spec name = ledger.groups.names[at]
  spec since = shown.seen_at - ledger.watched_time(name)

  require ledger.is_watched_since(name, since)

  claim later.watched_time(later.groups.names[next]) >= more.seen_at - since

  picture.groups_are_grains(later.groups)
  prove every k in 0..ledger.groups.names.size {
    if ledger.groups.has(name, k) {
      later.watched_time(later.groups.names[next]) >= more.seen_at - ledger.watched_since(k)
    }
  } by {
    prove are_linked(shown.pieces, k, at)
    prove are_linked(more.pieces, k, at)
    watched_at_least(later, later.groups.names[next], k)
  }
}
