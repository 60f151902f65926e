// The first rule: a grain is judged once and as a whole. A ledger has all the rice that was ever
// seen, and every grain that was reported. It also says how long each thing in view has been
// watched. It's only for claims, and none of it is stored or run.

part proofs/ledger

import ./calipers { Calipers, Outline, Reach, directions }
import ./grain { Grain }
import ./judge { Limits }
import ./picture { Groups, Picture, Row, are_linked, touch }
import ./scan { Run }

// What was said of the group with this name, and the limits to judge it by.
pub spec data Report { name: Int, grain: Grain, outline: Outline, limits: Limits }

pub spec data Ledger {
  groups: Groups,
  // The tracker has yet to look at the pieces from this one on.
  placed: Int,
  reports: List<Report>,
  // For each piece, the watched time that it took over from before lost rows.
  carried: List<Int>,
}

pub spec fn empty_ledger(width: Int, calipers: Calipers) -> Ledger {
  groups = Groups { picture: picture.empty_picture(width, calipers), names: [] }
  Ledger { groups, placed: 0, reports: [], carried: [] }
}

// Every grain that has been reported, in order.
pub spec fn Ledger.grains(self) -> [Grain] { @reports.map(report => report.grain) }

pub spec fn Ledger.is_reported(self, name: Int) -> Bool {
  any at in 0..@reports.size { @reports[at].name == name }
}

pub spec fn Ledger.is_in_view(self, name: Int) -> Bool {
  @groups.reaches_line(name, @groups.picture.latest_line())
}

pub spec fn Ledger.has_no_repeats(self) -> Bool {
  every j in 0..@reports.size {
    every i in 0..j { @reports[i].name != @reports[j].name }
  }
}

pub spec fn Report.is_true_of(self, groups: Groups) -> Bool {
  groups.has(@name, @name)
    and groups.is_described(@name, @grain, @outline)
    and groups.picture.came_under(@name, @limits)
    and groups.has_own_discoloration(@name, @grain)
    and groups.picture.calipers.reads(@outline, @grain.length, @grain.width)
    and groups.picture.calipers.least_size(@grain.length, @grain.width)
      == (@grain.least_length, @grain.least_width)
}

// The groups are the picture's grains. Each one that has left the view has been reported once, with
// the measures of all of it and the limits of its first piece, and nothing else has been reported.
pub spec fn Ledger.has_each_grain_once_and_whole(self) -> Bool {
  opaque

  @groups.are_whole_grains()
    and (every at in 0..@groups.names.size { @groups.names[at] <= at })
    and (every name in @groups.names { @is_reported(name) != @is_in_view(name) })
    and @has_no_repeats()
    and every report in @reports { report.is_true_of(@groups) }
}

// ---- Watched time ----

// It's 0 if there are none.
spec fn longest(times: [Int]) -> Int {
  claim result >= 0 and every time in times { time <= result }
  claim result == 0 or any time in times { time == result }

  last = times.last() else return 0
  max(longest(times[..times.size - 1]), last)
}

// When the piece was seen, less the time that it took over.
pub spec fn Ledger.watched_since(self, at: Int) -> Int {
  (@groups.picture.pieces.get(at)?.seen_at else 0) - (@carried.get(at) else 0)
}

// The watched time of a group that's in view, which is the longest that any of its pieces gives it.
pub spec fn Ledger.watched_time(self, name: Int) -> Int {
  opaque

  longest(range_list(0, @groups.names.size).map(at => {
    if @groups.has(name, at) { @groups.picture.seen_at - @watched_since(at) } else { 0 }
  }))
}

// The time that a run takes over if it comes after a gap: the longest of all that it would touch in
// the latest line. After a `stop`, that line is a gap itself, and has nothing to touch.
pub spec fn Ledger.carried_to(self, run: Run) -> Int {
  opaque

  longest(range_list(0, @groups.names.size).map(at => {
    if @groups.picture.would_touch(at, run) {
      @watched_time(@groups.names.get(at) else 0)
    } else {
      0
    }
  }))
}

// The time that each run of the next row takes over.
pub spec fn Ledger.carried_to_row(self, runs: [Run], is_after_gap: Bool) -> [Int] {
  runs.map(run => if is_after_gap { @carried_to(run) } else { 0 })
}

pub spec fn Ledger.has_watched_longer_than(self, time: Int) -> Bool {
  any name in 0..@groups.names.size { @is_in_view(name) and @watched_time(name) > time }
}

// No group in view has been watched for longer, or for as long and came into view first.
pub spec fn Ledger.is_longest_watched(self, name: Int) -> Bool {
  @is_in_view(name)
    and not @has_watched_longer_than(@watched_time(name))
    and every earlier in 0..name {
      if @is_in_view(earlier) { @watched_time(earlier) < @watched_time(name) }
    }
}
