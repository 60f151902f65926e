// The first rule: a grain is judged once and as a whole. A ledger has all the rice that was ever
// seen, and every grain that was reported. It's only for claims, and none of it is stored or run.

part proofs/ledger

import ./calipers { Calipers, Outline, Reach, directions }
import ./grain { Grain, Micros }
import ./picture { Groups, Picture, are_linked, touch }
import ./scan { Run }

// What was said of the group with this name.
pub spec data Report { name: Int, grain: Grain, outline: Outline }

// The tracker has yet to look at the pieces from `placed` on.
pub spec data Ledger { groups: Groups, placed: Int, reports: List<Report> }

pub spec fn empty_ledger(width: Int, calipers: Calipers) -> Ledger {
  groups = Groups { picture: picture.empty_picture(width, calipers), names: [] }
  Ledger { groups, placed: 0, reports: [] }
}

// Every grain that has been reported, in order.
pub spec fn Ledger.grains(self) -> [Grain] { @reports.map(report => report.grain) }

pub spec fn Ledger.is_reported(self, name: Int) -> Bool {
  any at in 0..@reports.size { @reports[at].name == name }
}

pub spec fn Ledger.is_in_view(self, name: Int) -> Bool {
  @groups.reaches_line(name, @groups.picture.latest_line())
}

// Nothing that's still in view was seen before this time.
pub spec fn Ledger.is_all_in_view_since(self, time: Int) -> Bool {
  every at, piece in @groups.picture.pieces {
    if @groups.names.get(at) is some(name) and @is_in_view(name) { piece.seen_at >= time }
  }
}

// It's all that has been seen of something that's in view, and nothing in view is older.
pub spec fn Ledger.is_oldest_in_view(self, grain: Grain) -> Bool {
  @is_all_in_view_since(grain.first_seen)
    and any name in 0..@groups.names.size { @is_in_view(name) and @groups.adds_up_to(name, grain) }
}

pub spec fn Ledger.has_no_repeats(self) -> Bool {
  every j in 0..@reports.size {
    every i in 0..j { @reports[i].name != @reports[j].name }
  }
}

pub spec fn Report.is_true_of(self, groups: Groups) -> Bool {
  groups.has(@name, @name)
    and groups.is_described(@name, @grain, @outline)
    and groups.picture.calipers.reads(@outline, @grain.length, @grain.width)
    and groups.picture.calipers.least_size(@grain.length, @grain.width)
      == (@grain.least_length, @grain.least_width)
}

// The groups are the picture's grains. Each one that has left the view has been reported once, with
// the measures of all of it, and nothing else has been reported.
pub spec fn Ledger.has_each_grain_once_and_whole(self) -> Bool {
  opaque

  @groups.are_whole_grains()
    and (every name in @groups.names { @is_reported(name) != @is_in_view(name) })
    and @has_no_repeats()
    and every report in @reports { report.is_true_of(@groups) }
}
