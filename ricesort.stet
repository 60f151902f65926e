// Sorts rice as it pours past a line camera. The firmware owns the camera, the clock and the
// valves. It pushes each row of pixels, and fires the puffs that come back.

// A panic would abort the firmware, so a release has to prove each index and sum, even in new code.
must only panic explicitly

part src/proofs/ricesort

import ./src/calipers { Calipers }
import ./src/dimness { DimColumns, DimTimes }
import ./src/grain { Grain, Micros, no_grain }
import ./src/judge { Limits }
import ./src/ledger
import ./src/picture
import ./src/scan { Pixel }
import ./src/setup { BadSetup, Setup }
import ./src/tally { Tally }
import ./src/tracker { Tracker }
import ./src/verdict { Verdict }

pub type BadRow =
  | wrong_width
  // The times aren't such that 0 <= seen_at <= now <= 2^62.
  | bad_time
  // The row's number or its time isn't after the last row's.
  | out_of_order

type Stamp { number: u64, seen_at: Micros }

// The sorter for one camera and its row of jets.
pub type Sorter {
  setup: Setup,
  tracker: Tracker,
  dim_times: DimTimes,
  last_row: Stamp? = none,
  // Has room for all the grains that one row can finish.
  buffer: List<Verdict>,
  verdict_count: Size = 0,
  counts: Tally = Tally {},
  // The firmware holds a sorter by value, so its size is a part of the C interface. This keeps that
  // at 1,024 bytes, and a new field can take its place.
  spare: [u64; 3] = [0; 3],
}
  claim @verdict_count <= @buffer.size == @tracker.capacity() and @setup.is_sound()
  claim @tracker.is_valid() and @is_tracking_as_set_up()
  claim @dim_times.width() == @setup.camera.width and @dim_times.is_for(@setup.camera.backdrop)
  claim @dim_times.clock <= (@last_row?.seen_at else 0)
  // Each patch of touching rice that has left the view has had one verdict, about all of it, and
  // nothing else has had one. src/ledger.stet spells that out.
  claim @tracker.ledger.has_each_grain_once_and_whole()
  // This is proved of `push_row` and `stop`, which repeat it. It's here to bind methods that are
  // added later. The C header calls it not proved, as Stet code could edit a sorter without a
  // method.
  claim every pub method except [set_limits] {
    @setup == old @setup and @tally().is_sum_of((old self).tally(), @verdicts())
  }

// Makes a sorter, with all the memory that it will ever need.
export fn Sorter.new(setup: Setup) -> Sorter fails BadSetup {
  claim succeeds == setup.is_sound()
  claim if fails problem { setup.has(problem) and setup.problem() == problem }
  claim if succeeds { result.setup == setup and result.tally() == Tally {} }
  claim if succeeds { result.dim_times.is_clear() }
  claim if succeeds {
    gauge = Calipers(setup.camera.pixel_width, setup.camera.row_height)
    result.tracker.ledger == ledger.empty_ledger(setup.camera.width, gauge)
      and result.last_row is none
  }

  if setup.problem() is some(problem) { fail problem }

  camera = setup.camera
  gauge = Calipers(camera.pixel_width, camera.row_height)
  tracker = Tracker(camera.width, camera.backdrop, setup.limits, gauge)
  Sorter {
    setup,
    tracker,
    dim_times: DimTimes(camera.width, camera.backdrop),
    buffer: List.filled(scan.max_runs(camera.width), Verdict { grain: no_grain, outcome: :good }),
  }
}

// Takes the camera's next row, and judges each grain that has just left the view. Read `verdicts`
// after each call.
//
// Rows are numbered from any start, and a number that's skipped is a row that was lost. `seen_at`
// is when the camera took the row, and `now` is the time of this call, in microseconds on one
// clock.
export fn Sorter.push_row(edit self, number: u64, pixels: [Pixel], seen_at: Int, now: Int)
    fails BadRow {
  claim never allocates
  claim terminates

  // No index is ever out of range. Only a count can overflow, and that takes years.
  claim never panics except [tracker.count_is_full, Tally.add, Tally.add_reason]
  claim fails == not (old self).accepts(number, pixels.size, seen_at, now)
  claim if fails :wrong_width { pixels.size != @setup.camera.width }
  claim if fails :bad_time { not 0 <= seen_at <= now <= 1 << 62 }
  claim if fails :out_of_order { not (old self).is_in_order(number, seen_at) }
  claim if succeeds {
    @last_row is some(last) and last.number == number and last.seen_at == seen_at
  }

  claim if succeeds { @has_judged_finished_grains(now) }

  // The ledger, which the Sorter's claim is about, has just the rows and verdicts that the caller
  // sees.
  claim if succeeds { @has_added_row(old self, number, pixels, seen_at) }
  claim @has_added_verdicts(old self)
  claim if succeeds { @has_added_dim_time(old self, number, pixels, seen_at) }

  // Each verdict is counted once, and nothing else is.
  claim @setup == old @setup and @tally().is_sum_of((old self).tally(), @verdicts())

  // A refused row has no verdicts, so the last row's puffs can't be fired twice. Nothing else
  // changes.
  claim if fails { identical(self, Sorter { ..old self, verdict_count: 0 }) }

  @verdict_count = 0
  if pixels.size != @setup.camera.width { fail :wrong_width }
  row_time = Micros.of(seen_at) else fail :bad_time
  call_time = Micros.of(now) else fail :bad_time
  if call_time < row_time { fail :bad_time }
  row = Stamp { number, seen_at: row_time }
  step = @step_to(row)

  @tracker.add_row(number, row_time, pixels, is_after_gap: step is none)
  @dim_times.add_row(pixels, step else 0)
  @last_row = row
  proof ledger.settled_is_right(@tracker.ledger)
  @judge_finished_grains(call_time)
}

// Call this when the camera stops. What's still in view goes to `verdicts` unjudged, and the next
// row may have any number and time.
export fn Sorter.stop(edit self) {
  claim never allocates
  claim terminates
  claim never panics except [Tally.add, Tally.add_reason]
  claim @last_row is none and @has_judged_finished_grains(0) and @dim_times.is_clear()
  claim every each in @verdicts() { each.outcome is :unjudged(_) }
  claim @tracker.picture() == (old self).tracker.picture().with_gap()
    and @has_added_verdicts(old self)

  // Each verdict is counted once, and nothing else is.
  claim @setup == old @setup and @tally().is_sum_of((old self).tally(), @verdicts())

  @tracker.cut_off()
  @dim_times.forget()
  @last_row = none
  proof ledger.settled_is_right(@tracker.ledger)
  @judge_finished_grains(0)  // Nothing that's cut off is fired at, so the time makes no difference.
}

// Changes the limits for the rice that comes into view from the next row on. What's already in view
// is still judged, all of it, by the limits that it came into view under.
//
// It fails just as `new` would with these limits, and then changes nothing.
export fn Sorter.set_limits(edit self, limits: Limits) fails BadSetup {
  claim never allocates
  claim terminates
  claim never panics

  spec wanted = Setup { ..old @setup, limits }
  claim succeeds == wanted.is_sound()
  claim if fails problem { wanted.has(problem) and wanted.problem() == problem }
  claim if succeeds { @setup == wanted }

  // A refused change leaves no trace, and nor does one to the limits that are already in force.
  claim if fails or limits == old @setup.limits { identical(self, old self) }

  // The ledger has all that was seen, with its watched time and the limits that it came under.
  claim @tracker.ledger == (old self).tracker.ledger and @last_row == old @last_row
  claim @verdicts() == (old self).verdicts() and @tally() == (old self).tally()
  claim identical(@dim_times, old @dim_times)

  setup = Setup { ..@setup, limits }
  if setup.problem() is some(problem) { fail problem }

  @tracker.set_limits(limits)
  @setup = setup
}

// The verdicts of the latest `push_row` or `stop`, which last until the next.
export fn Sorter.verdicts(self) -> [Verdict] {
  claim never panics

  @buffer[..@verdict_count]
}

// The counts of all the verdicts since the sorter was made.
export fn Sorter.tally(self) -> Tally { @counts }

// Returns the thing in view that has been watched for longest, if that's longer than both the
// waiting time and the travel time. It's dirt on the glass or a stuck grain. The rice that touches
// it goes unsorted, so tell the operator. Lost rows neither add to its time nor clear it, but the
// result describes only the piece that was seen since the latest gap.
export fn Sorter.obstruction(self) -> Grain? {
  claim never allocates
  claim never panics
  spec book = @tracker.ledger
  claim (result is not none) == any name in 0..book.groups.names.size {
    book.is_in_view(name) and @setup.is_past_the_wait(book.watched_time(name))
  }

  claim if result is some(dirt) {
    any name in 0..book.groups.names.size {
      book.is_longest_watched(name)
        and book.groups.adds_up_to(name, dirt)
        and book.groups.has_own_discoloration(name, dirt)
    }
  }

  (thing, watched_time) = try @tracker.longest_watched()
  if watched_time > @setup.wait() { thing } else { none }
}

// Returns the columns that have been dim for longer than both the waiting time and the travel time.
// A pixel is dim if its blue level is under nine tenths of the backdrop's, whether or not it's
// rice. The lamp is failing or the glass is smeared, and good rice there may be thrown out, so tell
// the operator. Lost rows neither add to a column's dim time nor end it, and a `stop` forgets it.
export fn Sorter.dim_columns(self) -> DimColumns? {
  claim never allocates
  claim never panics

  claim (result is none) == every x in 0..@setup.camera.width { not @is_dim_past_the_wait(x) }
  claim if result is some(report) {
    @is_dim_past_the_wait(report.first_column)
      and @is_dim_past_the_wait(report.last_column)
      and report.count == range_list(0, @setup.camera.width).count(x => @is_dim_past_the_wait(x))
      and every x in 0..@setup.camera.width {
        if @is_dim_past_the_wait(x) { report.first_column <= x <= report.last_column }
      }
  }

  @dim_times.longer_than(@setup.wait())
}

// ---- Behind the calls ----

// Returns the time from the last row to this one, or none if the row just before it wasn't seen.
fn Sorter.step_to(self, row: Stamp) -> Micros? fails BadRow {
  last = try @last_row
  if row.number <= last.number or row.seen_at <= last.seen_at { fail :out_of_order }
  if row.number - last.number == 1 { row.seen_at - last.seen_at } else { none }
}

fn Sorter.judge_finished_grains(edit self, now: Micros) {
  claim @has_judged_finished_grains(now) and identical(@tracker, old @tracker)
  claim identical(@dim_times, old @dim_times)
  claim @setup == old @setup and @counts.is_sum_of(old @counts, @verdicts())

  finished = @tracker.just_finished()
  for at, each in finished {
    @buffer[at] = verdict.decide(each.grain, Setup { ..@setup, limits: each.limits }, now)
  }

  @verdict_count = finished.size
  @counts.add_all(@buffer[..@verdict_count])
}

// ---- What the claims mean ----

spec fn Sorter.accepts(self, number: u64, width: Int, seen_at: Int, now: Int) -> Bool {
  width == @setup.camera.width and 0 <= seen_at <= now <= 1 << 62 and @is_in_order(number, seen_at)
}

spec fn Sorter.is_in_order(self, number: u64, seen_at: Int) -> Bool {
  if @last_row is some(last) { number > last.number and seen_at > last.seen_at } else { true }
}

// A row with this number is the very next one, with no lost row or stop before it.
spec fn Sorter.is_next_row(self, number: u64) -> Bool {
  @last_row is some(last) and number == last.number + 1
}

// What a row adds to a watched time or a dim time. Only the very next row adds anything.
spec fn Sorter.time_added_by(self, number: u64, seen_at: Int) -> Int {
  if @is_next_row(number) { seen_at - (@last_row?.seen_at else 0) } else { 0 }
}

// The tracker has the camera's width and the operator's limits, and its latest row is `last_row`.
spec fn Sorter.is_tracking_as_set_up(self) -> Bool {
  (camera, levels, shown) = (@setup.camera, @tracker.levels, @tracker.picture())
  shown.width == camera.width
    and levels.half_backdrop_blueness == (camera.backdrop.blue - camera.backdrop.red) / 2
    and @tracker.limits == @setup.limits
    and levels.min_whiteness == @setup.limits.min_whiteness
    and shown.is_gap(shown.latest_line()) == (@last_row is none)
    and if @last_row is some(last) {
      (last.number, last.seen_at) == (shown.number, shown.seen_at)
    } else {
      true
    }
}

// The picture has gained the rice in these pixels, under the limits in force, after a gap unless
// this is the very next row. Across a gap, each run has taken over the watched time of what it
// would have touched.
spec fn Sorter.has_added_row(
  self,
  before: Sorter,
  number: u64,
  pixels: [Pixel],
  seen_at: Int,
) -> Bool {
  (runs, earlier, book) = (@tracker.latest_runs(), before.tracker.picture(), before.tracker.ledger)
  is_next = before.is_next_row(number)
  scan.are_runs_of(runs, pixels, @tracker.levels)
    and Micros.of(seen_at) is some(time)
    and @tracker.picture()
      == (if is_next { earlier } else { earlier.with_gap() }).with_row(runs, picture.Row {
        number,
        seen_at: time,
        pixels,
        limits: before.setup.limits,
      })
    and @tracker.ledger.carried == book.carried + book.carried_to_row(runs, not is_next)
}

// The dim times follow from these pixels.
spec fn Sorter.has_added_dim_time(
  self,
  before: Sorter,
  number: u64,
  pixels: [Pixel],
  seen_at: Int,
) -> Bool {
  step = before.time_added_by(number, seen_at)
  @dim_times.follows(before.dim_times, pixels, before.setup.camera.backdrop, step)
}

spec fn Sorter.is_dim_past_the_wait(self, column: Int) -> Bool {
  @dim_times.time(column) is some(time) and @setup.is_past_the_wait(time)
}

spec fn Sorter.has_added_verdicts(self, before: Sorter) -> Bool {
  @tracker.ledger.grains() == before.tracker.ledger.grains() + @verdicts().map(each => each.grain)
}

// There's exactly one verdict for each grain that the tracker has just finished, and it's the right
// one by the limits that the grain came into view under.
spec fn Sorter.has_judged_finished_grains(self, now: Int) -> Bool {
  (grains, given) = (@tracker.finished_grains(), @verdicts())
  reports = @tracker.ledger.reports
  given.size == grains.size <= reports.size and every at in 0..grains.size {
    setup = Setup { ..@setup, limits: reports[reports.size - grains.size + at].limits }
    given[at].grain == grains[at] and verdict.is_right(given[at], setup, now)
  }
}
