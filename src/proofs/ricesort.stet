// That each report lasts from one row to the next. This follows from the claims of the calls.

part of ricesort

// Dirt that stays in one column is reported after any row that takes it past the wait, and
// after each row from then on, however many are lost. `piece` is its run in the row before.
pub proof fn dirt_that_stays_is_reported(
  before: Sorter,
  after: Sorter,
  number: u64,
  pixels: [Pixel],
  seen_at: Int,
  piece: Int,
  column: Int,
) {
  spec (book, shown) = (before.tracker.ledger, before.tracker.picture())
  spec step = before.time_added_by(number, seen_at)

  require after.setup == before.setup, after.has_added_row(before, number, pixels, seen_at)
  require 0 <= piece < shown.pieces.size, shown.pieces[piece].line == shown.latest_line()
  require shown.pieces[piece].run.start <= column < shown.pieces[piece].run.end
  require scan.is_rice_at(pixels, after.tracker.levels, column)
  require book.groups.names.get(piece) is some(name)
    and before.setup.is_past_the_wait(book.watched_time(name) + step)

  claim after.obstruction() is not none

  // The dirt itself is still past the wait, so the same goes for the next row.
  spec later = after.tracker.ledger
  claim any at in 0..later.groups.names.size {
    later.groups.picture.pieces.get(at) is some(dirt)
      and dirt.line == later.groups.picture.latest_line()
      and dirt.run.start <= column < dirt.run.end
      and after.setup.is_past_the_wait(later.watched_time(later.groups.names[at]))
  }

  spec runs = after.tracker.latest_runs()
  if runs.find_where(run => run.start <= column < run.end) is some(k) {
    spec next = shown.pieces.size + k
    ledger.sound_is_in_order(later)
    if before.is_next_row(number) {
      tracker.piece_in_view_is_watched(before.tracker, piece)
      ledger.row_adds_time(book, later, piece, next)
    } else {
      ledger.carries_at_least(book, piece, runs[k])
      ledger.watched_at_least(later, later.groups.names[next], next)
    }
  }
}

// A column that's in the report stays in it while its pixels are dim, however many rows are lost.
pub proof fn dim_column_stays_reported(
  before: Sorter,
  after: Sorter,
  number: u64,
  pixels: [Pixel],
  seen_at: Int,
  column: Int,
) {
  require after.setup == before.setup, before.accepts(number, pixels.size, seen_at, seen_at)
  require after.has_added_dim_time(before, number, pixels, seen_at)
  require 0 <= column < pixels.size, before.is_dim_past_the_wait(column)
  require 10 * pixels[column].blue < 9 * before.setup.camera.backdrop.blue
  claim after.is_dim_past_the_wait(column)
  claim after.dim_columns() is some(report) and report.first_column <= column <= report.last_column
}
