// All the rice that the camera has shown, and what it means for some of it to be one grain. This is
// only for claims. None of it is stored or run, and it knows nothing of how the tracker works.

part proofs/picture

import ./calipers { Calipers, Outline, Reach, directions }
import ./grain { Grain, Micros, Discoloration }
import ./judge { Limits }
import ./scan { Pixel, Run }

// A row as the camera gave it, and the limits that were then in force.
pub spec data Row { number: u64, seen_at: Micros, pixels: List<Pixel>, limits: Limits }

// A run of rice, and its row. `line` is the row's place in the picture, and `y` counts from the
// last gap.
pub spec data Piece {
  run: Run,
  line: Int,
  y: Int,
  number: u64,
  seen_at: Micros,
  pixels: List<Pixel>,
  limits: Limits,
}

// Its discolored pixels. A clean piece's extent is empty, so it never widens a group's.
pub spec fn Piece.discoloration(self, whiteness: u8) -> Discoloration {
  scan.discoloration_by(whiteness, @run, @pixels, @seen_at)
}

// There's a line for each row that was seen, and one for each gap. Pieces are in reading order.
pub spec data Picture {
  width: Int,
  calipers: Calipers,
  was_seen: List<Bool>,
  pieces: List<Piece>,
  next_y: Int,
  // Those of the latest row.
  number: u64,
  seen_at: Micros,
}

// What fell before the first row wasn't seen.
pub spec fn empty_picture(width: Int, calipers: Calipers) -> Picture {
  Picture { width, calipers, was_seen: [false], pieces: [], next_y: 0, number: 0, seen_at: 0 }
}

pub spec fn Picture.with_row(self, runs: [Run], row: Row) -> Picture {
  Row { number, seen_at, pixels, limits } = row
  (line, y) = (@was_seen.size, @next_y)
  Picture {
    ..self,
    was_seen: @was_seen + [true],
    pieces: @pieces + runs.map(run => Piece { run, line, y, number, seen_at, pixels, limits }),
    next_y: y + 1,
    number,
    seen_at,
  }
}

pub spec fn Picture.with_gap(self) -> Picture {
  Picture { ..self, was_seen: @was_seen + [false], next_y: 0 }
}

pub spec fn Picture.latest_line(self) -> Int { @was_seen.size - 1 }

// A row with this number and time can follow the latest, with no gap.
pub spec fn Picture.goes_on_with(self, number: u64, seen_at: Micros) -> Bool {
  not @is_gap(@latest_line()) and number > @number and seen_at > @seen_at
}

pub spec fn Picture.is_gap(self, line: Int) -> Bool {
  0 <= line < @was_seen.size and not @was_seen[line]
}

// These limits were in force when the piece was seen.
pub spec fn Picture.came_under(self, at: Int, limits: Limits) -> Bool {
  0 <= at < @pieces.size and @pieces[at].limits == limits
}

// It's at a side of the view, or next to a row that wasn't seen.
pub spec fn Picture.is_at_edge(self, piece: Piece) -> Bool {
  piece.run.start == 0
    or piece.run.end == @width
    or @is_gap(piece.line - 1)
    or @is_gap(piece.line + 1)
}

// They're on neighboring lines, and meet at least at a corner. Runs on one line never do.
pub spec fn touch(a: Piece, b: Piece) -> Bool {
  (a.line + 1 == b.line or b.line + 1 == a.line)
    and a.run.start <= b.run.end
    and b.run.start <= a.run.end
}

// The piece is on the latest line, and this run would touch it from the next.
pub spec fn Picture.would_touch(self, at: Int, run: Run) -> Bool {
  @pieces.get(at) is some(piece)
    and piece.line == @latest_line()
    and piece.run.start <= run.end
    and run.start <= piece.run.end
}

// Positions in a list of pieces.
pub spec data Path { steps: List<Int> }

// The path goes from one piece to the other, and each piece on it touches the one before.
pub spec fn Path.leads(self, from: Int, to: Int, pieces: [Piece]) -> Bool {
  @steps.size > 0
    and @steps[0] == from
    and @steps[@steps.size - 1] == to
    and (every k in 0..@steps.size { 0 <= @steps[k] < pieces.size })
    and every k in 1..@steps.size { touch(pieces[@steps[k - 1]], pieces[@steps[k]]) }
}

pub spec fn are_linked(pieces: [Piece], from: Int, to: Int) -> Bool {
  opaque

  any path: Path { path.leads(from, to, pieces) }
}

// A name for each piece of a picture. The pieces with one name are a group.
pub spec data Groups { picture: Picture, names: List<Int> }

pub spec fn Groups.has(self, name: Int, at: Int) -> Bool {
  0 <= at < @names.size and at < @picture.pieces.size and @names[at] == name
}

// Some piece of the group is on this line or a later one.
pub spec fn Groups.reaches_line(self, name: Int, line: Int) -> Bool {
  any at in 0..@names.size { @has(name, at) and @picture.pieces[at].line >= line }
}

// Pieces have the same name exactly when a path of touching pieces links them.
pub spec fn Groups.are_whole_grains(self) -> Bool {
  @names.size == @picture.pieces.size and every i in 0..@names.size {
    every j in 0..@names.size {
      (@names[i] == @names[j]) == are_linked(@picture.pieces, i, j)
    }
  }
}

pub spec fn Groups.is_least(self, value: Int, name: Int, of: fn(Piece) -> Int) -> Bool {
  (every at in 0..@names.size {
    if @has(name, at) { value <= of(@picture.pieces[at]) }
  }) and any at in 0..@names.size { @has(name, at) and value == of(@picture.pieces[at]) }
}

pub spec fn Groups.is_greatest(self, value: Int, name: Int, of: fn(Piece) -> Int) -> Bool {
  (every at in 0..@names.size {
    if @has(name, at) { value >= of(@picture.pieces[at]) }
  }) and any at in 0..@names.size { @has(name, at) and value == of(@picture.pieces[at]) }
}

pub spec fn Groups.total(self, name: Int, of: fn(Piece) -> Int) -> Int {
  range_list(0, @names.size).sum(at => if @has(name, at) { of(@picture.pieces[at]) } else { 0 })
}

// It has the count and the smallest extent of all the group's discolored pixels, by this whiteness.
pub spec fn Groups.has_discoloration(
  self,
  name: Int,
  whiteness: u8,
  discoloration: Discoloration,
) -> Bool {
  opaque

  extent = discoloration.extent
  discoloration.pixels == @total(name, piece => piece.discoloration(whiteness).pixels)
    and @is_least(
      extent.first_column,
      name,
      piece => piece.discoloration(whiteness).extent.first_column,
    )
    and @is_greatest(
      extent.last_column,
      name,
      piece => piece.discoloration(whiteness).extent.last_column,
    )
    and @is_least(
      extent.first_seen,
      name,
      piece => piece.discoloration(whiteness).extent.first_seen,
    )
    and @is_greatest(
      extent.last_seen,
      name,
      piece => piece.discoloration(whiteness).extent.last_seen,
    )
}

// The grain has the discoloration of the whole group, by the whiteness that was in force for its
// first piece, which is the one that it's named for.
pub spec fn Groups.has_own_discoloration(self, name: Int, grain: Grain) -> Bool {
  0 <= name < @picture.pieces.size
    and @has_discoloration(name, @picture.pieces[name].limits.min_whiteness, grain.discoloration())
}

// The grain has the rows, columns, times and pixels of the whole group.
pub spec fn Groups.adds_up_to(self, name: Int, grain: Grain) -> Bool {
  opaque

  @is_least(grain.first_row, name, piece => piece.number)
    and @is_greatest(grain.last_row, name, piece => piece.number)
    and @is_least(grain.first_column, name, piece => piece.run.start)
    and @is_greatest(grain.last_column, name, piece => piece.run.end - 1)
    and @is_least(grain.first_seen, name, piece => piece.seen_at)
    and @is_greatest(grain.last_seen, name, piece => piece.seen_at)
    and grain.pixels == @total(name, piece => piece.run.end - piece.run.start)
}

pub spec fn Groups.is_cut_off(self, name: Int) -> Bool {
  opaque

  any at in 0..@names.size { @has(name, at) and @picture.is_at_edge(@picture.pieces[at]) }
}

pub spec fn Piece.reach(self, calipers: Calipers, d: Int) -> Reach {
  calipers.reach(d, @run.start, @run.end - 1, @y)
}

// The whole group reaches just this far along one direction.
pub spec fn Groups.spans(self, name: Int, d: Int, low: Int, high: Int) -> Bool {
  opaque

  calipers = @picture.calipers
  @is_least(low, name, piece => piece.reach(calipers, d).low)
    and @is_greatest(high, name, piece => piece.reach(calipers, d).high)
}

// The grain and the outline are those of the whole group, and of nothing else.
pub spec fn Groups.is_described(self, name: Int, grain: Grain, outline: Outline) -> Bool {
  opaque

  @adds_up_to(name, grain)
    and grain.is_cut_off == @is_cut_off(name)
    and every d in 0..directions { @spans(name, d, outline.low[d], outline.high[d]) }
}
