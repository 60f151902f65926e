// How links and groups change as pieces are added and merged.

part of picture

// ---- Links ----

pub proof fn links_itself(pieces: [Piece], at: Int) {
  require 0 <= at < pieces.size
  claim are_linked(pieces, at, at)

  prove Path { steps: [at] }.leads(at, at, pieces)
}

pub proof fn touching_links(pieces: [Piece], a: Int, b: Int) {
  require 0 <= a < pieces.size, 0 <= b < pieces.size, touch(pieces[a], pieces[b])
  claim are_linked(pieces, a, b)

  prove Path { steps: [a, b] }.leads(a, b, pieces)
}

pub proof fn links_back(pieces: [Piece], a: Int, b: Int) {
  require are_linked(pieces, a, b)
  claim are_linked(pieces, b, a)

  prove every path: Path {
    if path.leads(a, b, pieces) { are_linked(pieces, b, a) }
  } by {
    prove Path { steps: path.steps.reversed() }.leads(b, a, pieces)
  }
}

pub proof fn links_on(pieces: [Piece], a: Int, b: Int, c: Int) {
  require are_linked(pieces, a, b), are_linked(pieces, b, c)
  claim are_linked(pieces, a, c)

  prove every first: Path {
    if first.leads(a, b, pieces) { are_linked(pieces, a, c) }
  } by {
    prove every second: Path {
      if second.leads(b, c, pieces) { are_linked(pieces, a, c) }
    } by {
      prove Path { steps: first.steps + second.steps[1..] }.leads(a, c, pieces)
    }
  }
}

// No two of the first `end` pieces touch and yet have different names.
pub spec fn Groups.are_joined_to(self, end: Int) -> Bool {
  end <= @names.size and end <= @picture.pieces.size and every j in 0..end {
    every i in 0..j {
      if touch(@picture.pieces[i], @picture.pieces[j]) { @names[i] == @names[j] }
    }
  }
}

// Each group is named for the position of its first piece, and all of it is linked to that.
pub spec fn Groups.are_connected(self) -> Bool {
  @names.size == @picture.pieces.size and every at in 0..@names.size {
    0 <= @names[at] <= at
      and @names[@names[at]] == @names[at]
      and are_linked(@picture.pieces, @names[at], at)
  }
}

pub proof fn groups_are_grains(groups: Groups) {
  require groups.are_connected(), groups.are_joined_to(groups.names.size)
  claim groups.are_whole_grains()

  spec (pieces, names) = (groups.picture.pieces, groups.names)
  prove every i in 0..names.size {
    every j in 0..names.size {
      if names[i] == names[j] { are_linked(pieces, i, j) }
    }
  } by {
    links_back(pieces, names[i], i)
    links_on(pieces, i, names[i], j)
  }

  prove every i in 0..names.size {
    every j in 0..names.size {
      if are_linked(pieces, i, j) { names[i] == names[j] }
    }
  } by {
    prove every path: Path {
      if path.leads(i, j, pieces) { names[i] == names[j] }
    } by {
      prove every k in 0..path.steps.size { names[path.steps[k]] == names[i] }
    }
  }
}

// ---- Merging two groups ----

pub spec fn Groups.merged(self, kept: Int, gone: Int) -> Groups {
  Groups { ..self, names: @names.map(name => if name == gone { kept } else { name }) }
}

// All but its lengths and widths are those of the two together.
pub spec fn is_union(both: Grain, a: Grain, b: Grain) -> Bool {
  both.first_row == min(a.first_row, b.first_row)
    and both.last_row == max(a.last_row, b.last_row)
    and both.first_column == min(a.first_column, b.first_column)
    and both.last_column == max(a.last_column, b.last_column)
    and both.first_seen == min(a.first_seen, b.first_seen)
    and both.last_seen == max(a.last_seen, b.last_seen)
    and both.pixels == a.pixels + b.pixels
    and both.discolored_pixels == a.discolored_pixels + b.discolored_pixels
    and both.is_cut_off == (a.is_cut_off or b.is_cut_off)
    and both.stains == a.stains.union(b.stains)
}

pub proof fn merge_adds(groups: Groups, kept: Int, gone: Int, a: Grain, b: Grain, both: Grain) {
  require kept != gone, groups.adds_up_to(kept, a), groups.adds_up_to(gone, b), is_union(both, a, b)
  claim groups.merged(kept, gone).adds_up_to(kept, both)
  claim groups.merged(kept, gone).is_cut_off(kept)
    == (groups.is_cut_off(kept) or groups.is_cut_off(gone))
}

pub proof fn merge_discoloration(
  groups: Groups,
  kept: Int,
  gone: Int,
  whiteness: u8,
  a: Discoloration,
  b: Discoloration,
  both: Discoloration,
) {
  require groups.has_discoloration(kept, whiteness, a), groups.has_discoloration(gone, whiteness, b)
  require kept != gone, both.is_sum_of(a, b)
  claim groups.merged(kept, gone).has_discoloration(kept, whiteness, both)
}

pub proof fn merge_spans(groups: Groups, kept: Int, gone: Int, d: Int, a: Reach, b: Reach) {
  require groups.spans(kept, d, a.low, a.high), groups.spans(gone, d, b.low, b.high)
  claim groups.merged(kept, gone).spans(kept, d, min(a.low, b.low), max(a.high, b.high))
}

// The group has the same pieces in both.
pub spec fn Groups.agrees(self, later: Groups, name: Int) -> Bool {
  @picture.calipers == later.picture.calipers
    and @names.size <= later.names.size
    and every at in 0..later.names.size {
      later.has(name, at) == @has(name, at)
        and (not @has(name, at) or @picture.pieces[at] == later.picture.pieces[at])
    }
}

proof fn same_total(groups: Groups, later: Groups, name: Int, of: fn(Piece) -> Int) {
  require groups.agrees(later, name)
  claim later.total(name, of) == groups.total(name, of)

  prove every n in 0..=later.names.size {
    range_list(0, n).sum(at => if later.has(name, at) { of(later.picture.pieces[at]) } else { 0 })
      == range_list(0, min(n, groups.names.size))
        .sum(at => if groups.has(name, at) { of(groups.picture.pieces[at]) } else { 0 })
  }
}

pub proof fn stays_described(
  groups: Groups,
  later: Groups,
  name: Int,
  grain: Grain,
  outline: Outline,
) {
  require groups.is_described(name, grain, outline), groups.agrees(later, name)
  claim later.is_described(name, Grain { ..grain, is_cut_off: later.is_cut_off(name) }, outline)

  same_total(groups, later, name, piece => piece.run.end - piece.run.start)
  prove every d in 0..directions { later.spans(name, d, outline.low[d], outline.high[d]) } by {
    prove groups.spans(name, d, outline.low[d], outline.high[d])
  }
}

proof fn same_discoloration(
  groups: Groups,
  later: Groups,
  name: Int,
  whiteness: u8,
  discoloration: Discoloration,
) {
  require groups.agrees(later, name), groups.has_discoloration(name, whiteness, discoloration)
  claim later.has_discoloration(name, whiteness, discoloration)

  same_total(groups, later, name, piece => piece.discoloration(whiteness).pixels)
}

pub proof fn keeps_discoloration(groups: Groups, later: Groups, name: Int) {
  require groups.agrees(later, name)
  claim every whiteness: u8 {
    every discoloration: Discoloration {
      if groups.has_discoloration(name, whiteness, discoloration) {
        later.has_discoloration(name, whiteness, discoloration)
      }
    }
  } by {
    same_discoloration(groups, later, name, whiteness, discoloration)
  }
}

// ---- A piece by itself ----

pub spec fn Groups.is_alone(self, at: Int) -> Bool {
  @has(at, at) and every i in 0..@names.size { i == at or @names[i] != at }
}

// Apart from its discoloration, the grain is just this piece.
pub spec fn Picture.is_piece(self, grain: Grain, piece: Piece) -> Bool {
  grain.first_row == piece.number
    and grain.last_row == piece.number
    and grain.first_column == piece.run.start
    and grain.last_column == piece.run.end - 1
    and grain.first_seen == piece.seen_at
    and grain.last_seen == piece.seen_at
    and grain.pixels == piece.run.end - piece.run.start
    and grain.is_cut_off == @is_at_edge(piece)
}

pub proof fn lone_piece(groups: Groups, at: Int, grain: Grain) {
  require groups.is_alone(at), groups.picture.is_piece(grain, groups.picture.pieces[at])
  claim groups.adds_up_to(at, grain) and grain.is_cut_off == groups.is_cut_off(at)
  claim every d in 0..directions {
    reach = groups.picture.pieces[at].reach(groups.picture.calipers, d)
    groups.spans(at, d, reach.low, reach.high)
  }
}

pub proof fn lone_discoloration(groups: Groups, at: Int, whiteness: u8) {
  require groups.is_alone(at)
  claim groups.has_discoloration(at, whiteness, groups.picture.pieces[at].discoloration(whiteness))
}

pub proof fn piece_holds_discoloration(shown: Picture, grain: Grain, piece: Piece) {
  require shown.is_piece(grain, piece)
  claim every whiteness: u8 { grain.holds(piece.discoloration(whiteness)) }
}
