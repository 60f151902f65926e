// Why a grain's discoloration is that of all of it, by the whiteness that it came into view under.

part of tracker

// The parts of a tracker that its counts of discolored pixels depend on.
spec data DiscoloredCounts { groups: Groups, blobs: List<Blob>, recounts: Recounts, limits: Limits }

spec fn Tracker.discolored_counts(self) -> DiscoloredCounts {
  DiscoloredCounts { groups: @ledger.groups, blobs: @blobs, recounts: @recounts, limits: @limits }
}

spec fn Tracker.is_counted(self) -> Bool { @discolored_counts().are_true(@blob_count) }

spec fn DiscoloredCounts.is_root(self, at: Int) -> Bool {
  0 <= at < @blobs.size and @groups.has(@blobs[at].origin.at, @blobs[at].origin.at)
}

// The root has the limits of its first piece. Even a recount that it won't need lies within it, so
// that no sum overflows.
spec fn DiscoloredCounts.has_own_limits(self, at: Int) -> Bool {
  0 <= at < @blobs.size
    and @groups.picture.came_under(@blobs[at].origin.at, @blobs[at].earlier_limits else @limits)
    and every whiteness: u8 {
      if @recounts.is_kept(whiteness) {
        @blobs[at].grain.holds(@recounts.discoloration(whiteness, at))
      }
    }
}

spec fn DiscoloredCounts.whiteness_of(self, at: Int) -> u8 {
  require 0 <= at < @blobs.size

  (@blobs[at].earlier_limits else @limits).min_whiteness
}

// The discoloration that the blob `at` would add to an older one.
spec fn DiscoloredCounts.discoloration_for(self, older: Int, at: Int) -> Discoloration {
  require 0 <= older <= at < @blobs.size

  limits = @blobs[older].earlier_limits else return @blobs[at].grain.discoloration()
  @recounts.discoloration(limits.min_whiteness, at)
}

// The root `at` has its true discoloration by the older blob's whiteness, in case they join.
spec fn DiscoloredCounts.can_join(self, older: Int, at: Int) -> Bool {
  0 <= older <= at < @blobs.size
    and @groups.has_discoloration(
      @blobs[at].origin.at,
      @whiteness_of(older),
      @discoloration_for(older, at),
    )
    and (@blobs[older].earlier_limits is not none or @blobs[at].earlier_limits is none)
}

spec fn Blob.needs(self, whiteness: Int) -> Bool {
  @earlier_limits is some(limits) and limits.min_whiteness == whiteness
}

spec fn DiscoloredCounts.is_recounted(self, at: Int) -> Bool {
  0 <= at < @blobs.size
    and if @blobs[at].earlier_limits is some(limits) {
      @recounts.is_kept(limits.min_whiteness)
    } else {
      true
    }
}

// They're true of all of the first `count` blobs, since the range that's left out is empty.
spec fn DiscoloredCounts.are_true(self, count: Int) -> Bool {
  @are_true_except(count, from: 0, to: 0)
}

// This is about the first `count` blobs, apart from the places `from..to`, which packing has left.
spec fn DiscoloredCounts.are_true_except(self, count: Int, from: Int, to: Int) -> Bool {
  opaque

  (every at in 0..count { from <= at < to or @is_recounted(at) })
    and (every at in 0..count {
      if not (from <= at < to) and @is_root(at) { @has_own_limits(at) }
    })
    and every at in 0..count {
      every older in 0..=at {
        if not (from <= at < to) and not (from <= older < to) and @is_root(at) {
          @can_join(older, at)
        }
      }
    }
}

// Apart from the groups, only the blob at this place and its recounts are different.
spec fn DiscoloredCounts.differs_at(self, before: DiscoloredCounts, at: Int) -> Bool {
  @limits == before.limits
    and 0 <= at < @blobs.size == before.blobs.size
    and @recounts.differs_at(before.recounts, at)
    and every k in 0..@blobs.size { k == at or @blobs[k] == before.blobs[k] }
}

proof fn root_is_counted(counts: DiscoloredCounts, count: Int, at: Int) {
  require counts.are_true(count), 0 <= at < count, counts.is_root(at)
  claim counts.is_ready(at)
}

// The blob has all that its verdict needs.
spec fn DiscoloredCounts.is_ready(self, at: Int) -> Bool {
  @is_recounted(at) and @has_own_limits(at) and @can_join(at, at)
}

// A change to one blob leaves the other roots' counts true, if they have the same pieces.
proof fn others_stay_counted(
  before: DiscoloredCounts,
  after: DiscoloredCounts,
  count: Int,
  changed: Int,
) {
  require before.are_true(count), after.differs_at(before, changed), count <= before.blobs.size
  require every at in 0..count {
    if at != changed and after.is_root(at) {
      before.groups.agrees(after.groups, before.blobs[at].origin.at)
    }
  }

  require changed >= count
    or after.blobs[changed].earlier_limits == before.blobs[changed].earlier_limits

  claim every at in 0..count {
    if at != changed and after.is_root(at) {
      after.has_own_limits(at) and every older in 0..=at { after.can_join(older, at) }
    }
  } by {
    picture.keeps_discoloration(before.groups, after.groups, before.blobs[at].origin.at)
  }
}

proof fn row_keeps_counted(before: DiscoloredCounts, later: Groups, count: Int) {
  require before.are_true(count), count <= before.blobs.size
  require every at in 0..count { before.groups.agrees(later, before.blobs[at].origin.at) }

  spec after = DiscoloredCounts { ..before, groups: later }
  claim after.are_true(count)

  prove every at in 0..count {
    if after.is_root(at) {
      after.has_own_limits(at) and every older in 0..=at { after.can_join(older, at) }
    }
  } by {
    picture.keeps_discoloration(before.groups, later, before.blobs[at].origin.at)
  }
}

proof fn merge_keeps_counted(
  before: DiscoloredCounts,
  after: DiscoloredCounts,
  count: Int,
  older: Int,
  newer: Int,
) {
  require before.are_true(count), after.differs_at(before, older)
  require older < newer < count <= before.blobs.size, before.is_root(older), before.is_root(newer)
  require are_in_order(before.blobs[..count])

  spec (a, b, both) = (before.blobs[older], before.blobs[newer], after.blobs[older])

  require after.groups == before.groups.merged(a.origin.at, b.origin.at)
  require both.origin == a.origin, both.earlier_limits == a.earlier_limits
  require picture.is_union(both.grain, a.grain, b.grain)
  require after.recounts.has_merged(before.recounts, newer, older)

  claim after.are_true(count)

  others_stay_counted(before, after, count, older)
  prove after.has_own_limits(older)
  prove every k in 0..=older { after.can_join(k, older) } by {
    prove before.can_join(k, older) and before.can_join(k, newer)
    picture.merge_discoloration(
      before.groups,
      a.origin.at,
      b.origin.at,
      before.whiteness_of(k),
      before.discoloration_for(k, older),
      before.discoloration_for(k, newer),
      after.discoloration_for(k, older),
    )
  }
}

// The piece `next` joins the root `at`, or starts a blob there if that's `count`.
proof fn piece_keeps_counted(
  before: DiscoloredCounts,
  after: DiscoloredCounts,
  count: Int,
  at: Int,
  next: Int,
  grain: Grain,
) {
  require before.are_true(count), after.differs_at(before, at)
  require at <= count <= before.blobs.size, are_in_order(before.blobs[..count])
  require before.groups.is_alone(next), every k in 0..count { before.blobs[k].origin.at < next }

  spec (piece, was, blob) = (before.groups.picture.pieces[next], before.blobs[at], after.blobs[at])

  require piece.limits == before.limits,
    every whiteness: u8 { grain.holds(piece.discoloration(whiteness)) }
  require grain.discoloration() == piece.discoloration(before.limits.min_whiteness)
  require if at == count {
    after.groups == before.groups
      and blob.origin.at == next
      and blob.earlier_limits is none
      and blob.grain == grain
  } else {
    before.is_root(at)
      and after.groups == before.groups.merged(was.origin.at, next)
      and blob.origin == was.origin
      and blob.earlier_limits == was.earlier_limits
      and picture.is_union(blob.grain, was.grain, grain)
  }

  require every whiteness: u8 {
    if before.recounts.is_kept(whiteness) {
      so_far = if at == count {
        no_discoloration
      } else {
        before.recounts.discoloration(whiteness, at)
      }

      after.recounts.discoloration(whiteness, at).is_sum_of(so_far, piece.discoloration(whiteness))
    }
  }

  claim after.are_true(max(count, at + 1))

  others_stay_counted(before, after, count, at)
  prove after.has_own_limits(at)
  prove every k in 0..=at { after.can_join(k, at) } by {
    spec whiteness = after.whiteness_of(k)
    picture.lone_discoloration(before.groups, next, whiteness)
    if at < count {
      prove before.can_join(k, at)
      picture.merge_discoloration(
        before.groups,
        was.origin.at,
        next,
        whiteness,
        before.discoloration_for(k, at),
        piece.discoloration(whiteness),
        after.discoloration_for(k, at),
      )
    }
  }
}

// Packing moves the blob `at` to the place `kept`.
proof fn move_keeps_counted(
  before: DiscoloredCounts,
  after: DiscoloredCounts,
  count: Int,
  kept: Int,
  at: Int,
) {
  require before.are_true_except(count, kept, at), after.differs_at(before, kept)
  require kept < at < count <= before.blobs.size, after.groups == before.groups
  require after.blobs[kept] == before.blobs[at], after.recounts.has_moved(before.recounts, at, kept)
  claim after.are_true_except(count, kept + 1, at + 1)
}

// ---- Changing the limits ----

// It keeps just the whitenesses that the first `count` blobs need, and has the same discoloration.
spec fn DiscoloredCounts.keeps_what_is_needed(self, before: Recounts, count: Int) -> Bool {
  @recounts.capacity == before.capacity and @keeps_only_needed(count) and every whiteness: u8 {
    every at: Int {
      @recounts.discoloration(whiteness, at) == before.discoloration(whiteness, at)
    }
  }
}

spec fn DiscoloredCounts.keeps_only_needed(self, count: Int) -> Bool {
  count <= @blobs.size and every whiteness: u8 {
    @recounts.is_kept(whiteness) == any at in 0..count { @blobs[at].needs(whiteness) }
  }
}

// The first `done` blobs have been made ready for a change of limits.
spec fn DiscoloredCounts.has_held(self, before: DiscoloredCounts, done: Int) -> Bool {
  (limits, was) = (before.limits, before.blobs)
  0 <= done <= @blobs.size == was.size
    and @recounts.capacity == before.recounts.capacity
    and (every at in 0..was.size {
      @blobs[at]
        == if at < done {
          Blob { ..was[at], earlier_limits: some(was[at].earlier_limits else limits) }
        } else {
          was[at]
        }
    })
    and every whiteness: u8 {
      every at in 0..was.size {
        is_set = at < done
          and whiteness == limits.min_whiteness
          and (was[at].earlier_limits is none or not before.recounts.is_kept(whiteness))
        @recounts.discoloration(whiteness, at)
          == if is_set {
            was[at].grain.discoloration()
          } else {
            before.recounts.discoloration(whiteness, at)
          }
      }
    }
}

proof fn change_keeps_counted(before: DiscoloredCounts, after: DiscoloredCounts, count: Int) {
  require before.are_true(count), after.groups == before.groups
  require after.has_held(before, count), after.keeps_only_needed(count)
  require every at in 0..count {
    before.blobs[at].grain.holds(before.blobs[at].grain.discoloration())
  }

  claim after.are_true(count)
}
