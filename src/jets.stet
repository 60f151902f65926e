// Works out which jets a reject will pass and when, and whether there's still time to fire.

must not panic

import ./grain { Extent, Grain, Micros }
import ./judge { Reason }

// The row of air jets, which are spread evenly across the camera's view, with jet 0 under column 0.
// Times are in microseconds.
pub data Jets {
  count: u16,
  // How long rice takes to fall from the camera's line to the jets.
  travel_time: u32,
  // The air starts this long before a grain is due and ends this long after, since speeds vary.
  margin: u32,
  // The least notice that the firmware needs, from the `now` that it gives with a row until air
  // blows. It has to cover that call, and the time that a valve takes to open.
  lead_time: u32,
  // How far past a clump's stains the air goes, since a fleck is smaller than its grain: in
  // micrometers on each side, and in microseconds at each end. It never goes past the clump.
  side_reach: u32 = 0,
  time_reach: u32 = 0,
}

// Air has to blow from the jets `first_jet` to `last_jet`, including both, from `start` until `end`
// on the caller's clock.
pub data Puff { first_jet: u16, last_jet: u16, start: Int, end: Int, reason: Reason }

// A reject that was judged too late to fire at, by this many microseconds.
pub data Miss { late_by: Int, reason: Reason }

pub type Shot = puff(Puff) | miss(Miss)

// Jet j covers the part of the view from j / count to (j + 1) / count.
pub spec fn passes_over(target: Extent, jet: Int, jets: Jets, width: u16) -> Bool {
  target.first_column * jets.count < (jet + 1) * width
    and jet * width < (target.last_column + 1) * jets.count
}

// It fires the jets that the target passes and no others, for as long as the target is in front of
// them.
pub spec fn is_aimed_at(puff: Puff, target: Extent, jets: Jets, width: u16) -> Bool {
  puff.start + jets.margin == target.first_seen + jets.travel_time
    and puff.end - jets.margin == target.last_seen + jets.travel_time
    and puff.last_jet < jets.count
    and every jet in 0..jets.count {
      (puff.first_jet <= jet <= puff.last_jet) == passes_over(target, jet, jets, width)
    }
}

// Each jet that this pixel passes is blowing when it's due, and for the margin before and after.
pub spec fn covers(puff: Puff, column: u16, seen_at: Micros, jets: Jets, width: u16) -> Bool {
  pixel = Extent {
    first_column: column,
    last_column: column,
    first_seen: seen_at,
    last_seen: seen_at,
  }

  puff.start + jets.margin <= seen_at + jets.travel_time <= puff.end - jets.margin
    and every jet in 0..jets.count {
      if passes_over(pixel, jet, jets, width) { puff.first_jet <= jet <= puff.last_jet }
    }
}

pub spec fn is_too_late(target: Extent, jets: Jets, now: Int) -> Bool {
  now + jets.lead_time > target.first_seen + jets.travel_time - jets.margin
}

// The clump's stains, widened by the reaches, and cut back to the clump.
pub spec fn reach_of_stains(clump: Grain, jets: Jets, pixel_width: u16) -> Extent {
  columns = if pixel_width == 0 { 0 } else { jets.side_reach / pixel_width }
  Extent {
    first_column: u16(max(clump.stains.first_column - columns, clump.first_column)),
    last_column: u16(min(clump.stains.last_column + columns, clump.last_column)),
    first_seen: max(clump.stains.first_seen - jets.time_reach, clump.first_seen),
    last_seen: min(clump.stains.last_seen + jets.time_reach, clump.last_seen),
  }
}

// The part of a stained clump to fire at. Blowing away all of it would cost far more good rice.
pub fn Jets.target_in(self, clump: Grain, pixel_width: u16) -> Extent {
  proved require pixel_width > 0, clump.stains.is_part_of(clump.extent())
  claim result == reach_of_stains(clump, self, pixel_width)
  claim clump.stains.is_part_of(result) and result.is_part_of(clump.extent())

  stains = clump.stains
  columns = Int(@side_reach) / pixel_width
  Extent {
    first_column: u16(max(Int(stains.first_column) - columns, Int(clump.first_column))),
    last_column: u16(min(Int(stains.last_column) + columns, Int(clump.last_column))),
    first_seen: max(stains.first_seen - @time_reach, clump.first_seen),
    last_seen: min(stains.last_seen + @time_reach, clump.last_seen),
  }
}

// A puff that can't start on time isn't fired at all. It would only catch the grain's tail, and
// spin it into the good rice.
pub fn Jets.aim(self, target: Extent, reason: Reason, width: u16, now: Micros) -> Shot {
  require @count > 0, target.first_column <= target.last_column < width
  claim (result is :miss(_)) == is_too_late(target, self, now)
  claim if result is :miss(miss) { miss.reason == reason and miss.late_by > 0 }
  claim if result is :miss(miss) {
    now + @lead_time == target.first_seen + @travel_time - @margin + miss.late_by
  }

  claim if result is :puff(puff) {
    puff.reason == reason and is_aimed_at(puff, target, self, width)
  }

  // The firmware is never asked for a puff that it has no time for, or that has no jets.
  claim if result is :puff(puff) {
    puff.start >= now + @lead_time and puff.first_jet <= puff.last_jet
  }

  start = target.first_seen + @travel_time - @margin
  earliest = now + @lead_time
  if start < earliest { return :miss(Miss { late_by: earliest - start, reason }) }

  :puff(Puff {
    first_jet: u16(Int(target.first_column) * @count / width),
    last_jet: u16(((Int(target.last_column) + 1) * @count - 1) / width),
    start,
    end: target.last_seen + @travel_time + @margin,
    reason,
  })
}
