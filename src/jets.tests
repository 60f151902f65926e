const row_of_jets = Jets { count: 8, travel_time: 10_000, margin: 100, lead_time: 900 }

const reject = Extent { first_column: 40, last_column: 70, first_seen: 1000, last_seen: 3000 }

test "a puff covers the grain from its first row to its last" {
  expect row_of_jets.aim(reject, :broken, 256, 3050)
    == :puff(Puff { first_jet: 1, last_jet: 2, start: 10_900, end: 13_100, reason: :broken })
}

test "a puff can be asked for at the last moment, and after that it's a miss" {
  expect row_of_jets.aim(reject, :discolored, 256, 10_000) is :puff(_)
  expect row_of_jets.aim(reject, :discolored, 256, 10_001)
    == :miss(Miss { late_by: 1, reason: :discolored })
}

fn jets_for(first_column: u16, last_column: u16, width: u16) -> (u16, u16)? {
  target = Extent { ..reject, first_column, last_column }
  :puff(puff) = row_of_jets.aim(target, :broken, width, 3050) else return none
  (puff.first_jet, puff.last_jet)
}

test jets_for {
  32, 63, 256       => some((1, 1))
  31, 64, 256       => some((0, 2))
  0, 65_534, 65_535 => some((0, 7))
  12, 12, 100       => some((0, 1))  // The line between two jets crosses this column.
  1, 1, 4           => some((2, 3))
}
