import ./grain { no_grain }

const limits = Limits {
  min_length: 5000,
  min_whiteness: 150,
  max_discolored_per_mille: 20,
  max_length: 8000,
  max_width: 3200,
  max_dust_pixels: 12,
}

const whole = Grain {
  ..no_grain,
  length: 7000,
  width: 2300,
  least_length: 6500,
  least_width: 1700,
  pixels: 1000,
}

fn judge_by(length: Int, discolored_pixels: Size) -> Judgment {
  judge(Grain { ..whole, length, least_length: length - 500, discolored_pixels }, limits)
}

test judge_by {
  5000, 20   => :good
  4999, 20   => :reject(:broken)
  5000, 21   => :reject(:discolored)
  4999, 21   => :reject(:broken_and_discolored)
  8500, 1000 => :reject(:discolored)
  8501, 1000 => :unjudged(:clump)
}

test "grains that lie side by side are a clump" {
  expect judge(Grain { ..whole, width: 3800, least_width: 3200 }, limits) == :good
  expect judge(Grain { ..whole, width: 3801, least_width: 3201 }, limits) == :unjudged(:clump)
}

test "a clump that's wide and short isn't called broken" {
  firing = Limits { ..limits, fire_at_clumps: true }
  clump = Grain { ..whole, length: 4500, least_length: 4000, width: 4000, least_width: 3500 }
  expect judge(Grain { ..clump, discolored_pixels: 20 }, firing) == :unjudged(:clump)
  expect judge(Grain { ..clump, discolored_pixels: 21 }, firing) == :reject(:stained_clump)
}

test "a dark hair that's within the dust limit isn't a stained clump, however long it is" {
  hair = Grain { ..no_grain, length: 9500, least_length: 9000, pixels: 12, discolored_pixels: 12 }
  expect judge(hair, Limits { ..limits, fire_at_clumps: true }) == :unjudged(:dust)
}

test "a grain that's cut off isn't called broken" {
  expect judge(Grain { ..whole, length: 2000, least_length: 1500, is_cut_off: true }, limits)
    == :unjudged(:cut_off)
}

test "a speck is dust, and anything larger is a chip" {
  speck = Grain { ..no_grain, length: 600, width: 500, pixels: 12 }
  expect judge(speck, limits) == :unjudged(:dust)
  expect judge(Grain { ..speck, pixels: 13 }, limits) == :reject(:broken)
}

test "limits can be set so that nothing is rejected" {
  lax = Limits { ..limits, min_length: 0, max_discolored_per_mille: 1000 }
  expect judge(Grain { ..whole, length: 600, least_length: 100, discolored_pixels: 1000 }, lax)
    == :good
}
