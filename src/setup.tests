const usual = Setup {
  camera: Camera {
    width: 2048,
    pixel_width: 100,
    row_height: 125,
    backdrop: Pixel { red: 20, green: 60, blue: 220 },
  },
  limits: Limits {
    min_length: 5000,
    min_whiteness: 150,
    max_discolored_per_mille: 20,
    max_length: 8000,
    max_width: 3200,
    max_dust_pixels: 12,
  },
  jets: Jets { count: 64, travel_time: 8000, margin: 100, lead_time: 700 },
}

fn problem_with_sizes(width: u16, pixel_width: u16, row_height: u16) -> BadSetup? {
  Setup { ..usual, camera: Camera { ..usual.camera, width, pixel_width, row_height } }.problem()
}

test problem_with_sizes {
  1, 1, 1                => none
  65_535, 65_535, 65_535 => none
  0, 1, 1                => :camera_size_is_zero
  1, 0, 1                => :camera_size_is_zero
  1, 1, 0                => :camera_size_is_zero
}

fn problem_with_backdrop(red: u8, blue: u8) -> BadSetup? {
  backdrop = Pixel { red, green: 60, blue }
  Setup { ..usual, camera: Camera { ..usual.camera, backdrop } }.problem()
}

test problem_with_backdrop {
  156, 220 => none
  157, 220 => :backdrop_not_blue
  255, 150 => :backdrop_not_blue
  20, 150  => none
  20, 149  => :backdrop_too_dark
}

fn problem_with_limits(min_length: u32, max_discolored_per_mille: u16) -> BadSetup? {
  Setup {
    ..usual,
    limits: Limits { ..usual.limits, min_length, max_discolored_per_mille },
  }.problem()
}

test problem_with_limits {
  0, 0       => none
  8000, 1000 => none
  8001, 1000 => :min_length_over_max
  8000, 1001 => :per_mille_over_1000
}

fn problem_with_jets(count: u16, travel_time: u32, margin: u32) -> BadSetup? {
  Setup { ..usual, jets: Jets { ..usual.jets, count, travel_time, margin } }.problem()
}

test problem_with_jets {
  1, 8000, 1 => none
  1, 0, 1    => none  // Every reject will be a miss, which the operator sees.
  0, 8000, 1 => :no_jets
  1, 8000, 0 => :margin_is_zero
}
