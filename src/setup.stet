// What the firmware supplies before the first row, and the check that it makes sense.

import ./jets { Jets }
import ./judge { Limits }
import ./scan { Pixel }

pub data Camera {
  // The number of pixels in a row.
  width: u16,
  // In micrometers: how much of the chute a pixel spans, and how far rice falls from one row to the
  // next.
  pixel_width: u16,
  row_height: u16,
  // What the camera sees where there's no rice. It has to be bright blue.
  backdrop: Pixel,
}

pub data Setup {
  camera: Camera,
  limits: Limits,
  jets: Jets,
  // In microseconds, how long something may stay in view before it's an obstruction, and how long a
  // column may stay dim before it's reported. Both reports wait for the longer of this and the
  // travel time. Crowded rice can stay in view for longer than the travel time, so start from
  // 100,000.
  waiting_time: u32 = 0,
}

pub type BadSetup =
  | camera_size_is_zero
  // The backdrop's blue level has to be at least 64 above its red, or rice wouldn't stand out.
  | backdrop_not_blue
  // The backdrop's blue level is below min_whiteness, so the edge of every grain would look
  // stained.
  | backdrop_too_dark
  | min_length_over_max
  | per_mille_over_1000
  | no_jets
  // The puff for a grain that's one row tall would last no time.
  | margin_is_zero

// What each refusal means. It has its own numbers, so that a slip in the check can't change both.
pub spec fn Setup.has(self, problem: BadSetup) -> Bool {
  match problem {
    :camera_size_is_zero => min(@camera.width, min(@camera.pixel_width, @camera.row_height)) == 0
    :backdrop_not_blue => @camera.backdrop.blue < @camera.backdrop.red + 64
    :backdrop_too_dark => @camera.backdrop.blue < @limits.min_whiteness
    :min_length_over_max => @limits.min_length > @limits.max_length
    :per_mille_over_1000 => @limits.max_discolored_per_mille > 1000
    :no_jets => @jets.count == 0
    :margin_is_zero => @jets.margin == 0
  }
}

pub spec fn Setup.is_sound(self) -> Bool {
  every problem in BadSetup.all { not @has(problem) }
}

// What has stayed in view, or dim, for this long has to be reported, and nothing else may be.
pub spec fn Setup.is_past_the_wait(self, time: Int) -> Bool {
  time > @waiting_time and time > @jets.travel_time
}

pub fn Setup.wait(self) -> u32 { max(@waiting_time, @jets.travel_time) }

const min_backdrop_blueness = 64

pub fn Setup.problem(self) -> BadSetup? {
  claim (result is none) == @is_sound()
  claim if result is some(problem) { @has(problem) }

  if @camera.width == 0 or @camera.pixel_width == 0 or @camera.row_height == 0 {
    return :camera_size_is_zero
  }

  if @camera.backdrop.blueness() < min_backdrop_blueness { return :backdrop_not_blue }
  if @camera.backdrop.blue < @limits.min_whiteness { return :backdrop_too_dark }
  if @limits.min_length > @limits.max_length { return :min_length_over_max }
  if @limits.max_discolored_per_mille > 1000 { return :per_mille_over_1000 }
  if @jets.count == 0 { return :no_jets }
  if @jets.margin == 0 { return :margin_is_zero }
  none
}
