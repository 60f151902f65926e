// Holds a finished grain against the operator's limits.

must not panic

import ./grain { Grain }

// The operator's limits. Lengths are in micrometers, and a grain that's right at a limit is within
// it.
pub data Limits {
  // A grain that's shorter than this is broken.
  min_length: u32,
  // A pixel is discolored if its blue level is below this.
  min_whiteness: u8,
  // A grain is discolored if more than this many of each 1,000 pixels are.
  max_discolored_per_mille: u16,
  // The true size of the largest grain, with nothing added for the camera. Anything that's surely
  // longer or wider is a clump of touching grains.
  max_length: u32,
  max_width: u32,
  // A speck of this many pixels or fewer is dust, and isn't worth any air.
  max_dust_pixels: u32,
  // Rejects a clump whose share of discolored pixels, over all of it, is more than a grain may
  // have. If this is off, every clump is let through.
  fire_at_clumps: Bool = false,
}

// Why a grain or a clump is rejected.
pub type Reason =
  | broken
  | discolored
  | broken_and_discolored
  // This marks the clump, and not the good grains in it.
  | stained_clump

// Why something can't be judged as a grain, and is let through.
pub type Exemption = dust | cut_off | clump

pub type Judgment = good | unjudged(Exemption) | reject(Reason)

pub spec fn is_long_enough(grain: Grain, limits: Limits) -> Bool {
  grain.length >= limits.min_length
}

pub spec fn is_clean_enough(grain: Grain, limits: Limits) -> Bool {
  1000 * grain.discolored_pixels <= limits.max_discolored_per_mille * grain.pixels
}

pub spec fn is_within(grain: Grain, limits: Limits) -> Bool {
  is_long_enough(grain, limits) and is_clean_enough(grain, limits)
}

// It's the size of one grain, and the camera saw all of it.
pub spec fn is_lone_and_whole(grain: Grain, limits: Limits) -> Bool {
  grain.pixels > limits.max_dust_pixels
    and not grain.is_cut_off
    and grain.least_length <= limits.max_length
    and grain.least_width <= limits.max_width
}

// It's larger than one grain, and the camera saw all of it.
pub spec fn is_whole_clump(grain: Grain, limits: Limits) -> Bool {
  grain.pixels > limits.max_dust_pixels
    and not grain.is_cut_off
    and (grain.least_length > limits.max_length or grain.least_width > limits.max_width)
}

pub spec fn is_stained_clump(grain: Grain, limits: Limits) -> Bool {
  limits.fire_at_clumps and is_whole_clump(grain, limits) and not is_clean_enough(grain, limits)
}

pub spec fn is_reject(grain: Grain, limits: Limits) -> Bool {
  (is_lone_and_whole(grain, limits) and not is_within(grain, limits))
    or is_stained_clump(grain, limits)
}

// A clump has a reason of its own. A grain's names each limit that it's outside, and no other.
pub spec fn is_true_reason(reason: Reason, grain: Grain, limits: Limits) -> Bool {
  if is_whole_clump(grain, limits) { return reason is :stained_clump }

  (reason is :broken | :broken_and_discolored) == (not is_long_enough(grain, limits))
    and (reason is :discolored | :broken_and_discolored) == (not is_clean_enough(grain, limits))
}

// Something that's let through for several reasons is dust first, then cut off, and then a clump.
pub spec fn is_true_exemption(why: Exemption, grain: Grain, limits: Limits) -> Bool {
  is_speck = grain.pixels <= limits.max_dust_pixels
  (why is :dust) == is_speck and (why is :cut_off) == (grain.is_cut_off and not is_speck)
}

pub fn judge(grain: Grain, limits: Limits) -> Judgment {
  claim (result is :good) == (is_lone_and_whole(grain, limits) and is_within(grain, limits))
  claim (result is :reject(_)) == is_reject(grain, limits)
  claim if result is :reject(reason) { is_true_reason(reason, grain, limits) }
  claim if result is :unjudged(why) { is_true_exemption(why, grain, limits) }

  is_discolored = i128(grain.discolored_pixels) * 1000
    > i128(grain.pixels) * i128(limits.max_discolored_per_mille)

  if exemption(grain, limits) is some(why) {
    if why is :clump and limits.fire_at_clumps and is_discolored { return :reject(:stained_clump) }
    return :unjudged(why)
  }

  is_broken = grain.length < limits.min_length
  if reason_for(is_broken, is_discolored) is some(reason) { :reject(reason) } else { :good }
}

// Part of a good grain can look broken or discolored, and a clump's length says nothing about its
// grains. So neither is judged as a grain.
fn exemption(grain: Grain, limits: Limits) -> Exemption? {
  if grain.pixels <= limits.max_dust_pixels { return :dust }
  if grain.is_cut_off { return :cut_off }
  if grain.least_length > limits.max_length or grain.least_width > limits.max_width {
    return :clump
  }

  none
}

table reason_for(is_broken: Bool, is_discolored: Bool) -> Reason? {
  true  | true  => :broken_and_discolored
  true  | false => :broken
  false | true  => :discolored
  false | false => none
}

// Two good grains that touch are never rejected, even if they're small enough to pass for one.
pub proof fn touching_good_grains_are_safe(a: Grain, b: Grain, both: Grain, limits: Limits) {
  require is_within(a, limits), is_within(b, limits)
  require both.length >= max(a.length, b.length)
  require both.pixels == a.pixels + b.pixels
  require both.discolored_pixels == a.discolored_pixels + b.discolored_pixels
  claim judge(both, limits) is not :reject(_)
}

// A clump of grains that are each within the stain limit is never rejected, however many there are.
// Their pixels add up so long as none lies on another, and their flecks don't share a pixel.
pub proof fn clump_of_clean_grains_is_safe(grains: [Grain], clump: Grain, limits: Limits) {
  require every each in grains { is_clean_enough(each, limits) }
  require clump.least_length > limits.max_length or clump.least_width > limits.max_width
  require clump.pixels == grains.sum(each => each.pixels)
  require clump.discolored_pixels == grains.sum(each => each.discolored_pixels)
  claim judge(clump, limits) is :unjudged(_)

  prove every n in 0..=grains.size {
    1000 * grains[..n].sum(each => each.discolored_pixels)
      <= limits.max_discolored_per_mille * grains[..n].sum(each => each.pixels)
  }
}
