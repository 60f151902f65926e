// What becomes of a finished grain.

import ./grain { Grain, Micros }
import ./jets { Miss, Puff }
import ./judge { Exemption }
import ./picture { Groups }
import ./setup { Setup }

// A reject is either a puff or a miss. The others stay in the rice.
pub type Outcome = good | unjudged(Exemption) | puff(Puff) | miss(Miss)

pub data Verdict { grain: Grain, outcome: Outcome }

// All the rules for one grain, whose verdict is given at the time `now`.
pub spec fn is_right(verdict: Verdict, setup: Setup, now: Int) -> Bool {
  grain = verdict.grain
  is_lone = judge.is_lone_and_whole(grain, setup.limits)
  is_reject = judge.is_reject(grain, setup.limits)
  target = if is_lone {
    grain.extent()
  } else {
    jets.reach_of_stains(grain, setup.jets, setup.camera.pixel_width)
  }

  is_late = jets.is_too_late(target, setup.jets, now)
  match verdict.outcome {
    :good => is_lone and not is_reject
    :unjudged(why) =>
      not is_lone and not is_reject and judge.is_true_exemption(why, grain, setup.limits)
    :miss(miss) => is_reject and is_late and judge.is_true_reason(miss.reason, grain, setup.limits)
    :puff(puff) => is_reject
      and not is_late
      and judge.is_true_reason(puff.reason, grain, setup.limits)
      and jets.is_aimed_at(puff, target, setup.jets, setup.camera.width)
  }
}

pub fn decide(grain: Grain, setup: Setup, now: Micros) -> Verdict {
  proved require setup.jets.count > 0, setup.camera.pixel_width > 0, grain.fits(setup.camera.width)
  claim result.grain == grain and is_right(result, setup, now)

  outcome: Outcome = match judge.judge(grain, setup.limits) {
    :good => :good
    :unjudged(why) => :unjudged(why)
    :reject(reason) => {
      target = if reason is :stained_clump {
        setup.jets.target_in(grain, setup.camera.pixel_width)
      } else {
        grain.extent()
      }

      match setup.jets.aim(target, reason, setup.camera.width, now) {
        :puff(puff) => :puff(puff)
        :miss(miss) => :miss(miss)
      }
    }
  }

  Verdict { grain, outcome }
}

// The waiting time changes no verdict.
pub proof fn waiting_time_is_ignored(grain: Grain, setup: Setup, now: Micros, waiting_time: u32) {
  require setup.jets.count > 0, setup.camera.pixel_width > 0, grain.fits(setup.camera.width)
  claim decide(grain, Setup { ..setup, waiting_time }, now) == decide(grain, setup, now)
}

// A puff covers every discolored pixel of the grain or the clump that earned it. The piece `at` is
// any one of that thing's runs, even one that was seen after the limits had changed.
pub proof fn puff_covers_every_stain(
  verdict: Verdict,
  setup: Setup,
  now: Int,
  groups: Groups,
  name: Int,
  at: Int,
  column: u16,
) {
  require is_right(verdict, setup, now),
    groups.adds_up_to(name, verdict.grain),
    groups.has(name, at)
  require groups.picture.came_under(name, setup.limits),
    groups.has_own_discoloration(name, verdict.grain)

  spec piece = groups.picture.pieces[at]

  require piece.run.start <= column < piece.run.end <= piece.pixels.size
  require piece.pixels[column].blue < setup.limits.min_whiteness

  claim if verdict.outcome is :puff(puff) {
    jets.covers(puff, column, piece.seen_at, setup.jets, setup.camera.width)
  }

  spec stains = piece.discoloration(setup.limits.min_whiteness).extent
  prove stains.first_column <= column <= stains.last_column
  prove stains.first_seen == piece.seen_at == stains.last_seen
  prove stains.is_part_of(verdict.grain.stains)
  prove stains.is_part_of(verdict.grain.extent())
}

// A puff never uses a jet or a moment that `whole`, a puff at all of the same thing, wouldn't.
pub proof fn puff_stays_within_whole(verdict: Verdict, setup: Setup, now: Int, whole: Puff) {
  require is_right(verdict, setup, now)
  require jets.is_aimed_at(whole, verdict.grain.extent(), setup.jets, setup.camera.width)
  claim if verdict.outcome is :puff(puff) {
    whole.start <= puff.start
      and puff.end <= whole.end
      and every jet in puff.first_jet..=puff.last_jet { whole.first_jet <= jet <= whole.last_jet }
  }
}
