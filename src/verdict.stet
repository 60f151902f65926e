// What becomes of a finished grain.

import ./grain { Grain, Micros }
import ./jets { Miss, Puff }
import ./judge { Exemption }
import ./setup { Setup }

// A reject is either a puff or a miss. The others stay in the rice.
pub type Outcome = good | unjudged(Exemption) | puff(Puff) | miss(Miss)

pub data Verdict { grain: Grain, outcome: Outcome }

// All the rules for one grain, whose verdict is given at the time `now`.
pub spec fn is_right(verdict: Verdict, setup: Setup, now: Int) -> Bool {
  grain = verdict.grain
  is_lone = judge.is_lone_and_whole(grain, setup.limits)
  is_reject = judge.is_reject(grain, setup.limits)
  target = if is_lone {
    grain.extent()
  } else {
    jets.reach_of_stains(grain, setup.jets, setup.camera.pixel_width)
  }

  is_late = jets.is_too_late(target, setup.jets, now)
  match verdict.outcome {
    :good => is_lone and not is_reject
    :unjudged(why) =>
      not is_lone and not is_reject and judge.is_true_exemption(why, grain, setup.limits)
    :miss(miss) => is_reject and is_late and judge.is_true_reason(miss.reason, grain, setup.limits)
    :puff(puff) => is_reject
      and not is_late
      and judge.is_true_reason(puff.reason, grain, setup.limits)
      and jets.is_aimed_at(puff, target, setup.jets, setup.camera.width)
  }
}

pub fn decide(grain: Grain, setup: Setup, now: Micros) -> Verdict {
  proved require setup.jets.count > 0, setup.camera.pixel_width > 0, grain.fits(setup.camera.width)
  claim result.grain == grain and is_right(result, setup, now)

  outcome: Outcome = match judge.judge(grain, setup.limits) {
    :good => :good
    :unjudged(why) => :unjudged(why)
    :reject(reason) => {
      target = if reason is :stained_clump {
        setup.jets.target_in(grain, setup.camera.pixel_width)
      } else {
        grain.extent()
      }

      match setup.jets.aim(target, reason, setup.camera.width, now) {
        :puff(puff) => :puff(puff)
        :miss(miss) => :miss(miss)
      }
    }
  }

  Verdict { grain, outcome }
}
