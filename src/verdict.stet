// What becomes of a finished grain.

import ./grain { Grain, Micros }
import ./jets { Miss, Puff }
import ./judge { Exemption }
import ./setup { Setup }

// A reject is either a puff or a miss. The others stay in the rice.
pub type Outcome = good | unjudged(Exemption) | puff(Puff) | miss(Miss)

pub data Verdict { grain: Grain, outcome: Outcome }

// All the rules for one grain, whose verdict is given at the time `now`.
pub spec fn is_right(verdict: Verdict, setup: Setup, now: Int) -> Bool {
  grain = verdict.grain
  is_judged = judge.is_lone_and_whole(grain, setup.limits)
  is_reject = is_judged and not judge.is_within(grain, setup.limits)
  is_late = jets.is_too_late(grain.extent(), setup.jets, now)
  match verdict.outcome {
    :good => is_judged and not is_reject
    :unjudged(why) => not is_judged and judge.is_true_exemption(why, grain, setup.limits)
    :miss(miss) => is_reject and is_late and judge.is_true_reason(miss.reason, grain, setup.limits)
    :puff(puff) => is_reject
      and not is_late
      and judge.is_true_reason(puff.reason, grain, setup.limits)
      and jets.is_aimed_at(puff, grain.extent(), setup.jets, setup.camera.width)
  }
}

pub fn decide(grain: Grain, setup: Setup, now: Micros) -> Verdict {
  proved require setup.jets.count > 0, grain.fits(setup.camera.width)
  claim result.grain == grain and is_right(result, setup, now)

  outcome: Outcome = match judge.judge(grain, setup.limits) {
    :good => :good
    :unjudged(why) => :unjudged(why)
    :reject(reason) => match setup.jets.aim(grain.extent(), reason, setup.camera.width, now) {
      :puff(puff) => :puff(puff)
      :miss(miss) => :miss(miss)
    }
  }

  Verdict { grain, outcome }
}
