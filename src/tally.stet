// The operator's running counts.

import ./judge { Reason }
import ./verdict { Outcome, Verdict }

pub data Tally {
  // Each verdict is counted in exactly one of these six.
  good: Int = 0,
  puffs: Int = 0,
  misses: Int = 0,
  // Only those that were let through.
  clumps: Int = 0,
  cut_off: Int = 0,
  dust: Int = 0,
  // Each puff and each miss is also counted in one of these four.
  broken: Int = 0,
  discolored: Int = 0,
  broken_and_discolored: Int = 0,
  stained_clumps: Int = 0,
}

// Each count is the one in `before`, plus the number of these verdicts that are of its kind.
pub spec fn Tally.is_sum_of(self, before: Tally, verdicts: [Verdict]) -> Bool {
  @good == before.good + verdicts.count(v => v.outcome is :good)
    and @puffs == before.puffs + verdicts.count(v => v.outcome is :puff(_))
    and @misses == before.misses + verdicts.count(v => v.outcome is :miss(_))
    and @clumps == before.clumps + verdicts.count(v => v.outcome is :unjudged(:clump))
    and @cut_off == before.cut_off + verdicts.count(v => v.outcome is :unjudged(:cut_off))
    and @dust == before.dust + verdicts.count(v => v.outcome is :unjudged(:dust))
    and @broken == before.broken + rejects_for(:broken, verdicts)
    and @discolored == before.discolored + rejects_for(:discolored, verdicts)
    and @broken_and_discolored
      == before.broken_and_discolored + rejects_for(:broken_and_discolored, verdicts)
    and @stained_clumps == before.stained_clumps + rejects_for(:stained_clump, verdicts)
}

spec fn rejects_for(reason: Reason, verdicts: [Verdict]) -> Int {
  verdicts.count(v => match v.outcome {
    :puff(puff) => puff.reason == reason
    :miss(miss) => miss.reason == reason
    else => false
  })
}

pub fn Tally.add_all(edit self, verdicts: [Verdict]) {
  claim @is_sum_of(old self, verdicts)

  for at, each in verdicts {
    invariant @is_sum_of(old self, verdicts[..at])

    @add(each.outcome)
  }
}

fn Tally.add(edit self, outcome: Outcome) {
  match outcome {
    :good => @good += 1
    :unjudged(:clump) => @clumps += 1
    :unjudged(:cut_off) => @cut_off += 1
    :unjudged(:dust) => @dust += 1
    :puff(puff) => {
      @puffs += 1
      @add_reason(puff.reason)
    }
    :miss(miss) => {
      @misses += 1
      @add_reason(miss.reason)
    }
  }
}

fn Tally.add_reason(edit self, reason: Reason) {
  match reason {
    :broken => @broken += 1
    :discolored => @discolored += 1
    :broken_and_discolored => @broken_and_discolored += 1
    :stained_clump => @stained_clumps += 1
  }
}
