// What it means to follow the lookout's calls. These are the terms of her claims and of the score's
// proof, and none of this is run.
import ./canoe { Canoe, Load }
import ./day { Day }
import ./sea { Sea, dusk }

// A call stays good for 0.75 seconds, until its deadline. This is on purpose a second copy of her
// `reaction_ticks`, so that a slip in her number breaks her claims.
pub const leeway = 15

// Whether a signal at this moment would lose nothing, and so would one up to 0.75 seconds later.
pub spec fn is_lull(waters: Sea, load: Load, moment: Int) -> Bool {
  0 <= moment < dusk and every late in moment..=moment + leeway { canoe.is_dry(waters, load, late) }
}

// Of two canoes with the same load, the first in the list goes first.
spec fn goes_before(fleet: [Canoe], one: Size, other: Size) -> Bool {
  one < fleet.size
    and other < fleet.size
    and (fleet[one].load > fleet[other].load
      or (fleet[one].load == fleet[other].load and one < other))
}

// Whether a canoe has a lull at a moment when all that go before it have cleared the gap.
pub spec fn is_due(waters: Sea, fleet: [Canoe], index: Size, moment: Int) -> Bool {
  index < fleet.size
    and is_lull(waters, fleet[index].load, moment)
    and every other in 0..fleet.size {
      if goes_before(fleet, other, index) { fleet[other].has_cleared(moment) }
    }
}

// Whether every canoe that was due before `until` had its signal by 0.75 seconds after that.
spec fn misses_no_call(waters: Sea, fleet: [Canoe], until: Int) -> Bool {
  every i in 0..fleet.size {
    every moment in 0..until {
      if is_due(waters, fleet, i, moment) {
        fleet[i].signaled_at is some(since) and since <= moment + leeway
      }
    }
  }
}

// Whether the canoes went heaviest first, each within 0.75 seconds of when it was first due.
pub spec fn follows_calls(waters: Sea, fleet: [Canoe]) -> Bool {
  misses_no_call(waters, fleet, dusk) and every i in 0..fleet.size {
    if fleet[i].signaled_at is some(since) {
      any moment in since - leeway..=since { is_due(waters, fleet, i, moment) }
    }
  }
}

// Whether each signal came at a deadline, a full 0.75 seconds after its canoe was due.
pub spec fn signals_only_at_deadlines(waters: Sea, fleet: [Canoe]) -> Bool {
  every i in 0..fleet.size {
    if fleet[i].signaled_at is some(since) { is_due(waters, fleet, i, since - leeway) }
  }
}

// Whether, so far, each call has had its signal just at its deadline, and there's been no other.
pub spec fn has_signaled_at_each_deadline(today: Day) -> Bool {
  not today.is_ended_early
    and signals_only_at_deadlines(today.sea, today.canoes)
    and misses_no_call(today.sea, today.canoes, today.now)
}
