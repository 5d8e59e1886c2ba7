// The old lookout, who never misreads the sea. She shows that a day can be won, sets the score to
// match, and calls the lulls for a beginner.
import ./canoe { Canoe, Load, is_same_catch }
import ./day { Day }
import ./market
import ./sea { Sea, dusk }

// She only calls a lull that would forgive a signal this many ticks late.
const reaction_ticks = 15

// Whether a signal at this moment would lose nothing, and so would one up to 0.75 seconds later.
spec fn is_lull(waters: Sea, load: Load, moment: Int) -> Bool {
  0 <= moment < dusk and every late in moment..=moment + 15 { canoe.is_dry(waters, load, late) }
}

// Of two canoes with the same load, the first in the list goes first.
spec fn goes_before(fleet: [Canoe], one: Size, other: Size) -> Bool {
  one < fleet.size
    and other < fleet.size
    and (fleet[one].load > fleet[other].load
      or (fleet[one].load == fleet[other].load and one < other))
}

// Whether a canoe has a lull at a moment when all that go before it have cleared the gap.
spec fn is_due(waters: Sea, fleet: [Canoe], index: Size, moment: Int) -> Bool {
  index < fleet.size
    and is_lull(waters, fleet[index].load, moment)
    and every other in 0..fleet.size {
      if goes_before(fleet, other, index) { fleet[other].has_cleared(moment) }
    }
}

// Whether every canoe that was due before `until` had its signal by 0.75 seconds after that.
spec fn misses_no_call(waters: Sea, fleet: [Canoe], until: Int) -> Bool {
  every i in 0..fleet.size {
    every moment in 0..until {
      if is_due(waters, fleet, i, moment) {
        fleet[i].signaled_at is some(since) and since <= moment + 15
      }
    }
  }
}

// Whether the canoes went heaviest first, each within 0.75 seconds of when it was first due.
pub spec fn follows_calls(waters: Sea, fleet: [Canoe]) -> Bool {
  misses_no_call(waters, fleet, dusk) and every i in 0..fleet.size {
    if fleet[i].signaled_at is some(since) {
      any moment in since - 15..=since { is_due(waters, fleet, i, moment) }
    }
  }
}

// Whether each signal came a full 0.75 seconds after a moment when its canoe was due.
pub spec fn takes_her_time(waters: Sea, fleet: [Canoe]) -> Bool {
  every i in 0..fleet.size {
    if fleet[i].signaled_at is some(since) { is_due(waters, fleet, i, since - 15) }
  }
}

// Whether she would call this canoe now.
pub fn calls(today: Day, index: Size) -> Bool {
  require index < today.canoes.size

  claim result
    == (today.refusal(index) is none and is_lull(today.sea, today.canoes[index].load, today.now))

  if today.refusal(index) is not none or today.now + reaction_ticks >= dusk { return false }
  for delay in 0..=reaction_ticks {
    if not canoe.crosses_dry(today.sea, today.canoes[index].load, today.now + delay) {
      return false
    }
  }

  true
}

// Whether a day has so far been played her way.
spec fn is_hers(today: Day) -> Bool {
  not today.is_ended_early
    and takes_her_time(today.sea, today.canoes)
    and misses_no_call(today.sea, today.canoes, today.now)
}

// The heaviest canoe that's waiting, if she would call it now.
fn next_call(today: Day) -> Size? {
  claim if is_hers(today) and result is some(index) {
    is_due(today.sea, today.canoes, index, today.now)
  }

  claim if is_hers(today) {
    every i in 0..today.canoes.size {
      if today.canoes[i].stage is :waiting and is_due(today.sea, today.canoes, i, today.now) {
        result == i
      }
    }
  }

  index = try today.canoes.find_max_by(boat => if boat.stage is :waiting { boat.load } else { 0 })
  if calls(today, index) { index } else { none }
}

// Signals a canoe as late as her call allows.
fn signal_late(edit today: Day, index: Size) {
  claim today.sea == old today.sea and today.now == old today.now + 15
  claim is_same_catch(today.canoes, old today.canoes)
  claim not today.is_ended_early
  claim index < today.canoes.size and old today.canoes[index].stage is :waiting
  claim every i in 0..today.canoes.size {
    today.canoes[i].signaled_at
      == if i == index { today.now } else { old today.canoes[i].signaled_at }
  }

  for _ in 0..reaction_ticks { today.tick() }
  today.signal(index) catch _ { panic("she called a canoe that can't be signaled") }
}

fn take_turn(edit today: Day) {
  claim today.sea == old today.sea and is_same_catch(today.canoes, old today.canoes)
  claim if is_hers(old today) { is_hers(today) }

  if next_call(today) is some(index) { signal_late(edit today, index) }
  today.tick()
}

// Plays a day to its end. She takes the heaviest canoe first, and waits as long as it needs, so a
// player who fits light ones into short lulls can do better. She signals as late as her call
// allows, so that a player who follows it can't do worse.
pub fn play(take today: Day) -> Day {
  // She has the same sea and the same catch as the player.
  claim result.sea == old today.sea and is_same_catch(result.canoes, old today.canoes)

  // Each of her signals is exactly 0.75 seconds after its canoe was first due.
  claim if (old today).is_morning() {
    follows_calls(result.sea, result.canoes) and takes_her_time(result.sea, result.canoes)
  }

  while not today.is_over() {
    invariant if (old today).is_morning() { is_hers(today) }

    take_turn(edit today)
  }

  today
}

// An earlier signal clears the gap earlier, so the next canoe is due no later either.
proof fn never_behind_her(waters: Sea, mine: [Canoe], hers: [Canoe], until: Size) {
  require is_same_catch(mine, hers) and follows_calls(waters, mine)
  require takes_her_time(waters, hers)

  claim every i in 0..hers.size {
    if hers[i].signaled_at is some(latest) and latest < until {
      mine[i].signaled_at is some(since) and since <= latest
    }
  }

  if until > 0 { never_behind_her(waters, mine, hers, until - 1) }
}

// A canoe that's signaled in a lull, and no later than hers, lands it all and sells it no cheaper.
proof fn pays_as_well(mine: Day, boat: Canoe, played: Day, hers: Canoe) {
  require mine.is_over() and mine.canoes.has(boat) and played.canoes.has(hers)
  require boat.load == hers.load
  require boat.signaled_at is some(since)
    and hers.signaled_at is some(latest)
    and since <= latest
    and canoe.is_dry(mine.sea, boat.load, since)

  claim boat.landed == boat.load and day.earnings(boat) >= day.earnings(hers)

  if boat.signaled_at is some(since) {
    canoe.dry_canoes_stay_dry(mine.sea, boat.load, since, mine.now)
  }

  if boat.stage is :home(earlier) and hers.stage is :home(later) {
    market.later_never_pays_more(earlier, later)
  }
}

proof fn earnings_add_up(mine: [Canoe], hers: [Canoe]) {
  require mine.size == hers.size
  require every i in 0..mine.size { day.earnings(mine[i]) >= day.earnings(hers[i]) }

  claim mine.sum(boat => day.earnings(boat)) >= hers.sum(boat => day.earnings(boat))

  if mine.size > 0 {
    earnings_add_up(mine[..mine.size - 1], hers[..hers.size - 1])
  }
}

// `fleet` is my canoes, listed so that any with the same load are in the order that I took them.
pub proof fn keeping_up_pays_as_well(mine: Day, fleet: [Canoe], hers: Day) {
  require mine.is_over() and is_permutation(fleet, mine.canoes) and follows_calls(mine.sea, fleet)
  require is_same_catch(fleet, hers.canoes) and takes_her_time(mine.sea, hers.canoes)
  require every boat in hers.canoes { boat.landed == boat.load }

  claim every boat in mine.canoes { boat.landed == boat.load }
  claim mine.canoes.sum(boat => day.earnings(boat)) >= hers.canoes.sum(boat => day.earnings(boat))

  never_behind_her(mine.sea, fleet, hers.canoes, dusk)
  prove every i in 0..fleet.size {
    fleet[i].landed == fleet[i].load and day.earnings(fleet[i]) >= day.earnings(hers.canoes[i])
  } by {
    pays_as_well(mine, fleet[i], hers, hers.canoes[i])
  }

  earnings_add_up(fleet, hers.canoes)
}
