// One day's play: the sea, the clock and the fleet.
import ./canoe { Canoe, Load, is_same_catch }
import ./market
import ./sea { Sea, dusk }

pub type Day {
  pub readonly sea: Sea,
  pub readonly canoes: List<Canoe>,
  pub readonly now: Size = 0,
  // Whether the player has ended it. No moment that's looked back on has this set.
  pub readonly is_ended_early: Bool = false,
}
  // The gap takes one canoe at a time, and has done so all day.
  claim every i in 0..@canoes.size {
    every j in 0..@canoes.size { i == j or took_turns(@canoes[i], @canoes[j]) }
  }
  // Each canoe is just what its signal and the sea have made of it.
  claim every boat in @canoes {
    if boat.signaled_at is some(since) {
      since <= @now and since < dusk and boat == canoe.course(@sea, boat.load, since, @now)
    } else {
      boat == Canoe.new(boat.load)
    }
  }
  // Only the player ends a day early, and never on a canoe that's crossing.
  claim every method except [end_early] { @is_ended_early == old @is_ended_early }
  claim if @is_ended_early {
    every boat in @canoes { boat.stage is not :crossing(_) }
  }
  // No action changes how an earlier moment is shown.
  claim every method {
    every moment in 0..=old @now { @as_at(moment) == (old self).as_at(moment) }
  }
  // These also bind any action that's added later. None changes the sea or the catch, or stops,
  // hurries or turns back a canoe.
  claim every method { @sea == old @sea and is_same_catch(@canoes, old @canoes) }
  claim every method {
    every i in 0..@canoes.size { keeps_course(old @canoes[i], @canoes[i], old @now, @now) }
  }

// Whether one of two canoes had cleared the gap before the other was signaled, if both were.
spec fn took_turns(one: Canoe, other: Canoe) -> Bool {
  (some(first), some(second)) = (one.signaled_at, other.signaled_at) else return true
  one.has_cleared(second) or other.has_cleared(first)
}

spec fn keeps_course(before: Canoe, after: Canoe, then: Int, now: Int) -> Bool {
  match before.stage {
    :waiting => after == before or after.stage == :crossing(now)
    :crossing(since) => after.stage == before.stage
      or (after.stage is :home(at)
        and then < at <= now
        and at - since == canoe.ticks_to(before.load, 0))
    :home(_) => after == before
  }
}

pub data Tally { landed: Int = 0, lost: Int = 0, aboard: Int = 0, coins: Int = 0 }

pub type Refusal = already_signaled | ended_early | too_dark | gap_in_use

// Whether nothing has happened yet.
pub spec fn Day.is_morning(self) -> Bool {
  @now == 0 and not @is_ended_early and every boat in @canoes { boat.stage is :waiting }
}

pub fn Day.new(take waters: Sea, loads: [Load]) -> Day {
  claim result.sea == old waters and result.is_morning() and result.canoes.size == loads.size
  claim every i in 0..loads.size { result.canoes[i].load == loads[i] }
  claim result.as_at(0) == result

  Day { sea: waters, canoes: loads.map(load => Canoe.new(load)) }
}

// Whether a canoe has been signaled and hasn't cleared the gap yet.
pub fn Day.is_in_gap(self, boat: Canoe) -> Bool {
  boat.stage is :crossing(since) and @now - since < canoe.ticks_to_clear(boat.load)
}

// Whether any canoe has been signaled and hasn't landed.
pub inline fn Day.has_crossing(self) -> Bool { @canoes.any(boat => boat.stage is :crossing(_)) }

// Why this canoe can't be signaled now, or none if it can.
pub fn Day.refusal(self, index: Size) -> Refusal? {
  require index < @canoes.size

  if @canoes[index].stage is not :waiting { return :already_signaled }
  if @is_ended_early { return :ended_early }
  if @now >= dusk { return :too_dark }
  if @canoes.any(boat => @is_in_gap(boat)) { :gap_in_use } else { none }
}

pub fn Day.signal(edit self, index: Size) {
  require index < @canoes.size

  // A signal changes no wave, no clock and no other canoe.
  claim @sea == old @sea and @now == old @now and @canoes.size == old @canoes.size
  claim every i in 0..@canoes.size {
    if i != index or old @canoes[i].stage is not :waiting { @canoes[i] == old @canoes[i] }
  }

  claim succeeds
    == (old @canoes[index].stage is :waiting
      and not @is_ended_early
      and @now < dusk
      and not (old @canoes).any(boat => (old self).is_in_gap(boat)))
  claim if fails {
    self == old self
  } else {
    @canoes[index].stage == :crossing(@now) and @canoes[index].aboard == old @canoes[index].load
  }

  if @refusal(index) is some(reason) { fail reason }
  @canoes[index].start(@now)
}

pub fn Day.tick(edit self) {
  require not @is_ended_early

  claim @sea == old @sea and @now == old @now + 1 and is_same_catch(@canoes, old @canoes)

  // Looking back at this moment will show it exactly as it is.
  claim @as_at(@now) == self

  // No basket is lost except from a canoe that's crossing the bar, in a wave that's breaking on it.
  claim every i in 0..@canoes.size {
    if @canoes[i].lost != old @canoes[i].lost {
      old @canoes[i].stage is :crossing(_) and (old @canoes[i]).is_in_breaker(@sea, @now)
    }
  }

  // Nor is any canoe spared, by day or after dusk.
  claim every i in 0..@canoes.size {
    @canoes[i].lost == old @canoes[i].lost + (old @canoes[i]).toll(@sea, @now)
  }

  // A crew that has been signaled keeps going, and lands on time.
  claim every i in 0..@canoes.size {
    if old @canoes[i].stage is :crossing(since) {
      is_due = @now - since >= canoe.ticks_to(@canoes[i].load, 0)
      @canoes[i].stage == if is_due { :home(@now) } else { :crossing(since) }
    } else {
      @canoes[i] == old @canoes[i]
    }
  }

  @now += 1
  for edit boat in @canoes { boat.advance(@sea, @now) }
}

// Leaves the waiting canoes at sea. Nothing stops a crew that has been signaled, so as at dusk, the
// day runs on until it's home.
pub fn Day.end_early(edit self) {
  // Only a canoe that was crossing changes, and the clock goes no further than its landing.
  claim @is_ended_early
  claim every i in 0..@canoes.size {
    if old @canoes[i].stage is not :crossing(_) { @canoes[i] == old @canoes[i] }
  }

  claim @now == old @now or any i in 0..@canoes.size {
    old @canoes[i].stage is :crossing(_) and @canoes[i].stage == :home(@now)
  }

  // No coin is taken back, and no basket that was landed or lost.
  claim @tally().coins >= (old self).tally().coins
  claim every i in 0..@canoes.size {
    @canoes[i].landed >= old @canoes[i].landed and @canoes[i].lost >= old @canoes[i].lost
  }

  while @has_crossing() { @tick() }
  @is_ended_early = true
}

// The day as it was at one of its moments, before any signal given in that moment.
pub fn Day.as_at(self, moment: Size) -> Day {
  require moment <= @now

  claim result.sea == @sea and result.now == moment and result.canoes.size == @canoes.size
  claim not result.is_ended_early
  claim every i in 0..@canoes.size { result.canoes[i] == @canoes[i].history(@sea, moment) }

  Day { sea: @sea, canoes: @canoes.map(boat => boat.as_at(@sea, moment)), now: moment }
}

// A day that's taken over from a moment has the same past.
pub proof fn going_back_keeps_the_past(today: Day, earlier: Size, later: Size) {
  require earlier <= later <= today.now

  claim today.as_at(later).as_at(earlier) == today.as_at(earlier)
}

// A canoe that was signaled before dusk still finishes its crossing.
pub fn Day.is_over(self) -> Bool {
  @is_ended_early
    or @canoes.all(boat => boat.stage is :home(_) or (boat.stage is :waiting and @now >= dusk))
}

// A catch is sold as soon as it's on the beach.
pub fn earnings(boat: Canoe) -> Int {
  // Nothing is paid for a basket that was lost or is still aboard.
  claim boat.landed <= result <= boat.landed * market.best_price
  claim if boat.stage is :home(at) { result == boat.landed * market.price(at) }

  if boat.stage is :home(at) { boat.landed * market.price(at) } else { 0 }
}

pub fn Day.tally(self) -> Tally {
  claim result.landed + result.lost + result.aboard == @canoes.sum(boat => boat.load)
  claim result.landed == @canoes.sum(boat => boat.landed)
  claim result.lost == @canoes.sum(boat => boat.lost)
  claim result.coins == @canoes.sum(boat => earnings(boat))
  claim if result.lost == 0 and result.aboard == 0 {
    every boat in @canoes { boat.landed == boat.load }
  }

  Tally {
    landed: @canoes.sum(boat => boat.landed),
    lost: @canoes.sum(boat => boat.lost),
    aboard: @canoes.sum(boat => boat.aboard),
    coins: @canoes.sum(boat => earnings(boat)),
  }
}
