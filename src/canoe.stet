// One canoe and its catch, from its wait outside the bar to the beach.
import ./sea { Sea, bar_inside, bar_outside, dusk }

// Every crossing starts this far from the beach.
pub const waiting_distance = 60

// A breaker takes two baskets, and one more for every 25 cm by which it's too tall.
const least_toll = 2
const excess_per_basket = 250

pub type Load = Int where 1 <= it <= 12

pub type Stage = waiting | crossing(since: Int) | home(at: Int)

// What a breaker washed overboard, and where.
pub data Spill { at: Int, distance: Int, baskets: Int }

pub type Canoe {
  // The baskets that it came back with.
  pub readonly load: Load,
  pub readonly aboard: Size,
  pub readonly lost: Size = 0,
  pub readonly landed: Size = 0,
  pub readonly stage: Stage = :waiting,
  pub readonly signaled_at: Size? = none,
  pub readonly last_spill: Spill? = none,
}
  // Every basket is counted once.
  claim @landed + @lost + @aboard == @load
  // The catch is landed all at once, on the beach.
  claim if @stage is :home(_) { @aboard == 0 } else { @landed == 0 }
  claim if @stage is :waiting { @lost == 0 }
  claim (@stage is :waiting) == (@signaled_at is none)
  claim if @stage is :crossing(since) { @signaled_at == since }

pub fn Canoe.new(load: Load) -> Canoe {
  claim result.load == load and result.stage is :waiting

  Canoe { load, aboard: load }
}

// Whether two fleets came back with the same loads, canoe by canoe.
pub spec fn is_same_catch(one: [Canoe], other: [Canoe]) -> Bool {
  one.size == other.size and every i in 0..one.size { one[i].load == other[i].load }
}

// How many ticks it takes to paddle ten meters. Spilling baskets doesn't change it, since the water
// that comes aboard weighs as much.
fn pace(load: Load) -> Int { 20 + 4 * load }

// Where a canoe is after it has paddled for this many ticks.
pub fn distance_after(load: Load, ticks: Int) -> Int {
  max(waiting_distance - ticks * 10 / pace(load), 0)
}

// How many ticks after its signal a canoe first reaches this distance.
pub fn ticks_to(load: Load, distance: Int) -> Int {
  require 0 <= distance <= waiting_distance

  claim distance_after(load, result) == distance
  claim distance_after(load, result - 1) > distance or result == 0

  ((waiting_distance - distance) * pace(load)).ceil_div(10)
}

// How many ticks after its signal a canoe has cleared the gap, so that the next one may go. Waves
// still break at `bar_inside` itself, so that's when it's one meter nearer the beach.
pub fn ticks_to_clear(load: Load) -> Int {
  claim result == cleared_at(load, 0)

  ticks_to(load, bar_inside - 1)
}

// For the claims: the first moment at which a canoe that was signaled at `since` is past the bar.
// It doesn't call `ticks_to_clear`, so that one slip can't change both.
pub spec fn cleared_at(load: Load, since: Int) -> Int {
  claim distance_after(load, result - since) < bar_inside
  claim distance_after(load, result - since - 1) >= bar_inside

  since + ticks_to(load, bar_inside - 1)
}

pub spec fn Canoe.has_cleared(self, moment: Int) -> Bool {
  @signaled_at is some(since) and cleared_at(@load, since) <= moment
}

pub proof fn heavier_takes_longer(light: Load, heavy: Load) {
  require light < heavy

  claim ticks_to(light, 0) < ticks_to(heavy, 0)
  claim ticks_to_clear(light) - ticks_to(light, bar_outside)
    < ticks_to_clear(heavy) - ticks_to(heavy, bar_outside)
}

pub fn Canoe.distance(self, now: Int) -> Int {
  match @stage {
    :waiting => waiting_distance
    :crossing(since) => distance_after(@load, now - since)
    :home(_) => 0
  }
}

pub fn Canoe.start(edit self, now: Size) {
  require @stage is :waiting

  claim self == Canoe { ..old self, stage: :crossing(now), signaled_at: now }

  (@stage, @signaled_at) = (:crossing(now), now)
}

// If a breaker has reached the canoe in this tick, returns how much too tall it is. A canoe that
// moves on with a crest is still in the same wave, so that doesn't count again.
fn Canoe.new_breaker(self, waters: Sea, now: Int) -> Int? {
  if waters.breaker(@distance(now - 1), now - 1) is not none { return none }
  waters.breaker(@distance(now), now)
}

// Whether a breaking wave and the canoe are in the same place.
pub spec fn Canoe.is_in_breaker(self, waters: Sea, now: Int) -> Bool {
  waters.breaker(@distance(now), now) is not none
}

// Whether the canoe has just come into a breaking wave.
pub spec fn Canoe.is_struck(self, waters: Sea, now: Int) -> Bool {
  @is_in_breaker(waters, now) and not @is_in_breaker(waters, now - 1)
}

// The baskets that the tick ending at `now` should cost. The numbers are from NOTES.md, and not the
// code's constants, so that one slip can't change both.
pub spec fn Canoe.toll(self, waters: Sea, now: Int) -> Int {
  if not @is_struck(waters, now) { return 0 }
  too_tall_by = waters.height(@distance(now), now) - waters.tide.limit(now)
  min(2 + too_tall_by / 250, @aboard)
}

// The water that the canoe is in, named by where that water was at time 0.
spec fn Canoe.wave(self, now: Int) -> Int { @distance(now) + now }

// A canoe never turns back, and never outruns the water, so every wave passes under it in turn.
pub proof fn waves_overtake_in_order(boat: Canoe, earlier: Int, later: Int) {
  require earlier <= later

  claim boat.distance(later) <= boat.distance(earlier)
  claim boat.wave(earlier) <= boat.wave(later)
}

pub proof fn no_wave_strikes_twice(boat: Canoe, waters: Sea, earlier: Int, later: Int) {
  require earlier < later

  claim if boat.is_struck(waters, earlier) and boat.is_struck(waters, later) {
    boat.wave(earlier) != boat.wave(later)
  }
}

// A breaker is only let off if it's the same wave as in the tick before.
pub proof fn no_breaker_is_let_off(boat: Canoe, waters: Sea, now: Int) {
  claim if boat.is_in_breaker(waters, now) and not boat.is_struck(waters, now) {
    boat.wave(now) == boat.wave(now - 1)
  }
}

// Plays the tick that ends at `now`.
pub fn Canoe.advance(edit self, waters: Sea, now: Int) {
  claim @load == old @load and @lost >= old @lost
  claim if not (old @stage is :crossing(_)) { self == old self }

  // Catch is lost when a breaker meets the canoe, and at no other time.
  claim (@lost > old @lost)
    == (old @aboard > 0
      and (old self).is_in_breaker(waters, now)
      and not (old self).is_in_breaker(waters, now - 1))

  // It loses that wave's toll, and the spill that the player is shown is the one that happened.
  claim @lost == old @lost + (old self).toll(waters, now)
  claim if @lost > old @lost {
    @last_spill == Spill { at: now, distance: (old self).distance(now), baskets: @lost - old @lost }
  } else {
    @last_spill == old @last_spill
  }

  // The crew is committed: whatever hits it, it gets home on time.
  claim if old @stage is :crossing(since) {
    @stage == if now - since >= ticks_to(@load, 0) { :home(now) } else { :crossing(since) }
  }

  if @stage is not :crossing(_) { return }
  if @new_breaker(waters, now) is some(excess) and @aboard > 0 {
    baskets = min(least_toll + excess / excess_per_basket, @aboard)
    @last_spill = Spill { at: now, distance: @distance(now), baskets }
    (@aboard, @lost) = (@aboard - baskets, @lost + baskets)
  }

  if @distance(now) == 0 { (@stage, @landed, @aboard) = (:home(now), @aboard, 0) }
}

// The canoe that a signal at `since` has led to by `now`.
pub spec fn course(waters: Sea, load: Load, since: Size, now: Size) -> Canoe {
  claim result.load == load and result.signaled_at == since
  claim if now - since < ticks_to(load, 0) {
    result.stage == :crossing(since)
  } else {
    result.stage is :home(at) and at - since == ticks_to(load, 0)
  }

  if now <= since {
    return Canoe { load, aboard: load, stage: :crossing(since), signaled_at: since }
  }

  var boat = course(waters, load, since, now - 1)
  boat.advance(waters, now)
  boat
}

// Whether it's light at `since`, and a canoe signaled then has lost nothing as it leaves the bar.
pub spec fn is_dry(waters: Sea, load: Load, since: Size) -> Bool {
  since < dusk and course(waters, load, since, cleared_at(load, since) - 1).lost == 0
}

pub proof fn losses_only_grow(waters: Sea, load: Load, since: Size, earlier: Size, later: Size) {
  require earlier <= later

  claim course(waters, load, since, earlier).lost <= course(waters, load, since, later).lost

  if earlier < later { losses_only_grow(waters, load, since, earlier, later - 1) }
}

pub proof fn dry_canoes_stay_dry(waters: Sea, load: Load, since: Size, now: Size) {
  require is_dry(waters, load, since)

  claim course(waters, load, since, now).lost == 0

  last_on_bar = cleared_at(load, since) - 1
  if now <= last_on_bar {
    losses_only_grow(waters, load, since, now, last_on_bar)
  } else {
    dry_canoes_stay_dry(waters, load, since, now - 1)
  }
}

// Whether a canoe that's signaled at `start` would lose nothing.
pub fn crosses_dry(waters: Sea, load: Load, start: Size) -> Bool {
  require start < dusk

  claim result == is_dry(waters, load, start)

  var boat = Canoe.new(load)
  boat.start(start)
  for ticks in 1..ticks_to_clear(load) {
    invariant boat == course(waters, load, start, start + ticks - 1) and boat.lost == 0

    boat.advance(waters, start + ticks)
    proof losses_only_grow(waters, load, start, start + ticks, cleared_at(load, start) - 1)
    if boat.lost > 0 { return false }
  }

  true
}

// What the canoe's signal and the sea make of it at a moment, before any signal given in it.
pub spec fn Canoe.history(self, waters: Sea, moment: Size) -> Canoe {
  if @signaled_at is some(since) and since < moment { return course(waters, @load, since, moment) }
  Canoe.new(@load)
}

// The canoe as it was at an earlier moment, before any signal given in that moment. Only its signal
// has to be remembered, since the sea decides the rest.
pub fn Canoe.as_at(self, waters: Sea, moment: Size) -> Canoe {
  claim result == @history(waters, moment)

  var boat = Canoe.new(@load)
  if @signaled_at is some(since) and since < moment {
    boat.start(since)
    for now in since..moment {
      invariant boat == course(waters, @load, since, now)

      boat.advance(waters, now + 1)
    }
  }

  boat
}
