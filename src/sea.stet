// The sea, as a function of place and time. Nothing in it is ever edited, so nothing that the
// player does can change a wave.
//
// Distances are in meters from the beach, heights are in millimeters, and time is in ticks. Every
// wave moves one meter toward the beach in each tick.

pub const ticks_per_second = 20

// The tide falls from the start of the day until dusk.
pub const dusk = 150 * ticks_per_second

// The sandbar lies between these two distances.
pub const bar_outside = 42
pub const bar_inside = 18

pub type Period = Int where 20 <= it <= 100
pub type Height = Int where 0 <= it <= 5000

// A train of even waves. Two whose periods differ a little drift in and out of step, which is what
// makes sets and lulls.
pub data Swell { period: Period, height: Height, phase: u8 = 0 }

// The tide, as the tallest crest that passes over the bar without breaking.
pub data Tide { high: Height, low: Height } where low <= high

pub data Sea { swells: List<Swell>, tide: Tide }

// A sine wave, by Bhaskara's approximation, which needs only whole numbers.
fn Swell.rise(self, along: Int) -> Int {
  half_turns = 2 * (along + @phase).floor_mod(@period)
  into_half = half_turns % @period
  arch = into_half * (@period - into_half)
  size = @height * 16 * arch / (5 * @period * @period - 4 * arch)
  if half_turns < @period { size } else { -size }
}

// How far the water stands above its still level.
pub fn Sea.height(self, distance: Int, now: Int) -> Int {
  along = distance + now
  @swells.sum(swell => swell.rise(along))
}

// The water that lifts a float reaches every place nearer the beach, later and unchanged.
pub proof fn waves_roll_in_unchanged(sea: Sea, far: Int, near: Int, now: Int, later: Int) {
  require later - now == far - near

  claim sea.height(near, later) == sea.height(far, now)
}

pub fn Sea.is_crest(self, distance: Int, now: Int) -> Bool {
  here = @height(distance, now)
  here > @height(distance - 1, now) and here >= @height(distance + 1, now)
}

// A crest that's taller than this breaks on the bar.
pub fn Tide.limit(self, now: Int) -> Int {
  claim @low <= result <= @high

  @high - (@high - @low) * now.clamp(0, dusk) / dusk
}

// If a wave is breaking at this place, returns how much too tall it is for the tide.
pub fn Sea.breaker(self, distance: Int, now: Int) -> Int? {
  claim (result is not none)
    == (bar_inside <= distance <= bar_outside
      and @is_crest(distance, now)
      and @height(distance, now) > @tide.limit(now))
  claim if result is some(excess) { excess > 0 }

  if distance < bar_inside or distance > bar_outside { return none }
  excess = @height(distance, now) - @tide.limit(now)
  if excess > 0 and @is_crest(distance, now) { excess } else { none }
}

pub proof fn the_tide_only_falls(tide: Tide, earlier: Int, later: Int) {
  require earlier <= later

  claim tide.limit(later) <= tide.limit(earlier)
}
