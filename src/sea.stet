// The sea, as a function of place and time. Nothing in it is ever edited, so nothing that the
// player does can change a wave.
//
// Distances are in meters from the beach, heights are in millimeters, and time is in ticks. Every
// wave moves one meter toward the beach in each tick.

pub const ticks_per_second = 20

pub type Period = Int where 20 <= it <= 100
pub type Height = Int where 0 <= it <= 5000

// A train of even waves. Two whose periods differ a little drift in and out of step, which is what
// makes sets and lulls.
pub data Swell { period: Period, height: Height, phase: u8 = 0 }

pub data Sea { swells: List<Swell> }

// A sine wave, by Bhaskara's approximation, which needs only whole numbers.
fn Swell.rise(self, along: Int) -> Int {
  half_turns = 2 * (along + @phase).floor_mod(@period)
  into_half = half_turns % @period
  arch = into_half * (@period - into_half)
  size = @height * 16 * arch / (5 * @period * @period - 4 * arch)
  if half_turns < @period { size } else { -size }
}

// How far the water stands above its still level.
pub fn Sea.height(self, distance: Int, now: Int) -> Int {
  along = distance + now
  @swells.sum(swell => swell.rise(along))
}

// The water that lifts a float reaches every place nearer the beach, later and unchanged.
pub proof fn waves_roll_in_unchanged(sea: Sea, far: Int, near: Int, now: Int, later: Int) {
  require later - now == far - near

  claim sea.height(near, later) == sea.height(far, now)
}
