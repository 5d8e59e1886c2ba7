import ./sea { Swell, Tide }
import ./seas { even_sea, surf, two_swells }

fn crossed(load: Load, waters: Sea, start: Int) -> Canoe {
  var boat = Canoe.new(load)
  boat.start(start)
  for now in start + 1..start + 500 { boat.advance(waters, now) }
  boat
}

// A model that follows each wave in, where the game follows the canoe. A wave is named by its
// distance at time 0.
fn lost_by_model(load: Load, waters: Sea, start: Int) -> Int {
  var lost = 0
  for wave in start..start + 500 {
    height = waters.height(wave, 0)
    if height <= waters.height(wave - 1, 0) or height < waters.height(wave + 1, 0) { continue }
    for distance in reverse 18..43 {
      now = wave - distance
      is_canoe_here = 60 - (now - start) * 10 / (20 + 4 * load) == distance
      if is_canoe_here and height > waters.tide.limit(now) {
        lost += 2 + (height - waters.tide.limit(now)) / 250
        break
      }
    }
  }

  min(lost, load)
}

test "a canoe loses what the waves that meet it take" (
  load: Load,
  a: Swell,
  b: Swell,
  tide: Tide,
  start: u16,
) {
  waters = Sea { swells: [a, b], tide }
  expect crossed(load, waters, start).lost == lost_by_model(load, waters, start)
}

test "the model agrees at every start in a set and a lull" {
  load = each(4, 12)
  for start in 1000..1440 {
    expect crossed(load, two_swells, start).lost == lost_by_model(load, two_swells, start)
  }
}

test "waves that are just at the limit take nothing" {
  boat = crossed(12, even_sea(1000), each(0..40))
  expect boat.landed == 12 and boat.last_spill is none
}

test "each breaker takes its toll once, and a taller one takes more" {
  // This canoe is on the bar from tick 123 to 292, and four crests overtake it there.
  expect crossed(12, surf, 0).lost == 8
  expect crossed(12, even_sea(750), 0).lost == 12
}

test "a canoe that has lost everything still comes home" {
  boat = crossed(4, even_sea(0), 100)
  expect boat.lost == 4 and boat.landed == 0 and boat.stage == :home(316)
}

test "a waiting canoe is safe in any sea" {
  var boat = Canoe.new(5)
  for now in 0..200 { boat.advance(even_sea(0), now) }
  expect boat == Canoe.new(5)
}
