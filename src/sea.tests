import math { tau }
import ./seas { calm, two_swells }

fn highest(sea: Sea, from: Int, to: Int) -> Int {
  List.filled_by(to - from, tick => sea.height(0, from + tick)).max() else panic("no ticks")
}

test "the sea is the sum of its swells' sine waves" (a: Swell, b: Swell, distance: i16, now: i16) {
  var exact = 0.0
  for swell in [a, b] {
    turns = F64(Int(distance) + now + swell.phase) / F64(swell.period)
    exact += F64(swell.height) * (tau * turns).sin()
  }

  // The approximation is within 0.17%, and each swell is rounded to a millimeter.
  tolerance = F64(a.height + b.height) * 0.0017 + 2.0
  expect (F64(Sea { ..two_swells, swells: [a, b] }.height(distance, now)) - exact).abs()
    <= tolerance
}

test "two swells make a set, a lull and another set" {
  expect highest(two_swells, -20, 20) > 1400
  expect highest(two_swells, 200, 240) < 250
  expect highest(two_swells, 420, 460) > 1400
}

// The heights of the waves that break at the bar's outer edge between two times.
fn breakers(sea: Sea, from: Int, to: Int) -> List<Int> {
  var heights = List<Int>()
  for now in from..to {
    if sea.breaker(bar_outside, now) is not none { heights.push(sea.height(bar_outside, now)) }
  }

  heights
}

fn are_near(heights: [Int], exact: [Int]) -> Bool {
  heights.size == exact.size
    and exact.all(want => heights.any(height => (height - want).abs() <= 4))
}

test "the tide falls evenly until dusk, and stays there" {
  expect [-500, 0, dusk / 2, dusk, dusk + 500].map(now => two_swells.tide.limit(now))
    == [1200, 1200, 900, 600, 600]
}

test "the same set has more breakers, and smaller ones, at low tide" {
  // These heights are from exact sines. A set's other crests are 470, 275 and 124.
  expect are_near(breakers(two_swells, -660, -220), [1302, 1462, 1493, 1398])
  expect are_near(breakers(two_swells, 3300, 3740), [667, 1026, 1302, 1462, 1493, 1398, 1176, 856])
}

test "a big wave breaks all the way across the bar, and nowhere else" {
  // The two swells crest together at this point of the wave train.
  crest = 450
  for distance in 0..200 {
    is_breaking = two_swells.breaker(distance, crest - distance) is not none
    expect is_breaking == (18 <= distance <= 42)
  }
}

test "a flat sea has no crests" { expect not calm.is_crest(30, 0) }
