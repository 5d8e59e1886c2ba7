import math { tau }

const two_swells = Sea {
  swells: [Swell { period: 40, height: 800 }, Swell { period: 44, height: 700 }],
}

fn highest(sea: Sea, from: Int, to: Int) -> Int {
  List.filled_by(to - from, tick => sea.height(0, from + tick)).max() else panic("no ticks")
}

test "the sea is the sum of its swells' sine waves" (a: Swell, b: Swell, distance: i16, now: i16) {
  var exact = 0.0
  for swell in [a, b] {
    turns = F64(Int(distance) + now + swell.phase) / F64(swell.period)
    exact += F64(swell.height) * (tau * turns).sin()
  }

  // The approximation is within 0.17%, and each swell is rounded to a millimeter.
  tolerance = F64(a.height + b.height) * 0.0017 + 2.0
  expect (F64(Sea { swells: [a, b] }.height(distance, now)) - exact).abs() <= tolerance
}

test "two swells make a set, a lull and another set" {
  expect highest(two_swells, -20, 20) > 1400
  expect highest(two_swells, 200, 240) < 250
  expect highest(two_swells, 420, 460) > 1400
}
