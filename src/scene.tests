import ./sea { Swell, Tide }

const waters = Sea {
  swells: [Swell { period: 40, height: 800 }, Swell { period: 44, height: 700 }],
  tide: Tide { high: 1200, low: 600 },
}

test "white water is drawn exactly when a wave is breaking" {
  for now in 0..440 by 3 {
    var frame = Frame.new((80, 12))
    draw(edit frame, waters, now)
    is_breaking =
      List.filled_by(200, distance => waters.breaker(distance, now)).any(it => it is not none)
    expect frame.text().contains("▓") == is_breaking
  }
}
