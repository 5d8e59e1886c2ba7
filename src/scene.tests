import ./sea { Swell, Tide }

const waters = Sea {
  swells: [Swell { period: 40, height: 800 }, Swell { period: 44, height: 700 }],
  tide: Tide { high: 1200, low: 600 },
}

test "white water is drawn exactly when a wave is breaking" {
  for now in 0..440 by 3 {
    var frame = Frame.new((80, 12))
    draw_sea(edit frame, waters, now)
    is_breaking =
      List.filled_by(200, distance => waters.breaker(distance, now)).any(it => it is not none)
    expect frame.text().contains("▓") == is_breaking
  }
}

test "a canoe that loses catch is drawn in white water" {
  var today = Day.new(waters, [12]), spills = 0
  for _ in 0..250 { today.tick() }
  today.signal(0)
  while not today.is_over() {
    today.tick()
    if today.canoes[0].last_spill is some(spill) and spill.at == today.now {
      var frame = Frame.new((80, 12))
      draw(edit frame, today, none, :clear)
      rows = frame.text().lines().map(line => line.pad_end(400).char_list())
      column = column_of(frame, spill.distance)
      expect rows.any(row => row[column] == '1') and rows.any(row => row[column] is '▓' | '▒')
      spills += 1
    }
  }

  expect spills > 0
}

test "a dashed line over the open water shows how tall a wave can be" {
  var frame = Frame.new((80, 12))
  draw_sea(edit frame, Sea { ..waters, swells: [] }, 0)

  // The limit is 3.9 m up a picture of 6 m, which is six eighths of the way up row 4.
  expect frame.text().lines().find_where(line => line.starts_with("- - -")) == 4
}
