import ./sea { Swell, Tide }

const waters = Sea {
  swells: [Swell { period: 40, height: 800 }, Swell { period: 44, height: 700 }],
  tide: Tide { high: 1200, low: 600 },
}

fn titles(now: Int) -> Text {
  var frame = Frame.new((80, 6))
  draw(edit frame, waters, now, :clear)
  frame.text().lines()[0]
}

test "a float warns of a wave as long before the bar as its title says" {
  // The tallest crest of a set, 1.49 m, reaches the bar at this tick.
  arrives = 450 + 440 - bar_outside
  expect waters.breaker(bar_outside, arrives) is not none
  lead = each(13, 10, 7)
  expect titles(arrives - lead * 20).words().list().join(" ").contains("{lead}s out 1.5!")
}

test "no float warns of a lull" { expect not titles(440).contains("!") }

test "the log has the last set and lull, newest first" {
  crests = latest_crests(waters, bar_outside, 10 - bar_outside, 11)
  expect crests.map(crest => (crest.height + 50) / 100) == [15, 15, 13, 10, 7, 3, 1, 5, 9, 12, 14]
  expect crests.map(crest => if crest.breaks { "x" } else { "." }).join("") == "xxx.......x"
}
