import ./sea { Sea, Swell, Tide }

const calm = Sea { swells: [], tide: Tide { high: 1200, low: 600 } }

// Every crest breaks, and takes two baskets.
const surf = Sea {
  swells: [Swell { period: 40, height: 1000 }],
  tide: Tide { high: 999, low: 999 },
}

fn Day.wait_until(edit self, tick: Int) {
  while @now < tick { @tick() }
}

// The header and the cards in the narrowest window, with one space between words.
fn shown(today: Day) -> List<Text> {
  var session = ui.Session.new((76, 4))
  frame = session.render((edit provider) => with ui.View = edit provider {
    conditions(today)
    fleet(today, none)
  })

  frame.text().lines().map(line => line.words().list().join(" "))
}

test "a card's time on the bar is the time that the canoe then spends there" {
  load: Load = each(1..=12)
  var today = Day.new(calm, [load]), on_bar = List<Int>()
  promised = shown(today)[3]
  today.signal(0)
  while not today.is_over() {
    if 18 <= today.canoes[0].distance(today.now) <= 42 { on_bar.push(today.now) }
    today.tick()
  }

  expect promised == "on bar {on_bar[0] / 20}-{on_bar[on_bar.size - 1] / 20 + 1}s"
}

test "a card follows its canoe's baskets home" {
  var today = Day.new(surf, [12, 3])
  expect shown(today)[1..] == ["1 Tern 2 Petrel", "●●●●●●●●●●●● ●●●", "on bar 6-15s on bar 2-7s"]
  today.signal(0)
  today.wait_until(160)
  expect shown(today)[2..] == ["●●●●●●●●●●×× ●●●", "committed on bar 2-7s"]
  today.wait_until(293)
  expect shown(today)[2..] == ["●●●●×××××××× ●●●", "past the bar on bar 2-7s"]
  today.wait_until(408)
  expect shown(today)[2..] == ["●●●●×××××××× ●●●", "40 coins on bar 2-7s"]
}
