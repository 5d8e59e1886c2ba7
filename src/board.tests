import ./pictures { squeezed }
import ./seas { calm, surf }
import ./tries { wait_until }

// The header and the cards in the narrowest window, with one space between words.
fn shown(today: Day) -> List<Text> {
  var session = ui.Session.new((76, 4))
  frame = session.render((edit provider) => with ui.View = edit provider {
    conditions(today)
    fleet(today, none)
  })

  frame.text().lines().map(squeezed)
}

test "a card's time on the bar is the time that the canoe then spends there" {
  load: Load = each(1..=12)
  var today = Day.new(calm, [load]), on_bar = List<Int>()
  promised = shown(today)[3]
  today.signal(0)
  while not today.is_over() {
    if 18 <= today.canoes[0].distance(today.now) <= 42 { on_bar.push(today.now) }
    today.tick()
  }

  expect promised == "on bar {on_bar[0] / 20}-{on_bar[on_bar.size - 1] / 20 + 1}s"
}

test "a card follows its canoe's baskets home" {
  var today = Day.new(surf, [12, 3])
  expect shown(today)[1..] == ["1 Tern 2 Petrel", "●●●●●●●●●●●● ●●●", "on bar 6-15s on bar 2-7s"]
  today.signal(0)
  wait_until(edit today, 160)
  expect shown(today)[2..] == ["●●●●●●●●●●×× ●●●", "committed on bar 2-7s"]
  wait_until(edit today, 293)
  expect shown(today)[2..] == ["●●●●×××××××× ●●●", "past the bar on bar 2-7s"]
  wait_until(edit today, 408)
  expect shown(today)[2..] == ["●●●●×××××××× ●●●", "40 coins on bar 2-7s"]
}

test "the header follows the market, the tide and the light" {
  var today = Day.new(calm, [4])
  for (tick, header) in [
    (0, "Market 10 a basket, drops in 40s Waves over 1.20 m break Dusk in 150s"),
    (799, "Market 10 a basket, drops in 1s Waves over 1.04 m break Dusk in 111s"),
    (800, "Market 9 a basket, drops in 15s Waves over 1.04 m break Dusk in 110s"),
    (1500, "Market 7 a basket, drops in 10s Waves over 0.90 m break Dusk in 75s"),
    (2999, "Market 3 a basket Waves over 0.60 m break Dusk in 1s"),
    (3000, "Market 3 a basket Waves over 0.60 m break Dark"),
    (3300, "Market 3 a basket Waves over 0.60 m break Dark"),
  ] {
    wait_until(edit today, tick)
    expect shown(today)[0] == header
  }
}

expect [0, 1, 33, 480, 3407].map(exact_seconds) == ["0.00", "0.05", "1.65", "24.00", "170.35"]

expect tally_line(day.Tally { landed: 1, lost: 2, aboard: 3, coins: 9 })
  == "1 landed · 2 lost · 3 aboard · 9 coins"

// Plays until a tick, and lists each change of the status line.
fn Day.status_until(edit self, tick: Int, chosen: Size?) -> List<(Int, Text)> {
  var changes = List<(Int, Text)>()
  while @now < tick {
    line = status(self, chosen, :clear).map(run => copy run.text).join("")
    if changes.last()?.1 != line { changes.push((@now, line)) }
    @tick()
  }

  changes
}

test "the status line tells what happened, and for three seconds" {
  var today = Day.new(surf, [12, 3])
  today.signal(0)

  // Four breakers meet it, from tick 128 to tick 269.
  expect today.status_until(3100, 1) == [
    (0, "Petrel must wait: the gap takes one canoe at a time."),
    (128, "A breaker catches Tern! 2 baskets overboard."),
    (329, "Petrel is watching for your signal."),
    (408, "Tern lands 4 baskets for 40 coins."),
    (468, "Petrel is watching for your signal."),
    (3000, "It's too dark for Petrel to see a signal."),
  ]
}

test "a spill is shown over a landing, whichever canoe is first" {
  first: Size = each(0, 1)
  var today = Day.new(surf, [12, 12])
  today.signal(first)
  wait_until(edit today, 293)
  today.signal(1 - first)
  wait_until(edit today, 408)
  expect today.status_until(468, none) == [
    (408, "{names[first]} lands 4 baskets for 40 coins."),
    (453, "A breaker catches {names[1 - first]}! 2 baskets overboard."),
  ]
}

test "once I've ended the day, the status line has no news, call or prompt" {
  var today = Day.new(calm, [4, 6])
  today.signal(0)
  today.end_early()
  chosen: Size? = each(1, none)
  expect status(today, chosen, each(:coached, :clear)) == [Run { text: "The day is over." }]
}
