import extra/tui { Frame }
import ./canoe
import ./pictures { squeezed }
import ./screens { Screen, left, right, usual_window }
import ./tries

test "the waves move by themselves" {
  var screen = Screen.new(seed: 1, size: usual_window)
  screen.press("\r")
  before = screen.text()
  screen.wait(10)
  expect screen.app.day.now == 10 and screen.text() != before
}

test "a second on a card or a float is a real second" {
  var screen = Screen.new(seed: 1, size: usual_window)
  screen.press("\r")
  for _ in 0..300 {
    screen.session.advance(10ms)
    _ = screen.text()
  }

  expect screen.app.day.now == 60 and screen.shows("Dusk in 147s")
}

test "a timer that's late doesn't jump the game ahead" {
  var screen = Screen.new(seed: 1, size: usual_window)
  screen.press("\r")
  screen.session.advance(5s)
  _ = screen.text()
  expect screen.app.day.now == 1
}

test "Space signals the chosen canoe, and a press while the gap is in use is forgotten" {
  var screen = Screen.new(seed: 1, size: usual_window)
  screen.press("\r")
  screen.press("2  ")
  expect screen.shows("Gannet must wait")
  screen.wait(canoe.ticks_to(screen.app.day.canoes[1].load, 0))
  expect screen.app.day.canoes.map(boat => boat.stage is :waiting) == [true, false, true]
  expect screen.shows("Petrel lands")
}

test "the choice skips canoes that have gone, and wraps around" {
  var screen = Screen.new(seed: 1, size: usual_window)
  screen.press("\r")
  screen.press("2 2")
  expect screen.app.chosen == 2
  screen.press(left)
  expect screen.app.chosen == 0
  screen.press(right + right + "5")
  expect screen.app.chosen == 0
}

test "a day played well matches the lookout, and Enter brings the next" {
  set_time_limit(120s)
  var screen = Screen.new(seed: 1, size: usual_window)
  screen.play_well()
  expect screen.shows("Every basket is on the beach")
  expect screen.app.day.tally().coins == screen.app.par

  // A late signal mustn't close the report.
  screen.press(" ")
  expect screen.app.phase is :evening
  screen.press("\r")
  expect screen.shows("Full nets") and screen.app.outcomes().size == 1
}

test "the score in the briefing can be matched from the keyboard, on any day" {
  set_time_limit(120s)
  var screen = Screen.new(each(1..=5))
  expect screen.shows("The score to match is {screen.app.par} coins.")
  screen.play_well()
  expect screen.shows("Every basket is on the beach. You matched the old lookout!")
}

test "a beginner who obeys the lookout, half a second late, lands everything" {
  set_time_limit(120s)
  var screen = Screen.new(seed: 1, size: usual_window)
  screen.press("\r")
  while screen.app.phase is :playing {
    if screen.shows("Now! Send") {
      screen.wait(10)
      screen.press(" ")
    }

    screen.wait(1)
  }

  expect screen.shows("Every basket is on the beach")
}

test "a landing is announced even while she's calling the next canoe" {
  // With these seeds, a lull lasts for all the time that Tern's landing is news.
  var screen = Screen.new(seed: each(3, 738), size: usual_window)
  screen.press("\r")
  screen.press(" ")
  screen.skip(canoe.ticks_to(screen.app.day.canoes[0].load, 0))
  expect screen.shows("Now! Send Petrel!") and screen.shows("Tern lands")
}

test "her call and a spill both fit in the smallest window" {
  // Petrel and Gannet have the longest names of the first day.
  var shown_together = 0
  for seed in 0..20 {
    var screen = Screen.new(seed: seed, size: usual_window)
    screen.press("\r")
    screen.session.resize((76, 20))
    screen.press("2 ")
    while screen.app.day.refusal(2) is not none { screen.app.tick() }
    spill = screen.app.day.canoes[1].last_spill else continue
    if screen.app.day.now - spill.at >= 3 * sea.ticks_per_second { continue }
    expect screen.shows("A breaker catches Petrel!")
    expect screen.shows("overboard.")
    if screen.shows("Now! Send Gannet!") { shown_together += 1 }
  }

  expect shown_together > 0
}

test "she's silent after the first day, and fog hides the floats on the last" {
  var second = Screen.new(2, seed: 1, size: usual_window)
  var last = Screen.new(5, seed: 1, size: usual_window)
  second.press("\r")
  last.press("\r")
  expect second.shows("▲") and not second.text().lower_ascii().contains("lookout")
  expect not last.shows("▲") and last.shows("Waves at the bar")
}

test "nothing is cut off in the smallest window" {
  var screen = Screen.new(each(1..=5), seed: 1)
  expect screen.shows("enter begin") and screen.shows("The canoes are back")
  screen.press("\r")
  expect not screen.shows("…") and screen.shows("q quit")
}

type Step = signal | previous | next | pause | enter | retry | wait(u8) | resize(u8, u8)

test "no keys or sizes upset the count of baskets" (number: season.DayNumber, steps: List<Step>) {
  set_time_limit(120s)
  var screen = Screen.new(number, seed: 1, size: usual_window)
  screen.press("\r")
  for step in steps.first_items(25) {
    match step {
      :signal => screen.press(" ")
      :previous => screen.press(left)
      :next => screen.press(right)
      :pause => screen.press("p")
      :enter => screen.press("\r")
      :retry => screen.press("r")
      :wait(ticks) => screen.skip(ticks)
      :resize(columns, rows) => screen.session.resize((columns, rows / 4))
    }

    _ = screen.text()
    today = screen.app.day
    tally = today.tally()
    expect tally.landed + tally.lost + tally.aboard == today.canoes.sum(boat => boat.load)
    expect match screen.app.chosen {
      some(index) => today.canoes[index].stage is :waiting
      none => today.canoes.all(boat => boat.stage is not :waiting)
    }
  }
}

// The pictures' own tests compare them with the sea. This one is about what they're given.
test "the screen shows the day that's being played, as it is now" {
  number: season.DayNumber = each(1, 4, 5)
  sight: season.Sight = if number == 5 { :foggy } else { :clear }
  var screen = Screen.new(number, seed: 1, size: usual_window)
  screen.press("\r")
  screen.press("2 ")
  for _ in 0..12 {
    screen.skip(131)
    today = copy screen.app.day
    var strip = Frame.new((80, 6)), water = Frame.new((80, 11))
    spyglass.draw(edit strip, today.sea, today.now, sight)
    scene.draw(edit water, today, 2, sight)

    shown = pictures.read_back(screen.frame())
    expect shown.cells[2..8] == pictures.read_back(strip).cells
    expect shown.cells[8..19] == pictures.read_back(water).cells
    expect shown.line(0).ends_with(board.tally_line(today.tally()))
    expect shown.line(1).ends_with("Dusk in {150 - today.now / 20}s")
  }
}

test "the card that's lit is the canoe that Space will signal" {
  var screen = Screen.new(3, seed: 1, size: usual_window)
  screen.press("\r")
  (key, title) = each((right, "2 Petrel"), (left, "5 Pelican"), ("4", "4 Heron"))
  screen.press(key)
  expect ui.highlighted_text(screen.frame()).contains(title)
  screen.press(" ")
  expect screen.app.day.canoes[title[0] - '1'].stage == :crossing(0)
}

type Key = Int where 0 <= it <= 12

test "only the clock and Space change the day, whatever else is pressed" (steps: List<(Key, u8)>) {
  keys = [" ", " ", " ", left, right, "1", "2", "3", "4", "5", "p", "\r", "x"]
  var screen = Screen.new(3, seed: 1, size: usual_window)
  screen.press("\r")
  var model = copy screen.app.day, is_paused = false
  for (key, ticks) in steps.first_items(10) {
    if keys[key] == " " and not is_paused and screen.app.chosen is some(index) {
      model.signal(index) catch _ {}
    }

    if keys[key] == "p" { is_paused = not is_paused }
    if keys[key] == "\r" { is_paused = false }
    screen.press(keys[key])

    // One tick comes from the timer, and the rest are quicker without a frame each.
    screen.wait(1)
    screen.skip(ticks / 4)
    if not is_paused { tries.wait(edit model, 1 + ticks / 4) }

    expect screen.app.day == model
  }
}

test "every dialog fits whole in the smallest window, all through a season" {
  set_time_limit(120s)
  var screen = Screen.new()
  for number in 1..=season.last_day {
    next = if number < season.last_day { "n next day" } else { "" }
    screen.expect_whole([season.plan(number).advice, "The score to match", "enter begin"])
    screen.finish([500ms])
    screen.press("r")
    screen.expect_whole([season.plan(number).advice, "Your best so far", "enter begin", next])
    screen.press("\rp")
    screen.expect_whole(["p go on", "r start the day again", "e end the day", next])

    // The longest evening has a verdict of two lines, and a best that stands.
    screen.finish([])
    ledger = squeezed(report.ledger(screen.app.outcomes()).join(" "))
    screen.expect_whole([
      "Night has fallen",
      "muttering.",
      "stands.",
      ledger,
      "r try this day again",
      "l look back",
    ])

    screen.press("l")
    screen.finish([])
    screen.expect_whole(["Night has fallen", "Practice made 0 coins.", ledger, "l look back"])
    expect screen.shows("{title(screen.app)} · Practice") and not screen.shows("…")
    screen.press("\r")
  }

  expect screen.app.outcomes().size == 5 and screen.shows("The season is over")
}

test "with 16 colors, I can see the fog, a spill and a look back" {
  var screen = Screen.new(5, size: usual_window)
  screen.press("\r")
  foggy = pictures.on_terminal(screen.frame(), :ansi16)
  expect foggy.hidden() == "" and foggy.line(2).contains("13s out: fog") and foggy.has("░", 8, 19)

  // The scene's top row has fog on the left, and clear sky over the bar.
  expect foggy.cells[8][0].style.background != foggy.cells[8][60].style.background

  screen.wait(20)
  screen.press(" ")
  while screen.app.day.tally().lost == 0 { screen.app.tick() }
  spill = pictures.on_terminal(screen.frame(), :ansi16)
  expect spill.hidden() == "" and spill.has("●", 8, 19)

  screen.pause_at(25s, [])
  screen.press("el")
  replay = pictures.on_terminal(screen.frame(), :ansi16)
  expect replay.hidden() == ""
  for part in ["13s out", "newest first", "_ _ _", "0 s ·", "█ safe"] {
    expect replay.has(part, 0, 24)
  }
}

test "nothing is drawn in its own background's color, on any screen or terminal" (
  seed: Int,
  number: season.DayNumber,
  extra: (u8, u8),
  waits: [u8; 6],
) {
  set_time_limit(120s)
  size = (76 + extra.0 % 40, 20 + extra.1 % 16)
  var screen = Screen.new(number, seed: seed, size: size)
  screen.expect_all_visible()
  screen.press("\r")
  for ticks in waits {
    screen.press(" ")
    screen.skip(Int(ticks) + 1)
    screen.expect_all_visible()
  }

  // The pause, the evening, a look back, a practice and a window that's too small.
  for key in ["p", "e", "l", "\r"] {
    screen.press(key)
    screen.expect_all_visible()
  }

  screen.session.resize((75, 20))
  screen.expect_all_visible()
}

test "with no colors, fog isn't sky or sand, and the log shows which waves broke" {
  var screen = Screen.new(5, size: usual_window)
  screen.press("\r")
  shown = pictures.on_terminal(screen.frame(), :no_color)

  // The scene's first 20 columns are in the fog, and its last is the beach, with sky above that.
  (sky, sand) = (shown.cells[8][79], shown.cells[18][79])
  for row in 8..19 {
    expect not shown.cells[row][..20].any(cell => cell == sky or cell == sand)
  }

  // The log's newest wave passed over the bar, and the one before it broke.
  expect shown.cells[7][45].glyph == '█' and shown.cells[7][46] != shown.cells[7][45]
}

test "I match the lookout by signaling 0.75 seconds after her calls, and can beat her if I'm quick" {
  var screen = Screen.new(seed: 18)
  expect screen.dialog().contains("The score to match is 176 coins.")
  screen.play([(5.5s, "2 "), (27.5s, "3 "), (49.2s, "1 ")])
  screen.expect_whole(["You matched the old lookout!", "1 A gentle swell 19 0 0 176 176"])
  screen.press("r")
  screen.play([(4.75s, "2 "), (26.8s, "3 "), (36.5s, "1 ")])
  screen.expect_whole(["You beat the old lookout!", "1 A gentle swell 19 0 0 180 176"])
}
