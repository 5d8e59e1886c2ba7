// What can be seen on a terminal with few colors, or none.
import ./pictures
import ./screens { Screen, usual_window }
import ./season

test "with 16 colors, I can see the fog, a spill and a look back" {
  var screen = Screen.new(5, size: usual_window)
  screen.press("\r")
  foggy = pictures.on_terminal(screen.frame(), :ansi16)
  expect foggy.hidden() == "" and foggy.line(2).contains("13s out: fog") and foggy.has("░", 8, 19)

  // The scene's top row has fog on the left, and clear sky over the bar.
  expect foggy.cells[8][0].style.background != foggy.cells[8][60].style.background

  screen.wait(20)
  screen.press(" ")
  while screen.app.day.tally().lost == 0 { screen.app.tick() }
  spill = pictures.on_terminal(screen.frame(), :ansi16)
  expect spill.hidden() == "" and spill.has("●", 8, 19)

  screen.pause_at(25s, [])
  screen.press("el")
  replay = pictures.on_terminal(screen.frame(), :ansi16)
  expect replay.hidden() == ""
  for part in ["13s out", "newest first", "_ _ _", "0 s ·", "█ safe"] {
    expect replay.has(part, 0, 24)
  }
}

test "with no colors, fog isn't sky or sand, and the log shows which waves broke" {
  var screen = Screen.new(5, size: usual_window)
  screen.press("\r")
  shown = pictures.on_terminal(screen.frame(), :no_color)

  // The scene's first 20 columns are in the fog, and its last is the beach, with sky above that.
  (sky, sand) = (shown.cells[8][79], shown.cells[18][79])
  for row in 8..19 {
    expect not shown.cells[row][..20].any(cell => cell == sky or cell == sand)
  }

  // The log's newest wave passed over the bar, and the one before it broke.
  expect shown.cells[7][45].glyph == '█' and shown.cells[7][46] != shown.cells[7][45]
}

test "nothing is drawn in its own background's color, on any screen or terminal" (
  seed: Int,
  number: season.DayNumber,
  extra: (u8, u8),
  waits: [u8; 6],
) {
  set_time_limit(120s)
  size = (76 + extra.0 % 40, 20 + extra.1 % 16)
  var screen = Screen.new(number, seed: seed, size: size)
  screen.expect_all_visible()
  screen.press("\r")
  for ticks in waits {
    screen.press(" ")
    screen.skip(Int(ticks) + 1)
    screen.expect_all_visible()
  }

  // The pause, the evening, a look back, a practice and a window that's too small.
  for key in ["p", "e", "l", "\r"] {
    screen.press(key)
    screen.expect_all_visible()
  }

  screen.session.resize((75, 20))
  screen.expect_all_visible()
}
