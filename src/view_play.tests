// A day in play: the clock, and the keys that choose and signal.
import extra/term_ui as ui
import extra/tui { Color }
import ./canoe
import ./pictures
import ./screens { Screen, gannet_at, left, right, usual_window }
import ./season
import ./tries

test "the waves move by themselves" {
  var screen = Screen.new(seed: 1, size: usual_window)
  screen.press("\r")
  before = screen.text()
  screen.wait(10)
  expect screen.app.day.now == 10 and screen.text() != before
}

test "a second on a card or a float is a real second" {
  var screen = Screen.new(seed: 1, size: usual_window)
  screen.press("\r")
  for _ in 0..300 {
    screen.session.advance(10ms)
    _ = screen.text()
  }

  expect screen.app.day.now == 60 and screen.shows("Dusk in 147s")
}

test "a timer that's late doesn't jump the game ahead" {
  var screen = Screen.new(seed: 1, size: usual_window)
  screen.press("\r")
  screen.session.advance(5s)
  _ = screen.text()
  expect screen.app.day.now == 1
}

test "the time until dusk turns red for its last 20 seconds" {
  (time, words, color): (Duration, Str, Color) =
    each((129.95s, "Dusk in 21s", :usual), (130s, "Dusk in 20s", :red))

  var screen = Screen.new()
  screen.press("\r")
  screen.skip(tries.ticks(time))
  corner = pictures.read_back(screen.frame()).strip(76 - words.size, words.size)
  expect corner.line(1) == words and corner.cells[1].all(cell => cell.style.color == color)
}

test "Space signals the chosen canoe, and a press while the gap is in use is forgotten" {
  var screen = Screen.new(seed: 1, size: usual_window)
  screen.press("\r")
  screen.press("2  ")
  expect screen.shows("Gannet must wait")
  screen.wait(canoe.ticks_to(screen.app.day.canoes[1].load, 0))
  expect screen.app.day.canoes.map(boat => boat.stage is :waiting) == [true, false, true]
  expect screen.shows("Petrel lands")
}

test "the choice skips canoes that have gone, and wraps around" {
  var screen = Screen.new(seed: 1, size: usual_window)
  screen.press("\r")
  screen.press("2 2")
  expect screen.app.chosen == 2
  screen.press(left)
  expect screen.app.chosen == 0
  screen.press(right + right + "5")
  expect screen.app.chosen == 0
}

test "the card that's lit is the canoe that Space will signal" {
  var screen = Screen.new(3, seed: 1, size: usual_window)
  screen.press("\r")
  (key, title) = each((right, "2 Petrel"), (left, "5 Pelican"), ("4", "4 Heron"))
  screen.press(key)
  expect ui.highlighted_text(screen.frame()).contains(title)
  screen.press(" ")
  expect screen.app.day.canoes[title[0] - '1'].stage == :crossing(0)
}

test "the status line says when every canoe has had its signal" {
  var screen = Screen.new()
  screen.pause_at(29s, gannet_at(26s))
  screen.press("p")
  expect screen.status_line() == "Every canoe has had its signal."
}

type Key = Int where 0 <= it <= 12

test "only the clock and Space change the day, whatever else is pressed" (steps: List<(Key, u8)>) {
  keys = [" ", " ", " ", left, right, "1", "2", "3", "4", "5", "p", "\r", "x"]
  var screen = Screen.new(3, seed: 1, size: usual_window)
  screen.press("\r")
  var model = copy screen.app.day, is_paused = false
  for (key, ticks) in steps.first_items(10) {
    if keys[key] == " " and not is_paused and screen.app.chosen is some(index) {
      model.signal(index) catch _ {}
    }

    if keys[key] == "p" { is_paused = not is_paused }
    if keys[key] == "\r" { is_paused = false }
    screen.press(keys[key])

    // One tick comes from the timer, and the rest are quicker without a frame each.
    screen.wait(1)
    screen.skip(ticks / 4)
    if not is_paused { tries.wait(edit model, 1 + ticks / 4) }

    expect screen.app.day == model
  }
}

type Step = signal | previous | next | pause | enter | retry | wait(u8) | resize(u8, u8)

test "no keys or sizes upset the count of baskets" (number: season.DayNumber, steps: List<Step>) {
  set_time_limit(120s)
  var screen = Screen.new(number, seed: 1, size: usual_window)
  screen.press("\r")
  for step in steps.first_items(25) {
    match step {
      :signal => screen.press(" ")
      :previous => screen.press(left)
      :next => screen.press(right)
      :pause => screen.press("p")
      :enter => screen.press("\r")
      :retry => screen.press("r")
      :wait(ticks) => screen.skip(ticks)
      :resize(columns, rows) => screen.session.resize((columns, rows / 4))
    }

    _ = screen.text()
    today = screen.app.day
    tally = today.tally()
    expect tally.landed + tally.lost + tally.aboard == today.canoes.sum(boat => boat.load)
    expect match screen.app.chosen {
      some(index) => today.canoes[index].stage is :waiting
      none => today.canoes.all(boat => boat.stage is not :waiting)
    }
  }
}
