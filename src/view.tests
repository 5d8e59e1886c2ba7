// A Session runs the view with no terminal.

type Screen { app: App, session: ui.Session }

fn Screen.new() -> Screen {
  var screen = Screen { app: App.new(), session: ui.Session.new((80, 24)) }
  _ = screen.text()
  screen
}

fn Screen.text(edit self) -> Text {
  edit app = @app
  @session.render((edit provider) => with ui.View = edit provider { show(edit app) }).text()
}

fn Screen.wait(edit self, ticks: Int) {
  for _ in 0..ticks {
    @session.advance(tick)
    _ = @text()
  }
}

fn Screen.press(edit self, keys: Str) {
  @session.send_keys(keys)
  _ = @text()
}

const left = "\x1b[D"
const right = "\x1b[C"

test "the waves move by themselves" {
  var screen = Screen.new()
  before = screen.text()
  screen.wait(10)
  expect screen.app.day.now == 10 and screen.text() != before
}

test "Space signals the chosen canoe, and a press while the gap is in use is forgotten" {
  var screen = Screen.new()
  screen.press("2  ")
  expect screen.text().contains("Gannet must wait")
  screen.wait(300)
  expect screen.app.day.canoes.map(boat => boat.stage is :waiting) == [true, false, true]
  expect screen.text().contains("Petrel lands")
}

test "the choice skips canoes that have gone, and wraps around" {
  var screen = Screen.new()
  screen.press("2 2")
  expect screen.app.chosen == 2
  screen.press(left)
  expect screen.app.chosen == 0
  screen.press(right + right + "5")
  expect screen.app.chosen == 0
}
