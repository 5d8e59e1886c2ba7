// A Session runs the view with no terminal.

type Screen { app: App, session: ui.Session }

fn Screen.new() -> Screen {
  var screen = Screen { app: App.new(), session: ui.Session.new((80, 24)) }
  _ = screen.text()
  screen
}

fn Screen.text(edit self) -> Text {
  edit app = @app
  @session.render((edit provider) => with ui.View = edit provider { show(edit app) }).text()
}

fn Screen.wait(edit self, ticks: Int) {
  for _ in 0..ticks {
    @session.advance(tick)
    _ = @text()
  }
}

test "the waves move by themselves" {
  var screen = Screen.new()
  before = screen.text()
  screen.wait(10)
  expect screen.app.now == 10 and screen.text() != before
}
