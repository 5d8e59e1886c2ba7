// The game on a screen with no terminal. The view's tests press its keys, and read what it shows.
import extra/term_ui as ui
import extra/tui { Frame }
import ./app { App }
import ./lookout
import ./pictures { squeezed }
import ./season { DayNumber }
import ./tries
import ./view

pub const left = "\x1b[D"
pub const right = "\x1b[C"

pub const smallest_window = (76, 20)
pub const usual_window = (80, 24)

pub data Screen { app: App, session: ui.Session }

// A day's briefing. On day 1 of seed 20, Tern has 8 baskets, Petrel 6 and Gannet 4.
pub fn Screen.new(
  number: DayNumber = 1,
  seed: Int = 20,
  size: (Int, Int) = smallest_window,
) -> Screen {
  Screen { app: App.new(seed, number), session: ui.Session.new(size) }
}

// Reading the screen

pub fn Screen.frame(edit self) -> Frame {
  edit app = @app
  @session.render((edit provider) => with ui.View = edit provider { view.show(edit app) })
}

pub fn Screen.text(edit self) -> Text { @frame().text() }

pub fn Screen.shows(edit self, part: Str) -> Bool { @text().contains(part) }

// What's inside the dialog's border, on one line, with one space between its words.
pub fn Screen.dialog(edit self) -> Text {
  text = @text()
  squeezed(text.lines().filter_map(line => line.split_text("│").get(1)).join(" "))
}

pub fn Screen.dialog_title(edit self) -> Text {
  text = @text()
  top = text.cut_text("╭").1 else panic("no dialog is open")
  squeezed(top.cut_text("╮").0.replace("─", ""))
}

// The three lines of a canoe's card, by its number.
pub fn Screen.card(edit self, number: Size) -> List<Text> {
  picture = pictures.read_back(@frame())
  width = picture.columns / 5
  column = picture.strip((number - 1) * width, width)
  List.filled_by(3, line => squeezed(column.line(picture.rows - 5 + line)))
}

// It's the line above the keys.
pub fn Screen.status_line(edit self) -> Text {
  frame = @frame()
  copy pictures.read_back(frame).line(frame.rows - 2).trim_end()
}

// Keys and time

pub fn Screen.press(edit self, keys: Str) {
  @session.send_keys(keys)
  _ = @text()
}

// Lets the view's own timer run, with a frame for each tick.
pub fn Screen.wait(edit self, ticks: Int) {
  for _ in 0..ticks {
    @session.advance(50ms)
    _ = @text()
  }
}

// Lets the day run with no frames, which is much quicker.
pub fn Screen.skip(edit self, ticks: Int) {
  for _ in 0..ticks { @app.tick() }
}

// Playing a try

// Plays from the briefing or a look back, pressing these keys at these times of day, until the
// evening or a pause.
pub fn Screen.play(edit self, presses: [(Duration, Str)]) {
  @press("\r")
  while @app.phase is :playing {
    for (time, keys) in presses {
      if tries.ticks(time) == @app.day.now { @press(keys) }
    }

    @app.tick()
  }
}

// Plays to the evening, pressing Space at each of these times.
pub fn Screen.finish(edit self, signals: [Duration]) { @play(signals.map(at => (at, " "))) }

// Does the same, but only until it pauses at `time`.
pub fn Screen.pause_at(edit self, time: Duration, signals: [Duration]) {
  @play(signals.map(at => (at, " ")) + [(time, "p")])
}

// Plays from the briefing to the evening with the lookout's own signals, typed as keys.
pub fn Screen.play_well(edit self) {
  @press("\r")
  while @app.phase is :playing {
    next = @app.day.canoes.find_max_by(boat => if boat.stage is :waiting { boat.load } else { 0 })
    if next is some(index) and lookout.calls(@app.day, index) {
      @wait(15)
      @press("{index + 1} ")
    }

    @wait(1)
  }
}

// Tries at day 1 of seed 20

// Tern and Petrel land everything. Gannet does at 26 seconds, and loses two baskets at 24.
pub fn gannet_at(time: Duration) -> [Duration; 3] { [500ms, 12s, time] }

// The look back over a try with these signals.
pub fn looking_back(signals: [Duration]) -> Screen {
  var screen = Screen.new()
  screen.finish(signals)
  screen.press("l")
  screen
}

// The evening of a try that was ended at 30 seconds, with Tern and Petrel home.
pub fn without_gannet() -> Screen {
  var screen = Screen.new()
  screen.pause_at(30s, [500ms, 12s])
  screen.press("e")
  screen
}

// Checks

pub fn Screen.ignores(edit self, key: Str) -> Bool {
  shown = @text()
  before = copy @app
  @press(key)
  @app == before and @text() == shown
}

// What only some screens offer, with its key and the words that show that it's listed.
pub table Offer | key: Str | listing: Str {
  next_day      | "n"      | "n next day"
  end_day       | "e"      | "end the day"
  look_back     | "l"      | "look back"
  practice      | "\r"     | "enter"
}

// Whether the key does nothing here, and isn't listed.
pub fn Screen.withholds(edit self, offer: Offer) -> Bool {
  @ignores(offer.key) and not @shows(offer.listing)
}

pub fn Screen.is_stopped_at(edit self, seconds: Str) -> Bool {
  @wait(3)
  @shows("Look back: {seconds} s") and @shows("space play")
}

// The dialog has all of these parts, and nothing in it is cut off.
pub fn Screen.expect_whole(edit self, parts: [Str]) {
  (text, inside) = (@text(), @dialog())
  expect text.contains("╭") and text.contains("╯") and not inside.contains("…")
  for part in parts { expect inside.contains(part) }
  expect inside.ends_with("q quit")
}

// Whatever colors the terminal has, it shows every character of the frame, and none is hidden.
pub fn Screen.expect_all_visible(edit self) {
  frame = @frame()
  drawn = pictures.read_back(frame)
  for palette in pictures.palettes {
    shown = pictures.on_terminal(frame, palette)
    expect (palette, shown.hidden()) == (palette, "")
    for row in 0..drawn.rows { expect shown.line(row) == drawn.line(row) }
  }
}
