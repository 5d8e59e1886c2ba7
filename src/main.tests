// These tests run the real main on a fake terminal. Time is simulated, so waiting takes no time.
import sockets { FakeSignals }
import system { FakeEnv, FakeLog, FakeStdin, FakeStdout }
import tasks
import unix { FakeTerminal }
import extra/tui
import ./pictures { squeezed }
import ./tries { wait_for_evening }

with Env = FakeEnv.new(),
  Log = FakeLog.new(),
  Signals = FakeSignals.new(),
  Stdin = FakeStdin { input: [], stays_open: true },
  Stdout, Console = FakeStdout.new(),
  Terminal = FakeTerminal.new()

test "q quits, and the terminal is put back" {
  // If the q were lost, the program would rightly keep running.
  run_as_written()
  Stdin.after(2s, "q")
  expect main() == 0 and Terminal.mode is :normal
  expect Stdout.out.contains("quit")
}

test "Ctrl-C isn't a success" {
  run_as_written()
  Stdin.after(1s, "\x03")
  expect main() == 130
}

test "the terminal is put back after SIGTERM" {
  run_as_written()  // If the signal were lost, the program would rightly keep running.
  Signals.after(1s, :term)
  _ = main()
  expect Terminal.mode is :normal and Signals.exit_signal == :term
}

test "it says so if there's no terminal" {
  Terminal.attached = false
  expect main() == 1 and Log.lines.any(line => line.contains("can't use the terminal"))
}

test "quitting in the middle of a day counts the baskets still aboard" {
  run_as_written()
  Env.arguments = ["--seed", "1", "--day", "2"]
  Stdin.after(1s, "\r")
  Stdin.after(2s, "qq")
  expect main() == 0

  aboard = season.deal(1, 2).day.tally().aboard
  rows = Stdout.out.utf8_lossy().lines().map(squeezed)
  expect rows.any(row => row.ends_with("seed 1"))
  expect rows.any(row => row.starts_with("2 Full nets 0 0 {aboard} 0 "))
}

test "the seed is printed if I start the first day again, and then quit" {
  run_as_written()
  Env.arguments = ["--seed", "8"]
  Stdin.after(1s, "\r")
  Stdin.after(2s, "prq")
  expect main() == 0
  expect Stdout.out.ends_with("Waiting Beyond the Breakers, seed 8\n")
}

table Key | typed: Str {
  enter   | "\r"
  signal  | " "
  pause   | "p"
  retry   | "r"
  quit    | "q"
}

test "however the game is left, it prints the seed" (
  seed: Int,
  number: season.DayNumber,
  keys: List<Key>,
  is_terminated: Bool,
) {
  run_as_written()
  Env.arguments = ["--seed={seed}", "--day={number}"]
  for at, key in keys.first_items(8) { Stdin.after(60ms * (at + 1), key.typed) }
  if is_terminated { Signals.after(600ms, :term) } else { Stdin.after(600ms, "\x03") }
  _ = main()
  expect Stdout.out.contains("Waiting Beyond the Breakers, seed {seed}\n")
}

test "a day that the season doesn't have is refused" {
  Env.arguments = ["--day", each("0", "6", "x")]
  expect main() == 2
}

// Between two times, the terminal needs `lag` to take each frame. It catches up at the end.
data SlowSpell { from: Duration, to: Duration, lag: Duration }

type SlowTerminal { start: MonotonicTime, spells: List<SlowSpell> }

SlowTerminal is Stdout {
  forward write, flush

  fn write_unbuffered(self, data: [u8], more_ms: Int) -> Stdout.write_unbuffered {
    now = Clock.monotonic() - @start
    if @spells.first_where(it => it.from <= now < it.to) is some(spell) {
      if tasks.sleep(min(spell.lag, spell.to - now)) is not :woke { return :canceled }
    }

    Stdout.write_unbuffered(data, more_ms)
  }
}

fn run_slowly(edit app: App, take spells: List<SlowSpell>) {
  _ = with Stdout = SlowTerminal { start: Clock.monotonic(), spells } { run_on_screen(edit app) }
}

test "the day waits for a terminal that has stalled, and then goes on" {
  run_as_written()
  var app = App.new(8, 1)
  Stdin.after(1s, "\r ")
  Stdin.after(13s, "qq")
  run_slowly(edit app, [SlowSpell { from: 2s, to: 12s, lag: 10s }])

  // A second was seen on each side of the stall, give or take the tick at each of its ends.
  expect 39 <= app.day.now <= 41
}

test "a replay waits for a terminal that has stalled, too" {
  run_as_written()
  var app = App.new(8, 1)
  app.play()
  wait_for_evening(edit app)
  Stdin.after(1s, "l ")
  Stdin.after(13s, "q")
  run_slowly(edit app, [SlowSpell { from: 2s, to: 12s, lag: 10s }])
  expect app.replay is some(replay) and 39 <= replay.moment <= 41
}

// Every screen that the terminal has shown, in order.
fn screens_shown() -> List<Text> {
  var pane = tui.Pane.new(80, 24, 0), screens = List<Text>()
  for call in Stdout.write_unbuffered.calls {
    _ = pane.push(call.args.data)
    screens.push(pane.frame(0).text())
  }

  screens
}

test "however slow the terminal is, it shows every tick that's played" (delays: [(u8, u8); 3]) {
  run_as_written()
  var app = App.new(8, 2)
  var model = copy app, spells = List<SlowSpell>()
  for at, (late, lag) in delays {
    from = 2s * at + 4ms * late
    spells.push(SlowSpell { from, to: 2s * (at + 1), lag: 50ms + 8ms * lag })
  }

  Stdin.after(100ms, "\r")
  Stdin.after(6520ms, "qq")
  run_slowly(edit app, spells)

  // The terminal was quick for the last half second.
  expect app.day.now >= 10
  screens = Set.of(screens_shown())
  var session = ui.Session.new((80, 24))
  model.play()

  // The last tick may come together with the key that quits, and nothing is drawn after that.
  while model.day.now < app.day.now - 1 {
    model.tick()
    frame =
      session.render((edit provider) => with ui.View = edit provider { view.show(edit model) })
    expect screens.has(frame.text())
  }
}

// Types one try at day 1 of seed 20, from its briefing at `start`. Each signal is given by its
// second, and the canoes go in order: Tern, Petrel and Gannet.
fn type_try(start: Duration, signals: [Duration]) {
  Stdin.after(start, "\r")
  for at in signals { Stdin.after(start + at + 10ms, " ") }
}

// The rows of the ledger that was printed on leaving, with one space between their words.
fn printed_rows() -> List<Text> {
  output = Stdout.out.utf8_lossy()
  (_, some(printed)) = output.cut_text("Breakers, seed 20\n") else panic("no seed was printed")
  printed.lines()[1..].map(squeezed)
}

type Exit = quit | ctrl_c | terminate | hang_up

fn leave(exit: Exit, at: Duration) {
  match exit {
    :quit => Stdin.after(at, "qq")
    :ctrl_c => Stdin.after(at, "\x03")
    :terminate => Signals.after(at, :term)
    :hang_up => Signals.after(at, :hup)
  }
}

test "a finished day is printed, however and wherever I leave the next try" {
  set_time_limit(120s)
  run_as_written()
  Env.arguments = ["--seed", "20"]
  type_try(1s, [500ms, 12s, 26s])
  Stdin.after(45s, each("r", "r\r ", "r\r p", "r\r pr"))
  leave(each(Exit.all), 46s)
  _ = main()
  expect printed_rows() == ["1 A gentle swell 18 0 0 180 172"]
}

test "a try that's given up doesn't replace a finished one, even if it has earned more" {
  set_time_limit(120s)
  run_as_written()
  Env.arguments = ["--seed", "20"]
  (has_finished, row) = each((true, "0 0 18 0 172"), (false, "8 0 10 80 172"))
  if has_finished {
    type_try(1s, [])
    Stdin.after(155s, "r")
  }

  type_try(156s, [500ms])
  leave(:ctrl_c, 176s)
  expect main() == 130
  expect screens_shown().any(screen => screen.contains("8 landed · 0 lost · 10 aboard · 80 coins"))
  expect printed_rows() == ["1 A gentle swell {row}"]
}

test "the first day in README.md prints what it shows, at either end of her first call" {
  run_as_written()
  Env.arguments = ["--seed", "20"]
  type_try(1s, [each(100ms, 9.8s)])
  Stdin.after(30s, "peq")
  expect main() == 0
  expect Stdout.out.ends_with("""
    Waiting Beyond the Breakers, seed 20
    Day                  Landed     Lost   Aboard    Coins  Lookout
    1 A gentle swell          8        0       10       80      172

    """)
}

test "a day that I've ended early is printed" {
  run_as_written()
  Env.arguments = ["--seed", "20"]
  type_try(1s, [500ms, 12s])
  Stdin.after(31010ms, "pe")
  Stdin.after(32s, each("q", "rq"))
  expect main() == 0 and Stdout.out.contains("You left 4 baskets at sea.")
  expect printed_rows() == ["1 A gentle swell 14 0 4 140 172"]
}

test "a season that starts on a later day has the opening briefing, and prints just its days" {
  run_as_written()
  Env.arguments = ["--seed", "20", "--day", "3"]
  (Terminal.columns, Terminal.rows) = (76, 20)
  Stdin.after(1s, "\rpe\r\rpeq")
  expect main() == 0
  expect screens_shown()[0].contains("╭ Waiting Beyond the Breakers ─")
  expect printed_rows()
    == ["3 A third swell 0 0 37 0 256", "4 Spring tide 0 0 38 0 316", "Season 0 0 75 0 572"]
}

test "in a window that has become too small, one q quits and prints the day so far" {
  run_as_written()
  Env.arguments = ["--seed", "20"]
  (Terminal.columns, Terminal.rows) = (76, 20)
  Stdin.after(1s, "\r")
  Terminal.after(2s, 75, 20)
  Signals.after(2s, :winch)
  Stdin.after(3s, "q")
  expect main() == 0
  expect printed_rows() == ["1 A gentle swell 0 0 18 0 172"]
}

test "after n, quitting prints just the day that was kept" {
  set_time_limit(120s)
  run_as_written()
  Env.arguments = ["--seed", "20"]
  type_try(1s, [500ms, 12s, 24s])
  Stdin.after(45s, "r\rpnnq")
  expect main() == 0
  expect printed_rows() == ["1 A gentle swell 16 2 0 160 172"]
}

test "the day's row is printed, however and wherever I leave a look back or a better practice" {
  set_time_limit(120s)
  run_as_written()
  Env.arguments = ["--seed", "20"]
  type_try(1s, [500ms, 12s, 24s])
  Stdin.after(37s, "l")

  // The practice takes over at 24 seconds, and signals Gannet at 26.
  type_try(38s, [2s])
  Stdin.after(52s, each("", "l3", "l3\r", "l3\rp"))
  leave(each(Exit.all), 53s)
  _ = main()
  expect Stdout.out.contains("Practice made 180 coins.")
  expect printed_rows() == ["1 A gentle swell 16 2 0 160 172"]
}

test "the labels and the dashed lines can be seen, whatever colors the terminal says it has" {
  run_as_written()
  Env.arguments = ["--seed", "20"]
  Env.vars = Map.of_pairs(
    each(
      [("TERM", "xterm")],
      [("TERM", "screen")],
      [("TERM", "linux")],
      [("TERM", "xterm-256color")],
      [("TERM", "xterm-256color"), ("COLORTERM", "truecolor")],
      [("TERM", "xterm"), ("NO_COLOR", "1")],
    )
  )
  (columns, rows) = each((80, 24), (76, 20))
  (Terminal.columns, Terminal.rows) = (columns, rows)
  Stdin.after(1s, "\r")
  leave(:ctrl_c, 1510ms)
  _ = main()

  var pane = tui.Pane.new(columns, rows, 0)
  for call in Stdout.write_unbuffered.calls { _ = pane.push(call.args.data) }
  shown = pictures.read_back(pane.frame(0))
  expect shown.hidden() == ""
  for label in ["13s out", "10s out", "7s out", "Waves at the bar, newest first"] {
    expect shown.line(2).contains(label)
  }

  // Each float and the log have a line below their titles, and the scene's is below them.
  scene_top = 2 + rows / 4
  for left in [0, 15, 30, 45] {
    expect ["__", "--", "¯¯"].any(dashes => shown.strip(left, 11).has(dashes, 3, scene_top))
  }

  expect ["_ _", "- -", "¯ ¯"].any(dashes => shown.has(dashes, scene_top, rows - 5))
}
