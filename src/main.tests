// These tests run the real main on a fake terminal. Time is simulated, so waiting takes no time.
import sockets { FakeSignals }
import system { FakeEnv, FakeLog, FakeStdin, FakeStdout }
import tasks
import unix { FakeTerminal }

with Env = FakeEnv.new(),
  Log = FakeLog.new(),
  Signals = FakeSignals.new(),
  Stdin = FakeStdin { input: [], stays_open: true },
  Stdout, Console = FakeStdout.new(),
  Terminal = FakeTerminal.new()

test "q quits, and the terminal is put back" {
  // If the q were lost, the program would rightly keep running.
  run_as_written()
  Stdin.after(2s, "q")
  expect main() == 0 and Terminal.mode is :normal
  expect Stdout.out.contains("quit")
}

test "Ctrl-C isn't a success" {
  run_as_written()
  Stdin.after(1s, "\x03")
  expect main() == 130
}

test "the terminal is put back after SIGTERM" {
  run_as_written()  // If the signal were lost, the program would rightly keep running.
  Signals.after(1s, :term)
  _ = main()
  expect Terminal.mode is :normal and Signals.exit_signal == :term
}

test "it says so if there's no terminal" {
  Terminal.attached = false
  expect main() == 1 and Log.lines.any(line => line.contains("can't use the terminal"))
}

test "quitting in the middle of a day counts the baskets still aboard" {
  run_as_written()
  Env.arguments = ["--seed", "1", "--day", "2"]
  Stdin.after(1s, "\r")
  Stdin.after(2s, "qq")
  expect main() == 0

  aboard = season.deal(1, 2).day.tally().aboard
  rows = Stdout.out.utf8_lossy().lines().map(line => line.words().list().join(" "))
  expect rows.any(row => row.ends_with("seed 1"))
  expect rows.any(row => row.starts_with("2 Full nets 0 0 {aboard} 0 "))
}

test "a day that the season doesn't have is refused" {
  Env.arguments = ["--day", each("0", "6", "x")]
  expect main() == 2
}

// A terminal that takes no output between two times.
type Stalled { from: MonotonicTime, to: MonotonicTime }

Stalled is Stdout {
  forward write, flush

  fn write_unbuffered(self, data: [u8], more_ms: Int) -> Stdout.write_unbuffered {
    now = Clock.monotonic()
    if @from <= now < @to and tasks.sleep(@to - now) is not :woke { return :canceled }
    Stdout.write_unbuffered(data, more_ms)
  }
}

test "the day waits for a terminal that has stalled, and then goes on" {
  run_as_written()
  var app = App.new(8, 1)
  start = Clock.monotonic()
  Stdin.after(1s, "\r ")
  Stdin.after(13s, "qq")
  _ = with Stdout = Stalled { from: start + 2s, to: start + 12s } { run_on_screen(edit app) }

  // A second was seen on each side of the stall, give or take the tick at each of its ends.
  expect 39 <= app.day.now <= 41
}
