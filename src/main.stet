// breakers
//
// Plays Waiting Beyond the Breakers on the whole terminal.
import cli
import io
import screen_io { ScreenIo }
import terminal
import extra/term_ui as ui
import ./app { App }
import ./backlog { Backlog }
import ./report
import ./season
import ./view

// Read the swells, and signal each canoe home in a lull.
data Options {
  seed: Int?,                 // play the season with this number again
  day: season.DayNumber = 1,  // start on this day
}

Options is cli.Cli {}

// A fresh season's seed is short enough to pass on to a friend.
const fresh_seeds = 100_000

// How long the program has to finish after a signal such as SIGTERM.
const time_to_stop = 5s

// Takes over the terminal, runs the view until it ends, and then puts the terminal back.
fn run_on_screen(edit app: App) -> ui.Ending {
  (ending, received) = terminal.full_screen(time_to_stop, screen => with ScreenIo = screen.io() {
    with Backlog = backlog.Frames {}, ScreenIo = backlog.WatchedScreen {} {
      ui.run(edit app, (edit draft, edit provider) => with ui.View = edit provider {
        view.show(edit draft, is_behind: Backlog.is_waiting())
      })
    }
  })

  // If a signal stopped the program, it exits by that signal once main has returned.
  if received is some(signal) { Signals.exit_with_signal(signal) }
  ending
}

fn main() -> u8 {
  options = cli.read<Options>("breakers") catch e { return cli.report(e) }
  var app = App.new(options.seed else Random.below(fresh_seeds), options.day)
  ending = run_on_screen(edit app) catch e {
    return io.report(1, "breakers: can't use the terminal: {e}")
  }

  Console.print("Waiting Beyond the Breakers, seed {app.seed}")
  if not app.outcomes().is_empty() {
    for line in report.ledger(app.outcomes()) { Console.print(line) }
  }

  match ending {
    :quit => 0
    :interrupted => 130  // as a shell reports Ctrl-C
  }
}
