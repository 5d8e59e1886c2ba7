// Whether the terminal has kept up. The event loop only waits half a second for a frame to be
// taken, and then runs its timers without drawing, so the day's clock has to ask.
import screen_io { ScreenIo }

pub shared port Backlog = Frames { set_waiting, is_waiting }

pub data Frames { has_one_waiting: Bool = false }

fn Frames.set_waiting(edit self, is_waiting: Bool) { @has_one_waiting = is_waiting }

// Whether a frame has been drawn that the terminal hasn't taken yet.
fn Frames.is_waiting(self) -> Bool { @has_one_waiting }

// Passes everything on to the real screen, and keeps the backlog up to date.
pub data WatchedScreen {}

pub WatchedScreen is ScreenIo {
  forward size, palette, is_full_screen, hold, release, write, read, wait_for_resize, suspend

  fn draw(self, text: Str) -> ScreenIo.draw {
    Backlog.set_waiting(true)
    drawn = ScreenIo.draw(text)
    Backlog.set_waiting(false)
    drawn
  }
}
