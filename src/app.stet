// The state of the interface, and what the player can do to it.
import ./day { Day }
import ./sea { Sea, Swell, Tide }

pub type App {
  pub readonly day: Day,
  // The canoe that the next signal is for, or none once they've all been signaled.
  pub readonly chosen: Size? = 0,
}

pub fn App.new() -> App {
  waters = Sea {
    swells: [Swell { period: 40, height: 800 }, Swell { period: 44, height: 700 }],
    tide: Tide { high: 1200, low: 600 },
  }

  App { day: Day.new(waters, [4, 6, 9]) }
}

pub fn App.tick(edit self) {
  if not @day.is_over() { @day.tick() }
}

fn App.is_waiting(self, index: Int) -> Bool { @day.canoes.get(index)?.stage == :waiting }

pub fn App.choose(edit self, index: Size) {
  if @is_waiting(index) { @chosen = index }
}

// Chooses the next canoe that's waiting, to the right for a step of 1 and to the left for -1.
pub fn App.choose_next(edit self, step: Int) {
  from = @chosen else return
  count = @day.canoes.size
  @chosen = List
    .filled_by(count, turn => Size((from + (turn + 1) * step).floor_mod(count)))
    .first_where(index => @is_waiting(index))
}

// A signal that's refused isn't remembered, so no canoe starts at a moment that wasn't chosen. The
// status line already says why it can't go.
pub fn App.signal(edit self) {
  index = @chosen else return
  if @day.refusal(index) is not none { return }
  @day.signal(index) catch _ { panic("a signal with no refusal was refused") }
  @choose_next(1)
}
