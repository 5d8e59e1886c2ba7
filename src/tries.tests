// Ways to play a day with no screen, which the tests share.
import ./app { App }
import ./day { Day }
import ./sea
import ./season

// One of three canoes.
pub type Slot = Int where 0 <= it <= 2

pub fn ticks(time: Duration) -> Size { Size(time.ms() * sea.ticks_per_second / 1000) }

pub fn wait(edit today: Day, count: Int) {
  for _ in 0..count { today.tick() }
}

pub fn wait_until(edit today: Day, moment: Int) { wait(edit today, moment - today.now) }

// Gives no more signals, and waits for the day's end.
pub fn play_out(edit today: Day) {
  while not today.is_over() { today.tick() }
}

pub fn wait_for_evening(edit app: App) {
  while app.phase is :playing { app.tick() }
}

// Whether the canoe can be signaled now, and then lands everything.
pub fn would_land_all(take today: Day, index: Size) -> Bool {
  today.signal(index) catch _ { return false }
  while today.canoes[index].stage is :crossing(_) { today.tick() }
  today.canoes[index].landed == today.canoes[index].load
}

// Plays a day of seed 20 to its end, with these canoes signaled at these times.
pub fn played(number: season.DayNumber, signals: [(Size, Duration)]) -> Day {
  var today = season.deal(20, number).day
  while not today.is_over() {
    for (index, time) in signals {
      if today.now == ticks(time) {
        today.signal(index) catch _ { panic("the signal at {time} was refused") }
      }
    }

    today.tick()
  }

  today
}

// On day 1, Tern has 8 baskets, Petrel 6 and Gannet 4.
pub fn with_gannet_at(time: Duration) -> Day { played(1, [(0, 500ms), (1, 12s), (2, time)]) }
