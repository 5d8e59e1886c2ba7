// Finished tries, for the tests that look back over one.
import ./day { Day }
import ./sea
import ./season

pub fn ticks(time: Duration) -> Size { Size(time.ms() * sea.ticks_per_second / 1000) }

// Plays a day of seed 20 to its end, with these canoes signaled at these times.
pub fn played(number: season.DayNumber, signals: [(Size, Duration)]) -> Day {
  var today = season.deal(20, number).day
  while not today.is_over() {
    for (index, time) in signals {
      if today.now == ticks(time) {
        today.signal(index) catch _ { panic("the signal at {time} was refused") }
      }
    }

    today.tick()
  }

  today
}

// On day 1, Tern has 8 baskets, Petrel 6 and Gannet 4.
pub fn with_gannet_at(time: Duration) -> Day { played(1, [(0, 500ms), (1, 12s), (2, time)]) }
