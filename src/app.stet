// The state of the interface, and what the player can do to it.
import ./sea { Sea, Swell, Tide }

pub type App { pub readonly sea: Sea, pub readonly now: Int = 0 }

pub fn App.new() -> App {
  App {
    sea: Sea {
      swells: [Swell { period: 40, height: 800 }, Swell { period: 44, height: 700 }],
      tide: Tide { high: 1200, low: 600 },
    },
  }
}

pub fn App.tick(edit self) { @now += 1 }
