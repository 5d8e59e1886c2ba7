// The five days of a season, and how a seed deals each one's sea and catch.
import random
import ./canoe { Load }
import ./day { Day, Tally }
import ./lookout
import ./sea { Height, Sea, Swell, Tide }

// What the player has to go by. In fog, the floats and the open water are hidden.
pub type Sight = coached | clear | foggy

pub data Plan {
  title: Text,
  advice: Text,
  // The heights of the two main swells, and of a third that makes the lulls uneven.
  heights: [Height; 3],
  tide: Tide,
  // Each canoe comes back with this many baskets, or one more.
  loads: List<Load>,
  sight: Sight = :clear,
}

pub const plans: List<Plan> = [
  Plan {
    title: "A gentle swell",
    advice: "Two swells drift in and out of step, so sets and lulls take turns. Today only, the old lookout will call the lulls for you.",
    heights: [800, 700, 0],
    tide: Tide { high: 1150, low: 850 },
    loads: [4, 6, 8],
    sight: :coached,
  },
  Plan {
    title: "Full nets",
    advice: "A heavy canoe is slow to reach the bar. Signal it while the last of a set is still breaking.",
    heights: [850, 700, 0],
    tide: Tide { high: 1150, low: 750 },
    loads: [5, 7, 9, 11],
  },
  Plan {
    title: "A third swell",
    advice: "A far storm has sent a third swell, and no two lulls are alike. Save the light canoes for the short ones.",
    heights: [750, 600, 400],
    tide: Tide { high: 1100, low: 750 },
    loads: [3, 5, 7, 9, 11],
  },
  Plan {
    title: "Spring tide",
    advice: "The tide will drop fast and far. By dusk, only a light canoe will fit between the sets.",
    heights: [800, 700, 200],
    tide: Tide { high: 1200, low: 450 },
    loads: [3, 5, 7, 9, 11],
  },
  Plan {
    title: "Sea fog",
    advice: "Fog has hidden the floats. The swells are regular again, so count the waves in each set and trust the rhythm.",
    heights: [850, 750, 0],
    tide: Tide { high: 1150, low: 750 },
    loads: [5, 6, 8, 9, 11],
    sight: :foggy,
  },
]

pub const last_day = 5

pub type DayNumber = Int where 1 <= it <= last_day

expect plans.size == last_day

pub fn plan(number: DayNumber) -> read Plan { plans[number - 1] }

// A day that's ready to play, and the coins that the lookout makes of it.
pub data Deal { day: Day, score_to_match: Int }

// How a day has gone, which is its row in the ledger.
pub data Outcome { number: DayNumber, tally: Tally, score_to_match: Int }

// The main swells' periods differ by 4 ticks, which brings a set every 18 to 24 seconds.
fn propose(today: Plan, edit rng: random.Rng) -> Day {
  shortest = rng.between(36, 42)
  periods = [shortest, shortest + 4, shortest + if rng.chance(0.5) { 7 } else { -3 }]
  var swells = List<Swell>()
  for at, height in today.heights {
    swells.push(Swell { period: periods[at], height, phase: u8(rng.below(periods[at])) })
  }

  var loads = List<Load>()
  for load in today.loads { loads.push(load + rng.below(2)) }
  rng.shuffle(edit loads)
  Day.new(Sea { swells, tide: today.tide }, loads)
}

// Proposes days until there's one on which the lookout lands every basket.
pub fn deal(seed: Int, number: DayNumber) -> Deal {
  // No day is rigged, and the score to match is one that she really made.
  claim result.day.is_morning()
  claim every boat in lookout.play(result.day).canoes { boat.landed == boat.load }
  claim result.score_to_match == lookout.play(result.day).tally().coins

  var rng = random.stream(seed, number)
  loop {
    proposed = propose(plan(number), edit rng)
    tally = lookout.play(proposed).tally()
    if tally.lost == 0 and tally.aboard == 0 {
      return Deal { day: proposed, score_to_match: tally.coins }
    }
  }
}
