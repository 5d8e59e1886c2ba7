// The old lookout, who never misreads the sea. She shows that a day can be won, sets the score to
// match, and calls the lulls for a beginner.
import ./canoe { Canoe, Load }
import ./day { Day }
import ./sea { Sea, bar_inside, dusk }

// She only calls a lull that would forgive a signal this many ticks late.
const reaction_ticks = 15

// Whether a canoe that's signaled at `start` would lose nothing.
pub fn crosses_dry(waters: Sea, load: Load, start: Size) -> Bool {
  require start < dusk

  claim result == canoe.is_dry(waters, load, start)

  var boat = Canoe.new(load)
  boat.start(start)
  for ticks in 1..canoe.ticks_to(load, bar_inside - 1) {
    invariant boat == canoe.course(waters, load, start, start + ticks - 1) and boat.lost == 0

    boat.advance(waters, start + ticks)
    proof canoe.losses_only_grow(
      waters,
      load,
      start,
      start + ticks,
      start + canoe.ticks_to(load, bar_inside - 1) - 1,
    )
    if boat.lost > 0 { return false }
  }

  true
}

// Whether she would call this canoe now.
pub fn calls(today: Day, index: Size) -> Bool {
  if today.refusal(index) is not none or today.now + reaction_ticks >= dusk { return false }
  for delay in 0..=reaction_ticks {
    if not crosses_dry(today.sea, today.canoes[index].load, today.now + delay) { return false }
  }

  true
}

// Plays a day to its end. She takes the heaviest canoe first, and waits as long as it needs, so a
// player who fits light ones into short lulls can do better. She signals as late as her call
// allows, so that a player who follows it can't do worse.
pub fn play(take today: Day) -> Day {
  // She has the same sea and the same catch as the player.
  claim result.sea == old today.sea and result.canoes.size == old today.canoes.size
  claim every i in 0..result.canoes.size { result.canoes[i].load == old today.canoes[i].load }

  while not today.is_over() {
    next = today.canoes.find_max_by(boat => if boat.stage is :waiting { boat.load } else { 0 })
    if next is some(index) and calls(today, index) {
      for _ in 0..reaction_ticks { today.tick() }
      today.signal(index) catch _ { panic("she called a canoe that can't be signaled") }
    }

    today.tick()
  }

  today
}
