// The old lookout, who never misreads the sea. She shows that a day can be won, sets the score to
// match, and calls the lulls for a beginner.
//
// Her claims' terms are in lookout_spec.stet, and score_proof.stet builds on those claims.
import ./canoe { is_same_catch }
import ./day { Day }
import ./lookout_spec { has_signaled_at_each_deadline, is_due, is_lull, leeway }
import ./sea { dusk }

// She only calls a lull that would forgive a signal this many ticks late.
const reaction_ticks = 15

// Whether she would call this canoe now.
pub fn calls(today: Day, index: Size) -> Bool {
  require index < today.canoes.size

  claim result
    == (today.refusal(index) is none and is_lull(today.sea, today.canoes[index].load, today.now))

  if today.refusal(index) is not none or today.now + reaction_ticks >= dusk { return false }
  for delay in 0..=reaction_ticks {
    if not canoe.crosses_dry(today.sea, today.canoes[index].load, today.now + delay) {
      return false
    }
  }

  true
}

// The heaviest canoe that's waiting, if she would call it now.
fn next_call(today: Day) -> Size? {
  claim if has_signaled_at_each_deadline(today) and result is some(index) {
    is_due(today.sea, today.canoes, index, today.now)
  }

  claim if has_signaled_at_each_deadline(today) {
    every i in 0..today.canoes.size {
      if today.canoes[i].stage is :waiting and is_due(today.sea, today.canoes, i, today.now) {
        result == i
      }
    }
  }

  index = try today.canoes.find_max_by(boat => if boat.stage is :waiting { boat.load } else { 0 })
  if calls(today, index) { index } else { none }
}

// Signals a canoe as late as her call allows.
fn signal_late(edit today: Day, index: Size) {
  claim today.sea == old today.sea and today.now == old today.now + leeway
  claim is_same_catch(today.canoes, old today.canoes)
  claim not today.is_ended_early
  claim index < today.canoes.size and old today.canoes[index].stage is :waiting
  claim every i in 0..today.canoes.size {
    today.canoes[i].signaled_at
      == if i == index { today.now } else { old today.canoes[i].signaled_at }
  }

  for _ in 0..reaction_ticks { today.tick() }
  today.signal(index) catch _ { panic("she called a canoe that can't be signaled") }
}

fn take_turn(edit today: Day) {
  claim today.sea == old today.sea and is_same_catch(today.canoes, old today.canoes)
  claim if has_signaled_at_each_deadline(old today) { has_signaled_at_each_deadline(today) }

  if next_call(today) is some(index) { signal_late(edit today, index) }
  today.tick()
}

// Plays a day to its end. She takes the heaviest canoe first, and waits as long as it needs, so a
// player who fits light ones into short lulls can do better. She signals as late as her call
// allows, so that a player who follows it can't do worse.
pub fn play(take today: Day) -> Day {
  // She has the same sea and the same catch as the player.
  claim result.sea == old today.sea and is_same_catch(result.canoes, old today.canoes)

  // Each of her signals is exactly 0.75 seconds after its canoe was first due.
  claim if (old today).is_morning() {
    lookout_spec.follows_calls(result.sea, result.canoes)
      and lookout_spec.signals_only_at_deadlines(result.sea, result.canoes)
  }

  while not today.is_over() {
    invariant if (old today).is_morning() { has_signaled_at_each_deadline(today) }

    take_turn(edit today)
  }

  today
}
