import ./canoe { Load }
import ./seas { calm, two_swells }
import ./tries { Slot, play_out, played, ticks, wait, wait_until, would_land_all }

fn spell(first: Duration, last: Duration) -> Spell {
  Spell { first: ticks(first), last: ticks(last) }
}

test "a turn starts when the canoe signaled before it has cleared the gap" {
  // Petrel needs 9.5 seconds to clear it, and Tern 11.2.
  (signals, starts): (List<(Size, Duration)>, List<Duration>) = each(
    ([], [0s, 0s, 0s]),
    ([(0, 500ms), (1, 12s)], [0s, 11.7s, 21.5s]),
    ([(1, 0s), (0, 30s)], [9.5s, 0s, 41.2s]),
    ([(0, 149.5s)], [0s, 160.7s, 160.7s]),
  )

  tried = played(1, signals)
  expect List.filled_by(3, index => turn_start(tried, index)) == starts.map(ticks)
}

test "Gannet's first spell is the same wherever it was signaled" {
  tried = tries.with_gannet_at(each(24s, 26s, 50s))
  expect find(tried, 2)[0] == spell(25.65s, 33.9s)
}

test "a run of twelve safe moments is too short" {
  tried = played(3, [(0, 2s)])
  for moment in 0..12 { expect canoe.crosses_dry(tried.sea, 12, moment) }
  expect find(tried, 0)[..2] == [spell(13.35s, 18.55s), spell(31.45s, 32.6s)]
}

test "a spell needs 16 moments between the turn's start and dusk" {
  moments: Size = each(0, 15, 16, 17)
  var today = Day.new(calm, [5, 5])

  // The first canoe takes 172 ticks to clear the gap.
  wait_until(edit today, dusk - moments - 172)
  today.signal(0)
  expect find(today, 0) == [Spell { first: 0, last: 2999 }]
  expect find(today, 1)
    == if moments < 16 { [] } else { [Spell { first: 3000 - moments, last: 2999 }] }
}

test "the nearest spell is the earlier one on a tie" {
  both = [Spell { first: 10, last: 30 }, Spell { first: 50, last: 90 }]
  expect [0, 40, 41, 200].map(moment => nearest(both, moment)?.first) == [10, 10, 50, 50]
  expect nearest([], 5) is none
}

// A slow model, which really gives the signal at every moment from now until dusk.
fn spells_by_trying(take today: Day, index: Size) -> List<Spell> {
  var runs = List<Spell>()
  while today.now < 150 * 20 {
    if would_land_all(today, index) {
      if runs.last()?.last != today.now - 1 { runs.push(Spell { first: today.now, last: 0 }) }
      runs[runs.size - 1].last = today.now
    }

    today.tick()
  }

  runs.filter(run => run.last - run.first + 1 >= 16)
}

test "the spells are where a real signal, after the same earlier ones, lands everything" (
  loads: [Load; 3],
  steps: [(u8, Slot); 3],
  index: Slot,
) {
  set_time_limit(120s)
  var today = Day.new(two_swells, loads)
  var before_its_turn = copy today
  for (delay, signaled) in steps {
    wait(edit today, 4 * Int(delay))
    today.signal(signaled) catch _ { continue }
    if today.canoes[index].stage is :waiting { before_its_turn = today }
  }

  play_out(edit today)
  expect find(today, index) == spells_by_trying(before_its_turn, index)
}
