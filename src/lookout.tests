import ./sea { Sea, Tide }
import ./seas { two_swells }
import ./tries { play_out, wait, would_land_all }

test "a signal within a moment of her call loses nothing" {
  var today = Day.new(two_swells, [each(4, 12)]), calls_made = 0
  while today.now < 440 {
    if calls(today, 0) {
      var obeyed = copy today
      wait(edit obeyed, today.now % (reaction_ticks + 1))
      obeyed.signal(0)
      play_out(edit obeyed)
      expect obeyed.tally().lost == 0
      calls_made += 1
    }

    today.tick()
  }

  expect 40 < calls_made < 300
}

test "she lands everything, heaviest first" {
  played = play(Day.new(two_swells, [4, 9, 6]))
  expect played.tally().landed == 19
  by_arrival = played.canoes.sorted_by(boat => if boat.stage is :home(at) { at } else { 0 })
  expect by_arrival.map(boat => boat.load) == [9, 6, 4]
}

test "she signals nobody into a sea with no lull" {
  played = play(Day.new(Sea { ..two_swells, tide: Tide { high: 0, low: 0 } }, [9]))
  expect played.now == dusk and played.tally() == day.Tally { aboard: 9 }
}

test "she calls exactly when a signal would be safe for the next 0.75 seconds" {
  // The second stretch ends in a lull that dusk cuts short.
  (from, to) = each((0, 440), (dusk - 440, dusk + 5))
  var today = Day.new(Sea { ..two_swells, tide: Tide { high: 1450, low: 1400 } }, [each(3, 12)])
  var called = List<Bool>(), safe = List<Bool>()
  while today.now < to + 15 {
    if today.now >= from {
      called.push(calls(today, 0))
      safe.push(would_land_all(today, 0))
    }

    today.tick()
  }

  for at in 0..to - from { expect called[at] == safe[at..=at + 15].all(it => it) }
  expect called.has(true) and called.has(false)
}
