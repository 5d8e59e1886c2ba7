import ./seas { calm, surf, two_swells }
import ./tries { Slot, play_out, wait }

test "each catch sells at the price when it lands" {
  var today = Day.new(calm, [4, 10])
  today.signal(0)
  wait(edit today, 800)
  expect today.tally() == Tally { landed: 4, aboard: 10, coins: 40 } and not today.is_over()

  // The price is 9 at the signal, and 8 by the time that the canoe is home.
  today.signal(1)
  wait(edit today, 360)
  expect today.tally() == Tally { landed: 14, coins: 120 } and today.is_over()
}

test "a catch that lands a tick before the price drops gets the higher price" {
  (lands_at, coins) = each((799, 40), (800, 36))
  var today = Day.new(calm, [4])
  wait(edit today, lands_at - 216)
  today.signal(0)
  wait(edit today, 216)
  expect today.canoes[0].stage == :home(lands_at) and today.tally().coins == coins
}

test "the gap takes one canoe at a time" {
  var today = Day.new(calm, [5, 5])
  today.signal(0)
  expect today.signal(0) fails :already_signaled
  wait(edit today, 171)
  expect today.signal(1) fails :gap_in_use
  wait(edit today, 1)
  today.signal(1)
  expect today.canoes.map(boat => boat.distance(today.now)) == [17, 60]
}

test "at dusk a crossing finishes, and a waiting canoe keeps its catch" {
  var today = Day.new(calm, [5, 7])
  wait(edit today, dusk - 1)
  today.signal(0)
  wait(edit today, 239)
  expect today.signal(1) fails :too_dark
  expect not today.is_over()
  wait(edit today, 1)
  expect today.is_over() and today.tally() == Tally { landed: 5, aboard: 7, coins: 15 }
}

test "breakers still take their toll after dusk, and only what's landed is paid for" {
  var today = Day.new(surf, [12, 3])
  wait(edit today, dusk - 40)
  today.signal(0)
  play_out(edit today)
  expect today.tally() == Tally { landed: 4, lost: 8, aboard: 3, coins: 12 }
}

test "any signals leave the books balanced and the sea alone" (
  loads: [Load; 3],
  steps: List<(u8, Slot)>,
) {
  var today = Day.new(two_swells, loads)
  for (ticks, index) in steps.first_items(20) {
    wait(edit today, ticks)
    today.signal(index) catch _ {}
    tally = today.tally()
    expect tally.landed + tally.lost + tally.aboard == loads[0] + loads[1] + loads[2]
    expect today.sea == two_swells and today.canoes.count(boat => today.is_in_gap(boat)) <= 1
  }
}

test "a moment is shown before the signal that was given in it" {
  var today = Day.new(calm, [4, 10])
  wait(edit today, 30)
  today.signal(1)
  wait(edit today, 400)
  expect today.as_at(0) == Day.new(calm, [4, 10])
  expect today.as_at(30).canoes[1] == Canoe.new(10)
  expect today.as_at(31).canoes[1].stage == :crossing(30)
  expect today.as_at(430) == today
}

test "every moment of a day comes back as it was" (loads: [Load; 3], steps: [(u8, Slot); 6]) {
  var today = Day.new(two_swells, loads)
  var moments: List<Day> = [today]
  for (ticks, index) in steps {
    today.signal(index) catch _ {}
    for _ in 0..ticks {
      today.tick()
      moments.push(today)
    }
  }

  for moment, was in moments { expect today.as_at(moment) == was }
}

test "a day that's ended early stops where it is, and takes no more signals" {
  var today = Day.new(calm, [4, 10])
  today.signal(0)
  wait(edit today, 300)
  before = copy today
  today.end_early()
  expect today.is_over() and today.now == 300
  expect today.tally() == Tally { landed: 4, aboard: 10, coins: 40 }
  expect today.signal(1) fails :ended_early
  expect today.as_at(300) == before and not before.is_over()
}

test "ending the day lets every crossing finish on time" {
  var today = Day.new(calm, [12, 3, 5])
  today.signal(0)
  wait(edit today, 293)
  today.signal(1)
  today.end_early()
  expect today.canoes.map(boat => boat.stage) == [:home(408), :home(485), :waiting]
  expect today.now == 485 and today.tally() == Tally { landed: 15, aboard: 5, coins: 150 }
}

test "ending the day comes to the same as giving no more signals" (
  loads: [Load; 3],
  steps: [(Slot, u8); 4],
  is_near_dusk: Bool,
) {
  var today = Day.new(two_swells, loads)
  if is_near_dusk { wait(edit today, dusk - 300) }
  for (index, ticks) in steps {
    today.signal(index) catch _ {}
    wait(edit today, ticks)

    var ended = copy today, waited = copy today
    ended.end_early()
    play_out(edit waited)
    expect ended.canoes == waited.canoes and ended.tally().coins >= today.tally().coins
  }
}
