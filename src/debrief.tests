import ./day { Day }
import ./seas { calm }
import ./tries { play_out, played, wait }

fn advice_for(tried: Day, index: Size) -> Text {
  advice(tried.canoes[index], spells.find(tried, index))
}

test "a canoe that lost baskets is told of the nearest spell, or the earlier on a tie" {
  (time, line) = each(
    (2s, "11.35 s too early. It was safe from 13.35 to 18.55 s."),
    (25s, "6.45 s too late. It was safe from 13.35 to 18.55 s."),
    (25.05s, "6.40 s too early. It was safe from 31.45 to 32.60 s."),
  )

  expect advice_for(played(3, [(0, time)]), 0) == line
}

test "with no spell left, only a canoe that lost nothing was well timed" {
  (time, line) = each((24s, "No safe spell was left."), (50s, "Well timed."))
  expect advice(tries.with_gannet_at(time).canoes[2], []) == line
}

test "a dry signal before the first spell was well timed" {
  tried = played(3, [(0, 0s)])
  expect tried.canoes[0].lost == 0 and advice_for(tried, 0) == "Well timed."
}

test "the coins that were missed go by the price on landing" {
  // Four baskets take 216 ticks, and the price drops at tick 800.
  var today = Day.new(calm, [4])
  wait(edit today, 700)
  today.signal(0)
  play_out(edit today)
  (first, line) =
    each((583, "A signal at 29.15 s would have made 4 more coins."), (584, "Well timed."))
  expect advice(today.canoes[0], [Spell { first, last: 720 }]) == line
}
