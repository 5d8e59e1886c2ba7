// The evening's results: which try is kept, and going on to the next day.
import ./report
import ./screens { Screen, gannet_at, usual_window }
import ./sea
import ./season { Outcome }

test "the evening and the next briefing are titled by their days, with no more instructions" {
  var screen = Screen.new()
  screen.finish(gannet_at(26s))
  expect screen.dialog_title() == "The end of day 1"
  screen.press("\r")
  expect screen.dialog_title() == "Day 2: Full nets"
  expect screen.dialog().starts_with(season.plan(2).advice)
}

test "the evening shows a canoe that lost everything" {
  var screen = Screen.new()
  screen.finish(gannet_at(23s))
  expect screen.card(3) == ["3 Gannet", "××××", "0 coins"]
  expect screen.status_line() == "Gannet lands 0 baskets for 0 coins."
  expect screen.dialog().contains("1 A gentle swell 14 4 0 140 172")
}

test "the briefing gives my best once I've finished the day" {
  var screen = Screen.new()
  expect screen.dialog().contains("The score to match is 172 coins.")
  screen.press("\r pr")
  expect screen.dialog().contains("The canoes are back") and not screen.dialog().contains("best")

  screen.finish(gannet_at(26s))
  expect screen.dialog().contains("Every basket is on the beach. You beat the old lookout!")
  screen.press("r")
  expect screen.dialog().contains("The score to match is 172 coins. Your best so far is 180.")
}

test "a worse try gets its own verdict, and the best one stands for the season" {
  var screen = Screen.new()
  screen.finish(gannet_at(26s))
  screen.press("r")
  screen.finish(gannet_at(24s))
  expect screen.dialog().contains("The breakers took 2 baskets. The old lookout nods.")
  expect screen.dialog().contains("This try made 160 coins. Your best, 180, stands.")
  expect screen.dialog().contains("1 A gentle swell 18 0 0 180 172")
  expect screen.shows("16 landed · 2 lost · 0 aboard · 160 coins")
  expect screen.shows("●●××") and screen.shows(" 20 coins")

  screen.press("\r")
  screen.finish([])
  expect screen.dialog().contains("1 A gentle swell 18 0 0 180 172 2 Full nets 0 0 34 0 311")
  expect screen.dialog().contains("Season 18 0 34 180 483")
  expect not screen.dialog().contains("stands")
}

test "a better try replaces the earlier one" {
  var screen = Screen.new()
  screen.finish(gannet_at(24s))
  expect screen.dialog().contains("1 A gentle swell 16 2 0 160 172")
  screen.press("r")
  screen.finish(gannet_at(26s))
  expect screen.dialog().contains("1 A gentle swell 18 0 0 180 172")
  expect not screen.dialog().contains("stands")
}

test "on a tie, the earlier try's whole row stays" {
  var screen = Screen.new()
  screen.finish([500ms, 12s])
  expect screen.dialog().contains("1 A gentle swell 14 0 4 140 172")
  screen.press("r")
  screen.finish(gannet_at(23s))
  expect screen.dialog().contains("The breakers took 4 baskets.")
  expect screen.dialog().contains("This try made 140 coins. Your best, 140, stands.")
  expect screen.dialog().contains("1 A gentle swell 14 0 4 140 172")
}

test "trying a later day again keeps the earlier one, and the evening judges the day just played" {
  var screen = Screen.new(seed: 1, size: usual_window)
  screen.play_well()
  first = screen.app.outcomes()
  screen.press("\r")
  morning = season.deal(1, 2)
  expect screen.shows("{morning.score_to_match} coins")

  screen.press("\r ")
  screen.wait(5)
  screen.press("pr")
  expect screen.app.day == morning.day and screen.app.outcomes() == first

  screen.press("\r")
  screen.skip(sea.dusk)
  expect screen.shows("Night has fallen")
  for line in report.ledger(first) { expect screen.shows(line) }
  screen.press("r")
  second = Outcome { number: 2, tally: morning.day.tally(), score_to_match: morning.score_to_match }
  expect screen.app.day == morning.day and screen.app.outcomes() == first + [second]
}

test "the season ends after the last day, which can be tried again" {
  set_time_limit(120s)
  var screen = Screen.new(5, seed: 1, size: usual_window)
  screen.press("\r")
  morning = copy screen.app.day
  screen.wait(sea.dusk)
  screen.press("\r")
  expect screen.shows("The season is over") and screen.shows("still at sea")
  screen.press("r")
  expect screen.app.day == morning
  expect screen.app.outcomes().map(outcome => (outcome.number, outcome.tally))
    == [(5, morning.tally())]
}

test "n goes on with the kept result, from the briefing or the pause" {
  var screen = Screen.new()
  screen.finish(gannet_at(24s))
  kept = screen.app.outcomes()
  screen.press(each("r", "r\rp", "r\r q"))
  expect screen.dialog().contains("n next day")
  screen.press("n")
  expect screen.dialog().contains("The score to match is 311 coins.")
  expect not screen.dialog().contains("best") and screen.withholds(:next_day)
  expect screen.app.day == season.deal(20, 2).day and screen.app.outcomes() == kept
}

test "n does nothing until a try has finished" {
  var screen = Screen.new()
  screen.press(each("", "\r", "\rp", "\rpr"))
  expect screen.withholds(:next_day)
}

test "n does nothing in the evening, during play, or in a window that's too small" {
  var screen = Screen.new()
  screen.finish(gannet_at(26s))
  expect screen.withholds(:next_day)
  screen.press("r\r")
  expect screen.withholds(:next_day)
  screen.session.resize((75, 20))
  expect screen.withholds(:next_day)
}

test "n does nothing on the last day" {
  var screen = Screen.new(5)
  screen.finish([])
  screen.press(each("r", "r\rp"))
  expect screen.withholds(:next_day)
}

// `dawdle` begins a try, signals one canoe and waits. `finish` plays on to the evening, and signals
// whichever canoe is chosen every so many seconds. `end` pauses if it has to, and ends the day.
type Move = enter | signal | pause | retry | next | end | dawdle(u8) | finish(u8)

// A model of a day's result: the first of its finished tries that has the most coins.
fn best_of(finished: [Outcome], number: Int) -> Outcome? {
  tries = finished.filter(it => it.number == number)
  tries.first_where(it => tries.all(other => other.tally.coins <= it.tally.coins))
}

test "whatever is pressed, the results are each day's best finished try" (
  first_day: season.DayNumber,
  moves: [Move; 24],
) {
  set_time_limit(120s)
  var screen = Screen.new(first_day)
  var finished = List<Outcome>(), number: Int = first_day
  for move in moves {
    phase = screen.app.phase
    may_go_on = number < 5 and finished.any(it => it.number == number)
    if may_go_on and (move, phase) is (:enter, :evening) | (:next, :briefing | :paused) {
      number += 1
    }

    match move {
      :enter => screen.press("\r")
      :signal => screen.press(" ")
      :pause => screen.press("p")
      :retry => screen.press(if phase is :playing { "pr" } else { "r" })
      :next => screen.press("n")
      :end => screen.press(if phase is :playing { "pe" } else { "e" })
      :dawdle(seconds) => if phase is :briefing | :evening {
        screen.press("r\r ")
        screen.skip(sea.ticks_per_second * Int(seconds))
      }
      :finish(seconds) => if phase is not :evening {
        screen.finish(List.filled_by(5, turn => 1s * seconds * (turn + 1)))
      }
    }

    tried = Outcome {
      number: screen.app.number,
      tally: screen.app.day.tally(),
      score_to_match: screen.app.score_to_match,
    }

    has_played = phase is not :evening or move is :dawdle(_)
    if has_played and screen.app.phase is :evening { finished.push(tried) }

    var results = List.filled_by(5, at => at + 1).filter_map(it => best_of(finished, it))
    if best_of(finished, number) is none and screen.app.phase is not :briefing {
      results.push(tried)
    }

    expect screen.app.number == number and screen.app.outcomes() == results

    // The evening speaks of a best that stands unless this try made more than all before it.
    rivals = finished.count(it => it.number == number and it.tally.coins >= tried.tally.coins)
    expect screen.dialog().contains("stands.") == (screen.app.phase is :evening and rivals > 1)
  }
}
