import extra/tui { Frame }
import ./canoe
import ./pictures { squeezed }
import ./screens { Screen, gannet_at, left, looking_back, right, usual_window, without_gannet }
import ./tries

test "the waves move by themselves" {
  var screen = Screen.new(seed: 1, size: usual_window)
  screen.press("\r")
  before = screen.text()
  screen.wait(10)
  expect screen.app.day.now == 10 and screen.text() != before
}

test "a second on a card or a float is a real second" {
  var screen = Screen.new(seed: 1, size: usual_window)
  screen.press("\r")
  for _ in 0..300 {
    screen.session.advance(10ms)
    _ = screen.text()
  }

  expect screen.app.day.now == 60 and screen.shows("Dusk in 147s")
}

test "a timer that's late doesn't jump the game ahead" {
  var screen = Screen.new(seed: 1, size: usual_window)
  screen.press("\r")
  screen.session.advance(5s)
  _ = screen.text()
  expect screen.app.day.now == 1
}

test "Space signals the chosen canoe, and a press while the gap is in use is forgotten" {
  var screen = Screen.new(seed: 1, size: usual_window)
  screen.press("\r")
  screen.press("2  ")
  expect screen.shows("Gannet must wait")
  screen.wait(canoe.ticks_to(screen.app.day.canoes[1].load, 0))
  expect screen.app.day.canoes.map(boat => boat.stage is :waiting) == [true, false, true]
  expect screen.shows("Petrel lands")
}

test "the choice skips canoes that have gone, and wraps around" {
  var screen = Screen.new(seed: 1, size: usual_window)
  screen.press("\r")
  screen.press("2 2")
  expect screen.app.chosen == 2
  screen.press(left)
  expect screen.app.chosen == 0
  screen.press(right + right + "5")
  expect screen.app.chosen == 0
}

test "a day played well matches the lookout, and Enter brings the next" {
  set_time_limit(120s)
  var screen = Screen.new(seed: 1, size: usual_window)
  screen.play_well()
  expect screen.shows("Every basket is on the beach")
  expect screen.app.day.tally().coins == screen.app.par

  // A late signal mustn't close the report.
  screen.press(" ")
  expect screen.app.phase is :evening
  screen.press("\r")
  expect screen.shows("Full nets") and screen.app.outcomes().size == 1
}

test "the score in the briefing can be matched from the keyboard, on any day" {
  set_time_limit(120s)
  var screen = Screen.new(each(1..=5))
  expect screen.shows("The score to match is {screen.app.par} coins.")
  screen.play_well()
  expect screen.shows("Every basket is on the beach. You matched the old lookout!")
}

test "the season ends after the last day, which can be tried again" {
  set_time_limit(120s)
  var screen = Screen.new(5, seed: 1, size: usual_window)
  screen.press("\r")
  morning = copy screen.app.day
  screen.wait(sea.dusk)
  screen.press("\r")
  expect screen.shows("The season is over") and screen.shows("still at sea")
  screen.press("r")
  expect screen.app.day == morning
  expect screen.app.outcomes().map(outcome => (outcome.number, outcome.tally))
    == [(5, morning.tally())]
}

test "a pause stops the clock and the signals, and q asks before it quits" {
  var screen = Screen.new(seed: 1, size: usual_window)
  screen.press("\r")
  morning = copy screen.app.day
  screen.press(each("p", "q"))
  screen.press(" ")
  screen.wait(5)
  expect screen.app.day == morning and not screen.session.has_quit()
  screen.press("p")
  screen.wait(5)
  expect screen.app.day.now == 5
  screen.press("qq")
  expect screen.session.has_quit()
}

test "a beginner who obeys the lookout, half a second late, lands everything" {
  set_time_limit(120s)
  var screen = Screen.new(seed: 1, size: usual_window)
  screen.press("\r")
  while screen.app.phase is :playing {
    if screen.shows("Now! Send") {
      screen.wait(10)
      screen.press(" ")
    }

    screen.wait(1)
  }

  expect screen.shows("Every basket is on the beach")
}

test "a landing is announced even while she's calling the next canoe" {
  // With these seeds, a lull lasts for all the time that Tern's landing is news.
  var screen = Screen.new(seed: each(3, 738), size: usual_window)
  screen.press("\r")
  screen.press(" ")
  screen.skip(canoe.ticks_to(screen.app.day.canoes[0].load, 0))
  expect screen.shows("Now! Send Petrel!") and screen.shows("Tern lands")
}

test "her call and a spill both fit in the smallest window" {
  // Petrel and Gannet have the longest names of the first day.
  var shown_together = 0
  for seed in 0..20 {
    var screen = Screen.new(seed: seed, size: usual_window)
    screen.press("\r")
    screen.session.resize((76, 20))
    screen.press("2 ")
    while screen.app.day.refusal(2) is not none { screen.app.tick() }
    spill = screen.app.day.canoes[1].last_spill else continue
    if screen.app.day.now - spill.at >= 3 * sea.ticks_per_second { continue }
    expect screen.shows("A breaker catches Petrel!")
    expect screen.shows("overboard.")
    if screen.shows("Now! Send Gannet!") { shown_together += 1 }
  }

  expect shown_together > 0
}

test "she's silent after the first day, and fog hides the floats on the last" {
  var second = Screen.new(2, seed: 1, size: usual_window)
  var last = Screen.new(5, seed: 1, size: usual_window)
  second.press("\r")
  last.press("\r")
  expect second.shows("▲") and not second.text().lower_ascii().contains("lookout")
  expect not last.shows("▲") and last.shows("Waves at the bar")
}

test "a window that's too small pauses the day" {
  var screen = Screen.new(seed: 1, size: usual_window)
  screen.press("\r")
  screen.session.resize(each((75, 24), (80, 19)))
  expect screen.shows("Make the window larger")
  screen.press(" ")
  screen.wait(5)
  screen.session.resize((80, 24))
  expect screen.shows("Paused") and screen.app.day == App.new(1, 1).day
}

test "nothing is cut off in the smallest window" {
  var screen = Screen.new(each(1..=5), seed: 1)
  expect screen.shows("enter begin") and screen.shows("The canoes are back")
  screen.press("\r")
  expect not screen.shows("…") and screen.shows("q quit")
}

type Step = signal | previous | next | pause | enter | retry | wait(u8) | resize(u8, u8)

test "no keys or sizes upset the count of baskets" (number: season.DayNumber, steps: List<Step>) {
  set_time_limit(120s)
  var screen = Screen.new(number, seed: 1, size: usual_window)
  screen.press("\r")
  for step in steps.first_items(25) {
    match step {
      :signal => screen.press(" ")
      :previous => screen.press(left)
      :next => screen.press(right)
      :pause => screen.press("p")
      :enter => screen.press("\r")
      :retry => screen.press("r")
      :wait(ticks) => screen.skip(ticks)
      :resize(columns, rows) => screen.session.resize((columns, rows / 4))
    }

    _ = screen.text()
    today = screen.app.day
    tally = today.tally()
    expect tally.landed + tally.lost + tally.aboard == today.canoes.sum(boat => boat.load)
    expect match screen.app.chosen {
      some(index) => today.canoes[index].stage is :waiting
      none => today.canoes.all(boat => boat.stage is not :waiting)
    }
  }
}

// The pictures' own tests compare them with the sea. This one is about what they're given.
test "the screen shows the day that's being played, as it is now" {
  number: season.DayNumber = each(1, 4, 5)
  sight: season.Sight = if number == 5 { :foggy } else { :clear }
  var screen = Screen.new(number, seed: 1, size: usual_window)
  screen.press("\r")
  screen.press("2 ")
  for _ in 0..12 {
    screen.skip(131)
    today = copy screen.app.day
    var strip = Frame.new((80, 6)), water = Frame.new((80, 11))
    spyglass.draw(edit strip, today.sea, today.now, sight)
    scene.draw(edit water, today, 2, sight)

    shown = pictures.read_back(screen.frame())
    expect shown.cells[2..8] == pictures.read_back(strip).cells
    expect shown.cells[8..19] == pictures.read_back(water).cells
    expect shown.line(0).ends_with(board.tally_line(today.tally()))
    expect shown.line(1).ends_with("Dusk in {150 - today.now / 20}s")
  }
}

test "the card that's lit is the canoe that Space will signal" {
  var screen = Screen.new(3, seed: 1, size: usual_window)
  screen.press("\r")
  (key, title) = each((right, "2 Petrel"), (left, "5 Pelican"), ("4", "4 Heron"))
  screen.press(key)
  expect ui.highlighted_text(screen.frame()).contains(title)
  screen.press(" ")
  expect screen.app.day.canoes[title[0] - '1'].stage == :crossing(0)
}

test "trying a later day again keeps the earlier one, and the evening judges the day just played" {
  var screen = Screen.new(seed: 1, size: usual_window)
  screen.play_well()
  first = screen.app.outcomes()
  screen.press("\r")
  morning = season.deal(1, 2)
  expect screen.shows("{morning.par} coins")

  screen.press("\r ")
  screen.wait(5)
  screen.press("pr")
  expect screen.app.day == morning.day and screen.app.outcomes() == first

  screen.press("\r")
  screen.skip(sea.dusk)
  expect screen.shows("Night has fallen")
  for line in report.ledger(first) { expect screen.shows(line) }
  screen.press("r")
  second = app.Outcome { number: 2, tally: morning.day.tally(), par: morning.par }
  expect screen.app.day == morning.day and screen.app.outcomes() == first + [second]
}

type Key = Int where 0 <= it <= 12

test "only the clock and Space change the day, whatever else is pressed" (steps: List<(Key, u8)>) {
  keys = [" ", " ", " ", left, right, "1", "2", "3", "4", "5", "p", "\r", "x"]
  var screen = Screen.new(3, seed: 1, size: usual_window)
  screen.press("\r")
  var model = copy screen.app.day, is_paused = false
  for (key, ticks) in steps.first_items(10) {
    if keys[key] == " " and not is_paused and screen.app.chosen is some(index) {
      model.signal(index) catch _ {}
    }

    if keys[key] == "p" { is_paused = not is_paused }
    if keys[key] == "\r" { is_paused = false }
    screen.press(keys[key])

    // One tick comes from the timer, and the rest are quicker without a frame each.
    screen.wait(1)
    screen.skip(ticks / 4)
    if not is_paused { tries.wait(edit model, 1 + ticks / 4) }

    expect screen.app.day == model
  }
}

test "the briefing gives my best once I've finished the day" {
  var screen = Screen.new()
  expect screen.dialog().contains("The score to match is 172 coins.")
  screen.press("\r pr")
  expect screen.dialog().contains("The canoes are back") and not screen.dialog().contains("best")

  screen.finish(gannet_at(26s))
  expect screen.dialog().contains("Every basket is on the beach. You beat the old lookout!")
  screen.press("r")
  expect screen.dialog().contains("The score to match is 172 coins. Your best so far is 180.")
}

test "a worse try gets its own verdict, and the best one stands for the season" {
  var screen = Screen.new()
  screen.finish(gannet_at(26s))
  screen.press("r")
  screen.finish(gannet_at(24s))
  expect screen.dialog().contains("The breakers took 2 baskets. The old lookout nods.")
  expect screen.dialog().contains("This try made 160 coins. Your best, 180, stands.")
  expect screen.dialog().contains("1 A gentle swell 18 0 0 180 172")
  expect screen.shows("16 landed · 2 lost · 0 aboard · 160 coins")
  expect screen.shows("●●××") and screen.shows(" 20 coins")

  screen.press("\r")
  screen.finish([])
  expect screen.dialog().contains("1 A gentle swell 18 0 0 180 172 2 Full nets 0 0 34 0 311")
  expect screen.dialog().contains("Season 18 0 34 180 483")
  expect not screen.dialog().contains("stands")
}

test "a better try replaces the earlier one" {
  var screen = Screen.new()
  screen.finish(gannet_at(24s))
  expect screen.dialog().contains("1 A gentle swell 16 2 0 160 172")
  screen.press("r")
  screen.finish(gannet_at(26s))
  expect screen.dialog().contains("1 A gentle swell 18 0 0 180 172")
  expect not screen.dialog().contains("stands")
}

test "on a tie, the earlier try's whole row stays" {
  var screen = Screen.new()
  screen.finish([500ms, 12s])
  expect screen.dialog().contains("1 A gentle swell 14 0 4 140 172")
  screen.press("r")
  screen.finish(gannet_at(23s))
  expect screen.dialog().contains("The breakers took 4 baskets.")
  expect screen.dialog().contains("This try made 140 coins. Your best, 140, stands.")
  expect screen.dialog().contains("1 A gentle swell 14 0 4 140 172")
}

test "n goes on with the kept result, from the briefing or the pause" {
  var screen = Screen.new()
  screen.finish(gannet_at(24s))
  kept = screen.app.outcomes()
  screen.press(each("r", "r\rp", "r\r q"))
  expect screen.dialog().contains("n next day")
  screen.press("n")
  expect screen.dialog().contains("The score to match is 311 coins.")
  expect not screen.dialog().contains("best") and screen.withholds(:next_day)
  expect screen.app.day == season.deal(20, 2).day and screen.app.outcomes() == kept
}

test "n does nothing until a try has finished" {
  var screen = Screen.new()
  screen.press(each("", "\r", "\rp", "\rpr"))
  expect screen.withholds(:next_day)
}

test "n does nothing in the evening, during play, or in a window that's too small" {
  var screen = Screen.new()
  screen.finish(gannet_at(26s))
  expect screen.withholds(:next_day)
  screen.press("r\r")
  expect screen.withholds(:next_day)
  screen.session.resize((75, 20))
  expect screen.withholds(:next_day)
}

test "n does nothing on the last day" {
  var screen = Screen.new(5)
  screen.finish([])
  screen.press(each("r", "r\rp"))
  expect screen.withholds(:next_day)
}

test "every dialog fits whole in the smallest window, all through a season" {
  set_time_limit(120s)
  var screen = Screen.new()
  for number in 1..=season.last_day {
    next = if number < season.last_day { "n next day" } else { "" }
    screen.expect_whole([season.plan(number).advice, "The score to match", "enter begin"])
    screen.finish([500ms])
    screen.press("r")
    screen.expect_whole([season.plan(number).advice, "Your best so far", "enter begin", next])
    screen.press("\rp")
    screen.expect_whole(["p go on", "r start the day again", "e end the day", next])

    // The longest evening has a verdict of two lines, and a best that stands.
    screen.finish([])
    ledger = squeezed(report.ledger(screen.app.outcomes()).join(" "))
    screen.expect_whole([
      "Night has fallen",
      "muttering.",
      "stands.",
      ledger,
      "r try this day again",
      "l look back",
    ])

    screen.press("l")
    screen.finish([])
    screen.expect_whole(["Night has fallen", "Practice made 0 coins.", ledger, "l look back"])
    expect screen.shows("{title(screen.app)} · Practice") and not screen.shows("…")
    screen.press("\r")
  }

  expect screen.app.outcomes().size == 5 and screen.shows("The season is over")
}

// `dawdle` begins a try, signals one canoe and waits. `finish` plays on to the evening, and signals
// whichever canoe is chosen every so many seconds. `end` pauses if it has to, and ends the day.
type Move = enter | signal | pause | retry | next | end | dawdle(u8) | finish(u8)

// A model of a day's result: the first of its finished tries that has the most coins.
fn best_of(finished: [app.Outcome], number: Int) -> app.Outcome? {
  tries = finished.filter(it => it.number == number)
  tries.first_where(it => tries.all(other => other.tally.coins <= it.tally.coins))
}

test "whatever is pressed, the results are each day's best finished try" (
  first_day: season.DayNumber,
  moves: [Move; 24],
) {
  set_time_limit(120s)
  var screen = Screen.new(first_day)
  var finished = List<app.Outcome>(), number: Int = first_day
  for move in moves {
    phase = screen.app.phase
    may_go_on = number < 5 and finished.any(it => it.number == number)
    if may_go_on and (move, phase) is (:enter, :evening) | (:next, :briefing | :paused) {
      number += 1
    }

    match move {
      :enter => screen.press("\r")
      :signal => screen.press(" ")
      :pause => screen.press("p")
      :retry => screen.press(if phase is :playing { "pr" } else { "r" })
      :next => screen.press("n")
      :end => screen.press(if phase is :playing { "pe" } else { "e" })
      :dawdle(seconds) => if phase is :briefing | :evening {
        screen.press("r\r ")
        screen.skip(sea.ticks_per_second * Int(seconds))
      }
      :finish(seconds) => if phase is not :evening {
        screen.finish(List.filled_by(5, turn => 1s * seconds * (turn + 1)))
      }
    }

    tried = app.Outcome {
      number: screen.app.number,
      tally: screen.app.day.tally(),
      par: screen.app.par,
    }

    has_played = phase is not :evening or move is :dawdle(_)
    if has_played and screen.app.phase is :evening { finished.push(tried) }

    var results = List.filled_by(5, at => at + 1).filter_map(it => best_of(finished, it))
    if best_of(finished, number) is none and screen.app.phase is not :briefing {
      results.push(tried)
    }

    expect screen.app.number == number and screen.app.outcomes() == results

    // The evening speaks of a best that stands unless this try made more than all before it.
    rivals = finished.count(it => it.number == number and it.tally.coins >= tried.tally.coins)
    expect screen.dialog().contains("stands.") == (screen.app.phase is :evening and rivals > 1)
  }
}

test "e at the pause brings the evening at once" {
  var screen = without_gannet()
  screen.wait(3)
  screen.expect_whole([
    "You left 4 baskets at sea. The crews will trust you again.",
    "1 A gentle swell 14 0 4 140 172",
    "enter next day",
    "r try this day again",
    "l look back",
  ])

  expect screen.shows("Dusk in 120s") and screen.status_line() == "The day is over."
}

test "the look back ends where the try did, and a practice can take over from there" {
  var screen = without_gannet()
  screen.press("l3")
  expect screen.is_stopped_at("21.50") and screen.shows("Gannet: never signaled.")
  expect screen.shows("It was safe from 25.65 to 33.90 s.")
  expect screen.shows(
    "0 s ···········▒██▒·····▒███▒·····▒███▒·····▒██▒······███▒·····▒███▒·· 150 s"
  )
  screen.press(right.repeat(9))
  expect screen.is_stopped_at("30.00") and screen.ignores(right)
  screen.finish([31s])
  expect screen.dialog().contains("Every basket is on the beach. You beat the old lookout!")
  expect screen.dialog().contains("Practice made 176 coins. Your best, 140, stands.")
}

test "a practice isn't cut short by my having ended the try" {
  var screen = without_gannet()
  screen.press("l3")
  screen.finish([])
  expect screen.app.day.now == sea.dusk and not screen.shows("The day is over.")
  expect screen.dialog().contains("Night has fallen with 4 baskets still at sea.")
}

test "e ends a practice too, and it still doesn't count" {
  (signals, verdict, made): (List<Duration>, Str, Int) =
    each(([], "You left 4 baskets at sea.", 140), ([31s], "Every basket is on the beach.", 176))

  var screen = without_gannet()
  screen.press("l3")
  screen.pause_at(40s, signals)
  screen.press("e")
  expect screen.dialog().contains(verdict) and screen.status_line() == "The day is over."
  expect screen.dialog().contains("Practice made {made} coins. Your best, 140, stands.")
  expect screen.dialog().contains("1 A gentle swell 14 0 4 140 172")
}

test "a better try stands when I end a later one early" {
  var screen = Screen.new()
  screen.finish(gannet_at(26s))
  screen.press("r")
  screen.pause_at(20s, [500ms])
  screen.expect_whole(["p go on r start the day again e end the day n next day q quit"])
  screen.press("e")
  expect screen.dialog().contains("You left 10 baskets at sea. The crews are muttering.")
  expect screen.dialog().contains("This try made 80 coins. Your best, 180, stands.")
  expect screen.dialog().contains("1 A gentle swell 18 0 0 180 172")
}

test "e works only at the pause, even in the day's first moment" {
  var screen = Screen.new(2)
  expect screen.withholds(:end_day)
  screen.press("\r")
  expect screen.withholds(:end_day)
  screen.press("pe")
  expect screen.dialog().contains("2 Full nets 0 0 34 0 311") and screen.withholds(:end_day)
  screen.press("l")
  expect screen.is_stopped_at("0.00") and screen.shows("Tern: never signaled.")
  expect screen.shows("It was safe from 2.25 to 5.40 s.") and screen.withholds(:end_day)
  screen.press("l\r")
  expect screen.app.number == 3 and screen.app.phase is :briefing
}

test "e does nothing in a window that's too small" {
  var screen = Screen.new(seed: 1, size: usual_window)
  screen.press("\r")
  screen.session.resize((75, 20))
  expect screen.withholds(:end_day) and screen.app.phase is :paused
}

test "ending the last day early ends the season" {
  var screen = Screen.new(5)
  screen.pause_at(25s, [1s])
  screen.press("e")
  expect screen.shows("The season is over") and screen.dialog().contains("5 Sea fog 4 8 31 40 330")
  expect screen.dialog().contains("You left 31 baskets at sea. The crews are muttering.")
  screen.press("l")
  expect screen.shows("Tern: signaled at 1.00 s, lost 8, made 40 coins.")
  expect screen.shows("12.05 s too early. It was safe from 13.05 to 17.30 s.")
  screen.press(" ")
  screen.wait(24 * 20)
  expect screen.is_stopped_at("25.00")
}

test "e neither stops a crossing nor spares it the breakers" {
  // That's as Tern is signaled, in the middle of its spills, and just before it lands.
  var screen = Screen.new(5)
  screen.pause_at(each(1s, 10s, 21.35s), [1s])
  screen.press("e")
  expect screen.dialog().contains("You left 31 baskets at sea.")
  expect screen.dialog().contains("5 Sea fog 4 8 31 40 330")
  expect screen.status_line() == "The day is over."
  screen.press("l" + right.repeat(21))
  expect screen.is_stopped_at("21.40") and screen.shows("4 landed · 8 lost · 31 aboard · 40 coins")
}

test "e also ends a day whose last crossing runs past dusk" {
  var screen = Screen.new()
  screen.pause_at(each(149.5s, 155s), [149.5s])
  screen.press("e")
  expect screen.dialog().contains("You left 10 baskets at sea.") and screen.shows("Dark")
  expect screen.app.day.canoes == looking_back([149.5s]).app.day.canoes
}

test "with 16 colors, I can see the fog, a spill and a look back" {
  var screen = Screen.new(5, size: usual_window)
  screen.press("\r")
  foggy = pictures.on_terminal(screen.frame(), :ansi16)
  expect foggy.hidden() == "" and foggy.line(2).contains("13s out: fog") and foggy.has("░", 8, 19)

  // The scene's top row has fog on the left, and clear sky over the bar.
  expect foggy.cells[8][0].style.background != foggy.cells[8][60].style.background

  screen.wait(20)
  screen.press(" ")
  while screen.app.day.tally().lost == 0 { screen.app.tick() }
  spill = pictures.on_terminal(screen.frame(), :ansi16)
  expect spill.hidden() == "" and spill.has("●", 8, 19)

  screen.pause_at(25s, [])
  screen.press("el")
  replay = pictures.on_terminal(screen.frame(), :ansi16)
  expect replay.hidden() == ""
  for part in ["13s out", "newest first", "_ _ _", "0 s ·", "█ safe"] {
    expect replay.has(part, 0, 24)
  }
}

test "nothing is drawn in its own background's color, on any screen or terminal" (
  seed: Int,
  number: season.DayNumber,
  extra: (u8, u8),
  waits: [u8; 6],
) {
  set_time_limit(120s)
  size = (76 + extra.0 % 40, 20 + extra.1 % 16)
  var screen = Screen.new(number, seed: seed, size: size)
  screen.expect_all_visible()
  screen.press("\r")
  for ticks in waits {
    screen.press(" ")
    screen.skip(Int(ticks) + 1)
    screen.expect_all_visible()
  }

  // The pause, the evening, a look back, a practice and a window that's too small.
  for key in ["p", "e", "l", "\r"] {
    screen.press(key)
    screen.expect_all_visible()
  }

  screen.session.resize((75, 20))
  screen.expect_all_visible()
}

test "with no colors, fog isn't sky or sand, and the log shows which waves broke" {
  var screen = Screen.new(5, size: usual_window)
  screen.press("\r")
  shown = pictures.on_terminal(screen.frame(), :no_color)

  // The scene's first 20 columns are in the fog, and its last is the beach, with sky above that.
  (sky, sand) = (shown.cells[8][79], shown.cells[18][79])
  for row in 8..19 {
    expect not shown.cells[row][..20].any(cell => cell == sky or cell == sand)
  }

  // The log's newest wave passed over the bar, and the one before it broke.
  expect shown.cells[7][45].glyph == '█' and shown.cells[7][46] != shown.cells[7][45]
}

test "I match the lookout by signaling 0.75 seconds after her calls, and can beat her if I'm quick" {
  var screen = Screen.new(seed: 18)
  expect screen.dialog().contains("The score to match is 176 coins.")
  screen.play([(5.5s, "2 "), (27.5s, "3 "), (49.2s, "1 ")])
  screen.expect_whole(["You matched the old lookout!", "1 A gentle swell 19 0 0 176 176"])
  screen.press("r")
  screen.play([(4.75s, "2 "), (26.8s, "3 "), (36.5s, "1 ")])
  screen.expect_whole(["You beat the old lookout!", "1 A gentle swell 19 0 0 180 176"])
}

const crossing_warning = "Ending the day won't stop a canoe that's crossing."

test "the pause warns that e lets a crossing finish, and e still doesn't ask" {
  var screen = Screen.new()
  screen.pause_at(27s, gannet_at(24s))
  expect screen.dialog() == "{crossing_warning} p go on r start the day again e end the day q quit"
  screen.press("e")
  screen.expect_whole([
    "The breakers took 2 baskets. The old lookout nods.",
    "1 A gentle swell 16 2 0 160 172",
  ])

  expect screen.shows("Dusk in 116s") and not screen.shows(crossing_warning)
}

test "the warning lasts from a canoe's signal until it lands" {
  // Tern is signaled at 1 s, is past the bar at 18 s, and lands at 21.4 s.
  (time, is_crossing) = each(
    (500ms, false),
    (1s, true),
    (1.5s, true),
    (18s, true),
    (21.35s, true),
    (21.4s, false),
    (25s, false),
  )
  var screen = Screen.new(5)
  screen.pause_at(time, [1s])
  keys = "p go on r start the day again e end the day q quit"
  expect screen.dialog() == if is_crossing { "{crossing_warning} {keys}" } else { keys }
  screen.press("e")
  expect screen.dialog().contains("5 Sea fog 4 8 31 40 330") == (time >= 1s)
}

test "a practice's pause has the warning too, and fits whole with all of its keys" {
  var screen = Screen.new()
  screen.press("\rpel")
  screen.pause_at(2s, [500ms])
  expect screen.shows("· Practice") and screen.shows(crossing_warning)
  screen.expect_whole([
    "{crossing_warning} p go on r start the day again e end the day n next day q quit",
  ])
}
