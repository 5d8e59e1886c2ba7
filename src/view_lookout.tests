// The lookout's calls, and matching her score from the keyboard.
import ./canoe
import ./screens { Screen, usual_window }
import ./sea
import ./tries { ticks }

test "she says not yet, calls while the lull lasts, and then says not yet again" {
  not_yet = "Lookout: Not yet. Watch the floats for a lull."
  var screen = Screen.new()
  screen.press("\r")
  expect screen.status_line() == not_yet
  screen.wait(2)
  for _ in ticks(100ms)..=ticks(9.8s) {
    expect screen.status_line() == " Lookout: Now! Send Tern!"
    screen.wait(1)
  }

  expect screen.app.day.now == ticks(9.85s) and screen.status_line() == not_yet
}

test "a beginner who obeys the lookout, half a second late, lands everything" {
  set_time_limit(120s)
  var screen = Screen.new(seed: 1, size: usual_window)
  screen.press("\r")
  while screen.app.phase is :playing {
    if screen.shows("Now! Send") {
      screen.wait(10)
      screen.press(" ")
    }

    screen.wait(1)
  }

  expect screen.shows("Every basket is on the beach")
}

test "a landing is announced even while she's calling the next canoe" {
  // With these seeds, a lull lasts for all the time that Tern's landing is news.
  var screen = Screen.new(seed: each(3, 738), size: usual_window)
  screen.press("\r")
  screen.press(" ")
  screen.skip(canoe.ticks_to(screen.app.day.canoes[0].load, 0))
  expect screen.shows("Now! Send Petrel!") and screen.shows("Tern lands")
}

test "her call and a spill both fit in the smallest window" {
  // Petrel and Gannet have the longest names of the first day.
  var shown_together = 0
  for seed in 0..20 {
    var screen = Screen.new(seed: seed, size: usual_window)
    screen.press("\r")
    screen.session.resize((76, 20))
    screen.press("2 ")
    while screen.app.day.refusal(2) is not none { screen.app.tick() }
    spill = screen.app.day.canoes[1].last_spill else continue
    if screen.app.day.now - spill.at >= 3 * sea.ticks_per_second { continue }
    expect screen.shows("A breaker catches Petrel!")
    expect screen.shows("overboard.")
    if screen.shows("Now! Send Gannet!") { shown_together += 1 }
  }

  expect shown_together > 0
}

test "she's silent after the first day, and fog hides the floats on the last" {
  var second = Screen.new(2, seed: 1, size: usual_window)
  var last = Screen.new(5, seed: 1, size: usual_window)
  second.press("\r")
  last.press("\r")
  expect second.shows("▲") and not second.text().lower_ascii().contains("lookout")
  expect not last.shows("▲") and last.shows("Waves at the bar")
}

test "a day played well matches the lookout, and Enter brings the next" {
  set_time_limit(120s)
  var screen = Screen.new(seed: 1, size: usual_window)
  screen.play_well()
  expect screen.shows("Every basket is on the beach")
  expect screen.app.day.tally().coins == screen.app.score_to_match

  // A late signal mustn't close the report.
  screen.press(" ")
  expect screen.app.phase is :evening
  screen.press("\r")
  expect screen.shows("Full nets") and screen.app.outcomes().size == 1
}

test "the score in the briefing can be matched from the keyboard, on any day" {
  set_time_limit(120s)
  var screen = Screen.new(each(1..=5))
  expect screen.shows("The score to match is {screen.app.score_to_match} coins.")
  screen.play_well()
  expect screen.shows("Every basket is on the beach. You matched the old lookout!")
}

test "I match the lookout by signaling 0.75 seconds after her calls, and can beat her if I'm quick" {
  var screen = Screen.new(seed: 18)
  expect screen.dialog().contains("The score to match is 176 coins.")
  screen.play([(5.5s, "2 "), (27.5s, "3 "), (49.2s, "1 ")])
  screen.expect_whole(["You matched the old lookout!", "1 A gentle swell 19 0 0 176 176"])
  screen.press("r")
  screen.play([(4.75s, "2 "), (26.8s, "3 "), (36.5s, "1 ")])
  screen.expect_whole(["You beat the old lookout!", "1 A gentle swell 19 0 0 180 176"])
}
