// What the screen is made of, and that it all fits. Each other subject has a view_*.tests file.
import extra/tui { Frame }
import ./pictures { squeezed }
import ./screens { Screen, usual_window }

test "nothing is cut off in the smallest window" {
  var screen = Screen.new(each(1..=5), seed: 1)
  expect screen.shows("enter begin") and screen.shows("The canoes are back")
  screen.press("\r")
  expect not screen.shows("…") and screen.shows("q quit")
}

// The pictures' own tests compare them with the sea. This one is about what they're given.
test "the screen shows the day that's being played, as it is now" {
  number: season.DayNumber = each(1, 4, 5)
  sight: season.Sight = if number == 5 { :foggy } else { :clear }
  var screen = Screen.new(number, seed: 1, size: usual_window)
  screen.press("\r")
  screen.press("2 ")
  for _ in 0..12 {
    screen.skip(131)
    today = copy screen.app.day
    var strip = Frame.new((80, 6)), water = Frame.new((80, 11))
    spyglass.draw(edit strip, today.sea, today.now, sight)
    scene.draw(edit water, today, 2, sight)

    shown = pictures.read_back(screen.frame())
    expect shown.cells[2..8] == pictures.read_back(strip).cells
    expect shown.cells[8..19] == pictures.read_back(water).cells
    expect shown.line(0).ends_with(board.tally_line(today.tally()))
    expect shown.line(1).ends_with("Dusk in {150 - today.now / 20}s")
  }
}

test "every dialog fits whole in the smallest window, all through a season" {
  set_time_limit(120s)
  var screen = Screen.new()
  for number in 1..=season.last_day {
    next = if number < season.last_day { "n next day" } else { "" }
    screen.expect_whole([season.plan(number).advice, "The score to match", "enter begin"])
    screen.finish([500ms])
    screen.press("r")
    screen.expect_whole([season.plan(number).advice, "Your best so far", "enter begin", next])
    screen.press("\rp")
    screen.expect_whole(["p go on", "r start the day again", "e end the day", next])

    // The longest evening has a verdict of two lines, and a best that stands.
    screen.finish([])
    ledger = squeezed(report.ledger(screen.app.outcomes()).join(" "))
    screen.expect_whole([
      "Night has fallen",
      "muttering.",
      "stands.",
      ledger,
      "r try this day again",
      "l look back",
    ])

    screen.press("l")
    screen.finish([])
    screen.expect_whole(["Night has fallen", "Practice made 0 coins.", ledger, "l look back"])
    expect screen.shows("{title(screen.app)} · Practice") and not screen.shows("…")
    screen.press("\r")
  }

  expect screen.app.outcomes().size == 5 and screen.shows("The season is over")
}
