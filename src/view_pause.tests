// The pause, and ending the day from there.
import ./app { App }
import ./screens { Screen, gannet_at, looking_back, right, usual_window, without_gannet }
import ./sea

test "a pause stops the clock and the signals, and q asks before it quits" {
  var screen = Screen.new(seed: 1, size: usual_window)
  screen.press("\r")
  morning = copy screen.app.day
  screen.press(each("p", "q"))
  screen.press(" ")
  screen.wait(5)
  expect screen.app.day == morning and not screen.session.has_quit()
  screen.press("p")
  screen.wait(5)
  expect screen.app.day.now == 5
  screen.press("qq")
  expect screen.session.has_quit()
}

test "a window that's too small pauses the day" {
  var screen = Screen.new(seed: 1, size: usual_window)
  screen.press("\r")
  screen.session.resize(each((75, 24), (80, 19)))
  expect screen.shows("Make the window larger")
  screen.press(" ")
  screen.wait(5)
  screen.session.resize((80, 24))
  expect screen.shows("Paused") and screen.app.day == App.new(1, 1).day
}

test "e at the pause brings the evening at once" {
  var screen = without_gannet()
  screen.wait(3)
  screen.expect_whole([
    "You left 4 baskets at sea. The crews will trust you again.",
    "1 A gentle swell 14 0 4 140 172",
    "enter next day",
    "r try this day again",
    "l look back",
  ])

  expect screen.shows("Dusk in 120s") and screen.status_line() == "The day is over."
}

test "e works only at the pause, even in the day's first moment" {
  var screen = Screen.new(2)
  expect screen.withholds(:end_day)
  screen.press("\r")
  expect screen.withholds(:end_day)
  screen.press("pe")
  expect screen.dialog().contains("2 Full nets 0 0 34 0 311") and screen.withholds(:end_day)
  screen.press("l")
  expect screen.is_stopped_at("0.00") and screen.shows("Tern: never signaled.")
  expect screen.shows("It was safe from 2.25 to 5.40 s.") and screen.withholds(:end_day)
  screen.press("l\r")
  expect screen.app.number == 3 and screen.app.phase is :briefing
}

test "e does nothing in a window that's too small" {
  var screen = Screen.new(seed: 1, size: usual_window)
  screen.press("\r")
  screen.session.resize((75, 20))
  expect screen.withholds(:end_day) and screen.app.phase is :paused
}

test "a better try stands when I end a later one early" {
  var screen = Screen.new()
  screen.finish(gannet_at(26s))
  screen.press("r")
  screen.pause_at(20s, [500ms])
  screen.expect_whole(["p go on r start the day again e end the day n next day q quit"])
  screen.press("e")
  expect screen.dialog().contains("You left 10 baskets at sea. The crews are muttering.")
  expect screen.dialog().contains("This try made 80 coins. Your best, 180, stands.")
  expect screen.dialog().contains("1 A gentle swell 18 0 0 180 172")
}

test "ending the last day early ends the season" {
  var screen = Screen.new(5)
  screen.pause_at(25s, [1s])
  screen.press("e")
  expect screen.shows("The season is over") and screen.dialog().contains("5 Sea fog 4 8 31 40 330")
  expect screen.dialog().contains("You left 31 baskets at sea. The crews are muttering.")
  screen.press("l")
  expect screen.shows("Tern: signaled at 1.00 s, lost 8, made 40 coins.")
  expect screen.shows("12.05 s too early. It was safe from 13.05 to 17.30 s.")
  screen.press(" ")
  screen.wait(24 * 20)
  expect screen.is_stopped_at("25.00")
}

test "e neither stops a crossing nor spares it the breakers" {
  // That's as Tern is signaled, in the middle of its spills, and just before it lands.
  var screen = Screen.new(5)
  screen.pause_at(each(1s, 10s, 21.35s), [1s])
  screen.press("e")
  expect screen.dialog().contains("You left 31 baskets at sea.")
  expect screen.dialog().contains("5 Sea fog 4 8 31 40 330")
  expect screen.status_line() == "The day is over."
  screen.press("l" + right.repeat(21))
  expect screen.is_stopped_at("21.40") and screen.shows("4 landed · 8 lost · 31 aboard · 40 coins")
}

test "e also ends a day whose last crossing runs past dusk" {
  var screen = Screen.new()
  screen.pause_at(each(149.5s, 155s), [149.5s])
  screen.press("e")
  expect screen.dialog().contains("You left 10 baskets at sea.") and screen.shows("Dark")
  expect screen.app.day.canoes == looking_back([149.5s]).app.day.canoes
}

const crossing_warning = "Ending the day won't stop a canoe that's crossing."

test "the pause warns that e lets a crossing finish, and e still doesn't ask" {
  var screen = Screen.new()
  screen.pause_at(27s, gannet_at(24s))
  expect screen.dialog() == "{crossing_warning} p go on r start the day again e end the day q quit"
  screen.press("e")
  screen.expect_whole([
    "The breakers took 2 baskets. The old lookout nods.",
    "1 A gentle swell 16 2 0 160 172",
  ])

  expect screen.shows("Dusk in 116s") and not screen.shows(crossing_warning)
}

test "the warning lasts from a canoe's signal until it lands" {
  // Tern is signaled at 1 s, is past the bar at 18 s, and lands at 21.4 s.
  (time, is_crossing) = each(
    (500ms, false),
    (1s, true),
    (1.5s, true),
    (18s, true),
    (21.35s, true),
    (21.4s, false),
    (25s, false),
  )
  var screen = Screen.new(5)
  screen.pause_at(time, [1s])
  keys = "p go on r start the day again e end the day q quit"
  expect screen.dialog() == if is_crossing { "{crossing_warning} {keys}" } else { keys }
  screen.press("e")
  expect screen.dialog().contains("5 Sea fog 4 8 31 40 330") == (time >= 1s)
}

test "a practice's pause has the warning too, and fits whole with all of its keys" {
  var screen = Screen.new()
  screen.press("\rpel")
  screen.pause_at(2s, [500ms])
  expect screen.shows("· Practice") and screen.shows(crossing_warning)
  screen.expect_whole([
    "{crossing_warning} p go on r start the day again e end the day n next day q quit",
  ])
}

test "the look back ends where the try did, and a practice can take over from there" {
  var screen = without_gannet()
  screen.press("l3")
  expect screen.is_stopped_at("21.50") and screen.shows("Gannet: never signaled.")
  expect screen.shows("It was safe from 25.65 to 33.90 s.")
  expect screen.shows(
    "0 s ···········▒██▒·····▒███▒·····▒███▒·····▒██▒······███▒·····▒███▒·· 150 s"
  )
  screen.press(right.repeat(9))
  expect screen.is_stopped_at("30.00") and screen.ignores(right)
  screen.finish([31s])
  expect screen.dialog().contains("Every basket is on the beach. You beat the old lookout!")
  expect screen.dialog().contains("Practice made 176 coins. Your best, 140, stands.")
}

test "a practice isn't cut short by my having ended the try" {
  var screen = without_gannet()
  screen.press("l3")
  screen.finish([])
  expect screen.app.day.now == sea.dusk and not screen.shows("The day is over.")
  expect screen.dialog().contains("Night has fallen with 4 baskets still at sea.")
}

test "e ends a practice too, and it still doesn't count" {
  (signals, verdict, made): (List<Duration>, Str, Int) =
    each(([], "You left 4 baskets at sea.", 140), ([31s], "Every basket is on the beach.", 176))

  var screen = without_gannet()
  screen.press("l3")
  screen.pause_at(40s, signals)
  screen.press("e")
  expect screen.dialog().contains(verdict) and screen.status_line() == "The day is over."
  expect screen.dialog().contains("Practice made {made} coins. Your best, 140, stands.")
  expect screen.dialog().contains("1 A gentle swell 14 0 4 140 172")
}
