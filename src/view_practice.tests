// Taking over from a look back, and why that never counts.
import extra/term_ui as ui
import ./day { Day }
import ./screens { Screen, gannet_at, left, looking_back, right, usual_window }
import ./season

test "a practice has its own verdict and look back, and the day's row stays" {
  var screen = looking_back(gannet_at(24s))
  expect screen.shows("enter practice") and not screen.shows("Practice")
  screen.finish([26s])
  expect screen.dialog().contains("Every basket is on the beach. You beat the old lookout!")
  expect screen.dialog().contains("Practice made 180 coins. Your best, 160, stands.")
  expect screen.dialog().contains("1 A gentle swell 16 2 0 160 172")
  expect not screen.shows("This try made")

  screen.press("l")
  expect screen.is_stopped_at("0.50") and screen.shows("Tern: signaled at 0.50 s")
  screen.press("3")
  expect screen.shows("Gannet: signaled at 26.00 s, lost 0, made 40 coins.")
  screen.finish([35s])
  expect screen.dialog().contains("Practice made 158 coins. Your best, 160, stands.")
}

test "a practice runs at once, and looks just like the day at that moment, but for its header" {
  number: season.DayNumber = each(1, 5)
  var live = Screen.new(number, size: usual_window)
  var practice = Screen.new(number, size: usual_window)
  live.press("\r")
  practice.finish([1s])
  practice.press("l1\r")
  live.wait(20)
  var calls = 0
  for _ in 0..60 {
    (expected, shown) = (live.text(), practice.text())
    expect shown.lines()[0].contains("Practice") and shown.lines()[1..] == expected.lines()[1..]
    if shown.contains("Now! Send") { calls += 1 }
    live.wait(1)
    practice.wait(1)
  }

  expect (calls > 0) == (number == 1)
}

test "the fog lifts for a look back, and is back for a practice" {
  var screen = Screen.new(5)
  screen.finish([1s])
  screen.press("l")
  expect screen.shows("12.05 s too early. It was safe from 13.05 to 17.30 s.")
  expect not screen.shows("out: fog")
  screen.press("\r")
  expect screen.shows("out: fog")
}

test "a practice begins with the chosen canoe, or else the lowest-numbered one that's waiting" {
  var screen = Screen.new()
  screen.press("\r2 ")
  screen.finish([26s])
  (keys, chosen) = each(("2", 1), ("2" + right, 0), ("3", 2), ("3" + right, 0))
  screen.press("l{keys}\r")
  expect screen.app.chosen == chosen
}

test "a practice can begin in the last moment of daylight, and not at dusk" {
  var screen = looking_back([])
  screen.press(right.repeat(149) + " ")
  screen.wait(19)
  expect screen.shows("Look back: 149.95 s") and screen.shows("enter practice")
  screen.wait(1)
  expect screen.is_stopped_at("150.00") and screen.withholds(:practice)
}

test "r begins a try that counts, from a practice's evening or its pause" {
  var screen = looking_back(gannet_at(24s))
  if each(true, false) { screen.finish([26s]) } else { screen.press("\rp") }
  screen.press("r")
  expect screen.dialog().contains("Your best so far is 160.") and screen.ignores("l")
  screen.finish(gannet_at(26s))
  expect screen.dialog().contains("1 A gentle swell 18 0 0 180 172")
  expect not screen.shows("Practice") and not screen.shows("stands")

  screen.press("l2\r")
  expect screen.app.day.canoes.map(boat => boat.stage) == [:crossing(10), :waiting, :waiting]
  expect ui.highlighted_text(screen.frame()).contains("2 Petrel")
  screen.finish([])
  expect screen.dialog().contains("Practice made 80 coins. Your best, 180, stands.")
}

test "going on from a practice keeps the day's result, and the next day counts" {
  var screen = looking_back(gannet_at(24s))
  kept = screen.app.outcomes()
  if each(true, false) {
    screen.finish([26s])
    screen.press("\r")
  } else {
    screen.press("\rpn")
  }

  expect screen.app.number == 2 and screen.app.outcomes() == kept and not screen.shows("Practice")
}

// `wait` lets so many ticks go by, and `finish` plays on to the evening with no more signals.
// `end` pauses if it has to, and ends the day.
type Study = look | enter | space | pause | end | back(u8) | on(u8) | canoe(u8) | wait(u8) | finish

test "whatever I study or practice, the replay is what happened and my results stay" (
  number: season.DayNumber,
  gap: u8,
  steps: [Study; 40],
) {
  set_time_limit(120s)
  var screen = Screen.new(number)

  // Every moment of what's on the screen, as it was before any signal given in it.
  var moments: List<Day> = [screen.app.day]
  screen.press("\r")
  while screen.app.phase is :playing {
    if screen.app.day.now % (200 + 4 * Int(gap)) == gap { screen.app.signal() }
    screen.app.tick()
    moments.push(screen.app.day)
  }

  results = screen.app.outcomes()
  screen.press("l")
  for step in steps {
    shown = screen.app.replay?.moment
    match step {
      :look => screen.press("l")
      :enter =>
        screen.press(if shown is none and screen.app.phase is :evening { "l" } else { "\r" })
      :space => screen.press(" ")
      :pause => screen.press("p")
      :end => {
        // A crossing that's under way goes just as if I'd waited.
        var waited = copy screen.app.day
        while waited.canoes.any(boat => boat.stage is :crossing(_)) {
          waited.tick()
          moments.push(waited)
        }

        screen.press(if screen.app.phase is :playing { "pe" } else { "e" })
        expect screen.app.phase is :evening and screen.app.day.now == waited.now
      }
      :back(times) => screen.press(left.repeat(times % 8))
      :on(times) => screen.press(right.repeat(times % 8))
      :canoe(digit) => screen.press("{digit % 5 + 1}")
      :wait(_) | :finish => {
        ticks: Int = if step is :wait(count) { count } else { 4000 }
        for _ in 0..ticks {
          screen.app.control_replay(:tick)
          screen.app.tick()
          if screen.app.day.now == moments.size { moments.push(screen.app.day) }
        }
      }
    }

    if shown is some(moment) and screen.app.phase is :playing {
      expect screen.app.day == moments[moment]
      moments.truncate(moment + 1)
    }

    if screen.app.replay is some(replay) { expect replay.shown() == moments[replay.moment] }
    expect screen.app.outcomes() == results
  }
}
