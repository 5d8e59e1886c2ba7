// Looking back over a try: its keys, its words and its pictures.
import extra/tui { Frame }
import ./board
import ./day { Day }
import ./pictures
import ./scene
import ./screens { Screen, gannet_at, left, looking_back, right }
import ./spyglass

test "l opens a replay that I can move, play and leave" {
  var screen = Screen.new()
  screen.finish(gannet_at(24s))
  (before, shown) = (copy screen.app, screen.text())
  expect screen.dialog().contains("l look back")
  screen.press("l")
  expect screen.is_stopped_at("24.00") and screen.shows("8 landed · 0 lost · 10 aboard · 80 coins")
  expect screen.app.replay?.shown().canoes[2].stage == :waiting
  expect screen.shows("Gannet: signaled at 24.00 s, lost 2, made 20 coins.")
  expect screen.shows("1.65 s too early. It was safe from 25.65 to 33.90 s.")

  screen.press(right + right)
  expect screen.is_stopped_at("26.00") and screen.shows("14 landed · 0 lost · 4 aboard · 140 coins")
  expect screen.withholds(:practice)
  screen.press(" ")
  screen.wait(20)
  expect screen.shows("Look back: 27.00 s") and screen.shows("space stop")
  screen.wait(160)
  expect screen.is_stopped_at("34.80") and screen.shows("16 landed · 2 lost · 0 aboard · 160 coins")

  screen.press("1")
  expect screen.is_stopped_at("0.50")
  expect screen.shows("Tern: signaled at 0.50 s, lost 0, made 80 coins.")
  expect screen.shows("Well timed.")
  screen.press(left)
  expect screen.is_stopped_at("0.00") and screen.ignores("4")
  screen.press("l")
  expect screen.text() == shown and screen.app == before
}

test "the header says whether it's of the day or of a practice" {
  var screen = looking_back(gannet_at(26s))
  expect screen.text().starts_with("Day 1 · Look back: 0.50 s")
  screen.press("\r pel")
  expect screen.text().starts_with("Practice · Look back: 0.50 s")
}

test "l does nothing except at an evening" {
  var screen = Screen.new()
  screen.finish(gannet_at(24s))
  screen.press(each("r", "r\r", "r\rp", "\r"))
  expect screen.withholds(:look_back)
}

test "the evening's keys do nothing in a look back, except for q" {
  var screen = looking_back(gannet_at(24s))
  for key in ["r", "n", "p"] { expect screen.ignores(key) }
  screen.press("q")
  expect screen.session.has_quit()
}

test "a window that's too small stops the replay" {
  var screen = looking_back(gannet_at(24s))
  screen.press(" ")
  screen.wait(2)
  screen.session.resize(each((75, 20), (76, 19)))
  expect screen.shows("Make the window larger")
  screen.press(" l\r")
  screen.wait(5)
  screen.session.resize((76, 20))
  expect screen.is_stopped_at("24.10")
}

test "the replay is of the try just played, even when an earlier best stands" {
  var screen = Screen.new()
  screen.finish(gannet_at(26s))
  screen.press("r")
  screen.finish(gannet_at(24s))
  screen.press("l")
  expect screen.is_stopped_at("24.00")
}

test "the replay draws each moment as it was, with no fog" {
  var screen = Screen.new(each(1, 5))
  var seen = List<(Day, Size?, pictures.Picture)>()
  screen.press("\r")
  while screen.app.phase is :playing {
    now = screen.app.day.now
    if now % 20 == 0 and now <= 800 {
      live = pictures.read_back(screen.frame())
      seen.push((screen.app.day, screen.app.chosen, live))
    }

    if now is 20 | 400 { screen.press(" ") }
    screen.app.tick()
  }

  screen.press("l1" + left)
  for (was, chosen, live) in seen {
    var strip = Frame.new((76, 5)), water = Frame.new((76, 7))
    spyglass.draw(edit strip, was.sea, was.now, :clear)
    scene.draw(edit water, was, chosen, :clear)

    shown = pictures.read_back(screen.frame())
    expect shown.line(0).contains("Look back: {was.now / 20}.00 s")
    expect shown.line(0).ends_with(board.tally_line(was.tally())) and shown.line(1) == live.line(1)
    expect shown.cells[2..7] == pictures.read_back(strip).cells
    expect shown.cells[7..7 + water.rows] == pictures.read_back(water).cells
    screen.press(right)
  }
}

test "a late signal is told how late it was, or what it cost at the market" {
  var late = looking_back(gannet_at(35s))
  expect late.shows("Gannet: signaled at 35.00 s, lost 2, made 18 coins.")
  expect late.shows("1.10 s too late. It was safe from 25.65 to 33.90 s.")

  var dry = looking_back(gannet_at(50s))
  expect dry.is_stopped_at("0.50") and dry.shows("Tern: signaled")
  dry.press("3")
  expect dry.shows("Gannet: signaled at 50.00 s, lost 0, made 32 coins.")
  expect dry.shows("A signal at 25.65 s would have made 8 more coins.")
}

test "a canoe that was never signaled is shown from the start of its turn" {
  var screen = looking_back([500ms, 12s])
  screen.press("3")
  expect screen.is_stopped_at("21.50") and screen.shows("Gannet: never signaled.")
  expect screen.shows("\nIt was safe from 25.65 to 33.90 s.")
}

test "a turn can start after dusk" {
  var screen = looking_back([149.5s])
  expect screen.shows("9.05 s too late. It was safe from 134.20 to 140.45 s.")
  screen.press("2")
  expect screen.is_stopped_at("160.70") and screen.shows("Petrel: never signaled.")
  expect screen.shows("No safe spell was left.")
  expect screen.withholds(:practice)
}

test "the timeline is the chosen canoe's, and follows the moment shown" {
  var screen = looking_back(gannet_at(24s))
  screen.press(right + right)
  text = screen.text()
  expect text.lines()[14..19].map(line => copy line.trim_end()) == [
    "Gannet: signaled at 24.00 s, lost 2, made 20 coins.       █ safe    ▒ partly",
    "1.65 s too early. It was safe from 25.65 to 33.90 s.      ▼ signal  ▲ shown",
    "              ▼  30 s         60 s         90 s         120 s",
    "0 s ···········▒██▒·····▒███▒·····▒███▒·····▒██▒······███▒·····▒███▒·· 150 s",
    "               ▲",
  ]

  screen.press("1")
  expect screen.shows("\n    ▼  ") and screen.shows("\n0 s ▒███▒·····▒██▒·")
}

test "a look back fits whole in the smallest window, with the bar and the floats in view" {
  var screen = Screen.new(each(1..=5))
  screen.finish([100s, 120s, 149.5s])
  screen.press("l")
  for digit in 1..=screen.app.day.canoes.size {
    screen.press("{digit}")
    text = screen.text()
    expect not text.contains("…") and text.contains("sandbar") and text.contains(" 150 s")
    expect text.lines()[2..7].sum(line => line.count("▲")) == 3
    expect text.contains("1 to {screen.app.day.canoes.size} canoe") and text.contains("q quit")
  }
}
