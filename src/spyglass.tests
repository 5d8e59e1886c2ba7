import ./pictures { Picture, squeezed }
import ./seas { two_swells }
import ./season

fn titles(now: Int) -> Text {
  var frame = Frame.new((80, 6))
  draw(edit frame, two_swells, now, :clear)
  frame.text().lines()[0]
}

test "a float warns of a wave as long before the bar as its title says" {
  // The tallest crest of a set, 1.49 m, reaches the bar at this tick.
  arrives = 450 + 440 - bar_outside
  expect two_swells.breaker(bar_outside, arrives) is not none
  lead = each(13, 10, 7)
  expect squeezed(titles(arrives - lead * 20)).contains("{lead}s out 1.5!")
}

test "no float warns of a lull" { expect not titles(440).contains("!") }

test "the log has the last set and lull, newest first" {
  crests = latest_crests(two_swells, bar_outside, 10 - bar_outside, 11)
  expect crests.map(crest => (crest.height + 50) / 100) == [15, 15, 13, 10, 7, 3, 1, 5, 9, 12, 14]
  expect crests.map(crest => if crest.breaks { "x" } else { "." }).join("") == "xxx.......x"
}

// The tests below never ask about the water out at a float. They compare what's drawn with what
// happens at the bar's outer edge, 42 m out, as many seconds later as the float's title says.

fn picture_of(shown: Sea, now: Int, size: (Int, Int), sight: Sight = :clear) -> Picture {
  var frame = Frame.new(size)
  draw(edit frame, shown, now, sight)
  pictures.read_back(frame)
}

// A float's window, and when the water under it will reach the bar.
data Float { window: Picture, due: Int }

fn floats(shown: Sea, now: Int, size: (Int, Int)) -> List<Float> {
  picture = picture_of(shown, now, size)
  width = picture.columns * 3 / 16
  List.filled_by(3, place => {
    window = picture.strip(place * width, width - 1)
    seconds = window.line(0).trim().cut('s').0.to_int() else panic("the float has no title")
    Float { window, due: now + seconds * 20 }
  })
}

// A window shows 1.8 m either side of still water, and keeps 13 eighths of a row clear above that.
fn Float.level_for(self, height: Int) -> Int { (height + 1800) * (8 * @window.rows - 13) / 3600 }

// The last wave to reach the bar by this time, and whether it breaks on its way across.
data Arrival { at: Int, height: Int, breaks: Bool }

fn last_arrival(shown: Sea, by: Int) -> Arrival {
  var at = by
  while shown.height(42, at) <= shown.height(42, at - 1)
      or shown.height(42, at) < shown.height(42, at + 1) {
    at -= 1
  }

  breaks =
    List.filled_by(25, ticks => shown.breaker(42 - ticks, at + ticks)).any(it => it is not none)
  Arrival { at, height: shown.height(42, at), breaks }
}

fn dealt_sea(number: season.DayNumber) -> Sea { season.deal(1, number).day.sea }

// The strip's size in the smallest window, a usual one and a wide one.
const sizes: List<(Int, Int)> = [(76, 5), (80, 6), (211, 14)]

// From morning until after dusk.
const all_day = List.filled_by(36, step => step * 97)

test "a float's window shows the water that's coming to the bar, and the limit that it will meet" {
  shown = dealt_sea(each(1..=5))
  size = each(sizes)
  for now in all_day {
    for float in floats(shown, now, size) {
      window = float.window
      limit = float.level_for(shown.tide.limit(float.due))
      for column in 0..window.columns {
        if column == window.columns / 2 { continue }  // The float is here.

        // The window is 20 m wide, and water that's left of the float arrives later.
        later = (window.columns / 2 - column) * 20 / window.columns
        water = float.level_for(shown.height(42, float.due + later))
        expect (window.level(column, paint.water) else 0) == water
        expect window.has_dash_at(column, limit) == (water.ceil_div(8) < limit.ceil_div(8))
      }
    }
  }
}

test "a float rides the water under it, and reports its last wave as the bar will find it" {
  shown = dealt_sea(each(1..=5))
  size = each(sizes)
  var warnings = 0
  for now in all_day {
    for float in floats(shown, now, size) {
      window = float.window
      row = window.row_with(window.columns / 2, "▲") else panic("the float is hidden")
      expect float.level_for(shown.height(42, float.due)) + 5 - window.floor_of(row) is 1..=8

      wave = last_arrival(shown, float.due)
      reading = window.line(0).cut_text("out").1?.trim() else panic("the float has no title")
      meters = reading.trim_suffix("!").to_float() else panic("{reading} isn't a height")
      expect (meters * 1000.0 - F64(wave.height)).abs() < 50.001
      expect reading.ends_with("!") == wave.breaks
      expect window.cells[row][window.columns / 2].style.color
        == if wave.breaks { paint.warning } else { paint.gold }
      if wave.breaks { warnings += 1 }
    }
  }

  expect warnings > 0
}

test "the log has a column for each wave that reached the bar, white if it broke" {
  shown = dealt_sea(each(1..=5))
  size = each(sizes)
  for now in all_day.filter(tick => tick % 3 == 0) {
    picture = picture_of(shown, now, size)
    left = 3 * (picture.columns * 3 / 16)

    // It's 1.8 m from the bottom to the title, and even the least wave leaves a mark.
    scale = 8 * (picture.rows - 1)
    limit = shown.tide.limit(now) * scale / 1800
    var wave = last_arrival(shown, now)
    for column in left..picture.columns {
      level = max(wave.height * scale / 1800, 1)
      expect picture.level(column, if wave.breaks { paint.foam } else { paint.water }) == level
      expect picture.has_dash_at(column, limit) == (level.ceil_div(8) < limit.ceil_div(8))
      wave = last_arrival(shown, wave.at - 1)
    }
  }
}

test "no day's tallest wave is cut off" {
  for plan in season.plans { expect plan.heights.sum() <= tallest }
}

test "in fog, the floats' windows are the same whatever the sea is doing" {
  size = each(sizes)
  for now in all_day.first_items(8) {
    one = picture_of(two_swells, now, size, :foggy)
    other = picture_of(dealt_sea(5), now, size, :foggy)
    floats_width = 3 * (size.0 * 3 / 16)
    expect one.strip(0, floats_width) == other.strip(0, floats_width) and one != other
  }
}

test "a ripple just below still water reads 0.0" {
  shown = dealt_sea(4)
  var ripples = 0
  for now in all_day {
    for float in floats(shown, now, (80, 6)) {
      if -50 < last_arrival(shown, float.due).height < 0 {
        expect float.window.line(0).ends_with(" 0.0 ")
        ripples += 1
      }
    }
  }

  expect ripples > 0
}
