// The strip above the scene: floats too far out to fit in it, and a log of the waves that have
// reached the bar. The floats show what's coming, and the log shows the rhythm.
import extra/tui { Frame, Style }
import ./paint
import ./sea { Sea, bar_outside, ticks_per_second }
import ./season { Sight }

// How long a wave takes to reach the bar from each float, in seconds, from left to right.
const float_leads = [13, 10, 7]

// A float's window shows this many meters of water, and heights up to `tallest` either way.
const window_meters = 20
const tallest = 1800

// Crests are sought this many ticks back for each one that's wanted, which is the longest period.
const longest_period = 100

type Crest { height: Int, breaks: Bool }

// The latest crests to have passed a place outside the bar, newest first, and whether each breaks
// on reaching it.
fn latest_crests(waters: Sea, distance: Int, now: Int, count: Size) -> List<Crest> {
  var crests = List<Crest>()
  for ago in 0..count * longest_period {
    if crests.size == count { break }
    if waters.is_crest(distance, now - ago) {
      crests.push(Crest {
        height: waters.height(distance, now - ago),
        breaks: will_break(waters, distance, now - ago),
      })
    }
  }

  crests
}

// Whether the crest at this place breaks anywhere on the bar. It's judged at the inner edge, where
// the tide has had longest to fall.
fn will_break(waters: Sea, distance: Int, now: Int) -> Bool {
  waters.breaker(sea.bar_inside, now + distance - sea.bar_inside) is not none
}

// A crest that breaks on the bar was flagged at every float that it passed.
pub proof fn no_breaker_comes_unannounced(
  waters: Sea,
  float: Int,
  now: Int,
  place: Int,
  later: Int,
) {
  require later - now == float - place

  claim if waters.breaker(place, later) is not none { will_break(waters, float, now) }
}

// A wave that's flagged is a crest, and the tide will be too low for it before it leaves the bar.
pub proof fn no_alarm_is_false(waters: Sea, float: Int, now: Int, later: Int) {
  require later - now == float - sea.bar_inside

  claim if will_break(waters, float, now) and waters.is_crest(float, now) returns is_crest {
    is_crest and waters.height(float, now) > waters.tide.limit(later)
  }
}

pub fn draw(edit frame: Frame, waters: Sea, now: Int, sight: Sight) {
  width = frame.columns * 3 / 16
  for place, lead in float_leads {
    var window = Frame.new((width - 1, frame.rows))
    if sight is :foggy {
      paint.fog(edit window, window.columns, now)
      window.put(0, 0, " {lead}s out: fog".pad_end(window.columns), paint.on_sky(paint.faint))
    } else {
      draw_float(edit window, waters, now, lead)
    }

    frame.put_frame(place * width, 0, window)
  }

  used = float_leads.size * width
  var log = Frame.new((frame.columns - used, frame.rows))
  draw_log(edit log, waters, now)
  frame.put_frame(used, 0, log)
}

// In eighths of a row. Room is left at the top for the float and a title.
fn float_level(frame: Frame, height: Int) -> Int {
  (height + tallest) * (8 * (frame.rows - 1) - 5) / (2 * tallest)
}

fn draw_float(edit frame: Frame, waters: Sea, now: Int, lead: Int) {
  distance = bar_outside + lead * ticks_per_second
  middle = frame.columns / 2
  limit_level = float_level(frame, waters.tide.limit(now + lead * ticks_per_second))
  for column in 0..frame.columns {
    here = distance + (middle - column) * window_meters / frame.columns
    level = float_level(frame, waters.height(here, now))
    paint.fill_column(edit frame, column, level, paint.water)
    paint.mark_limit(edit frame, column, limit_level, above: level)
  }

  last = latest_crests(waters, distance, now, 1).first()
  color = if last?.breaks == true { paint.warning } else { paint.gold }
  row = paint.row_of(frame, float_level(frame, waters.height(distance, now)) + 5)
  frame.put(middle, row, "▲", paint.on_sky(color))
  frame.put(0, 0, " {lead}s out", paint.on_sky(paint.faint))
  if last is some(crest) {
    // Rounding a whole number first keeps a ripple just below still water from reading -0.0.
    tenths = (crest.height + 50).floor_div(100)
    reading = "{(F64(tenths) / 10.0).to_fixed(1)}{if crest.breaks { "!" } else { " " }}"
    frame.put(frame.columns - reading.size, 0, reading, Style { ..paint.on_sky(color), bold: true })
  }
}

fn log_level(frame: Frame, height: Int) -> Int { height * 8 * (frame.rows - 1) / tallest }

// One column for each wave, with the newest on the left, since waves move to the right.
fn draw_log(edit frame: Frame, waters: Sea, now: Int) {
  crests = latest_crests(waters, bar_outside, now, frame.columns)
  for column in 0..frame.columns {
    crest = crests.get(column) else Crest { height: 0, breaks: false }
    level = max(log_level(frame, crest.height), 1)
    if crest.breaks {
      paint.fill_with_white_water(edit frame, column, level)
    } else {
      paint.fill_column(edit frame, column, level, paint.water)
    }

    paint.mark_limit(edit frame, column, log_level(frame, waters.tide.limit(now)), above: level)
  }

  frame.put(0, 0, " Waves at the bar, newest first", paint.on_sky(paint.faint))
}
