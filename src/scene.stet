// The sea from the side, with the open water on the left and the beach on the right.
import extra/tui { Frame, Style }
import ./paint
import ./sea { Sea, bar_inside, bar_outside }

// A larger terminal shows the same stretch of water, only bigger. Heights are from the bar's top.
const farthest = 170
const nearest = -16
const lowest = -1000
const highest = 5000

// The still water is drawn this far above the bar, plus the tide's limit.
const least_depth = 500

// How many meters of white water follow a breaking crest.
const foam_length = 7

fn distance_at(frame: Frame, column: Int) -> Int {
  farthest - (farthest - nearest) * (2 * column + 1) / (2 * frame.columns)
}

fn column_of(frame: Frame, distance: Int) -> Int {
  (farthest - distance) * frame.columns / (farthest - nearest)
}

// In eighths of a row, from the bottom.
fn level_of(frame: Frame, height: Int) -> Int {
  (height - lowest) * 8 * frame.rows / (highest - lowest)
}

// Behind the bar the waves are drawn dying away, since nothing breaks there.
fn surface(waters: Sea, distance: Int, now: Int) -> Int {
  share = distance.clamp(0, bar_inside)
  least_depth
    + waters.tide.limit(now)
    + waters.height(distance, now) * share * share / (bar_inside * bar_inside)
}

fn seabed(distance: Int) -> Int {
  if distance > bar_outside { return (bar_outside - distance) * 120 }
  if distance >= bar_inside { return 0 }
  (1400 - distance * 130).clamp(-500, 2100)
}

pub fn draw(edit frame: Frame, waters: Sea, now: Int) {
  for column in 0..frame.columns { draw_column(edit frame, column, waters, now) }
  for distance in bar_inside..=bar_outside {
    if waters.breaker(distance, now) is not none { draw_breaker(edit frame, distance, waters, now) }
  }

  label = Style { color: paint.sky, background: paint.wet_sand }
  middle = column_of(frame, (bar_inside + bar_outside) / 2)
  frame.put(middle - 3, frame.rows - 1, "sandbar", label)
}

fn draw_column(edit frame: Frame, column: Int, waters: Sea, now: Int) {
  distance = distance_at(frame, column)
  water_level = level_of(frame, surface(waters, distance, now))
  sand_level = level_of(frame, seabed(distance))
  paint.fill_column(
    edit frame,
    column,
    max(water_level, sand_level),
    if sand_level >= water_level { paint.sand } else { paint.water },
  )

  for row in paint.row_of(frame, sand_level - 4)..frame.rows {
    frame.put(column, row, "░", Style { color: paint.sand, background: paint.wet_sand })
  }
}

fn draw_breaker(edit frame: Frame, crest: Int, waters: Sea, now: Int) {
  front = column_of(frame, crest)
  top = paint.row_of(frame, level_of(frame, surface(waters, crest, now)))
  white = Style { color: paint.foam, background: paint.water }
  for column in column_of(frame, min(crest + foam_length, bar_outside))..=front {
    row = paint.row_of(frame, level_of(frame, surface(waters, distance_at(frame, column), now)))
    frame.put(column, row, "▓", white)
    frame.put(column, row + 1, if column == front { "▓" } else { "▒" }, white)
  }

  frame.put(front, top + 2, "▒", white)
  spray = if (now / 3) % 2 == 0 { "·°*" } else { "°·:" }
  frame.put(front - 2, top - 1, spray, paint.on_sky(paint.foam))
}
