// The sea from the side, with the open water on the left and the beach on the right.
import extra/tui { Color, Frame, Style }
import ./canoe { Canoe, Spill, waiting_distance }
import ./day { Day }
import ./paint
import ./sea { Sea, bar_inside, bar_outside }
import ./season { Sight }

// A larger terminal shows the same stretch of water, only bigger. Heights are from the bar's top.
const farthest = 170
const nearest = -16
const lowest = -1000
const highest = 5000

// The still water is drawn this far above the bar, plus the tide's limit.
const least_depth = 500

// Fog hides everything beyond this distance.
const fog_distance = 110

// How many meters of white water follow a breaking crest.
const foam_length = 7

// How far apart the waiting canoes are drawn, and for how many ticks a spilled basket floats.
const queue_spacing = 15
const afloat_ticks = 50

fn distance_at(frame: Frame, column: Int) -> Int {
  farthest - (farthest - nearest) * (2 * column + 1) / (2 * frame.columns)
}

fn column_of(frame: Frame, distance: Int) -> Int {
  (farthest - distance) * frame.columns / (farthest - nearest)
}

// In eighths of a row, from the bottom.
fn level_of(frame: Frame, height: Int) -> Int {
  (height - lowest) * 8 * frame.rows / (highest - lowest)
}

fn still_level(waters: Sea, now: Int) -> Int { least_depth + waters.tide.limit(now) }

// Behind the bar the waves are drawn dying away, since nothing breaks there.
fn surface(waters: Sea, distance: Int, now: Int) -> Int {
  claim if distance >= bar_inside {
    result == least_depth + waters.tide.limit(now) + waters.height(distance, now)
  }

  share = distance.clamp(0, bar_inside)
  still_level(waters, now)
    + waters.height(distance, now) * share * share / (bar_inside * bar_inside)
}

fn seabed(distance: Int) -> Int {
  if distance > bar_outside { return (bar_outside - distance) * 120 }
  if distance >= bar_inside { return 0 }
  (1400 - distance * 130).clamp(-500, 2100)
}

fn water_level(frame: Frame, today: Day, column: Int) -> Int {
  level_of(frame, surface(today.sea, distance_at(frame, column), today.now))
}

pub fn draw(edit frame: Frame, today: Day, chosen: Size?, sight: Sight) {
  draw_sea(edit frame, today.sea, today.now)
  draw_queue(edit frame, today, chosen)
  for index, boat in today.canoes {
    if boat.stage is :crossing(_) {
      draw_canoe(edit frame, today, index, boat.distance(today.now), paint.hull)
    }

    if boat.last_spill is some(spill) { draw_spill(edit frame, today, spill) }
  }

  draw_signaler(edit frame, today)
  if sight is :foggy {
    paint.fog(edit frame, column_of(frame, fog_distance), today.now)
  }
}

fn draw_sea(edit frame: Frame, waters: Sea, now: Int) {
  for column in 0..frame.columns { draw_column(edit frame, column, waters, now) }
  for distance in bar_inside..=bar_outside {
    if waters.breaker(distance, now) is not none { draw_breaker(edit frame, distance, waters, now) }
  }

  label = Style { color: paint.sky, background: paint.wet_sand }
  middle = column_of(frame, (bar_inside + bar_outside) / 2)
  frame.put(middle - 3, frame.rows - 1, "sandbar", label)
}

fn draw_column(edit frame: Frame, column: Int, waters: Sea, now: Int) {
  distance = distance_at(frame, column)
  sea_level = level_of(frame, surface(waters, distance, now))
  sand_level = level_of(frame, seabed(distance))
  paint.fill_column(
    edit frame,
    column,
    max(sea_level, sand_level),
    if sand_level >= sea_level { paint.sand } else { paint.water },
  )

  if distance >= bar_inside and column % 2 == 0 {
    breaking_level = level_of(frame, still_level(waters, now) + waters.tide.limit(now))
    paint.mark_limit(edit frame, column, breaking_level, above: sea_level)
  }

  for row in paint.row_of(frame, sand_level - 4)..frame.rows {
    paint.put_sand(edit frame, column, row)
  }
}

fn draw_breaker(edit frame: Frame, crest: Int, waters: Sea, now: Int) {
  front = column_of(frame, crest)
  top = paint.row_of(frame, level_of(frame, surface(waters, distance_at(frame, front), now)))
  for column in column_of(frame, min(crest + foam_length, bar_outside))..=front {
    row = paint.row_of(frame, level_of(frame, surface(waters, distance_at(frame, column), now)))
    paint.put_white_water(edit frame, column, row)
    paint.put_white_water(edit frame, column, row + 1)
  }

  paint.put_white_water(edit frame, front, top + 2)
  spray = if (now / 3) % 2 == 0 { "·°*" } else { "°·:" }
  frame.put(front - 2, top - 1, spray, paint.on_sky(paint.foam))
}

// The chosen canoe is at the head of the queue, which moves up behind one that has just left.
fn draw_queue(edit frame: Frame, today: Day, chosen: Size?) {
  head = chosen else return
  var distance = waiting_distance
  for boat in today.canoes {
    if boat.stage is :crossing(_) {
      distance = max(distance, boat.distance(today.now) + queue_spacing)
    }
  }

  draw_canoe(edit frame, today, head, distance, paint.gold)
  for index, boat in today.canoes {
    if boat.stage is :waiting and index != head {
      distance += queue_spacing
      draw_canoe(edit frame, today, index, distance, paint.hull)
    }
  }
}

fn crew(boat: Canoe, now: Int) -> Str {
  if boat.last_spill is some(spill) and now - spill.at < 12 { return `\o!o/` }
  if boat.stage is :waiting { return " o o " }
  if (now / 6) % 2 == 0 { "/o/o " } else { ` o\o\` }
}

fn draw_canoe(edit frame: Frame, today: Day, index: Size, distance: Int, color: Color) {
  middle = column_of(frame, distance)
  row = paint.row_of(frame, water_level(frame, today, middle) + 3)
  draw_figure(
    edit frame,
    today,
    middle - 2,
    row - 1,
    crew(today.canoes[index], today.now),
    paint.foam,
  )
  draw_figure(edit frame, today, middle - 2, row, "◥███◤", color)
  frame.put(middle, row, "{index + 1}", Style { color: paint.sky, background: color, bold: true })
}

// Draws each character that isn't a space against the water or the sky, whichever is behind it.
fn draw_figure(edit frame: Frame, today: Day, left: Int, row: Int, text: Str, color: Color) {
  for offset, glyph in text.char_list() {
    if glyph == ' ' { continue }
    is_under = row >= paint.row_of(frame, water_level(frame, today, left + offset) - 3)
    background = if is_under { paint.water } else { paint.sky }
    frame.put(left + offset, row, "{glyph}", Style { color, background })
  }
}

fn draw_spill(edit frame: Frame, today: Day, spill: Spill) {
  if today.now - spill.at >= afloat_ticks { return }
  for basket in 0..spill.baskets {
    column = column_of(frame, spill.distance) - 3 - 2 * basket
    row = paint.row_of(frame, water_level(frame, today, column))
    draw_figure(edit frame, today, column, row, "●", paint.gold)
  }
}

// The player, whose flag is up while a canoe is in the gap.
fn draw_signaler(edit frame: Frame, today: Day) {
  column = column_of(frame, -10)
  feet = paint.row_of(frame, level_of(frame, seabed(-10)) - 4) - 1
  figure = if today.canoes.any(boat => today.is_in_gap(boat)) {
    ["◀   ", ` \o `, `  |\`, ` / \`]
  } else {
    ["    ", "  o ", ` /|\`, ` / \`]
  }

  for row, line in figure {
    draw_figure(
      edit frame,
      today,
      column - 2,
      feet - 3 + row,
      line,
      if row == 0 { paint.gold } else { paint.foam },
    )
  }
}
