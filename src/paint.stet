// The colors and brushes that the pictures share.
import extra/tui { Color, Frame, Style }

// A terminal with 16 colors shows anything that has much of a tint by its hue alone. These three
// are gray enough to come out as black, dark gray and light gray. Any bluer, and they'd be one
// blue.
pub const sky: Color = :rgb(18, 26, 40)
pub const mist: Color = :rgb(56, 66, 78)
pub const faint: Color = :rgb(138, 148, 160)

pub const water: Color = :rgb(30, 110, 170)
pub const foam: Color = :rgb(240, 248, 255)
pub const sand: Color = :rgb(214, 184, 122)
pub const wet_sand: Color = :rgb(150, 126, 82)
pub const hull: Color = :rgb(176, 104, 56)
pub const gold: Color = :rgb(255, 204, 72)
pub const warning: Color = :rgb(255, 96, 80)

const eighths = [" ", "▁", "▂", "▃", "▄", "▅", "▆", "▇", "█"]

// Without colors, each thing is known by its shade: fog is ░ and dots, sand ▒, white water ▓ and
// water █.
pub fn put_sand(edit frame: Frame, column: Int, row: Int) {
  frame.put(column, row, "▒", Style { color: sand, background: wet_sand })
}

pub fn put_white_water(edit frame: Frame, column: Int, row: Int) {
  frame.put(column, row, "▓", Style { color: foam, background: water })
}

// Fills a column from the bottom to `level`, in eighths of a row, with sky above that. It uses
// blocks and not backgrounds, so that a terminal without colors shows the same shape.
pub fn fill_column(edit frame: Frame, column: Int, level: Int, color: Color) {
  for row in 0..frame.rows {
    frame.put(column, row, eighths[eighths_below(frame, row, level)], on_sky(color))
  }
}

// Does the same with white water. Its shade only comes as a whole cell, so the part-filled one on
// top is a plain block of foam.
pub fn fill_with_white_water(edit frame: Frame, column: Int, level: Int) {
  for row in 0..frame.rows {
    match eighths_below(frame, row, level) {
      8 => put_white_water(edit frame, column, row)
      filled => frame.put(column, row, eighths[filled], on_sky(foam))
    }
  }
}

// How much of a row is below a level.
fn eighths_below(frame: Frame, row: Int, level: Int) -> Int {
  (level - 8 * (frame.rows - 1 - row)).clamp(0, 8)
}

// The row that a level falls in.
pub fn row_of(frame: Frame, level: Int) -> Int { frame.rows - 1 - (level - 1).floor_div(8) }

pub fn on_sky(color: Color) -> Style { Style { color, background: sky } }

// Covers the columns to the left of `edge`, give or take a few, with drifting wisps.
pub fn fog(edit frame: Frame, edge: Int, now: Int) {
  style = Style { color: faint, background: mist }
  for row in 0..frame.rows {
    drift = F64(now) / 40.0 + F64(row) * 2.3
    for column in 0..edge + ((drift.sin() + 1.0) * 1.5).to_int_clamped(0, 3) {
      is_thick = (F64(column) / 7.0 - drift).sin() > 0.4
      frame.put(column, row, if is_thick { "░" } else { "·" }, Style { ..style, dim: not is_thick })
    }
  }
}

// Marks the height at which waves break, unless something at the level `above` is in the way.
pub fn mark_limit(edit frame: Frame, column: Int, level: Int, above: Int) {
  row = row_of(frame, level)
  if row >= row_of(frame, above) { return }
  mark = match (level - 1).floor_mod(8) {
    0..=1 => "_"
    2..=5 => "-"
    else => "¯"
  }

  frame.put(column, row, mark, on_sky(faint))
}
