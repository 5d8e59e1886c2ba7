// The sea from the side, with the open water on the left and the beach on the right.
import extra/tui { Frame }
import ./paint
import ./sea { Sea }

// A larger terminal shows the same stretch of water, only bigger.
const farthest = 170
const nearest = -14
const lowest = -2400
const highest = 2400

fn distance_at(frame: Frame, column: Int) -> Int {
  farthest - (farthest - nearest) * (2 * column + 1) / (2 * frame.columns)
}

// In eighths of a row, from the bottom.
fn level_of(frame: Frame, height: Int) -> Int {
  (height - lowest) * 8 * frame.rows / (highest - lowest)
}

pub fn draw(edit frame: Frame, waters: Sea, now: Int) {
  for column in 0..frame.columns {
    level = level_of(frame, waters.height(distance_at(frame, column), now))
    paint.fill_column(edit frame, column, level, paint.water)
  }
}
