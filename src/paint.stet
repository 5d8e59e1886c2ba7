// The colors and brushes that the pictures share.
import extra/tui { Color, Frame, Style }

pub const sky: Color = :rgb(16, 28, 48)
pub const water: Color = :rgb(30, 110, 170)

const eighths = [" ", "▁", "▂", "▃", "▄", "▅", "▆", "▇", "█"]

// Fills a column from the bottom to `level`, in eighths of a row, with sky above that. It uses
// blocks and not backgrounds, so that a terminal without colors shows the same shape.
pub fn fill_column(edit frame: Frame, column: Int, level: Int, color: Color) {
  for row in 0..frame.rows {
    filled = (level - 8 * (frame.rows - 1 - row)).clamp(0, 8)
    frame.put(column, row, eighths[filled], Style { color, background: sky })
  }
}
