// The day from morning to dusk, as a strip of cells that shows a canoe's safe spells. Its signal is
// marked above the strip, and the moment that's shown below it.
import extra/tui { Frame, Style }
import ./sea { dusk, ticks_per_second }
import ./spells { Spell }

pub const rows = 3

// The strip runs between these two labels.
const start_label = "0 s "
const end_label = " {dusk / ticks_per_second} s"

const between_labels = 30 * ticks_per_second

const muted = Style { dim: true }

// Each has its own glyph, so that a terminal without colors shows the same.
table Mark | glyph: Str | style: Style {
  safe     | "█"        | Style { color: :green }
  partly   | "▒"        | Style { color: :green }
  unsafe   | "·"        | muted
  signal   | "▼"        | Style { color: :yellow, bold: true }
  shown    | "▲"        | Style { bold: true }
}

// Says what the marks mean, on two rows of this many columns.
pub const legend_columns = 18

pub fn draw_legend(edit frame: Frame) {
  for at, mark in [Mark.safe, :partly, :signal, :shown] {
    (column, row) = (at % 2 * 10, at / 2)
    frame.put(column, row, mark.glyph, mark.style)
    frame.put(column + 2, row, mark.name, muted)
  }
}

pub fn draw(edit frame: Frame, safe_spells: [Spell], signal: Size?, shown: Size) {
  cells = frame.columns - start_label.size - end_label.size
  frame.put(0, 1, start_label, muted)
  frame.put(start_label.size + cells, 1, end_label, muted)
  for cell in 0..cells {
    mark = cover(safe_spells, (cell * dusk).ceil_div(cells), ((cell + 1) * dusk).ceil_div(cells))
    frame.put(start_label.size + cell, 1, mark.glyph, mark.style)
  }

  signal_column = signal.map(moment => column_of(moment, cells))
  for moment in between_labels..dusk by between_labels {
    label = "{moment / ticks_per_second} s"
    left = column_of(moment, cells)

    // A label gives way whole, since a part of one would be a wrong number.
    if signal_column is some(column) and left <= column < left + label.size { continue }
    frame.put(left, 0, label, muted)
  }

  if signal_column is some(column) { frame.put(column, 0, Mark.signal.glyph, Mark.signal.style) }
  frame.put(column_of(shown, cells), 2, Mark.shown.glyph, Mark.shown.style)
}

// A crossing can go on after dusk, and all of that is just past the last cell.
fn column_of(moment: Int, cells: Int) -> Int { start_label.size + min(moment, dusk) * cells / dusk }

// How much of a cell, with the moments in `from..to`, is in a spell. Two spells never touch.
fn cover(safe_spells: [Spell], from: Int, to: Int) -> Mark {
  if safe_spells.any(spell => spell.first <= from and to - 1 <= spell.last) { return :safe }
  if safe_spells.any(spell => spell.first < to and from <= spell.last) { :partly } else { :unsafe }
}
