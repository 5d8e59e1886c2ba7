// Reads a drawn frame back, as a player would. It doesn't call the code that paints, so that a slip
// there can't hide itself.
import colors { ColorSupport }
import extra/tui { Color, Frame, Style }

// The text on one line, with one space between its words.
pub fn squeezed(text: Str) -> Text { text.words().list().join(" ") }

pub data Cell { glyph: Char, style: Style = Style {} }

pub data Picture { columns: Size, rows: Size, cells: List<List<Cell>> }

pub fn read_back(frame: Frame) -> Picture {
  var cells = List<List<Cell>>()
  for runs in frame.runs() {
    var row = List<Cell>()
    for run in runs {
      for glyph in run.text.chars { row.push(Cell { glyph, style: run.style }) }
    }

    row.grow_to(frame.columns, Cell { glyph: ' ' })
    cells.push(row)
  }

  Picture { columns: frame.columns, rows: frame.rows, cells }
}

pub const palettes = [ColorSupport.true_color, :ansi256, :ansi16, :no_color]

// What a terminal that has these colors makes of a frame.
pub fn on_terminal(frame: Frame, palette: ColorSupport) -> Picture {
  var display = tui.Display.new(tui.Modes { palette })
  var pane = tui.Pane.new(frame.columns, frame.rows, 0)
  _ = pane.push(display.draw(frame))
  read_back(pane.frame(0))
}

// The characters that can't be seen, because they have their own background's color.
pub fn Picture.hidden(self) -> Text {
  @cells.flat_map(row => row.filter(cell => cell.is_hidden())).map(cell => "{cell.glyph}").join("")
}

// The terminal's usual color for text is never its usual background. But some terminals, such as
// Linux's console, have no bright backgrounds, and some brighten bold text.
fn Cell.is_hidden(self) -> Bool {
  @glyph != ' '
    and @style.color != :usual
    and (@style.color == @style.background or @style.color == dull(@style.background))
}

// Colors 8 to 15 are the bright versions of the eight that have names.
fn dull(color: Color) -> Color {
  named = [Color.black, :red, :green, :yellow, :blue, :magenta, :cyan, :white]
  if color is :numbered(number) and 8 <= number <= 15 { named[number - 8] } else { color }
}

// Some of the columns, as a picture of their own.
pub fn Picture.strip(self, left: Size, columns: Size) -> Picture {
  Picture { columns, rows: @rows, cells: @cells.map(row => copy row[left..left + columns]) }
}

pub fn Picture.line(self, row: Size) -> Text { @cells[row].map(cell => "{cell.glyph}").join("") }

// Whether one of the rows in `from..to` has this text.
pub fn Picture.has(self, text: Str, from: Size, to: Size) -> Bool {
  List.filled_by(to - from, row => @line(from + row)).any(line => line.contains(text))
}

// The level at the bottom of a row. Levels are in eighths of a row, from the picture's bottom.
pub fn Picture.floor_of(self, row: Int) -> Int { 8 * (@rows - 1 - row) }

// The topmost row in which a column has one of these glyphs.
pub fn Picture.row_with(self, column: Size, glyphs: Str) -> Size? {
  wanted = glyphs.char_list()
  @cells.find_where(row => wanted.has(row[column].glyph))
}

// Unicode has the blocks of one to eight eighths in order. White water has a shade for its full
// one.
fn eighths(glyph: Char) -> Int? {
  if glyph == '▓' { return 8 }
  if glyph is '▁'..='█' { Int(glyph) - 0x2580 } else { none }
}

// How high a column is filled with a color, or none if something hides its top.
pub fn Picture.level(self, column: Size, color: Color) -> Int? {
  top = try @cells.find_where(
    row => row[column].style.color == color and eighths(row[column].glyph) is not none
  )
  filled = try eighths(@cells[top][column].glyph)
  is_clear_above = top > 0 and @cells[top - 1][column].glyph is ' ' | '_' | '-' | '¯'
  if filled < 8 or is_clear_above { @floor_of(top) + filled } else { none }
}

// Whether a column has a dash at this level, and in the right part of its cell.
pub fn Picture.has_dash_at(self, column: Size, level: Int) -> Bool {
  // This looks from the bottom, since a float's reading at the top may have a minus sign.
  row = @cells.find_last_where(line => line[column].glyph is '_' | '-' | '¯') else return false
  within = level - @floor_of(row)
  match @cells[row][column].glyph {
    '_' => within is 1..=2
    '-' => within is 3..=6
    else => within is 7..=8
  }
}
