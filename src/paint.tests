import ./day { Day }
import ./pictures { Cell, Picture }
import ./scene
import ./season
import ./spyglass
import ./tries { wait }

type Thing = sky | water | sand | white_water | fog

// What fills a cell of a frame, by its true color. It's none for a mark, or for a surface that
// shares its cell with the sky.
fn thing_in(cell: Cell) -> Thing? {
  if cell.style.background == mist { return :fog }
  if cell.glyph == ' ' and cell.style.background == sky { return :sky }
  if cell.glyph is not '█' | '▓' | '▒' | '░' { return none }
  if cell.style.color == water { return :water }
  if cell.style.color == sand { return :sand }
  if cell.style.color == foam { :white_water } else { none }
}

// How a cell looks. A space and a full block of the same color look the same.
fn look_of(cell: Cell) -> (Char, Color, Color) {
  (color, background) = (cell.style.color, cell.style.background)
  if cell.glyph == ' ' and background != :usual { return ('█', background, background) }
  (cell.glyph, color, if cell.glyph == '█' { color } else { background })
}

// The floats and the log, above the scene.
fn both_pictures(today: Day, size: (Size, Size), sight: season.Sight) -> Frame {
  (columns, rows) = size
  var frame = Frame.new(size)
  var strip = Frame.new((columns, rows / 3)), below = Frame.new((columns, rows - rows / 3))
  spyglass.draw(edit strip, today.sea, today.now, sight)
  scene.draw(edit below, today, 0, sight)
  frame.put_frame(0, 0, strip)
  frame.put_frame(0, rows / 3, below)
  frame
}

test "sky, water, sand, white water and fog never look alike, on any terminal" (
  seed: Int,
  number: season.DayNumber,
  moment: u16,
  extra: (u8, u8),
) {
  set_time_limit(120s)
  var today = season.deal(seed, number).day
  wait(edit today, moment % 3000)
  frame = both_pictures(today, (76 + extra.0 % 40, 15 + extra.1 % 16), season.plan(number).sight)
  drawn = pictures.read_back(frame)
  for palette in pictures.palettes {
    var seen = List<(Thing, (Char, Color, Color))>()
    for row, cells in pictures.on_terminal(frame, palette).cells {
      for column, cell in cells {
        if thing_in(drawn.cells[row][column]) is some(thing) {
          seen.push_unique((thing, look_of(cell)))
        }
      }
    }

    for (thing, look) in seen {
      for (other, other_look) in seen {
        if look == other_look { expect (palette, thing) == (palette, other) }
      }
    }

    expect [Thing.sky, :water, :sand].all(thing => seen.any(it => it.0 == thing))
    expect seen.any(it => it.0 is :fog) == (number == 5)
  }
}

test "a float whose wave will break looks different, on any terminal" {
  palette = each(pictures.palettes)
  var today = season.deal(20, 1).day, floats = List<(Bool, Cell)>()
  while today.now < 500 {
    window = pictures.on_terminal(both_pictures(today, (80, 18), :clear), palette).strip(0, 14)
    row = window.row_with(7, "▲") else panic("the float is hidden")
    floats.push_unique((window.line(0).ends_with("!"), window.cells[row][7]))
    wait(edit today, 50)
  }

  // Its reading has a "!", and if there are colors, the float has one of its own.
  expect floats.size == 2 and floats[0].0 != floats[1].0
  expect (floats[0].1 != floats[1].1) == (palette is not :no_color)
}
