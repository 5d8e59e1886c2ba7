import ./pictures { Picture }

fn picture_of(columns: Size, safe_spells: [Spell], signal: Size?, shown: Size) -> Picture {
  var frame = Frame.new((columns, rows))
  draw(edit frame, safe_spells, signal, shown)
  pictures.read_back(frame)
}

fn Picture.lines(self) -> List<Text> { List.filled_by(@rows, row => copy @line(row).trim_end()) }

test "it marks the spells, the signal and the moment shown" {
  // Each of the 30 cells is 5 seconds.
  safe_spells = [Spell { first: 200, last: 450 }, Spell { first: 2980, last: 2999 }]
  expect picture_of(40, safe_spells, 99, 2000).lines() == [
    "    ▼     30 s  60 s  90 s  120 s",
    "0 s ··██▒························▒ 150 s",
    "                        ▲",
  ]
}

test "a label gives way to the signal, and a moment after dusk is past the last cell" {
  expect picture_of(40, [], 2500, each(3000, 3407)).lines() == [
    "          30 s  60 s  90 s   ▼",
    "0 s ······························ 150 s",
    "                                  ▲",
  ]
}

type Tick = Int where 0 <= it < 3000

test "each cell says whether all, some or none of its moments are in a spell" (
  extra_columns: u8,
  edges: [Tick; 6],
  signal: Tick?,
  shown: Tick,
) {
  in_order = edges.sorted()
  var safe_spells = List<Spell>()
  for at in 0..6 by 2 {
    // An unsafe moment always parts two spells.
    (first, last) = (in_order[at], in_order[at + 1] - 2)
    if last - first + 1 >= 16 { safe_spells.push(Spell { first, last: Size(last) }) }
  }

  cells = 66 + Int(extra_columns)
  var is_safe = List.filled(cells, List<Bool>())
  for moment in 0..3000 {
    is_safe[moment * cells / 3000].push(safe_spells.any(it => it.first <= moment <= it.last))
  }

  strip = picture_of(cells + 10, safe_spells, signal, shown).strip(4, cells)
  for cell, moments in is_safe {
    glyph = if not moments.has(false) { '█' } else if moments.has(true) { '▒' } else { '·' }
    expect strip.cells[1][cell].glyph == glyph
  }

  expect strip.cells[0].find_where(it => it.glyph == '▼') == signal.map(it => it * cells / 3000)
  expect strip.cells[2].find_where(it => it.glyph == '▲') == shown * cells / 3000
}
