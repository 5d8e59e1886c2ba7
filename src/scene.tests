import ./pictures { Picture }
import ./sea { Tide }
import ./seas { calm, two_swells }
import ./season
import ./tries { wait }

test "white water is drawn exactly when a wave is breaking" {
  for now in 0..440 by 3 {
    var frame = Frame.new((80, 12))
    draw_sea(edit frame, two_swells, now)
    is_breaking =
      List.filled_by(200, distance => two_swells.breaker(distance, now)).any(it => it is not none)
    expect frame.text().contains("▓") == is_breaking
  }
}

test "a canoe that loses catch is drawn in white water" {
  var today = Day.new(two_swells, [12]), spills = 0
  wait(edit today, 250)
  today.signal(0)
  while not today.is_over() {
    today.tick()
    if today.canoes[0].last_spill is some(spill) and spill.at == today.now {
      var frame = Frame.new((80, 12))
      draw(edit frame, today, none, :clear)
      rows = frame.text().lines().map(line => line.pad_end(400).char_list())
      column = column_of(frame, spill.distance)
      expect rows.any(row => row[column] == '1') and rows.any(row => row[column] == '▓')
      spills += 1
    }
  }

  expect spills > 0
}

test "a dashed line over the open water shows how tall a wave can be" {
  var frame = Frame.new((80, 12))
  draw_sea(edit frame, calm, 0)

  // The limit is 3.9 m up a picture of 6 m, which is six eighths of the way up row 4.
  expect frame.text().lines().find_where(line => line.starts_with("- - -")) == 4
}

fn picture_of(
  today: Day,
  size: (Int, Int),
  chosen: Size? = none,
  sight: Sight = :clear,
) -> Picture {
  var frame = Frame.new(size)
  draw(edit frame, today, chosen, sight)
  pictures.read_back(frame)
}

// The picture runs from 170 m out to 16 m up the beach. A column shows the meter at its middle.
fn Picture.meters_out(self, column: Int) -> Int {
  (170.0 - 186.0 * (F64(column) + 0.5) / F64(@columns)).ceil().to_int() else panic("no columns")
}

// The level of a height above the still water. The picture is 6 m tall, and the still water is
// 1.5 m up it, plus the tide's limit.
fn Picture.level_for(self, today: Day, height: Int) -> Int {
  (1500 + today.sea.tide.limit(today.now) + height) * 8 * @rows / 6000
}

// One of the season's seas with no canoes to hide it, at times from morning until after dusk.
fn empty_sea_all_day(number: season.DayNumber) -> List<Day> {
  var today = Day.new(season.deal(1, number).day.sea, []), moments = List<Day>()
  while today.now < sea.dusk + 400 {
    if today.now % 97 == 0 { moments.push(today) }
    today.tick()
  }

  moments
}

// The scene's size in the smallest window, in a look back and in play, a usual one and a wide one.
const sizes: List<(Int, Int)> = [(76, 7), (76, 8), (80, 11), (211, 30)]

test "the water that's drawn is the water that's there, all day" {
  size = each(sizes)
  for today in empty_sea_all_day(each(1..=5)) {
    picture = picture_of(today, size)
    for column in 0..picture.columns {
      distance = picture.meters_out(column)
      height = today.sea.height(distance, today.now)
      shown = picture.level(column, paint.water)

      // Nearer than this, sand or white water may hide the surface.
      if distance > 50 or (distance >= 18 and shown is not none) {
        expect shown == picture.level_for(today, height)
      } else if shown is some(level) {
        expect picture.level_for(today, min(height, 0)) <= level
        expect level <= picture.level_for(today, max(height, 0))
      }
    }
  }
}

test "the dashed line is as far above the still water as the tide allows, all day" {
  size = each(sizes)
  for today in empty_sea_all_day(each(1..=5)) {
    picture = picture_of(today, size)
    limit = picture.level_for(today, today.sea.tide.limit(today.now))
    for column in 0..picture.columns by 2 {
      if picture.meters_out(column) <= 50 { break }

      // Water that reaches the line's row hides it.
      water = picture.level(column, paint.water) else panic("the open water is hidden")
      expect picture.has_dash_at(column, limit) == (water.ceil_div(8) < limit.ceil_div(8))
    }
  }
}

// At this size a column is one meter, and a row is 10 cm.
const to_scale = (186, 60)

// The distances of the columns that have one of these glyphs, from the farthest.
fn Picture.distances_with(self, glyphs: Str) -> List<Int> {
  List
    .filled_by(@columns, column => Size(column))
    .filter(column => @row_with(column, glyphs) is not none)
    .map(column => @meters_out(column))
}

test "the sandbar is drawn where waves break" {
  picture = picture_of(Day.new(two_swells, []), to_scale)
  bar_top = picture.row_with(170 - 30, "▒") else panic("there's no bar")
  for distance in 12..=170 {
    expect (picture.row_with(170 - distance, "▒") == bar_top) == (18 <= distance <= 42)
  }
}

test "the beach is dry, even at high tide" {
  picture = picture_of(Day.new(two_swells, []), to_scale)
  for distance in -15..=-3 { expect picture.level(170 - distance, paint.water) is none }
}

test "white water starts at the crest that's breaking, and trails behind it on the bar" {
  var today = Day.new(two_swells, [])
  for _ in 0..100 {
    var white = List<Int>()
    for crest in 18..=42 {
      if two_swells.breaker(crest, today.now) is none { continue }
      for distance in reverse crest..min(crest + 8, 43) { white.push(distance) }
    }

    picture = picture_of(today, to_scale)
    expect picture.distances_with("▓") == white
    for distance in white {
      level = picture.level_for(today, two_swells.height(distance, today.now))
      expect picture.row_with(170 - distance, "▓") == picture.rows - level.ceil_div(8)
    }

    today.tick()
  }
}

test "a canoe is drawn where it is, riding the water that's there" {
  var today = Day.new(two_swells, [12])
  wait(edit today, 165)
  while not today.is_over() {
    if today.now == 180 { today.signal(0) }
    boat = today.canoes[0]
    distance = boat.distance(today.now)
    if today.now % 5 == 0 and distance >= 18 {
      picture = picture_of(today, to_scale, if boat.stage is :waiting { 0 } else { none })
      expect picture.distances_with("1") == [distance]

      // The hull sits three eighths of a row above the surface.
      hull = picture.level_for(today, two_swells.height(distance, today.now)) + 3
      expect picture.row_with(170 - distance, "1") == picture.rows - hull.ceil_div(8)
    }

    today.tick()
  }
}

test "as many baskets float away as were lost" {
  var today = Day.new(Sea { ..two_swells, tide: Tide { high: 600, low: 600 } }, [12])
  wait(edit today, 250)
  today.signal(0)
  while not today.is_over() {
    before = today.tally().lost
    today.tick()
    lost = today.tally().lost - before
    if lost > 0 {
      expect picture_of(today, to_scale).distances_with("●").size == lost
    }
  }

  expect today.tally().lost > 4
}

test "fog hides the open water, and leaves the bar and the waiting place in sight" {
  size = each(sizes)
  for today in empty_sea_all_day(5).first_items(8) {
    clear = picture_of(today, size)
    foggy = picture_of(today, size, sight: :foggy)
    for column in 0..clear.columns {
      distance = clear.meters_out(column)
      if distance > 112 { expect foggy.row_with(column, "▁▂▃▄▅▆▇█") is none }
      if distance <= 100 {
        expect foggy.cells.map(row => row[column]) == clear.cells.map(row => row[column])
      }
    }
  }
}
