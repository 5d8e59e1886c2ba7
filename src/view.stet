// What the screen shows, and what each key does.
import extra/term_ui as ui
import ./app { App }
import ./board
import ./scene
import ./sea
import ./spyglass

const tick = 1s / sea.ticks_per_second

pub fn show(edit app: App) {
  // `every` skips the beats that it misses, so a stalled terminal never jumps the game ahead.
  if ui.every("tick", tick) { app.tick() }
  ui.label(board.tally_line(app.day.tally()), align: :right)
  board.conditions(app.day)
  ui.canvas(
    height: :percent(25),
    (edit frame) => spyglass.draw(edit frame, app.day.sea, app.day.now),
  )
  ui.canvas((edit frame) => scene.draw(edit frame, app.day, app.chosen))
  board.fleet(app.day, app.chosen)
  ui.styled_text([board.status(app.day, app.chosen)], wraps: false)
  play_keys(edit app)
  if ui.is_pressed(:char('q'), help: "quit") { ui.quit() }
  ui.key_help()
}

fn play_keys(edit app: App) {
  if ui.is_pressed(:char(' '), help: "signal") { app.signal() }
  if ui.is_pressed(:left, help: "previous canoe") { app.choose_next(-1) }
  if ui.is_pressed(:right, help: "next canoe") { app.choose_next(1) }
  for index, digit in "12345".char_list() {
    if ui.is_pressed(:char(digit)) { app.choose(index) }
  }
}
