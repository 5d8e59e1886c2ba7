// What the screen shows, and what each key does.
import extra/term_ui as ui
import ./app { App }
import ./scene
import ./sea

const tick = 1s / sea.ticks_per_second

pub fn show(edit app: App) {
  // `every` skips the beats that it misses, so a stalled terminal never jumps the game ahead.
  if ui.every("tick", tick) { app.tick() }
  ui.canvas((edit frame) => scene.draw(edit frame, app.sea, app.now))
  if ui.is_pressed(:char('q'), help: "quit") { ui.quit() }
  ui.key_help()
}
