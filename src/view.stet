// What the screen shows, and what each key does.
import extra/term_ui as ui
import extra/tui { Style }
import ./app { App }
import ./board
import ./day { Day }
import ./debrief
import ./replay { Replay }
import ./report
import ./scene
import ./sea
import ./season { Sight }
import ./spyglass

const tick = 1s / sea.ticks_per_second

const least_columns = 76
const least_rows = 20

const dialog_width: ui.Length = :fixed(70)

const instructions = [
  "The canoes are back, and waiting outside the sandbar. Space signals one in, and then there's no turning back. Each breaker that meets it washes baskets overboard.",
  "Its card says when it would be on the bar, such as 4-10s after your signal. The floats show the waves that are 7, 10 and 13s from the bar, and turn red for those that will break.",
  "Crests above the dashed line break. Don't wait too long: the tide is falling, and so is the price of fish.",
]

// `is_behind` is true while the terminal has yet to take the last frame.
pub fn show(edit app: App, is_behind: Bool = false) {
  ui.with_size((columns, rows) => {
    if columns >= least_columns and rows >= least_rows {
      game(edit app, is_behind)
    } else {
      too_small(edit app)
    }
  })
}

// The day stays paused once the window is large again, so that nothing happens unseen.
fn too_small(edit app: App) {
  app.pause()
  ui.text(
    "The beach needs {least_columns} columns and {least_rows} rows. Make the window larger, or press q to quit."
  )
  if ui.is_pressed(:char('q')) { ui.quit() }
}

fn game(edit app: App, is_behind: Bool) {
  if app.replay is some(replay) {
    look_back(app, replay)
    replay_keys(edit app, replay, is_behind)
    return
  }

  beach(app)
  match app.phase {
    :briefing => briefing(edit app)
    :playing => playing(edit app, is_behind)
    :paused => paused(edit app)
    :evening => evening(edit app)
  }
}

fn title(app: App) -> Text { "Day {app.number}: {season.plan(app.number).title}" }

fn header_and_pictures(heading: Str, today: Day, chosen: Size?, sight: Sight) {
  ui.row(() => {
    ui.label(heading, style: Style { bold: true }, width: :fill)
    ui.label(board.tally_line(today.tally()))
  })

  board.conditions(today)
  ui.canvas(
    height: :percent(25),
    (edit frame) => spyglass.draw(edit frame, today.sea, today.now, sight),
  )
  ui.canvas((edit frame) => scene.draw(edit frame, today, chosen, sight))
}

fn beach(app: App) {
  sight = season.plan(app.number).sight
  heading = if app.is_practice { "{title(app)} · Practice" } else { title(app) }
  header_and_pictures(heading, app.day, app.chosen, sight)
  board.fleet(app.day, app.chosen)
  ui.styled_text(board.status(app.day, app.chosen, sight), wraps: false)
  if app.phase is :playing { ui.key_help() } else { ui.label("") }
}

fn playing(edit app: App, is_behind: Bool) {
  // A beat is dropped if it's late or the last one hasn't been shown, so nothing happens unseen.
  if ui.every("tick", tick) and not is_behind { app.tick() }
  if ui.is_pressed(:char(' '), help: "signal") { app.signal() }
  if ui.is_pressed(:left, help: "previous canoe") { app.choose_next(-1) }
  if ui.is_pressed(:right, help: "next canoe") { app.choose_next(1) }
  for index, digit in "12345".char_list() {
    if ui.is_pressed(:char(digit)) { app.choose(index) }
  }

  // q is next to 1 and 2, so here it only pauses, and it takes a second press to quit.
  if ui.is_pressed(:char('p'), help: "pause") or ui.is_pressed(:char('q'), help: "quit") {
    app.pause()
  }
}

fn look_back(app: App, replay: Replay) {
  subject = if app.is_practice { "Practice" } else { "Day {app.number}" }
  heading = "{subject} · Look back: {board.exact_seconds(replay.moment)} s"
  header_and_pictures(heading, replay.shown(), replay.next_canoe(), :clear)
  debrief.show(replay)
  ui.key_help()
}

fn replay_keys(edit app: App, replay: Replay, is_behind: Bool) {
  if replay.is_running and ui.every("replay", tick) and not is_behind { app.control_replay(:tick) }
  if ui.is_pressed(:char(' '), help: if replay.is_running { "stop" } else { "play" }) {
    app.control_replay(:play_or_stop)
  }

  // Keys that go together share an entry, "left or right move" or "1 to 3 canoe", so that all fit.
  if ui.is_pressed(:left, help: "or right move") { app.control_replay(:skip(-1)) }
  if ui.is_pressed(:right) { app.control_replay(:skip(1)) }
  for index, digit in "12345".char_list() {
    help = if index == 0 { "to {replay.tried.canoes.size} canoe" } else { "" }
    if ui.is_pressed(:char(digit), help: help) { app.control_replay(:choose(index)) }
  }

  if replay.can_take_over() and ui.is_pressed(:enter, help: "practice") { app.practice() }
  if ui.is_pressed(:char('l'), help: "back") { app.close_replay() }
  if ui.is_pressed(:char('q'), help: "quit") { ui.quit() }
}

// No dialog answers to Space, so that a late signal can't close one.
fn dialog(heading: Str, children: fn()) {
  ui.dialog(heading, heading, width: dialog_width, gap: 1, () => {
    children()
    if ui.is_pressed(:char('q'), help: "quit") { ui.quit() }
    ui.key_help()
  })
}

// A player who has finished the day needn't play out another try.
fn offer_next_day(edit app: App) {
  if app.can_go_on() and ui.is_pressed(:char('n'), help: "next day") { app.next_day() }
}

fn briefing(edit app: App) {
  is_first = app.outcomes().is_empty()
  dialog(if is_first { "Waiting Beyond the Breakers" } else { title(app) }, () => {
    if is_first {
      for paragraph in instructions { ui.text(paragraph) }
    }

    ui.column(() => {
      ui.text(season.plan(app.number).advice)
      ui.text("The score to match is {app.score_to_match} coins.")
      if app.best() is some(best) { ui.text("Your best so far is {best.coins}.") }
    })

    if ui.is_pressed(:enter, help: "begin") { app.play() }
    offer_next_day(edit app)
  })
}

fn paused(edit app: App) {
  dialog("Paused", () => {
    if app.day.has_crossing() {
      ui.text("Ending the day won't stop a canoe that's crossing.")
    }

    if ui.is_pressed(:char('p'), help: "go on") or ui.is_pressed(:enter) { app.play() }
    if ui.is_pressed(:char('r'), help: "start the day again") { app.retry() }
    if ui.is_pressed(:char('e'), help: "end the day") { app.end_day() }
    offer_next_day(edit app)
  })
}

fn evening(edit app: App) {
  is_last = app.number == season.last_day
  dialog(if is_last { "The season is over" } else { "The end of day {app.number}" }, () => {
    ui.text(report.verdict(app.day.tally(), app.score_to_match, app.day.is_ended_early))
    if not app.is_new_best() and app.best() is some(best) {
      ui.text(report.best_stands(app.day.tally(), best, app.is_practice))
    }

    ui.column(() => {
      for row, line in report.ledger(app.outcomes()) {
        ui.label(line, style: Style { dim: row == 0 })
      }
    })

    if app.can_go_on() and ui.is_pressed(:enter, help: "next day") { app.next_day() }
    if ui.is_pressed(:char('r'), help: "try this day again") { app.retry() }
    if ui.is_pressed(:char('l'), help: "look back") { app.look_back() }
  })
}
