// What a look back says about the chosen canoe: how it did, and when it would have been safe.
import extra/term_ui as ui
import ./board { exact_seconds }
import ./canoe { Canoe, Load }
import ./day
import ./market
import ./replay { Replay }
import ./spells { Spell }
import ./timeline

const no_spell = "No safe spell was left."

pub fn show(replay: Replay) {
  boat = replay.tried.canoes[replay.chosen]
  ui.row(height: :fixed(2), () => {
    ui.column(width: :fill, () => {
      ui.label(summary(boat, board.names[replay.chosen]))
      ui.label(advice(boat, replay.safe_spells))
    })

    ui.canvas(
      width: :fixed(timeline.legend_columns),
      (edit frame) => timeline.draw_legend(edit frame),
    )
  })

  ui.canvas(height: :fixed(timeline.rows), (edit frame) => {
    timeline.draw(edit frame, replay.safe_spells, boat.signaled_at, replay.moment)
  })
}

fn summary(boat: Canoe, name: Str) -> Text {
  since = boat.signaled_at else return "{name}: never signaled."
  "{name}: signaled at {exact_seconds(since)} s, lost {boat.lost}, made {day.earnings(boat)} coins."
}

fn advice(boat: Canoe, safe_spells: [Spell]) -> Text {
  since = boat.signaled_at else return safe_spells.first().map(was_safe) else no_spell
  if boat.lost > 0 {
    nearest = spells.nearest(safe_spells, since) else return no_spell
    side = if since < nearest.first { "early" } else { "late" }
    return "{exact_seconds(nearest.distance(since))} s too {side}. {was_safe(nearest)}"
  }

  if safe_spells.first() is some(spell) {
    more = full_earnings(boat.load, spell.first) - day.earnings(boat)
    if more > 0 {
      return "A signal at {exact_seconds(spell.first)} s would have made {more} more coins."
    }
  }

  "Well timed."
}

fn was_safe(spell: Spell) -> Text {
  "It was safe from {exact_seconds(spell.first)} to {exact_seconds(spell.last)} s."
}

// What a canoe that's signaled at `since` makes, if it loses nothing.
fn full_earnings(load: Load, since: Size) -> Int {
  load * market.price(since + canoe.ticks_to(load, 0))
}
