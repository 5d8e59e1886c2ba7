// The words and numbers around the pictures: the market, the tide, the fleet and the latest news.
import extra/term_ui as ui
import extra/tui { Run, Style }
import ./canoe { Canoe, Load }
import ./day { Day }
import ./lookout
import ./market
import ./season { Sight }
import ./sea { bar_inside, bar_outside, dusk, ticks_per_second }

pub const names = ["Tern", "Petrel", "Gannet", "Heron", "Pelican"]

// How long a spill or a landing stays in the status line.
const news_ticks = 3 * ticks_per_second

const plain = Style {}
const muted = Style { dim: true }
const good = Style { color: :green, bold: true }
const bad = Style { color: :red, bold: true }
const bright = Style { color: :yellow, bold: true }

fn seconds(ticks: Int) -> Int { ticks.ceil_div(ticks_per_second) }

// A moment or a length of time, in seconds to the hundredth.
pub fn exact_seconds(ticks: Int) -> Text { (F64(ticks) / F64(ticks_per_second)).to_fixed(2) }

fn baskets(count: Int) -> Text { count.with_noun("basket", "baskets") }

pub fn conditions(today: Day) {
  price = "Market {market.price(today.now)} a basket"
  drop = market.ticks_until_drop(today.now).map(ticks => ", drops in {seconds(ticks)}s") else ""
  limit = F64(today.sea.tide.limit(today.now)) / 1000.0
  light = if today.now < dusk { "Dusk in {seconds(dusk - today.now)}s" } else { "Dark" }
  ui.row(() => {
    ui.label(price + drop, width: :fixed(34))
    ui.label("Waves over {limit.to_fixed(2)} m break", width: :fill)
    ui.label(light, style: if seconds(dusk - today.now) <= 20 { bad } else { plain })
  })
}

pub fn tally_line(tally: day.Tally) -> Text {
  "{tally.landed} landed · {tally.lost} lost · {tally.aboard} aboard · {tally.coins} coins"
}

pub fn fleet(today: Day, chosen: Size?) {
  ui.row(() => {
    for index, boat in today.canoes {
      ui.column(width: :percent(20), () => card(today, boat, index, chosen == index))
    }
  })
}

fn card(today: Day, boat: Canoe, index: Size, is_chosen: Bool) {
  title = Run { text: " {index + 1} {names[index]} ", style: Style { ..bright, reverse: true } }
  ui.styled_text([if is_chosen { title } else { Run { ..title, style: plain } }], wraps: false)
  marks = [
    Run { text: " " + "●".repeat(boat.aboard), style: Style { color: :yellow } },
    Run { text: "●".repeat(boat.landed), style: good },
    Run { text: "×".repeat(boat.lost), style: bad },
  ]
  ui.styled_text(marks, wraps: false)
  ui.label(" " + progress(today, boat), style: muted)
}

// From when to when a canoe would be on the bar, in whole seconds after its signal.
fn time_on_bar(load: Load) -> (Int, Int) {
  // Both ends are rounded outward, by less than a second.
  claim canoe.distance_after(load, result.0 * ticks_per_second - 1) > bar_outside
  claim canoe.distance_after(load, (result.0 + 1) * ticks_per_second - 1) <= bar_outside
  claim canoe.distance_after(load, result.1 * ticks_per_second) < bar_inside
  claim canoe.distance_after(load, (result.1 - 1) * ticks_per_second) >= bar_inside

  enters = canoe.ticks_to(load, bar_outside) / ticks_per_second
  (enters, seconds(canoe.ticks_to_clear(load)))
}

// No breaker can catch a canoe outside the time that its card gave.
pub proof fn the_card_covers_the_danger(boat: Canoe, waters: sea.Sea, now: Int) {
  claim if boat.stage is :crossing(since) and boat.is_in_breaker(waters, now) {
    (enters, leaves) = time_on_bar(boat.load)
    enters * ticks_per_second <= now - since < leaves * ticks_per_second
  }
}

fn progress(today: Day, boat: Canoe) -> Text {
  match boat.stage {
    :waiting => {
      (enters, leaves) = time_on_bar(boat.load)
      "on bar {enters}-{leaves}s"
    }
    :crossing(_) => if today.is_in_gap(boat) { "committed" } else { "past the bar" }
    :home(_) => "{day.earnings(boat)} coins"
  }
}

// A spill or a landing that has just happened to this canoe.
fn news_of(boat: Canoe, name: Str, now: Int) -> Run? {
  if boat.stage is :home(at) and now - at < news_ticks {
    text = "{name} lands {baskets(boat.landed)} for {day.earnings(boat)} coins."
    return Run { text, style: if boat.lost == 0 { good } else { plain } }
  }

  if boat.last_spill is some(spill) and now - spill.at < news_ticks {
    return Run { text: "A breaker catches {name}! {baskets(spill.baskets)} overboard.", style: bad }
  }

  none
}

fn latest_news(today: Day) -> Run? {
  var latest: Run? = none
  for index, boat in today.canoes {
    // What happens on the bar matters more than what happens on the beach.
    if latest is none or boat.stage is :crossing(_) {
      latest = news_of(boat, names[index], today.now) else latest
    }
  }

  latest
}

// What the status line says when there's no call and no news.
fn prompt(today: Day, chosen: Size?, sight: Sight) -> Text {
  proved require not today.is_ended_early

  index = chosen else return "Every canoe has had its signal."
  match today.refusal(index) {
    none if sight is :coached => "Lookout: Not yet. Watch the floats for a lull."
    none => "{names[index]} is watching for your signal."
    some(:gap_in_use) => "{names[index]} must wait: the gap takes one canoe at a time."
    some(:too_dark) => "It's too dark for {names[index]} to see a signal."
    some(:already_signaled) => "{names[index]} has had its signal."
    some(:ended_early) => panic("an ended day has no prompt")
  }
}

// A lull can outlast a piece of news, so the lookout's call goes beside it and doesn't replace it.
pub fn status(today: Day, chosen: Size?, sight: Sight) -> List<Run> {
  // This outranks the news too, and doesn't depend on which canoe is chosen, if any.
  if today.is_ended_early { return [Run { text: "The day is over." }] }

  news = latest_news(today)
  if sight is :coached and chosen is some(next) and lookout.calls(today, next) {
    call = Run {
      text: " Lookout: Now! Send {names[next]}! ",
      style: Style { ..good, reverse: true },
    }

    return if news is some(event) { [call, Run { text: " " }, event] } else { [call] }
  }

  [news else Run { text: prompt(today, chosen, sight) }]
}
