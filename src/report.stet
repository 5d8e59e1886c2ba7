// The evening's reckoning, in words and as a table.
import ./day { Tally }
import ./season { Outcome }

pub fn verdict(tally: Tally, score_to_match: Int, is_ended_early: Bool = false) -> Text {
  haul = if tally.aboard > 0 {
    left = tally.aboard.with_noun("basket", "baskets")
    if is_ended_early {
      "You left {left} at sea."
    } else {
      "Night has fallen with {left} still at sea."
    }
  } else if tally.lost > 0 {
    "The breakers took {tally.lost.with_noun("basket", "baskets")}."
  } else {
    "Every basket is on the beach."
  }

  "{haul} {praise(tally.coins, score_to_match)}"
}

fn praise(coins: Int, score_to_match: Int) -> Str {
  if coins > score_to_match { return "You beat the old lookout!" }
  if coins == score_to_match { return "You matched the old lookout!" }
  if coins * 10 >= score_to_match * 9 { return "The old lookout nods." }
  if coins * 4 >= score_to_match * 3 {
    "The crews will trust you again."
  } else {
    "The crews are muttering."
  }
}

pub fn best_stands(tried: Tally, best: Tally, is_practice: Bool) -> Text {
  subject = if is_practice { "Practice" } else { "This try" }
  "{subject} made {tried.coins} coins. Your best, {best.coins}, stands."
}

// A heading, a line for each day and, if there are several, their total.
pub fn ledger(outcomes: [Outcome]) -> List<Text> {
  var lines = List<Text>(), totals = [0; 5]
  lines.push(line("Day", ["Landed", "Lost", "Aboard", "Coins", "Lookout"]))
  for outcome in outcomes {
    tally = outcome.tally
    numbers = [tally.landed, tally.lost, tally.aboard, tally.coins, outcome.score_to_match]
    lines.push(
      line("{outcome.number} {season.plan(outcome.number).title}", numbers.map(n => "{n}"))
    )
    for at, number in numbers { totals[at] += number }
  }

  if outcomes.size > 1 { lines.push(line("Season", totals.map(n => "{n}"))) }
  lines
}

fn line(title: Str, cells: [Text]) -> Text {
  title.pad_end(18) + cells.map(cell => cell.pad_start(9)).join("")
}
