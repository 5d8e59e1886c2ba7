// When it would have been safe to signal a canoe, in a try that has been played.
import ./canoe { Canoe }
import ./day { Day }
import ./lookout
import ./sea { bar_inside, dusk }

// A shorter run of safe moments is too brief to aim for.
const least_moments = 16

// A run of moments at each of which a signal would have cost nothing. It includes both ends.
pub data Spell { first: Size, last: Size }

// The moment at which `other` had cleared the gap, if it was signaled before `boat`, and else 0.
fn cleared_ahead(other: Canoe, boat: Canoe) -> Size {
  since = other.signaled_at else return 0
  if boat.signaled_at is some(own) and own <= since { return 0 }
  since + canoe.ticks_to(other.load, bar_inside - 1)
}

// A canoe that was never signaled comes after all those that were.
pub fn turn_start(tried: Day, index: Size) -> Size {
  require index < tried.canoes.size

  var start: Size = 0
  for other in tried.canoes {
    start = max(start, cleared_ahead(other, tried.canoes[index]))
  }

  start
}

// A canoe's safe spells, from the start of its turn until dusk, in order.
pub fn find(tried: Day, index: Size) -> List<Spell> {
  require index < tried.canoes.size

  load = tried.canoes[index].load
  var found = List<Spell>(), first = turn_start(tried, index)
  while first < dusk {
    var end = first
    while end < dusk and lookout.crosses_dry(tried.sea, load, end) { end += 1 }
    if end - first >= least_moments { found.push(Spell { first, last: end - 1 }) }
    first = end + 1
  }

  found
}

// How many ticks a moment is from the spell's nearer end, or 0 if it's inside.
pub fn Spell.distance(self, moment: Size) -> Int { max(max(@first - moment, moment - @last), 0) }

// On a tie, it's the earlier one.
pub fn nearest(spells: [Spell], moment: Size) -> Spell? {
  spells.min_by(spell => spell.distance(moment))
}
