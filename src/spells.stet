// When it would have been safe to signal a canoe, in a try that has been played.
import ./canoe { Canoe, is_same_catch }
import ./day { Day }
import ./sea { dusk }

// A shorter run of safe moments is too brief to aim for.
const least_moments = 16

// A run of moments at each of which a signal would have cost nothing. It includes both ends.
pub data Spell { first: Size, last: Size }

// The moment at which `other` had cleared the gap, if it was signaled before `boat`, and else 0.
fn cleared_ahead(other: Canoe, boat: Canoe) -> Size {
  since = other.signaled_at else return 0
  if boat.signaled_at is some(own) and own <= since { return 0 }
  since + canoe.ticks_to_clear(other.load)
}

spec fn went_before(other: Canoe, boat: Canoe) -> Bool {
  other.signaled_at is some(since) and (not (boat.signaled_at is some(own) and own <= since))
}

// A canoe that was never signaled comes after all those that were.
pub fn turn_start(tried: Day, index: Size) -> Size {
  require index < tried.canoes.size

  // It's the first moment at which every canoe that went before this one has cleared the gap.
  claim every other in tried.canoes {
    if went_before(other, tried.canoes[index]) { other.has_cleared(result) }
  }

  claim result == 0 or any other in tried.canoes {
    went_before(other, tried.canoes[index]) and not other.has_cleared(result - 1)
  }

  claim if tried.is_over() { result <= tried.now }

  var start: Size = 0
  for other in tried.canoes {
    start = max(start, cleared_ahead(other, tried.canoes[index]))
  }

  start
}

// Whether a moment is in the canoe's turn and before dusk, and a signal then would cost it nothing.
spec fn is_safe(tried: Day, index: Size, turn: Size, moment: Int) -> Bool {
  turn <= moment < dusk
    and index < tried.canoes.size
    and canoe.is_dry(tried.sea, tried.canoes[index].load, moment)
}

// A canoe's safe spells, from the start of its turn until dusk, in order.
pub fn find(tried: Day, index: Size) -> List<Spell> {
  require index < tried.canoes.size

  spec turn = turn_start(tried, index)

  // Each is a whole run of 16 or more safe moments.
  claim every spell in result {
    spell.last - spell.first + 1 >= 16
      and not is_safe(tried, index, turn, spell.first - 1)
      and not is_safe(tried, index, turn, spell.last + 1)
      and every moment in spell.first..=spell.last { is_safe(tried, index, turn, moment) }
  }

  // They're in order, and no such run is left out.
  claim every i in 1..result.size { result[i - 1].last < result[i].first }
  claim every from in 0..dusk {
    if every moment in from..from + 16 { is_safe(tried, index, turn, moment) } {
      any spell in result { spell.first <= from <= spell.last }
    }
  }

  load = tried.canoes[index].load
  var found = List<Spell>(), first = turn_start(tried, index)
  while first < dusk {
    invariant turn <= first and not is_safe(tried, index, turn, first - 1)
    invariant every spell in found { spell.last < first }

    var end = first
    while end < dusk and canoe.crosses_dry(tried.sea, load, end) {
      invariant first <= end <= dusk
        and every moment in first..end { is_safe(tried, index, turn, moment) }

      end += 1
    }

    if end - first >= least_moments { found.push(Spell { first, last: end - 1 }) }
    first = end + 1
  }

  found
}

// `again` is the day played once more, with just the signals that went before this canoe's, and
// not yet ended.
pub proof fn a_signal_in_a_spell_is_taken(tried: Day, index: Size, spell: Spell, again: Day) {
  require again.sea == tried.sea and is_same_catch(again.canoes, tried.canoes)
  require index < tried.canoes.size and not again.is_ended_early
  require every i in 0..tried.canoes.size {
    boat = tried.canoes[i]
    again.canoes[i].signaled_at
      == if went_before(boat, tried.canoes[index]) { boat.signaled_at } else { none }
  }

  claim if find(tried, index).has(spell) and spell.first <= again.now <= spell.last {
    again.refusal(index) is none
  }
}

// `again` is the day played once more, for however long and with any other signals.
pub proof fn a_signal_in_a_spell_loses_nothing(tried: Day, index: Size, spell: Spell, again: Day) {
  require again.sea == tried.sea and is_same_catch(again.canoes, tried.canoes)
  require index < tried.canoes.size

  boat = again.canoes[index]
  claim if find(tried, index).has(spell)
      and boat.signaled_at is some(since)
      and spell.first <= since <= spell.last {
    boat.lost == 0
  }

  if boat.signaled_at is some(since) and canoe.is_dry(again.sea, boat.load, since) {
    canoe.dry_canoes_stay_dry(again.sea, boat.load, since, again.now)
  }
}

// How many ticks a moment is from the spell's nearer end, or 0 if it's inside.
pub fn Spell.distance(self, moment: Size) -> Int { max(max(@first - moment, moment - @last), 0) }

// On a tie, it's the earlier one.
pub fn nearest(spells: [Spell], moment: Size) -> Spell? {
  spells.min_by(spell => spell.distance(moment))
}
