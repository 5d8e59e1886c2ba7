// The proof that the lookout's score can be matched. The theorem comes first, and then its lemmas.
import ./canoe { Canoe, is_same_catch }
import ./day { Day }
import ./lookout
import ./lookout_spec { follows_calls, signals_only_at_deadlines }
import ./market
import ./sea { Sea, dusk }
import ./season { DayNumber, deal }

// If I follow the lookout's calls, I land every basket and make at least the score to match.
// `fleet` is my canoes, listed so that any with the same load are in the order that I took them.
pub proof fn the_score_can_be_matched(seed: Int, number: DayNumber, mine: Day, fleet: [Canoe]) {
  require mine.is_over() and is_permutation(fleet, mine.canoes)
  require follows_calls(mine.sea, fleet)

  // A proof can't take for granted that code returns, since `deal` might search forever and a sum
  // might overflow. So this is about a day that did get dealt, and whose score was worked out.
  require deal(seed, number) returns _

  dealt = deal(seed, number)

  require lookout.play(dealt.day) returns _

  hers = lookout.play(dealt.day)

  require hers.tally() returns _

  require mine.sea == dealt.day.sea and is_same_catch(fleet, dealt.day.canoes)

  claim every boat in mine.canoes { boat.landed == boat.load }
  claim if mine.tally() returns tally { tally.coins >= dealt.score_to_match }

  keeping_up_pays_as_well(mine, fleet, hers)
}

// An earlier signal clears the gap earlier, so the next canoe is due no later either.
proof fn never_behind_her(waters: Sea, mine: [Canoe], hers: [Canoe], until: Size) {
  require is_same_catch(mine, hers) and follows_calls(waters, mine)
  require signals_only_at_deadlines(waters, hers)

  claim every i in 0..hers.size {
    if hers[i].signaled_at is some(latest) and latest < until {
      mine[i].signaled_at is some(since) and since <= latest
    }
  }

  if until > 0 { never_behind_her(waters, mine, hers, until - 1) }
}

// A canoe that's signaled in a lull, and no later than hers, lands it all and sells it no cheaper.
proof fn pays_as_well(mine: Day, boat: Canoe, played: Day, hers: Canoe) {
  require mine.is_over() and mine.canoes.has(boat) and played.canoes.has(hers)
  require boat.load == hers.load
  require boat.signaled_at is some(since)
    and hers.signaled_at is some(latest)
    and since <= latest
    and canoe.is_dry(mine.sea, boat.load, since)

  claim boat.landed == boat.load and day.earnings(boat) >= day.earnings(hers)

  if boat.signaled_at is some(since) {
    canoe.dry_canoes_stay_dry(mine.sea, boat.load, since, mine.now)
  }

  if boat.stage is :home(earlier) and hers.stage is :home(later) {
    market.later_never_pays_more(earlier, later)
  }
}

proof fn earnings_add_up(mine: [Canoe], hers: [Canoe]) {
  require mine.size == hers.size
  require every i in 0..mine.size { day.earnings(mine[i]) >= day.earnings(hers[i]) }

  claim mine.sum(boat => day.earnings(boat)) >= hers.sum(boat => day.earnings(boat))

  if mine.size > 0 {
    earnings_add_up(mine[..mine.size - 1], hers[..hers.size - 1])
  }
}

// `fleet` is my canoes, listed so that any with the same load are in the order that I took them.
proof fn keeping_up_pays_as_well(mine: Day, fleet: [Canoe], hers: Day) {
  require mine.is_over() and is_permutation(fleet, mine.canoes) and follows_calls(mine.sea, fleet)
  require is_same_catch(fleet, hers.canoes) and signals_only_at_deadlines(mine.sea, hers.canoes)
  require every boat in hers.canoes { boat.landed == boat.load }

  claim every boat in mine.canoes { boat.landed == boat.load }
  claim mine.canoes.sum(boat => day.earnings(boat)) >= hers.canoes.sum(boat => day.earnings(boat))

  never_behind_her(mine.sea, fleet, hers.canoes, dusk)
  prove every i in 0..fleet.size {
    fleet[i].landed == fleet[i].load and day.earnings(fleet[i]) >= day.earnings(hers.canoes[i])
  } by {
    pays_as_well(mine, fleet[i], hers, hers.canoes[i])
  }

  earnings_add_up(fleet, hers.canoes)
}
