import ./tries { play_out, wait }

// Signals each canoe as soon as the gap is free, without a look at the sea.
fn play_blindly(take today: Day) -> day.Tally {
  while not today.is_over() {
    for index in 0..today.canoes.size {
      today.signal(index) catch _ {}
    }

    today.tick()
  }

  today.tally()
}

test "every basket of a dealt day can be landed" {
  number: DayNumber = each(1..=last_day)
  dealt = deal(each(0, 1, -1, Int.max_value()), number)
  tally = lookout.play(dealt.day).tally()
  expect tally.landed == dealt.day.tally().aboard and tally.coins == dealt.score_to_match
  expect dealt.day.now == 0 and dealt.day.canoes.size == plan(number).loads.size
}

test "a proposal on which she leaves baskets aboard is passed over" {
  // Only about one first proposal in a few thousand is like this.
  var rng = random.stream(816, 3)
  rigged = propose(plan(3), edit rng)
  expect lookout.play(rigged).tally().aboard > 0

  dealt = deal(816, 3).day
  expect lookout.play(dealt).tally().landed == dealt.tally().aboard
}

// If a plan were too hard, `deal` could go on proposing days forever.
test "nearly every proposed day can be won" {
  set_time_limit(120s)
  var rng = random.new(7), won = 0
  today = plan(each(1..=last_day))
  for _ in 0..10 {
    if lookout.play(propose(today, edit rng)).tally().aboard == 0 { won += 1 }
  }

  expect won >= 8
}

test "a seed repeats its day, and another seed doesn't" {
  expect deal(12, 3) == deal(12, 3)
  expect deal(12, 3).day.sea != deal(13, 3).day.sea
}

test "reading the sea pays much better than ignoring it" {
  set_time_limit(120s)
  number: DayNumber = each(1..=last_day)
  var careful = 0, blind = 0
  for seed in 0..10 {
    dealt = deal(seed, number)
    careful += dealt.score_to_match
    blind += play_blindly(dealt.day).coins
  }

  expect blind * 4 < careful * 3
}

test "three seasons' scores to match" {
  (seed, scores) = each(
    (2, [175, 308, 313, 315, 319]),
    (18, [176, 268, 316, 301, 360]),
    (20, [172, 311, 256, 316, 330]),
  )

  expect List.filled_by(last_day, at => deal(seed, at + 1).score_to_match) == scores
}

// Up to 0.75 seconds.
type Lateness = Int where 0 <= it <= 15

// Takes the heaviest canoe first, and signals it so many ticks after the lookout first calls it.
fn follow_calls(take today: Day, lateness: [Lateness; 5], takes_last_of_tie: Bool) -> day.Tally {
  order = List
    .filled_by(today.canoes.size, index => Size(index))
    .sorted_by(index => (-today.canoes[index].load, if takes_last_of_tie { -index } else { index }))
  for turn, index in order {
    while not lookout.calls(today, index) {
      if today.is_over() { return today.tally() }
      today.tick()
    }

    wait(edit today, lateness[turn])
    today.signal(index) catch _ { panic("a signal was refused after her call") }
  }

  play_out(edit today)
  today.tally()
}

test "within 0.75 seconds of her calls, I land every basket and make at least the score" (
  seed: Int,
  lateness: [Lateness; 5],
  takes_last_of_tie: Bool,
) {
  set_time_limit(120s)
  for number in 1..=last_day {
    dealt = deal(seed, number)
    mine = follow_calls(dealt.day, lateness, takes_last_of_tie)
    expect mine.landed == dealt.day.tally().aboard and mine.coins >= dealt.score_to_match

    // Nor is the score any lower than it has to be.
    expect follow_calls(dealt.day, [15; 5], takes_last_of_tie).coins == dealt.score_to_match
  }
}
