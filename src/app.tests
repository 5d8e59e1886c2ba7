import ./tries { wait_for_evening }

// Signals the first canoe at once, leaves the rest, and waits for the evening.
fn App.play_carelessly(edit self) {
  @play()
  @signal()
  wait_for_evening(edit self)
}

test "the season's results have each day once, however often it was tried" {
  var app = App.new(7, 1), results = List<Outcome>()
  for number in 1..=season.last_day {
    dealt = season.deal(7, number)
    expect app.day == dealt.day and app.outcomes() == results

    // A try in which nothing is landed. It's kept only if it reaches its evening.
    app.play()
    for _ in 0..(if number % 2 == 0 { 101 } else { 5000 }) { app.tick() }
    app.pause()
    app.retry()
    idle = Outcome { number, tally: dealt.day.tally(), score_to_match: dealt.score_to_match }
    expect app.day == dealt.day
    expect app.outcomes() == if number % 2 == 0 { copy results } else { copy results + [idle] }

    app.play_carelessly()
    careless = Outcome { number, tally: app.day.tally(), score_to_match: dealt.score_to_match }
    results.push(if number % 2 == 0 or careless.tally.coins > 0 { careless } else { idle })
    expect app.outcomes() == results
    if number < season.last_day { app.next_day() }
  }
}

test "a practice needs an open look back, at a moment when a canoe is waiting" {
  var app = App.new(7, 1)
  app.play_carelessly()
  if each(false, true) {
    app.look_back()
    app.control_replay(:skip(150))
  }

  before = copy app
  app.practice()
  expect app == before
}
