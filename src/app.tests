// Signals the first canoe at once, leaves the rest, and waits for the evening.
fn App.play_carelessly(edit self) {
  @play()
  @signal()
  while @phase is :playing { @tick() }
}

test "the season's results have each day once, however often it was tried" {
  var app = App.new(7, 1), results = List<Outcome>()
  for number in 1..=season.last_day {
    dealt = season.deal(7, number)
    expect app.day == dealt.day and app.outcomes() == results

    // A try in which nothing is landed, given up in the middle or in the evening.
    app.play()
    for _ in 0..(if number % 2 == 0 { 101 } else { 5000 }) { app.tick() }
    app.pause()
    app.retry()
    expect app.day == dealt.day and app.outcomes() == results

    app.play_carelessly()
    results.push(Outcome { number, tally: app.day.tally(), par: dealt.par })
    expect app.outcomes() == results
    if number < season.last_day { app.next_day() }
  }
}
