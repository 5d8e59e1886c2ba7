// The state of the interface, and what the player can do to it.
import ./canoe
import ./day { Day, Tally }
import ./replay { Control, Replay }
import ./sea
import ./season { DayNumber, Outcome }

pub type Phase = briefing | playing | paused | evening

pub type App {
  pub readonly seed: Int,
  pub readonly number: DayNumber,
  pub readonly day: Day,
  pub readonly score_to_match: Int,
  pub readonly phase: Phase = :briefing,
  // The canoe that the next signal is for, or none once they've all been signaled.
  pub readonly chosen: Size? = 0,
  // The look back that's open, in place of the evening's dialog.
  pub readonly replay: Replay? = none,
  // Whether the day on the screen was taken over from a look back, and so doesn't count.
  pub readonly is_practice: Bool = false,
  // The results of the days before today.
  earlier: List<Outcome> = [],
  // What today's result was when the try or the practice on the screen began.
  kept_try: Tally? = none,
}
  // The day
  //
  // Whatever has been pressed, its sea, its baskets and its score to match are the seed's.
  claim every method { @seed == old @seed }
  claim @day.sea == season.deal(@seed, @number).day.sea
  claim baskets(@day) == baskets(season.deal(@seed, @number).day)
  claim @score_to_match == season.deal(@seed, @number).score_to_match
  // Only the clock, a signal and ending it touch a day that's under way.
  claim every method except [tick, signal, end_day, retry, next_day, practice] { @day == old @day }

  // The evening, and early ends
  //
  // No evening finds a canoe crossing, or one waiting in daylight unless I've ended that very day.
  claim if @phase is :evening { @day.is_over() and cuts_no_canoe_short(@day) }
  claim if @day.is_ended_early { @phase is :evening }
  claim every method except [end_day] {
    if @day.is_ended_early { @day == old @day }
  }

  // Results
  //
  // Today's is the best try that has reached its evening.
  claim every method except [next_day] {
    has_just_finished = @phase is :evening and old @phase is not :evening and not @is_practice
    @best()
      == if has_just_finished { better((old self).best(), @day.tally()) } else { (old self).best() }
  }
  // Only going on to the next day changes the earlier days'.
  claim every method except [next_day] { @number == old @number and @earlier == old @earlier }
  // Nothing takes a finished day's row away, or lowers its coins.
  claim every method {
    every i in 0..(old self).finished_days() {
      (was, now) = ((old self).outcomes()[i], @outcomes()[i])
      i < @finished_days() and now.number == was.number and now.tally.coins >= was.tally.coins
    }
  }
  // Each day counts once, and each of its baskets does too.
  claim every i in 0..@earlier.size { @earlier[i].number == @number - @earlier.size + i }
  claim every outcome in @earlier {
    counts_all(outcome.tally, season.deal(@seed, outcome.number).day)
  }
  claim if @kept_try is some(tally) { counts_all(tally, season.deal(@seed, @number).day) }

  // Looking back, and practice
  //
  // A look back is of the day that has just ended, and a practice is of one that has a result.
  claim if @replay is some(open) { @phase is :evening and open.tried == @day }
  claim if @is_practice { @kept_try is not none }
  // A practice only ends with a day that starts from its morning, and a try never becomes one.
  claim every method except [retry, next_day, practice] { @is_practice == old @is_practice }
  // Nothing that opens, happens in or leaves a look back or a practice changes any result.
  claim every method {
    if (old self).is_studying() or @is_studying() { @outcomes() == (old self).outcomes() }
  }

// Whether no canoe is crossing, and any that's waiting was left by dusk or by an early end.
spec fn cuts_no_canoe_short(today: Day) -> Bool {
  every boat in today.canoes {
    boat.stage is not :crossing(_)
      and (boat.stage is not :waiting or today.now >= sea.dusk or today.is_ended_early)
  }
}

// The try with more coins, or on a tie, the earlier one.
spec fn better(earlier: Tally?, later: Tally) -> Tally? {
  if earlier is some(tally) and tally.coins >= later.coins { tally } else { later }
}

// How many of the outcomes are from finished tries.
spec fn App.finished_days(self) -> Int {
  @earlier.size + if @phase is :evening or @kept_try is not none { 1 } else { 0 }
}

spec fn App.is_studying(self) -> Bool { @replay is not none or @is_practice }

spec fn baskets(today: Day) -> Int { today.canoes.sum(boat => boat.load) }

spec fn counts_all(tally: Tally, dealt: Day) -> Bool {
  tally.landed + tally.lost + tally.aboard == baskets(dealt)
}

pub fn App.new(seed: Int, number: DayNumber) -> App {
  claim result.outcomes().is_empty()

  dealt = season.deal(seed, number)
  App { seed, number, day: dealt.day, score_to_match: dealt.score_to_match }
}

// Whether the try on the screen has become today's result. It has to count, be finished, and have
// made more than the one that was kept.
pub fn App.is_new_best(self) -> Bool {
  if @is_practice or @phase is not :evening { return false }
  kept = @kept_try else return true
  @day.tally().coins > kept.coins
}

// Today's result, or none if no try has reached its evening.
pub fn App.best(self) -> Tally? {
  if @is_new_best() { @day.tally() } else { @kept_try }
}

// How each day has gone. Until a try is finished, today counts as far as it has been played.
pub fn App.outcomes(self) -> List<Outcome> {
  claim result.size == @earlier.size + if @phase is :briefing and @best() is none { 0 } else { 1 }
  claim every i in 0..@earlier.size { result[i] == @earlier[i] }
  claim if result.size > @earlier.size {
    result[@earlier.size] == Outcome {
      number: @number,
      tally: @best() else @day.tally(),
      score_to_match: @score_to_match,
    }
  }

  claim every i in 0..result.size {
    result[i].number == result[0].number + i
      and counts_all(result[i].tally, season.deal(@seed, result[i].number).day)
  }

  if @phase is :briefing and @best() is none { return copy @earlier }
  tally = @best() else @day.tally()
  copy @earlier + [Outcome { number: @number, tally, score_to_match: @score_to_match }]
}

pub fn App.play(edit self) {
  if @phase is :briefing | :paused { @phase = :playing }
}

pub fn App.pause(edit self) {
  if @phase is :playing { @phase = :paused }
  @control_replay(:stop)
}

pub fn App.end_day(edit self) {
  claim if old @phase is :paused {
    @phase is :evening and @day.is_ended_early
  } else {
    self == old self
  }

  // It's the day that I paused, with its crossings finished and nothing else changed.
  claim every i in 0..@day.canoes.size {
    was = old @day.canoes[i]
    if was.stage is :crossing(since) {
      @day.canoes[i] == canoe.course(@day.sea, was.load, since, @day.now)
    } else {
      @day.canoes[i] == was
    }
  }

  claim @day.now == old @day.now or any i in 0..@day.canoes.size {
    old @day.canoes[i].stage is :crossing(_) and @day.canoes[i].stage == :home(@day.now)
  }

  // It costs me no coin, on the screen or in the results that quitting would have printed.
  claim @day.tally().coins >= (old @day).tally().coins
  claim every i in 0..(old self).outcomes().size {
    i < @outcomes().size and @outcomes()[i].tally.coins >= (old self).outcomes()[i].tally.coins
  }

  if @phase is not :paused { return }
  @day.end_early()
  @phase = :evening
}

pub fn App.look_back(edit self) {
  if @phase is :evening { @replay = Replay.new(@day) }
}

pub fn App.control_replay(edit self, control: Control) {
  if edit @replay is some(open) { open.apply(control) }
}

pub fn App.close_replay(edit self) { @replay = none }

// Takes over from the moment that the look back shows, and keeps today's result.
pub fn App.practice(edit self) {
  claim if old @replay is some(open) and open.can_take_over() {
    @is_practice
      and @phase is :playing
      and @day == (old @day).as_at(open.moment)
      and @chosen is some(index)
      and index < @day.canoes.size
      and @day.canoes[index].stage is :waiting
      and not @day.is_over()
  } else {
    self == old self
  }

  from = @replay else return
  if not from.can_take_over() { return }
  self = App {
    ..self,
    day: from.shown(),
    phase: :playing,
    chosen: from.next_canoe(),
    replay: none,
    is_practice: true,
    kept_try: @best(),
  }
}

// The same sea and the same catch come back, and the best finished try is kept.
pub fn App.retry(edit self) {
  claim @day == season.deal(@seed, @number).day and @phase is :briefing and not @is_practice

  self = App { ..App.new(@seed, @number), earlier: copy @earlier, kept_try: @best() }
}

pub fn App.can_go_on(self) -> Bool {
  @phase is not :playing and @best() is not none and @number < season.last_day
}

// Today's result is kept, and a try that's under way is given up.
pub fn App.next_day(edit self) {
  require @can_go_on()

  claim @number == old @number + 1 and @day == season.deal(@seed, @number).day
  claim @phase is :briefing and @best() is none and not @is_practice
  claim (old self).best() is some(tally)
    and @earlier
      == old @earlier
        + [Outcome { number: old @number, tally, score_to_match: old @score_to_match }]

  self = App { ..App.new(@seed, @number + 1), earlier: @outcomes() }
}

pub fn App.tick(edit self) {
  claim if old @phase is :playing {
    @day.now == old @day.now + 1 and @phase == if @day.is_over() { :evening } else { :playing }
  } else {
    self == old self
  }

  // The clock sends no canoe in.
  claim every i in 0..@day.canoes.size {
    if old @day.canoes[i].stage is :waiting { @day.canoes[i].stage is :waiting }
  }

  if @phase is not :playing { return }
  @day.tick()
  if @day.is_over() { @phase = :evening }
}

fn App.is_waiting(self, index: Int) -> Bool { @day.canoes.get(index)?.stage == :waiting }

pub fn App.choose(edit self, index: Size) {
  if @is_waiting(index) { @chosen = index }
}

// Chooses the next canoe that's waiting, to the right for a step of 1 and to the left for -1.
pub fn App.choose_next(edit self, step: Int) {
  from = @chosen else return
  count = @day.canoes.size
  @chosen = List
    .filled_by(count, turn => Size((from + (turn + 1) * step).floor_mod(count)))
    .first_where(index => @is_waiting(index))
}

// A signal that's refused isn't remembered, so no canoe starts at a moment that wasn't chosen. The
// status line already says why it can't go.
pub fn App.signal(edit self) {
  // It takes no time, and starts the chosen canoe and no other.
  claim @day.now == old @day.now and @day.canoes.size == old @day.canoes.size
  claim every i in 0..@day.canoes.size {
    if old @chosen == i and (old @day).refusal(i) is none {
      @day.canoes[i].stage == :crossing(@day.now)
    } else {
      @day.canoes[i] == old @day.canoes[i]
    }
  }

  index = @chosen else return
  if @day.refusal(index) is not none { return }
  @day.signal(index) catch _ { panic("a signal with no refusal was refused") }
  @choose_next(1)
}
