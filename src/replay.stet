// A look back over a finished try: the moment that's shown, and the canoe that's being studied.
import ./day { Day }
import ./sea { dusk, ticks_per_second }
import ./spells { Spell }

pub type Replay {
  pub readonly tried: Day,
  pub readonly chosen: Size,
  // The chosen canoe's, which take too long to find for every frame.
  pub readonly safe_spells: List<Spell>,
  pub readonly moment: Size,
  pub readonly is_running: Bool = false,
}
  claim @tried.is_over()
  claim every method { @tried == old @tried }
  // The spells are never another canoe's.
  claim @chosen < @tried.canoes.size and @safe_spells == spells.find(@tried, @chosen)
  // It stays within the try, and stops at its end.
  claim @moment <= @tried.now and not (@is_running and @moment == @tried.now)

pub type Control = choose(Size) | skip(seconds: Int) | play_or_stop | stop | tick

// It opens on the first canoe to lose a basket, or else on the first of the fleet.
pub fn Replay.new(take tried: Day) -> Replay {
  require tried.is_over()

  // The gap takes one canoe at a time, so the earlier signal has the earlier spill. A tie, between
  // canoes that lost nothing, goes to the first.
  first = tried.canoes.find_min_by(boat => if boat.lost > 0 and boat.signaled_at is some(since) {
    since
  } else {
    dusk
  })

  Replay.on_canoe(tried, first else panic("a day has no canoes"))
}

fn Replay.on_canoe(take tried: Day, chosen: Size) -> Replay {
  require tried.is_over()

  moment = tried.canoes[chosen].signaled_at else spells.turn_start(tried, chosen)
  safe_spells = spells.find(tried, chosen)
  Replay { tried, chosen, safe_spells, moment }
}

pub fn Replay.apply(edit self, control: Control) {
  match control {
    :choose(index) => if index < @tried.canoes.size { self = Replay.on_canoe(@tried, index) }
    :skip(seconds) => {
      @moment = (@moment + seconds * ticks_per_second).clamp(0, @tried.now)
      @is_running = false
    }
    :play_or_stop => @is_running = not @is_running and @moment < @tried.now
    :stop => @is_running = false
    :tick => if @is_running {
      @moment += 1
      @is_running = @moment < @tried.now
    }
  }
}

pub fn Replay.shown(self) -> Day {
  // This repeats the body, but no other claim ties what a look back shows to `as_at`, which Day's
  // claims prove to be the day as it was. A quicker way, such as a cache, would have to meet it.
  claim result == @tried.as_at(@moment)

  @tried.as_at(@moment)
}

// The canoe at the head of the queue: the chosen one if it's waiting, and else the first that is.
pub fn Replay.next_canoe(self) -> Size? {
  canoes = @shown().canoes
  if canoes[@chosen].stage is :waiting { return @chosen }
  canoes.find_where(boat => boat.stage is :waiting)
}

// A practice needs a canoe that can still be signaled.
pub fn Replay.can_take_over(self) -> Bool { @moment < dusk and @next_canoe() is not none }
