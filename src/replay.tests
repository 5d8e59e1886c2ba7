import ./tries { played, ticks }

test "it opens, stopped, on the first canoe to lose a basket, or else on Tern" {
  (signals, losers, chosen, time): (List<(Size, Duration)>, Int, Size, Duration) = each(
    ([(0, 500ms), (1, 12s), (2, 24s)], 1, 2, 24s),
    ([(2, 24s), (0, 40s), (1, 60s)], 3, 2, 24s),
    ([(1, 12s), (0, 47s)], 0, 0, 47s),
    ([(1, 12s)], 0, 0, 21.5s),
    ([], 0, 0, 0s),
  )

  opened = Replay.new(played(1, signals))
  expect opened.tried.canoes.count(boat => boat.lost > 0) == losers
  expect (opened.chosen, opened.moment, opened.is_running) == (chosen, ticks(time), false)
}

test "moving, choosing and a second press all stop it" {
  var replay = Replay.new(tries.with_gannet_at(24s))
  replay.apply(:play_or_stop)
  replay.apply(:tick)
  (control, time): (Control, Duration) = each(
    (:skip(1), 25.05s),
    (:skip(-1), 23.05s),
    (:choose(1), 12s),
    (:choose(2), 24s),
    (:play_or_stop, 24.05s),
    (:stop, 24.05s),
  )

  replay.apply(control)
  replay.apply(:tick)
  expect replay.moment == ticks(time) and not replay.is_running
}

test "a number with no canoe doesn't even stop it" {
  var replay = Replay.new(tries.with_gannet_at(24s))
  replay.apply(:play_or_stop)
  before = copy replay
  replay.apply(:choose(3))
  expect replay == before
}

test "it stays within the try" {
  var replay = Replay.new(tries.with_gannet_at(24s))
  for _ in 0..11 { replay.apply(:skip(1)) }
  replay.apply(:play_or_stop)
  replay.apply(:tick)
  expect replay.moment == ticks(34.8s) and not replay.is_running and replay.shown() == replay.tried
  for _ in 0..35 { replay.apply(:skip(-1)) }
  expect replay.moment == 0
}

test "the chosen canoe heads the queue if it's waiting, and else the lowest-numbered one does" {
  var replay = Replay.new(played(1, [(1, 0s), (2, 26s), (0, 47s)]))
  replay.apply(:choose(2))
  expect replay.next_canoe() == 2
  replay.apply(:skip(1))
  expect replay.next_canoe() == 0
  replay.apply(:skip(21))
  expect replay.next_canoe() is none
}
