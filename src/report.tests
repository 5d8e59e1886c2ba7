const first = Outcome { number: 1, tally: Tally { landed: 19, coins: 186 }, score_to_match: 185 }

const second = Outcome {
  number: 2,
  tally: Tally { landed: 20, lost: 5, aboard: 9, coins: 170 },
  score_to_match: 293,
}

test "the ledger lists each day and adds them up" {
  expect ledger([first, second]) == [
    "Day                  Landed     Lost   Aboard    Coins  Lookout",
    "1 A gentle swell         19        0        0      186      185",
    "2 Full nets              20        5        9      170      293",
    "Season                   39        5        9      356      478",
  ]
}

expect verdict(first.tally, 185) == "Every basket is on the beach. You beat the old lookout!"

expect verdict(second.tally, 293)
  == "Night has fallen with 9 baskets still at sea. The crews are muttering."

expect verdict(Tally { landed: 18, lost: 1, coins: 180 }, 185)
  == "The breakers took 1 basket. The old lookout nods."

expect verdict(Tally { landed: 18, aboard: 1, coins: 180 }, 185)
  == "Night has fallen with 1 basket still at sea. The old lookout nods."

test "a day that I've ended early says what I left, if I left anything" {
  (tally, words) = each(
    (Tally { landed: 17, lost: 1, aboard: 1, coins: 170 }, "You left 1 basket at sea."),
    (Tally { landed: 17, lost: 2, coins: 170 }, "The breakers took 2 baskets."),
    (Tally { landed: 19, coins: 170 }, "Every basket is on the beach."),
  )

  expect verdict(tally, 185, is_ended_early: true) == "{words} The old lookout nods."
}

test praise {
  201, 200 => "You beat the old lookout!"
  200, 200 => "You matched the old lookout!"
  180, 200 => "The old lookout nods."
  179, 200 => "The crews will trust you again."
  150, 200 => "The crews will trust you again."
  149, 200 => "The crews are muttering."
}
