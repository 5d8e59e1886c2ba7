import ./day { Tally }

const first = Outcome { number: 1, tally: Tally { landed: 19, coins: 186 }, par: 185 }

const second = Outcome {
  number: 2,
  tally: Tally { landed: 20, lost: 5, aboard: 9, coins: 170 },
  par: 293,
}

test "the ledger lists each day and adds them up" {
  expect ledger([first, second]) == [
    "Day                  Landed     Lost   Aboard    Coins  Lookout",
    "1 A gentle swell         19        0        0      186      185",
    "2 Full nets              20        5        9      170      293",
    "Season                   39        5        9      356      478",
  ]
}

expect verdict(first) == "Every basket is on the beach. You beat the old lookout!"
expect verdict(second) == "Night has fallen with 9 baskets still at sea. The crews are muttering."
