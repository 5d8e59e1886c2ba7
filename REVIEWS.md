# Reviews

## 2027-01-09, a second review, at 12cf549
**One bug found.**

### Bug: on a 16-color terminal, the dashed lines and the floats' labels are invisible
- **Input.** Run `env -u COLORTERM -u NO_COLOR TERM=xterm tmp/main --seed 20` at 80 by 24, and press Enter. `TERM=screen` and `TERM=linux` do the same, and so do days 4 and 5.
- **The right answer.** The dashed lines can be seen, and each float says how far out it is. README.md asks only for "a UTF-8 terminal of at least 76 columns and 20 rows". The briefing says "Crests above the dashed line break", and rule 7 in NOTES.md says that the dashed lines show the tide.
- **What it did.** It drew them in blue on the same blue, as in `ESC[0;34;44m 13s out`. Half a second in, 126 characters had their own background's color, and tmux's `capture-pane -e` shows the same colors. The player gets no warning, and can't see:
  - any dashed line, in the scene, the floats or the log
  - "13s out", "10s out" and "7s out", so the three readings don't say when their waves arrive
  - the log's title, "Waves at the bar, newest first"
  - on day 5, the word "fog" and the fog's wisps, so the floats and the open water are just blank.

  A look back hides its lines and labels too. With 256 colors, true color or `NO_COLOR=1`, they all show.

### For the owner to decide
The first review's two still stand. README.md says that this one is only tested.

3. **A few scores to match need a signal at one exact moment.** On seed 18, day 1, the score is 186. Signal Petrel at 4.75 s, Gannet at 26.75 s and Tern at 36.50 s, and you make 186. With Gannet at 26.70 s it's 166, and at 26.80 s it's 180. No other order reaches 186, and the lookout's call, which "stays good for 0.75 seconds", stays safe for that long but pays less.
   - In a separate model of 5,000 days, a player who loses nothing and picks the best order falls short on 26 if each signal is 0.05 s after its first safe moment, and on 141 if it's 0.3 s after.
   - I don't count this as a bug, since the score can be matched. But a player may keep trying for nothing, which is what calling it a score to match was meant to stop.

### What I tried
I looked where the first review didn't: at the pictures, the colors, the shell and the advice.

- **Colors** of the built program, cell by cell, with true color, 256, 16 and none.
- **The pictures against a separate model,** in 38,880 frames from days 1 to 4 of 30 seeds, at four sizes from 76 by 20 up. Every float's reading and `!` agreed. In the scene, a crest that's near the limit can look to be on the wrong side of the dashed line: about 3 in 100 do at 76 by 20, by at most 17 cm, which is under a quarter of a row.
- **The shell:** Ctrl-Z in a crossing, then a resize, `bg` and `fg`; closing the terminal at a briefing, in a day and in a replay, with and without SIGHUP ignored; and pipes or files for input and output. It resumed where it was, exited at once, or refused, as it should.
- **Keys:** keypad-mode arrows, Ctrl-S, Ctrl-Q, Ctrl-L, Ctrl-backslash, a lone Esc, a cut-off escape sequence and a byte that isn't UTF-8. The arrows worked, and the rest neither signaled a canoe nor stopped the clock.
- **A whole day in real time** took 150.2 s, 3 s of CPU and 3 MB. A replay keeps time late in the day too, and an evening uses no CPU.
- **Day 4's advice,** that by dusk only a light canoe will fit, in the model of 1,000 seeds. In the last 25 s the lightest canoe has a safe spell on 966 of them, and the heaviest on 103, so it's fair.

## 2027-01-09, at 216c169
**No bug found.**

### For the owner to decide
README.md or NOTES.md already names both of these.

1. **e doesn't end the day at the moment of the pause if a canoe is crossing.** On seed 20, day 1, signal Tern at 0.5 s, Petrel at 12 s and Gannet at 24 s, pause at 27 s, and press e.
   - By the ticket's words, the row would be 14, 0, 4, 140, with "You left 4 baskets at sea." and "Dusk in 123s".
   - The program gives 16, 2, 0, 160, with "The breakers took 2 baskets." and "Dusk in 116s". So the player loses baskets in 8 seconds that they never saw, and the pause doesn't warn of it.
   - It can also carry the try past dusk. Signal Tern alone at 145 s, and press p, e, l and 2. That shows 156.20 s with two canoes waiting, and Enter does nothing, though the ticket allows a practice from any such moment.
   - I don't count this as a bug: SPEC.md says that a signaled crew is committed, and no coin is lost. It's the open question in NOTES.md.
2. **A link that buffers lets the day run on unseen.** At 80 by 24 the game writes about 90 KB a second. With a reader standing in for a stalled link that holds 2 MiB, 22 seconds were played before it was full, which is long enough to miss a lull or a price. With nothing between the game and a stalled terminal, the clock stopped within 0.2 s.

### What I tried
- **Random play against a separate model** of the rules: 400 games on random seeds and days, with 120,000 keys, waits and resizes. They had about 4,500 signals, 950 practices and 1,250 early ends, over half of those with a canoe crossing. The tallies, prices, spills, verdicts, ledgers, kept bests and both lines of each look back all agreed, and no text was cut off. The pictures were only looked at.
- **Dealing** all five days of seeds 0 to 3,999. The slowest took 18 ms. On each first day, a player who obeys the lookout 0.75 s late lands every basket. Negative, largest and smallest seeds play through a season, and bad options are refused.
- **The built program on a real terminal:** a held key, a 10 s stall, keys typed during a stall, being stopped and continued, and SIGTERM, SIGHUP and SIGINT during a practice. The clock never skipped ahead, and the results were always printed.
- **Odd input:** a minute of random keys, pastes, clicks and window sizes from 0 by 0 to 400 by 20, and Enter timed to land on a replay's tick just as the last canoe is signaled. Nothing panicked.
- **Large windows.** The clock keeps real time at 300 by 80. At 500 by 140 it ran slow here, playing 8.3 s in 10.
