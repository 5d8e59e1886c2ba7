# Reviews

## 2027-01-09, at 216c169
**No bug found.**

### For the owner to decide
README.md or NOTES.md already names both of these.

1. **e doesn't end the day at the moment of the pause if a canoe is crossing.** On seed 20, day 1, signal Tern at 0.5 s, Petrel at 12 s and Gannet at 24 s, pause at 27 s, and press e.
   - By the ticket's words, the row would be 14, 0, 4, 140, with "You left 4 baskets at sea." and "Dusk in 123s".
   - The program gives 16, 2, 0, 160, with "The breakers took 2 baskets." and "Dusk in 116s". So the player loses baskets in 8 seconds that they never saw, and the pause doesn't warn of it.
   - It can also carry the try past dusk. Signal Tern alone at 145 s, and press p, e, l and 2. That shows 156.20 s with two canoes waiting, and Enter does nothing, though the ticket allows a practice from any such moment.
   - I don't count this as a bug: SPEC.md says that a signaled crew is committed, and no coin is lost. It's the open question in NOTES.md.
2. **A link that buffers lets the day run on unseen.** At 80 by 24 the game writes about 90 KB a second. With a reader standing in for a stalled link that holds 2 MiB, 22 seconds were played before it was full, which is long enough to miss a lull or a price. With nothing between the game and a stalled terminal, the clock stopped within 0.2 s.

### What I tried
- **Random play against a separate model** of the rules: 400 games on random seeds and days, with 120,000 keys, waits and resizes. They had about 4,500 signals, 950 practices and 1,250 early ends, over half of those with a canoe crossing. The tallies, prices, spills, verdicts, ledgers, kept bests and both lines of each look back all agreed, and no text was cut off. The pictures were only looked at.
- **Dealing** all five days of seeds 0 to 3,999. The slowest took 18 ms. On each first day, a player who obeys the lookout 0.75 s late lands every basket. Negative, largest and smallest seeds play through a season, and bad options are refused.
- **The built program on a real terminal:** a held key, a 10 s stall, keys typed during a stall, being stopped and continued, and SIGTERM, SIGHUP and SIGINT during a practice. The clock never skipped ahead, and the results were always printed.
- **Odd input:** a minute of random keys, pastes, clicks and window sizes from 0 by 0 to 400 by 20, and Enter timed to land on a replay's tick just as the last canoe is signaled. Nothing panicked.
- **Large windows.** The clock keeps real time at 300 by 80. At 500 by 140 it ran slow here, playing 8.3 s in 10.
