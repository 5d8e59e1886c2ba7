# Notes

## Open questions
None.

## Rules that must always hold
1. Every basket is counted once, as landed, lost or still aboard.
2. I lose catch only when a breaking wave meets my canoe, and each wave takes its toll once.
3. The floats don't lie: the wave that lifts one is the wave that reaches the bar. Nothing that I press changes the sea.
4. Once I've signaled a canoe, nothing stops it, hurries it or turns it back.
5. A heavier canoe takes longer, the tide only falls, and the market never pays more for coming later.
6. No day is rigged: with the right signals, every basket can be landed.
7. The pictures, the dashed lines and the header show the sea and the tide that my canoes will meet, and a card's time covers all of its canoe's time on the bar.
8. Trying a day again never costs me the results of earlier days.
9. Once I've finished a day, nothing that I press takes its result away or lowers its coins, and each day counts once in the season.
10. A finished day's row is a try that I really played, with every basket counted once.

## Other rules
- The gap in the bar takes one canoe at a time.
- A breaker takes 2 baskets, and 1 more for every 25 cm by which it's too tall. It meets a canoe when its crest reaches the canoe's middle.
- Spilled baskets don't make a canoe faster, and an empty canoe still comes home.
- A signal that's refused, because the gap is in use or it's dark, isn't remembered for later.
- A catch sells as it lands: at 10 coins a basket for the first 40 seconds, and then 1 less at once and every 15 seconds after, down to 3.
- Dusk comes after 150 seconds, and no signal can be seen after it. A canoe that has been signaled by then finishes its crossing, and the baskets in one that hasn't count as still aboard.
- A float's reading is its last crest's height above still water, so a ripple in a lull can read 0.0 or less.
- Behind the bar the waves are drawn dying away, and nothing breaks there.
- The lookout calls the lulls on day 1 only, and a call stays good for 0.75 seconds. On day 5, fog hides the floats and the open water.
- A spill or a landing is announced for 3 seconds, beside any call of the lookout's. If one canoe has just landed and another has just spilled, the spill is shown.
- The briefing gives the lookout's coins as the score to match. On a tie with her, the verdict is "You matched the old lookout!"
- Trying a day again doesn't ask first, and brings the same sea and catch.
- A try is finished when it reaches its evening. A day's result is the whole row of its finished try with the most coins, or the earlier one on a tie. That's the row in every ledger and total, and in what's printed on leaving.
- A try that's given up never replaces a finished one. If no try of the day has finished, leaving prints the one that's under way as far as it got, and no row for a day that's at its briefing.
- The evening's verdict, the header and the cards are about the try that was just played. When an earlier try stays, even on a tie, the evening adds "This try made 160 coins. Your best, 180, stands."
- The briefing of a day that has a finished try adds "Your best so far is 180.", and leaves out the opening instructions.
- At the briefing or the pause of a day that has a finished try, n goes on to the next day's briefing with the kept result, and is listed as "next day". Anywhere else, and on day 5, it does nothing and isn't listed.
- Every dialog fits whole in 76 columns and 20 rows.
- The game pauses if the window gets too small. On a slow or stalled terminal it waits for each frame to be taken, and never skips ahead.
