# Notes

## Open questions
- The spec doesn't say whether several canoes may cross at once. Here the gap in the bar takes one at a time, since otherwise the whole fleet would come home in the first lull.
- It doesn't say when waiting ends. Here no signal can be seen after dusk, and the baskets in a canoe that was never signaled count as still aboard.
- Must the "score to beat" be beatable? Here it's just the lookout's score. On about 4 in 10 seeds of days 1, 2 and 5, no signals that land every basket do better than hers. On day 1 of seed 20 she gets the top price for all of it. It could be called a score to match, or she could be made slower.
- Should r ask before it forgets a finished day? Here it doesn't, and quitting after it leaves that day out of the results. The best try could be kept instead.
- Will it be played over a link that buffers, such as ssh? The clock only waits once the terminal stops taking output, so the day runs on until such a buffer is full. It could wait for the terminal to answer each frame, but then a distant player's game would always be slower.

## Rules that must always hold
1. Every basket is counted once, as landed, lost or still aboard.
2. I lose catch only when a breaking wave meets my canoe, and each wave takes its toll once.
3. The floats don't lie: the wave that lifts one is the wave that reaches the bar. Nothing that I press changes the sea.
4. Once I've signaled a canoe, nothing stops it, hurries it or turns it back.
5. A heavier canoe takes longer, the tide only falls, and the market never pays more for coming later.
6. No day is rigged: with the right signals, every basket can be landed.
7. The pictures, the dashed lines and the header show the sea and the tide that my canoes will meet, and a card's time covers all of its canoe's time on the bar.
8. Trying a day again never costs me the results of earlier days.

## Other rules
- A breaker takes 2 baskets, and 1 more for every 25 cm by which it's too tall. It meets a canoe when its crest reaches the canoe's middle.
- Spilled baskets don't make a canoe faster, and an empty canoe still comes home.
- A signal that's refused, because the gap is in use or it's dark, isn't remembered for later.
- A catch sells as it lands: at 10 coins a basket for the first 40 seconds, and then 1 less at once and every 15 seconds after, down to 3.
- Dusk comes after 150 seconds. A canoe that has been signaled by then finishes its crossing.
- A float's reading is its last crest's height above still water, so a ripple in a lull can read 0.0 or less.
- Behind the bar the waves are drawn dying away, and nothing breaks there.
- The lookout calls the lulls on day 1 only, and a call stays good for 0.75 seconds. On day 5, fog hides the floats and the open water.
- A spill or a landing is announced for 3 seconds, beside any call of the lookout's. If one canoe has just landed and another has just spilled, the spill is shown.
- Trying a day again brings the same sea and catch, and replaces the earlier result.
- The game pauses if the window gets too small. On a slow or stalled terminal it waits for each frame to be taken, and never skips ahead.
