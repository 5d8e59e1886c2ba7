# Notes

## Open questions
- The spec doesn't say whether several canoes may cross at once. Here the gap in the bar takes one at a time, since otherwise the whole fleet would come home in the first lull.
- It doesn't say when waiting ends. Here no signal can be seen after dusk, and the baskets in a canoe that was never signaled count as still aboard.

## Rules that must always hold
1. Every basket is counted once, as landed, lost or still aboard.
2. I lose catch only when a breaking wave meets my canoe, and each wave takes its toll once.
3. The floats don't lie: the wave that lifts one is the wave that reaches the bar. Nothing that I press changes the sea.
4. Once I've signaled a canoe, nothing stops it, hurries it or turns it back.
5. A heavier canoe takes longer, the tide only falls, and the market never pays more for coming later.
6. No day is rigged: with the right signals, every basket can be landed.
