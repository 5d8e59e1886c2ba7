# Notes

## Rules that must always hold
1. Every basket is counted once, as landed, lost or still aboard. That goes for a finished day's row too, which is a try that I really played.
2. I lose catch only when a breaking wave meets my canoe, and each wave takes its toll once.
3. Nothing that I press changes the sea. Once I've signaled a canoe, nothing stops it, hurries it or turns it back.
4. The screen doesn't lie. The wave that lifts a float is the wave that reaches the bar. The pictures, the dashed lines and the header show the sea and the tide that my canoes will meet, and a card's time covers all of its canoe's time on the bar.
5. A heavier canoe takes longer, the tide only falls, and the market never pays more for coming later.
6. No day is rigged. If I take the heaviest canoe first each time, and signal within 0.75 seconds of when the lookout would first call it, I land every basket and make at least the score to match.
7. What I've made stays mine. Nothing that I press takes away a finished day's result or lowers its coins, and ending a day early never costs me a coin that I've already made. Each day counts once in the season.
8. A day ends before dusk with a canoe still waiting only if I've asked for that.
9. Looking back never lies. The replay is what happened, and after the same earlier signals, a signal anywhere in a safe spell is taken and loses nothing.
10. Neither looking back nor practice ever changes my results, however I leave them.
11. Whatever colors my terminal has, nothing that I'm meant to see is drawn in its own background's color.

## Other rules
These are the ones that neither SPEC.md nor README.md gives.

### Crossing and selling
- A breaker meets a canoe when its crest reaches the canoe's middle. It takes 2 baskets, and 1 more for every 25 cm by which it's too tall.
- Spilled baskets don't make a canoe faster, and an empty canoe still comes home.
- A signal that's refused, because the gap is in use or it's dark, isn't remembered for later.
- A catch sells as it lands: at 10 coins a basket for the first 40 seconds, and then 1 less at once and every 15 seconds after, down to 3.
- Dusk comes after 150 seconds, and no signal can be seen after it. The baskets in a canoe that's still waiting count as aboard.

### The screen
- A float's reading is its last crest's height above still water, so a ripple in a lull can read 0.0 or less.
- Sky is blank, water is █, sand is ▒, white water is ▓ (in the log too), and fog is dots with wisps of ░, so that they differ even with no colors.
- Behind the bar the waves are drawn dying away.
- The lookout calls the lulls on day 1 only. On day 5, fog hides the floats and the open water.
- A spill or a landing is announced for 3 seconds, beside any call of the lookout's. If one canoe has just landed and another has just spilled, the spill is shown.
- The time until dusk is red for its last 20 seconds.
- Every dialog fits whole in the smallest window. So does a look back, with the bar and the floats in view, since the cards and the status line give way.
- A window that gets too small pauses the day or stops the replay, and there one press of q quits.
- Neither the day's clock nor a replay's skips ahead after waiting for a slow terminal.

### Tries and results
- Trying a day again doesn't ask first.
- The lookout looks for her next call once her last canoe has cleared the gap. To match her score, I can take canoes with the same load in either order.
- The ledgers' "Lookout" column is the score to match. On a tie with her, the verdict is "You matched the old lookout!"
- If no try of the day has finished, leaving prints the one that's under way as far as it got, and no row for a day that's at its briefing.
- The evening's verdict, the header and the cards are about the try that was just played, and the ledger has the day's result. When an earlier try stays, even on a tie, the evening adds "This try made 160 coins. Your best, 180, stands."
- A briefing has the opening instructions only until a try of some day has finished. The briefing of a day that has a finished try adds "Your best so far is 180."
- n is listed, as "next day", only where it works.

### Ending a day early
- e is listed after r, as "end the day", and doesn't ask first.
- The day ends at the moment of the pause, or if any canoes are crossing, when the last of them lands.
- While any canoe has been signaled and hasn't landed, even one that's past the bar, the pause says "Ending the day won't stop a canoe that's crossing." above its keys, in a try or a practice.
- The verdict has "You left 4 baskets at sea." in place of "Night has fallen with 4 baskets still at sea.", even if it's dark by then. The status line says only "The day is over."
- Its look back ends where the try did, but the safe spells and the timeline run until dusk. A practice can take over even from the try's last moment, and isn't cut short.

### Looking back
- The header says "Look back: 24.00 s" in place of the day's title, after "Day 1" or "Practice".
- It opens, stopped, on the canoe that lost a basket earliest, or else on Tern. Choosing a canoe goes to its signal, or to the start of its turn if it had none. A number with no canoe does nothing.
- The replay plays at the day's speed. Moving, choosing and the try's end all stop it, and Space does nothing at that end.
- The waiting canoes are queued behind the one that a practice would begin with, whichever was chosen at the time.
- A canoe's turn starts when the canoe signaled before it has cleared the gap, or at 0 if there's none. A canoe that was never signaled comes after all those that were.
- A safe spell is a whole run of 16 or more moments, 0.05 s apart, from the canoe's turn's start and before dusk, at each of which a signal would have cost it nothing. It's given by its first and last moments.
- The chosen canoe's first line is "Gannet: signaled at 24.00 s, lost 2, made 20 coins." or "Gannet: never signaled." Its second is:
  - If it lost baskets, the nearest spell (the earlier on a tie) and the time to its nearer end: "1.65 s too early. It was safe from 25.65 to 33.90 s.", or "too late".
  - If it was never signaled, its first spell: "It was safe from 25.65 to 33.90 s."
  - For either, with no spell: "No safe spell was left."
  - If it lost nothing, "Well timed.", unless its first spell's first moment pays more: "A signal at 25.65 s would have made 8 more coins."
- The timeline is labeled in seconds. From dusk on, the moment shown is marked just past its last cell.

### Practice
- It begins with the clock running. The chosen canoe stays chosen if it's waiting, and otherwise the lowest-numbered waiting one is.
- Enter is listed in a look back only where a practice can begin.
- It has the day's own fog and calls, and the header says "Practice".
- Its evening has its own verdict, and always adds "Practice made 180 coins. Your best, 160, stands." A look back from there covers the whole practice, with the signals that stood.
