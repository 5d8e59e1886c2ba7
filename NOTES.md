# Notes

## Open questions
None.

## Rules that must always hold
1. Every basket is counted once, as landed, lost or still aboard.
2. I lose catch only when a breaking wave meets my canoe, and each wave takes its toll once.
3. The floats don't lie: the wave that lifts one is the wave that reaches the bar. Nothing that I press changes the sea.
4. Once I've signaled a canoe, nothing stops it, hurries it or turns it back.
5. A heavier canoe takes longer, the tide only falls, and the market never pays more for coming later.
6. No day is rigged: with the right signals, every basket can be landed.
7. The pictures, the dashed lines and the header show the sea and the tide that my canoes will meet, and a card's time covers all of its canoe's time on the bar.
8. Trying a day again never costs me the results of earlier days.
9. Once I've finished a day, nothing that I press takes its result away or lowers its coins, and each day counts once in the season.
10. A finished day's row is a try that I really played, with every basket counted once.
11. Looking back never lies. The replay is what happened, and after the same earlier signals, a signal anywhere in a safe spell is taken and loses nothing.
12. Neither looking back nor practice ever changes my results, however I leave them.
13. Ending a day early never costs me a coin that I've already made.
14. A day ends before dusk with a canoe still waiting only if I've asked for that.
15. Whatever colors my terminal has, nothing that I'm meant to see is drawn in its own background's color.
16. If I take the heaviest canoe first each time, and signal within 0.75 seconds of when the lookout would first call it, I land every basket and make at least the score to match.

## Other rules
- The gap in the bar takes one canoe at a time.
- A breaker takes 2 baskets, and 1 more for every 25 cm by which it's too tall. It meets a canoe when its crest reaches the canoe's middle.
- Spilled baskets don't make a canoe faster, and an empty canoe still comes home.
- A signal that's refused, because the gap is in use or it's dark, isn't remembered for later.
- A catch sells as it lands: at 10 coins a basket for the first 40 seconds, and then 1 less at once and every 15 seconds after, down to 3.
- Dusk comes after 150 seconds, and no signal can be seen after it. A canoe that has been signaled by then finishes its crossing, and the baskets in one that hasn't count as still aboard.
- A float's reading is its last crest's height above still water, so a ripple in a lull can read 0.0 or less.
- Sky, water, sand, white water and fog each look different, even with no colors: sky is blank, water is █, sand is ▒, white water is ▓ (in the log too), and fog is dots with wisps of ░. With no colors, a float's warning is the ! in its reading.
- Behind the bar the waves are drawn dying away, and nothing breaks there.
- The lookout calls the lulls on day 1 only, and a call stays good for 0.75 seconds. On day 5, fog hides the floats and the open water.
- A spill or a landing is announced for 3 seconds, beside any call of the lookout's. If one canoe has just landed and another has just spilled, the spill is shown.
- The briefing, the verdicts and the ledgers all use the lookout's coins as the score to match. A day on which she wouldn't land every basket is passed over. On a tie with her, the verdict is "You matched the old lookout!"
- Trying a day again doesn't ask first, and brings the same sea and catch.
- A try is finished when it reaches its evening, and a practice isn't a try that counts. A day's result is the whole row of its finished try with the most coins, or the earlier one on a tie. That's the row in every ledger and total, and in what's printed on leaving.
- A try that's given up never replaces a finished one. If no try of the day has finished, leaving prints the one that's under way as far as it got, and no row for a day that's at its briefing.
- The evening's verdict, the header and the cards are about the try that was just played. When an earlier try stays, even on a tie, the evening adds "This try made 160 coins. Your best, 180, stands."
- The briefing of a day that has a finished try adds "Your best so far is 180.", and leaves out the opening instructions.
- At the briefing or the pause of a day that has a finished try, n goes on to the next day's briefing with the kept result, and is listed as "next day". Anywhere else, and on day 5, it does nothing and isn't listed.
- Every dialog fits whole in 76 columns and 20 rows.
- The game pauses if the window gets too small. On a slow or stalled terminal it waits for each frame to be taken, and never skips ahead. A replay waits in the same way.

### Ending a day early
- At the pause, e ("end the day", listed after r) brings the evening at once, without asking. Anywhere else it does nothing.
- The day ends at the moment of the pause, or if any canoes are crossing, when the last of them lands, with the spills and coins that waiting would have brought. Baskets that are landed or lost stay so, and those in a waiting canoe count as still aboard.
- While any canoe has been signaled and hasn't landed, even one that's past the bar, the pause says "Ending the day won't stop a canoe that's crossing." above its keys, in a try or a practice.
- It's a finished try like any other. e ends a practice in the same way, and that still doesn't count.
- Its verdict has "You left 4 baskets at sea." in place of "Night has fallen with 4 baskets still at sea.", even if it's dark by then. With none left at sea, the verdict is the usual one. Either way, the status line says only "The day is over."
- Its look back ends where the try did, but the safe spells and the timeline run until dusk. A practice can take over from any moment of daylight that has a canoe waiting, even the last, and isn't cut short. If the last crossing ended after dusk, no practice begins from those dark moments.

### Looking back
- At any evening, l ("look back") opens a replay of the try just played, even when an earlier best stands. There, l returns to that evening, and q quits. Elsewhere l does nothing.
- It shows the beach, floats, log and header as they were at one moment, before any signal given in that moment, and without fog. Moments are 0.05 s apart. The header says "Look back: 24.00 s" in place of the day's title, after "Day 1" or "Practice".
- 1 to 5 choose a canoe and go to its signal, or to the start of its turn if it had none. A number with no canoe does nothing. It opens that way, stopped, on the canoe that lost a basket earliest, or else on Tern.
- Space plays and stops it, at the day's speed, and does nothing at the try's end. Left and Right move one second, staying within the try. Moving, choosing, the try's end and too small a window all stop it.
- The waiting canoes are queued behind the one that a practice would begin with, whichever was chosen at the time.
- A canoe's turn starts when the canoe signaled before it has cleared the gap, or at 0 if there's none. A canoe that was never signaled comes after all those that were.
- A safe spell is a whole run of 16 or more moments, from the canoe's turn's start and before dusk, at each of which a signal would have cost it nothing. It's given by its first and last moments.
- The chosen canoe's first line is "Gannet: signaled at 24.00 s, lost 2, made 20 coins." or "Gannet: never signaled." Its second is:
  - If it lost baskets, the nearest spell (the earlier on a tie) and the time to its nearer end: "1.65 s too early. It was safe from 25.65 to 33.90 s.", or "too late".
  - If it was never signaled, its first spell: "It was safe from 25.65 to 33.90 s."
  - For either, with no spell: "No safe spell was left."
  - If it lost nothing, "Well timed.", unless its first spell's first moment pays more: "A signal at 25.65 s would have made 8 more coins."
- A labeled timeline of the 150 seconds marks its spells, its signal and the moment shown. Cells that are wholly, partly and not at all in a spell differ even without color. From dusk on, the moment is marked just past the last cell.
- All of this and the keys fit in 76 columns and 20 rows, with the bar and floats in view. The cards and the status line give way.

### Practice
- In a look back, Enter takes over from the moment shown, with the clock running. Earlier signals stand, and the rest are forgotten. The chosen canoe stays chosen if it's waiting, and otherwise the lowest-numbered waiting one is. If none is waiting, or it's dark, Enter does nothing and isn't listed.
- A practice has the day's own rules, keys, fog and calls, and the header says "Practice".
- Its evening has its own verdict, and always adds "Practice made 180 coins. Your best, 160, stands." in place of "This try made". There, l looks back over the whole practice, with the signals that stood, and I can practice again.
- r, at its pause or its evening, begins a try that counts.
