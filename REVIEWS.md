# Reviews

## 2027-01-09, at a206faf (after swaps)

One bug, which is of speed and depends on the machine. No wrong answer or panic was found, and no
week was lost but in the ways that README.md gives.

### Bug: a late week can take more than five seconds to come back

- **Input:** on the first map, switch the autopilot on, let the week end, and open the page again.
  That's test/restore_time.mjs, run here on the site that `stet build` makes.
- **Right answer:** README.md says that a week opens "within five seconds", and usually in two or
  three on a small server. It excuses only a slow phone.
- **What happened:** on a four-core server with nothing else running, the script failed seven runs
  of nine, at 5.04 to 5.80 s. The other two took 4.4 s. Finished weeks on all 30 maps took 4.1 to
  6.0 s, and 16 were over five. Each came back with its week whole. The build from before swaps
  took 5.2 to 5.6 s, so it isn't new. The script is in the gate, which can fail on such a machine.

### For the owner to decide

README.md allows each of these, but a player could be hurt by it.

1. **A reload can lose a week that's open and paused.** Pause on day 2, open a second tab, start a
   new map there and close it. Reload the first tab, and it has the new map. The second tab asked
   before giving up its copy, but the first never said that its week was no longer kept.
2. **A save that fails, or can't be read, is gone for good.** With the storage full, the next save
   deleted the good one from a moment before. A save that was cut short was replaced by the first
   map within two seconds, with no click. The page gives a notice each time.
3. **A swap costs travelers that its forecast doesn't show.** Swap Vesper – Zenna's only jet at
   19:00 on the first map, and its commuters come at 02:22. The next 24 hours bring 40 fewer
   travelers than the same change made by three orders and a spare jet, where the card says
   "gain 9". On the eight opening routes it was 9 to 40 fewer, with the rival's routes held still.
   The wait is only shown after the click, which can't be taken back.
4. **A swap may wait for a jet that's empty.** With the clock stopped at 19:04, open Vesper – Dovan
   with a jet and swap it at once. It has sold nothing, but counts as gone, so the commuters come
   at 21:47.
5. **The autopilot can undo a swap.** Swap Vesper – Quill's jet at 19:00 and switch the autopilot
   on. At 05:00 the route has one jet and no commuter.
6. **A swap's forecast can say "gain" for a loss.** Swapping a jet on each of the 251 opening
   routes of the 30 maps, it was within 30 a day for 244, but had the wrong sign for 18. On the
   ninth map, Orrin – Vela's forecast is a gain of 7, and the swap loses 36 a day.

### What else was tried

- A whole week on each of the 30 maps, with hundreds of random adds, removals, swaps and flips of
  the autopilot. Each was restored with the same planes and seats, and each seat map that was
  looked at matched its flight's seats sold. Weeks that end with 60 commuters came back too.
- In Chromium: keys while a dialog is open or a city is being typed, double clicks and double taps
  on the table's routes, a dialog that opens during a drag, and blocked storage.
- A swap that's under way at the last midnight, then flying on, a reload, and the same map again.
- Pictures on a software GPU, and the card on touch screens from 320 pixels wide.

Nothing was run on a real phone or GPU, or in any browser but Chromium.
