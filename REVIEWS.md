# Reviews

## 2027-01-09, at a206faf (after swaps)

One bug, which is of speed and depends on the machine. No wrong answer or panic was found, and no
week was lost but in the ways that README.md gives.

### Bug: a late week can take more than five seconds to come back

- **Input:** on the first map, switch the autopilot on, let the week end, and open the page again.
  That's test/restore_time.mjs, run here on the site that `stet build` makes.
- **Right answer:** README.md says that a week opens "within five seconds", and usually in two or
  three on a small server. It excuses only a slow phone.
- **What happened:** on a four-core server with nothing else running, the script failed seven runs
  of nine, at 5.04 to 5.80 s. The other two took 4.4 s. Finished weeks on all 30 maps took 4.1 to
  6.0 s, and 16 were over five. Each came back with its week whole. The build from before swaps
  took 5.2 to 5.6 s, so it isn't new. The script is in the gate, which can fail on such a machine.

### For the owner to decide

README.md allows each of these, but a player could be hurt by it.

1. **A reload can lose a week that's open and paused.** Pause on day 2, open a second tab, start a
   new map there and close it. Reload the first tab, and it has the new map. The second tab asked
   before giving up its copy, but the first never said that its week was no longer kept.
2. **A save that fails, or can't be read, is gone for good.** With the storage full, the next save
   deleted the good one from a moment before. A save that was cut short was replaced by the first
   map within two seconds, with no click. The page gives a notice each time.
3. **A swap costs travelers that its forecast doesn't show.** Swap Vesper – Zenna's only jet at
   19:00 on the first map, and its commuters come at 02:22. The next 24 hours bring 40 fewer
   travelers than the same change made by three orders and a spare jet, where the card says
   "gain 9". On the eight opening routes it was 9 to 40 fewer, with the rival's routes held still.
   The wait is only shown after the click, which can't be taken back.
4. **A swap may wait for a jet that's empty.** With the clock stopped at 19:04, open Vesper – Dovan
   with a jet and swap it at once. It has sold nothing, but counts as gone, so the commuters come
   at 21:47.
5. **The autopilot can undo a swap.** Swap Vesper – Quill's jet at 19:00 and switch the autopilot
   on. At 05:00 the route has one jet and no commuter.
6. **A swap's forecast can say "gain" for a loss.** Swapping a jet on each of the 251 opening
   routes of the 30 maps, it was within 30 a day for 244, but had the wrong sign for 18. On the
   ninth map, Orrin – Vela's forecast is a gain of 7, and the swap loses 36 a day.

### What else was tried

- A whole week on each of the 30 maps, with hundreds of random adds, removals, swaps and flips of
  the autopilot. Each was restored with the same planes and seats, and each seat map that was
  looked at matched its flight's seats sold. Weeks that end with 60 commuters came back too.
- In Chromium: keys while a dialog is open or a city is being typed, double clicks and double taps
  on the table's routes, a dialog that opens during a drag, and blocked storage.
- A swap that's under way at the last midnight, then flying on, a reload, and the same map again.
- Pictures on a software GPU, and the card on touch screens from 320 pixels wide.

Nothing was run on a real phone or GPU, or in any browser but Chromium.

## 2027-01-09, at 87af1d2 (a second look, where the first didn't)

Three bugs, all in the page, and all seen in Chromium on the site that `stet build` makes. No panic
was found, and no fault in bookings, planes or the score. Each input begins on the first map, paused
at 19:00 on day 1.

### Bug 1: a refused order replaces the week that another tab saved

- **Input:** drag from Vesper to Dovan, Kiro and Ibiri, so that nothing is spare. Open a second tab,
  play on there to day 4, pause and close it. In the first tab, still paused, drag from Vesper to
  Sable, which is refused with "You have no spare plane". Reload.
- **Right answer:** the week comes back on day 4. README.md says that "an order that can't be obeyed
  changes nothing", and that "a tab saves only when its week has changed, so one that's paused or
  hidden replaces nothing".
- **What happened:** it came back at 19:00 on day 1, and the later week was gone, with no warning.
  The save was still day 4's until the refused drag.

### Bug 2: moving the mouse over the map turns what's typed into other orders

- **Input:** click "Find a city". Push the mouse out of the way, across any city or route and onto
  the sea. Type `dovan`, and let the clock run.
- **Right answer:** the field offers Dovan, as it does if the mouse touches nothing on its way.
  Looking for a city should give no order.
- **What happened:** the field stayed empty, and the `a` switched the autopilot on. At 20:00 it
  traded all three spare jets for six commuters, and put them on routes of its own choosing.
- **Keys go astray on the cards too,** while the mouse is on something else. The card's heading
  changes, but what was typed or chosen carries over.
  - Click Vesper, type `dov` in "Fly from Vesper to…", nudge the mouse onto Ibiri and press Enter.
    The jet went on Dovan – Ibiri.
  - Open Vesper – Pella, Tab to "Swap a jet for two commuters", nudge the mouse onto Vesper – Zenna
    and press Enter. Zenna's only jet was swapped, which can't be called off.

### Bug 3: the forecasts in a city's open list go stale

- **Input:** open Vesper's card, run the clock, click "Fly from Vesper to…", and leave the list open
  past midnight. That's 20 seconds at normal speed, and Ulva's festival then begins.
- **Right answer:** about 253 more travelers a day for Ulva, which the list says once it's closed and
  opened again. README.md says that the card has "the same forecast" as a drag, and that the page
  keeps copies of figures "for up to 300 ms".
- **What happened:** it still said 125. In another run, no row changed in seven hours of the game,
  though the autopilot had put every spare plane to work.

### For the owner to decide

1. **A forecast counts a festival as if it would never end.** At 17:00 on day 2 of each of the 30
   maps, a jet was put on the route from home to the festival, with no other order. The forecast was
   too high every time, against what the next 24 hours really added: by over 30 travelers on 29 maps,
   and by over 75 on 19. Vesper – Ulva promised 261 and brought 169, and the worst promised 358 and
   brought 194. The rival played on as usual. README.md's "out by 75 at worst" comes from a test in
   which the festival doesn't end. Three days of the seven have one.
2. **A city's row can vanish from under the keyboard.** Tab to "Fly from Vesper to Halden" on
   Vesper's card, and press `1`. Within a second the row is replaced, the focus is lost, and Enter
   does nothing. README.md holds the rows still only for the pointer.
3. **Small things in the look.** Where scroll bars take up room, the table of routes scrolls
   sideways, and a long one has the edge of its "Full" column cut off. With forced colors, the seat
   map and the bar of shares are blank. At 320 by 256, which is a window of 1280 by 1024 zoomed to
   400%, the map has no width at all.

### What else was tried

- All 30 maps on autopilot in one tab of Chromium, by "Next map". Each was fair, had the score that
  `stet eval` gives, and had daily bars that added up to it. Flying on past day 100 kept the score
  and the save, and the heap stayed at about 30 MB or less.
- On those weeks, neither planner left a plane spare for over ten hours, or put one back on the route
  that it had just left in that turn. At their ends, every route could be touched on the map, even
  on a phone's.
- 700 random clicks, drags, zooms and keys, with seven reloads that each brought back the same panel.
- A touch drag that's canceled, joined by a second finger, or turned on its side. Double clicks on
  "New map", "Start over" and a city's rows. Held keys, each sort of the table, and fifty routes.
- Leaving the page and coming back by Back, and windows from one pixel to 7,680 wide.

Nothing was run on a real phone or GPU, or in any browser but Chromium.
