# Hubs and Handshakes

This is a game about building an airline. Forty cities make 780 pairs, and you have twelve jets. You
have a week to carry more travelers than the red airline does. A direct flight pleases one pair of
cities, but each spoke of a hub joins a city to all the others, and fills its planes with strangers.

## Your first moves

Run this at the top of the project, and open http://127.0.0.1:8080 in a browser that has WebGPU.

    stet run

On your first visit, the game opens at 19:00 on day 1, and your hub is Vesper.

1. Press `p` to stop the clock. The numbers below hold if it isn't yet 21:00, which gives you eight
   seconds.
2. Drag from Vesper to Xanthe. The note says "About 118 more travelers a day by jet". Let go, and
   the route opens, which leaves you "2 spare jets".
3. Press `k` to choose commuters, since a small city needs a small plane, and drag from Vesper to
   Marlow. A jet is traded for two commuters, so you have "1 spare jet and 1 spare commuter".
4. Click Vesper – Pella in the panel. The map lights up the other flights that this route feeds, and
   its card says "gain 19" beside "Swap a jet for two commuters". Click that button.
5. Press Escape to close the card, and `2` to run the clock fast. At midnight you get a new jet, and
   a festival begins in Ulva.

Or switch on the autopilot and watch. Press `?` at any time for the help.

On the map, color is destination. Each spark on an arc is someone who booked it in the last day. The
beads behind a plane are its passengers, and those that circle a city are changing planes. The ring
around a city shows how many of its people fly with you (white) and with the rival (red).

## The rules

SPEC.md leaves these open, so they're this world's choices.

### The week and the score

- Each airline starts with nine jets at work and three spare. It gets another every eight hours, up
  to an allowance of thirty.
- Every other day, a festival draws crowds to one city.
- A traveler scores when they book, and there are no fares. The score counts from the first midnight
  to the last. So it has the 19 hours before you arrive, and those who book by the last midnight and
  fly after it.
- After seven days the score stands, and you may keep flying.

### The clock

- You can pause the clock, or run it at one of three speeds. It also stops while a dialog is open.
- A running clock shows tens of minutes, and a stopped one shows the exact minute.
- A flight that leaves this very minute counts as gone, even with the clock stopped. So a plane
  that's put on the wrong route may fly it once.

### Travelers

- Nine travelers turn up each minute, and book at once. Each takes the quickest offered trip that
  has room on every leg, or else stays home. The quickest is the one that arrives first, so waiting
  counts.
- A trip is offered if it's all with one airline, has three legs at most, allows 20 minutes for each
  change, and arrives within the traveler's patience. That's four hours, plus one and a half times
  as long as a direct flight would take. Flights go on sale about ten hours ahead.
- If the airlines would arrive at the same minute, they take turns, by the traveler's number. Of one
  airline's trips that tie, the one with the fewest changes is taken.

### Jets and commuters

- A jet has 24 seats, and a commuter has 10. They fly and are booked alike, and may share a route.
- Two commuters count as one jet. An airline's jets and half its commuters always add up to its
  allowance, counting those that are spare, undelivered or still finishing their flights.
- No plane changes its kind. One that's traded or swapped never flies again, and no other leaves the
  game.

### Adding planes and taking them off

- A drag from city to city adds a plane to that route, and so does a city's card. The switch in the
  panel chooses the kind that those add and forecast. It starts at jet, with each map and after a
  reload. Your route's card adds or takes off either kind.
- Adding uses a spare plane of the kind that you chose. Only if there's none, it trades a spare jet
  for two commuters, or two spare commuters for a jet. What you get is new, and a new plane is
  delivered to its first route.
- A plane can be traded only if it's spare and has no flight left to finish, or hasn't yet been
  delivered. One that's parked goes first, since an undelivered one can start anywhere at once.
- When a plane leaves a route, it's the one of its kind that's free soonest. It first flies the
  seats that it has sold, and then goes to any new route empty.
- An order that can't be obeyed changes nothing, not even which week is saved, and the page says
  why. If it's waiting only for spare planes to land, the page gives the minute from which they can
  be traded.

### Swaps

- Your route's card can swap a jet for two commuters, or two commuters for a jet, if the route has
  those planes. No spare plane is needed, used or left over.
- The old planes leave the route at once, as if you had taken them off. The new ones come in the
  minute that the old ones have finished, with no further order. That's at once if those are on the
  ground with nothing sold, and otherwise within twelve hours. They can't come sooner, since the
  allowance still counts the old ones.
- Until then the swap is under way, and the card says what's coming and when. Its planes aren't
  spare, so no order can take them, and it can't be called off.
- If several swaps of commuters are under way on a route, a jet comes as soon as any two have
  finished.

### Timetables

- A plane needs 30 minutes on the ground.
- A route's flights are evenly spaced, whatever their kinds. At both ends, each gap is the round
  trip (two flights and two stays of 30 minutes) divided by the number of planes, rounded down or up
  to a minute.
- When a route gains or loses a plane, it has to settle, so a swap makes it settle twice. Each of
  its planes flies the seats that it has sold, and then waits, for less than a round trip, for its
  new turn. Later flights, which nobody has booked, are given new times.
- Settling usually takes under ten hours, and is over within 36 hours of the route's last change.
  After that no plane stays longer than its 30 minutes, and a route that nobody changes keeps its
  times.

### Forecasts

- A drag, a city's list of routes and each order on your route's card have a forecast. It's one
  number, and an estimate, for the next 24 hours.
- It counts a festival for the time that it has left, and an ordinary day for the rest. It doesn't
  foresee a festival that hasn't begun. It counts a swap that's under way as done.
- A forecast that's on show is never more than two seconds old, even in an open list or on a drag
  that's held still.
- Of 60 orders to add or take off that were tried in real games, the forecast was within 30
  travelers a day for 53, and out by 50 at worst. Taking a jet off is the least sure, and is within
  30 about three times in four. Of 60 swaps, it was within 30 for 50, and out by 56 at worst. Those
  are against what the routes carry once they've settled, with the rival held still. Half were on a
  festival's day.
- A route to the festival is less sure, above all early in its day. On each of the 30 maps, a jet
  was put on the route from home to the festival on day 2. Its forecast was compared with what it
  added in the next 24 hours, while the rival played on.

  | Ordered at | Within 30 | Within 75 | Most too high | Most too low |
  |-|-|-|-|-|
  | 01:00 | 6 | 22 | 126 | 81 |
  | 08:00 | 11 | 29 | 75 | 97 |
  | 17:00 | 26 | 30 | 22 | 45 |
  | 23:00 | 20 | 30 | 12 | 68 |

### Cards and the map

- Touch a route to light up the routes that it feeds, which are those still on the map. Click it to
  keep its card open, and see who's in the cabin.
- A route's figures are the last 24 hours'. How full it is goes by the seats that it really flew.
- Touch a city to see where its people want to go, and who is taking them. Its card lists the six
  places to which you're missing the most of them. The rows keep their places, so they may not be in
  order. None is replaced while the pointer is on them, and nor is one that has the focus.
- You can zoom in on the map. It zooms out again when its frame changes size.

### The keys

| Key | What it does |
|-|-|
| `p` | It pauses the clock, or goes on. |
| `1`, `2`, `3` | They run the clock at normal speed, fast and fastest. |
| `k` | It chooses jets or commuters. |
| `a` | It switches the autopilot on or off. |
| Escape | It lets go of a route, a city or a drag. |
| `?` | It opens the help. |
| `+`, `-` and the arrows | They zoom and move the map, while it has the focus. |

- With only a keyboard, use "Find a city" in the panel. A city's card opens routes, with the same
  forecast as a drag.
- The keys come before the mouse. While you're in a field, or on a control that you reached by keys,
  moving the mouse leaves the panel, your typing and your place as they are. The map itself is such
  a control, if you tabbed to it. A click or a drag on the map takes over.
- Tab brings back the card that you chose, if the mouse is touching another. A card that you go into
  stays open as if you had clicked it, and no typing or focus passes from one card to the next.

### The rival and the autopilot

- They plan alike, and use both kinds of plane under these rules, but neither ever swaps.
- Every two hours, each puts up to three spare jets to work, whole or as commuters. Every eight, it
  may move its weakest plane or take planes off to trade them. Each of its turns is one line of
  news.
- Each values a traveler more for taking them from the other airline, and judges a festival as if it
  would last.
- The autopilot counts a swap that's under way as done, so it doesn't make up for planes that are
  coming. It may still add one that the route deserves anyway, and move the new planes like any
  others once they've come. The rival goes by the planes that your routes have at the time.

### Maps

- Only fair maps are dealt. A map is fair if, with the autopilot on from 19:00 on day 1 and no other
  order, the final scores differ by at most 5% of the higher one. Neither airline has a handicap.
- There are 30 maps, which are the fair ones among the first fifty. "New map" and "Next map" deal
  them in a fixed order, and the first comes again after the last.

### Saved weeks

- A reload, or a later visit in the same browser, brings back the week that you left. That's its
  map, planes, sold seats, figures and score, every order, trade and swap, and the autopilot's
  switch. It goes on exactly as it would have, and no game time passes while you're away.
- If the clock was stopped, it's the same minute. If it was running, you lose three seconds of play
  at most, and never an order.
- It opens paused, within five seconds, and says that it was restored. The news starts empty.
- A finished week comes back at its last midnight, showing its result. Flying on isn't kept.
- Starting a map, new or the same, replaces the saved week.
- Each tab goes on with its own game, and the week that's kept is the whole of the one that saved
  last. A tab saves only when its week has changed, so one that's paused or hidden replaces nothing.
- If what's saved can't be read, or can't be brought back exactly, as after the rules have changed,
  the first map starts and the page says that the week couldn't be restored.
- Weeks that earlier versions saved still open, with two exceptions. One from before there were
  commuters doesn't, and an older one in which the autopilot planned during a swap may not.
- If the browser won't save, the game goes on, and says so once in that visit. The tab's earlier
  save is dropped, since it's no longer the week that you'd be leaving. Once there's room, the next
  save has the whole week again.

## Known limits

- A new map in a second tab replaces the save of a tab that's paused, and the paused tab doesn't say
  so. A save that fails, or can't be read, is lost for good.
- A swap may wait for an empty jet that has just left. A swap's forecast leaves out the wait, and
  can have the wrong sign when it's small.
- A late week can take over five seconds to restore on a slow machine.
- The look has three small faults. Where scroll bars take up room, the table of routes scrolls
  sideways, and a long one has the edge of its "Full" column cut off. With forced colors, the seat
  map and the bar of shares are blank. In a window of 320 by 256, the map has no width at all.
- The week is kept in the browser's local storage, and a browser that crashes may not have put its
  last minute of saves on disk.
- The page hasn't been run on a real GPU or a real phone, or in any browser but Chromium.

## What's proved

`stet prove` proves these for every map, every traveler and any orders from either airline.

- **Booking.** A traveler takes the quickest offered trip that has room, with ties settled by the
  rules, and stays home only if there's none. Its legs join up in place and time, and one seat is
  sold on each, and no other (`Market.serve`, `travelers.serve`).
- **Counting.** Each traveler is counted once, with an airline or as staying home, and the score
  counts just those who booked in the week (`Airways`, `Game.score`). The figures behind the
  panel's shares and the cities' rings count exactly the last 24 hours, and a route's planes are the
  fleet's (`Traffic.of`).
- **Planes.** No plane is in two places or over capacity, and each flight takes as long as the map
  says (`Plane`, `Airways`). No plane jumps, changes its kind, comes back once it has left the game,
  or leaves it with a flight to finish. A flight that has left, or has a seat sold, is never moved
  or canceled (`airways_continue`, `never_jumps`). Each fleet adds up to its allowance, which never
  passes thirty (`Airways.spare_planes`, `Game`).
- **Orders.** An order is obeyed just when the rules allow it, and a refused one leaves the whole
  game as it was. Adding or taking off changes its route by one plane of that kind, and touches no
  other route, nor the rival, nor the score (`Game.give`). The planes that leave a route are those
  that are free soonest, and keep only the flights that they must finish (`has_lost`,
  `swaps.begin`).
- **Trades.** Adding trades only when it has to, at two commuters for a jet, and gives up only
  parked or undelivered planes (`is_assigned`). Only that, or the end of a swap, takes a plane from
  the fleet. The minute that's given for a trade is the first that would do
  (`Airways.can_add_from`).
- **Swaps.** A swap changes no other route and no spare plane, and its old planes can't be put to
  work. In the minute that they've all landed, the route gets the whole of what it's owed
  (`is_swapped`, `Airways.step`). The new planes first leave within a round trip (`swaps.finish`).
- **Timetables.** Each route's planes always have evenly spaced turns, where a turn is the minute of
  the round trip at which a plane leaves. After a change, each is in its turn less than a round trip
  after it's ready (`rejoin`). Its timetable reaches from ten to 36 hours ahead, and each flight
  that time adds is in its turn, after a stay of 30 minutes. With the autopilot off, only your own
  orders and swaps change your routes or their times (`Airways`, `Game.step`).
- **Saves.** Each order that's obeyed is on record with its minute, and none is ever rewritten
  (`Game`). Any week can be written down until you fly on, and reads back as its map, minute and
  orders. A restored week has just those, on a map that's dealt, and keeps all of the above
  (`saved_week`). Maps are dealt in their order (`maps.after`).

The compiler also lets only the market sell a seat, and only it and the airways change a fleet
(package.stet).

### Where the proofs stop

- The claims are written in the definitions of rules/trips, rules/continuity, rules/turns and
  world/specs, so read those as part of them. They share the three legs and the 20 minutes for a
  change with the code, and tests check those values.
- Nothing is proved of the page. It keeps copies of figures for up to 300 ms and of a forecast for a
  second and a half, decides when to save, and replaces the game for a new map or a restored week.
- A week is restored by playing its orders again. That this gives the same planes, seats and score
  is checked at each restore, against a 32-bit fingerprint, and isn't proved.
- Most claims are about calls that return. About a quarter of the guards, such as those on an index
  or an overflow, are checked at run time, and so are a few panics for what can't happen. So it
  isn't proved that the game never stops on one. Stet's library and runtime are taken on trust.

## What's only tested

`stet test --scripts` checks these.

- Tests time the gaps that someone at the gate would see once a route has settled, on generated
  orders and in weeks on autopilot. Nine changes in ten have to settle in ten hours. Examples show
  that planes make no needless wait or empty flight.
- Plain models count the undelivered planes one by one, and check that a swap is over within twelve
  hours, at the minute that its card gives.
- Each seat is followed from its booking to its landing, and each route's figures are compared with
  a record of three days. Feeds, seat maps and a city's rows are tested too.
- Examples cover the maps, the flights' lengths, the demand, the festivals, the opening fleets, when
  new planes come, and the planners' moves. All 30 maps are played to see that they're fair, and a
  player who buys only commuters has to lose on six of the first eight.
- Forecasts are compared with the real games above, and with plain models.
- On generated orders, a good week is always restored, and goes on the same. Older saves are tried
  too. A change to the rules that alters the first map's week on autopilot fails a test until
  `saved_week.current_rules` is changed, which turns away older saves. test/restore_time.mjs times a
  whole week's restore in Chromium.
- Tests open the page on a software GPU, and look for each thing that's drawn. They play the first
  moves above, and read back the figures, the refusals and the age of each forecast. They try the
  keys, small screens, reloads, two tabs and bad storage. Smoothness was only timed by hand.

## The code

It's all in site/src, and saved/ has Stet's record of the form in which a week is saved.

- rules/ has planes, trips, the search and the market.
- world/ has the game without the page. Start at game.stet, and then airways.stet, which has the
  rules that hold at every minute. dispatch.stet, spares.stet and swaps.stet carry out orders, and
  timetable.stet turns routes into flights. specs/ has the definitions that those are proved
  against, and proofs/ the longer proofs.
- world/ also has two ways to judge a network. planner.stet uses the quick estimate.stet, and the
  page uses the closer forecast.stet. Both are built on market_view.stet, flows.stet and paths.stet.
- draw/ has a file for each layer of the picture. Start at scene.stet.
- page/ has the page's state, its input and its panel. session.stet holds the game, which week.stet
  starts, clock.stet moves on and orders.stet gives orders to. attention.stet holds what's chosen,
  keyboard.stet hears the keys, and keeping.stet talks to the browser's storage.
- Tests are beside the code that they check, and helpers/ has all that they share.

The page uses Stet's look, icons, data_table, tabs, dialog, toasts, tooltips, shortcuts, combobox
and gestures. It leaves extra/zoomable, which is for a picture or markup in a frame: here the GPU
redraws the map at each zoom, and a drag from a city has to draw a route. The running news is a
plain log and not toasts, since it comes every few seconds and needs no answer. A card's short
lists of feeds, wants and orders are plain lists, with no headings to sort by. The week isn't in a
`storage.slot`, which follows other tabs' saves, since each tab has to go on with its own game.
