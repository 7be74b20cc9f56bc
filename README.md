# Hubs and Handshakes

Forty cities make 780 pairs, and you have twelve jets. You have a week to carry more travelers
than the red airline does. A direct flight pleases one pair of cities, but each spoke of a hub
joins a city to all the others, and fills its planes with strangers.

    stet run    # serves it at http://127.0.0.1:8080, for a browser that has WebGPU

- **Drag from city to city** to put a spare plane on that route. A forecast says what it may bring.
- **Choose a jet or a commuter** in the panel, or press `k`. A small city needs a small plane.
- **Touch a route** to light up the other flights that it feeds. Click it to see who's in the
  cabin, to add or take off a plane of either kind, or to swap one kind for the other.
- **Touch a city** to see where its people want to go, and who is taking them.
- Or switch on the **autopilot** and watch. You can pause, speed up, zoom in, or start on a new
  map. Press `?` for the keys.
- With only a keyboard, **find a city** in the panel. Its card opens routes, with the same forecast.

Color is destination. Each spark on an arc is someone who booked it in the last day. The beads
behind a plane are its passengers, and those that circle a city are changing planes. The ring
around a city shows how many of its people fly with you (white) and with the rival (red).

## The rules

The brief leaves these open, so they're this world's choices.

- Nine travelers turn up each minute, and book at once. The **quickest** trip is the one that
  arrives first, so waiting counts. There are no fares. A traveler scores when they book.
- A trip is **offered** if it's all with one airline, has three legs at most, allows 20 minutes for
  each change, and arrives within the traveler's patience. That's four hours, plus one and a half
  times as long as a direct flight would take. Flights go on sale about ten hours ahead.
- If the airlines would arrive at the same minute, they take turns, by the traveler's number. One
  airline's trips that tie go to the one with the fewest changes.
- A plane needs 30 minutes on the ground. A new one is delivered to its first route. The one that's
  taken off a route is the one of its kind that's free soonest. It first flies the seats that it has
  sold, and then goes to any new route empty.
- A route's flights are **evenly spaced.** At both ends, each gap is the round trip (two flights
  and two stays of 30 minutes) divided by the number of planes, rounded down or up to a minute.
- When a route gains or loses a plane, it has to **settle.** Each of its planes flies the seats
  that it has sold, and then waits, for less than a round trip, for its new turn. Later flights,
  which nobody has booked, are given new times. Settling usually takes under ten hours, and is
  over within 36 hours of the route's last change. After that no plane stays longer than its 30
  minutes, and a route that nobody changes keeps its times.
- Each airline starts with nine jets at work and three spare, and gets another every eight hours,
  up to an allowance of thirty. Every other day, a festival draws crowds to one city.
- The **score** counts bookings from the first midnight to the last. So it has the 19 hours before
  you arrive, and those who book by the last midnight and fly after it. After seven days it stands,
  and you may keep flying.
- The clock stops while a dialog is open. A flight that leaves this very minute counts as gone, even
  with the clock stopped, so a plane that's put on the wrong route may fly it once.
- A running clock shows tens of minutes, and a stopped one shows the exact minute.
- A **forecast** is one number, and an estimate, for **the next 24 hours.** It counts a festival for
  the time that it has left, and an ordinary day for the rest. It doesn't foresee a festival that
  hasn't begun. The rival and the autopilot judge a festival as if it would last.
- A forecast that's on show is **never more than two seconds old,** even in an open list or on a
  drag that's held still.
- Of 60 orders to add or take off that were tried in real games, the forecast was within 30
  travelers a day for 53, and out by 50 at worst. Taking a jet off is the largest change and the
  least sure, and is within 30 about three times in four. Of 60 swaps, it was within 30 for 50, and
  out by 56 at worst. Those are against what the routes carry once they've settled, with the rival
  held still. Half were on a festival's day.
- **A route to the festival is less sure,** above all early in its day. On each of the 30 maps, a
  jet was put on the route from home to the festival on day 2, and its forecast was compared with
  what it added in the next 24 hours, while the rival played on:

  | Ordered at | Within 30 | Within 75 | Most too high | Most too low |
  |-|-|-|-|-|
  | 01:00 | 6 | 22 | 126 | 81 |
  | 08:00 | 11 | 29 | 75 | 97 |
  | 17:00 | 26 | 30 | 22 | 45 |
  | 23:00 | 20 | 30 | 12 | 68 |

- A route's figures are the last 24 hours', and the routes that it **feeds** are those still on the
  map. A city's card lists the six places to which you're missing the most of its people. Its rows
  keep their places, so they may not be in order. None is replaced while the pointer is on them, and
  nor is one that has the focus.
- **The keys come before the mouse.** While you're in a field, or on a control that you reached by
  keys, moving the mouse leaves the panel, your typing and your place as they are. The map itself is
  such a control, if you tabbed to it. A click or a drag on the map takes over. Tab brings back the
  card that you chose, if the mouse is touching another. A card that you go into stays open as if
  you had clicked it, and no typing or focus passes from one card to the next.
- The map zooms out again when its frame changes size.

**Jets and commuters**

- A **jet** has 24 seats, and a **commuter** has 10. They fly and are booked alike. Both may share a
  route, and all its planes are evenly spaced together.
- Two commuters count as one jet. An airline's jets and half its commuters always add up to its
  allowance, counting those that are spare, undelivered or still finishing their flights.
- Adding uses a spare plane of the kind that you chose. Only if there's none, it **trades** a spare
  jet for two commuters, or two spare commuters for a jet. What you get is new.
- Adding can trade a plane only if it's spare and has no flight left to finish, or hasn't yet been
  delivered. One that's parked goes first, since an undelivered one can start anywhere at once.
- A traded plane never flies again, and no other plane leaves the game. No plane changes its kind.
- An order that can't be obeyed changes nothing, not even which week is kept, and the page says why.
  If it's waiting only for spare planes to land, the page gives the minute from which they can be
  traded.
- The **switch** in the panel chooses the kind that a drag or a city's card adds and forecasts. It
  starts at jet, with each map and after a reload. Your route's card adds or takes off either kind,
  with a forecast for each.
- How full a route is goes by the seats that it really flew.
- The rival and the autopilot plan alike, and use both kinds under these rules. Every two hours,
  each puts up to three spare jets to work, whole or as commuters. Every eight, it may move its
  weakest plane or take planes off to trade them. It values a traveler more for taking them from the
  other airline. Each of its turns is one line of news.

**Swaps**

- Your route's card can **swap** a jet for two commuters, or two commuters for a jet, if the route
  has those planes. Each has a forecast of its own. No spare plane is needed, used or left over.
- The planes that go are those of their kind that are free soonest. They leave the route at once,
  and fly the seats that they've sold.
- **The new planes come in the minute that the old ones have finished,** with no further order.
  That's at once if those are on the ground with nothing sold, and otherwise within twelve hours.
  They can't come sooner, since the allowance counts a plane that's still finishing its flights.
  The route settles after the old planes leave, and again after the new ones join.
- Until then the swap is **under way,** and the card says what's coming and when. Its planes aren't
  spare, so no order can take them, and it can't be called off. If several swaps of commuters are
  under way on a route, a jet comes as soon as any two have finished.
- The page's forecasts and the autopilot count a swap that's under way as done, so the autopilot
  doesn't make up for planes that are coming. It may still add one that the route deserves anyway,
  and move the new planes like any others once they've come. The rival goes by the planes that your
  routes have at the time. Neither ever swaps.

**Only fair maps are dealt**

- A map is **fair** if, with the autopilot on from 19:00 on day 1 and no other order, the final
  scores differ by at most 5% of the higher one. Neither airline has a handicap.
- There are **30 maps,** which are the fair ones among the first fifty. "New map" and "Next map"
  deal them in a fixed order, and the first comes again after the last.

**A week survives a reload**

- A reload, or a later visit in the same browser, brings back the week that you left: its map,
  planes, sold seats, figures and score, every order, trade and swap, and the autopilot's switch. It
  goes on exactly as it would have, and no game time passes while you're away.
- If the clock was stopped, it's the same minute. If it was running, you lose three seconds of play
  at most, and never an order.
- It opens paused, within five seconds, and says that it was restored. The news starts empty.
- Starting a map, new or the same, replaces the saved week.
- A finished week comes back at its last midnight, showing its result. Flying on isn't kept.
- Each tab goes on with its own game, and the week that's kept is the whole of the one that saved
  last. A tab saves only when its week has changed, so one that's paused or hidden replaces nothing.
- If what's saved can't be read, or can't be brought back exactly, as after the rules have changed,
  the first map starts and the page says that the week couldn't be restored. That goes for any week
  from before there were commuters, and may go for an older one in which the autopilot planned
  during a swap.
- If the browser won't save, the game goes on, and says so once in that visit. The tab's earlier
  save is dropped, since it's no longer the week that you'd be leaving. Once there's room, the next
  save has the whole week again.

## What's proved

`stet prove` proves these for every map, every traveler and any orders from either airline.

**Travelers**

- **A traveler departs only with room on every leg.** The legs join up, in place and in time, from
  where they are to where they're going. Booking sells one seat on each leg, and no other seat
  (`Market.serve`). The compiler lets only the market sell a seat (package.stet).
- **They take the quickest offered trip that has room,** of either airline, and stay home only if
  there's none. A tie goes to the airline whose turn it is, and then to its trip with the fewest
  changes (`search.quickest`, `Market.serve`, `travelers.serve`).
- **Nine turn up each minute, and each is served once and counted once,** with the airline that
  they booked or as staying home. The journal has what each one booked, and holds exactly the last
  24 hours of them (`travelers.turn_up`, `Airways`).
- **The score is the number who booked with each airline,** up to the end of the seventh day, and
  then it stands (`Game.score`). The counts behind the panel's shares and the cities' rings are
  those of the journal, and each route's count of each kind is the fleet's (`Traffic.of`).

**Planes**

- **No plane is in two places.** Its flights never overlap, and each leaves from where the last one
  landed (`Plane`).
- **No plane jumps,** whether or not anyone is aboard. From one minute to the next it stays put,
  takes off from where it was, flies on, or lands where it was bound. A flight that has left, or has
  a seat sold, is never moved or canceled. That holds for every method of `Airways` and of `Game`,
  even one that's added later (`airways_continue`, `continuity.never_jumps`). The compiler lets only the
  market and the airways change a game's fleets (package.stet).
- **No plane changes its kind, or leaves the game while it's in the sky or has a seat sold.** One
  that has left never comes back, since any that joins has a new id (`airways_continue`).
- **Every flight goes to another city, and takes as long as the map says,** even an empty one
  (`Airways`).
- **No plane is over capacity.** No flight has more than 24 seats sold on a jet, or 10 on a commuter
  (`Plane`).
- **An airline's jets and half its commuters add up to its allowance,** counting those that are
  spare, undelivered or being swapped (`Airways.spare_planes`). The allowance never passes thirty
  (`Game`).

**Routes and trades**

- **An order is obeyed whenever it can be.** Adding a plane is refused only if there's no spare one
  of that kind and none can be traded for, and taking one off only if the route has none of that
  kind. The route gains or loses just one plane, of that kind. No other route's plane is touched,
  nor the other airline's fleet, nor the score. A refused order changes no plane (`add_plane` and
  `remove_plane`, of `Game` and of `Airways`).
- **Adding trades only if there's no spare plane of that kind,** and gives exactly a jet for two
  commuters, or two commuters for a jet. Only a spare plane with no flights left, or an undelivered
  one, is given up (`dispatch.is_assigned`). Taking a plane off takes none from the fleet, and nor
  does the passing of time, unless it ends a swap (`remove_plane`, `Airways.step`).
- **The minute that's given for a trade is the first** at which enough of the spare planes will have
  landed. None is given only if waiting for them wouldn't help (`Airways.can_add_from`).
- **The plane that's taken off is the one of its kind that's free soonest,** and it keeps no flight
  after the last that has left or has a seat sold (`remove_plane`).
- **Each route's planes always have evenly spaced turns,** where a turn is the minute of the round
  trip at which a plane leaves (`Airways`). When a route changes, each of its planes finishes the
  flights that it owes, and flies to the route empty if it's elsewhere. Less than a round trip after
  it's ready, it's shuttling in its turn with every seat for sale (`shuttle.rejoin`).
- **A route settles within 36 hours.** No timetable reaches further ahead than that. Each flight
  that's added as time passes is in its plane's turn, after a stay of just 30 minutes. A plane
  that has a route always has its next ten hours planned (`Airways`, `Airways.step`).
- **A route that nobody changes keeps its times,** unless a swap on it ends (`Airways.step`). With
  the autopilot off, your routes change only when you give an order or one of your swaps ends
  (`Game.step`).

**Swaps**

- **A swap is obeyed just if the route has the planes,** and a refused one changes no plane.
  Counting the planes that it's waiting for, the route has a jet fewer and two commuters more, or
  the other way around. There are as many spare planes of each kind as before (`Game.swap_planes`).
- **A swap changes no other route,** and no spare plane, as it begins or as it ends
  (`Game.swap_planes`, `Airways.step`). The planes that stay on its own route may get new times.
- **Of the route's planes of that kind, those that are free soonest go.** They keep only the flights
  that they must finish (`dispatch.begin_swap`), and can't be given a route while they do (`Plane`).
- **A swap is never left half done.** In the minute that the old planes have all landed, the route
  gets the whole of what it's owed (`Airways.step`). Until then it's short of those planes, and may
  have none. Commuters always go in pairs (`Airways`). That the wait is twelve hours at most is only
  tested.
- **The planes that come are new,** and first leave within a round trip (`dispatch.finish_swap`).

**Saved weeks and maps**

- **Each of the player's four kinds of order is put on record,** with its minute, if it's obeyed.
  None is ever forgotten or rewritten, and time alone adds none (`Game`).
- **A refused order leaves the whole game as it was,** and so the week that would be saved
  (`add_plane`, `remove_plane` and `swap_planes`, of `Game`). That the page then saves nothing is
  only tested.
- **What's saved reads back as the week's map, its minute and all its orders.** Any week can be
  written down until the player flies on after its last midnight, and none after that
  (`saved_week.write`).
- **If a week is restored, it has the map, the minute and the orders that were saved,** and the map
  is one that's dealt (`saved_week.restore`). It's a `Game` like any other, so all of the above holds
  of it, and each traveler is counted once.
- **The next map is the next in the list,** and the first follows the last (`maps.after`).

### Where the proofs stop

- The claims are written in the definitions of rules/trips, rules/continuity, rules/turns,
  world/shuttle, world/spares and world/swaps, so read those as part of them. The three legs and the
  20 minutes for a change are constants that the code shares with the claims. Tests check their
  values.
- The rules for orders and swaps say what each one does by itself. With the autopilot on, its next
  turn may change any of your routes.
- Undelivered planes aren't stored, but are whatever the fleet leaves of the allowance. A test
  compares that with a model that counts them one by one.
- Even spacing is proved of the turns, and of each flight that's added. The last step, from there
  to the gaps that someone at the gate would time, is only tested.
- Of the length that the map gives a flight, all that's proved is that it's from 20 to 320 minutes.
- Each journey is proved to match the seats that were sold as it was booked. That the whole journal
  still matches the planes later on is only tested.
- A week is restored by playing its orders again. That this gives the same planes, seats and score
  isn't proved. It's **checked at each restore,** against a 32-bit fingerprint of the week that was
  saved. That a good week is never refused is only tested.
- The proofs end at `Game`, `Traffic.of`, `saved_week` and `maps`. Nothing is proved of the page,
  which calls them, keeps copies of their figures for up to 300 ms and of a forecast for a second
  and a half, decides when to save, and replaces the whole game for a new map or a restored week.
- Most claims are about calls that return. About a quarter of the guards, such as those on an index
  or an overflow, are **checked at run time,** and so are a few panics for what can't happen.
  So it isn't proved that the game never stops on one.
- Stet's library and its runtime are taken on trust.

## What's only tested

- The gaps between the flights that really leave both ends of a route, from 36 hours after a
  change. Tests watch them on generated maps and orders, with sixty planes on one route, and for a
  week of autopilot on three maps.
- That a swap is over within twelve hours, at the minute that the card gives, and that its route
  has settled 36 hours after the click. Those are tried on generated orders, and the first two
  against a plain model.
- That the autopilot uses a spare plane during swaps as it would after them, on generated swaps.
- That a week with no swap plays as it did before there were swaps. Tests restore two weeks that
  were saved then, and compare a whole week on autopilot with its old fingerprint.
- That planes wait no longer than even spacing needs, and that one that's on its route already makes
  no empty flight. Those are tried on examples.
- That settling usually takes under ten hours. In those weeks of autopilot, it has to for nine
  changes in ten.
- That each seat that's sold is flown by the traveler who bought it, on generated orders from both
  airlines, and seat by seat through three days of them.
- A route's travelers, connections and load, and a city's handshakes, against a record of those
  three days. A route's feeds, on generated closings. The seat map and a city's wants, on examples.
- The maps, the flights' lengths, the demand, the festivals, the opening fleets, when new planes
  come, and the moves of the rival and the autopilot.
- That commuters alone don't win. A player who at once turns each spare jet into commuters, on the
  spokes with the best forecasts, has to lose on six of the first eight maps.
- That each map is fair. A test plays all 30 for a week on autopilot, and names any that a change
  to the rules has made unfair.
- That a restored week is the same in every plane, seat and journey, and goes on the same, on
  generated maps and orders. A test also fails when a change to the rules alters the first map's
  week on autopilot, until `saved_week.current_rules` is changed, which turns away older saves.
- The age of the forecasts on show, in a city's list, on a route's card and on a drag. That the game
  stays smooth with the whole list open was only timed by hand, in Chromium.
- That the mouse leaves the keys alone, at each stop of Tab on each kind of card.
- Reloads, two tabs, nonsense in the storage and a full one, on the page itself.
- That a whole week is back within five seconds. test/restore_time.mjs times it in Chromium, where
  it takes from two to nearly five on a small server. A slow phone may need longer.
- The forecast, which is an estimate. Sixty orders and sixty swaps in real games are played out and
  compared with it, as are 120 jets to festivals. Its share of a festival is compared with a plain
  model, and its trips with every string of routes, on generated networks.
- The page. Tests open it on a software GPU and look in the picture for the land, day and night,
  cities and their rings, routes, sparks, both kinds of plane, passengers, festivals, the spotlight,
  a route that's being drawn, the ripple of a landing, the dashes of a closing route and the glow.
  They read back the panel's figures too, on the first day and the second, and the reason for each
  refusal. They check that cards and dialogs open in sight on small screens.

The page hasn't been run on a real GPU or a real phone. The week is kept in the browser's local
storage, and a browser that crashes may not have put its last minute of saves on disk.

## The code

It's all in site/src, and saved/ has Stet's record of the form in which a week is saved.

- rules/ has planes and their kinds, trips, the search and the market. It also says what may
  become of a plane over time (continuity.stet), and what even spacing is (turns.stet).
- world/ has the map, the demand, the travelers, the dispatcher and its rota, the journal, the
  spare planes and trades, the swaps, the rival's planner, the season, the list of fair maps and the
  saved week. airways.stet has the rules that hold at every minute, and world/proofs/ the longer
  proofs.
- draw/ has a file for each layer of the picture. Start at scene.stet.
- page/ has the page's state, its input and its panel. keeping.stet talks to the browser's storage,
  and keyboard.stet tells when the mouse has to give way to the keys.

The page uses Stet's look, icons, data_table, tabs, dialog, toasts, tooltips, shortcuts, combobox
and gestures. It leaves extra/zoomable, which is for a picture or markup in a frame: here the GPU
redraws the map at each zoom, and a drag from a city has to draw a route. The running news is a
plain log and not toasts, since it comes every few seconds and needs no answer. A card's short
lists of feeds, wants and orders are plain lists, with no headings to sort by. The week isn't in a
`storage.slot`, which follows other tabs' saves, since each tab has to go on with its own game.
