# Hubs and Handshakes

Forty cities make 780 pairs, and you have twelve planes. You have a week to carry more travelers
than the red airline does. A direct flight pleases one pair of cities, but each spoke of a hub
joins a city to all the others, and fills its planes with strangers.

    stet run    # serves it at http://127.0.0.1:8080, for a browser that has WebGPU

- **Drag from city to city** to put a spare plane on that route. A forecast says what it may bring.
- **Touch a route** to light up the other flights that it feeds. Click it to see who's in the
  cabin, and to add a plane or take one off.
- **Touch a city** to see where its people want to go, and who is taking them.
- Or switch on the **autopilot** and watch. You can pause, speed up, zoom in, or start on a new
  map. Press `?` for the keys.

Color is destination. Each spark on an arc is someone who booked it in the last day. The beads
behind a plane are its passengers, and those that circle a city are changing planes. The ring
around a city shows how many of its people fly with you (white) and with the rival (red).

## The rules

The brief leaves these open, so they're this world's choices.

- Nine travelers turn up each minute, and book at once. The **quickest** trip is the one that
  arrives first, so waiting counts. There are no fares. A traveler scores when they book.
- A trip is **offered** if it's all with one airline, has three legs at most, allows 20 minutes for
  each change, and arrives within the traveler's patience. That's four hours, plus one and a half
  times as long as a direct flight would take. Flights go on sale about ten hours ahead.
- If the airlines would arrive at the same minute, they take turns, by the traveler's number. One
  airline's trips that tie go to the one with the fewest changes.
- A plane has 24 seats, and needs 30 minutes on the ground. A new one is delivered to its first
  route. One that's moved first flies the seats that it has sold, and then goes to its new route
  empty.
- A route's flights are **evenly spaced.** At both ends, each gap is the round trip (two flights
  and two stays of 30 minutes) divided by the number of planes, rounded down or up to a minute.
- When a route gains or loses a plane, it has to **settle.** Each of its planes flies the seats
  that it has sold, and then waits, for less than a round trip, for its new turn. Later flights,
  which nobody has booked, are given new times. Settling usually takes under ten hours, and is
  over within 36 hours of the route's last change. After that no plane stays longer than its 30
  minutes, and a route that nobody changes keeps its times.
- Each airline starts with nine planes at work and three spare, and gets another every eight
  hours, up to thirty. Every other day, a festival draws crowds to one city.
- After seven days the score stands, and you may keep flying. Nothing is saved on a reload.

## What's proved

`stet prove` proves these for every timetable and every traveler.

- **A traveler departs only with room on every leg.** The legs join up, in place and in time, from
  where they are to where they're going. Booking sells one seat on each leg, and no other seat
  (`Market.serve`).
- **They take the quickest offered trip that has room,** of either airline, and stay home only if
  there's none (`Market.serve`, `search.quickest`).
- **No plane is in two places.** Its flights never overlap, and each leaves from where the last one
  landed (`Plane`).
- **No plane is over capacity.** No flight has more than 24 seats sold (`Flight`).
- **Every traveler who is served is counted once,** with the airline that they booked or as staying
  home, and the three counts always add up to the whole (`Market.serve`, `Tally`).
- Taking a plane off its route cancels no flight that has a passenger or has left
  (`Plane.stand_down`), and putting one on a route never grows a fleet past its allowance
  (`dispatch.assign`).
- **Settling never moves or cancels a flight on which someone holds a seat,** on that route or any
  other (`dispatch.assign`, `dispatch.withdraw`, `dispatch.publish`).

## What's only tested

- That each traveler who turns up is served, and that the journal, from which the map and the
  figures are drawn, matches the seats that were sold. That one is tried on generated orders from
  both airlines.
- That a route's flights are evenly spaced within 36 hours of a change, and stay so. Tests watch
  what leaves both ends, on generated maps and orders, with thirty planes on one route, and for a
  week of autopilot on three maps.
- How ties are settled, the maps, the demand, the festivals, the rival and the season.
- The forecast, which is an estimate. On one small hub it's within a fifth of the truth.
- The page. Tests open it on a software GPU and look in the picture for the land, day and night,
  cities and their rings, routes, sparks, planes, passengers, festivals, the spotlight and a route
  that's being drawn. They read back the panel's figures too.

No test looks at the ripple of a landing, the dashes of a closing route or the glow. The page
hasn't been run on a real GPU or a real phone.

## The code

It's all in site/src.

- rules/ has planes, trips, the search and the market. It's in whole numbers, and has the proofs.
- world/ has the map, the demand, the dispatcher and its rota, the journal, the rival's planner and
  the season.
- draw/ has a file for each layer of the picture. Start at scene.stet.
- page/ has the page's state, its input and its panel.

The page uses Stet's look, icons, data_table, tabs, dialog, toasts, tooltips, shortcuts, combobox
and gestures. It leaves extra/zoomable, which is for a picture or markup in a frame: here the GPU
redraws the map at each zoom, and a drag from a city has to draw a route. The running news is a
plain log and not toasts, since it comes every few seconds and needs no answer. A card's short
lists of feeds and wants are plain lists, with no headings to sort by.
