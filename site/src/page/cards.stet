// What the panel says about the route or the city that's in focus.
import icons { Icon }
import ../rules/basics { CityId, Route }
import ../rules/kinds { Kind }
import ../world/cabin { Cabin }
import ../world/focus { Focus }
import ../world/timetable
import ../world/traffic { Service, Usage }
import ./attention
import ./city_names { CityName, CityPicker, Dot }
import ./figures
import ./forecasts
import ./orders
import ./route_figures
import ./scoreboard { Shares }
import ./session
import ./wants { WantRows }
import ./words

pub view Card(focus: Focus) {
  // On a small screen, the panel may have been scrolled past the top of the card.
  task come_into_sight {
    run while attention.pinned is not none
    restart on attention.pinned

    await next_draw()
    Window.scroll_into_view("card-heading")
  }

  // A card that the player goes into is theirs until they let it go. Each has its own key, so that
  // no focus or typing passes from one to the next.
  <section class="details" on.focusin={attention.pin(focus)}>
    match focus {
      :service(service) => <RouteCard key={service} service={service}/>
      :city(city) => <CityCard key={city} city={city}/>
    }
  </section>
}

view Heading(children: view()) {
  <header id="card-heading">
    <h2>children()</h2>
    if attention.pinned is not none {
      <button class="ghost icon small" aria-label="Close" on.click={attention.pin(none)}>
        <Icon name={icons.x}/>
      </button>
    }
  </header>
}

view RouteCard(service: Service) {
  usage = figures.traffic.services.get(service) else return

  <Heading>
    <span class="{service.airline.name}">{session.atlas.route_name(service.route)}</span>
  </Heading>
  <Frequency route={service.route} usage={usage}/>
  if service.airline == :player { <Orders route={service.route}/> }

  // This goes below the buttons, so that they don't move as it comes and goes.
  if usage.awaited is some(awaited) {
    <p class="awaited" role="status">
      "Swapping: {words.planes(awaited.planes)} will join by {words.time_of_day(awaited.until)}. "
      "Until then, there are flights to finish."
    </p>
  }
  <dl class="figures">
    <div><dt>"travelers in 24 h"</dt><dd>"{usage.travelers}"</dd></div>
    <div><dt>"of them connect"</dt><dd>"{usage.connecting}"</dd></div>
    <div><dt>"of seats filled"</dt><dd>{words.percent(usage.percent_full())}</dd></div>
  </dl>
  if route_figures.cabin is some(cabin) { <SeatMap cabin={cabin}/> }
  <h3>
    if route_figures.feeds.is_empty() {
      "It feeds no other route"
    } else {
      "It feeds {route_figures.feeds.size.with_noun("other route", "other routes")}"
    }
  </h3>
  <ul class="rows">
    for k, feed in route_figures.feeds key k {
      <li>
        <span>{session.atlas.route_name(feed.service.route)}</span>
        <b class="fed">"{feed.travelers}"</b>
      </li>
    }
  </ul>
}

view Frequency(route: Route, usage: Usage) {
  planes = usage.planes

  <p class="frequency">
    if usage.is_closing() {
      "Closing, once its sold flights have landed"
    } else if planes.total() == 0 {
      "Waiting for its new planes"
    } else {
      interval = timetable.round_trip(session.atlas, route) / planes.total()
      "{words.planes(planes)}, leaving every {words.duration(interval)}"
    }
  </p>
}

// The six orders that the player can give a route, each with its forecast.
view Orders(route: Route) {
  <div class="orders">
    for prospect in forecasts.prospects key prospect.kind {
      kind = prospect.kind
      <div role="group" aria-label="{words.title(kind)}s">
        <span>{words.title(kind)}</span>
        <OrderButton
          label="Take a {kind.name} off"
          travelers={prospect.removing}
          on.order={orders.give(:remove_plane(route, kind))}
        >
          <Icon name={icons.minus}/>
        </OrderButton>
        <OrderButton
          label="Add a {kind.name}"
          travelers={prospect.adding}
          on.order={orders.give(:add_plane(route, kind))}
        >
          <Icon name={icons.plus}/>
        </OrderButton>
      </div>
    }
    for prospect in forecasts.prospects key prospect.kind {
      <p class="swap">
        <button
          class="small"
          disabled={prospect.swapping is none}
          on.click={orders.give(:swap_planes(route, prospect.kind))}
        >
          {words.swap(prospect.kind)}
        </button>
        <Change travelers={prospect.swapping} otherwise="too few"/>
      </p>
    }
    <small>"Travelers a day that you'd gain or lose, roughly"</small>
  </div>
}

// `travelers` is none if the route has no such plane to take off.
view OrderButton(label: Str, travelers: Int?, children: view(), on.order) {
  <span class="order">
    <button
      class="icon small"
      aria-label={label}
      data-tip={label}
      disabled={travelers is none}
      on.click={on.order()}
    >
      children()
    </button>
    <Change travelers={travelers} otherwise="none here"/>
  </span>
}

// An order's forecast, or why it can't be given.
view Change(travelers: Int?, otherwise: Str) {
  if travelers is some(change) {
    <b class.gain={change > 0}>{words.change(change)}</b>
  } else {
    <b class="muted">{otherwise}</b>
  }
}

view SeatMap(cabin: Cabin) {
  flight = cabin.flight

  <figure class="cabin">
    <div class="seats" class.short={cabin.seats.size < Kind.jet.seats}>
      for k, seat in cabin.seats key k {
        if seat is some(city) { <Dot city={city}/> } else { <i class="dot"></i> }
      }
    </div>
    <figcaption>
      "The {words.time_of_day(flight.departs)} to {session.atlas.cities[flight.to].name} has "
      "{flight.sold.with_noun("traveler", "travelers")}, bound for {cabin.destinations().with_noun("city", "cities")}."
    </figcaption>
  </figure>
}

view CityCard(city: CityId) {
  name = session.atlas.cities[city].name
  handshakes = figures.traffic.handshakes[city]

  <Heading><CityName city={city}/></Heading>
  <Shares tally={figures.traffic.origins[city]} who="people here who wanted to fly"/>
  if handshakes > 0 {
    <p class="handshakes">
      <Icon name={icons.handshake}/>"{handshakes.with_commas()} changed planes here."
    </p>
  }
  <h3>"Where you're missing the most of them"</h3>
  <WantRows from={city} on.pick={open_route(city, value)}/>
  <CityPicker label="Fly from {name} to…" from={city} on.pick={open_route(city, value)}/>
}

fn open_route(from: CityId, to: CityId) {
  route = Route.between(from, to) else return
  if orders.give(:add_plane(route, orders.chosen_kind)) {
    attention.pin(Focus.service(Service { airline: :player, route }))
  }
}
