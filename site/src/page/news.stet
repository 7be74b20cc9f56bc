// What the page says when something happens in the game.
import ../world/atlas { Atlas }
import ../world/game { News }
import ./session
import ./words

pub view Ticker() {
  <div class="news" role="log" aria-label="News">
    for bulletin in session.bulletins {
      <p class.spare={bulletin.news is :festival(_)}>
        <time>{words.time_of_day(bulletin.time)}</time>
        " {headline(bulletin.news, session.atlas)}"
      </p>
    }
  </div>
}

fn headline(news: News, atlas: Atlas) -> Text {
  match news {
    :delivery => "Each airline has a new plane."
    :festival(city) => "Crowds are heading to {atlas.cities[city].name} for a day's festival."
    :season_over => "The week is over."
    :moved(airline, move) => {
      who = if airline == :player { "Your autopilot" } else { "The rival" }
      to = atlas.route_name(move.to)
      from = move.from else return "{who} puts a plane on {to}."
      "{who} moves a plane from {atlas.route_name(from)} to {to}."
    }
  }
}
