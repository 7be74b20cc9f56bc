// What the page says when something happens in the game.
import ../rules/basics { Minute }
import ../rules/kinds { Kind }
import ../world/atlas { Atlas }
import ../world/game { News }
import ../world/planner { Move }
import ./session
import ./words

const bulletins_kept = 3

// Something that happened, and when.
data Bulletin { key id: Int, time: Minute, news: News }

// The latest few, from the oldest.
var bulletins: List<Bulletin> = []

pub fn announce(news: News) {
  id = @bulletins.last().map(last => last.id + 1) else 0
  @bulletins.push(Bulletin { id, time: session.game.airways.now, news })
  if @bulletins.size > bulletins_kept { _ = @bulletins.remove(0) }
}

pub fn clear() { @bulletins = [] }

pub view Ticker() {
  <div class="news" role="log" aria-label="News">
    for bulletin in @bulletins {
      <p class.festival={bulletin.news is :festival(_)}>
        <time>{words.time_of_day(bulletin.time)}</time>
        " {headline(bulletin.news, session.atlas)}"
      </p>
    }
  </div>
}

fn headline(news: News, atlas: Atlas) -> Text {
  match news {
    :delivery => "Each airline has a new jet."
    :festival(city) => "Crowds are heading to {atlas.cities[city].name} for a day's festival."
    :season_over => "The week is over."
    :moved(airline, moves) => {
      who = if airline == :player { "Your autopilot" } else { "The rival" }
      "{who} {words.series(deeds(moves, atlas))}."
    }
  }
}

// The planes that are put to work are told of together, a kind at a time.
fn deeds(moves: [Move], atlas: Atlas) -> List<Text> {
  var told = List<Text>(), added = Map<Kind, List<Text>>()
  for move in moves {
    match move {
      :add(kind, to) => added.get_or_insert(kind, []).push(atlas.route_name(to))
      :remove(kind, from) =>
        told.push("takes a {kind.name} off {atlas.route_name(from)} to trade it")
      :transfer(kind, from, to) =>
        told.push("moves a {kind.name} from {atlas.route_name(from)} to {atlas.route_name(to)}")
    }
  }

  told + added.map((kind, routes) => {
    planes = if routes.size == 1 { "a {kind.name}" } else { "{routes.size} {kind.name}s" }
    "puts {planes} on {words.series(Set.of(routes).into_list())}"
  })
}
