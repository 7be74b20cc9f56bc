// How times, shares, forecasts and refusals are written on the page.
import ../rules/basics { Minute, day, hour }
import ../rules/kinds { Kind, Mix }

pub fn time_of_day(time: Minute) -> Text {
  "{(time % day / hour).zero_pad(2)}:{(time % hour).zero_pad(2)}"
}

pub fn duration(minutes: Int) -> Text {
  if minutes < hour { "{minutes} min" } else { "{minutes / hour} h {(minutes % hour).zero_pad(2)}" }
}

pub fn percent(share: Int?) -> Text {
  if share is some(known) { "{known}%" } else { "–" }
}

pub fn title(kind: Kind) -> Str {
  if kind == :jet { "Jet" } else { "Commuter" }
}

// `kind` is what goes.
pub fn swap(kind: Kind) -> Str {
  if kind == :jet { "Swap a jet for two commuters" } else { "Swap two commuters for a jet" }
}

// A kind of which there are none is left out. `what` goes before the noun, as in "2 spare jets".
pub fn counts(mix: Mix, what: Str = "") -> List<Text> {
  present = Kind.all.filter(kind => mix.count(kind) > 0)
  present.map(kind => mix.count(kind).with_noun("{what}{kind.name}", "{what}{kind.name}s"))
}

pub fn planes(mix: Mix, what: Str = "") -> Text {
  if mix.total() == 0 { "0 {what}planes" } else { series(counts(mix, what: what)) }
}

pub fn series(items: [Text]) -> Text {
  if items.size < 2 { return items.join("") }
  "{items[..items.size - 1].join(", ")} and {items[items.size - 1]}"
}

// What the forecast says of one more plane.
pub fn gain(travelers: Int, kind: Kind) -> Text {
  if travelers <= 0 { return "Unlikely to add any travelers by {kind.name}" }
  "About {travelers.with_noun("more traveler", "more travelers")} a day by {kind.name}"
}

// What an order should do to the day's travelers.
pub fn change(travelers: Int) -> Text {
  if travelers == 0 { return "no change" }
  if travelers > 0 { "gain {travelers}" } else { "lose {-travelers}" }
}

// Why a plane can't be added, and what to do about it.
pub data Refusal { reason: Text, advice: Text }

pub fn too_few_spare(spare: Mix) -> Refusal {
  Refusal {
    reason: if spare.total() == 0 {
      "You have no spare plane"
    } else {
      "It takes two spare commuters to trade for a jet"
    },
    advice: "Take one off another route",
  }
}

// `kind` is the one that's wanted.
pub fn wait_to_trade(kind: Kind, until: Minute) -> Refusal {
  traded = if kind == :jet { "Two spare commuters" } else { "A spare jet" }
  Refusal {
    reason: "{traded} can be traded from {time_of_day(until)}",
    advice: "Until then, there are flights to finish",
  }
}

expect [40, 0, -152].map(change) == ["gain 40", "no change", "lose 152"]
expect time_of_day(day + 9 * hour + 5) == "09:05"
expect duration(59) == "59 min" and duration(125) == "2 h 05"
expect planes(Mix { jets: 1, commuters: 2 }) == "1 jet and 2 commuters"
expect planes(Mix { commuters: 1 }, what: "spare ") == "1 spare commuter"
