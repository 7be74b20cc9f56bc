// How times, shares and forecasts are written on the page.
import ../rules/basics { Minute, day, hour }

pub fn time_of_day(time: Minute) -> Text {
  "{(time % day / hour).zero_pad(2)}:{(time % hour).zero_pad(2)}"
}

pub fn duration(minutes: Int) -> Text {
  if minutes < hour { "{minutes} min" } else { "{minutes / hour} h {(minutes % hour).zero_pad(2)}" }
}

pub fn percent(share: Int?) -> Text {
  if share is some(known) { "{known}%" } else { "–" }
}

pub fn series(items: [Text]) -> Text {
  if items.size < 2 { return items.join("") }
  "{items[..items.size - 1].join(", ")} and {items[items.size - 1]}"
}

// What the forecast says of one more plane.
pub fn promise(travelers: Int) -> Text {
  if travelers <= 0 { return "Unlikely to add any travelers" }
  "About {travelers.with_noun("more traveler", "more travelers")} a day"
}

expect time_of_day(day + 9 * hour + 5) == "09:05"
expect duration(59) == "59 min" and duration(125) == "2 h 05"
