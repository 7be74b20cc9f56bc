// The forty cities of a map: where they are, what they're called and how large they are.
import random { Rng }
import shading { Vec2, vec2 }
import ../rules/basics { CityId, Route, city_count }
import ./terrain { Terrain, extent }

// `population` is in thousands, and `hue` goes from 0 to 1 around the wheel of colors.
pub data City { name: Text, at: Vec2, population: Int, hue: F32 }

// The cities are in order of size. The first two, which are the airlines' homes, are equal.
pub type Atlas { pub readonly terrain: Terrain, pub readonly cities: List<City> }
  where cities.size == city_count

const names: List<Text> = [
  "Alder", "Amaro", "Ashby", "Belmar", "Brill", "Cadiza", "Calla", "Corvo", "Dunmore", "Dovan",
  "Elara", "Esk", "Farrow", "Fenna", "Galen", "Gull", "Halden", "Harlo", "Ibiri", "Isolde",
  "Jarrah", "Juno", "Kestrel", "Kiro", "Lumen", "Lyra", "Marlow", "Miro", "Nadir", "Norrby",
  "Orrin", "Osprey", "Pella", "Porto Sal", "Quill", "Ravena", "Rook", "Sable", "Solvay", "Tamsin",
  "Tern", "Ulva", "Umber", "Vela", "Vesper", "Wren", "Wyck", "Xanthe", "Yarrow", "Zenna",
]

pub fn Atlas.new(seed: Int) -> Atlas {
  var rng = random.new(seed)
  land = Terrain.new(seed)
  var sites = List<Vec2>()
  for _ in 0..city_count { sites.push(roomiest_site(land, sites, edit rng)) }

  // The first sites to be found are at the map's far ends, and the large cities shouldn't all be.
  rng.shuffle(edit sites)

  // The two largest are the airlines' homes, so one is to the west of the middle and one to the
  // east.
  promote_nearest(edit sites, 0, extent * vec2(0.33, 0.5))
  promote_nearest(edit sites, 1, extent * vec2(0.67, 0.5))

  chosen = rng.sample(names, city_count)
  cities = List.filled_by(city_count, rank => City {
    name: chosen[rank],
    at: sites[rank],
    population: 36_000 / (max(rank, 1) + 4),
    // Striding around the wheel gives the largest cities the most different colors.
    hue: F32((8 + 11 * rank) % city_count) / F32(city_count),
  })

  Atlas { terrain: land, cities }
}

// Tries many places, and keeps the one on dry land that's farthest from the other cities.
fn roomiest_site(land: Terrain, others: [Vec2], edit rng: Rng) -> Vec2 {
  tries = List.filled_by(200, _ => vec2(F32(rng.float()), F32(rng.float())) * (extent - 12) + 6)
  best = tries.max_by(at => {
    room = others.map(other => (other - at).length()).min() else 0
    (land.height(at) > 0.02, (room * 100).to_int_clamped())
  })

  best else panic("there's always a place to try")
}

fn promote_nearest(edit sites: List<Vec2>, rank: Int, target: Vec2) {
  for k in rank + 1..sites.size {
    if (sites[k] - target).length() < (sites[rank] - target).length() { sites.swap(k, rank) }
  }
}

pub fn Atlas.distance(self, from: CityId, to: CityId) -> F32 {
  (@cities[from].at - @cities[to].at).length()
}

// Even the map's opposite corners are closer than this.
pub const longest_flight = 320

// Taking off and landing add twenty minutes to any flight, and it takes as long each way.
pub fn Atlas.flight_minutes(self, from: CityId, to: CityId) -> Int {
  claim 20 <= result <= longest_flight

  20 + (@distance(min(from, to), max(from, to)) * 1.6).to_int_clamped(0, longest_flight - 20)
}

// The longest that a traveler will spend on the way, counting the wait for their first flight.
pub fn Atlas.patience(self, from: CityId, to: CityId) -> Int {
  240 + @flight_minutes(from, to) * 3 / 2
}

pub fn Atlas.route_name(self, route: Route) -> Text {
  "{@cities[route.low].name} – {@cities[route.high].name}"
}
