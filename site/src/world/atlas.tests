test "every city stands on land, inside the map and clear of its neighbors" {
  for seed in 0..60 {
    atlas = Atlas.new(seed)
    for id, city in atlas.cities {
      expect atlas.terrain.height(city.at) > 0
      expect 0 < city.at.x < extent.x and 0 < city.at.y < extent.y
      for other in 0..id { expect atlas.distance(id, other) > 5 }
    }
  }
}

test "no two cities share a name or a hue" {
  cities = Atlas.new(3).cities
  expect Set.of(cities.map(city => city.name)).size == 40
  expect Set.of(cities.map(city => (city.hue * 1000).to_int_clamped())).size == 40
}

test "a seed always gives the same map, and another seed gives another" {
  expect Atlas.new(1).cities == Atlas.new(1).cities
  expect Atlas.new(1).cities != Atlas.new(2).cities
}

test "a flight takes as long each way, and none is cut short to fit the longest" {
  expect 20 + extent.length() * 1.6 < F32(longest_flight)
  atlas = Atlas.new(1)
  for from in 0..city_count {
    for to in 0..from {
      expect atlas.flight_minutes(from, to) == atlas.flight_minutes(to, from)
    }
  }
}
