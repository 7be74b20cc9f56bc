fn a_day_of_wishes(atlas: Atlas, demand: Demand) -> List<Wish> {
  var rng = random.new(1)
  List.filled_by(travelers_a_minute * day, _ => demand.next_wish(atlas, 0, edit rng))
}

test "travelers turn up about as often as the demand says" {
  atlas = Atlas.new(1)
  demand = Demand.new(atlas)
  wishes = a_day_of_wishes(atlas, demand)
  for (from, to) in [(0, 1), (2, 0), (5, 20)] {
    expected = demand.daily_between(from, to)
    seen = F64(wishes.count(wish => wish.from == from and wish.to == to))
    expect (seen - expected).abs() < 3.0 * expected.sqrt()
  }

  expect Set.of(wishes.map(wish => (wish.from, wish.to))).size > 1300
}

test "a festival draws a crowd to its city" {
  atlas = Atlas.new(1)
  usual = a_day_of_wishes(atlas, Demand.new(atlas)).count(wish => wish.to == 20)
  festive = a_day_of_wishes(atlas, Demand.new(atlas, festival: 20)).count(wish => wish.to == 20)
  expect festive > 5 * usual > 0
}
