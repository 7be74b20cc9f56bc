import ../helpers/games { run_for, small_hub }
import ../rules/basics { hour }

test "every leg has a spark, in the color of the journey's end and not the leg's" {
  var airways = small_hub()
  run_for(edit airways, 10 * hour)
  all = sparks(airways, Traffic.of(airways), Emphasis {})
  journeys = airways.journal.journeys.into_list()
  expect all.size == journeys.sum(journey => journey.hops.size)

  cities = airways.atlas.cities
  through_the_hub = journeys.count(
    journey => journey.hops.size == 2 and journey.wish.from == 5 and journey.wish.to == 2
  )
  on_first_leg = all.count(
    spark => spark.arc.from == cities[5].at and spark.color == colors.of_hue(cities[2].hue)
  )
  expect on_first_leg == through_the_hub > 0
}
