// The shimmer on the arcs. Every traveler of the last day is a spark on each leg of their trip, in
// the color of where they're bound. Sparks keep to the right, in lanes that are sorted by color.
import gpu
import graphics { Fragment, RenderPass }
import shading { Quad, Rgb, Rgba, exp, fract, random, sin, smoothstep }
import ../rules/basics { Airline, city_count }
import ../world/airways { Airways }
import ../world/traffic { Service, Traffic }
import ./arc { Arc }
import ./colors
import ./stage { Emphasis, Shine, Stage }

// `lane` is how many pixels it keeps from the middle of the arc, and `phase` is where it starts.
pub data Spark { arc: Arc, color: Rgb, shine: Shine, lane: F32, phase: F32 }

// The travelers who fly one way along one arc, counted by their destination's place in the wheel
// of colors. `before` adds up the counts of the earlier places.
data Stream { counts: List<Int>, before: List<Int> = [], total: Int = 0 }

pub fn sparks(airways: Airways, traffic: Traffic, emphasis: Emphasis) -> List<Spark> {
  atlas = airways.atlas
  tints = atlas.cities.map(city => colors.of_hue(city.hue))
  places =
    atlas.cities.map(city => (city.hue * F32(city_count)).round().to_int_clamped(0, city_count - 1))
  streams = streams_of(airways, traffic, places)

  var found = List<Spark>()
  for journey in airways.journal.journeys {
    airline = journey.airline else continue
    for hop in journey.hops {
      stream = streams[stream_id(airline, hop.from, hop.to)] else continue
      found.push(Spark {
        arc: Arc.between(atlas, airline, hop.from, hop.to),
        color: tints[journey.wish.to],
        shine: emphasis.shine(journey),
        lane: stream.lane(places[journey.wish.to], random(2 * journey.id)),
        phase: random(2 * journey.id + 1),
      })
    }
  }

  found
}

fn stream_id(airline: Airline, from: Int, to: Int) -> Int {
  (Int(airline) * city_count + from) * city_count + to
}

// An arc that's no longer flown has no stream.
fn streams_of(airways: Airways, traffic: Traffic, places: [Int]) -> List<Stream?> {
  var streams: List<Stream?> = List.filled(2 * city_count * city_count, none)
  for Service { airline, route }, _ in traffic.services {
    streams[stream_id(airline, route.low, route.high)] = Stream {
      counts: List.filled(city_count, 0),
    }

    streams[stream_id(airline, route.high, route.low)] = Stream {
      counts: List.filled(city_count, 0),
    }
  }

  for journey in airways.journal.journeys {
    airline = journey.airline else continue
    for hop in journey.hops {
      if edit streams[stream_id(airline, hop.from, hop.to)] is some(stream) {
        stream.counts[places[journey.wish.to]] += 1
      }
    }
  }

  for edit each in streams {
    if edit each is some(stream) { stream.add_up() }
  }

  streams
}

fn Stream.add_up(edit self) {
  for count in @counts {
    @before.push(@total)
    @total += count
  }
}

// A busier stream is wider, though not in proportion, or the trunk routes would bury the map.
fn Stream.lane(self, place: Int, jitter: F32) -> F32 {
  share = (F32(@before[place]) + F32(@counts[place]) * jitter) / F32(@total)
  1.5 + share * F32(@total).pow(0.75) * 0.17
}

pub fn draw(edit pass: RenderPass, all: gpu.Buffer<Spark>, stage: Stage) {
  pass.draw_quads(
    all,
    :add,
    spark => spark.quad(stage),
    (pixel, spark) => spark.color_at(pixel, stage),
  )
}

fn Spark.along(self, seconds: F32) -> F32 {
  speed = 3.5 + fract(@phase * 97) * 2
  fract(@phase + seconds * speed / @arc.span())
}

// The lanes draw together toward each end, so that a ribbon runs into its city.
fn Spark.quad(self, stage: Stage) -> Quad {
  (arc, along) = (@arc.on_screen(stage.camera), @along(stage.seconds))
  size = stage.camera.mark_scale()
  spread = 1 - (2 * along - 1).powi(4) * 0.8
  heading = arc.heading(along)
  Quad {
    center: arc.beside(along, @lane * spread * size),
    across: heading * (7 * size * max(@shine.on(stage), 1)),
    down: heading.perpendicular() * (1.5 * size),
  }
}

fn Spark.color_at(self, pixel: Fragment, stage: Stage) -> Rgba {
  (place, along) = (pixel.uv * 2 - 1, @along(stage.seconds))
  streak = exp(-place.y * place.y * 4) * smoothstep(-1, 0.7, place.x) * smoothstep(1, 0.7, place.x)
  twinkle = 0.55 + (sin(stage.seconds * 2.3 + @phase * 4000) * 0.5 + 0.5).powi(8) * 1.3

  // Hundreds of sparks meet at a hub, and would add up to a white blot.
  ends = smoothstep(0, 9, min(along, 1 - along) * @arc.span())
  @color.with_alpha(streak * twinkle * ends * @shine.on(stage))
}
