// Turns a delta into the positions and sizes that the map draws.
import ../rules/delta { Delta }
import ../rules/parts { Channel, Site }
import ../rules/sums { passing }
import ./course { Course, Point }
import ./layers { Layers, Stop, is_visible, links_all }
import ./ordering { Order }
import ./spacing { Ports, Room }

// How wide all of a budget's money would be, in one channel.
const river_width = 230.0
const least_river_cents = 100

// A preview can swell the river this much, before all of it is drawn to a smaller scale.
const max_flood = 1.3

const least_column_gap = 215.0
const least_length = 720.0

// Roughly what the map adds round a chart, for its labels and its shore.
const side_margins = 540.0

// Past the last column, channels run straight for this far, to end under the sea.
pub const shore_width = 200.0

// What a preview keeps from the chart that it began with, so that the two can be compared.
pub type Plan { order: Order, scale: F64, is_stop_shown: List<Bool> }
  claim @scale > 0.0

pub fn Plan.new(delta: Delta) -> Plan {
  layers = Layers(delta)
  Plan {
    order: ordering.untangle(layers),
    scale: scale_for(delta),
    is_stop_shown: shown_stops(layers),
  }
}

fn scale_for(delta: Delta) -> F64 {
  claim 1e-20 <= result <= 1e3

  river_width / F64(max(delta.total(:income) + delta.total(:shortfall), least_river_cents))
}

// `width` is that of all the water at the site.
pub data Landmark { key site: Site, at: Point, cents: Int, width: F64 }

// `number` is the channel's place in its delta.
pub data Stream { key number: Size, channel: Channel, course: Course, width: F64 }

// `scale` is the width of one cent, and `length` is where the last column lies.
pub type Chart {
  pub readonly landmarks: List<Landmark>,
  pub readonly streams: List<Stream>,
  pub readonly scale: F64,
  pub readonly length: F64,
  pub readonly top: F64,
  pub readonly bottom: F64,
}
  // All channels share one scale. Not even the thinnest is widened to be seen.
  claim every stream in @streams { identical(stream.width, F64(stream.channel.cents) * @scale) }
  claim every landmark in @landmarks { identical(landmark.width, F64(landmark.cents) * @scale) }
  claim @scale > 0.0

// `frame_shape` is the frame's width over its height. A tall chart is lengthened to spread across
// it.
pub fn Chart.new(delta: Delta, plan: Plan, frame_shape: F64 = 0.0) -> Chart {
  // Each channel that's typed or has any money in it gets just one stream, and no other does.
  claim are_streams_of(result.streams, delta.channels)

  // Both its ends are marked, so no lagoon or shortfall is lost, and each mark has the right sum.
  claim every channel in delta.channels {
    if is_visible(channel) {
      result.landmarks.any(it => it.site == channel.from)
        and result.landmarks.any(it => it.site == channel.to)
    }
  }

  claim every it in result.landmarks { it.cents == passing(delta.channels, it.site) }

  (layers, scale) = (Layers(delta), min(plan.scale, scale_for(delta) * max_flood))
  var is_shown = shown_stops(layers)
  for i, was_shown in plan.is_stop_shown {
    invariant shows_ends(is_shown, layers)

    is_shown[i] = is_shown[i] or was_shown
  }

  rooms = List.filled_by(is_shown.size, i => room_for(layers.stops[i], scale, is_shown[i]))
  ports = spacing.stack_links(layers, plan.order, scale)
  heights = spacing.settle(layers, plan.order, rooms, ports)

  gaps = F64(layers.column_count - 1)
  (top, bottom) = extent(heights, rooms, is_shown)
  across_frame = picture_height(top, bottom) * frame_shape - side_margins
  length = max(max(least_length, least_column_gap * gaps), across_frame)
  var points = List<Point>(), landmarks = List<Landmark>()
  for i, stop in layers.stops {
    invariant every j in 0..i {
      if is_shown[j] and layers.stops[j].site is some(site) { landmarks.any(it => it.site == site) }
    }

    at = Point { x: F64(stop.column) * length / gaps, y: heights[i] }
    points.push(at)
    if not is_shown[i] { continue }
    site = stop.site else continue
    landmarks.push(Landmark { site, at, cents: stop.cents, width: F64(stop.cents) * scale })
  }

  streams = streams_along(routes_of(delta, layers, points, ports), delta.channels, scale)
  Chart { landmarks, streams, scale, length, top, bottom }
}

// The top and the bottom of all that's shown.
fn extent(heights: [F64], rooms: [Room], is_shown: [Bool]) -> (F64, F64) {
  var top = -300.0, bottom = 300.0
  for i, y in heights {
    if is_shown[i] {
      (top, bottom) = (min(top, y - rooms[i].above), max(bottom, y + rooms[i].below))
    }
  }

  (top, bottom)
}

// The strip below a chart has the key, and keeps the last label clear of the zoom buttons.
pub fn picture_height(top: F64, bottom: F64) -> F64 {
  bottom - top + max(70.0, (bottom - top) * 0.09)
}

fn shown_stops(layers: Layers) -> List<Bool> {
  claim shows_ends(result, layers)

  var is_shown = List.filled(layers.stops.size, false)
  for link in layers.links {
    if link.is_shown { (is_shown[link.from], is_shown[link.to]) = (true, true) }
  }

  is_shown
}

// Half the height of the pool at the end of a channel, which is always large enough for its sum.
pub fn pool_radius(width: F64) -> F64 { 29.0 + width * 0.5 }

fn room_for(stop: Stop, scale: F64, is_shown: Bool) -> Room {
  if not is_shown { return Room { above: 0.0, below: 0.0 } }
  width = F64(stop.cents) * scale
  half = width / 2.0
  (above, below) = match stop.site?.kind {
    none => (half + 12.0, half + 12.0)
    some(:income) => (half + 82.0, half + 34.0)
    some(:fork) => (half + 62.0, half + 20.0)
    some(:spending) => (max(half + 8.0, 23.0), max(half + 8.0, 23.0))
    some(:lagoon | :shortfall) => (pool_radius(width) * 1.08 + 26.0, pool_radius(width) + 8.0)
  }

  Room { above, below }
}

// For each channel, the points that it passes, or no points if it isn't shown.
fn routes_of(delta: Delta, layers: Layers, points: [Point], ports: [Ports]) -> List<List<Point>> {
  proved require links_all(layers.links, delta.channels)
  claim routes_all(result, delta.channels)

  var routes = List.filled(delta.channels.size, List<Point>())
  for i, link in layers.links {
    invariant every n in 0..routes.size { routes[n].is_empty() or is_visible(delta.channels[n]) }
    invariant every done in layers.links[..i] {
      if done.is_shown { not routes[done.channel].is_empty() }
    }

    if not link.is_shown { continue }
    (from, to) = (points[link.from], points[link.to])
    edit route = routes[link.channel]
    if route.is_empty() { route.push(Point { x: from.x, y: from.y + ports[i].leaves }) }
    route.push(Point { x: to.x, y: to.y + ports[i].arrives })
  }

  routes
}

fn streams_along(routes: [List<Point>], channels: [Channel], scale: F64) -> List<Stream> {
  proved require routes_all(routes, channels)
  claim are_streams_of(result, channels)
  claim every stream in result { identical(stream.width, F64(stream.channel.cents) * scale) }

  var streams = List<Stream>()
  for number, channel in channels {
    if routes[number].is_empty() { continue }
    width = F64(channel.cents) * scale

    // As in a real delta, the thin channels wander most.
    var course = Course(routes[number], 40.0 / (width + 6.0))
    if channel.to.kind == :spending { course.run_on(shore_width) }
    streams.push(Stream { number, channel, course, width })
  }

  streams
}

// A round sum for the map's key. Paid so many times a year, it's at most 30 wide.
pub fn Chart.key_cents(self, times_a_year: Int = 1) -> Int {
  scale = @scale * F64(times_a_year)
  var power = 1
  while F64(power * 10) * scale <= 30.0 { power *= 10 }
  power * ([5, 2].first_where(times => F64(power * times) * scale <= 30.0) else 1)
}

// What the claims above say.

spec fn are_streams_of(streams: [Stream], channels: [Channel]) -> Bool {
  (every it in streams {
    channels.get(it.number) == it.channel and is_visible(it.channel)
  })
    and (every n in 0..channels.size {
      if is_visible(channels[n]) { streams.any(it => it.number == n) }
    })
    and (every i in 1..streams.size { streams[i - 1].number < streams[i].number })
}

spec fn shows_ends(is_shown: [Bool], layers: Layers) -> Bool {
  is_shown.size == layers.stops.size and every link in layers.links {
    if link.is_shown {
      is_shown.get(link.from) == true and is_shown.get(link.to) == true
    }
  }
}

spec fn routes_all(routes: [List<Point>], channels: [Channel]) -> Bool {
  routes.size == channels.size
    and every n in 0..routes.size { routes[n].is_empty() != is_visible(channels[n]) }
}
