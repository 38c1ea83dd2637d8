import ../rules/helpers { Amount, Sketch, branching_rivers, strict_river, write_downhill }
import ../rules/resizing

fn chart_of(text: Str) -> Chart {
  delta = Delta(strict_river(text))
  Chart(delta, Plan(delta))
}

fn is_near(a: F64, b: F64) -> Bool { (a - b).abs() < 0.000001 }

test "widths are in proportion, and an empty lagoon or shortfall isn't drawn" {
  chart = chart_of("Pay -> Bank 200\nBank -> Rent 150\nBank -> Card 20\nCard -> Shoes 50")
  expect chart.streams.map(it => it.width.round()) == [200.0, 150.0, 20.0, 50.0, 30.0, 30.0]
  expect chart.landmarks.map(it => it.site.title())
    == ["Pay", "Bank", "Rent", "Card", "Shoes", "Bank lagoon", "Card shortfall"]
  expect chart.key_cents() == 2000
  expect chart.key_cents(times_a_year: 12) == 200
}

test "every cent is in a stream that's drawn" (sketches: List<Sketch>) {
  delta = Delta(strict_river(write_downhill(sketches)))
  drawn = Chart(delta, Plan(delta)).streams.map(stream => stream.channel)
  expect drawn == delta.channels.filter(it => it.cents > 0 or it.line is not none)
}

// Each end is the height of a stream's middle, and its width.
fn expect_edge_to_edge(landmark: Landmark, ends: [(F64, F64)]) {
  var edge = landmark.at.y - landmark.width / 2.0
  for (middle, width) in ends.sorted_by(end => end.0) {
    expect is_near(middle - width / 2.0, edge)
    edge += width
  }

  expect ends.is_empty() or is_near(edge, landmark.at.y + landmark.width / 2.0)
}

test "the streams on each side of a site fill its width exactly" (sketches: List<Sketch>) {
  expect_sites_filled(chart_of(write_downhill(sketches)))
}

fn expect_sites_filled(chart: Chart) {
  for landmark in chart.landmarks {
    arriving = chart.streams.filter(it => it.channel.to == landmark.site)
    leaving = chart.streams.filter(it => it.channel.from == landmark.site)
    expect_edge_to_edge(landmark, arriving.map(it => (it.course.end().y, it.width)))
    expect_edge_to_edge(landmark, leaving.map(it => (it.course.start().y, it.width)))
    expect leaving.all(it => it.course.start().x == landmark.at.x < it.course.end().x)
  }
}

test "sites stay apart, and inside the chart" (sketches: List<Sketch>) {
  expect_sites_apart(chart_of(write_downhill(sketches)))
}

fn expect_sites_apart(chart: Chart) {
  for i, a in chart.landmarks {
    expect chart.top < a.at.y - a.width / 2.0 and a.at.y + a.width / 2.0 < chart.bottom
    for b in chart.landmarks[..i] {
      expect a.at.x != b.at.x or (a.at.y - b.at.y).abs() > (a.width + b.width) / 2.0 + 15.0
    }
  }
}

test "channels that would cross as they were typed are drawn apart" {
  streams = chart_of("A -> X 1\nB -> Y 1\nC -> Z 1\nC -> X 1\nA -> W 1").streams
  by_start = streams.sorted_by(it => it.course.start().y).map(it => it.number)
  expect by_start == streams.sorted_by(it => it.course.end().y).map(it => it.number)
}

// The height of the drawn path at each distance along the map.
fn heights_of(stream: Stream) -> Map<Text, F64> {
  var heights = Map<Text, F64>()
  for point in stream.course.path()[1..].split('L') {
    (x, y) = point.cut(' ')
    heights[x] = y?.to_float() else panic("a point has no height")
  }

  heights
}

fn is_ever_above(a: Map<Text, F64>, b: Map<Text, F64>) -> Bool {
  a.any((x, y) => b.get(x) is some(other) and y < other)
}

test "the paths of rivers that never join and have no shortfall don't cross" (seed: u32) {
  paths = chart_of(branching_rivers(seed, incomes: 2, flows: 10)).streams.map(heights_of)
  for i, a in paths {
    for b in paths[..i] { expect not (is_ever_above(a, b) and is_ever_above(b, a)) }
  }
}

test "a preview is laid out as soundly on the plan of the typed budget" (
  sketches: [Sketch; 10],
  pick: u8,
  cents: Amount,
) {
  network = strict_river(write_downhill(sketches))
  line = network.flows.get(pick % max(network.flows.size, 1))?.line else return
  (typed, tried) = (Delta(network), Delta(resizing.resize(network, line, cents)))

  // The map finds a channel's former width by its number, and the plan finds a stop in the same
  // way.
  expect tried.channels.map(it => (it.from, it.to)) == typed.channels.map(it => (it.from, it.to))
  expect Layers(tried).stops.map(it => (it.site, it.column))
    == Layers(typed).stops.map(it => (it.site, it.column))

  chart = Chart(tried, Plan(typed))
  expect_sites_filled(chart)
  expect_sites_apart(chart)
}

test "a preview keeps the scale, until the river is three tenths wider" {
  (dollars, width) = each((50, 115.0), (130, 299.0), (1000, 299.0))
  plan = Plan(Delta(strict_river("Pay -> Rent 100")))
  expect is_near(Chart(Delta(strict_river("Pay -> Rent {dollars}")), plan).streams[0].width, width)
}

test "only a chart that's too tall for its frame is lengthened, and no width changes" {
  (bills, is_tall) = each((2, false), (30, true))
  delta = Delta(strict_river(List.filled_by(bills, i => "Pay -> Bill {i}: 5").join("\n")))
  (plain, spread) = (Chart(delta, Plan(delta)), Chart(delta, Plan(delta), frame_shape: 1.3))
  expect (spread.length > plain.length) == is_tall
  expect (spread.scale, spread.top, spread.bottom) == (plain.scale, plain.top, plain.bottom)
  expect_sites_filled(spread)
}
