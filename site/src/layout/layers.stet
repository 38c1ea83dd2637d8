// Sets a delta out in columns, from its incomes to the coast. A channel gets a stop in each column
// that it passes, so that it can be ordered and given room there like anything else.
import ../rules/delta { Delta }
import ../rules/parts { Channel, Site, fork }
import ../rules/sums { passing }

// A stop with no site is just a bend in a channel.
pub data Stop { site: Site?, column: Size, cents: Int }

// The part of a channel between two neighboring columns. The link to an empty lagoon, or from a
// shortfall of nothing, isn't shown, but keeps a place for when a preview fills it.
pub data Link { from: Size, to: Size, channel: Size, cents: Int, is_shown: Bool }

// The numbering depends on what's connected, and not on the amounts, so it holds for a preview too.
pub data Layers { stops: List<Stop> = [], links: List<Link> = [], column_count: Size }

pub fn Layers.new(delta: Delta) -> Layers {
  claim links_all(result.links, delta.channels)
  claim every n in 0..delta.channels.size { joins_ends(result, n, delta.channels[n]) }
  claim measures_sites(result.stops, delta.channels)

  depths = fork_depths(delta)
  coast = (depths.values().max() else 0) + 1
  var layers = Layers { column_count: coast + 1 }, numbers = Map<Site, Size>()
  for index, channel in delta.channels {
    invariant every n in 0..index { joins_ends(layers, n, delta.channels[n]) }
    invariant measures_sites(layers.stops, delta.channels)
    invariant every known, number in numbers { layers.stops.get(number)?.site == known }

    for site in [channel.from, channel.to] {
      if numbers.has(site) { continue }
      column = column_of(site, depths, coast)
      numbers[site] = layers.add(Stop { site, column, cents: delta.volume(site) })
    }

    layers.connect(numbers[channel.from], numbers[channel.to], index, channel)
  }

  layers
}

// A fork lies one column past the furthest place that feeds it.
fn fork_depths(delta: Delta) -> Map<Text, Int> {
  var depths = Map<Text, Int>()
  for name in delta.forks {
    feeders = delta.channels.filter(it => it.to == fork(name) and it.from.kind == :fork)
    depths[name] = (feeders.map(it => depths[it.from.name]).max() else 0) + 1
  }

  depths
}

fn column_of(site: Site, depths: Map<Text, Int>, coast: Int) -> Int {
  match site.kind {
    :income => 0
    :shortfall => depths[site.name] - 1
    :fork => depths[site.name]
    :lagoon => depths[site.name] + 1
    :spending => coast
  }
}

fn Layers.add(edit self, take stop: Stop) -> Size {
  @stops.push(stop)
  @stops.size - 1
}

fn Layers.connect(edit self, first: Size, last: Size, index: Size, channel: Channel) {
  proved require first != last
  claim @stops.starts_with(old @stops) and @links.starts_with(old @links)
  claim @links.size > old @links.size
  claim @links[old @links.size].from == first and @links[@links.size - 1].to == last
  claim every i in old @stops.size..@stops.size { @stops[i].site is none }
  claim every i in old @links.size..@links.size {
    @links[i].channel == index and is_part_of(@links[i], channel)
  }

  (cents, last_column) = (channel.cents, @stops[last].column)
  is_shown = cents > 0 or channel.line is not none
  var from = first
  while from != last {
    column = @stops[from].column + 1
    to = if column == last_column { last } else { @add(Stop { site: none, column, cents }) }
    @links.push(Link { from, to, channel: index, cents, is_shown })
    from = to
  }
}

// What the claims above say.

// Only an empty lagoon, or a shortfall of nothing, is left off the map.
pub spec fn is_visible(channel: Channel) -> Bool { channel.cents != 0 or channel.line is not none }

pub spec fn links_all(links: [Link], channels: [Channel]) -> Bool {
  (every link in links {
    link.channel < channels.size and is_part_of(link, channels[link.channel])
  }) and (every n in 0..channels.size { links.any(link => link.channel == n) })
}

pub spec fn joins_ends(layers: Layers, number: Int, channel: Channel) -> Bool {
  (any link in layers.links {
    link.channel == number and layers.stops.get(link.from)?.site == channel.from
  })
    and (any link in layers.links {
      link.channel == number and layers.stops.get(link.to)?.site == channel.to
    })
}

pub spec fn measures_sites(stops: [Stop], channels: [Channel]) -> Bool {
  every stop in stops {
    if stop.site is some(site) { stop.cents == passing(channels, site) }
  }
}

spec fn is_part_of(link: Link, channel: Channel) -> Bool {
  link.cents == channel.cents and link.is_shown == is_visible(channel)
}
