// Decides how high each stop lies. The two outer columns fan out evenly, and the stops between them
// settle where their channels bend least, with wide channels pulling hardest.
import ./layers { Layers }
import ./ordering { Order }

const settling_rounds = 12
const least_coast_length = 560.0
const least_spring_spread = 420.0

// The coast is this much longer than any column inland, which gives the delta its shape.
const flare = 1.18

// What a stop needs on each side of its middle, for its water, its label and some dry land.
pub data Room { above: F64, below: F64 }

// How far below the middles of its two stops a link leaves and arrives.
pub data Ports { leaves: F64 = 0.0, arrives: F64 = 0.0 }

// The links on each side of a stop lie edge to edge, in the order of the stops that they go to.
pub fn stack_links(layers: Layers, order: Order, scale: F64) -> List<Ports> {
  ranks = order.ranks()
  links = layers.links
  var ports = List.filled(links.size, Ports {})
  var next_out = layers.stops.map(stop => -F64(stop.cents) * scale / 2.0), next_in = copy next_out
  numbers = List.filled_by(links.size, i => i)
  for i in numbers.sorted_by(i => (ranks[links[i].from], ranks[links[i].to])) {
    (link, width) = (links[i], F64(links[i].cents) * scale)
    ports[i] = Ports {
      leaves: next_out[link.from] + width / 2.0,
      arrives: next_in[link.to] + width / 2.0,
    }

    next_out[link.from] += width
    next_in[link.to] += width
  }

  ports
}

// Where a stop would like to be, and how much that matters.
data Pull { weighted_sum: F64 = 0.0, weight: F64 = 0.0 }

fn Pull.add(edit self, height: F64, weight: F64) {
  @weighted_sum += height * weight
  @weight += weight
}

fn Pull.height(self) -> F64 { @weighted_sum / @weight }

// The height of each stop's middle.
pub fn settle(layers: Layers, order: Order, rooms: [Room], ports: [Ports]) -> List<F64> {
  var heights = List.filled(layers.stops.size, 0.0)
  for column in order.columns { fan_out(edit heights, column, rooms, 0.0) }
  coast = order.columns.size - 1
  inland = order.columns[..coast].map(column => length_of(column, rooms)).max() else 0.0
  fan_out(edit heights, order.columns[0], rooms, least_spring_spread)
  fan_out(edit heights, order.columns[coast], rooms, max(least_coast_length, inland * flare))

  for _ in 0..settling_rounds {
    // Neighboring columns take turns, or they would chase each other.
    for first in [1, 2] {
      pulls = pulls_on(layers, ports, heights)
      for x in first..order.columns.size - 1 by 2 {
        pack(edit heights, order.columns[x], rooms, pulls)
      }
    }
  }

  heights
}

fn length_of(column: [Size], rooms: [Room]) -> F64 {
  column.map(stop => rooms[stop].above + rooms[stop].below).sum()
}

// Centers a column on 0, and stretches every room if they'd be shorter than `least_length`.
fn fan_out(edit heights: [F64], column: [Size], rooms: [Room], least_length: F64) {
  length = length_of(column, rooms)
  stretch = max(1.0, least_length / max(length, 1.0))
  var top = -length * stretch / 2.0
  for stop in column {
    heights[stop] = top + rooms[stop].above * stretch
    top = heights[stop] + rooms[stop].below * stretch
  }
}

fn pulls_on(layers: Layers, ports: [Ports], heights: [F64]) -> List<Pull> {
  var pulls = List.filled(heights.size, Pull {})
  for i, link in layers.links {
    weight = F64(link.cents) + (if link.is_shown { 1.0 } else { 0.001 })
    drop = ports[i].leaves - ports[i].arrives
    pulls[link.to].add(heights[link.from] + drop, weight)
    pulls[link.from].add(heights[link.to] - drop, weight)
  }

  pulls
}

// Stops that press against each other, and so move as one.
data Raft { size: Int, pull: Pull }

// Puts a column's stops as near to where they're pulled as their order and their rooms allow.
fn pack(edit heights: [F64], column: [Size], rooms: [Room], pulls: [Pull]) {
  fan_out(edit heights, column, rooms, 0.0)
  var rafts = List<Raft>()
  for stop in column {
    var raft = Raft { size: 1, pull: Pull {} }
    raft.pull.add(pulls[stop].height() - heights[stop], pulls[stop].weight)
    while rafts.last() is some(above) and above.pull.height() > raft.pull.height() {
      raft.size += above.size
      raft.pull.add(above.pull.height(), above.pull.weight)
      _ = rafts.pop()
    }

    rafts.push(raft)
  }

  shifts = rafts.flat_map(raft => List.filled(raft.size, raft.pull.height()))
  for rank, stop in column { heights[stop] += shifts[rank] }
}
