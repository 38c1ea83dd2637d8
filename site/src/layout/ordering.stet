// Orders each column to reduce crossings. It sweeps downstream and back, moving each stop toward
// those that it's linked to, tries each in other places, and keeps the best order it sees.
import random

import ./layers { Layers, Link }

const sweeps = 4

// Sweeps can get stuck, so a small delta also gets some fresh starts. A large one can't afford
// them.
const max_restarts = 12
const links_to_spend_on_restarts = 1000

// Hidden links only break ties, so that a lagoon which a preview fills has a good place ready.
const shown_weight = 1_000_000

// The stops of each column, from the top.
pub data Order { columns: List<List<Size>> }

data Neighbor { stop: Size, weight: Int }

// For each stop, the stops that it's linked to on either side.
data Neighbors { upstream: List<List<Neighbor>>, downstream: List<List<Neighbor>> }

pub fn starting_order(layers: Layers) -> Order {
  var columns = List.filled(layers.column_count, List<Size>())
  for number, stop in layers.stops { columns[stop.column].push(number) }
  Order { columns }
}

pub fn untangle(layers: Layers) -> Order {
  neighbors = Neighbors(layers)
  var best = improved(starting_order(layers), neighbors), rng = random.new(1)
  for _ in 0..min(max_restarts, links_to_spend_on_restarts / (layers.links.size + 1)) {
    fewest = best.tangle(neighbors) / shown_weight
    if fewest == 0 { break }
    var start = starting_order(layers)
    for edit column in start.columns { rng.shuffle(edit column) }
    attempt = improved(start, neighbors)
    if attempt.tangle(neighbors) / shown_weight < fewest { best = attempt }
  }

  best
}

fn Neighbors.new(layers: Layers) -> Neighbors {
  var upstream = List.filled(layers.stops.size, List<Neighbor>())
  var downstream = List.filled(layers.stops.size, List<Neighbor>())
  for link in layers.links {
    weight = if link.is_shown { shown_weight } else { 1 }
    upstream[link.to].push(Neighbor { stop: link.from, weight })
    downstream[link.from].push(Neighbor { stop: link.to, weight })
  }

  Neighbors { upstream, downstream }
}

fn improved(take order: Order, neighbors: Neighbors) -> Order {
  var best = order, least = order.tangle(neighbors)
  for round in 0..2 * sweeps {
    goes_downstream = round % 2 == 0
    behind = if goes_downstream { neighbors.upstream[..] } else { neighbors.downstream[..] }
    order.sweep(behind, goes_downstream)

    // A sweep can't place a stop that has nothing behind it, so those are sifted first.
    order.sift(neighbors, stop => behind[stop].is_empty())
    order.sift(neighbors, stop => not behind[stop].is_empty())

    tangle = order.tangle(neighbors)
    if tangle < least { (best, least) = (order, tangle) }
    if least == 0 { break }
  }

  best
}

// Each stop's place in its column.
pub fn Order.ranks(self) -> List<Int> {
  var ranks = List.filled(@columns.sum(column => column.size), 0)
  for column in @columns {
    for rank, stop in column { ranks[stop] = rank }
  }

  ranks
}

fn Order.sweep(edit self, behind: [List<Neighbor>], goes_downstream: Bool) {
  var ranks = @ranks()
  count = @columns.size
  for step in 1..count {
    edit column = @columns[if goes_downstream { step } else { count - 1 - step }]
    column.sort_by(stop => mean_rank(behind[stop], ranks) else F64(ranks[stop]))
    for rank, stop in column { ranks[stop] = rank }
  }
}

fn mean_rank(neighbors: [Neighbor], ranks: [Int]) -> F64? {
  if neighbors.is_empty() { return none }
  F64(neighbors.sum(it => ranks[it.stop] * it.weight)) / F64(neighbors.sum(it => it.weight))
}

// Tries each chosen stop in every place in its column, and leaves it where it crosses least.
fn Order.sift(edit self, neighbors: Neighbors, is_chosen: fn(Size) -> Bool) {
  var ranks = @ranks()
  for edit column in @columns {
    for stop in column.filter(is_chosen) {
      _ = column.remove(ranks[stop])
      column.insert(neighbors.best_rank(stop, column, ranks), stop)
      for rank, other in column { ranks[other] = rank }
    }
  }
}

// On a tie, the stop stays where it was.
fn Neighbors.best_rank(self, stop: Size, others: [Size], ranks: [Int]) -> Int {
  var best = 0, least = 0, cost = 0
  for passed, other in others {
    cost += @tangle(other, stop, ranks) - @tangle(stop, other, ranks)
    if cost < least or (cost == least and passed + 1 == ranks[stop]) {
      (best, least) = (passed + 1, cost)
    }
  }

  best
}

// The weight of all the crossings in this order.
fn Order.tangle(self, neighbors: Neighbors) -> Int {
  ranks = @ranks()
  var total = 0
  for column in @columns {
    for rank, lower in column {
      for upper in column[..rank] {
        total += crossed(neighbors.downstream[upper], neighbors.downstream[lower], ranks)
      }
    }
  }

  total
}

// The weight of the crossings between two stops' links, if the first is above the second.
fn Neighbors.tangle(self, upper: Size, lower: Size, ranks: [Int]) -> Int {
  crossed(@upstream[upper], @upstream[lower], ranks)
    + crossed(@downstream[upper], @downstream[lower], ranks)
}

fn crossed(of_upper: [Neighbor], of_lower: [Neighbor], ranks: [Int]) -> Int {
  var total = 0
  for a in of_upper {
    for b in of_lower {
      if ranks[a.stop] > ranks[b.stop] { total += min(a.weight, b.weight) }
    }
  }

  total
}
