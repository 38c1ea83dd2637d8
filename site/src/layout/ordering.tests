import ../rules/delta { Delta }
import ../rules/helpers { Sketch, branching_rivers, strict_river, write_downhill }

fn count_crossings(layers: Layers, order: Order) -> Int {
  ranks = order.ranks()
  shown = layers.links.filter(link => link.is_shown)
  shown.sum(a => shown.count(b => {
    layers.stops[a.from].column == layers.stops[b.from].column
      and ranks[a.from] < ranks[b.from]
      and ranks[a.to] > ranks[b.to]
  }))
}

fn before_and_after(text: Str) -> (Int, Int) {
  layers = Layers(Delta(strict_river(text)))
  (count_crossings(layers, starting_order(layers)), count_crossings(layers, untangle(layers)))
}

expect before_and_after("") == (0, 0)
expect before_and_after("A -> X 1\nB -> Y 1\nC -> Z 1\nC -> X 1\nA -> W 1") == (4, 0)

// Two incomes that both pay for the same two things have to cross once.
expect before_and_after("A -> X 1\nA -> Y 1\nB -> X 1\nB -> Y 1") == (1, 1)

test "untangling keeps each stop in its column, and never adds a crossing" (
  sketches: List<Sketch>,
) {
  layers = Layers(Delta(strict_river(write_downhill(sketches))))
  (typed, untangled) = (starting_order(layers), untangle(layers))
  expect untangled.columns.map(column => column.sorted()) == typed.columns
  expect count_crossings(layers, untangled) <= count_crossings(layers, typed)
}

// Of three forks under one income, the middle one's shortfall can only reach it by crossing.
expect before_and_after("P -> A 0\nP -> B 0\nP -> C 0\nA -> X 1\nB -> Y 1\nC -> Z 1").1 == 1

// Each branch is half as wide as the one before, so there's no shortfall to join the river.
test "a river that only branches, with no shortfall, has no crossings" (parents: [u8; 16]) {
  var text = ""
  for i, parent in parents {
    text.add("P{Int(parent) % (i + 1)} -> P{i + 1}: {1 << (16 - i)}\n")
  }

  expect before_and_after(text).1 == 0
}

test "rivers that never join and have no shortfall don't cross, in whatever order they're typed" (
  seed: u32,
) {
  expect before_and_after(branching_rivers(seed, incomes: 3, flows: 20)).1 == 0
}

test "nor do they in the largest budget, which gets no fresh starts" {
  expect before_and_after(branching_rivers(1, incomes: 3, flows: 200)).1 == 0
}

// Three incomes, three accounts and four kinds of spending, with lines between them at random.
fn joining_rivers(seed: u32, flows: Int) -> Text {
  var rng = random.new(seed), text = ""
  for _ in 0..flows {
    from = rng.below(6)
    to = if from < 3 { 3 + rng.below(4) } else { 6 + rng.below(4) }
    text.add("P{from} -> P{to}: {1 + rng.below(3)}\n")
  }

  text
}

// This is what the search reaches today. Lower the number if it gets better.
test "rivers that join lose about nine in ten of their crossings" {
  counts = List.filled_by(30, seed => before_and_after(joining_rivers(u32(seed), 12)))
  expect counts.sum(count => count.0) == 598 and counts.sum(count => count.1) <= 60
}
