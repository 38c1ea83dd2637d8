// Turns a year's sums into a month's. Each taken to its nearest cent, they might not add up.

// Half a cent goes away from zero, so a gain and an equal loss look alike.
pub fn nearest(yearly: Int) -> Int {
  claim is_near_twelfth(result, yearly, 6)

  if yearly < 0 { (yearly - 6) / 12 } else { (yearly + 6) / 12 }
}

// A leeway is in twelfths of a cent. At 11 or less, a twelfth that's whole cents has to be exact.
pub spec fn is_near_twelfth(monthly: Int, yearly: Int, leeway: Int) -> Bool {
  -leeway <= monthly * 12 - yearly <= leeway
}

// Money that goes from one junction to another. A junction is anywhere that sums have to agree.
pub data Leg<J> { from: J, to: J, yearly: Int } where yearly >= 0

// A cent can be passed along a leg by adding it to the leg, or back up one by taking it off.
data Pass { leg: Size, from: Size, to: Size, change: Int }

// Gives each leg its cents for a month, so that what leaves a junction is what arrives there plus
// its supply. It starts from the nearest cents, and allows more leeway only while a junction is
// uneven. It gives up at `max_leeway`. A leg that's dry by the year stays dry.
pub fn balanced<J: Key + Copy + Owned>(
  legs: [Leg<J>],
  supplies: Map<J, Int>,
  max_leeway: Int,
) -> List<Int> {
  require max_leeway >= 6
  claim result.size == legs.size
  claim every i in 0..legs.size { is_allowed(result[i], legs[i].yearly, max_leeway) }

  yearly = legs.map(leg => leg.yearly)
  var cents = yearly.map(nearest), spare = supplies, passes = List<Pass>()
  for i, leg in legs {
    spare.get_or_insert(leg.from, 0) -= cents[i]
    spare.get_or_insert(leg.to, 0) += cents[i]
    if leg.yearly == 0 { continue }
    from = spare.position(leg.from) else panic("a junction was lost")
    to = spare.position(leg.to) else panic("a junction was lost")
    passes.push(Pass { leg: i, from, to, change: 1 })
    passes.push(Pass { leg: i, from: to, to: from, change: -1 })
  }

  even_out(edit cents, yearly, spare.values(), passes, max_leeway)
  cents
}

fn even_out(
  edit cents: [Int],
  yearly: [Int],
  take spare: List<Int>,
  passes: [Pass],
  max_leeway: Int,
) {
  proved require max_leeway >= 6 and are_allowed(cents, yearly, 6)
  claim are_allowed(cents, yearly, max_leeway)

  var exits = List.filled(spare.size, List<Pass>()), leeway = 6
  for pass in passes { exits[pass.from].push(pass) }
  while spare.any(it => it > 0) {
    invariant leeway <= max_leeway and are_allowed(cents, yearly, max_leeway)

    route = find_route(cents, yearly, spare, exits, leeway)
    for (pass, moved) in route {
      cents[pass.leg] = moved
      spare[pass.from] -= 1
      spare[pass.to] += 1
    }

    if route.is_empty() {
      if leeway == max_leeway { return }
      leeway = min(next_leeway(leeway), max_leeway)
    }
  }
}

// Under a cent, it takes the smallest step, so that the leg that moves is the one that's put out
// least. From there it also grows by a twelfth of itself, so that a search with no answer gives up
// in a few hundred rounds, even if it's allowed billions.
fn next_leeway(leeway: Int) -> Int { leeway + leeway / 12 + 1 }

// A shortest way to pass one cent from a junction that has too many to one that has too few, with
// the cents that each leg would then have. It's empty if there's no way.
fn find_route(
  cents: [Int],
  yearly: [Int],
  spare: [Int],
  exits: [List<Pass>],
  leeway: Int,
) -> List<(Pass, Int)> {
  claim every step in result { is_sound(step, yearly, leeway) }

  var reached_by = List<(Pass, Int)?>.filled(spare.size, none), queue = Deque<Size>()
  for junction, extra in spare {
    if extra > 0 { queue.push_back(junction) }
  }

  while queue.pop_front() is some(junction) {
    invariant are_sound(reached_by, yearly, leeway)

    for pass in exits[junction] {
      if spare[pass.to] > 0 or reached_by[pass.to] is not none { continue }
      moved = cents[pass.leg] + pass.change
      if moved < 0 or (moved * 12 - yearly[pass.leg]).abs() > leeway { continue }
      reached_by[pass.to] = (pass, moved)
      if spare[pass.to] < 0 { return traced_back(reached_by, pass.to) }
      queue.push_back(pass.to)
    }
  }

  []
}

fn traced_back(reached_by: [(Pass, Int)?], end: Size) -> List<(Pass, Int)> {
  claim every step in result { reached_by.has(some(step)) }

  var route = List<(Pass, Int)>(), junction = end
  while reached_by[junction] is some(step) {
    route.push(step)
    junction = step.0.from
  }

  route
}

// What the claims above say.

spec fn is_allowed(monthly: Int, yearly: Int, leeway: Int) -> Bool {
  monthly >= 0 and is_near_twelfth(monthly, yearly, leeway)
}

spec fn are_allowed(cents: [Int], yearly: [Int], leeway: Int) -> Bool {
  cents.size == yearly.size and every i in 0..cents.size { is_allowed(cents[i], yearly[i], leeway) }
}

spec fn is_sound(step: (Pass, Int), yearly: [Int], leeway: Int) -> Bool {
  step.0.leg < yearly.size and is_allowed(step.1, yearly[step.0.leg], leeway)
}

spec fn are_sound(steps: [(Pass, Int)?], yearly: [Int], leeway: Int) -> Bool {
  every found in steps {
    if found is some(step) { is_sound(step, yearly, leeway) }
  }
}
