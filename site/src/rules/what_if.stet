// What would be left for everything else, if one line carried another amount.
//
// A fork that's left with less than it pays out drains its lagoon first. Then it trims its other
// branches in proportion, apart from the fixed ones, and they pass the squeeze on downstream.
// Whatever is still missing is a shortfall. Extra money isn't spent, and pools where it arrives.
import ./delta { typed_in, typed_out }
import ./line { Flow }
import ./money { Cents }
import ./network { Network }
import ./shares { is_within, split }

part proofs/what_if

pub fn resize(network: Network, line: Size, cents: Cents) -> Network {
  claim result.flows.size == network.flows.size
  claim every i in 0..network.flows.size {
    result.flows[i] == Flow { ..network.flows[i], cents: result.flows[i].cents }
  }

  claim every i in 0..network.flows.size {
    is_fair(network.flows[i], result.flows[i].cents, line, cents)
  }

  claim every flow in network.flows {
    gives_way(network.flows, result.flows.map(it => it.cents), flow.from, line, cents)
  }

  // Widening a channel makes or deepens no shortfall, except at the place that it leaves.
  claim every flow in network.flows {
    if widens_elsewhere(network.flows, flow.from, line, cents) {
      unfed(result.flows, flow.from) <= unfed(network.flows, flow.from)
    }
  }

  flows = network.flows
  var amounts: List<Cents> = flows.map(flow => if flow.line == line { cents } else { flow.cents })
  typed: List<Cents> = flows.map(flow => flow.cents)
  var visited = Set<Text>()
  for at, flow in flows {
    invariant amounts.size == flows.size
    invariant every i in 0..flows.size { is_fair(flows[i], amounts[i], line, cents) }
    invariant every i in 0..at { visited.has(flows[i].from) }
    invariant every i in at..flows.size { not visited.has(flows[i].to) }
    invariant every i in 0..flows.size {
      visited.has(flows[i].from) or amounts[i] == wanted(flows[i], line, cents)
    }

    invariant every place in visited { gives_way(flows, amounts, place, line, cents) }

    if not visited.add(flow.from) { continue }
    spec before = amounts
    settle(edit amounts, flows, typed, flow.from, line, cents)
    prove every i in 0..flows.size {
      if flows[i].from == flow.from { i >= at }
    }

    prove every place in visited {
      if place != flow.from { gives_way(flows, amounts, place, line, cents) }
    } by {
      stays_settled(flows, before, amounts, place, line, cents)
    }
  }

  resized = network.with_amounts(amounts)
  prove resized.flows.map(it => it.cents) == amounts
  resized
}

fn settle(
  edit amounts: [Cents],
  flows: [Flow],
  typed: [Cents],
  place: Str,
  line: Size,
  cents: Cents,
) {
  proved require amounts.size == flows.size and typed == flows.map(flow => flow.cents)
  proved require every i in 0..flows.size {
    if flows[i].from == place {
      amounts[i] == wanted(flows[i], line, cents) and flows[i].to != place
    }
  }

  claim gives_way(flows, amounts, place, line, cents)
  claim only_trims(flows, old amounts, amounts, place, line)

  // A place may stay as short as it was. For an income, that's the whole of what it paid.
  allowed = max(overspend(flows, typed, place), 0)
  missing = overspend(flows, amounts, place) - allowed
  if missing > 0 { trim(edit amounts, flows, place, missing, line) }
  proof first_visit(flows, typed, old amounts, amounts, place, line, cents)
  prove total_room(flows, place, line) >= 0
}

fn overspend(flows: [Flow], amounts: [Cents], place: Str) -> Int {
  proved require amounts.size == flows.size
  claim result == paid(flows, amounts, place) - received(flows, amounts, place)

  var total = 0
  for i, flow in flows {
    if flow.from == place { total += amounts[i] }
    if flow.to == place { total -= amounts[i] }
  }

  total
}

fn can_give(flow: Flow, place: Str, spared_line: Size) -> Bool {
  flow.from == place and not flow.is_fixed and flow.line != spared_line
}

fn trim(edit amounts: [Cents], flows: [Flow], place: Str, missing: Int, spared_line: Size) {
  require amounts.size == flows.size and missing > 0
  proved require every i in 0..flows.size {
    if can_give(flows[i], place, spared_line) { amounts[i] == flows[i].cents }
  }

  spec due = min(missing, total_room(flows, place, spared_line))
  claim paid(flows, amounts, place) == paid(flows, old amounts, place) - due
  claim is_shared_out(due, flows, amounts, place, spared_line)
  claim only_trims(flows, old amounts, amounts, place, spared_line)

  rooms: List<Int> = List.filled_by(flows.size, i => if can_give(flows[i], place, spared_line) {
    amounts[i]
  } else {
    0
  })

  prove rooms == flows.map(flow => room_in(flow, place, spared_line))
  prove rooms.sum() == total_room(flows, place, spared_line)
  cut = min(missing, rooms.sum())
  grain = grain_for(flows, rooms, cut)
  shares = split(cut / grain, rooms.map(room => room / grain))
  for i, share in shares { amounts[i] -= share * grain }

  proof in_grains(rooms, cut, grain, shares, rounding(flows, place, spared_line))
  proof pays_less(flows, old amounts, amounts, shares, grain, place)
}

// Where the sums allow it, a monthly line is trimmed by twelve cents at a time, so that it can
// still be written by the month. The same goes for the other periods. If they're mixed, the most
// frequent one that the sums allow is kept, and a line in another may have to be written by the
// year.
fn grain_for(flows: [Flow], rooms: [Int], cut: Int) -> Int {
  proved require rooms.size == flows.size
  claim result >= 1 and cut % result == 0 and every room in rooms { room % result == 0 }
  claim result == 1
    or any i in 0..flows.size { rooms[i] > 0 and result == flows[i].period.times_a_year }

  var grain = 1
  for i, flow in flows {
    times = flow.period.times_a_year
    if rooms[i] > 0 and cut % times == 0 and rooms.all(room => room % times == 0) {
      grain = max(grain, times)
    }
  }

  grain
}

// What the claims above say.

// The resized line gets just what was asked for, a fixed one keeps all it had, and no other grows.
spec fn is_fair(flow: Flow, amount: Int, resized_line: Int, asked: Int) -> Bool {
  if flow.line == resized_line { return amount == asked }
  if flow.is_fixed { amount == flow.cents } else { amount <= flow.cents }
}

spec fn widens_elsewhere(flows: [Flow], place: Str, line: Int, asked: Int) -> Bool {
  every flow in flows {
    if flow.line == line { asked >= flow.cents and flow.from != place }
  }
}

// This is a fork's shortfall, or an income's own money.
spec fn unfed(flows: [Flow], place: Str) -> Int {
  max(typed_out(flows, place) - typed_in(flows, place), 0)
}

// A place trims just what it can't pay, as far as its flexible branches go, and each of those bears
// a part in proportion to its size.
spec fn gives_way(flows: [Flow], amounts: [Cents], place: Str, line: Int, asked: Int) -> Bool {
  opaque

  if amounts.size != flows.size { return false }
  bills = flows.sum(flow => if flow.from == place { wanted(flow, line, asked) } else { 0 })
  means = received(flows, amounts, place) + unfed(flows, place)
  cut = min(max(bills - means, 0), total_room(flows, place, line))
  paid(flows, amounts, place) == bills - cut and is_shared_out(cut, flows, amounts, place, line)
}

spec fn is_shared_out(cut: Int, flows: [Flow], amounts: [Cents], place: Str, line: Int) -> Bool {
  (limit, total) = (rounding(flows, place, line), total_room(flows, place, line))
  amounts.size == flows.size and every i in 0..flows.size {
    if room_in(flows[i], place, line) > 0 {
      given = flows[i].cents - amounts[i]
      if cut == 0 { given == 0 } else { is_within(limit, given, cut * flows[i].cents, total) }
    }
  }
}

// A cent for each payment of the flexible branch that's paid most often, so 52 at the most.
spec fn rounding(flows: [Flow], place: Str, line: Int) -> Int {
  claim 1 <= result <= 52
  claim every flow in flows {
    if room_in(flow, place, line) > 0 { flow.period.times_a_year <= result }
  }

  last = flows.last() else return 1
  payments = if room_in(last, place, line) > 0 { last.period.times_a_year } else { 1 }
  max(rounding(flows[..flows.size - 1], place, line), payments)
}

spec fn wanted(flow: Flow, line: Int, asked: Int) -> Int {
  if flow.line == line { asked } else { flow.cents }
}

// What a line could give up, to help a place pay for the resized one.
spec fn room_in(flow: Flow, place: Str, line: Int) -> Int {
  if flow.from != place or flow.is_fixed or flow.line == line { 0 } else { flow.cents }
}

spec fn total_room(flows: [Flow], place: Str, line: Int) -> Int {
  flows.sum(flow => room_in(flow, place, line))
}

spec fn paid(flows: [Flow], amounts: [Cents], place: Str) -> Int {
  require amounts.size == flows.size

  range_list(0, flows.size).sum(i => if flows[i].from == place { amounts[i] } else { 0 })
}

spec fn received(flows: [Flow], amounts: [Cents], place: Str) -> Int {
  require amounts.size == flows.size

  range_list(0, flows.size).sum(i => if flows[i].to == place { amounts[i] } else { 0 })
}

spec fn only_trims(flows: [Flow], before: [Cents], after: [Cents], place: Str, line: Int) -> Bool {
  before.size == flows.size
    and after.size == flows.size
    and every i in 0..flows.size { 0 <= before[i] - after[i] <= room_in(flows[i], place, line) }
}
