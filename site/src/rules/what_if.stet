// What would be left for everything else, if one line carried another amount.
//
// A fork that's left with less than it pays out drains its lagoon first. Then it trims its other
// branches in proportion, apart from the fixed ones, and they pass the squeeze on downstream.
// Whatever is still missing is a shortfall. Extra money isn't spent, and pools where it arrives.
import ./line { Flow }
import ./money { Cents }
import ./network { Network }
import ./shares { split }

pub fn resize(network: Network, line: Size, cents: Cents) -> Network {
  claim result.flows.size == network.flows.size
  claim every i in 0..network.flows.size {
    is_fair(network.flows[i], result.flows[i].cents, line, cents)
  }

  flows = network.flows
  var amounts: List<Cents> = flows.map(flow => if flow.line == line { cents } else { flow.cents })
  typed: List<Cents> = flows.map(flow => flow.cents)
  var visited = Set<Text>()
  for flow in flows {
    invariant every i in 0..flows.size { is_fair(flows[i], amounts[i], line, cents) }

    if not visited.add(flow.from) { continue }

    // A place may stay as short as it was. For an income, that's the whole of what it paid.
    allowed = max(overspend(flows, typed, flow.from), 0)
    missing = overspend(flows, amounts, flow.from) - allowed
    if missing > 0 { trim(edit amounts, flows, flow.from, missing, line) }
  }

  network.with_amounts(amounts)
}

// The resized line gets just what was asked for, a fixed one keeps all it had, and no other grows.
spec fn is_fair(flow: Flow, amount: Int, resized_line: Int, asked: Int) -> Bool {
  if flow.line == resized_line { return amount == asked }
  if flow.is_fixed { amount == flow.cents } else { amount <= flow.cents }
}

fn overspend(flows: [Flow], amounts: [Cents], place: Str) -> Int {
  var total = 0
  for i, flow in flows {
    if flow.from == place { total += amounts[i] }
    if flow.to == place { total -= amounts[i] }
  }

  total
}

fn can_give(flow: Flow, place: Str, spared_line: Size) -> Bool {
  flow.from == place and not flow.is_fixed and flow.line != spared_line
}

fn trim(edit amounts: [Cents], flows: [Flow], place: Str, missing: Int, spared_line: Size) {
  require amounts.size == flows.size and missing > 0
  claim every i in 0..flows.size { amounts[i] <= (old amounts)[i] }
  claim every i in 0..flows.size {
    can_give(flows[i], place, spared_line) or amounts[i] == (old amounts)[i]
  }

  rooms: List<Int> = List.filled_by(flows.size, i => if can_give(flows[i], place, spared_line) {
    amounts[i]
  } else {
    0
  })

  cut = min(missing, rooms.sum())
  grain = grain_for(flows, rooms, cut)
  shares = split(cut / grain, rooms.map(room => room / grain))
  for i, share in shares { amounts[i] -= share * grain }
}

// Where the sums allow it, a monthly line is trimmed by twelve cents at a time, so that it can
// still be written by the month. The same goes for the other periods.
fn grain_for(flows: [Flow], rooms: [Int], cut: Int) -> Int {
  claim result >= 1

  var grain = 1
  for i, flow in flows {
    times = flow.period.times_a_year
    if rooms[i] > 0 and cut % times == 0 and rooms.all(room => room % times == 0) {
      grain = max(grain, times)
    }
  }

  grain
}
