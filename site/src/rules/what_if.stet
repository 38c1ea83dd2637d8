// What would be left for everything else, if one line carried another amount.
//
// A fork that's left with less than it pays out drains its lagoon first. Then it trims the
// uncommitted parts of its other branches in proportion, and they pass the squeeze on downstream.
// Whatever is still missing is a shortfall. Extra money isn't spent, and pools where it arrives.
import ./commitments {
  are_parts_of, committed_parts, covers_its_bills, is_provided_for, paid, received,
}
import ./delta { typed_in, typed_out }
import ./line { Flow }
import ./money { Cents }
import ./network { Network }
import ./shares { is_shared_out, share_out }
import ./worded { overspend }

part proofs/what_if

pub fn resize(network: Network, line: Size, cents: Cents) -> Network {
  claim result.flows.size == network.flows.size
  claim every i in 0..network.flows.size {
    result.flows[i] == Flow { ..network.flows[i], cents: result.flows[i].cents }
  }

  spec parts = committed_parts(network)
  claim every i in 0..network.flows.size {
    is_fair(network.flows[i], parts[i], result.flows[i].cents, line, cents)
  }

  claim every flow in network.flows {
    gives_way(network.flows, parts, result.flows.map(it => it.cents), flow.from, line, cents)
  }

  // Widening a channel makes or deepens no shortfall, except at the place that it leaves.
  claim every flow in network.flows {
    if widens_elsewhere(network.flows, flow.from, line, cents) {
      unfed(result.flows, flow.from) <= unfed(network.flows, flow.from)
    }
  }

  flows = network.flows
  committed = committed_parts(network)
  var amounts: List<Cents> = flows.map(flow => if flow.line == line { cents } else { flow.cents })
  typed: List<Cents> = flows.map(flow => flow.cents)
  var visited = Set<Text>()
  for at, flow in flows {
    invariant amounts.size == flows.size
    invariant every i in 0..flows.size { is_fair(flows[i], committed[i], amounts[i], line, cents) }
    invariant every i in 0..at { visited.has(flows[i].from) }
    invariant every i in at..flows.size { not visited.has(flows[i].to) }
    invariant every i in 0..flows.size {
      visited.has(flows[i].from) or amounts[i] == wanted(flows[i], line, cents)
    }

    invariant every place in visited { gives_way(flows, committed, amounts, place, line, cents) }

    if not visited.add(flow.from) { continue }
    spec before = amounts
    settle(edit amounts, flows, typed, committed, flow.from, line, cents)
    prove every i in 0..flows.size {
      if flows[i].from == flow.from { i >= at }
    }

    prove every place in visited {
      if place != flow.from { gives_way(flows, committed, amounts, place, line, cents) }
    } by {
      stays_settled(flows, committed, before, amounts, place, line, cents)
    }
  }

  resized = network.with_amounts(amounts)
  prove resized.flows.map(it => it.cents) == amounts
  prove every flow in flows {
    if widens_elsewhere(flows, flow.from, line, cents) {
      unfed(resized.flows, flow.from) <= unfed(flows, flow.from)
    }
  } by {
    is_no_shorter(flows, committed, amounts, flow.from, line, cents)
    as_typed(flows, amounts, resized.flows, flow.from)
  }

  resized
}

fn settle(
  edit amounts: [Cents],
  flows: [Flow],
  typed: [Cents],
  committed: [Cents],
  place: Str,
  line: Size,
  cents: Cents,
) {
  proved require amounts.size == flows.size and typed == flows.map(flow => flow.cents)
  proved require are_parts_of(flows, committed)
  proved require every i in 0..flows.size {
    if flows[i].from == place {
      amounts[i] == wanted(flows[i], line, cents) and flows[i].to != place
    }
  }

  claim gives_way(flows, committed, amounts, place, line, cents)
  claim only_trims(old amounts, amounts, trimmed(flows, committed, place, line))

  // A place may stay as short as it was. For an income, that's the whole of what it paid.
  allowed = max(overspend(flows, typed, place), 0)
  missing = overspend(flows, amounts, place) - allowed
  if missing > 0 { trim(edit amounts, flows, committed, place, missing, line) }
  proof first_visit(flows, typed, old amounts, amounts, place, line, cents)
  prove trimmed(flows, committed, place, line).sum() >= 0
  prove if missing <= 0 { trimmed(flows, amounts, place, line).sum() == 0 }
}

fn is_other_branch(flow: Flow, place: Str, spared_line: Size) -> Bool {
  flow.from == place and flow.line != spared_line
}

fn trim(
  edit amounts: [Cents],
  flows: [Flow],
  committed: [Cents],
  place: Str,
  missing: Int,
  spared_line: Size,
) {
  require amounts.size == flows.size and missing > 0
  proved require are_parts_of(flows, committed)
  proved require every i in 0..flows.size {
    if is_other_branch(flows[i], place, spared_line) { amounts[i] == flows[i].cents }
  }

  spec uncommitted = trimmed(flows, committed, place, spared_line)
  spec due = min(missing, uncommitted.sum())
  claim paid(flows, amounts, place) == paid(flows, old amounts, place) - due
  claim is_shared_out(due, trimmed(flows, amounts, place, spared_line), uncommitted, flows)
  claim only_trims(old amounts, amounts, uncommitted)

  rooms: List<Int> = List.filled_by(flows.size, i => {
    if is_other_branch(flows[i], place, spared_line) { flows[i].cents - committed[i] } else { 0 }
  })

  prove rooms == uncommitted
  shares = share_out(min(missing, rooms.sum()), rooms, flows)
  for i, share in shares { amounts[i] -= share }
  prove shares == trimmed(flows, amounts, place, spared_line)
  proof pays_less(flows, old amounts, amounts, shares, place)
}

// What the claims above say.

// The resized line gets just what was asked for, and a fixed one keeps all it had. No other grows,
// or goes below its committed part.
spec fn is_fair(flow: Flow, committed: Int, amount: Int, resized_line: Int, asked: Int) -> Bool {
  if flow.line == resized_line { return amount == asked }
  if flow.is_fixed { amount == flow.cents } else { committed <= amount <= flow.cents }
}

spec fn widens_elsewhere(flows: [Flow], place: Str, line: Int, asked: Int) -> Bool {
  every flow in flows {
    if flow.line == line { asked >= flow.cents and flow.from != place }
  }
}

// This is a fork's shortfall, or an income's own money.
spec fn unfed(flows: [Flow], place: Str) -> Int {
  max(typed_out(flows, place) - typed_in(flows, place), 0)
}

// A place trims just what it can't pay, as far as the uncommitted parts of its other branches go,
// and each of those bears a share in proportion to its size.
spec fn gives_way(
  flows: [Flow],
  committed: [Cents],
  amounts: [Cents],
  place: Str,
  line: Int,
  asked: Int,
) -> Bool {
  opaque

  if committed.size != flows.size or amounts.size != flows.size { return false }
  bills = flows.sum(flow => if flow.from == place { wanted(flow, line, asked) } else { 0 })
  means = received(flows, amounts, place) + unfed(flows, place)
  uncommitted = trimmed(flows, committed, place, line)
  cut = min(max(bills - means, 0), uncommitted.sum())
  paid(flows, amounts, place) == bills - cut
    and is_shared_out(cut, trimmed(flows, amounts, place, line), uncommitted, flows)
}

spec fn wanted(flow: Flow, line: Int, asked: Int) -> Int {
  if flow.line == line { asked } else { flow.cents }
}

// What each of a place's other branches gives up if it's left with these amounts, and 0 for the
// rest of the lines.
spec fn trimmed(flows: [Flow], amounts: [Cents], place: Str, line: Int) -> [Int] {
  require amounts.size == flows.size

  range_list(0, flows.size).map(i => {
    if flows[i].from == place and flows[i].line != line { flows[i].cents - amounts[i] } else { 0 }
  })
}

spec fn only_trims(before: [Cents], after: [Cents], rooms: [Int]) -> Bool {
  before.size == rooms.size
    and after.size == rooms.size
    and every i in 0..rooms.size { 0 <= before[i] - after[i] <= rooms[i] }
}
