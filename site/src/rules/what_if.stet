// What would be left for everything else, if one line carried another amount.
//
// First the "as needed" lines follow it, which takes the cost upstream to its payer. A fork that's
// left with less than it pays out then drains its lagoon, or "the rest". Then it trims the
// uncommitted parts of its other branches in proportion, and they pass the squeeze on downstream.
// Whatever is still missing is a shortfall. Extra money pools where it arrives, unless "the rest"
// takes it on.
import ./commitments { paid, received }
import ./delta { typed_in, typed_out }
import ./line { Flow }
import ./money { Cents, max_cents }
import ./network { Network }
import ./shares { is_shared_out, share_out }
import ./terms { Terms, with_sum_on }
import ./worded { is_worked_out, overspend, rest_for }

pub fn resize(network: Network, line: Size, cents: Cents) -> Network {
  spec typed = with_sum_on(network, line).flows
  claim result.flows.size == typed.size
  claim every i in 0..typed.size {
    result.flows[i] == Flow { ..typed[i], cents: result.flows[i].cents }
  }

  claim is_worked_out(result.flows)

  spec terms = Terms(network, line, cents)
  claim every i in 0..typed.size {
    if typed[i].words is none {
      is_fair(terms.flows[i], terms.committed[i], result.flows[i].cents, line, cents)
    }
  }

  claim every flow in typed {
    gives_way(terms, result.flows.map(it => it.cents), flow.from)
  }

  // Widening a channel makes or deepens no shortfall, except where its cost is borne.
  claim if is_worked_out(typed) and widens(typed, line, cents) {
    every flow in typed {
      bears_cost(typed, flow.from, line, typed.size)
        or draws_a_billion(result.flows, flow.from)
        or unfed(result.flows, flow.from) <= unfed(typed, flow.from)
    }
  }

  with_sum_on(network, line).with_amounts(settle_all(Terms(network, line, cents)))
}

fn settle_all(terms: Terms) -> List<Cents> {
  flows = terms.flows
  typed: List<Cents> = flows.map(flow => flow.cents)
  var amounts = terms.asked, visited = Set<Text>()
  for flow in flows {
    if visited.add(flow.from) { settle(edit amounts, terms, typed, flow.from) }
  }

  amounts
}

fn settle(edit amounts: [Cents], terms: Terms, typed: [Cents], place: Str) {
  flows = terms.flows

  // A place may stay as short as it was. For an income, that's the whole of what it paid.
  allowed = if can_draw_more(flows, amounts, place) {
    0
  } else {
    max(overspend(flows, typed, place), 0)
  }

  missing = overspend(flows, amounts, place) - allowed
  if missing > 0 { trim(edit amounts, terms, place, missing) }
  rest = flows.find_where(flow => flow.words == :the_rest and flow.from == place) else return
  amounts[rest] = rest_for(flows, amounts, rest)
}

// Such a place can't be left short, since its "as needed" line would then have to grow again.
fn can_draw_more(flows: [Flow], amounts: [Cents], place: Str) -> Bool {
  need = flows.find_where(flow => flow.words == :as_needed and flow.to == place) else return false
  amounts[need] < max_cents
}

fn trim(edit amounts: [Cents], terms: Terms, place: Str, missing: Int) {
  flows = terms.flows
  rooms: List<Int> = List.filled_by(flows.size, i => {
    if flows[i].from == place { terms.asked[i] - terms.least[i] } else { 0 }
  })

  shares = share_out(min(missing, rooms.sum()), rooms, flows)
  for i, share in shares { amounts[i] -= share }
}

// What the claims above say.

// The resized line gets just what was asked for, and a fixed one keeps all it had. No other line
// with a sum grows, or goes below its committed part.
spec fn is_fair(flow: Flow, committed: Int, amount: Int, resized_line: Int, asked: Int) -> Bool {
  if flow.line == resized_line { return amount == asked }
  if flow.is_fixed { amount == flow.cents } else { committed <= amount <= flow.cents }
}

spec fn widens(flows: [Flow], line: Int, asked: Int) -> Bool {
  every flow in flows {
    if flow.line == line { asked >= flow.cents }
  }
}

// The place is the payer, or is reached from there by "the rest" alone, among the first `count`
// flows.
spec fn bears_cost(flows: [Flow], place: Str, line: Int, count: Int) -> Bool {
  decreases count

  is_payer(flows, place, line) or any i in 0..min(count, flows.size) {
    flows[i].words == :the_rest
      and flows[i].to == place
      and bears_cost(flows, flows[i].from, line, i)
  }
}

spec fn is_payer(flows: [Flow], place: Str, line: Int) -> Bool {
  (every flow in flows { flow.words != :as_needed or flow.to != place })
    and (any i in 0..flows.size { flows[i].from == place and carries_cost(flows, i, line) })
}

// The flow is the tried line, or leads to it by "as needed" lines alone.
spec fn carries_cost(flows: [Flow], index: Int, line: Int) -> Bool {
  decreases flows.size - index

  flow = flows.get(index) else return false
  flow.line == line
    or (flow.words == :as_needed and any next in index + 1..flows.size {
      flows[next].from == flow.to and carries_cost(flows, next, line)
    })
}

spec fn draws_a_billion(flows: [Flow], place: Str) -> Bool {
  any flow in flows {
    flow.words == :as_needed and flow.to == place and flow.cents == 100_000_000_000
  }
}

// This is a fork's shortfall, or an income's own money.
spec fn unfed(flows: [Flow], place: Str) -> Int {
  max(typed_out(flows, place) - typed_in(flows, place), 0)
}

// A place trims just what it can't pay, as far as the uncommitted parts of its other branches go,
// and each of those bears a share in proportion to its size.
spec fn gives_way(terms: Terms, amounts: [Cents], place: Str) -> Bool {
  opaque

  flows = terms.flows
  if amounts.size != flows.size { return false }
  means = received(flows, amounts, place) + allowance(flows, amounts, place)
  uncommitted = trimmed(terms, terms.least, place)
  cut = min(max(paid(flows, terms.asked, place) - means, 0), uncommitted.sum())
  is_shared_out(cut, trimmed(terms, amounts, place), uncommitted, flows)
}

// A shortfall that a place already had isn't charged to its branches, unless it's fed as needed
// and that line isn't full.
spec fn allowance(flows: [Flow], amounts: [Cents], place: Str) -> Int {
  require amounts.size == flows.size

  has_room = any i in 0..flows.size {
    flows[i].words == :as_needed and flows[i].to == place and amounts[i] < 100_000_000_000
  }

  if has_room { 0 } else { unfed(flows, place) }
}

// What each of a place's branches gives up if it's left with these amounts, with 0 for "the rest"
// and for the lines of other places.
spec fn trimmed(terms: Terms, amounts: [Cents], place: Str) -> [Int] {
  require amounts.size == terms.flows.size

  range_list(0, terms.flows.size).map(i => {
    flow = terms.flows[i]
    if flow.from == place and flow.words != :the_rest { terms.asked[i] - amounts[i] } else { 0 }
  })
}
