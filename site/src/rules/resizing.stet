// What would be left for everything else, if one line carried another amount.
//
// First the "as needed" lines follow it, which takes the cost upstream to its payer. A fork that's
// left with less than it pays out then drains its lagoon, or "the rest". Then it trims the
// uncommitted parts of its other branches in proportion, and they pass the squeeze on downstream.
// Whatever is still missing is a shortfall. Extra money pools where it arrives, unless "the rest"
// takes it on.
import ./clashes { fit_together }
import ./commitments { covers_its_bills }
import ./line { Flow }
import ./money { Cents, max_cents }
import ./network { Network }
import ./shares { is_shared_out, share_out }
import ./sums { amounts_in, amounts_out, flows_in, flows_out }
import ./terms { Terms, needs_nothing, others_bring_less, with_sum_on }
import ./worded {
  amounts_obey_words, are_written_in, flows_obey_words, meets_need, overspend, same_sums, take_rest,
  takes_rest, writing_in_keeps_sums, writing_in_keeps_words,
}

part proofs/resizing

pub fn resize(network: Network, line: Size, cents: Cents) -> Network {
  spec typed = with_sum_on(network, line).flows
  claim result.flows.size == typed.size
  claim every i in 0..typed.size {
    result.flows[i] == Flow { ..typed[i], cents: result.flows[i].cents }
  }

  claim flows_obey_words(result.flows)

  spec terms = Terms(network, line, cents)
  claim every i in 0..typed.size {
    if typed[i].words is none {
      is_fair(terms.flows[i], terms.committed[i], result.flows[i].cents, line, cents)
    }
  }

  claim every flow in typed {
    gives_way(terms, result.flows.map(it => it.cents), flow.from)
  }

  // Widening a channel makes or deepens no shortfall, except where its cost is borne.
  claim if flows_obey_words(network.flows) and widens(network.flows, line, cents) {
    every flow in network.flows {
      bears_cost(terms.flows, flow.from, line, typed.size)
        or draws_a_billion(result.flows, flow.from)
        or unfed(result.flows, flow.from) <= unfed(network.flows, flow.from)
    }
  }

  agreed = Terms(network, line, cents)
  amounts = settle_all(agreed)
  resized = with_sum_on(network, line).with_amounts(amounts)
  prove resized.flows.map(it => it.cents) == amounts
  proof all_obey(agreed, amounts, resized.flows)
  proof is_no_shorter(agreed, amounts, network.flows, resized.flows)
  resized
}

fn settle_all(terms: Terms) -> List<Cents> {
  claim are_settled(terms, result)

  flows = terms.flows
  typed: List<Cents> = flows.map(flow => flow.cents)
  var amounts = terms.asked, visited = Set<Text>()
  for at, flow in flows {
    invariant are_in_bounds(terms, amounts)
    invariant every i in 0..at { visited.has(flows[i].from) }
    invariant every i in at..flows.size { not visited.has(flows[i].to) }
    invariant every i in 0..flows.size {
      visited.has(flows[i].from) or amounts[i] == terms.asked[i]
    }

    invariant every place in visited { is_settled(terms, amounts, place) }

    if not visited.add(flow.from) { continue }
    spec before = amounts
    settle(edit amounts, terms, typed, flow.from)
    prove every i in 0..flows.size {
      if flows[i].from == flow.from { i >= at }
    }

    prove every place in visited {
      if place != flow.from { is_settled(terms, amounts, place) }
    } by {
      stays_settled(terms, before, amounts, place)
    }
  }

  amounts
}

fn settle(edit amounts: [Cents], terms: Terms, typed: [Cents], place: Str) {
  proved require are_in_bounds(terms, amounts) and typed == terms.flows.map(flow => flow.cents)
  proved require every i in 0..amounts.size {
    if terms.flows[i].from == place { amounts[i] == terms.asked[i] }
  }

  claim is_settled(terms, amounts, place) and are_in_bounds(terms, amounts)
  claim every i in 0..amounts.size { terms.flows[i].from == place or amounts[i] == old amounts[i] }

  flows = terms.flows

  // A place may stay as short as it was. For an income, that's the whole of what it paid.
  allowed = if can_draw_more(flows, amounts, place) {
    0
  } else {
    max(overspend(flows, typed, place), 0)
  }

  missing = overspend(flows, amounts, place) - allowed
  proof writing_in_keeps_sums(flows, typed, flows, place)
  prove amounts_out(flows, amounts, place) == amounts_out(flows, terms.asked, place)
  trim(edit amounts, terms, place, max(missing, 0))
  proof has_same_means(flows, old amounts, amounts, place)

  rest = flows.find_where(flow => flow.words == :the_rest and flow.from == place) else return
  spec before = amounts
  take_rest(edit amounts, flows, rest)
  proof still_gives_way(terms, before, amounts, place)
}

// Such a place can't be left short, since its "as needed" line would then have to grow again.
fn can_draw_more(flows: [Flow], amounts: [Cents], place: Str) -> Bool {
  proved require amounts.size == flows.size and fit_together(flows)
  claim result == has_room_to_draw(flows, amounts, place)

  need = flows.find_where(flow => flow.words == :as_needed and flow.to == place) else return false
  amounts[need] < max_cents
}

fn trim(edit amounts: [Cents], terms: Terms, place: Str, missing: Int) {
  proved require are_in_bounds(terms, amounts) and missing >= 0
  proved require every i in 0..amounts.size {
    if terms.flows[i].from == place { amounts[i] == terms.asked[i] }
  }

  spec uncommitted = trimmed(terms, terms.least, place)
  claim is_shared_out(
    min(missing, uncommitted.sum()),
    trimmed(terms, amounts, place),
    uncommitted,
    terms.flows,
  )
  claim are_in_bounds(terms, amounts)
  claim every i in 0..amounts.size { terms.flows[i].from == place or amounts[i] == old amounts[i] }

  flows = terms.flows
  rooms: List<Int> = List.filled_by(flows.size, i => {
    if flows[i].from == place { terms.asked[i] - terms.least[i] } else { 0 }
  })

  prove rooms == uncommitted
  shares = share_out(min(missing, rooms.sum()), rooms, flows)
  for i, share in shares { amounts[i] -= share }
}

// What the claims above say.

// The resized line gets just what was asked for, and a fixed one keeps all it had. No other line
// with a sum grows, or goes below its committed part.
spec fn is_fair(flow: Flow, committed: Int, amount: Int, resized_line: Int, asked: Int) -> Bool {
  if flow.line == resized_line { return amount == asked }
  if flow.is_fixed { amount == flow.cents } else { committed <= amount <= flow.cents }
}

spec fn widens(flows: [Flow], line: Int, asked: Int) -> Bool {
  every flow in flows {
    if flow.line == line { asked >= flow.cents }
  }
}

// The place is the payer, or is reached from there by "the rest" alone, among the first `count`
// flows.
spec fn bears_cost(flows: [Flow], place: Str, line: Int, count: Int) -> Bool {
  decreases count

  is_payer(flows, place, line) or any i in 0..min(count, flows.size) {
    flows[i].words == :the_rest
      and flows[i].to == place
      and bears_cost(flows, flows[i].from, line, i)
  }
}

spec fn is_payer(flows: [Flow], place: Str, line: Int) -> Bool {
  (every flow in flows { flow.words != :as_needed or flow.to != place })
    and (any i in 0..flows.size { flows[i].from == place and carries_cost(flows, i, line) })
}

// The flow is the tried line, or leads to it by "as needed" lines alone.
spec fn carries_cost(flows: [Flow], index: Int, line: Int) -> Bool {
  decreases flows.size - index

  flow = flows.get(index) else return false
  flow.line == line
    or (flow.words == :as_needed and any next in index + 1..flows.size {
      flows[next].from == flow.to and carries_cost(flows, next, line)
    })
}

spec fn draws_a_billion(flows: [Flow], place: Str) -> Bool {
  any flow in flows {
    flow.words == :as_needed and flow.to == place and flow.cents == 100_000_000_000
  }
}

// This is a fork's shortfall, or an income's own money.
spec fn unfed(flows: [Flow], place: Str) -> Int {
  max(flows_out(flows, place) - flows_in(flows, place), 0)
}

// A place trims just what it can't pay, as far as the uncommitted parts of its other branches go,
// and each of those bears a share in proportion to its size.
spec fn gives_way(terms: Terms, amounts: [Cents], place: Str) -> Bool {
  opaque

  flows = terms.flows
  if amounts.size != flows.size { return false }
  means = amounts_in(flows, amounts, place) + allowance(flows, amounts, place)
  uncommitted = trimmed(terms, terms.least, place)
  cut = min(max(amounts_out(flows, terms.asked, place) - means, 0), uncommitted.sum())
  is_shared_out(cut, trimmed(terms, amounts, place), uncommitted, flows)
}

// A shortfall that a place already had isn't charged to its branches, unless it's fed as needed
// and that line isn't full.
spec fn allowance(flows: [Flow], amounts: [Cents], place: Str) -> Int {
  require amounts.size == flows.size

  if has_room_to_draw(flows, amounts, place) { 0 } else { unfed(flows, place) }
}

spec fn has_room_to_draw(flows: [Flow], amounts: [Cents], place: Str) -> Bool {
  require amounts.size == flows.size

  any i in 0..flows.size {
    flows[i].words == :as_needed and flows[i].to == place and amounts[i] < 100_000_000_000
  }
}

// What each of a place's branches gives up if it's left with these amounts, with 0 for "the rest"
// and for the lines of other places.
spec fn trimmed(terms: Terms, amounts: [Cents], place: Str) -> [Int] {
  require amounts.size == terms.flows.size

  range_list(0, terms.flows.size).map(i => {
    flow = terms.flows[i]
    if flow.from == place and flow.words != :the_rest { terms.asked[i] - amounts[i] } else { 0 }
  })
}
