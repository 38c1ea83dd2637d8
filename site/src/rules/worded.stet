// Works out the lines whose amounts are in words.
//
// An "as needed" line depends only on lines further downstream, and "the rest" on those and on
// lines further upstream. So one pass up the river and one back down settle them all.
import ./commitments { paid, received }
import ./delta { typed_in, typed_out }
import ./line { Flow }
import ./money { Cents, max_cents }
import ./network { Network }

pub fn work_out(network: Network) -> Network {
  claim is_worked_out(result.flows)
  claim result.flows.size == network.flows.size and every i, flow in network.flows {
    result.flows[i] == Flow { ..flow, cents: result.flows[i].cents }
      and (if flow.words is none { result.flows[i].cents == flow.cents })
  }

  flows = network.flows
  var amounts: List<Cents> = flows.map(flow => flow.cents)
  meet_needs(edit amounts, flows)
  for i, flow in flows {
    if flow.words == :the_rest { amounts[i] = rest_for(flows, amounts, i) }
  }

  network.with_amounts(amounts)
}

// Gives each "as needed" line what its fork pays out of these amounts, less its other lines in.
pub fn meet_needs(edit amounts: [Cents], flows: [Flow]) {
  for i, flow in reverse flows {
    if flow.words != :as_needed { continue }
    amounts[i] = carried(amounts[i] + overspend(flows, amounts, flow.to))
  }
}

// What enters the place that a line leaves, less its other lines out.
pub fn rest_for(flows: [Flow], amounts: [Cents], index: Size) -> Cents {
  carried(amounts[index] - overspend(flows, amounts, flows[index].from))
}

// A line in words stops at $0, and at the most that any line can carry.
fn carried(cents: Int) -> Cents { cents.clamp(0, max_cents) }

pub fn overspend(flows: [Flow], amounts: [Cents], place: Str) -> Int {
  proved require amounts.size == flows.size
  claim result == paid(flows, amounts, place) - received(flows, amounts, place)

  var total = 0
  for i, flow in flows {
    if flow.from == place { total += amounts[i] }
    if flow.to == place { total -= amounts[i] }
  }

  total
}

// What the claims above say.

pub spec fn is_worked_out(flows: [Flow]) -> Bool {
  every flow in flows {
    (if flow.words == :as_needed {
      is_carried(flow.cents, typed_out(flows, flow.to) - (typed_in(flows, flow.to) - flow.cents))
    })
      and (if flow.words == :the_rest {
        is_carried(
          flow.cents,
          typed_in(flows, flow.from) - (typed_out(flows, flow.from) - flow.cents),
        )
      })
  }
}

pub spec fn is_carried(cents: Int, by_the_rule: Int) -> Bool {
  cents == min(max(by_the_rule, 0), 100_000_000_000)
}

pub spec fn meets_need(flows: [Flow], amounts: [Cents], index: Int) -> Bool {
  require amounts.size == flows.size and 0 <= index < flows.size

  fork = flows[index].to
  is_carried(
    amounts[index],
    paid(flows, amounts, fork) - (received(flows, amounts, fork) - amounts[index]),
  )
}

pub spec fn takes_rest(flows: [Flow], amounts: [Cents], index: Int) -> Bool {
  require amounts.size == flows.size and 0 <= index < flows.size

  fork = flows[index].from
  is_carried(
    amounts[index],
    received(flows, amounts, fork) - (paid(flows, amounts, fork) - amounts[index]),
  )
}
