// Works out the lines whose amounts are in words.
//
// An "as needed" line depends only on lines further downstream, and "the rest" on those and on
// lines further upstream. So one pass up the river and one back down settle them all.
import ./commitments { paid, received }
import ./line { Flow }
import ./money { Cents, max_cents }
import ./network { Network }

pub fn work_out(network: Network) -> Network {
  flows = network.flows
  var amounts: List<Cents> = flows.map(flow => flow.cents)
  meet_needs(edit amounts, flows)
  for i, flow in flows {
    if flow.words == :the_rest { amounts[i] = rest_for(flows, amounts, i) }
  }

  network.with_amounts(amounts)
}

// Gives each "as needed" line what its fork pays out of these amounts, less its other lines in.
pub fn meet_needs(edit amounts: [Cents], flows: [Flow]) {
  for i, flow in reverse flows {
    if flow.words != :as_needed { continue }
    amounts[i] = carried(amounts[i] + overspend(flows, amounts, flow.to))
  }
}

// What enters the place that a line leaves, less its other lines out.
pub fn rest_for(flows: [Flow], amounts: [Cents], index: Size) -> Cents {
  carried(amounts[index] - overspend(flows, amounts, flows[index].from))
}

// A line in words stops at $0, and at the most that any line can carry.
fn carried(cents: Int) -> Cents { cents.clamp(0, max_cents) }

pub fn overspend(flows: [Flow], amounts: [Cents], place: Str) -> Int {
  proved require amounts.size == flows.size
  claim result == paid(flows, amounts, place) - received(flows, amounts, place)

  var total = 0
  for i, flow in flows {
    if flow.from == place { total += amounts[i] }
    if flow.to == place { total -= amounts[i] }
  }

  total
}
