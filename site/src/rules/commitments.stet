// The part of each line that's on its way to a fixed bill, which a preview doesn't trim.
import ./line { Flow }
import ./money { Cents }
import ./network { Network }
import ./shares { is_shared_out, share_out }
import ./sums { amounts_in, amounts_out, flows_in }

part proofs/commitments

// The result has an amount for each of the network's flows, in their order.
pub fn committed_parts(network: Network) -> List<Cents> {
  claim are_parts_of(network.flows, result)
  claim every flow in network.flows { is_provided_for(network.flows, result, flow.to) }

  flows = network.flows
  var parts: List<Cents> = flows.map(flow => if flow.is_fixed { flow.cents } else { 0 })
  var visited = Set<Text>()
  for at, flow in reverse flows {
    invariant every i in at..flows.size { visited.has(flows[i].to) }
    invariant every i in 0..at { not visited.has(flows[i].from) }
    invariant every i in 0..flows.size {
      visited.has(flows[i].to) or flows[i].is_fixed or parts[i] == 0
    }

    invariant every place in visited { is_provided_for(flows, parts, place) }

    if visited.has(flow.to) { continue }
    spec before = parts
    provide_for(edit parts, flows, flow.to)

    prove every place in visited { is_provided_for(flows, parts, place) } by {
      stays_provided_for(flows, before, parts, place)
    }

    visited.add(flow.to)
  }

  parts
}

// Nothing leaves spending, so it needs nothing.
fn provide_for(edit parts: [Cents], flows: [Flow], place: Str) {
  proved require are_parts_of(flows, parts)
  proved require every i in 0..flows.size {
    if flows[i].to == place {
      flows[i].from != place and (flows[i].is_fixed or parts[i] == 0)
    }
  }

  claim are_parts_of(flows, parts) and is_provided_for(flows, parts, place)
  claim every i in 0..flows.size { flows[i].to == place or parts[i] == old parts[i] }

  var need = 0
  for i, flow in flows {
    if flow.from == place { need += parts[i] }
    if flow.to == place and flow.is_fixed { need -= flow.cents }
  }

  prove need == amounts_out(flows, parts, place) - fixed_in(flows, place)
  feeders: List<Int> =
    flows.map(flow => if flow.to == place and not flow.is_fixed { flow.cents } else { 0 })
  shares = share_out(min(max(need, 0), feeders.sum()), feeders, flows)
  for i, share in shares { parts[i] += share }

  prove feeders == feeding(flows, flows.map(flow => flow.cents), place)
  prove shares == feeding(flows, parts, place)
  prove amounts_out(flows, parts, place) == amounts_out(flows, old parts, place)
}

// No bill is a cent short. As much is committed into a place as out of it, unless that's more than
// all that enters it.
pub proof fn covers_its_bills(flows: [Flow], parts: [Cents], place: Str) {
  require are_parts_of(flows, parts) and is_provided_for(flows, parts, place)
  claim amounts_in(flows, parts, place)
    >= min(amounts_out(flows, parts, place), flows_in(flows, place))

  fixed_and_feeding(flows, flows.map(flow => flow.cents), place)
}

// What the claims above say.

// No part is more than its line, and a fixed line is wholly committed.
pub spec fn are_parts_of(flows: [Flow], parts: [Cents]) -> Bool {
  parts.size == flows.size and every i in 0..flows.size {
    if flows[i].is_fixed { parts[i] == flows[i].cents } else { parts[i] <= flows[i].cents }
  }
}

// A place needs the committed parts that leave it, less the fixed lines that enter it. The other
// lines that enter it share that in proportion, as far as they go.
pub spec fn is_provided_for(flows: [Flow], parts: [Cents], place: Str) -> Bool {
  opaque

  if parts.size != flows.size { return false }
  need = max(amounts_out(flows, parts, place) - fixed_in(flows, place), 0)
  whole = feeding(flows, flows.map(flow => flow.cents), place)
  is_shared_out(min(need, whole.sum()), feeding(flows, parts, place), whole, flows)
}

spec fn fixed_in(flows: [Flow], place: Str) -> Int {
  flows.sum(flow => if flow.to == place and flow.is_fixed { flow.cents } else { 0 })
}

// The amounts of the lines that enter a place and aren't fixed, with 0 for the other lines.
spec fn feeding(flows: [Flow], amounts: [Cents], place: Str) -> [Int] {
  require amounts.size == flows.size

  range_list(0, flows.size)
    .map(i => if flows[i].to == place and not flows[i].is_fixed { amounts[i] } else { 0 })
}
