// Puts a budget's flows in the order that water would reach them, or finds the circle that makes
// that impossible. Everything that's drawn comes from a Network, so a circle is never drawn.
import ./clashes { fit_together }
import ./line { Flow }
import ./money { Cents }

pub type Network { pub readonly flows: List<Flow> }
  claim runs_downhill(@flows) and fit_together(@flows)

// Each flow leads into the next, and the last leads into the first.
pub data Circle { flows: List<Flow> }

// Once money has left a place, none arrives there.
pub spec fn runs_downhill(flows: [Flow]) -> Bool {
  every later in 0..flows.size {
    every earlier in 0..=later { flows[later].to != flows[earlier].from }
  }
}

spec fn is_chain(steps: [Flow], flows: [Flow]) -> Bool {
  steps.size > 0
    and (every step in steps { flows.has(step) })
    and (every i in 1..steps.size { steps[i - 1].to == steps[i].from })
}

pub spec fn is_circle(steps: [Flow], flows: [Flow]) -> Bool {
  is_chain(steps, flows)
    and steps[steps.size - 1].to == steps[0].from
    and passes_no_place_twice(steps)
}

spec fn passes_no_place_twice(steps: [Flow]) -> Bool {
  every later in 0..steps.size {
    every earlier in 0..later { steps[earlier].to != steps[later].to }
  }
}

pub type Survey = downhill(Network) | circular(Circle)

pub fn survey(flows: [Flow]) -> Survey {
  proved require fit_together(flows)
  claim match result {
    :downhill(network) => is_permutation(network.flows, flows)
    :circular(circle) => is_circle(circle.flows, flows)
  }

  claim never panics
  claim terminates

  var ordered = List<Flow>(), waiting: List<Flow> = flows
  while not waiting.is_empty() {
    decreases waiting.size
    invariant is_permutation(ordered + waiting, flows) and runs_downhill(ordered)
    invariant every done in ordered { not is_fed(done, waiting) }

    ready = waiting.filter(flow => not is_fed(flow, waiting))
    if ready.is_empty() { return :circular(Circle { flows: find_circle(waiting) }) }
    ordered.extend(ready)
    waiting = waiting.filter(flow => is_fed(flow, waiting))
  }

  :downhill(Network { flows: ordered })
}

fn is_fed(flow: Flow, others: [Flow]) -> Bool { others.any(other => other.to == flow.from) }

// Every one of these flows is fed by another, so a walk upstream has to meet its own trail.
fn find_circle(flows: [Flow]) -> List<Flow> {
  require not flows.is_empty()
  proved require every flow in flows { is_fed(flow, flows) }
  claim is_circle(result, flows)

  var trail: List<Flow> = [flows[0]]
  loop {
    decreases flows.size - trail.size
    invariant is_chain(trail, flows) and passes_no_place_twice(trail) and trail.size <= flows.size

    source = trail[0].from
    if trail.find_where(step => step.to == source) is some(end) { return trail[..end + 1] }
    feeder = flows.first_where(flow => flow.to == source) else panic("a flow has no feeder")
    trail.insert(0, feeder)
    proof pigeonhole_in_range(trail, step => flows.find(step) else 0, 0, flows.size)
  }
}

// As in "Checking → Savings → Checking", starting from the line that was typed first.
pub fn Circle.name(self) -> Text {
  start = @flows.find_where(flow => @flows.all(other => flow.line <= other.line)) else 0
  steps = @flows[start..] + @flows[..start]
  "{steps[0].from} → {steps.map(step => step.to).join(" → ")}"
}

pub fn Network.empty() -> Network { Network { flows: [] } }

// The same connections, carrying other amounts.
pub fn Network.with_amounts(self, amounts: [Cents]) -> Network {
  require amounts.size == @flows.size
  claim result.flows.size == @flows.size
  claim every i in 0..@flows.size { result.flows[i] == Flow { ..@flows[i], cents: amounts[i] } }

  Network { flows: List.filled_by(@flows.size, i => Flow { ..@flows[i], cents: amounts[i] }) }
}

// The same connections, with some of their words dropped or their other details changed.
pub fn Network.amended(self, take flows: List<Flow>) -> Network {
  proved require flows.size == @flows.size and every i in 0..flows.size {
    flows[i].from == @flows[i].from
      and flows[i].to == @flows[i].to
      and (flows[i].words is none or flows[i].words == @flows[i].words)
  }

  claim result.flows == flows

  Network { flows }
}
