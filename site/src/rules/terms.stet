// What each line asks for in a preview, and how little it can be left with.
import ./clashes { fit_together }
import ./commitments { are_parts_of, committed_parts, is_provided_for }
import ./line { Flow, Period }
import ./money { Cents }
import ./network { Network, runs_downhill }
import ./sums { amounts_in, amounts_out }
import ./worded { meet_needs, meets_need }

part proofs/terms

// `flows` and `committed` are those of the budget as typed, and `line` is tried at `cents`.
pub type Terms {
  pub readonly flows: List<Flow>,
  pub readonly committed: List<Cents>,
  pub readonly line: Size,
  pub readonly cents: Cents,
  pub readonly asked: List<Cents>,
  pub readonly least: List<Cents>,
}
  claim are_parts_of(@flows, @committed)
    and @asked.size == @flows.size
    and @least.size == @flows.size
  claim runs_downhill(@flows) and fit_together(@flows) and counts_as_fixed(@flows)
  claim every flow in @flows { is_provided_for(@flows, @committed, flow.to) }
  claim every i in 0..@flows.size { @least[i] <= @asked[i] }
  claim every i, flow in @flows {
    if flow.line == @line {
      flow.words is none and @asked[i] == @cents and @least[i] == @cents
    } else {
      match flow.words {
        none => @asked[i] == flow.cents and @least[i] == @committed[i]
        some(:as_needed) => meets_need(@flows, @asked, i) and meets_need(@flows, @least, i)

        // It gives way before any other branch, and is handed what's left once they're settled.
        some(:the_rest) => @asked[i] == @committed[i] and @least[i] == @committed[i]
      }
    }
  }

pub fn Terms.new(network: Network, line: Size, cents: Cents) -> Terms {
  claim result.line == line and result.cents == cents
  claim are_counted(result.flows, with_sum_on(network, line).flows)

  counted = as_counted(with_sum_on(network, line))
  flows = counted.flows
  committed = committed_parts(counted)
  var least: List<Cents> =
    List.filled_by(flows.size, i => if flows[i].line == line { cents } else { committed[i] })
  var asked: List<Cents> = List.filled_by(flows.size, i => {
    if flows[i].line == line or flows[i].words == :the_rest { least[i] } else { flows[i].cents }
  })

  meet_needs(edit asked, flows)
  meet_needs(edit least, flows)
  proof asks_at_least(flows, least, asked, 0)
  Terms { flows, committed, line, cents, asked, least }
}

// A line that's tried is a plain line of its present size, whether or not it was in words.
pub fn with_sum_on(network: Network, line: Size) -> Network {
  claim result.flows.size == network.flows.size and every i, flow in network.flows {
    result.flows[i] == Flow { ..flow, words: if flow.line == line { none } else { flow.words } }
  }

  network.amended(network.flows.map(flow => if flow.line == line {
    Flow { ..flow, words: none }
  } else {
    flow
  }))
}

// Other lines into a fork that's fed as needed count as fixed. And a line in words is rounded by
// the budget's usual period, so that the lines that it feeds can keep theirs when they're trimmed.
fn as_counted(network: Network) -> Network {
  claim are_counted(result.flows, network.flows) and counts_as_fixed(result.flows)

  flows = network.flows
  period = usual_period(flows)
  network.amended(flows.map(flow => {
    if flow.words is not none { return Flow { ..flow, period } }
    Flow {
      ..flow,
      is_fixed: flow.is_fixed or (is_fed_as_needed(flows, flow.to) and pays(flows, flow.to)),
    }
  }))
}

fn usual_period(flows: [Flow]) -> Period {
  Period.all.max_by(period => flows.count(it => it.words is none and it.period == period))
    else :year
}

fn is_fed_as_needed(flows: [Flow], place: Str) -> Bool {
  flows.any(flow => flow.words == :as_needed and flow.to == place)
}

fn pays(flows: [Flow], place: Str) -> Bool { flows.any(flow => flow.from == place) }

// What the claims above say.

pub spec fn are_counted(counted: [Flow], typed: [Flow]) -> Bool {
  counted.size == typed.size and every i, flow in typed {
    if flow.words is none {
      counted[i] == Flow { ..flow, is_fixed: flow.is_fixed or is_needy_fork(typed, flow.to) }
    } else {
      counted[i] == Flow { ..flow, period: counted[i].period }
    }
  }
}

pub spec fn is_needy_fork(flows: [Flow], place: Str) -> Bool {
  (any flow in flows { flow.words == :as_needed and flow.to == place })
    and (any flow in flows { flow.from == place })
}

pub spec fn counts_as_fixed(flows: [Flow]) -> Bool {
  every flow in flows {
    if flow.words is none and is_needy_fork(flows, flow.to) { flow.is_fixed }
  }
}
