// Works out the lines whose amounts are in words.
//
// An "as needed" line depends only on lines further downstream, and "the rest" on those and on
// lines further upstream. So one pass up the river and one back down settle them all.
import ./clashes { fit_together }
import ./line { Flow }
import ./money { Cents, max_cents }
import ./network { Network, runs_downhill }
import ./sums { amounts_in, amounts_out, flows_in, flows_out }

part proofs/worded

pub fn work_out(network: Network) -> Network {
  claim flows_obey_words(result.flows)
  claim result.flows.size == network.flows.size and every i, flow in network.flows {
    result.flows[i] == Flow { ..flow, cents: result.flows[i].cents }
      and (if flow.words is none { result.flows[i].cents == flow.cents })
  }

  flows = network.flows
  var amounts: List<Cents> = flows.map(flow => flow.cents)
  meet_needs(edit amounts, flows)
  for at, flow in flows {
    invariant every i in 0..flows.size {
      if flows[i].words is none { amounts[i] == flows[i].cents }
    }

    invariant every i in 0..flows.size {
      if flows[i].words == :as_needed { meets_need(flows, amounts, i) }
    }

    invariant every i in 0..at {
      if flows[i].words == :the_rest { takes_rest(flows, amounts, i) }
    }

    if flow.words != :the_rest { continue }
    spec before = amounts
    take_rest(edit amounts, flows, at)
    prove every i in 0..flows.size {
      if flows[i].words == :as_needed { meets_need(flows, amounts, i) }
    } by {
      same_sums(flows, before, amounts, flows[i].to)
    }

    prove every i in 0..at {
      if flows[i].words == :the_rest { takes_rest(flows, amounts, i) }
    } by {
      same_sums(flows, before, amounts, flows[i].from)
    }
  }

  worked_out = network.with_amounts(amounts)
  proof writing_in_keeps_words(flows, amounts, worked_out.flows)
  worked_out
}

// Gives each "as needed" line what its fork pays out of these amounts, less its other lines in.
pub fn meet_needs(edit amounts: [Cents], flows: [Flow]) {
  proved require amounts.size == flows.size and runs_downhill(flows) and fit_together(flows)
  claim every i in 0..flows.size {
    if flows[i].words == :as_needed {
      meets_need(flows, amounts, i)
    } else {
      amounts[i] == old amounts[i]
    }
  }

  for at, flow in reverse flows {
    // A line that has had its turn stays right, since no line further upstream leaves its fork.
    invariant every i in at..flows.size {
      if flows[i].words == :as_needed { meets_need(flows, amounts, i) }
    }

    invariant every i in 0..flows.size {
      flows[i].words == :as_needed or amounts[i] == old amounts[i]
    }

    if flow.words != :as_needed { continue }
    spec before = amounts
    amounts[at] = carried(amounts[at] + overspend(flows, amounts, flow.to))
    proof changes_one(flows, before, amounts, at, flow.to)
    prove every i in at + 1..flows.size {
      if flows[i].words == :as_needed { meets_need(flows, amounts, i) }
    } by {
      same_sums(flows, before, amounts, flows[i].to)
    }
  }
}

// Gives a line what enters the place that it leaves, less that place's other lines out.
pub fn take_rest(edit amounts: [Cents], flows: [Flow], index: Size) {
  proved require index < flows.size == amounts.size and flows[index].from != flows[index].to
  claim takes_rest(flows, amounts, index)
  claim every i in 0..flows.size { i == index or amounts[i] == old amounts[i] }

  amounts[index] = carried(amounts[index] - overspend(flows, amounts, flows[index].from))
  proof changes_one(flows, old amounts, amounts, index, flows[index].from)
}

// A line in words stops at $0, and at the most that any line can carry.
fn carried(cents: Int) -> Cents { cents.clamp(0, max_cents) }

pub fn overspend(flows: [Flow], amounts: [Cents], place: Str) -> Int {
  proved require amounts.size == flows.size
  claim result == amounts_out(flows, amounts, place) - amounts_in(flows, amounts, place)

  var total = 0
  for i, flow in flows {
    if flow.from == place { total += amounts[i] }
    if flow.to == place { total -= amounts[i] }
  }

  total
}

// The sums decide what the lines in words carry. So a preview that's worked out is kept whole by
// writing just its sums.
pub proof fn sums_decide(shown: Network, kept: Network) {
  require flows_obey_words(shown.flows) and flows_obey_words(kept.flows)
  require kept.flows.size == shown.flows.size and every i, flow in shown.flows {
    (kept.flows[i].from, kept.flows[i].to, kept.flows[i].words) == (flow.from, flow.to, flow.words)
      and (if flow.words is none { kept.flows[i].cents == flow.cents })
  }

  claim every i, flow in shown.flows { kept.flows[i].cents == flow.cents }

  spec first = shown.flows.map(flow => flow.cents)
  spec second = kept.flows.map(flow => flow.cents)
  writing_in_keeps_words(shown.flows, first, shown.flows)
  writing_in_keeps_words(shown.flows, second, kept.flows)
  needs_agree(shown.flows, first, second, 0)
  rests_agree(shown.flows, first, second, first.size)
}

// What the claims above say.

// Each line in words carries what its rule gives. Like the sums, this has one shape for flows and
// one for amounts beside them, and `writing_in_keeps_words` proves that the two agree.
pub spec fn flows_obey_words(flows: [Flow]) -> Bool {
  every flow in flows {
    (if flow.words == :as_needed {
      is_carried(flow.cents, flows_out(flows, flow.to) - (flows_in(flows, flow.to) - flow.cents))
    })
      and (if flow.words == :the_rest {
        is_carried(
          flow.cents,
          flows_in(flows, flow.from) - (flows_out(flows, flow.from) - flow.cents),
        )
      })
  }
}

pub spec fn amounts_obey_words(flows: [Flow], amounts: [Cents]) -> Bool {
  amounts.size == flows.size and every i in 0..flows.size {
    (if flows[i].words == :as_needed { meets_need(flows, amounts, i) })
      and (if flows[i].words == :the_rest { takes_rest(flows, amounts, i) })
  }
}

pub spec fn is_carried(cents: Int, by_the_rule: Int) -> Bool {
  cents == min(max(by_the_rule, 0), 100_000_000_000)
}

pub spec fn meets_need(flows: [Flow], amounts: [Cents], index: Int) -> Bool {
  require amounts.size == flows.size and 0 <= index < flows.size

  fork = flows[index].to
  is_carried(
    amounts[index],
    amounts_out(flows, amounts, fork) - (amounts_in(flows, amounts, fork) - amounts[index]),
  )
}

pub spec fn takes_rest(flows: [Flow], amounts: [Cents], index: Int) -> Bool {
  require amounts.size == flows.size and 0 <= index < flows.size

  fork = flows[index].from
  is_carried(
    amounts[index],
    amounts_in(flows, amounts, fork) - (amounts_out(flows, amounts, fork) - amounts[index]),
  )
}
