part of terms

// What enters a place by its other lines is no more, if each of them is no more.
pub proof fn others_bring_less(flows: [Flow], low: [Cents], high: [Cents], index: Int) {
  require low.size == flows.size and high.size == flows.size and 0 <= index < flows.size

  spec place = flows[index].to

  require every i in 0..flows.size {
    if i != index and flows[i].to == place { low[i] <= high[i] }
  }

  claim amounts_in(flows, low, place) - low[index] <= amounts_in(flows, high, place) - high[index]

  spec evened = low.with_item_at(index, high[index])
  worded.changes_one(flows, low, evened, index, place)
}

// A fork needs no less to pay all that's asked of it than to pay the least.
proof fn asks_at_least(flows: [Flow], least: [Cents], asked: [Cents], index: Int) {
  require runs_downhill(flows) and fit_together(flows) and counts_as_fixed(flows)
  require least.size == flows.size and asked.size == flows.size and 0 <= index <= flows.size
  require every i in 0..flows.size {
    if flows[i].words == :as_needed {
      meets_need(flows, least, i) and meets_need(flows, asked, i)
    } else {
      least[i] <= asked[i] and (if flows[i].is_fixed { least[i] == asked[i] })
    }
  }

  claim every i in index..flows.size { least[i] <= asked[i] }
  decreases flows.size - index

  if index == flows.size { return }
  asks_at_least(flows, least, asked, index + 1)
  if flows[index].words != :as_needed { return }
  spec fork = flows[index].to
  if flows.any(flow => flow.from == fork) {
    others_bring_less(flows, asked, least, index)
    prove amounts_out(flows, least, fork) <= amounts_out(flows, asked, fork)
  }
}

pub proof fn needs_nothing(flows: [Flow], amounts: [Cents], index: Int) {
  require amounts.size == flows.size and 0 <= index < flows.size
  require not flows.any(flow => flow.from == flows[index].to)
  claim meets_need(flows, amounts, index) == (amounts[index] == 0)

  prove amounts_in(flows, amounts, flows[index].to) >= amounts[index]
}
