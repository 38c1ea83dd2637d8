part of what_if

// When a place is first visited, the code's sums are those that `gives_way` speaks of.
proof fn first_visit(
  flows: [Flow],
  typed: [Cents],
  before: [Cents],
  after: [Cents],
  place: Str,
  line: Int,
  asked: Int,
) {
  require typed.size == flows.size and before.size == flows.size and after.size == flows.size
  require every i in 0..flows.size { typed[i] == flows[i].cents }
  require every i in 0..flows.size {
    if flows[i].from == place { before[i] == wanted(flows[i], line, asked) }
  }

  require every i in 0..flows.size {
    if flows[i].to == place { after[i] == before[i] }
  }

  claim paid(flows, typed, place) == typed_out(flows, place)
  claim received(flows, typed, place) == typed_in(flows, place)
  claim paid(flows, before, place)
    == flows.sum(flow => if flow.from == place { wanted(flow, line, asked) } else { 0 })
  claim received(flows, after, place) == received(flows, before, place)
}

// A trim further downstream touches none of the lines of a place that has had its turn.
proof fn stays_settled(
  flows: [Flow],
  committed: [Cents],
  before: [Cents],
  after: [Cents],
  place: Str,
  line: Int,
  asked: Int,
) {
  require before.size == flows.size and after.size == flows.size
  require gives_way(flows, committed, before, place, line, asked)
  require every i in 0..flows.size {
    if flows[i].from == place or flows[i].to == place { after[i] == before[i] }
  }

  claim gives_way(flows, committed, after, place, line, asked)

  prove paid(flows, after, place) == paid(flows, before, place)
  prove received(flows, after, place) == received(flows, before, place)
  prove trimmed(flows, after, place, line) == trimmed(flows, before, place, line)
}

proof fn pays_less(flows: [Flow], before: [Cents], after: [Cents], shares: [Int], place: Str) {
  require before.size == flows.size and after.size == flows.size and shares.size == flows.size
  require every i in 0..flows.size { after[i] == before[i] - shares[i] }
  require every i in 0..flows.size { flows[i].from == place or shares[i] == 0 }
  claim paid(flows, after, place) == paid(flows, before, place) - shares.sum()
}

// A place still gets all that's committed to it, and can trim all that isn't committed from it.
proof fn is_no_shorter(
  flows: [Flow],
  committed: [Cents],
  amounts: [Cents],
  place: Str,
  line: Int,
  asked: Int,
) {
  require are_parts_of(flows, committed) and amounts.size == flows.size
  require every flow in flows { is_provided_for(flows, committed, flow.to) }
  require every i in 0..flows.size { is_fair(flows[i], committed[i], amounts[i], line, asked) }
  require gives_way(flows, committed, amounts, place, line, asked)
  require widens_elsewhere(flows, place, line, asked)
  claim paid(flows, amounts, place) - received(flows, amounts, place) <= unfed(flows, place)

  if flows.any(flow => flow.to == place) {
    covers_its_bills(flows, committed, place)
  } else {
    prove typed_in(flows, place) == 0 and received(flows, committed, place) >= 0
  }

  prove received(flows, amounts, place) >= received(flows, committed, place)
  prove flows.sum(flow => if flow.from == place { wanted(flow, line, asked) } else { 0 })
    == typed_out(flows, place)
  prove trimmed(flows, committed, place, line).sum()
    == typed_out(flows, place) - paid(flows, committed, place)
  prove trimmed(flows, committed, place, line).sum() >= 0
}

proof fn as_typed(flows: [Flow], amounts: [Cents], resized: [Flow], place: Str) {
  require amounts.size == flows.size and resized.size == flows.size
  require every i in 0..flows.size { resized[i] == Flow { ..flows[i], cents: amounts[i] } }
  claim typed_out(resized, place) == paid(flows, amounts, place)
  claim typed_in(resized, place) == received(flows, amounts, place)
}
