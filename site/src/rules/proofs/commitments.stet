part of commitments

// Providing for a place further upstream touches none of the lines of one that has had its turn.
proof fn stays_provided_for(flows: [Flow], before: [Cents], after: [Cents], place: Str) {
  require before.size == flows.size and after.size == flows.size
  require is_provided_for(flows, before, place)
  require every i in 0..flows.size {
    if flows[i].from == place or flows[i].to == place { after[i] == before[i] }
  }

  claim is_provided_for(flows, after, place)

  prove amounts_out(flows, after, place) == amounts_out(flows, before, place)
  prove feeding(flows, after, place) == feeding(flows, before, place)
}

proof fn fixed_and_feeding(flows: [Flow], parts: [Cents], place: Str) {
  require are_parts_of(flows, parts)
  claim amounts_in(flows, parts, place)
    == fixed_in(flows, place) + feeding(flows, parts, place).sum()
}
