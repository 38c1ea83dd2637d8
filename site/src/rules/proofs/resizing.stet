part of resizing

spec fn are_settled(terms: Terms, amounts: [Cents]) -> Bool {
  are_in_bounds(terms, amounts)
    and every flow in terms.flows { is_settled(terms, amounts, flow.from) }
}

spec fn are_in_bounds(terms: Terms, amounts: [Cents]) -> Bool {
  amounts.size == terms.flows.size and every i in 0..amounts.size {
    terms.flows[i].words == :the_rest or terms.least[i] <= amounts[i] <= terms.asked[i]
  }
}

spec fn is_settled(terms: Terms, amounts: [Cents], place: Str) -> Bool {
  amounts.size == terms.flows.size
    and gives_way(terms, amounts, place)
    and every i in 0..amounts.size {
      if terms.flows[i].words == :the_rest and terms.flows[i].from == place {
        takes_rest(terms.flows, amounts, i)
      }
    }
}

proof fn has_same_means(flows: [Flow], before: [Cents], after: [Cents], place: Str) {
  require before.size == flows.size and after.size == flows.size
  require every i in 0..flows.size {
    if flows[i].to == place { after[i] == before[i] }
  }

  claim amounts_in(flows, after, place) == amounts_in(flows, before, place)
  claim allowance(flows, after, place) == allowance(flows, before, place)
}

proof fn still_gives_way(terms: Terms, before: [Cents], after: [Cents], place: Str) {
  spec flows = terms.flows

  require before.size == flows.size and after.size == flows.size
  require gives_way(terms, before, place)
  require every i in 0..flows.size {
    if flows[i].to == place or (flows[i].from == place and flows[i].words != :the_rest) {
      after[i] == before[i]
    }
  }

  claim gives_way(terms, after, place)

  has_same_means(flows, before, after, place)
}

// A trim further downstream touches none of the lines of a place that has had its turn.
proof fn stays_settled(terms: Terms, before: [Cents], after: [Cents], place: Str) {
  spec flows = terms.flows

  require is_settled(terms, before, place) and after.size == flows.size
  require every i in 0..flows.size {
    if flows[i].from == place or flows[i].to == place { after[i] == before[i] }
  }

  claim is_settled(terms, after, place)

  still_gives_way(terms, before, after, place)
  same_sums(flows, before, after, place)
}

spec fn rest_from(flows: [Flow], amounts: [Cents], place: Str) -> Int {
  require amounts.size == flows.size

  range_list(0, flows.size)
    .sum(i => if flows[i].from == place and flows[i].words == :the_rest { amounts[i] } else { 0 })
}

proof fn is_only_rest(flows: [Flow], amounts: [Cents], index: Int) {
  require fit_together(flows) and amounts.size == flows.size
  require 0 <= index < flows.size and flows[index].words == :the_rest
  claim rest_from(flows, amounts, flows[index].from) == amounts[index]

  sum_differs_at(
    range_list(0, flows.size),
    index,
    i => if flows[i].from == flows[index].from and flows[i].words == :the_rest {
      amounts[i]
    } else {
      0
    },
    i => 0,
  )
}

// With "the rest" at its committed part, a place pays as much as it can of what's asked.
proof fn pays_what_it_can(terms: Terms, amounts: [Cents], place: Str) {
  spec flows = terms.flows

  require amounts.size == flows.size and gives_way(terms, amounts, place)

  spec means = amounts_in(flows, amounts, place) + allowance(flows, amounts, place)
  claim amounts_out(flows, amounts, place)
      - rest_from(flows, amounts, place)
      + rest_from(flows, terms.asked, place)
    == max(
      amounts_out(flows, terms.least, place),
      min(amounts_out(flows, terms.asked, place), means),
    )
  claim amounts_out(flows, terms.least, place) <= amounts_out(flows, terms.asked, place)

  prove trimmed(terms, terms.least, place).sum()
    == amounts_out(flows, terms.asked, place) - amounts_out(flows, terms.least, place)
  prove trimmed(terms, amounts, place).sum()
    == amounts_out(flows, terms.asked, place)
      - rest_from(flows, terms.asked, place)
      - amounts_out(flows, amounts, place)
      + rest_from(flows, amounts, place)
}

// A fork trims just what its "as needed" line has given up, and its other lines in don't move.
proof fn still_meets_need(terms: Terms, amounts: [Cents], index: Int) {
  spec flows = terms.flows

  require are_settled(terms, amounts)
  require 0 <= index < flows.size and flows[index].words == :as_needed

  claim meets_need(flows, amounts, index)

  spec fork = flows[index].to
  if not flows.any(flow => flow.from == fork) {
    needs_nothing(flows, terms.asked, index)
    return
  }

  others_bring_less(flows, terms.least, amounts, index)
  others_bring_less(flows, amounts, terms.asked, index)
  prove rest_from(flows, amounts, fork) == 0 and rest_from(flows, terms.asked, fork) == 0
  pays_what_it_can(terms, amounts, fork)
}

proof fn all_obey(terms: Terms, amounts: [Cents], resized: [Flow]) {
  spec flows = terms.flows

  require are_settled(terms, amounts) and are_written_in(flows, amounts, resized)

  claim flows_obey_words(resized)

  prove every i in 0..flows.size {
    if flows[i].words == :as_needed { meets_need(flows, amounts, i) }
  } by {
    still_meets_need(terms, amounts, i)
  }

  writing_in_keeps_words(flows, amounts, resized)
}

spec fn widens_sound_budget(terms: Terms, typed: [Cents]) -> Bool {
  are_written_in(terms.flows, typed, terms.flows)
    and amounts_obey_words(terms.flows, typed)
    and widens(terms.flows, terms.line, terms.cents)
}

// Only the lines that carry the cost have more committed to them than they had.
proof fn needs_no_more(terms: Terms, typed: [Cents], index: Int) {
  spec flows = terms.flows

  require widens_sound_budget(terms, typed) and 0 <= index <= flows.size

  claim every i in index..flows.size {
    carries_cost(flows, i, terms.line) or terms.least[i] <= terms.committed[i]
  }

  decreases flows.size - index

  if index == flows.size { return }
  needs_no_more(terms, typed, index + 1)
  if carries_cost(flows, index, terms.line) or flows[index].words != :as_needed { return }

  need_is_committed(terms, typed, index)
}

proof fn need_is_committed(terms: Terms, typed: [Cents], index: Int) {
  spec flows = terms.flows

  require widens_sound_budget(terms, typed)
  require 0 <= index < flows.size and flows[index].words == :as_needed

  spec fork = flows[index].to

  require every i in 0..flows.size {
    if flows[i].from == fork { terms.least[i] <= terms.committed[i] }
  }

  claim terms.least[index] <= terms.committed[index]

  if not flows.any(flow => flow.from == fork) {
    needs_nothing(flows, terms.least, index)
    return
  }

  others_bring_less(flows, terms.committed, typed, index)
  others_bring_less(flows, typed, terms.least, index)
  covers_its_bills(flows, terms.committed, fork)
  writing_in_keeps_sums(flows, typed, flows, fork)
  prove amounts_out(flows, terms.least, fork)
    <= amounts_out(flows, terms.committed, fork)
    <= amounts_out(flows, typed, fork)
  prove meets_need(flows, typed, index) and meets_need(flows, terms.least, index)
}

// A place that gets all that's committed to it, and has no more committed from it, is no shorter
// than it was, and passes on what's committed of "the rest".
proof fn has_enough(terms: Terms, typed: [Cents], amounts: [Cents], place: Str) {
  spec flows = terms.flows

  require widens_sound_budget(terms, typed) and is_settled(terms, amounts, place)
  require every flow in flows { flow.words != :as_needed or flow.to != place }
  require every i in 0..flows.size {
    if flows[i].to == place { amounts[i] >= terms.committed[i] }
  }

  require every i in 0..flows.size {
    if flows[i].from == place { terms.least[i] <= terms.committed[i] }
  }

  claim amounts_out(flows, amounts, place) - amounts_in(flows, amounts, place)
    <= unfed(flows, place)
  claim every i in 0..flows.size {
    if flows[i].words == :the_rest and flows[i].from == place { amounts[i] >= terms.committed[i] }
  }

  if flows.any(flow => flow.to == place) {
    covers_its_bills(flows, terms.committed, place)
  } else {
    prove flows_in(flows, place) == 0 and amounts_in(flows, terms.committed, place) >= 0
  }

  writing_in_keeps_sums(flows, typed, flows, place)
  prove amounts_in(flows, amounts, place) >= amounts_in(flows, terms.committed, place)
  prove amounts_out(flows, terms.least, place)
    <= amounts_out(flows, terms.committed, place)
    <= amounts_out(flows, typed, place)
  prove allowance(flows, amounts, place) == unfed(flows, place)
  pays_what_it_can(terms, amounts, place)
  if flows.find_where(flow => flow.words == :the_rest and flow.from == place) is some(rest) {
    is_only_rest(flows, amounts, rest)
    is_only_rest(flows, terms.asked, rest)
    prove takes_rest(flows, typed, rest) and takes_rest(flows, amounts, rest)
    prove terms.asked[rest] == terms.committed[rest] <= typed[rest]
    prove amounts[rest] >= terms.committed[rest]
  }
}

// By induction down the river, that's so of every place that doesn't bear the cost.
proof fn is_spared(terms: Terms, typed: [Cents], amounts: [Cents], place: Str, count: Int) {
  spec flows = terms.flows

  require widens_sound_budget(terms, typed) and are_settled(terms, amounts)
  require flows.any(flow => flow.from == place) and 0 <= count <= flows.size
  require every i in 0..flows.size {
    if flows[i].to == place { i < count and flows[i].words != :as_needed }
  }

  require not bears_cost(flows, place, terms.line, count)

  claim amounts_out(flows, amounts, place) - amounts_in(flows, amounts, place)
    <= unfed(flows, place)
  claim every i in 0..flows.size {
    if flows[i].words == :the_rest and flows[i].from == place { amounts[i] >= terms.committed[i] }
  }

  decreases count

  prove every i in 0..count {
    if flows[i].words == :the_rest and flows[i].to == place { amounts[i] >= terms.committed[i] }
  } by {
    is_spared(terms, typed, amounts, flows[i].from, i)
  }

  needs_no_more(terms, typed, 0)
  has_enough(terms, typed, amounts, place)
}

proof fn is_no_shorter_at(
  terms: Terms,
  typed: [Cents],
  amounts: [Cents],
  resized: [Flow],
  place: Str,
) {
  spec flows = terms.flows

  require widens_sound_budget(terms, typed) and are_settled(terms, amounts)
  require are_written_in(flows, amounts, resized) and flows.any(flow => flow.from == place)
  require not bears_cost(flows, place, terms.line, flows.size)
    and not draws_a_billion(resized, place)

  claim unfed(resized, place) <= unfed(flows, place)

  writing_in_keeps_sums(flows, amounts, resized, place)
  if flows.find_where(flow => flow.words == :as_needed and flow.to == place) is some(need) {
    still_meets_need(terms, amounts, need)
  } else {
    is_spared(terms, typed, amounts, place, flows.size)
  }
}

// The lines that a preview starts from differ from those that were read in nothing that's added up.
spec fn have_same_sums(read: [Flow], counted: [Flow]) -> Bool {
  read.size == counted.size and every i in 0..read.size {
    (read[i].from, read[i].to, read[i].cents, read[i].line)
        == (counted[i].from, counted[i].to, counted[i].cents, counted[i].line)
      and (counted[i].words is none or counted[i].words == read[i].words)
  }
}

proof fn is_no_shorter(terms: Terms, amounts: [Cents], read: [Flow], resized: [Flow]) {
  spec flows = terms.flows

  require are_settled(terms, amounts) and are_written_in(flows, amounts, resized)
  require have_same_sums(read, flows)

  claim if flows_obey_words(read) and widens(read, terms.line, terms.cents) {
    every flow in read {
      bears_cost(flows, flow.from, terms.line, flows.size)
        or draws_a_billion(resized, flow.from)
        or unfed(resized, flow.from) <= unfed(read, flow.from)
    }
  }

  if not flows_obey_words(read) or not widens(read, terms.line, terms.cents) { return }
  spec typed = flows.map(flow => flow.cents)
  prove every flow in flows {
    flows_out(read, flow.to) == flows_out(flows, flow.to)
      and flows_in(read, flow.to) == flows_in(flows, flow.to)
  }

  prove every flow in flows {
    flows_out(read, flow.from) == flows_out(flows, flow.from)
      and flows_in(read, flow.from) == flows_in(flows, flow.from)
  }

  writing_in_keeps_words(flows, typed, flows)
  prove widens_sound_budget(terms, typed)
  prove every flow in flows {
    if not bears_cost(flows, flow.from, terms.line, flows.size)
        and not draws_a_billion(resized, flow.from) {
      unfed(resized, flow.from) <= unfed(flows, flow.from)
    }
  } by {
    is_no_shorter_at(terms, typed, amounts, resized, flow.from)
  }
}
