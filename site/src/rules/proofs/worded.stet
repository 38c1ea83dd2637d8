part of worded

pub proof fn same_sums(flows: [Flow], before: [Cents], after: [Cents], place: Str) {
  require before.size == flows.size and after.size == flows.size
  require every i in 0..flows.size {
    if flows[i].from == place or flows[i].to == place { after[i] == before[i] }
  }

  claim amounts_out(flows, after, place) == amounts_out(flows, before, place)
  claim amounts_in(flows, after, place) == amounts_in(flows, before, place)
}

pub proof fn changes_one(flows: [Flow], before: [Cents], after: [Cents], index: Int, place: Str) {
  require before.size == flows.size and after.size == flows.size and 0 <= index < flows.size
  require every i in 0..flows.size { i == index or after[i] == before[i] }

  spec change = after[index] - before[index]
  claim amounts_out(flows, after, place) - amounts_out(flows, before, place)
    == if flows[index].from == place { change } else { 0 }
  claim amounts_in(flows, after, place) - amounts_in(flows, before, place)
    == if flows[index].to == place { change } else { 0 }
}

// `carrying` are the same lines, with the amounts written in.
pub spec fn are_written_in(flows: [Flow], amounts: [Cents], carrying: [Flow]) -> Bool {
  amounts.size == flows.size and carrying.size == flows.size and every i in 0..flows.size {
    carrying[i].from == flows[i].from
      and carrying[i].to == flows[i].to
      and carrying[i].words == flows[i].words
      and carrying[i].cents == amounts[i]
  }
}

pub proof fn writing_in_keeps_sums(flows: [Flow], amounts: [Cents], carrying: [Flow], place: Str) {
  require are_written_in(flows, amounts, carrying)
  claim flows_out(carrying, place) == amounts_out(flows, amounts, place)
  claim flows_in(carrying, place) == amounts_in(flows, amounts, place)
}

pub proof fn writing_in_keeps_words(flows: [Flow], amounts: [Cents], carrying: [Flow]) {
  require are_written_in(flows, amounts, carrying)
  claim flows_obey_words(carrying) == amounts_obey_words(flows, amounts)

  prove every i in 0..flows.size {
    flows_out(carrying, flows[i].to) == amounts_out(flows, amounts, flows[i].to)
      and flows_in(carrying, flows[i].to) == amounts_in(flows, amounts, flows[i].to)
  }

  prove every i in 0..flows.size {
    flows_out(carrying, flows[i].from) == amounts_out(flows, amounts, flows[i].from)
      and flows_in(carrying, flows[i].from) == amounts_in(flows, amounts, flows[i].from)
  }
}

spec fn are_both_answers(flows: [Flow], first: [Cents], second: [Cents]) -> Bool {
  runs_downhill(flows)
    and fit_together(flows)
    and amounts_obey_words(flows, first)
    and amounts_obey_words(flows, second)
    and every i in 0..flows.size {
      if flows[i].words is none { first[i] == second[i] }
    }
}

// A line's rule gives it the same amount, wherever the other lines at its fork have the same.
proof fn others_agree(flows: [Flow], first: [Cents], second: [Cents], index: Int, place: Str) {
  require first.size == flows.size and second.size == flows.size and 0 <= index < flows.size
  require every i in 0..flows.size {
    if i != index and (flows[i].from == place or flows[i].to == place) { first[i] == second[i] }
  }

  spec change = second[index] - first[index]
  claim amounts_out(flows, second, place) - amounts_out(flows, first, place)
    == if flows[index].from == place { change } else { 0 }
  claim amounts_in(flows, second, place) - amounts_in(flows, first, place)
    == if flows[index].to == place { change } else { 0 }

  spec between = first.with_item_at(index, second[index])
  changes_one(flows, first, between, index, place)
}

proof fn needs_agree(flows: [Flow], first: [Cents], second: [Cents], index: Int) {
  require are_both_answers(flows, first, second) and 0 <= index <= flows.size
  claim every i in index..flows.size {
    if flows[i].words == :as_needed { first[i] == second[i] }
  }

  decreases flows.size - index

  if index == flows.size { return }
  needs_agree(flows, first, second, index + 1)
  if flows[index].words == :as_needed { others_agree(flows, first, second, index, flows[index].to) }
}

proof fn rests_agree(flows: [Flow], first: [Cents], second: [Cents], count: Int) {
  require are_both_answers(flows, first, second) and 0 <= count <= flows.size
  require every i in 0..flows.size {
    if flows[i].words == :as_needed { first[i] == second[i] }
  }

  claim every i in 0..count { first[i] == second[i] }
  decreases count

  if count == 0 { return }
  spec last = count - 1
  rests_agree(flows, first, second, last)
  if flows[last].words == :the_rest { others_agree(flows, first, second, last, flows[last].from) }
}
