// Which lines in words can't be in one budget, since neither could be worked out before the other.
import ./line { Flow, Mistake }

pub fn clash(a: Flow, b: Flow) -> Bool {
  match (a.words, b.words) {
    (some(:as_needed), some(:as_needed)) => a.to == b.to
    (some(:the_rest), some(:the_rest)) => a.from == b.from
    (some(:as_needed), some(:the_rest)) => a.to == b.from or a.to == b.to
    (some(:the_rest), some(:as_needed)) => b.to == a.from or b.to == a.to
    else => false
  }
}

// Of two lines with the same words, the first stays. Otherwise "as needed" does, wherever it is.
pub fn mistake_in(flow: Flow, kept_so_far: [Flow], all: [Flow]) -> Mistake? {
  words = try flow.words
  if words == :the_rest and all.any(other => other.words == :as_needed and clash(flow, other)) {
    return :rest_at_need
  }

  if not kept_so_far.any(other => clash(flow, other)) { return none }
  if words == :as_needed { :second_need } else { :second_rest }
}

pub spec fn fit_together(flows: [Flow]) -> Bool {
  every later in 0..flows.size {
    every earlier in 0..later { not clash(flows[earlier], flows[later]) }
  }
}
