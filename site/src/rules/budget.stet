// Reads the whole text of a budget. A line with a mistake is reported and left out.
import ./clashes { fit_together }
import ./line { Flow, Mistake }
import ./names

// The map is redrawn at every key, which would be too slow with no limit.
pub const max_flows = 200

pub data Problem { key line: Size, mistake: Mistake }

// `clashing` has the lines that were left out because of another line's words.
pub type Budget {
  pub readonly flows: List<Flow> = [],
  pub readonly problems: List<Problem> = [],
  clashing: List<Flow> = [],
}
  claim fit_together(@flows)

// What the lines say, each by itself.
data Typed { flows: List<Flow> = [], problems: List<Problem> = [] }

pub fn read(text: Str) -> Budget {
  claim result.flows.size <= 200

  // A preview finds its flow by the line, so no two may share one.
  claim are_in_order(result.flows)

  var typed = read_lines(text)
  loop {
    var budget = sifted(typed)
    if budget.flows.size <= max_flows {
      budget.problems.sort_by(problem => problem.line)
      return budget
    }

    // The lines before this one are sifted again, since they may have depended on those that go.
    end = budget.flows[max_flows].line
    typed.flows.retain(flow => flow.line < end)
    typed.problems.retain(problem => problem.line < end)
    typed.problems.push(Problem { line: end, mistake: :too_many })
  }
}

// Reads each line by itself. One with a sum is never sifted out, so this stops at too many of
// those.
fn read_lines(text: Str) -> Typed {
  claim are_in_order(result.flows)

  var typed = Typed {}, spellings = Map<Text, Text>(), sums = 0
  for index, content in text.lines() {
    invariant are_in_order(typed.flows) and every flow in typed.flows { flow.line <= index }

    found = line.read(content, line: index + 1) catch mistake {
      typed.problems.push(Problem { line: index + 1, mistake })
      continue
    }

    flow = found else continue
    from = first_spelling(edit spellings, flow.from)
    to = first_spelling(edit spellings, flow.to)
    typed.flows.push(Flow { ..flow, from, to })
    if flow.words is none { sums += 1 }
    if sums > max_flows { break }
  }

  typed
}

// Leaves out the lines in words that the other lines give no meaning to.
fn sifted(typed: Typed) -> Budget {
  proved require are_in_order(typed.flows)
  claim are_in_order(result.flows)

  var flows = List<Flow>(), problems = typed.problems, clashing = List<Flow>()
  for flow in typed.flows {
    if clashes.mistake_in(flow, flows, typed.flows) is some(mistake) {
      problems.push(Problem { line: flow.line, mistake })
      clashing.push(flow)
    } else {
      flows.push(flow)
    }
  }

  // A line that goes may have been the only one into the next place.
  loop {
    fed = Set.of(flows.map(flow => flow.to))
    dry = flows.find_where(flow => flow.words == :the_rest and not fed.has(flow.from)) else break
    problems.push(Problem { line: flows.remove(dry).line, mistake: :rest_of_nothing })
  }

  Budget { flows, problems, clashing }
}

// "Savings" and "savings" are one place, which is named as it first appeared.
fn first_spelling(edit spellings: Map<Text, Text>, name: Str) -> Text {
  spellings.get_or_insert(names.key(name), name)
}

// The lines that this one's words keep out of the budget.
pub fn Budget.rivals_of(self, flow: Flow) -> List<Size> {
  @clashing.filter(other => clashes.clash(flow, other)).map(other => other.line)
}

spec fn are_in_order(flows: [Flow]) -> Bool {
  every later in 0..flows.size {
    every earlier in 0..later { flows[earlier].line < flows[later].line }
  }
}
