// Reads the whole text of a budget. A line with a mistake is reported and left out.
import unicode

import ./line { Flow, Mistake }

// The map is redrawn at every key, which would be too slow with no limit.
pub const max_flows = 200

pub data Problem { key line: Size, mistake: Mistake }
pub data Budget { flows: List<Flow> = [], problems: List<Problem> = [] }

pub fn read(text: Str) -> Budget {
  var budget = Budget {}, spellings = Map<Text, Text>()
  for index, content in text.lines() {
    found = line.read(content, line: index + 1) catch mistake {
      budget.problems.push(Problem { line: index + 1, mistake })
      continue
    }

    flow = found else continue
    if budget.flows.size == max_flows {
      budget.problems.push(Problem { line: flow.line, mistake: :too_many })
      break
    }

    from = first_spelling(edit spellings, flow.from)
    to = first_spelling(edit spellings, flow.to)
    budget.flows.push(Flow { ..flow, from, to })
  }

  budget
}

// "Savings" and "savings" are one place, which is named as it first appeared.
fn first_spelling(edit spellings: Map<Text, Text>, name: Str) -> Text {
  spellings.get_or_insert(unicode.name_key(name.replace("’", "'")), name)
}
