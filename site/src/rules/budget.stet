// Reads the whole text of a budget. A line with a mistake is reported and left out.
import ./line { Flow, Mistake }
import ./names

// The map is redrawn at every key, which would be too slow with no limit.
pub const max_flows = 200

pub data Problem { key line: Size, mistake: Mistake }
pub data Budget { flows: List<Flow> = [], problems: List<Problem> = [] }

pub fn read(text: Str) -> Budget {
  claim result.flows.size <= 200

  // A preview finds its flow by the line, so no two may share one.
  claim every later in 0..result.flows.size {
    every earlier in 0..later { result.flows[earlier].line < result.flows[later].line }
  }

  var budget = Budget {}, spellings = Map<Text, Text>()
  for index, content in text.lines() {
    found = line.read(content, line: index + 1) catch mistake {
      budget.problems.push(Problem { line: index + 1, mistake })
      continue
    }

    flow = found else continue
    if budget.flows.size == max_flows {
      budget.problems.push(Problem { line: flow.line, mistake: :too_many })
      break
    }

    from = first_spelling(edit spellings, flow.from)
    to = first_spelling(edit spellings, flow.to)
    budget.flows.push(Flow { ..flow, from, to })
  }

  budget
}

// "Savings" and "savings" are one place, which is named as it first appeared.
fn first_spelling(edit spellings: Map<Text, Text>, name: Str) -> Text {
  spellings.get_or_insert(names.key(name), name)
}

// Writes these flows over the lines that they came from. Indents, comments and other lines stay.
pub fn rewrite(text: Str, flows: [Flow]) -> Text {
  var lines = List<Text>()
  for content in text.split('\n') { lines.push(content) }
  for flow in flows {
    (content, comment) = line.cut_comment(lines[flow.line - 1])
    lines[flow.line - 1] = content.replace(content.trim(), line.write(flow)) + comment
  }

  lines.join("\n")
}
