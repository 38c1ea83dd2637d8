// Writes a preview that's kept back into the budget's text.
import ./line { Flow }

// The sums that a preview has changed. A line that's still in words will follow them by itself.
pub fn changed_sums(typed: [Flow], previewed: [Flow]) -> List<Flow> {
  previewed.filter(flow => flow.words is none and not typed.has(flow))
}

// Writes these flows over the lines that they came from, and turns the lines that are `set_aside`
// into notes. Indents, notes and other lines stay.
pub fn rewrite(text: Str, flows: [Flow], set_aside: [Size] = []) -> Text {
  var lines = List<Text>()
  for content in text.split('\n') { lines.push(content) }
  for flow in flows {
    (content, note) = line.cut_note(lines[flow.line - 1])
    lines[flow.line - 1] = content.replace(content.trim(), line.write(flow)) + note
  }

  for number in set_aside { lines[number - 1] = "# {lines[number - 1]}" }
  lines.join("\n")
}
