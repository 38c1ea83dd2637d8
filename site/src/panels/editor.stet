// Where the budget is typed, with its mistakes marked and explained.
import extra/code_view { CodeField, Mark }

import ../state/document
import ../state/preview
import ./sidebar

const max_problems_shown = 4

pub view Editor() {
  var draft = document.text
  live problems = document.reading.problems
  live marked_lines =
    @problems.map(problem => problem.line) + (document.circle?.flows.map(flow => flow.line) else [])

  task follow_document {
    restart on document.text

    @draft = document.text
  }

  <div class="editor">
    <CodeField
      id="lines"
      aria-label="Budget lines"
      placeholder="Paycheck -> Rent: 900 a month"
      value={edit @draft}
      marks={marks_on(document.text, @marked_lines)}
      on.beforeinput={if is_browsers_undo(event) { event.prevent_default() }}
      on.input={
        if is_browsers_undo(event) { @draft = document.text } else { document.set_typed(@draft) }
      }
    />
  </div>
  <ul class="problems" aria-label="Mistakes" aria-live="polite">
    for problem in @problems[..min(@problems.size, max_problems_shown)] {
      <li>
        <button class="link" on.click={go_to_line(problem.line)}>"Line {problem.line}"</button>
        " {problem.mistake.advice}"
      </li>
    }
    if @problems.size > max_problems_shown {
      <li>"And {@problems.size - max_problems_shown} more."</li>
    }
  </ul>
  <details class="grammar" open>
    <summary>"How to write a line"</summary>
    <p><code>"From -> To: 250 a month"</code></p>
    <p>
      "An amount is for the year, unless you add " <code>"a week"</code> ", "
      <code>"every two weeks"</code> ", " <code>"twice a month"</code> ", "
      <code>"a month"</code> " or " <code>"a quarter"</code>
      ". End with " <code>"fixed"</code> " for a bill that can't be trimmed. "
      <code>"#"</code> " starts a note."
    </p>
    <p>
      "After the colon, " <code>"as needed"</code>
      " carries what the next place pays out, less its other lines in. " <code>"the rest"</code>
      " carries what enters the first place, less its other lines out. Neither goes below $0."
    </p>
  </details>
}

// The browser's own history of the field knows only of typing, so replaying it would garble the
// text. It doesn't always ask first, and what it has done is then put back.
fn is_browsers_undo(change: TextEvent) -> Bool {
  change.input_type is "historyUndo" | "historyRedo"
}

fn marks_on(text: Str, numbers: [Size]) -> List<Mark> {
  lines = text.lines()
  numbers.map(line => Mark { line, start: 0, end: lines[line - 1].size })
}

pub action go_to_line(line: Size) {
  restart if running

  preview.discard()
  sidebar.show(:budget)

  // The browser scrolls to the caret as the field gets the focus, so the caret goes first.
  Window.place_caret("lines", document.text.lines()[..line].join("\n"))
  await next_draw()
  Window.focus("lines")
}
