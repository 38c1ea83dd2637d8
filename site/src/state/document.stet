// The budget's text, which is saved in the browser, and all that follows from it.
import storage
import extra/undo

import ../layout/chart { Plan }
import ../rules/budget
import ../rules/delta { Delta }
import ../rules/network { Circle, Network }
import ../rules/worded
import ./examples

var history = undo.History<Text>.new(max_steps: 200)

// This area outlasts a crash of the browser. Undo would erase another tab's work, so a change from
// there clears the history.
live saved = storage.slot<Text>("budget", "", area: :unsent, on.outside_change: @history.clear())

// Earlier versions of the page saved the budget here.
live saved_earlier = storage.slot<Text>("budget", examples.maya_and_theo)

pub live text = @saved.found else @saved_earlier.value
pub live reading = budget.read(@text)
live survey = network.survey(@reading.flows)
pub live circle: Circle? = if @survey is :circular(found) { found } else { none }

// While there's a circle, this is empty, so nothing is drawn or added up.
pub live river = if @survey is :downhill(found) { worded.work_out(found) } else { Network.empty() }
pub live typed_delta = Delta(@river)
pub live plan = Plan(@typed_delta)

pub live can_undo = @history.can_undo()
pub live can_redo = @history.can_redo()

// Keys that follow each other within a moment are undone together.
action typing() {
  restart if running

  await sleep(2s)
}

pub fn set_typed(typed: Str) {
  if typed == @text { return }

  // Wiping a selection starts a new step, or Undo would skip what had just been typed in it.
  if not typing.running or erased(@text, typed).char_count() > 1 { @history.record(@text) }
  typing()
  @saved.set(typed)
}

fn erased(before: Str, after: Str) -> Text {
  start = before.common_prefix(after).size
  before[start..before.size - before[start..].common_suffix(after[start..]).size]
}

pub fn replace_text(replacement: Str) {
  if replacement == @text { return }
  @history.record(@text)
  finish_step(replacement)
}

pub fn step_back() {
  var stepped = copy @text
  if @history.undo(edit stepped) { finish_step(stepped) }
}

pub fn step_forward() {
  var stepped = copy @text
  if @history.redo(edit stepped) { finish_step(stepped) }
}

fn finish_step(outcome: Str) {
  typing.stop()
  @saved.set(outcome)
}
