// The budget's text, which is saved in the browser, and all that follows from it.
import storage

import ../layout/chart { Plan }
import ../rules/budget
import ../rules/delta { Delta }
import ../rules/network { Circle, Network }
import ./examples

live saved = storage.slot<Text>("budget", examples.maya_and_theo)

pub live text = @saved.value
pub live reading = budget.read(@text)
live survey = network.survey(@reading.flows)
pub live circle: Circle? = if @survey is :circular(found) { found } else { none }

// While there's a circle, this is empty, so nothing is drawn or added up.
pub live river = if @survey is :downhill(found) { found } else { Network.empty() }
pub live typed_delta = Delta(@river)
pub live plan = Plan(@typed_delta)

pub fn set_typed(typed: Str) { @saved.set(typed) }
