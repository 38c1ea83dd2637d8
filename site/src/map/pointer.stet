// What a mouse or a finger does on the map.
//
// The browser's own target can't be trusted to name the channel, since thin ones lie close together
// and it moves a tap to whatever is near. So a hover or a press first takes aim, from the chart.
//
// A mouse chooses the channel that it's aimed at as its button goes down, and starts to drag it. A
// finger takes aim as it lands, but chooses only if that turns out to be a tap, since it may be
// moving the map. It drags only a channel that's already chosen.
import browser

import ../layout/aim { Aim, aim_at }
import ../state/dyes
import ../state/preview
import ./drag
import ./ruler

// Where the pointer was last seen.
var aimed: Aim? = none

pub live aimed_line = @aimed?.line
pub live is_on_water = @aimed_line is not none and @aimed?.is_on_water() == true

fn take_aim(event: PointerEvent) {
  point = ruler.point_under(event) else return
  @aimed = aim_at(point, preview.shown_chart.streams)
  if @aimed is not none and is_over_cover(event) { @aimed = none }
}

// Channels end out of sight, under shapes that say so with this attribute.
fn is_over_cover(event: PointerEvent) -> Bool {
  document.elements_from_point(event.client_x, event.client_y)
    .any(element => element.matches("[data-covers-channels]"))
}

// A finger's aim stays where it landed, though it may slip as it lifts.
pub fn hover(event: PointerEvent) {
  if not event.touch { take_aim(event) }
}

// It goes round all that a tap can land on or be moved to.
pub view TapArea(children: view()) {
  <g
    role="presentation"
    on.pointerdown={take_aim(event)}
    on.click={if tapped_line(event) is some(line) { preview.choose(line) }}
  >
    children()
  </g>
}

// A tap that the browser has moved to a spring from a channel is still that channel's.
pub fn click_spring(click: PointerEvent, income: Str) {
  if tapped_line(click) is none { dyes.toggle(income) }
}

fn tapped_line(click: PointerEvent) -> Size? {
  if click.touch { @aimed_line } else { none }
}

// It goes round the channels and their banks, inside the TapArea.
pub view DragArea(children: view()) {
  // If the map went away during a drag, the end of that drag was never heard.
  task let_go { drag.forget() }

  <g
    class="grips"
    class.held={drag.held_line is not none}
    on.pointerdown={grab(event)}
    on.pointermove={drag.pull(event)}
    on.pointerup={drag.finish(event)}
    on.pointercancel={drag.cancel(event)}
  >
    children()
  </g>
}

fn grab(press: PointerEvent) {
  take_aim(press)
  at = @aimed else return
  line = at.line else return
  if press.button != 0 or (press.touch and preview.chosen_line != line) { return }

  // This press isn't to move the map.
  press.stop_propagation()
  preview.choose(line)
  drag.start(press, at)
}
