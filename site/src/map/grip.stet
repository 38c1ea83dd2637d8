// The unseen handles that lie over the channels, by which they're dragged wider or narrower.
import browser
import page

import ../layout/aim { Aim, aim_at, reach }
import ../layout/chart { Stream }
import ../layout/course { Point }
import ../rules/money { Cents, max_cents }
import ../state/figures
import ../state/preview
import ./tips

// In screen pixels. A press that moves less than the first is a click. In a channel that's thinner
// than the second, a finger can't aim for one bank, and nor can a mouse within the third of its
// middle.
const least_pull = 3.0
const thin_channel = 14.0
const near_middle = 2.0

// `outward` is 1 if pulling down widens the channel, and -1 if pulling up does. If the press
// took neither bank, it's none until the first pull, which is taken to be outward.
// `cents_per_pixel` is measured at that pull too, since a press that ends another channel's preview
// can resize the map.
data Drag {
  line: Size,
  pointer: Int,
  start_y: F64,
  start_cents: Cents,
  outward: F64?,
  cents_per_pixel: F64? = none,
}

var drag: Drag? = none
live held_line = @drag?.line

// The channel that the pointer was last seen at, which is worked out from the chart. Only its
// handle reaches past its banks, since if they all did, they'd cover each other's water.
var aimed: Aim? = none

pub live aimed_line = @aimed?.line
pub live is_on_water = @aimed_line is not none and @aimed?.is_on_water() == true

// A finger's aim stays where it landed, though it may slip as it lifts.
pub fn hover(pointer: PointerEvent) {
  if not pointer.touch { take_aim(pointer) }
}

pub fn take_aim(pointer: PointerEvent) {
  ruler = page.rect("#ruler") else return
  zoom = pixels_per_unit() else return
  point = Point { x: (pointer.client_x - ruler.x) / zoom, y: (pointer.client_y - ruler.y) / zoom }
  @aimed = aim_at(point, preview.shown_chart.streams)
  if @aimed is not none and is_over_cover(pointer) { @aimed = none }
}

// Channels end out of sight, under these.
fn is_over_cover(pointer: PointerEvent) -> Bool {
  document.elements_from_point(pointer.client_x, pointer.client_y)
    .any(element => element.matches(".weir, .pool, .sea"))
}

// The browser may move a tap to some place that's near it, so this goes by where the finger landed.
pub fn tap() {
  if @aimed_line is some(line) { preview.choose(line) }
}

// Hears the presses on all the channels and their banks.
pub view Grips(children: view()) {
  // If the map went away during a drag, the end of that drag was never heard.
  task let_go { @drag = none }

  fn grab(press: PointerEvent) {
    take_aim(press)
    at = @aimed else return
    line = at.line else return

    // A finger has to tap a channel before it can drag it, and otherwise moves the map.
    if press.button != 0 or (press.touch and preview.chosen_line != line) { return }
    press.stop_propagation()
    preview.choose(line)
    trial = preview.trial else return
    zoom = pixels_per_unit() else return
    @drag = Drag {
      line,
      pointer: press.id,
      start_y: press.client_y,
      start_cents: trial.cents,
      outward: bank_taken(at, zoom, is_finger: press.touch),
    }
  }

  fn pull(move: PointerEvent) {
    held = @drag else return
    trial = preview.trial else return
    if held.pointer != move.id or trial.flow.line != held.line { return }
    move.stop_propagation()
    distance = move.client_y - held.start_y
    if distance.abs() < least_pull { return preview.set_cents(held.start_cents) }

    zoom = pixels_per_unit() else return
    cents_per_pixel = held.cents_per_pixel else (1.0 / (preview.shown_chart.scale * zoom))
    outward = held.outward else (distance / distance.abs())
    change = (distance * outward * cents_per_pixel).to_int_clamped(-max_cents, max_cents)
    preview.set_cents(trial.dial.pulled(held.start_cents, change))
    @drag = Drag { ..held, outward, cents_per_pixel }
  }

  fn cancel() {
    held = @drag.take() else return
    if preview.chosen_line == held.line { preview.set_cents(held.start_cents) }
  }

  <g
    class="grips"
    class.held={@drag is not none}
    on.pointerdown={grab(event)}
    on.pointermove={pull(event)}
    on.pointerup={if @drag?.pointer == event.id { @drag = none }}
    on.pointercancel={if @drag?.pointer == event.id { cancel() }}
  >
    children()
  </g>
}

// It's 1 for the lower bank, and -1 for the upper.
fn bank_taken(at: Aim, zoom: F64, is_finger: Bool) -> F64? {
  is_thin = at.width * zoom < thin_channel
  if is_thin and (is_finger or at.offset.abs() * zoom <= near_middle) { return none }
  if at.offset < 0.0 { -1.0 } else { 1.0 }
}

pub view Grip(stream: Stream, line: Size) {
  live figure = figures.on_channel(stream.number)

  fn press_key(key: KeyEvent) {
    match key.key {
      "ArrowUp" | "ArrowRight" => preview.nudge(line, is_wider: true)
      "ArrowDown" | "ArrowLeft" => preview.nudge(line, is_wider: false)
      "Enter" | " " => {
        preview.choose(line)
        Window.focus("amount")
      }
      else => return
    }

    key.prevent_default()
    key.stop_propagation()
  }

  <g
    class="grip"
    role="slider"
    tabindex="0"
    aria-label={stream.channel.title()}
    data-tip={if @held_line == line { none } else { tips.about_channel(stream.channel, @figure) }}
    aria-valuenow={@figure.cents / 100}
    aria-valuetext="{@figure.dollars()} {figures.period}"
    on.keydown={press_key(event)}
  >
    // Tab brings this spot into view, since no other channel crosses one where it arrives.
    end = stream.course.end()
    x = min(end.x, preview.shown_chart.length)
    <circle class="arrival" cx={x} cy={end.y} r="1" stroke="none"/>
    <path
      d={stream.course.path()}
      stroke-width={stream.width + (if @aimed_line == line { 2.0 * reach } else { 0.0 })}
    />
  </g>
}

// An element that's 100 units wide, to measure how large the map is on the screen.
pub view Ruler() {
  <rect id="ruler" width="100" height="1" fill="none"/>
}

fn pixels_per_unit() -> F64? { (try page.rect("#ruler")).width / 100.0 }
