// The unseen handle that lies over a channel, by which it's dragged wider or narrower.
import page

import ../layout/chart { Stream }
import ../rules/money { Cents, max_cents }
import ../state/figures
import ../state/preview
import ./tips

// How far past its bank a channel can still be grabbed.
const reach = 6.0

// In screen pixels. A press that moves less than the first is a click, and in a channel that's
// thinner than the second, nobody can aim for one bank.
const least_pull = 3.0
const thin_channel = 14.0

// `outward` is 1 if pulling down widens the channel, and -1 if pulling up does. On a thin channel
// it's none until the first pull, which is taken to be outward. `cents_per_pixel` is measured at
// that pull too, since a press that ends another channel's preview can resize the map.
data Drag {
  pointer: Int,
  start_y: F64,
  start_cents: Cents,
  outward: F64?,
  cents_per_pixel: F64? = none,
}

pub view Grip(stream: Stream, line: Size) {
  var drag: Drag? = none
  live figure = figures.on_channel(stream.number)

  fn grab(press: PointerEvent, side: F64) {
    // A finger has to tap a channel before it can drag it, and otherwise moves the map.
    if press.button != 0 or (press.touch and preview.chosen_line != line) { return }
    press.stop_propagation()
    preview.choose(line)
    trial = preview.trial else return
    zoom = pixels_per_unit() else return
    @drag = Drag {
      pointer: press.id,
      start_y: press.client_y,
      start_cents: trial.cents,
      outward: if stream.width * zoom < thin_channel { none } else { side },
    }
  }

  fn pull(move: PointerEvent) {
    held = @drag else return
    trial = preview.trial else return
    if held.pointer != move.id or trial.flow.line != line { return }
    distance = move.client_y - held.start_y
    if distance.abs() < least_pull { return preview.set_cents(held.start_cents) }

    zoom = pixels_per_unit() else return
    cents_per_pixel = held.cents_per_pixel else (1.0 / (preview.shown_chart.scale * zoom))
    outward = held.outward else (distance / distance.abs())
    change = (distance * outward * cents_per_pixel).to_int_clamped(-max_cents, max_cents)
    preview.set_cents(trial.dial.pulled(held.start_cents, change))
    @drag = Drag { ..held, outward, cents_per_pixel }
  }

  fn cancel() {
    held = @drag.take() else return
    if preview.chosen_line == line { preview.set_cents(held.start_cents) }
  }

  fn press_key(key: KeyEvent) {
    match key.key {
      "ArrowUp" | "ArrowRight" => preview.nudge(line, is_wider: true)
      "ArrowDown" | "ArrowLeft" => preview.nudge(line, is_wider: false)
      "Enter" | " " => {
        preview.choose(line)
        Window.focus("amount")
      }
      else => return
    }

    key.prevent_default()
    key.stop_propagation()
  }

  <g
    class="grip"
    class.held={@drag is not none}
    role="slider"
    tabindex="0"
    aria-label={stream.channel.title()}
    data-tip={if @drag is none { tips.about_channel(stream.channel, @figure) } else { none }}
    aria-valuenow={@figure.cents / 100}
    aria-valuetext="{@figure.dollars()} {figures.period}"
    on.click={if event.touch { preview.choose(line) }}
    on.keydown={press_key(event)}
  >
    // Tab brings this spot into view, since no other channel crosses one where it arrives.
    end = stream.course.end()
    x = min(end.x, preview.shown_chart.length)
    <circle class="arrival" cx={x} cy={end.y} r="1" stroke="none"/>
    for side in [-1, 1] {
      breadth = stream.width / 2.0 + reach
      <path
        d={stream.course.path(F64(side) * breadth / 2.0)}
        stroke-width={breadth + 0.5}
        on.pointerdown={grab(event, F64(side))}
        on.pointermove={pull(event)}
        on.pointerup={@drag = none}
        on.pointercancel={cancel()}
      />
    }
  </g>
}

// An element that's 100 units wide, to measure how large the map is on the screen.
pub view Ruler() {
  <rect id="ruler" width="100" height="1" fill="none"/>
}

fn pixels_per_unit() -> F64? { (try page.rect("#ruler")).width / 100.0 }
