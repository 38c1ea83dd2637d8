// A drag of a channel's bank, which previews that channel wider or narrower.
import ../layout/aim { Aim }
import ../rules/money { Cents, max_cents }
import ../state/preview
import ./ruler

// In screen pixels, a press that moves less than this is a click.
const least_pull = 3.0

// In a channel of fewer screen pixels than this, a finger can't aim for one bank.
const thin_channel = 14.0

// Nor can a mouse, within this many pixels of such a channel's middle.
const near_middle = 2.0

type Bank = upper | lower

fn bank_toward(distance_down: F64) -> Bank {
  if distance_down < 0.0 { :upper } else { :lower }
}

// The last two may have to wait for the first pull. If the press was too close to call, that pull
// takes the bank that it's heading for, and so widens the channel. It always measures the scale,
// since a press that ends another channel's preview can resize the map.
data Drag {
  line: Size,
  pointer: Int,
  start_y: F64,
  start_cents: Cents,
  bank: Bank?,
  cents_per_pixel: F64? = none,
}

var drag: Drag? = none

pub live held_line = @drag?.line

// Takes hold of the channel that's being previewed, at the amount that its preview shows.
pub fn start(press: PointerEvent, at: Aim) {
  current = preview.current else return
  zoom = ruler.pixels_per_unit() else return
  is_thin = at.width * zoom < thin_channel
  is_too_close = is_thin and (press.touch or at.offset.abs() * zoom <= near_middle)
  @drag = Drag {
    line: current.flow.line,
    pointer: press.id,
    start_y: press.client_y,
    start_cents: current.cents,
    bank: if is_too_close { none } else { bank_toward(at.offset) },
  }
}

pub fn pull(move: PointerEvent) {
  held = @drag else return
  current = preview.current else return
  if held.pointer != move.id or current.flow.line != held.line { return }
  move.stop_propagation()
  pixels_down = move.client_y - held.start_y
  if pixels_down.abs() < least_pull { return preview.set_cents(held.start_cents) }

  zoom = ruler.pixels_per_unit() else return
  cents_per_pixel = held.cents_per_pixel else (1.0 / (preview.shown_chart.scale * zoom))
  bank = held.bank else bank_toward(pixels_down)
  pixels_out = if bank == :lower { pixels_down } else { -pixels_down }
  change = (pixels_out * cents_per_pixel).to_int_clamped(-max_cents, max_cents)
  preview.set_cents(current.dial.pulled(held.start_cents, change))
  @drag = Drag { ..held, bank, cents_per_pixel }
}

pub fn finish(lift: PointerEvent) {
  if @drag?.pointer == lift.id { forget() }
}

// A drag that's interrupted goes back to the amount that it started from.
pub fn cancel(interruption: PointerEvent) {
  held = @drag else return
  if held.pointer != interruption.id { return }
  forget()
  if preview.chosen_line == held.line { preview.set_cents(held.start_cents) }
}

pub fn forget() { @drag = none }
