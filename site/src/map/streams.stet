// The channels, and the dye in them.
import ../layout/chart { Chart, Stream, shore_width }
import ../state/dyes { Tint }
import ../state/document
import ../state/preview
import ./grip { Grip }
import ./shapes { coast_x }

const seconds_to_the_sea = 2.4
const width_per_ripple = 15.0

pub view Banks(streams: [Stream]) {
  <g class="banks" aria-hidden="true">
    for stream in streams {
      <path d={stream.course.path()} stroke-width={stream.width + 22.0}/>
    }
  </g>
}

pub view Water(stream: Stream, scale: F64, length: F64) {
  live path = stream.course.path()
  live channel = stream.channel
  live is_dry = @channel.from.kind == :shortfall
  live typed_cents = document.typed_delta.channels[stream.number].cents
  live start = arrival(stream.course.start().x, length)

  <g
    class="stream"
    class.dry={@is_dry}
    class.chosen={@channel.line is not none and @channel.line == preview.chosen_line}
    class.unaffected={preview.has_changes and @typed_cents == @channel.cents}
    class.unused={@channel.cents == 0}
    data-channel={@channel.title()}
  >
    if @typed_cents > @channel.cents {
      <path class="former-bed" d={@path} stroke-width={F64(@typed_cents) * scale}/>
    }
    <path class="edge" d={@path} stroke-width={stream.width + 2.0}/>
    <path class="water" d={@path} stroke-width={stream.width}/>
    for stripe in stripes(stream, dyes.dropped, scale) {
      <path
        class="stripe dye-{stripe.color}"
        class.spreading={stripe.is_spreading}
        d={stream.course.path(stripe.offset)}
        stroke-width={stripe.width}
        pathLength="1"
        style.animation-delay="{@start}s"
        style.animation-duration="{arrival(stream.course.end().x, length) - @start}s"
      />
    }
    if not @is_dry { <Ripples stream={stream}/> }
    if @channel.line is some(line) { <Grip stream={stream} line={line}/> }
  </g>
}

// The seconds until a drop of dye has come this far, on a chart of this length.
pub fn arrival(x: F64, length: F64) -> F64 { 0.4 + seconds_to_the_sea * x / (length + shore_width) }

data Stripe { key income: Text, color: Int, is_spreading: Bool, offset: F64, width: F64 }

// Dyes run side by side from the upper bank, on the same scale as the channels.
fn stripes(stream: Stream, tints: [Tint], scale: F64) -> List<Stripe> {
  var found = List<Stripe>(), edge = -stream.width / 2.0
  for tint in tints {
    width = F64(tint.dye.channels[stream.number].cents) * scale
    if width == 0.0 { continue }
    (income, color, is_spreading) = (tint.income, tint.color, tint.is_spreading)
    found.push(Stripe { income, color, is_spreading, offset: edge + width / 2.0, width })
    edge += width
  }

  found
}

view Ripples(stream: Stream) {
  live count = (stream.width / width_per_ripple).round().to_int_clamped(0, 12)

  for i in 0..@count {
    offset = stream.width * ((F64(i) + 0.5) / F64(@count) - 0.5)

    // This only has to look irregular. The pattern's length is the 180 that it drifts by.
    lead = (i * i * 37 + stream.number * 53) % 90
    <path
      class="ripple"
      d={stream.course.path(offset)}
      stroke-dasharray="0 {lead} 20 62 8 {90 - lead}"
    />
  }
}

// Where a dyed channel meets the sea, its dye fans out and fades.
pub view Plumes(chart: Chart) {
  for color in 0..dyes.color_count {
    <linearGradient id="plume-{color}" class="dye-{color}">
      <stop offset="0.15" stop-opacity="1"/>
      <stop offset="0.5" stop-opacity="0.3"/>
      <stop offset="1" stop-opacity="0"/>
    </linearGradient>
  }
  for stream in chart.streams if stream.channel.to.kind == :spending {
    y = stream.course.end().y
    x = min(coast_x(chart, y - stream.width / 2.0), coast_x(chart, y + stream.width / 2.0)) - 5.0
    flare = 1.0 + 22.0 / (stream.width + 2.0)
    for stripe in stripes(stream, dyes.dropped, chart.scale) {
      (top, bottom) = (stripe.offset - stripe.width / 2.0, stripe.offset + stripe.width / 2.0)
      <path
        class="plume"
        class.spreading={stripe.is_spreading}
        transform="translate({x} {y})"
        d="M0 {top}Q24 {top} 52 {top * flare}V{bottom * flare}Q24 {bottom} 0 {bottom}Z"
        fill="url(#plume-{stripe.color})"
        style.animation-delay="{arrival(x, chart.length)}s"
      />
    }
  }
}
