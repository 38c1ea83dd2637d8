// The land and the sea.
import ../layout/chart { Chart }
import ./shapes { blob, horizon, sea }

pub view Land(chart: Chart) {
  <g aria-hidden="true">
    <pattern id="reeds" width="190" height="150" patternUnits="userSpaceOnUse">
      <path class="reeds" d="M30 30v-9m-4 9l-3-7m11 7l3-7M21 32h18"/>
      <path class="reeds" d="M130 70v-7m-3 7l-3-5m9 5l3-5M123 72h14"/>
      <path class="reeds" d="M70 126v-8m-3 8l-3-6m9 6l3-6M62 128h16"/>
    </pattern>
    <rect
      x="120"
      y={-horizon}
      width={chart.length + 100.0}
      height={2.0 * horizon}
      fill="url(#reeds)"
    />

    // Each income springs from a hill.
    for ring in 1..=4 {
      <g class="hill">
        for spring in chart.landmarks if spring.site.kind == :income {
          radius = spring.width * 0.4 + 18.0 + 30.0 * F64(ring)
          <path d={blob(spring.at, radius * 1.1, radius, spring.site.name)}/>
        }
      </g>
    }
    <path class="beach" d={sea(chart, -34.0)}/>
  </g>
}

// Channels end under the sea, and `data-covers-channels` tells pointer.stet not to aim through it.
pub view Sea(chart: Chart) {
  <g aria-hidden="true">
    <path class="sea" data-covers-channels d={sea(chart, 0.0)}/>
    for offshore in [16, 90, 190] { <path class="deeper" d={sea(chart, F64(offshore))}/> }
  </g>
}
