// The map, or the reason that there isn't one.
import icons { Icon }
import extra/zoomable { Zoom, Zoomable }

import ../layout/chart { Chart }
import ../panels/editor
import ../rules/money { dollars }
import ../rules/network { Circle }
import ../state/document
import ../state/preview
import ./grip { Ruler }
import ./landmarks { Landmarks, shortened }
import ./scenery { Land, Sea }
import ./streams { Banks, Plumes, Water }

const left_margin = 115.0

// A small screen starts close to the springs, since the whole map would be too small to read.
pub view DeltaMap(starts_close: Bool) {
  var zoom = if starts_close { Zoom(scale: 1.8, x: 0.28) } else { Zoom() }

  <div class="map">
    if document.circle is some(circle) {
      <Whirlpool circle={circle}/>
    } else if document.river.flows.is_empty() {
      <div class="notice">
        <Icon name={icons.droplets}/>
        <h2>"No water yet"</h2>
        <p>
          "Type a line such as " <code>"Paycheck -> Rent: 900 a month"</code> " to start a river."
        </p>
      </div>
    } else {
      <Zoomable label="The delta" fills={true} zoom={edit @zoom}>
        <Drawing chart={preview.shown_chart}/>
      </Zoomable>
      if document.reading.problems.first() is some(problem) {
        <p class="left-out">
          "Not everything is on the map. See "
          <button class="link" on.click={editor.go_to_line(problem.line)}>"line {problem.line}"</button>
        </p>
      }
    }
  </div>
}

view Drawing(chart: Chart) {
  live width = left_margin + chart.length + right_margin(chart)
  live height = chart.bottom - chart.top + 70.0

  <svg
    id="delta"
    class.trying={preview.trial is not none}
    viewBox="{-left_margin} {chart.top - 10.0} {@width} {@height}"
    role="group"
    aria-label="Map"
  >
    <Ruler/>
    <Land chart={chart}/>
    <Banks streams={chart.streams}/>
    for stream in chart.streams {
      <Water stream={stream} scale={chart.scale} length={chart.length}/>
    }
    <Sea chart={chart}/>
    if not preview.has_changes { <Plumes chart={chart}/> }
    <Landmarks chart={chart}/>
    <ScaleKey chart={chart}/>
  </svg>
}

// Room for the shore and for the longest label in the sea, at a guess of each letter's width.
fn right_margin(chart: Chart) -> F64 {
  mouths = chart.landmarks.filter(landmark => landmark.site.kind == :spending)
  letters = mouths.map(it => shortened(it.site.name).char_count()).max() else 0
  270.0 + 10.5 * F64(max(letters, 10))
}

view ScaleKey(chart: Chart) {
  live cents = chart.key_cents()

  <g class="key" transform="translate({24.0 - left_margin} {chart.bottom + 24.0})">
    <path d="M0 0h90" stroke-width={F64(@cents) * chart.scale}/>
    <text x="100" y="5">"A channel this wide carries {dollars(@cents)} a year"</text>
  </g>
}

view Whirlpool(circle: Circle) {
  <div class="notice whirlpool" role="alert">
    <Icon name={icons.refresh_cw}/>
    <p>"This money goes round in a circle"</p>
    <h2>{circle.name()}</h2>
    <p>
      "A river can't feed itself. Remove or redirect one of these lines, and the delta will return."
    </p>
    <ul>
      for flow in circle.flows.sorted_by(flow => flow.line) key flow.line {
        <li>
          <button class="link" on.click={editor.go_to_line(flow.line)}>"Line {flow.line}"</button>
          " {flow.from} → {flow.to}"
        </li>
      }
    </ul>
  </div>
}
