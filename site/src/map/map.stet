// The map, or the reason that there isn't one.
import icons { Icon }
import page
import extra/zoomable { Zoom, Zoomable }

import ../layout/chart { Chart, Landmark, picture_height }
import ../panels/editor
import ../rules/money { dollars }
import ../rules/network { Circle }
import ../state/document
import ../state/dyes
import ../state/figures
import ../state/frame
import ../state/preview
import ./focus { bring_into_view }
import ./landmarks { Landmarks }
import ./lettering { amount_width, max_name_width, name_width, share_width, shortened }
import ./pointer { DragArea, TapArea }
import ./ruler { Ruler }
import ./scenery { Land, Sea }
import ./streams { Banks, Plumes, Water }

const left_margin = max_name_width / 2.0 + 5.0

// A small screen starts close to the springs, since the whole map would be too small to read.
pub view DeltaMap(starts_close: Bool) {
  var zoom = if starts_close { Zoom(scale: 1.8, x: 0.28) } else { Zoom() }

  task measure_frame {
    await page.watch_rect("#map", found => {
      if found is some(box) { frame.set_size(box.width, box.height) }
    })
  }

  <div id="map" class="map" on.focusin={@zoom = bring_into_view(@zoom)}>
    if document.circle is some(circle) {
      <Whirlpool circle={circle}/>
    } else if document.river.flows.is_empty() {
      <div class="notice">
        <Icon name={icons.droplets}/>
        <h2>"No water yet"</h2>
        <p>
          "Type a line such as " <code>"Paycheck -> Rent: 900 a month"</code> " to start a river."
        </p>
      </div>
    } else {
      <Zoomable label="The delta" fills={true} zoom={edit @zoom}>
        <Drawing chart={preview.shown_chart}/>
      </Zoomable>
      if document.reading.problems.first() is some(problem) {
        <p class="left-out">
          "Not everything is on the map. See "
          <button class="link" on.click={editor.go_to_line(problem.line)}>
            "line {problem.line}"
          </button>
        </p>
      }
    }
  </div>
}

view Drawing(chart: Chart) {
  live width = left_margin + chart.length + right_margin(chart)
  live height = picture_height(chart.top, chart.bottom)

  <svg
    id="delta"
    class.previewing={preview.current is not none}
    class.on-water={pointer.is_on_water}
    viewBox="{-left_margin} {chart.top - 10.0} {@width} {@height}"
    role="group"
    aria-label="Map"
    on.pointerover={pointer.hover(event)}
    on.pointermove={pointer.hover(event)}
  >
    <Ruler/>
    <TapArea>
      <Land chart={chart}/>
      <DragArea>
        <Banks streams={chart.streams}/>
        for stream in chart.streams {
          <Water stream={stream} scale={chart.scale} length={chart.length}/>
        }
      </DragArea>
      <Sea chart={chart}/>
      if not preview.has_changes { <Plumes chart={chart}/> }
      <Landmarks chart={chart}/>
    </TapArea>
    <ScaleKey chart={chart}/>
  </svg>
}

// Room for the shore and for the longest label in the sea.
fn right_margin(chart: Chart) -> F64 {
  mouths = chart.landmarks.filter(landmark => landmark.site.kind == :spending)
  195.0 + max(mouths.map(label_width).max() else 0.0, 180.0)
}

// A lone dye gives its sum as well as its share. The room is for the year's sum in both views, so
// that the switch doesn't move the map.
fn label_width(mouth: Landmark) -> F64 {
  amount = 8.0 + amount_width(mouth.cents)
  shares = F64(dyes.dropped.count(tint => tint.dye.at(mouth.site) > 0)) * share_width
  max(max(name_width(shortened(mouth.site.name)), share_width) + amount, shares)
}

view ScaleKey(chart: Chart) {
  live times = figures.span.times_a_year
  live cents = chart.key_cents(times_a_year: @times)

  <g class="key" transform="translate({24.0 - left_margin} {chart.bottom + 24.0})">
    <path d="M0 0h90" stroke-width={F64(@cents * @times) * chart.scale}/>
    <text x="100" y="5">"A channel this wide carries {dollars(@cents)} {figures.period}"</text>
  </g>
}

view Whirlpool(circle: Circle) {
  <div class="notice whirlpool" role="alert">
    <Icon name={icons.refresh_cw}/>
    <p>"This money goes round in a circle"</p>
    <h2>{circle.name()}</h2>
    <p>
      "A river can't feed itself. Remove or redirect one of these lines, and the delta will return."
    </p>
    <ul>
      for flow in circle.flows.sorted_by(flow => flow.line) key flow.line {
        <li>
          <button class="link" on.click={editor.go_to_line(flow.line)}>"Line {flow.line}"</button>
          " {flow.from} → {flow.to}"
        </li>
      }
    </ul>
  </div>
}
