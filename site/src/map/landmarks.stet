// The springs, forks, pools and mouths, with their labels.
import ../layout/chart { Chart, Landmark, pool_radius }
import ../layout/course { Point }
import ../rules/money { dollars }
import ./shapes { blob, coast_x }

const max_label_chars = 20
const origin = Point { x: 0.0, y: 0.0 }

pub view Landmarks(chart: Chart) {
  for landmark in chart.landmarks {
    (kind, y) = (landmark.site.kind, landmark.at.y)
    x = if kind == :spending { coast_x(chart, y) } else { landmark.at.x }
    <g class={kind.name} data-site={landmark.site.title()} transform="translate({x} {y})">
      match kind {
        :income => <Spring landmark={landmark}/>
        :fork => <Fork landmark={landmark}/>
        :spending => <Mouth landmark={landmark}/>
        :lagoon => <Pool landmark={landmark} caption="unexplained"/>
        :shortfall => <Pool landmark={landmark} caption="short"/>
      }
    </g>
  }
}

view Spring(landmark: Landmark) {
  live radius = 20.0 + landmark.width * 0.52

  <path class="pool" d={blob(origin, 24.0 + landmark.width * 0.25, @radius, landmark.site.name)}/>
  <Signpost landmark={landmark} height={@radius * 1.05}/>
}

view Fork(landmark: Landmark) {
  live half = landmark.width / 2.0 + 5.0

  <rect class="weir" x="-5" y={-@half} width="10" height={2.0 * @half} rx="5"/>
  <Signpost landmark={landmark} height={@half}/>
}

view Signpost(landmark: Landmark, height: F64) {
  <text class="name" y={-height - 27.0}>{shortened(landmark.site.name)}</text>
  <text class="amount" y={-height - 8.0}>{dollars(landmark.cents)}</text>
}

view Mouth(landmark: Landmark) {
  <text x="26" y="6">
    <tspan class="name">{shortened(landmark.site.name)}</tspan>
    <tspan class="amount" dx="8">{dollars(landmark.cents)}</tspan>
  </text>
}

view Pool(landmark: Landmark, caption: Str) {
  <path
    class="pool"
    d={blob(origin, 56.0 + landmark.width * 0.1, pool_radius(landmark.width), landmark.site.name)}
  />
  <text class="amount" y="-1">{dollars(landmark.cents)}</text>
  <text class="caption" y="15">{caption}</text>
}

pub fn shortened(name: Str) -> Text {
  if name.char_count() <= max_label_chars { return name }
  var start = ""
  for char in name.chars {
    if start.char_count() == max_label_chars - 1 { break }
    start.push_char(char)
  }

  "{start.trim()}…"
}
