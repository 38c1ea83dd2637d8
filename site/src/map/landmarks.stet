// The springs, forks, pools and mouths, with their labels. Channels end under the pools and the
// weirs, and `data-covers-channels` tells pointer.stet not to aim through those.
import ../layout/chart { Chart, Landmark, pool_radius }
import ../layout/course { Point }
import ../rules/money { percent }
import ../state/dyes
import ../state/figures
import ../state/preview
import ./lettering { shortened }
import ./pointer
import ./streams { arrival }
import ./tips
import ./shapes { blob, coast_x }

const origin = Point { x: 0.0, y: 0.0 }

pub view Landmarks(chart: Chart) {
  for landmark in chart.landmarks {
    (kind, y) = (landmark.site.kind, landmark.at.y)
    x = if kind == :spending { coast_x(chart, y) } else { landmark.at.x }
    <g
      class={kind.name}
      class.emptied={landmark.cents == 0}
      role="group"
      tabindex="0"
      aria-label={landmark.site.title()}
      data-site={landmark.site.title()}
      data-tip={tips.about_site(landmark.site)}
      transform="translate({x} {y})"
    >
      match kind {
        :income => <Spring landmark={landmark}/>
        :fork => <Fork landmark={landmark}/>
        :spending => <Mouth landmark={landmark} dye_arrives={arrival(x, chart.length)}/>
        :lagoon => <Pool
          landmark={landmark}
          caption={if landmark.cents > 0 { "unexplained" } else { "drained" }}
        />
        :shortfall => <Pool
          landmark={landmark}
          caption={if landmark.cents > 0 { "short" } else { "covered" }}
        />
      }
    </g>
  }
}

fn amount_at(landmark: Landmark) -> Text { figures.at(landmark.site, figures.span).dollars() }

// The dye bar has a button that does the same as a click here, for those who use a keyboard.
view Spring(landmark: Landmark) {
  live name = landmark.site.name
  live radius = 22.0 + landmark.width * 0.5
  live shore = blob(origin, 24.0 + landmark.width * 0.28, @radius, @name)

  tint = dyes.all.first_where(it => it.income == @name) else return

  <g
    role="presentation"
    class="spring dye-{tint.color}"
    class.dyed={tint.is_dropped}
    class.spreading={tint.is_spreading}
    on.click={pointer.click_spring(event, @name)}
  >
    <path class="pool" data-covers-channels d={@shore}/>
    if tint.is_dropped { <path class="stain" d={@shore}/> }
    <path class="drop" d="M0-13C4-7 9-2 9 4A9 9 0 0 1-9 4C-9-2-4-7 0-13Z"/>
  </g>
  <Signpost name={@name} amount={amount_at(landmark)} height={@radius * 1.06}/>
}

view Fork(landmark: Landmark) {
  live half = landmark.width / 2.0 + 5.0
  live balance = figures.balance(landmark.site.name, figures.span)
  live amount = @balance.money_in.dollars()
    + (if @balance.shortfall.yearly > 0 { " of {@balance.money_out.dollars()}" } else { "" })

  <rect class="weir" data-covers-channels x="-5" y={-@half} width="10" height={2.0 * @half} rx="5"/>
  <Signpost name={landmark.site.name} amount={@amount} height={@half}/>
}

view Signpost(name: Str, amount: Str, height: F64) {
  <text class="name" y={-height - 29.0}>{shortened(name)}</text>
  <text class="amount" y={-height - 8.0}>{amount}</text>
}

view Mouth(landmark: Landmark, dye_arrives: F64) {
  live change = figures.change_at(landmark.site, figures.span)

  // During a preview, the second line is for what has changed.
  live tints =
    dyes.dropped.filter(tint => not preview.has_changes and tint.dye.at(landmark.site) > 0)

  <text x="38" y={if @tints.is_empty() and @change.yearly == 0 { 6 } else { -2 }}>
    <tspan class="name">{shortened(landmark.site.name)}</tspan>
    <tspan class="amount" dx="8">{amount_at(landmark)}</tspan>
  </text>
  if @change.yearly != 0 {
    <text class="change" class.less={@change.yearly < 0} x="38" y="18">{@change.signed()}</text>
  }
  <text x="30" y="17">
    for tint in @tints {
      dye = figures.dye_at(landmark.site, tint, figures.span)
      share = percent(dye.yearly, landmark.cents)
      <tspan
        class="share dye-{tint.color}"
        class.spreading={tint.is_spreading}
        dx="8"
        style.animation-delay="{dye_arrives}s"
      >
        if dyes.dropped.size == 1 { "● {share} · {dye.dollars()}" } else { "● {share}" }
      </tspan>
    }
  </text>
}

view Pool(landmark: Landmark, caption: Str) {
  live radius = pool_radius(landmark.width)

  <path
    class="pool"
    data-covers-channels
    d={blob(origin, 60.0 + landmark.width * 0.1, @radius, landmark.site.name)}
  />
  <text class="name" y={-@radius * 1.08 - 4.0}>{shortened(landmark.site.name)}</text>
  <text class="amount" y="-1">{amount_at(landmark)}</text>
  <text class="caption" y="16">{caption}</text>
}
