// The unseen handle that lies over each typed channel. It has the channel's tip, and it's a slider
// for the keyboard and for a screen reader.
import ../layout/aim { reach }
import ../layout/chart { Stream }
import ../state/figures
import ../state/preview
import ./drag
import ./pointer
import ./tips

pub view Grip(stream: Stream, line: Size) {
  live figure = figures.on_channel(stream.number, figures.span)

  // If every handle reached past its banks, they'd cover each other's water.
  live overhang = if pointer.aimed_line == line { reach } else { 0.0 }

  fn press_key(key: KeyEvent) {
    match key.key {
      "ArrowUp" | "ArrowRight" => preview.nudge(line, is_wider: true)
      "ArrowDown" | "ArrowLeft" => preview.nudge(line, is_wider: false)
      "Enter" | " " => {
        preview.choose(line)
        Window.focus("amount")
      }
      else => return
    }

    key.prevent_default()
    key.stop_propagation()
  }

  <g
    class="grip"
    role="slider"
    tabindex="0"
    aria-label={stream.channel.title()}
    data-tip={
      if drag.held_line == line { none } else { tips.about_channel(stream.channel, @figure) }
    }
    aria-valuenow={@figure.shown / 100}
    aria-valuetext="{@figure.dollars()} {figures.period}"
    on.keydown={press_key(event)}
  >
    // Tab brings this spot into view, since no other channel crosses one where it arrives.
    end = stream.course.end()
    x = min(end.x, preview.shown_chart.length)
    <circle class="arrival" cx={x} cy={end.y} r="1" stroke="none"/>
    <path d={stream.course.path()} stroke-width={stream.width + 2.0 * @overhang}/>
  </g>
}
