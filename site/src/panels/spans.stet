// The switch between Year and Month.
import ../rules/span { Span }
import ../state/figures

pub view SpanSwitch() {
  <div class="segmented" role="group" aria-label="Show figures by the">
    for choice in Span.all {
      <button class="small" aria-pressed={choice == figures.span} on.click={figures.choose(choice)}>
        {choice.label}
      </button>
    }
  </div>
}

// Shows the chosen wording, in the room that the longer one needs. If a line wrapped in only one
// view, the switch would resize the map.
pub view Steady(wording: view(Span)) {
  <div class="steady">
    for choice in Span.all {
      <div class={if choice == figures.span { "chosen" } else { "unseen" }}>
        wording(choice)
      </div>
    }
  </div>
}
