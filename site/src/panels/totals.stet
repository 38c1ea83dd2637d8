// The whole year or month as one sum, which is also the key to the pools' colors.
import ../rules/parts { Kind }
import ../rules/span { Span }
import ../state/figures
import ../state/preview
import ./spans { Steady }

pub view Totals() {
  if preview.shown_delta.channels.is_empty() { return }
  <Steady>
    view wording(over) {
      <p class="sum" class.totals={over == figures.span}>
        <i class="muted">"In a {over.name}:"</i>
        <span><b>{total(:income, over)}</b> " earned"</span>
        <span>"= " <b>{total(:spending, over)}</b> " spent or saved"</span>
        <span class="surplus">"+ " <b>{total(:lagoon, over)}</b> " unexplained"</span>
        <span class="short">"− " <b>{total(:shortfall, over)}</b> " short"</span>
      </p>
    }
  </Steady>
}

fn total(kind: Kind, over: Span) -> Text { figures.total(kind, over).dollars() }
