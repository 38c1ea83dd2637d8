// The whole year as one sum, which is also the key to the pools' colors.
import ../rules/money { dollars }
import ../rules/parts { Kind }
import ../state/preview

fn total(kind: Kind) -> Text { dollars(preview.shown_delta.total(kind)) }

pub view Totals() {
  if preview.shown_delta.channels.is_empty() { return }
  <p class="totals">
    <span><b>{total(:income)}</b> " earned"</span>
    <span>"= " <b>{total(:spending)}</b> " spent or saved"</span>
    <span class="surplus">"+ " <b>{total(:lagoon)}</b> " unexplained"</span>
    <span class="short">"− " <b>{total(:shortfall)}</b> " short"</span>
  </p>
}
