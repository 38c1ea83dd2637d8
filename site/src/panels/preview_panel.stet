// The controls for a channel that's being tried at another width, and a list of what it changes.
import fields
import icons { Icon }
import extra/data_table

import ../rules/money { Cents, digits, dollars }
import ../rules/parts { Kind }
import ../rules/span { Figure }
import ../state/document
import ../state/figures
import ../state/preview { Preview }

pub view PreviewPanel(current: Preview) {
  live flow = current.flow
  live times = @flow.period.times_a_year
  live period = @flow.period.spellings[0]

  <form class="preview" aria-label="What if" on.submit={preview.keep()}>
    <hgroup>
      <p class="muted">"What if this channel changed?"</p>
      <h2>"{@flow.from} → {@flow.to}"</h2>
    </hgroup>
    <AmountField cents={current.cents} times={@times} period={@period}>
      <input
        type="range"
        aria-label="Width"
        aria-valuetext="{dollars(current.cents / @times)} {@period}"
        min="0"
        max={current.dial.ceiling}
        step={current.dial.step}
        value={current.cents}
        on.input={preview.set_cents(value)}
      />
      if @flow.words is some(words) {
        <p class="was">
          "The budget says “{words.text}”, which comes to {dollars(@flow.cents)} a year. "
          "Keep this will replace those words with a sum."
        </p>
      } else {
        <p class="muted was">"The budget says {dollars(@flow.cents / @times)} {@period}."</p>
      }
      for rival in preview.rivals {
        <p class="rival">
          "Line {rival} clashes with those words, so it will get a "
          <code>"#"</code>
          " to stay left out."
        </p>
      }
      for raise in preview.needed_raises {
        more = figures.span.figure(raise.cents).dollars()
        <p class="alert warning" role="alert">
          <Icon name={icons.triangle_alert}/>
          "This needs {more} {figures.period} more from {raise.income} than it brings in now."
        </p>
      }
    </AmountField>
  </form>
  if preview.has_changes { <Changes/> }
  <p class="muted rule">
    "A wider channel drains its fork's lagoon first. Then the other branches give way in "
    "proportion to their uncommitted parts, and pass the squeeze on downstream. A line marked "
    <code>"fixed"</code>
    " is committed, and so is the money on its way there, so neither is trimmed. What's still "
    "missing is a shortfall at the fork that can't pay."
  </p>
  <p class="muted rule-for-words">
    "A line that's " <code>"as needed"</code>
    " follows what its fork pays out, so the cost goes upstream to the first place that isn't fed "
    "that way. It then gives way like any other branch, and other lines into its fork count as "
    "fixed. " <code>"the rest"</code>
    " takes any extra money. It gives way first, down to its committed part, and goes lower only "
    "when the other branches have nothing left to give."
  </p>
}

// What's typed stays in the field until the amount is changed in some other way. While it isn't an
// amount, there's nothing to keep.
view AmountField(cents: Cents, times: Int, period: Str, children: view()) {
  var typed = ""
  live typed_cents = read_yearly(@typed, times)

  task follow_preview {
    restart on cents

    if @typed_cents != cents { @typed = digits(cents / times) }
  }

  <div class="input">
    <span>"$"</span>
    <input
      id="amount"
      aria-label="Amount"
      aria-invalid={@typed_cents is none}
      inputmode="decimal"
      autocomplete="off"
      value={edit @typed}
      on.input={if @typed_cents is some(yearly) { preview.set_cents(yearly) }}
    />
    <span class="period">{period}</span>
  </div>
  if @typed_cents is none {
    <p class="danger" role="alert">"Type an amount, such as 1,200 or 45.50."</p>
  }
  children()
  <div class="row">
    <button class="primary" disabled={@typed_cents is none or not preview.has_changes}>
      "Keep this"
    </button>
    <button type="button" on.click={preview.discard()}>"Put it back"</button>
  </div>
}

fn read_yearly(typed: Str, times: Int) -> Cents? {
  Cents.of(try (try money.parse(typed.trim())).checked_mul(times))
}

data Change { id: Text, title: Text, left: Figure, change: Figure }
Change is fields.Fields

// A fork isn't listed, since what passes it is counted where it ends up.
fn list_changes() -> List<Change> {
  var changes = List<Change>()
  for kind in Kind.all {
    if kind == :fork { continue }
    for site in preview.shown_delta.sites(kind) {
      (left, change) = (figures.at(site, figures.span), figures.change_at(site, figures.span))
      if change.yearly == 0 { continue }
      changes.push(Change { id: site.id(), title: site.title(), left, change })
    }
  }

  changes
}

view Changes() {
  live columns = [
    data_table.column("title", "Over {figures.stretch}", cell_class: "wrap"),
    data_table.column("left.yearly", "Would be"),
    data_table.column("change.yearly", "Change"),
  ]
  live table = data_table.table(list_changes(), row => row.id, @columns, is_paged: false)

  <data_table.Table table={@table} label="Changes" class="changes" cards={false}>
    view cell(row, field) {
      match field {
        "left.yearly" => "{row.left.dollars()}"
        "change.yearly" => <b>{row.change.signed()}</b>
        else => "{row.title}"
      }
    }
  </data_table.Table>
}
