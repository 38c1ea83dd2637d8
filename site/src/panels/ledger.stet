// The map's figures as tables, which can be checked to the cent.
import fields
import extra/data_table

import ../rules/delta { Balance }
import ../rules/money { percent }
import ../rules/span { Figure }
import ../state/document
import ../state/dyes { Tint }
import ../state/figures

data ForkRow { name: Text, money_in: Int, money_out: Int, left: Int }
ForkRow is fields.Fields

fn fork_row(balance: Balance) -> ForkRow {
  Balance { name, money_in, money_out, surplus, shortfall } = balance
  ForkRow { name, money_in, money_out, left: surplus - shortfall }
}

pub view Forks() {
  live columns = [
    data_table.column("name", "Fork", cell_class: "wrap"),
    data_table.column("money_in", "In"),
    data_table.column("money_out", "Out"),
    data_table.column("left", "Left"),
  ]
  live rows = document.typed_delta.forks.map(name => fork_row(document.typed_delta.balance(name)))
  live table = data_table.table(@rows, row => row.name, @columns, is_paged: false)

  <p class="muted">
    "A fork is a place that money both enters and leaves. These sums are for {figures.stretch}."
  </p>
  <data_table.Table
    table={@table}
    label="Balances"
    class="forks"
    cards={false}
    empty="There are no forks on the map."
  >
    view cell(row, field) {
      shown = figures.balance(row.name, figures.span)
      match field {
        "money_in" => "{shown.money_in.dollars()}"
        "money_out" => "{shown.money_out.dollars()}"
        "left" if row.left > 0 => <b class="surplus">
          "{shown.surplus.dollars()} " <small>"unexplained"</small>
        </b>
        "left" if row.left < 0 => <b class="short">
          "{shown.shortfall.dollars()} " <small>"short"</small>
        </b>
        "left" => <span class="muted">"even"</span>
        else => "{row.name}"
      }
    }
  </data_table.Table>
}

pub view DyeReport() {
  if dyes.dropped.is_empty() {
    <p class="empty">"Drop dye into an income, and this lists everything that it pays for."</p>
  }
  for tint in dyes.dropped { <Destinations tint={tint}/> }
}

// `cents` and `whole` are the year's, so that the order and the percentages are the same by the
// month.
data Destination { id: Text, title: Text, cents: Int, whole: Int, shown: Int }
Destination is fields.Fields

fn destinations(tint: Tint) -> List<Destination> {
  delta = document.typed_delta
  reached = (delta.sites(:spending) + delta.sites(:lagoon)).filter(site => tint.dye.at(site) > 0)
  rows = reached.map(site => Destination {
    id: site.id(),
    title: site.title(),
    cents: tint.dye.at(site),
    whole: delta.volume(site),
    shown: figures.dye_at(site, tint).cents,
  })

  rows.sorted_by(row => -row.cents)
}

view Destinations(tint: Tint) {
  live columns = [
    data_table.column("title", "Ends up in", cell_class: "wrap"),
    data_table.column("cents", "A {figures.span.name}"),
    data_table.column("covers", "Covers", numeric: true, has_data: false),
  ]
  live rows = destinations(tint)
  live total = Figure { cents: @rows.sum(row => row.shown), yearly: @rows.sum(row => row.cents) }
  live table = data_table.table(@rows, row => row.id, @columns, is_paged: false)

  <section class="destinations dye-{tint.color}">
    <h2>"{tint.income}, {@total.dollars()} {figures.period}"</h2>
    <data_table.Table
      table={@table}
      label="Where {tint.income} ends up"
      cards={false}
      empty="This income is dry."
    >
      view cell(row, field) {
        match field {
          "cents" => "{Figure { cents: row.shown, yearly: row.cents }.dollars()}"
          "covers" => {
            "{percent(row.cents, row.whole)}"
            <span class="gauge"><span style.width="{row.cents * 100 / row.whole}%"></span></span>
          }
          else => "{row.title}"
        }
      }
    </data_table.Table>
  </section>
}
