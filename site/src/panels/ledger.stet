// The map's figures as tables, which can be checked to the cent.
import fields
import extra/data_table

import ../rules/money { percent }
import ../rules/span { Figure, sum_of }
import ../state/document
import ../state/dyes { Tint }
import ../state/figures

pub view Forks() {
  live columns = [
    data_table.column("name", "Fork", cell_class: "wrap"),
    data_table.column("money_in.yearly", "In"),
    data_table.column("money_out.yearly", "Out"),
    data_table.column("left", "Left"),
  ]
  live rows = document.typed_delta.forks.map(name => figures.balance(name, figures.span))
  live table = data_table.table(@rows, row => row.name, @columns, is_paged: false)

  <p class="muted">
    "A fork is a place that money both enters and leaves. These sums are for {figures.stretch}."
  </p>
  <data_table.Table
    table={@table}
    label="Balances"
    class="forks"
    cards={false}
    empty="There are no forks on the map."
  >
    view cell(row, field) {
      match field {
        "money_in.yearly" => "{row.money_in.dollars()}"
        "money_out.yearly" => "{row.money_out.dollars()}"
        "left" if row.left > 0 => <b class="surplus">
          "{row.surplus.dollars()} " <small>"unexplained"</small>
        </b>
        "left" if row.left < 0 => <b class="short">
          "{row.shortfall.dollars()} " <small>"short"</small>
        </b>
        "left" => <span class="muted">"even"</span>
        else => "{row.name}"
      }
    }
  </data_table.Table>
}

pub view DyeReport() {
  if dyes.dropped.is_empty() {
    <p class="empty">"Drop dye into an income, and this lists everything that it pays for."</p>
  }
  for tint in dyes.dropped { <Destinations tint={tint}/> }
}

// `whole` is all that the place gets in a year, so that the percentages are the same by the month.
data Destination { id: Text, title: Text, dye: Figure, whole: Int }
Destination is fields.Fields

fn destinations(tint: Tint) -> List<Destination> {
  delta = document.typed_delta
  reached = (delta.sites(:spending) + delta.sites(:lagoon)).filter(site => tint.dye.at(site) > 0)
  rows = reached.map(site => Destination {
    id: site.id(),
    title: site.title(),
    dye: figures.dye_at(site, tint, figures.span),
    whole: delta.volume(site),
  })

  rows.sorted_by(row => -row.dye.yearly)
}

view Destinations(tint: Tint) {
  live columns = [
    data_table.column("title", "Ends up in", cell_class: "wrap"),
    data_table.column("dye.yearly", "A {figures.span.name}"),
    data_table.column("covers", "Covers", numeric: true, has_data: false),
  ]
  live rows = destinations(tint)
  live total = sum_of(@rows.map(row => row.dye))
  live table = data_table.table(@rows, row => row.id, @columns, is_paged: false)

  <section class="destinations dye-{tint.color}">
    <h2>"{tint.income}, {@total.dollars()} {figures.period}"</h2>
    <data_table.Table
      table={@table}
      label="Where {tint.income} ends up"
      cards={false}
      empty="This income is dry."
    >
      view cell(row, field) {
        match field {
          "dye.yearly" => "{row.dye.dollars()}"
          "covers" => {
            "{percent(row.dye.yearly, row.whole)}"
            <span class="gauge">
              <span style.width="{row.dye.yearly * 100 / row.whole}%"></span>
            </span>
          }
          else => "{row.title}"
        }
      }
    </data_table.Table>
  </section>
}
