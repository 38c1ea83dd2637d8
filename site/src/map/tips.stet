// What the map says about the thing that the pointer rests on.
import ../rules/money { dollars }
import ../rules/parts { Channel, Site }
import ../rules/span { Figure, Span }
import ../state/dyes
import ../state/figures
import ../state/preview

pub fn about_channel(channel: Channel, figure: Figure) -> Text {
  words = if channel.line is some(line) { preview.words_on(line) } else { none }
  "{channel.title()}: {words.map(it => "{it.text}, ") else ""}{by_both_spans(figure)}"
}

pub fn about_site(site: Site) -> Text {
  if site.kind == :fork { return "{site.name}: {about_fork(site.name)}" }
  var tip = "{site.title()}: {by_both_spans(figures.at(site, figures.span))}"
  if site.kind is :income | :shortfall { return tip }
  for tint in dyes.dropped {
    dye = figures.dye_at(site, tint, figures.span)
    if dye.yearly == 0 { continue }
    sum = if figures.span == :year { dye.dollars() } else { by_both_spans(dye) }
    tip.add(" · {sum} from {tint.income}")
  }

  tip
}

fn by_both_spans(figure: Figure) -> Text {
  year = "{dollars(figure.yearly)} a year"
  roughly = if figure.yearly % 12 == 0 { "" } else { "about " }
  match figures.span {
    :year => "{year} ({roughly}{dollars(Span.month.figure(figure.yearly).shown)} a month)"
    :month => "{if figure.shown == 0 { "" } else { roughly }}{figure.dollars()} a month ({year})"
  }
}

fn about_fork(fork: Str) -> Text {
  year = equation(fork, :year)
  if figures.span == :year { year } else { "{equation(fork, :month)} a month ({year} a year)" }
}

fn equation(fork: Str, over: Span) -> Text {
  balance = figures.balance(fork, over)
  var text = "{balance.money_in.dollars()} in = {balance.money_out.dollars()} out"
  if balance.surplus.yearly > 0 { text.add(" + {balance.surplus.dollars()} unexplained") }
  if balance.shortfall.yearly > 0 { text.add(" − {balance.shortfall.dollars()} short") }
  text
}
