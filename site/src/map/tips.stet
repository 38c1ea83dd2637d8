// What the map says about the thing that the pointer rests on.
import ../rules/money { dollars }
import ../rules/parts { Channel, Site }
import ../state/dyes
import ../state/preview

pub fn about_channel(channel: Channel) -> Text {
  words = if channel.line is some(line) { preview.words_on(line) } else { none }
  "{channel.title()}: {words.map(it => "{it.text}, ") else ""}{by_year_and_month(channel.cents)}"
}

pub fn about_site(site: Site) -> Text {
  if site.kind == :fork { return "{site.name}: {equation(site.name)}" }
  var tip = "{site.title()}: {by_year_and_month(preview.shown_delta.volume(site))}"
  if site.kind == :income { return tip }
  for tint in dyes.dropped {
    cents = tint.dye.at(site)
    if cents > 0 { tip.add(" · {dollars(cents)} from {tint.income}") }
  }

  tip
}

fn by_year_and_month(cents: Int) -> Text {
  roughly = if cents % 12 == 0 { "" } else { "about " }
  "{dollars(cents)} a year ({roughly}{dollars((cents + 6) / 12)} a month)"
}

fn equation(fork: Str) -> Text {
  balance = preview.shown_delta.balance(fork)
  var text = "{dollars(balance.money_in)} in = {dollars(balance.money_out)} out"
  if balance.surplus > 0 { text.add(" + {dollars(balance.surplus)} unexplained") }
  if balance.shortfall > 0 { text.add(" − {dollars(balance.shortfall)} short") }
  text
}
