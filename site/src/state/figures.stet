// The figures that the page shows, by the year or by the month. Nothing else follows that choice.
import fields
import storage

import ../rules/delta { Delta }
import ../rules/monthly
import ../rules/parts { Kind, Site }
import ../rules/span { Figure, Span }
import ./dyes
import ./preview

live saved = storage.slot<Span>("span", :year)

pub live span = @saved.value

pub fn choose(chosen: Span) { @saved.set(chosen) }

// As in "$40 a year", and "over the year".
pub live period = "a {@span.name}"
pub live stretch: Text = if @span == :year { "the year" } else { "a month" }

live monthly_delta = monthly.delta_of(preview.river)

live monthly_dye =
  monthly.dye_at_ends(dyes.all.map(tint => tint.dye), preview.shown_delta, @monthly_delta)

// Each figure below is given its span, since the tips and the totals need both. Only this chooses
// between a year's sum and a month's, which it doesn't work out unless it's wanted.
fn for_span<T: Owned>(over: Span, take yearly: T, monthly: fn() -> T) -> T {
  if over == :year { yearly } else { monthly() }
}

fn figure(over: Span, sum_in: fn(Delta) -> Int) -> Figure {
  yearly = sum_in(preview.shown_delta)
  Figure { shown: for_span(over, yearly, () => sum_in(@monthly_delta)), yearly }
}

pub fn total(kind: Kind, over: Span) -> Figure { figure(over, delta => delta.total(kind)) }
pub fn at(site: Site, over: Span) -> Figure { figure(over, delta => delta.volume(site)) }

// `number` is the channel's place in its delta.
pub fn on_channel(number: Size, over: Span) -> Figure {
  figure(over, delta => delta.channels[number].cents)
}

// `end` is spending or a lagoon.
pub fn dye_at(end: Site, tint: dyes.Tint, over: Span) -> Figure {
  yearly = tint.dye.at(end)
  Figure { shown: for_span(over, yearly, () => @monthly_dye[end][tint.number]), yearly }
}

pub fn change_at(site: Site, over: Span) -> Figure { over.figure(preview.change_at(site)) }

// A fork's balance as its label, its tip and its row in the table show it. `left` is the year's
// surplus, or is below zero for a shortfall.
pub data ShownBalance {
  name: Text,
  money_in: Figure,
  money_out: Figure,
  surplus: Figure,
  shortfall: Figure,
  left: Int,
}

pub ShownBalance is fields.Fields

pub fn balance(fork: Str, over: Span) -> ShownBalance {
  year = preview.shown_delta.balance(fork)
  shown = for_span(over, year, () => @monthly_delta.balance(fork))
  ShownBalance {
    name: year.name,
    money_in: Figure { shown: shown.money_in, yearly: year.money_in },
    money_out: Figure { shown: shown.money_out, yearly: year.money_out },
    surplus: Figure { shown: shown.surplus, yearly: year.surplus },
    shortfall: Figure { shown: shown.shortfall, yearly: year.shortfall },
    left: year.surplus - year.shortfall,
  }
}
