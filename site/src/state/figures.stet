// The figures that the page shows, by the year or by the month. Nothing else follows that choice.
import storage

import ../rules/monthly
import ../rules/parts { Kind, Site }
import ../rules/span { Figure, Span }
import ./dyes
import ./preview

live saved = storage.slot<Span>("span", :year)

pub live span = @saved.value

pub fn choose(chosen: Span) { @saved.set(chosen) }

// As in "$40 a year", and "over the year".
pub live period = "a {@span.name}"
pub live stretch: Text = if @span == :year { "the year" } else { "a month" }

live monthly_delta = monthly.delta_of(preview.river)

live monthly_dye =
  monthly.dye_at_ends(dyes.all.map(tint => tint.dye), preview.shown_delta, @monthly_delta)

pub fn total(kind: Kind, over: Span) -> Figure {
  yearly = preview.shown_delta.total(kind)
  Figure { cents: if over == :year { yearly } else { @monthly_delta.total(kind) }, yearly }
}

pub fn at(site: Site) -> Figure {
  yearly = preview.shown_delta.volume(site)
  Figure { cents: if @span == :year { yearly } else { @monthly_delta.volume(site) }, yearly }
}

// `number` is the channel's place in its delta.
pub fn on_channel(number: Size) -> Figure {
  yearly = preview.shown_delta.channels[number].cents
  Figure {
    cents: if @span == :year { yearly } else { @monthly_delta.channels[number].cents },
    yearly,
  }
}

pub data Sides { money_in: Figure, money_out: Figure, surplus: Figure, shortfall: Figure }

pub fn balance(fork: Str, over: Span) -> Sides {
  year = preview.shown_delta.balance(fork)
  shown = if over == :year { year } else { @monthly_delta.balance(fork) }
  Sides {
    money_in: Figure { cents: shown.money_in, yearly: year.money_in },
    money_out: Figure { cents: shown.money_out, yearly: year.money_out },
    surplus: Figure { cents: shown.surplus, yearly: year.surplus },
    shortfall: Figure { cents: shown.shortfall, yearly: year.shortfall },
  }
}

// `end` is spending or a lagoon.
pub fn dye_at(end: Site, tint: dyes.Tint) -> Figure {
  yearly = tint.dye.at(end)
  Figure { cents: if @span == :year { yearly } else { @monthly_dye[end][tint.number] }, yearly }
}

pub fn change_at(site: Site) -> Figure { @span.figure(preview.change_at(site)) }
