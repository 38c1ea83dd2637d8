// The stretch of time that the page shows its figures for, and how a figure is written.
import fields
import json { Json }

import ./money
import ./twelfths

pub table Span | label: Str | times_a_year: Int {
  year         | "Year"     | 1
  month        | "Month"    | 12
}

Span is Json

// Both are in cents. `shown` is for the span that was asked for, and `yearly` is the year's sum
// that it stands for. Tables sort by `yearly`, so that their order is the same by the month.
pub data Figure { shown: Int, yearly: Int }
pub Figure is fields.Fields

pub fn sum_of(figures: [Figure]) -> Figure {
  Figure { shown: figures.sum(it => it.shown), yearly: figures.sum(it => it.yearly) }
}

// Money that rounds to nothing is still money, so it isn't written as $0.
pub fn Figure.dollars(self) -> Text {
  if @shown == 0 and @yearly != 0 { "<$0.01" } else { money.dollars(@shown) }
}

// As in "+$40" or "−$40".
pub fn Figure.signed(self) -> Text {
  if @shown != 0 or @yearly == 0 { return money.signed(@shown) }
  "{if @yearly > 0 { "+" } else { "−" }}{@dollars()}"
}

// For a sum that doesn't have to add up with any other.
pub fn Span.figure(self, yearly: Int) -> Figure {
  Figure { shown: if self == :year { yearly } else { twelfths.nearest(yearly) }, yearly }
}
