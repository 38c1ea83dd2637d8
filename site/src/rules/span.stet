// The stretch of time that the page shows its figures for, and how a figure is written.
import json { Json }

import ./money
import ./twelfths

pub table Span | label: Str | times_a_year: Int {
  year         | "Year"     | 1
  month        | "Month"    | 12
}

Span is Json

// `cents` is what's shown, and `yearly` is the year's sum that it stands for.
pub data Figure { cents: Int, yearly: Int }

// Money that rounds to nothing is still money, so it isn't written as $0.
pub fn Figure.dollars(self) -> Text {
  if @cents == 0 and @yearly != 0 { "<$0.01" } else { money.dollars(@cents) }
}

// As in "+$40" or "−$40".
pub fn Figure.signed(self) -> Text {
  if @cents != 0 or @yearly == 0 { return money.signed(@cents) }
  "{if @yearly > 0 { "+" } else { "−" }}{@dollars()}"
}

// For a sum that doesn't have to add up with any other.
pub fn Span.figure(self, yearly: Int) -> Figure {
  Figure { cents: if self == :year { yearly } else { twelfths.nearest(yearly) }, yearly }
}
