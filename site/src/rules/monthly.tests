import ./helpers { Sketch, network_of, river_from, worded_lines, write_downhill }

// Every sum that the page shows, apart from dye, in the same order for a year as for a month.
fn all_figures(delta: Delta) -> List<Int> {
  places = [Kind.income, Kind.spending, Kind.lagoon, Kind.shortfall]
  balances = delta.forks.map(name => delta.balance(name))
  delta.channels.map(it => it.cents)
    + balances.map(it => it.money_in)
    + balances.map(it => it.money_out)
    + places.flat_map(kind => delta.sites(kind).map(site => delta.volume(site)))
    + places.map(kind => delta.total(kind))
}

fn lines_of(text: Str) -> List<Int> {
  river = network_of(text)
  delta_of(river).channels[..river.flows.size].map(it => it.cents)
}

test "halves that would both round up still add up to the whole" {
  expect lines_of("Pay -> Bank 100\nBank -> Rent 50\nBank -> Food 50") == [833, 416, 417]
  balance = delta_of(network_of("Pay -> Bank 100\nBank -> Rent 50")).balance("Bank")
  expect balance.money_in == 833 and [balance.money_out, balance.surplus].sorted() == [416, 417]
}

test "a fork that's even by the year gets no lagoon from the rounding" {
  text = "Pay -> Bank 25 a month\nBank -> A 100\nBank -> B 100\nBank -> C 100"
  expect lines_of(text) == [2500, 834, 833, 833]
}

expect delta_of(Network.empty()).channels.is_empty()

fn expect_twelfths(river: Network) {
  (year, month) = (all_figures(Delta(river)), all_figures(delta_of(river)))
  expect month.size == year.size
  for i, yearly in year { expect (month[i] * 12 - yearly).abs() < 12 }
}

test "every figure is less than a cent from its twelfth" (sketches: List<Sketch>) {
  expect_twelfths(network_of(write_downhill(sketches)))
}

test "that holds of lines in words, and of sums of a few cents" (seed: u32) {
  expect_twelfths(river_from(worded_lines(seed, unit: each(1, 5, 10_000))))
}

test "figures are the nearest cents whenever those add up" (seed: u32) {
  river = river_from(worded_lines(seed, unit: 10_000).lines()[..each(2, 4, 8)].join("\n"))
  nearest = all_figures(Delta(river)).map(cents => (cents + 6) / 12)
  plain = Delta(river.with_amounts(river.flows.map(flow => (flow.cents + 6) / 12)))
  if all_figures(plain) == nearest { expect all_figures(delta_of(river)) == nearest }
}
