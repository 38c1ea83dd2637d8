import ./dye
import ./helpers { Sketch, river_skipping_mistakes, strict_river, worded_lines, write_downhill }
import ./parts { spending }

// Every sum that the page shows, apart from dye, in the same order for a year as for a month.
fn all_figures(delta: Delta) -> List<Int> {
  places = [Kind.income, Kind.spending, Kind.lagoon, Kind.shortfall]
  balances = delta.forks.map(name => delta.balance(name))
  delta.channels.map(it => it.cents)
    + balances.map(it => it.money_in)
    + balances.map(it => it.money_out)
    + places.flat_map(kind => delta.sites(kind).map(site => delta.volume(site)))
    + places.map(kind => delta.total(kind))
}

fn lines_of(text: Str) -> List<Int> {
  river = strict_river(text)
  delta_of(river).channels[..river.flows.size].map(it => it.cents)
}

test "halves that would both round up still add up to the whole" {
  expect lines_of("Pay -> Bank 100\nBank -> Rent 50\nBank -> Food 50") == [833, 416, 417]
  balance = delta_of(strict_river("Pay -> Bank 100\nBank -> Rent 50")).balance("Bank")
  expect balance.money_in == 833 and [balance.money_out, balance.surplus].sorted() == [416, 417]
}

test "a fork that's even by the year gets no lagoon from the rounding" {
  text = "Pay -> Bank 25 a month\nBank -> A 100\nBank -> B 100\nBank -> C 100"
  expect lines_of(text) == [2500, 834, 833, 833]
}

expect delta_of(Network.empty()).channels.is_empty()

fn expect_twelfths(river: Network) {
  (year, month) = (all_figures(Delta(river)), all_figures(delta_of(river)))
  expect month.size == year.size
  for i, yearly in year { expect (month[i] * 12 - yearly).abs() < 12 }
}

test "every figure is less than a cent from its twelfth" (sketches: List<Sketch>) {
  expect_twelfths(strict_river(write_downhill(sketches)))
}

test "that holds of lines in words, and of sums of a few cents" (seed: u32) {
  expect_twelfths(river_skipping_mistakes(worded_lines(seed, unit: each(1, 5, 10_000))))
}

test "figures are the nearest cents whenever those add up" (seed: u32) {
  river =
    river_skipping_mistakes(worded_lines(seed, unit: 10_000).lines()[..each(2, 4, 8)].join("\n"))
  nearest = all_figures(Delta(river)).map(cents => (cents + 6) / 12)
  plain = Delta(river.with_amounts(river.flows.map(flow => (flow.cents + 6) / 12)))
  if all_figures(plain) == nearest { expect all_figures(delta_of(river)) == nearest }
}

fn dye_of(text: Str) -> Map<Site, List<Int>> {
  river = strict_river(text)
  dye_at_ends(dye.follow_all(Delta(river)), Delta(river), delta_of(river))
}

test "two dyes that would both round up don't overfill a place" {
  found = dye_of("Ann -> Bank 50\nBob -> Bank 50\nBank -> Rent 100")
  expect found[spending("Rent")].sorted() == [416, 417]
}

test "dye is its nearest twelfth where that fits" {
  found = dye_of("Ann -> Bank 600\nBob -> Bank 300\nBank -> Rent 600\nBank -> Food 300")
  expect (found[spending("Rent")], found[spending("Food")]) == ([3333, 1667], [1667, 833])
}

// Gives the cents of all the incomes that end nowhere.
fn checked_dye(river: Network) -> Int {
  (year, month) = (Delta(river), delta_of(river))
  dyes = dye.follow_all(year)
  var unspent = dyes.map(it => month.volume(income(it.income)))
  for end, shares in dye_at_ends(dyes, year, month) {
    expect shares.sum() <= month.volume(end)
    for k, cents in shares {
      yearly = dyes[k].at(end)
      expect cents >= 0 and (cents * 12 - yearly).abs() <= 24
      if yearly == 0 { expect cents == 0 }
      unspent[k] -= cents
    }
  }

  expect unspent.all(cents => cents >= 0)
  unspent.sum()
}

test "all of a month's income ends somewhere, within two cents of each twelfth" (seed: u32) {
  expect checked_dye(river_skipping_mistakes(worded_lines(seed, unit: each(1001, 10_000)))) == 0
}

test "no cent of dye is credited twice, however small the lines" (
  sketches: List<Sketch>,
  seed: u32,
) {
  _ = checked_dye(strict_river(write_downhill(sketches)))
  _ = checked_dye(river_skipping_mistakes(worded_lines(seed, unit: 1)))
}

test "a share that doesn't fit is cut to the place's room, and to what its income has left" {
  var unspent: List<Int> = [2, 9, 9]
  expect fitted([3, 4, 4], room: 8, edit unspent) == [2, 4, 2]
  expect unspent == [0, 5, 7]
}
