// Budgets for the other tests, from text or from generated values.
import random

import ./budget
import ./delta { Delta }
import ./line { Flow, Period }
import ./money
import ./network { Network }
import ./worded

// With so few places, generated flows often meet.
pub type PlaceNumber = Int where 0 <= it <= 7
pub type Amount = Int where 0 <= it <= 1_000_000_000

pub data Sketch {
  from: PlaceNumber,
  to: PlaceNumber,
  amount: Amount,
  period: Period,
  is_fixed: Bool,
}

// The rent is fixed, but the lines that feed it aren't.
pub const rent_behind_a_fork = """
  Pay -> Bank: 2,000
  Bank -> Home: 1,200
  Bank -> Fun: 600
  Bank -> Car: 200
  Home -> Rent: 1,000, fixed
  Home -> Garden: 200
  """

pub const rent_from_three_incomes = """
  Ann -> Bank: 1,500
  Bank -> Joint: 900
  Bank -> Fun: 300
  Bank -> Car: 300
  Ben -> Joint: 300
  Lodger -> Joint: 200, fixed
  Joint -> Home: 1,000
  Joint -> Food: 400
  Home -> Rent: 1,000, fixed
  """

pub const card_and_savings = """
  Pay -> Bank: 3,000
  Bank -> Card: as needed
  Bank -> Fun: 400
  Bank -> Savings: the rest
  Card -> Rent: 1,000, fixed
  Card -> Food: 600
  Card -> Clothes: 400
  Savings -> Loan: 200, fixed
  Savings -> Trip: 300
  """

pub const pottery = """
  Pay -> Bank: 1,000
  Bank -> Food: 400
  Bank -> Hobby: as needed
  Sales -> Hobby: 300
  Sales -> Treats: 100
  Hobby -> Studio: As Needed   # the kiln
  Studio -> Clay: 500
  """

pub const pay_as_needed = "Pay -> Card: as needed\nPay -> Fun: 200\nCard -> Rent: 1,000, fixed"

pub fn write(sketches: [Sketch]) -> Text {
  lines = sketches.map(sketch => {
    amount = "{sketch.amount / 100}.{(sketch.amount % 100).zero_pad(2)}"
    ending = if sketch.is_fixed { " fixed" } else { "" }
    "P{sketch.from} -> P{sketch.to}: {amount} {sketch.period.spellings[0]}{ending}"
  })

  lines.join("\n")
}

// Turns every flow toward a higher number, so that there's no circle.
pub fn write_downhill(sketches: [Sketch]) -> Text {
  between_two = sketches.filter(it => it.from != it.to)
  write(between_two.map(it => Sketch { ..it, from: min(it.from, it.to), to: max(it.from, it.to) }))
}

// Each place has at most one feeder, and pays out no more than that brings. The lines are shuffled.
pub fn branching_rivers(seed: u32, incomes: Int, flows: Int) -> Text {
  var rng = random.new(seed), lines = List<Text>(), unspent = List.filled(incomes, 1_000_000)
  for to in incomes..incomes + flows {
    from = rng.below(to)
    dollars = unspent[from] * rng.below(5) / 4
    unspent[from] -= dollars
    unspent.push(dollars)
    lines.push("P{from} -> P{to}: {dollars}")
  }

  rng.shuffle(edit lines)
  lines.join("\n")
}

// Half of these lines are in words, and some of those are left out. Each sum is up to nine `units`.
pub fn worded_lines(seed: u32, unit: Int, period: Period = :year) -> Text {
  var rng = random.new(seed), lines = List<Text>()
  for _ in 0..16 {
    from = rng.below(7)
    sum = "{money.digits(unit * rng.below(10))} {period.spellings[0]}"
    amounts: List<Text> = [sum, sum, "{sum}, fixed", "as needed", "the rest", "the rest"]
    lines.push("P{from} -> P{from + 1 + rng.below(4)}: {amounts[rng.below(amounts.size)]}")
  }

  lines.join("\n")
}

// A mistake fails the test, though lines past the limit may be left out.
pub fn strict_river(text: Str) -> Network {
  expect budget.read(text).problems.all(problem => problem.mistake == :too_many)
  river_skipping_mistakes(text)
}

// Lines with mistakes are left out, as on the page.
pub fn river_skipping_mistakes(text: Str) -> Network {
  :downhill(found) = network.survey(budget.read(text).flows) else panic("the budget has a circle")
  worded.work_out(found)
}

// Each line's dollars, in the order that they were typed.
pub fn figures(river: Network) -> Text {
  river.flows.sorted_by(flow => flow.line).map(flow => money.digits(flow.cents)).join(" ")
}

// Every lagoon and shortfall that isn't empty.
pub fn pools(river: Network) -> Text {
  ends = Delta(river).channels.filter(it => it.line is none and it.cents > 0).map(it => {
    "{(if it.to.kind == :lagoon { it.to } else { it.from }).title()} {money.digits(it.cents)}"
  })

  ends.sorted().join(", ")
}
