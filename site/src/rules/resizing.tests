import ./commitments { committed_parts }
import ./delta { Delta }
import ./helpers {
  Amount, Sketch, card_and_savings, figures, pay_as_needed, pools, pottery, rent_behind_a_fork,
  rent_from_three_incomes, river_skipping_mistakes, strict_river, worded_lines, write_downhill,
}
import ./line { Period }
import ./worded { work_out }

// Each line's cents, in the order that they were typed.
fn cents_after(text: Str, line: Size, dollars: Int) -> List<Cents> {
  resized = resize(strict_river(text), line, dollars * 100)
  resized.flows.sorted_by(flow => flow.line).map(flow => flow.cents)
}

fn dollars_after(text: Str, line: Size, dollars: Int) -> Text {
  cents_after(text, line, dollars).map(cents => money.digits(cents)).join(" ")
}

// The bank's lagoon holds $10, and that of the fun money holds $2.
const home = """
  Pay -> Bank 100
  Bank -> Trips 10
  Bank -> Rent 40 fixed
  Bank -> Food 30
  Bank -> Fun 10
  Fun -> Films 8
  Pay -> Pension 20
  """

test "a wider channel drains the lagoon, then its neighbors, and then what they feed" {
  expect dollars_after(home, 2, 20) == "100 20 40 30 10 8 20"
  expect dollars_after(home, 2, 28) == "100 28 40 24 8 8 20"
  expect dollars_after(home, 2, 40) == "100 40 40 15 5 5 20"
  expect dollars_after(home, 2, 90) == "100 90 40 0 0 0 20"
}

test "an income's branches compete for it, until there's nothing left to trim" {
  expect dollars_after(home, 7, 55) == "65 5 40 15 5 5 55"
  expect dollars_after(home, 1, 200) == "200 10 40 30 10 8 0"
}

test "a narrower channel squeezes what it feeds, and gives its neighbors nothing" {
  expect dollars_after(home, 5, 3) == "100 10 40 30 3 3 20"
}

test "a shortfall that was already there isn't charged to the change" {
  expect dollars_after("Pay -> Card 10\nCard -> Hat 10\nCard -> Shoes 10", 2, 13) == "10 13 7"
}

test "monthly lines are trimmed by whole cents a month" {
  text = "Pay -> A 1/mo\nPay -> B 1/mo\nPay -> C 2/mo"
  expect cents_after(text, 1, 24) == [200 * 12, 67 * 12, 133 * 12]
}

test "a channel that's left as it was changes nothing" (sketches: List<Sketch>, pick: u8) {
  network = strict_river(write_downhill(sketches))
  flow = network.flows.get(pick % max(network.flows.size, 1)) else return
  expect resize(network, flow.line, flow.cents) == network
}

test "no fork trims while it has a lagoon, or falls short while it could trim" (
  sketches: [Sketch; 12],
  pick: u8,
  cents: Amount,
) {
  network = strict_river(write_downhill(sketches))
  line = network.flows.get(pick % max(network.flows.size, 1))?.line else return
  resized = resize(network, line, cents)
  (was, now) = (Delta(network), Delta(resized))
  committed = committed_parts(network)
  for i, flow in resized.flows {
    if flow.line == line or flow.is_fixed { continue }
    if flow.cents < network.flows[i].cents { expect now.balance(flow.from).surplus == 0 }
    if flow.cents > committed[i] {
      expect now.balance(flow.from).shortfall <= was.balance(flow.from).shortfall
    }
  }
}

test "a monthly and a quarterly line both keep their periods" {
  text = "Pay -> A 1/mo\nPay -> B 1/mo\nPay -> C 6/quarter"
  expect cents_after(text, 1, 24) == [200 * 12, 67 * 12, 399 * 4]
}

test "a weekly and a fortnightly line both keep their periods, whichever comes first" {
  (weekly, fortnightly) = ("Pay -> B 1/wk", "Pay -> C 4 biweekly")
  expect cents_after("Pay -> A 1/wk\n{weekly}\n{fortnightly}", 1, 104)
    == [200 * 52, 67 * 52, 266 * 26]
  expect cents_after("Pay -> A 1/wk\n{fortnightly}\n{weekly}", 1, 104)
    == [200 * 52, 266 * 26, 67 * 52]
}

// B bears 10,800 / 13,920 of $100 a month, which is $77.59. No whole cents a week make up the rest.
test "a weekly line takes up the rounding of a monthly one" {
  text = "Pay -> A 100/mo\nPay -> B 900/mo\nPay -> C 60/wk"
  expect cents_after(text, 1, 2400) == [20_000 * 12, 82_241 * 12, 312_000 - 2241 * 12]
}

// B and C bear $12 as 12 to 52.
test "lines whose sums share no period are trimmed by single cents" {
  expect cents_after("Pay -> A 1/mo\nPay -> B 1/mo\nPay -> C 1/wk", 1, 24) == [2400, 975, 4225]
}

test "the period of a line that gives nothing doesn't coarsen the others' shares" {
  bystander = each("Pay -> D 1/wk fixed", "Pay -> D 0/wk", "Tips -> D 1/wk")
  text = "Pay -> A 1/wk\nPay -> B 52\nPay -> C 104\n{bystander}"
  expect cents_after(text, 1, 104)[..3] == [10_400, 3467, 6933]
}

test "a fork with two feeders trims only what they bring less between them" {
  text = "Card -> Hat 40\nPay -> Card 10\nBank -> Card 30\nPay -> Bank 30\nPay -> Tax 30"
  expect dollars_after(text, 2, 30) == "40 30 20 20 20"
  expect dollars_after(text, 5, 50) == "20 5 15 15 50"
}

test "a budget that's all in one period stays in it" (
  sketches: [Sketch; 12],
  period: Period,
  pick: u8,
  amount: Amount,
) {
  network = strict_river(write_downhill(sketches.map(it => Sketch { ..it, period })))
  line = network.flows.get(pick % max(network.flows.size, 1))?.line else return
  resized = resize(network, line, amount * period.times_a_year)
  expect resized.flows.all(flow => flow.exact_period() == period)
}

test "treats give way before the money that's on its way to a fixed bill" {
  expect dollars_after(rent_behind_a_fork, 4, 600) == "2,000 1,100 300 600 1,000 100"
  expect dollars_after(rent_behind_a_fork, 4, 1300) == "2,000 1,000 0 1,300 1,000 0"
  expect dollars_after(rent_behind_a_fork, 1, 1500) == "1,500 1,100 300 100 1,000 100"
}

test "the line that's tried can go below what its bill needs" {
  expect dollars_after(rent_behind_a_fork, 2, 700) == "2,000 700 600 200 1,000 0"
}

test "a bill is protected through several forks, by each feeder's share of it" {
  text = rent_from_three_incomes
  expect dollars_after(text, 4, 700) == "1,500 700 100 700 300 200 1,000 200 1,000"
  expect dollars_after(text, 4, 1000) == "1,500 600 0 1,000 300 200 1,000 100 1,000"
}

test "widening a channel leaves no other fork shorter than it was" (
  sketches: [Sketch; 12],
  pick: u8,
  extra: Amount,
) {
  network = strict_river(write_downhill(sketches))
  flow = network.flows.get(pick % max(network.flows.size, 1)) else return
  (was, now) = (Delta(network), Delta(resize(network, flow.line, flow.cents + extra)))
  for fork in was.forks {
    if fork != flow.from {
      expect now.balance(fork).shortfall <= was.balance(fork).shortfall
    }
  }
}

// Home has $200 of its $1,200 to give, so it bears a quarter of the $120.
test "a yearly bill further down doesn't stop monthly lines from being trimmed by the month" {
  text = "Pay -> Car 10/mo\nPay -> Home 100/mo\nPay -> Fun 50.01/mo\nHome -> Tax 1,000 fixed"
  expect cents_after(text, 1, 240) == [2000 * 12, 9750 * 12, 4251 * 12, 100_000]
  expect dollars_after(text, 1, 5000) == "5,000 1,000 0 1,000"
}

fn dollars_and_pools_after(text: Str, line: Size, dollars: Int) -> Text {
  resized = resize(strict_river(text), line, dollars * 100)
  "{figures(resized)}; {pools(resized)}"
}

fn food_at(dollars: Int) -> Text { dollars_and_pools_after(card_and_savings, 6, dollars) }

test "the rest gives way first, then the other branches, and then what's committed of the rest" {
  expect food_at(300) == "3,000 1,700 400 900 1,000 300 400 200 300; Savings lagoon 400"
  expect food_at(900) == "3,000 2,300 400 300 1,000 900 400 200 100; "
  expect food_at(1400) == "3,000 2,600 200 200 1,000 1,400 200 200 0; "
  expect food_at(1900) == "3,000 2,900 0 100 1,000 1,900 0 200 0; Savings shortfall 100"
  expect food_at(2300)
    == "3,000 3,300 0 0 1,000 2,300 0 200 0; Bank shortfall 300, Savings shortfall 200"
}

test "a line that's as needed gives way like any other, and its fork passes that on" {
  expect dollars_and_pools_after(card_and_savings, 1, 1900)
    == "1,900 1,500 200 200 1,000 300 200 200 0; "
}

test "a line in words is tried as a plain one" {
  expect dollars_and_pools_after(card_and_savings, 2, 1500)
    == "3,000 1,500 400 1,100 1,000 300 200 200 300; Savings lagoon 600"
  expect dollars_and_pools_after(card_and_savings, 4, 100)
    == "3,000 2,000 400 100 1,000 600 400 200 0; Bank lagoon 500, Savings shortfall 100"
}

test "a cost goes up through every fork that's fed as needed" {
  expect dollars_and_pools_after(pottery, 7, 1000) == "1,000 300 700 300 100 1,000 1,000; "
  expect dollars_and_pools_after(pottery, 7, 200)
    == "1,000 400 0 300 100 200 200; Bank lagoon 600, Hobby lagoon 100"
  expect dollars_and_pools_after(pay_as_needed, 3, 1500) == "1,500 0 1,500; "
}

test "another line into a fork that's fed as needed isn't trimmed, but can be tried" {
  expect dollars_and_pools_after(pottery, 5, 250)
    == "1,000 400 200 300 250 500 500; Bank lagoon 400"
  expect dollars_and_pools_after(pottery, 4, 100)
    == "1,000 400 400 100 100 500 500; Bank lagoon 200"
}

test "spending isn't a fork, so its other lines in can be trimmed" {
  expect dollars_and_pools_after(
    "Aunt -> Gifts: as needed\nPay -> Gifts: 50\nPay -> Fun: 50",
    3,
    80,
  ) == "0 20 80; "
}

test "extra money covers a shortfall before the rest takes it" {
  short = card_and_savings.replace("Food: 600", "Food: 1,700")
  expect dollars_and_pools_after(short, 1, 3400)
    == "3,400 3,100 400 0 1,000 1,700 400 200 300; Bank shortfall 100, Savings shortfall 500"
  expect dollars_and_pools_after(short, 1, 3600)
    == "3,600 3,100 400 100 1,000 1,700 400 200 300; Savings shortfall 400"
}

test "a fork whose line has stopped at a billion finds the remainder itself" {
  text = "Pay -> Card: as needed\nCard -> A: 900,000,000, fixed\nCard -> B: 5\nCard -> C: 5"
  expect dollars_and_pools_after(text, 3, 100_000_007)
    == "1,000,000,000 900,000,000 100,000,007 0; Card shortfall 7"
}

// The second unit takes many lines in words to the limit.
test "in any preview, the lines in words carry what the sums would give them" (seed: u32) {
  unit = each(10_001, 10_000_000_000)
  river = river_skipping_mistakes(worded_lines(seed, unit))
  for flow in river.flows {
    expect figures(resize(river, flow.line, flow.cents)) == figures(river)
    for cents in [0, unit * 3 + 1, unit * 10] {
      resized = resize(river, flow.line, cents)
      expect work_out(resized) == resized
    }
  }
}

test "a budget whose sums are all in one period stays in it, whatever is in words" (
  seed: u32,
  period: Period,
) {
  river = river_skipping_mistakes(worded_lines(seed, 10_001, period: period))
  for flow in river.flows.filter(it => it.words is none) {
    resized = resize(river, flow.line, 123_457 * period.times_a_year)
    expect resized.flows.all(it => it.words is not none or it.exact_period() == period)
  }
}
