import ./delta { Delta }
import ./helpers { Amount, Sketch, network_of, write_downhill }

// Each line's cents, in the order that they were typed.
fn after(text: Str, line: Size, dollars: Int) -> List<Cents> {
  resized = resize(network_of(text), line, dollars * 100)
  resized.flows.sorted_by(flow => flow.line).map(flow => flow.cents)
}

fn dollars_after(text: Str, line: Size, dollars: Int) -> Text {
  after(text, line, dollars).map(cents => money.digits(cents)).join(" ")
}

// The bank's lagoon holds $10, and that of the fun money holds $2.
const home = """
  Pay -> Bank 100
  Bank -> Trips 10
  Bank -> Rent 40 fixed
  Bank -> Food 30
  Bank -> Fun 10
  Fun -> Films 8
  Pay -> Pension 20
  """

test "a wider channel drains the lagoon, then its neighbors, and then what they feed" {
  expect dollars_after(home, 2, 20) == "100 20 40 30 10 8 20"
  expect dollars_after(home, 2, 28) == "100 28 40 24 8 8 20"
  expect dollars_after(home, 2, 40) == "100 40 40 15 5 5 20"
  expect dollars_after(home, 2, 90) == "100 90 40 0 0 0 20"
}

test "an income's branches compete for it, until there's nothing left to trim" {
  expect dollars_after(home, 7, 55) == "65 5 40 15 5 5 55"
  expect dollars_after(home, 1, 200) == "200 10 40 30 10 8 0"
}

test "a narrower channel squeezes what it feeds, and gives its neighbors nothing" {
  expect dollars_after(home, 5, 3) == "100 10 40 30 3 3 20"
}

test "a shortfall that was already there isn't charged to the change" {
  expect dollars_after("Pay -> Card 10\nCard -> Hat 10\nCard -> Shoes 10", 2, 13) == "10 13 7"
}

test "monthly lines are trimmed by whole cents a month" {
  text = "Pay -> A 1/mo\nPay -> B 1/mo\nPay -> C 2/mo"
  expect after(text, 1, 24) == [200 * 12, 67 * 12, 133 * 12]
}

test "a channel that's left as it was changes nothing" (sketches: List<Sketch>, pick: u8) {
  network = network_of(write_downhill(sketches))
  flow = network.flows.get(pick % max(network.flows.size, 1)) else return
  expect resize(network, flow.line, flow.cents) == network
}

test "no fork trims while it has a lagoon, or falls short while it could trim" (
  sketches: [Sketch; 12],
  pick: u8,
  cents: Amount,
) {
  network = network_of(write_downhill(sketches))
  line = network.flows.get(pick % max(network.flows.size, 1))?.line else return
  resized = resize(network, line, cents)
  (was, now) = (Delta(network), Delta(resized))
  for i, flow in resized.flows {
    if flow.line == line or flow.is_fixed { continue }
    if flow.cents < network.flows[i].cents { expect now.balance(flow.from).surplus == 0 }
    if flow.cents > 0 {
      expect now.balance(flow.from).shortfall <= was.balance(flow.from).shortfall
    }
  }
}
