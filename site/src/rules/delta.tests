import ./helpers { Sketch, strict_river, write_downhill }

test "a cent too many pools in a lagoon, and a cent too few is a shortfall" {
  delta = Delta(strict_river("Pay -> Bank 100\nBank -> Card 99.99\nCard -> Shoes 100"))
  expect delta.forks.map(name => delta.balance(name)) == [
    Balance { name: "Bank", money_in: 10_000, money_out: 9999, surplus: 1, shortfall: 0 },
    Balance { name: "Card", money_in: 9999, money_out: 10_000, surplus: 0, shortfall: 1 },
  ]
  expect delta.sites(:income) == [income("Pay")]
  expect delta.sites(:spending) == [spending("Shoes")]
}

test "each fork's balance is what its lines add up to" (sketches: List<Sketch>) {
  network = strict_river(write_downhill(sketches))
  delta = Delta(network)
  for name in delta.forks {
    money_in = network.flows.filter(flow => flow.to == name).sum(flow => flow.cents)
    money_out = network.flows.filter(flow => flow.from == name).sum(flow => flow.cents)
    (surplus, missing) = (max(money_in - money_out, 0), max(money_out - money_in, 0))
    expect delta.balance(name) == Balance { name, money_in, money_out, surplus, shortfall: missing }
  }
}

test "the whole delta balances too" (sketches: List<Sketch>) {
  delta = Delta(strict_river(write_downhill(sketches)))
  expect delta.total(:income) + delta.total(:shortfall)
    == delta.total(:spending) + delta.total(:lagoon)
}
