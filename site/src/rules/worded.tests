import ./helpers { card_and_savings, figures, pay_as_needed, pools, pottery, strict_river }

test "a card gets what it pays out, and savings get what's left, in either order of lines" {
  river = strict_river(card_and_savings)
  expect figures(river) == "3,000 2,000 400 600 1,000 600 400 200 300"
  expect pools(river) == "Savings lagoon 100"

  backward = strict_river(card_and_savings.lines().reversed().join("\n"))
  expect figures(backward) == "300 200 400 600 1,000 600 400 2,000 3,000"
  expect pools(backward) == "Savings lagoon 100"
}

test "the rest stops at $0" {
  river = strict_river(card_and_savings.replace("Food: 600", "Food: 1,700"))
  expect figures(river) == "3,000 3,100 400 0 1,000 1,700 400 200 300"
  expect pools(river) == "Bank shortfall 500, Savings shortfall 500"
}

test "a need passes up through forks, less their other lines in" {
  expect figures(strict_river(pottery)) == "1,000 400 200 300 100 500 500"
  expect pools(strict_river(pottery)) == "Bank lagoon 400"
}

expect figures(strict_river(pay_as_needed)) == "1,000 200 1,000"
expect figures(strict_river("Pay -> Gifts: as needed\nAunt -> Gifts: 5")) == "0 5"

expect figures(strict_river("B -> C: the rest\nB -> X: 0.01\nA -> B: the rest\nPay -> A: 9"))
  == "8.99 0.01 9 9"

test "a line in words stops at a billion, and what it can't carry is in plain sight" {
  needy = strict_river("Pay -> Card: as needed\nCard -> A: 1,000,000,000\nCard -> B: 0.01")
  expect figures(needy) == "1,000,000,000 1,000,000,000 0.01"
  expect pools(needy) == "Card shortfall 0.01"

  rich = strict_river("Bank -> Jar: the rest\nA -> Bank: 1,000,000,000\nB -> Bank: 0.01")
  expect figures(rich) == "1,000,000,000 1,000,000,000 0.01"
  expect pools(rich) == "Bank lagoon 0.01"
}
