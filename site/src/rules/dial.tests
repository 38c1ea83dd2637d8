test "a monthly line moves by round sums a month" {
  dial = Dial(Flow { from: "Bank", to: "Food", cents: 90_000 * 12, period: :month }, 200_000 * 12)
  expect dial == Dial { step: 1000 * 12, ceiling: 250_000 * 12 }
  expect dial.pulled(90_000 * 12, 600 * 12) == 91_000 * 12
  expect (dial.pulled(5, -max_cents), dial.pulled(5, max_cents)) == (0, 8_333_333_000 * 12)
  expect (dial.below(90_600 * 12), dial.above(90_600 * 12)) == (90_000 * 12, 91_000 * 12)
  expect (dial.below(0), dial.above(max_cents)) == (0, max_cents)
}

expect Dial(Flow { from: "Pay", to: "Hat", cents: 0 }, 0).ceiling == 120_000
