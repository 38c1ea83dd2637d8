expect [0, 5, 6, 10_000].map(cents => Span.month.figure(cents).dollars())
  == ["$0", "<$0.01", "$0.01", "$8.33"]

expect [0, 5, -5, 1200, -1206].map(cents => Span.month.figure(cents).signed())
  == ["$0", "+<$0.01", "−<$0.01", "+$1", "−$1.01"]

test "by the year, a figure is written as it stands" (cents: i32) {
  figure = Span.year.figure(cents)
  expect (figure.dollars(), figure.signed()) == (money.dollars(cents), money.signed(cents))
}
