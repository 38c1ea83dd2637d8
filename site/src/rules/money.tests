expect parse("1200") == 120_000
expect parse("$1,200.5") == 120_050
expect parse(".05") == 5
expect parse("0") == 0

test "what isn't plainly an amount is refused" {
  text = each("", "$", ".", "-5", "+5", "12,50", ",500", "1234,567", "1.234", "1.2.3", "4k", "1 0")
  expect parse(text) is none
}

expect parse("99999999999999999999") is none

test "an amount reads back as it was written" (cents: Cents) {
  expect parse(dollars(cents)) == cents
}

expect dollars(123_456_705) == "$1,234,567.05"
expect signed(-50) == "−$0.50"
expect signed(4000) == "+$40"
expect signed(0) == "$0"

expect percent(2, 3) == "67%"
expect percent(0, 0) == "0%"
expect percent(1, 1000) == "<1%"
expect percent(999, 1000) == ">99%"
expect percent(7, 7) == "100%"
