test "a line with a mistake is reported, and the others are kept" {
  budget = read("# Ours\nPay -> Bank 10\n\nBank -> Rent\nBank -> Food 4")
  expect budget.flows.map(flow => (flow.line, flow.cents)) == [(2, 1000), (5, 400)]
  expect budget.problems == [Problem { line: 4, mistake: :no_amount }]
}

test "names that differ in case or in their apostrophe are one place" {
  budget = read("Pay -> Zoé's fund 10\nZOÉ’S FUND -> Books 4")
  expect budget.flows[1].from == "Zoé's fund"
}

test "the first line past the limit says that the rest are left out" {
  expect read("A -> B 1\n".repeat(200)).problems.is_empty()
  budget = read("A -> B 1\n".repeat(205))
  expect budget.flows.size == 200
  expect budget.problems == [Problem { line: 201, mistake: :too_many }]
}

expect read("") == Budget {}
