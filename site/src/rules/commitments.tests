import ./helpers {
  Sketch, rent_behind_a_fork, rent_from_three_incomes, strict_river, write_downhill,
}

// Each line's committed dollars, in the order that they were typed.
fn committed(text: Str) -> Text {
  network = strict_river(text)
  parts = committed_parts(network)
  by_line = List.filled_by(parts.size, i => (network.flows[i].line, parts[i])).sorted()
  by_line.map(((_, cents)) => money.digits(cents)).join(" ")
}

expect committed("") == ""
expect committed(rent_behind_a_fork) == "1,000 1,000 0 0 1,000 0"
expect committed(rent_from_three_incomes) == "600 600 0 0 200 200 1,000 0 1,000"

test "a fork whose fixed feeder more than pays its bills needs nothing" {
  expect committed("Ann -> Home: 9 fixed\nBen -> Home: 4\nHome -> Rent: 5 fixed") == "9 0 5"
}

test "a bill that's already short commits no more than its feeders have" {
  expect committed("Home -> Rent: 9 fixed\nBank -> Home: 4\nPay -> Bank: 20") == "9 4 4"
}

test "thirds of a bill add up to all of it" {
  expect committed("A -> Home: 1\nB -> Home: 1\nC -> Home: 1\nHome -> Rent: 1 fixed")
    == "0.33 0.34 0.33 1"
}

// The rule as README.md words it, with no rounding.
fn exact_part(flows: [Flow], line: Flow) -> F64 {
  if line.is_fixed or line.cents == 0 { return F64(line.cents) }
  var need = 0.0, shared_by = 0.0
  for other in flows {
    if other.from == line.to { need += exact_part(flows, other) }
    if other.to != line.to { continue }
    if other.is_fixed { need -= F64(other.cents) } else { shared_by += F64(other.cents) }
  }

  F64(line.cents) * (need / shared_by).clamp(0.0, 1.0)
}

// Each yearly line is rounded by under a cent, and that can add up on the way upstream.
test "the committed parts are those of a plain model" (sketches: [Sketch; 12]) {
  network = strict_river(write_downhill(sketches.map(it => Sketch { ..it, period: :year })))
  for i, part in committed_parts(network) {
    expect (F64(part) - exact_part(network.flows, network.flows[i])).abs() < F64(network.flows.size)
  }
}
