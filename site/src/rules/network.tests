import ./budget
import ./helpers { Sketch, strict_river, write }

fn circle_in(text: Str) -> Text? {
  :circular(circle) = survey(budget.read(text).flows) else return none
  circle.name()
}

expect strict_river("C -> D 1\nB -> C 1\nA -> C 1\nA -> B 1").flows.map(flow => flow.line)
  == [3, 4, 2, 1]

expect circle_in("") is none
expect circle_in("A -> B 1\nA -> C 1\nB -> D 1\nC -> D 1") is none
expect circle_in("Jar -> jar 5") == "Jar → Jar"
expect circle_in("A -> B 5\nB -> A 0") == "A → B → A"
expect circle_in("Our bank -> Jar 5\nJar -> Our\u{a0}bank 5") == "Our bank → Jar → Our bank"

test "a circle's name leaves out the places that only lead into it or out of it" {
  text = "Card -> Shoes 1\nPay -> Bank 9\nBank -> Savings 3\nSavings -> Card 2\nCard -> Bank 1"
  expect circle_in(text) == "Bank → Savings → Card → Bank"
}

test "any budget is surveyed, and a circle passes no place twice" (sketches: List<Sketch>) {
  if survey(budget.read(write(sketches)).flows) is :circular(circle) {
    expect Set.of(circle.flows.map(flow => flow.from)).size == circle.flows.size
  }
}

test "a mark that isn't part of a name doesn't hide a circle" {
  back = each("Jar -> Bank, 5", "Jar -> Bank $ 5", "Jar ---> Bank 5", "Jar -> Bank\u{200b}: 5")
  expect circle_in("Bank -> Jar 5\n{back}") == "Bank → Jar → Bank"
}
