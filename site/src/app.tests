// The page from end to end, by the first budget in README.md. Each other subject has its own file.
import test_tabs { css }

import ./drawn { water_of }
import ./gestures { click_at }
import ./pages { cells, open_with, site }

with test_tabs

const first_budget = """
  Ann -> Bank: 30,000
  Bob -> Bank: 10,000
  Bank -> Rent: 1,500 a month, fixed
  Bank -> Food: 12,000
  Bank -> Fun: 6,000
  """

test "the first budget in README.md works as it says" {
  set_time_limit(120s)
  tab = open_with(first_budget)
  amounts =
    ["Bank", "Rent", "Food", "Fun", "Bank lagoon"].flat_map(it => tab.texts(site(it, ".amount")))
  expect amounts == ["$40,000", "$18,000", "$12,000", "$6,000", "$4,000"]

  tab.click(site("Ann", ".drop"))
  tab.click("Where the dye goes")
  expect cells(tab, ".destinations")
    == "Rent | $13,500 | 75% | Food | $9,000 | 75% | Fun | $4,500 | 75% | Bank lagoon | $3,000 | 75%"

  tab.click(css("[role=tab]", text: "Budget"))
  click_at(tab, water_of(tab, "Bank → Food").across(0.0))
  tab.type("Amount", "18,000")
  expect cells(tab, ".changes")
    == "Food | $18,000 | +$6,000 | Fun | $4,000 | −$2,000 | Bank lagoon | $0 | −$4,000"
  tab.click("Keep this")
  expect tab.value("Budget lines").lines()
    == first_budget.lines()[..3] + ["Bank -> Food: 18,000 a year", "Bank -> Fun: 4,000 a year"]
}
