import ./budget { read }
import ./helpers { Sketch, figures, river_skipping_mistakes, worded_lines, write }
import ./money { Cents }
import ./resizing

test "a rewritten line keeps its indent, its note and, if it can, its period" {
  text = "# Ours\n  pay→rent 5/mo fixed  # due on the 1st\npay→food 1/wk\npay→hat 3\n"
  flows = read(text).flows
  expect rewrite(text, [Flow { ..flows[0], cents: 7212 }, Flow { ..flows[1], cents: 5000 }])
    == "# Ours\n  pay -> rent: 6.01 a month, fixed  # due on the 1st\npay -> food: 50 a year\npay→hat 3\n"
}

test "rewritten lines read back with just the new amounts" (sketches: [Sketch; 6], cents: Cents) {
  text = write(sketches)
  changed = read(text).flows.map(flow => Flow { ..flow, cents })
  expected = changed.map(flow => Flow { ..flow, period: flow.exact_period() })
  reread = read(rewrite(text, changed))
  expect reread.flows == expected and reread.problems.is_empty()
}

// Things that mean something in a line, and the spaces and marks that come with a paste.
const odd_pieces: List<Text> = [
  "",
  "a",
  "5",
  " ",
  "\t",
  "\r",
  "\u{a0}",
  "\u{feff}",
  "\u{200b}",
  "#",
  "#2",
  "-",
  ">",
  ":",
  ",",
  "fixed",
  "/mo",
]

test "rewriting a line changes only its amount, however oddly it was typed" {
  form =
    each("%Pay -> Rent: 5", "Pay%-> Rent: 5", "Pay ->%Rent: 5", "Pay→Rent% 5", "Pay -> Rent: 5%")
  for first in odd_pieces {
    for second in odd_pieces {
      text = "pay -> rent 1\r\n\n{form.replace("%", first + second)}\nRent -> Roof 1"
      before = read(text)
      var expected = copy before.flows
      at = expected.find_where(flow => flow.line == 3) else continue
      expected[at].cents = 1200
      reread = read(rewrite(text, [expected[at]]))
      expect (text, reread.flows, reread.problems) == (text, expected, before.problems)
    }
  }
}

test "a preview that's kept reads back with just the figures that it showed" (seed: u32) {
  text = worded_lines(seed, 10_001, period: :month)
  river = river_skipping_mistakes(text)
  for tried in river.flows {
    shown = resizing.resize(river, tried.line, 500_000)
    changed = changed_sums(river.flows, shown.flows)
    kept = river_skipping_mistakes(rewrite(text, changed, set_aside: read(text).rivals_of(tried)))
    expect figures(kept) == figures(shown)
    expect kept.flows.map(it => (it.line, it.words, it.is_fixed))
      == river.flows.map(it => (it.line, if it == tried { none } else { it.words }, it.is_fixed))
  }
}
