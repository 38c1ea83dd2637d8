# Reviews

## 2027-01-08, at 1d5ef92

One bug was found.

### Bug: pressing a second channel during a preview can give it the wrong amount

**Input.** With a mouse, on this budget:

    Pay -> Bank: 1,000
    Bank -> Rent: 500
    Bank -> Food: 500

Try Bank → Rent at 700, which trims Food to $300. With that preview still open, press the lower bank of Bank → Food, pull it 8 pixels outward, and let go.

**The right answer** is Food at $560 and Rent at $440, as the same pull gives with no preview open. Choosing another channel starts afresh from the budget, and the page itself shows 500 as the button goes down. README.md says that a drag never moves a channel the other way.

**The page** narrows Food to $360. It lists Food −$140 and Bank's lagoon +$140, and Keep this writes `Bank -> Food: 360 a year`.

A click does it too, if the mouse slips by one pixel. That should change nothing, and with no preview open it doesn't. On the opening budget, try Home → Rent at 3,400, and then click one of these in that way:

| Channel | The Amount should stay at | It becomes, and Keep this writes |
|-|-|-|
| Everyday → Groceries | 900 a month | 743.23 a month |
| Joint account → Home | 31,680 a year | 44,880 a year in place of `as needed`, with eight other lines trimmed to pay for a $13,200 lagoon at Home |

### For the owner to decide

README.md allows each of these, but they could hurt someone. Each was seen on the page.

- **A line can be misread with no mark.** `Pay -> Rent monthly: 900` and `Pay -> Rent each month 900` are $900 a year. `Pay -> Rent 900, Food: 200` and `Pay -> Rent: 4k, Food: 200` are $200 for one place. `Bank -> Card: as needed - limit: 5,000` is $5,000 for a new place.
- **A line can be dropped with no mark.** `Pay -> #2 card: 500` makes a place, but `#2 card -> Fees: 40` is then a note.
- **A preview can cut a tax that isn't marked `fixed`.** With `Pay -> Tax: 1,000` beside `Pay -> Bank: 3,000`, trying the second at 3,500 halves the tax. It's in the table of changes, but there's no warning.
- **A preview can shrink a paycheck.** With `Pay -> Card: as needed`, spending $200 less from Card lowers Pay by $200, and shows nothing saved.
- **A preview can leave a fixed bill short, away from the fork that was tried.** Take `Pay -> Bank: 1,000`, `Bank -> Fun: 400`, `Bank -> Savings: the rest` and `Savings -> Loan: 600, fixed`. Trying Fun at 700 leaves Savings $300 short, and not Bank. Narrowing the line that feeds a fixed bill's fork leaves it short too. The shortfall is drawn and listed.
- **A replaced budget is easily lost for good.** After Open or Start from, only Undo has it. A reload empties Undo, and so does one edit in another tab, which the dialog doesn't mention.
- **By the month, equal lines can differ by a cent.** Two lines of $50 a year out of $100 show as $4.16 and $4.17.

### Also tried, with nothing wrong

- **In Chromium:** the ticket's budget C by the month, with its preview and Keep this. The slider's arrow keys between steps and past its end, and Escape with the focus elsewhere. Opening an empty file, one with a byte order mark and CRLF, and the same one twice, with Undo between. Full storage, accents and emoji, a place that feeds itself, and a second tab changing the budget under the month's tables. 201 lines with 100 incomes, by the month, with a preview of $900 million that was kept.
- **Through the rules:** 600 random budgets of 12 to 215 lines, with mixed periods, lines in words and notes. Each month's line, pool and total was less than a cent from its twelfth. Each dye was within a cent, and added up to its income. In 2,400 previews, the kept text read back with just the figures shown, and trying a line at its own amount changed nothing.
- **Pictures,** on a desk and a phone. The only flaw was slight: in a chain of short forks with six-figure sums and cents, neighboring labels overlap by a digit or so.
