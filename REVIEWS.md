# Reviews

The four bugs below have since been fixed, and so has pushing a thin channel's bank inward. The other points for the owner are still open.

## 2027-01-08, at 1d5ef92

One bug was found.

### Bug: pressing a second channel during a preview can give it the wrong amount

**Input.** With a mouse, on this budget:

    Pay -> Bank: 1,000
    Bank -> Rent: 500
    Bank -> Food: 500

Try Bank → Rent at 700, which trims Food to $300. With that preview still open, press the lower bank of Bank → Food, pull it 8 pixels outward, and let go.

**The right answer** is Food at $560 and Rent at $440, as the same pull gives with no preview open. Choosing another channel starts afresh from the budget, and the page itself shows 500 as the button goes down. README.md says that a drag never moves a channel the other way.

**The page** narrows Food to $360. It lists Food −$140 and Bank's lagoon +$140, and Keep this writes `Bank -> Food: 360 a year`.

A click does it too, if the mouse slips by one pixel. That should change nothing, and with no preview open it doesn't. On the opening budget, try Home → Rent at 3,400, and then click one of these in that way:

| Channel | The Amount should stay at | It becomes, and Keep this writes |
|-|-|-|
| Everyday → Groceries | 900 a month | 743.23 a month |
| Joint account → Home | 31,680 a year | 44,880 a year in place of `as needed`, with eight other lines trimmed to pay for a $13,200 lagoon at Home |

### For the owner to decide

README.md allows each of these, but they could hurt someone. Each was seen on the page.

- **A line can be misread with no mark.** `Pay -> Rent monthly: 900` and `Pay -> Rent each month 900` are $900 a year. `Pay -> Rent 900, Food: 200` and `Pay -> Rent: 4k, Food: 200` are $200 for one place. `Bank -> Card: as needed - limit: 5,000` is $5,000 for a new place.
- **A line can be dropped with no mark.** `Pay -> #2 card: 500` makes a place, but `#2 card -> Fees: 40` is then a note.
- **A preview can cut a tax that isn't marked `fixed`.** With `Pay -> Tax: 1,000` beside `Pay -> Bank: 3,000`, trying the second at 3,500 halves the tax. It's in the table of changes, but there's no warning.
- **A preview can shrink a paycheck.** With `Pay -> Card: as needed`, spending $200 less from Card lowers Pay by $200, and shows nothing saved.
- **A preview can leave a fixed bill short, away from the fork that was tried.** Take `Pay -> Bank: 1,000`, `Bank -> Fun: 400`, `Bank -> Savings: the rest` and `Savings -> Loan: 600, fixed`. Trying Fun at 700 leaves Savings $300 short, and not Bank. Narrowing the line that feeds a fixed bill's fork leaves it short too. The shortfall is drawn and listed.
- **A replaced budget is easily lost for good.** After Open or Start from, only Undo has it. A reload empties Undo, and so does one edit in another tab, which the dialog doesn't mention.
- **By the month, equal lines can differ by a cent.** Two lines of $50 a year out of $100 show as $4.16 and $4.17.

### Also tried, with nothing wrong

- **In Chromium:** the ticket's budget C by the month, with its preview and Keep this. The slider's arrow keys between steps and past its end, and Escape with the focus elsewhere. Opening an empty file, one with a byte order mark and CRLF, and the same one twice, with Undo between. Full storage, accents and emoji, a place that feeds itself, and a second tab changing the budget under the month's tables. 201 lines with 100 incomes, by the month, with a preview of $900 million that was kept.
- **Through the rules:** 600 random budgets of 12 to 215 lines, with mixed periods, lines in words and notes. Each month's line, pool and total was less than a cent from its twelfth. Each dye was within a cent, and added up to its income. In 2,400 previews, the kept text read back with just the figures shown, and trying a line at its own amount changed nothing.
- **Pictures,** on a desk and a phone. The only flaw was slight: in a chain of short forks with six-figure sums and cents, neighboring labels overlap by a digit or so.

## 2027-01-08, at cbff1e9

Three more bugs were found, all seen in Chromium on the released page. The one in the review above is still open.

### Bug: Ctrl+Z after Undo loses the lines that were undone

**Input.** At the end of the opening budget, type these, and pause three seconds after each:

    Everyday -> Gym: 40 a month
    Everyday -> Dog: 60 a month
    Everyday -> Bus: 30 a month

Click Undo three times, and then press Ctrl+Z once.

**The right answer** is that Redo still brings the three lines back. Nothing has been edited since they were undone.

**The page** leaves the text as it is, but disables Redo. Ctrl+Shift+Z and Ctrl+Y don't bring the lines back, so they're lost. One line and one Undo are enough.

The same key also makes Undo seem broken. Type in a budget, replace it by Start from, and press Ctrl+Z in the editor. Nothing comes back, and the next click on Undo changes nothing either. Only a second click restores the budget.

### Bug: Ctrl+Z and then Ctrl+Shift+Z can add a line that nobody typed

**Input.** Enter this budget, and reload:

    Pay -> Bank: 1,000
    Bank -> Rent: 500
    Bank -> Food: 500

At its end, press Enter and type `Bank -> Fun: 5`. Click Undo and then Redo. Press Ctrl+Z twice, which changes nothing, and then Ctrl+Shift+Z.

**The right answer** is a text that the budget has had before, with $1,000 earned.

**The page** adds a fifth line, `BBank -> Fun: 5`, with no mark. It shows $1,005 earned and $1,010 spent, and saves that. With three presses of Ctrl+Z, the same line also turns up in a budget that Start from has just opened, or one that another tab has just changed. It depends on what was typed: on the opening budget, a typed or pasted `Everyday -> Gym: 40 a month` didn't do it.

### Bug: pointing at one of several thin lines between the same places picks another

**Input.**

    Pay -> Bank: 4,000 a month
    Bank -> Rent: 2,000 a month
    Bank -> Bills: 60 a month   # phone
    Bank -> Bills: 90 a month   # power
    Bank -> Bills: 50 a month   # water

Click the middle of the top one of the three channels to Bills, which is the phone's. Type 70, and Keep this.

**The right answer** is that the phone's line becomes 70. README.md says that you can click a channel and type an amount, or rest the pointer on it to see its figures.

**The page** gives the power's tip, and rewrites the power's line from 90 to 70. The panel says "Bank → Bills" for all three, so only the starting amount gives it away. Zooming in doesn't help. At four times the size the three are plainly apart, yet every point tried on the phone's water gave the power or the water, and every point on the power's gave the water.

### For the owner to decide

- **Pushing a thin channel's bank inward widens it.** On the opening budget at 1440 by 900, pushing either bank of Everyday → Groceries 5 pixels inward takes it from 900 to 1,250 a month. The same push narrows Home → Rent. A test shows that it's meant, but README.md and the page don't say so.
- **Undo during a preview also takes back the edit before it.** Keep Rent at 2,100, try it at 2,200, and click Undo to take the try back. The preview ends, and Rent is at its first 2,000 again.
- **A pinch with one finger on the chosen channel resizes it, and doesn't zoom.** On a phone, that took a preview of Joint account → Savings from 2,840 a month to 0.
- **Escape can take two presses.** After a drag or an arrow key, the channel's tip is often showing, and the first press closes only that.
- **A numbered list is misread with no mark.** `1. Pay -> Bank: 1,000` and `2. Bank -> Rent: 500` show $1,500 earned, since "2. Bank" is a new income.

### Also tried, with nothing wrong

- **Saved work:** killing the browser half a second after an edit. Coming back to a tab by Back, or waking a frozen one, after another tab had changed the budget.
- **Previews:** a drag to $0 and back, one that ends outside the window, and one in a narrow window that was then widened. A tap and a drag on a phone. A preview that makes a lagoon while the dye's table is open, then Keep this and Undo.
- **Odd text:** Keep this over names with colons, `#2`, `fixed`, `the rest`, markup, tabs and Hebrew, which read back with the same figures. Typing through a Korean input method.
- **Size:** two budgets of 200 lines, one with 66 incomes above a chain of 67 forks. Each was drawn in 1.2 seconds or less. Month, a dye, an arrow key and Keep this each took under 0.6.
