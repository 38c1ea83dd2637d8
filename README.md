# The Household Delta

This web page is for a couple who are planning their year. You type lines that say how much money goes from one place to another, and it draws them as a river delta. You can then follow one paycheck to everything that it pays for, and see what spending more on one thing would leave for the rest.

To start it, run this command, which needs Node 22.15 or later. Then open http://127.0.0.1:8080.

    stet run --watch

## A first budget

Replace the text on the left with these five lines. The map follows as you type.

    Ann -> Bank: 30,000
    Bob -> Bank: 10,000
    Bank -> Rent: 1,500 a month, fixed
    Bank -> Food: 12,000
    Bank -> Fun: 6,000

**The map shows the year.** Each line is a channel, and all the channels share one scale of width. Ann and Bob are *incomes*, which spring from the hills. Bank is a *fork*, since money both enters and leaves it. Rent, Food and Fun are *spending*, and reach the sea with $18,000, $12,000 and $6,000.

Bank takes in $40,000 and pays out $36,000, so the $4,000 that no line explains pools in Bank's *lagoon*. If Bank paid out more than it took in, the gap would be a *shortfall*, which is drawn as a dry bed.

**Dye shows where one income ends.** Click Ann's spring. She brings three quarters of Bank's money, so her dye fills three quarters of every channel that leaves it. It ends as $13,500 of Rent, $9,000 of Food, $4,500 of Fun and $3,000 in the lagoon.

**A preview shows what a change would cost.** Click the channel from Bank to Food, and type 18,000. The first $4,000 of that extra $6,000 drains the lagoon. Rent is fixed, so the other $2,000 comes from Fun, which falls to $4,000. Press Escape to put everything back, or choose **Keep this** to write the new sums for Food and Fun into the budget.

## The rest of the rules

### Writing a line

An amount is in dollars. It's for the year, unless it ends in `a week`, `every two weeks`, `twice a month`, `a month` or `a quarter`. A year has 52 weeks. A `#` starts a note, except in a name such as `Card #2`.

Capitals, unseen characters and the style of a space, a quote or a dash don't matter in a name. A comma, a dash or a bullet at either end is no part of it.

You can leave out the colon, unless the name after the arrow holds a digit, or a period's spelling as whole words. So `Roth 401k: 500` and `Monthly pass: 90 a month` need theirs.

A line that can't be read is marked with advice, and is left out. That happens to one that needs a colon, such as `Rent 4k until 2028` or `Rent monthly 900`, and to one with two amounts, such as `Rent: 900, Food: 200`. It also happens to one with unknown words after its amount, such as `Rent: 600 twice a year`.

If the lines send money round in a circle, the page names that circle in place of the map.

### Lines in words

A line can work out its own amount. The words follow a colon, in any capitals.

    Bank -> Card: as needed      # what Card pays out, less its other lines in
    Bank -> Savings: the rest    # what enters Bank, less its other lines out

Neither goes below $0, and both work through any number of forks, in any order of lines. Such a line is marked and left out in these cases:

- It has a period, or is `fixed`.
- It takes `the rest` into or out of a place that's fed `as needed`, whichever line comes first.
- It's a second `as needed` into one place, or a second `the rest` out of one. The first that can stand is kept.
- It takes `the rest` from a place that's left with no line into it.

### Reading the map

Rest the pointer on a channel or a place, or reach it with Tab, to see its figures, and a line's words if it has them. If the map is zoomed in, it moves to show whatever Tab reaches, at the same zoom. For a channel, that's its downstream end. A tall map spreads across its frame, and every channel has a thin outline, so that even the narrowest can be found.

The pointer goes to the channel whose water is under it, even through a label. Where channels cross, that's the one on top. From the land just beside a channel it goes to the nearest bank, which is how you reach a very thin one, or one of $0.

Each income's dye also has a button above the map, and several dyes can run at once. Money mixes completely at every fork. A shortfall brings no dye, so no income is credited with what goes unpaid.

The tabs beside the budget have tables of each fork's balance, and of where each dye ends.

The switch below the map shows the figures by the **Year** or by the **Month**, which is a twelfth of the year. It starts at Year, and the browser remembers your choice, which isn't downloaded and isn't a step for Undo. By the month, the key measures a round sum a month, and a tip gives the year's sum in brackets. No channel moves, and no percentage changes. What you type keeps its own period, as do a preview's Amount field, its slider and what it quotes from the budget.

### Trying a change

Besides typing an amount, you can drag either bank of a channel. Outward widens it, and inward narrows it. A mouse takes the bank on its side of the channel's middle, and a finger has to tap the channel first. You can also reach a channel with Tab, and use the arrow keys. A second drag goes on from where the first ended, but choosing another channel starts afresh from the budget as typed.

A bill that's `fixed` is never trimmed, and nor is the money on its way there. That money is each line's *committed part*, which is worked out from the budget as typed, upstream through any number of forks.

- A fixed line is wholly committed. Any other line into spending has nothing committed.
- A fork needs the committed parts of the lines that leave it, less the fixed lines that enter it, and never less than nothing.
- The other lines that enter it share that need in proportion to their amounts, each up to its whole amount.

A preview then goes like this.

- The line that you try gets exactly what you ask, even below its committed part.
- A wider channel drains its fork's lagoon first. Then the other branches give way in proportion to their uncommitted parts, as far as those go. The same happens at each fork downstream. What's still missing is a shortfall at the fork that can't pay.
- Extra money isn't spent for you. It covers a shortfall where it arrives, and then pools there.
- An income has no lagoon. It shrinks when one of its branches is narrowed, and grows once the others have nothing left to give. Whenever it grows, a warning above Keep this says by how much, and a screen reader announces it. On a phone, it stays in sight during a drag.

Lines in words take part too.

- `as needed` lines follow the tried line, up or down. So the cost goes upstream to the *payer*, which is the first place that isn't fed `as needed`, starting from the one that the tried line leaves. Then places give way, from upstream down.
- An `as needed` line gives way like any other branch, and the fork that it feeds passes the squeeze on. Its committed part is what that fork now needs, counting the tried line as fixed.
- Other lines into a fork that's fed `as needed` count as fixed. Spending isn't a fork, so lines into it don't.
- `the rest` takes on any extra money that would have pooled at the fork that it leaves. It gives way first, down to its committed part, and then the other branches do. It goes lower only when they have nothing left to give, and that fork is short only once `the rest` is $0.
- A line in words can be tried too, and is then a plain yearly line of its present size.

Keep this rewrites only the sums that changed, and replaces only the tried line's words. If another line was left out for clashing with those words, it gets a `#` in front, or it would come in and change the figures that the preview showed. The panel says both beforehand.

### Saving and undoing

The budget is saved in the browser, where it outlasts a crash, and is sent nowhere. **Download** and **Open** move it as a text file, and **Start from** replaces it with an example.

**Undo** and **Redo** go through the changes to the text. Ctrl+Z is Undo, and Ctrl+Shift+Z and Ctrl+Y are Redo, with Command for Ctrl on a Mac. These keys work wherever the focus is, but never change the budget during a preview or under a dialog. Undo and Redo in the browser's own menus never change it either.

### The fine points of rounding

Where a preview shares a trim or a fork's need among several lines, their shares add up to the cent. A share goes by whole cents of its line's period where the sums allow it. A line in words is rounded as if it had the budget's commonest period. Keep this writes a line in its own period, unless that would take a fraction of a cent, and then writes it by the year.

Each dye takes up the rounding of the incomes before it. The rounding of dye and of committed parts can add up from fork to fork.

A twelfth of a year isn't always whole cents, so these rules apply by the month.

- Figures are the nearest cents wherever those add up. Elsewhere some take the cent on the other side, so that every fork still balances. So $100 a year that's split in half shows as $8.33 in, and $4.17 and $4.16 out. The totals add up too, and so do the lines out of an income or into spending.
- A twelfth that's whole cents is never moved, so a line that was typed by the month shows just what was typed.
- Dye is rounded to fit those figures, which on rare budgets puts it a cent or more from its twelfth. It never goes where it didn't by the year, so with lines of a few cents, a cent may be left clear.
- Money that rounds to nothing shows as `<$0.01`, so no lagoon, shortfall or warning disappears.
- A preview's changes, its warning, and the "about" in a year's tip are always the nearest cent, so they can be a cent from what the month's labels give.
- A preview is rounded afresh, just as it would be once kept, so a label can shift by a cent that isn't listed as a change.

## Limits

The page is written in Stet, whose pages are experimental, and it has only been tried in Chromium. It hasn't been tried with a real screen reader.

There are limits on size.

- The map takes up to 200 lines, not counting those that are left out. An extreme budget, with 100 incomes beside a chain of 100 accounts, takes about three seconds to redraw with no GPU.
- A line carries up to a billion dollars a year. One in words stops there, and what it can't carry shows as a shortfall or a lagoon. In a preview, the fork that it feeds has to find the remainder.
- Open takes a file of up to 200,000 bytes.
- The dyes' colors repeat after the sixth.

Some lines are misread with no mark.

- A number or a period before the colon is part of the name. So `Rent 900, Food: 200` is $200 for one place, and `Rent monthly: 900` is $900 a year.
- A numbered list's numbers become part of its names, and `Rent each month 900` is $900 a year.
- A line that starts with `#` is always a note, even `#2 card -> Fees: 40`.

A preview doesn't guard against everything.

- It can cut a tax that isn't `fixed`, or lower a paycheck that feeds an `as needed` line. It lists the change, but gives no warning.
- A fixed bill can still go unpaid at the payer, at a fork that `the rest` feeds from there, or wherever you narrow a line below its committed part. The bill keeps its amount, and the gap shows as a shortfall.

Undo can't bring everything back.

- It goes through the last 200 changes. A reload, or a change in another tab, leaves nothing to undo.
- Only Undo has a budget that was replaced, so a reload loses it.
- The Undo button during a preview also takes back the edit before it.

The map has some awkward spots.

- On a channel that's under 14 screen pixels wide, a press within 2 screen pixels of the middle can't tell the banks apart. So its first pull widens, whether it's up or down. So does a finger's first pull anywhere on such a channel.
- A pinch with one finger on the chosen channel resizes it.
- A channel that has no land or water of its own can only be reached with Tab.
- The channels' order isn't always the one with the fewest crossings, and a preview keeps the order that it began with. A shortfall joins from the side, so it may have to cross a neighbor to reach its fork.
- If there are several circles, the page names one at a time.

## What is proved, and what is only tested

`stet prove` proves the claims, and `stet test` runs the tests, which need Chromium.

The proofs start from the lines that were read, and stop at the figures that the page is given to draw. Of reading, it's proved just that at most 200 lines are kept, none twice, and none whose words clash. The rest of reading and rewriting is only tested. So are the amounts that the page hands to each rule, and all that it draws and announces. Only the search for a circle is proved never to panic or hang. That a divided sum fits its branches is checked on every call.

These things are proved.

- **Every fork balances to the cent,** in previews too. Each line is a channel of the same amount, and the only other channels are each fork's exact lagoon and shortfall. The layout marks every place, and every lagoon and shortfall that isn't empty, with the right sum.
- **All channels share one scale.** The layout has each line once, and each channel's width is its cents times one number above zero.
- **A circle is found before anything is drawn.** A delta can only be made from lines that have none, and loses no line. A circle that's reported is made of the budget's own lines, and passes no place twice.
- **A line in words carries exactly what its rule gives,** in previews too, and working it out changes no other line. The sums decide those lines, so Keep this needs to write only the sums.
- **Dye follows its share.** Each income has one dye, which fills its channels and starts nowhere else. As much leaves a fork as arrives, and the dyes never overfill a channel. Each branch takes its proportion of the dye that reached its fork, to within a cent for the first income, two for the second, and so on.
- **A preview is fair.** The tried line gets what was asked for. No other line with a sum grows or goes below its committed part, and only amounts and the tried line's words change. Rounding a drag or an arrow key never moves a channel the other way.
- **A place trims just what it can't pay,** after its lagoon and the uncommitted part of `the rest`, and as far as its branches' uncommitted parts go. They share that in proportion, to within 52 cents a year, or 12 if all are monthly and none is in words. A shortfall that was already there causes no trim, except at a fork whose `as needed` line ends below a billion.
- **Fixed bills are protected.** The committed parts follow their three rules, with shares rounded as a trim's are. Widening a channel makes or deepens a shortfall only at its payer, at forks reached from there by `the rest` alone, or at one whose `as needed` line has stopped at a billion.
- **The warning's list is complete.** It has every income that has grown, with the exact sum, and no other.
- **By the month,** each line is less than a cent from its twelfth, and is exact when that's whole cents. The dyes never overfill a lagoon or any spending.
- **The pointer picks the last channel** in the layout's order, of those whose water is found to be under it.

These things are only tested.

- Previews with lines in words match a plain model, and one that's kept reads back with the figures that it showed. A budget that's all in one period stays in it, unless a line in words is tried.
- All of an income ends in spending or a lagoon. On budgets of up to 14 lines, a share misses the exact one by at most a cent per income per fork. With 100 incomes, one test has the last 66 cents out.
- By the month, each fork's figures add up, and are the nearest cents whenever those do. Each lagoon, shortfall, place and total is less than a cent from its twelfth. On budgets of up to 16 lines, each dye is within two cents of its twelfth, and adds up to its income unless the lines are of a few cents.
- Tips, clicks and taps go to the channel that the picture shows. A click changes no amount, and a drag takes the right bank and starts from the amount that its preview shows.
- Undo and Redo give only texts that the budget has had, and lose no step until you edit. The browser's own menus were tried by hand.
- Ordering the channels never adds crossings, and leaves none among rivers that never join and have no shortfall. On thirty budgets whose rivers do join, it removes about nine in ten.

## The code

`stet release` writes the finished site to site/dist. In site/src, rules/ reads and writes the lines and does the sums, with its lemmas in rules/proofs/. layout/ places the channels. Neither has vars or views. state/ keeps what the page knows, map/ draws the SVG and follows the pointer, and panels/ has the editor, the tables and the controls. The tests of the whole page have a file for each subject.

The page uses Stet's look, icons, code_view, data_table, panes, zoomable, undo, uploads, dialog, menus, tabs, toasts and tooltips. Of shortcuts it uses only the names of keys, since that part's listener leaves Ctrl+Z to a text field.
