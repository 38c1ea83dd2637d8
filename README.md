# The Household Delta

A web page that draws a year's budget as a river delta. Incomes spring from the hills, accounts are forks, and spending reaches the sea. Money that no line explains pools in a lagoon, and spending that nothing pays for is a dry bed. Each is named for its fork, and a tall map spreads across its frame.

It's written in Stet, whose pages are experimental. It has only been tried in Chromium.

    stet run --watch    # serves it at http://127.0.0.1:8080, and needs Node 22.15 or later
    stet prove          # proves its claims
    stet test           # runs its tests, which need Chromium
    stet release        # writes the site to site/dist

## Using it

**Type a line for each flow.** The map follows as you type.

    Maya's pay -> Joint account: 4,150 a month
    Joint account -> Rent: 2,300 a month, fixed   # until June
    Joint account -> Portugal: 7,800

An amount is in dollars, and is for the year unless it ends in `a week`, `every two weeks`, `twice a month`, `a month` or `a quarter`. A year has 52 weeks. The map takes up to 200 flows, of up to a billion dollars a year each. An extreme budget, with 100 incomes beside a chain of 100 accounts, takes about three seconds to redraw with no GPU.

Capitals, unseen characters and the style of a space, a quote or a dash don't matter in a name. A comma, a dash or a bullet at either end is no part of it.

A line that can't be read is marked and left out. If the name after the arrow holds a digit, or a period's spelling as whole words, a colon must come before the amount, as in `Roth 401k: 500` or `Monthly pass: 90 a month`. So `Rent 4k until 2028` and `Rent monthly 900` are refused. So is a line with two amounts, such as `Rent: 900, Food: 200`, and one with unknown words after its amount, such as `Rent: 600 twice a year`, for which the advice lists the periods. A `#` starts a note, except in a name such as `Card #2`.

That has two limits. A number or a period before the colon is part of the name, so `Rent 900, Food: 200` is $200 for one place, and `Rent monthly: 900` is $900 a year. And a line that starts with `#` is always a note, even `#2 card -> Fees: 40`.

**Let a line work out its own amount.** The words follow a colon, in any capitals.

    Bank -> Card: as needed      # what Card pays out, less its other lines in
    Bank -> Savings: the rest    # what enters Bank, less its other lines out

Neither goes below $0, and both work through any number of forks, in any order of lines. One that would pass a billion dollars a year stops at a billion, and what it can't carry shows as a shortfall or a lagoon.

These are marked and left out, and don't count toward the 200:

- Either amount with a period or `fixed`.
- `the rest` into or out of a place that's fed `as needed`, whichever line comes first.
- A second `as needed` into one place, or a second `the rest` out of one. The first that can stand is kept.
- `the rest` from a place that's left with no line into it.

**Drop dye into an income** by clicking its spring or its button. Money mixes completely at a fork, so every branch takes the same proportion. A shortfall brings no dye, so no income is credited with what goes unpaid. Several dyes can run at once, and their colors repeat after the sixth.

**Drag a channel's bank** to preview another width. You can also click a channel and type an amount, or reach it with Tab and use the arrow keys. On a touch screen, tap it first. Choosing another channel starts afresh from the budget as typed, and a second drag of the same one goes on from where the first ended.

With a mouse, a press on either side of a channel's middle takes that side's bank. Outward widens it, and inward narrows it. That has one limit, on a channel that's under 14 screen pixels wide: a press within 2 screen pixels of the middle can't tell the banks apart, so its first pull widens, whether up or down. So does a finger's first pull anywhere on such a channel.

- The line that you try gets exactly what you ask, even below its committed part.
- A wider channel drains its fork's lagoon first. Then the other branches give way in proportion to their uncommitted parts, and never go below their committed parts. The same goes at each fork downstream. What's still missing is a shortfall at the fork that can't pay.
- Extra money isn't spent for you. It covers a shortfall where it arrives, and then pools there, unless `the rest` takes it on.
- An income has no lagoon. It grows once its other branches have nothing left to give, and shrinks when one is narrowed. Whenever it grows, a warning above **Keep this** says by how much, and a screen reader announces it.

Marking a bill `fixed` also protects the money on its way there. Each line has a **committed part**, worked out from the budget as typed, upstream through any number of forks.

- A fixed line is wholly committed. Any other line into spending has nothing committed.
- A fork needs the committed parts of the lines that leave it, less the fixed lines that enter it, and never less than nothing.
- The other lines that enter it share that need in proportion to their amounts, each up to its whole amount. The shares are rounded so that they add up to the cent.

Lines in words take part in a preview too.

- `as needed` lines follow the tried line, up or down. So the cost goes upstream to the **payer**, the first place that isn't fed `as needed`, starting from the one that the tried line leaves. Then places give way, from upstream down. If a line on the way stops at a billion, the fork that it feeds has to find the remainder.
- An `as needed` line gives way like any other branch, and the fork that it feeds passes the squeeze on. Its committed part is what that fork now needs, counting the tried line as fixed. Every other line's committed part is still worked out from the budget as typed.
- Other lines into a fork that's fed `as needed` count as fixed. Spending isn't a fork, so lines into it don't.
- `the rest` takes any extra money at the fork that it leaves, once that fork's shortfall is covered. It gives way first, down to its committed part, and then the other branches do. It goes lower only when they have nothing left to give, and that fork is short only once `the rest` is $0.
- A line in words can be tried too, and is then a plain yearly line of its present size.

**Keep this** rewrites the sums that changed, and Escape puts everything back. A line keeps its period, unless that would take a fraction of a cent, and is then written by the year. Only the tried line has its words replaced with a sum. If another line was left out for clashing with those words, it gets a `#` in front, or it would come in and change the figures that the preview showed. The panel says both beforehand.

**The pointer goes to the channel whose water is under it,** for a click, a tap, a drag or a tip, even through a label. Where channels cross, that's the one on top. From the land just beside a channel it goes to the nearest bank, which is how you grab a very thin one, or one of $0. One that has no land or water of its own can be reached with Tab.

**Rest the pointer on a channel or a place,** or reach it with Tab, to see its figures, and a line's words if it has them. If the map is zoomed in, it moves to show whatever Tab reaches, at the same zoom. For a channel, that's its downstream end.

**Choose Year or Month** with the switch below the map. It starts at Year, and the browser remembers the choice, which isn't downloaded and isn't a step for Undo. It changes only how figures are shown. No channel moves, percentages stay as they are, and what you type keeps its own period, as do a preview's Amount field, its slider and what it quotes from the budget.

By the month, each figure is a twelfth of the year's, and the key measures a round sum a month. A tip gives the month's sum first, and the year's in brackets. A twelfth isn't always whole cents, so:

- Figures are rounded to the nearest cent wherever they then add up. Where they wouldn't, some take the cent on the other side, so that every fork still balances. $100 a year split in half shows as $8.33 in, and $4.17 and $4.16 out. A twelfth that's whole cents is never moved, so a line that was typed by the month shows just what was typed.
- The totals add up too, and so do the lines out of an income or into spending. By the year, a tip's "about" is always the nearest cent, so it can be a cent from the month's label.
- Dye is rounded to fit those labels, which on rare budgets puts it a cent or more from its twelfth. It never goes where it didn't by the year, so with lines of a few cents, a cent may be left clear.
- Money that rounds to nothing shows as `<$0.01`, so no lagoon, shortfall or warning disappears.
- A preview's changes and its warning are the nearest twelfth of the year's, and so can be a cent from the difference between two labels. A preview is rounded afresh, just as it would be once kept, so a label can shift by a cent that isn't listed as a change.

**Undo and Redo** go through the last 200 changes to the text. Ctrl+Z is Undo, and Ctrl+Shift+Z and Ctrl+Y are Redo, with Command for Ctrl on a Mac. They work wherever the focus is, but during a preview or under a dialog these keys never change the budget. Nor do Undo and Redo in the browser's own menus. A reload, or a change in another tab, leaves nothing to undo.

The budget is saved in the browser, where it outlasts a crash, and is sent nowhere. **Download** and **Open** move it as a text file.

## Limits

- A numbered list's numbers become part of its names, and `Rent each month 900` is $900 a year.
- The Undo button during a preview also takes back the edit before it.
- Only Undo has a budget that was replaced, so a reload loses it.
- A preview can cut a tax that isn't `fixed`, or lower a paycheck that feeds an `as needed` line. It lists the change, but gives no warning.
- A pinch with one finger on the chosen channel resizes it.

## The rules that it keeps

The proofs start from the flows that were read, and stop at the figures that the page is given to draw. For every rule below, these are only tested:

- Reading the typed lines and writing them back, including which lines are left out and with what advice. It's proved just that there are at most 200 flows, that no two share a line, and that no two have words that clash.
- That the page hands each rule the right budget and the right amount.
- All that's drawn.
- That the code doesn't panic or hang, apart from the search for a circle.

**At every fork, money in equals money out plus a visible surplus or shortfall, to the cent.**
- Proved: each flow becomes a channel of the same amount. A place is a fork just when it has flows both in and out, and is otherwise an income or spending. A fork's lagoon is exactly what its flows leave over, its shortfall is exactly what they overspend, and there are no other channels. The layout marks each lagoon and shortfall of a cent or more, and every place, with the right sum. That goes for previews too.
- Tested: those marks are drawn inside the picture, and the labels, the tables and the year's totals show the right figures.

**A line in words carries exactly what its rule gives.**
- Proved: every `as needed` and `the rest` line does, to the cent, between $0 and a billion. That goes for previews too. Working them out changes no other line.
- Proved: the sums decide those lines. Two budgets with the same lines and the same sums have the same figures, so Keep this needs to write only the sums.
- Tested: after Keep this, the budget reads back with just the figures that the preview showed, and with the same lines left out.

**All channels share one width scale.**
- Proved: the layout has just one stream for each flow, and for each lagoon and shortfall that isn't empty, and no others. Each one's width is its cents times one number, which is above zero. There's no least width.
- Tested: where each stream runs, that the SVG's strokes measure their amounts against the map's key, and that the channels at a fork fill its width exactly, in a preview too. Each channel also has a thin outline, by which one that's too narrow to see can be found.

**A circular flow is identified by name before anything is drawn.**
- Proved: a delta can only be made from flows that have no circle, and putting them in order loses none. A circle that's reported is a real one, made of the budget's own flows, and passes no place twice. The search always ends with one answer or the other.
- Tested: the page names it in place of the map. If there are several, it names one at a time.

**Dye follows its proportional share.**
- Proved: each income has just one dye, which fills that income's channels, and starts nowhere else. At every fork, as much of each dye leaves as arrives. Together the dyes never hold more of a channel than it has money.
- Proved: each branch of a fork takes its proportion of the dye that reached that fork. That's to within a cent for the first income, two cents for the second, and so on, since each takes up the rounding of those before it.
- Tested: all of an income ends in spending or a lagoon. Rounding also adds up from fork to fork. On budgets of up to 14 lines, the cents by which a share misses the exact one are at most the number of incomes times the number of forks. A test with 100 incomes has the last one 66 cents out.

**A preview is fair.**
- Proved: when a channel is dragged or given an arrow key, rounding to a round sum never moves it the other way.
- Tested: a click changes no amount, and a drag starts from the amount that its preview shows once the button is down. Which bank a press takes, which way it pulled, and the slider are only tested too.
- Proved: the resized line gets just the amount that was asked for. No other line with a sum grows or goes below its committed part, no other fixed line changes, and nothing changes but amounts and the tried line's words.
- Proved: a place first uses up its lagoon and the uncommitted part of `the rest`. Then it trims its other branches by exactly what it still can't pay, as far as their uncommitted parts go. An `as needed` line is trimmed like the others, once it has followed the tried line.
- Proved: nothing is trimmed to pay off a shortfall that was already there. The exception is a fork that's fed `as needed`, if that line ends below a billion.
- Proved: the branches share a trim in proportion to their uncommitted parts. Rounding moves a share by less than 52 cents a year, and by less than 12 if they're all monthly sums. A line in words is rounded as if it had the budget's commonest period, but where one shares the trim, only the 52 cents is proved.
- Tested: previews with lines in words match a plain model. A budget whose sums are all in one period stays in it, unless a line in words is tried. Where periods are mixed, a trimmed line may be rewritten by the year.

**A preview keeps fixed bills paid.**
- Proved: widening a channel makes or deepens a shortfall only at its payer, or at forks reached from there by `the rest` lines alone. With no lines in words, that's just the fork that it leaves. The one exception is a fork whose `as needed` line has stopped at a billion.
- So a fixed bill can still go unpaid at those forks, or wherever you narrow a line below its committed part. The bill keeps its amount, and the gap shows as a shortfall.
- Proved: the committed parts follow the rules under "Using it". The lines into a fork commit all that it needs, to the cent, or all that they carry if that's less. Each line's share is rounded as a trim is, and that rounding can add up from fork to fork.

**No preview raises an income without a warning.**
- Proved: the list that the warning is drawn from has every income that has grown, with the exact sum, and no other.
- Tested: the panel shows it above Keep this, as an alert, and during a drag. On a phone, where the panel is below the map, it's at the foot of the window until the drag ends. It hasn't been tried with a real screen reader.

One thing is checked on every call and not proved: that a sum which is divided, of dye, of trimming or of a fork's need, is no more than its branches have room for. The page would panic if it were.

**By the month, the figures are twelfths that still add up.**
- Proved: each line is less than a cent from a twelfth of its year, and is exactly that when it's whole cents, as it is for a line typed by the month. Together the dyes never hold more of a lagoon, or of any spending, than it has money. That goes for previews too.
- Tested: the figures shown at each fork add up to the cent. That isn't proved, since the proofs would let rounding leave a few stray cents that the page doesn't show.
- Tested: each lagoon, shortfall, place and total is less than a cent from its twelfth. Lines and these figures are the nearest cents whenever those add up.
- Tested: on budgets of up to 16 lines, each dye is within two cents of its twelfth, and adds up to its income unless the lines are of a few cents.
- Tested: the labels, tables, tips and warning show those figures. The switch moves no channel, and leaves the text, the dyes, a preview and what Keep this writes as they were.

**Pointing at a channel's water chooses that channel.**
- Proved: of the channels whose water is found to be under the pointer, the last in the chart's order is picked. Finding them, that the last is drawn on top, and picking from the land are only tested.
- Tested: tips, clicks and taps at random spots go to the channel that the picture shows there.

**Undoing and redoing only give a text that the budget has had, and lose no step until you edit.** This is only tested, on shuffled mixes of keys, buttons and edits. A test can't reach the browser's own menus, so their commands were tried by hand.

**Channels are ordered to reduce crossings.** This is only tested. The order is never worse than the one that the search starts from, and rivers that never join and have no shortfall are drawn with no crossings. A shortfall joins from the side, so it may have to cross a neighbor to reach its fork. On thirty sample budgets whose rivers do join, about nine crossings in ten are removed. The order isn't always the best possible, and a preview keeps the one that it began with.

## The code

| In site/src | |
|-|-|
| rules/ | Money, lines, names, circles, amounts in words, balances, dye, committed parts, previews and twelfths. It has no vars or views |
| rules/proofs/ | The lemmas behind the claims about dye, lines in words and previews |
| layout/ | Columns, their order, heights and curves, and which channel is at a point. It has no vars or views either |
| state/ | The saved text, the preview, the frame's shape, the dyes that have been dropped, and the figures by the year or the month |
| map/ | The SVG |
| panels/ | The editor, the tables and the controls |

The page uses Stet's look, icons, code_view, data_table, panes, zoomable, undo, uploads, dialog, menus, tabs, toasts and tooltips. Of shortcuts it uses only the names of keys, since that part's listener leaves Ctrl+Z to a text field.
