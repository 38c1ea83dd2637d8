# The Household Delta

A web page that draws a year's budget as a river delta. Incomes spring from the hills, accounts are forks, and spending reaches the sea. Money that no line explains pools in a lagoon, and spending that nothing pays for is a dry bed.

It's written in Stet, whose pages are experimental. It has only been tried in Chromium.

    stet run --watch    # serves it at http://127.0.0.1:8080, and needs Node 22.15 or later
    stet prove          # proves its claims
    stet test           # runs its tests, which need Chromium
    stet release        # writes the site to site/dist

## Using it

**Type a line for each flow.** The map follows as you type.

    Maya's pay -> Joint account: 4,150 a month
    Joint account -> Rent: 2,300 a month, fixed   # until June
    Joint account -> Portugal: 7,800

An amount is in dollars, and is for the year unless it ends in `a week`, `every two weeks`, `twice a month`, `a month` or `a quarter`. A year has 52 weeks. Capitals don't matter in a name. A line that can't be read is marked and left out. The map takes up to 200 flows, of up to a billion dollars a year each.

**Drop dye into an income** by clicking its spring or its button. Money mixes completely at a fork, so every branch takes the same proportion. A shortfall brings no dye, so no income is credited with what goes unpaid. Several dyes can run at once, and their colors repeat after the sixth.

**Drag a channel's bank** to preview another width. You can also click a channel and type an amount, or reach it with Tab and use the arrow keys. On a touch screen, tap it first.

- A wider channel drains its fork's lagoon first. Then the other branches give way in proportion, unless they're `fixed`, and pass the squeeze on downstream. What's still missing is a shortfall.
- `fixed` protects only its own line. To keep a bill paid, also fix the lines that feed it.
- Extra money isn't spent for you. It covers a shortfall where it arrives, and then pools there.
- An income has no lagoon. It grows once its other branches have nothing left to give, and shrinks when one is narrowed.

**Keep this** rewrites the lines that changed, and Escape puts everything back. A line keeps its period, unless that would take a fraction of a cent, and is then written by the year.

The budget is saved in the browser and sent nowhere. **Download** and **Open** move it as a text file.

## The rules that it keeps

The proofs are about calls that return. That the code doesn't panic or hang is only tested. So are reading the typed lines, writing them back, and all that the views draw.

**At every fork, money in equals money out plus a visible surplus or shortfall, to the cent.**
- Proved: each flow becomes a channel of the same amount, and each place with flows both in and out is a fork. Its lagoon is exactly what its flows leave over, and its shortfall exactly what they overspend. That goes for previews too.
- Tested: each lagoon and shortfall of a cent or more is drawn, and the labels, the tables and the year's totals show the right figures.

**All channels share one width scale.**
- Proved: the width that the layout gives each channel is its cents times one number. There's no least width.
- Tested: the SVG's strokes measure their amounts against the map's key, and the channels at a fork fill its width exactly. Each channel also has a thin outline, by which one that's too narrow to see can be found.

**A circular flow is identified by name before anything is drawn.**
- Proved: a delta can only be made from flows that have no circle, and putting them in order loses none. A circle that's reported is a real one, made of the budget's own flows.
- Tested: the page names it in place of the map. If there are several, it names one at a time.

**Dye follows its proportional share.**
- Proved: at every fork, as much of each dye leaves as arrives, and no channel holds more of a dye than it has money. Dividing a sum loses no cent, and gives each part within a cent of its proportion.
- Tested: the whole of an income is dyed, and ends in spending or a lagoon. Together the dyes never overfill a channel. After several forks, each share is within a few cents of the exact one.

**A preview is fair.**
- Proved: the resized line gets just the amount that was asked for. No other line grows or goes below zero, and no other fixed line changes.
- Tested: how much each branch gives, and that a fork neither trims while it has a lagoon nor falls further short while it could trim.

**Channels are ordered to reduce crossings.** This is only tested. The order is never worse than the one that the search starts from, and rivers that never join and have no shortfall are drawn with no crossings. A shortfall joins from the side, so it may have to cross a neighbor to reach its fork. On thirty sample budgets whose rivers do join, about nine crossings in ten are removed. The order isn't always the best possible, and a preview keeps the one that it began with.

## The code

| In site/src | |
|-|-|
| rules/ | Money, lines, circles, balances, dye and previews. It has no vars or views |
| layout/ | Columns, their order, heights and curves. It has none either |
| state/ | The saved text, the preview and the dyes that have been dropped |
| map/ | The SVG |
| panels/ | The editor, the tables and the controls |

The page uses Stet's look, icons, code_view, data_table, panes, zoomable, undo, uploads, dialog, menus, tabs, toasts and tooltips. It leaves out shortcuts, which is for a list of commands, since the only key for the whole page is Escape.
