# Income Share Curve

Household income is often published only in bands. This page draws a Lorenz curve through the bands' totals, and lets you drag it between them. It gives your Gini index and poverty count beside the lowest and the highest that the bands allow.

It's written in Stet, whose pages are experimental, and has been tried only in Chromium. There's no server, and your table stays in your browser.

    stet run --watch    # serves the page, and prints its address
    stet test           # runs the tests, which need Node 22.15 or later and Chromium
    stet prove          # proves the claims
    stet release        # writes the site to site/dist

## Using it

1. Press **Use your bands** to paste cells or open a CSV file, or type in the table. Each band has two income limits, a count or a percentage of households, and its total or average income. Any limit may be blank, and an import may have just two columns: households and income. The examples' figures are made up.
2. Drag the curve, on the main chart or in the close-up, where an assumed cut-off's dashed line can be dragged too. Escape gives up a drag. With the keyboard, tab to a handle and use the arrows (with Shift for small steps), Home and End. Ctrl+Z undoes.
3. Copy the summary, or download the results with the households behind them.

A field is saved by Enter or by leaving it, and the browser asks before a reload would lose what's being typed. If you leave it by pressing a button or starting a drag, the press still acts on the band or cut-off that you pressed, and the close-up stays with it, so long as the table is accepted and that band has households. Inside a field, Ctrl+Z is the browser's own undo. Escape closes the import and keeps what's in it, and Cancel clears it.

Undo goes back through your last 200 changes, and then through any table that an example or an import replaced and that it hasn't passed on the way. So it reaches each of those however many changes you make, even after undoing past one. It lasts only until the page is closed or reloaded, and a change in another tab also ends it, since it would erase that tab's work.

A band keeps whichever of its total and its average you typed last, even if you typed just what the cell showed, and the other is worked out from it. Passing through a cell, or pressing Enter without typing, changes nothing. An import goes by its "averages" box, and never by a column's heading.

## Percentages

- A "Households" cell may hold a percentage from 0 to 100, with up to two decimal places, such as "15.2%" or "20 %". The cell keeps what you typed, and shows its count with it. The survey total is always a count, and the counts follow it. Everything else goes by the counts.
- The percentages have to add up to between 99 and 101, both included. A band's share is its percentage over their sum, so three bands of 33% each have a third.
- Each share is rounded down to whole households, and those left over go one each to the bands with the largest fractions. In a tie, the earlier band gets it. So sorting can move a household between tied bands, and it leaves them in order by their new counts.
- A warning under the Gini names each band whose percentage gives no households although its average is above 0. That band is left out, so the true Gini may be far outside the range.
- If the percentages don't add up to exactly 100, a note under the table gives their sum, and says that they were scaled. It marks no band. Neither notice changes a figure, the summary or the download, and a table that's rejected, or is in counts, gets neither.
- Either every band has a percentage or none has. In a mix, each band that isn't written as Band 1 is counts as unreadable. A cell that's neither a count nor a percentage doesn't make a mix, and if it's Band 1's, a mix is only named once that's mended.
- Percentages give no counts while one of them or the survey total can't be read, in a mix, or while their sum is wrong. Until they do, no income is worked out from them or sorted by. A wrong sum marks no band, though bands whose limits contradict each other are still named.

## Blank limits

- A blank first "At least" means 0, and a blank last "Under" means no ceiling. Between two bands, a limit on one side serves for both. If both are blank, the cut-off is unknown: nobody in the earlier band earns more than anybody in the later one, though they may earn the same.
- A limit binds every band on its side, even if it's given for an empty band.
- The ranges and the shaded room cover every population that gives the table, wherever its unknown cut-offs lie. A dashed line in the room shows how low the curve goes with the cut-offs that are now assumed.
- **Where a cut-off is unknown, the highest Gini is a safe bound,** which may be a little above the true one. **Highest Gini** comes within 0.0001 of it if the survey's average income is 100 or more. Every other end of a range is reached by some population.
- Your estimate assumes a value for each unknown cut-off, on which households of either band may sit. It starts at the geometric mean of the two bands' averages, to the nearest cent that the table allows. It never changes a range, or gets a table rejected.
- An empty band has no average, so a cut-off beside it goes by the nearest band that has one. If there's none before a published limit or the table's end, it starts where the other side has the most room. A move pushes along any cut-off that it meets across an empty band, which is the only way to drag one between two empty bands.
- After an edit, a cut-off that you moved stays as near as the table allows. It starts afresh if its limit is typed and cleared, a band beside it is removed, or sorting reorders the bands.
- **Highest Gini** moves the assumed cut-offs, **Lowest Gini** has no need to, and **All smooth** puts them back.
- When any "At least" is blank, **Sort by income** goes by the averages. An empty band goes by its limit, or keeps its place if it has none. In a mix of counts and percentages, such a sort moves nothing.

## The rules that it keeps

These rules are proved for every input, of the code in site/src/rules, site/src/sheet/reading.stet, `bands_left_out`, `Sheet.counts` and `Sheet.sort_rows`. They all take the table as exact. Rounded figures, and percentages above all, can put the truth outside a range, or get an honest table rejected.

The curve:

- It passes through the published totals at the end of every band.
- No household earns less than one before it, and each earns within its band's limits, published or assumed.
- Two bands meet at an assumed cut-off, and no published limit is moved.

The households:

- Counts are whole, and add up to the survey total.
- In an accepted table, either every band has the count that was typed, or every band has a percentage.
- A percentage gives a count that's less than one household from its exact share. So a whole share is met exactly, and 0% is nobody. The households left over go to the largest fractions, and the earlier band wins a tie.
- In an accepted table of percentages, the bands that are listed for the warning are just those with an income and no households. None is listed in a table of counts.
- In a mix, a sort by averages moves nothing.

Which tables are rejected:

- A table is rejected if its survey total or a band can't be read. In a mix of counts and percentages, that includes each band that isn't written as Band 1 is.
- It's rejected if its percentages add up to less than 99 or more than 101. A sentence gives the sum, and no band is marked for that.
- It's rejected if it has more than 100 bands, 10 billion households, or 100 trillion of income in a band.
- Any other table is accepted with its own numbers, unless it has one of these contradictions:
  - two bands that overlap, are out of order, or leave no room for an unknown cut-off between them
  - a band whose limits are backwards, or rule out its income
  - counts that miss the survey total
  - no income at all
- A band with the exact count and income of real households is never said to earn too much or too little. Two such bands are only said to leave no room for a cut-off if their limits are backwards.
- A rejection always gives a reason. It names and marks every band that's in a contradiction, and marks no other. But while the survey total or a band can't be read, it names just the unreadable bands. And while the percentages' sum is wrong, it only looks for contradictions in the limits.

The figures:

- The Gini index, the poverty count and the income shares are those of the curve. The index is rounded to four places, and a share to a tenth of a percent.
- Each figure's range covers every population that gives the same table, once its figure is rounded in the same way. No range depends on an assumed cut-off.
- Some population reaches each end of a range. The one exception is the highest Gini where a cut-off is unknown, which may be too high.
- The households that are listed for the download are the curve's own. They add up to each band's count and income, and their running totals are right.

It's also proved, in site/src/app.stet, that an example or an import only replaces your table after you've said yes, or after a check has found no typed figures in it. That the check finds them is only tested.

And it's proved, in site/src/history.stet, that no change, Undo or Redo forgets a replaced table, and that Undo only runs out once it has shown each of them since the last change. That the page records each replacement, and shows what Undo gives, is only tested.

The rules above start from the numbers that were read from the cells, and stop before anything is drawn or written. These are only tested:

- Saving what's typed or pasted, and turning it into numbers, including that a table right at the limits is read, and that pasted bands keep the currency.
- That the income that was typed last is the one that stays, which is tried with each way to type it and leave it. That a press after typing acts as it would alone, which is tried with a mouse and a finger, on entries that shift the page.
- That the warning names the bands that were listed, and that the note gives the sum.
- That percentages give the same summary and file as the counts that are shown for them, which is tried on generated tables, and the same counts after a reload. Sorting by those counts is tried on every order of a small table with ties.
- What a blank limit stands for, since the proofs take that from the code. A separate model lists every population of small generated tables, and checks which tables are accepted, and their ranges.
- That the highest Gini's bound is close, and that **Highest Gini** comes within 0.0001 of it, which is tried on generated tables up to the limits. Floats propose both, and proved integer code makes the bound safe.
- Where an assumed cut-off starts, that it goes where it's moved, and that the curve and the table use that value.
- The words of a rejection, apart from its bands' numbers, and how a sum of percentages is written.
- That the right figure is written beside each name, in the table, the summary and the file, and the poverty rate. The file is read back for generated towns and shapes, and compared with a plain model.
- That the drawn curve is the proved one, which is tried on generated bands and shapes, the shaded room, and all else that's shown, saved or undone.
- That the curve follows the pointer, the keys and the buttons such as **Highest Gini**, and that a smooth curve has the shape described below. Floats propose that shape, and proved integer code then fits it to the band, so a slip there can't break a rule above.
- That nothing overflows, which is tried on a table that's at every limit at once.

The proofs cover calls that return. Where the compiler can't rule them out, an overflow, an index out of range, a band whose income is outside its limits and a sheet of over 100 bands are checked at run time. They would stop that event or view, and not give a wrong figure.

## What it assumes

- Published figures are taken as exact, and so are the counts that percentages give. If they were rounded, the truth may lie outside a range, and far outside if a small, rich band's percentage was rounded. A band that's printed as 0% is left out, with a warning if its average is above 0.
- Bands go poorest first, and are sorted only when you ask. The page keeps one table, and doesn't ask before it replaces an example that was only dragged.
- A band includes its lower limit and not its upper, so enter "5,000–9,999" as 5,000 to under 10,000, and "no income" as 0 to under 0.01. A gap between bands means that nobody earns in it.
- An import's first line is skipped if it's plainly a heading. A doubtful one, such as one with "2026 homes" or "Share 2026 %", becomes an unreadable Band 1 to remove.
- A household is poor if it earns less than the poverty line. Households aren't weighted by size, and the ranges leave out sampling error.
- In an income share, a household that straddles the cut counts in proportion, as it does on the drawn curve.
- Incomes are whole cents, and never negative. Numbers are written as 12,500.50, so "1,500" is never one and a half. A currency with a digit, a dash, a comma or a leading point is ignored. The page takes up to 100 bands, 10 billion households, and 100 trillion of income in a band.
- A smooth band follows the cut-off exponential that has its average, which is the spread with the most entropy. A drag gives the band one more point to pass through, in place of any earlier one.
- A smooth band rises in about 200 steps, so in a large band the poverty estimate moves by up to half a percent of its households at a time. The ranges don't depend on the steps.

## Known limits

- A double click on a band's ✕ removes two bands.
- A no-break space beside a count makes it unreadable.
- Shift and a sideways arrow don't move a split band's handle.
- A saved table that can't be read is passed over with no notice.

## The code

In site/src, rules/ has the mathematics, sheet/ reads tables and writes reports, work.stet has the state, history.stet has Undo, and charts/ and panels/ have the views.

The page uses Stet's look, data table, dialogs, menus, toasts, tooltips, shortcuts, uploads and icons. It leaves the data table's `grid`, where a cell has to be opened before it's edited, since plain fields show at a glance that a few rows can be changed. It leaves extra/undo, which forgets its oldest steps whatever they hold. The charts are SVG, as Stet has no part for them here.
