# Income Share Curve

Household income is often published only in bands, such as "300 households earn under $10,000 each, and $1,950,000 in all". This page estimates inequality and poverty from such a table, and shows how far the truth could be from your estimate.

It draws a **Lorenz curve**, which lines the households up from the poorest, and shows what share of all income each share of them holds. If they all earned the same, the curve would be a diagonal. The **Gini index** is twice the area between the curve and that diagonal, so it runs from 0 to nearly 1.

The table pins the curve at the end of each band, but doesn't say what it does in between, so you can drag it there. Your curve gives an estimate of the Gini index, and of how many households are poor. Each estimate stands beside its **range**, which runs from the lowest to the highest that the table allows. Dragging moves the two estimates, and never the two ranges.

## Starting it

The page is written in Stet, whose pages are experimental, and has been tried only in Chromium. There's no server, and your table stays in your browser.

    stet run --watch    # serves the page, and prints its address
    stet test           # runs the tests, which need Node 22.15 or later and Chromium
    stet prove          # proves the claims
    stet release        # writes the site to site/dist

## An example

The page opens on "Fiji in five bands", whose figures are made up, as are those of the other examples.

1. Press **Use your bands**, and paste these two lines. Each is a band, with the income that it starts at, the income that it stays under, its households and their total income. The second band has no ceiling.

       0, 10000, 300, 1950000
       10000, , 700, 16800000

2. Give 1,000 as the households in the whole survey, and 8,000 as the poverty line. Press **Draw the curve**, and the page shows these figures.

   | Figure | Your estimate | Lowest | Highest |
   |-|-|-|-|
   | Gini index | 0.3861 | 0.1960 | 0.5723 |
   | Households in poverty | 189 | 57 | 300 |

3. Drag the curve, on the main chart or in the close-up of one band, and the estimates follow. Escape gives up a drag, and Ctrl+Z undoes one. You can also tab to a handle, and use the arrows (with Shift for small steps), Home and End.
4. Press **Copy summary** for a paragraph to quote, or **Download CSV** for the results and the households behind them.

You can also open a CSV file, or type in the table. Households may be counts or percentages, and incomes may be totals or averages. Any limit may be blank, and an import may have just two columns: households and income. If both limits between two bands are blank, the **cut-off** there is unknown. Your estimate then assumes a value for it, whose dashed line you can move in the close-up. If the bands contradict each other, the page names them and gives no figures.

## What is proved

These rules are proved for every input. They start from the numbers that were read from the cells, take those as exact, and stop before anything is drawn or written.

The curve and its households:

- The curve passes through the published totals at the end of every band.
- No household earns less than one before it, and each earns within its band's limits, published or assumed.
- Two bands meet at an assumed cut-off, and no published limit is moved.
- Counts are whole, and add up to the survey total. In an accepted table, either every band has the count that was typed, or every band has a percentage.
- A percentage gives a count that's less than one household from its exact share, so a whole share is met exactly, and 0% is nobody. Each share is rounded down, and the households left over go one each to the largest fractions. The earlier band wins a tie.

The figures:

- The Gini index, the poverty count and the income shares are those of the curve. The index is rounded to four places, and a share to a tenth of a percent.
- Each range covers every population that gives the same table, once its figure is rounded in the same way. No range depends on an assumed cut-off.
- Some population reaches each end of a range, with one exception. **Where a cut-off is unknown, the highest Gini is a safe bound,** which may be a little above the true one.
- The households that are listed for the download are the curve's own. They add up to each band's count and income, and their running totals are right.

Which tables are rejected:

- A table is rejected if its survey total or a band can't be read, and then only the unreadable bands are named. In a mix of counts and percentages, those include each band that isn't written as Band 1 is.
- It's rejected if its percentages add up to less than 99 or more than 101. A sentence gives the sum, and marks no band. Only the limits are then checked for contradictions.
- It's rejected if it has more than 100 bands, 10 billion households, or 100 trillion of income in a band.
- Any other table is accepted with its own numbers, unless it has one of these contradictions:
  - Two bands overlap, are out of order, or leave no room for an unknown cut-off between them.
  - A band's limits are backwards, or rule out its income.
  - The counts miss the survey total.
  - There's no income at all.
- A rejection always gives a reason. It names and marks every band of the contradictions that were checked for, and marks no other.
- A band with the exact count and income of real households is never said to earn too much or too little. Two such bands are only said to leave no room for a cut-off if their limits are backwards.

Your work:

- The bands that are listed for the warning under the Gini are just those of an accepted table of percentages that have an income and no households.
- In a mix of counts and percentages, a sort by averages moves nothing.
- An example or an import only replaces your table after you've said yes, or after a check has found no typed figures in it.
- No change, Undo or Redo forgets a replaced table, and Undo only runs out once it has shown each of them since the last change.

The proofs cover calls that return. Where the compiler can't rule them out, an overflow, an index out of range, a band whose income is outside its limits and a sheet of over 100 bands are checked at run time. They would stop that event or view, and not give a wrong figure.

## What is only tested

- **Reading the cells.** Tests cover saving what's typed or pasted, and turning it into numbers, even right at the limits. What a blank limit stands for is only tested too, since the proofs take that from the code. A separate model lists every population of small generated tables, and checks their acceptance and their ranges.
- **Typing.** Tests try each way to type an income and leave it. They try a press after typing with a mouse and a finger, on entries that shift the page.
- **Percentages.** Generated tables give the same summary and file as their counts do, and the same counts after a reload. Sorting is tried on every order of a small table with ties.
- **Shapes and cut-offs.** Tests show that both follow the pointer, the keys and the buttons, that both start as described below, and that the curve and the table use the assumed value.
- **How close the highest Gini's bound is.** On generated tables up to the limits, **Highest Gini** comes within 0.0001 of it if the survey's average income is 100 or more.
- **What's written.** Tests cover the words of the notices and rejections, the poverty rate, and that the right figure is beside each name. The file is read back for generated towns and shapes, and compared with a plain model.
- **All that's drawn, saved or undone.** The drawn curve is compared with the proved one on generated bands and shapes. Tests also show that typed figures are found before a replacement, that each replacement is recorded, and that the page shows what Undo gives.
- **Overflow.** Nothing overflows in a table that's at every limit at once.

Floats propose each shape and that bound. Proved integer code then fits the shape to its band and makes the bound safe, so a slip in the floats can't break a proved rule.

## The finer rules

### What the figures assume

- Published figures are taken as exact, and so are the counts that percentages give. Rounded ones can get an honest table rejected, or put the truth outside a range, and far outside if a small, rich band's percentage was rounded.
- A band includes its lower limit and not its upper, so enter "5,000–9,999" as 5,000 to under 10,000, and "no income" as 0 to under 0.01. A gap between bands means that nobody earns in it.
- A household is poor if it earns less than the poverty line. Households aren't weighted by size, and the ranges leave out sampling error.
- In an income share, a household that straddles the cut counts in proportion, as it does on the drawn curve.
- A smooth band follows the cut-off exponential that has its average, which is the spread with the most entropy. A drag gives the band one more point to pass through, in place of any earlier one.
- A smooth band rises in about 200 steps, so in a large band the poverty estimate moves by up to half a percent of its households at a time. The ranges don't depend on the steps.

### Typing and importing

- Incomes are whole cents, and never negative. Numbers are written as 12,500.50, so "1,500" is never one and a half. A currency with a digit, a dash, a comma or a leading point is ignored.
- A field is saved by Enter or by leaving it, and the browser asks before a reload would lose what's being typed.
- If you leave a field by pressing a button or starting a drag, the press still acts on the band or cut-off that you pressed. The close-up stays with it, so long as the table is accepted and that band has households.
- A band keeps whichever of its total and its average you typed last, even if you typed just what the cell showed, and the other is worked out from it. Passing through a cell, or pressing Enter without typing, changes nothing.
- An import goes by its "averages" box, and never by a column's heading. Pasted bands keep the currency.
- An import's first line is skipped if it's plainly a heading. A doubtful one, such as one with "2026 homes" or "Share 2026 %", becomes an unreadable Band 1 to remove.
- Escape closes the import and keeps what's in it, and Cancel clears it.

### Percentages

- A "Households" cell may hold a percentage from 0 to 100, with up to two decimal places, such as "15.2%" or "20 %". The cell keeps what you typed, and shows its count with it. The survey total is always a count, the counts follow it, and everything else goes by the counts.
- A band's share is its percentage over their sum, so three bands of 33% each have a third. If the sum isn't exactly 100, a note under the table gives it, and says that they were scaled. The note marks no band.
- A band whose percentage gives no households, as 0% does, is left out. If its average is above 0, a warning under the Gini names it, since the true Gini may then be far outside the range.
- Neither the note nor the warning changes a figure, the summary or the download. A table that's rejected, or is in counts, gets neither.
- A cell that's neither a count nor a percentage doesn't make a mix. If it's Band 1's, a mix is only named once that's mended.
- Percentages give no counts while one of them or the survey total can't be read, in a mix, or while their sum is wrong. Until they do, no income is worked out from them or sorted by.

### Blank limits

- A blank first "At least" means 0, and a blank last "Under" means no ceiling. Between two bands, a limit on one side serves for both. A limit binds every band on its side, even if it's given for an empty band.
- At an unknown cut-off, nobody in the earlier band earns more than anybody in the later one, though they may earn the same. The shaded room covers wherever the cut-off lies, and a dashed line in it shows how low the curve goes with the cut-offs that are now assumed.
- An assumed cut-off starts at the geometric mean of the two bands' averages, to the nearest cent that the table allows. Households of either band may sit on it, and it never gets a table rejected.
- An empty band has no average, so a cut-off beside it goes by the nearest band that has one. If there's none before a published limit or the table's end, it starts where the other side has the most room. A move pushes along any cut-off that it meets across an empty band, which is the only way to drag one between two empty bands.
- After an edit, a cut-off that you moved stays as near as the table allows. It starts afresh if its limit is typed and cleared, a band beside it is removed, or sorting reorders the bands.
- **Highest Gini** moves the assumed cut-offs, **Lowest Gini** has no need to, and **All smooth** puts them back.

### Sorting

- Bands go poorest first, and are sorted only when you press **Sort by income**.
- When any "At least" is blank, the sort goes by the averages. An empty band goes by its limit, or keeps its place if it has none.
- Sorting can move a household between tied percentages, and it leaves the bands in order by their new counts.

### Undo

- The page keeps one table. It doesn't ask before it replaces an example that was only dragged.
- Undo goes back through your last 200 changes, and then through any table that an example or an import replaced and that it hasn't passed on the way. So it reaches each of those however many changes you make, even after undoing past one.
- Undo lasts only until the page is closed or reloaded. A change in another tab also ends it, since it would erase that tab's work.
- Inside a field, Ctrl+Z is the browser's own undo.

## Known limits

- A double click on a band's ✕ removes two bands.
- A no-break space beside a count makes it unreadable.
- Shift and a sideways arrow don't move a split band's handle.
- A saved table that can't be read is passed over with no notice.

## The code

The code is in site/src, where app.stet lays out the page. What you type is a `Sheet` of text. Reading that gives a `Survey` of numbers, and shaping the survey gives the `Curve` that the figures and charts come from.

- **rules/** has the mathematics, and most of the claims. Start at survey.stet, curve.stet and findings.stet.
- **sheet/** has the table as text. What's saved is in sheet.stet, what a cell shows is in cells.stet, and households.stet turns percentages into counts. Then reading.stet accepts or rejects the sheet, rejections.stet says why, and report.stet writes the results.
- **work/** has the page's state. Storage is in saved.stet, and changes and Undo are in changes.stet and history.stet. When a field is saved is told in typing.stet, a drag is held in dragging.stet, and band_focus.stet picks the close-up's band. All that follows from those is in figures.stet.
- **charts/** has the drawings. The curve in rope.stet and a cut-off in cut_off_line.stet both get the pointer from drag_chart.stet, and the keys from handle.stet.
- **panels/** has the other views.
- **helpers/** has all that the tests share.

A claim stands in the function or type that it's about, and a proofs/ folder has what the longer proofs need. The tests of x.stet are beside it in x.tests, and app.tests tries the whole page at its largest and at random. The separate model is rules/populations.tests.

The page uses Stet's look, data table, dialogs, menus, toasts, tooltips, shortcuts, uploads and icons. It leaves the data table's `grid`, where a cell has to be opened before it's edited, since plain fields show at a glance that a few rows can be changed. It leaves extra/undo, which forgets its oldest steps whatever they hold. The charts are SVG, as Stet has no part for them here.
