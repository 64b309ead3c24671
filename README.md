# Income Share Curve

Household income is often published only in bands. This page draws a Lorenz curve through the bands' totals, and lets you drag it between them. It gives your Gini index and poverty count beside the lowest and the highest that the bands allow.

It's written in Stet, whose pages are experimental, and has been tried only in Chromium. There's no server, and your table stays in your browser.

    stet run --watch    # serves the page, and prints its address
    stet test           # runs the tests, which need Node 22.15 or later and Chromium
    stet prove          # proves the claims
    stet release        # writes the site to site/dist

## Using it

1. Press **Use your bands** to paste cells or open a CSV file, or type in the table. Each band has two income limits, a count of households, and its total or average income. The top band may have no ceiling. The examples' figures are made up.
2. Drag the curve, on the main chart or in the close-up. Escape gives up a drag. With the keyboard, tab to a handle and use the arrows, Home and End. Ctrl+Z undoes.
3. Copy the summary, or download the results with the households behind them.

## The rules that it keeps

These are proved for every input, of the code in site/src/rules:

- The curve passes through the published totals at the end of every band.
- No household earns less than one before it on the curve, and each earns within its band's limits.
- Household counts are whole, and add up to the survey total.
- A table is rejected exactly when it has a contradiction. Every one is listed, and none falsely. They are: two bands that overlap or are out of order, limits that are backwards, an income that a band's limits rule out, counts that miss the survey total, and no income at all. A band that was tallied from real households is never said to earn too much or too little.
- The Gini index is the one that the area under the curve defines, rounded to four places.
- No population that gives the same table has an index outside the range, and some population reaches each end of it.
- The poverty count is the curve's own, and no such population has a count outside its range. The same holds for the income of any number of the poorest households.

These are only tested:

- Reading what's typed or pasted, the wording of a rejection, and all that's drawn, shown, saved and exported, including the percentages.
- That the curve follows the pointer, and that a smooth curve has the shape described below. Floats propose that shape, and proved integer code then fits it to the band, so a slip there can't break a rule above.
- That the poverty range is no wider than it has to be, which is compared with every population of a small band.
- That nothing overflows at the largest sizes. The proofs cover calls that return.

## What it assumes

- Every band has income limits. A table of deciles needs its cut-off incomes too.
- A band includes its lower limit and not its upper, so enter "5,000–9,999" as 5,000 to under 10,000, and "no income" as 0 to under 0.01. A gap between bands means that nobody earns in it.
- A household is poor if it earns less than the poverty line. Households aren't weighted by size, and the ranges leave out sampling error.
- Incomes are whole cents, and never negative. Numbers are written as 12,500.50. The page takes up to 100 bands, 10 billion households, and 100 trillion of income in a band.
- A smooth band follows the cut-off exponential that has its average, which is the spread with the most entropy. A drag gives the band one more point to pass through, in place of any earlier one.
- A smooth band rises in about 200 steps, so in a large band the poverty estimate moves by up to half a percent of its households at a time. The ranges don't depend on the steps.

## The code

In site/src, rules/ has the mathematics, sheet/ reads tables and writes reports, work.stet has the state, and charts/ and panels/ have the views.

The page uses Stet's look, data table, undo, dialogs, menus, toasts, tooltips, shortcuts, uploads and icons. It leaves the data table's `grid`, where a cell has to be opened before it's edited, since plain fields show at a glance that a few rows can be changed. The charts are SVG, as Stet has no part for them here.
