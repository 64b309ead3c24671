# Reviews

## 2027-01-08, of 8ba3a5f

I used the built page in Chromium, with real keys and a real pointer. I tried odd imports and a CSV file, mixes, sorting, Undo, reloads, two tabs, replacing a table and getting it back, and typing and dragging in 100 bands.

I also loaded 393 generated tables of percentages, with up to 100 bands and 10 billion households, empty bands and unknown cut-offs. Each was downloaded in four shapes, and checked by a separate exact model for its counts, band totals, limits, order, Gini index and poverty count. All agreed, each estimate was inside its range, and nothing panicked. I found no fault in a proved rule.

### Bugs, worst first

1. **A typed income is ignored if it matches the one that's shown, and is later rewritten.**
   - Input: in "Fiji in five bands", type 15.2%, 33.1%, 29.05%, 16.25% and 6.4% as the households. Clear each "Average income" cell, type 6,600, 14,800, 26,300, 44,700 and 98,000, and press Enter after each. Change the survey total to 220,000.
   - Right: the averages stay and the totals follow, since the ticket says that an income "stays as she typed it". The Gini is 0.4043 in 0.3821 to 0.4170, and 64,752 are poor, in 33,440 to 96,550. The page gives just that if the same averages are typed without their commas.
   - Seen: the averages become 6,000, 13,454.55 and so on. The Gini is 0.4017 in 0.3821 to 0.4138, and 79,680 are poor, in 43,370 to 106,260. There's no warning.
2. **In a mix, "Sort by income" puts a sorted table out of order, and the blame moves to the good bands.**
   - Input: in "Deciles with no cut-offs", type 10% as every band's households, but leave the "%" off Band 7's. Band 7 alone is named. Press **Sort by income**.
   - Right: nothing moves. The averages already rise, and README.md says that no income is sorted by while percentages give no counts.
   - Seen: Band 7, which earns 27,500, becomes Band 1, ahead of the one that earns 5,400. It's no longer marked, and the other nine are. Once its "%" is added, the table is rejected as out of order. Undo, or another sort, mends it.
3. **A drag does nothing if it's how she leaves a field that she has typed in.**
   - Input: in "Fiji in five bands", type 16,000 as the poverty line, and don't press Enter. With the mouse, drag the close-up's handle up to the top.
   - Right: the field is saved, and the curve follows the drag, to a Gini of 0.3983. That's what happens after Enter, or on a second try.
   - Seen: the field is saved, but the curve doesn't move, and the Gini stays at 0.4043.

### For the owner to decide

- **Rounded percentages can put the truth far outside a range,** though "How it works" on the page says "a little". Import `0,20000,60%,12000`, `20000,500000,39.6%,40000` and `500000,,0.4%,2000000` as averages, with a survey total of 200,000. The Gini is 0.5558 in 0.4681 to 0.6213. Printed in whole percents, as 60%, 40% and 0%, it's 0.4079 in 0.2897 to 0.4963. The top band is then empty although it has an average, and nothing warns of that. Should a 0% band with an income get a warning?
- **Rounded percentages can get an honest table rejected.** Import `0,10000,4800,24000000`, `10000,11000,4800,50400000` and `11000,,190400,5712000000` as totals, with a survey total of 200,000, and it's accepted. With the counts printed as 2%, 2% and 95%, Band 2's average is "too much for it". The sentence doesn't say that rounding may be why.
- **Ctrl+Z in a field is the browser's undo, and not the page's.** Enter leaves the focus in the field. So in the ticket's case 2, Ctrl+Z puts 200,000 back in the survey total, while the counts and figures are still those of 220,000. They catch up once she leaves the field. The **Undo** button works as the ticket says.
- **At 900 px wide, the "(assumed)" cells are cut off,** as in "7,274.61 (assu". The last session noted this too.

## 2027-01-08, of 3fca085

The code is the same as in the review above, so its three bugs are still open. I looked where it didn't, in the built page in Chromium: how far Undo reaches, a killed browser, going Back to a page that another tab has changed, double clicks, the keys on handles, touch, widths from 320 to 1,920 px, the copied summary, and files in other encodings.

That review checked the estimates, so I checked the ranges. For 900 tiny generated tables, with blank limits, empty bands and misprints, a separate model listed every population. The page rejected only tables that had none, or whose limits contradict each other. Each end of each range was exact, but for the highest Gini, which was never too low. In 728 tables of up to 100 bands, **Highest Gini** came as near its bound as README.md says. After 2,904 random drags and runs of keys on those, each download still agreed with its table and its figures. Nothing panicked, and I found no fault in a proved rule.

### Bugs, worst first

1. **A replaced table is lost for good, while the page's promise of Undo still stands.** She agrees to replace it on being told "Undo can bring it back, but only until this page is closed or reloaded."
   - Input: import `0,1000,300,150000` and `1000,,700,2100000` as totals, with a survey total of 1,000. Pick the example "Five wide bands", and press **Replace**. Then do either of these, and undo as far as it goes:
     - Tab to the close-up's handle, and hold Shift and the up arrow for 200 repeats, which took 8 seconds. That moves it only from 69.3% to 29.3% of the way down.
     - Open the page in a second tab, and press **Lowest Gini** there.
   - Right: her two bands come back, with a Gini of 0.4578, since the page was neither closed nor reloaded. They do after 199 repeats. If Undo can't promise that, the question mustn't. README.md gives neither limit.
   - Seen: Undo stops at the example, and is then disabled, in both tabs if there are two. Her table is gone, with no warning.

### For the owner to decide

- **With percentages, a double click on a band's ✕ can change the answer without a rejection.** Import `0,1000,30%,500`, `1000,5000,69.2%,3000`, `5000,9000,0.4%,7000` and `9000,,0.4%,200000` as averages, with a survey total of 200,000. Double-click Band 3's ✕. The top band moves under the pointer and goes too, the rest still add up to 99.2%, and the Gini is 0.3864, where one click gives 0.5439. A table of counts would miss its total, and be rejected.
- **The import takes a column that's headed "Average income" as totals,** unless she ticks the box, which is cleared after each import. The ticket's case 3 is then accepted with averages from FJ$0.20 to FJ$1.80, and all 200,000 households are poor. Should such a heading tick the box, or get a warning?
- **A band's buttons can shape another band than the one that she aimed at.** In "Fiji in five bands", type 26,000 as the poverty line, don't press Enter, and click **Split** beside "Band 2". The close-up follows the line as the mouse goes down, so Band 3 is split.
- **A no-break space beside a count makes it unreadable,** as in a cell that's copied from a web page. The cell looks like "300", and she's told that it "needs a whole number of households".
- **Shift and the left arrow never move a split band's handle.** Split Band 2 of "Fiji in five bands", and 30 presses leave it at 52.0% along, since each small step snaps back to the corner.
