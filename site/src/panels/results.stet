// The figures to take away, and how they were reached.
import browser
import icons { Icon }
import extra/data_table { column }
import widgets/toasts
import ../rules/curve { Curve }
import ../sheet/report
import ../work/saved

pub view Results(shown: Curve) {
  live summary = report.summary(saved.typed, shown)
  live columns = [
    column("name", "Measure", sortable: false, cell_class: "wrap"),
    column("lowest", "Lowest", sortable: false, numeric: true),
    column("estimate", "Estimate", sortable: false, numeric: true, cell_class: "estimate"),
    column("highest", "Highest", sortable: false, numeric: true),
  ]
  live table = data_table.table(report.measures(saved.typed, shown), it => it.name, @columns)

  action copy_summary() {
    skip if running

    if await Clipboard.write(@summary) {
      toasts.show("The summary was copied.", kind: :success)
    } else {
      toasts.show("This browser wouldn’t copy it. Select the text instead.", kind: :error)
    }
  }

  fn download() {
    Files.download(File([report.csv_text(saved.typed, shown)], "income-share-curve.csv"))
  }

  <section class="panel" id="results">
    <header>
      <h2>"Your results"</h2>
      <div class="row">
        <button on.click={copy_summary()}><Icon name={icons.clipboard}/>"Copy summary"</button>
        <button on.click={download()}><Icon name={icons.download}/>"Download CSV"</button>
      </div>
    </header>
    <p class="summary">{@summary}</p>
    <data_table.Table table={@table} label="Results" cards={false}/>
  </section>
}

pub view Method() {
  <section class="panel method">
    <header><h2>"How it works"</h2></header>
    <p>
      <b>"The Gini index "</b>
      "is twice the area between the curve and the diagonal. It’s 0 if all households earn the "
      "same, and nearly 1 if one of them has everything."
    </p>
    <p>
      <b>"The lowest index "</b>
      "comes when each band is even: all its households earn its average."
    </p>
    <p>
      <b>"The highest index "</b>
      "comes when each band is split between its two limits. In a band with no ceiling, one "
      "household takes all that the others can spare. These are Gastwirth’s bounds, in whole "
      "households and cents."
    </p>
    <p>
      <b>"Your curve "</b>
      "starts as the one that assumes the least (it has the most entropy). A drag adds one point "
      "that the band’s curve has to pass through. It stops at the edge of the room, since beyond "
      "that a household would leave its band, or a richer one would earn less than a poorer."
    </p>
    <p>
      <b>"An unknown cut-off "</b>
      "lies between two bands whose shared limit is blank, as in a table of deciles. It could be "
      "anywhere between their averages, and the ranges and the shaded room cover all of that. The "
      "highest index is then a safe bound, which may be a little above the true one."
    </p>
    <p>
      <b>"Your curve assumes a value "</b>
      "for each such cut-off, and keeps within it. It starts at the geometric mean of the two "
      "averages. Drag its dashed line in the close-up, or tab to it and use the arrow keys: that "
      "moves your estimates, and never a range. Typing a limit makes it a published one."
    </p>
    <p>
      <b>"A percentage of households "</b>
      "becomes its share of the survey total, as near as whole households allow. Printed ones are "
      "rounded, so any that add up to between 99% and 101% are scaled to 100%."
    </p>
    <p>
      <b>"Published figures are taken as exact. "</b>
      "If they were rounded, the truth may lie outside a range, and far outside if a small, rich "
      "band’s percentage was rounded. Rounding can also get an honest table rejected."
    </p>
    <p>
      <b>"Each range stands alone. "</b>
      "The curve with the most poverty is seldom the one with the highest Gini. The ranges cover "
      "what grouping hides, but not sampling error, and they count households, not people."
    </p>
  </section>
}
