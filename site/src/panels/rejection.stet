// What stands in for the curve while the table can't be used.
import ../charts/lorenz_chart { EmptyChart }
import ../work/figures

// This takes the same room as the curve does, so that the table stays put while it's being mended.
pub view Rejection() {
  <section class="panel">
    <header><h2>"No curve fits this table"</h2></header>
    <EmptyChart/>
  </section>
  <section class="panel" id="rejection">
    <header><h2>"The bands are rejected"</h2></header>
    <p>"The page gives no figures until these are mended."</p>
    <ProblemList/>
    <p><a href="#bands">"Go to the table"</a></p>
  </section>
}

pub view ProblemList() {
  if figures.problems.is_empty() { return }
  <ul class="problems">
    for at, problem in figures.problems key at { <li>{problem.message}</li> }
  </ul>
}
