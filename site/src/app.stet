import ./charts/lorenz_chart { LorenzChart }
import ./panels/headlines { Headlines }
import ./work

view Page() {
  <main on.keydown.escape={work.cancel_drag()}>
    <header class="masthead">
      <hgroup>
        <h1>"Income Share Curve"</h1>
        <p>"The pins are published. What lies between them is up to you: drag the curve."</p>
      </hgroup>
    </header>
    if work.shown is some(shown) {
      <div class="bench">
        <section class="panel overview">
          <h2>{work.typed.title}</h2>
          <LorenzChart shown={shown}/>
        </section>
        <div class="details">
          <Headlines shown={shown}/>
        </div>
      </div>
    }
  </main>
}
