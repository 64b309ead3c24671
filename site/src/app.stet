import ./panels/band_panel { BandPanel }
import ./panels/headlines { Headlines }
import ./panels/overview { Overview }
import ./work

view Page() {
  <main on.keydown.escape={work.cancel_drag()}>
    <header class="masthead">
      <hgroup>
        <h1>"Income Share Curve"</h1>
        <p>"The pins are published. What lies between them is up to you: drag the curve."</p>
      </hgroup>
    </header>
    if work.shown is some(shown) {
      <div class="bench">
        <Overview shown={shown}/>
        <div class="details">
          <Headlines shown={shown}/>
          <BandPanel shown={shown}/>
        </div>
      </div>
    }
  </main>
}
