import ./panels/band_panel { BandPanel }
import ./panels/bands_table { BandsTable }
import ./panels/headlines { Headlines }
import ./panels/overview { Overview }
import ./panels/rejection { Rejection }
import ./work

view Page() {
  <main on.keydown.escape={work.cancel_drag()}>
    <header class="masthead">
      <hgroup>
        <h1>"Income Share Curve"</h1>
        <p>"The pins are published. What lies between them is up to you: drag the curve."</p>
      </hgroup>
    </header>
    <div class="bench">
      if work.shown is some(shown) {
        <Overview shown={shown}/>
        <div class="details">
          <Headlines shown={shown}/>
          <BandPanel shown={shown}/>
        </div>
      } else {
        <Rejection/>
      }
    </div>
    <BandsTable/>
  </main>
}
