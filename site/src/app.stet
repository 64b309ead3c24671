import widgets/dialog
import widgets/shortcuts { Command }
import widgets/toasts
import widgets/tooltips
import ./panels/band_panel { BandPanel }
import ./panels/bands_table { BandsTable }
import ./panels/headlines { Headlines, LeftOutWarning }
import ./panels/overview { Overview }
import ./panels/rejection { Rejection }
import ./panels/results { Method, Results }
import ./panels/toolbar { Toolbar }
import ./sheet/examples
import ./work/changes
import ./work/dragging
import ./work/figures
import ./work/saved
import ./work/typing

// Undo doesn't outlast a reload, so her own figures are only replaced once she has agreed.
claim before changes.open(_) {
  examples.has_own_figures returned false or dialog.confirm returned true
}

// Nothing changes the sheet behind Undo's back.
claim never uses saved.set except [changes.record, changes.take_step]

const commands = [
  Command { id: changes.Step.undo, label: "Undo", keys: "mod+z" },
  Command { id: changes.Step.redo, label: "Redo", keys: "mod+shift+z" },
]

view Page() {
  var listener = shortcuts.Listener()

  fn press(event: KeyEvent) {
    if event.key == "Escape" { dragging.cancel() }
    if @listener.press(event, commands) is some(step) { changes.take_step(step) }
  }

  <main on.keydown={press(event)} on.mousedown={typing.follow_press()}>
    <header class="masthead">
      <hgroup>
        <h1>"Income Share Curve"</h1>
        <p>"The pins are published. What lies between them is up to you: drag the curve."</p>
      </hgroup>
      <Toolbar/>
    </header>
    <div class="pair bench">
      if figures.shown is some(shown) {
        <Overview shown={shown}/>
        <div class="details">
          <div>
            <Headlines shown={shown}/>
            <LeftOutWarning/>
          </div>
          <BandPanel shown={shown}/>
        </div>
      } else {
        <Rejection/>
      }
    </div>
    <BandsTable/>
    <div class="pair">
      if figures.shown is some(shown) { <Results shown={shown}/> }
      <Method/>
    </div>
    <dialog.ConfirmDialog/>
    <toasts.ToastList/>
    <tooltips.Tooltips/>
  </main>
}
