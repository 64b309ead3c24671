import widgets/dialog
import widgets/shortcuts { Command }
import widgets/toasts
import widgets/tooltips
import ./panels/band_panel { BandPanel }
import ./panels/bands_table { BandsTable }
import ./panels/headlines { Headlines, LeftOutWarning }
import ./panels/overview { Overview }
import ./panels/rejection { Rejection }
import ./panels/results { Method, Results }
import ./panels/toolbar { Toolbar }
import ./sheet/examples
import ./work
import ./work/dragging
import ./work/typing

// Undo doesn't outlast a reload, so her own figures are only replaced once she has agreed.
claim before work.open(_) {
  examples.has_own_figures returned false or dialog.confirm returned true
}

type Action = undo | redo

const commands = [
  Command { id: Action.undo, label: "Undo", keys: "mod+z" },
  Command { id: Action.redo, label: "Redo", keys: "mod+shift+z" },
]

view Page() {
  var listener = shortcuts.Listener()

  fn press(event: KeyEvent) {
    if event.key == "Escape" { dragging.cancel() }
    wanted = @listener.press(event, commands) else return
    match wanted {
      :undo => work.step_back()
      :redo => work.step_forward()
    }
  }

  <main on.keydown={press(event)} on.mousedown={typing.follow_press()}>
    <header class="masthead">
      <hgroup>
        <h1>"Income Share Curve"</h1>
        <p>"The pins are published. What lies between them is up to you: drag the curve."</p>
      </hgroup>
      <Toolbar/>
    </header>
    <div class="pair bench">
      if work.shown is some(shown) {
        <Overview shown={shown}/>
        <div class="details">
          <div>
            <Headlines shown={shown}/>
            <LeftOutWarning/>
          </div>
          <BandPanel shown={shown}/>
        </div>
      } else {
        <Rejection/>
      }
    </div>
    <BandsTable/>
    <div class="pair">
      if work.shown is some(shown) { <Results shown={shown}/> }
      <Method/>
    </div>
    <dialog.ConfirmDialog/>
    <toasts.ToastList/>
    <tooltips.Tooltips/>
  </main>
}
