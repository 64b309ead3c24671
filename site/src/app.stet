import icons { Icon }
import widgets/shortcuts { Command }
import widgets/tooltips
import ./panels/band_panel { BandPanel }
import ./panels/bands_table { BandsTable }
import ./panels/headlines { Headlines }
import ./panels/overview { Overview }
import ./panels/rejection { Rejection }
import ./work

type Action = undo | redo

const commands = [
  Command { id: Action.undo, label: "Undo", keys: "mod+z" },
  Command { id: Action.redo, label: "Redo", keys: "mod+shift+z" },
]

view Page() {
  var listener = shortcuts.Listener()

  fn press(event: KeyEvent) {
    if event.key == "Escape" { work.cancel_drag() }
    wanted = @listener.press(event, commands) else return
    match wanted {
      :undo => work.step_back()
      :redo => work.step_forward()
    }
  }

  <main on.keydown={press(event)}>
    <header class="masthead">
      <hgroup>
        <h1>"Income Share Curve"</h1>
        <p>"The pins are published. What lies between them is up to you: drag the curve."</p>
      </hgroup>
      <Toolbar/>
    </header>
    <div class="bench">
      if work.shown is some(shown) {
        <Overview shown={shown}/>
        <div class="details">
          <Headlines shown={shown}/>
          <BandPanel shown={shown}/>
        </div>
      } else {
        <Rejection/>
      }
    </div>
    <BandsTable/>
    <tooltips.Tooltips/>
  </main>
}

view Toolbar() {
  <div class="row">
    <button
      class="icon ghost"
      aria-label="Undo"
      data-tip="Undo"
      disabled={not work.history.can_undo()}
      on.click={work.step_back()}
    >
      <Icon name={icons.undo_2}/>
    </button>
    <button
      class="icon ghost"
      aria-label="Redo"
      data-tip="Redo"
      disabled={not work.history.can_redo()}
      on.click={work.step_forward()}
    >
      <Icon name={icons.redo_2}/>
    </button>
  </div>
}
