import icons { Icon }
import widgets/menus { Menu, MenuItem }
import ../sheet/examples
import ../sheet/sheet { Sheet }
import ../work/changes
import ./import_dialog { ImportDialog }

action show_example(example: Sheet) {
  skip if running

  if not await changes.ask_to_replace() { return }
  changes.open(example)
  if example == examples.blank() { Window.focus("bands") }
}

pub view Toolbar() {
  var is_importing = false

  <div class="row">
    <button
      class="icon ghost"
      aria-label="Undo"
      data-tip="Undo"
      disabled={not changes.can_undo}
      on.click={changes.take_step(:undo)}
    >
      <Icon name={icons.undo_2}/>
    </button>
    <button
      class="icon ghost"
      aria-label="Redo"
      data-tip="Redo"
      disabled={not changes.can_redo}
      on.click={changes.take_step(:redo)}
    >
      <Icon name={icons.redo_2}/>
    </button>
    <Menu>
      view label() { "Examples" <Icon name={icons.chevron_down}/> }
      <MenuItem on.click={show_example(examples.five_bands())}>"Five wide bands"</MenuItem>
      <MenuItem on.click={show_example(examples.ten_bands())}>"The same in ten bands"</MenuItem>
      <MenuItem on.click={show_example(examples.deciles())}>"Deciles with no cut-offs"</MenuItem>
      <MenuItem on.click={show_example(examples.village())}>"A village of 14 households"</MenuItem>
      <MenuItem on.click={show_example(examples.misprinted())}>"A table with misprints"</MenuItem>
      <MenuItem on.click={show_example(examples.blank())}>"A blank table"</MenuItem>
    </Menu>
    <button class="primary" on.click={@is_importing = true}>"Use your bands"</button>
  </div>
  if @is_importing { <ImportDialog on.close={@is_importing = false}/> }
}
