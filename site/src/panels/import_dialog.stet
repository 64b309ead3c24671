// Starts a new sheet from pasted cells or a file.
import router
import uploads
import widgets/dialog
import ../sheet/importing { rows_from }
import ../sheet/sheet { Sheet }
import ../work/changes
import ../work/saved

// A hundred bands take a small part of this.
const max_file_bytes = 200_000

data Entry { cells: Text = "", total: Text = "", poverty_line: Text = "", is_average: Bool = false }

// It outlasts the dialog, so that a stray Escape loses nothing.
var entry = Entry {}

task guard_entry {
  run while @entry != Entry {}

  await router.ask_before_leaving("Leave without drawing your bands?")
}

pub view ImportDialog(on.close) {
  var refusal = ""

  action load(file: File) {
    restart if running

    text = if Files.size(file) <= max_file_bytes { await Files.read_text(file) } else { none }
    @refusal = if text is none {
      "That isn’t a table of bands in UTF-8 text. Paste its cells instead."
    } else {
      ""
    }

    @entry.cells = text else @entry.cells
  }

  fn submit() {
    rows = rows_from(@entry.cells, @entry.is_average) catch e {
      @refusal = e.reason
      return
    }

    if not await changes.ask_to_replace() { return }
    changes.open(Sheet {
      currency: saved.typed.currency,
      total: @entry.total,
      poverty_line: @entry.poverty_line,
      rows,
    })

    @entry = Entry {}
    await on.close()
  }

  fn cancel() {
    @entry = Entry {}
    on.close()
  }

  <dialog.AlertDialog aria-label="Use your own bands" on.close={on.close()}>
    <form on.submit={await submit()}>
      <h2>"Use your own bands"</h2>
      <uploads.DropZone class="stack" on.files={if value.first() is some(file) { load(file) }}>
        <label>
          "Cells from a spreadsheet"
          <textarea
            aria-label="Cells from a spreadsheet"
            rows="6"
            autofocus
            placeholder="0, 10000, 300, 1950000\n10000, , 700, 16800000"
            value={edit @entry.cells}
          ></textarea>
          <small>
            "A line for each band, with four columns: at least, under, households, income. "
            "If no limits are published, two will do: households, income. "
            "In either form, households may be counts, or percentages such as 15.2%."
          </small>
        </label>
        <uploads.FileButton
          accept=".csv,.tsv,.txt"
          multiple={false}
          on.files={for file in value { load(file) }}
        >
          "Or open a CSV file"
        </uploads.FileButton>
      </uploads.DropZone>
      <label>
        <input type="checkbox" checked={edit @entry.is_average}/>
        "The incomes are averages, and not totals"
      </label>
      <label>
        "Households in the whole survey"
        <input required inputmode="numeric" value={edit @entry.total}/>
      </label>
      <label>
        "Poverty line, if there is one"
        <input inputmode="decimal" value={edit @entry.poverty_line}/>
      </label>
      if not @refusal.is_empty() { <p class="danger" role="alert">{@refusal}</p> }
      <footer>
        <button type="button" on.click={cancel()}>"Cancel"</button>
        <button class="primary">"Draw the curve"</button>
      </footer>
    </form>
  </dialog.AlertDialog>
}
