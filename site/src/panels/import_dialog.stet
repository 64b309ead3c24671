// Starts a new sheet from pasted cells or a file.
import uploads
import widgets/dialog
import ../sheet/importing { rows_from }
import ../sheet/sheet { Sheet }
import ../work

// A hundred bands take a small part of this.
const max_file_bytes = 200_000

pub view ImportDialog(on.close) {
  var cells = ""
  var total = ""
  var poverty_line = ""
  var is_average = false
  var refusal = ""

  action load(file: File) {
    restart if running

    text = if Files.size(file) <= max_file_bytes { await Files.read_text(file) } else { none }
    @refusal = if text is none {
      "That isn’t a table of bands in UTF-8 text. Paste its cells instead."
    } else {
      ""
    }

    @cells = text else @cells
  }

  fn submit() {
    rows = rows_from(@cells, @is_average) catch e {
      @refusal = e.reason
      return
    }

    if not await work.ask_to_replace() { return }
    work.open(Sheet {
      currency: work.typed.currency,
      total: @total,
      poverty_line: @poverty_line,
      rows,
    })

    await on.close()
  }

  <dialog.AlertDialog aria-label="Use your own bands" on.close={on.close()}>
    <form on.submit={await submit()}>
      <h2>"Use your own bands"</h2>
      <uploads.DropZone class="stack" on.files={if value.first() is some(file) { load(file) }}>
        <label>
          "Cells from a spreadsheet"
          <textarea
            aria-label="Cells from a spreadsheet"
            rows="6"
            autofocus
            placeholder="0, 10000, 300, 1950000\n10000, , 700, 16800000"
            value={edit @cells}
          ></textarea>
          <small>
            "A line for each band, with four columns: at least, under, households, income."
          </small>
        </label>
        <uploads.FileButton
          accept=".csv,.tsv,.txt"
          multiple={false}
          on.files={for file in value { load(file) }}
        >
          "Or open a CSV file"
        </uploads.FileButton>
      </uploads.DropZone>
      <label>
        <input type="checkbox" checked={edit @is_average}/>
        "The incomes are averages, and not totals"
      </label>
      <label>
        "Households in the whole survey" <input required inputmode="numeric" value={edit @total}/>
      </label>
      <label>
        "Poverty line, if there is one" <input inputmode="decimal" value={edit @poverty_line}/>
      </label>
      if not @refusal.is_empty() { <p class="danger" role="alert">{@refusal}</p> }
      <footer>
        <button type="button" on.click={on.close()}>"Cancel"</button>
        <button class="primary">"Draw the curve"</button>
      </footer>
    </form>
  </dialog.AlertDialog>
}
