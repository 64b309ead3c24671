// The published figures, in fields that can be edited.
import fields
import icons { Icon }
import extra/data_table
import ../sheet/cells { Column, blank_text, cell_text }
import ../sheet/households { notation_of }
import ../sheet/notices { scaled_text }
import ../sheet/numbers { is_currency, money, read_count }
import ../sheet/sheet { max_bands }
import ../sheet/sorting { sort_rows }
import ../work/changes
import ../work/figures
import ../work/saved
import ../work/typing { SheetField }
import ./rejection { ProblemList }

// The table draws each line from the sheet, so a line only has to say where it is.
data Line { at: Int }
Line is fields.Fields

pub view BandsTable() {
  live lines = List.filled_by(saved.typed.rows.size, at => Line { at })
  live columns = [data_table.column("at", "Band", sortable: false, width: 56)]
    + Column.all.map(it => data_table.column(it.name, it.title, numeric: true, has_data: false))
    + [data_table.actions_column("Remove")]
  live table = data_table.table(@lines, line => "{line.at}", @columns, is_paged: false)

  <section class="panel" id="bands" tabindex="-1">
    <header>
      <h2>"The published bands"</h2>
    </header>
    <SurveyFields/>
    <data_table.Table table={@table} label="Bands" empty="Add a band to begin.">
      view cell(line, field) {
        if field == Column.households.name {
          <HouseholdsField at={line.at}/>
        } else if Column.from_name(field) is some(column) {
          <CellField at={line.at} column={column}/>
        } else if field == "at" {
          <span class="badge" class.danger={figures.is_at_fault(line.at)}>"{line.at + 1}"</span>
        } else {
          <button
            class="icon ghost small"
            aria-label="Remove band {line.at + 1}"
            on.click={changes.make((edit it) => it.remove_row(line.at))}
          >
            <Icon name={icons.x}/>
          </button>
        }
      }
    </data_table.Table>
    <div class="row">
      <button
        disabled={@lines.size >= max_bands}
        on.click={changes.make((edit it) => it.add_row())}
      >
        <Icon name={icons.plus}/>"Add a band"
      </button>
      <button class="ghost" on.click={changes.make((edit it) => sort_rows(edit it))}>
        "Sort by income"
      </button>
      <p class="hint end">
        "Give households as counts or as percentages, and income as a total or an average. "
        "Leave blank any limit that isn’t published."
      </p>
    </div>
    <div>
      <div role="alert"><ProblemList/></div>
      <div role="status">
        if figures.scaled_from is some(sum) {
          <p class="alert">{scaled_text(sum)}</p>
        }
      </div>
    </div>
  </section>
}

view SurveyFields() {
  <div class="survey-fields">
    <label>
      "Title"
      <SheetField field={:title} saved_text={saved.typed.title}/>
    </label>
    <label>
      "Currency"
      <SheetField
        field={:currency}
        saved_text={saved.typed.currency}
        maxlength="6"
        aria-invalid={not is_currency(saved.typed.currency)}
      />
    </label>
    <label>
      "Survey total (households)"
      <SheetField field={:total} saved_text={saved.typed.total} inputmode="numeric"/>
    </label>
    <label>
      "Poverty line (per household)"
      <SheetField
        field={:poverty_line}
        saved_text={saved.typed.poverty_line}
        inputmode="decimal"
        aria-invalid={figures.poverty_line is none and not saved.typed.poverty_line.is_blank()}
      />
    </label>
  </div>
}

// It's none unless the cell is at an unknown cut-off of a table that's accepted.
fn assumed_text(at: Int, column: Column) -> Text? {
  shown = try figures.shown
  cents = try shown.assumed_after(try column.band_below(at))
  "{money(cents, "")} (assumed)"
}

fn count_id(at: Int) -> HtmlName { "count-{at + 1}" }

// A percentage has its count beside it. Room is kept for the largest, even while there's none, so
// that the rows stay put as the counts come and go.
view HouseholdsField(at: Int) {
  row = saved.typed.rows.get(at) else return
  is_percentage = notation_of(row.households) == :percentage
  largest = read_count(saved.typed.total) else 0

  <div class="households">
    <CellField
      at={at}
      column={:households}
      aria-describedby={if is_percentage { count_id(at) } else { none }}
    />
    if is_percentage {
      <span class="count derived" id={count_id(at)} style.min-width="{count_text(largest).size}ch">
        if figures.counts[at] is some(count) { {count_text(count)} }
      </span>
    }
  </div>
}

fn count_text(count: Int) -> Text { "= {count.with_commas()}" }

view CellField(at: Int, column: Column, ...input) {
  live assumed = assumed_text(at, column)

  row = saved.typed.rows.get(at) else return

  <SheetField
    field={:cell(at, column)}
    saved_text={cell_text(saved.typed, row, figures.counts[at], column)}
    class="cell"
    class.derived={column.is_derived_in(row)}
    class.assumed={@assumed is not none}
    class.at-fault={figures.is_at_fault(at)}
    // A phone's keypad for numbers has no percent sign.
    inputmode={if column == :households { "text" } else { "decimal" }}
    aria-label="{column.title}, band {at + 1}"
    placeholder={@assumed else blank_text(saved.typed, at, column)}
    ...
  />
}
