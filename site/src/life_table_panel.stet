// The life table, for checking the page's counts against one's own.
import fields
import extra/data_table
import ./figures
import ./rules/records { Hours, in_hours }
import ./state

data Entry { age: Hours, at_risk: Int, failed: Int, survived: Int, by_records: F64 }
Entry is fields.Fields

const columns: List<data_table.Column> = [
  data_table.column("age", "Age (h)", width: 96),
  data_table.column("at_risk", "At risk", width: 84),
  data_table.column("failed", "Failed", width: 78),
  data_table.column("survived", "Survived", width: 94),
  data_table.column("by_records", "Survival", width: 94),
  data_table.column("by_curve", "Curve", width: 88, numeric: true, has_data: false),
]

pub view LifeTablePanel() {
  live entries = state.steps.map(step => Entry {
    age: step.row.age,
    at_risk: step.row.at_risk,
    failed: step.row.failed,
    survived: step.row.survived,
    by_records: step.working,
  })

  live table = data_table.table(
    @entries,
    entry => "{entry.age}",
    columns,
    default_sort: "age",
    is_paged: false,
  )

  <section class="panel" id="life-table">
    <header>
      <h2>"Life table"</h2>
      <small class="muted">
        "A survivor is at risk until its test ends, and is never a failure."
      </small>
    </header>
    if state.needs_mending {
      <p class="muted">"There's nothing to list until the records are mended."</p>
    } else {
      <data_table.Table table={@table} label="Life table" cards={false} style.max-height="17rem">
        view cell(entry, field) { {cell_text(entry, field)} }
      </data_table.Table>
    }
  </section>
}

// The curve's column is worked out as it's drawn, so a drag only touches the rows in view.
fn cell_text(entry: Entry, field: Str) -> Text {
  match field {
    "age" => figures.exact(in_hours(entry.age))
    "at_risk" => entry.at_risk.with_commas()
    "failed" => entry.failed.with_commas()
    "survived" => entry.survived.with_commas()
    "by_records" => figures.percent(entry.by_records)
    else => figures.percent(state.curve.survival(in_hours(entry.age)))
  }
}
