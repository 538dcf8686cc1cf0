// Every tank, with what would happen if it failed.
import fields
import extra/data_table
import ../rules/survey { Trial }
import ../state/scenario
import ../words { liters, meters }

// `margin` is the liters to spare, and is negative if some escape.
data Row { id: Int, name: Text, margin: Int, wall: Int? }
Row is fields.Fields

fn row_of(trial: Trial) -> Row {
  Row {
    id: trial.tank.id,
    name: trial.tank.name,
    margin: trial.spare - trial.spill.escaped,
    wall: scenario.remedy_for(trial)?.height,
  }
}

pub view Ranking() {
  live rows = scenario.survey.trials.map(trial => row_of(trial))
  live raise_to: List<data_table.Column> = if @rows.any(row => row.margin < 0) {
    [data_table.column("wall", "Raise to")]
  } else {
    []
  }

  live columns = [
    data_table.column("name", "Tank", cell_class: "wrap"),
    data_table.column("margin", "If it fails"),
  ] + @raise_to
  live table = data_table.table(@rows, row => "{row.id}", @columns)

  if @rows.is_empty() { return }
  <section class="ranking">
    <h2>"Pick a tank to fail"</h2>
    <data_table.Table table={@table} label="Every tank" cards={false} cell={Cell}/>
    if @table.page_count > 1 {
      <data_table.Footer table={@table}/>
      <WholeTable rows={@table.matching_rows()} columns={@columns}/>
    }
  </section>
}

// A print has this in place of a table that's in pages. The styles swap them, since the browser can
// print at any time.
view WholeTable(rows: List<Row>, columns: List<data_table.Column>) {
  live table =
    data_table.table(rows, row => "{row.id}", columns, data_table.Query { page_size: rows.size })

  <data_table.Table class="whole" table={@table} label="Every tank" cards={false} cell={Cell}/>
}

view Cell(row: Row, field: Text) {
  match field {
    "name" => <button
      class="plain row-link"
      aria-label="Fail {row.name}"
      aria-current={scenario.trial?.tank.id == row.id}
      on.click={scenario.pick(row.id)}
    >
      {row.name}
    </button>
    "margin" => <Margin amount={row.margin}/>
    else => "{row.wall.map(meters) else "–"}"
  }
}

view Margin(amount: Int) {
  if amount < 0 {
    <strong class="danger">"{liters(-amount)} escapes"</strong>
  } else {
    "{liters(amount)} spare"
  }
}
