// The tide table, which has a row for each tide that's foretold and a column for each father.
import extra/data_table
import ./session
import ./tide_rows { Cell }
import ./words

pub view TideTable() {
  live names = session.world.fathers.map(father => father.name)
  live rows = tide_rows.of(session.world.tide, session.world.fathers, session.world.flats)
  live columns = [data_table.column("tide", "Tide", has_data: false)]
    + @names.map(name => data_table.column(name, name, numeric: true, has_data: false))
  live table = data_table.table(@rows, row => "{row.number}", @columns)

  <section class="tide-table glass">
    <data_table.Table
      table={@table}
      label="Seconds for which each tide will cover each door"
      cards={false}
    >
      view cell(row, field) {
        if @names.find(field) is some(host) {
          <Time cell={row.cells[host]}/>
        } else {
          "{words.tide_title(row.number)}"
        }
      }
    </data_table.Table>
    <p>"Seconds under the sea. " <strong>"▲"</strong> " is longer than he expects."</p>
  </section>
}

view Time(cell: Cell) {
  if cell.is_unexpected {
    <strong class="unexpected">{cell.text()}</strong>
  } else {
    "{cell.text()}"
  }
}
