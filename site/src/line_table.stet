// A demand's lines, as the broker reads them.
import fields
import extra/data_table
import ../../src/letters { Line }
import ./parts { day_text, rupees }

data LineRow { id: Text, name: Text, day: Text, truck: Text, route: Text, balance: Text }

LineRow is fields.Fields

fn row_for(position: Int, line: Line) -> LineRow {
  LineRow {
    id: "{position}",
    name: line.name,
    day: day_text(line.happened_on),
    truck: line.truck.plate,
    route: line.route,
    balance: rupees(line.balance),
  }
}

pub view LineTable(lines: [Line], label: Str) {
  live rows = List.filled_by(lines.size, i => row_for(i, lines[i]))
  live columns = [
    data_table.column("name", "Owner", sortable: false, cell_class: "wraps"),
    data_table.column("day", "Happened", sortable: false),
    data_table.column("truck", "Truck", sortable: false),
    data_table.column("route", "Route", sortable: false, cell_class: "wraps"),
    data_table.column("balance", "Balance", sortable: false, numeric: true),
  ]
  live table = data_table.table(@rows, row => row.id, @columns, is_paged: false)

  <data_table.Table table={@table} label={label} class="lines">
    // Every row is drawn, and not just those in view, so that a printout has them all.
    view body() {
      for i in 0..@rows.size {
        if @table.row_at(i) is some(row) {
          <data_table.TableRow table={@table} index={i} row={row}/>
        }
      }
    }
  </data_table.Table>
}
