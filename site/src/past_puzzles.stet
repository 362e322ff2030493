// The table of closed puzzles.
import fields
import locale
import extra/data_table { DataTable }
import ../../src/puzzles { ShownPuzzle }

data PastPuzzle { id: Text, title: Text, setter: Text, set_at: Moment }

PastPuzzle is fields.Fields

pub view PastPuzzles(closed: [ShownPuzzle]) {
  live rows = closed.map(it => PastPuzzle {
    id: it.id,
    title: it.wording.title,
    setter: it.setter,
    set_at: it.set_at,
  })

  live columns = [
    data_table.column("title", "Puzzle"),
    data_table.column("setter", "Set by"),
    data_table.column("set_at", "Date", searchable: false),
  ]
  live table = data_table.table(@rows, row => row.id, @columns)

  <DataTable table={@table} label="Past puzzles">
    view cell(row, field) {
      match field {
        "title" => <a class="row-link" href="/puzzles/{row.id}">{row.title}</a>
        "setter" => "{row.setter}"
        else => "{locale.moment_date(row.set_at)}"
      }
    }
  </DataTable>
}
