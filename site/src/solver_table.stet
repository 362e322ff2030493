// Everyone who has asked about a puzzle or solved it, with their figures.
import fields
import extra/data_table
import ../../src/overview { Solver }

data SolverRow { id: Text, name: Text, status: Text, found: Int, total: Int, hints: Int }

SolverRow is fields.Fields

fn SolverRow.new(solver: Solver) -> SolverRow {
  SolverRow {
    id: solver.id,
    name: solver.name,
    status: status(
      is_waiting: solver.waiting is not none,
      is_helping: solver.is_helping,
      is_solved: solver.is_solved,
    ),
    found: solver.steps.count(step => step.reach == :found),
    total: solver.steps.size,
    hints: solver.hints_used,
  }
}

table status(is_waiting: Bool, is_helping: Bool, is_solved: Bool) -> Str {
  true  | _     | _     => "Waiting"
  false | true  | _     => "Helping"
  false | false | true  => "Solved"
  false | false | false => "Thinking"
}

pub view SolverTable(puzzle_id: Str, solvers: [Solver]) {
  live rows = solvers.map(solver => SolverRow(solver))

  // With these widths, all four fit in the narrowest column of the desk. A phone gets cards.
  live columns = [
    data_table.column("name", "Solver"),
    data_table.column("status", "Status", width: 88),
    data_table.column("found", "Insights", width: 96, numeric: true),
    data_table.column("hints", "Hints", width: 80, numeric: true),
  ]
  live table = data_table.table(@rows, row => row.id, @columns, is_paged: false)

  <data_table.Table table={@table} label="Solvers">
    view cell(row, field) {
      match field {
        "name" => <a class="row-link" href="/desk/{puzzle_id}/solvers/{row.id}">{row.name}</a>
        "status" => "{row.status}"
        "found" => "{row.found} of {row.total}"
        else => "{row.hints}"
      }
    }
  </data_table.Table>
}
