// What a return gives each school and each pupil, before it's filed or after.
import fields
import extra/data_table { DataTable }
import ./pupil_columns { SchoolCell, StatusCell }
import ../rules/funding { in_days }
import ../rules/returns { Line, Statement }
import ../rules/sides { Side }

pub view SchoolTotals(statement: Statement) {
  <dl class="school-totals">
    for side in Side.all {
      <div class="side-{side.name}">
        <dt>{statement.schools.at(side)}</dt>
        <dd>{in_days(statement.total(side))}</dd>
      </div>
    }
  </dl>
}

data Row {
  key: Text,
  name: Text,
  ids: Text,
  school: Text,
  is_first: Bool,
  status: Text,
  is_held: Bool,
  days: Int,
  adjustment: Int,
  total: Int,
}

Row is fields.Fields

fn row_for(line: Line, statement: Statement) -> Row {
  Row {
    key: line.payee.key,
    name: line.payee.name,
    ids: line.payee.ids,
    school: statement.schools.at(line.payee.side),
    is_first: line.payee.side == :first,
    status: line.status.label,
    is_held: line.status == :open,
    days: line.days,
    adjustment: line.adjustment,
    total: line.total(),
  }
}

pub view ReturnLines(statement: Statement) {
  var shows_only_adjusted = false
  live columns =
    pupil_columns.with_figures([("days", "Days"), ("adjustment", "Adjustment"), ("total", "Total")])
  live adjusted = statement.lines.filter(it => it.adjustment != 0)
  live rows = (if @shows_only_adjusted { @adjusted } else { statement.lines }).map(
    it => row_for(it, statement)
  )
  live table = data_table.table(@rows, row => "{row.key}-{row.is_first}", @columns)

  <div class="return-lines">
    <DataTable table={@table} label="The return's lines" empty="No line has an adjustment.">
      view filters() {
        <label>
          <input type="checkbox" checked={edit @shows_only_adjusted}/>
          "Only adjusted lines ({@adjusted.size.with_commas()})"
        </label>
      }
      view cell(row, field) {
        match field {
          "school" => <SchoolCell name={row.school} is_first={row.is_first}/>
          "status" => <StatusCell status={row.status} is_held={row.is_held}/>
          "days" => "{in_days(row.days)}"
          "adjustment" => <span class.adjusted={row.adjustment != 0}>
            {in_days(row.adjustment)}
          </span>
          "total" => "{in_days(row.total)}"
          else => "{@table.cell_text(row, field)}"
        }
      }
    </DataTable>
  </div>
}
