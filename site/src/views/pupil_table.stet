// Every pupil's count at each of their schools.
import fields
import extra/data_table { DataTable }
import ./pupil_columns { SchoolCell, StatusCell }
import ../rules/funding { Line, as_change, in_days }
import ../rules/year { Year }

data Row {
  pupil_key: Text,
  name: Text,
  ids: Text,
  school: Text,
  is_first: Bool,
  status: Text,
  claimed: Int,
  corrected: Int?,
  change: Int?,
}

Row is fields.Fields

fn row_for(line: Line, year: Year) -> Row {
  Row {
    pupil_key: line.pupil_key,
    name: line.name,
    ids: line.ids,
    school: year.names.at(line.side),
    is_first: line.side == :first,
    status: line.status.label,
    claimed: line.claimed,
    corrected: line.corrected,
    change: line.corrected.map(count => count - line.claimed),
  }
}

pub view PupilTable(lines: [Line], year: Year) {
  live columns = pupil_columns.with_figures([
    ("claimed", "Claimed"), ("corrected", "Corrected"), ("change", "Change"),
  ])
  live rows = lines.map(line => row_for(line, year))
  live table = data_table.table(@rows, row => "{row.pupil_key}-{row.is_first}", @columns)

  <DataTable table={@table} label="Pupils">
    view cell(row, field) {
      match field {
        "name" => <a href="/?pupil={row.pupil_key}">{row.name}</a>
        "school" => <SchoolCell name={row.school} is_first={row.is_first}/>
        "status" => <StatusCell status={row.status} is_held={row.corrected is none}/>
        "claimed" => "{in_days(row.claimed)}"
        "corrected" => "{row.corrected.map(count => in_days(count)) else "–"}"
        "change" => "{row.change.map(count => as_change(count)) else "–"}"
        else => "{@table.cell_text(row, field)}"
      }
    }
  </DataTable>
}
