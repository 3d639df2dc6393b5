// What the tables with a line for each pupil at each school have in common.
import extra/data_table { Column }

// The figures are each a field of the row and its heading, and come after who the line is for.
pub fn with_figures(figures: [(Str, Str)]) -> List<Column> {
  who: List<Column> = [
    data_table.column("name", "Pupil"),
    data_table.column("ids", "Id"),
    data_table.column("school", "School", filter: true),
    data_table.column("status", "Status", filter: true),
  ]

  who + figures.map(((field, heading)) => data_table.column(field, heading, searchable: false))
}

pub view SchoolCell(name: Str, is_first: Bool) {
  <span class="school" class.side-first={is_first} class.side-second={not is_first}>{name}</span>
}

pub view StatusCell(status: Str, is_held: Bool) {
  <span class="badge" class.warning={is_held}>{status}</span>
}
