// Rolls for generated tests. Few ids and dates are drawn, so that ids change hands, and rows meet
// on the very day.
import ./days { Day }
import ../helpers { on }

pub type Id = a | b | c

// A day of the week that begins on Monday, September 7.
pub type Weekday = Int where 0 <= it <= 4

// Each test file says which children there are.
pub data Row<Who> { who: Who, id: Id, from: Weekday, length: Weekday? }

pub fn Row.dates(self) -> (Day, Day?) {
  from = on("09-07") + @from
  (from, @length.map(it => from + it))
}

// A roll that gives one id to two children is refused, so the first to have it keeps it.
pub fn loadable<Who: Equal + Copy>(rows: [Row<Who>]) -> List<Row<Who>> {
  rows.filter(row => rows.first_where(it => it.id == row.id)?.who == row.who)
}

// Zed is on every roll.
pub fn roll_file<Who: Equal + Copy>(rows: [Row<Who>], name_and_birth: fn(Who) -> Text) -> Text {
  var file = "id,name,born,from,to\nz,Zed,2010-01-01,2026-09-07,"
  for row in loadable(rows) {
    (from, to) = row.dates()
    end = to.map(day => "{days.date(day)}") else ""
    file.add("\n{row.id.name},{name_and_birth(row.who)},{days.date(from)},{end}")
  }

  file
}
