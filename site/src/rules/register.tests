type FewDays = Int where 0 <= it <= 6

test "a register gives back the marks that went in" (marks: List<(Bool, FewDays, Mark)>) {
  entries =
    marks.map(((is_ann, day, mark)) => Entry { id: if is_ann { "ann" } else { "bo" }, day, mark })
  register = Register.of(entries) else {
    expect entries.is_empty()
    return
  }

  dates = Span { from: -2, to: 9 }.days()
  present = dates.filter(day => entries.has(Entry { id: "ann", day, mark: :present }))
  absent = dates.filter(
    day => entries.has(Entry { id: "ann", day, mark: :absent }) and not present.has(day)
  )
  expect register.dates_for_ids(:present, ["ann", "nobody"], dates) == present
  expect register.dates_for_ids(:absent, ["ann"], dates) == absent
  for day in dates {
    expect register.dates_for_anyone(:present).has(day)
      == entries.any(it => it.day == day and it.mark == :present)
    expect Mark.all.any(mark => register.dates_for_anyone(mark).has(day))
      == entries.any(it => it.day == day)
  }
}

type Id = ann | bo | cy
type Sheet = List<(Id, FewDays, Mark)>

fn entries_in(sheet: Sheet) -> List<Entry> {
  sheet.map(((id, day, mark)) => Entry { id: id.name, day, mark })
}

fn loaded(sheets: [Sheet]) -> Register? {
  var all: Register? = none
  for sheet in sheets {
    newer = Register.of(entries_in(sheet)) else continue
    all = all?.updated(newer) else newer
  }

  all
}

test "a file replaces a mark only if it has a row for that id and date" (sheets: List<Sheet>) {
  var kept = Sheet()
  for sheet in sheets {
    kept.retain(((id, day, _)) => not sheet.any(it => it.0 == id and it.1 == day))
    kept += sheet
  }

  expect loaded(sheets) == Register.of(entries_in(kept))
}

test "marks that are cut up by date, and loaded in any order, are those of one file" (
  sheet: Sheet,
  order: List<FewDays>,
) {
  parts = (order + [0, 2, 4, 6]).map(day => sheet.filter(it => it.1 / 2 == day / 2))
  expect loaded(parts) == loaded([sheet])
}

test "files that share no id and date give the marks of one file, in either order" (
  one: Sheet,
  drawn: Sheet,
) {
  other = drawn.filter(((id, day, _)) => not one.any(it => it.0 == id and it.1 == day))
  expect loaded([one, other]) == loaded([one + other])
  expect loaded([other, one]) == loaded([one + other])
}
