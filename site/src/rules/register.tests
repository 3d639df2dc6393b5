type FewDays = Int where 0 <= it <= 6

test "a register gives back the marks that went in" (marks: List<(Bool, FewDays, Mark)>) {
  entries =
    marks.map(((is_ann, day, mark)) => Entry { id: if is_ann { "ann" } else { "bo" }, day, mark })
  register = Register.of(entries) else {
    expect entries.is_empty()
    return
  }

  dates = Span { from: -2, to: 9 }.days()
  present = dates.filter(day => entries.has(Entry { id: "ann", day, mark: :present }))
  absent = dates.filter(
    day => entries.has(Entry { id: "ann", day, mark: :absent }) and not present.has(day)
  )
  expect register.days_marked(:present, ["ann", "nobody"], dates) == present
  expect register.days_marked(:absent, ["ann"], dates) == absent
  for day in dates {
    expect register.days_with(:present).has(day)
      == entries.any(it => it.day == day and it.mark == :present)
    expect Mark.all.any(mark => register.days_with(mark).has(day))
      == entries.any(it => it.day == day)
  }
}
