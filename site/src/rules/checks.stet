// What a clerk should know about a school's files before trusting the results.
import ./calendar { Calendar }
import ./days
import ./records { Folder }
import ./register { Register }
import ./roll

pub fn warnings(folder: Folder) -> List<Text> {
  var found = List<Text>()
  left_out = folder.roll.count(child => child.is_left_out())
  if left_out > 0 {
    found.push(
      "{left_out.with_noun("child", "children")} from an earlier roll {if left_out == 1 { "is" } else { "are" }} still being followed."
    )
  }

  register = folder.register else return found

  // Until there's a roll, any id may be on it.
  ids = if folder.roll.is_empty() { register.ids() } else { roll.known_ids(folder.roll) }
  known = Set.of(ids)
  strangers = register.ids().filter(id => not known.has(id))
  if not strangers.is_empty() {
    found.push("Marks are ignored for ids that aren't on the roll: {first_few(strangers)}.")
  }

  if folder.calendar_in_force() is some(calendar) {
    found += against_calendar(register, ids, calendar)
  }

  found
}

fn against_calendar(register: Register, ids: [Text], calendar: Calendar) -> List<Text> {
  var found = List<Text>()
  dates = register.span.days()
  marked = register.dates_for_anyone(:present) + register.dates_for_anyone(:absent)
  shut = dates.filter(day => marked.has(day) and not calendar.is_open(day)).map(days.short)
  if not shut.is_empty() {
    found.push("Marks are ignored on days when the school was shut: {first_few(shut)}.")
  }

  present = register.dates_for_ids(:present, ids, dates)
  absent = register.dates_for_ids(:absent, ids, dates)
  unattended = absent.filter(day => calendar.is_open(day) and not present.has(day)).map(days.short)
  if not unattended.is_empty() {
    found.push("Marks are ignored on school days that have only absences: {first_few(unattended)}.")
  }

  missed = calendar.school_days(calendar.span())
    .filter(day => day < register.span.to and not present.has(day) and not absent.has(day))
    .map(days.short)
  if not missed.is_empty() {
    found.push("Nobody was marked on some school days: {first_few(missed)}.")
  }

  found
}

pub fn first_few(items: [Text]) -> Text {
  if items.size <= 4 {
    items.join(", ")
  } else {
    "{items[..3].join(", ")} and {items.size - 3} more"
  }
}
