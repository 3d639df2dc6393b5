// What's known about the two schools' year, apart from any one pupil.
import ./calendar { Calendar }
import ./days { Day, Span }
import ./register { Mark, Register }
import ./mark_owners { Reuses }
import ./roll { Child }
import ./sides { Both, Side }

// Missing this many school days in a row is no longer ordinary absence.
pub const long_absence = 10

pub data School {
  name: Text,
  calendar: Calendar,
  roll: List<Child>,
  register: Register,
  reuses: Reuses,
}

// The school days on which anyone whom its rolls have had has the mark.
pub fn School.open_days_with(self, mark: Mark) -> List<Day> {
  @register.dates_for_ids(mark, roll.known_ids(@roll), @register.span.days())
    .filter(day => @calendar.is_open(day))
}

pub data Year {
  names: Both<Text>,
  calendars: Both<Calendar>,
  // The school days on which each school marked one of its own present, in order. On any other, a
  // missing mark says nothing about a child.
  marked_days: Both<List<Day>>,
}

pub fn Year.of(schools: Both<School>) -> Year {
  claim result.calendars.first == schools.first.calendar
  claim result.calendars.second == schools.second.calendar
  claim result.is_sound()

  // Absences can be entered ahead of time, so they don't show that a day has come. Nor do marks
  // under an id that no roll has had, which may be another school's.
  claim every side: Side {
    every day: Day {
      result.marked_days.at(side).has(day)
        == (schools.at(side).calendar.is_open(day)
          and schools.at(side).register.span.has(day)
          and any child in schools.at(side).roll {
            any id in child.ids + child.former_ids {
              schools.at(side).register.has_mark(id, day, :present)
            }
          })
    }
  }

  Year {
    names: sides.both(side => schools.at(side).name),
    calendars: sides.both(side => schools.at(side).calendar),
    marked_days: sides.both(side => schools.at(side).open_days_with(:present)),
  }
}

// A school's marked days are among its own school days, and are listed in order.
pub spec fn Year.is_sound(self) -> Bool {
  every side: Side {
    days.are_in_order(@marked_days.at(side))
      and every day in @marked_days.at(side) { @is_open(side, day) }
  }
}

pub fn Year.span(self) -> Span { @calendars.first.span().joined(@calendars.second.span()) }

pub fn Year.is_open(self, side: Side, day: Day) -> Bool { @calendars.at(side).is_open(day) }

// How many marked days a school has between two dates, including both.
pub fn Year.count_marked_days(self, side: Side, from: Day, to: Day) -> Int {
  @marked_days.at(side).count(day => from <= day <= to)
}
