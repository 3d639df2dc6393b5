// The files that have been loaded so far, and the days that have been closed.
import json { Json }
import ./calendar { Calendar }
import ./closures { CannotClose, Closure }
import ./days { Day, Span }
import ./listings { Listing }
import ./newer_roll
import ./pupil { Pupil }
import ./register { Mark, Register }
import ./mark_owners { Reuses }
import ./roll { Child }
import ./sides { Both, Side }
import ./year { School }

pub const longest_year = 366

// How many of the school days that the returns have covered a newer calendar may omit.
const most_omitted = 10

pub type Contents = roll(List<Child>) | calendar(Calendar) | marks(Register)

pub data Folder {
  name: Text,
  roll: List<Child> = [],
  // As its file has it. The school's days are those of `calendar_in_force`.
  calendar: Calendar? = none,
  register: Register? = none,
  closed: List<Closure> = [],
  // The ids that have changed hands, and when. It's none until there's a roll.
  reuses: Reuses? = none,
}

fn Folder.reuses_so_far(self) -> Reuses { @reuses else Map() }

pub fn Folder.calendar_in_force(self) -> Calendar? {
  claim (result is none) == (@calendar is none)
  claim every day: Day {
    (result is some(it) and it.is_open(day)) == @has_school_on(day)
  }

  closures.applied(@closed, try @calendar)
}

pub data Records { folders: Both<Folder>, is_sample: Bool = false, listed: List<Listing> = [] }
pub Records is Json

// Why the schools can't be compared yet.
pub type Obstacle =
  | files_missing
  | marks_off_roll(Side)
  | marks_out_of_term(Side)
  | only_absences(Side)
  | different_years

pub fn Records.empty() -> Records {
  Records {
    folders: Both {
      first: Folder { name: "First school" },
      second: Folder { name: "Second school" },
    },
  }
}

// Why a file that can be read is refused. The marks would run over more than a year, or a calendar
// omits too many of the school days that the returns have covered.
pub type CannotLoad = over_a_year(Span) | omits_days(count: Int)

// `covered` is the last date that the filed returns cover, if there are any.
pub fn Folder.check_fits(self, contents: Contents, covered: Day?) fails CannotLoad {
  if contents is :marks(newer) and @register is some(earlier) {
    span = earlier.span.joined(newer.span)
    if span.size() > longest_year { fail CannotLoad.over_a_year(span) }
  }

  if contents is :calendar(newer)
      and @calendar_in_force() is some(earlier)
      and covered is some(last) {
    school_days = earlier.omitted_by(newer, last).size
    if school_days > most_omitted { fail CannotLoad.omits_days(school_days) }
  }
}

pub fn Folder.load(edit self, contents: Contents, covered: Day? = none) fails CannotLoad {
  claim fails == match contents {
    :roll(_) => false
    :calendar(newer) => old @calendar_in_force() is some(earlier)
      and covered is some(last)
      and earlier.omitted_by(newer, last).size > 10
    :marks(newer) => old @register is some(earlier)
      and max(earlier.span.to, newer.span.to) - min(earlier.span.from, newer.span.from) >= 366
  }

  claim if fails { identical(self, old self) }
  claim if succeeds and contents is :calendar(newer) { @calendar == newer }
  claim @closed == old @closed
  claim if covered is some(last) { @keeps_days_through(last, old self) }

  // Marks add up. One under a child's old id also gives way to that day's absence under their new
  // one.
  claim if succeeds and contents is :marks(newer) and old @register is some(earlier) {
    @register is some(now) and now.span == earlier.span.joined(newer.span) and every id: Text {
      every day: Day {
        every mark: Mark {
          if now.span.has(day)
              and not mark_owners.is_corrected(id, day, newer, @roll, @reuses_so_far()) {
            now.has_mark(id, day, mark) == earlier.has_updated_mark(newer, id, day, mark)
          }
        }
      }
    }
  }

  @check_fits(contents, covered)
  match contents {
    :roll(children) => {
      merged = newer_roll.updated(@roll, children)
      @reuses = mark_owners.updated(@reuses_so_far(), @roll, children, merged)
      @roll = merged
    }
    :calendar(calendar) => @calendar = calendar
    :marks(newer) => {
      kept = @register.map(marks => mark_owners.superseded(marks, newer, @roll, @reuses_so_far()))
      @register = kept?.updated(newer) else newer
    }
  }
}

pub fn Folder.check_can_close(self, day: Day) fails CannotClose {
  closures.check(day, @closed, @calendar else fail CannotClose.no_calendar)
}

// A child is one pupil however many of their ids were marked, and so is an id not on the roll.
pub fn Folder.pupils_present(self, day: Day) -> Int {
  register = @register else return 0
  present = register.ids().filter(id => register.mark_on(id, day) == Mark.present)
  known = Set.of(roll.known_ids(@roll))
  reuses = @reuses_so_far()
  @roll.sum(child => mark_owners.dates_for_child(child, :present, [day], register, reuses).size)
    + present.count(id => not known.has(id))
}

// All that the clerk can do to a school's files and days.
pub type Change = load(Contents, covered: Day?) | remove_marks | close_day(Closure) | open_day(Day)

// Any change can hide a departure, so each comes through here, and the pupils who were missing
// before it are saved.
pub fn Records.apply(edit self, side: Side, change: Change, missing: [Pupil])
    fails CannotLoad | CannotClose {
  spec before = old @folders.at(side)
  claim if fails { identical(self, old self) } else { @follows(old self, missing) }
  claim identical(@folders.at(side.other()), old @folders.at(side.other()))

  claim if change is :load(_, _) { @folders.at(side).closed == before.closed }
  claim if change is :load(_, some(last)) {
    every it: Side {
      @folders.at(it).keeps_days_through(last, old @folders.at(it))
    }
  }

  claim if change is :remove_marks {
    succeeds and @folders.at(side) == Folder { ..before, register: none }
  }

  // The school loses just that day.
  claim if change is :close_day(closure) {
    succeeds == before.has_school_on(closure.day)
      and (if succeeds {
        identical(@folders.at(side), Folder { ..before, closed: before.closed + [closure] })
      })
      and every day: Day {
        @folders.at(side).has_school_on(day) == (before.has_school_on(day) and day != closure.day)
      }
  }

  // It gets back just that day, if its calendar has it.
  claim if change is :open_day(day) {
    succeeds
      and identical(@folders.at(side), Folder {
        ..before,
        closed: before.closed.filter(it => it.day != day),
      })
      and every it: Day {
        @folders.at(side).has_school_on(it)
          == if it == day {
            before.calendar is some(calendar) and calendar.is_open(day)
          } else {
            before.has_school_on(it)
          }
      }
  }

  edit folder = @folders.at(side)
  match change {
    :load(contents, covered) => folder.load(contents, covered: covered)
    :remove_marks => folder.register = none
    :close_day(closure) => {
      folder.check_can_close(closure.day)
      folder.closed.push(closure)
    }
    :open_day(day) => folder.closed.retain(it => it.day != day)
  }

  @listed = listings.renewed(@listed, missing)

  // Closed days aren't in the files, which are still the sample's.
  if change is :load(_, _) | :remove_marks { @is_sample = false }
}

pub spec fn Folder.has_school_on(self, day: Day) -> Bool {
  @calendar is some(calendar) and calendar.is_open(day) and every it in @closed { it.day != day }
}

// The missing pupils are listed, no child has gone from a roll, and no calendar has gone.
pub spec fn Records.follows(self, before: Records, missing: [Pupil]) -> Bool {
  listings.covers(@listed, missing, before.listed)
    and (before.as_loaded() is none or @as_loaded() is not none)
    and every side: Side {
      every child in before.folders.at(side).roll {
        any kept in @folders.at(side).roll { kept.has_had(child.key) }
      }
    }
}

// All but ten of the school days that it had, up to a date, are still in a term.
spec fn Folder.keeps_days_through(self, last: Day, before: Folder) -> Bool {
  if before.calendar_in_force() is some(earlier) {
    @calendar is some(now)
      and earlier.school_days(earlier.span()).count(day => day <= last and not now.has_term_on(day))
        <= 10
  }
}

fn Folder.school(self) -> School? {
  if @roll.is_empty() { return none }
  calendar = try @calendar_in_force()
  register = @register else Register.blank(calendar.span())
  School { name: @name, calendar, roll: @roll, register, reuses: @reuses_so_far() }
}

// The two schools once their rolls and calendars are in, whether or not those fit together. They
// needn't have marks, since removing those mustn't take anyone off the list.
pub fn Records.as_loaded(self) -> Both<School>? {
  Both { first: try @folders.first.school(), second: try @folders.second.school() }
}

pub fn Records.schools(self) -> Both<School> fails Obstacle {
  claim if succeeds { @as_loaded() == result }
  claim if succeeds {
    every side: Side {
      every day: Day {
        result.at(side).calendar.is_open(day) == @folders.at(side).has_school_on(day)
      }
    }
  }

  schools = @as_loaded() else fail Obstacle.files_missing
  if Side.all.any(side => @folders.at(side).register is none) { fail Obstacle.files_missing }
  if schools.first.calendar.span().within(schools.second.calendar.span()) is none {
    fail Obstacle.different_years
  }

  for side in Side.all {
    school = schools.at(side)
    if not school.open_days_with(:present).is_empty() { continue }
    if not school.open_days_with(:absent).is_empty() { fail Obstacle.only_absences(side) }
    if not roll.known_ids(school.roll).any(id => school.register.has_id(id)) {
      fail Obstacle.marks_off_roll(side)
    }

    fail Obstacle.marks_out_of_term(side)
  }

  schools
}
