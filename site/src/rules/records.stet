// The files that have been loaded so far.
import json { Json }
import ./calendar { Calendar }
import ./register { Register }
import ./roll { Child }
import ./sides { Both, Side }
import ./year { School }

pub type Contents = roll(List<Child>) | calendar(Calendar) | marks(Register)

pub data Folder {
  name: Text,
  roll: List<Child> = [],
  calendar: Calendar? = none,
  register: Register? = none,
}

pub data Records { folders: Both<Folder>, is_sample: Bool = false }
pub Records is Json

// Why the schools can't be compared yet.
pub type Obstacle = files_missing | marks_out_of_term(Side) | different_years

pub fn Records.empty() -> Records {
  Records {
    folders: Both {
      first: Folder { name: "First school" },
      second: Folder { name: "Second school" },
    },
  }
}

pub fn Folder.load(edit self, contents: Contents) {
  match contents {
    :roll(children) => @roll = roll.updated(@roll, children)
    :calendar(calendar) => @calendar = calendar
    :marks(register) => @register = register
  }
}

fn Folder.school(self) -> School? {
  if @roll.is_empty() { return none }
  School { name: @name, calendar: try @calendar, roll: @roll, register: try @register }
}

pub fn Records.schools(self) -> Both<School> fails Obstacle {
  schools = Both {
    first: @folders.first.school() else fail Obstacle.files_missing,
    second: @folders.second.school() else fail Obstacle.files_missing,
  }

  if schools.first.calendar.span().within(schools.second.calendar.span()) is none {
    fail Obstacle.different_years
  }

  for side in Side.all {
    school = schools.at(side)
    if not school.register.days_taken().any(day => school.calendar.is_open(day)) {
      fail Obstacle.marks_out_of_term(side)
    }
  }

  schools
}
